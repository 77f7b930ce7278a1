expect Value.parse("ON") == :word("on")
expect Value.parse("AUSWÄRTS").label() == "auswärts"
expect Value.parse("20%") == :number(20.0)
expect Value.parse("-0").label() == "0"
expect Value.parse("NaN") == :word("nan") and Value.parse("inf") == :word("inf")

fn counts(actual: Str, wanted: Str) -> Bool? { Value.parse(actual).counts_as(Value.parse(wanted)) }

test counts {
  "on", "on"           => true
  "20", "on"           => true
  "0", "on"            => false
  "off", "on"          => false
  "unavailable", "on"  => false
  "0", "off"           => true
  "off", "0"           => true
  "20", "off"          => false
  "unavailable", "off" => false
  "on", "20"           => none
  "20.0", "20"         => true
  "21", "20"           => false
  "away", "away"       => true
  "åpen", "Åpen"       => true
  "ДОМА", "дома"       => true
  "20", "away"         => false
}

test "a reading at the limit is neither above nor below it" {
  expect Test.below(10.0).accepts(:number(9.5)) and not Test.below(10.0).accepts(:number(10.0))
  expect Test.above(10.0).accepts(:number(10.5)) and not Test.above(10.0).accepts(:number(10.0))
}

test "off is a level of 0, and no other word is a level" {
  expect Test.below(10.0).accepts(:word("off"))
  word = Value.parse(each("on", "unavailable"))
  expect not Test.below(10.0).accepts(word) and not Test.above(10.0).accepts(word)
}

test "any value counts as itself, and doesn't differ from itself" (text: Text) {
  value = Value.parse(text)
  expect Test.equals(value).accepts(value) and not Test.differs(value).accepts(value)
}
