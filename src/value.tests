expect Value.parse("ON") == :word("on")
expect Value.parse("AUSWÄRTS").label() == "auswärts"
expect Value.parse("20%") == :number(20.0)
expect Value.parse("-0").label() == "0"
expect Value.parse("NaN") == :word("nan") and Value.parse("inf") == :word("inf")

fn is_number(text: Str) -> Bool { Value.parse(text) is :number(_) }

test is_number {
  "999999999999999"    => true
  "-999999999999999"   => true
  "1000000000000000"   => false
  "-1000000000000000"  => false
  "0000000000000042"   => false
  "1000000000000000.0" => true
  "1000000000000000%"  => true
  "1e1"                => false
  "00E1"               => false
  "1e+1"               => true
  "-1e1"               => true
  "1.0e1"              => true
  "1e1%"               => true
}

fn counts(actual: Str, wanted: Str) -> Bool? { Value.parse(actual).counts_as(Value.parse(wanted)) }

test counts {
  "on", "on"           => true
  "20", "on"           => true
  "0", "on"            => false
  "off", "on"          => false
  "unavailable", "on"  => false
  "0", "off"           => true
  "off", "0"           => true
  "20", "off"          => false
  "unavailable", "off" => false
  "on", "20"           => none
  "20.0", "20"         => true
  "21", "20"           => false
  "away", "away"       => true
  "åpen", "Åpen"       => true
  "ДОМА", "дома"       => true
  "20", "away"         => false
}

test "a reading at the limit is neither above nor below it" {
  expect Test.below(10.0).accepts(:number(9.5)) and not Test.below(10.0).accepts(:number(10.0))
  expect Test.above(10.0).accepts(:number(10.5)) and not Test.above(10.0).accepts(:number(10.0))
}

test "off is a level of 0, and no other word is a level" {
  expect Test.below(10.0).accepts(:word("off"))
  word = Value.parse(each("on", "unavailable"))
  expect not Test.below(10.0).accepts(word) and not Test.above(10.0).accepts(word)
}

test "any value counts as itself, and doesn't differ from itself" (text: Text) {
  value = Value.parse(text)
  expect Test.equals(value).accepts(value) and not Test.differs(value).accepts(value)
}

fn is_within(logged: Str, wanted: Str, rounding: F64) -> Bool {
  Value.parse(logged).is_near(Value.parse(wanted), rounding)
}

test is_within {
  "25.1", "25", 0.1    => true
  "24.9", "25", 0.1    => true
  "25.1004", "25", 0.1 => true
  "25.1006", "25", 0.1 => false
  "25.0004", "25", 0.0 => true
  "off", "25", 30.0    => false
  "25", "off", 30.0    => false
  "25", "0", 30.0      => false
  "-1", "1", 30.0      => false
  "dim", "25", 30.0    => false
}

type Thousandths = Int where 0 <= it <= 255_000
type Offset = Int where -1 <= it <= 1

fn decimal(amount: Int) -> Text { "{amount / 1000}.{(amount % 1000).zero_pad(3)}" }

test "rounding agrees with whole thousandths, at its limit and on each side of it" (
  low: Thousandths,
  rounding: Thousandths,
  offset: Offset,
) {
  gap = (rounding + offset).abs()
  (a, b) = each((low, low + gap), (low + gap, low))
  amount = parse_number(decimal(rounding)) else panic("that's a number")
  expect is_within(decimal(a), decimal(b), amount) == (low > 0 and gap <= rounding)
}

fn is_on_the_way(before: Str, logged: Str, wanted: Str) -> Bool {
  Value.parse(logged).is_between(Value.parse(before), Value.parse(wanted))
}

test is_on_the_way {
  "off", "8", "25"         => true
  "50", "30", "25"         => true
  "50", "10", "off"        => true
  "8", "25", "25"          => false
  "8", "8", "25"           => false
  "8", "30", "25"          => false
  "17", "8", "25"          => false
  "50", "off", "0"         => false
  "50", "60", "on"         => true
  "50", "40", "on"         => false
  "off", "on", "on"        => false
  "on", "8", "25"          => false
  "unavailable", "8", "on" => false
  "off", "8", "dim"        => false
}
