import ./helpers { analyze, lit_after, load_home, rivals, walk_and_follow }

test span {
  0s           => "0s"
  250ms        => "250ms"
  2m           => "2m"
  3630s        => "1h30s"
  25h + 1500ms => "1d1h1.5s"
}

expect rough_span(2169ms) == "2.169s" and rough_span(61500ms) == "1m1s"

const rules = """
  scene glow
    wait 2s
    set lamp 20
  rule walk
    when pir is off for 1m
    set spot on
  rule alarm
    when time is 06:30
    set spot on
  rule follow
    when spot changes
    run glow
  """

// Sums up the chain of the log's last change.
fn summed_up(text: Str, events: Str) -> List<Text> {
  study = analyze(text, events)
  summaries(study, study.chain_of[study.chain_of.size - 1])
}

test "a summary reads from the first cause to the last rule" {
  tail = "spot changes → rule follow → scene glow → wait 2s"
  expect summed_up(rules, "01:00 pir off\n01:01 spot on\n01:01:02 lamp 20")
    == ["pir is off for 1m → rule walk → {tail}"]
  expect summed_up(rules, "01:01 spot on\n01:01:02 lamp 20") == ["unexplained → {tail}"]
  expect summed_up(rules, "06:29 pir off\n06:30 spot on\n06:30:02 lamp 20")
    == ["2 causes (walk or alarm) → {tail}"]
}

test "each cause has a line" {
  expect summed_up(rules, "06:29 pir off\n06:30 spot on")
    == ["pir is off for 1m → rule walk", "time is 06:30 → rule alarm"]
}

test "a summary names every cause, however many there are" {
  names = List.filled_by(each(3, 40), number => "r{number}")
  events = "01:00 bell pressed\n01:00 spot on"
  expect summed_up(rivals(names.size), events) == names.map(name => "bell is pressed → rule {name}")
  expect summed_up(rivals(names.size), "{events}\n01:00 lamp on")
    == ["{names.size} causes ({names.join(" or ")}) → spot is on → rule follow"]
}

test "a group's title has each value that its causes set" {
  levels = ["on", "20", "on"].map(level => "when bell is pressed\nset lamp {level}")
  text = List.filled_by(3, number => "rule r{number}\n{levels[number]}").join("\n")
  study = analyze(text, "01:00 bell pressed\n01:00 lamp 20")
  expect study.chain_of.map(id => chain_title(study, id)) == ["bell", "lamp → on or 20"]
  expect study.chain_of.map(id => culprits(study, id)) == ["(button)", "r0 or r1 or r2"]
}

test "the summary of a long chain says that it leaves out the start" {
  flashing = "rule a\nwhen lamp is on\nset lamp off\nrule b\nwhen lamp is off\nset lamp on"
  events =
    List.filled_by(9, second => "01:00:{(second * 2).zero_pad(2)} lamp {["on", "off"][second % 2]}")
  expect summed_up(flashing, events.join("\n"))
    == ["…{" → lamp is on → rule a → lamp is off → rule b".repeat(2)}"]
}

test "a change shows the value before it, if there was one" {
  study = analyze("", "01:00 lamp on\n01:01 lamp 20\n01:02 bell pressed")
  expect [0, 1, 2].map(index => change(study, index))
    == ["lamp ? → on", "lamp on → 20", "bell pressed"]
}

test "triggers and conditions are shown as they were written" {
  test = each("is on", "is not away", "is above 2.5", "is below -3")
  known = load_home("rule r\nwhen lux {test} for 1m30s\nif lux {test}")
  expect trigger(known, known.rules[0].triggers[0]) == "lux {test} for 1m30s"
  expect condition(known, known.rules[0].conditions[0]) == "lux {test}"
}

test "a dropout ends a summary, and is named after any rules" {
  tail = "lamp is on → rule follow"
  expect summed_up(walk_and_follow, lit_after("")) == ["lamp came back lit → {tail}"]
  both = lit_after("02:00:19 pir on")
  expect summed_up(walk_and_follow, both) == ["2 causes (walk or came back lit) → {tail}"]
  study = analyze(walk_and_follow, both)
  expect summaries(study, study.chain_of[2]) == ["pir is on → rule walk", "lamp came back lit"]
  expect study.chain_of.map(id => culprits(study, id))
    == ["dropped out", "(sensor)", "walk or came back lit", "follow"]
}
