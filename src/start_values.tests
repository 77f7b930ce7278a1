// When a `start` value can be trusted, from the files to the page.
import ./helpers { analyze }
import ./page_helpers { chain, no_rule, not_causes }
import ./story { tell }

const eve = "rule eve\nwhen time is 18:00\nif house is away\nwait 8h\nset lamp on"

test "a start value neither blames nor stops a timer from the evening before the log" {
  events = "start house {each("away", "home")}\n02:00:00.300 lamp on"
  expect chain(eve, events).ends_with(no_rule)
  expect not_causes(eve, events) == """
    rule eve may have fired, but the log doesn't say if its conditions held
      ? if house is away (was not yet reported)
      when time is 18:00 (Fri 18:00:00.000)
    """
}

test "the log begins at its earliest line, even if that repeats a value" {
  expect chain(eve, "start house away\n2027-01-08 17:00:00 house away\n02:00:00.300 lamp on")
    .contains("└ rule eve → wait 8h → set on")
}

test "a start value holds from the tolerance before the log begins" {
  wake = "rule wake\nwhen time is 06:45\nif house is night\nwait 1s\nset lamp on"
  expect chain(wake, "start house night\n06:45:02 lamp on").contains("└ rule wake")
  late = "start house night\n06:45:02.001 lamp on"
  expect chain(wake, late).ends_with(no_rule)
  expect not_causes(wake, late).starts_with("rule wake may have fired")
}

test "before the log begins, the time and the day can still blame or stop a timer" {
  timer = "rule eve\nwhen time is 18:00\nif time is 17:00-19:00"
  events = "start house away\n02:00 lamp on"
  expect chain("{timer}\nif day is fri\nwait 8h\nset lamp on", events).contains("└ rule eve")
  expect not_causes("{timer}\nif day is sat\nif house is away\nwait 8h\nset lamp on", events) == """
    rule eve was stopped by a condition
      ✓ if time is 17:00-19:00 (was 18:00:00)
      ✗ if day is sat (was fri)
      ? if house is away (was not yet reported)
      when time is 18:00 (Fri 18:00:00.000)
    """
}

type Second = Int where 0 <= it <= 9
type Seconds = List<Second> where it.size <= 4

// The repeats come in any order, and the lamp comes on last, at 02:00:09. Each `wait` is either in
// time for that or far too long, and so puts the rule in the chain or among the other rules.
test "a start value is used just when its trigger is within the tolerance of the earliest line" (
  alarm: Second,
  tolerance: Second,
  repeats: Seconds,
  is_away: Bool,
  is_in_time: Bool,
) {
  wait = if is_in_time { 9 - alarm } else { 60 }
  rules = """
    tolerance {tolerance}s
    rule r
      when time is 02:00:0{alarm}
      if house is away
      wait {wait}s
      set lamp on
    """
  mode = if is_away { "away" } else { "home" }
  lines = repeats.map(second => "02:00:0{second} house {mode}\n").join("")
  page = tell(analyze(rules, "start house {mode}\n{lines}02:00:09 lamp on"), 0)
  is_vouched = alarm >= (repeats.min() else 9) - tolerance
  (mark, found) = if not is_vouched {
    ("?", "not yet reported")
  } else if is_away {
    ("✓", "away")
  } else {
    ("✗", "home")
  }

  expect page.any(line => line.text == "{mark} if house is away (was {found})")
  expect page.any(line => line.text.ends_with("set on")) == (is_in_time and mark == "✓")
  expect page.any(line => line.text.contains("was stopped")) == (is_in_time and mark == "✗")
}
