// Levels, readings and words, and a light that's logged only as `on`, from the files to the page.
import ./page_helpers { chain, no_rule, not_causes, triggered }

test "a light that's logged as on is above 0, and no other level is held for or against it" {
  events = "00:30 spot on\n01:00 pir on\n01:00 lamp on"
  rule = "rule r\nwhen pir is on\nif spot is"
  expect chain("{rule} above 0\nset lamp on", events).contains("✓ if spot is above 0 (was on)")
  test = each("below 50", "not 20")
  expect not_causes("{rule} {test}\nset lamp on", events).starts_with("""
    rule r may have fired, but the log doesn't say if its conditions held
      ? if spot is {test} (was on)
    """)
}

test "a rule that sets a level explains a light that's logged as on" {
  expect chain("rule r\nwhen pir is on\nset lamp 20", "01:00 pir on\n01:00 lamp on")
    .contains("└ rule r → set 20")
}

test "a light goes above 0 when it's logged as on, and not when its level follows" {
  rules = "rule r\nwhen spot is above 0\nset lamp on"
  expect chain(rules, "01:00 spot on\n01:00 lamp on").contains("└ rule r → set on")
  expect chain(rules, "00:30 spot on\n01:00 spot 50\n01:00 lamp on").ends_with("no rule fits")
}

// These lie on and around each number that's drawn below, so they stand for every level above 0.
const lit_levels: List<Text> = ["0.5", "1", "1.5", "2", "2.5"]

type Operand = number(Limit) | on | off | away
type Limit = Int where -1 <= it <= 2
type Comparison = equals(Operand) | differs(Operand) | above(Limit) | below(Limit)

fn Operand.written(self) -> Text {
  match self {
    :number(limit) => "{limit}"
    else => "{self}"
  }
}

fn Comparison.written(self) -> Text {
  match self {
    :equals(operand) => "is {operand.written()}"
    :differs(operand) => "is not {operand.written()}"
    :above(limit) => "is above {limit}"
    :below(limit) => "is below {limit}"
  }
}

// Returns how a rule's condition on the spot is marked, when the spot was logged with this value.
fn mark_for(comparison: Comparison, logged: Str) -> Text {
  rules = "rule r\nwhen pir is on\nif spot {comparison.written()}"
  told = triggered(rules, "00:30 spot {logged}\n01:00 pir on")
  told.lines()[1].trim().cut(' ').0
}

test "a condition on a light that's on is settled just when every level would settle it alike" (
  comparison: Comparison,
) {
  marks = Set.of(lit_levels.map(level => mark_for(comparison, level))).keys()
  expect mark_for(comparison, "on") == if marks is [agreed] { agreed } else { "?" }
}

fn is_explained(set: Operand, logged: Str) -> Bool {
  rules = "rule r\nwhen pir is on\nset lamp {set.written()}"
  chain(rules, "01:00 pir on\n01:00 lamp {logged}").contains("rule r")
}

test "a rule explains a light that's on just when it would explain some level" (set: Operand) {
  expect is_explained(set, "on") == lit_levels.any(level => is_explained(set, level))
}

test "a number or a plain word is still a reading, and a device with no limit can have any value" {
  rules = "rule walk\nwhen pir is on\nif lux is below 30\nset lamp on"
  events = "02:13:07 pir on\n02:13:07.300 lamp on"
  expect chain(rules, "start lux {each("12", "12%")}\n{events}").contains("└ rule walk → set on")
  expect not_causes(rules, "start lux unavailable\n{events}").starts_with("rule walk was stopped")
  expect chain(rules, "start lux 12\n{events}\n02:14:00 house 1_single")
    .starts_with("house ? → 1_single")
}

test "an action and the log can have a value that a test can't" {
  expect chain("rule walk\nwhen pir is on\nset house a,b", "02:00:00 pir on\n02:00:01 house a,b")
    .contains("└ rule walk → set a,b")
}
