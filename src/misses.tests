import time
import ./helpers { load, saturday }

// Says why each rule didn't make the log's last change to the lamp.
fn excuses(rules: Str, events: Str) -> Text {
  (known, log) = load(rules, events)
  index = log.changes.find_last_where(change => Int(change.device) == 0) else panic("it changes")
  misses_of(known, log, index)
    .map(miss => {
      why = match miss.why {
        :stopped(event) => "stopped at {time.time_of_day(event.at)}"
        :may_have_fired(event) => "may have fired at {time.time_of_day(event.at)}"
        :sets_other(_) => "sets {miss.effect.value.label()}"
        :mistimed(event) => "mistimed at {time.time_of_day(event.at)}"
        :untriggered => "untriggered"
      }

      "{known.rules[miss.effect.rule].name} {why}"
    })
    .join(", ")
}

const away_walk =
  "rule walk\nwhen pir is on\nif house is away\nset lamp on\nwait 2m\nset lamp off\n"

const ring = "rule ring\nwhen bell is pressed\nset lamp 50\n"

test "a rule that a condition stopped comes before one that wasn't triggered" {
  expect excuses("{ring}{away_walk}", "start house home\n01:00 pir on\n01:00:01 lamp 50")
    == "walk stopped at 01:00:00, ring untriggered"
  expect excuses(away_walk, "start house home\n01:00 pir on\n01:02 lamp off")
    == "walk stopped at 01:00:00"
}

test "a cause isn't also a miss, even by another of its triggers or effects" {
  expect excuses(away_walk, "start house away\n01:00 pir on\n01:00 lamp on") == ""
  either = "rule either\nwhen pir is on\nwhen bell is pressed\nset lamp on"
  expect excuses(either, "01:00 pir on\n01:00 lamp on") == ""
}

test "a rule for another value is mentioned only if it was triggered in time" {
  expect excuses(ring, "01:00 bell pressed\n01:00 lamp 20") == "ring sets 50"
  expect excuses(ring, "00:30 bell pressed\n01:00 lamp 20") == ""
}

test "the nearest trigger is given if none was in time, even one that came just after" {
  expect excuses(ring, "00:10 bell pressed\n00:30 bell pressed\n01:00 lamp 50")
    == "ring mistimed at 00:30:00"
  expect excuses(ring, "00:30 bell pressed\n01:00 lamp 50\n01:00:01 bell pressed")
    == "ring mistimed at 01:00:01"
  expect excuses(ring, "2027-01-07 00:30 bell pressed\n01:00 lamp 50") == "ring untriggered"
}

test "the misses go from the nearest to the furthest, whatever the order of the rules" {
  rules = """
    rule never
      when house is home
      set lamp on
    rule far
      when time is 00:10
      set lamp on
    rule near
      when time is 00:50
      set lamp on
    rule other
      when pir is on
      set lamp off
    {away_walk}
    """
  expect excuses(rules, "start house night\n01:00 pir on\n01:00 lamp on").split_text(", ").list()
    == [
      "walk stopped at 01:00:00",
      "other sets off",
      "near mistimed at 00:50:00",
      "far mistimed at 00:10:00",
      "never untriggered",
    ]
}

test "a rule that fired comes after one that was stopped, whatever value that one sets" {
  events = "start house home\n01:00 bell pressed\n01:00 pir on\n01:00 lamp {each("20", "dim")}"
  expect excuses("{ring}{away_walk}", events) == "walk stopped at 01:00:00, ring sets 50"
}

test "rules whose conditions are in question come first, and of those, the ones for this value" {
  (unknown, failed) = ("if lux is below 30", "if house is away")
  rules = [
    "rule fired\nwhen pir is on\nset lamp 50",
    "rule a\nwhen pir is on\n{failed}\nset lamp 50",
    "rule b\nwhen pir is on\n{unknown}\nset lamp 50",
    "rule c\nwhen pir is on\n{failed}\nset lamp 50",
    "rule d\nwhen pir is on\n{failed}\nset lamp 20",
    "rule e\nwhen pir is on\n{unknown}\nset lamp 20",
  ]
  told = excuses(rules.join("\n"), "start house home\n01:00 pir on\n01:00 lamp 20")
  expect told.replace(" at 01:00:00", "")
    == "e may have fired, d stopped, a stopped, b may have fired, c stopped, fired sets 50"
}

test "a trigger is looked for up to a day before it would have been needed" {
  slow = "rule slow\nwhen bell is pressed\nwait 2h\nset lamp on"
  expect excuses(slow, "2027-01-08 01:00 bell pressed\n03:00 lamp on")
    == "slow mistimed at 01:00:00"
  expect excuses(slow, "2027-01-08 00:59:59 bell pressed\n03:00 lamp on") == "slow untriggered"
  expect excuses(slow, "00:50 bell pressed\n02:59 bell pressed\n03:00 lamp on")
    == "slow mistimed at 00:50:00"
}

type Offset = Int where -16 <= it <= 16
type Pause = Int where 0 <= it <= 12
type Presses = List<(Offset, Bool)> where it.size <= 5

// Times are in tens of seconds from the lamp's change. Either button triggers the rule, which sets
// the lamp at once and again after a wait.
test "the trigger that's shown is the closest, up to a minute or the tolerance after the change" (
  presses: Presses,
  wait: Pause,
  tolerance: Pause,
) {
  rules = """
    tolerance {10 * tolerance}s
    button knock in Porch
    rule ring
      when bell is pressed
      when knock is pressed
      set lamp on
      wait {10 * wait}s
      set lamp on
    """
  noon = saturday("12:00:00")
  var reports: List<(Int, Text)> = [(0, "lamp on")]
  for (offset, is_bell) in presses {
    reports.push((offset, if is_bell { "bell pressed" } else { "knock pressed" }))
  }

  lines = reports
    .sorted_by(report => report.0)
    .map(((offset, report)) => "{time.time_of_day(noon + 10s * offset)} {report}")
  errors = presses
    .filter(((offset, _)) => offset <= max(6, tolerance))
    .map(((offset, _)) => (min(offset.abs(), (offset + wait).abs()), offset))
  is_in_time = errors.any(((gap, offset)) => offset < 0 and gap <= tolerance)
  least = errors.map(((gap, _)) => gap).min()
  right: List<Text> = if is_in_time {
    [""]
  } else if least is none {
    ["ring untriggered"]
  } else {
    errors
      .filter(((gap, _)) => gap == least)
      .map(((_, offset)) => "ring mistimed at {time.time_of_day(noon + 10s * offset)}")
  }

  expect right.has(excuses(rules, lines.join("\n")))
}

test "a rule that was stopped twice shows the later time" {
  events = "start house home\n01:00 pir on\n01:00 pir off\n01:00:01 pir on\n01:00:01 lamp on"
  expect excuses(away_walk, events) == "walk stopped at 01:00:01"
}

test "a rounded level is one that the rule can set" {
  events = "00:30 bell pressed\n01:00 lamp 50.2"
  expect excuses("{ring}rounding lamp 0.2", events) == "ring mistimed at 00:30:00"
  expect excuses("{ring}rounding lamp 0.1", events) == ""
}

test "a step is a value that the rule can set, if it has a fade" {
  events = "start lamp off\n00:30 bell pressed\n01:00 lamp 20"
  expect excuses("{ring}fade lamp 1m", events) == "ring mistimed at 00:30:00"
  expect excuses(ring, events) == ""
  expect excuses("{ring}fade lamp 1m", "start lamp off\n01:00 lamp 20") == "ring untriggered"
}

test "a miss is as near as its trigger was to one whose fade would still be running" {
  rules = "{ring}fade lamp 10m\nrule other\nwhen time is 00:57\nset lamp 50 over 0s"
  (fading, plain) = ("ring mistimed at 00:49:00", "other mistimed at 00:57:00")
  expect excuses(rules, "00:49 bell pressed\n01:00 lamp 50") == "{fading}, {plain}"
  expect excuses(rules, "00:49 bell pressed\n00:51 lamp off\n01:00 lamp 50") == "{fading}, {plain}"
  expect excuses(rules, "00:49 bell pressed\n00:53 lamp off\n01:00 lamp 50") == "{plain}, {fading}"
  slow = "rule slow\nwhen bell is pressed\nwait 5m\nset lamp 50 over 10m"
  expect excuses(slow, "00:44 bell pressed\n00:59 bell pressed\n01:00 lamp 50")
    == "slow mistimed at 00:44:00"
}

test "a trigger is looked for up to a day before its fade would have had to begin" {
  slow = "rule slow\nwhen bell is pressed\nset lamp on over 2h"
  expect excuses(slow, "2027-01-08 01:00 bell pressed\n03:00 lamp on")
    == "slow mistimed at 01:00:00"
  expect excuses(slow, "2027-01-08 00:59:59 bell pressed\n03:00 lamp on") == "slow untriggered"
}
