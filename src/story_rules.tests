import ./helpers { analyze, spot_rules }
import ./page_helpers { chain, no_rule, not_causes, section_of, triggered }
import ./story { tell }

test "a rule that didn't fire shows which of its conditions stopped it" {
  expect not_causes(spot_rules, "start house home\n03:00 pir on\n03:00:01 spot on") == """
    rule walk was stopped by a condition
      ✗ if house is away (was home)
      ✓ if time is 22:00-06:00 (was 03:00:00)
      when pir is on (Sat 03:00:00.000)
    rule alarm was triggered 2h1s before the change
      ✓ if day is sat sun (was sat)
      when time is 01:00 (Sat 01:00:00.000)
    """
}

test "the other reasons that a rule isn't a cause are told apart" {
  expect not_causes(spot_rules, "03:00 spot on\n03:00:02 lamp 50")
    .starts_with("rule follow fired, but sets it to 20")
  expect not_causes(spot_rules, "03:00 spot on\n03:01 lamp 20")
    .starts_with("rule follow was triggered 1m before the change, and waits 2s")
  expect not_causes(spot_rules, "03:00 lamp 20").starts_with("rule follow wasn't triggered")
}

test "a trigger that could have come before the log began isn't ruled out" {
  expect not_causes("rule slow\nwhen pir is on\nwait 10m\nset lamp on", "00:02 lamp on")
    .starts_with(
      "rule slow wasn't triggered in time, or in the 24 hours before, as far as the log shows"
    )
}

test "a trigger that's logged after the change is shown as too late" {
  for (late, gap) in [("03:00:00", "just"), ("03:00:00.300", "300ms")] {
    lines = tell(analyze(spot_rules, "03:00 spot on\n{late} pir on"), 0)
    expect lines.any(line => line.text == "rule walk was triggered {gap} after the change")
  }
}

test "a trigger that's just after the change is too late even if the wait is within the tolerance" {
  lines = tell(analyze(spot_rules, "03:00 lamp 20\n03:00 spot on"), 0)
  expect lines.any(line => line.text == "rule follow was triggered just after the change")
}

test "a trigger at the change's own instant is too early for a rule that waits" {
  rules = "rule slow\nwhen pir is on\nwait 5m\nset lamp 50"
  events = "start lamp off\n02:00:00 pir on\n02:00:00 lamp 50"
  expect chain(rules, events).ends_with(no_rule)
  expect not_causes(rules, events)
    .starts_with("rule slow was triggered 0s before the change, and waits 5m\n")
}

test "a timer that's due just after a change is shown, and not the day before's" {
  rules = "rule wake\nwhen time is 06:45\nset lamp on"
  events = "start lamp off\n2027-01-08 06:00:00 pir on\n06:44:57 lamp on\n07:00:00 pir off"
  page = tell(analyze(rules, events), 1)
  expect page.any(line => line.text == no_rule)
  expect page.any(line => line.text == "rule wake was triggered 3s after the change")
}

// Says when the rule was triggered, given a trigger before the lamp's change and one after it.
fn closest_trigger(tolerance: Str, before: Str, after: Str) -> Text {
  rules = "tolerance {tolerance}\nrule walk\nwhen pir is on\nset lamp on"
  events = "start lamp off\n{before} pir on\n01:59:55 pir off\n02:00:00 lamp on\n{after} pir on"
  page = tell(analyze(rules, events), 2)
  expect page.any(line => line.text == no_rule)
  section_of(page, "Rules that didn't cause it").lines()[0].trim_prefix("rule walk was triggered ")
}

test closest_trigger {
  "2s", "01:00:00", "02:00:03" => "3s after the change"
  "2s", "01:00:00", "02:01:00" => "1m after the change"
  "2s", "01:00:00", "02:01:01" => "1h before the change"
  "2s", "01:59:50", "02:00:30" => "10s before the change"
  "2s", "01:59:50", "02:00:10" => "10s before the change"
  "5m", "01:00:00", "02:05:00" => "5m after the change"
  "5m", "01:00:00", "02:05:01" => "1h before the change"
}

const either = "rule either\nwhen pir is on\nwhen bell is pressed\nif house is away\nset lamp on"

test "a rule with two triggers is given one reason, which is true of the whole rule" {
  expect not_causes(either, "start house home\n01:00 bell pressed\n01:00:01 lamp on") == """
    rule either was stopped by a condition
      ✗ if house is away (was home)
      when bell is pressed (Sat 01:00:00.000)
    """
  untriggered = not_causes(either, "01:00 lamp on").lines()
  expect untriggered[0].starts_with("rule either wasn't triggered")
  expect untriggered[1..] == ["  when pir is on", "  when bell is pressed"]
}

test "a rule that may have made the change isn't called stopped for another of its triggerings" {
  rules = "rule walk\nwhen pir is on\nif house is away\nset lamp on\nwait 5m\nset lamp off"
  events = each(
    "01:00 pir on\n01:01 pir off\n01:02 house home\n01:05 pir on\n01:05 lamp off",
    "01:00 pir on\n01:00 pir off\n01:00 house home\n01:00:01 pir on\n01:00:01 lamp on",
  )
  expect not_causes(rules, events) == """
    rule walk may have fired, but the log doesn't say if its conditions held
      ? if house is away (was not yet reported)
      when pir is on (Sat 01:00:00.000)
    """
}

table Guard | written: Str          | shown: Str {
  night     | "time is 22:00-06:00" | "✓ if time is 22:00-06:00 (was 02:13:07)"
  saturday  | "day is sat"          | "✓ if day is sat (was sat)"
  away      | "house is away"       | "✗ if house is away (was home)"
  noon      | "time is 11:00-13:00" | "✗ if time is 11:00-13:00 (was 02:13:07)"
  dark      | "lux is below 30"     | "? if lux is below 30 (was not yet reported)"
}

// The sensor triggers rules r1, r2 and so on, which have these conditions, and each is stopped. The
// lamp's page and the sensor's both have to show them all in full.
fn expect_all_shown(guards: [List<Guard>]) {
  var rules = "", expected = ""
  for position, conditions in guards {
    rules.add("rule r{position + 1}\nwhen pir is on\n")
    expected.add("rule r{position + 1} was stopped by a condition\n")
    for condition in conditions {
      rules.add("if {condition.written}\n")
      expected.add("  {condition.shown}\n")
    }

    rules.add("set lamp on\n")
    expected.add("  when pir is on (Sat 02:13:07.000)\n")
  }

  study = analyze(rules, "start house home\n02:13:07 pir on\n02:13:08 lamp on")
  expect section_of(tell(study, 1), "Rules that didn't cause it") == expected.trim_end()
  expect section_of(tell(study, 0), "Rules that it triggered") == expected.trim_end()
}

test "every stopped rule is shown, down to the last of its conditions" {
  expect_all_shown(List.filled(5, [:night, :saturday, :away]))
  expect_all_shown(List.filled(40, List.filled(40, Guard.night) + [:away]))
}

type Guards = List<Guard> where it.size <= 4
type StoppedRules = List<(Guards, Guards)> where 1 <= it.size <= 8

test "every stopped rule is shown with all of its conditions, wherever those that failed are" (
  rules: StoppedRules,
) {
  expect_all_shown(rules.map(((before, after)) => before + [:away] + after))
}

fn night_rule(condition: Str) -> Text {
  "rule night\nwhen pir is on\nif {condition}\nset lamp 20\nwait 5m\nset lamp off over 10m"
}

const early_walk = "21:50:00 pir on\n21:51:00 pir off"
const late_walk = "22:01:00 pir on\n22:01:00.300 lamp 21"

test "a rule that fired in time is shown as firing, though it was stopped in time for another action" {
  rules = night_rule("time is 22:00-06:00")
  start = "start lamp {each("off", "50")}\n{early_walk}"
  expect chain(rules, "{start}\n{late_walk}").ends_with(no_rule)
  expect not_causes(rules, "{start}\n{late_walk}") == """
    rule night fired, but sets it to 20
      ✓ if time is 22:00-06:00 (was 22:01:00)
      when pir is on (Sat 22:01:00.000)
    """
  expect not_causes(rules, "{start}\n22:01:00.300 lamp 21") == """
    rule night was stopped by a condition
      ✗ if time is 22:00-06:00 (was 21:50:00)
      when pir is on (Sat 21:50:00.000)
    """
}

test "a triggering with a ? comes ahead of a firing only if it may have made the change" {
  rules = night_rule("house is night")
  events = "{early_walk}\n22:00:00 house night\n{late_walk}"
  expect not_causes(rules, "start lamp 50\n{events}").starts_with("rule night may have fired")
  expect not_causes(rules, "start lamp off\n{events}").starts_with("rule night fired, but sets")
}

test "a rule that one trigger fired in time isn't shown as stopped for another" {
  rules = """
    sensor door in Hall
    rule enter
      when door is open
      when pir is on
      if lamp is off
      set lamp on
      wait 5m
      set lamp 20
    """
  events = """
    start lamp off
    02:00:00 door open
    02:00:00.300 lamp on
    02:00:01 pir on
    02:05:00.300 lamp 21
    """
  expect not_causes(rules, events) == """
    rule enter fired, but sets it to 20
      ✓ if lamp is off (was off)
      when door is open (Sat 02:00:00.000)
    """
}

test "a sensor's change shows what came of the rules that it triggered" {
  expect triggered(spot_rules, "start house away\n03:00 pir on").starts_with("rule walk fired")
  expect triggered(spot_rules, "start house away\n12:00 pir on")
    .contains("✗ if time is 22:00-06:00 (was 12:00:00)")
  expect triggered(spot_rules, "12:00 pir off") == "no such section"
  expect triggered("rule idle\nwhen pir is off for 2m", "12:00 pir off")
    == "rule idle is still waiting when the log ends"
}
