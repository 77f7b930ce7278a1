import ./helpers { analyze, spot_rules }
import ./page_helpers { chain, no_rule, not_causes }
import ./story { tell }

test "a condition shows the value at the trigger, and not one from just before or after it" {
  held = "start house home\n03:00 house away\n03:00 pir on\n03:00 house home\n03:00 spot on"
  expect chain(spot_rules, held).contains("✓ if house is away (was away)")
  failed = "start house away\n03:00 house home\n03:00 pir on\n03:00 house away\n03:00 spot on"
  expect not_causes(spot_rules, failed).contains("✗ if house is away (was home)")
  expect not_causes(spot_rules, "03:00 pir on\n03:00 house away\n03:00 spot on")
    .contains("? if house is away (was not yet reported)")
}

test "a condition on the device that triggers its rule shows the new value" {
  rules = "rule dark\nwhen lux changes\nif lux is below 10\nset lamp on"
  expect chain(rules, "start lux 40\n03:00 lux 5\n03:00 lux 50\n03:00 lamp on")
    .contains("✓ if lux is below 10 (was 5)")
}

test "after a hold, a condition shows the value at the end of the hold" {
  rules = "rule idle\nwhen pir is off for 2m\nif house is away\nwait 1m\nset lamp off"
  events = "03:00 pir off\n03:01 house away\n03:02 house home\n03:03 lamp off"
  lines = tell(analyze(rules, events), 3)
  expect lines.first_where(line => line.text == "✓ if house is away (was away)")?.opens == 1
}

test "a condition that can't be checked isn't said to have stopped a rule" {
  told = not_causes(spot_rules, "03:00 pir on\n03:00:01 spot on")
  expect told.starts_with("rule walk may have fired")
  expect told.contains("? if house is away (was not yet reported)")
  expect not_causes(spot_rules, "12:00 pir on\n12:00:01 spot on")
    .starts_with("rule walk was stopped")
}

test "in summer, a rule is blamed or stopped by the home's clock, and shows that clock" {
  rules = "zone Europe/London\n{spot_rules}"
  evening = "start house away\n2027-07-03 22:30 pir on\n2027-07-03 22:30:01 spot on"
  expect chain(rules, evening).contains("✓ if time is 22:00-06:00 (was 22:30:00)")
  morning = "start house away\n2027-07-03 06:30 pir on\n2027-07-03 06:30:01 spot on"
  expect chain(rules, morning).ends_with(no_rule)
  expect not_causes(rules, morning).starts_with("""
    rule walk was stopped by a condition
      ✓ if house is away (was away)
      ✗ if time is 22:00-06:00 (was 06:30:00)
      when pir is on (Sat 06:30:00.000)
    """)

  // It's still Friday in UTC.
  weekend = "zone Europe/London\nrule r\nwhen pir is on\nif day is sat\nset spot on"
  expect chain(weekend, "2027-07-03 00:30 pir on\n2027-07-03 00:30 spot on")
    .contains("✓ if day is sat (was sat)")
}
