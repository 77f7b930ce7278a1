import time
import ./helpers { load, saturday }

// Lists the times on Saturday at which this trigger goes off, with how many changes it has seen.
fn times(trigger: Str, events: Str) -> Text {
  (known, log) = load("rule r\nwhen {trigger}", events)
  found =
    between(known, log, known.rules[0].triggers[0], saturday("00:00:00"), saturday("23:59:59"))
  found.map(event => "{time.time_of_day(event.at)}/{event.seen}").join(" ")
}

test "a test triggers when it starts to pass, and not while it goes on passing" {
  readings = "01:00 lux 40\n02:00 lux 9\n03:00 lux 5\n04:00 lux 10\n05:00 lux 2"
  expect times("lux is below 10", readings) == "02:00:00/2 05:00:00/5"
  expect times("lamp is on", "01:00 lamp 20\n02:00 lamp 80\n03:00 spot on") == "01:00:00/1"
  expect times("lamp changes", "01:00 lamp 20\n02:00 lamp 80") == "01:00:00/1 02:00:00/2"
}

test "a starting value doesn't trigger, and every press of a button does" {
  expect times("lux is below 10", "start lux 3\n01:00 lux 2") == ""
  expect times("bell is pressed", "01:00 bell pressed\n01:01 bell pressed")
    == "01:00:00/1 01:01:00/2"
}

test "a hold starts again if it's broken" {
  expect times("pir is off for 2m", "01:00 pir off\n01:01 pir on\n01:01:30 pir off\n01:02 lux 3")
    == "01:03:30/4"
}

test "a button's hold starts again at each press" {
  expect times("bell is pressed for 2m", "01:00 bell pressed\n01:01 bell pressed") == "01:03:00/2"
  expect times("bell is pressed for 2m", "01:00 bell pressed\n01:02 bell pressed")
    == "01:02:00/1 01:04:00/2"
}

test "a timer comes before the changes that are logged at its own instant" {
  expect times("time is 06:30", "06:29 lamp on\n06:30 lamp off") == "06:30:00/1"
  expect times("pir is off for 2m", "01:00 pir off\n01:02 pir on") == "01:02:00/1"
}

// Returns whether the condition holds when the bell rings.
fn holds_at_bell(condition: Str, events: Str) -> Bool {
  (known, log) = load("rule r\nwhen bell is pressed\nif {condition}", events)
  rule = known.rules[0]
  event = between(known, log, rule.triggers[0], saturday("00:00:00"), saturday("23:59:59"))[0]
  fires(known, log, rule, event)
}

test holds_at_bell {
  "house is away", "01:00 house away\n01:00 bell pressed\n01:00 house home" => true
  "house is away", "start house home\n01:00 bell pressed\n01:00 house away" => false
  "house is not away", "start house home\n01:00 bell pressed"               => true
  "house is not away", "01:00 bell pressed\n02:00 house home"               => false
  "time is 22:00-06:00", "05:59 bell pressed"                               => true
  "time is 22:00-06:00", "06:00 bell pressed"                               => false
  "day is sat sun", "01:00 bell pressed"                                    => true
  "day is fri", "01:00 bell pressed"                                        => false
}

// Returns whether the condition holds when the bell rings at this time, in a home in this zone.
fn holds_in(zone_name: Str, condition: Str, stamp: Str) -> Bool {
  rules = "zone {zone_name}\nrule r\nwhen bell is pressed\nif {condition}"
  (known, log) = load(rules, "{stamp} bell pressed")
  fires(known, log, known.rules[0], Triggering { at: log.changes[0].at, seen: 1, source: 0 })
}

// London keeps UTC in winter, and is an hour ahead in summer. 3 July 2027 is a Saturday.
test holds_in {
  "Europe/London", "time is 22:00-06:00", "2027-07-03 21:59:59"       => false
  "Europe/London", "time is 22:00-06:00", "2027-07-03 22:00:00"       => true
  "Europe/London", "time is 22:00-06:00", "2027-07-03 05:59:59"       => true
  "Europe/London", "time is 22:00-06:00", "2027-07-03 06:00:00"       => false
  "Europe/London", "time is 22:00-06:00", "2027-01-09 21:59:59"       => false
  "Europe/London", "time is 22:00-06:00", "2027-01-09 05:59:59"       => true
  "Europe/London", "time is 01:00-02:00", "2026-10-25T01:30:00+01:00" => true
  "Europe/London", "time is 01:00-02:00", "2026-10-25T01:30:00+00:00" => true
  "Europe/London", "day is sat", "2027-07-03 00:00:00"                => true
  "Europe/London", "day is sat", "2027-07-04 00:00:00"                => false
  "America/Denver", "time is 22:00-06:00", "2027-07-03 18:00:00"      => false
  "America/Denver", "day is sat", "2027-07-03 23:59:59"               => true
}
