// When a `for` hold is still waiting at the end of the log, from the files to the page.
import time
import ./helpers { analyze, saturday }
import ./page_helpers { chain, no_rule, not_causes, triggered }
import ./story { tell }

const idle = "rule idle\nwhen pir is off for 2m\nif house is away\nset lamp off"

test "a hold is over if the log goes on past it, even with only repeats" {
  events = "start house home\n01:00 pir off\n02:00 pir off\n03:00 house home"
  expect triggered(idle, events).starts_with("rule idle was stopped by a condition")
}

test "a hold that ends just after the log does is still waiting, on the light's page too" {
  empty = "rule empty\nwhen pir is off for 2m\nset lamp off"
  events = "start lamp on\nstart pir on\n02:00:00 pir off\n02:01:59 lamp off"
  expect chain(empty, events).ends_with(no_rule)
  expect not_causes(empty, events) == "rule empty is still waiting when the log ends"
  expect not_causes(empty, "{events}\n02:02:00 lamp off") == """
    rule empty was triggered 1s after the change
      when pir is off for 2m (Sat 02:02:00.000)
    """
}

test "a hold that ends within a minute of a change, but after the log, is still waiting" {
  empty = "rule empty\nwhen pir is off for 2m\nset lamp off"
  expect not_causes(empty, "start lamp on\n02:00:00 pir off\n02:01:00 lamp off")
    == "rule empty is still waiting when the log ends"
  expect not_causes(empty, "start lamp on\n02:00:00 pir off\n02:00:59.999 lamp off")
    .starts_with("rule empty wasn't triggered in time")
}

test "a daily timer that's due just after the log ends isn't waiting for anything" {
  expect not_causes("rule dusk\nwhen time is 16:30\nset lamp on", "16:29:59 lamp on")
    .starts_with("rule dusk was triggered 1s after the change")
}

type Minute = Int where 0 <= it <= 4

test "a rule is still waiting just when no line of the log is as late as the end of its hold" (
  reports: List<(Minute, Bool)>,
) {
  // The first lines change nothing, but go forward, so that the log is read from the top.
  var events = "start house home"
  for step in 0..reports.size {
    events.add("\n{time.time_of_day(saturday("00:00:00") + 1ms * step)} house home")
  }

  events.add("\n01:00 pir off")
  for (minute, is_home) in reports {
    events.add("\n01:0{minute} house {if is_home { "home" } else { "away" }}")
  }

  is_waiting = tell(analyze(idle, events), 0).any(line => line.text.contains("is still waiting"))
  expect is_waiting == reports.all(((minute, _)) => minute < 2)
}

type Hold = Int where 0 <= it <= 4

// The hold starts at 02:00:00, the lamp goes off no later than it's over, and the log then goes on
// with a repeat. The tolerance is wide enough for the lamp's page to mention the hold.
test "no page shows a hold as over unless the log reaches its end" (
  hold: Hold,
  early: Hold,
  goes_on: Hold,
  is_away: Bool,
  has_waited: Bool,
) {
  rules = """
    tolerance 5s
    rule idle
      when pir is off for {hold + 1}s
      if house is away
      {if has_waited { "wait 1m" } else { "" }}
      set lamp off
    """
  off = max(hold - early, 0)
  study = analyze(rules, """
    start house {if is_away { "away" } else { "home" }}
    02:00:00 pir off
    02:00:0{off} lamp off
    02:00:0{off + goes_on} lamp off
    """)
  is_reached = off + goes_on >= hold + 1
  for index in 0..2 {
    page = tell(study, index).map(line => line.text)
    expect page.has("rule idle is still waiting when the log ends") == not is_reached
    expect page.count(text => text.starts_with("rule idle")) == 1
    expect page.any(text => text.starts_with("when pir is off")) == is_reached
    expect page.any(text => text.contains("if house is away")) == is_reached
  }
}
