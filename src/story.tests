import ./helpers { analyze }

// Returns the part of the story of the log's last change that's under this heading, without times.
fn section(heading: Str, rules: Str, events: Str) -> Text {
  study = analyze(rules, events)
  lines = tell(study, study.log.changes.size - 1)
  start = lines.find_where(line => line.text == heading) else return "no such section"
  rest = lines[start + 1..]
  end = rest.find_where(line => line.tone is :heading) else rest.size
  rest[..end].map(line => "{line.branches}{line.text}").join("\n").trim_end()
}

fn chain(rules: Str, events: Str) -> Text { section("What could have caused it", rules, events) }

const home_rules = """
  scene glow
    set lamp 20
  rule walk
    when pir is on
    if house is away
    if time is 22:00-06:00
    set spot on
  rule alarm
    when time is 01:00
    if day is sat sun
    set spot on
  rule follow
    when spot is on
    wait 2s
    run glow
  """

test "a chain goes back through waits, scenes and rules to each sensor or timer that fits" {
  expect chain(home_rules, "00:30 house away\n01:00 pir on\n01:00:01 spot on\n01:00:03 lamp 20")
    == """
      lamp ? → 20 (light, Hall)
      └ rule follow → wait 2s → scene glow → set 20
        │ when spot is on
        └ spot ? → on (light, Kitchen)
          ├ rule walk → set on
          │ │ ✓ if house is away (was away)
          │ │ ✓ if time is 22:00-06:00 (was 01:00:00)
          │ │ when pir is on
          │ └ pir ? → on (sensor, Hall)
          └ or rule alarm → set on
            │ ✓ if day is sat sun (was sat)
            └ when time is 01:00 (daily timer)
      """
}

test "a chain that starts from an unexplained change says so" {
  expect chain(home_rules, "03:00 spot on\n03:00:02 lamp 20")
    .ends_with("  └ spot ? → on (light, Kitchen)\n    └ unexplained: no rule fits")
}

test "chains that join are drawn once, and a long one can be followed further" {
  twice = "rule a\nwhen lamp changes\nwait 9s\nset lamp on\nrule b\nwhen lamp changes\nwait 9s\nset lamp on"
  events = List.filled_by(7, step => "01:00:{(step * 9).zero_pad(2)} lamp {step + 1}")
    + ["01:01:03 lamp 8"]
  drawn = chain(twice, events.join("\n"))
  expect drawn.count("rule a") == drawn_rules and drawn.count("or rule b") == drawn_rules
  expect drawn.count("its causes are shown above") == drawn_rules - 1
  lines = tell(analyze(twice, events.join("\n")), 7)
  expect lines.first_where(line => line.text.starts_with("the chain goes on"))?.opens == 1
}
