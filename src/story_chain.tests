import ./app { App }
import ./helpers {
  analyze, hall_devices, lit_after, spot_rules, rivals, two_dropouts, walk_and_follow,
}
import ./page_helpers { causes_by_change, chain, no_rule, section_of }
import ./screen_helpers { bare_screen }
import ./story { tell }

test "a chain goes back through waits, scenes and rules to each sensor or timer that fits" {
  expect chain(spot_rules, "00:30 house away\n01:00 pir on\n01:00:01 spot on\n01:00:03 lamp 20")
    == """
      lamp ? → 20 (light, Hall)
      └ rule follow → wait 2s → scene glow → set 20
        │ when spot is on
        └ spot ? → on (light, Kitchen)
          ├ rule walk → set on
          │ │ ✓ if house is away (was away)
          │ │ ✓ if time is 22:00-06:00 (was 01:00:00)
          │ │ when pir is on
          │ └ pir ? → on (sensor, Hall)
          └ or rule alarm → set on
            │ ✓ if day is sat sun (was sat)
            └ when time is 01:00 (daily timer)
      """
}

test "every cause is drawn, however many there are, and at any depth" {
  count = each(1, 3, 40)
  events = "01:00 bell pressed\n01:00 bell pressed\n01:00 spot on{each("", "\n01:00 lamp on")}"
  drawn = chain(rivals(count), events)
  for number in 0..count { expect drawn.count("rule r{number} → set on") == 2 }
  expect drawn.count("bell pressed (button, Porch)") == 2 * count
  expect drawn.count("or rule") == 2 * count - 1
}

test "a chain that starts from an unexplained change says so" {
  expect chain(spot_rules, "03:00 spot on\n03:00:02 lamp 20")
    .ends_with("  └ spot ? → on (light, Kitchen)\n    └ unexplained: no rule fits")
}

test "chains that join are drawn once, and a long one can be followed further" {
  twice = "rule a\nwhen lamp changes\nwait 9s\nset lamp on\nrule b\nwhen lamp changes\nwait 9s\nset lamp on"
  events = List.filled_by(7, step => "01:00:{(step * 9).zero_pad(2)} lamp {step + 1}")
    + ["01:01:03 lamp 8"]
  drawn = chain(twice, events.join("\n"))
  expect drawn.count("rule a") == drawn_rules and drawn.count("or rule b") == drawn_rules
  expect drawn.count("its causes are shown above") == drawn_rules - 1
  lines = tell(analyze(twice, events.join("\n")), 7)
  expect lines.first_where(line => line.text.starts_with("the chain goes on"))?.opens == 1
}

test "a page names a dropout, with its length if that's in the log" {
  expect causes_by_change("", two_dropouts) == [
    "dropped out",
    "came back lit after 20s",
    "dropped out",
    "came back after 5s",
    no_rule,
    no_rule,
  ]
  study = analyze("", two_dropouts)
  expect [0, 1, 2, 3].map(index => tell(study, index)[2].opens) == [none, 0, none, 2]
  line = tell(analyze("", "start lamp unavailable\n02:00:20 lamp 100"), 0)[2]
  expect line.text == "came back" and line.opens is none
}

test "a light that was dim before its dropout didn't come back lit" {
  (start, cause) = each(("0.5", "came back after 20s"), ("0", "came back lit after 20s"))
  events = "start lamp {start}\n02:00:00 lamp unavailable\n02:00:20 lamp 100"
  expect chain("", events) == "lamp unavailable → 100 (light, Hall)\n└ {cause}"
}

test "a dropout can trigger a rule, and is then the start of its chain and its summary" {
  rules = "rule backup\nwhen lamp is unavailable\nset spot on"
  events = "start lamp on\nstart spot off\n02:00:00 lamp unavailable\n02:00:01 spot on"
  study = analyze(rules, events, hall_devices)
  expect section_of(tell(study, 1), "What could have caused it") == """
    spot off → on (light, Hall)
    └ rule backup → set on
      │ when lamp is unavailable
      └ lamp on → unavailable (light, Hall)
        └ dropped out
    """
  expect bare_screen(App.new(study), "").ends_with("""
    ╭ 2 changes in 2 groups ╮
       1× lamp                                   last Sat 2027-01-09 02:00:00
          lamp dropped out
       1× spot → on                              last Sat 2027-01-09 02:00:01
          lamp dropped out → lamp is unavailable → rule backup
    """)
}

test "a dropout ends a chain, and is drawn after any rules that fit" {
  expect chain(walk_and_follow, lit_after("02:00:19 pir on")) == """
    spot ? → on (light, Kitchen)
    └ rule follow → set on
      │ when lamp is on
      └ lamp unavailable → 25 (light, Hall)
        ├ rule walk → set 25
        │ │ when pir is on
        │ └ pir ? → on (sensor, Hall)
        └ or came back lit after 20s
    """
  expect chain(walk_and_follow, lit_after(""))
    .ends_with("  └ lamp unavailable → 25 (light, Hall)\n    └ came back lit after 20s")
}
