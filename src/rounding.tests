// A light's rounding, from the files to the page.
import ./helpers { walk_to_25 }
import ./page_helpers { chain, no_rule, not_causes }

test "a level within the light's rounding fits a rule, but a condition goes by the logged level" {
  rules = "rounding lamp 0.1\n{walk_to_25}\nrule copy\nwhen pir is off\nif lamp is 25\nset spot on"
  level = each("25.1", "24.9")
  events = "start lamp off\n02:00:00 pir on\n02:00:01 lamp {level}"
  expect chain(rules, events).contains("└ rule walk → set 25\n")
  copied = "{events}\n02:00:05 pir off\n02:00:06 spot on"
  expect chain(rules, copied).ends_with(no_rule)
  expect not_causes(rules, copied).contains("✗ if lamp is 25 (was {level})")
}

test "no rule is blamed for a level beyond the rounding, for off, or by another light's rounding" {
  (rounding, start, level) = each(
    ("rounding lamp 0.1", "off", "25.11"),
    ("rounding lamp 30", "50", "off"),
    ("rounding spot 1", "off", "25.0001"),
  )
  events = "start lamp {start}\n02:00:00 pir on\n02:00:01 lamp {level}"
  expect chain("{rounding}\n{walk_to_25}", events).ends_with(no_rule)
  expect not_causes("{rounding}\n{walk_to_25}", events)
    .starts_with("rule walk fired, but sets it to 25\n")
}

test "a level explains a light that's logged as on, with or without rounding" {
  rules = "{each("", "rounding lamp 0.1")}\nrule walk\nwhen pir is on\nset lamp 100"
  expect chain(rules, "start lamp off\n02:00:00 pir on\n02:00:01 lamp on")
    .contains("└ rule walk → set 100\n")
}

test "a rounded level doesn't trigger a rule that waits for the exact one" {
  rules = "rounding lamp 0.1\nrule copy\nwhen lamp is 25\nset spot on"
  expect chain(rules, "02:00 lamp 25.1\n02:00 spot on").ends_with(no_rule)
}
