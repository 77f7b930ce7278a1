// Which steps a fade explains, and what ends it, from the files to the page.
import ./helpers { analyze, one_fade, quick_ramp, walk_and_bright, walk_to_25 }
import ./page_helpers { causes_by_change, chain, no_rule, not_causes }
import ./story { tell }

test "a fade explains its steps, until it and the tolerance are over" {
  rules = "{walk_to_25}\nfade lamp 3s"
  last = "rule walk → set 25 over 3s"
  step = "{last} (on the way)"
  late = one_fade.replace("02:00:05", "02:00:05.001")
  expect causes_by_change(rules, "start lamp off\n{one_fade}") == [step, step, last]
  expect causes_by_change(rules, "start lamp off\n{late}") == [step, step, no_rule]
  expect causes_by_change(rules, "{each("start lamp on", "")}\n{one_fade}") == [no_rule, step, last]
  expect causes_by_change("{walk_to_25} over 0s\nfade lamp 3s", "start lamp off\n{one_fade}")
    == [no_rule, no_rule, no_rule]
}

test "a fade begins when its rule's wait is over" {
  rules = "rule slow\nwhen pir is on\nwait 5m\nset lamp 50 over 10m"
  start = "start lamp off\n02:00:00 pir on"
  expect causes_by_change(rules, "{start}\n02:15:02 lamp 50")
    == ["rule slow → wait 5m → set 50 over 10m"]
  late = "{start}\n02:15:03 lamp 50"
  expect chain(rules, late).ends_with(no_rule)
  expect not_causes(rules, late)
    .starts_with("rule slow was triggered 15m3s before the change, and waits 5m\n")
}

test "a level within the rounding isn't on the way, and ends the fade only if it overshoots" {
  rules = "{walk_to_25} over 1m\nrounding lamp 0.1"
  last = "rule walk → set 25 over 1m"
  start = "start lamp off\n02:00:00 pir on"
  expect causes_by_change(rules, "{start}\n02:00:10 lamp 24.9\n02:00:11 lamp 25") == [last, last]
  expect causes_by_change(rules, "{start}\n02:00:10 lamp 25.1\n02:00:11 lamp 25") == [last, no_rule]
}

const sunrise =
  "scene dawn\nset lamp 80 over 10m\nrule wake\nwhen time is 06:45\nrun dawn\nset spot on"

const dawn_step = "rule wake → scene dawn → set 80 over 10m (on the way)"

test "a fade ends at the first change that isn't a step" {
  off = "start lamp off\n06:45:01 spot on\n06:46:00 lamp 8\n06:47:00 lamp 16\n06:48:00 lamp off"
  expect causes_by_change(sunrise, "{off}\n06:50:00 lamp 40\n06:51:00 lamp 80")
    == ["rule wake → set on", dawn_step, dawn_step, no_rule, no_rule, no_rule]
  expect not_causes(sunrise, off).starts_with("rule wake fired, but sets it to 80\n")
  expect not_causes(sunrise, "{off}\n06:50:00 lamp 40")
    .starts_with("rule wake was triggered 5m before the change\n")
}

test "a change within the tolerance, or to another light, doesn't end a fade" {
  (line, cause) = each(
    ("06:45:02 lamp off", dawn_step),
    ("06:45:02.001 lamp off", no_rule),
    ("06:48:00 spot off", dawn_step),
  )
  expect causes_by_change(sunrise, "start lamp 10\n{line}\n06:50:00 lamp 40")[1] == cause
}

test "a step may start from a start value, however early the trigger was" {
  expect causes_by_change(sunrise, "start lamp 10\n06:50:00 lamp 40") == [dawn_step]
}

test "one level can be the end of one rule's fade and a step of another's" {
  (low, high) = ("rule walk → set 25 over 1s", "rule bright → set 100 over 1s (on the way)")
  expect causes_by_change(walk_and_bright, "start house day\n{quick_ramp}")
    == ["{low} (on the way), or {high}", "{low}, or {high}", high]
  night = "start house night\n{quick_ramp}"
  expect causes_by_change(walk_and_bright, night) == ["{low} (on the way)", low, no_rule]
  page = tell(analyze(walk_and_bright, night), each(1, 2, 3))
  expect page.any(line => line.text == "rule bright was stopped by a condition")
}

test "a light can fade to off, and no rise is short of on" {
  leave = "fade lamp 10s\nrule leave\nwhen pir is off\nset lamp"
  start = "start lamp 50\n02:00:00 pir off"
  last = "rule leave → set off over 10s"
  falling = "{start}\n02:00:04 lamp 30\n02:00:08 lamp 10\n02:00:10 lamp 0"
  expect causes_by_change("{leave} off", falling)
    == ["{last} (on the way)", "{last} (on the way)", last]
  rising = "{start}\n02:00:04 lamp 60\n02:00:08 lamp 70\n02:00:10 lamp 90"
  expect causes_by_change("{leave} on", rising) == List.filled(3, "rule leave → set on over 10s")
}

test "a dropout ends a fade, and no step starts from it" {
  events = "start lamp 10\n06:46 lamp unavailable\n06:47 lamp 20\n06:48 lamp 30"
  expect causes_by_change(sunrise, events) == ["dropped out", "came back after 1m", no_rule]
}
