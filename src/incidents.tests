import ./helpers { analyze, device_id, fading_walk }

// Lists the values that the lamp changed to, with a bar between one incident and the next.
fn lamp_incidents(rules: Str, events: Str) -> Text {
  study = analyze(rules, "start lamp off\n{events}")
  lamp = device_id(study.home, "lamp")
  study.log.history(lamp)
    .chunks_by(index => study.incident_of[index])
    .map(changes => changes.map(index => study.log.changes[index].value.label()).join(" "))
    .join(" | ")
}

expect lamp_incidents(fading_walk, "") == ""

test "the steps of a fade and its last level are one incident, whatever is logged between" {
  expect lamp_incidents(fading_walk, """
    02:00:00 pir on
    02:00:01 lamp 8
    02:00:02 spot on
    02:00:03 lamp 17
    02:00:04 pir off
    02:00:05 lamp 25
    """)
    == "8 17 25"
}

test "another firing of the same action starts another incident" {
  expect lamp_incidents(fading_walk, """
    02:00:00 pir on
    02:00:01 lamp 8
    02:00:30 pir off
    02:01:00 pir on
    02:01:01 lamp 17
    02:01:02 lamp 25
    """)
    == "8 | 17 25"
}

test "firings that overlap are one incident, if each change shares one with the change before" {
  expect lamp_incidents(fading_walk, """
    02:00:00 pir on
    02:00:01 lamp 8
    02:00:02 pir off
    02:00:03 pir on
    02:00:04 lamp 17
    02:00:08 lamp 25
    """)
    == "8 17 25"
}

test "a firing doesn't take in a change from just before it, even at the same instant" {
  events = "02:00:00 lamp 8\n02:00:00 pir on\n02:00:00 lamp 17\n02:00:00 lamp 25"
  expect lamp_incidents(fading_walk, events) == "8 | 17 25"
}

test "a firing with no fade links nothing, even if it's blamed for both changes" {
  enter = "rule enter\nwhen pir is on\nset lamp on"
  events = "02:00:00 pir on\n02:00:00.500 lamp 40\n02:00:01 lamp 100"
  expect lamp_incidents(enter, events) == "40 | 100"
  expect lamp_incidents("fade lamp 1s\n{enter}", events) == "40 100"
  expect lamp_incidents("fade lamp 1s\n{enter} over 0s", events) == "40 | 100"
}

test "two actions of one firing are two incidents" {
  rules = "rule blink\nwhen pir is on\nset lamp 50 over 3s\nwait 10s\nset lamp off over 3s"
  events =
    "02:00:00 pir on\n02:00:01 lamp 20\n02:00:03 lamp 50\n02:00:11 lamp 20\n02:00:13 lamp off"
  expect lamp_incidents(rules, events) == "20 50 | 20 off"
}

test "a change that the fade isn't blamed for splits it, even if the fade goes on" {
  rules = "tolerance 5s\n{fading_walk}"
  events = "02:00:00 pir on\n02:00:01 lamp 8\n02:00:02 lamp {each("off", "unavailable")}"
  found = lamp_incidents(rules, "{events}\n02:00:03 lamp 25")
  expect found.starts_with("8 | ") and found.ends_with(" | 25")
}
