const devices = "light lamp in Living room\nsensor pir in Hall\n"

test "devices, settings and a rule are read" {
  read = parse("""
    \u{feff}# A comment
    zone Europe/Oslo\r
    tolerance 500ms
    {devices}
    rule walk  # Another
      when pir is off for 2m
      if lamp is above 10%
      if time is 22:00-06:00
      if day is sat sun
      set lamp OFF
    """)
  expect read.zone_name == "Europe/Oslo" and read.tolerance == 500ms
  expect read.devices.map(device => "{device.kind.name} {device.name}, {device.room}")
    == ["light lamp, Living room", "sensor pir, Hall"]
  (lamp, pir) = (find_device(read, "lamp"), find_device(read, "pir"))
  rule = read.rules[0]
  expect rule.trigger == :watch(Watch { device: pir, test: :equals(:word("off")), hold: 2m })
  expect rule.conditions[0] == :state(lamp, :above(10.0))
  expect rule.conditions[1] is :window(window) and window.label() == "22:00-06:00"
  expect rule.conditions[2] == :days([:sat, :sun])
  expect read.devices[lamp].effects.map(effect => effect.value) == [:word("off")]
}

test "each trigger of a rule has the rule's conditions and effects" {
  read = parse("{devices}rule r\nwhen pir changes\nwhen time is 06:30\nif pir is on\nset lamp on")
  expect read.rules.map(rule => (rule.name[..], rule.conditions.size)) == [("r", 1), ("r", 1)]
  expect read.devices[0].effects.map(effect => Int(effect.rule)) == [0, 1]
}

// The two lines of `devices` come first.
fn complaint(text: Str) -> Text {
  _ = parse("{devices}{text}") catch e { return "{e.line}: {e.message}" }
  "accepted"
}

test complaint {
  "zone Mars"                       => "3: there's no time zone called Mars"
  "zone UTC\nzone UTC"              => "4: the zone is given twice"
  "tolerance 1s\ntolerance 2s"      => "4: the tolerance is given twice"
  "light lamp in Hall"              => "3: there's already a device called lamp"
  "light spot"                      => "3: expected `light NAME in ROOM`"
  "sensor time in Hall"             => "3: a device can't be called time"
  "set lamp on"                     => "3: `set` belongs in a rule"
  "rule r\nset lamp on"             => "3: rule r has no `when`"
  "rule r\nrule r"                  => "4: there's already a rule called r"
  "rule r\nset pir on"              => "4: pir is a sensor, so it can't be set"
  "rule r\nwhen door is open"       => "4: no device called door has been declared"
  "rule r\nwhen time is 25:00"      => "4: expected a time such as 06:30"
  "rule r\nwhen pir is on for"      => "4: expected a length of time after `for`"
  "rule r\nif pir is above dark"    => "4: dark isn't a number"
  "rule r\nif day is someday"       => "4: expected a day from mon to sun, not someday"
  "rule r\nset lamp 1\nif pir is 1" => "5: `if` has to come before the rule's actions"
}

expect complaint("tolerance -1s").starts_with("3: expected a length of time")
expect complaint("rule r\nif pir is not").starts_with("4: expected `is VALUE`")

const vocabulary: List<Text> = [
  "\nwhen", "\nif", "\nset", "\nlight", "lamp", "pir", "is", "not", "for", "2m", "time", "day",
  "in",
]

test "any jumble of words is either read or refused at one of its lines" (picks: List<u8>) {
  words = picks.map(pick => vocabulary[pick % vocabulary.size]).join(" ")
  text = "{devices}light for in Hall\nrule r\nwhen {words}"
  _ = parse(text) catch e {
    expect 4 <= e.line <= text.lines().size
    return
  }
}

expect complaint("light for in Hall\nrule r\nwhen for is on") == "accepted"
