const devices = "light lamp in Living room\nsensor pir in Hall\n"

test "devices, settings and a rule are read" {
  read = parse("""
    \u{feff}# A comment
    zone Europe/Oslo\r
    tolerance 500ms
    {devices}
    rule walk  # Another
      when pir is off for 2m
      if lamp is above 10%
      if time is 22:00-06:00
      if day is sat sun
      set lamp OFF
    """)
  expect read.zone_name == "Europe/Oslo" and read.tolerance == 500ms
  expect read.devices.map(device => "{device.kind.name} {device.name}, {device.room}")
    == ["light lamp, Living room", "sensor pir, Hall"]
  (lamp, pir) = (declared_device(read, "lamp"), declared_device(read, "pir"))
  rule = read.rules[0]
  expect rule.triggers == [:watch(Watch { device: pir, test: :equals(:word("off")), hold: 2m })]
  expect rule.conditions[0] == :state(lamp, :above(10.0))
  expect rule.conditions[1] is :window(window) and window.label() == "22:00-06:00"
  expect rule.conditions[2] == :days([:sat, :sun])
  expect read.devices[lamp].effects.map(effect => effect.value) == [:word("off")]
}

test "each trigger of a rule has the rule's conditions and effects" {
  read = parse("{devices}rule r\nwhen pir changes\nwhen time is 06:30\nif pir is on\nset lamp on")
  [rule] = read.rules else panic("there's one rule")
  expect rule.name == "r" and rule.conditions.size == 1
  [watch, timer] = rule.triggers else panic("it has two triggers")
  expect watch is :watch(_) and timer is :timer(_)
  expect read.devices[0].effects.map(effect => (Int(effect.rule), effect.trigger))
    == [(0, watch), (0, timer)]
}

// The two lines of `devices` come first.
fn complaint(text: Str) -> Text {
  _ = parse("{devices}{text}") catch e { return "{e.line}: {e.message}" }
  "accepted"
}

test complaint {
  "zone Mars"                       => "3: there's no time zone called Mars"
  "zone UTC\nzone UTC"              => "4: the zone is given twice"
  "tolerance 1s\ntolerance 2s"      => "4: the tolerance is given twice"
  "light lamp in Hall"              => "3: there's already a device called lamp"
  "light spot"                      => "3: expected `light NAME in ROOM`"
  "sensor time in Hall"             => "3: a device can't be called time"
  "set lamp on"                     => "3: `set` belongs in a rule"
  "rule r\nset lamp on"             => "3: rule r has no `when`"
  "rule r\nrule r"                  => "4: there's already a rule called r"
  "rule r\nset pir on"              => "4: pir is a sensor, so it can't be set"
  "rule r\nwhen door is open"       => "4: no device called door has been declared"
  "rule r\nwhen time is 25:00"      => "4: expected a time such as 06:30"
  "rule r\nwhen pir is on for"      => "4: expected a length of time after `for`"
  "rule r\nif pir is above dark"    => "4: dark isn't a number"
  "rule r\nif pir is above 1e3"     => "4: 1e3 isn't a number"
  "rule r\nif day is someday"       => "4: expected a day from mon to sun, not someday"
  "rule r\nset lamp 1\nif pir is 1" => "5: `if` has to come before the rule's actions"
}

expect complaint("tolerance -1s").starts_with("3: expected a length of time")
expect complaint("rule r\nif pir is not").starts_with("4: expected `is VALUE`")

const vocabulary: List<Text> = [
  "\nwhen", "\nif", "\nset", "\nlight", "lamp", "pir", "is", "not", "for", "2m", "time", "day",
  "in",
]

test "any jumble of words is either read or refused at one of its lines" (picks: List<u8>) {
  words = picks.map(pick => vocabulary[pick % vocabulary.size]).join(" ")
  text = "{devices}light for in Hall\nrule r\nwhen {words}"
  _ = parse(text) catch e {
    expect 4 <= e.line <= text.lines().size
    return
  }
}

expect complaint("light for in Hall\nrule r\nwhen for is on") == "accepted"

test "scenes unfold into effects, and each wait delays all that follows it" {
  read = parse("""
    {devices}
    scene glow
      wait 1s
      set lamp 20
    scene evening
      run glow
      wait 5s
    rule evening
      when pir is on
      wait 2m
      run evening
      set lamp off
    """)
  [glow, off] = read.devices[0].effects else panic("there are two effects")
  expect glow.value == :number(20.0) and glow.delay == 121s
  expect glow.route == [:wait(2m), :scene("evening"), :scene("glow"), :wait(1s)]
  expect off.value == :word("off") and off.delay == 126s and off.route == [:wait(126s)]
}

test "a scene that no rule runs has no effect" {
  expect parse("{devices}scene glow\nset lamp 20").devices[0].effects.is_empty()
}

test "mistakes with scenes and waits are refused" {
  expect complaint("scene s\nrun s") == "4: no scene called s comes before this scene"
  expect complaint("scene s\nscene s") == "4: there's already a scene called s"
  expect complaint("scene s\nif pir is on") == "4: `if` belongs in a rule"
  expect complaint("rule r\nwait 1s\nif pir is on")
    == "5: `if` has to come before the rule's actions"
}

test "a line that has the wrong shape says what was expected" {
  expect complaint("lamp on").starts_with("3: expected a device, `rule NAME`")
  expect complaint("rule r\nset lamp").starts_with("4: expected `set DEVICE VALUE`")
  expect complaint("rule r\nif time is 22:00") == "4: expected a range such as 22:00-06:00"
  expect complaint("rule r\nif dark").starts_with("4: expected `DEVICE is VALUE`")
}

test "a trigger or an action that's repeated isn't a second cause" {
  read = parse("{devices}rule r\nwhen pir is on\nwhen pir is on\nset lamp on\nset lamp on")
  expect read.rules.map(rule => rule.triggers.size) == [1] and read.devices[0].effects.size == 1
}

type Pick = Int where 0 <= it <= 2
type Command = set(Pick) | wait(Pick) | run(Pick)
type Script = List<Command> where it.size <= 4

// Carries out a script as a hub would, and notes each level that it sets, when, and in which
// scenes.
fn play(scripts: [Script], which: Size, path: Str, edit now: Int, edit sets: Set<Text>) {
  for command in scripts[which] {
    match command {
      :set(level) => _ = sets.add("{level} at {now}{path}")
      :wait(seconds) => now += seconds
      :run(scene) => if scene < which {
        play(scripts, scene, "{path} s{scene}", edit now, edit sets)
      }
    }
  }
}

// The last script is the rule's, and the others are scenes.
test "a rule's effects are what playing it and its scenes does" (scripts: [Script; 4]) {
  var text: Text = devices
  for which, script in scripts {
    text.add(if which < 3 { "scene s{which}\n" } else { "rule r\nwhen pir is on\n" })
    for command in script {
      match command {
        :set(level) => text.add("set lamp {level}\n")
        :wait(seconds) => text.add("wait {seconds}s\n")
        :run(scene) => if scene < which { text.add("run s{scene}\n") }
      }
    }
  }

  var now = 0, expected = Set<Text>(), found = Set<Text>()
  play(scripts, 3, "", edit now, edit expected)
  for effect in parse(text).devices[0].effects {
    var path = "", waited = 0s
    for step in effect.route {
      match step {
        :scene(name) => path.add(" {name}")
        :wait(length) => waited += length
      }
    }

    expect waited == effect.delay
    found.add("{effect.value.label()} at {effect.delay.seconds()}{path}")
  }

  expect found == expected
}

table Piece | written: Str | is_in_name: Bool {
  word      | "Bedroom"    | true
  keyword   | "in"         | true
  digit     | "2"          | true
  inner     | "B#2"        | true
  number    | "#1"         | true
  long      | "#007"       | true
  bare      | "#"          | false
  remark    | "#guests"    | false
  lettered  | "#1a"        | false
  signed    | "#-1"        | false
  doubled   | "##1"        | false
}

type Pieces = List<Piece> where it.size <= 5

fn spelled(pieces: [Piece]) -> Text { pieces.map(piece => piece.written).join(" ") }

test "a room's name is all of its words up to a # that isn't just a number" (
  kind: Kind,
  pieces: Pieces,
) {
  name = pieces[..pieces.find_where(piece => not piece.is_in_name) else pieces.size]
  line = "{kind.name} extra in {spelled(pieces)}"
  if name.is_empty() {
    expect complaint(line) == "3: expected `{kind.name} NAME in ROOM`"
  } else {
    expect parse(line).devices[0].room == spelled(name)
  }
}

test "anywhere but in a room's name, # and a number start a comment" (rest: Pieces) {
  line = each(
    "",
    "light",
    "light extra",
    "light extra at",
    "tolerance 1s",
    "rule in",
    "rule r in",
    "scene s\nset lamp in",
    "rule r\nwhen pir is on\nset lamp 20",
  )
  expect complaint("{line} #1 {spelled(rest)}") == complaint(line)
}

test "a light's rounding may come anywhere below it, even in a rule" {
  read = parse("{devices}rule r\nwhen pir is on\nrounding lamp 0.5%\nset lamp 25")
  expect read.devices.map(device => device.rounding) == [0.5, none]
  expect read.devices[0].effects.size == 1
}

test "mistakes with rounding are refused" {
  expect complaint("mode house in Hall\nrounding house 1")
    == "4: `rounding` is for lights, and house is a mode"
  expect complaint("rounding spot 1\nlight spot in Hall")
    == "3: no device called spot has been declared"
  expect complaint("rounding lamp") == "3: expected `rounding LIGHT N`"
  amount = each("-1", "x", "inf")
  expect complaint("rounding lamp {amount}")
    == "3: expected a rounding of 0 or more, such as 0.5, not {amount}"
  expect complaint("rounding lamp {each(0, 1)}\nrounding lamp 1")
    == "4: the rounding of lamp is given twice"
}

test "an action has its own fade, or else its light's, and neither delays the next action" {
  (above, below) = each(("fade lamp 3s", ""), ("", "fade lamp 3s"))
  read = parse("""
    {devices}light spot in Hall
    {above}
    scene dawn
      set lamp 80 over 10m
      set lamp 70
    rule r
      when pir is on
      run dawn
      set lamp 60 over 0s
      set lamp 70 over 1s
      set lamp 50
      set lamp 50 over 3s
      set spot on
    {below}
    """)
  expect read.devices[0].effects.map(effect => effect.fade) == [10m, 3s, 0s, 1s, 3s]
  expect read.devices[2].effects.map(effect => effect.fade) == [0s]
  expect read.devices.all(device => device.effects.all(effect => effect.delay == 0s))
}

test "mistakes with fades are refused" {
  expect complaint("fade pir 1s") == "3: `fade` is for lights, and pir is a sensor"
  expect complaint("fade ghost 1s") == "3: no device called ghost has been declared"
  expect complaint("fade lamp") == "3: expected `fade LIGHT TIME`"
  expect complaint("fade lamp {each("0s", "1s")}\nfade lamp 1s")
    == "4: the fade of lamp is given twice"
  expect complaint("mode house in Hall\nrule r\nset house away over {each("0s", "1s")}")
    == "5: `over` is for lights, and house is a mode"
  expect complaint("rule r\nset lamp 25 over") == "4: expected a length of time after `over`"
  length = each("-1s", "x")
  expect complaint("fade lamp {length}").starts_with("3: expected a length of time such as")
  expect complaint("scene s\nset lamp 25 over {length}").starts_with("4: expected a length of time")
}

type Printable = u8 where '!' <= it <= '~'
type Affix = List<Printable> where it.size <= 2

fn spelled_out(affix: Affix) -> Text { affix.map(b => "{Char(b)}").join("") }

test "a test's value is refused just when it has an operator, a comma or a quote anywhere in it" (
  before: Affix,
  after: Affix,
) {
  value = "{spelled_out(before)}{each("30", "night")}{spelled_out(after)}"
  if value.starts_with("#") { return }  // That's a comment.
  is_slip = ["<", ">", "=", "!", ",", "|", "\""].any(mark => value.contains(mark))
  for verb in ["is", "is not"] {
    for line in [
      "when pir {verb} {value}",
      "when pir {verb} {value} for 2m",
      "if pir {verb} {value}",
    ] {
      told = complaint("rule r\nwhen time is 06:30\n{line}")
      expect if is_slip { told.starts_with("5: {value} ") } else { told == "accepted" }
    }
  }

  for start in [
    "if pir is above", "when pir is below", "when time is", "if time is", "if day is sat",
  ] {
    if is_slip {
      expect complaint("rule r\n{start} {value}").starts_with("4: {value} ")
    }
  }

  expect complaint("rule r\nwhen pir is on\nset lamp {value}") == "accepted"
}

expect complaint("sensor a=b in Hall\nrule r\nwhen a=b is on # a, b\nif a=b is on") == "accepted"

test "of all the printable characters, just seven get a test's value refused" {
  refused = List
    .filled_by(94, at => "{Char(u8(33 + at))}")
    .filter(mark => complaint("rule r\nwhen pir is a{mark}b") != "accepted")
  expect refused.join(" ") == "! \" , < = > |"
}
