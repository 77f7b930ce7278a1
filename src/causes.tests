import ./analysis { Analysis }
import ./helpers { load, saturday, walk_to_on }

// Names the rules that are blamed for the log's last change.
fn blamed(rules: Str, events: Str) -> Text {
  (known, log) = load(rules, events)
  last = log.changes.size - 1
  effects = effects_on(known, log, last)
  causes_of(known, log, last).map(cause => known.rules[effects[cause.effect].rule].name).join(" ")
}

const slow = "rule slow\nwhen pir is on\nif house is away\nwait 2m\nset lamp 20\n"

test "a trigger has to come first, even within one second" {
  expect blamed(walk_to_on, "01:00:00 pir on\n01:00:00 lamp on") == "walk"
  (known, log) = load(walk_to_on, "01:00:00 lamp on\n01:00:00 pir on")
  expect causes_of(known, log, 0).is_empty()
}

test "the change has to come within the tolerance of when it's due" {
  expect blamed(walk_to_on, "01:00:00 pir on\n01:00:02 lamp on") == "walk"
  expect blamed(walk_to_on, "01:00:00 pir on\n01:00:02.001 lamp on") == ""
  triggered = "start house away\n01:00:00 pir on\n"
  expect blamed(slow, "{triggered}{each("01:01:58", "01:02:02")} lamp 20") == "slow"
  expect blamed(slow, "{triggered}{each("01:01:57.999", "01:02:02.001")} lamp 20") == ""
}

test "conditions count when the trigger goes off, and not after the wait" {
  expect blamed(slow, "start house away\n01:00 pir on\n01:01 house home\n01:02 lamp 20") == "slow"
  expect blamed(slow, "start house home\n01:00 pir on\n01:01 house away\n01:02 lamp 20") == ""
}

test "a rule isn't blamed for a value that it doesn't set" {
  expect blamed(walk_to_on, "01:00 pir on\n01:00 lamp off") == ""
}

test "every cause that fits is given" {
  timer = "rule timer\nwhen time is 01:02\nset lamp on"
  expect blamed("{slow}{timer}", "start house away\n01:00 pir on\n01:02 lamp 20") == "slow timer"
  expect blamed(walk_to_on, "01:00 pir on\n01:00 pir off\n01:00 pir on\n01:00 lamp on")
    == "walk walk"
}

test "a rule that undoes its own trigger doesn't explain that trigger" {
  expect blamed("rule echo\nwhen lamp changes\nset lamp on", "01:00 lamp on") == ""
}

test "a wait can reach across midnight, the ends of the calendar and a change of the clocks" {
  night = "zone Europe/Oslo\nrule night\nwhen time is 23:00\nwait 6h\nset lamp on"
  expect blamed(night, "2026-10-25 04:00:00 lamp on") == "night"
  expect blamed(night, "2026-10-25 05:00:00 lamp on") == ""
  expect blamed(night, "9999-12-31 05:00:00 lamp on") == "night"
  expect blamed(night, "0000-01-01 00:00:00 lamp on") == ""
}

// The model below plays a tiny home forward a second at a time, as a hub would, where the program
// searches backward from a change. It shares no code with the program.
type Name = lamp | spot | pir | bell
type Pause = Int where 0 <= it <= 2
type Sets = Int where 0 <= it <= 1

data ModelRule {
  when: Name?,
  turns_on: Bool,
  hold: Pause,
  needs: (Name, Bool)?,
  wait: Pause,
  sets: Sets,
}

data Firing { rule: Int, second: Int, seen: Int }
type ModelRules = List<ModelRule> where it.size <= 6
type Flips = List<(Pause, Name)> where it.size <= 24

fn on_off(is_on: Bool) -> Str {
  if is_on { "on" } else { "off" }
}

// A rule with no `when` has a daily timer. Each sets lamp or spot to what its trigger waits for.
fn rule_text(number: Int, rule: ModelRule) -> Text {
  value = on_off(rule.turns_on)
  trigger = match rule.when {
    some(name) => "{name.name} is {value} for {rule.hold}s"
    none => "time is 00:00:0{rule.hold}"
  }

  condition = if rule.needs is some((name, is_on)) {
    "if {name.name} is {on_off(is_on)}"
  } else {
    ""
  }

  "rule r{number}\nwhen {trigger}\n{condition}\nwait {rule.wait}s\nset {Name.all[rule.sets].name} {value}\n"
}

test "the causes are the firings of a simulated hub that fit" (rules: ModelRules, flips: Flips) {
  var state = Map<Name, Bool>(), firings = List<Firing>(), events = "", now = -1, second = 0
  var alarms = rules.map(rule => if rule.when is none { Int(rule.hold) } else { -1 })
  var expected = List<List<Firing>>()
  for index, (pause, name) in flips {
    second += pause
    while now < second {
      now += 1
      for number, rule in rules {
        if alarms[number] == now and is_allowed(rule, state) {
          firings.push(Firing { rule: number, second: now, seen: index })
        }
      }
    }

    is_on = name is :bell or state.get(name) != true  // A button says "on" at each press.
    state[name] = is_on
    events.add("00:00:{now.zero_pad(2)} {name.name} {on_off(is_on)}\n")
    expected.push(
      firings
        .filter(firing => {
          rule = rules[firing.rule]
          Name.all[rule.sets] == name
            and rule.turns_on == is_on
            and (now - firing.second - rule.wait).abs() <= 1
        })
        .sorted_by(firing => firing.rule)
    )

    for number, rule in rules {
      if rule.when != name { continue }
      alarms[number] = if rule.turns_on == is_on { now + rule.hold } else { -1 }
      if alarms[number] == now and is_allowed(rule, state) {
        firings.push(Firing { rule: number, second: now, seen: index + 1 })
      }
    }
  }

  var text = "tolerance 1s\n"
  for number, rule in rules { text.add(rule_text(number, rule)) }
  (known, log) = load(text, events)
  expect log.changes.size == flips.size
  for index in 0..flips.size { expect firings_behind(known, log, index) == expected[index] }
}

fn firings_behind(known: Home, log: Timeline, index: Size) -> List<Firing> {
  causes_of(known, log, index).map(cause => Firing {
    rule: Int(effects_on(known, log, index)[cause.effect].rule),
    second: (cause.triggering.at - saturday("00:00:00")).seconds(),
    seen: cause.triggering.seen,
  })
}

fn is_allowed(rule: ModelRule, state: Map<Name, Bool>) -> Bool {
  (name, is_on) = rule.needs else return true
  state.get(name) == is_on
}

// This model plays each fade forward from its trigger, in whole seconds and whole levels. It shares
// no code with the program either.
type Level = Int where 0 <= it <= 6
type Reading = level(Level) | on | unavailable
type Length = Int where 0 <= it <= 6

data Dimming { wait: Pause, fade: Length?, level: Level? }
type Dimmings = List<Dimming> where 1 <= it.size <= 3

// With no reading, the bell rings.
type Reports = List<(Pause, Reading?)> where it.size <= 16

fn Reading.written(self) -> Text {
  if self is :level(level) { "{level}" } else { "{self}" }
}

fn Dimming.is_met_by(self, reading: Reading, rounding: Pause?) -> Bool {
  match (reading, @level) {
    (:unavailable, _) => false
    (:on, wanted) => wanted != 0
    (:level(level), none) => level > 0
    (:level(level), some(wanted)) => level == wanted
      or (level > 0 and wanted > 0 and rounding is some(most) and (level - wanted).abs() <= most)
  }
}

fn Dimming.has_step(self, before: Reading?, reading: Reading) -> Bool {
  (some(:level(start)), :level(level)) = (before, reading) else return false
  wanted = @level else return level > start
  min(start, wanted) < level < max(start, wanted)
}

test "a dimmer's causes are the actions of a simulated hub that are still running, and fit" (
  actions: Dimmings,
  fade: Length,
  rounding: Pause?,
  start: Reading?,
  reports: Reports,
) {
  var text = "tolerance 1s\nfade lamp {fade}s\n"
  if rounding is some(amount) { text.add("rounding lamp {amount}\n") }
  for number, action in actions {
    wanted = action.level.map(level => "{level}") else "on"
    over = action.fade.map(length => "over {length}s") else ""
    text.add(
      "rule r{number}\nwhen bell is pressed\nwait {action.wait}s\nset lamp {wanted} {over}\n"
    )
  }

  var events = start.map(reading => "start lamp {reading.written()}\n") else ""
  var state = start, now = 0, running = List<Firing>(), expected = List<List<Firing>>()

  // The start of each change's incident, and the lamp's latest incident with the fades that it's
  // in.
  var starts = List<Size>(), incident: Size = 0, fading = List<Firing>()
  for (pause, report) in [(Pause(0), none)] + reports {
    now += pause
    if report is none {
      events.add("00:00:{now.zero_pad(2)} bell pressed\n")
      starts.push(expected.size)
      expected.push([])
      for rule in 0..actions.size {
        running.push(Firing { rule, second: now, seen: expected.size })
      }
    }

    reading = report else continue
    events.add("00:00:{now.zero_pad(2)} lamp {reading.written()}\n")
    if state == reading { continue }
    var fitting = List<Firing>(), going_on = List<Firing>()
    for firing in running {
      action = actions[firing.rule]
      (late, length) = (now - firing.second - action.wait, action.fade else fade)
      is_a_step = length > 0 and action.has_step(state, reading)
      if -1 <= late <= length + 1 and (is_a_step or action.is_met_by(reading, rounding)) {
        fitting.push(firing)
      }

      if is_a_step or late <= 1 { going_on.push(firing) }
    }

    if not fitting.any(firing => fading.has(firing)) { incident = expected.size }
    fading = fitting.filter(firing => (actions[firing.rule].fade else fade) > 0)
    starts.push(incident)
    expected.push(fitting.sorted_by(firing => firing.rule))
    (state, running) = (reading, going_on)
  }

  (known, log) = load(text, events)
  expect List.filled_by(log.changes.size, index => firings_behind(known, log, index)) == expected
  expect Analysis.new(known, log).incident_of == starts
}
