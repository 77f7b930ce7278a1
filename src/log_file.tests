import time
import ./analysis { Analysis }
import ./app { App }
import ./helpers { analyze, device_id, load, load_home, walk_to_on }
import ./screen_helpers { down, screen_of }
import ./story
import ./story_line { Line }

const devices = "light lamp in Hall\nsensor pir in Hall\nbutton bell in Porch\nsensor idle in Hall"

// Lists the changes, with their times in UTC, or else the mistake.
fn changes(text: Str, settings: Str = "") -> Text {
  known = load_home(settings, devices)
  log = parse(known, text) catch e { return "{e.line}: {e.message}" }
  log.changes
    .map(change => {
      "{time.time_of_day(change.at)} {known.devices[change.device].name} {change.value.label()}"
    })
    .join(", ")
}

expect changes("") == "" and changes("# nothing\n\n") == ""

// A log has no rooms, even where a line looks like a device's declaration.
expect changes("light lamp in #1").starts_with("1: expected a time")
expect changes("2027-01-09T02:00:00 lamp in #1") == "02:00:00 lamp in"

test "changes are put in order of time, and ties keep the log's order" {
  expect changes("""
    2027-01-09 02:00:01 pir on
    2027-01-09T02:00:01 lamp 20%\r
    2027-01-09 02:00:00.250 lamp 0
    2027-01-09 02:00:02 pir on
    2027-01-09 02:00:03 pir on
    """)
    == "02:00:00.250 lamp off, 02:00:01 pir on, 02:00:01 lamp 20"
}

test "a repeated value isn't a change, but another press of a button is" {
  expect changes("""
    start lamp off
    2027-01-09 02:00:00 lamp 0
    2027-01-09 02:00:01 pir on
    2027-01-09 02:00:02 pir ON
    2027-01-09 02:00:03 bell pressed
    2027-01-09 02:00:04 bell pressed
    """)
    == "02:00:01 pir on, 02:00:03 bell pressed, 02:00:04 bell pressed"
}

test "the hour that the clocks show twice stays in order" {
  expect changes(
    """
      2026-10-25 02:10:05 lamp 2
      2026-10-25 02:10:00 lamp 1
      2026-10-25 02:50:00 lamp 3
      2026-10-25 02:05:00 lamp 4
      2026-10-25 02:55:00 lamp 5
      """,
    "zone Europe/Oslo",
  ) == "00:10:00 lamp 1, 00:10:05 lamp 2, 00:50:00 lamp 3, 01:05:00 lamp 4, 01:55:00 lamp 5"
}

test "the repeated hour is guessed from the oldest line on, in a log with the newest first" {
  expect changes(
    """
      2026-10-25 01:30:01 lamp 30
      2026-10-25 01:30:00 lamp 20
      2026-10-25 01:10:00 lamp 10
      """,
    "zone Europe/London",
  ) == "00:10:00 lamp 10, 00:30:00 lamp 20, 00:30:01 lamp 30"
}

// Lines for the end of a log, which change nothing but go forward, so that it's read from the top.
fn forward_lines(count: Size) -> Text {
  repeats = List.filled_by(count, minute => "2027-01-10 00:{minute.zero_pad(2)} idle on\n")
  "start idle on\n{repeats.join("")}"
}

// Returns the time in UTC of the last of these lines, from the night that Oslo's clocks went back.
fn last_in_utc(times: [Str]) -> Text {
  presses = times.map(stamp => "2026-10-25 {stamp} bell pressed\n").join("")
  (_, log) = load("zone Europe/Oslo", "{presses}{forward_lines(times.size)}", devices)
  last = log.changes.max_by(change => change.line) else panic("there's a line")
  "{time.time_of_day(last.at)}"
}

test last_in_utc {
  ["02:30:00"]                         => "00:30:00"
  ["02:31:00", "02:30:00"]             => "00:30:00"
  ["02:31:01", "02:30:00"]             => "01:30:00"
  ["02:50:00", "02:31:00", "02:30:00"] => "01:30:00"
  ["02:50:00", "02:00:05", "02:59:50"] => "00:59:50"
  ["03:00:30", "02:59:30"]             => "01:59:30"
  ["03:00:31", "02:59:30"]             => "00:59:30"
}

type Name = lamp | pir | bell
type Pick = Int where 0 <= it <= 3
type Reports = List<(Pick, Name, Pick)> where it.size <= 20

test "a device's state is the last thing that the log said of it, in any order of lines" (
  start: Pick?,
  reports: Reports,
) {
  var text = ""
  for (second, name, level) in reports {
    text.add("2027-01-09 02:00:0{second} {name.name} {level + 1}\n")
  }

  text.add(forward_lines(reports.size))
  if start is some(level) { text.add("start lamp {level + 1}") }
  (known, log) = load("", text, devices)
  var said = Map<Name, Int>(), changed_at = List<Int>()
  if start is some(level) { said[:lamp] = level + 1 }
  for now in 0..=3 {
    for row, (second, name, level) in reports {
      if second != now { continue }
      if name is :bell or said.get(name) != level + 1 { changed_at.push(row + 1) }
      said[name] = level + 1
      for device in Name.all {
        state = log.state(device_id(known, device.name), changed_at.size)
        expect state?.label() == said.get(device).map(number => "{number}")
      }
    }
  }

  expect log.changes.map(change => change.line) == changed_at
}

// These are in order as they're written, on the night that Oslo's clocks went back at 03:00. As
// instants they aren't: one has an offset, and those without may be in either pass of the hour.
const stamps: List<Text> = [
  "2026-10-24 23:00:00",
  "2026-10-25 02:10:00",
  "2026-10-25 02:10:00.0005",
  "2026-10-25T02:20:00+01:00",
  "2026-10-25 02:50:00",
  "2026-10-25 03:00:00",
]

type StampPick = Int where 0 <= it <= 5
type Entries = List<(StampPick, Name, Bool)> where it.size <= 12

fn written(entries: Entries) -> List<Text> {
  entries.map(
    ((stamp, name, is_on)) => "{stamps[stamp]} {name.name} {if is_on { "on" } else { "off" }}"
  )
}

// Returns how many lines go forward from the one above, and how many go back.
fn steps(entries: Entries) -> (Int, Int) {
  moves = List.filled_by(max(entries.size - 1, 0), row => entries[row + 1].0 - entries[row].0)
  (moves.count(move => move > 0), moves.count(move => move < 0))
}

fn analyze_in_oslo(lines: [Text]) -> Analysis {
  rules = "zone Europe/Oslo\nrule walk\nwhen pir is on\nif bell is on\nset lamp on"
  analyze(rules, lines.join("\n"), devices)
}

test "a log is read from the bottom just when more of its lines go back than forward" (
  entries: Entries,
) {
  // Two presses at the time of the last entry add no step, and show the order of a tie.
  tie = "{stamps[entries.last()?.0 else 0]} bell pressed"
  study = analyze_in_oslo(written(entries) + [tie, "# A comment", "start lamp on", tie])
  presses = study.log.changes.filter(change => change.value == :word("pressed"))
  (upper, lower) = (entries.size + 1, entries.size + 4)
  (forward, back) = steps(entries)
  expect presses.map(change => change.line)
    == if back > forward { [lower, upper] } else { [upper, lower] }
}

fn pages(study: Analysis) -> List<List<Line>> {
  List.filled_by(study.log.changes.size, index => story.tell(study, index))
}

test "a log that mostly runs one way has the same chains and states with its lines reversed" (
  entries: Entries,
) {
  (forward, back) = steps(entries)
  if forward == back { return }
  lines = ["start bell on"] + written(entries)
  (study, reversed) = (analyze_in_oslo(lines), analyze_in_oslo(lines.reversed()))
  expect reversed.log.changes.map(change => Change { ..change, line: lines.size + 1 - change.line })
    == study.log.changes
  expect pages(reversed) == pages(study)
}

test "a log with the newest line first keeps its causes, and its line numbers" {
  events = "02:15:00 lamp off\n02:13:07 lamp on\n02:13:07 pir on\n02:00:00 pir off"
  app = App.new(analyze(walk_to_on, events))
  expect screen_of(app, "").contains("1× Unexplained")
  expect screen_of(app, "l\r").contains("02:13:07 · line 2 of the log")
  expect screen_of(app, "l\r").contains("└ rule walk → set on")
  expect screen_of(app, "l{down}\r").contains("unexplained: no rule fits")
}

test "a log that goes back as often as forward is read from the top" {
  events = "02:00:05 lux 5\n02:00:01 pir on\n02:00:01 lamp on\n02:00:09 lux 6"
  expect screen_of(App.new(analyze(walk_to_on, events)), "l\r").contains("└ rule walk → set on")
}

test "an offset is used, but only if the home's zone is known" {
  line = "2026-10-25T02:10:00+01:00 lamp on"
  expect changes(line, "zone Europe/Oslo") == "01:10:00 lamp on"
  expect changes(line).starts_with("1: this time has a UTC offset")
}

test "a line that can't be trusted is refused, and not skipped" {
  expect changes("\n2027-01-09 02:00:00 spot on")
    == "2: the rules don't declare a device called spot"
  expect changes("2027-01-09 02:0").starts_with("1: expected `DATE TIME DEVICE VALUE`")
  expect changes("2027-01-09 lamp on").starts_with("1: expected a time")
  expect changes("2027-02-30 02:00:00 lamp on").starts_with("1: expected a time")
  expect changes("start lamp on\nstart lamp off") == "2: lamp already has a starting value"
  expect changes("2026-03-29 02:30:00 lamp on", "zone Europe/Oslo")
    == "1: the clocks skipped 2026-03-29 02:30:00 when they went forward"
}

test "a code or a reading with a unit is refused if a rule compares it with a limit" {
  known = load_home("sensor lux in Hall\nrule r\nwhen pir is on\nif lux is below 30", devices)
  reading = each("12lx", "12,5", "-3C", "1e1", "36103254567890051")
  expect parse(known, "start lux {reading}\n2027-01-09 02:13:07 pir on") fails syntax.BadLine {
    line: 1,
    message: "{reading} isn't a number, and a rule tests lux with `above` or `below`",
  }
}

const numbers: List<Text> = ["0", "12", "-3.5", "12%", "1e+3", "+4", ".5"]
const codes: List<Text> = ["1e3", "00E1", "36103254567890051", "-36103254567890051"]
const other_words: List<Text> = ["on", "unavailable", "-", "-x", "--3", "lx12", "+3C", ".5lx"]
const units: List<Text> = ["lx", "C", ",5", "°", "%%", "_single", ".1.2", "e", "e999", "-1"]

type Reading = number(u8) | word(u8) | code(u8) | with_unit(Bool, u8, u8)

fn Reading.written(self) -> Text {
  match self {
    :number(pick) => numbers[pick % numbers.size]
    :word(pick) => other_words[pick % other_words.size]
    :code(pick) => codes[pick % codes.size]
    :with_unit(is_negative, amount, pick) =>
      "{if is_negative { "-" } else { "" }}{Int(amount) + 1}{units[pick % units.size]}"
  }
}

type Place = trigger | hold | second_trigger | condition | second_condition
type Check = above | below | equals | differs

fn rule_with(place: Place, name: Name, check: Check) -> Text {
  test = match check {
    :above | :below => "{name.name} is {check.name} 30"
    :equals => "{name.name} is 30"
    :differs => "{name.name} is not 30"
  }

  match place {
    :trigger => "when {test}"
    :hold => "when {test} for 2m"
    :second_trigger => "when {name.name} changes\nwhen {test}"
    :condition => "when time is 06:30\nif {test}"
    :second_condition => "when idle is on\nif day is sat\nif {test}"
  }
}

type Checks = List<(Place, Name, Check)> where it.size <= 4
type Readings = List<(Name, Reading)> where it.size <= 4

test "a log is refused just when a device with a limit has a code or a unit, on any line" (
  checks: Checks,
  readings: Readings,
  has_start: Bool,
) {
  var rules = "", text = ""
  for number, (place, name, check) in checks {
    rules.add("\nrule r{number}\n{rule_with(place, name, check)}")
  }

  for row, (name, reading) in readings {
    stamp = if has_start and row == 0 { "start" } else { "2027-01-09 02:00:0{row}" }
    text.add("{stamp} {name.name} {reading.written()}\n")
  }

  limited = checks.filter(((_, _, check)) => check is :above | :below).map(((_, name, _)) => name)
  expected = readings.find_where(
    ((name, reading)) => limited.has(name) and reading is :code(_) | :with_unit(..)
  )
  known = load_home(rules, devices)
  _ = parse(known, text) catch e {
    expect expected is some(row)
      and e.line == row + 1
      and e.message.starts_with("{readings[row].1.written()} isn't a number")
    return
  }

  expect expected is none
}
