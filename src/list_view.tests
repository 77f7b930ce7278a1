import ./app { App }
import ./filter_view
import ./helpers { analyze }
import ./screen_helpers { hall_with, list_of, read_list, render, screen_of, summer_screen }

test "the list gives each change's time, room and causes" {
  expect summer_screen("l").ends_with("""
    ╭ Log: 3 changes ╮
    Time                    Room    Change                   Cause
    Sat 2027-07-03 00:10:01 Hall    lamp ? → on              walk or ring
    Sat 2027-07-03 00:20:00 Hall    lamp on → off            unexplained
    Sat 2027-07-03 02:00:00 Kitchen spot ? → on              unexplained
    """)
}

fn two_fobs() -> App {
  hall_with(
    "sensor tag in Hall\nrule mum\nwhen tag is 36103254567890052\nset lamp on",
    """
      01:00:00 tag 36103254567890051
      02:00:00 tag 36103254567890052
      02:00:01 lamp on
      """,
  )
}

test "a sensor's change from one code to the next is listed" {
  expect list_of(two_fobs(), "sl").changes()
    == ["tag ? → 36103254567890051", "tag 36103254567890051 → 36103254567890052", "lamp off → on"]
  expect screen_of(two_fobs(), "l\r").contains("└ rule mum → set on")
}

test shortened {
  "floor_lamp", 10   => "floor_lamp"
  "floor_lamp", 9    => "floo…lamp"
  "floor_lamp", 8    => "floo…amp"
  "floor_lamp", 3    => "f…p"
  "居間の灯り", 6    => "居…り"
  "\x01\x01_lamp", 5 => "\u{fffd}\u{fffd}…mp"
}

fn width_for(change: Int, least_change: Int, cause: Int, has_counts: Bool) -> Size {
  change_width(40, Needs { change, least_change, cause }, has_counts)
}

test "without counts, a long name gets only the columns that the causes don't need" {
  expect [5, 12, 30].map(cause => width_for(32, 12, cause, false)) == [32, 28, 24]
}

test "the start of a cause comes ahead of a name that has a count, and values ahead of most of it" {
  expect [25, 34, 50].map(least => width_for(60, least, 30, true)) == [32, 34, 35]
}

test "a row's number of changes fits on a screen of 80 columns" {
  rules = "rule wake\nwhen time is 06:45\nset bedroom_light 100 over 10m"
  steps = List.filled_by(100, step => "06:50:00 bedroom_light {step + 1}")
  events = "start bedroom_light off\n{steps.join("\n")}"
  app = App.new(analyze(rules, events, devices: "light bedroom_light in Bedroom"))
  screen = screen_of(app, "\r", (80, 24))
  expect screen.contains("bedroom_light off → 100 (100 changes) wake")
}

// Returns whether the word is the name, or its start and its end with … between them.
fn stands_for(word: Str, name: Str) -> Bool {
  (start, some(end)) = word.cut_text("…") else return word == name
  start != "" and end != "" and name.starts_with(start) and name.ends_with(end)
}

// Returns the word just before these values, if the row has them.
fn name_before(row: Str, values: Str) -> Text? {
  (before, some(_)) = row.cut_text(" {values} ") else return none
  copy try before.words().last()
}

test "at 80 columns, a long name gives way to a row's time, its values, its count and its cause" {
  (name, room) = each(
    ("upstairs_landing_ceiling_light", "Upstairs landing"),
    ("living_room_floor_lamp", "Living room"),
  )
  app = hall_with(
    "light {name} in {room}\nfade {name} 3s\nrule walk\nwhen pir is on\nset {name} 100",
    "start {name} off\n02:00:00 pir on\n02:00:01 {name} 8\n02:00:02 {name} 50\n02:00:03 {name} 100",
  )
  [fade] = list_of(app, "\r", (80, 24)).rows() else panic("the fade has one row")
  expect fade.starts_with("Sat 2027-01-09 02:00:01 ") and fade.contains("(3 changes) walk")
  expect name_before(fade, "off → 100 (3 changes)") is some(word)
    and word.contains("…")
    and stands_for(word, name)
  steps = list_of(app, "l", (80, 24)).rows()
  for step, values in ["off → 8", "8 → 50", "50 → 100"] {
    expect steps[step].starts_with("Sat 2027-01-09 02:00:0{step + 1} ")
    expect name_before(steps[step], values) is some(word) and stands_for(word, name)
    expect steps[step].contains(" walk")
  }
}

test "at 80 columns, long values take room from the Cause column" {
  rows = list_of(two_fobs(), "sl", (80, 24)).rows()
  expect rows[1].contains(" tag 36103254567890051 → 36103254567890052 (sen")
}

type NameSize = Int where 1 <= it <= 60
type RoomSize = Int where 1 <= it <= 16
type LevelSize = Int where 1 <= it <= 15
type Columns = Int where 80 <= it <= 130
type Rows = Int where 9 <= it <= 24

// A light, and the rule that sets it when the sensor changes. These give the lengths of its words.
data Fitting { name: NameSize, is_wide: Bool, room: RoomSize, rule: NameSize, level: LevelSize }

// Each visit lights one of the lights in two steps, and something unknown then turns it off.
type Visits = List<Bool> where it.size <= 16

fn word_of(letters: Str, size: Int) -> Text { unicode.first_graphemes(letters.repeat(size), size) }

fn fitted_home(lights: [Fitting], has_fades: Bool, visits: Visits) -> App {
  var rules = "", events = "", names = List<Text>()
  for number, light in lights {
    name = word_of("{number}{if light.is_wide { "居間の灯" } else { "_light" }}", light.name)
    names.push(name)
    rules.add("light {name} in {word_of("{number}Room", light.room)}\n")
    rules.add("rule {word_of("{number}_rule", light.rule)}\nwhen pir changes\n")
    rules.add("set {name} on over {if has_fades { "3s" } else { "0s" }}\n")
  }

  for minute, is_second in [false] + visits {
    (number, at) = (if is_second { 1 } else { 0 }, "02:{minute.zero_pad(2)}")
    events.add("{at}:00 pir {minute}\n")
    for step in 1..=2 {
      events.add("{at}:0{step} {names[number]} {word_of("{step}", lights[number].level)}\n")
    }

    events.add("{at}:30 {names[number]} off\n")
  }

  hall_with(rules, events)
}

table Move  | keys: Str {
  next_row  | "\x1b[B"
  next_page | "\x1b[6~"
  last_row  | "\x1b[F"
  first_row | "\x1b[H"
  room      | "r"
  sensors   | "s"
}

type Moves = List<Move> where it.size <= 4

// The cells of the row at this time, in full: its device's name, its values and its cause.
fn whole_row(app: App, time: Str) -> (Text, Text, Text)? {
  (study, listing) = (app.study.value, try app.listing)
  for row in 0..listing.row_count() {
    changes = listing.row(row)
    if wording.date_and_time(study.home, study.log.changes[changes[0]].at) != time { continue }
    name = wording.device_name(study, changes[0])
    return (
      name,
      wording.values(study, changes),
      wording.culprits(study, study.chain_of[changes[0]]),
    )
  }

  none
}

test "a row has its whole time, and its values and the start of its cause if there's room for them" (
  lights: [Fitting; 2],
  has_fades: Bool,
  visits: Visits,
  moves: Moves,
  size: (Columns, Rows),
) {
  var app = fitted_home(lights, has_fades, visits), session = ui.Session.new(size)
  for keys in [each("l", "\r")] + moves.map(move => move.keys) {
    session.send_keys(keys)
    for row in read_list(render(edit session, edit app)).rows() {
      time = row.first_bytes(23)
      (name, values, cause) = whole_row(app, time) else panic("this time is cut: {row}")

      // That leaves room for the frame, the time, any room, a name of three columns and five of
      // the cause.
      if values.char_count() > size.0 - 50 { continue }
      word = name_before(row, values) else panic("these values are cut: {row}")

      // A wide character may not fit after the …, in the shortest of names.
      expect stands_for(word, name) or (not name.is_ascii() and word == "{name[..1]}…")
      expect (row.cut_text(" {values} ").1 else "").trim_start().starts_with(cause.first_bytes(4))
    }
  }
}

// The list as the library lays it out, with no name shortened.
fn show_plain_list(edit app: App) {
  filter_view.show(edit app)
  listing = app.listing else panic("a list is open")
  study = app.study.value
  has_counts = listing.row_count() < listing.changes.value.size
  columns = [
    ui.TableColumn { title: "Time", width: :fit },
    ui.TableColumn { title: "Room", width: :at_most(12) },
    ui.TableColumn { title: "Change", width: if has_counts { :fit } else { :weighted(3) } },
    ui.TableColumn { title: "Cause", width: :weighted(2) },
  ]
  var selected = listing.selected
  ui.panel("", height: :fill, () => {
    selected = ui.table_list("plain", columns, listing.row_count(), selected, (row, column) => {
      changes = listing.row(row)
      first = study.log.changes[changes[0]]
      ui.label(match column {
        0 => wording.date_and_time(study.home, first.at)
        1 => study.home.devices[first.device].room
        2 => "{wording.device_name(study, changes[0])} {wording.values(study, changes)}"
        else => wording.culprits(study, study.chain_of[changes[0]])
      })
    })
  })

  app.select_listed(selected)
  ui.label("keys")
}

test "a list in which no more than the rooms have to be cut is laid out as a plain table" (
  lights: [Fitting; 2],
  has_fades: Bool,
  visits: Visits,
  moves: Moves,
  size: (Columns, Rows),
) {
  // Shorter words are likelier to fit.
  shrink = each(1, 3)
  shorter = lights.map(light => Fitting {
    ..light,
    name: light.name.ceil_div(shrink),
    rule: light.rule.ceil_div(shrink),
    level: light.level.ceil_div(shrink),
  })

  var app = fitted_home(shorter, has_fades, visits)
  app.list(each(none, app.groups.value[0].reason))
  var plain = copy app, session = ui.Session.new(size), plain_session = ui.Session.new(size)
  for keys in [""] + moves.map(move => move.keys) {
    session.send_keys(keys)
    plain_session.send_keys(keys)
    expected = read_list(plain_session.render((edit provider) => with ui.View = edit provider {
      show_plain_list(edit plain)
    }))

    found = read_list(render(edit session, edit app))
    is_whole =
      expected.lines.all(line => line.count("…") == line.count("Room0…") + line.count("Room1…"))
    if is_whole { expect found == expected }
  }
}
