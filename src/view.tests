import ./helpers { analyze, fading_walk, one_fade, two_dropouts, walk_to_on }
import ./screen_helpers {
  bare_screen, demo, down, escape, hall_with, left, list_of, render, right, screen_after, screen_of,
  spot_with_causes, summer_screen,
}

test "the first screen has each chain, and the unexplained" {
  screen = screen_after("")
  expect screen.contains("5× hall_light → 20")
  expect screen.contains("cat_flap is open → rule back_door → kitchen_light is on → rule follow_")
  expect screen.contains("2× Unexplained")
}

test "narrowing to the hall at night keeps the causes that are in other rooms" {
  screen = screen_after("rrn")
  expect screen.contains("Room Hall") and screen.contains("Hours 22:00-06:00")
  expect screen.contains("5× hall_light → 20") and screen.contains("cat_flap is open")
  expect not screen.contains("porch_light") and not screen.contains("rule hall_walk")
}

test "an hour can be picked, and a goes back to everything" {
  expect screen_after("rrhhh").contains("8 changes in 2 groups")
  expect screen_after("h").contains("No changes here.")
  expect screen_after("rrn+Ha") == screen_after("")
}

test "with the sensors shown, the groups hold every change in the log" {
  expect screen_after("s").contains("{demo().study.log.changes.size} changes in")
  expect screen_after("s").contains("reported by the sensor itself")
}

test "Enter lists a group's incidents, which can be narrowed further" {
  screen = screen_after("rrn\r")
  expect screen.contains("hall_light → 20: 5 changes")
  expect screen.count("hall_light off → 20") == 5 and screen.count("follow_kitchen") == 5
  expect screen_after("rrn\rahhh").contains("hall_light → 20: 4 changes")
  expect screen_after("rrn\r{escape}") == screen_after("rrn")
}

test "l lists the changes of every group by time" {
  screen = screen_after("rrhhhhhl")
  expect screen.contains("Log: 4 changes") and screen.count("unexplained") == 2
}

test "the open group stays selected as the filter changes" {
  expect screen_after("{down}{down}\rs{escape}\r") == screen_after("{down}{down}\rs")
}

test "an incident opens into its chain, and the arrows go to the others" {
  screen = screen_after("rrn\r\r")
  expect screen.contains("1 of 5 · Mon 2027-01-04 02:")
  expect screen.contains("rule follow_kitchen → wait 2s → scene night_path → set 20")
  expect screen.contains("cat_flap closed → open (sensor, Kitchen)")
  expect screen_after("rrn\r\r{right}").contains("2 of 5 · Tue")
  expect screen_after("rrn\r\r{right.repeat(9)}").contains("5 of 5 · Thu")
  expect screen_after("rrn\r\r{right}{left}{left}") == screen
}

test "a line of the chain opens its own change, and Esc comes back to that line" {
  to_trigger = "rrn\r\r{down.repeat(3)}"
  expect not screen_after("{to_trigger}\r").contains("hall_light off → 20")
  expect screen_after("{to_trigger}\r").contains("rule back_door → set on")
  expect screen_after("{to_trigger}\r{escape}") == screen_after(to_trigger)
  expect screen_after("{to_trigger}\r{escape.repeat(3)}") == screen_after("rrn")
}

test "every cause is under its group, in the list and on its change's page" {
  app = spot_with_causes(7)
  names = List.filled_by(7, number => "r{number}")
  expect names.all(name => screen_of(app, "").contains("bell is pressed → rule {name}"))
  expect screen_of(app, "\r").contains(names.join(" or "))
  expect names.all(name => screen_of(app, "\r\r").contains("rule {name} → set on"))
}

test "on a small screen, a change's page scrolls to each of its causes" {
  app = spot_with_causes(12)
  for number in 0..12 {
    screen = screen_of(app, "\r\r{down.repeat(1 + 3 * number)}", (60, 10))
    expect screen.contains("rule r{number} → set on")
  }
}

test "the groups are drawn under a chart of the day, on the home's clock" {
  expect summer_screen("") == """
     Room all r/R   Hours all day h/H +/- n   Sensors hidden s
     ██    ▄▄
     00 01 02 03 04 05 06 07 08 09 10 11 12 13 14 15 16 17 18 19 20 21 22 23
    ╭ 3 changes in 2 groups ╮
       2× Unexplained                            last Sat 2027-07-03 02:00:00
          no rule fits these changes
       1× lamp → on                              last Sat 2027-07-03 00:10:01
          pir is on → rule walk
          or bell is pressed → rule ring
    """
  expect screen_after("").contains("enter open  l list by time  q quit")
}

test "the chart follows the room" {
  expect summer_screen("rn-").lines()[..2]
    == [" Room Hall r/R   Hours 22:00-05:00 h/H +/- n   Sensors hidden s", " ██"]
}

test "a change's page gives the time of each step in its chain" {
  expect summer_screen("l\r") == """
    ╭ 1 of 3 · Sat 2027-07-03 00:10:01 · line 3 of the log ╮
    What could have caused it
    Sat 00:10:01.000 lamp ? → on (light, Hall)
                     ├ rule walk → set on
    Sat 00:10:00.250 │ │ when pir is on
    Sat 00:10:00.250 │ └ pir ? → on (sensor, Hall)
                     └ or rule ring → set on
    Sat 00:10:00.500   │ when bell is pressed
    Sat 00:10:00.500   └ bell pressed (button, Porch)

    The home just before it
    Hall     lamp   not yet reported
    Kitchen  spot   not yet reported
    House    house  not yet reported
    Hall     pir    on                750ms before
    Hall     lux    not yet reported
    Porch    bell   pressed           500ms before
    """
}

test "Enter opens the group, the incident or the device's change that's selected" {
  expect summer_screen("{down}\r").contains("lamp → on: 1 change")
  expect summer_screen("\r{down}\r").starts_with("╭ 2 of 2 · Sat 2027-07-03 02:00:00 · line 5 ")
  expect summer_screen("l{down}\r").starts_with("╭ 2 of 3 · Sat 2027-07-03 00:20:00 · line 4 ")
  expect summer_screen("l\r{down.repeat(12)}\r").starts_with("╭ Sat 2027-07-03 00:10:00 · line 1 ")
}

test "a log with the newest line first keeps its causes, and its line numbers" {
  events = "02:15:00 lamp off\n02:13:07 lamp on\n02:13:07 pir on\n02:00:00 pir off"
  app = App.new(analyze(walk_to_on, events))
  expect screen_of(app, "").contains("1× Unexplained")
  expect screen_of(app, "l\r").contains("02:13:07 · line 2 of the log")
  expect screen_of(app, "l\r").contains("└ rule walk → set on")
  expect screen_of(app, "l{down}\r").contains("unexplained: no rule fits")
}

test "a log that goes back as often as forward is read from the top" {
  events = "02:00:05 lux 5\n02:00:01 pir on\n02:00:01 lamp on\n02:00:09 lux 6"
  expect screen_of(App.new(analyze(walk_to_on, events)), "l\r").contains("└ rule walk → set on")
}

test "numbered rooms can each be narrowed to" {
  devices = """
    light a in Bedroom #1
    light b in Bedroom #2 # guests
    light c in Hall #upstairs
    """
  app = App.new(analyze("", "02:00:00 a on\n02:00:01 b on\n02:00:02 c on #3", devices))
  for presses, room in ["Bedroom #1", "Bedroom #2", "Hall"] {
    screen = screen_of(app, "r".repeat(presses + 1))
    expect screen.contains("Room {room} r/R") and screen.contains("1 change in 1 group")
  }

  expect screen_of(app, "rrrr").contains("Room all r/R")
}

type Choices = List<u8> where it.size <= 40
type Side = Int where 1 <= it <= 100

test "no keys break any screen, at any size" (choices: Choices, columns: Side, rows: Side) {
  var app = demo(), session = ui.Session.new((columns, rows))
  _ = render(edit session, edit app)
  for choice in choices {
    events = session.active_events().filter(event => event is not :key(:char('q'), _))
    session.send_event(
      if choice % 4 == 0 { :key(:enter, :plain) } else { events[choice / 4 % events.size] }
    )
    _ = render(edit session, edit app)
    expect app.groups.value.flat_map(group => group.members).sorted()
      == app.filter.apply(app.study.value)
  }
}

test "an empty home can be looked at" {
  var app = App.new(analyze("", "", devices: ""))
  var session = ui.Session.new((80, 24))
  session.send_keys("rRhn\r")
  expect render(edit session, edit app).text().contains("No changes here.")
  session.send_keys("l\r{down}{right}")
  expect render(edit session, edit app).text().contains("Log: 0 changes")
}

test "narrowing can hide the whole of the open group, and bring it back" {
  expect screen_after("rrn\rr").contains("hall_light → 20: 0 changes")
  expect screen_after("rrn\rrR") == screen_after("rrn\r")
}

test "each kind of dropout has its group, and is named in the Cause column" {
  app = App.new(analyze("", two_dropouts))
  expect bare_screen(app, "").ends_with("""
    ╭ 6 changes in 4 groups ╮
       2× lamp                                   last Sat 2027-01-09 02:10:00
          lamp dropped out
       2× Unexplained                            last Sat 2027-01-09 02:30:00
          no rule fits these changes
       1× lamp                                   last Sat 2027-01-09 02:00:20
          lamp came back lit
       1× lamp                                   last Sat 2027-01-09 02:10:05
          lamp came back
    """)
  expect bare_screen(app, "l").ends_with("""
    Sat 2027-01-09 02:00:00 Hall  lamp off → unavailable    dropped out
    Sat 2027-01-09 02:00:20 Hall  lamp unavailable → 100    came back lit
    Sat 2027-01-09 02:10:00 Hall  lamp 100 → unavailable    dropped out
    Sat 2027-01-09 02:10:05 Hall  lamp unavailable → 100    came back
    Sat 2027-01-09 02:20:00 Hall  lamp 100 → off            unexplained
    Sat 2027-01-09 02:30:00 House house ? → unavailable     unexplained
    """)
}

test "Enter on a light's coming back opens its dropout" {
  app = App.new(analyze("", two_dropouts))
  expect bare_screen(app, "l{down}\r").contains("└ came back lit after 20s")
  opened = bare_screen(app, "l{down}\r{down}\r")
  expect opened.starts_with("╭ Sat 2027-01-09 02:00:00 · line 2 ")
    and opened.contains("└ dropped out")
}

// Returns the count and the title of each group on the screen, from the top.
fn group_lines(take app: App, keys: Str = "") -> List<Text> {
  lines = bare_screen(app, keys).lines().map(line => copy line.cut_text(" last ").0.trim())
  lines.filter(line => line.contains("×"))
}

test "a fade counts once, while the heading and the group's last time go by its changes" {
  expect bare_screen(hall_with(fading_walk, one_fade), "").ends_with("""
    ╭ 3 changes in 1 group ╮
       1× lamp → 25                              last Sat 2027-01-09 02:00:05
          pir is on → rule walk
    """)
}

fn three_walks() -> App {
  hall_with(fading_walk, """
    {one_fade}
    02:10:00 pir off
    02:10:30 lamp off
    03:00:00 pir on
    03:00:01 lamp 12
    03:00:02 lamp 25
    03:10:00 pir off
    03:10:30 lamp off
    04:00:00 pir on
    04:00:01 lamp 25
    """)
}

test "a group counts its incidents, and the chart counts their changes" {
  expect group_lines(three_walks()) == ["3× lamp → 25", "2× Unexplained"]
  expect bare_screen(three_walks(), "").contains("8 changes in 2 groups")
  expect three_walks().count_by_hour[2..5] == [4, 3, 1]
}

test "the group with the most incidents comes first" {
  app = hall_with(fading_walk, "{one_fade}\n02:20:00 spot on\n02:21:00 spot off")
  expect group_lines(app) == ["2× Unexplained", "1× lamp → 25"]
}

test "of two groups with as many incidents, the one that began earlier comes first" {
  expect group_lines(hall_with(fading_walk, "01:00:00 spot on\n{one_fade}"))
    == ["1× Unexplained", "1× lamp → 25"]
  expect group_lines(hall_with(fading_walk, "{one_fade}\n02:00:04 spot on"))
    == ["1× lamp → 25", "1× Unexplained"]
}

fn evening_scene() -> App {
  rules = "scene glow\nset lamp 40 over 4s\nset spot 60 over 4s\nrule eve\nwhen pir is on\nrun glow"
  hall_with(rules, """
    02:00:00 pir on
    02:00:01 lamp 10
    02:00:01 spot 15
    02:00:02 lamp 20
    02:00:04 lamp 40
    02:00:04 spot 60
    """)
}

test "a scene that fades two lights is an incident for each" {
  expect group_lines(evening_scene()) == ["1× lamp → 40", "1× spot → 60"]
}

fn resumed_walk() -> App {
  hall_with(fading_walk, """
    02:00:00 pir on
    02:00:01 lamp 8
    02:00:30 pir off
    02:01:00 pir on
    02:01:01 lamp 17
    02:01:02 lamp 25
    """)
}

test "steps of two firings are two incidents" {
  expect group_lines(resumed_walk()) == ["2× lamp → 25"]
}

fn entering(fade: Str) -> App {
  events = "02:00:00 pir on\n02:00:00.500 lamp 40\n02:00:01 lamp 100"
  hall_with("{fade}\nrule enter\nwhen pir is on\nset lamp on", events)
}

test "a ramp is one incident only if the rules give a fade" {
  expect group_lines(entering("")) == ["2× lamp → on"]
  expect group_lines(entering("fade lamp 1s")) == ["1× lamp → on"]
}

fn interrupted_waking() -> App {
  events = "06:46:00 lamp 8\n06:47:00 lamp 16\n06:48:00 lamp off\n06:50:00 lamp 40"
  hall_with("rule wake\nwhen time is 06:45\nset lamp 80 over 10m", events)
}

test "an incident ends with its fade" {
  expect group_lines(interrupted_waking()) == ["2× Unexplained", "1× lamp → 80"]
}

// A second rule fits the middle of the fade too, so that change has another chain.
fn walk_with_a_rival() -> App {
  hall_with("{fading_walk}\nrule dim\nwhen pir is on\nwait 3s\nset lamp 17 over 0s", one_fade)
}

test "an incident with two chains counts once in the group of each" {
  expect group_lines(walk_with_a_rival()) == ["1× lamp → 25", "1× lamp → 25 or 17"]
}

fn waking_at_seven() -> App {
  events = "06:56:00 lamp 8\n06:59:00 lamp 32\n07:00:00 lamp 40\n07:05:00 lamp 80"
  hall_with("rule wake\nwhen time is 06:55\nset lamp 80 over 10m", events)
}

test "an incident counts in each hour that it has a change in" {
  keys = "h".repeat(each(7, 8))
  expect group_lines(waking_at_seven(), keys) == ["1× lamp → 80"]
  expect bare_screen(waking_at_seven(), keys).contains("2 changes in 1 group")
}

test "a fade has one row, which opens its first change" {
  app = hall_with(fading_walk, one_fade)
  expect bare_screen(app, "\r").ends_with("""
    ╭ lamp → 25: 3 changes ╮
    Time                    Room Change                    Cause
    Sat 2027-01-09 02:00:01 Hall lamp off → 25 (3 changes) walk
    """)
  opened = bare_screen(app, "\r\r")
  expect opened.starts_with("╭ 1 of 1 · Sat 2027-01-09 02:00:01 ")
  expect opened.contains("lamp off → 8 (light, Hall)")
  expect bare_screen(app, "\r\r{right}") == opened
}

test "the list by time has a row for each step of a fade, and the arrows go through them" {
  app = hall_with(fading_walk, one_fade)
  expect list_of(app, "l").changes() == ["lamp off → 8", "lamp 8 → 17", "lamp 17 → 25"]
  expect bare_screen(app, "l\r{right}").starts_with("╭ 2 of 3 · Sat 2027-01-09 02:00:03 ")
  expect bare_screen(app, "l\r").lines()[1..] == bare_screen(app, "\r\r").lines()[1..]
}

test "the arrows go from incident to incident" {
  app = three_walks()
  expect list_of(app, "\r").changes()
    == ["lamp off → 25 (3 changes)", "lamp off → 25 (2 changes)", "lamp off → 25"]
  second = bare_screen(app, "\r\r{right}")
  expect second.starts_with("╭ 2 of 3 · ") and second.contains("lamp off → 12 (light, Hall)")
  expect bare_screen(app, "\r{down}\r") == second
  expect bare_screen(app, "\r\r{right.repeat(5)}{left}") == second
  expect bare_screen(app, "\r\r{right}{escape}\r") == second
}

test "a row runs from the value before its incident to the last one" {
  expect list_of(evening_scene(), "\r").changes() == ["lamp off → 40 (3 changes)"]
  expect list_of(evening_scene(), "{down}\r").changes() == ["spot off → 60 (2 changes)"]
  expect list_of(resumed_walk(), "\r").changes() == ["lamp off → 8", "lamp 8 → 25 (2 changes)"]
  expect list_of(entering(""), "\r").changes() == ["lamp off → 40", "lamp 40 → 100"]
  expect list_of(entering("fade lamp 1s"), "\r").changes() == ["lamp off → 100 (2 changes)"]
  expect list_of(interrupted_waking(), "{down}\r").changes() == ["lamp off → 16 (2 changes)"]
  expect list_of(interrupted_waking(), "\r").changes() == ["lamp 16 → off", "lamp off → 40"]
}

test "a row can start from a value that isn't known" {
  events = "02:00:00 pir on\n02:00:01 lamp 40\n02:00:02 lamp 100"
  app = App.new(analyze("fade lamp 1s\n{walk_to_on}", events))
  expect list_of(app, "\r").changes() == ["lamp ? → 100 (2 changes)"]
}

test "a row has just the changes of its incident that are in its group" {
  expect list_of(walk_with_a_rival(), "\r").changes() == ["lamp off → 25 (2 changes)"]
  expect list_of(walk_with_a_rival(), "{down}\r").changes() == ["lamp 8 → 17"]
}

test "a row has just the changes of its incident that are in the chosen hours" {
  app = waking_at_seven()
  seven = "\r{"h".repeat(8)}"
  expect list_of(app, "\r").changes() == ["lamp off → 80 (4 changes)"]
  expect list_of(app, "\r{"h".repeat(7)}").changes() == ["lamp off → 32 (2 changes)"]
  expect list_of(app, seven).changes() == ["lamp 32 → 80 (2 changes)"]
  expect bare_screen(app, "{seven}\r").starts_with("╭ 1 of 1 · Sat 2027-01-09 07:00:00 ")
}
