// How incidents are counted among the groups, and listed in rows, from the files to the screen.
import ./app { App }
import ./helpers { analyze, fading_walk, hall_devices, one_fade, walk_to_on }
import ./screen_helpers { bare_screen, down, escape, hall_with, left, list_of, right }

// Returns the count and the title of each group on the screen, from the top.
fn group_lines(take app: App, keys: Str = "") -> List<Text> {
  lines = bare_screen(app, keys).lines().map(line => copy line.cut_text(" last ").0.trim())
  lines.filter(line => line.contains("×"))
}

test "a fade counts once, while the heading and the group's last time go by its changes" {
  expect bare_screen(hall_with(fading_walk, one_fade), "").ends_with("""
    ╭ 3 changes in 1 group ╮
       1× lamp → 25                              last Sat 2027-01-09 02:00:05
          pir is on → rule walk
    """)
}

fn three_walks() -> App {
  hall_with(fading_walk, """
    {one_fade}
    02:10:00 pir off
    02:10:30 lamp off
    03:00:00 pir on
    03:00:01 lamp 12
    03:00:02 lamp 25
    03:10:00 pir off
    03:10:30 lamp off
    04:00:00 pir on
    04:00:01 lamp 25
    """)
}

test "a group counts its incidents, and the chart counts their changes" {
  expect group_lines(three_walks()) == ["3× lamp → 25", "2× Unexplained"]
  expect bare_screen(three_walks(), "").contains("8 changes in 2 groups")
  expect three_walks().count_by_hour[2..5] == [4, 3, 1]
}

test "the group with the most incidents comes first" {
  app = hall_with(fading_walk, "{one_fade}\n02:20:00 spot on\n02:21:00 spot off")
  expect group_lines(app) == ["2× Unexplained", "1× lamp → 25"]
}

test "of two groups with as many incidents, the one that began earlier comes first" {
  expect group_lines(hall_with(fading_walk, "01:00:00 spot on\n{one_fade}"))
    == ["1× Unexplained", "1× lamp → 25"]
  expect group_lines(hall_with(fading_walk, "{one_fade}\n02:00:04 spot on"))
    == ["1× lamp → 25", "1× Unexplained"]
}

fn evening_scene() -> App {
  rules = "scene glow\nset lamp 40 over 4s\nset spot 60 over 4s\nrule eve\nwhen pir is on\nrun glow"
  hall_with(rules, """
    02:00:00 pir on
    02:00:01 lamp 10
    02:00:01 spot 15
    02:00:02 lamp 20
    02:00:04 lamp 40
    02:00:04 spot 60
    """)
}

test "a scene that fades two lights is an incident for each" {
  expect group_lines(evening_scene()) == ["1× lamp → 40", "1× spot → 60"]
}

fn resumed_walk() -> App {
  hall_with(fading_walk, """
    02:00:00 pir on
    02:00:01 lamp 8
    02:00:30 pir off
    02:01:00 pir on
    02:01:01 lamp 17
    02:01:02 lamp 25
    """)
}

test "steps of two firings are two incidents" {
  expect group_lines(resumed_walk()) == ["2× lamp → 25"]
}

fn entering(fade: Str) -> App {
  events = "02:00:00 pir on\n02:00:00.500 lamp 40\n02:00:01 lamp 100"
  hall_with("{fade}\nrule enter\nwhen pir is on\nset lamp on", events)
}

test "a ramp is one incident only if the rules give a fade" {
  expect group_lines(entering("")) == ["2× lamp → on"]
  expect group_lines(entering("fade lamp 1s")) == ["1× lamp → on"]
}

fn interrupted_waking() -> App {
  events = "06:46:00 lamp 8\n06:47:00 lamp 16\n06:48:00 lamp off\n06:50:00 lamp 40"
  hall_with("rule wake\nwhen time is 06:45\nset lamp 80 over 10m", events)
}

test "an incident ends with its fade" {
  expect group_lines(interrupted_waking()) == ["2× Unexplained", "1× lamp → 80"]
}

// A second rule fits the middle of the fade too, so that change has another chain.
fn walk_with_a_rival() -> App {
  hall_with("{fading_walk}\nrule dim\nwhen pir is on\nwait 3s\nset lamp 17 over 0s", one_fade)
}

test "an incident with two chains counts once in the group of each" {
  expect group_lines(walk_with_a_rival()) == ["1× lamp → 25", "1× lamp → 25 or 17"]
}

fn waking_at_seven() -> App {
  events = "06:56:00 lamp 8\n06:59:00 lamp 32\n07:00:00 lamp 40\n07:05:00 lamp 80"
  hall_with("rule wake\nwhen time is 06:55\nset lamp 80 over 10m", events)
}

test "an incident counts in each hour that it has a change in" {
  keys = "h".repeat(each(7, 8))
  expect group_lines(waking_at_seven(), keys) == ["1× lamp → 80"]
  expect bare_screen(waking_at_seven(), keys).contains("2 changes in 1 group")
}

test "a fade has one row, which opens its first change" {
  app = hall_with(fading_walk, one_fade)
  expect bare_screen(app, "\r").ends_with("""
    ╭ lamp → 25: 3 changes ╮
    Time                    Room Change                    Cause
    Sat 2027-01-09 02:00:01 Hall lamp off → 25 (3 changes) walk
    """)
  opened = bare_screen(app, "\r\r")
  expect opened.starts_with("╭ 1 of 1 · Sat 2027-01-09 02:00:01 ")
  expect opened.contains("lamp off → 8 (light, Hall)")
  expect bare_screen(app, "\r\r{right}") == opened
}

test "a fade has one row in a log with the newest line first, and opens its earliest line" {
  events = "02:00:03 lamp 25\n02:00:01 lamp 17\n02:00:00 lamp 8\n02:00:00 pir on\nstart lamp off"
  app = App.new(analyze(fading_walk, events, hall_devices))
  expect bare_screen(app, "").contains("3 changes in 1 group")
  expect group_lines(app) == ["1× lamp → 25"]
  [row] = list_of(app, "\r").rows() else panic("the fade has one row")
  expect row.starts_with("Sat 2027-01-09 02:00:00 Hall lamp off → 25 (3 changes) walk ")
  expect bare_screen(app, "\r\r")
    .starts_with("╭ 1 of 1 · Sat 2027-01-09 02:00:00 · line 3 of the log ╮")
}

test "the list by time has a row for each step of a fade, and the arrows go through them" {
  app = hall_with(fading_walk, one_fade)
  expect list_of(app, "l").changes() == ["lamp off → 8", "lamp 8 → 17", "lamp 17 → 25"]
  expect bare_screen(app, "l\r{right}").starts_with("╭ 2 of 3 · Sat 2027-01-09 02:00:03 ")
  expect bare_screen(app, "l\r").lines()[1..] == bare_screen(app, "\r\r").lines()[1..]
}

test "the arrows go from incident to incident" {
  app = three_walks()
  expect list_of(app, "\r").changes()
    == ["lamp off → 25 (3 changes)", "lamp off → 25 (2 changes)", "lamp off → 25"]
  second = bare_screen(app, "\r\r{right}")
  expect second.starts_with("╭ 2 of 3 · ") and second.contains("lamp off → 12 (light, Hall)")
  expect bare_screen(app, "\r{down}\r") == second
  expect bare_screen(app, "\r\r{right.repeat(5)}{left}") == second
  expect bare_screen(app, "\r\r{right}{escape}\r") == second
}

test "a row runs from the value before its incident to the last one" {
  expect list_of(evening_scene(), "\r").changes() == ["lamp off → 40 (3 changes)"]
  expect list_of(evening_scene(), "{down}\r").changes() == ["spot off → 60 (2 changes)"]
  expect list_of(resumed_walk(), "\r").changes() == ["lamp off → 8", "lamp 8 → 25 (2 changes)"]
  expect list_of(entering(""), "\r").changes() == ["lamp off → 40", "lamp 40 → 100"]
  expect list_of(entering("fade lamp 1s"), "\r").changes() == ["lamp off → 100 (2 changes)"]
  expect list_of(interrupted_waking(), "{down}\r").changes() == ["lamp off → 16 (2 changes)"]
  expect list_of(interrupted_waking(), "\r").changes() == ["lamp 16 → off", "lamp off → 40"]
}

test "a row can start from a value that isn't known" {
  events = "02:00:00 pir on\n02:00:01 lamp 40\n02:00:02 lamp 100"
  app = App.new(analyze("fade lamp 1s\n{walk_to_on}", events))
  expect list_of(app, "\r").changes() == ["lamp ? → 100 (2 changes)"]
}

test "a row has just the changes of its incident that are in its group" {
  expect list_of(walk_with_a_rival(), "\r").changes() == ["lamp off → 25 (2 changes)"]
  expect list_of(walk_with_a_rival(), "{down}\r").changes() == ["lamp 8 → 17"]
}

test "a row has just the changes of its incident that are in the chosen hours" {
  app = waking_at_seven()
  seven = "\r{"h".repeat(8)}"
  expect list_of(app, "\r").changes() == ["lamp off → 80 (4 changes)"]
  expect list_of(app, "\r{"h".repeat(7)}").changes() == ["lamp off → 32 (2 changes)"]
  expect list_of(app, seven).changes() == ["lamp 32 → 80 (2 changes)"]
  expect bare_screen(app, "{seven}\r").starts_with("╭ 1 of 1 · Sat 2027-01-09 07:00:00 ")
}
