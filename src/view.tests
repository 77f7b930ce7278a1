import ./helpers { analyze, two_dropouts }
import ./screen_helpers {
  bare_screen, demo, down, escape, render, right, screen_after, screen_of, spot_with_causes,
  summer_screen,
}

test "the first screen has each chain, and the unexplained" {
  screen = screen_after("")
  expect screen.contains("5× hall_light → 20")
  expect screen.contains("cat_flap is open → rule back_door → kitchen_light is on → rule follow_")
  expect screen.contains("2× Unexplained")
}

test "the groups are drawn under a chart of the day, on the home's clock" {
  expect summer_screen("") == """
     Room all r/R   Hours all day h/H +/- n   Sensors hidden s
     ██    ▄▄
     00 01 02 03 04 05 06 07 08 09 10 11 12 13 14 15 16 17 18 19 20 21 22 23
    ╭ 3 changes in 2 groups ╮
       2× Unexplained                            last Sat 2027-07-03 02:00:00
          no rule fits these changes
       1× lamp → on                              last Sat 2027-07-03 00:10:01
          pir is on → rule walk
          or bell is pressed → rule ring
    """
  expect screen_after("").contains("enter open  l list by time  q quit")
}

test "each kind of dropout has its group, and is named in the Cause column" {
  app = App.new(analyze("", two_dropouts))
  expect bare_screen(app, "").ends_with("""
    ╭ 6 changes in 4 groups ╮
       2× lamp                                   last Sat 2027-01-09 02:10:00
          lamp dropped out
       2× Unexplained                            last Sat 2027-01-09 02:30:00
          no rule fits these changes
       1× lamp                                   last Sat 2027-01-09 02:00:20
          lamp came back lit
       1× lamp                                   last Sat 2027-01-09 02:10:05
          lamp came back
    """)
  expect bare_screen(app, "l").ends_with("""
    Sat 2027-01-09 02:00:00 Hall  lamp off → unavailable    dropped out
    Sat 2027-01-09 02:00:20 Hall  lamp unavailable → 100    came back lit
    Sat 2027-01-09 02:10:00 Hall  lamp 100 → unavailable    dropped out
    Sat 2027-01-09 02:10:05 Hall  lamp unavailable → 100    came back
    Sat 2027-01-09 02:20:00 Hall  lamp 100 → off            unexplained
    Sat 2027-01-09 02:30:00 House house ? → unavailable     unexplained
    """)
}

test "Enter lists a group's incidents, which can be narrowed further" {
  screen = screen_after("rrn\r")
  expect screen.contains("hall_light → 20: 5 changes")
  expect screen.count("hall_light off → 20") == 5 and screen.count("follow_kitchen") == 5
  expect screen_after("rrn\rahhh").contains("hall_light → 20: 4 changes")
  expect screen_after("rrn\r{escape}") == screen_after("rrn")
}

test "l lists the changes of every group by time" {
  screen = screen_after("rrhhhhhl")
  expect screen.contains("Log: 4 changes") and screen.count("unexplained") == 2
}

test "every cause is under its group, in the list and on its change's page" {
  app = spot_with_causes(7)
  names = List.filled_by(7, number => "r{number}")
  expect names.all(name => screen_of(app, "").contains("bell is pressed → rule {name}"))
  expect screen_of(app, "\r").contains(names.join(" or "))
  expect names.all(name => screen_of(app, "\r\r").contains("rule {name} → set on"))
}

test "Enter opens the group, the incident or the device's change that's selected" {
  expect summer_screen("{down}\r").contains("lamp → on: 1 change")
  expect summer_screen("\r{down}\r").starts_with("╭ 2 of 2 · Sat 2027-07-03 02:00:00 · line 5 ")
  expect summer_screen("l{down}\r").starts_with("╭ 2 of 3 · Sat 2027-07-03 00:20:00 · line 4 ")
  expect summer_screen("l\r{down.repeat(12)}\r").starts_with("╭ Sat 2027-07-03 00:10:00 · line 1 ")
}

type Choices = List<u8> where it.size <= 40
type Side = Int where 1 <= it <= 100

test "no keys break any screen, at any size" (choices: Choices, columns: Side, rows: Side) {
  var app = demo(), session = ui.Session.new((columns, rows))
  _ = render(edit session, edit app)
  for choice in choices {
    events = session.active_events().filter(event => event is not :key(:char('q'), _))
    session.send_event(
      if choice % 4 == 0 { :key(:enter, :plain) } else { events[choice / 4 % events.size] }
    )
    _ = render(edit session, edit app)
    expect app.groups.value.flat_map(group => group.members).sorted()
      == app.filter.apply(app.study.value)
  }
}

test "an empty home can be looked at" {
  var app = App.new(analyze("", "", devices: ""))
  var session = ui.Session.new((80, 24))
  session.send_keys("rRhn\r")
  expect render(edit session, edit app).text().contains("No changes here.")
  session.send_keys("l\r{down}{right}")
  expect render(edit session, edit app).text().contains("Log: 0 changes")
}
