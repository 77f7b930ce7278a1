import ./helpers { analyze }
import ./screen_helpers { demo, down, escape, screen_after, screen_of, summer_screen }

test "narrowing to the hall at night keeps the causes that are in other rooms" {
  screen = screen_after("rrn")
  expect screen.contains("Room Hall") and screen.contains("Hours 22:00-06:00")
  expect screen.contains("5× hall_light → 20") and screen.contains("cat_flap is open")
  expect not screen.contains("porch_light") and not screen.contains("rule hall_walk")
}

test "an hour can be picked, and a goes back to everything" {
  expect screen_after("rrhhh").contains("8 changes in 2 groups")
  expect screen_after("h").contains("No changes here.")
  expect screen_after("rrn+Ha") == screen_after("")
}

test "with the sensors shown, the groups hold every change in the log" {
  expect screen_after("s").contains("{demo().study.log.changes.size} changes in")
  expect screen_after("s").contains("reported by the sensor itself")
}

test "numbered rooms can each be narrowed to" {
  devices = """
    light a in Bedroom #1
    light b in Bedroom #2 # guests
    light c in Hall #upstairs
    """
  app = App.new(analyze("", "02:00:00 a on\n02:00:01 b on\n02:00:02 c on #3", devices))
  for presses, room in ["Bedroom #1", "Bedroom #2", "Hall"] {
    screen = screen_of(app, "r".repeat(presses + 1))
    expect screen.contains("Room {room} r/R") and screen.contains("1 change in 1 group")
  }

  expect screen_of(app, "rrrr").contains("Room all r/R")
}

test "the chart follows the room" {
  expect summer_screen("rn-").lines()[..2]
    == [" Room Hall r/R   Hours 22:00-05:00 h/H +/- n   Sensors hidden s", " ██"]
}

test "the open group stays selected as the filter changes" {
  expect screen_after("{down}{down}\rs{escape}\r") == screen_after("{down}{down}\rs")
}

test "narrowing can hide the whole of the open group, and bring it back" {
  expect screen_after("rrn\rr").contains("hall_light → 20: 0 changes")
  expect screen_after("rrn\rrR") == screen_after("rrn\r")
}
