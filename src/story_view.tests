import ./helpers { analyze, hall_devices, two_dropouts }
import ./screen_helpers {
  bare_screen, down, escape, frame_after, left, right, screen_after, screen_of, spot_with_causes,
  summer_screen,
}

test "a change's page gives the time of each step in its chain" {
  expect summer_screen("l\r") == """
    ╭ 1 of 3 · Sat 2027-07-03 00:10:01 · line 3 of the log ╮
    What could have caused it
    Sat 00:10:01.000 lamp ? → on (light, Hall)
                     ├ rule walk → set on
    Sat 00:10:00.250 │ │ when pir is on
    Sat 00:10:00.250 │ └ pir ? → on (sensor, Hall)
                     └ or rule ring → set on
    Sat 00:10:00.500   │ when bell is pressed
    Sat 00:10:00.500   └ bell pressed (button, Porch)

    The home just before it
    Hall     lamp   not yet reported
    Kitchen  spot   not yet reported
    House    house  not yet reported
    Hall     pir    on                750ms before
    Hall     lux    not yet reported
    Porch    bell   pressed           500ms before
    """
}

test "a condition is green if it held, bold red if it failed, and bold yellow if that isn't known" {
  rules = "rule walk\nwhen pir is on\nif day is sat\nif house is away\nif spot is on\nset lamp on"
  events = "start house home\n02:00:00 pir on\n02:00:01 lamp on"
  page = frame_after(App.new(analyze(rules, events, hall_devices)), "\r\r")
  conditions = page.runs().flat_map(row => row.filter(run => run.text.contains(" if ")))
  expect conditions.map(run => (run.text.trim(), run.style)) == [
    ("✓ if day is sat (was sat)", Style { color: :green }),
    ("✗ if house is away (was home)", Style { color: :red, bold: true }),
    ("? if spot is on (was not yet reported)", Style { color: :yellow, bold: true }),
  ]
}

test "on a small screen, a change's page scrolls to each of its causes" {
  app = spot_with_causes(12)
  for number in 0..12 {
    screen = screen_of(app, "\r\r{down.repeat(1 + 3 * number)}", (60, 10))
    expect screen.contains("rule r{number} → set on")
  }
}

test "an incident opens into its chain, and the arrows go to the others" {
  screen = screen_after("rrn\r\r")
  expect screen.contains("1 of 5 · Mon 2027-01-04 02:")
  expect screen.contains("rule follow_kitchen → wait 2s → scene night_path → set 20")
  expect screen.contains("cat_flap closed → open (sensor, Kitchen)")
  expect screen_after("rrn\r\r{right}").contains("2 of 5 · Tue")
  expect screen_after("rrn\r\r{right.repeat(9)}").contains("5 of 5 · Thu")
  expect screen_after("rrn\r\r{right}{left}{left}") == screen
}

test "a line of the chain opens its own change, and Esc comes back to that line" {
  to_trigger = "rrn\r\r{down.repeat(3)}"
  expect not screen_after("{to_trigger}\r").contains("hall_light off → 20")
  expect screen_after("{to_trigger}\r").contains("rule back_door → set on")
  expect screen_after("{to_trigger}\r{escape}") == screen_after(to_trigger)
  expect screen_after("{to_trigger}\r{escape.repeat(3)}") == screen_after("rrn")
}

test "Enter on a light's coming back opens its dropout" {
  app = App.new(analyze("", two_dropouts))
  expect bare_screen(app, "l{down}\r").contains("└ came back lit after 20s")
  opened = bare_screen(app, "l{down}\r{down}\r")
  expect opened.starts_with("╭ Sat 2027-01-09 02:00:00 · line 2 ")
    and opened.contains("└ dropped out")
}
