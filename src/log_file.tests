import time
import ./rules_file

const devices = "light lamp in Hall\nsensor pir in Hall\nbutton bell in Porch"

// Lists the changes, with their times in UTC, or else the mistake.
fn changes(text: Str, settings: Str = "") -> Text {
  known = rules_file.parse("{settings}\n{devices}") catch _ { panic("those rules are valid") }
  log = parse(known, text) catch e { return "{e.line}: {e.message}" }
  log.changes
    .map(change => {
      "{time.time_of_day(change.at)} {known.devices[change.device].name} {change.value.label()}"
    })
    .join(", ")
}

expect changes("") == "" and changes("# nothing\n\n") == ""

test "changes are put in order of time, and ties keep the log's order" {
  expect changes("""
    2027-01-09 02:00:01 pir on
    2027-01-09T02:00:01 lamp 20%\r
    2027-01-09 02:00:00.250 lamp 0
    """)
    == "02:00:00.250 lamp off, 02:00:01 pir on, 02:00:01 lamp 20"
}

test "a repeated value isn't a change, but another press of a button is" {
  expect changes("""
    start lamp off
    2027-01-09 02:00:00 lamp 0
    2027-01-09 02:00:01 pir on
    2027-01-09 02:00:02 pir ON
    2027-01-09 02:00:03 bell pressed
    2027-01-09 02:00:04 bell pressed
    """)
    == "02:00:01 pir on, 02:00:03 bell pressed, 02:00:04 bell pressed"
}

test "the hour that the clocks show twice stays in order" {
  expect changes(
    """
      2026-10-25 02:10:05 lamp 2
      2026-10-25 02:10:00 lamp 1
      2026-10-25 02:50:00 lamp 3
      2026-10-25 02:05:00 lamp 4
      2026-10-25 02:55:00 lamp 5
      """,
    "zone Europe/Oslo",
  ) == "00:10:00 lamp 1, 00:10:05 lamp 2, 00:50:00 lamp 3, 01:05:00 lamp 4, 01:55:00 lamp 5"
}

test "an offset is used, but only if the home's zone is known" {
  line = "2026-10-25T02:10:00+01:00 lamp on"
  expect changes(line, "zone Europe/Oslo") == "01:10:00 lamp on"
  expect changes(line).starts_with("1: this time has a UTC offset")
}

test "a line that can't be trusted is refused, and not skipped" {
  expect changes("\n2027-01-09 02:00:00 spot on")
    == "2: the rules don't declare a device called spot"
  expect changes("2027-01-09 02:0").starts_with("1: expected `DATE TIME DEVICE VALUE`")
  expect changes("2027-01-09 lamp on").starts_with("1: expected a time")
  expect changes("2027-02-30 02:00:00 lamp on").starts_with("1: expected a time")
  expect changes("start lamp on\nstart lamp off") == "2: lamp already has a starting value"
  expect changes("2026-03-29 02:30:00 lamp on", "zone Europe/Oslo")
    == "1: the clocks skipped 2026-03-29 02:30:00 when they went forward"
}
