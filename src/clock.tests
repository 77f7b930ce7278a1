import tzdata

fn oslo() -> Zone { tzdata.load("Europe/Oslo") else panic("that's a zone") }
fn instant(text: Str) -> Moment { time.parse(text) else panic("that's an instant") }
fn time_of(text: Str) -> time.TimeOfDay { time.TimeOfDay.parse(text) else panic("that's a time") }

fn is_inside(window: Str, now: Str) -> Bool? { (try Window.parse(window)).has(time_of(now)) }

test is_inside {
  "08:00-17:00", "07:59:59.999" => false
  "08:00-17:00", "08:00"        => true
  "08:00-17:00", "17:00"        => false
  "22:00-06:00", "21:59"        => false
  "22:00-06:00", "22:00"        => true
  "22:00-06:00", "00:00"        => true
  "22:00-06:00", "05:59:59.999" => true
  "22:00-06:00", "06:00"        => false
  "08:00-08:00", "08:00"        => none
  "08:00", "08:00"              => none
}

expect time_label(time_of("06:30")) == "06:30" and time_label(time_of("06:30:05")) == "06:30:05"
expect time_label(time_of("06:30:00.050")) == "06:30:00.050"

test "the day of the week is the home's" {
  expect weekday(oslo(), instant("2027-01-09T22:59:59Z")) == :sat
  expect weekday(oslo(), instant("2027-01-09T23:00:00Z")) == :sun
}

fn strikes_in_oslo(alarm: Str, from: Str, to: Str) -> List<Moment> {
  strikes(oslo(), time_of(alarm), instant(from), instant(to))
}

test "a timer goes off each day, including at both ends of the range" {
  expect strikes_in_oslo("00:30", "2027-01-01T23:30:00Z", "2027-01-02T23:30:00Z")
    == [instant("2027-01-01T23:30:00Z"), instant("2027-01-02T23:30:00Z")]
  expect strikes_in_oslo("00:30", "2027-01-01T23:30:01Z", "2027-01-02T23:29:59Z").is_empty()
}

test "a timer follows the clocks when they change" {
  expect strikes_in_oslo("02:30", "2026-03-29T00:00:00Z", "2026-03-29T12:00:00Z").is_empty()
  expect strikes_in_oslo("02:30", "2026-10-25T00:00:00Z", "2026-10-25T12:00:00Z")
    == [instant("2026-10-25T00:30:00Z"), instant("2026-10-25T01:30:00Z")]
}

// At 00:01 on that Sunday, Newfoundland's clocks went back to 23:01 on Saturday.
test "a timer is found when the clocks go back across midnight" {
  local = tzdata.load("America/St_Johns") else panic("that's a zone")
  midnight = instant("2010-11-07T02:30:00Z")
  expect strikes(local, time_of("00:00"), midnight - 1m, midnight + 2m) == [midnight]
  expect strikes(local, time_of("23:30"), midnight, midnight + 2h) == [midnight + 30m]
}

test "a timer goes off at just the quarter hours when the clock reads its time" {
  (zone_name, start) = each(
    ("Europe/Oslo", "2026-03-28T00:00:00Z"),
    ("Europe/Oslo", "2026-10-24T00:00:00Z"),
    ("Australia/Lord_Howe", "2026-04-03T12:00:00Z"),  // Its clocks move by half an hour.
    ("Pacific/Apia", "2011-12-29T00:00:00Z"),         // It skipped 30 December.
    ("America/Denver", "1969-12-30T12:00:00Z"),
    ("Asia/Kathmandu", "9999-12-28T00:00:00Z"),
  )
  local = tzdata.load(zone_name) else panic("that's a zone")
  alarm = each("00:00", "01:30", "02:00", "03:00", "23:45")
  quarters = List.filled_by(3 * 96 + 1, step => instant(start) + 15m * step)
  expect strikes(local, time_of(alarm), instant(start), instant(start) + 72h)
    == quarters.filter(at => local.format("%R", at) == alarm)
}
