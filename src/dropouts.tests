import ./helpers { load }

// Labels each of the log's changes.
fn labels(events: Str) -> List<Text> {
  (known, log) = load("", events)
  List.filled_by(log.changes.size, index => "{dropout_of(known, log, index)?.label else "-"}")
}

// The lamp has these values in turn, from its start. This labels the last.
fn last_label(values: Str) -> Text {
  labels("start lamp {values.replace(" ", "\n02:00 lamp ")}").last() else panic("it changes")
}

test last_label {
  "off unavailable"              => "dropped out"
  "off unavailable 100"          => "came back lit"
  "0 Unavailable unavailable on" => "came back lit"
  "20 off unavailable 0.1"       => "came back lit"
  "off unavailable 0"            => "came back"
  "off unavailable -1"           => "came back"
  "off unavailable unknown"      => "came back"
  "off 20 unavailable 100"       => "came back"
  "off unknown unavailable on"   => "came back"
  "unavailable 100"              => "came back"
  "off unavailable unknown 100"  => "-"
  "off unavailable off on"       => "-"
}

test "a light that's first heard of as unavailable isn't known to have been off" {
  expect labels("02:00 lamp unavailable\n02:01 lamp on") == ["dropped out", "came back"]
}

test "only lights drop out" {
  name = each("house", "pir", "bell")
  expect labels("start {name} off\n02:00 {name} unavailable\n02:01 {name} on") == ["-", "-"]
}

type Light = lamp | spot
type Report = off | on | dim | unavailable | unknown

fn Report.written(self) -> Str {
  if self is :dim { "20" } else { @name }
}

test "a light came back lit just when it was off, dropped out, and returned lit" (
  start: Report?,
  reports: List<(Light, Report)>,
) {
  var events = "", past = Map<Light, List<Report>>(), expected = List<Text>()
  if start is some(report) {
    events.add("start lamp {report.written()}\n")
    past[:lamp] = [report]
  }

  for (light, report) in reports {
    events.add("02:00 {light.name} {report.written()}\n")
    edit values = past.get_or_insert(light, [])
    if values.last() == report { continue }
    values.push(report)
    expected.push(match values.reversed() {
      [:unavailable, ..] => "dropped out"
      [:on | :dim, :unavailable, :off, ..] => "came back lit"
      [_, :unavailable, ..] => "came back"
      else => "-"
    })
  }

  expect labels(events) == expected
}
