// Reads an event log. README.md describes the format.
import time
import zone
import ./home { DeviceId, Home, Kind }
import ./syntax { mistake }
import ./timeline { Change, Timeline }
import ./value { Value, is_malformed_number }

// How far out of order a line may be without suggesting that the clocks have gone back.
const jitter = 1m

// A date, a time of day and the nanoseconds below its milliseconds, whatever offset follows them.
type Written = (time.Date, time.TimeOfDay, Int)

// A line's time. If the clocks showed it twice, `at` is its first pass.
data Stamp { written: Written, at: Moment, second_pass: Moment? }

pub fn parse(known: Home, text: Str) -> Timeline {
  var ids = Map<Text, DeviceId>(), starts = Map<DeviceId, Value>(), reports = List<Change>()
  var second_passes = Map<Int, Moment>(), above: Written? = none, forward = 0, back = 0
  for id: DeviceId, device in known.devices { ids[device.name] = id }
  limited = known.devices_with_limits()
  syntax.each_line(text, syntax.keeps_none, (line, words) => {
    if words.size < 3 or words.size > 4 {
      fail mistake("expected `DATE TIME DEVICE VALUE` or `start DEVICE VALUE`")
    }

    (name, reading) = (words[words.size - 2], words[words.size - 1])
    device = ids.get(name) else fail mistake("the rules don't declare a device called {name}")

    // As a word it would be neither above nor below a limit, which would wrongly clear the rule.
    if limited.has(device) and is_malformed_number(reading) {
      fail mistake("{reading} isn't a number, and a rule tests {name} with `above` or `below`")
    }

    reported = parse_value(known.devices[device].kind, reading)
    stamp = words[..words.size - 2].join(" ")
    if stamp == "start" {
      if starts.has(device) { fail mistake("{name} already has a starting value") }
      starts[device] = reported
    } else {
      Stamp { written, at, second_pass } = parse_stamp(known, stamp)
      if above is some(last) and written > last { forward += 1 }
      if above is some(last) and written < last { back += 1 }
      above = written
      if second_pass is some(later) { second_passes[line] = later }
      reports.push(Change { at, device, value: reported, line })
    }
  })

  // Ties and the repeated hour both go by the order of the lines, so that's settled first.
  if back > forward { reports.reverse() }
  guess_passes(edit reports, second_passes)
  in_order(known, starts, reports)
}

// Moves a report to its time's second pass if the one before it suggests that the clocks have gone
// back. `second_passes` has those times by line.
fn guess_passes(edit reports: List<Change>, second_passes: Map<Int, Moment>) {
  for position in 1..reports.size {
    second = second_passes.get(reports[position].line) else continue
    (first, previous) = (reports[position].at, reports[position - 1].at)
    if first + jitter < previous <= second + jitter { reports[position].at = second }
  }
}

// A report that repeats a device's value isn't a change, unless it's another press of a button.
fn in_order(
  known: Home,
  take starts: Map<DeviceId, Value>,
  take reports: List<Change>,
) -> Timeline {
  reports.sort_by(report => report.at)  // This is stable, so ties keep the log's order.
  var log = Timeline.new(starts)
  for report in reports {
    is_repeat = log.state(report.device, log.changes.size) is some(last) and last == report.value
    if not is_repeat or known.devices[report.device].kind is :button {
      log.add(report)
    } else {
      log.extend_to(report.at)
    }
  }

  log
}

fn parse_value(kind: Kind, text: Str) -> Value {
  reported = Value.parse(text)
  if kind is :light and reported == :number(0.0) { :word("off") } else { reported }
}

fn parse_stamp(known: Home, stamp: Str) -> Stamp {
  // ISO 8601 would read a date alone as midnight, which would invent a time.
  parsed = (if stamp.has(':') { zone.parse_iso8601(stamp) } else { none })
    else fail mistake("expected a time such as 2027-01-09 02:13:07, not {stamp}")
  if parsed.offset is not none and known.zone_name is none {
    fail mistake("this time has a UTC offset, so the rules need a line such as `zone Europe/Oslo`")
  }

  wall = parsed.local_time()
  written = (wall.date, wall.time, parsed.extra_nanos)
  match parsed.moment_in(known.zone) {
    :unique(at) => Stamp { written, at, second_pass: none }
    :ambiguous(at, second_pass) => Stamp { written, at, second_pass }
    :skipped(_, _) => fail mistake("the clocks skipped {stamp} when they went forward")
  }
}
