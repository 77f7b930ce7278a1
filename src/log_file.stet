// Reads an event log. README.md describes the format.
import time
import zone
import ./home { DeviceId, Home }
import ./syntax { mistake }
import ./timeline { Change, Timeline }
import ./value { Value, is_malformed_number }

// How far out of order a line may be without suggesting that the clocks have gone back.
const jitter = 1m

// A date, a time of day and the nanoseconds below its milliseconds, whatever offset follows them.
type Written = (time.Date, time.TimeOfDay, Int)

// A line's time. If the clocks showed it twice, `at` is its first pass.
data Stamp { written: Written, at: Moment, second_pass: Moment? }

// Counts the timed lines that go forward from the one above, and those that go back.
type Direction { above: Written? = none, forward: Int = 0, back: Int = 0 }

type Reader {
  home: read Home,
  ids: Map<Text, DeviceId>,
  // The devices that a rule tests with `above` or `below`.
  limited: Set<DeviceId>,
  starts: Map<DeviceId, Value> = Map(),
  // In the file's order, and each at its time's first pass.
  reports: List<Change> = [],
  // By line, the second pass of each time that the clocks showed twice.
  second_passes: Map<Int, Moment> = Map(),
  direction: Direction = Direction {},
}

pub fn parse(known: Home, text: Str) -> Timeline {
  var reader = Reader.new(known)
  syntax.each_line(text, syntax.keeps_none, (line, words) => reader.read(line, words))

  // Ties and the repeated hour both go by the order of the lines, so that's settled first.
  if reader.direction.is_newest_first() { reader.reports.reverse() }
  guess_passes(edit reader.reports, reader.second_passes)
  in_order(known, take reader.starts, take reader.reports)
}

fn Reader.new(known: Home) -> Reader {
  var ids = Map<Text, DeviceId>()
  for id: DeviceId, device in known.devices { ids[device.name] = id }
  Reader { home: known, ids, limited: known.devices_with_limits() }
}

fn Reader.read(edit self, line: Int, words: [Str]) {
  (stamp, name, reading) = match words {
    [stamp, name, reading] => ("{stamp}", name, reading)
    [date, clock, name, reading] => ("{date} {clock}", name, reading)
    else => fail mistake("expected `DATE TIME DEVICE VALUE` or `start DEVICE VALUE`")
  }

  device = @ids.get(name) else fail mistake("the rules don't declare a device called {name}")
  reported = @parse_value(device, reading)
  if stamp == "start" {
    if @starts.has(device) { fail mistake("{name} already has a starting value") }
    @starts[device] = reported
  } else {
    @add_report(line, parse_stamp(@home, stamp), device, reported)
  }
}

fn Reader.parse_value(self, id: DeviceId, reading: Str) -> Value {
  device = @home.devices[id]

  // As a word it would be neither above nor below a limit, which would wrongly clear the rule.
  if @limited.has(id) and is_malformed_number(reading) {
    fail mistake("{reading} isn't a number, and a rule tests {device.name} with `above` or `below`")
  }

  reported = Value.parse(reading)
  if device.kind is :light and reported == :number(0.0) { :word("off") } else { reported }
}

fn Reader.add_report(edit self, line: Int, stamp: Stamp, device: DeviceId, take reported: Value) {
  @direction.add(stamp.written)
  if stamp.second_pass is some(later) { @second_passes[line] = later }
  @reports.push(Change { at: stamp.at, device, value: reported, line })
}

fn Direction.add(edit self, written: Written) {
  if @above is some(last) and written > last { @forward += 1 }
  if @above is some(last) and written < last { @back += 1 }
  @above = written
}

fn Direction.is_newest_first(self) -> Bool { @back > @forward }

// Moves a report to its time's second pass if the one before it suggests that the clocks have gone
// back. `second_passes` has those times by line.
fn guess_passes(edit reports: List<Change>, second_passes: Map<Int, Moment>) {
  for position in 1..reports.size {
    second = second_passes.get(reports[position].line) else continue
    (first, previous) = (reports[position].at, reports[position - 1].at)
    if first + jitter < previous <= second + jitter { reports[position].at = second }
  }
}

// A report that repeats a device's value isn't a change, unless it's another press of a button.
fn in_order(
  known: Home,
  take starts: Map<DeviceId, Value>,
  take reports: List<Change>,
) -> Timeline {
  reports.sort_by(report => report.at)  // This is stable, so ties keep the log's order.
  var log = Timeline.new(starts)
  for report in reports {
    is_repeat = log.state(report.device, log.changes.size) is some(last) and last == report.value
    if not is_repeat or known.devices[report.device].kind is :button {
      log.add(report)
    } else {
      log.extend_to(report.at)
    }
  }

  log
}

fn parse_stamp(known: Home, stamp: Str) -> Stamp {
  // ISO 8601 would read a date alone as midnight, which would invent a time.
  parsed = (if stamp.has(':') { zone.parse_iso8601(stamp) } else { none })
    else fail mistake("expected a time such as 2027-01-09 02:13:07, not {stamp}")
  if parsed.offset is not none and known.zone_name is none {
    fail mistake("this time has a UTC offset, so the rules need a line such as `zone Europe/Oslo`")
  }

  wall = parsed.local_time()
  written = (wall.date, wall.time, parsed.extra_nanos)
  match parsed.moment_in(known.zone) {
    :unique(at) => Stamp { written, at, second_pass: none }
    :ambiguous(at, second_pass) => Stamp { written, at, second_pass }
    :skipped(_, _) => fail mistake("the clocks skipped {stamp} when they went forward")
  }
}
