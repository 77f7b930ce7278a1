// Reads an event log. README.md describes the format.
import zone
import ./home { DeviceId, Home, Kind }
import ./syntax { mistake }
import ./timeline { Change, Timeline }
import ./value { Value }

// How far out of order a line may be without suggesting that the clocks have gone back.
const jitter = 1m

pub fn parse(known: Home, text: Str) -> Timeline {
  var ids = Map<Text, DeviceId>(), starts = Map<DeviceId, Value>(), reports = List<Change>()
  for id: DeviceId, device in known.devices { ids[device.name] = id }
  syntax.each_line(text, (line, words) => {
    if words.size < 3 or words.size > 4 {
      fail mistake("expected `DATE TIME DEVICE VALUE` or `start DEVICE VALUE`")
    }

    name = words[words.size - 2]
    device = ids.get(name) else fail mistake("the rules don't declare a device called {name}")
    reported = parse_value(known.devices[device].kind, words[words.size - 1])
    stamp = words[..words.size - 2].join(" ")
    if stamp == "start" {
      if starts.has(device) { fail mistake("{name} already has a starting value") }
      starts[device] = reported
    } else {
      at = parse_stamp(known, stamp, reports.last()?.at)
      reports.push(Change { at, device, value: reported, line })
    }
  })

  in_order(known, starts, reports)
}

// A report that repeats a device's value isn't a change, unless it's another press of a button.
fn in_order(
  known: Home,
  take starts: Map<DeviceId, Value>,
  take reports: List<Change>,
) -> Timeline {
  reports.sort_by(report => report.at)  // This is stable, so ties keep the log's order.
  var log = Timeline.new(starts)
  for report in reports {
    is_repeat = log.state(report.device, log.changes.size) is some(last) and last == report.value
    if not is_repeat or known.devices[report.device].kind is :button {
      log.add(report)
    } else {
      log.add_repeat(report.at)
    }
  }

  log
}

fn parse_value(kind: Kind, text: Str) -> Value {
  reported = Value.parse(text)
  if kind is :light and reported == :number(0.0) { :word("off") } else { reported }
}

fn parse_stamp(known: Home, stamp: Str, previous: Moment?) -> Moment {
  // ISO 8601 would read a date alone as midnight, which would invent a time.
  parsed = (if stamp.has(':') { zone.parse_iso8601(stamp) } else { none })
    else fail mistake("expected a time such as 2027-01-09 02:13:07, not {stamp}")
  if parsed.offset is not none and known.zone_name is none {
    fail mistake("this time has a UTC offset, so the rules need a line such as `zone Europe/Oslo`")
  }

  match parsed.moment_in(known.zone) {
    :unique(at) => at
    :ambiguous(first, second) => {
      has_gone_back = previous is some(last) and first + jitter < last <= second + jitter
      if has_gone_back { second } else { first }
    }
    :skipped(_, _) => fail mistake("the clocks skipped {stamp} when they went forward")
  }
}
