// When a rule was triggered, and whether its conditions held then.
import ./clock
import ./home { Condition, DeviceId, Home, Rule, Trigger, Watch }
import ./timeline { Timeline }
import ./value { Value }

// One occasion on which a trigger went off. The first `seen` changes had happened by then, and
// `source` is the one that set it off, unless a daily timer did.
pub data Triggering { at: Moment, seen: Size, source: Size? }

// The source is a change of the watched device that passes the test, where the value before it
// didn't. The trigger goes off when the hold is over, if the device has passed the test till then.
// Each report from a button is a new start, which ends the hold before it.
pub spec fn is_set_off(known: Home, log: Timeline, watch: Watch, event: Triggering) -> Bool {
  source = event.source else return false
  if source >= log.changes.size { return false }
  change = log.changes[source]
  if change.device != watch.device or event.at != change.at + watch.hold { return false }
  if event.seen != max(source + 1, log.count_before(event.at)) { return false }
  test = watch.test else return true
  is_button = known.devices.get(Int(watch.device)) is some(device) and device.kind is :button
  passed_before = log.state(watch.device, source) is some(before) and test.accepts(before)
  test.accepts(change.value)
    and (is_button or not passed_before)
    and every index, later in log.changes {
      if source < index < event.seen and later.device == watch.device {
        not is_button and test.accepts(later.value)
      }
    }
}

// A hold is one timer, so if it goes off, nothing started it again while it was running.
pub proof fn holds_never_overlap(
  known: Home,
  log: Timeline,
  watch: Watch,
  first: Triggering,
  second: Triggering,
) {
  require watch.test is not none
  require is_set_off(known, log, watch, first), is_set_off(known, log, watch, second)

  claim if first.source is some(start) and second.source is some(restart) and start < restart {
    first.at <= log.changes[restart].at
  }
}

// A daily timer goes off before any change that's logged at its own instant.
pub spec fn is_triggering(known: Home, log: Timeline, trigger: Trigger, event: Triggering) -> Bool {
  match trigger {
    :watch(watch) => is_set_off(known, log, watch, event)
    :timer(alarm) => clock.is_strike(known.zone, alarm, event.at)
      and event.source is none
      and event.seen == log.count_before(event.at)
  }
}

// Returns the triggering that the change at `source` led to, if it led to one.
pub fn set_off_by(known: Home, log: Timeline, watch: Watch, source: Size) -> Triggering? {
  require source < log.changes.size
  claim if result is some(event) {
    event.source == source and is_set_off(known, log, watch, event)
  }

  claim every event: Triggering {
    if event.source == source and is_set_off(known, log, watch, event) { result == event }
  }

  change = log.changes[source]
  if change.device != watch.device { return none }
  at = change.at + watch.hold
  seen = max(source + 1, log.count_before(at))
  if watch.test is some(test) {
    if not test.accepts(change.value) { return none }
    passed_before = log.state(watch.device, source) is some(before) and test.accepts(before)
    is_button = known.devices[watch.device].kind is :button
    if passed_before and not is_button { return none }
    for index in source + 1..seen {
      later = log.changes[index]
      if later.device == watch.device and (is_button or not test.accepts(later.value)) {
        return none
      }
    }
  }

  Triggering { at, seen, source }
}

// Returns each time that the trigger went off in `from..=to`, the earliest first.
pub fn between(
  known: Home,
  log: Timeline,
  trigger: Trigger,
  from: Moment,
  to: Moment,
) -> List<Triggering> {
  claim every event in result {
    from <= event.at <= to and is_triggering(known, log, trigger, event)
  }

  claim every event: Triggering {
    if from <= event.at <= to and is_triggering(known, log, trigger, event) { result.has(event) }
  }

  var found = List<Triggering>()
  match trigger {
    :watch(watch) => {
      history = log.history(watch.device)
      first = history.partition_point(source => log.changes[source].at + watch.hold < from)
      for position in first..history.size {
        invariant every event: Triggering {
          if event.source is some(earlier)
              and history[..position].has(earlier)
              and event.at >= from
              and is_set_off(known, log, watch, event) {
            found.has(event)
          }
        }

        source = history[position]
        if log.changes[source].at + watch.hold > to { break }
        if set_off_by(known, log, watch, source) is some(event) { found.push(event) }
      }
    }
    :timer(alarm) => {
      instants = clock.strikes(known.zone, alarm, from, to)
      found = instants.map(at => Triggering { at, seen: log.count_before(at), source: none })
    }
  }

  found
}

// Returns whether the log ends before the hold does. A daily timer has no hold that could be
// broken.
pub fn is_still_waiting(log: Timeline, event: Triggering) -> Bool {
  event.source is not none and log.end is some(end) and event.at > end
}

// The trigger went off more than the tolerance before the log's earliest line.
pub spec fn is_before_log(known: Home, log: Timeline, event: Triggering) -> Bool {
  log.beginning is some(first) and event.at < first - known.tolerance
}

// Returns the value that a condition on the device is judged by, or none if the log hasn't said. A
// start value holds only from the tolerance before the log begins.
pub fn state_at(known: Home, log: Timeline, device: DeviceId, event: Triggering) -> read Value? {
  claim if is_before_log(known, log, event) {
    result is none
  } else {
    identical(result, log.state(device, event.seen))
  }

  if log.beginning is some(first) and first - event.at > known.tolerance { return none }
  log.state(device, event.seen)
}

// A condition on a device whose state isn't known yet doesn't hold, whatever it asks.
pub fn holds(known: Home, log: Timeline, condition: Condition, event: Triggering) -> Bool {
  // Times and days are those on the home's clock when the trigger went off.
  spec wall = known.zone.to_local(event.at)
  claim result == match condition {
    :state(device, test) =>
      state_at(known, log, device, event) is some(value) and test.accepts(value)
    :window(window) => window.has(wall.time)
    :days(days) => any day in days { Int(day) + 1 == wall.date.weekday() }
  }

  match condition {
    :state(device, test) => test.accepts(state_at(known, log, device, event) else return false)
    :window(window) => window.has(known.zone.to_local(event.at).time)
    :days(days) => days.has(clock.weekday(known.zone, event.at))
  }
}

pub fn fires(known: Home, log: Timeline, rule: Rule, event: Triggering) -> Bool {
  claim result == every condition in rule.conditions { holds(known, log, condition, event) }

  // No start value gets a rule blamed for a trigger from before the log.
  claim if result and is_before_log(known, log, event) {
    every condition in rule.conditions { condition is not :state(..) }
  }

  rule.conditions.all(condition => holds(known, log, condition, event))
}

// Returns false for a condition on a device that the log has said nothing of so far, or too little.
pub fn is_known(known: Home, log: Timeline, condition: Condition, event: Triggering) -> Bool {
  :state(device, test) = condition else return true
  state_at(known, log, device, event) is some(value) and test.judge(value) is not none
}

// The condition is known not to have held.
pub spec fn is_broken(known: Home, log: Timeline, condition: Condition, event: Triggering) -> Bool {
  match condition {
    :state(device, test) =>
      state_at(known, log, device, event) is some(value) and test.judge(value) == false
    else => not holds(known, log, condition, event)
  }
}

// A rule with a condition that isn't known may neither fire nor be stopped.
pub fn is_stopped(known: Home, log: Timeline, rule: Rule, event: Triggering) -> Bool {
  claim if result { not fires(known, log, rule, event) }
  claim result == any condition in rule.conditions { is_broken(known, log, condition, event) }

  // Before the log, only the time or the day can have stopped a rule, and never a start value.
  claim if result and is_before_log(known, log, event) {
    any condition in rule.conditions {
      condition is not :state(..) and not holds(known, log, condition, event)
    }
  }

  rule.conditions.any(
    condition => is_known(known, log, condition, event) and not holds(known, log, condition, event)
  )
}
