// Tells which changes are one incident, because a fade leads from each to the next.
import ./causes { Cause }
import ./home { Home }
import ./timeline { Timeline }

// One firing of an action with a fade is a cause of the change at `index`, and of the device's
// previous change.
pub spec fn continues_fade(known: Home, log: Timeline, index: Size) -> Bool {
  change = log.changes.get(index) else return false
  device = known.devices.get(Int(change.device)) else return false
  previous = log.last_change(change.device, index) else return false
  any cause: Cause {
    causes.fits(known, log, index, cause)
      and causes.fits(known, log, previous, cause)
      and device.effects[cause.effect].fade > 0s
  }
}

// The two changes are of one device, and each of its changes after `first`, as far as `last`,
// continues a fade.
pub spec fn are_linked(known: Home, log: Timeline, first: Size, last: Size) -> Bool {
  first <= last < log.changes.size
    and log.changes[first].device == log.changes[last].device
    and every index, change in log.changes {
      if first < index <= last and change.device == log.changes[last].device {
        continues_fade(known, log, index)
      }
    }
}

// Even the first change of a fade has a cause: the one that it shares with the second.
pub proof fn first_has_a_cause(known: Home, log: Timeline, first: Size, last: Size) {
  require first < last, are_linked(known, log, first, last)
  decreases last

  claim any cause: Cause { causes.fits(known, log, first, cause) }

  if log.last_change(log.changes[last].device, last) is some(previous) and first < previous {
    first_has_a_cause(known, log, first, previous)
  }
}

pub spec fn has_no_fade(known: Home) -> Bool {
  every device in known.devices {
    every effect in device.effects { effect.fade == 0s }
  }
}

// Returns the device's previous change, if the one at `index` continues a fade. `found` has the
// causes of the change at `index`.
pub fn continued_from(known: Home, log: Timeline, index: Size, found: [Cause]) -> Size? {
  proved require index < log.changes.size and causes.are_all_causes(known, log, index, found)
  spec light = log.changes[index].device
  claim result
    == if continues_fade(known, log, index) { log.last_change(light, index) } else { none }

  for cause in found {
    effect = causes.effects_on(known, log, index)[cause.effect]
    if effect.fade == 0s { continue }
    previous = try log.last_change(log.changes[index].device, index)

    // The rule fired, and its fade hadn't ended by the later change. So it fits the previous one
    // unless that came too soon or has the wrong value, and there's no need to search again.
    event = cause.triggering
    if event.seen <= previous
        and log.changes[previous].at - event.at >= max(effect.delay - known.tolerance, 0s)
        and causes.can_set(known, log, previous, effect) {
      return previous
    }
  }

  none
}
