// Tells which changes are one incident, because a fade leads from each to the next.
import ./causes { Cause }
import ./home { Home }
import ./timeline { Timeline }

// One firing of an action with a fade is a cause of the change at `index`, and of the device's
// previous change.
pub spec fn continues_fade(known: Home, log: Timeline, index: Size) -> Bool {
  change = log.changes.get(index) else return false
  device = known.devices.get(Int(change.device)) else return false
  previous = log.last_change(change.device, index) else return false
  any cause: Cause {
    causes.fits(known, log, index, cause)
      and causes.fits(known, log, previous, cause)
      and device.effects[cause.effect].fade > 0s
  }
}

// Returns the device's previous change, if the one at `index` continues a fade. `found` has the
// causes of the change at `index`.
pub fn continued_from(known: Home, log: Timeline, index: Size, found: [Cause]) -> Size? {
  for cause in found {
    effect = causes.effects_on(known, log, index)[cause.effect]
    if effect.fade == 0s { continue }
    previous = try log.last_change(log.changes[index].device, index)

    // The rule fired, and its fade hadn't ended by the later change. So it fits the previous one
    // unless that came too soon or has the wrong value, and there's no need to search again.
    event = cause.triggering
    if event.seen <= previous
        and log.changes[previous].at - event.at >= max(effect.delay - known.tolerance, 0s)
        and causes.can_set(known, log, previous, effect) {
      return previous
    }
  }

  none
}
