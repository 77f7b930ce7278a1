// The causes that need no rule: a light that loses power, and comes back.
import ./home { Home }
import ./timeline { Timeline }

pub table Dropout | label: Str {
  dropped_out     | "dropped out"
  came_back_lit   | "came back lit"
  came_back       | "came back"
}

// The change at `index` is a light's, and is to or from `unavailable` in this way.
pub spec fn fits(known: Home, log: Timeline, index: Size, dropout: Dropout) -> Bool {
  change = log.changes.get(index) else return false
  device = known.devices.get(Int(change.device)) else return false
  is_back = not change.value.is_unavailable()
    and log.state(change.device, index) is some(before)
    and before.is_unavailable()
  was_off = log.last_change(change.device, index) is some(dropped)
    and log.state(change.device, dropped) is some(earlier)
    and earlier.is_off()
  device.kind is :light and match dropout {
    :dropped_out => change.value.is_unavailable()
    :came_back_lit => is_back and was_off and change.value.is_lit()
    :came_back => is_back and not (was_off and change.value.is_lit())
  }
}

// Returns the part that the change at `index` has in a dropout, if it has one.
pub fn dropout_of(known: Home, log: Timeline, index: Size) -> Dropout? {
  claim every dropout: Dropout { (result == dropout) == fits(known, log, index, dropout) }

  // A light that's never unavailable has no dropouts.
  spec light = log.changes[index].device
  claim if result is not none {
    (log.starts.get(light) is some(start) and start.is_unavailable())
      or any other in log.changes { other.device == light and other.value.is_unavailable() }
  }

  change = log.changes[index]
  if known.devices[change.device].kind is not :light { return none }
  if change.value.is_unavailable() { return :dropped_out }
  before = try log.state(change.device, index)
  if not before.is_unavailable() { return none }

  // If it was unavailable from the start, nothing is known of what it was before.
  dropped = log.last_change(change.device, index) else return :came_back
  was_off = log.state(change.device, dropped) is some(earlier) and earlier.is_off()
  if was_off and change.value.is_lit() { :came_back_lit } else { :came_back }
}

// Returns the change at which a light that has come back dropped out, if that's in the log.
pub fn start_of(log: Timeline, index: Size, dropout: Dropout) -> Size? {
  if dropout is :dropped_out { return none }
  log.last_change(log.changes[index].device, index)
}
