// The rules that could have made a change.
import ./home { Effect, Home, Span }
import ./timeline { Timeline }
import ./triggers { Triggering }

// `effect` is a position among the changed device's effects. The chain goes on from the
// triggering's source.
pub data Cause { effect: Size, triggering: Triggering }

// Returns the ways that rules have to set the device of the change at `index`.
pub fn effects_on(known: Home, log: Timeline, index: Size) -> [Effect] {
  known.devices[log.changes[index].device].effects
}

// The change is to the effect's own value, give or take the light's rounding.
pub spec fn is_own_value(known: Home, log: Timeline, index: Size, effect: Effect) -> Bool {
  change = log.changes.get(index) else return false
  device = known.devices.get(Int(change.device)) else return false
  change.value.may_be(effect.value)
    or (device.rounding is some(rounding) and change.value.is_near(effect.value, rounding))
}

// The change is on the way from the value just before it to the effect's.
pub spec fn is_step(log: Timeline, index: Size, effect: Effect) -> Bool {
  change = log.changes.get(index) else return false
  log.state(change.device, index) is some(before) and change.value.is_between(before, effect.value)
}

// The effect can lead to the value that was logged.
pub spec fn is_settable(known: Home, log: Timeline, index: Size, effect: Effect) -> Bool {
  is_own_value(known, log, index, effect) or (effect.fade > 0s and is_step(log, index, effect))
}

// The next three work out `is_own_value`, `is_step` and `is_settable`. Don't merge them with those
// specs, or one slip would change both the code and the claims that check it.
pub fn reaches_own_value(known: Home, log: Timeline, index: Size, effect: Effect) -> Bool {
  claim result == is_own_value(known, log, index, effect)

  change = log.changes[index]
  device = known.devices[change.device]
  if change.value.may_be(effect.value) { return true }
  change.value.is_near(effect.value, device.rounding else return false)
}

fn takes_step(log: Timeline, index: Size, effect: Effect) -> Bool {
  claim result == is_step(log, index, effect)

  change = log.changes[index]
  before = log.state(change.device, index) else return false
  change.value.is_between(before, effect.value)
}

pub fn can_set(known: Home, log: Timeline, index: Size, effect: Effect) -> Bool {
  claim result == is_settable(known, log, index, effect)

  reaches_own_value(known, log, index, effect)
    or (effect.fade > 0s and takes_step(log, index, effect))
}

// The change at `earlier` comes before that at `index`, is of the same device, and isn't a step.
spec fn is_interruption(log: Timeline, index: Size, effect: Effect, earlier: Size) -> Bool {
  earlier < index < log.changes.size
    and log.changes[earlier].device == log.changes[index].device
    and not is_step(log, earlier, effect)
}

// There was such a change more than the tolerance after the effect was due.
pub spec fn is_cut_short(
  known: Home,
  log: Timeline,
  index: Size,
  effect: Effect,
  event: Triggering,
) -> Bool {
  any earlier, other in log.changes {
    is_interruption(log, index, effect, earlier)
      and other.at - event.at > effect.delay + known.tolerance
  }
}

// The trigger came before the change, by the effect's delay and up to its fade, give or take the
// tolerance, and the fade hadn't ended early.
pub spec fn is_in_time(
  known: Home,
  log: Timeline,
  index: Size,
  effect: Effect,
  event: Triggering,
) -> Bool {
  change = log.changes.get(index) else return false
  event.seen <= index
    and event.at <= change.at
    and change.at - event.at >= effect.delay - known.tolerance
    and change.at - event.at <= effect.delay + known.tolerance + effect.fade
    and not is_cut_short(known, log, index, effect, event)
}

// Returns how long the effect can have been fading by the change at `index`. That's its whole fade,
// or the time since the device's last change that wasn't a step, if that's less.
pub fn fading_time(log: Timeline, index: Size, effect: Effect) -> Span {
  require index < log.changes.size
  spec now = log.changes[index].at
  claim result <= effect.fade
  claim every earlier, other in log.changes {
    if is_interruption(log, index, effect, earlier) { result <= now - other.at }
  }

  claim result == effect.fade or any earlier, other in log.changes {
    is_interruption(log, index, effect, earlier) and result == now - other.at
  }

  if effect.fade == 0s { return 0s }
  change = log.changes[index]
  history = log.history(change.device)
  for position in reverse 0..history.partition_point(earlier => earlier < index) {
    earlier = log.changes[history[position]]
    age = change.at - earlier.at
    if age >= effect.fade { break }

    // Each step of a fade goes over all those before it, so this saves looking up their states.
    was_step = if position == 0 {
      takes_step(log, history[0], effect)
    } else {
      earlier.value.is_between(log.changes[history[position - 1]].value, effect.value)
    }

    if not was_step { return age }
  }

  effect.fade
}

// The rule was triggered in time, all of its conditions held, and it can set the value that was
// logged.
pub spec fn fits(known: Home, log: Timeline, index: Size, cause: Cause) -> Bool {
  change = log.changes.get(index) else return false
  device = known.devices.get(Int(change.device)) else return false
  effect = device.effects.get(cause.effect) else return false
  rule = known.rules.get(Int(effect.rule)) else return false
  triggers.is_triggering(known, log, effect.trigger, cause.triggering)
    and is_in_time(known, log, index, effect, cause.triggering)
    and triggers.fires(known, log, rule, cause.triggering)
    and is_settable(known, log, index, effect)
}

// `found` has each cause that fits the change, and no others.
pub spec fn are_all_causes(known: Home, log: Timeline, index: Size, found: [Cause]) -> Bool {
  (every cause in found { fits(known, log, index, cause) }) and every cause: Cause {
    if fits(known, log, index, cause) { found.has(cause) }
  }
}

// With no rounding and no fade, an effect goes by just its value and its delay, whatever else the
// device has done.
pub proof fn plain_effects_are_exact(
  known: Home,
  log: Timeline,
  index: Size,
  effect: Effect,
  event: Triggering,
) {
  require index < log.changes.size, Int(log.changes[index].device) < known.devices.size
  require effect.fade == 0s, known.devices[log.changes[index].device].rounding is none

  spec change = log.changes[index]

  claim is_settable(known, log, index, effect) == change.value.may_be(effect.value)
  claim is_in_time(known, log, index, effect, event)
    == (event.seen <= index
      and event.at <= change.at
      and effect.delay - known.tolerance <= change.at - event.at <= effect.delay + known.tolerance)
}

// Returns the times that the effect's trigger went off in time to have made this change.
pub fn triggerings_in_time(
  known: Home,
  log: Timeline,
  index: Size,
  effect: Effect,
) -> List<Triggering> {
  require index < log.changes.size
  claim every event in result {
    triggers.is_triggering(known, log, effect.trigger, event)
      and is_in_time(known, log, index, effect, event)
  }

  claim every event: Triggering {
    if triggers.is_triggering(known, log, effect.trigger, event)
        and is_in_time(known, log, index, effect, event) {
      result.has(event)
    }
  }

  at = log.changes[index].at
  shortest = max(effect.delay - known.tolerance, 0s)
  longest = effect.delay + known.tolerance + fading_time(log, index, effect)
  triggers.between(known, log, effect.trigger, at - longest, at - shortest)
    .filter(event => event.seen <= index and at - event.at >= shortest)
}

// Returns every cause that fits the change at `index`.
pub fn causes_of(known: Home, log: Timeline, index: Size) -> List<Cause> {
  require index < log.changes.size
  claim every cause in result { fits(known, log, index, cause) }

  // None is left out.
  claim every cause: Cause {
    if fits(known, log, index, cause) { result.has(cause) }
  }

  // Nothing is blamed for what had already happened, and no change is its own cause.
  claim every cause in result {
    cause.triggering.at <= log.changes[index].at
      and if cause.triggering.source is some(source) {
        source < index and log.changes[source].at <= log.changes[index].at
      }
  }

  // No rule is blamed for a value that it doesn't set, unless that's within the light's rounding,
  // or is a step of a fade that hasn't ended.
  spec logged = log.changes[index]
  spec light = known.devices[logged.device]
  claim every cause in result {
    effect = light.effects[cause.effect]
    grace = effect.delay + known.tolerance
    logged.value.may_be(effect.value)
      or (light.rounding is some(rounding) and logged.value.is_near(effect.value, rounding))
      or (effect.fade > 0s
        and logged.at - cause.triggering.at <= grace + effect.fade
        and every at, other in log.changes {
          is_since = at < index and other.at - cause.triggering.at > grace
          if other.device == logged.device and (at == index or is_since) {
            is_step(log, at, effect)
          }
        })
  }

  var found = List<Cause>()
  for position, effect in effects_on(known, log, index) {
    invariant every cause: Cause {
      if cause.effect < position and fits(known, log, index, cause) { found.has(cause) }
    }

    if not can_set(known, log, index, effect) { continue }
    rule = known.rules[effect.rule]
    fired = triggerings_in_time(known, log, index, effect)
      .filter(event => triggers.fires(known, log, rule, event))
    found.append(fired.map(triggering => Cause { effect: position, triggering }))
  }

  found
}
