// The rules that can set a device but didn't make one of its changes, and why not.
import ./causes { Cause }
import ./home { Effect, Home, Span }
import ./timeline { Timeline }
import ./triggers { Triggering }

pub type Why =
  // It was triggered in time, but a condition is known not to have held.
  | stopped(Triggering)
  // It was triggered in time, and no condition is known to have failed, but one isn't known to have
  // held.
  | may_have_fired(Triggering)
  // It fired in time, but sets another value.
  | sets_other(Triggering)
  // This triggering came closest, and was too early or too late.
  | mistimed(Triggering)
  | untriggered

pub data Miss { effect: Effect, why: Why }

// How close a miss came to making the change, from the closest to the furthest. A rule's closest
// miss is its reason. The rules are listed in this order too, except that those whose conditions
// are in question all come first.
table Closeness        | is_listed_first: Bool {
  // It can set the logged value, and may have fired.
  may_have_made_it     | true
  // It fired, but sets another value.
  fired                | false
  // It can set the logged value, but was stopped.
  stopped              | true
  // It sets another value, and was stopped or may have been.
  held_back_from_other | true
  mistimed             | false
  untriggered          | false
}

// How far back to look for a triggering that's worth a mention.
pub const look_back = 24h

// How far past the change to look for one, unless the tolerance is longer.
const look_ahead = 1m

// The effect's trigger went off then, in time to have made the change.
spec fn is_triggered_in_time(
  known: Home,
  log: Timeline,
  index: Size,
  effect: Effect,
  event: Triggering,
) -> Bool {
  triggers.is_triggering(known, log, effect.trigger, event)
    and causes.is_in_time(known, log, index, effect, event)
}

// The effect's trigger went off then: at most a day before it would have been needed, and at most a
// minute after the change, or the tolerance if that's longer. The day and the minute are spelled
// out on purpose. If this used `look_back` and `look_ahead`, a slip in one would change the claims
// along with the code, and they'd still be proved.
spec fn is_nearby(
  known: Home,
  log: Timeline,
  index: Size,
  effect: Effect,
  event: Triggering,
) -> Bool {
  change = log.changes.get(index) else return false
  triggers.is_triggering(known, log, effect.trigger, event)
    and change.at - effect.delay - effect.fade - 24h <= event.at
    and (event.at <= change.at + 1m or event.at <= change.at + known.tolerance)
}

// What the miss says about the rule is so.
spec fn reason_holds(known: Home, log: Timeline, index: Size, effect: Effect, why: Why) -> Bool {
  rule = known.rules.get(Int(effect.rule)) else return false
  match why {
    :stopped(event) => is_triggered_in_time(known, log, index, effect, event)
      and triggers.is_stopped(known, log, rule, event)
    :may_have_fired(event) => is_triggered_in_time(known, log, index, effect, event)
      and not triggers.fires(known, log, rule, event)
      and not triggers.is_stopped(known, log, rule, event)
    :sets_other(event) => is_triggered_in_time(known, log, index, effect, event)
      and triggers.fires(known, log, rule, event)
      and not causes.is_settable(known, log, index, effect)
    :mistimed(event) => triggers.is_triggering(known, log, effect.trigger, event)
      and every other: Triggering { not is_triggered_in_time(known, log, index, effect, other) }
    :untriggered => every event: Triggering { not is_nearby(known, log, index, effect, event) }
  }
}

// A cause that fits the change is the same rule, though maybe by another of its triggers.
spec fn is_blamed(known: Home, log: Timeline, index: Size, effect: Effect) -> Bool {
  change = log.changes.get(index) else return false
  device = known.devices.get(Int(change.device)) else return false
  any cause: Cause {
    causes.fits(known, log, index, cause) and device.effects[cause.effect].rule == effect.rule
  }
}

// The effect sets the value that was logged, or its rule was triggered in time.
spec fn is_relevant(known: Home, log: Timeline, index: Size, effect: Effect) -> Bool {
  causes.is_settable(known, log, index, effect)
    or any event: Triggering { is_triggered_in_time(known, log, index, effect, event) }
}

// It sets the logged value, was triggered in time, and no condition is known to have failed.
spec fn may_have_made(
  known: Home,
  log: Timeline,
  index: Size,
  effect: Effect,
  event: Triggering,
) -> Bool {
  rule = known.rules.get(Int(effect.rule)) else return false
  causes.is_settable(known, log, index, effect)
    and is_triggered_in_time(known, log, index, effect, event)
    and not triggers.is_stopped(known, log, rule, event)
}

// The effect's rule was triggered in time for the change, and all of its conditions held.
spec fn has_fired(known: Home, log: Timeline, index: Size, effect: Effect) -> Bool {
  rule = known.rules.get(Int(effect.rule)) else return false
  any event: Triggering {
    is_triggered_in_time(known, log, index, effect, event)
      and triggers.fires(known, log, rule, event)
  }
}

// The miss's reason doesn't clear its rule of something that the rule's `other` effect shows.
spec fn is_fair_to(known: Home, log: Timeline, index: Size, miss: Miss, other: Effect) -> Bool {
  admits_trigger = miss.why is :stopped(_) | :may_have_fired(_) | :sets_other(_)
  admits_change =
    miss.why is :may_have_fired(shown) and may_have_made(known, log, index, miss.effect, shown)

  // If the other could set the value, and had a trigger nearby, the rule isn't called untriggered.
  keeps_nearby_trigger = if miss.why is :untriggered
      and causes.is_settable(known, log, index, other) {
    reason_holds(known, log, index, other, :untriggered)
  }

  // If it was triggered in time, the reason is a triggering that was in time too.
  keeps_timely_trigger = every event: Triggering {
    if is_triggered_in_time(known, log, index, other, event) { admits_trigger }
  }

  // If it fired in time, the reason is a firing, or says that the rule may have made the change.
  keeps_firing = if has_fired(known, log, index, other) {
    miss.why is :sets_other(_) or admits_change
  }

  // If it may have made the change, the reason says that the rule may have.
  keeps_possible_cause = every event: Triggering {
    if may_have_made(known, log, index, other, event) { admits_change }
  }

  keeps_nearby_trigger and keeps_timely_trigger and keeps_firing and keeps_possible_cause
}

// Returns a miss for each rule that isn't a cause of the change at `index`, if it can set that
// value or was triggered in time to set another. `Closeness` gives their order.
pub fn misses_of(known: Home, log: Timeline, index: Size) -> List<Miss> {
  claim every miss in result { reason_holds(known, log, index, miss.effect, miss.why) }
  claim every miss in result { not is_blamed(known, log, index, miss.effect) }

  // A rule is given one reason, which holds whichever of its triggers and actions are looked at.
  claim every j in 0..result.size {
    every i in 0..j { result[i].effect.rule != result[j].effect.rule }
  }

  claim every miss in result {
    every other in causes.effects_on(known, log, index) {
      if miss.effect.rule == other.rule { is_fair_to(known, log, index, miss, other) }
    }
  }

  // A rule that fired in time, by any trigger and for any action, is never said to have been
  // stopped.
  claim every miss in result {
    every other in causes.effects_on(known, log, index) {
      if miss.effect.rule == other.rule and has_fired(known, log, index, other) {
        miss.why is not :stopped(_)
      }
    }
  }

  // No rule is passed over.
  claim every effect in causes.effects_on(known, log, index) {
    if is_relevant(known, log, index, effect) and not is_blamed(known, log, index, effect) {
      any miss in result { miss.effect.rule == effect.rule }
    }
  }

  found = misses_by_effect(known, log, index)
  kept = closest_of_each_rule(known, log, index, found)

  // The miss that's kept for a rule is its closest, so it hides nothing that the others show.
  prove every miss in kept {
    every other in found {
      if miss.effect.rule == other.effect.rule { is_fair_to(known, log, index, miss, other.effect) }
    }
  } by {
    // The better a miss ranks, the less it clears its rule of.
    closer_is_fair(known, log, index, miss, other)
  }

  kept.sorted_by(miss => not closeness(known, log, index, miss).is_listed_first)
}

// A miss that ranks no worse than another hides nothing that the other shows.
proof fn closer_is_fair(known: Home, log: Timeline, index: Size, miss: Miss, other: Miss) {
  require index < log.changes.size, Int(log.changes[index].device) < known.devices.size
  require reason_holds(known, log, index, miss.effect, miss.why)
  require reason_holds(known, log, index, other.effect, other.why)
  require is_fair_to(known, log, index, other, other.effect)

  claim if rank(known, log, index, miss) <= rank(known, log, index, other) {
    is_fair_to(known, log, index, miss, other.effect)
  }
}

// Returns each rule's closest miss, the closest first.
fn closest_of_each_rule(known: Home, log: Timeline, index: Size, found: [Miss]) -> List<Miss> {
  require index < log.changes.size, Int(log.changes[index].device) < known.devices.size
  claim every miss in result {
    any other in found { identical(miss, other) }
  }

  claim every miss in found {
    any kept in result { kept.effect.rule == miss.effect.rule }
  }

  claim every j in 0..result.size {
    every i in 0..j { result[i].effect.rule != result[j].effect.rule }
  }

  claim every miss in result {
    every other in found {
      if miss.effect.rule == other.effect.rule {
        rank(known, log, index, miss) <= rank(known, log, index, other)
      }
    }
  }

  closest_first =
    found.sorted_by(miss => (rank(known, log, index, miss), distance(log, index, miss)))
  var kept = List<Miss>()
  for miss in closest_first {
    if not kept.any(told => told.effect.rule == miss.effect.rule) { kept.push(miss) }
  }

  kept
}

// Returns a miss for each relevant effect of the rules that aren't causes.
fn misses_by_effect(known: Home, log: Timeline, index: Size) -> List<Miss> {
  claim every miss in result {
    reason_holds(known, log, index, miss.effect, miss.why)
      and is_fair_to(known, log, index, miss, miss.effect)
      and not is_blamed(known, log, index, miss.effect)
  }

  claim every effect in causes.effects_on(known, log, index) {
    if is_relevant(known, log, index, effect) and not is_blamed(known, log, index, effect) {
      any miss in result { identical(miss.effect, effect) }
    }
  }

  effects = causes.effects_on(known, log, index)
  blamed = causes.causes_of(known, log, index).map(cause => effects[cause.effect].rule)
  var found = List<Miss>()
  for position, effect in effects {
    invariant every earlier in effects[..position] {
      if is_relevant(known, log, index, earlier) and not is_blamed(known, log, index, earlier) {
        any miss in found { identical(miss.effect, earlier) }
      }
    }

    if blamed.has(effect.rule) { continue }

    // The rule isn't blamed, so none of its firings fits the change.
    prove every event: Triggering {
      not causes.fits(known, log, index, Cause { effect: position, triggering: event })
    }

    if why_not(known, log, index, effect) is some(why) { found.push(Miss { effect, why }) }
  }

  found
}

fn closeness(known: Home, log: Timeline, index: Size, miss: Miss) -> Closeness {
  match miss.why {
    :may_have_fired(_) | :stopped(_) if not causes.can_set(known, log, index, miss.effect) =>
      :held_back_from_other
    :may_have_fired(_) => :may_have_made_it
    :sets_other(_) => :fired
    :stopped(_) => :stopped
    :mistimed(_) => :mistimed
    :untriggered => :untriggered
  }
}

// The lower it is, the closer the miss.
fn rank(known: Home, log: Timeline, index: Size, miss: Miss) -> Int {
  Int(closeness(known, log, index, miss))
}

// This puts mistimed misses in order among themselves.
fn distance(log: Timeline, index: Size, miss: Miss) -> Duration {
  :mistimed(event) = miss.why else return 0s
  fading = causes.fading_time(log, index, miss.effect)
  timing_error(log.changes[index].at, miss.effect, fading, event)
}

// Returns how far the trigger was from any that would have the effect due, or still fading, at
// `at`.
fn timing_error(at: Moment, effect: Effect, fading: Span, event: Triggering) -> Duration {
  since_due = at - event.at - effect.delay
  max(since_due - fading, -since_due)
}

// Says why an effect that isn't a cause of the change isn't, or returns none if it's beside the
// point.
fn why_not(known: Home, log: Timeline, index: Size, effect: Effect) -> Why? {
  require index < log.changes.size, Int(effect.rule) < known.rules.size
  proved require if causes.is_settable(known, log, index, effect) {
    not has_fired(known, log, index, effect)
  }

  claim if result is some(why) { reason_holds(known, log, index, effect, why) }
  claim if result is some(why) { is_fair_to(known, log, index, Miss { effect, why }, effect) }
  claim (result is not none) == is_relevant(known, log, index, effect)

  change = log.changes[index]
  rule = known.rules[effect.rule]
  in_time = causes.triggerings_in_time(known, log, index, effect)
  if in_time.last_where(event => triggers.fires(known, log, rule, event)) is some(event) {
    return :sets_other(event)
  }

  if in_time.last_where(event => not triggers.is_stopped(known, log, rule, event)) is some(event) {
    return :may_have_fired(event)
  }

  if in_time.last() is some(event) { return :stopped(event) }
  if not causes.can_set(known, log, index, effect) { return none }
  from = change.at - effect.delay - effect.fade - look_back
  to = change.at + max(look_ahead, known.tolerance)
  nearby = triggers.between(known, log, effect.trigger, from, to)
  fading = causes.fading_time(log, index, effect)
  nearest =
    nearby.min_by(event => timing_error(change.at, effect, fading, event)) else return :untriggered
  :mistimed(nearest)
}
