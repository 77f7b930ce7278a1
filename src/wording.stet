// Puts rules, chains and verdicts into words.
import ./analysis { Analysis, ChainId, Link }
import ./causes
import ./clock
import ./dropouts { Dropout }
import ./home { Condition, DeviceId, Effect, Home, Rule, Step, Trigger }
import ./misses { Miss }
import ./triggers { Triggering }

// How many rules back a one-line summary of a chain goes.
const summary_rules = 4

const was_stopped = "was stopped by a condition"
const may_have_fired = "may have fired, but the log doesn't say if its conditions held"
pub const still_waiting = "is still waiting when the log ends"

// Leaves out the units that are 0, as in 2m and 1h30s.
pub fn span(length: Duration) -> Text {
  var text = "", rest = length
  for (unit, letter) in [(24h, "d"), (1h, "h"), (1m, "m")] {
    if rest >= unit { text.add("{rest / unit}{letter}") }
    rest = rest % unit
  }

  if rest > 0s or text.is_empty() { text.add("{rest}") }
  text
}

// Drops the fraction of a second from a minute or more.
pub fn rough_span(length: Duration) -> Text {
  span(if length >= 1m { length - length % 1s } else { length })
}

pub fn date_and_time(known: Home, at: Moment) -> Text { known.zone.format("%a %F %T", at) }

pub fn weekday_and_time(known: Home, at: Moment) -> Text {
  "{known.zone.format("%a %T", at)}.{known.zone.to_local(at).time.ms.zero_pad(3)}"
}

pub fn device_name(study: Analysis, index: Size) -> Str {
  study.home.devices[study.log.changes[index].device].name
}

pub fn change(study: Analysis, index: Size) -> Text {
  "{device_name(study, index)} {values(study, [index])}"
}

// Runs from the value before the first of a device's changes to the value of the last. The value
// before a device's first report isn't known, and a button has none between presses.
pub fn values(study: Analysis, changes: [Size]) -> Text {
  last = study.log.changes[changes[changes.size - 1]]
  if study.home.devices[last.device].kind is :button { return last.value.label() }
  before = study.log.state(last.device, changes[0])?.label() else "?"
  text = "{before} → {last.value.label()}"
  if changes.size == 1 { text } else { "{text} ({changes.size.with_noun("change", "changes")})" }
}

// Names the rules that could have made a change, and then its dropout.
pub fn culprits(study: Analysis, id: ChainId) -> Text {
  chain = study.chains[id]
  device = study.home.devices[chain.device]
  if device.kind.is_input { return "({device.kind.name})" }
  if chain.cause_count() == 0 { return "unexplained" }
  var names = chain.links.map(link => study.home.rules[device.effects[link.effect].rule].name)
  if chain.dropout is some(dropout) { names.push(dropout.label) }
  Set.of(names).keys().join(" or ")
}

pub fn trigger(known: Home, when: Trigger) -> Text {
  match when {
    :timer(alarm) => "time is {clock.time_label(alarm)}"
    :watch(watch) => {
      test = watch.test?.label() else "changes"
      hold = if watch.hold > 0s { " for {span(watch.hold)}" } else { "" }
      "{known.devices[watch.device].name} {test}{hold}"
    }
  }
}

pub fn condition(known: Home, needed: Condition) -> Text {
  match needed {
    :state(device, test) => "{known.devices[device].name} {test.label()}"
    :window(window) => "time is {window.label()}"
    :days(days) => "day is {days.map(day => day.name).join(" ")}"
  }
}

fn step(next: Step) -> Text {
  match next {
    :scene(name) => "scene {name}"
    :wait(length) => "wait {span(length)}"
  }
}

// The rule, and then the scenes and waits on the way to its effect.
fn route(known: Home, effect: Effect) -> Text {
  var text = "rule {known.rules[effect.rule].name}"
  for next in effect.route { text.add(" → {step(next)}") }
  text
}

// The route of an effect that's a cause of the change at `index`, and what it sets.
pub fn action(study: Analysis, index: Size, effect: Effect) -> Text {
  fade = if effect.fade > 0s { " over {span(effect.fade)}" } else { "" }
  has_arrived = causes.reaches_own_value(study.home, study.log, index, effect)
  progress = if has_arrived { "" } else { " (on the way)" }
  "{route(study.home, effect)} → set {effect.value.label()}{fade}{progress}"
}

// A trigger in a chain. A timer ends the chain, so it says what it is, as a device's change would.
pub fn chain_trigger(known: Home, when: Trigger) -> Text {
  text = "when {trigger(known, when)}"
  if when is :timer(_) { "{text} (daily timer)" } else { text }
}

// The part that the change at `index` has in a dropout, with its length if that's in the log.
pub fn dropout_with_length(study: Analysis, index: Size, dropout: Dropout) -> Text {
  start = dropouts.start_of(study.log, index, dropout) else return dropout.label
  length = study.log.changes[index].at - study.log.changes[start].at
  "{dropout.label} after {rough_span(length)}"
}

pub fn headline(rule: Rule, outcome: Str) -> Text { "rule {rule.name} {outcome}" }

// What came of a rule that was triggered.
pub fn verdict(study: Analysis, rule: Rule, event: Triggering) -> Text {
  claim (result == "fired") == triggers.fires(study.home, study.log, rule, event)
  claim (result == "was stopped by a condition")
    == any needed in rule.conditions { triggers.is_broken(study.home, study.log, needed, event) }

  if triggers.is_stopped(study.home, study.log, rule, event) { return was_stopped }
  if triggers.fires(study.home, study.log, rule, event) { "fired" } else { may_have_fired }
}

// Why a rule didn't make the change at `index`.
pub fn excuse(study: Analysis, index: Size, miss: Miss) -> Text {
  match miss.why {
    :stopped(_) => was_stopped
    :may_have_fired(_) => may_have_fired
    :sets_other(_) => "fired, but sets it to {miss.effect.value.label()}"
    :mistimed(event) => mistiming(study.home, miss.effect, study.log.changes[index].at - event.at)
    :untriggered => {
      hours = misses.look_back / 1h
      "wasn't triggered in time, or in the {hours} hours before, as far as the log shows"
    }
  }
}

// `gap` is the time from the trigger to the change.
fn mistiming(known: Home, effect: Effect, gap: Duration) -> Text {
  if gap < 0s { return "was triggered {rough_span(-gap)} after the change" }

  // This would have been in time, so the trigger must come after the change in the log.
  if gap == 0s and effect.delay <= known.tolerance { return "was triggered just after the change" }
  waits = if effect.delay > 0s { ", and waits {span(effect.delay)}" } else { "" }
  "was triggered {rough_span(gap)} before the change{waits}"
}

// The device at the end of a chain, and what the chain sets it to.
pub fn chain_title(study: Analysis, id: ChainId) -> Text {
  chain = study.chains[id]
  device = study.home.devices[chain.device]
  if chain.links.is_empty() { return device.name }
  values = Set.of(chain.links.map(link => device.effects[link.effect].value.label()))
  "{device.name} → {values.keys().join(" or ")}"
}

// Returns a line for each way that the chain reaches its device, reading from cause to effect.
pub fn summaries(study: Analysis, id: ChainId) -> List<Text> {
  spec shape = study.chains[id]
  claim result.size == shape.cause_count()
  claim every position, link in shape.links {
    result[position] == summary(study, shape.device, link, summary_rules)
  }

  claim if shape.dropout is some(dropout) {
    result[shape.links.size] == dropout_summary(study.home, shape.device, dropout)
  }

  chain = study.chains[id]
  var lines = chain.links.map(link => summary(study, chain.device, link, summary_rules))
  if chain.dropout is some(dropout) {
    lines.push(dropout_summary(study.home, chain.device, dropout))
  }

  lines
}

fn dropout_summary(known: Home, device: DeviceId, dropout: Dropout) -> Text {
  "{known.devices[device].name} {dropout.label}"
}

fn summary(study: Analysis, device: DeviceId, link: Link, rules_left: Int) -> Text {
  known = study.home
  effect = known.devices[device].effects[link.effect]
  own = "{trigger(known, effect.trigger)} → {route(known, effect)}"
  id = link.source else return own
  source = study.chains[id]
  count = source.cause_count()
  if count > 1 { return "{count} causes ({culprits(study, id)}) → {own}" }
  if source.dropout is some(dropout) {
    return "{dropout_summary(known, source.device, dropout)} → {own}"
  }

  match source.links {
    [] => if known.devices[source.device].kind.is_input { own } else { "unexplained → {own}" }
    [only] if rules_left > 1 => "{summary(study, source.device, only, rules_left - 1)} → {own}"
    else => "… → {own}"
  }
}
