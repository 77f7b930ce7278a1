// Puts rules and chains into words.
import ./analysis { Analysis, ChainId, Link }
import ./clock
import ./dropouts { Dropout }
import ./home { Condition, DeviceId, Effect, Home, Step, Trigger }

// How many rules back a one-line summary of a chain goes.
const summary_rules = 4

// Leaves out the units that are 0, as in 2m and 1h30s.
pub fn span(length: Duration) -> Text {
  var text = "", rest = length
  for (unit, letter) in [(24h, "d"), (1h, "h"), (1m, "m")] {
    if rest >= unit { text.add("{rest / unit}{letter}") }
    rest = rest % unit
  }

  if rest > 0s or text.is_empty() { text.add("{rest}") }
  text
}

// Drops the fraction of a second from a minute or more.
pub fn rough_span(length: Duration) -> Text {
  span(if length >= 1m { length - length % 1s } else { length })
}

pub fn date_and_time(known: Home, at: Moment) -> Text { known.zone.format("%a %F %T", at) }

pub fn device_name(study: Analysis, index: Size) -> Str {
  study.home.devices[study.log.changes[index].device].name
}

pub fn change(study: Analysis, index: Size) -> Text {
  "{device_name(study, index)} {values(study, [index])}"
}

// Runs from the value before the first of a device's changes to the value of the last. The value
// before a device's first report isn't known, and a button has none between presses.
pub fn values(study: Analysis, changes: [Size]) -> Text {
  last = study.log.changes[changes[changes.size - 1]]
  if study.home.devices[last.device].kind is :button { return last.value.label() }
  before = study.log.state(last.device, changes[0])?.label() else "?"
  text = "{before} → {last.value.label()}"
  if changes.size == 1 { text } else { "{text} ({changes.size.with_noun("change", "changes")})" }
}

// Names the rules that could have made a change, and then its dropout.
pub fn culprits(study: Analysis, id: ChainId) -> Text {
  chain = study.chains[id]
  device = study.home.devices[chain.device]
  if device.kind.is_input { return "({device.kind.name})" }
  if chain.cause_count() == 0 { return "unexplained" }
  var names = chain.links.map(link => study.home.rules[device.effects[link.effect].rule].name)
  if chain.dropout is some(dropout) { names.push(dropout.label) }
  Set.of(names).keys().join(" or ")
}

pub fn trigger(known: Home, when: Trigger) -> Text {
  match when {
    :timer(alarm) => "time is {clock.time_label(alarm)}"
    :watch(watch) => {
      test = watch.test?.label() else "changes"
      hold = if watch.hold > 0s { " for {span(watch.hold)}" } else { "" }
      "{known.devices[watch.device].name} {test}{hold}"
    }
  }
}

pub fn condition(known: Home, needed: Condition) -> Text {
  match needed {
    :state(device, test) => "{known.devices[device].name} {test.label()}"
    :window(window) => "time is {window.label()}"
    :days(days) => "day is {days.map(day => day.name).join(" ")}"
  }
}

fn step(next: Step) -> Text {
  match next {
    :scene(name) => "scene {name}"
    :wait(length) => "wait {span(length)}"
  }
}

// The rule, and then the scenes and waits on the way to its effect.
pub fn route(known: Home, effect: Effect) -> Text {
  var text = "rule {known.rules[effect.rule].name}"
  for next in effect.route { text.add(" → {step(next)}") }
  text
}

// The device at the end of a chain, and what the chain sets it to.
pub fn outcome(study: Analysis, id: ChainId) -> Text {
  chain = study.chains[id]
  device = study.home.devices[chain.device]
  if chain.links.is_empty() { return device.name }
  values = Set.of(chain.links.map(link => device.effects[link.effect].value.label()))
  "{device.name} → {values.keys().join(" or ")}"
}

// Returns a line for each way that the chain reaches its device, reading from cause to effect.
pub fn summaries(study: Analysis, id: ChainId) -> List<Text> {
  spec shape = study.chains[id]
  claim result.size == shape.cause_count()
  claim every position, link in shape.links {
    result[position] == summary(study, shape.device, link, summary_rules)
  }

  claim if shape.dropout is some(dropout) {
    result[shape.links.size] == dropout_summary(study.home, shape.device, dropout)
  }

  chain = study.chains[id]
  var lines = chain.links.map(link => summary(study, chain.device, link, summary_rules))
  if chain.dropout is some(dropout) {
    lines.push(dropout_summary(study.home, chain.device, dropout))
  }

  lines
}

fn dropout_summary(known: Home, device: DeviceId, dropout: Dropout) -> Text {
  "{known.devices[device].name} {dropout.label}"
}

fn summary(study: Analysis, device: DeviceId, link: Link, rules_left: Int) -> Text {
  known = study.home
  effect = known.devices[device].effects[link.effect]
  own = "{trigger(known, effect.trigger)} → {route(known, effect)}"
  id = link.source else return own
  source = study.chains[id]
  count = source.cause_count()
  if count > 1 { return "{count} causes ({culprits(study, id)}) → {own}" }
  if source.dropout is some(dropout) {
    return "{dropout_summary(known, source.device, dropout)} → {own}"
  }

  match source.links {
    [] => if known.devices[source.device].kind.is_input { own } else { "unexplained → {own}" }
    [only] if rules_left > 1 => "{summary(study, source.device, only, rules_left - 1)} → {own}"
    else => "… → {own}"
  }
}
