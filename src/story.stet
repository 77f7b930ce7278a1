// The page for one change, as lines of text: its chain of causes, the rules that didn't make it,
// the rules that it triggered and the state of the home.
import unicode
import ./analysis { Analysis }
import ./causes { Cause }
import ./clock
import ./dropouts { Dropout }
import ./home { Condition, DeviceId, Effect, Rule, Trigger }
import ./misses { Miss }
import ./triggers { Triggering }
import ./wording

pub type Tone = heading | change | rule | plain | held | failed | unexplained

// `branches` draws the tree to the left of the text, and `opens` is the change that the line
// leads to.
pub data Line {
  text: Text,
  tone: Tone = :plain,
  time: Text = "",
  branches: Text = "",
  opens: Size? = none,
}

// How many rules back a chain is drawn, so that it fits the screen. Opening the last change that's
// drawn carries on from there.
const drawn_rules = 6

const time_columns = 17

type Story {
  study: read Analysis,
  lines: List<Line> = [],
  // The changes whose causes have been drawn. Chains can join, and would double at each join if
  // they were drawn again.
  explained: Set<Size> = Set(),
}

// One line has the cause's rule, and another has its trigger and opens the change that set it off.
spec fn is_drawn(study: Analysis, lines: [Line], index: Size, cause: Cause) -> Bool {
  effect = causes.effects_on(study.home, study.log, index)[cause.effect]
  (any line in lines { line.text.ends_with(wording.action(study, index, effect)) })
    and any line in lines {
      line.text == wording.chain_trigger(study.home, effect.trigger)
        and line.opens == cause.triggering.source
    }
}

// If the change has a part in a dropout, a line names that, and opens the dropout if it's over.
spec fn shows_dropout(study: Analysis, lines: [Line], index: Size) -> Bool {
  every dropout: Dropout {
    if dropouts.fits(study.home, study.log, index, dropout) {
      any line in lines {
        line.text.ends_with(wording.dropout_with_length(study, index, dropout))
          and line.opens == dropouts.start_of(study.log, index, dropout)
      }
    }
  }
}

// One line says what came of the rule, and right under it is a line for each of its conditions. A
// hold that outlasts the log has only the line that says so.
spec fn is_accounted_for(
  study: Analysis,
  lines: [Line],
  rule: Rule,
  event: Triggering,
  verdict: Str,
) -> Bool {
  if triggers.is_still_waiting(study.log, event) {
    return any line in lines { line.text == wording.headline(rule, wording.still_waiting) }
  }

  any at in 0..lines.size - rule.conditions.size {
    lines[at].text == wording.headline(rule, verdict)
      and every position, condition in rule.conditions {
        lines[at + 1 + position].text == condition_line(study, condition, event, "  ").text
      }
  }
}

// If the miss is of a rule that was stopped, or may have been, that's shown in full.
spec fn shows_miss(study: Analysis, lines: [Line], miss: Miss) -> Bool {
  (:stopped(event) | :may_have_fired(event)) = miss.why else return true
  rule = study.home.rules.get(Int(miss.effect.rule)) else return false
  is_accounted_for(study, lines, rule, event, wording.verdict(study, rule, event))
}

// If the change at `index` set off this trigger of the rule, that's shown in full.
spec fn shows_triggered(
  study: Analysis,
  lines: [Line],
  index: Size,
  rule: Rule,
  trigger: Trigger,
) -> Bool {
  :watch(watch) = trigger else return true
  every event: Triggering {
    if event.source == index and triggers.is_set_off(study.home, study.log, watch, event) {
      is_accounted_for(study, lines, rule, event, wording.verdict(study, rule, event))
    }
  }
}

pub fn tell(study: Analysis, index: Size) -> List<Line> {
  // Every cause that fits is on the page.
  claim every cause: Cause {
    if not study.is_input(index) and causes.fits(study.home, study.log, index, cause) {
      is_drawn(study, result, index, cause)
    }
  }

  claim shows_dropout(study, result, index)

  // So is every rule that was stopped, and every rule that it triggered, with all their conditions.
  claim every miss in misses.misses_of(study.home, study.log, index) {
    shows_miss(study, result, miss)
  }

  claim every rule in study.home.rules {
    every trigger in rule.triggers { shows_triggered(study, result, index, rule, trigger) }
  }

  var story = Story { study }
  story.add_heading("What could have caused it")
  story.add_change(index, "", "", drawn_rules)

  // Only the chain has a column of times.
  for edit line in story.lines[1..] { line.time = line.time.pad_end(time_columns) }
  story.add_misses(index)
  story.add_triggered(index)
  story.add_states(index)
  story.lines
}

fn Story.add_heading(edit self, text: Str) {
  if not @lines.is_empty() { @lines.push(Line { text: "" }) }
  @lines.push(Line { text, tone: :heading })
}

// `lead` goes before the change's own line, and `indent` before those under it.
fn Story.add_change(edit self, index: Size, lead: Str, indent: Str, rules_left: Int) {
  claim identical(@study, old @study) and (old @lines).is_prefix_of(@lines)
  claim if rules_left != 0 and not (old @explained).has(index) and not @study.is_input(index) {
    every cause: Cause {
      if causes.fits(@study.home, @study.log, index, cause) {
        is_drawn(@study, @lines, index, cause)
      }
    }
  }

  claim if rules_left != 0 and not (old @explained).has(index) {
    shows_dropout(@study, @lines, index)
  }

  change = @study.log.changes[index]
  device = @study.home.devices[change.device]
  text = "{wording.change(@study, index)} ({device.kind.name}, {device.room})"
  @lines.push(Line {
    text,
    tone: :change,
    time: wording.weekday_and_time(@study.home, change.at),
    branches: lead,
    opens: index,
  })

  if device.kind.is_input { return }

  found = causes.causes_of(@study.home, @study.log, index)
  dropout = dropouts.dropout_of(@study.home, @study.log, index)
  branches = "{indent}└ "
  if found.is_empty() and dropout is some(only) {
    @add_dropout(index, only, "", branches)
  } else if found.is_empty() {
    @lines.push(Line { text: "unexplained: no rule fits", tone: :unexplained, branches })
  } else if @explained.has(index) {
    @lines.push(Line { text: "its causes are shown above", branches, opens: index })
  } else if rules_left == 0 {
    @lines.push(Line { text: "the chain goes on: open this line", branches, opens: index })
  } else {
    @explained.add(index)
    for position, cause in found {
      invariant every drawn in found[..position] { is_drawn(@study, @lines, index, drawn) }

      is_last = position == found.size - 1 and dropout is none
      effect = causes.effects_on(@study.home, @study.log, index)[cause.effect]
      @add_route(
        index,
        effect,
        if position == 0 { "" } else { "or " },
        if is_last { branches } else { "{indent}├ " },
      )
      @add_trigger(
        effect,
        cause.triggering,
        if is_last { "{indent}  " } else { "{indent}│ " },
        rules_left - 1,
      )
    }

    if dropout is some(last) { @add_dropout(index, last, "or ", branches) }
  }
}

fn Story.add_dropout(edit self, index: Size, dropout: Dropout, prefix: Str, branches: Str) {
  text = "{prefix}{wording.dropout_with_length(@study, index, dropout)}"
  @lines.push(Line {
    text,
    tone: :rule,
    branches,
    opens: dropouts.start_of(@study.log, index, dropout),
  })
}

fn Story.add_route(edit self, index: Size, effect: Effect, prefix: Str, branches: Str) {
  text = "{prefix}{wording.action(@study, index, effect)}"
  @lines.push(Line { text, tone: :rule, branches })
}

fn Story.add_trigger(edit self, effect: Effect, event: Triggering, indent: Str, rules_left: Int) {
  claim identical(@study, old @study) and (old @lines).is_prefix_of(@lines)
  claim any line in @lines {
    line.text == wording.chain_trigger(@study.home, effect.trigger) and line.opens == event.source
  }

  rule = @study.home.rules[effect.rule]
  for condition in rule.conditions {
    @lines.push(condition_line(@study, condition, event, "{indent}│ "))
  }

  text = wording.chain_trigger(@study.home, effect.trigger)
  time = wording.weekday_and_time(@study.home, event.at)
  if event.source is some(source) {
    @lines.push(Line { text, time, branches: "{indent}│ ", opens: source })
    @add_change(source, "{indent}└ ", "{indent}  ", rules_left)
  } else {
    @lines.push(Line { text, tone: :change, time, branches: "{indent}└ " })
  }
}

fn Story.add_misses(edit self, index: Size) {
  claim identical(@study, old @study) and (old @lines).is_prefix_of(@lines)
  claim every miss in misses.misses_of(@study.home, @study.log, index) {
    shows_miss(@study, @lines, miss)
  }

  found = misses.misses_of(@study.home, @study.log, index)
  if not found.is_empty() { @add_heading("Rules that didn't cause it") }
  for position, miss in found {
    invariant every shown in found[..position] { shows_miss(@study, @lines, shown) }

    rule = @study.home.rules[miss.effect.rule]
    verdict = wording.excuse(@study, index, miss)
    match miss.why {
      :stopped(event) | :may_have_fired(event) | :sets_other(event) | :mistimed(event) =>
        @add_attempt(rule, miss.effect.trigger, event, verdict, event.source)
      :untriggered => {
        @lines.push(Line { text: wording.headline(rule, verdict), tone: :rule })
        for trigger in rule.triggers {
          text = "when {wording.trigger(@study.home, trigger)}"
          @lines.push(Line { text, branches: "  " })
        }
      }
    }
  }
}

fn Story.add_triggered(edit self, index: Size) {
  claim identical(@study, old @study) and (old @lines).is_prefix_of(@lines)
  claim every rule in @study.home.rules {
    every trigger in rule.triggers { shows_triggered(@study, @lines, index, rule, trigger) }
  }

  (known, log) = (@study.home, @study.log)
  var has_heading = false
  for position, rule in known.rules {
    invariant every shown in known.rules[..position] {
      every trigger in shown.triggers { shows_triggered(@study, @lines, index, shown, trigger) }
    }

    for trigger in rule.triggers {
      :watch(watch) = trigger else continue
      event = triggers.set_off_by(known, log, watch, index) else continue
      if not has_heading { @add_heading("Rules that it triggered") }
      has_heading = true
      @add_attempt(rule, trigger, event, wording.verdict(@study, rule, event), none)
    }
  }
}

// A rule that was triggered, with how each of its conditions came out. If its hold outlasts the
// log, there's no verdict yet.
fn Story.add_attempt(
  edit self,
  rule: Rule,
  trigger: Trigger,
  event: Triggering,
  verdict: Str,
  opens: Size?,
) {
  claim identical(@study, old @study) and (old @lines).is_prefix_of(@lines)
  claim is_accounted_for(@study, @lines, rule, event, verdict)

  if triggers.is_still_waiting(@study.log, event) {
    @lines.push(Line { text: wording.headline(rule, wording.still_waiting), tone: :rule, opens })
    return
  }

  @lines.push(Line { text: wording.headline(rule, verdict), tone: :rule, opens })
  for condition in rule.conditions { @lines.push(condition_line(@study, condition, event, "  ")) }
  text = "when {wording.trigger(@study.home, trigger)} ({wording.weekday_and_time(@study.home, event.at)})"
  @lines.push(Line { text, branches: "  ", opens })
}

fn Story.add_states(edit self, index: Size) {
  (known, log) = (@study.home, @study.log)
  @add_heading("The home just before it")
  var rows = List<List<Text>>(), sources = List<Size?>()
  for id: DeviceId, device in known.devices {
    last = log.last_change(id, index)
    state = log.state(id, index)?.label() else "not yet reported"
    age = last.map(earlier => wording.rough_span(log.changes[index].at - log.changes[earlier].at))
    rows.push([
      device.room,
      device.name,
      state,
      if age is some(length) { "{length} before" } else { "" },
    ])
    sources.push(last)
  }

  for row, text in unicode.format_table(rows, []).lines() {
    @lines.push(Line { text: text.trim_end(), opens: sources[row] })
  }
}

// Says whether the condition held, and what it found. It opens the change that made that so.
fn condition_line(study: Analysis, condition: Condition, event: Triggering, branches: Str) -> Line {
  claim result.text.starts_with("✓") == triggers.holds(study.home, study.log, condition, event)
  claim result.text.starts_with("✗") == triggers.is_broken(study.home, study.log, condition, event)

  // The value is the one that the condition was judged by.
  claim if condition is :state(device, _) {
    result.opens == study.log.last_change(device, event.seen)
      and match triggers.state_at(study.home, study.log, device, event) {
        some(value) => result.text.ends_with(" (was {value.label()})")
        none => result.text.ends_with(" (was not yet reported)")
      }
  }

  known = study.home
  found = match condition {
    :state(device, _) =>
      triggers.state_at(known, study.log, device, event)?.label() else "not yet reported"
    :window(_) => known.zone.format("%T", event.at)
    :days(_) => "{clock.weekday(known.zone, event.at).name}"
  }

  (mark, tone) = if triggers.holds(known, study.log, condition, event) {
    ("✓", Tone.held)
  } else if triggers.is_known(known, study.log, condition, event) {
    ("✗", Tone.failed)
  } else {
    ("?", Tone.unexplained)
  }

  Line {
    text: "{mark} if {wording.condition(known, condition)} (was {found})",
    tone,
    branches,
    opens: if condition is :state(device, _) {
      study.log.last_change(device, event.seen)
    } else {
      none
    },
  }
}
