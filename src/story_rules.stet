// The sections of a page that tell of other rules: those that didn't cause the change, and those
// that it triggered.
import ./analysis { Analysis }
import ./home { Rule, Trigger }
import ./misses { Miss }
import ./story_line { Line, condition_line }
import ./triggers { Triggering }
import ./wording

// One line says what came of the rule, and right under it is a line for each of its conditions. A
// hold that outlasts the log has only the line that says so.
spec fn is_accounted_for(
  study: Analysis,
  lines: [Line],
  rule: Rule,
  event: Triggering,
  verdict: Str,
) -> Bool {
  if triggers.is_still_waiting(study.log, event) {
    return any line in lines { line.text == wording.headline(rule, wording.still_waiting) }
  }

  any at in 0..lines.size - rule.conditions.size {
    lines[at].text == wording.headline(rule, verdict)
      and every position, condition in rule.conditions {
        lines[at + 1 + position].text == condition_line(study, condition, event, "  ").text
      }
  }
}

// If the miss is of a rule that was stopped, or may have been, that's shown in full.
pub spec fn shows_miss(study: Analysis, lines: [Line], miss: Miss) -> Bool {
  (:stopped(event) | :may_have_fired(event)) = miss.why else return true
  rule = study.home.rules.get(Int(miss.effect.rule)) else return false
  is_accounted_for(study, lines, rule, event, wording.verdict(study, rule, event))
}

// If the change at `index` set off this trigger of the rule, that's shown in full.
pub spec fn shows_triggered(
  study: Analysis,
  lines: [Line],
  index: Size,
  rule: Rule,
  trigger: Trigger,
) -> Bool {
  :watch(watch) = trigger else return true
  every event: Triggering {
    if event.source == index and triggers.is_set_off(study.home, study.log, watch, event) {
      is_accounted_for(study, lines, rule, event, wording.verdict(study, rule, event))
    }
  }
}

pub fn tell_of_misses(study: Analysis, index: Size) -> List<Line> {
  claim every miss in misses.misses_of(study.home, study.log, index) {
    shows_miss(study, result, miss)
  }

  var lines = List<Line>()
  found = misses.misses_of(study.home, study.log, index)
  for position, miss in found {
    invariant every shown in found[..position] { shows_miss(study, lines, shown) }

    rule = study.home.rules[miss.effect.rule]
    excuse = wording.excuse(study, index, miss)
    match miss.why {
      :stopped(event) | :may_have_fired(event) | :sets_other(event) | :mistimed(event) =>
        add_attempt(edit lines, study, rule, miss.effect.trigger, event, excuse, event.source)
      :untriggered => {
        lines.push(Line { text: wording.headline(rule, excuse), tone: :rule })
        for trigger in rule.triggers {
          lines.push(Line { text: "when {wording.trigger(study.home, trigger)}", branches: "  " })
        }
      }
    }
  }

  lines
}

pub fn tell_of_triggered(study: Analysis, index: Size) -> List<Line> {
  claim every rule in study.home.rules {
    every trigger in rule.triggers { shows_triggered(study, result, index, rule, trigger) }
  }

  var lines = List<Line>()
  for position, rule in study.home.rules {
    invariant every shown in study.home.rules[..position] {
      every trigger in shown.triggers { shows_triggered(study, lines, index, shown, trigger) }
    }

    for trigger in rule.triggers {
      :watch(watch) = trigger else continue
      event = triggers.set_off_by(study.home, study.log, watch, index) else continue
      verdict = wording.verdict(study, rule, event)
      add_attempt(edit lines, study, rule, trigger, event, verdict, none)
    }
  }

  lines
}

// Adds a rule that was triggered, with how each of its conditions came out. If its hold outlasts
// the log, there's no verdict yet.
fn add_attempt(
  edit lines: List<Line>,
  study: Analysis,
  rule: Rule,
  trigger: Trigger,
  event: Triggering,
  verdict: Str,
  opens: Size?,
) {
  claim (old lines).is_prefix_of(lines)
  claim is_accounted_for(study, lines, rule, event, verdict)

  if triggers.is_still_waiting(study.log, event) {
    lines.push(Line { text: wording.headline(rule, wording.still_waiting), tone: :rule, opens })
    return
  }

  lines.push(Line { text: wording.headline(rule, verdict), tone: :rule, opens })
  lines.append(rule.conditions.map(condition => condition_line(study, condition, event, "  ")))
  time = wording.weekday_and_time(study.home, event.at)
  text = "when {wording.trigger(study.home, trigger)} ({time})"
  lines.push(Line { text, branches: "  ", opens })
}
