// The page for one change, as lines of text: its chain of causes, the rules that didn't make it,
// the rules that it triggered and the state of the home.
import unicode
import ./analysis { Analysis }
import ./causes { Cause }
import ./home { DeviceId, Rule, Trigger }
import ./misses { Miss }
import ./story_chain
import ./story_line { Line, condition_line }
import ./triggers { Triggering }
import ./wording

type Story { study: read Analysis, lines: List<Line> = [] }

// One line says what came of the rule, and right under it is a line for each of its conditions. A
// hold that outlasts the log has only the line that says so.
spec fn is_accounted_for(
  study: Analysis,
  lines: [Line],
  rule: Rule,
  event: Triggering,
  verdict: Str,
) -> Bool {
  if triggers.is_still_waiting(study.log, event) {
    return any line in lines { line.text == wording.headline(rule, wording.still_waiting) }
  }

  any at in 0..lines.size - rule.conditions.size {
    lines[at].text == wording.headline(rule, verdict)
      and every position, condition in rule.conditions {
        lines[at + 1 + position].text == condition_line(study, condition, event, "  ").text
      }
  }
}

// If the miss is of a rule that was stopped, or may have been, that's shown in full.
spec fn shows_miss(study: Analysis, lines: [Line], miss: Miss) -> Bool {
  (:stopped(event) | :may_have_fired(event)) = miss.why else return true
  rule = study.home.rules.get(Int(miss.effect.rule)) else return false
  is_accounted_for(study, lines, rule, event, wording.verdict(study, rule, event))
}

// If the change at `index` set off this trigger of the rule, that's shown in full.
spec fn shows_triggered(
  study: Analysis,
  lines: [Line],
  index: Size,
  rule: Rule,
  trigger: Trigger,
) -> Bool {
  :watch(watch) = trigger else return true
  every event: Triggering {
    if event.source == index and triggers.is_set_off(study.home, study.log, watch, event) {
      is_accounted_for(study, lines, rule, event, wording.verdict(study, rule, event))
    }
  }
}

pub fn tell(study: Analysis, index: Size) -> List<Line> {
  // Every cause that fits is on the page.
  claim every cause: Cause {
    if not study.is_input(index) and causes.fits(study.home, study.log, index, cause) {
      story_chain.is_drawn(study, result, index, cause)
    }
  }

  claim story_chain.shows_dropout(study, result, index)

  // So is every rule that was stopped, and every rule that it triggered, with all their conditions.
  claim every miss in misses.misses_of(study.home, study.log, index) {
    shows_miss(study, result, miss)
  }

  claim every rule in study.home.rules {
    every trigger in rule.triggers { shows_triggered(study, result, index, rule, trigger) }
  }

  var story = Story { study }
  story.add_heading("What could have caused it")
  story.lines.append(story_chain.draw(study, index))
  story.add_misses(index)
  story.add_triggered(index)
  story.add_states(index)
  story.lines
}

fn Story.add_heading(edit self, text: Str) {
  if not @lines.is_empty() { @lines.push(Line { text: "" }) }
  @lines.push(Line { text, tone: :heading })
}

fn Story.add_misses(edit self, index: Size) {
  claim identical(@study, old @study) and (old @lines).is_prefix_of(@lines)
  claim every miss in misses.misses_of(@study.home, @study.log, index) {
    shows_miss(@study, @lines, miss)
  }

  found = misses.misses_of(@study.home, @study.log, index)
  if not found.is_empty() { @add_heading("Rules that didn't cause it") }
  for position, miss in found {
    invariant every shown in found[..position] { shows_miss(@study, @lines, shown) }

    rule = @study.home.rules[miss.effect.rule]
    verdict = wording.excuse(@study, index, miss)
    match miss.why {
      :stopped(event) | :may_have_fired(event) | :sets_other(event) | :mistimed(event) =>
        @add_attempt(rule, miss.effect.trigger, event, verdict, event.source)
      :untriggered => {
        @lines.push(Line { text: wording.headline(rule, verdict), tone: :rule })
        for trigger in rule.triggers {
          text = "when {wording.trigger(@study.home, trigger)}"
          @lines.push(Line { text, branches: "  " })
        }
      }
    }
  }
}

fn Story.add_triggered(edit self, index: Size) {
  claim identical(@study, old @study) and (old @lines).is_prefix_of(@lines)
  claim every rule in @study.home.rules {
    every trigger in rule.triggers { shows_triggered(@study, @lines, index, rule, trigger) }
  }

  (known, log) = (@study.home, @study.log)
  var has_heading = false
  for position, rule in known.rules {
    invariant every shown in known.rules[..position] {
      every trigger in shown.triggers { shows_triggered(@study, @lines, index, shown, trigger) }
    }

    for trigger in rule.triggers {
      :watch(watch) = trigger else continue
      event = triggers.set_off_by(known, log, watch, index) else continue
      if not has_heading { @add_heading("Rules that it triggered") }
      has_heading = true
      @add_attempt(rule, trigger, event, wording.verdict(@study, rule, event), none)
    }
  }
}

// A rule that was triggered, with how each of its conditions came out. If its hold outlasts the
// log, there's no verdict yet.
fn Story.add_attempt(
  edit self,
  rule: Rule,
  trigger: Trigger,
  event: Triggering,
  verdict: Str,
  opens: Size?,
) {
  claim identical(@study, old @study) and (old @lines).is_prefix_of(@lines)
  claim is_accounted_for(@study, @lines, rule, event, verdict)

  if triggers.is_still_waiting(@study.log, event) {
    @lines.push(Line { text: wording.headline(rule, wording.still_waiting), tone: :rule, opens })
    return
  }

  @lines.push(Line { text: wording.headline(rule, verdict), tone: :rule, opens })
  for condition in rule.conditions { @lines.push(condition_line(@study, condition, event, "  ")) }
  text = "when {wording.trigger(@study.home, trigger)} ({wording.weekday_and_time(@study.home, event.at)})"
  @lines.push(Line { text, branches: "  ", opens })
}

fn Story.add_states(edit self, index: Size) {
  (known, log) = (@study.home, @study.log)
  @add_heading("The home just before it")
  var rows = List<List<Text>>(), sources = List<Size?>()
  for id: DeviceId, device in known.devices {
    last = log.last_change(id, index)
    state = log.state(id, index)?.label() else "not yet reported"
    age = last.map(earlier => wording.rough_span(log.changes[index].at - log.changes[earlier].at))
    rows.push([
      device.room,
      device.name,
      state,
      if age is some(length) { "{length} before" } else { "" },
    ])
    sources.push(last)
  }

  for row, text in unicode.format_table(rows, []).lines() {
    @lines.push(Line { text: text.trim_end(), opens: sources[row] })
  }
}
