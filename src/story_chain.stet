// The section of a page that draws a change's chain of causes, as a tree.
import ./analysis { Analysis }
import ./causes { Cause }
import ./dropouts { Dropout }
import ./home { Effect }
import ./story_line { Line, condition_line }
import ./triggers { Triggering }
import ./wording

// How many rules back a chain is drawn, so that it fits the screen. Opening the last change that's
// drawn carries on from there.
const drawn_rules = 6

const time_columns = 17

type Tree {
  study: read Analysis,
  lines: List<Line> = [],
  // The changes whose causes have been drawn. Chains can join, and would double at each join if
  // they were drawn again.
  explained: Set<Size> = Set(),
}

// How one of a change's causes hangs from it. `branches` and then `word` go before the cause's own
// line, and `indent` before those under it.
data Fork { branches: Text, word: Text, indent: Text }

// One line has the cause's rule, and another has its trigger and opens the change that set it off.
pub spec fn is_drawn(study: Analysis, lines: [Line], index: Size, cause: Cause) -> Bool {
  effect = causes.effects_on(study.home, study.log, index)[cause.effect]
  (any line in lines { line.text.ends_with(wording.action(study, index, effect)) })
    and any line in lines {
      line.text == wording.chain_trigger(study.home, effect.trigger)
        and line.opens == cause.triggering.source
    }
}

// If the change has a part in a dropout, a line names that, and opens the dropout if it's over.
pub spec fn shows_dropout(study: Analysis, lines: [Line], index: Size) -> Bool {
  every dropout: Dropout {
    if dropouts.fits(study.home, study.log, index, dropout) {
      any line in lines {
        line.text.ends_with(wording.dropout_with_length(study, index, dropout))
          and line.opens == dropouts.start_of(study.log, index, dropout)
      }
    }
  }
}

pub fn draw(study: Analysis, index: Size) -> List<Line> {
  claim every cause: Cause {
    if not study.is_input(index) and causes.fits(study.home, study.log, index, cause) {
      is_drawn(study, result, index, cause)
    }
  }

  claim shows_dropout(study, result, index)

  var tree = Tree { study }
  tree.add_change(index, "", "", drawn_rules)
  tree.lines
}

fn Tree.add(edit self, take line: Line) {
  @lines.push(Line { ..line, time: line.time.pad_end(time_columns) })
}

// `lead` goes before the change's own line, and `indent` before those under it.
fn Tree.add_change(edit self, index: Size, lead: Str, indent: Str, rules_left: Int) {
  claim identical(@study, old @study) and (old @lines).is_prefix_of(@lines)
  claim if rules_left != 0 and not (old @explained).has(index) and not @study.is_input(index) {
    every cause: Cause {
      if causes.fits(@study.home, @study.log, index, cause) {
        is_drawn(@study, @lines, index, cause)
      }
    }
  }

  claim if rules_left != 0 and not (old @explained).has(index) {
    shows_dropout(@study, @lines, index)
  }

  change = @study.log.changes[index]
  device = @study.home.devices[change.device]
  text = "{wording.change(@study, index)} ({device.kind.name}, {device.room})"
  time = wording.weekday_and_time(@study.home, change.at)
  @add(Line { text, tone: :change, time, branches: lead, opens: index })
  if device.kind.is_input { return }

  // A chain that no rule carries further takes one more line, so it's never cut short.
  found = causes.causes_of(@study.home, @study.log, index)
  goes_on = not found.is_empty()
  branches = "{indent}└ "
  if @study.is_unexplained(index) {
    @add(Line { text: "unexplained: no rule fits", tone: :unexplained, branches })
  } else if goes_on and @explained.has(index) {
    @add(Line { text: "its causes are shown above", branches, opens: index })
  } else if goes_on and rules_left == 0 {
    @add(Line { text: "the chain goes on: open this line", branches, opens: index })
  } else {
    @explained.add(index)
    @add_causes(index, found, indent, rules_left)
  }
}

// Draws the rules in `found`, and then the change's dropout if it has one.
fn Tree.add_causes(edit self, index: Size, found: [Cause], indent: Str, rules_left: Int) {
  claim identical(@study, old @study) and (old @lines).is_prefix_of(@lines)
  claim every cause in found { is_drawn(@study, @lines, index, cause) }
  claim shows_dropout(@study, @lines, index)

  dropout = dropouts.dropout_of(@study.home, @study.log, index)
  count = found.size + if dropout is none { 0 } else { 1 }
  for position, cause in found {
    invariant every drawn in found[..position] { is_drawn(@study, @lines, index, drawn) }

    effect = causes.effects_on(@study.home, @study.log, index)[cause.effect]
    fork = fork_at(position, count, indent)
    @add_fork(fork, wording.action(@study, index, effect), none)
    @add_trigger(effect, cause.triggering, fork.indent, rules_left - 1)
  }

  if dropout is some(last) {
    text = wording.dropout_with_length(@study, index, last)
    @add_fork(fork_at(found.size, count, indent), text, dropouts.start_of(@study.log, index, last))
  }
}

// Returns the fork for the cause at this position, among `count` of them.
fn fork_at(position: Size, count: Int, indent: Str) -> Fork {
  word = if position == 0 { "" } else { "or " }
  (corner, stem) = if position == count - 1 { ("└ ", "  ") } else { ("├ ", "│ ") }
  Fork { branches: "{indent}{corner}", word, indent: "{indent}{stem}" }
}

fn Tree.add_fork(edit self, fork: Fork, cause: Str, opens: Size?) {
  @add(Line { text: "{fork.word}{cause}", tone: :rule, branches: fork.branches, opens })
}

// Draws the conditions of the effect's rule, its trigger, and the change that set that off.
fn Tree.add_trigger(edit self, effect: Effect, event: Triggering, indent: Str, rules_left: Int) {
  claim identical(@study, old @study) and (old @lines).is_prefix_of(@lines)
  claim any line in @lines {
    line.text == wording.chain_trigger(@study.home, effect.trigger) and line.opens == event.source
  }

  for condition in @study.home.rules[effect.rule].conditions {
    @add(condition_line(@study, condition, event, "{indent}│ "))
  }

  text = wording.chain_trigger(@study.home, effect.trigger)
  time = wording.weekday_and_time(@study.home, event.at)
  if event.source is some(source) {
    @add(Line { text, time, branches: "{indent}│ ", opens: source })
    @add_change(source, "{indent}└ ", "{indent}  ", rules_left)
  } else {
    @add(Line { text, tone: :change, time, branches: "{indent}└ " })
  }
}
