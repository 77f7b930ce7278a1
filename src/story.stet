// The page for one change, as lines of text.
import ./analysis { Analysis }
import ./causes { Cause }
import ./clock
import ./home { Condition }
import ./triggers { Triggering }
import ./wording

pub type Tone = heading | change | rule | plain | held | failed | unexplained

// `branches` draws the tree to the left of the text, and `opens` is the change that the line
// leads to.
pub data Line {
  text: Text,
  tone: Tone = :plain,
  time: Text = "",
  branches: Text = "",
  opens: Size? = none,
}

// How many rules back a chain is drawn, so that it fits the screen. Opening the last change that's
// drawn carries on from there.
const drawn_rules = 6

type Story {
  study: read Analysis,
  lines: List<Line> = [],
  // The changes whose causes have been drawn. Chains can join, and would double at each join if
  // they were drawn again.
  explained: Set<Size> = Set(),
}

pub fn tell(study: Analysis, index: Size) -> List<Line> {
  var story = Story { study }
  story.lines.push(Line { text: "What could have caused it", tone: :heading })
  story.add_change(index, "", "", drawn_rules)
  story.lines
}

// `lead` goes before the change's own line, and `indent` before those under it.
fn Story.add_change(edit self, index: Size, lead: Str, indent: Str, rules_left: Int) {
  change = @study.log.changes[index]
  device = @study.home.devices[change.device]
  text = "{wording.change(@study, index)} ({device.kind.name}, {device.room})"
  @lines.push(Line { text, tone: :change, time: @time(change.at), branches: lead, opens: index })
  if device.kind.is_input { return }

  found = causes.causes_of(@study.home, @study.log, index)
  branches = "{indent}└ "
  if found.is_empty() {
    @lines.push(Line { text: "unexplained: no rule fits", tone: :unexplained, branches })
  } else if @explained.has(index) {
    @lines.push(Line { text: "its causes are shown above", branches, opens: index })
  } else if rules_left == 0 {
    @lines.push(Line { text: "the chain goes on: open this line", branches, opens: index })
  } else {
    @explained.add(index)
    for position, cause in found {
      is_last = position == found.size - 1
      @add_route(
        index,
        cause,
        if position == 0 { "" } else { "or " },
        if is_last { branches } else { "{indent}├ " },
      )
      @add_trigger(index, cause, if is_last { "{indent}  " } else { "{indent}│ " }, rules_left - 1)
    }
  }
}

fn Story.add_route(edit self, index: Size, cause: Cause, prefix: Str, branches: Str) {
  effect = causes.effects_on(@study.home, @study.log, index)[cause.effect]
  text = "{prefix}{wording.route(@study.home, effect)} → set {effect.value.label()}"
  @lines.push(Line { text, tone: :rule, branches })
}

fn Story.add_trigger(edit self, index: Size, cause: Cause, indent: Str, rules_left: Int) {
  effect = causes.effects_on(@study.home, @study.log, index)[cause.effect]
  rule = @study.home.rules[effect.rule]
  event = cause.triggering
  for condition in rule.conditions { @add_condition(condition, event, "{indent}│ ") }
  text = "when {wording.trigger(@study.home, rule.trigger)}"
  time = @time(event.at)
  if event.source is some(source) {
    @lines.push(Line { text, time, branches: "{indent}│ ", opens: source })
    @add_change(source, "{indent}└ ", "{indent}  ", rules_left)
  } else {
    @lines.push(Line { text: "{text} (daily timer)", tone: :change, time, branches: "{indent}└ " })
  }
}

// Says whether the condition held, and what it found. It opens the change that made that so.
fn Story.add_condition(edit self, condition: Condition, event: Triggering, branches: Str) {
  known = @study.home
  found = match condition {
    :state(device, _) => @study.log.state(device, event.seen)?.label() else "not yet reported"
    :window(_) => known.zone.format("%T", event.at)
    :days(_) => "{clock.weekday(known.zone, event.at).name}"
  }

  holds = triggers.holds(known, @study.log, condition, event)
  @lines.push(Line {
    text: "{if holds { "✓" } else { "✗" }} if {wording.condition(known, condition)} (was {found})",
    tone: if holds { :held } else { :failed },
    branches,
    opens: if condition is :state(device, _) {
      @study.log.last_change(device, event.seen)
    } else {
      none
    },
  })
}

fn Story.time(self, at: Moment) -> Text {
  "{@study.home.zone.format("%a %T", at)}.{@study.home.zone.to_local(at).time.ms.zero_pad(3)}"
}
