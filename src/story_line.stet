// A line of a change's page, and the line for a condition, which several of its sections have.
import ./analysis { Analysis }
import ./clock
import ./home { Condition }
import ./triggers { Triggering }
import ./wording

pub type Tone = heading | change | rule | plain | held | failed | unexplained

// Only a chain's lines have a `time`, which is padded to make a column. `branches` draws the tree
// between that and the text, and `opens` is the change that the line leads to.
pub data Line {
  text: Text,
  tone: Tone = :plain,
  time: Text = "",
  branches: Text = "",
  opens: Size? = none,
}

// Says whether the condition held, and what it found. It opens the change that made that so.
pub fn condition_line(
  study: Analysis,
  condition: Condition,
  event: Triggering,
  branches: Str,
) -> Line {
  claim result.text.starts_with("✓") == triggers.holds(study.home, study.log, condition, event)
  claim result.text.starts_with("✗") == triggers.is_broken(study.home, study.log, condition, event)

  // The value is the one that the condition was judged by.
  claim if condition is :state(device, _) {
    result.opens == study.log.last_change(device, event.seen)
      and match triggers.state_at(study.home, study.log, device, event) {
        some(value) => result.text.ends_with(" (was {value.label()})")
        none => result.text.ends_with(" (was not yet reported)")
      }
  }

  known = study.home
  found = match condition {
    :state(device, _) =>
      triggers.state_at(known, study.log, device, event)?.label() else "not yet reported"
    :window(_) => known.zone.format("%T", event.at)
    :days(_) => "{clock.weekday(known.zone, event.at).name}"
  }

  (mark, tone) = if triggers.holds(known, study.log, condition, event) {
    ("✓", Tone.held)
  } else if triggers.is_known(known, study.log, condition, event) {
    ("✗", Tone.failed)
  } else {
    ("?", Tone.unexplained)
  }

  Line {
    text: "{mark} if {wording.condition(known, condition)} (was {found})",
    tone,
    branches,
    opens: if condition is :state(device, _) {
      study.log.last_change(device, event.seen)
    } else {
      none
    },
  }
}
