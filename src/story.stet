// The page for one change, as lines of text: its chain of causes, the rules that didn't make it,
// the rules that it triggered and the state of the home.
import ./analysis { Analysis }
import ./causes { Cause }
import ./misses
import ./story_chain
import ./story_line { Line }
import ./story_rules
import ./story_states

pub fn tell(study: Analysis, index: Size) -> List<Line> {
  // Every cause that fits is on the page.
  claim every cause: Cause {
    if not study.is_input(index) and causes.fits(study.home, study.log, index, cause) {
      story_chain.is_drawn(study, result, index, cause)
    }
  }

  claim story_chain.shows_dropout(study, result, index)

  // So is every rule that was stopped, and every rule that it triggered, with all their conditions.
  claim every miss in misses.misses_of(study.home, study.log, index) {
    story_rules.shows_miss(study, result, miss)
  }

  claim every rule in study.home.rules {
    every trigger in rule.triggers {
      story_rules.shows_triggered(study, result, index, rule, trigger)
    }
  }

  var page = List<Line>()
  add_section(edit page, "What could have caused it", story_chain.draw(study, index))
  add_section(edit page, "Rules that didn't cause it", story_rules.tell_of_misses(study, index))
  add_section(edit page, "Rules that it triggered", story_rules.tell_of_triggered(study, index))
  add_section(edit page, "The home just before it", story_states.lay_out(study, index))
  page
}

// A section with no lines is left out.
fn add_section(edit page: List<Line>, heading: Str, take lines: List<Line>) {
  if lines.is_empty() { return }
  if not page.is_empty() { page.push(Line { text: "" }) }
  page.push(Line { text: heading, tone: :heading })
  page.append(lines)
}
