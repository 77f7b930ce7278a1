// Reads a change's page back, for the tests.
import ./helpers { analyze }
import ./story { tell }
import ./story_line { Line }

pub const no_rule = "unexplained: no rule fits"

// Returns the part of the story of the log's last change that's under this heading, without times.
fn section(heading: Str, rules: Str, events: Str) -> Text {
  study = analyze(rules, events)
  section_of(tell(study, study.log.changes.size - 1), heading)
}

pub fn section_of(lines: [Line], heading: Str) -> Text {
  start = lines.find_where(line => line.text == heading) else return "no such section"
  rest = lines[start + 1..]
  end = rest.find_where(line => line.tone is :heading) else rest.size
  rest[..end].map(line => "{line.branches}{line.text}").join("\n").trim_end()
}

pub fn chain(rules: Str, events: Str) -> Text {
  section("What could have caused it", rules, events)
}

pub fn not_causes(rules: Str, events: Str) -> Text {
  section("Rules that didn't cause it", rules, events)
}

pub fn triggered(rules: Str, events: Str) -> Text {
  section("Rules that it triggered", rules, events)
}

pub fn states(rules: Str, events: Str) -> Text { section("The home just before it", rules, events) }

// Gives the causes on the page of each change to a light, without what's behind them.
pub fn causes_by_change(rules: Str, events: Str) -> List<Text> {
  study = analyze(rules, events)
  var found = List<Text>()
  for index in 0..study.log.changes.size {
    if study.is_input(index) { continue }
    lines = tell(study, index).filter(line => line.branches is "├ " | "└ ")
    found.push(lines.map(line => line.text).join(", "))
  }

  found
}
