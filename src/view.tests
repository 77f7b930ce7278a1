// A Session runs the view with no terminal, on the demo's home.
import ./log_file
import ./rules_file

const demo_rules: Str = embed "../demo/home.rules"
const demo_log: Str = embed "../demo/events.log"

fn demo() -> App {
  known = rules_file.parse(demo_rules)
  log = log_file.parse(known, demo_log)
  App.new(Analysis.new(known, log))
}

fn render(edit session: ui.Session, edit app: App) -> tui.Frame {
  session.render((edit provider) => with ui.View = edit provider { show(edit app) })
}

// Returns the text on the screen after these keys are typed.
fn screen_after(keys: Str) -> Text {
  var app = demo(), session = ui.Session.new((160, 70))
  session.send_keys(keys, uses_alt: false)
  render(edit session, edit app).text()
}

test "the first screen has each chain, and the unexplained" {
  screen = screen_after("")
  expect screen.contains("5× hall_light → 20")
  expect screen.contains("cat_flap is open → rule back_door → kitchen_light is on → rule follow_")
  expect screen.contains("2× Unexplained")
}
