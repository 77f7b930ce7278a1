// Types keys into the view and reads the screen back, for the tests. A Session needs no terminal.
import extra/term_ui as ui
import extra/tui
import ./app { App }
import ./helpers { analyze, hall_devices, rivals }
import ./view

pub const down = "\x1b[B"
pub const right = "\x1b[C"
pub const left = "\x1b[D"
pub const escape = "\x1b"

// Nothing has to be cut on a screen of this size.
const roomy = (160, 70)

pub fn render(edit session: ui.Session, edit app: App) -> tui.Frame {
  session.render((edit provider) => with ui.View = edit provider { view.show(edit app) })
}

pub fn frame_after(take app: App, keys: Str, size: (Int, Int) = roomy) -> tui.Frame {
  var session = ui.Session.new(size)
  session.send_keys(keys, uses_alt: false)
  render(edit session, edit app)
}

// Returns the text on the screen after these keys are typed.
pub fn screen_of(take app: App, keys: Str, size: (Int, Int) = roomy) -> Text {
  frame_after(app, keys, size).text()
}

// Returns the screen down to the last of its panel's text, without most of the frame.
pub fn bare_screen(take app: App, keys: Str) -> Text {
  screen = screen_of(app, keys, (76, 24)).replace("─", "")
  lines = screen.cut_text("╰").0.lines()
  lines.map(line => line.trim_prefix("│").trim_suffix("│").trim_end()).join("\n").trim_end()
}

// The lines of a list's panel, inside its frame. The first has the columns' titles.
pub data ShownList { lines: List<Text> }

pub fn read_list(frame: tui.Frame) -> ShownList {
  ShownList { lines: frame.text().lines().filter_map(line => copy try line.strip_prefix("│")) }
}

pub fn list_of(take app: App, keys: Str, size: (Int, Int) = roomy) -> ShownList {
  read_list(frame_after(app, keys, size))
}

// Each row begins with its weekday, and the lines below the last are blank.
pub fn ShownList.rows(self) -> List<Text> { @lines[1..].filter(line => not line.starts_with(" ")) }

// Returns what each row has in the Change column.
pub fn ShownList.changes(self) -> List<Text> {
  (from, to) = (@lines[0].cut_text("Change").0.size, @lines[0].cut_text("Cause").0.size)
  @rows().map(row => copy row.char_list()[from..to].map(c => "{c}").join("").trim_end())
}

const demo_rules: Str = embed "../demo/home.rules"
const demo_log: Str = embed "../demo/events.log"

pub fn demo() -> App { App.new(analyze(demo_rules, demo_log, devices: "")) }

pub fn screen_after(keys: Str) -> Text { screen_of(demo(), keys) }

// It's summer, so the home's clock is an hour ahead of UTC, where two of these are on Friday.
pub fn summer_home() -> App {
  rules = """
    zone Europe/London
    rule walk
      when pir is on
      set lamp on
    rule ring
      when bell is pressed
      set lamp on
    """
  App.new(analyze(rules, """
    2027-07-03 00:10:00.250 pir on
    2027-07-03 00:10:00.500 bell pressed
    2027-07-03 00:10:01 lamp on
    2027-07-03 00:20:00 lamp off
    2027-07-03 02:00:00 spot on
    """))
}

pub fn summer_screen(keys: Str) -> Text { bare_screen(summer_home(), keys) }

// Both lights start off.
pub fn hall_with(rules: Str, events: Str) -> App {
  App.new(analyze(rules, "start lamp off\nstart spot off\n{events}", hall_devices))
}

pub fn spot_with_causes(count: Size) -> App {
  App.new(analyze(rivals(count), "01:00 bell pressed\n01:00 spot on"))
}
