// The filter at the top of the screen, with its chart of the day and its keys.
import extra/term_ui as ui
import extra/tui { Run, Style }
import ./app { App }
import ./filter { Filter, Hours }
import ./styles { dim }

const bars: [Str; 9] = [" ", "▁", "▂", "▃", "▄", "▅", "▆", "▇", "█"]
const chosen = Style { color: :cyan, bold: true }

pub fn show(edit app: App) {
  ui.column(padding: (1, 0), () => {
    ui.styled_text(
      runs: [
        Run { text: "Room " },
        Run { text: app.filter.room else "all", style: chosen },
        Run { text: " r/R   Hours " },
        Run { text: app.filter.hours.label(), style: chosen },
        Run { text: " h/H +/- n   Sensors " },
        Run { text: if app.filter.shows_inputs { "shown" } else { "hidden" }, style: chosen },
        Run { text: " s" },
      ],
      wraps: false,
    )
    ui.canvas(height: :fixed(2), (edit frame) => draw_day(edit frame, app))
  })

  if requested_filter(app) is some(wanted) { app.narrow(wanted) }
}

// An hour with any change at all gets a bar.
fn draw_day(edit frame: tui.Frame, app: App) {
  busiest = app.count_by_hour.max() else 0
  for hour, count in app.count_by_hour {
    style = if app.filter.hours.has(hour) { chosen } else { dim }
    height = if count == 0 { 0 } else { (count * 8).ceil_div(busiest) }
    frame.put(hour * 3, 0, bars[height].repeat(2), style)
    frame.put(hour * 3, 1, hour.zero_pad(2), style)
  }
}

fn requested_filter(app: App) -> Filter? {
  var wanted = app.filter
  if ui.is_pressed(:char('r')) { wanted.room = wanted.next_room(app.study.value, 1) }
  if ui.is_pressed(:char('R')) { wanted.room = wanted.next_room(app.study.value, -1) }
  if ui.is_pressed(:char('h')) { wanted.hours = wanted.hours.moved(1) }
  if ui.is_pressed(:char('H')) { wanted.hours = wanted.hours.moved(-1) }
  if ui.is_pressed(:char('+')) { wanted.hours = wanted.hours.stretched(1) }
  if ui.is_pressed(:char('-')) { wanted.hours = wanted.hours.stretched(-1) }
  if ui.is_pressed(:char('s')) { wanted.shows_inputs = not wanted.shows_inputs }
  if ui.is_pressed(:char('n'), help: "night") { wanted.hours = filter.night }
  if ui.is_pressed(:char('a'), help: "all") { (wanted.room, wanted.hours) = (none, Hours {}) }
  if wanted == app.filter { none } else { wanted }
}
