// The screen for a change that has been opened.
import extra/term_ui as ui
import extra/tui { Style }
import ./app { App, Opened }
import ./story_line { Line, Tone }
import ./styles { bold, dim, warning }
import ./wording

table style_of(tone: Tone) -> Style {
  :heading     => Style { bold: true, underline: true }
  :change      => bold
  :rule        => Style { color: :cyan }
  :plain       => Style {}
  :held        => Style { color: :green }
  :failed      => Style { color: :red, bold: true }
  :unexplained => warning
}

pub fn show(edit app: App, opened: Opened) {
  lines = opened.lines.value
  ui.component("{opened.change}", () => ui.panel(title(app, opened), height: :fill, () => {
    selected = ui.list("story", lines.size, opened.selected, row => line_item(lines[row]))
    app.trail[app.trail.size - 1].selected = selected
  }))

  if lines[opened.selected].opens is some(change)
      and change != opened.change
      and ui.is_pressed(:enter, help: "open") {
    app.open(change)
  }

  if ui.is_pressed(:right, help: "next incident") { app.open_listed(1) }
  if ui.is_pressed(:left, help: "previous") { app.open_listed(-1) }
  if ui.is_pressed(:escape, help: "back") { app.go_back() }
}

fn title(app: App, opened: Opened) -> Text {
  study = app.study.value
  change = study.log.changes[opened.change]
  place = if app.listing is some(listing) and app.trail.size == 1 {
    "{listing.selected + 1} of {listing.row_count()} · "
  } else {
    ""
  }

  "{place}{wording.date_and_time(study.home, change.at)} · line {change.line} of the log"
}

fn line_item(line: Line) {
  ui.row(() => {
    ui.label("{line.time}{line.branches}", style: dim)
    ui.text(line.text, style: style_of(line.tone), width: :fill)
  })
}
