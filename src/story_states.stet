// The section of a page that lays out the state of every device just before the change.
import unicode
import ./analysis { Analysis }
import ./home { DeviceId }
import ./story_line { Line }
import ./wording

// Each line opens its device's last change.
pub fn lay_out(study: Analysis, index: Size) -> List<Line> {
  log = study.log
  var rows = List<List<Text>>(), sources = List<Size?>()
  for id: DeviceId, device in study.home.devices {
    last = log.last_change(id, index)
    state = log.state(id, index)?.label() else "not yet reported"
    age = last.map(earlier => wording.rough_span(log.changes[index].at - log.changes[earlier].at))
    rows.push([device.room, device.name, state, age.map(length => "{length} before") else ""])
    sources.push(last)
  }

  var lines = List<Line>()
  for row, text in unicode.format_table(rows, []).lines() {
    lines.push(Line { text: text.trim_end(), opens: sources[row] })
  }

  lines
}
