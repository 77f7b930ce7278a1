// What the screen shows, and what each key does.
import extra/term_ui as ui
import extra/tui { Style }
import ./analysis { Analysis }
import ./app { App }
import ./filter_view
import ./groups { Group }
import ./wording

const bold = Style { bold: true }
const dim = Style { dim: true }
const warning = Style { color: :yellow, bold: true }

// This runs again after every key, so change the state only inside a handler.
pub fn show(edit app: App) {
  filter_view.show(edit app)
  groups_page(edit app)
  if ui.is_pressed(:char('q'), help: "quit") { ui.quit() }
  ui.key_help()
}

fn groups_page(edit app: App) {
  folded = app.groups.value
  changes = folded.sum(group => group.members.size).with_noun("change", "changes")
  ui.panel("{changes} in {folded.size.with_noun("group", "groups")}", height: :fill, () => {
    if folded.is_empty() { ui.text("No changes here.") }
    app.selected_group = ui.list("groups", folded.size, app.selected_group, position => {
      group_item(app.study.value, folded[position])
    })
  })
}

fn group_item(study: Analysis, group: Group) {
  last = study.log.changes[group.members[group.members.size - 1]]
  ui.row(gap: 1, () => {
    ui.label("{group.members.size}×".pad_start(5), style: bold)
    ui.column(width: :fill, () => {
      ui.row(gap: 1, () => {
        match group.reason {
          :chain(id) => ui.label(wording.outcome(study, id), style: bold, width: :fill)
          :unexplained => ui.label("Unexplained", style: warning, width: :fill)
        }

        ui.label("last {wording.date_and_time(study.home, last.at)}", style: dim)
      })

      for position, line in group_causes(study, group) {
        ui.text(if position == 0 { line } else { "or {line}" })
      }
    })
  })
}

fn group_causes(study: Analysis, group: Group) -> List<Text> {
  :chain(id) = group.reason else return ["no rule fits these changes"]
  device = study.home.devices[study.chains[id].device]
  if device.kind.is_input { return ["reported by the {device.kind.name} itself"] }
  wording.summaries(study, id)
}
