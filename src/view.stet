// What the screen shows, and what each key does.
import extra/term_ui as ui
import ./analysis { Analysis }
import ./app { App, Listing }
import ./filter_view
import ./groups { Group, Reason }
import ./list_view
import ./story_view
import ./styles { bold, dim, warning }
import ./wording

// This runs again after every key, so change the state only inside a handler.
pub fn show(edit app: App) {
  if app.trail.last() is some(opened) {
    story_view.show(edit app, opened)
  } else {
    filter_view.show(edit app)
    if app.listing is some(listing) {
      listing_page(edit app, listing)
    } else {
      groups_page(edit app)
    }
  }

  if ui.is_pressed(:char('q'), help: "quit") { ui.quit() }
  ui.key_help()
}

fn groups_page(edit app: App) {
  folded = app.groups
  changes = folded.value.sum(group => group.members.size).with_noun("change", "changes")
  ui.panel("{changes} in {folded.value.size.with_noun("group", "groups")}", height: :fill, () => {
    if folded.value.is_empty() { ui.text("No changes here.") }
    app.selected_group = ui.list("groups", folded.value.size, app.selected_group, position => {
      group_item(app.study.value, folded.value[position])
    })
  })

  if folded.value.get(app.selected_group) is some(group) and ui.is_pressed(:enter, help: "open") {
    app.list(group.reason)
  }

  if ui.is_pressed(:char('l'), help: "list by time") { app.list(none) }
}

fn group_item(study: Analysis, group: Group) {
  last = study.log.changes[group.members[group.members.size - 1]]
  ui.row(gap: 1, () => {
    ui.label("{group.incident_count}×".pad_start(5), style: bold)
    ui.column(width: :fill, () => {
      ui.row(gap: 1, () => {
        style = if group.reason is :unexplained { warning } else { bold }
        ui.label(group_title(study, group.reason), style: style, width: :fill)
        ui.label("last {wording.date_and_time(study.home, last.at)}", style: dim)
      })

      for position, line in group_causes(study, group) {
        ui.text(if position == 0 { line } else { "or {line}" })
      }
    })
  })
}

fn group_title(study: Analysis, reason: Reason) -> Text {
  match reason {
    :chain(id) => wording.chain_title(study, id)
    :unexplained => "Unexplained"
  }
}

fn group_causes(study: Analysis, group: Group) -> List<Text> {
  :chain(id) = group.reason else return ["no rule fits these changes"]
  device = study.home.devices[study.chains[id].device]
  if device.kind.is_input { return ["reported by the {device.kind.name} itself"] }
  wording.summaries(study, id)
}

fn listing_page(edit app: App, listing: Listing) {
  changes = listing.changes.value
  title = if listing.reason is some(reason) { group_title(app.study.value, reason) } else { "Log" }
  ui.panel("{title}: {changes.size.with_noun("change", "changes")}", height: :fill, () => {
    app.select_listed(list_view.show(app.study.value, listing))
  })

  if ui.is_pressed(:enter, help: "open") { app.open_listed(0) }
  if ui.is_pressed(:escape, help: "back") { app.go_back() }
}
