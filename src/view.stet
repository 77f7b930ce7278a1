// What the screen shows, and what each key does.
import extra/term_ui as ui
import extra/tui { Style }
import ./analysis { Analysis }
import ./app { App, Listing }
import ./filter_view
import ./groups { Group, Reason }
import ./story_view
import ./wording

const bold = Style { bold: true }
const dim = Style { dim: true }
const warning = Style { color: :yellow, bold: true }

// This runs again after every key, so change the state only inside a handler.
pub fn show(edit app: App) {
  if app.trail.last() is some(opened) {
    story_view.show(edit app, opened)
  } else {
    filter_view.show(edit app)
    if app.listing is some(listing) {
      listing_page(edit app, listing)
    } else {
      groups_page(edit app)
    }
  }

  if ui.is_pressed(:char('q'), help: "quit") { ui.quit() }
  ui.key_help()
}

fn groups_page(edit app: App) {
  folded = app.groups
  changes = folded.value.sum(group => group.members.size).with_noun("change", "changes")
  ui.panel("{changes} in {folded.value.size.with_noun("group", "groups")}", height: :fill, () => {
    if folded.value.is_empty() { ui.text("No changes here.") }
    app.selected_group = ui.list("groups", folded.value.size, app.selected_group, position => {
      group_item(app.study.value, folded.value[position])
    })
  })

  if folded.value.get(app.selected_group) is some(group) and ui.is_pressed(:enter, help: "open") {
    app.list(group.reason)
  }

  if ui.is_pressed(:char('l'), help: "list by time") { app.list(none) }
}

fn group_item(study: Analysis, group: Group) {
  last = study.log.changes[group.members[group.members.size - 1]]
  ui.row(gap: 1, () => {
    ui.label("{group.incident_count}×".pad_start(5), style: bold)
    ui.column(width: :fill, () => {
      ui.row(gap: 1, () => {
        style = if group.reason is :unexplained { warning } else { bold }
        ui.label(group_title(study, group.reason), style: style, width: :fill)
        ui.label("last {wording.date_and_time(study.home, last.at)}", style: dim)
      })

      for position, line in group_causes(study, group) {
        ui.text(if position == 0 { line } else { "or {line}" })
      }
    })
  })
}

fn group_title(study: Analysis, reason: Reason) -> Text {
  match reason {
    :chain(id) => wording.outcome(study, id)
    :unexplained => "Unexplained"
  }
}

fn group_causes(study: Analysis, group: Group) -> List<Text> {
  :chain(id) = group.reason else return ["no rule fits these changes"]
  device = study.home.devices[study.chains[id].device]
  if device.kind.is_input { return ["reported by the {device.kind.name} itself"] }
  wording.summaries(study, id)
}

fn listing_page(edit app: App, listing: Listing) {
  changes = listing.changes.value
  title = if listing.reason is some(reason) { group_title(app.study.value, reason) } else { "Log" }
  ui.panel("{title}: {changes.size.with_noun("change", "changes")}", height: :fill, () => {
    selected = ui.table_list(
      "changes",
      listing_columns(listing),
      listing.row_count(),
      listing.selected,
      (row, column) => { listing_cell(app.study.value, listing.row(row), column) },
    )
    app.select_listed(selected)
  })

  if ui.is_pressed(:enter, help: "open") { app.open_listed(0) }
  if ui.is_pressed(:escape, help: "back") { app.go_back() }
}

// A fade's row ends in its number of changes, so the Cause column is cut short before that is.
fn listing_columns(listing: Listing) -> [ui.TableColumn; 4] {
  has_fades = listing.row_count() < listing.changes.value.size
  [
    ui.TableColumn { title: "Time", width: :fit },
    ui.TableColumn { title: "Room", width: :at_most(12) },
    ui.TableColumn { title: "Change", width: if has_fades { :fit } else { :weighted(3) } },
    ui.TableColumn { title: "Cause", width: :weighted(2) },
  ]
}

// A row's changes all have one device and one chain, so the first can stand for them.
fn listing_cell(study: Analysis, row: [Size], column: Size) {
  index = row[0]
  change = study.log.changes[index]
  match column {
    0 => ui.label(wording.date_and_time(study.home, change.at))
    1 => ui.label(study.home.devices[change.device].room)
    2 => ui.label(wording.incident(study, row))
    else => {
      style = if study.is_unexplained(index) { warning } else { Style {} }
      ui.label(wording.culprits(study, study.chain_of[index]), style: style)
    }
  }
}
