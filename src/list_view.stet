// The table of a group's incidents or of the changes by time, fitted to the screen's width.
import printf
import unicode
import extra/term_ui as ui
import extra/tui { Style }
import ./analysis { Analysis }
import ./app { Listing }
import ./styles { warning }
import ./wording

// The table has a column between each two of ours, and one for its scroll bar.
const table_gaps = 4

const most_room = 12

// A name is shortened as far as its first letter, a … and its last.
const least_name = 3

// How much of a fade's cause comes ahead of its name, and how much of any comes ahead of values.
const cause_start = 8
const least_cause = 5

// The Time and Room columns only ever widen while a list is open. They start at their titles.
data Margins { time: Size = 4, room: Size = 4 }

// A widget's state is kept as bytes. `is Bytes` would make this one of the program's saved types.
fn write_margins(margins: Margins, edit kept: List<u8>) {
  kept.extend([u8(margins.time), u8(margins.room)])
}

fn read_margins(kept: [u8]) -> Margins? {
  [time, room] = kept else return none
  Margins { time, room }
}

// The widest Change and Cause on the screen, and the widest Change once its name is shortened.
data Needs { change: Int = 0, least_change: Int = 0, cause: Int = least_cause }

// Returns the row that's selected.
pub fn show(study: Analysis, listing: Listing) -> Size {
  var selected = listing.selected
  ui.with_state("list", "margins", Margins {}, read_margins, write_margins, (edit margins) => {
    ui.with_size((columns, _) => { selected = draw_table(study, listing, columns, edit margins) })
  })

  selected
}

fn draw_table(study: Analysis, listing: Listing, columns: Size, edit margins: Margins) -> Size {
  count = listing.row_count()
  has_fades = count < listing.changes.value.size

  // This is what was on the screen last time, so the list may have got shorter since.
  (first, end) = ui.visible_items("changes")
  needs = needs_of(study, listing, first, min(end, count))
  spare = Size(max(columns - margins.time - margins.room - table_gaps, 0))
  width = change_width(spare, needs, has_fades)
  layout = [
    ui.TableColumn { title: "Time", width: :fixed(margins.time) },
    ui.TableColumn { title: "Room", width: :fixed(margins.room) },
    ui.TableColumn {
      title: "Change",
      width: if has_fades { :at_most(width) } else { :fixed(width) },
    },
    ui.TableColumn { title: "Cause", width: :fill },
  ]
  ui.table_list("changes", layout, count, listing.selected, (row, column) => {
    cell(study, listing.row(row), column, width, edit margins)
  })
}

fn needs_of(study: Analysis, listing: Listing, first: Size, end: Size) -> Needs {
  var needs = Needs {}
  for row in first..end {
    changes = listing.row(row)
    name = tui.display_width(wording.device_name(study, changes[0]))
    values = tui.display_width(wording.values(study, changes))
    cause = tui.display_width(wording.culprits(study, study.chain_of[changes[0]]))
    needs.change = max(needs.change, name + 1 + values)
    needs.least_change = max(needs.least_change, min(name, least_name) + 1 + values)
    needs.cause = max(needs.cause, cause)
  }

  needs
}

// Returns how many of the `spare` columns Change may have, which leaves the rest to Cause. Without
// fades that's three fifths, and more if it needs what Cause doesn't.
fn change_width(spare: Size, needs: Needs, has_fades: Bool) -> Size {
  share = spare * 3 / 5
  for_names = if has_fades {
    spare - min(needs.cause, cause_start)
  } else {
    max(share, min(needs.change, spare - needs.cause))
  }

  for_values = min(needs.least_change, spare - least_cause)
  Size(max(max(for_names, for_values), 0))
}

// A row's changes all have one device and one chain, so the first can stand for them.
fn cell(study: Analysis, row: [Size], column: Size, width: Size, edit margins: Margins) {
  index = row[0]
  change = study.log.changes[index]
  match column {
    0 => {
      time = wording.date_and_time(study.home, change.at)
      margins.time = max(margins.time, tui.display_width(time))
      ui.label(time)
    }
    1 => {
      room = study.home.devices[change.device].room
      margins.room = max(margins.room, min(tui.display_width(room), most_room))
      ui.label(room)
    }
    2 => {
      values = wording.values(study, row)
      columns = max(width - 1 - tui.display_width(values), least_name)
      ui.label("{shortened(wording.device_name(study, index), columns)} {values}")
    }
    else => {
      style = if study.is_unexplained(index) { warning } else { Style {} }
      ui.label(wording.culprits(study, study.chain_of[index]), style: style)
    }
  }
}

// Leaves out the middle of a name that's too wide, since names often differ only at one end.
fn shortened(name: Str, columns: Int) -> Text {
  if tui.display_width(name) <= columns { return name }

  // A control character is drawn in one column, but `unicode` gives it none.
  visible = printf.replace_control_chars(name)
  start = unicode.truncate(visible, columns / 2, "")
  "{start}…{unicode.truncate_start(visible, columns - 1 - tui.display_width(start), "")}"
}
