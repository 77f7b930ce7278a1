// The table of a group's incidents or of the changes by time, fitted to the screen's width.
import printf
import unicode
import extra/term_ui as ui
import extra/tui { Style }
import ./analysis { Analysis }
import ./app { Listing }
import ./styles { warning }
import ./wording

// The table has a column between each two of ours, and one for its scroll bar.
const table_gaps = 4

const most_room = 12

// A name is shortened as far as its first letter, a … and its last.
const least_name = 3

// Where rows have counts, Change has to leave this much of each cause, and shortens names to do so.
const cause_start = 8

// To keep values and counts whole, Change may cut each cause down to this.
const least_cause = 5

table Column | title: Str {
  time       | "Time"
  room       | "Room"
  change     | "Change"
  cause      | "Cause"
}

// How wide each column has to be for some rows. `least_change` is with every name at its shortest.
data Needs {
  time: Int = 0,
  room: Int = 0,
  change: Int = 0,
  least_change: Int = 0,
  cause: Int = least_cause,
}

// The words of a row, before any are shortened. The Change column has `name` and then `values`.
data Row {
  time: Text,
  room: Text,
  name: Text,
  values: Text,
  cause: Text,
  is_unexplained: Bool,
  needs: Needs,
}

// The widths of Time and Room are kept while a list is open. They start at their titles and only
// ever grow, so that those columns don't move back and forth as it scrolls.
data KeptWidths { time: Size = 4, room: Size = 4 }

// A widget's state is kept as bytes. `is Bytes` would make this one of the program's saved types.
fn write_widths(widths: KeptWidths, edit bytes: List<u8>) {
  bytes.extend([u8(widths.time), u8(widths.room)])
}

fn read_widths(bytes: [u8]) -> KeptWidths? {
  [time, room] = bytes else return none
  KeptWidths { time, room }
}

// Returns the row that's selected.
pub fn show(study: Analysis, listing: Listing) -> Size {
  var selected = listing.selected
  ui.with_state("list", "widths", KeptWidths {}, read_widths, write_widths, (edit kept) => {
    ui.with_size((columns, _) => { selected = draw_table(study, listing, columns, edit kept) })
  })

  selected
}

fn draw_table(study: Analysis, listing: Listing, columns: Size, edit kept: KeptWidths) -> Size {
  count = listing.row_count()

  // A row for several changes ends with their count, as in "(3 changes)".
  has_counts = count < listing.changes.value.size

  // This is what was on the screen last time, so the list may have got shorter since.
  (first, end) = ui.visible_items("changes")
  var rows = Map<Size, Row>(), on_screen = Needs {}
  for position in first..min(end, count) {
    rows[position] = row_at(study, listing, position)
    on_screen.include(rows[position].needs)
  }

  spare = Size(max(columns - kept.time - kept.room - table_gaps, 0))
  width = change_width(spare, on_screen, has_counts)
  layout = Column.all.map(column => ui.TableColumn {
    title: column.title,
    width: match column {
      :time => :fixed(kept.time)
      :room => :fixed(kept.room)
      :change => if has_counts { :at_most(width) } else { :fixed(width) }
      :cause => :fill
    },
  })

  // The table also draws a few rows that are just off the screen. Time and Room go by those too.
  var drawn = Needs {}
  selected = ui.table_list("changes", layout, count, listing.selected, (position, column) => {
    row = rows.get_or_insert_by(position, () => row_at(study, listing, position))
    drawn.include(row.needs)
    draw_cell(row, Column.all[column], width)
  })

  kept.time = max(kept.time, drawn.time)
  kept.room = max(kept.room, min(drawn.room, most_room))
  selected
}

// Words a row and measures it. Its changes all have one device and one chain, so the first can
// stand for them.
fn row_at(study: Analysis, listing: Listing, position: Size) -> Row {
  changes = listing.row(position)
  first = study.log.changes[changes[0]]
  time = wording.date_and_time(study.home, first.at)
  room = study.home.devices[first.device].room
  name = wording.device_name(study, changes[0])
  values = wording.values(study, changes)
  cause = wording.culprits(study, study.chain_of[changes[0]])
  (name_width, values_width) = (tui.display_width(name), tui.display_width(values))
  needs = Needs {
    time: tui.display_width(time),
    room: tui.display_width(room),
    change: name_width + 1 + values_width,
    least_change: min(name_width, least_name) + 1 + values_width,
    cause: tui.display_width(cause),
  }

  Row { time, room, name, values, cause, is_unexplained: study.is_unexplained(changes[0]), needs }
}

fn Needs.include(edit self, other: Needs) {
  @time = max(@time, other.time)
  @room = max(@room, other.room)
  @change = max(@change, other.change)
  @least_change = max(@least_change, other.least_change)
  @cause = max(@cause, other.cause)
}

// Change and Cause share the `spare` columns that Time and Room leave. This returns how many Change
// may have, and Cause gets the rest.
fn change_width(spare: Size, needs: Needs, has_counts: Bool) -> Size {
  share = if has_counts {
    // Counts make it long, so it may have all but the start of the causes.
    spare - min(needs.cause, cause_start)
  } else {
    // It has three fifths, and can borrow whatever the causes don't need.
    max(spare * 3 / 5, min(needs.change, spare - needs.cause))
  }

  // If its share can't hold the values even beside the shortest of names, it takes more from Cause.
  for_values = min(needs.least_change, spare - least_cause)
  Size(max(max(share, for_values), 0))
}

fn draw_cell(row: Row, column: Column, change_columns: Size) {
  match column {
    :time => ui.label(row.time)
    :room => ui.label(row.room)
    :change if row.needs.change <= change_columns => ui.label("{row.name} {row.values}")
    :change => {
      name_columns = max(change_columns - 1 - tui.display_width(row.values), least_name)
      ui.label("{shortened(row.name, name_columns)} {row.values}")
    }
    :cause => ui.label(row.cause, style: if row.is_unexplained { warning } else { Style {} })
  }
}

// Leaves out the middle of a name that's too wide, since names often differ only at one end.
fn shortened(name: Str, columns: Int) -> Text {
  if tui.display_width(name) <= columns { return name }

  // A control character is drawn in one column, but `unicode` gives it none.
  visible = printf.replace_control_chars(name)
  start = unicode.truncate(visible, columns / 2, "")
  "{start}…{unicode.truncate_start(visible, columns - 1 - tui.display_width(start), "")}"
}
