// What the installer is looking at, and the ways to move around. It knows nothing of the screen.
import ./analysis { Analysis }
import ./filter { Filter }
import ./groups { Group, Reason }
import ./story
import ./story_line { Line }

// The changes that pass the filter, in order of time: one group's, or with no reason, all of them.
// They're cut into rows, one for each of a group's incidents, or else one for each change.
pub data Listing {
  reason: Reason?,
  changes: Frozen<List<Size>>,
  // The position among `changes` at which each row starts.
  row_starts: Frozen<List<Size>>,
  selected: Size = 0,
}

pub fn Listing.row_count(self) -> Size { @row_starts.value.size }

// Returns the changes that are in this row.
pub fn Listing.row(self, row: Size) -> [Size] {
  end = @row_starts.value.get(row + 1) else @changes.value.size
  @changes.value[@row_starts.value[row]..end]
}

// A change that has been opened.
pub data Opened { change: Size, lines: Frozen<List<Line>>, selected: Size }

// The event loop copies this at each key, so whatever grows with the log is Frozen.
pub type App {
  pub readonly study: Frozen<Analysis>,
  pub readonly filter: Filter,
  pub readonly count_by_hour: [Int; 24],
  pub readonly groups: Frozen<List<Group>>,
  pub selected_group: Size = 0,
  // While there's a listing, it covers the groups.
  pub readonly listing: Listing? = none,
  // The changes that were opened one from another. The last one covers everything else.
  pub trail: List<Opened> = [],
}
  // The groups and the listing are always those of the filter that's shown.
  claim are_groups_for(@study.value, @filter, @groups.value)
  claim if @listing is some(listing) {
    is_list_for(@study.value, @filter, listing.reason, listing.changes.value)
  }

  // A group's list has a row for each incident, and the list by time has one for each change.
  claim if @listing is some(listing) {
    are_rows_for(@study.value, listing.reason, listing.changes.value, listing.row_starts.value)
  }

  // Nothing that the installer does alters a chain.
  claim every method { identical(@study, old @study) }

// It has each change that passes the filter and has the reason, once and in order, and no others.
spec fn is_list_for(study: Analysis, wanted: Filter, reason: Reason?, changes: [Size]) -> Bool {
  groups.is_ascending(changes) and every index: Size {
    changes.has(index)
      == (wanted.passes(study, index)
        and if reason is some(only) { groups.has_reason(study, index, only) })
  }
}

spec fn are_rows_for(study: Analysis, reason: Reason?, changes: [Size], starts: [Size]) -> Bool {
  if reason is not none { return groups.are_incident_starts(study, changes, starts) }
  starts.size == changes.size and every row, start in starts { start == row }
}

// Each change that passes the filter is in a group, and each group is the only one for its reason.
spec fn are_groups_for(study: Analysis, wanted: Filter, folded: [Group]) -> Bool {
  (every index: Size {
    if wanted.passes(study, index) {
      any group in folded { group.members.has(index) }
    }
  })
    and (every group in folded {
      group.members.size > 0
        and is_list_for(study, wanted, group.reason, group.members)
        and group.incident_count == groups.incident_starts(study, group.members).size
    })
    and every j in 0..folded.size {
      every i in 0..j { folded[i].reason != folded[j].reason }
    }
}

fn groups_for(study: Analysis, wanted: Filter) -> Frozen<List<Group>> {
  claim are_groups_for(study, wanted, result.value)

  Frozen.of(groups.fold(study, wanted.apply(study)))
}

pub fn App.new(take study: Analysis) -> App {
  claim identical(result.study.value, study)

  filter = Filter {}
  folded = groups_for(study, filter)
  count_by_hour = filter.count_by_hour(study)
  App { study: Frozen.of(study), filter, count_by_hour, groups: folded }
}

// Selects the group that's open, if any of it is left, and otherwise the first.
pub fn App.narrow(edit self, take wanted: Filter) {
  claim @filter == wanted

  open = @listing.take()
  @groups = groups_for(@study.value, wanted)
  @count_by_hour = wanted.count_by_hour(@study.value)
  @filter = wanted
  @selected_group = @groups.value.find_where(group => group.reason == open?.reason) else 0
  if open is some(listing) { @list(listing.reason) }
}

// The filter may have hidden the whole of the group.
pub fn App.list(edit self, reason: Reason?) {
  claim @listing is some(listing) and listing.reason == reason
  claim every group in @groups.value {
    if reason == group.reason {
      @listing is some(listing)
        and listing.changes.value == group.members
        and listing.row_count() == group.incident_count
    }
  }

  changes: List<Size> = match reason {
    some(only) => if @groups.value.first_where(group => group.reason == only) is some(group) {
      group.members
    } else {
      []
    }
    none => @filter.apply(@study.value)
  }

  row_starts = if reason is none {
    List.filled_by(changes.size, at => Size(at))
  } else {
    groups.incident_starts(@study.value, changes)
  }

  @listing = Listing { reason, changes: Frozen.of(changes), row_starts: Frozen.of(row_starts) }
}

pub fn App.select_listed(edit self, selected: Size) {
  if edit @listing is some(listing) { listing.selected = selected }
}

pub fn App.open(edit self, change: Size) {
  if @trail.last()?.change == change { return }
  lines = story.tell(@study.value, change)
  selected = lines.find_where(line => line.opens == change) else panic("a story has its change")
  @trail.push(Opened { change, lines: Frozen.of(lines), selected })
}

// Opens the first change of the row that's `step` after the selected one, if there is such a row.
pub fn App.open_listed(edit self, step: Int) {
  edit listing = @listing else return
  start = listing.row_starts.value.get(listing.selected + step) else return
  change = listing.changes.value[start]
  listing.selected += step
  @trail.clear()
  @open(change)
}

pub fn App.go_back(edit self) {
  if @trail.pop() is none { @listing = none }
}
