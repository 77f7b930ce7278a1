// What the installer is looking at, and the ways to move around. It knows nothing of the screen.
import ./analysis { Analysis }
import ./filter { Filter }
import ./groups { Group, Reason }
import ./story { Line }

// The changes that pass the filter, in order of time: one group's, or with no reason, all of them.
pub data Listing { reason: Reason?, changes: Frozen<List<Size>>, selected: Size = 0 }

// A change that has been opened.
pub data Opened { change: Size, lines: Frozen<List<Line>>, selected: Size }

// The event loop copies this at each key, so whatever grows with the log is Frozen.
pub type App {
  pub readonly study: Frozen<Analysis>,
  pub readonly filter: Filter = Filter {},
  pub readonly count_by_hour: [Int; 24] = [0; 24],
  pub readonly groups: Frozen<List<Group>> = Frozen.of([]),
  pub selected_group: Size = 0,
  // While there's a listing, it covers the groups.
  pub listing: Listing? = none,
  // The changes that were opened one from another. The last one covers everything else.
  pub trail: List<Opened> = [],
}

pub fn App.new(take study: Analysis) -> App {
  var app = App { study: Frozen.of(study) }
  app.narrow(Filter {})
  app
}

// Selects the group that's open, if any of it is left, and otherwise the largest.
pub fn App.narrow(edit self, take wanted: Filter) {
  @groups = Frozen.of(groups.fold(@study.value, wanted.apply(@study.value)))
  @count_by_hour = wanted.count_by_hour(@study.value)
  @filter = wanted
  @selected_group = @groups.value.find_where(group => group.reason == @listing?.reason) else 0
  if @listing is some(open) { @list(open.reason) }
}

pub fn App.list(edit self, reason: Reason?) {
  var changes = @filter.apply(@study.value)
  if reason is some(only) {
    changes.retain(index => groups.reason_for(@study.value, index) == only)
  }

  @listing = Listing { reason, changes: Frozen.of(changes) }
}

pub fn App.open(edit self, change: Size) {
  if @trail.last()?.change == change { return }
  lines = story.tell(@study.value, change)
  selected = lines.find_where(line => line.opens == change) else panic("a story has its change")
  @trail.push(Opened { change, lines: Frozen.of(lines), selected })
}

// Opens the listing's change that's `step` after the selected one, if there is one.
pub fn App.open_listed(edit self, step: Int) {
  edit listing = @listing else return
  change = listing.changes.value.get(listing.selected + step) else return
  listing.selected += step
  @trail.clear()
  @open(change)
}

pub fn App.go_back(edit self) {
  if @trail.pop() is none { @listing = none }
}
