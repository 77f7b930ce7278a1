// What the installer is looking at, and the ways to move around. It knows nothing of the screen.
import ./analysis { Analysis }
import ./filter { Filter }
import ./groups { Group }

// The event loop copies this at each key, so whatever grows with the log is Frozen.
pub type App {
  pub readonly study: Frozen<Analysis>,
  pub readonly filter: Filter = Filter {},
  pub readonly count_by_hour: [Int; 24] = [0; 24],
  pub readonly groups: Frozen<List<Group>> = Frozen.of([]),
  pub selected_group: Size = 0,
}

pub fn App.new(take study: Analysis) -> App {
  var app = App { study: Frozen.of(study) }
  app.narrow(Filter {})
  app
}

pub fn App.narrow(edit self, take wanted: Filter) {
  @groups = Frozen.of(groups.fold(@study.value, wanted.apply(@study.value)))
  @count_by_hour = wanted.count_by_hour(@study.value)
  @filter = wanted
  @selected_group = 0
}
