// What the installer is looking at, and the ways to move around. It knows nothing of the screen.
import ./analysis { Analysis }
import ./groups { Group }

// The event loop copies this at each key, so whatever grows with the log is Frozen.
pub type App {
  pub readonly study: Frozen<Analysis>,
  pub readonly groups: Frozen<List<Group>> = Frozen.of([]),
  pub selected_group: Size = 0,
}

pub fn App.new(take study: Analysis) -> App {
  shown = List.filled_by(study.log.changes.size, index => Size(index))
  App { groups: Frozen.of(groups.fold(study, shown)), study: Frozen.of(study) }
}
