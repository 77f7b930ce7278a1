import ./causes
import ./filter { Hours }
import ./helpers { analyze }

// The lamp's rules overlap, so an incident's changes often have different chains.
const rules = """
  tolerance 1s
  fade lamp 4s
  rule up
    when bell is pressed
    set lamp 6
    set spot on over 3s
  rule snap
    when bell is pressed
    wait 2s
    set lamp 3 over 0s
  rule down
    when time is 02:00
    set lamp off
    set spot on
  """

// Walks back to the start of the change's incident, comparing whole lists of causes.
fn plain_start(study: Analysis, index: Size) -> Size {
  device = study.log.changes[index].device
  previous =
    study.log.changes[..index].find_last_where(change => change.device == device) else return index
  earlier = causes.causes_of(study.home, study.log, previous)
  is_continued = causes.causes_of(study.home, study.log, index)
    .any(cause => earlier.has(cause) and study.home.devices[device].effects[cause.effect].fade > 0s)
  if is_continued { plain_start(study, previous) } else { index }
}

fn App.rows(self) -> List<List<Size>> {
  listing = @listing else panic("a list is open")
  List.filled_by(listing.row_count(), row => copy listing.row(row))
}

type Light = lamp | spot
type Rise = Int where 1 <= it <= 3

// Whether it's a second later, and which light rises by how much. With no light, the bell rings.
type Reports = List<(Bool, Light?, Rise)> where it.size <= 24

test "a group counts and lists the incidents that a plain search finds" (reports: Reports) {
  var events = "start lamp off\nstart spot off\n01:59:57 bell pressed\n"
  var second = 57, levels = Map<Light, Int>()
  for (is_later, light, rise) in reports {
    if is_later { second += 1 }
    at = if second < 60 { "01:59:{second}" } else { "02:00:{(second - 60).zero_pad(2)}" }
    if light is some(name) {
      levels[name] = ((levels.get(name) else 0) + rise) % 7
      events.add("{at} {name.name} {levels[name]}\n")
    } else {
      events.add("{at} bell pressed\n")
    }
  }

  var app = App.new(analyze(rules, events))
  for hours in [Hours {}, Hours { from: 1, count: 1 }, Hours { from: 2, count: 1 }] {
    app.narrow(Filter { hours, shows_inputs: true })
    folded = app.groups
    for group in folded.value {
      expected = group.members.group_by(index => plain_start(app.study.value, index)).values()
      app.list(group.reason)
      expect group.incident_count == expected.size and app.rows() == expected
    }

    expect folded.value.map(group => (-group.incident_count, group.members[0])).is_sorted()
    app.list(none)
    expect app.rows().map(row => row.size).all(size => size == 1)
    expect app.rows().flat_map(row => row) == app.filter.apply(app.study.value)
  }
}
