import ./causes
import ./dropouts
import ./helpers { analyze, fading_walk, one_fade, quick_ramp, two_dropouts, walk_and_bright }

const rules = """
  rule walk
    when pir is on
    set spot on
  rule ring
    when bell is pressed
    set spot on
  rule follow
    when spot is on
    set lamp on
  rule echo
    when lamp is off
    set spot off
  rule back
    when spot is off
    set lamp off
  """

// Lists the lines of the log that are in each group of changes to lights.
fn lines_by_group(events: Str, home_rules: Str = rules) -> List<List<Int>> {
  study = analyze(home_rules, events)
  lights = List
    .filled_by(study.log.changes.size, index => Size(index))
    .filter(index => not study.is_input(index))
  fold(study, lights).map(group => group.members.map(index => study.log.changes[index].line))
}

expect lines_by_group("").is_empty()

test "incidents fold only if their chains match all the way back" {
  expect lines_by_group("""
    01:00 pir on
    01:00 spot 10
    01:00 lamp 10
    02:00 bell pressed
    02:00 spot off
    02:00 spot 20
    02:00 lamp 20
    03:00 pir off
    03:00 spot off
    03:10 pir on
    03:10 spot 30
    03:10 lamp 30
    """)
    == [[2, 11], [3, 12], [5, 9], [6], [7]]
}

test "unexplained changes share one group, whatever their devices" {
  expect lines_by_group("01:00 lamp on\n02:00 spot on\n03:00 house away") == [[1, 2, 3]]
}

test "an incident with two causes is in one group, apart from those with just one of them" {
  expect lines_by_group("""
    01:00 pir on
    01:00 bell pressed
    01:00 spot 10
    02:00 bell pressed
    02:00 spot 20
    """)
    == [[3], [5]]
}

const either_order = """
  rule walk
    when pir is on
    set spot 10
  rule ring
    when bell is pressed
    set spot 20
  rule follow
    when spot changes
    set lamp on
  """

// The lamp has two causes by one rule each time: the spot's change for the sensor, and for the
// bell.
test "incidents fold whichever of their triggers came first, and however often each did" {
  study = analyze(either_order, """
    01:00 pir on
    01:00 bell pressed
    01:00 spot 10
    01:00 spot 20
    01:00 lamp 1
    01:30 pir off
    01:30 spot off
    02:00 pir on
    02:00 bell pressed
    02:00 spot 20
    02:00 spot 10
    02:00 lamp 2
    02:00 spot 20
    02:00 lamp 3
    """)
  expect [4, 11, 13].map(index => causes.causes_of(study.home, study.log, index).size) == [2, 2, 3]
  expect fold(study, [4, 11, 13]).map(group => group.members) == [[4, 11, 13]]
}

// Spells out a change's whole chain, with no ids.
fn spelled_out(study: Analysis, index: Size) -> Text {
  var parts = causes.causes_of(study.home, study.log, index).map(cause => {
    source = if cause.triggering.source is some(earlier) { spelled_out(study, earlier) } else { "" }
    "{cause.effect}:{source}"
  })

  if dropouts.dropout_of(study.home, study.log, index) is some(dropout) { parts.push(dropout.name) }
  parts.sort()
  parts.dedup()
  "{Int(study.log.changes[index].device)}({parts.join(",")})"
}

type Name = lamp | spot | pir | bell

// Whether it's a minute later, the device, and whether it's unavailable.
type Flips = List<(Bool, Name, Bool)> where it.size <= 20

test "two changes share a group just when their chains read the same" (flips: Flips) {
  var events = "", minute = 0, lit = Set<Name>(), lost = Set<Name>()
  for (is_later, name, drops_out) in flips {
    if is_later { minute += 1 }
    if drops_out and lost.add(name) {
      events.add("00:{minute.zero_pad(2)} {name.name} unavailable\n")
      continue
    }

    _ = lost.swap_remove(name)
    if lit.has(name) { _ = lit.swap_remove(name) } else { lit.add(name) }
    reported = if name is :bell { "pressed" } else if lit.has(name) { "on" } else { "off" }
    events.add("00:{minute.zero_pad(2)} {name.name} {reported}\n")
  }

  study = analyze(rules, events)
  every_change = List.filled_by(flips.size, index => Size(index))
  groups = fold(study, every_change)
  expect groups.flat_map(group => group.members).sorted() == every_change
  readings = every_change.map(index => {
    spelled = spelled_out(study, index)
    if flips[index].1 is :lamp | :spot and spelled.ends_with("()") {
      "unexplained"
    } else {
      spelled
    }
  })

  for group in groups {
    expect group.members
      == every_change.filter(index => readings[index] == readings[group.members[0]])
  }
}

test "steps fold with the last level when their causes are the same" {
  expect lines_by_group("start lamp off\n{one_fade}", fading_walk) == [[3, 4, 5]]
  expect lines_by_group("start house day\n{quick_ramp}", walk_and_bright) == [[4, 5], [6]]
}

test "dropping out, coming back lit and coming back are three causes" {
  expect lines_by_group(two_dropouts, "") == [[2, 4], [6, 7], [3], [5]]
}

test "dropouts fold however long they last, but not across lights, nor with a rule's change" {
  expect lines_by_group("""
    start spot off
    01:00 spot unavailable
    01:01 spot on
    01:02 spot off
    02:00 spot unavailable
    02:30 spot 20
    02:31 spot off
    03:00 spot unavailable
    03:01 bell pressed
    03:01 spot 20
    04:00 bell pressed
    04:00 spot 30
    05:00 lamp unavailable
    """)
    == [[2, 5, 8], [3, 6], [4, 7], [10], [12], [13]]
}
