import ./helpers { analyze }

// Oslo is an hour ahead of UTC in January.
const events = """
  21:59:59 lamp 1
  22:00:00 lamp 2
  23:00:00 pir on
  23:30:00 spot on
  2027-01-10 05:59:59 lamp 3
  2027-01-10 06:00:00 lamp 4
  """

fn shown(filter: Filter) -> List<Size> { filter.apply(analyze("zone Europe/Oslo", events)) }

test shown {
  Filter {}                             => [0, 1, 3, 4, 5]
  Filter { hours: night }               => [1, 3, 4]
  Filter { room: "Hall", hours: night } => [1, 4]
  Filter { room: "Hall", hours: night, shows_inputs: true } => [1, 2, 4]
  Filter { room: "Porch" }              => []
}

test "the counts by hour follow the room, and not the hours" {
  counts = Filter { room: "Hall", hours: night }.count_by_hour(analyze("zone Europe/Oslo", events))
  expect counts[21] == 1 and counts[22] == 1 and counts[23] == 0 and counts[..].sum() == 4
}

test "hours move round midnight, and stay between one hour and a day" {
  expect Hours {}.moved(1).label() == "00:00-01:00" and Hours {}.moved(-1).label() == "23:00-00:00"
  expect night.moved(1).moved(1).label() == "00:00-08:00"
  expect night.stretched(-1).label() == "22:00-05:00"
  expect Hours {}.stretched(1) == Hours {} and Hours { count: 1 }.stretched(-1).count == 1
}

test "the rooms go round in the order of the rules file" {
  study = analyze("", "")
  expect Filter {}.next_room(study, 1) == "Hall" and Filter {}.next_room(study, -1) == "Porch"
  expect Filter { room: "Porch" }.next_room(study, 1) is none
}

test "the hours follow the home's clock into summer time" {
  study = analyze(
    "zone Europe/Oslo",
    """
      2027-07-03 21:59:59 lamp 1
      2027-07-03 22:00:00 lamp 2
      2027-07-04 05:59:59 house away
      2027-07-04 06:00:00 lamp 3
      """,
  )
  expect Filter { hours: night }.apply(study) == [1, 2]
  expect [21, 22, 5, 6].all(hour => Filter {}.count_by_hour(study)[hour] == 1)
}
