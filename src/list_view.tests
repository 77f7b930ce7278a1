test shortened {
  "floor_lamp", 10   => "floor_lamp"
  "floor_lamp", 9    => "floo…lamp"
  "floor_lamp", 8    => "floo…amp"
  "floor_lamp", 3    => "f…p"
  "居間の灯り", 6    => "居…り"
  "\x01\x01_lamp", 5 => "\u{fffd}\u{fffd}…mp"
}

fn width_for(change: Int, least_change: Int, cause: Int, has_fades: Bool) -> Size {
  change_width(40, Needs { change, least_change, cause }, has_fades)
}

test "without fades, a long name gets only the columns that the causes don't need" {
  expect [5, 12, 30].map(cause => width_for(32, 12, cause, false)) == [32, 28, 24]
}

test "the start of a cause comes ahead of a fade's name, and values ahead of most of it" {
  expect [25, 34, 50].map(least => width_for(60, least, 30, true)) == [32, 34, 35]
}
