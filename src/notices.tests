type Few = Int where 0 <= it <= 3

fn dry_time_of(figures: [Few; 3]) -> DryTime {
  DryTime { first_week: 1 + figures[0], at_first: figures[1], later: figures[2] }
}

test "the first drier week is the one that looking at every week finds" (
  old_figures: [Few; 3],
  new_figures: [Few; 3],
) {
  was = dry_time_of(old_figures)
  now = dry_time_of(new_figures)
  var expected: Int? = none
  for weeks in 1..=8 {
    if expected is none and now.in_week(weeks) > was.in_week(weeks) { expected = weeks }
    expect first_drier_week(was, now, weeks)?.number == expected
  }

  expect first_drier_week(was, now, none)?.number == expected
}
