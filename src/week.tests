const sunday_night = Span { start: 6 * 1440 + 22 * 60, length: 240 }

test "a run covers its first minute and not its end, across the week's end too" {
  expect sunday_night.covers(each(9960, 10079, 0, 119))
  expect not sunday_night.covers(each(9959, 120))
}

expect divide([]) == [Span { start: 0, length: 10080 }]
expect divide([sunday_night]).map(period => period.start) == [0, 120, 9960]

test "the week is cut where a run starts or stops, and nowhere else" (runs: List<Span>) {
  var cuts: List<Int> = [0]
  for run in runs {
    cuts.push_unique(run.start)
    cuts.push_unique((run.start + run.length) % 10080)
  }

  expect divide(runs).map(period => Int(period.start)) == cuts.sorted()
}

expect Span { start: 1770, length: 1110 }.text() == "Tue 05:30-24:00"
expect Span { start: 1770, length: 1111 }.text() == "Tue 05:30-Wed 00:01"
expect Span { start: 0, length: 10080 }.text() == "Mon 00:00-Sun 24:00"
expect sunday_night.text() == "Sun 22:00-next Mon 02:00"

test "spans that touch are joined" {
  periods = divide([sunday_night, Span { start: 60, length: 600 }])
  expect join([periods[0], periods[1], periods[4]]) == [sunday_night]
  expect join_within_week([periods[0], periods[1], periods[4]])
    == [Span { start: 0, length: 120 }, periods[4]]
  expect join([periods[1], periods[4]]) == [periods[1], periods[4]]
  expect join(periods) == [Span { start: 0, length: 10080 }]
}
