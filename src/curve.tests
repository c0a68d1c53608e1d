const losses: Curve = [
  Point { flow: 0, meters: 0 },
  Point { flow: 3000, meters: 1 },
  Point { flow: 6000, meters: 4 },
]

const lift: Curve = [Point { flow: 0, meters: 40 }, Point { flow: 3000, meters: 30 }]

test "each point reads as it was given" (rounding: Rounding) {
  for point in losses { expect look_up(losses, point.flow, rounding) == point.meters }
}

test "between two points it follows a straight line, rounded as asked" {
  expect look_up(losses, 4500, :up) == 2.5
  expect look_up(losses, 1000, :up) == 0.334
  expect look_up(losses, 1000, :down) == 0.333
  expect look_up(lift, 1000, :up) == 36.667
  expect look_up(lift, 1000, :down) == 36.666
}

expect look_up(losses, 6001, :up) is none

test "the steepest curve doesn't overflow" {
  steep: Curve = [Point { flow: 0, meters: 0 }, Point { flow: 1_000_000_000, meters: 100_000 }]
  expect look_up(steep, 999_999_999, :down) == 99_999.999
}

test "points have to start at no flow and rise" {
  expect not is_curve(losses[..1])
  expect not is_curve(losses[1..])
  expect not is_curve([losses[0], losses[1], losses[1]])
}
