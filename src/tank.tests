// Each pair is a refill and a draw, which last for ten minutes.
fn stages_of(rates: [(Int, Int)]) -> List<Stage> {
  List.filled_by(rates.size, i => Stage {
    span: Span { start: 10 * i, length: 10 },
    refill: rates[i].0,
    draw: rates[i].1,
  })
}

test "emptying the tank exactly isn't running dry" {
  expect run(100, 100, stages_of([(0, 10), (5, 5)])) == [Step { level: 0 }, Step { level: 0 }]
}

test "it's dry from the minute that isn't met in full" {
  expect run(100, 39, stages_of([(2, 12)]))
    == [Step { level: 0, unmet: 61, dry: Span { start: 3, length: 7 } }]
}

test "what spills can't be drawn later" {
  expect run(100, 90, stages_of([(5, 0), (0, 11)])) == [
    Step { level: 100, spilled: 40 },
    Step { level: 0, unmet: 10, dry: Span { start: 19, length: 1 } },
  ]
}

test "a week that spills and ends lower needn't ever run dry" {
  expect first_dry_week(100, 100, stages_of([(9, 0), (0, 8)])) is none
}

test "the slowest loss is found without running every week" {
  full = sixtieths(1_000_000_000_000)
  expect first_dry_week(full, full, stages_of([(0, 1)]))?.number == 6_000_000_000_001
}

type Rate = Int where 0 <= it <= 9
type Volume = Int where 0 <= it <= 500

test "the first dry week is the one that running every week finds" (
  start: Volume,
  room: Volume,
  rates: [(Rate, Rate); 4],
) {
  stages = stages_of(rates.map(((refill, draw)) => (Int(refill), Int(draw))))
  var level = Int(start), expected: Week? = none

  // A tank that's falling loses at least 10 a week.
  for number in 1..=110 {
    steps = run(start + room, level, stages)
    if steps.any(it => it.dry is not none) {
      expected = Week { number, start: level, steps }
      break
    }

    level = steps[3].level
  }

  expect first_dry_week(start + room, start, stages) == expected
}
