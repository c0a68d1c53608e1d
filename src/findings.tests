import ./reader { read_plan }

// The two lines draw 2,000 L and 1,016 2/3 L.
fn with_allowance(liters: Int) -> List<Finding> {
  plan = read_plan("""
    reservoir Dam elevation=20 capacity=10000
    block Merlot from=Dam elevation=0 flow=1000 needs=15
    timer Merlot Mon 00:00 for 2h
    timer Merlot Tue 00:00 for 1h1m
    refill 1000 daily 00:00 for 24h
    allowance {liters}
    """)
  gather(plan, period.run_week(plan))
}

expect with_allowance(3017) == []

test "a fraction of a liter over the allowance is reported, with every line that draws on it" {
  last_minute = Span { start: 1500, length: 1 }
  expect with_allowance(3016)
    == [Finding { subject: :over_allowance(1), timers: [0, 1], times: [last_minute] }]
}

test "the allowance is overdrawn only once it's all used" {
  expect with_allowance(2000)[0].times == [Span { start: 1440, length: 61 }]
}
