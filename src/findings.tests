import ./reader { read_plan }

// The two lines draw 2,000 L and 1,016 2/3 L.
fn with_allowance(liters: Int) -> List<Finding> {
  plan = read_plan("""
    reservoir Dam elevation=20 capacity=10000
    block Merlot from=Dam elevation=0 flow=1000 needs=15
    timer Merlot Mon 00:00 for 2h
    timer Merlot Tue 00:00 for 1h1m
    refill 1000 daily 00:00 for 24h
    allowance {liters}
    """)
  gather(plan, period.run_week(plan))
}

expect with_allowance(3017) == []

test "a fraction of a liter over the allowance is reported, with every line that draws on it" {
  last_minute = Span { start: 1500, length: 1 }
  expect with_allowance(3016)
    == [Finding { subject: :over_allowance(1), timers: [0, 1], times: [last_minute] }]
}

test "the allowance is overdrawn only once it's all used" {
  expect with_allowance(2000)[0].times == [Span { start: 1440, length: 61 }]
}

test "a week's dry Monday isn't reported as the next week's" {
  plan = read_plan("""
    reservoir Dam elevation=20 capacity=1000 start=0
    block Merlot from=Dam elevation=0 flow=1000 needs=15
    timer Merlot Sun 22:00 for 4h
    """)
  [first, second] = gather(plan, period.run_week(plan)) else panic("two weeks are dry")
  expect first.subject == :dry_reservoir(1) and second.subject == :dry_reservoir(2)
  expect first.times.map(span => span.text()) == ["Mon 00:00-02:00", "Sun 22:00-24:00"]
  expect second.times.map(span => span.text()) == ["Mon 00:00-02:00"]
}
