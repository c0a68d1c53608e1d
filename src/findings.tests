import ./model { Complaint, Fault, Matter, Model, Stretch }
import ./reader { read_plan }
import ./vineyards { Season, Vineyard }

// The two lines draw 2,000 L and 1,016 2/3 L.
fn with_allowance(liters: Int) -> List<Finding> {
  plan = read_plan("""
    reservoir Dam elevation=20 capacity=10000
    block Merlot from=Dam elevation=0 flow=1000 needs=15
    timer Merlot Mon 00:00 for 2h
    timer Merlot Tue 00:00 for 1h1m
    refill 1000 daily 00:00 for 24h
    allowance {liters}
    """)
  gather(plan, period.run_week(plan))
}

expect with_allowance(3017) == []

test "a fraction of a liter over the allowance is reported, with every line that draws on it" {
  last_minute = Span { start: 1500, length: 1 }
  expect with_allowance(3016)
    == [Finding { subject: :over_allowance(1), timers: [0, 1], times: [last_minute] }]
}

test "the allowance is overdrawn only once it's all used" {
  expect with_allowance(2000)[0].times == [Span { start: 1440, length: 61 }]
}

test "a week's dry Monday isn't reported as the next week's" {
  plan = read_plan("""
    reservoir Dam elevation=20 capacity=1000 start=0
    block Merlot from=Dam elevation=0 flow=1000 needs=15
    timer Merlot Sun 22:00 for 4h
    """)
  [first, second] = gather(plan, period.run_week(plan)) else panic("two weeks are dry")
  expect first.subject == :dry_reservoir(1) and second.subject == :dry_reservoir(2)
  expect first.times.map(span => span.text()) == ["Mon 00:00-02:00", "Sun 22:00-24:00"]
  expect second.times.map(span => span.text()) == ["Mon 00:00-02:00"]
}

fn as_fault(problem: Problem) -> Fault {
  match problem {
    :pump_overloaded(id, flow, _) | :pipe_overloaded(id, flow, _) => :carries(id, flow)
    :starved(id, :meters(meters), _) => :starved(id, :millimeters(meters.units))
    :starved(id, :shut_off(valve), _) => :starved(id, :shut_off(valve))
    :starved(id, :off_table(part), _) => :starved(id, :off_table(part))
    :starved(id, :too_high(pipe, meters), _) => :starved(id, :too_high(pipe, meters.units))
  }
}

fn as_complaint(finding: Finding) -> Complaint {
  matter: Matter = match finding.subject {
    :network(problems) => :faults(problems.map(problem => as_fault(problem)))
    :dry_reservoir(number) => :dry(number)
    :over_allowance(liters) => :overdrawn(liters)
  }

  Complaint { matter, timers: finding.timers.map(id => Int(id)) }
}

fn expect_findings_as_model(vineyard: Vineyard) {
  plan = read_plan(vineyard.plan_text())
  found = gather(plan, period.run_week(plan))
  expected = Model(vineyard).complaints()
  expect found.size == expected.size
  expect expected == Map.of(
    found,
    finding => (
      as_complaint(finding),
      finding.times.map(span => Stretch { start: span.start, end: span.start + span.length }),
    ),
  )
}

test "the findings are the model's, with the same times and timer lines" (vineyard: Vineyard) {
  expect_findings_as_model(vineyard)
}

test "the findings are the model's when the water runs out as the season ends" (
  vineyard: Vineyard,
) {
  dry = Model(vineyard).first_dry_week() else return
  for weeks in [dry.number - 1, dry.number] {
    if Season.of(weeks) is some(season) {
      expect_findings_as_model(Vineyard { ..vineyard, season })
    }
  }
}
