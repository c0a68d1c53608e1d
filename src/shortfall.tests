import ./reader { read_plan }

// The comments give the parts' ids.
const layout = """
  reservoir Dam elevation=0 capacity=0
  losses pvc 2000:2
  curve small 0:40 4000:0
  valve Master from=Dam state=open                          # 0
  pump Pump from=Master curve=small limit=2000              # 1
  pipe Main from=Pump length=100 losses=pvc elevation=0     # 2
  block A from=Main elevation=0 flow=1000 needs=29          # 3
  block B from=Main elevation=0 flow=1000 needs=0           # 4
  valve Gate from=Main state=timed                          # 5
  block C from=Gate elevation=0 flow=1 needs=0              # 6
  block Low from=Master elevation=-10 flow=9000 needs=10    # 7
  timer Gate Tue 00:00 for 1h

  """

// The named parts get timers 1, 2 and so on.
fn with_open(names: [Str]) -> List<Shortfall> {
  plan = read_plan(layout + names.map(name => "timer {name} Mon 00:00 for 1h").join("\n"))
  find(plan, Snapshot(plan, 0))
}

test "exactly enough pressure is enough" { expect with_open(["A"]) == [] }

test "a starved block competes with those that share its pipes, and no others" {
  expect with_open(["A", "Low", "B"])
    == [Shortfall { problems: [:starved(3, :meters(18), 29)], timers: [1, 3] }]
}

test "one liter too many overloads a pump or a pipe" {
  problems: List<Problem> = [
    :pump_overloaded(1, 2001, 2000),
    :pipe_overloaded(2, 2001, 2000),
    :starved(3, :off_table(2), 29),
    :starved(4, :off_table(2), 0),
    :starved(6, :off_table(2), 0),
  ]
  expect with_open(["A", "B", "C", "Gate"]) == [Shortfall { problems, timers: [1, 2, 3] }]
}

test "a block behind a closed valve competes with nobody, and the valve's timer is named" {
  expect with_open(["A", "C"])
    == [Shortfall { problems: [:starved(6, :shut_off(5), 0)], timers: [0, 2] }]
}
