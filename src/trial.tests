import ./model { Model }
import ./model_fit { Estate }
import ./reader { read_plan }
import ./vineyards { Program, Time, Vineyard }

// The loads' draws, if the plan's last line had just this run.
fn draws_if_moved(text: Str, start: Minute, length: Int) -> List<Int>? {
  before = read_plan(text)
  id = before.timers.size - 1
  var after = copy before, trial = Trial(before, period.week_loads(before), id)
  after.set_runs(id, [Span { start, length }])
  (try trial.loads_after(after)).map(load => load.draw)
}

// Syrah gets 10 m by itself, and 20 m beside Merlot. Dead is always starved.
const rising = """
  reservoir Dam elevation=0 capacity=0
  curve rising 0:0 2000:20
  pump P from=Dam curve=rising
  block Merlot from=P elevation=0 flow=1000 needs=0
  block Syrah from=P elevation=0 flow=1000 needs=15
  block Dead from=Dam elevation=0 flow=1 needs=1
  timer Dead Mon 00:00 for 168h
  timer Syrah Mon 01:00 for 1h
  timer Merlot Mon 00:00 for 2h
  """

test "a line can't leave a minute in which another block would then be starved" {
  expect draws_if_moved(rising, 60, 120) == [1, 2001, 1001, 1]
  expect draws_if_moved(rising, 61, 120) is none
}

test "a line can't go where it clashes, even if that starves nothing new" {
  expect draws_if_moved(
    rising.replace("Dead from=Dam elevation=0", "Dead from=P elevation=99"),
    60,
    60,
  ) is none
}

fn rates_by_minute(loads: [Load]) -> List<(Int, Int, Int)> {
  loads.flat_map(load => List.filled(load.span.length, (load.refill, load.draw, load.overrun_draw)))
}

test "what's remembered from other tries changes nothing" (vineyard: Vineyard, times: [Time; 4]) {
  before = read_plan(vineyard.plan_text())
  id = before.timers.find_where(timer => before.is_block(timer.part)) else return
  var after = copy before, trial = Trial(before, period.week_loads(before), id)
  for time in times {
    after.set_runs(id, [Span { start: time.minute(), length: 400 }])
    found = trial.loads_after(after)
    var fresh = Trial(before, period.week_loads(before), id)
    expect found == fresh.loads_after(after)
    if found is some(loads) {
      expect rates_by_minute(loads) == rates_by_minute(period.week_loads(after))
    }
  }
}

test "the model rules out the same moves, whatever was tried before" (
  estate: Estate,
  times: [Time; 4],
) {
  vineyard = estate.gated().vineyard
  before = read_plan(vineyard.plan_text())
  id = before.timers.find_where(timer => before.is_block(timer.part)) else return
  was = Model(vineyard)
  var after = copy before, trial = Trial(before, period.week_loads(before), id)
  for time in times {
    var moved = copy vineyard
    moved.programs[id] = Program { ..vineyard.programs[id], start: time }
    after.set_runs(id, read_plan(moved.plan_text()).timers[id].runs)
    expect (trial.loads_after(after) is not none) == model_fit.suits_network(was, Model(moved), id)
  }
}
