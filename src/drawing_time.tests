import ./model { Model }
import ./model_fit { Estate }
import ./reader { read_plan }
import ./vineyards { Program, Time }

test "the gains are the model's, whatever was tried before" (estate: Estate, times: [Time; 4]) {
  vineyard = estate.gated().vineyard
  before = read_plan(vineyard.plan_text())
  was = Model(vineyard)
  earlier = no_gains(before)
  var tally = Tally(before, before, earlier, 0)
  for time in times {
    var moved = copy vineyard
    moved.programs[0] = Program { ..vineyard.programs[0], start: time }
    now = Model(moved)
    gains = List.filled_by(earlier.size, id => now.minutes_drawing(id) - was.minutes_drawing(id))

    var after = copy before
    after.set_runs(0, read_plan(moved.plan_text()).timers[0].runs)
    expect tally.gains_after(after) == if gains.all(gain => gain >= 0) { gains } else { none }
  }
}
