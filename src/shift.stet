// Finds the smallest allowed shift for one block's line. The rules are in shift_rules.stet.
import ./allowance
import ./period { Load, are_loads_of }
import ./plan { Plan, TimerId }
import ./reservoir { Shortage }
import ./shift_rules { can_shift, is_allowed, is_free }
import ./trial { Trial }
import ./week { Minute, Span, is_on, minutes_per_day, minutes_per_hour }

const step_minutes = 15
const max_steps = 84 * minutes_per_hour / step_minutes

// Rule 1.
fn stays_one_line(runs: [Span], shift: Int) -> Bool {
  claim result == shift_rules.change_days_alike(runs, shift)

  days = runs.map(run => (run.start % minutes_per_day + shift).floor_div(minutes_per_day))
  days.all(it => it == days[0])
}

// The hours that rule 2 keeps the line out of.
fn barred_spans(plan: Plan, id: TimerId) -> List<Span> {
  require id < plan.timers.size
  claim every minute: Minute { is_on(result, minute) == not is_free(plan, id, minute) }

  var barred = if plan.windows.is_empty() { List<Span>() } else { week.gaps(plan.windows) }
  for other, timer in plan.timers {
    if other != id and timer.part == plan.timers[id].part { barred.extend(timer.runs) }
  }

  barred
}

// How the water lasts. `dry` is the first dry week, if `check` lists the reservoir.
data Water { overdraft: Int, dry: Shortage? }

spec fn Water.is_true(self, plan: Plan) -> Bool {
  opaque

  @overdraft == allowance.overdraft(plan) and reservoir.is_listed_shortage(plan, @dry)
}

fn Water.new(plan: Plan, loads: [Load]) -> Water {
  proved require are_loads_of(plan, loads)
  claim result.is_true(plan)

  Water {
    overdraft: allowance.overdrawn_liters(plan, loads),
    dry: reservoir.listed_shortage(plan, loads),
  }
}

// Rules 5 and 6.
fn Water.is_no_worse_than(self, other: Water) -> Bool {
  if @overdraft > other.overdraft { return false }
  dry = @dry else return true
  was = other.dry else return false
  dry.week > was.week or (dry.week == was.week and dry.liters <= was.liters)
}

proof fn compares_rightly(before: Plan, was: Water, after: Plan, now: Water) {
  require was.is_true(before), now.is_true(after)
  claim now.is_no_worse_than(was) == shift_rules.water_fares_no_worse(before, after)
}

// The plan with the line moved by `shift` minutes, and its week's loads.
pub data Move { shift: Int, plan: Plan, loads: List<Load> }

// Whether the shift is smaller than the other, or as small and no later.
spec fn comes_first(shift: Int, other: Int) -> Bool {
  max(shift, -shift) < max(other, -other) or shift == other or (shift == -other and shift < 0)
}

// `barred` and `water` are the plan's before the move. `after` is only there to save copying the
// plan for each shift.
fn try_shift(
  edit trial: Trial,
  barred: [Span],
  water: Water,
  edit after: Plan,
  shift: Int,
) -> Move? {
  proved require after.differs_only_in(trial.before, trial.id), water.is_true(trial.before)
  proved require every minute: Minute {
    is_on(barred, minute) == not is_free(trial.before, trial.id, minute)
  }

  proved require shift % 15 == 0, 0 < max(shift, -shift) <= 84 * 60
  claim identical(trial.before, old trial.before) and trial.id == old trial.id
  claim after.differs_only_in(trial.before, trial.id)
  claim (result is not none) == can_shift(trial.before, trial.id, shift)
  claim if result is some(move) {
    move.shift == shift
      and is_allowed(trial.before, move.plan, trial.id, shift)
      and are_loads_of(move.plan, move.loads)
  }

  runs = trial.before.timers[trial.id].runs
  after.set_runs(trial.id, runs.map(run => run.shifted(shift)))
  proof shift_rules.has_one_outcome(trial.before, after, trial.id, shift)
  if not stays_one_line(runs, shift) { return none }

  is_barred = week.overlap(after.timers[trial.id].runs, barred)
  prove is_barred
    == not shift_rules.are_in_free_hours(trial.before, trial.id, after.timers[trial.id].runs)
  if is_barred { return none }

  loads = try trial.loads_after(after)
  new_water = Water(after, loads)
  proof compares_rightly(trial.before, water, after, new_water)
  if not new_water.is_no_worse_than(water) { return none }
  Move { shift, plan: after, loads }
}

pub fn find(before: Plan, loads: [Load], id: TimerId) -> Move? {
  proved require are_loads_of(before, loads), before.is_block_line(id)
  claim if result is some(move) {
    is_allowed(before, move.plan, id, move.shift) and are_loads_of(move.plan, move.loads)
  }

  claim every shift: Int {
    if can_shift(before, id, shift) { result is some(move) and comes_first(move.shift, shift) }
  }

  barred = barred_spans(before, id)
  water = Water(before, loads)
  var trial = Trial(before, loads, id)
  var after = copy before
  for steps in 1..max_steps + 1 {
    invariant every shift: Int {
      if can_shift(before, id, shift) { max(shift, -shift) >= 15 * steps }
    }

    size = steps * step_minutes
    if try_shift(edit trial, barred, water, edit after, -size) is some(move) { return move }

    if try_shift(edit trial, barred, water, edit after, size) is some(move) { return move }
  }

  none
}
