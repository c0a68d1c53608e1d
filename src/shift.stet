// Finds the smallest allowed shift for one block's line. The rules are numbered as in NOTES.md.
import ./allowance
import ./plan { Plan, TimerId }
import ./reservoir { Shortage }
import ./tank { Load }
import ./trial { Trial }
import ./week { Span, minutes_per_day, minutes_per_hour }

const step_minutes = 15
const max_steps = 84 * minutes_per_hour / step_minutes

// Rule 1.
fn stays_one_line(runs: [Span], shift: Int) -> Bool {
  days = runs.map(run => (run.start % minutes_per_day + shift).floor_div(minutes_per_day))
  days.all(it => it == days[0])
}

// The hours that rule 2 keeps the line out of.
fn barred_spans(plan: Plan, id: TimerId) -> List<Span> {
  var barred = List<Span>()
  if not plan.windows.is_empty() {
    barred = week.divide(plan.windows)
      .filter(span => not plan.windows.any(window => window.covers(span.start)))
  }

  for other, timer in plan.timers {
    if other != id and timer.part == plan.timers[id].part { barred.extend(timer.runs) }
  }

  barred
}

// How the water lasts. `dry` is the first dry week, if `check` lists the reservoir.
data Water { overdraft: Int, dry: Shortage? }

fn Water.new(plan: Plan, loads: [Load]) -> Water {
  Water {
    overdraft: allowance.overdrawn_liters(plan, loads),
    dry: reservoir.listed_shortage(plan, loads),
  }
}

// Rules 5 and 6.
fn Water.is_no_worse_than(self, before: Water) -> Bool {
  if @overdraft > before.overdraft { return false }
  dry = @dry else return true
  was = before.dry else return false
  dry.week > was.week or (dry.week == was.week and dry.liters <= was.liters)
}

// The plan with the line moved by `shift` minutes, and its week's loads.
pub data Move { shift: Int, plan: Plan, loads: List<Load> }

pub fn find(before: Plan, loads: [Load], id: TimerId) -> Move? {
  runs = before.timers[id].runs
  barred = barred_spans(before, id)
  water = Water(before, loads)
  var trial = Trial(before, loads, id), after = copy before
  for steps in 1..=max_steps {
    for shift in [-steps * step_minutes, steps * step_minutes] {
      if not stays_one_line(runs, shift) { continue }

      shifted = runs.map(run => run.shifted(shift))
      if shifted.any(run => barred.any(span => run.overlaps(span))) { continue }

      after.set_runs(id, shifted)
      new_loads = trial.loads_after(after) else continue
      if Water(after, new_loads).is_no_worse_than(water) {
        return Move { shift, plan: after, loads: new_loads }
      }
    }
  }

  none
}
