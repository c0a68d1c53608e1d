// What becomes of the reservoir as the week repeats.
import ./balance { are_steps_of, has_dry_minute }
import ./period { Period, is_week_of }
import ./plan { Plan }
import ./tank { Step, Week, sixtieths }
import ./week { Span, minutes_per_week }

// Returns a step for each period.
pub fn first_week(plan: Plan, periods: [Period]) -> List<Step> {
  proved require is_week_of(plan, periods)
  claim are_steps_of(plan, periods, 1, result)

  loads = periods.map(period => period.load)
  steps = tank.run(sixtieths(plan.reservoir.capacity), sixtieths(plan.reservoir.start), loads)
  proof balance.steps_agree(plan, periods, 1, steps)
  steps
}

// It may be after the season's end.
pub fn first_dry_week(plan: Plan, periods: [Period]) -> Week? {
  proved require is_week_of(plan, periods)
  claim if result is some(dry) {
    dry.number >= 1
      and has_dry_minute(plan, dry.number)
      and are_steps_of(plan, periods, dry.number, dry.steps)
  }

  claim every number: Int {
    if number >= 1 and has_dry_minute(plan, number) { result is some(dry) and dry.number <= number }
  }

  loads = periods.map(period => period.load)
  found =
    tank.first_dry_week(sixtieths(plan.reservoir.capacity), sixtieths(plan.reservoir.start), loads)
  prove every number: Int {
    has_dry_minute(plan, number)
      == tank.is_dry_week(60 * plan.reservoir.capacity, 60 * plan.reservoir.start, loads, number)
  } by {
    balance.weeks_agree(plan, periods, number)
  }

  if found is some(dry) {
    proof balance.weeks_agree(plan, periods, dry.number)
    proof balance.steps_agree(plan, periods, dry.number, dry.steps)
  }

  found
}

// For how many minutes of the next week the blocks' programs run on.
fn overrun(plan: Plan) -> Int {
  var latest_end = minutes_per_week
  for timer in plan.timers {
    if not plan.is_block(timer.part) { continue }
    for run in timer.runs { latest_end = max(latest_end, run.end()) }
  }

  latest_end - minutes_per_week
}

// `period` is a position in the week's periods.
pub data DrySpell { week: Int, period: Size, span: Span }

fn spells_in(plan: Plan, dry_week: Week, before: Int) -> List<DrySpell> {
  // The season lasts until its last week's programs have finished.
  season_end = match plan.season {
    some(weeks) if dry_week.number == weeks + 1 => overrun(plan)
    some(weeks) if dry_week.number > weeks => 0
    else => minutes_per_week
  }

  var spells = List<DrySpell>()
  for period, step in dry_week.steps {
    if step.dry is some(span) and span.start < min(before, season_end) {
      spells.push(DrySpell { week: dry_week.number, period, span })
    }
  }

  spells
}

// The dry spells of the first week that has any, and of its programs that run on into the next.
pub fn dry_spells(plan: Plan, periods: [Period]) -> List<DrySpell> {
  proved require is_week_of(plan, periods)

  dry_week = first_dry_week(plan, periods) else return []
  steps = tank.run(
    sixtieths(plan.reservoir.capacity),
    tank.final_level(dry_week.steps),
    periods.map(period => period.load),
  )

  next_week = Week { number: dry_week.number + 1, steps }
  spells_in(plan, dry_week, before: minutes_per_week)
    + spells_in(plan, next_week, before: overrun(plan))
}
