// For how long each block is dry: it draws, and the reservoir is dry.
import ./balance { are_steps_of, has_dry_minute, is_dry }
import ./drawing_time { is_drawing, sum_for }
import ./period { Period, is_week_of }
import ./plan { Plan }
import ./reservoir
import ./tank { Step, Week }
import ./week { Span, minutes_per_week }
import ./worst_week

// For how many of that week's first minutes the block is dry.
pub spec fn time_dry(plan: Plan, block: Int, number: Int, minutes: Int) -> Int {
  decreases minutes
  claim 0 <= result <= balance.dry_count(plan, number, minutes)

  if minutes <= 0 { return 0 }
  last = minutes - 1
  time_dry(plan, block, number, last)
    + if is_drawing(plan, block, last) and is_dry(plan, :all_runs, number, last) { 1 } else { 0 }
}

// A block's dry minutes in the reservoir's first dry week, and in each week after it.
pub data DryTime { first_week: Int, at_first: Int, later: Int }

pub fn DryTime.in_week(self, number: Int) -> Int {
  if number < @first_week { 0 } else if number == @first_week { @at_first } else { @later }
}

pub spec fn DryTime.is_true(self, plan: Plan, block: Int) -> Bool {
  @first_week >= 1 and every number: Int {
    minutes = time_dry(plan, block, number, 7 * 24 * 60)
    (if 1 <= number < @first_week { minutes == 0 })
      and (if number == @first_week { minutes == @at_first })
      and if number > @first_week { minutes == @later }
  }
}

fn minutes_in(plan: Plan, periods: [Period], whole: Week) -> List<Int> {
  proved require is_week_of(plan, periods)
  proved require are_steps_of(plan, periods.map(it => it.load), whole.number, whole.steps)
  claim result.size == plan.network.parts.size
  claim every block, part in plan.network.parts {
    if part.kind is :block(_) {
      result[block] == time_dry(plan, block, whole.number, 7 * 24 * 60)
    }
  }

  minutes = whole.steps.map(step => step.dry_minutes())
  prove every block, part in plan.network.parts {
    if part.kind is :block(_) {
      sum_for(plan, periods, minutes, block, periods.size)
        == time_dry(plan, block, whole.number, 7 * 24 * 60)
    }
  } by {
    steps_add_up(plan, periods, whole, minutes, block, periods.size)
  }

  drawing_time.sum_by_block(plan, periods, minutes)
}

// It has an item for each part, and takes no notice of the season's end.
pub fn by_block(plan: Plan, periods: [Period]) -> List<DryTime> {
  proved require is_week_of(plan, periods)
  claim result.size == plan.network.parts.size
  claim every block, part in plan.network.parts {
    if part.kind is :block(_) { result[block].is_true(plan, block) }
  }

  loads = period.loads_of(periods)
  first = reservoir.first_dry_week(plan, loads)
    else return List.filled(plan.network.parts.size, DryTime {
      first_week: 1,
      at_first: 0,
      later: 0,
    })

  at_first = minutes_in(plan, periods, first)
  later = minutes_in(plan, periods, reservoir.week_after(plan, loads, first))
  prove every block: Int {
    every number: Int {
      if number > first.number {
        time_dry(plan, block, number, 7 * 24 * 60)
          == time_dry(plan, block, first.number + 1, 7 * 24 * 60)
      }
    }
  } by {
    repeats(plan, block, first.number, number, minutes_per_week)
  }

  List.filled_by(plan.network.parts.size, id => DryTime {
    first_week: first.number,
    at_first: at_first[id],
    later: later[id],
  })
}

// The rest of this file is lemmas.

proof fn repeats(plan: Plan, block: Int, dry: Int, later: Int, minutes: Int) {
  require 1 <= dry < later, has_dry_minute(plan, dry), minutes <= minutes_per_week
  decreases minutes
  claim time_dry(plan, block, later, minutes) == time_dry(plan, block, dry + 1, minutes)

  worst_week.later_weeks_are_alike(plan, dry, later)
  if minutes > 0 { repeats(plan, block, dry, later, minutes - 1) }
}

proof fn dries_steadily(plan: Plan, block: Int, number: Int, span: Span, step: Step, until: Int) {
  require balance.is_dry_just_when(plan, :all_runs, number, span, step.dry),
    span.start <= until <= span.end()
  require every minute in span.start..span.end() {
    is_drawing(plan, block, minute) == is_drawing(plan, block, span.start)
  }

  decreases until
  claim time_dry(plan, block, number, until)
    == time_dry(plan, block, number, span.start)
      + if is_drawing(plan, block, span.start) and step.dry is some(dry) {
        max(0, until - dry.start)
      } else {
        0
      }

  if until > span.start { dries_steadily(plan, block, number, span, step, until - 1) }
}

proof fn steps_add_up(
  plan: Plan,
  periods: [Period],
  whole: Week,
  minutes: [Int],
  block: Int,
  count: Int,
) {
  require is_week_of(plan, periods), 0 < count <= periods.size == minutes.size
  require are_steps_of(plan, periods.map(it => it.load), whole.number, whole.steps)
  require every at, step in whole.steps { minutes[at] == step.dry_minutes() }
  require 0 <= block < plan.network.parts.size, plan.network.parts[block].kind is :block(_)
  decreases count

  spec span = periods[count - 1].load.span
  claim sum_for(plan, periods, minutes, block, count)
    == time_dry(plan, block, whole.number, span.end())

  if count > 1 {
    steps_add_up(plan, periods, whole, minutes, block, count - 1)
  }

  drawing_time.draws_all_period(plan, periods, count - 1, block)
  dries_steadily(plan, block, whole.number, span, whole.steps[count - 1], span.end())
}
