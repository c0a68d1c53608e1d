// The reservoir after the season's last Sunday 24:00. Only the runs that began before then draw on
// it, while the refills and the valves go on as in any week. `number` is always that next week's.
import ./balance { capacity, week_start }
import ./period { are_loads_of }
import ./plan { Plan }
import ./snapshot { overrun_draw }
import ./tank { Load, Step, Week, level_after }
import ./week

spec fn gain(plan: Plan, minute: Int) -> Int { plan.inflow(minute) - overrun_draw(plan, minute) }

spec fn level(plan: Plan, number: Int, minutes: Int) -> Int {
  decreases minutes

  if minutes <= 0 { return week_start(plan, number) }
  max(0, min(capacity(plan), level(plan, number, minutes - 1) + gain(plan, minutes - 1)))
}

pub spec fn is_dry(plan: Plan, number: Int, minute: Int) -> Bool {
  opaque

  level(plan, number, minute) + gain(plan, minute) < 0
}

// Returns a step for each period. `whole` is how that week would go if the programs kept repeating.
pub fn follow(plan: Plan, loads: [Load], whole: Week) -> List<Step> {
  proved require are_loads_of(plan, loads), whole.start == week_start(plan, whole.number)
  claim result.size == loads.size
  claim every at, step in result {
    span = loads[at].span
    (if step.dry is some(dry) { span.start <= dry.start and dry.end() == span.end() })
      and every minute in span.start..span.end() {
        is_dry(plan, whole.number, minute) == (step.dry is some(dry) and dry.start <= minute)
      }
  }

  last_runs = loads.map(load => Load { ..load, draw: load.overrun_draw })
  steps = tank.run(tank.sixtieths(plan.reservoir.capacity), whole.start, last_runs)
  prove every at, step in steps {
    every minute in loads[at].span.start..loads[at].span.end() {
      is_dry(plan, whole.number, minute) == (step.dry is some(dry) and dry.start <= minute)
    }
  } by {
    dries_steadily(plan, last_runs, whole.number, at, step, minute)
  }

  steps
}

// Leaving runs out never makes a minute dry.
pub proof fn is_no_drier(plan: Plan, number: Int, minute: Int) {
  decreases minute
  claim level(plan, number, minute) >= balance.level(plan, week_start(plan, number), minute)
  claim if is_dry(plan, number, minute) { balance.is_dry(plan, number, minute) }

  if minute > 0 { is_no_drier(plan, number, minute - 1) }
}

// The rest of this file is the proof of `follow`.

spec fn are_last_runs(plan: Plan, loads: [Load]) -> Bool {
  week.fills_week(loads.map(load => load.span)) and every load in loads {
    every minute in load.span.start..load.span.end() {
      load.refill - load.draw == gain(plan, minute)
    }
  }
}

proof fn moves_steadily(plan: Plan, number: Int, from: Int, rate: Int, minutes: Int) {
  require from >= 0, minutes >= 0, 0 <= level(plan, number, from) <= capacity(plan)
  require every minute in from..from + minutes { gain(plan, minute) == rate }
  decreases minutes
  claim level(plan, number, from + minutes)
    == max(0, min(capacity(plan), level(plan, number, from) + rate * minutes))

  if minutes > 0 { moves_steadily(plan, number, from, rate, minutes - 1) }
}

proof fn same_levels(plan: Plan, loads: [Load], number: Int, at: Int) {
  require are_last_runs(plan, loads), 0 <= at < loads.size
  require 0 <= week_start(plan, number) <= capacity(plan)
  decreases at
  claim level_after(capacity(plan), week_start(plan, number), loads, at)
    == level(plan, number, loads[at].span.start)

  if at > 0 {
    spec load = loads[at - 1]
    same_levels(plan, loads, number, at - 1)
    moves_steadily(plan, number, load.span.start, load.refill - load.draw, load.span.length)
  }
}

proof fn dries_steadily(plan: Plan, loads: [Load], number: Int, at: Int, step: Step, minute: Int) {
  require are_last_runs(plan, loads), 0 <= at < loads.size
  require 0 <= week_start(plan, number) <= capacity(plan)

  spec load = loads[at]

  require load.span.start <= minute < load.span.end()
  require step.follows(level_after(capacity(plan), week_start(plan, number), loads, at), load)

  claim is_dry(plan, number, minute) == (step.dry is some(dry) and dry.start <= minute)

  same_levels(plan, loads, number, at)
  moves_steadily(plan, number, load.span.start, load.refill - load.draw, minute - load.span.start)
  is_dry_from(step, level(plan, number, load.span.start), load, minute)
}

proof fn is_dry_from(step: Step, start: Int, load: Load, minute: Int) {
  require start >= 0, step.follows(start, load), load.span.start <= minute < load.span.end()
  claim (step.dry is some(dry) and dry.start <= minute)
    == (start + (load.refill - load.draw) * (minute + 1 - load.span.start) < 0)
}
