// What the blocks draw beyond the week's allowance.
import ./period { Load, are_loads_of }
import ./plan { Plan }
import ./snapshot { state_at }
import ./tank { Stage, Step }
import ./week { Minute, Span, is_on }

// By how many liters the week's demand is over the allowance, counting a fraction as one.
pub spec fn overdraft(plan: Plan) -> Int {
  allowed = plan.allowance else return 0
  max(0, period.demand(plan, 7 * 24 * 60).ceil_div(60) - allowed)
}

// Whether any of that minute's draw is beyond the allowance.
pub spec fn is_overdrawn(plan: Plan, minute: Int) -> Bool {
  allowed = plan.allowance else return false
  state_at(plan, minute).draw() > 0 and period.demand(plan, minute + 1) > 60 * allowed
}

pub spec fn is_overdrawn_in(plan: Plan, span: Span) -> Bool {
  opaque

  any minute in span.start..span.end() { is_overdrawn(plan, minute) }
}

pub fn overdrawn_liters(plan: Plan, loads: [Load]) -> Int {
  proved require are_loads_of(plan, loads)
  claim result == overdraft(plan)

  allowed = plan.allowance else return 0
  max(0, period.weekly_liters(plan, loads) - allowed)
}

// `by_period` has the overdrawn part of each period, if it has one.
pub data Excess { liters: Int, by_period: List<Span?> }

pub fn Excess.times(self) -> List<Span> { @by_period.filter_map(span => span) }

// It's overdrawn just when a tank would be dry that held the allowance on Monday, and got no
// refill.
pub fn excess(plan: Plan, loads: [Load]) -> Excess? {
  proved require are_loads_of(plan, loads)
  claim (result is not none) == (overdraft(plan) > 0)
  claim if result is some(found) {
    found.liters == overdraft(plan)
      and every minute: Minute { is_on(found.times(), minute) == is_overdrawn(plan, minute) }
  }

  claim if result is some(found) { found.by_period.size == loads.size }
  claim every at, load in loads {
    is_overdrawn_in(plan, load.span) == (result is some(found) and found.by_period[at] is not none)
  }

  full = tank.sixtieths(try plan.allowance)
  draws = loads.map(load => Stage { span: load.span, refill: 0, draw: load.draw })
  steps = tank.run(full, full, draws)
  prove every at, step in steps {
    is_overdrawn_in(plan, loads[at].span) == (step.dry is not none)
  } by {
    spec span = loads[at].span
    prove every minute in span.start..span.end() {
      if is_overdrawn(plan, minute) { step.dry is not none }
    } by {
      overdraws_in_period(plan, loads, steps, at, minute)
    }

    overdraws_in_period(plan, loads, steps, at, span.end() - 1)
  }

  liters = overdrawn_liters(plan, loads)
  if liters == 0 { return none }

  found = Excess { liters, by_period: steps.map(step => step.dry) }
  prove every minute: Minute { is_on(found.times(), minute) == is_overdrawn(plan, minute) } by {
    week.misses_no_minute(loads.map(load => load.span), minute)
    prove every at, step in steps {
      (step.dry is some(dry) and is_on([dry], minute))
        == (loads[at].span.start <= minute < loads[at].span.end() and is_overdrawn(plan, minute))
    } by {
      // The minute lies in one period, and this settles it there.
      overdraws_in_period(plan, loads, steps, at, minute)
    }
  }

  found
}

// The allowance's tank is dry in just the overdrawn minutes of a period.
proof fn overdraws_in_period(plan: Plan, loads: [Load], steps: [Step], at: Int, minute: Minute) {
  spec full = 60 * (plan.allowance else 0)
  spec draws = loads.map(load => Stage { span: load.span, refill: 0, draw: load.draw })

  require are_loads_of(plan, loads), plan.allowance is not none, 0 <= at < loads.size
  require tank.is_run(full, full, draws, steps)

  spec span = loads[at].span
  claim (steps[at].dry is some(dry) and is_on([dry], minute))
    == (span.start <= minute < span.end() and is_overdrawn(plan, minute))

  prove every load in loads { load.draw == state_at(plan, load.span.start).draw() }
  tank.only_drains(full, draws, steps, at)
  if at > 0 { period.draws_add_up(plan, loads, at) }
  if span.start <= minute < span.end() {
    period.draws_steadily(plan, span.start, loads[at].draw, minute + 1 - span.start)
    prove is_overdrawn(plan, minute)
      == (loads[at].draw * (minute + 1 - span.start) > tank.level_after(full, full, draws, at))
  }
}
