// The reservoir's level a minute at a time, going by the plan alone. Only claims use this module.
// Its lemmas show that following the level a period at a time comes to the same.
import ./period { are_loads_of }
import ./plan { Plan }
import ./snapshot { state_at }
import ./tank { Load, Step, is_run, level_after }
import ./week { Minute, Span, minutes_per_week }

// Volumes are in sixtieths of a liter, so a flow in liters per hour is also a volume per minute.
pub spec fn capacity(plan: Plan) -> Int { 60 * plan.reservoir.capacity }

pub spec fn gain(plan: Plan, minute: Int) -> Int {
  opaque

  plan.inflow(minute) - state_at(plan, minute).draw()
}

// The level after some minutes of a week that began at `start`.
pub spec fn level(plan: Plan, start: Int, minutes: Int) -> Int {
  decreases minutes

  if minutes <= 0 { return start }
  max(0, min(capacity(plan), level(plan, start, minutes - 1) + gain(plan, minutes - 1)))
}

// The first week has number 1.
pub spec fn week_start(plan: Plan, number: Int) -> Int {
  decreases number

  if number <= 1 { return 60 * plan.reservoir.start }
  level(plan, week_start(plan, number - 1), minutes_per_week)
}

// Whether the reservoir can't meet that minute's draw in full.
pub spec fn is_dry(plan: Plan, number: Int, minute: Int) -> Bool {
  opaque

  level(plan, week_start(plan, number), minute) + gain(plan, minute) < 0
}

pub spec fn has_dry_minute(plan: Plan, number: Int) -> Bool {
  any minute: Minute { is_dry(plan, number, minute) }
}

// How much of the draw isn't met in that week's first minutes.
pub spec fn unmet(plan: Plan, number: Int, minutes: Int) -> Int {
  decreases minutes

  if minutes <= 0 { return 0 }
  left = level(plan, week_start(plan, number), minutes - 1) + gain(plan, minutes - 1)
  unmet(plan, number, minutes - 1) + max(0, -left)
}

// How many of that week's first minutes are dry.
pub spec fn dry_count(plan: Plan, number: Int, minutes: Int) -> Int {
  decreases minutes
  claim result >= 0 and (result > 0) == any minute in 0..minutes { is_dry(plan, number, minute) }

  if minutes <= 0 { return 0 }
  dry_count(plan, number, minutes - 1) + if is_dry(plan, number, minutes - 1) { 1 } else { 0 }
}

// Whether each step gives that week's level at its period's end, what isn't met in its period, and
// just its period's dry minutes.
pub spec fn are_steps_of(plan: Plan, loads: [Load], number: Int, steps: [Step]) -> Bool {
  steps.size == loads.size and every i, step in steps {
    step.level == level(plan, week_start(plan, number), loads[i].span.end())
      and step.unmet
        == unmet(plan, number, loads[i].span.end()) - unmet(plan, number, loads[i].span.start)
      and is_dry_just_when(plan, number, loads[i].span, step.dry)
  }
}

pub spec fn is_dry_just_when(plan: Plan, number: Int, period: Span, dry: Span?) -> Bool {
  (if dry is some(span) { period.start <= span.start and span.end() == period.end() })
    and every minute in period.start..period.end() {
      is_dry(plan, number, minute) == (dry is some(span) and span.start <= minute)
    }
}

// The rest of this file is lemmas, of which the public ones are the aim.

// At a steady rate, stopping at empty or full each minute is the same as doing it once at the end.
proof fn moves_steadily(plan: Plan, start: Int, from: Int, rate: Int, minutes: Int) {
  require from >= 0, minutes >= 0, 0 <= level(plan, start, from) <= capacity(plan)
  require every minute in from..from + minutes { gain(plan, minute) == rate }
  decreases minutes
  claim level(plan, start, from + minutes)
    == max(0, min(capacity(plan), level(plan, start, from) + rate * minutes))

  if minutes > 0 { moves_steadily(plan, start, from, rate, minutes - 1) }
}

proof fn same_levels(plan: Plan, loads: [Load], start: Int, count: Int) {
  require are_loads_of(plan, loads), 0 <= start <= capacity(plan), 0 <= count <= loads.size
  decreases count
  claim if count > 0 {
    level_after(capacity(plan), start, loads, count)
      == level(plan, start, loads[count - 1].span.end())
  }

  claim if count < loads.size {
    level_after(capacity(plan), start, loads, count) == level(plan, start, loads[count].span.start)
  }

  if count > 0 {
    spec load = loads[count - 1]
    same_levels(plan, loads, start, count - 1)
    moves_steadily(plan, start, load.span.start, load.refill - load.draw, load.span.length)
  }
}

proof fn same_start(plan: Plan, loads: [Load], number: Int) {
  require are_loads_of(plan, loads)
  decreases number
  claim week_start(plan, number)
    == tank.week_start(capacity(plan), week_start(plan, 1), loads, number)

  if number > 1 {
    same_start(plan, loads, number - 1)
    same_levels(plan, loads, week_start(plan, number - 1), loads.size)
  }
}

proof fn dries_steadily(plan: Plan, loads: [Load], number: Int, at: Int, minute: Int) {
  require are_loads_of(plan, loads), 0 <= at < loads.size

  spec load = loads[at]

  require load.span.start <= minute < load.span.end()

  claim is_dry(plan, number, minute)
    == (level_after(capacity(plan), week_start(plan, number), loads, at)
        + (load.refill - load.draw) * (minute + 1 - load.span.start)
      < 0)

  same_levels(plan, loads, week_start(plan, number), at)
  moves_steadily(
    plan,
    week_start(plan, number),
    load.span.start,
    load.refill - load.draw,
    minute - load.span.start,
  )
}

proof fn falls_short_steadily(plan: Plan, number: Int, from: Int, rate: Int, minutes: Int) {
  spec before = level(plan, week_start(plan, number), from)

  require from >= 0, minutes >= 0, 0 <= before <= capacity(plan)
  require every minute in from..from + minutes { gain(plan, minute) == rate }
  decreases minutes

  claim unmet(plan, number, from + minutes)
    == unmet(plan, number, from) + max(0, -(before + rate * minutes))

  if minutes > 0 {
    falls_short_steadily(plan, number, from, rate, minutes - 1)
    moves_steadily(plan, week_start(plan, number), from, rate, minutes - 1)
  }
}

// Each week starts at the tank's level, and has a dry minute just when the tank runs dry in it.
pub proof fn weeks_agree(plan: Plan, loads: [Load], number: Int) {
  require are_loads_of(plan, loads)

  spec start = week_start(plan, number)
  claim start == tank.week_start(capacity(plan), week_start(plan, 1), loads, number)
  claim has_dry_minute(plan, number) == tank.runs_dry(capacity(plan), start, loads)

  same_start(plan, loads, number)
  prove every minute: Minute {
    if is_dry(plan, number, minute) { tank.runs_dry(capacity(plan), start, loads) }
  } by {
    week.misses_no_minute(loads.map(load => load.span), minute)
    spec at = loads.find_where(load => load.span.start <= minute < load.span.end()) else -1
    dries_steadily(plan, loads, number, at, minute)
  }

  prove every at, load in loads {
    is_dry(plan, number, load.span.end() - 1)
      == (level_after(capacity(plan), start, loads, at) + load.change() < 0)
  } by {
    dries_steadily(plan, loads, number, at, load.span.end() - 1)
  }
}

// The tank's steps for a week have that week's levels, shortages and dry minutes.
pub proof fn steps_agree(plan: Plan, loads: [Load], number: Int, steps: [Step]) {
  require are_loads_of(plan, loads)
  require is_run(capacity(plan), week_start(plan, number), loads, steps)

  claim are_steps_of(plan, loads, number, steps)

  same_start(plan, loads, number)
  prove every at, step in steps {
    step.level == level(plan, week_start(plan, number), loads[at].span.end())
  } by {
    same_levels(plan, loads, week_start(plan, number), at + 1)
  }

  prove every at, step in steps {
    step.unmet
      == unmet(plan, number, loads[at].span.end()) - unmet(plan, number, loads[at].span.start)
  } by {
    spec load = loads[at]
    falls_short_steadily(plan, number, load.span.start, load.refill - load.draw, load.span.length)
  }

  prove every at, step in steps {
    every minute in loads[at].span.start..loads[at].span.end() {
      is_dry(plan, number, minute) == (step.dry is some(span) and span.start <= minute)
    }
  } by {
    dries_steadily(plan, loads, number, at, minute)
  }
}

proof fn counts_dry_minutes(plan: Plan, number: Int, span: Span, dry: Span?, until: Int) {
  require is_dry_just_when(plan, number, span, dry), span.start <= until <= span.end()
  decreases until
  claim dry_count(plan, number, until)
    == dry_count(plan, number, span.start)
      + if dry is some(it) { max(0, until - it.start) } else { 0 }

  if until > span.start { counts_dry_minutes(plan, number, span, dry, until - 1) }
}

// Adding up a week's shortage by periods gives the same as adding it up by minutes.
pub proof fn steps_add_up(plan: Plan, loads: [Load], number: Int, steps: [Step], count: Int) {
  require are_loads_of(plan, loads),
    are_steps_of(plan, loads, number, steps),
    0 < count <= loads.size
  decreases count

  spec span = loads[count - 1].span
  claim steps[..count].sum(step => step.unmet) == unmet(plan, number, span.end())
  claim steps[..count].sum(step => step.dry_minutes()) == dry_count(plan, number, span.end())

  if count > 1 { steps_add_up(plan, loads, number, steps, count - 1) }
  counts_dry_minutes(plan, number, span, steps[count - 1].dry, span.end())
}
