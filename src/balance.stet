// The reservoir's level a minute at a time, going by the plan alone. Only claims use this module.
// Its lemmas show that following the level a period at a time comes to the same.
import ./period { Load, are_loads_of }
import ./plan { Plan }
import ./snapshot { overrun_draw, state_at }
import ./tank { Stage, Step, is_run, level_after }
import ./week { Minute, Span, minutes_per_week }

// Volumes are in sixtieths of a liter, so a flow in liters per hour is also a volume per minute.
pub spec fn capacity(plan: Plan) -> Int { 60 * plan.reservoir.capacity }

// Which of the blocks' runs draw on the reservoir in a week. After the season's last Sunday 24:00
// only the overruns do, while the refills and the valves go on as in any week.
pub type Counted = all_runs | overruns

pub spec fn gain(plan: Plan, counted: Counted, minute: Int) -> Int {
  opaque

  plan.inflow(minute) - match counted {
    :all_runs => state_at(plan, minute).draw()
    :overruns => overrun_draw(plan, minute)
  }
}

// The level after some minutes of a week that began at `start`.
pub spec fn level(plan: Plan, counted: Counted, start: Int, minutes: Int) -> Int {
  decreases minutes

  if minutes <= 0 { return start }
  left = level(plan, counted, start, minutes - 1) + gain(plan, counted, minutes - 1)
  max(0, min(capacity(plan), left))
}

// The first week has number 1.
pub spec fn week_start(plan: Plan, number: Int) -> Int {
  decreases number

  if number <= 1 { return 60 * plan.reservoir.start }
  level(plan, :all_runs, week_start(plan, number - 1), minutes_per_week)
}

// Whether the reservoir can't meet that minute's draw in full.
pub spec fn is_dry(plan: Plan, counted: Counted, number: Int, minute: Int) -> Bool {
  opaque

  level(plan, counted, week_start(plan, number), minute) + gain(plan, counted, minute) < 0
}

pub spec fn has_dry_minute(plan: Plan, number: Int) -> Bool {
  any minute: Minute { is_dry(plan, :all_runs, number, minute) }
}

// How much of the draw isn't met in that week's first minutes.
pub spec fn unmet(plan: Plan, number: Int, minutes: Int) -> Int {
  decreases minutes

  if minutes <= 0 { return 0 }
  left = level(plan, :all_runs, week_start(plan, number), minutes - 1)
    + gain(plan, :all_runs, minutes - 1)
  unmet(plan, number, minutes - 1) + max(0, -left)
}

// How many of that week's first minutes are dry.
pub spec fn dry_count(plan: Plan, number: Int, minutes: Int) -> Int {
  decreases minutes
  claim result >= 0
    and (result > 0) == any minute in 0..minutes { is_dry(plan, :all_runs, number, minute) }

  if minutes <= 0 { return 0 }
  dry_count(plan, number, minutes - 1)
    + if is_dry(plan, :all_runs, number, minutes - 1) { 1 } else { 0 }
}

// Whether each step gives that week's level at its period's end, what isn't met in its period, and
// just its period's dry minutes.
pub spec fn are_steps_of(plan: Plan, loads: [Load], number: Int, steps: [Step]) -> Bool {
  steps.size == loads.size and every i, step in steps {
    step.level == level(plan, :all_runs, week_start(plan, number), loads[i].span.end())
      and step.unmet
        == unmet(plan, number, loads[i].span.end()) - unmet(plan, number, loads[i].span.start)
      and is_dry_just_when(plan, :all_runs, number, loads[i].span, step.dry)
  }
}

// Whether `dry` is the last part of the period, and has just its dry minutes.
pub spec fn is_dry_just_when(
  plan: Plan,
  counted: Counted,
  number: Int,
  period: Span,
  dry: Span?,
) -> Bool {
  (if dry is some(span) { period.start <= span.start and span.end() == period.end() })
    and every minute in period.start..period.end() {
      is_dry(plan, counted, number, minute) == (dry is some(span) and span.start <= minute)
    }
}

// Whether the stages fill the week, and each gains what the reservoir does in all its minutes.
pub spec fn are_stages_of(plan: Plan, counted: Counted, stages: [Stage]) -> Bool {
  week.fills_week(stages.map(stage => stage.span)) and every stage in stages {
    every minute in stage.span.start..stage.span.end() {
      stage.refill - stage.draw == gain(plan, counted, minute)
    }
  }
}

// The rest of this file is lemmas, of which the public ones are the aim.

// Leaving runs out never makes a minute dry.
pub proof fn overruns_are_no_drier(plan: Plan, number: Int, minute: Int) {
  decreases minute

  spec start = week_start(plan, number)
  claim level(plan, :overruns, start, minute) >= level(plan, :all_runs, start, minute)
  claim if is_dry(plan, :overruns, number, minute) { is_dry(plan, :all_runs, number, minute) }

  if minute > 0 { overruns_are_no_drier(plan, number, minute - 1) }
}

// At a steady rate, stopping at empty or full each minute is the same as doing it once at the end.
proof fn moves_steadily(
  plan: Plan,
  counted: Counted,
  start: Int,
  from: Int,
  rate: Int,
  minutes: Int,
) {
  require from >= 0, minutes >= 0, 0 <= level(plan, counted, start, from) <= capacity(plan)
  require every minute in from..from + minutes { gain(plan, counted, minute) == rate }
  decreases minutes
  claim level(plan, counted, start, from + minutes)
    == max(0, min(capacity(plan), level(plan, counted, start, from) + rate * minutes))

  if minutes > 0 {
    moves_steadily(plan, counted, start, from, rate, minutes - 1)
  }
}

proof fn same_levels(plan: Plan, counted: Counted, stages: [Stage], start: Int, count: Int) {
  require are_stages_of(plan, counted, stages),
    0 <= start <= capacity(plan),
    0 <= count <= stages.size
  decreases count
  claim if count > 0 {
    level_after(capacity(plan), start, stages, count)
      == level(plan, counted, start, stages[count - 1].span.end())
  }

  claim if count < stages.size {
    level_after(capacity(plan), start, stages, count)
      == level(plan, counted, start, stages[count].span.start)
  }

  if count > 0 {
    spec stage = stages[count - 1]
    same_levels(plan, counted, stages, start, count - 1)
    moves_steadily(
      plan,
      counted,
      start,
      stage.span.start,
      stage.refill - stage.draw,
      stage.span.length,
    )
  }
}

proof fn same_start(plan: Plan, stages: [Stage], number: Int) {
  require are_stages_of(plan, :all_runs, stages)
  decreases number
  claim week_start(plan, number)
    == tank.week_start(capacity(plan), week_start(plan, 1), stages, number)

  if number > 1 {
    same_start(plan, stages, number - 1)
    same_levels(plan, :all_runs, stages, week_start(plan, number - 1), stages.size)
  }
}

proof fn dries_steadily(
  plan: Plan,
  counted: Counted,
  stages: [Stage],
  number: Int,
  at: Int,
  minute: Int,
) {
  require are_stages_of(plan, counted, stages), 0 <= at < stages.size

  spec stage = stages[at]

  require stage.span.start <= minute < stage.span.end()

  claim is_dry(plan, counted, number, minute)
    == (level_after(capacity(plan), week_start(plan, number), stages, at)
        + (stage.refill - stage.draw) * (minute + 1 - stage.span.start)
      < 0)

  same_levels(plan, counted, stages, week_start(plan, number), at)
  moves_steadily(
    plan,
    counted,
    week_start(plan, number),
    stage.span.start,
    stage.refill - stage.draw,
    minute - stage.span.start,
  )
}

proof fn falls_short_steadily(plan: Plan, number: Int, from: Int, rate: Int, minutes: Int) {
  spec before = level(plan, :all_runs, week_start(plan, number), from)

  require from >= 0, minutes >= 0, 0 <= before <= capacity(plan)
  require every minute in from..from + minutes { gain(plan, :all_runs, minute) == rate }
  decreases minutes

  claim unmet(plan, number, from + minutes)
    == unmet(plan, number, from) + max(0, -(before + rate * minutes))

  if minutes > 0 {
    falls_short_steadily(plan, number, from, rate, minutes - 1)
    moves_steadily(plan, :all_runs, week_start(plan, number), from, rate, minutes - 1)
  }
}

// Each week starts at the tank's level, and has a dry minute just when the tank runs dry in it.
pub proof fn weeks_agree(plan: Plan, stages: [Stage], number: Int) {
  require are_stages_of(plan, :all_runs, stages)

  spec start = week_start(plan, number)
  claim start == tank.week_start(capacity(plan), week_start(plan, 1), stages, number)
  claim has_dry_minute(plan, number) == tank.runs_dry(capacity(plan), start, stages)

  same_start(plan, stages, number)
  prove every minute: Minute {
    if is_dry(plan, :all_runs, number, minute) { tank.runs_dry(capacity(plan), start, stages) }
  } by {
    week.misses_no_minute(stages.map(stage => stage.span), minute)
    spec at = stages.find_where(stage => stage.span.start <= minute < stage.span.end()) else -1
    dries_steadily(plan, :all_runs, stages, number, at, minute)
  }

  prove every at, stage in stages {
    is_dry(plan, :all_runs, number, stage.span.end() - 1)
      == (level_after(capacity(plan), start, stages, at) + stage.change() < 0)
  } by {
    dries_steadily(plan, :all_runs, stages, number, at, stage.span.end() - 1)
  }
}

proof fn is_dry_from(step: Step, start: Int, stage: Stage, minute: Int) {
  require start >= 0, step.follows(start, stage), stage.span.start <= minute < stage.span.end()
  claim (step.dry is some(dry) and dry.start <= minute)
    == (start + (stage.refill - stage.draw) * (minute + 1 - stage.span.start) < 0)
}

// The tank's steps for a week have just that week's dry minutes, whichever runs are counted.
pub proof fn dry_minutes_agree(
  plan: Plan,
  counted: Counted,
  stages: [Stage],
  number: Int,
  steps: [Step],
) {
  spec start = week_start(plan, number)

  require are_stages_of(plan, counted, stages), is_run(capacity(plan), start, stages, steps)

  claim every at, step in steps {
    is_dry_just_when(plan, counted, number, stages[at].span, step.dry)
  }

  prove every at, step in steps {
    every minute in stages[at].span.start..stages[at].span.end() {
      is_dry(plan, counted, number, minute) == (step.dry is some(span) and span.start <= minute)
    }
  } by {
    dries_steadily(plan, counted, stages, number, at, minute)
    is_dry_from(step, level_after(capacity(plan), start, stages, at), stages[at], minute)
  }
}

// In a week of all the runs, they have its levels and shortages too.
pub proof fn steps_agree(plan: Plan, loads: [Load], stages: [Stage], number: Int, steps: [Step]) {
  require are_stages_of(plan, :all_runs, stages)
  require stages.size == loads.size, every at, stage in stages { stage.span == loads[at].span }
  require is_run(capacity(plan), week_start(plan, number), stages, steps)

  claim are_steps_of(plan, loads, number, steps)

  prove every at, step in steps {
    step.level == level(plan, :all_runs, week_start(plan, number), loads[at].span.end())
  } by {
    same_levels(plan, :all_runs, stages, week_start(plan, number), at + 1)
  }

  prove every at, step in steps {
    step.unmet
      == unmet(plan, number, loads[at].span.end()) - unmet(plan, number, loads[at].span.start)
  } by {
    spec it = stages[at]
    falls_short_steadily(plan, number, it.span.start, it.refill - it.draw, it.span.length)
  }

  dry_minutes_agree(plan, :all_runs, stages, number, steps)
}

proof fn counts_dry_minutes(plan: Plan, number: Int, span: Span, dry: Span?, until: Int) {
  require is_dry_just_when(plan, :all_runs, number, span, dry), span.start <= until <= span.end()
  decreases until
  claim dry_count(plan, number, until)
    == dry_count(plan, number, span.start)
      + if dry is some(it) { max(0, until - it.start) } else { 0 }

  if until > span.start { counts_dry_minutes(plan, number, span, dry, until - 1) }
}

// Adding up a week's shortage by periods gives the same as adding it up by minutes.
pub proof fn steps_add_up(plan: Plan, loads: [Load], number: Int, steps: [Step], count: Int) {
  require are_loads_of(plan, loads),
    are_steps_of(plan, loads, number, steps),
    0 < count <= loads.size
  decreases count

  spec span = loads[count - 1].span
  claim steps[..count].sum(step => step.unmet) == unmet(plan, number, span.end())
  claim steps[..count].sum(step => step.dry_minutes()) == dry_count(plan, number, span.end())

  if count > 1 { steps_add_up(plan, loads, number, steps, count - 1) }
  counts_dry_minutes(plan, number, span, steps[count - 1].dry, span.end())
}
