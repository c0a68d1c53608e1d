// A store of water that's drawn on and refilled through the week.
import ./units { Liters, max_liters }
import ./week { Span, minutes_per_hour, minutes_per_week }

// Sixtieths of a liter. A flow of 1 L/h moves one each minute, so volumes never need rounding.
pub type Sixtieths = Int

pub fn sixtieths(liters: Liters) -> Sixtieths { liters * minutes_per_hour }
pub fn liters_down(volume: Sixtieths) -> Int { volume.floor_div(minutes_per_hour) }
pub fn liters_up(volume: Sixtieths) -> Int { volume.ceil_div(minutes_per_hour) }

// Whether a whole week of that flow, on top of the largest tank, fits in an Int.
pub spec fn can_count(flow: Int) -> Bool {
  flow * minutes_per_week + max_liters * minutes_per_hour <= Int.max_value()
}

// A stretch of time with steady flows in and out, in liters per hour.
pub data Stage { span: Span, refill: Int, draw: Int }

// How a stage leaves the tank. `dry` is the part of its span when the draw isn't met in full.
pub data Step { level: Sixtieths, spilled: Sixtieths = 0, unmet: Sixtieths = 0, dry: Span? = none }

pub fn Step.dry_minutes(self) -> Int {
  if @dry is some(span) { span.length } else { 0 }
}

fn step(capacity: Sixtieths, level: Sixtieths, stage: Stage) -> Step {
  require 0 <= level <= capacity
  spec minutes = stage.span.length

  // No water appears or vanishes.
  claim level + stage.refill * minutes
    == result.level + result.spilled + (stage.draw * minutes - result.unmet)
  claim 0 <= result.level <= capacity
  claim result.spilled == 0 or (result.spilled > 0 and result.level == capacity)
  claim result.unmet == 0 or (result.unmet > 0 and result.level == 0)

  // It's dry from the first minute by whose end more has been asked for than there was.
  claim every minute in 1..=minutes {
    (stage.draw * minute > level + stage.refill * minute)
      == (result.dry is some(dry) and dry.start < stage.span.start + minute <= dry.end())
  }

  claim if result.dry is some(dry) {
    result.unmet > 0 and stage.span.start <= dry.start and dry.end() == stage.span.end()
  } else {
    result.unmet == 0
  }

  gain = stage.refill - stage.draw
  balance = level + gain * stage.span.length
  if balance > capacity { return Step { level: capacity, spilled: balance - capacity } }
  if balance >= 0 { return Step { level: balance } }

  lasts = level / -gain
  dry = Span { start: stage.span.start + lasts, length: stage.span.length - lasts }
  Step { level: 0, unmet: -balance, dry }
}

// What the stage adds to a tank that has room and doesn't run dry.
pub spec fn Stage.change(self) -> Int { (@refill - @draw) * @span.length }

// The level after the first `count` stages.
pub spec fn level_after(capacity: Int, start: Int, stages: [Stage], count: Int) -> Int {
  decreases count
  claim if 0 <= start <= capacity { 0 <= result <= capacity }

  if not 0 < count <= stages.size { return start }
  max(
    0,
    min(capacity, level_after(capacity, start, stages, count - 1) + stages[count - 1].change()),
  )
}

pub spec fn runs_dry(capacity: Int, start: Int, stages: [Stage]) -> Bool {
  any i, stage in stages { level_after(capacity, start, stages, i) + stage.change() < 0 }
}

// Whether there's a step for each stage, which takes over the level that the one before it left.
pub spec fn is_run(capacity: Int, start: Int, stages: [Stage], steps: [Step]) -> Bool {
  steps.size == stages.size and every i, it in steps {
    it.level == level_after(capacity, start, stages, i + 1)
      and it.follows(level_after(capacity, start, stages, i), stages[i])
  }
}

// Whether the step is short by what the stage asks for beyond the level, from the first such
// minute.
pub spec fn Step.follows(self, level: Int, stage: Stage) -> Bool {
  @unmet == max(0, -(level + stage.change())) and match @dry {
    none => @unmet == 0
    some(dry) => stage.draw > stage.refill
      and @unmet > 0
      and dry.start == stage.span.start + level / (stage.draw - stage.refill)
      and dry.end() == stage.span.end()
  }
}

// Returns a step for each stage.
pub fn run(capacity: Sixtieths, start: Sixtieths, stages: [Stage]) -> List<Step> {
  require 0 <= start <= capacity
  claim is_run(capacity, start, stages, result)

  var steps = List<Step>(), level = start
  steps.reserve(stages.size)  // `fit` comes here for every shift that it tries.
  for done, stage in stages {
    invariant level == level_after(capacity, start, stages, done) and steps.size == done
    invariant every i, it in steps {
      it.level == level_after(capacity, start, stages, i + 1)
        and it.follows(level_after(capacity, start, stages, i), stages[i])
    }

    next = step(capacity, level, stage)
    level = next.level
    steps.push(next)
  }

  steps
}

pub fn final_level(steps: [Step]) -> Sixtieths { steps[steps.size - 1].level }

// The first week has number 1. `start` is the level that it begins with.
pub data Week { number: Int, start: Sixtieths, steps: List<Step> }

// The level at the start of a week, found by running every week before it.
pub spec fn week_start(capacity: Int, start: Int, stages: [Stage], number: Int) -> Int {
  decreases number
  claim if 0 <= start <= capacity { 0 <= result <= capacity }

  if number <= 1 { return start }
  level_after(capacity, week_start(capacity, start, stages, number - 1), stages, stages.size)
}

pub spec fn is_dry_week(capacity: Int, start: Int, stages: [Stage], number: Int) -> Bool {
  runs_dry(capacity, week_start(capacity, start, stages, number), stages)
}

// The first week in which the tank runs dry, if the same stages come every week.
pub fn first_dry_week(capacity: Sixtieths, start: Sixtieths, stages: [Stage]) -> Week? {
  require not stages.is_empty(), 0 <= start <= capacity
  claim if result is some(week) {
    week.number >= 1
      and is_dry_week(capacity, start, stages, week.number)
      and week.start == week_start(capacity, start, stages, week.number)
      and is_run(capacity, week_start(capacity, start, stages, week.number), stages, week.steps)
  }

  // No week before that one is dry, and if there's none, no week ever is.
  claim every number: Int {
    if number >= 1 and is_dry_week(capacity, start, stages, number) {
      result is some(week) and week.number <= number
    }
  }

  first = run(capacity, start, stages)
  if first.any(it => it.unmet > 0) { return Week { number: 1, start, steps: first } }
  second_start = final_level(first)
  second = run(capacity, second_start, stages)
  if second.any(it => it.unmet > 0) {
    return Week { number: 2, start: second_start, steps: second }
  }

  // The first week may end lower just because it spilled. The second does only if more is drawn
  // than refilled, and then it spills nothing, so each later week is a copy of it, that much lower.
  weekly_loss = second_start - final_level(second)
  if weekly_loss <= 0 {
    prove every number: Int {
      not (number >= 2 and is_dry_week(capacity, start, stages, number))
    } by {
      never_falls(capacity, start, stages, number)
    }

    return none
  }

  lowest = second.map(it => it.level).min() else panic("there's a step for each stage")
  weeks_later = lowest / weekly_loss + 1
  proof falling_week_spills_nothing(capacity, start, stages)
  prove every number: Int {
    if 2 <= number <= 2 + weeks_later {
      week_start(capacity, start, stages, number) == second_start - (number - 2) * weekly_loss
        and is_dry_week(capacity, start, stages, number) == (number == 2 + weeks_later)
    }
  } by {
    keeps_falling(capacity, start, stages, lowest, weekly_loss, number)
  }

  dry_start = second_start - weeks_later * weekly_loss
  Week { number: 2 + weeks_later, start: dry_start, steps: run(capacity, dry_start, stages) }
}

// With no refill, the tank is short by all that's asked for beyond what it started with.
pub proof fn only_drains(full: Int, stages: [Stage], steps: [Step], count: Int) {
  require full >= 0, 0 <= count <= stages.size, is_run(full, full, stages, steps)
  require every stage in stages { stage.refill == 0 and stage.draw >= 0 }
  decreases count

  spec asked = stages[..count].sum(stage => stage.draw * stage.span.length)
  claim level_after(full, full, stages, count) == max(0, full - asked)
  claim steps[..count].sum(it => it.unmet) == max(0, asked - full)

  if count > 0 { only_drains(full, stages, steps, count - 1) }
}

// The rest of this file is the proof of `first_dry_week`.

// What the first `count` stages add up to.
spec fn net_change(stages: [Stage], count: Int) -> Int {
  decreases count

  if not 0 < count <= stages.size { return 0 }
  net_change(stages, count - 1) + stages[count - 1].change()
}

proof fn more_stays_more(capacity: Int, low: Int, high: Int, stages: [Stage], count: Int) {
  require low <= high
  decreases count
  claim level_after(capacity, low, stages, count) <= level_after(capacity, high, stages, count)

  if count > 0 { more_stays_more(capacity, low, high, stages, count - 1) }
}

// If week 2 ends no lower than it began, no later week is worse than it.
proof fn never_falls(capacity: Int, start: Int, stages: [Stage], number: Int) {
  spec second = week_start(capacity, start, stages, 2)

  require not runs_dry(capacity, second, stages)
  require level_after(capacity, second, stages, stages.size) >= second
  decreases number

  claim if number >= 2 {
    week_start(capacity, start, stages, number) >= second
      and not is_dry_week(capacity, start, stages, number)
  }

  if number > 2 {
    never_falls(capacity, start, stages, number - 1)
    more_stays_more(
      capacity,
      second,
      week_start(capacity, start, stages, number - 1),
      stages,
      stages.size,
    )
    prove every i, stage in stages {
      level_after(capacity, week_start(capacity, start, stages, number), stages, i) + stage.change()
        >= 0
    } by {
      more_stays_more(capacity, second, week_start(capacity, start, stages, number), stages, i)
    }
  }
}

// If it has spilled from the lower start, it has from the higher too, and the levels have met.
proof fn spilling_evens_out(capacity: Int, low: Int, high: Int, stages: [Stage], count: Int) {
  require 0 <= low <= high <= capacity,
    0 <= count <= stages.size,
    not runs_dry(capacity, low, stages)
  decreases count
  claim level_after(capacity, low, stages, count) == level_after(capacity, high, stages, count)
    or every i in 0..=count {
      level_after(capacity, low, stages, i) == low + net_change(stages, i)
    }

  if count > 0 {
    spilling_evens_out(capacity, low, high, stages, count - 1)
    more_stays_more(capacity, low, high, stages, count - 1)
  }
}

proof fn falling_week_spills_nothing(capacity: Int, start: Int, stages: [Stage]) {
  spec second = week_start(capacity, start, stages, 2)

  require 0 <= start <= capacity, not runs_dry(capacity, second, stages)
  require level_after(capacity, second, stages, stages.size) < second

  claim every i in 0..=stages.size {
    level_after(capacity, second, stages, i) == second + net_change(stages, i)
  }

  if start <= second {
    more_stays_more(capacity, start, second, stages, stages.size)
  } else {
    spilling_evens_out(capacity, second, start, stages, stages.size)
  }
}

// Until it runs dry, a week that starts lower than one that spilled nothing is a copy of it.
proof fn is_lower_copy(capacity: Int, high: Int, drop: Int, stages: [Stage], count: Int) {
  require 0 <= drop <= high <= capacity, 0 <= count <= stages.size
  require every i in 0..=stages.size {
    level_after(capacity, high, stages, i) == high + net_change(stages, i)
  }

  decreases count
  claim (any i in 0..count {
    level_after(capacity, high - drop, stages, i) + stages[i].change() < 0
  }) == any i in 1..=count { level_after(capacity, high, stages, i) < drop }

  claim if every i in 1..=count { level_after(capacity, high, stages, i) >= drop } {
    level_after(capacity, high - drop, stages, count)
      == level_after(capacity, high, stages, count) - drop
  }

  if count > 0 { is_lower_copy(capacity, high, drop, stages, count - 1) }
}

// Each week starts `loss` lower than the last, until that's more than week 2's lowest level.
proof fn keeps_falling(
  capacity: Int,
  start: Int,
  stages: [Stage],
  lowest: Int,
  loss: Int,
  number: Int,
) {
  spec second = week_start(capacity, start, stages, 2)

  require 0 <= start <= capacity, stages.size > 0, number >= 2
  require every i in 0..=stages.size {
    level_after(capacity, second, stages, i) == second + net_change(stages, i)
  }

  require loss > 0, loss == second - level_after(capacity, second, stages, stages.size)
  require every i in 1..=stages.size { level_after(capacity, second, stages, i) >= lowest }
  require any i in 1..=stages.size { level_after(capacity, second, stages, i) == lowest }
  require (number - 3) * loss <= lowest
  decreases number

  claim week_start(capacity, start, stages, number) == second - (number - 2) * loss
  claim is_dry_week(capacity, start, stages, number) == ((number - 2) * loss > lowest)

  if number > 2 {
    keeps_falling(capacity, start, stages, lowest, loss, number - 1)
    is_lower_copy(capacity, second, (number - 3) * loss, stages, stages.size)
  }

  is_lower_copy(capacity, second, (number - 2) * loss, stages, stages.size)
}
