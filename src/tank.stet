// A store of water that's drawn on and refilled through the week.
import ./units { Liters, max_liters }
import ./week { Span, minutes_per_hour, minutes_per_week }

// Sixtieths of a liter. A flow of 1 L/h moves one each minute, so volumes never need rounding.
pub type Sixtieths = Int

pub fn sixtieths(liters: Liters) -> Sixtieths { liters * minutes_per_hour }
pub fn liters_down(volume: Sixtieths) -> Int { volume.floor_div(minutes_per_hour) }
pub fn liters_up(volume: Sixtieths) -> Int { volume.ceil_div(minutes_per_hour) }

// Whether a whole week of that flow, on top of the largest tank, fits in an Int.
pub spec fn can_count(flow: Int) -> Bool {
  flow * minutes_per_week + max_liters * minutes_per_hour <= Int.max_value()
}

// Steady flows in and out, in liters per hour. `overrun_draw` is the part of the draw that's for
// runs which started last week.
pub data Load { span: Span, refill: Int, draw: Int, overrun_draw: Int = 0 }

// How a load leaves the tank. `dry` is the part of its span when the draw isn't met in full.
pub data Step { level: Sixtieths, spilled: Sixtieths = 0, unmet: Sixtieths = 0, dry: Span? = none }

pub fn Step.dry_minutes(self) -> Int {
  if @dry is some(span) { span.length } else { 0 }
}

fn step(capacity: Sixtieths, level: Sixtieths, load: Load) -> Step {
  require 0 <= level <= capacity
  spec minutes = load.span.length

  // No water appears or vanishes.
  claim level + load.refill * minutes
    == result.level + result.spilled + (load.draw * minutes - result.unmet)
  claim 0 <= result.level <= capacity
  claim result.spilled == 0 or (result.spilled > 0 and result.level == capacity)
  claim result.unmet == 0 or (result.unmet > 0 and result.level == 0)

  // It's dry from the first minute by whose end more has been asked for than there was.
  claim every minute in 1..=minutes {
    (load.draw * minute > level + load.refill * minute)
      == (result.dry is some(dry) and dry.start < load.span.start + minute <= dry.end())
  }

  claim if result.dry is some(dry) {
    result.unmet > 0 and load.span.start <= dry.start and dry.end() == load.span.end()
  } else {
    result.unmet == 0
  }

  gain = load.refill - load.draw
  balance = level + gain * load.span.length
  if balance > capacity { return Step { level: capacity, spilled: balance - capacity } }
  if balance >= 0 { return Step { level: balance } }

  lasts = level / -gain
  dry = Span { start: load.span.start + lasts, length: load.span.length - lasts }
  Step { level: 0, unmet: -balance, dry }
}

// What the load adds to a tank that has room and doesn't run dry.
pub spec fn Load.change(self) -> Int { (@refill - @draw) * @span.length }

// The level after the first `count` loads.
pub spec fn level_after(capacity: Int, start: Int, loads: [Load], count: Int) -> Int {
  decreases count
  claim if 0 <= start <= capacity { 0 <= result <= capacity }

  if not 0 < count <= loads.size { return start }
  max(0, min(capacity, level_after(capacity, start, loads, count - 1) + loads[count - 1].change()))
}

pub spec fn runs_dry(capacity: Int, start: Int, loads: [Load]) -> Bool {
  any i, load in loads { level_after(capacity, start, loads, i) + load.change() < 0 }
}

// Whether there's a step for each load, which takes over the level that the one before it left.
pub spec fn is_run(capacity: Int, start: Int, loads: [Load], steps: [Step]) -> Bool {
  steps.size == loads.size and every i, it in steps {
    it.level == level_after(capacity, start, loads, i + 1)
      and it.follows(level_after(capacity, start, loads, i), loads[i])
  }
}

// Whether the step is short by what the load asks for beyond the level, from the first such minute.
pub spec fn Step.follows(self, level: Int, load: Load) -> Bool {
  @unmet == max(0, -(level + load.change())) and match @dry {
    none => @unmet == 0
    some(dry) => load.draw > load.refill
      and @unmet > 0
      and dry.start == load.span.start + level / (load.draw - load.refill)
      and dry.end() == load.span.end()
  }
}

// Returns a step for each load.
pub fn run(capacity: Sixtieths, start: Sixtieths, loads: [Load]) -> List<Step> {
  require 0 <= start <= capacity
  claim is_run(capacity, start, loads, result)

  var steps = List<Step>(), level = start
  for done, load in loads {
    invariant level == level_after(capacity, start, loads, done) and steps.size == done
    invariant every i, it in steps {
      it.level == level_after(capacity, start, loads, i + 1)
        and it.follows(level_after(capacity, start, loads, i), loads[i])
    }

    next = step(capacity, level, load)
    level = next.level
    steps.push(next)
  }

  steps
}

pub fn final_level(steps: [Step]) -> Sixtieths { steps[steps.size - 1].level }

// The first week has number 1. `start` is the level that it begins with.
pub data Week { number: Int, start: Sixtieths, steps: List<Step> }

// The level at the start of a week, found by running every week before it.
pub spec fn week_start(capacity: Int, start: Int, loads: [Load], number: Int) -> Int {
  decreases number
  claim if 0 <= start <= capacity { 0 <= result <= capacity }

  if number <= 1 { return start }
  level_after(capacity, week_start(capacity, start, loads, number - 1), loads, loads.size)
}

pub spec fn is_dry_week(capacity: Int, start: Int, loads: [Load], number: Int) -> Bool {
  runs_dry(capacity, week_start(capacity, start, loads, number), loads)
}

// The first week in which the tank runs dry, if the same loads come every week.
pub fn first_dry_week(capacity: Sixtieths, start: Sixtieths, loads: [Load]) -> Week? {
  require not loads.is_empty(), 0 <= start <= capacity
  claim if result is some(week) {
    week.number >= 1
      and is_dry_week(capacity, start, loads, week.number)
      and week.start == week_start(capacity, start, loads, week.number)
      and is_run(capacity, week_start(capacity, start, loads, week.number), loads, week.steps)
  }

  // No week before that one is dry, and if there's none, no week ever is.
  claim every number: Int {
    if number >= 1 and is_dry_week(capacity, start, loads, number) {
      result is some(week) and week.number <= number
    }
  }

  first = run(capacity, start, loads)
  if first.any(it => it.unmet > 0) { return Week { number: 1, start, steps: first } }
  second_start = final_level(first)
  second = run(capacity, second_start, loads)
  if second.any(it => it.unmet > 0) {
    return Week { number: 2, start: second_start, steps: second }
  }

  // The first week may end lower just because it spilled. The second does only if more is drawn
  // than refilled, and then it spills nothing, so each later week is a copy of it, that much lower.
  weekly_loss = second_start - final_level(second)
  if weekly_loss <= 0 {
    prove every number: Int {
      not (number >= 2 and is_dry_week(capacity, start, loads, number))
    } by {
      never_falls(capacity, start, loads, number)
    }

    return none
  }

  lowest = second.map(it => it.level).min() else panic("there's a step for each load")
  weeks_later = lowest / weekly_loss + 1
  proof falling_week_spills_nothing(capacity, start, loads)
  prove every number: Int {
    if 2 <= number <= 2 + weeks_later {
      week_start(capacity, start, loads, number) == second_start - (number - 2) * weekly_loss
        and is_dry_week(capacity, start, loads, number) == (number == 2 + weeks_later)
    }
  } by {
    keeps_falling(capacity, start, loads, lowest, weekly_loss, number)
  }

  dry_start = second_start - weeks_later * weekly_loss
  Week { number: 2 + weeks_later, start: dry_start, steps: run(capacity, dry_start, loads) }
}

// With no refill, the tank is short by all that's asked for beyond what it started with.
pub proof fn only_drains(full: Int, loads: [Load], steps: [Step], count: Int) {
  require full >= 0, 0 <= count <= loads.size, is_run(full, full, loads, steps)
  require every load in loads { load.refill == 0 and load.draw >= 0 }
  decreases count

  spec asked = loads[..count].sum(load => load.draw * load.span.length)
  claim level_after(full, full, loads, count) == max(0, full - asked)
  claim steps[..count].sum(it => it.unmet) == max(0, asked - full)

  if count > 0 { only_drains(full, loads, steps, count - 1) }
}

// The rest of this file is the proof of `first_dry_week`.

// What the first `count` loads add up to.
spec fn net_change(loads: [Load], count: Int) -> Int {
  decreases count

  if not 0 < count <= loads.size { return 0 }
  net_change(loads, count - 1) + loads[count - 1].change()
}

proof fn more_stays_more(capacity: Int, low: Int, high: Int, loads: [Load], count: Int) {
  require low <= high
  decreases count
  claim level_after(capacity, low, loads, count) <= level_after(capacity, high, loads, count)

  if count > 0 { more_stays_more(capacity, low, high, loads, count - 1) }
}

// If week 2 ends no lower than it began, no later week is worse than it.
proof fn never_falls(capacity: Int, start: Int, loads: [Load], number: Int) {
  spec second = week_start(capacity, start, loads, 2)

  require not runs_dry(capacity, second, loads)
  require level_after(capacity, second, loads, loads.size) >= second
  decreases number

  claim if number >= 2 {
    week_start(capacity, start, loads, number) >= second
      and not is_dry_week(capacity, start, loads, number)
  }

  if number > 2 {
    never_falls(capacity, start, loads, number - 1)
    more_stays_more(
      capacity,
      second,
      week_start(capacity, start, loads, number - 1),
      loads,
      loads.size,
    )
    prove every i, load in loads {
      level_after(capacity, week_start(capacity, start, loads, number), loads, i) + load.change()
        >= 0
    } by {
      more_stays_more(capacity, second, week_start(capacity, start, loads, number), loads, i)
    }
  }
}

// If it has spilled from the lower start, it has from the higher too, and the levels have met.
proof fn spilling_evens_out(capacity: Int, low: Int, high: Int, loads: [Load], count: Int) {
  require 0 <= low <= high <= capacity, 0 <= count <= loads.size, not runs_dry(capacity, low, loads)
  decreases count
  claim level_after(capacity, low, loads, count) == level_after(capacity, high, loads, count)
    or every i in 0..=count {
      level_after(capacity, low, loads, i) == low + net_change(loads, i)
    }

  if count > 0 {
    spilling_evens_out(capacity, low, high, loads, count - 1)
    more_stays_more(capacity, low, high, loads, count - 1)
  }
}

proof fn falling_week_spills_nothing(capacity: Int, start: Int, loads: [Load]) {
  spec second = week_start(capacity, start, loads, 2)

  require 0 <= start <= capacity, not runs_dry(capacity, second, loads)
  require level_after(capacity, second, loads, loads.size) < second

  claim every i in 0..=loads.size {
    level_after(capacity, second, loads, i) == second + net_change(loads, i)
  }

  if start <= second {
    more_stays_more(capacity, start, second, loads, loads.size)
  } else {
    spilling_evens_out(capacity, second, start, loads, loads.size)
  }
}

// Until it runs dry, a week that starts lower than one that spilled nothing is a copy of it.
proof fn is_lower_copy(capacity: Int, high: Int, drop: Int, loads: [Load], count: Int) {
  require 0 <= drop <= high <= capacity, 0 <= count <= loads.size
  require every i in 0..=loads.size {
    level_after(capacity, high, loads, i) == high + net_change(loads, i)
  }

  decreases count
  claim (any i in 0..count {
    level_after(capacity, high - drop, loads, i) + loads[i].change() < 0
  }) == any i in 1..=count { level_after(capacity, high, loads, i) < drop }

  claim if every i in 1..=count { level_after(capacity, high, loads, i) >= drop } {
    level_after(capacity, high - drop, loads, count)
      == level_after(capacity, high, loads, count) - drop
  }

  if count > 0 { is_lower_copy(capacity, high, drop, loads, count - 1) }
}

// Each week starts `loss` lower than the last, until that's more than week 2's lowest level.
proof fn keeps_falling(
  capacity: Int,
  start: Int,
  loads: [Load],
  lowest: Int,
  loss: Int,
  number: Int,
) {
  spec second = week_start(capacity, start, loads, 2)

  require 0 <= start <= capacity, loads.size > 0, number >= 2
  require every i in 0..=loads.size {
    level_after(capacity, second, loads, i) == second + net_change(loads, i)
  }

  require loss > 0, loss == second - level_after(capacity, second, loads, loads.size)
  require every i in 1..=loads.size { level_after(capacity, second, loads, i) >= lowest }
  require any i in 1..=loads.size { level_after(capacity, second, loads, i) == lowest }
  require (number - 3) * loss <= lowest
  decreases number

  claim week_start(capacity, start, loads, number) == second - (number - 2) * loss
  claim is_dry_week(capacity, start, loads, number) == ((number - 2) * loss > lowest)

  if number > 2 {
    keeps_falling(capacity, start, loads, lowest, loss, number - 1)
    is_lower_copy(capacity, second, (number - 3) * loss, loads, loads.size)
  }

  is_lower_copy(capacity, second, (number - 2) * loss, loads, loads.size)
}
