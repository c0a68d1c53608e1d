// A store of water that's drawn on and refilled through the week.
import ./units { Liters }
import ./week { Span, minutes_per_hour }

// Sixtieths of a liter. A flow of 1 L/h moves one each minute, so volumes never need rounding.
pub type Sixtieths = Int

pub fn sixtieths(liters: Liters) -> Sixtieths { liters * minutes_per_hour }
pub fn liters_down(volume: Sixtieths) -> Int { volume.floor_div(minutes_per_hour) }
pub fn liters_up(volume: Sixtieths) -> Int { volume.ceil_div(minutes_per_hour) }

// Steady flows in and out, in liters per hour.
pub data Load { span: Span, refill: Int, draw: Int }

// How a load leaves the tank. `dry` is the part of its span when the draw isn't met in full.
pub data Step { level: Sixtieths, spilled: Sixtieths = 0, unmet: Sixtieths = 0, dry: Span? = none }

fn step(capacity: Sixtieths, level: Sixtieths, load: Load) -> Step {
  require 0 <= level <= capacity
  spec minutes = load.span.length

  // No water appears or vanishes.
  claim level + load.refill * minutes
    == result.level + result.spilled + (load.draw * minutes - result.unmet)
  claim 0 <= result.level <= capacity
  claim result.spilled == 0 or (result.spilled > 0 and result.level == capacity)
  claim result.unmet == 0 or (result.unmet > 0 and result.level == 0)

  // It's dry from the first minute by whose end more has been asked for than there was.
  claim every minute in 1..=minutes {
    (load.draw * minute > level + load.refill * minute)
      == (result.dry is some(dry) and dry.start < load.span.start + minute <= dry.end())
  }

  claim if result.dry is some(dry) {
    result.unmet > 0 and load.span.start <= dry.start and dry.end() == load.span.end()
  } else {
    result.unmet == 0
  }

  gain = load.refill - load.draw
  balance = level + gain * load.span.length
  if balance > capacity { return Step { level: capacity, spilled: balance - capacity } }
  if balance >= 0 { return Step { level: balance } }

  lasts = level / -gain
  dry = Span { start: load.span.start + lasts, length: load.span.length - lasts }
  Step { level: 0, unmet: -balance, dry }
}

// Returns a step for each load.
pub fn run(capacity: Sixtieths, start: Sixtieths, loads: [Load]) -> List<Step> {
  require 0 <= start <= capacity

  var steps = List<Step>(), level = start
  for load in loads {
    next = step(capacity, level, load)
    level = next.level
    steps.push(next)
  }

  steps
}

pub fn final_level(steps: [Step]) -> Sixtieths { steps[steps.size - 1].level }

// The first week has number 1.
pub data Week { number: Int, steps: List<Step> }

// The first week in which the tank runs dry, if the same loads come every week.
pub fn first_dry_week(capacity: Sixtieths, start: Sixtieths, loads: [Load]) -> Week? {
  require not loads.is_empty()

  first = run(capacity, start, loads)
  if first.any(it => it.unmet > 0) { return Week { number: 1, steps: first } }
  second_start = final_level(first)
  second = run(capacity, second_start, loads)
  if second.any(it => it.unmet > 0) { return Week { number: 2, steps: second } }

  // The first week may end lower just because it spilled. The second does only if more is drawn
  // than refilled, and then it spills nothing, so each later week is a copy of it, that much lower.
  weekly_loss = second_start - final_level(second)
  if weekly_loss <= 0 { return none }
  lowest = second.map(it => it.level).min() else panic("there's a step for each load")
  weeks_later = lowest / weekly_loss + 1
  Week {
    number: 2 + weeks_later,
    steps: run(capacity, second_start - weeks_later * weekly_loss, loads),
  }
}
