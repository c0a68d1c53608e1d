// For how long each block draws.
import ./flow { has_open_path }
import ./network { PartId }
import ./period { Period, is_week_of }
import ./plan { Plan, TimerId }
import ./snapshot { state_at }

pub spec fn is_drawing(plan: Plan, block: Int, minute: Int) -> Bool {
  opaque

  has_open_path(plan.network, state_at(plan, minute).supply.is_open, block)
}

// For how many of the week's first minutes the block draws.
pub spec fn time_drawing(plan: Plan, block: Int, minutes: Int) -> Int {
  decreases minutes

  if minutes <= 0 { return 0 }
  time_drawing(plan, block, minutes - 1) + if is_drawing(plan, block, minutes - 1) { 1 } else { 0 }
}

// Says for each block how many minutes a week it draws. It has an item for each part.
pub fn weekly(plan: Plan, periods: [Period]) -> List<Int> {
  proved require is_week_of(plan, periods)
  claim result.size == plan.network.parts.size
  claim every block, part in plan.network.parts {
    if part.kind is :block(_) { result[block] == time_drawing(plan, block, 7 * 24 * 60) }
  } by {
    lengths_add_up(plan, periods, periods.map(it => Int(it.load.span.length)), block, periods.size)
  }

  sum_by_block(plan, periods, periods.map(it => Int(it.load.span.length)))
}

// `minutes` has an item for each period. This adds up those of the first `count` periods in which
// the block draws.
pub spec fn sum_for(plan: Plan, periods: [Period], minutes: [Int], block: Int, count: Int) -> Int {
  decreases count

  if not 0 < count <= periods.size == minutes.size { return 0 }
  sum_for(plan, periods, minutes, block, count - 1)
    + if is_drawing(plan, block, periods[count - 1].load.span.start) {
      minutes[count - 1]
    } else {
      0
    }
}

pub fn sum_by_block(plan: Plan, periods: [Period], minutes: [Int]) -> List<Int> {
  proved require is_week_of(plan, periods), minutes.size == periods.size
  claim result.size == plan.network.parts.size
  claim every block, part in plan.network.parts {
    if part.kind is :block(_) {
      result[block] == sum_for(plan, periods, minutes, block, periods.size)
    }
  }

  var sums = List.filled(plan.network.parts.size, 0)
  for at, current in periods {
    add_to_each(edit sums, blocks_in(plan, current), minutes[at])
  }

  sums
}

// The blocks that draw in the period.
pub fn blocks_in(plan: Plan, current: Period) -> Set<PartId> {
  proved require current.is_true_at(plan, current.load.span.start)
  claim every block, part in plan.network.parts {
    if part.kind is :block(_) {
      result.has(block) == is_drawing(plan, block, current.load.span.start)
    }
  } by {
    draws_by_a_line(plan, block, current.load.span.start)
  }

  Set.of(current.drawing.map(id => plan.timers[id].part))
}

fn add_to_each(edit sums: List<Int>, blocks: Set<PartId>, minutes: Int) {
  claim sums.size == (old sums).size
  claim every block, sum in sums {
    sum == (old sums)[block] + if blocks.has(block) { minutes } else { 0 }
  }

  for block in blocks {
    invariant sums.size == (old sums).size and every it, sum in sums {
      sum == (old sums)[it] + if blocks.has(it) and not _rest.has(it) { minutes } else { 0 }
    }

    sums[block] += minutes
  }
}

// The rest of this file is lemmas.

proof fn draws_by_a_line(plan: Plan, block: Int, minute: Int) {
  require 0 <= block < plan.network.parts.size, plan.network.parts[block].kind is :block(_)
  claim is_drawing(plan, block, minute) == any id, timer in plan.timers {
    timer.part == block and state_at(plan, minute).is_drawing(plan, id)
  }
}

pub proof fn draws_all_period(plan: Plan, periods: [Period], at: Int, block: Int) {
  require is_week_of(plan, periods), 0 <= at < periods.size
  require 0 <= block < plan.network.parts.size, plan.network.parts[block].kind is :block(_)

  spec span = periods[at].load.span
  claim every minute in span.start..span.end() {
    is_drawing(plan, block, minute) == is_drawing(plan, block, span.start)
  } by {
    prove periods[at].is_true_at(plan, minute) and periods[at].is_true_at(plan, span.start)
    draws_by_a_line(plan, block, minute)
  }
}

proof fn draws_steadily(plan: Plan, block: Int, start: Int, end: Int) {
  require 0 <= start <= end
  require every minute in start..end {
    is_drawing(plan, block, minute) == is_drawing(plan, block, start)
  }

  decreases end
  claim time_drawing(plan, block, end)
    == time_drawing(plan, block, start)
      + if is_drawing(plan, block, start) { end - start } else { 0 }

  if end > start { draws_steadily(plan, block, start, end - 1) }
}

proof fn lengths_add_up(plan: Plan, periods: [Period], lengths: [Int], block: Int, count: Int) {
  require is_week_of(plan, periods), 0 < count <= periods.size == lengths.size
  require every at, it in periods { lengths[at] == it.load.span.length }
  require 0 <= block < plan.network.parts.size, plan.network.parts[block].kind is :block(_)
  decreases count

  spec span = periods[count - 1].load.span
  claim sum_for(plan, periods, lengths, block, count) == time_drawing(plan, block, span.end())

  if count > 1 { lengths_add_up(plan, periods, lengths, block, count - 1) }
  draws_all_period(plan, periods, count - 1, block)
  draws_steadily(plan, block, span.start, span.end())
}
