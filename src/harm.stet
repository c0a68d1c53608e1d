// What `fit` must never do to a plan, and why an allowed shift doesn't. Only claims use this
// module.
import ./clash { clashes, clashes_at }
import ./drawing_time { is_drawing, time_drawing }
import ./flow { has_open_path }
import ./plan { Plan }
import ./shift_rules { are_shifted, is_allowed, water_fares_no_worse }
import ./shortfall { blames }
import ./snapshot { state_at }
import ./trial { has_no_new_fault }
import ./week { Minute, Span, is_on, minutes_per_week }

pub spec fn is_no_worse(before: Plan, after: Plan) -> Bool {
  opaque

  (every block, part in before.network.parts {
    if part.kind is :block(_) {
      time_drawing(after, block, 7 * 24 * 60) >= time_drawing(before, block, 7 * 24 * 60)
    }
  })
    and (every minute: Minute { has_no_new_fault(before, after, minute) })
    and water_fares_no_worse(before, after)
}

// The rest of this file is lemmas, of which the public ones are the aim.

pub proof fn staying_does_no_harm(plan: Plan) { claim is_no_worse(plan, plan) }

// The rules compare each move with the plan just before it, and that's enough.
pub proof fn moving_does_no_harm(original: Plan, before: Plan, after: Plan, id: Int, shift: Int) {
  require before.is_like(original), is_no_worse(original, before)
  require before.is_block_line(id), is_allowed(before, after, id, shift)
  claim is_no_worse(original, after)

  prove every block, part in before.network.parts {
    if part.kind is :block(_) {
      time_drawing(after, block, minutes_per_week) >= time_drawing(before, block, minutes_per_week)
    }
  } by {
    loses_no_time(before, after, id, shift, block, minutes_per_week)
    runs_as_long(before.timers[id].runs, after.timers[id].runs, shift)
  }

  prove every minute: Minute { has_no_new_fault(original, after, minute) }
}

// A line that's named after the move was named before it, for the same part in the same minute.
pub proof fn moving_makes_no_clash(before: Plan, after: Plan, id: Int, shift: Int) {
  require before.is_block_line(id), is_allowed(before, after, id, shift)
  claim not clashes(after, id)
  claim every other in 0..before.timers.size {
    if before.is_block_line(other) and clashes(after, other) { clashes(before, other) }
  } by {
    prove every minute: Minute {
      every part in 0..after.network.parts.size {
        if other != id and blames(after, state_at(after, minute), part, other) {
          clashes_at(before, other, minute)
        }
      }
    } by {
      was_blamed(before, after, id, other, part, minute)
    }
  }
}

proof fn was_blamed(before: Plan, after: Plan, id: Int, other: Int, part: Int, minute: Int) {
  require before.is_block_line(id), before.is_block_line(other), other != id
  require after.differs_only_in(before, id), has_no_new_fault(before, after, minute)
  require 0 <= part < after.network.parts.size, blames(after, state_at(after, minute), part, other)
  claim blames(before, state_at(before, minute), part, other)

  snapshot.asking_opens_block(before, minute, other)
  snapshot.asking_opens_block(after, minute, other)
  keeps_its_path(before, after, id, before.timers[other].part, minute)
}

// The valves' lines don't move, so only a block's own timers can change whether it draws.
proof fn keeps_its_path(before: Plan, after: Plan, id: Int, block: Int, minute: Int) {
  spec was_open = state_at(before, minute).supply.is_open
  spec is_open = state_at(after, minute).supply.is_open

  require before.is_block_line(id),
    after.differs_only_in(before, id),
    0 <= block < before.network.parts.size

  claim if block != before.timers[id].part or is_open[block] == was_open[block] {
    has_open_path(after.network, is_open, block) == has_open_path(before.network, was_open, block)
  }

  before.network.ends_at_blocks(block, before.timers[id].part)
  prove is_open.size == was_open.size == before.network.parts.size
  prove every part in 0..is_open.size {
    part == before.timers[id].part or is_open[part] == was_open[part]
  }
}

// For how many of the week's first minutes a line runs.
spec fn time_on(runs: [Span], minutes: Int) -> Int {
  decreases minutes

  if minutes <= 0 { return 0 }
  time_on(runs, minutes - 1) + if is_on(runs, minutes - 1) { 1 } else { 0 }
}

// The moved line's block draws in all of its new minutes, and none of them is another line's.
proof fn loses_no_time(before: Plan, after: Plan, id: Int, shift: Int, block: Int, minutes: Int) {
  require before.is_block_line(id), is_allowed(before, after, id, shift)
  require 0 <= block < before.network.parts.size, minutes <= minutes_per_week
  decreases minutes

  claim time_drawing(after, block, minutes) - time_drawing(before, block, minutes)
    >= if block == before.timers[id].part {
      time_on(after.timers[id].runs, minutes) - time_on(before.timers[id].runs, minutes)
    } else {
      0
    }

  if minutes > 0 {
    loses_no_time(before, after, id, shift, block, minutes - 1)
    changes_in_a_minute(before, after, id, shift, block, minutes - 1)
  }
}

proof fn changes_in_a_minute(
  before: Plan,
  after: Plan,
  id: Int,
  shift: Int,
  block: Int,
  minute: Minute,
) {
  require before.is_block_line(id),
    is_allowed(before, after, id, shift),
    0 <= block < before.network.parts.size

  spec is_own = block == before.timers[id].part
  spec was_running = is_own and is_on(before.timers[id].runs, minute)
  spec is_running = is_own and is_on(after.timers[id].runs, minute)
  claim if is_running == was_running {
    is_drawing(after, block, minute) == is_drawing(before, block, minute)
  }

  claim if is_running {
    is_drawing(after, block, minute) and (was_running or not is_drawing(before, block, minute))
  }

  keeps_its_path(before, after, id, block, minute)
  snapshot.asking_opens_block(after, minute, id)
  if is_running {
    prove not clashes_at(after, id, minute)
    prove not blames(after, state_at(after, minute), block, id)
  } else if is_own and not was_running {
    snapshot.same_timers_same_state(after, minute, before, minute)
  }
}

// A shift cuts the week in two, and swaps the pieces.
proof fn runs_as_long(before: [Span], after: [Span], shift: Int) {
  require are_shifted(before, after, shift)
  claim time_on(after, minutes_per_week) == time_on(before, minutes_per_week)

  spec cut = shift.floor_mod(minutes_per_week)

  slides(before, 0, after, cut, minutes_per_week - cut)
  slides(before, minutes_per_week - cut, after, 0, cut)
}

proof fn slides(before: [Span], from: Int, after: [Span], to: Int, minutes: Int) {
  require from >= 0, to >= 0, minutes >= 0
  require every minute in to..to + minutes {
    is_on(after, minute) == is_on(before, minute - to + from)
  }

  decreases minutes
  claim time_on(after, to + minutes) - time_on(after, to)
    == time_on(before, from + minutes) - time_on(before, from)

  if minutes > 0 { slides(before, from, after, to, minutes - 1) }
}
