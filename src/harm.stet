// What `fit` must never do to a plan, and why an allowed shift doesn't. Only claims use this
// module.
import ./clash { clashes, clashes_at }
import ./drawing_time { is_drawing, time_drawing }
import ./flow { has_open_path }
import ./plan { Plan }
import ./shift_rules {
  are_shifted, has_no_new_fault, is_allowed, suits_network, water_fares_no_worse,
}
import ./shortfall { blames, falls_short, shares_supply }
import ./snapshot { state_at }
import ./week { Minute, Span, is_on, minutes_per_week }

pub spec fn is_no_worse(before: Plan, after: Plan) -> Bool {
  opaque

  (every block, part in before.network.parts {
    if part.kind is :block(_) {
      time_drawing(after, block, 7 * 24 * 60) >= time_drawing(before, block, 7 * 24 * 60)
    }
  })
    and (every minute: Minute { has_no_new_fault(before, after, minute) })
    and water_fares_no_worse(before, after)
}

// Whether the block still draws in every minute when it did.
pub spec fn keeps_its_minutes(before: Plan, after: Plan, block: Int) -> Bool {
  opaque

  every minute: Minute {
    if is_drawing(before, block, minute) { is_drawing(after, block, minute) }
  }
}

// The rest of this file is lemmas, of which the public ones are the aim.

pub proof fn staying_does_no_harm(plan: Plan) { claim is_no_worse(plan, plan) }

// Rules 4 to 7 compare each move with the plan just before it, and that's enough.
pub proof fn moving_does_no_harm(given: Plan, before: Plan, after: Plan, id: Int, shift: Int) {
  require before.is_like(given), is_no_worse(given, before)
  require before.is_block_line(id), is_allowed(before, after, id, shift)
  claim is_no_worse(given, after)

  prove every minute: Minute { has_no_new_fault(given, after, minute) }

  keeps_drawing_time(before, after, id, shift)
}

pub proof fn moving_spares_others(given: Plan, before: Plan, after: Plan, id: Int, shift: Int) {
  require before.is_block_line(id), is_allowed(before, after, id, shift)
  claim every block, part in before.network.parts {
    if part.kind is :block(_)
        and block != before.timers[id].part
        and keeps_its_minutes(given, before, block) {
      keeps_its_minutes(given, after, block)
    }
  }
}

// A line that's named after the move was named before it, in the same minute.
pub proof fn moving_makes_no_clash(before: Plan, after: Plan, id: Int, shift: Int) {
  require before.is_block_line(id), is_allowed(before, after, id, shift)
  claim not clashes(after, id)
  claim every other in 0..before.timers.size {
    if before.is_block_line(other) and clashes(after, other) { clashes(before, other) }
  } by {
    prove every minute: Minute {
      every part in 0..after.network.parts.size {
        if other != id and blames(after, state_at(after, minute), part, other) {
          clashes_at(before, other, minute)
        }
      }
    } by {
      was_blamed(before, after, id, other, part, minute)
    }
  }
}

proof fn was_blamed(before: Plan, after: Plan, id: Int, other: Int, part: Int, minute: Int) {
  spec was = state_at(before, minute)
  spec now = state_at(after, minute)

  require before.is_block_line(id), before.is_block_line(other), other != id
  require after.differs_only_in(before, id), suits_network(before, after, id, minute)
  require 0 <= part < after.network.parts.size, blames(after, now, part, other)

  claim blames(before, was, part, other) or blames(before, was, before.timers[other].part, other)

  snapshot.asking_opens_block(before, minute, other)
  if was.is_drawing(before, other)
      and now.is_drawing(after, other)
      and before.network.parts[part].kind is :block(_)
      and not has_open_path(before.network, was.supply.is_open, part) {
    waters_no_rival(before, after, id, other, part, minute)
  }
}

// If the moved line lets water through to a block that's then starved, no line that drew before
// shares a pipe or a pump with that block. The moved line would share it too, and so would clash.
proof fn waters_no_rival(before: Plan, after: Plan, id: Int, other: Int, block: Int, minute: Int) {
  spec network = before.network
  spec was = state_at(before, minute)
  spec now = state_at(after, minute)

  require before.is_block_line(id), before.is_block_line(other), after.differs_only_in(before, id)
  require not clashes_at(after, id, minute), was.is_drawing(before, other)
  require 0 <= block < network.parts.size, network.parts[block].kind is :block(_)
  require falls_short(was.supply, block), not has_open_path(network, was.supply.is_open, block)
  require falls_short(now.supply, block), has_open_path(network, now.supply.is_open, block)

  claim not shares_supply(network, block, before.timers[other].part)

  spec own = before.timers[id].part
  spec rival = before.timers[other].part
  snapshot.asking_opens_block(before, minute, id)
  snapshot.asking_opens_block(after, minute, id)
  changes_just_its_own(before, after, id, minute)
  network.ends_at_blocks(block, own)
  if before.timers[id].opens is some(valve) {
    prove network.is_beyond(block, valve) and network.is_beyond(own, valve)

    // The valve was closed, so what the rival shares with the block is upstream of it.
    prove not network.is_beyond(rival, valve)
    prove not blames(after, now, own, id) and not blames(after, now, block, id)
    prove every shared in 0..network.parts.size {
      if network.is_beyond(block, shared) and network.is_beyond(rival, shared) {
        network.is_beyond(own, shared)
      }
    } by {
      network.has_one_way(rival, shared, valve)
      network.has_one_way(block, valve, shared)
    }
  }
}

// A move opens or closes only the line's block and the valve that it opens.
proof fn changes_just_its_own(before: Plan, after: Plan, id: Int, minute: Int) {
  spec was_open = state_at(before, minute).supply.is_open
  spec is_open = state_at(after, minute).supply.is_open

  require before.is_block_line(id), after.differs_only_in(before, id)

  claim is_open.size == was_open.size == before.network.parts.size
  claim every part in 0..is_open.size {
    if is_open[part] != was_open[part] {
      (part == before.timers[id].part or before.timers[id].opens == part)
        and is_open[part] == is_on(after.timers[id].runs, minute)
    }
  }
}

proof fn keeps_drawing_time(before: Plan, after: Plan, id: Int, shift: Int) {
  require before.is_block_line(id), is_allowed(before, after, id, shift)
  claim every block, part in before.network.parts {
    if part.kind is :block(_) {
      time_drawing(after, block, minutes_per_week) >= time_drawing(before, block, minutes_per_week)
    }
  } by {
    loses_no_time(before, after, id, shift, block, minutes_per_week)
    runs_as_long(before.timers[id].runs, after.timers[id].runs, shift)
  }
}

// For how many of the week's first minutes a line runs.
spec fn time_on(runs: [Span], minutes: Int) -> Int {
  decreases minutes

  if minutes <= 0 { return 0 }
  time_on(runs, minutes - 1) + if is_on(runs, minutes - 1) { 1 } else { 0 }
}

// The moved line's block draws in all of its new minutes, and none of them is another line's.
proof fn loses_no_time(before: Plan, after: Plan, id: Int, shift: Int, block: Int, minutes: Int) {
  require before.is_block_line(id), is_allowed(before, after, id, shift)
  require 0 <= block < before.network.parts.size, before.network.parts[block].kind is :block(_)
  require minutes <= minutes_per_week
  decreases minutes

  claim time_drawing(after, block, minutes) - time_drawing(before, block, minutes)
    >= if block == before.timers[id].part {
      time_on(after.timers[id].runs, minutes) - time_on(before.timers[id].runs, minutes)
    } else {
      0
    }

  if minutes > 0 {
    loses_no_time(before, after, id, shift, block, minutes - 1)
    changes_in_a_minute(before, after, id, shift, block, minutes - 1)
  }
}

proof fn changes_in_a_minute(
  before: Plan,
  after: Plan,
  id: Int,
  shift: Int,
  block: Int,
  minute: Minute,
) {
  require before.is_block_line(id), is_allowed(before, after, id, shift)
  require 0 <= block < before.network.parts.size, before.network.parts[block].kind is :block(_)

  spec is_own = block == before.timers[id].part
  spec was_running = is_own and is_on(before.timers[id].runs, minute)
  spec is_running = is_own and is_on(after.timers[id].runs, minute)
  claim if is_drawing(before, block, minute) and not was_running {
    is_drawing(after, block, minute)
  }

  claim if is_running {
    is_drawing(after, block, minute) and (was_running or not is_drawing(before, block, minute))
  }

  snapshot.asking_opens_block(after, minute, id)
  if is_running {
    prove not clashes_at(after, id, minute)
    prove not blames(after, state_at(after, minute), block, id)
  } else if is_own and not was_running {
    snapshot.same_timers_same_state(after, minute, before, minute)
  }
}

// A shift cuts the week in two, and swaps the pieces.
proof fn runs_as_long(runs: [Span], moved: [Span], shift: Int) {
  require are_shifted(runs, moved, shift)
  claim time_on(moved, minutes_per_week) == time_on(runs, minutes_per_week)

  spec cut = shift.floor_mod(minutes_per_week)

  slides(runs, 0, moved, cut, minutes_per_week - cut)
  slides(runs, minutes_per_week - cut, moved, 0, cut)
}

proof fn slides(runs: [Span], from: Int, moved: [Span], to: Int, minutes: Int) {
  require from >= 0, to >= 0, minutes >= 0
  require every minute in to..to + minutes {
    is_on(moved, minute) == is_on(runs, minute - to + from)
  }

  decreases minutes
  claim time_on(moved, to + minutes) - time_on(moved, to)
    == time_on(runs, from + minutes) - time_on(runs, from)

  if minutes > 0 { slides(runs, from, moved, to, minutes - 1) }
}
