// Moves the lines that clash, one at a time.
import ./clash { clashes }
import ./harm { is_no_worse }
import ./period { Load, Period, are_loads_of, is_week_of }
import ./plan { Plan, TimerId }
import ./shift
import ./shift_rules { can_shift }

// What became of a timer line. It has `no_room` if it may move, and still clashes.
pub type Fate = left_alone | moved | no_room

// `fates` has an item for each timer line.
pub data Fitted { plan: Plan, fates: List<Fate> }

spec fn is_movable(plan: Plan, id: Int) -> Bool {
  plan.is_block_line(id) and not plan.timers[id].is_fixed
}

// Whether `fit` would move that line as the plan stands.
spec fn is_due(plan: Plan, id: Int) -> Bool {
  is_movable(plan, id) and clashes(plan, id) and any shift: Int { can_shift(plan, id, shift) }
}

spec fn is_stuck(plan: Plan, id: Int) -> Bool { clashes(plan, id) and not is_due(plan, id) }

spec fn is_settled(plan: Plan) -> Bool {
  every id in 0..plan.timers.size { not is_due(plan, id) }
}

// Whether the line may move, and is still where it clashed in the given plan.
spec fn is_waiting(given: Plan, plan: Plan, id: Int) -> Bool {
  0 <= id < plan.timers.size == given.timers.size
    and plan.timers[id].runs == given.timers[id].runs
    and is_movable(given, id)
    and clashes(given, id)
}

// Whether that's what has become of the line.
spec fn Fate.is_true(self, given: Plan, plan: Plan, id: Int) -> Bool {
  0 <= id < plan.timers.size == given.timers.size and match self {
    :left_alone => plan.timers[id].runs == given.timers[id].runs
      and not (is_movable(given, id) and clashes(plan, id))
    :moved => is_movable(given, id)
      and clashes(given, id)
      and not clashes(plan, id)
      and any shift: Int {
        shift_rules.are_shifted(given.timers[id].runs, plan.timers[id].runs, shift)
      }
    :no_room => is_waiting(given, plan, id) and is_stuck(plan, id)
  }
}

// Whether each block draws whenever it did, unless one of its own lines has moved.
spec fn spares_bystanders(given: Plan, plan: Plan, has_moved: [Bool]) -> Bool {
  every block, part in given.network.parts {
    if part.kind is :block(_) {
      harm.keeps_its_minutes(given, plan, block)
        or any id, timer in given.timers { timer.part == block and has_moved.get(id) == true }
    }
  }
}

// The plan as it stands between moves. A line has no fate while it's waiting for a shift, since a
// later move may yet make room for it.
data Progress { plan: Plan, loads: List<Load>, fates: List<Fate?> }

// Whether only the moved lines have changed, each fate is true, and no harm has been done.
spec fn Progress.comes_from(self, given: Plan) -> Bool {
  @plan.is_like(given)
    and is_no_worse(given, @plan)
    and spares_bystanders(given, @plan, @fates.map(fate => fate == :moved))
    and @fates.size == given.timers.size
    and every id, it in @fates {
      match it {
        some(fate) => fate != :no_room and fate.is_true(given, @plan, id)
        none => is_waiting(given, @plan, id)
      }
    }
}

fn first_fate(plan: Plan, id: TimerId, clashing: Set<TimerId>) -> Fate? {
  may_move = plan.is_block(plan.timers[id].part) and not plan.timers[id].is_fixed
  if may_move and clashing.has(id) { none } else { :left_alone }
}

// Goes through the lines once, and returns whether any moved. A move never makes another line
// clash. So a line that's clear needn't be looked at again, and none moves twice.
fn Progress.make_pass(edit self, given: Plan) -> Bool {
  proved require @comes_from(given), are_loads_of(@plan, @loads)
  claim @comes_from(given) and are_loads_of(@plan, @loads)
  claim if is_settled(old @plan) { not result }
  claim if not result {
    identical(@plan, old @plan) and every id, fate in @fates {
      (fate == :moved) == ((old @fates)[id] == :moved) and if fate is none { is_stuck(@plan, id) }
    }
  }

  var has_moved = false
  for id in reverse 0..@fates.size {
    invariant @comes_from(given) and are_loads_of(@plan, @loads)
    invariant if not has_moved {
      identical(@plan, old @plan) and every it, fate in @fates {
        (fate == :moved) == ((old @fates)[it] == :moved)
          and if it >= id and fate is none { is_stuck(@plan, it) }
      }
    }

    if @fates[id] is not none { continue }
    if not clash.is_clashing(@plan, id) {
      @fates[id] = :left_alone
    } else if shift.find(@plan, @loads, id) is some(move) {
      prove can_shift(@plan, id, move.shift) and is_due(@plan, id)
      prove shift_rules.is_shifted(@plan, move.plan, id, move.shift)
      proof harm.moving_does_no_harm(given, @plan, move.plan, id, move.shift)
      proof harm.moving_spares_others(given, @plan, move.plan, id, move.shift)
      proof harm.moving_makes_no_clash(@plan, move.plan, id, move.shift)
      @plan = move.plan
      @loads = move.loads
      @fates[id] = :moved
      has_moved = true
    }
  }

  has_moved
}

pub fn move_lines(given: Plan, periods: [Period]) -> Fitted {
  proved require is_week_of(given, periods)

  // `fit` never makes a plan worse.
  claim is_no_worse(given, result.plan)
  claim spares_bystanders(given, result.plan, result.fates.map(fate => fate == :moved))

  // Only the moved lines have changed.
  claim result.plan.is_like(given) and result.fates.size == given.timers.size
  claim every id, fate in result.fates { fate.is_true(given, result.plan, id) }

  // No moved line clashes, and "No room" is said of just those that may move and still do.
  claim every id, fate in result.fates {
    (fate == :no_room) == (is_movable(given, id) and clashes(result.plan, id))
  }

  // Running it on its own result moves nothing.
  claim is_settled(result.plan)
  claim if is_settled(given) {
    identical(result.plan, given) and not result.fates.has(:moved)
  }

  clashing = clash.find_all(given, periods)
  fates = List.filled_by(given.timers.size, id => first_fate(given, id, clashing))
  var progress = Progress { plan: given, loads: period.loads_of(periods), fates }
  proof harm.staying_does_no_harm(given)
  loop {
    invariant progress.comes_from(given) and are_loads_of(progress.plan, progress.loads)
    invariant if is_settled(given) {
      identical(progress.plan, given) and every fate in progress.fates { fate != :moved }
    }

    if not progress.make_pass(given) { break }
  }

  Fitted { plan: progress.plan, fates: progress.fates.map(fate => fate else :no_room) }
}
