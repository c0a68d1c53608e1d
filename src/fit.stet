// Moves the lines that clash, one at a time.
import ./clash
import ./period
import ./plan { Plan, TimerId }
import ./shift

// What became of a timer line. It has `no_room` if it may move, and still clashes.
pub type Fate = left_alone | moved | no_room

// `fates` has an item for each timer line.
pub data Fitted { plan: Plan, fates: List<Fate> }

fn may_move(plan: Plan, id: TimerId) -> Bool {
  plan.is_block(plan.timers[id].part) and not plan.timers[id].is_fixed
}

// A move never makes another line clash. So a line that's clear needn't be looked at again, and
// none moves twice.
pub fn move_lines(original: Plan) -> Fitted {
  periods = period.run_week(original)
  clashing = clash.find_all(original, periods)
  var fates: List<Fate> = List.filled_by(
    original.timers.size,
    id => if may_move(original, id) and clashing.has(id) { Fate.no_room } else { Fate.left_alone },
  )

  var plan = original, loads = period.loads_of(periods), has_moved = true
  while has_moved {
    has_moved = false
    for id in reverse 0..fates.size {
      if fates[id] != :no_room { continue }
      if not clash.is_clashing(plan, id) {
        fates[id] = :left_alone
      } else if shift.find(plan, loads, id) is some(move) {
        plan = move.plan
        loads = move.loads
        fates[id] = :moved
        has_moved = true
      }
    }
  }

  Fitted { plan, fates }
}
