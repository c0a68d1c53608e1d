// For how long each block draws.
import ./flow { has_open_path }
import ./plan { Plan }
import ./snapshot { state_at }

pub spec fn is_drawing(plan: Plan, block: Int, minute: Int) -> Bool {
  opaque

  has_open_path(plan.network, state_at(plan, minute).supply.is_open, block)
}

// For how many of the week's first minutes the block draws.
pub spec fn time_drawing(plan: Plan, block: Int, minutes: Int) -> Int {
  decreases minutes

  if minutes <= 0 { return 0 }
  time_drawing(plan, block, minutes - 1) + if is_drawing(plan, block, minutes - 1) { 1 } else { 0 }
}
