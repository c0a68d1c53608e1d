// Which blocks' lines clash: `check` names them for a starved block or an overloaded pump or pipe.
import ./period { Period }
import ./plan { Plan, TimerId }
import ./shortfall { Shortfall }
import ./snapshot { Snapshot }

pub fn is_named(shortfalls: [Shortfall], id: TimerId) -> Bool {
  shortfalls.any(it => it.timers.has(id))
}

// Says for each line whether it clashes.
pub fn find_all(plan: Plan, periods: [Period]) -> List<Bool> {
  var is_clashing = List.filled(plan.timers.size, false)
  for current in periods {
    for it in current.shortfalls {
      for id in it.timers { is_clashing[id] = true }
    }
  }

  is_clashing
}

// A block's line is only named while it's running, so this needn't follow the whole week.
pub fn is_clashing(plan: Plan, id: TimerId) -> Bool {
  period.divide_week(plan).any(span => {
    plan.timers[id].is_running(span.start)
      and is_named(shortfall.find(plan, Snapshot(plan, span.start)), id)
  })
}
