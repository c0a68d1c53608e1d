// Which of some outlets are beyond each part. One pass answers that for all the parts, since a
// search for each would take too long on a network that's full of faults.
import ./flow { has_reached, reaches_one_more }
import ./network { Network, PartId }
import ./plan { Plan, TimerId }

// Whether the same outlets are beyond both parts.
spec fn serve_alike(network: Network, outlets: [PartId], one: Int, other: Int) -> Bool {
  every outlet in outlets {
    network.is_beyond(outlet, one) == network.is_beyond(outlet, other)
  }
}

// A part's hub is the farthest part that has the same outlets beyond it, so parts that serve alike
// have one hub. It's none if there are no outlets beyond the part.
pub fn hubs(network: Network, outlets: [PartId]) -> List<PartId?> {
  claim result.size == network.parts.size
  claim every id, found in result {
    if found is some(hub) { serve_alike(network, outlets, id, hub) }
  }

  var found: List<PartId?> = List.filled(network.parts.size, none)
  for outlet in outlets { found[outlet] = outlet }
  for id in reverse 0..network.parts.size {
    invariant every part in 0..found.size { is_hub_so_far(network, outlets, part, found[part], id) }

    if found[id] is some(hub) and network.parts[id].upstream is some(upstream) {
      found[upstream] = if found[upstream] is none { hub } else { upstream }
    }

    proof passes_upstream(network, id)
  }

  found
}

spec fn is_hub_so_far(
  network: Network,
  outlets: [PartId],
  part: Int,
  found: PartId?,
  done: Int,
) -> Bool {
  (found is some(hub) and hub == part) or every outlet in outlets {
    has_reached(network, outlet, part, done)
      == (found is some(hub) and network.is_beyond(outlet, hub))
  }
}

// Lists, for each part that's wanted, those of the timers whose parts are beyond it.
pub fn timers_beyond(plan: Plan, timers: [TimerId], is_wanted: [Bool]) -> List<List<TimerId>> {
  require is_wanted.size == plan.network.parts.size
  proved require every timer in timers { timer < plan.timers.size }
  claim result.size == is_wanted.size
  claim every part, ids in result {
    if is_wanted[part] {
      every timer: TimerId {
        ids.has(timer)
          == (timers.has(timer) and plan.network.is_beyond(plan.timers[timer].part, part))
      }
    }
  }

  var gathered = List.filled(plan.network.parts.size, List<TimerId>())
  for timer in timers { gathered[plan.timers[timer].part].push(timer) }
  for id in reverse 0..plan.network.parts.size {
    invariant every part, ids in gathered {
      if part < id or is_wanted[part] {
        every timer: TimerId {
          ids.has(timer)
            == (timers.has(timer) and has_reached(plan.network, plan.timers[timer].part, part, id))
        }
      }
    }

    proof passes_upstream(plan.network, id)
    if not gathered[id].is_empty() and plan.network.parts[id].upstream is some(upstream) {
      var ids = if is_wanted[id] { copy gathered[id] } else { replace(edit gathered[id], []) }

      // Only the shorter list is copied, so a long one goes up a long main at no cost.
      if ids.size > gathered[upstream].size { swap(edit ids, edit gathered[upstream]) }
      gathered[upstream].extend(ids)
    }
  }

  gathered
}

// What has reached a part then reaches the one that feeds it, and nothing else moves.
proof fn passes_upstream(network: Network, next: PartId) {
  require next < network.parts.size
  claim every outlet: PartId {
    every part: PartId {
      has_reached(network, outlet, part, next)
        == (has_reached(network, outlet, part, next + 1)
          or (network.parts[next].upstream == part
            and has_reached(network, outlet, next, next + 1)))
    }
  } by {
    reaches_one_more(network, outlet, part, next)
  }
}
