// Which blocks' lines clash: `check` names them for a starved block or an overloaded pump or pipe.
import ./findings
import ./period { Period, is_week_of }
import ./plan { Plan, TimerId }
import ./shortfall { Shortfall, blames, names_just_the_blamed, tell_all }
import ./snapshot { Snapshot, state_at }
import ./week { Minute, is_on }

pub spec fn clashes_at(plan: Plan, id: Int, minute: Int) -> Bool {
  opaque

  any part in 0..plan.network.parts.size { blames(plan, state_at(plan, minute), part, id) }
}

pub spec fn clashes(plan: Plan, id: Int) -> Bool {
  opaque

  any minute: Minute { clashes_at(plan, id, minute) }
}

// A block's line clashes just when `check` names it for a fault in the network.
pub proof fn agrees_with_check(plan: Plan, periods: [Period], id: TimerId) {
  require is_week_of(plan, periods), plan.is_block_line(id)
  claim if findings.gather(plan, periods) returns found {
    clashes(plan, id) == any it in found { it.subject is :network(_) and it.timers.has(id) }
  }

  if findings.gather(plan, periods) returns found {
    prove every it in found {
      if it.subject is :network(problems) and it.timers.has(id) { clashes(plan, id) }
    } by {
      spec minute = it.times[0].start
      if it.subject is :network(listed) and is_on(it.times, minute) {
        names_just_the_blamed(plan, minute, listed, it.timers, id)
      }

      prove clashes_at(plan, id, minute)
    }

    prove every minute: Minute {
      every it in found {
        every part in 0..plan.network.parts.size {
          if it.subject is :network(problems)
              and is_on(it.times, minute)
              and shortfall.mention(problems, part)
              and blames(plan, state_at(plan, minute), part, id) {
            it.timers.has(id)
          }
        }
      }
    } by {
      if it.subject is :network(listed) and is_on(it.times, minute) {
        names_just_the_blamed(plan, minute, listed, it.timers, id)
      }
    }
  }
}

pub spec fn are_naming(shortfalls: [Shortfall], id: TimerId) -> Bool {
  any it in shortfalls { it.timers.has(id) }
}

pub proof fn named_if_clashing(plan: Plan, minute: Int, shortfalls: [Shortfall], id: TimerId) {
  require plan.is_block_line(id), tell_all(plan, state_at(plan, minute), shortfalls)
  claim are_naming(shortfalls, id) == clashes_at(plan, id, minute)

  prove every it in shortfalls {
    (if it.timers.has(id) { clashes_at(plan, id, minute) })
      and every part in 0..plan.network.parts.size {
        if shortfall.mention(it.problems, part) and blames(plan, state_at(plan, minute), part, id) {
          it.timers.has(id)
        }
      }
  } by {
    names_just_the_blamed(plan, minute, it.problems, it.timers, id)
  }
}

pub fn is_named(shortfalls: [Shortfall], id: TimerId) -> Bool {
  claim result == are_naming(shortfalls, id)

  shortfalls.any(it => it.timers.has(id))
}

// The lines that clash.
pub fn find_all(plan: Plan, periods: [Period]) -> Set<TimerId> {
  proved require is_week_of(plan, periods)
  claim every id: TimerId {
    if plan.is_block_line(id) { result.has(id) == clashes(plan, id) }
  }

  var named = Set<TimerId>()
  for current in periods {
    for it in current.shortfalls { named.extend(it.timers) }
  }

  prove every id: TimerId {
    named.has(id) == any it in periods { are_naming(it.shortfalls, id) }
  }

  prove every id: TimerId {
    if plan.is_block_line(id) { named.has(id) == clashes(plan, id) }
  } by {
    prove every current in periods {
      if are_naming(current.shortfalls, id) { clashes(plan, id) }
    } by {
      named_if_clashing(plan, current.load.span.start, current.shortfalls, id)
    }

    prove every minute: Minute {
      if clashes_at(plan, id, minute) { named.has(id) }
    } by {
      period.has_a_period(plan, periods, minute)
    }
  }

  named
}

fn is_clashing_at(plan: Plan, id: TimerId, minute: Minute) -> Bool {
  proved require plan.is_block_line(id)
  claim result == clashes_at(plan, id, minute)

  // A block's line is only named while it's running.
  proof snapshot.asking_opens_block(plan, minute, id)
  if not plan.timers[id].is_running(minute) { return false }

  shortfalls = shortfall.find(plan, Snapshot(plan, minute))
  proof named_if_clashing(plan, minute, shortfalls, id)
  is_named(shortfalls, id)
}

pub fn is_clashing(plan: Plan, id: TimerId) -> Bool {
  proved require plan.is_block_line(id)
  claim result == clashes(plan, id)

  spans = period.divide_week(plan)
  prove every minute: Minute {
    if clashes_at(plan, id, minute) {
      any span in spans { clashes_at(plan, id, span.start) }
    }
  } by {
    if spans.first_where(span => span.start <= minute < span.end()) is some(span) {
      period.nothing_changes(plan, span, minute)
    }
  }

  spans.any(span => is_clashing_at(plan, id, span.start))
}
