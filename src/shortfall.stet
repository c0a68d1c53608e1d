// What falls short in one state of the network, and which timer lines compete for it.
import ./curve
import ./network { Kind, PartId }
import ./plan { Plan, TimerId }
import ./pressure { Pressure }
import ./snapshot { Snapshot }
import ./units { Distance, Flow }

pub type Problem =
  | pump_overloaded(pump: PartId, flow: Int, limit: Flow)
  | pipe_overloaded(pipe: PartId, flow: Int, table_end: Flow)
  | starved(block: PartId, gets: Pressure, needs: Distance)

// Problems that the same timer lines bring about.
pub data Shortfall { problems: List<Problem>, timers: List<TimerId> }

fn problem_at(id: PartId, kind: Kind, is_open: Bool, flow: Int, pressure: Pressure) -> Problem? {
  // An open block passes only if its pressure is known, and is enough.
  claim if is_open and kind is :block(block) {
    (result is none) == (pressure is :meters(meters) and meters >= block.needs)
  }

  claim if kind is :pump(pump) { (result is none) == (flow <= pump.limit) }

  match kind {
    :pump(pump) => if flow > pump.limit { return :pump_overloaded(id, flow, pump.limit) }
    :pipe(pipe) => {
      table_end = curve.last_flow(pipe.losses)
      if flow > table_end { return :pipe_overloaded(id, flow, table_end) }
    }
    :block(block) => {
      has_enough = pressure is :meters(meters) and meters >= block.needs
      if is_open and not has_enough { return :starved(id, pressure, block.needs) }
    }
    :valve(_) => {}
  }

  none
}

// The first pipe or pump on the way to a block, or else the block itself. Only what's drawn through
// that part can change the block's pressure.
fn trunk_of(plan: Plan, block: PartId) -> PartId {
  var trunk = block, id = block
  while plan.network.parts[id].upstream is some(upstream) {
    id = upstream
    if plan.network.parts[id].kind is :pipe(_) | :pump(_) { trunk = id }
  }

  trunk
}

// What several problems may have in common.
type Cause = draw_through(part: PartId) | closed(valve: PartId)

fn cause_of(plan: Plan, problem: Problem) -> Cause {
  match problem {
    :pump_overloaded(id, _, _) | :pipe_overloaded(id, _, _) => :draw_through(id)
    :starved(_, :shut_off(valve), _) => :closed(valve)
    :starved(block, _, _) => :draw_through(trunk_of(plan, block))
  }
}

fn timers_behind(plan: Plan, now: Snapshot, cause: Cause) -> List<TimerId> {
  match cause {
    :draw_through(part) => {
      is_beyond = plan.network.mark_beyond(part)
      now.drawing(plan).filter(id => is_beyond[plan.timers[id].part])
    }
    // The lines that are waiting for the valve, and the valve's own, which have left a gap.
    :closed(valve) => {
      var ids = now.running.filter(id => {
        part = plan.timers[id].part
        plan.is_block(part) and now.pressures[part] == :shut_off(valve)
      })

      for id, timer in plan.timers {
        if timer.part == valve { ids.push(id) }
      }

      ids.sorted()
    }
  }
}

pub fn find(plan: Plan, now: Snapshot) -> List<Shortfall> {
  var by_cause = Map<Cause, List<Problem>>()
  for id, part in plan.network.parts {
    problem =
      problem_at(id, part.kind, now.is_open[id], now.flows[id], now.pressures[id]) else continue
    by_cause.get_or_insert(cause_of(plan, problem), []).push(problem)
  }

  var by_timers = Map<List<TimerId>, List<Problem>>()
  for cause, problems in by_cause {
    by_timers.get_or_insert(timers_behind(plan, now, cause), []).extend(problems)
  }

  by_timers.map((timers, problems) => Shortfall { problems, timers })
}
