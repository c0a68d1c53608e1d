// What falls short in one state of the network, and which timer lines compete for it.
import ./curve
import ./network { Kind, Network, PartId, one_way_to }
import ./plan { Plan, TimerId }
import ./pressure { Pressure }
import ./snapshot { Snapshot, State, state_at }
import ./supply { Supply }
import ./units { Distance, Flow }

pub type Problem =
  | pump_overloaded(pump: PartId, flow: Int, limit: Flow)
  | pipe_overloaded(pipe: PartId, flow: Int, table_end: Flow)
  | starved(block: PartId, gets: Pressure, needs: Distance)

// Problems that the same timer lines bring about.
pub data Shortfall { problems: List<Problem>, timers: List<TimerId> }

pub spec fn Problem.part(self) -> Int {
  match self {
    :pump_overloaded(id, _, _) | :pipe_overloaded(id, _, _) | :starved(id, _, _) => id
  }
}

// Whether the part is overloaded or starved.
pub spec fn falls_short(supply: Supply, id: Int) -> Bool {
  supply.has(id) and match supply.network.parts[id].kind {
    :pump(pump) => supply.flows[id] > pump.limit
    :pipe(pipe) => supply.flows[id] > pipe.losses[pipe.losses.size - 1].flow
    :block(block) =>
      supply.is_open[id] and not (supply.reaches(id) and supply.pressure(id) >= block.needs.units)
    :valve(_) => false
  }
}

// Whether the part does fall short, and with these figures.
spec fn Problem.is_true(self, supply: Supply) -> Bool {
  if not falls_short(supply, @part()) { return false }
  kind = supply.network.parts[@part()].kind
  match self {
    :pump_overloaded(id, flow, limit) =>
      flow == supply.flows[id] and kind is :pump(pump) and limit == pump.limit
    :pipe_overloaded(id, flow, table_end) => flow == supply.flows[id]
      and kind is :pipe(pipe)
      and table_end == pipe.losses[pipe.losses.size - 1].flow
    :starved(id, gets, needs) =>
      supply.gives(id, gets) and kind is :block(block) and needs == block.needs
  }
}

// Whether `other` draws through a pipe or a pump on the way to the block, or is that block.
spec fn shares_supply(network: Network, block: Int, other: Int) -> Bool {
  any id, part in network.parts {
    (id == block or part.kind is :pipe(_) | :pump(_))
      and network.is_beyond(block, id)
      and network.is_beyond(other, id)
  }
}

// Whether the timer line should be named for the problem.
spec fn Problem.involves(self, plan: Plan, state: State, timer: Int) -> Bool {
  if not 0 <= timer < plan.timers.size { return false }
  part = plan.timers[timer].part
  match self {
    :pump_overloaded(id, _, _) | :pipe_overloaded(id, _, _) =>
      state.is_drawing(plan, timer) and plan.network.is_beyond(part, id)
    :starved(_, :shut_off(valve), _) =>
      part == valve or (state.is_asking(plan, timer) and state.supply.is_shut_off_by(part, valve))
    :starved(block, _, _) =>
      state.is_drawing(plan, timer) and shares_supply(plan.network, block, part)
  }
}

// Whether there are problems, all true, and these are just the timer lines for each of them.
pub spec fn are_true(plan: Plan, state: State, problems: [Problem], timers: [TimerId]) -> Bool {
  opaque

  problems.size > 0 and every problem in problems { problem.is_true_with(plan, state, timers) }
}

spec fn Problem.is_true_with(self, plan: Plan, state: State, timers: [TimerId]) -> Bool {
  opaque

  @is_true(state.supply) and every id: TimerId { timers.has(id) == @involves(plan, state, id) }
}

pub spec fn mention(problems: [Problem], id: Int) -> Bool {
  any problem in problems { problem.part() == id }
}

// Whether the shortfalls are all true, and leave out no part that falls short.
pub spec fn tell_all(plan: Plan, state: State, shortfalls: [Shortfall]) -> Bool {
  (every it in shortfalls { are_true(plan, state, it.problems, it.timers) })
    and every id in 0..plan.network.parts.size {
      if falls_short(state.supply, id) {
        any it in shortfalls { mention(it.problems, id) }
      }
    }
}

fn problem_at(id: PartId, kind: Kind, is_open: Bool, flow: Int, pressure: Pressure) -> Problem? {
  // An open block passes only if its pressure is known, and is enough.
  claim if is_open and kind is :block(block) {
    (result is none) == (pressure is :meters(meters) and meters >= block.needs)
  }

  claim if kind is :pump(pump) { (result is none) == (flow <= pump.limit) }

  match kind {
    :pump(pump) => if flow > pump.limit { return :pump_overloaded(id, flow, pump.limit) }
    :pipe(pipe) => {
      table_end = curve.last_flow(pipe.losses)
      if flow > table_end { return :pipe_overloaded(id, flow, table_end) }
    }
    :block(block) => {
      has_enough = pressure is :meters(meters) and meters >= block.needs
      if is_open and not has_enough { return :starved(id, pressure, block.needs) }
    }
    :valve(_) => {}
  }

  none
}

// The first pipe or pump on the way to a block, or else the block itself. Only what's drawn through
// that part can change the block's pressure.
fn trunk_of(plan: Plan, block: PartId) -> PartId {
  require block < plan.network.parts.size
  claim every other: PartId {
    plan.network.is_beyond(other, result) == shares_supply(plan.network, block, other)
  }

  var trunk = block, id = block
  while plan.network.parts[id].upstream is some(upstream) {
    invariant plan.network.is_beyond(block, id) and plan.network.is_beyond(block, trunk)
    invariant trunk == block or plan.network.parts[trunk].kind is :pipe(_) | :pump(_)
    invariant every between in id..trunk {
      not (plan.network.is_beyond(block, between)
        and plan.network.parts[between].kind is :pipe(_) | :pump(_))
    }

    prove every near in 0..id {
      plan.network.is_beyond(block, near) == plan.network.is_beyond(id, near)
    } by {
      one_way_to(plan.network, block, near, id)
    }

    id = upstream
    if plan.network.parts[id].kind is :pipe(_) | :pump(_) { trunk = id }
  }

  prove every near in 0..id { not plan.network.is_beyond(block, near) }

  trunk
}

// What several problems may have in common.
type Cause = draw_through(part: PartId) | closed(valve: PartId)

spec fn Cause.involves(self, plan: Plan, state: State, timer: Int) -> Bool {
  if not 0 <= timer < plan.timers.size { return false }
  part = plan.timers[timer].part
  match self {
    :draw_through(id) => state.is_drawing(plan, timer) and plan.network.is_beyond(part, id)
    :closed(valve) =>
      part == valve or (state.is_asking(plan, timer) and state.supply.is_shut_off_by(part, valve))
  }
}

spec fn Cause.explains(self, plan: Plan, state: State, problem: Problem) -> Bool {
  opaque

  problem.is_true(state.supply) and every id: TimerId {
    @involves(plan, state, id) == problem.involves(plan, state, id)
  }
}

fn cause_of(plan: Plan, problem: Problem) -> Cause {
  match problem {
    :pump_overloaded(id, _, _) | :pipe_overloaded(id, _, _) => :draw_through(id)
    :starved(_, :shut_off(valve), _) => :closed(valve)
    :starved(block, _, _) => :draw_through(trunk_of(plan, block))
  }
}

fn timers_behind(plan: Plan, now: Snapshot, cause: Cause) -> List<TimerId> {
  spec state = state_at(plan, now.minute)
  proved require now.shows(plan, state)
  claim every id: TimerId { result.has(id) == cause.involves(plan, state, id) }

  match cause {
    :draw_through(part) => {
      is_beyond = plan.network.mark_beyond(part)
      now.drawing(plan).filter(id => is_beyond[plan.timers[id].part])
    }
    // The lines that are waiting for the valve, and the valve's own, which have left a gap.
    :closed(valve) => {
      var ids = now.running.filter(id => {
        part = plan.timers[id].part
        plan.is_block(part) and now.pressures[part] == :shut_off(valve)
      })

      spec waiting = ids
      for id, timer in plan.timers {
        invariant every it: TimerId {
          ids.has(it) == (waiting.has(it) or (it < id and plan.timers[it].part == valve))
        }

        if timer.part == valve { ids.push(id) }
      }

      ids.sorted()
    }
  }
}

fn problems_by_cause(plan: Plan, now: Snapshot) -> Map<Cause, List<Problem>> {
  spec state = state_at(plan, now.minute)
  proved require now.shows(plan, state)
  claim every cause, problems in result {
    problems.size > 0 and every problem in problems { cause.explains(plan, state, problem) }
  }

  claim every id in 0..plan.network.parts.size {
    if falls_short(state.supply, id) {
      any _, problems in result { mention(problems, id) }
    }
  }

  var by_cause = Map<Cause, List<Problem>>()
  for id, part in plan.network.parts {
    invariant every cause, problems in by_cause {
      problems.size > 0 and every problem in problems { cause.explains(plan, state, problem) }
    }

    invariant every done in 0..id {
      if falls_short(state.supply, done) {
        any _, problems in by_cause { mention(problems, done) }
      }
    }

    found = problem_at(id, part.kind, now.is_open[id], now.flows[id], now.pressures[id])
    prove (found is not none) == falls_short(state.supply, id)
    problem = found else continue
    prove problem.part() == id and problem.is_true(state.supply)
    cause = cause_of(plan, problem)
    prove cause.explains(plan, state, problem)
    by_cause.get_or_insert(cause, []).push(problem)
  }

  by_cause
}

pub fn find(plan: Plan, now: Snapshot) -> List<Shortfall> {
  spec state = state_at(plan, now.minute)
  proved require now.shows(plan, state)
  claim tell_all(plan, state, result)

  by_cause = problems_by_cause(plan, now)
  var by_timers = Map<List<TimerId>, List<Problem>>()
  for cause, problems in by_cause {
    invariant every timers, listed in by_timers { are_true(plan, state, listed, timers) }
    invariant every done, given in by_cause {
      if not _rest.has(done) {
        every problem in given {
          any _, listed in by_timers { listed.has(problem) }
        }
      }
    }

    behind = timers_behind(plan, now, cause)
    prove are_true(plan, state, problems, behind)
    by_timers.get_or_insert(behind, []).extend(problems)
  }

  by_timers.map((timers, problems) => Shortfall { problems, timers })
}
