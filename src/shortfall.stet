// What falls short in one state of the network, and which timer lines compete for it.
import ./curve
import ./flow
import ./network { Kind, Network, PartId }
import ./outlets
import ./plan { Plan, TimerId }
import ./pressure { Pressure }
import ./snapshot { Snapshot, State, state_at }
import ./supply { Supply }
import ./units { Distance, Flow }

pub type Problem =
  | pump_overloaded(pump: PartId, flow: Int, limit: Flow)
  | pipe_overloaded(pipe: PartId, flow: Int, table_end: Flow)
  | starved(block: PartId, gets: Pressure, needs: Distance)

// Problems that the same timer lines bring about.
pub data Shortfall { problems: List<Problem>, timers: List<TimerId> }

pub spec fn Problem.part(self) -> Int {
  match self {
    :pump_overloaded(id, _, _) | :pipe_overloaded(id, _, _) | :starved(id, _, _) => id
  }
}

// Whether the part is overloaded or starved.
pub spec fn falls_short(supply: Supply, id: Int) -> Bool {
  supply.has(id) and match supply.network.parts[id].kind {
    :pump(pump) => supply.flows[id] > pump.limit
    :pipe(pipe) => supply.flows[id] > pipe.losses[pipe.losses.size - 1].flow
    :block(block) =>
      supply.is_open[id] and not (supply.reaches(id) and supply.pressure(id) >= block.needs.units)
    :valve(_) => false
  }
}

// Whether the part does fall short, and with these figures.
pub spec fn Problem.is_true(self, supply: Supply) -> Bool {
  if not falls_short(supply, @part()) { return false }
  kind = supply.network.parts[@part()].kind
  match self {
    :pump_overloaded(id, flow, limit) =>
      flow == supply.flows[id] and kind is :pump(pump) and limit == pump.limit
    :pipe_overloaded(id, flow, table_end) => flow == supply.flows[id]
      and kind is :pipe(pipe)
      and table_end == pipe.losses[pipe.losses.size - 1].flow
    :starved(id, gets, needs) =>
      supply.gives(id, gets) and kind is :block(block) and needs == block.needs
  }
}

// Whether `other` draws through a pipe or a pump on the way to the block, or is that block.
pub spec fn shares_supply(network: Network, block: Int, other: Int) -> Bool {
  any id, part in network.parts {
    (id == block or part.kind is :pipe(_) | :pump(_))
      and network.is_beyond(block, id)
      and network.is_beyond(other, id)
  }
}

// Whether the timer line should be named for the problem.
spec fn Problem.involves(self, plan: Plan, state: State, timer: Int) -> Bool {
  if not 0 <= timer < plan.timers.size { return false }
  part = plan.timers[timer].part
  match self {
    :pump_overloaded(id, _, _) | :pipe_overloaded(id, _, _) =>
      state.is_drawing(plan, timer) and plan.network.is_beyond(part, id)
    :starved(_, :shut_off(valve), _) =>
      part == valve or (state.is_asking(plan, timer) and state.supply.is_shut_off_by(part, valve))
    :starved(block, _, _) =>
      state.is_drawing(plan, timer) and shares_supply(plan.network, block, part)
  }
}

// Whether there are problems, all true, and these are just the timer lines for each of them.
pub spec fn are_true(plan: Plan, state: State, problems: [Problem], timers: [TimerId]) -> Bool {
  opaque

  problems.size > 0 and every problem in problems { problem.is_true_with(plan, state, timers) }
}

spec fn Problem.is_true_with(self, plan: Plan, state: State, timers: [TimerId]) -> Bool {
  opaque

  @is_true(state.supply) and every id: TimerId { timers.has(id) == @involves(plan, state, id) }
}

pub spec fn mention(problems: [Problem], id: Int) -> Bool {
  any problem in problems { problem.part() == id }
}

// A part has only one problem at a time.
pub proof fn has_if_mentioned(supply: Supply, problems: [Problem], problem: Problem) {
  require every it in problems { it.is_true(supply) }
  claim problems.has(problem) == (problem.is_true(supply) and mention(problems, problem.part()))
}

// Whether the shortfalls are all true, and leave out no part that falls short.
pub spec fn tell_all(plan: Plan, state: State, shortfalls: [Shortfall]) -> Bool {
  (every it in shortfalls { are_true(plan, state, it.problems, it.timers) })
    and every id in 0..plan.network.parts.size {
      if falls_short(state.supply, id) {
        any it in shortfalls { mention(it.problems, id) }
      }
    }
}

pub proof fn are_none_if_sound(plan: Plan, state: State, shortfalls: [Shortfall]) {
  require tell_all(plan, state, shortfalls), state.supply.network == plan.network
  claim (shortfalls.size > 0)
    == any id in 0..state.supply.network.parts.size { falls_short(state.supply, id) }
}

// Whether a block's line is named for that part: its block is that part and is shut off, or else it
// draws on what the part is short of.
pub spec fn blames(plan: Plan, state: State, id: Int, timer: Int) -> Bool {
  if not state.is_asking(plan, timer) or not falls_short(state.supply, id) { return false }
  block = plan.timers[timer].part
  if not state.is_drawing(plan, timer) { return id == block }
  if state.supply.network.parts[id].kind is not :block(_) {
    return plan.network.is_beyond(block, id)
  }

  flow.has_open_path(plan.network, state.supply.is_open, id)
    and shares_supply(plan.network, id, block)
}

pub proof fn names_just_the_blamed(
  plan: Plan,
  minute: Int,
  problems: [Problem],
  timers: [TimerId],
  timer: TimerId,
) {
  spec state = state_at(plan, minute)

  require plan.is_block_line(timer), are_true(plan, state, problems, timers)

  claim if timers.has(timer) {
    any id in 0..plan.network.parts.size { blames(plan, state, id, timer) }
  }

  claim every id in 0..plan.network.parts.size {
    if mention(problems, id) and blames(plan, state, id, timer) { timers.has(timer) }
  }

  snapshot.asking_opens_block(plan, minute, timer)
  prove problems[0].is_true_with(plan, state, timers)
  plan.network.ends_at_blocks(problems[0].part(), plan.timers[timer].part)

  prove every problem in problems {
    if blames(plan, state, problem.part(), timer) { timers.has(timer) }
  } by {
    prove problem.is_true_with(plan, state, timers)
  }
}

fn problem_at(id: PartId, kind: Kind, is_open: Bool, flow: Int, pressure: Pressure) -> Problem? {
  // An open block passes only if its pressure is known, and is enough.
  claim if is_open and kind is :block(block) {
    (result is none) == (pressure is :meters(meters) and meters >= block.needs)
  }

  claim if kind is :pump(pump) { (result is none) == (flow <= pump.limit) }

  match kind {
    :pump(pump) => if flow > pump.limit { return :pump_overloaded(id, flow, pump.limit) }
    :pipe(pipe) => {
      table_end = curve.last_flow(pipe.losses)
      if flow > table_end { return :pipe_overloaded(id, flow, table_end) }
    }
    :block(block) => {
      has_enough = pressure is :meters(meters) and meters >= block.needs
      if is_open and not has_enough { return :starved(id, pressure, block.needs) }
    }
    :valve(_) => {}
  }

  none
}

// Says for each part whether it's overloaded or starved.
pub fn parts_short(plan: Plan, now: Snapshot) -> List<Bool> {
  spec state = state_at(plan, now.minute)
  proved require now.shows(plan, state)
  claim result.size == plan.network.parts.size
  claim every id, is_short in result { is_short == falls_short(state.supply, id) }

  List.filled_by(plan.network.parts.size, id => {
    kind = plan.network.parts[id].kind
    problem_at(id, kind, now.is_open[id], now.flows[id], now.pressures[id]) is not none
  })
}

// Whether the trunk is the first pipe or pump on the way to the part, or else the part itself.
spec fn is_trunk_of(network: Network, id: Int, trunk: Int) -> Bool {
  0 <= trunk < network.parts.size
    and network.is_beyond(id, trunk)
    and (trunk == id or network.parts[trunk].kind is :pipe(_) | :pump(_))
    and every near in 0..trunk {
      not (network.is_beyond(id, near) and network.parts[near].kind is :pipe(_) | :pump(_))
    }
}

// Only what's drawn through its trunk can change a block's pressure.
proof fn trunk_is_shared(network: Network, block: Int, trunk: Int, other: Int) {
  require is_trunk_of(network, block, trunk)
  claim network.is_beyond(other, trunk) == shares_supply(network, block, other)
}

fn find_trunks(network: Network) -> List<PartId> {
  claim result.size == network.parts.size
  claim every block, trunk in result {
    every other: PartId {
      network.is_beyond(other, trunk) == shares_supply(network, block, other)
    }
  } by {
    trunk_is_shared(network, block, trunk, other)
  }

  var trunks = List<PartId>()
  for id, part in network.parts {
    invariant every done, it in trunks { is_trunk_of(network, done, it) }

    trunk = if part.upstream is some(upstream) { trunks[upstream] } else { id }
    trunks.push(if network.parts[trunk].kind is :pipe(_) | :pump(_) { trunk } else { id })
  }

  trunks
}

// What several problems may have in common.
type Cause = draw_through(part: PartId) | closed(valve: PartId)

spec fn Cause.involves(self, plan: Plan, state: State, timer: Int) -> Bool {
  if not 0 <= timer < plan.timers.size { return false }
  part = plan.timers[timer].part
  match self {
    :draw_through(id) => state.is_drawing(plan, timer) and plan.network.is_beyond(part, id)
    :closed(valve) =>
      part == valve or (state.is_asking(plan, timer) and state.supply.is_shut_off_by(part, valve))
  }
}

spec fn Cause.explains(self, plan: Plan, state: State, problem: Problem) -> Bool {
  opaque

  problem.is_true(state.supply) and every id: TimerId {
    @involves(plan, state, id) == problem.involves(plan, state, id)
  }
}

// Parts that the same lines draw through have one hub, so their problems have one cause.
fn cause_of(problem: Problem, trunks: [PartId], hubs: [PartId?]) -> Cause {
  part = match problem {
    :pump_overloaded(id, _, _) | :pipe_overloaded(id, _, _) => id
    :starved(_, :shut_off(valve), _) => return :closed(valve)
    :starved(block, _, _) => trunks[block]
  }

  :draw_through(hubs[part] else panic("a block draws through the part"))
}

// For each closed valve, the lines that are waiting for it, and its own, which have left a gap.
fn timers_by_valve(plan: Plan, now: Snapshot) -> List<List<TimerId>> {
  spec state = state_at(plan, now.minute)
  proved require now.shows(plan, state)
  claim result.size == plan.network.parts.size
  claim every valve, ids in result {
    every id: TimerId { ids.has(id) == Cause.closed(valve).involves(plan, state, id) }
  }

  var found = List.filled(plan.network.parts.size, List<TimerId>())
  for done, id in now.running {
    invariant every closed, ids in found {
      every it: TimerId {
        ids.has(it)
          == (now.running[..done].has(it)
            and state.is_asking(plan, it)
            and state.supply.is_shut_off_by(plan.timers[it].part, closed))
      }
    }

    part = plan.timers[id].part
    if plan.is_block(part) and now.pressures[part] is :shut_off(valve) { found[valve].push(id) }
  }

  spec waiting = found
  for id, timer in plan.timers {
    invariant every valve, ids in found {
      every it: TimerId {
        ids.has(it) == (waiting[valve].has(it) or (it < id and plan.timers[it].part == valve))
      }
    }

    found[timer.part].push(id)
  }

  found
}

// They come in the plan's order of parts.
pub fn find_problems(plan: Plan, now: Snapshot) -> List<Problem> {
  spec state = state_at(plan, now.minute)
  proved require now.shows(plan, state)
  claim every problem in result { problem.is_true(state.supply) }
  claim every id in 0..plan.network.parts.size {
    if falls_short(state.supply, id) { mention(result, id) }
  }

  var problems = List<Problem>()
  for id, part in plan.network.parts {
    invariant every done in 0..id {
      if falls_short(state.supply, done) { mention(problems, done) }
    }

    found = problem_at(id, part.kind, now.is_open[id], now.flows[id], now.pressures[id])
    problem = found else continue
    prove problem.part() == id and problem.is_true(state.supply)
    problems.push(problem)
  }

  problems
}

fn group_by_cause(plan: Plan, now: Snapshot, problems: [Problem]) -> Map<Cause, List<Problem>> {
  spec state = state_at(plan, now.minute)
  proved require now.shows(plan, state)
  proved require every problem in problems { problem.is_true(state.supply) }
  claim every cause, listed in result {
    listed.size > 0 and every problem in listed { cause.explains(plan, state, problem) }
  }

  claim every problem in problems {
    any _, listed in result { listed.has(problem) }
  }

  trunks = find_trunks(plan.network)
  hubs = outlets.hubs(plan.network, now.drawing(plan).map(id => plan.timers[id].part))
  prove every part, found in hubs {
    every id: TimerId {
      if found is some(hub) and state.is_drawing(plan, id) {
        plan.network.is_beyond(plan.timers[id].part, hub)
          == plan.network.is_beyond(plan.timers[id].part, part)
      }
    }
  }

  var by_cause = Map<Cause, List<Problem>>()
  for done, problem in problems {
    invariant every key, listed in by_cause {
      listed.size > 0 and every it in listed { key.explains(plan, state, it) }
    }

    invariant every it in problems[..done] {
      any _, listed in by_cause { listed.has(it) }
    }

    cause = cause_of(problem, trunks, hubs)
    prove cause.explains(plan, state, problem)
    by_cause.get_or_insert(cause, []).push(problem)
  }

  by_cause
}

// Returns the timer lines for each cause.
fn timers_behind(plan: Plan, now: Snapshot, causes: [Cause]) -> List<List<TimerId>> {
  spec state = state_at(plan, now.minute)
  proved require now.shows(plan, state)
  claim result.size == causes.size
  claim every i, ids in result {
    every id: TimerId { ids.has(id) == causes[i].involves(plan, state, id) }
  }

  var is_wanted = List.filled(plan.network.parts.size, false)
  for done, cause in causes {
    invariant every it in causes[..done] {
      if it is :draw_through(id) { id < is_wanted.size and is_wanted[id] }
    }

    if cause is :draw_through(part) { is_wanted[part] = true }
  }

  beyond = outlets.timers_beyond(plan, now.drawing(plan), is_wanted)
  by_valve = timers_by_valve(plan, now)
  causes.map(cause => match cause {
    :draw_through(part) => beyond[part].sorted()
    :closed(valve) => by_valve[valve].sorted()
  })
}

pub fn find(plan: Plan, now: Snapshot) -> List<Shortfall> {
  spec state = state_at(plan, now.minute)
  proved require now.shows(plan, state)
  claim tell_all(plan, state, result)

  problems = find_problems(plan, now)
  if problems.is_empty() { return [] }

  groups = group_by_cause(plan, now, problems).entry_list()
  timers = timers_behind(plan, now, groups.map(group => group.key))
  List.filled_by(groups.size, i => Shortfall { problems: groups[i].value, timers: timers[i] })
}
