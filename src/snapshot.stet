// The state of the whole network in one minute of the week.
import ./flow
import ./network { Kind, PartId }
import ./plan { Plan, TimerId }
import ./pressure { Pressure }
import ./supply { Supply }
import ./week { Minute, is_on, is_in_overrun }

// `is_open`, `flows` and `pressures` have an item for each part.
pub data Snapshot {
  minute: Minute,
  running: List<TimerId>,
  is_open: List<Bool>,
  flows: List<Int>,
  pressures: List<Pressure>,
}

fn is_always_open(kind: Kind) -> Bool {
  match kind {
    :pipe(_) | :pump(_) | :valve(:open) => true
    :block(_) | :valve(:timed) | :valve(:closed) => false
  }
}

spec fn is_closed(plan: Plan, id: Int, minute: Int) -> Bool {
  if not 0 <= id < plan.network.parts.size { return false }
  match plan.network.parts[id].kind {
    :pipe(_) | :pump(_) | :valve(:open) => false
    :valve(:closed) => true
    :block(_) | :valve(:timed) => every timer in plan.timers {
      not ((timer.part == id or timer.opens == id) and is_on(timer.runs, minute))
    }
  }
}

// How things stand in one minute, going by the plan alone. `is_running` has an item for each timer.
pub spec data State { is_running: [Bool], supply: Supply }

pub spec fn state_at(plan: Plan, minute: Int) -> State {
  opaque

  network = plan.network
  is_open = range_list(0, network.parts.size).map(id => not is_closed(plan, id, minute))
  flows =
    range_list(0, network.parts.size).map(id => flow.open_outlets_beyond(network, is_open, id))
  State {
    is_running: plan.timers.map(timer => is_on(timer.runs, minute)),
    supply: Supply { network, surface: plan.reservoir.elevation.units, is_open, flows },
  }
}

// All that the open blocks ask for.
pub spec fn State.draw(self) -> Int {
  claim result >= 0

  flow.all_open_outlets(@supply.network, @supply.is_open)
}

// Whether the timer is running, for a block that no valve has shut off.
pub spec fn State.is_drawing(self, plan: Plan, timer: Int) -> Bool {
  @is_asking(plan, timer)
    and flow.has_open_path(plan.network, @supply.is_open, plan.timers[timer].part)
}

// Whether the timer is running, and is a block's.
pub spec fn State.is_asking(self, plan: Plan, timer: Int) -> Bool {
  claim if result { 0 <= timer < plan.timers.size }

  0 <= timer < plan.timers.size
    and @is_running.get(timer) == true
    and plan.network.parts[plan.timers[timer].part].kind is :block(_)
}

// Whether the line is drawing, in an overrun.
pub spec fn draws_in_overrun(plan: Plan, timer: Int, minute: Int) -> Bool {
  state_at(plan, minute).is_drawing(plan, timer) and is_in_overrun(plan.timers[timer].runs, minute)
}

spec fn has_line_in_overrun(plan: Plan, part: Int, minute: Int) -> Bool {
  any timer in plan.timers { timer.part == part and is_in_overrun(timer.runs, minute) }
}

// What the blocks ask for in overruns. The valves stand as in any week.
pub spec fn overrun_draw(plan: Plan, minute: Int) -> Int {
  opaque

  claim 0 <= result <= state_at(plan, minute).draw()

  is_open = state_at(plan, minute).supply.is_open
  range_list(0, plan.network.parts.size).sum(id => {
    if has_line_in_overrun(plan, id, minute) { flow.outflow(plan.network, is_open, id) } else { 0 }
  })
}

// All that matters of the time is which timers are running.
pub proof fn same_timers_same_state(one: Plan, minute: Int, other: Plan, other_minute: Int) {
  require one.is_like(other)
  require every id, timer in one.timers {
    is_on(timer.runs, minute) == is_on(other.timers[id].runs, other_minute)
  }

  claim state_at(one, minute) == state_at(other, other_minute)
}

pub proof fn same_phases_same_overrun_draw(one: Plan, minute: Int, other: Plan, other_minute: Int) {
  require one.is_like(other), state_at(one, minute) == state_at(other, other_minute)
  require every id, timer in one.timers {
    is_in_overrun(timer.runs, minute) == is_in_overrun(other.timers[id].runs, other_minute)
  }

  claim overrun_draw(one, minute) == overrun_draw(other, other_minute)

  prove every part: Int {
    has_line_in_overrun(one, part, minute) == has_line_in_overrun(other, part, other_minute)
  }
}

pub proof fn asking_opens_block(plan: Plan, minute: Int, timer: Int) {
  require plan.is_block_line(timer)

  spec state = state_at(plan, minute)
  claim state.supply.network == plan.network
    and state.supply.is_open.size == plan.network.parts.size
  claim state.supply.flows.size == plan.network.parts.size
  claim state.is_asking(plan, timer) == is_on(plan.timers[timer].runs, minute)
  claim if state.is_asking(plan, timer) { state.supply.is_open[plan.timers[timer].part] }
}

// Whether the snapshot has that state's running timers, open valves, flows and pressures.
pub spec fn Snapshot.shows(self, plan: Plan, state: State) -> Bool {
  state.supply.network == plan.network
    and state.is_running.size == plan.timers.size
    and @is_open == state.supply.is_open
    and @flows == state.supply.flows
    and @is_open.size == @flows.size == @pressures.size == plan.network.parts.size
    and (every id, pressure in @pressures { state.supply.gives(id, pressure) })
    and every id: TimerId { @running.has(id) == (state.is_running.get(id) == true) }
}

pub fn Snapshot.new(plan: Plan, minute: Minute) -> Snapshot {
  claim result.minute == minute and result.shows(plan, state_at(plan, minute))
  claim result.is_open.size == plan.network.parts.size == result.flows.size
  claim every id, is_open in result.is_open { is_open == not is_closed(plan, id, minute) }
  claim every pipe, liters in result.flows {
    liters == flow.open_outlets_beyond(plan.network, result.is_open, pipe)
  }

  // A timed valve is open just while one of its own lines, or a line that opens it, is running.
  claim every valve, part in plan.network.parts {
    if part.kind is :valve(:timed) {
      result.is_open[valve]
        == ((any own in plan.timers { own.part == valve and is_on(own.runs, minute) })
          or any line in plan.timers { line.opens == valve and is_on(line.runs, minute) })
    }
  }

  // A block receives nothing while any valve upstream is closed.
  claim every block, liters in result.flows {
    every valve in 0..plan.network.parts.size {
      if plan.network.is_beyond(block, valve) and is_closed(plan, valve, minute) { liters == 0 }
    }
  }

  var running = List<TimerId>()
  var is_open = plan.network.parts.map(part => is_always_open(part.kind))
  for id, timer in plan.timers {
    invariant every part in 0..is_open.size {
      is_open[part]
        == (is_always_open(plan.network.parts[part].kind) or any done in 0..id {
          (plan.timers[done].part == part or plan.timers[done].opens == part)
            and plan.timers[done].is_running(minute)
        })
    }

    if timer.is_running(minute) {
      running.push(id)
      is_open[timer.part] = true
      if timer.opens is some(valve) { is_open[valve] = true }
    }
  }

  flows = flow.flows(plan.network, is_open)
  pressures = pressure.pressures(plan.network, plan.reservoir.elevation, is_open, flows)
  Snapshot { minute, running, is_open, flows, pressures }
}

// Whether the part, or a valve on its way, is closed.
pub fn Snapshot.is_shut_off(self, part: PartId) -> Bool { @pressures[part] is :shut_off(_) }

// The running timers of the blocks that no valve has shut off.
pub fn Snapshot.drawing(self, plan: Plan) -> List<TimerId> {
  spec state = state_at(plan, @minute)
  proved require @shows(plan, state)
  claim every id: TimerId { result.has(id) == state.is_drawing(plan, id) }

  @running.filter(id => {
    part = plan.timers[id].part
    plan.is_block(part) and @pressures[part] is not :shut_off(_)
  })
}

pub fn Snapshot.overrun_draw(self, plan: Plan) -> Int {
  spec state = state_at(plan, @minute)
  proved require @shows(plan, state)
  claim result == overrun_draw(plan, @minute)

  var has_overrun = List.filled(plan.network.parts.size, false)
  for done, id in @running {
    invariant has_overrun.size == plan.network.parts.size
    invariant every part, it in has_overrun {
      it == any line in @running[..done] {
        plan.timers[line].part == part and is_in_overrun(plan.timers[line].runs, @minute)
      }
    }

    timer = plan.timers[id]
    if timer.phase_at(@minute) == :overrun { has_overrun[timer.part] = true }
  }

  prove every part, it in has_overrun { it == has_line_in_overrun(plan, part, @minute) }
  var total = 0
  for id, part in plan.network.parts {
    invariant total == range_list(0, id).sum(it => {
      if has_line_in_overrun(plan, it, @minute) {
        flow.outflow(plan.network, state.supply.is_open, it)
      } else {
        0
      }
    })

    if has_overrun[id] and not @is_shut_off(id) { total += part.demand() }
  }

  total
}
