// The flow through each part. `is_open` says for each part whether its own valve lets water by.
import ./network { Network }

// Whether a part and every valve upstream of it are open.
pub spec fn has_open_path(network: Network, is_open: [Bool], id: Int) -> Bool {
  every valve in 0..is_open.size {
    if network.is_beyond(id, valve) { is_open[valve] }
  }
}

// What a part lets out of the network.
pub spec fn outflow(network: Network, is_open: [Bool], id: Int) -> Int {
  if not 0 <= id < network.parts.size or not has_open_path(network, is_open, id) { return 0 }
  if network.parts[id].kind is :block(block) { block.demand } else { 0 }
}

pub spec fn open_outlets_beyond(network: Network, is_open: [Bool], pipe: Int) -> Int {
  range_list(0, network.parts.size)
    .sum(id => if network.is_beyond(id, pipe) { outflow(network, is_open, id) } else { 0 })
}

pub spec fn all_open_outlets(network: Network, is_open: [Bool]) -> Int {
  claim result <= network.parts.sum(part => part.demand())

  range_list(0, network.parts.size).sum(id => outflow(network, is_open, id))
}

fn find_outflows(network: Network, is_open: [Bool]) -> List<Int> {
  require is_open.size == network.parts.size
  claim result.size == network.parts.size
  claim every id, flow in result { flow == outflow(network, is_open, id) }

  var is_wet = List<Bool>(), outflows = List<Int>()
  for id, part in network.parts {
    invariant every done in 0..id { is_wet[done] == has_open_path(network, is_open, done) }

    is_fed = if part.upstream is some(upstream) { is_wet[upstream] } else { true }
    is_wet.push(is_fed and is_open[id])
    outflows.push(if is_wet[id] { part.demand() } else { 0 })
  }

  outflows
}

// Returns each part's flow, in liters per hour.
pub fn flows(network: Network, is_open: [Bool]) -> List<Int> {
  require is_open.size == network.parts.size
  claim result.size == network.parts.size

  // The flow in each pipe equals the sum of the open outlets beyond it.
  claim every pipe, flow in result { flow == open_outlets_beyond(network, is_open, pipe) }

  // Nothing flows anywhere beyond a closed valve.
  claim every id, flow in result {
    every valve in 0..is_open.size {
      if network.is_beyond(id, valve) and not is_open[valve] { flow == 0 }
    }
  }

  // From the far ends inward, each part adds its finished total to the part that feeds it.
  var totals = find_outflows(network, is_open)
  spec size = network.parts.size
  prove every pipe in 0..size { totals[pipe] == gathered(network, is_open, pipe, size, size) }

  for id in reverse 0..network.parts.size {
    // Each total holds the outflows that have been passed up to it so far.
    invariant every pipe in 0..size { totals[pipe] == gathered(network, is_open, pipe, id, size) }

    if network.parts[id].upstream is some(upstream) { totals[upstream] += totals[id] }
    prove every pipe in 0..size { totals[pipe] == gathered(network, is_open, pipe, id, size) } by {
      gathers_one_more(network, is_open, pipe, id, size)
    }
  }

  prove every pipe in 0..size { has_open_path(network, is_open, pipe) or totals[pipe] == 0 } by {
    nothing_passes_a_closed_valve(network, is_open, pipe)
  }

  totals
}

// What the parts that are fed straight from the reservoir carry between them.
pub fn draw(network: Network, flows: [Int]) -> Int {
  require flows.size == network.parts.size
  claim result == root_flows(network, flows, flows.size)

  var total = 0
  for id, part in network.parts {
    if part.upstream is none { total += flows[id] }
  }

  total
}

pub spec fn root_flows(network: Network, flows: [Int], count: Int) -> Int {
  range_list(0, count).sum(id => if is_root(network, id) { flows.get(id) else 0 } else { 0 })
}

// Whether the part is fed straight from the reservoir.
spec fn is_root(network: Network, id: Int) -> Bool {
  0 <= id < network.parts.size and network.parts[id].upstream is none
}

// Each open outlet is counted once in the draw.
pub proof fn roots_carry_all(network: Network, is_open: [Bool], flows: [Int]) {
  require flows.size == network.parts.size
  require every pipe, flow in flows { flow == open_outlets_beyond(network, is_open, pipe) }
  claim root_flows(network, flows, flows.size) == all_open_outlets(network, is_open)

  first_roots_carry(network, is_open, flows, flows.size)
}

// The rest of this file is the proof of `roots_carry_all`, and then of `flows`.

spec fn root_of(network: Network, id: Int) -> Int {
  decreases id
  claim result <= id
  claim if 0 <= id < network.parts.size {
    is_root(network, result) and network.is_beyond(id, result)
  }

  claim every root in 0..network.parts.size {
    if is_root(network, root) and network.is_beyond(id, root) { result == root }
  }

  if not 0 <= id < network.parts.size { return id }
  if network.parts[id].upstream is some(upstream) { root_of(network, upstream) } else { id }
}

proof fn first_roots_carry(network: Network, is_open: [Bool], flows: [Int], count: Int) {
  require 0 <= count <= flows.size == network.parts.size
  require every pipe, flow in flows { flow == open_outlets_beyond(network, is_open, pipe) }
  claim root_flows(network, flows, count)
    == range_list(0, network.parts.size)
      .sum(id => if root_of(network, id) < count { outflow(network, is_open, id) } else { 0 })

  if count > 0 { first_roots_carry(network, is_open, flows, count - 1) }
}

// Whether the outflow of `id` is in the total of `pipe`, once the parts from `done` on have each
// added their total to the one upstream.
pub spec fn has_reached(network: Network, id: Int, pipe: Int, done: Int) -> Bool {
  decreases id
  claim if result { pipe <= id }
  claim if done == 0 or done <= pipe + 1 { result == network.is_beyond(id, pipe) }

  if not 0 <= id < network.parts.size { return false }
  if id == pipe { return true }
  id >= done and network.parts[id].upstream is some(next) and has_reached(network, next, pipe, done)
}

// What the first `count` parts have then added to the total of `pipe`.
spec fn gathered(network: Network, is_open: [Bool], pipe: Int, done: Int, count: Int) -> Int {
  range_list(0, count)
    .sum(id => if has_reached(network, id, pipe, done) { outflow(network, is_open, id) } else { 0 })
}

spec fn feeds(network: Network, pipe: Int, id: Int) -> Bool {
  0 <= id < network.parts.size and network.parts[id].upstream is some(upstream) and upstream == pipe
}

pub proof fn reaches_one_more(network: Network, id: Int, pipe: Int, next: Int) {
  require 0 <= next < network.parts.size

  decreases id

  spec was_there = has_reached(network, id, pipe, next + 1)
  spec arrives = feeds(network, pipe, next) and has_reached(network, id, next, next + 1)
  claim has_reached(network, id, pipe, next) == (was_there or arrives)
  claim not (was_there and arrives)

  if 0 <= id < network.parts.size and network.parts[id].upstream is some(upstream) {
    reaches_one_more(network, upstream, pipe, next)
  }
}

proof fn gathers_one_more(network: Network, is_open: [Bool], pipe: Int, next: Int, count: Int) {
  require 0 <= next < network.parts.size, count >= 0
  claim gathered(network, is_open, pipe, next, count)
    == gathered(network, is_open, pipe, next + 1, count)
      + if feeds(network, pipe, next) {
        gathered(network, is_open, next, next + 1, count)
      } else {
        0
      }

  if count > 0 {
    gathers_one_more(network, is_open, pipe, next, count - 1)
    reaches_one_more(network, count - 1, pipe, next)
  }
}

proof fn stays_cut_off(network: Network, is_open: [Bool], id: Int, pipe: Int) {
  decreases id
  claim if network.is_beyond(id, pipe) and has_open_path(network, is_open, id) {
    has_open_path(network, is_open, pipe)
  }

  if 0 <= id < network.parts.size and network.parts[id].upstream is some(upstream) {
    stays_cut_off(network, is_open, upstream, pipe)
  }
}

proof fn nothing_passes_a_closed_valve(network: Network, is_open: [Bool], pipe: Int) {
  claim has_open_path(network, is_open, pipe) or open_outlets_beyond(network, is_open, pipe) == 0

  if not has_open_path(network, is_open, pipe) {
    prove every id in 0..network.parts.size {
      if network.is_beyond(id, pipe) { outflow(network, is_open, id) == 0 }
    } by {
      stays_cut_off(network, is_open, id, pipe)
    }
  }
}
