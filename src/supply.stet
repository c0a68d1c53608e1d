// What the pressures ought to be. Only claims use this module.
import ./curve
import ./flow { has_open_path }
import ./network { Network, Part }
import ./pressure { Pressure }

// What decides the pressures. `surface` is the elevation of the water in the reservoir, and all
// heights here are in millimeters.
pub spec data Supply { network: Network, surface: Int, is_open: [Bool], flows: [Int] }

spec fn is_on_table(part: Part, flow: Int) -> Bool {
  match part.kind {
    :pipe(pipe) => flow <= pipe.losses[pipe.losses.size - 1].flow
    :pump(pump) => flow <= pump.lift[pump.lift.size - 1].flow
    :valve(_) | :block(_) => true
  }
}

// A pump's lift, or minus a pipe's loss, rounded against the supply.
spec fn gain(part: Part, flow: Int) -> Int {
  match part.kind {
    :pipe(pipe) => -(curve.reading(pipe.losses, flow, :up) * pipe.length.units).ceil_div(100 * 1000)
    :pump(pump) => curve.reading(pump.lift, flow, :down)
    :valve(_) | :block(_) => 0
  }
}

pub spec fn Supply.has(self, id: Int) -> Bool {
  0 <= id < @network.parts.size and id < @flows.size and id < @is_open.size
}

// How high the water would rise from the part's end: to the reservoir's surface, plus the lift of
// each pump on the way, less the loss in each pipe.
spec fn Supply.head(self, id: Int) -> Int {
  decreases id

  if not @has(id) { return @surface }
  part = @network.parts[id]
  gain(part, @flows[id]) + if part.upstream is some(upstream) { @head(upstream) } else { @surface }
}

pub spec fn Supply.elevation(self, id: Int) -> Int {
  decreases id

  if not @has(id) { return @surface }
  part = @network.parts[id]
  if part.kind is :pipe(pipe) { return pipe.elevation.units }
  if part.kind is :block(block) { return block.elevation.units }
  if part.upstream is some(upstream) { @elevation(upstream) } else { @surface }
}

pub spec fn Supply.pressure(self, id: Int) -> Int { @head(id) - @elevation(id) }

// Whether water that enters the part is known to get to its end.
spec fn Supply.lets_through(self, id: Int) -> Bool {
  @has(id)
    and is_on_table(@network.parts[id], @flows[id])
    and if @network.parts[id].kind is :pipe(pipe) {
      @pressure(id) >= -pipe.suction.units
    } else {
      true
    }
}

// Whether water is known to get all the way to the part's end.
pub spec fn Supply.reaches(self, id: Int) -> Bool {
  has_open_path(@network, @is_open, id) and every part in 0..@network.parts.size {
    if @network.is_beyond(id, part) { @lets_through(part) }
  }
}

// Whether `fault` is the first part on the way to `id` that water doesn't get through, with every
// valve open.
spec fn Supply.first_fails_at(self, id: Int, fault: Int) -> Bool {
  has_open_path(@network, @is_open, id)
    and @has(fault)
    and @network.is_beyond(id, fault)
    and not @lets_through(fault)
    and every part in 0..fault {
      if @network.is_beyond(id, part) { @lets_through(part) }
    }
}

// Whether that's the closed valve nearest the reservoir, on the way to the part.
pub spec fn Supply.is_shut_off_by(self, id: Int, valve: Int) -> Bool {
  @has(valve) and @network.is_beyond(id, valve) and not @is_open[valve] and every part in 0..valve {
    if @network.is_beyond(id, part) { @is_open[part] }
  }
}

// Whether that's the state of things at the end of the part.
pub spec fn Supply.gives(self, id: Int, pressure: Pressure) -> Bool {
  match pressure {
    :meters(meters) => @reaches(id) and meters.units == @pressure(id)
    :shut_off(valve) => @is_shut_off_by(id, valve)
    :off_table(part) =>
      @first_fails_at(id, part) and not is_on_table(@network.parts[part], @flows[part])
    :too_high(pipe, meters) => @first_fails_at(id, pipe)
      and is_on_table(@network.parts[pipe], @flows[pipe])
      and meters.units == @pressure(pipe)
  }
}
