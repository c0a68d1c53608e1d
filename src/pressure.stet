// The pressure at the far end of each part, worked out from the reservoir down.
import ./curve
import ./network { Network, Part, PartId, Pipe }
import ./supply { Supply }
import ./units { Elevation, Meters }

pub type Pressure =
  | meters(Meters)
  | shut_off(valve: PartId)  // by the closed valve that's nearest the reservoir
  | off_table(part: PartId)  // unknown, since that part's flow is past its table or curve
  | too_high(pipe: PartId, meters: Meters)  // the water doesn't get to the end of that pipe

// Rounding is against the supply, here and for a pump's lift, so that it never hides a shortfall.
fn friction_loss(pipe: Pipe, flow: Int) -> Meters? {
  per_100_meters = try curve.look_up(pipe.losses, flow, :up)
  Meters.units((per_100_meters.units * pipe.length.units).ceil_div(100_000))
}

// Pumps and valves stand where the part that feeds them ends.
fn end_elevation(part: Part, start: Elevation) -> Elevation {
  match part.kind {
    :pipe(pipe) => pipe.elevation
    :block(block) => block.elevation
    :pump(_) | :valve(_) => start
  }
}

// The pressure after an open part, given what it would be with no friction and no pump.
fn after_part(id: PartId, part: Part, flow: Int, unaided: Meters) -> Pressure {
  match part.kind {
    :pipe(pipe) => {
      loss = friction_loss(pipe, flow) else return :off_table(id)
      left = unaided - loss
      if left + pipe.suction < 0 { :too_high(id, left) } else { :meters(left) }
    }
    :pump(pump) => {
      lift = curve.look_up(pump.lift, flow, :down) else return :off_table(id)
      :meters(unaided + lift)
    }
    :valve(_) | :block(_) => :meters(unaided)
  }
}

// `surface` is the elevation of the water in the reservoir.
pub fn pressures(
  network: Network,
  surface: Elevation,
  is_open: [Bool],
  flows: [Int],
) -> List<Pressure> {
  require is_open.size == network.parts.size == flows.size
  spec supply = Supply { network, surface: surface.units, is_open, flows }
  claim result.size == network.parts.size
  claim every id, pressure in result { supply.gives(id, pressure) }

  var found = List<Pressure>(), elevations = List<Elevation>()
  for id, part in network.parts {
    invariant found.size == id == elevations.size
    invariant every done in 0..id { elevations[done].units == supply.elevation(done) }
    invariant every done in 0..id { supply.gives(done, found[done]) }

    (inlet, start) = match part.upstream {
      some(upstream) => (found[upstream], elevations[upstream])
      none => (Pressure.meters(0), surface)
    }

    end = end_elevation(part, start)
    elevations.push(end)
    found.push(match inlet {
      :shut_off(_) => inlet
      _ if not is_open[id] => :shut_off(id)
      :off_table(_) | :too_high(_, _) => inlet
      :meters(meters) => after_part(id, part, flows[id], meters + start - end)
    })
  }

  found
}
