// A table of meters against flow: a pipe's pressure loss, or the pressure that a pump adds.
import ./units { Distance, Flow, Meters }

pub data Point { flow: Flow, meters: Distance }

pub type Curve = List<Point> where is_curve(it)

// A curve starts at no flow, and each point is at a higher flow than the one before.
pub fn is_curve(points: [Point]) -> Bool {
  points.size >= 2
    and points[0].flow == 0
    and every i in 1..points.size { points[i - 1].flow < points[i].flow }
}

pub fn last_flow(curve: Curve) -> Flow { curve[curve.size - 1].flow }

// Which way to round to the millimeter.
pub type Rounding = down | up

// Reads the straight line between two points.
fn between(low: Point, high: Point, flow: Int, rounding: Rounding) -> Meters {
  require low.flow <= flow <= high.flow and low.flow < high.flow
  claim min(low.meters, high.meters) <= result <= max(low.meters, high.meters)
  claim if flow == low.flow { result == low.meters }
  claim if flow == high.flow { result == high.meters }

  rise = (high.meters - low.meters).units * (flow - low.flow)
  width = high.flow - low.flow
  millimeters = match rounding {
    :down => rise.floor_div(width)
    :up => rise.ceil_div(width)
  }

  low.meters + Meters.units(millimeters)
}

// Returns none for a flow past the curve's end, where any figure would be a guess.
pub fn look_up(curve: Curve, flow: Int, rounding: Rounding) -> Meters? {
  require flow >= 0

  for i in 1..curve.size {
    if flow <= curve[i].flow { return between(curve[i - 1], curve[i], flow, rounding) }
  }

  none
}
