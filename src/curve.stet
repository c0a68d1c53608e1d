// A table of meters against flow: a pipe's pressure loss, or the pressure that a pump adds.
import ./units { Distance, Flow, Meters }

pub data Point { flow: Flow, meters: Distance }

pub type Curve = List<Point> where is_curve(it)

// A curve starts at no flow, and each point is at a higher flow than the one before.
pub fn is_curve(points: [Point]) -> Bool {
  points.size >= 2
    and points[0].flow == 0
    and every i in 1..points.size { points[i - 1].flow < points[i].flow }
}

pub fn last_flow(curve: Curve) -> Flow { curve[curve.size - 1].flow }

// Which way to round to the millimeter.
pub type Rounding = down | up

// The straight line between two points, in millimeters.
spec fn on_line(low: Point, high: Point, flow: Int, rounding: Rounding) -> Int {
  if high.flow <= low.flow { return 0 }
  weighted = low.meters.units * (high.flow - flow) + high.meters.units * (flow - low.flow)
  match rounding {
    :down => weighted.floor_div(high.flow - low.flow)
    :up => weighted.ceil_div(high.flow - low.flow)
  }
}

// The curve's figure for a flow up to its end, in millimeters.
pub spec fn reading(curve: [Point], flow: Int, rounding: Rounding) -> Int {
  next = curve.find_where(point => point.flow >= flow) else return 0
  if next == 0 {
    curve[0].meters.units
  } else {
    on_line(curve[next - 1], curve[next], flow, rounding)
  }
}

fn between(low: Point, high: Point, flow: Int, rounding: Rounding) -> Meters {
  require low.flow <= flow <= high.flow and low.flow < high.flow
  claim result.units == on_line(low, high, flow, rounding)
  claim min(low.meters, high.meters) <= result <= max(low.meters, high.meters)
  claim if flow == low.flow { result == low.meters }
  claim if flow == high.flow { result == high.meters }

  rise = (high.meters - low.meters).units * (flow - low.flow)
  width = high.flow - low.flow
  millimeters = match rounding {
    :down => rise.floor_div(width)
    :up => rise.ceil_div(width)
  }

  low.meters + Meters.units(millimeters)
}

// Returns none for a flow past the curve's end, where any figure would be a guess.
pub fn look_up(curve: Curve, flow: Int, rounding: Rounding) -> Meters? {
  require flow >= 0
  claim (result is none) == (flow > curve[curve.size - 1].flow)
  claim if result is some(meters) { meters.units == reading(curve, flow, rounding) }

  // Each point reads as it was given.
  claim every point in curve {
    if point.flow == flow { result == point.meters }
  }

  for i in 1..curve.size {
    if flow <= curve[i].flow { return between(curve[i - 1], curve[i], flow, rounding) }
  }

  none
}
