import ./curve { Curve, Point }
import ./network { Block, Kind, Pump }
import ./units { Distance, Suction }

const losses: Curve = [Point { flow: 0, meters: 0 }, Point { flow: 2000, meters: 4 }]
const lift: Curve = [Point { flow: 0, meters: 40 }, Point { flow: 3000, meters: 10 }]

fn pump() -> Kind { :pump(Pump { lift, limit: 3000 }) }
fn block(elevation: Elevation) -> Kind { :block(Block { elevation, demand: 1000, needs: 0 }) }

fn pipe(length: Distance, elevation: Elevation, suction: Suction = 0) -> Kind {
  :pipe(Pipe { length, losses, elevation, suction })
}

// The pressures along one line of parts, from a reservoir at 100 m.
fn along(kinds: [Kind], flow: Int, closed: [Int] = []) -> List<Pressure> {
  var network = Network(), upstream: PartId? = none
  for kind in kinds {
    upstream = network.add(Part { name: "part", upstream, kind })
  }

  is_open = List.filled_by(kinds.size, id => not closed.has(id))
  pressures(network, 100, is_open, List.filled(kinds.size, flow))
}

test "a pump adds pressure, friction and climbing take it, and a fall gives it back" {
  expect along([pump(), pipe(250, 110), :valve(:open), block(104)], 1000)
    == [:meters(30), :meters(15), :meters(15), :meters(21)]
}

test "the smallest loss is rounded up" { expect along([pipe(1, 99)], 1) == [:meters(0.999)] }

test "water doesn't cross a ridge just because the block beyond it is low" {
  expect along([pump(), pipe(100, 128), block(50)], 1000)[2] == :meters(78)
  expect along([pump(), pipe(100, 129), block(50)], 1000)[2] == :too_high(1, -1)
}

test "a pump draws water up only as far as its suction pipe allows" {
  expect along([pipe(50, 103, suction: 4), pump()], 1000) == [:meters(-4), :meters(26)]
  expect along([pipe(50, 104, suction: 4), pump()], 1000)[1] == :too_high(0, -5)
}

test "nothing is guessed past the end of a table or a curve" {
  expect along([pump(), pipe(1, 0), block(0)], 2001)[2] == :off_table(1)
  expect along([pump(), pipe(1, 0), block(0)], 3001)[2] == :off_table(0)
}

test "the first closed valve is blamed, before any other fault" {
  expect along([pipe(1, 101), :valve(:timed), :valve(:timed), block(0)], 0, closed: [1, 2])
    == [:too_high(0, -1), :shut_off(1), :shut_off(1), :shut_off(1)]
}
