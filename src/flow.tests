import ./network { Block, Part, PartId }

fn valve(upstream: PartId?) -> Part { Part { name: "valve", upstream, kind: :valve(:timed) } }

fn block(upstream: PartId?, demand: Int) -> Part {
  Part { name: "block", upstream, kind: :block(Block { elevation: 0, demand, needs: 0 }) }
}

// 0 feeds 1 and 2, and 2 feeds 3 and 4. 5 has its own outlet from the reservoir.
fn branches() -> Network {
  var network = Network()
  for part in [valve(none), block(0, 1), valve(0), block(2, 20), block(2, 300), block(none, 4000)] {
    _ = network.add(part)
  }

  network
}

fn flows_with_closed(closed: [Int]) -> List<Int> {
  flows(branches(), List.filled_by(6, id => not closed.has(id)))
}

test "flows add up toward the reservoir" {
  expect flows_with_closed([]) == [321, 1, 320, 20, 300, 4000]
  expect flows_with_closed([3]) == [301, 1, 300, 0, 300, 4000]
}

test "a closed valve cuts off everything beyond it, however far" {
  expect flows_with_closed([2]) == [1, 1, 0, 0, 0, 4000]
  expect flows_with_closed([0]) == [0, 0, 0, 0, 0, 4000]
}

expect flows(Network(), []) == []
