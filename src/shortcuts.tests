import ./network { Part }

// Each step says how many parts back a part's feeder is. Most are short, so the ways are long.
test "shortcuts give what going up a part at a time does" (steps: [u8; 60]) {
  var network = Network(), shortcuts = Shortcuts(), ways = List<List<Int>>()
  for id, step in steps {
    upstream = PartId.of(id - 1 - if step < 240 { Int(step % 3) } else { Int(step - 240) })
    _ = shortcuts.add(edit network, Part { name: "valve", upstream, kind: :valve(:timed) })
    ways.push(if upstream is some(feeder) { ways[feeder] + [id] } else { [id] })
  }

  for id, way in ways {
    for through in 0..ways.size {
      expect shortcuts.is_beyond(network, id, through) == way.has(through)
    }
  }
}
