// The pipe layout: a tree of parts that branches out from the reservoir.
import ./curve { Curve }
import ./units { Distance, Elevation, Flow, Suction }

pub data Pipe {
  length: Distance,
  losses: Curve,         // per 100 m of pipe
  elevation: Elevation,  // at its far end
  suction: Suction = 0,  // how far below zero the pressure there may fall
}

pub data Pump { lift: Curve, limit: Flow }
pub type Valve = timed | open | closed
pub data Block { elevation: Elevation, demand: Flow, needs: Distance }

pub type Kind = pipe(Pipe) | pump(Pump) | valve(Valve) | block(Block)

// A position in a network's parts.
pub type PartId = Size

// A part with no upstream is fed straight from the reservoir.
pub data Part { name: Text, upstream: PartId?, kind: Kind }

// What the part itself lets out while water reaches it.
pub fn Part.demand(self) -> Flow {
  if @kind is :block(block) { block.demand } else { 0 }
}

pub type Network { pub readonly parts: List<Part> }
  // Each part comes after the one that feeds it, so there are no loops.
  claim every id, part in @parts {
    if part.upstream is some(upstream) { upstream < id }
  }

  // A block feeds nothing.
  claim every part in @parts {
    if part.upstream is some(upstream) { @parts[upstream].kind is not :block(_) }
  }

pub fn Network.new() -> Network { Network { parts: [] } }

pub fn Network.add(edit self, take part: Part) -> PartId {
  require if part.upstream is some(upstream) {
    upstream < @parts.size and @parts[upstream].kind is not :block(_)
  }

  claim result == (old @parts).size and @parts == old @parts + [old part]
  claim every id in 0..result {
    every through: Int { @is_beyond(id, through) == (old self).is_beyond(id, through) }
  }

  @parts.push(part)
  @parts.size - 1
}

// Whether a timer may open the part. The other valves are set by hand.
pub fn Network.takes_timer(self, id: PartId) -> Bool {
  claim if result { @parts[id].kind is not :valve(:open | :closed) }

  id < @parts.size and @parts[id].kind is :block(_) | :valve(:timed)
}

// Whether a line for that part may open the valve too: it's a block, and that's a timed valve on
// its way.
pub spec fn Network.may_open(self, block: Int, valve: Int) -> Bool {
  @is_beyond(block, valve)
    and @parts[block].kind is :block(_)
    and @parts[valve].kind is :valve(:timed)
}

// Whether water passes through `through` to get to the end of `id`. That includes `id` itself.
pub spec fn Network.is_beyond(self, id: Int, through: Int) -> Bool {
  decreases id
  claim if result { 0 <= through <= id }

  if not 0 <= id < @parts.size { return false }
  id == through or (@parts[id].upstream is some(upstream) and @is_beyond(upstream, through))
}

pub proof fn Network.ends_at_blocks(self, id: Int, through: Int) {
  decreases id
  claim if @is_beyond(id, through) and id != through { @parts[through].kind is not :block(_) }

  if 0 <= id < @parts.size and @parts[id].upstream is some(upstream) {
    @ends_at_blocks(upstream, through)
  }
}

// There's only one way to a part, so up to `far` it's the way to `far`.
pub proof fn Network.has_one_way(self, id: Int, far: Int, near: Int) {
  decreases id
  claim if @is_beyond(id, far) and near <= far { @is_beyond(id, near) == @is_beyond(far, near) }

  if 0 <= id < @parts.size and @parts[id].upstream is some(upstream) {
    @has_one_way(upstream, far, near)
  }
}
