// Says whether one part is beyond another, while the network is still being read. Going up a part
// at a time would take too long if many lines asked about a long main.
import ./network { Network, Part, PartId }

// It leads to the part that's `length` parts upstream.
data Shortcut { to: PartId, length: Int }

// Each part has one. Their lengths are 1, 3, 7, 15 and so on, so any way takes only a few of them.
pub type Shortcuts { by_part: List<Shortcut> }

pub spec fn Shortcuts.are_of(self, network: Network) -> Bool {
  @by_part.size == network.parts.size and every id, it in @by_part { network.is_beyond(id, it.to) }
}

pub fn Shortcuts.new() -> Shortcuts { Shortcuts { by_part: [] } }

// Adds the part to the network, and gives it a shortcut.
pub fn Shortcuts.add(edit self, edit network: Network, take part: Part) -> PartId {
  proved require @are_of(network)
  claim @are_of(network)

  id = network.add(part)
  @by_part.push(@shortcut_for(network, id))
  id
}

// Two in a row that are as long as each other are joined.
fn Shortcuts.shortcut_for(self, network: Network, id: PartId) -> Shortcut {
  feeder = network.parts[id].upstream else return Shortcut { to: id, length: 0 }
  first = @by_part[feeder]
  second = @by_part[first.to]
  proof network.has_one_way(feeder, first.to, second.to)
  if first.length != second.length { return Shortcut { to: feeder, length: 1 } }
  Shortcut { to: second.to, length: 1 + first.length + second.length }
}

// Whether water passes through `through` to get to the end of `id`.
pub fn Shortcuts.is_beyond(self, network: Network, id: PartId, through: PartId) -> Bool {
  proved require @are_of(network), id < network.parts.size
  claim result == network.is_beyond(id, through)

  var at = id
  while at > through {
    invariant at <= id and network.is_beyond(at, through) == network.is_beyond(id, through)

    proof network.has_one_way(at, @by_part[at].to, through)
    upstream = network.parts[at].upstream else return false
    at = if @by_part[at].to >= through { @by_part[at].to } else { upstream }
  }

  at == through
}
