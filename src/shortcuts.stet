// Says whether one part is beyond another, while the network is still being read. Going up a part
// at a time would take too long if many lines asked about a long main.
import ./network { Network, PartId }

// It leads to the part that's `length` parts upstream.
data Shortcut { to: PartId, length: Int }

// Each part has one. Their lengths are 1, 3, 7, 15 and so on, so any way takes only a few of them.
pub type Shortcuts { by_part: List<Shortcut> }

pub fn Shortcuts.new() -> Shortcuts { Shortcuts { by_part: [] } }

// Adds one for the network's next part. Two in a row that are as long as each other are joined.
pub fn Shortcuts.add(edit self, upstream: PartId?) {
  feeder = upstream else {
    @by_part.push(Shortcut { to: @by_part.size, length: 0 })
    return
  }

  first = @by_part[feeder]
  second = @by_part[first.to]
  @by_part.push(
    if first.length == second.length {
      Shortcut { to: second.to, length: 1 + first.length + second.length }
    } else {
      Shortcut { to: feeder, length: 1 }
    }
  )
}

// Whether water passes through `through` to get to the end of `id`.
pub fn Shortcuts.is_beyond(self, network: Network, id: PartId, through: PartId) -> Bool {
  var at = id
  while at > through {
    upstream = network.parts[at].upstream else return false
    at = if @by_part[at].to >= through { @by_part[at].to } else { upstream }
  }

  at == through
}
