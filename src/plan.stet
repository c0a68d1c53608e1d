// All that the manager supplies.
import ./network { Network, PartId }
import ./units { Elevation, Liters }
import ./week { Minute, Span }

pub data Reservoir { name: Text, elevation: Elevation, capacity: Liters, start: Liters }
  where start <= capacity

// One line of a weekly program, which holds a block or a timed valve open during each of its runs.
pub data Timer { line: Int, text: Text, part: PartId, runs: List<Span> }

// A position in a plan's timers.
pub type TimerId = Size

pub fn Timer.is_running(self, minute: Minute) -> Bool { @runs.any(run => run.covers(minute)) }

pub data Plan { reservoir: Reservoir, network: Network, timers: List<Timer> }

pub fn Plan.name_of(self, id: PartId) -> Str { @network.parts[id].name }
pub fn Plan.is_block(self, id: PartId) -> Bool { @network.parts[id].kind is :block(_) }
