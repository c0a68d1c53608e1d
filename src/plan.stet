// All that the manager supplies.
import ./network { Network, PartId }
import ./units { Elevation, Flow, Liters, Weeks, max_total_flow }
import ./week { Minute, Phase, Span, is_on, minutes_per_week, phase_of }

pub data Reservoir { name: Text, elevation: Elevation, capacity: Liters, start: Liters }
  where start <= capacity

// One line of a weekly program, which holds a block or a timed valve open during each of its runs.
pub data Timer {
  line: Int,
  text: Text,
  part: PartId,
  opens: PartId?,  // a valve that a block's line holds open as well
  runs: List<Span>,
  is_fixed: Bool,
}

// A position in a plan's timers.
pub type TimerId = Size

pub fn Timer.is_running(self, minute: Minute) -> Bool {
  claim result == is_on(@runs, minute)

  @runs.any(run => run.covers(minute))
}

pub fn Timer.phase_at(self, minute: Minute) -> Phase {
  claim result == phase_of(@runs, minute)

  if not @is_running(minute) { return :off }
  if @runs.any(run => minute + minutes_per_week < run.end()) { :overrun } else { :on }
}

// Water that comes into the reservoir during each of the runs.
pub data Refill { flow: Flow, runs: List<Span> }

pub type Plan {
  pub readonly reservoir: Reservoir,
  pub readonly network: Network,
  pub readonly timers: List<Timer>,
  pub readonly refills: List<Refill>,
  pub readonly windows: List<Span>,  // the hours that a line may move into, or any if it's empty
  pub readonly allowance: Liters?,   // for each week
  pub readonly season: Weeks?,       // none if the programs repeat forever
}
  // So no timer can open a valve that's closed by hand.
  claim every timer in @timers { @network.takes_timer(timer.part) }
  claim are_openings_allowed(@network, @timers)
  claim are_totals_in_range(@network, @refills)

pub spec fn are_openings_allowed(network: Network, timers: [Timer]) -> Bool {
  every timer in timers {
    if timer.opens is some(valve) { network.may_open(timer.part, valve) }
  }
}

spec fn are_totals_in_range(network: Network, refills: [Refill]) -> Bool {
  network.parts.sum(part => part.demand()) <= max_total_flow
    and refills.sum(refill => refill.flow) <= max_total_flow
}

pub fn Plan.new(
  take reservoir: Reservoir,
  take network: Network,
  take timers: List<Timer>,
  take refills: List<Refill>,
  take windows: List<Span>,
  allowance: Liters?,
  season: Weeks?,
) -> Plan {
  proved require every timer in timers { network.takes_timer(timer.part) }
  proved require are_openings_allowed(network, timers)
  proved require are_totals_in_range(network, refills)

  Plan { reservoir, network, timers, refills, windows, allowance, season }
}

// Whether there's such a line, and it's a block's and not a valve's.
pub spec fn Plan.is_block_line(self, id: Int) -> Bool {
  0 <= id < @timers.size and @network.parts[@timers[id].part].kind is :block(_)
}

// Whether the plans are the same, apart from when their timers run.
pub spec fn Plan.is_like(self, other: Plan) -> Bool {
  @reservoir == other.reservoir
    and @network == other.network
    and @refills == other.refills
    and @windows == other.windows
    and @allowance == other.allowance
    and @season == other.season
    and @timers.size == other.timers.size
    and every id, timer in @timers {
      was = other.timers[id]
      timer.line == was.line
        and timer.text == was.text
        and timer.part == was.part
        and timer.opens == was.opens
        and timer.is_fixed == was.is_fixed
    }
}

// Whether they're the same, apart from when that one line runs.
pub spec fn Plan.differs_only_in(self, other: Plan, id: Int) -> Bool {
  0 <= id < @timers.size
    and @is_like(other)
    and every it, timer in @timers { it == id or timer.runs == other.timers[it].runs }
}

// The line's `text` stays as the manager wrote it.
pub fn Plan.set_runs(edit self, id: TimerId, take runs: List<Span>) {
  claim @differs_only_in(old self, id) and @timers[id].runs == old runs

  @timers[id].runs = runs
}

pub fn Plan.name_of(self, id: PartId) -> Str { @network.parts[id].name }
pub fn Plan.is_block(self, id: PartId) -> Bool { @network.parts[id].kind is :block(_) }

// The first week has number 1.
pub fn Plan.is_after_season(self, number: Int) -> Bool { @season is some(weeks) and number > weeks }

// Several lines add up, and overlapping runs of one line don't.
pub spec fn Plan.inflow(self, minute: Int) -> Int {
  @refills.sum(refill => if is_on(refill.runs, minute) { Int(refill.flow) } else { 0 })
}

pub fn Plan.refill_at(self, minute: Minute) -> Int {
  claim result == @inflow(minute)

  @refills.sum(refill => if refill.runs.any(run => run.covers(minute)) {
    Int(refill.flow)
  } else {
    0
  })
}
