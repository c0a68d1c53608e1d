// How much longer each block draws once lines have moved. A line that opens a valve takes the
// opening with it, so a block that relied on that can lose time.
import ./flow { has_open_path }
import ./period { is_steady }
import ./plan { Plan, TimerId }
import ./network { PartId }
import ./snapshot { Snapshot, state_at }
import ./week { Minute, Span, is_on, minutes_per_week }

pub spec fn is_drawing(plan: Plan, block: Int, minute: Int) -> Bool {
  opaque

  has_open_path(plan.network, state_at(plan, minute).supply.is_open, block)
}

// For how many of the week's first minutes the block draws.
pub spec fn time_drawing(plan: Plan, block: Int, minutes: Int) -> Int {
  decreases minutes

  if minutes <= 0 { return 0 }
  time_drawing(plan, block, minutes - 1) + if is_drawing(plan, block, minutes - 1) { 1 } else { 0 }
}

// Whether no block draws for less time in the week than it did.
pub spec fn is_kept(original: Plan, plan: Plan) -> Bool {
  opaque

  every block, part in original.network.parts {
    if part.kind is :block(_) {
      time_drawing(plan, block, 7 * 24 * 60) >= time_drawing(original, block, 7 * 24 * 60)
    }
  }
}

// Whether `gains` has an item for each part, and says how many minutes longer each block draws.
pub spec fn are_gains(original: Plan, plan: Plan, gains: [Int]) -> Bool {
  opaque

  gains.size == original.network.parts.size and every block, part in original.network.parts {
    gains[block]
      == if part.kind is :block(_) {
        time_drawing(plan, block, 7 * 24 * 60) - time_drawing(original, block, 7 * 24 * 60)
      } else {
        0
      }
  }
}

pub fn no_gains(original: Plan) -> List<Int> {
  claim are_gains(original, original, result)

  List.filled(original.network.parts.size, 0)
}

// It has 1 for each block that would start drawing in some minute, and -1 for each that would stop.
type Changes = Map<PartId, Int>

fn changes_in(before: Plan, after: Plan, minute: Minute) -> Changes {
  was = Snapshot(before, minute)
  now = Snapshot(after, minute)
  var changes = Changes()
  for part in 0..before.network.parts.size {
    was_drawing = was.pressures[part] is not :shut_off(_)
    if before.is_block(part) and was_drawing == (now.pressures[part] is :shut_off(_)) {
      changes[part] = if was_drawing { -1 } else { 1 }
    }
  }

  changes
}

// Adds up the gains for one line's moves. As in a Trial, all that a move can change within a period
// is whether the line is running, so each period is worked out once.
pub type Tally {
  pub readonly original: read Plan,
  pub readonly before: read Plan,
  pub readonly id: TimerId,
  gains: [Int],             // before the move
  spans: List<Span>,        // the periods before the move
  span_at: List<Size>,      // a position in `spans` for each minute of the week
  changes: List<Changes?>,  // for each period, if the line stopped or started running in it
}

pub fn Tally.new(original: Plan, before: Plan, gains: [Int], id: TimerId) -> Tally {
  spans = period.divide_week(before)
  changes: List<Changes?> = List.filled(spans.size, none)
  Tally { original, before, id, gains, spans, span_at: week.positions(spans), changes }
}

fn Tally.changes_at(edit self, after: Plan, minute: Minute) -> Changes {
  at = @span_at[minute]
  if @changes[at] is some(known) { return known }

  found = changes_in(@before, after, minute)
  @changes[at] = found
  found
}

// Returns the gains after the move. It's none if a block would draw for less time than it did in
// the original plan.
pub fn Tally.gains_after(edit self, after: Plan) -> List<Int>? {
  was = @before.timers[@id]
  now = after.timers[@id]
  var gains = copy @gains, start = 0
  while start < minutes_per_week {
    var end = min(week.next_change(was.runs, start), week.next_change(now.runs, start))
    if was.is_running(start) != now.is_running(start) {
      end = min(end, @spans[@span_at[start]].end())
      for block, change in @changes_at(after, start) { gains[block] += change * (end - start) }
    }

    start = end
  }

  if gains.any(gain => gain < 0) { none } else { gains }
}
