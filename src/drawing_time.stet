// How much longer each block draws once lines have moved. A line that opens a valve takes the
// opening with it, so a block that relied on that can lose time.
import ./flow { has_open_path }
import ./network { PartId }
import ./period { is_steady }
import ./plan { Plan, TimerId }
import ./snapshot { Snapshot, state_at }
import ./week { Minute, Span, is_on, minutes_per_week }

pub spec fn is_drawing(plan: Plan, block: Int, minute: Int) -> Bool {
  opaque

  has_open_path(plan.network, state_at(plan, minute).supply.is_open, block)
}

// For how many of the week's first minutes the block draws.
pub spec fn time_drawing(plan: Plan, block: Int, minutes: Int) -> Int {
  decreases minutes

  if minutes <= 0 { return 0 }
  time_drawing(plan, block, minutes - 1) + if is_drawing(plan, block, minutes - 1) { 1 } else { 0 }
}

// Whether no block draws for less time in the week than it did.
pub spec fn is_kept(original: Plan, plan: Plan) -> Bool {
  opaque

  every block, part in original.network.parts {
    if part.kind is :block(_) {
      time_drawing(plan, block, 7 * 24 * 60) >= time_drawing(original, block, 7 * 24 * 60)
    }
  }
}

// Whether `gains` has an item for each part, and says how many minutes longer each block draws.
pub spec fn are_gains(original: Plan, plan: Plan, gains: [Int]) -> Bool {
  opaque

  gains.size == original.network.parts.size and every block, part in original.network.parts {
    gains[block]
      == if part.kind is :block(_) {
        time_drawing(plan, block, 7 * 24 * 60) - time_drawing(original, block, 7 * 24 * 60)
      } else {
        0
      }
  }
}

pub fn no_gains(original: Plan) -> List<Int> {
  claim are_gains(original, original, result)

  List.filled(original.network.parts.size, 0)
}

// It has 1 for each block that would start drawing in some minute, and -1 for each that would stop.
type Changes = Map<PartId, Int>

spec fn change_of(before: Plan, after: Plan, block: Int, minute: Int) -> Int {
  (if is_drawing(after, block, minute) { 1 } else { 0 })
    - if is_drawing(before, block, minute) { 1 } else { 0 }
}

spec fn are_changes(before: Plan, after: Plan, minute: Int, changes: Changes) -> Bool {
  opaque

  (every block, _ in changes { block < before.network.parts.size })
    and every block, part in before.network.parts {
      (changes.get(block) else 0)
        == if part.kind is :block(_) { change_of(before, after, block, minute) } else { 0 }
    }
}

// Whether they're the changes all through the period, for every move that stops or starts the line.
spec fn are_certain(before: Plan, id: Int, span: Span, changes: Changes) -> Bool {
  opaque

  every after: Plan {
    every minute in span.start..span.end() {
      if after.differs_only_in(before, id) and is_switched(before, after, id, minute) {
        are_changes(before, after, minute, changes)
      }
    }
  }
}

spec fn is_switched(before: Plan, after: Plan, id: Int, minute: Int) -> Bool {
  0 <= id < before.timers.size == after.timers.size
    and is_on(before.timers[id].runs, minute) != is_on(after.timers[id].runs, minute)
}

fn changes_in(before: Plan, after: Plan, minute: Minute) -> Changes {
  proved require after.is_like(before)
  claim are_changes(before, after, minute, result)

  was = Snapshot(before, minute)
  now = Snapshot(after, minute)
  var changes = Changes()
  for part in 0..before.network.parts.size {
    invariant every block, _ in changes { block < part }
    invariant every done in 0..part {
      (changes.get(done) else 0)
        == if before.is_block(done) { change_of(before, after, done, minute) } else { 0 }
    }

    prove is_drawing(before, part, minute) == (was.pressures[part] is not :shut_off(_))
    prove is_drawing(after, part, minute) == (now.pressures[part] is not :shut_off(_))
    was_drawing = was.pressures[part] is not :shut_off(_)
    if before.is_block(part) and was_drawing == (now.pressures[part] is :shut_off(_)) {
      changes[part] = if was_drawing { -1 } else { 1 }
    }
  }

  changes
}

// Adds up the gains for one line's moves. As in a Trial, all that a move can change within a period
// is whether the line is running, so each period is worked out once.
pub type Tally {
  pub readonly original: read Plan,
  pub readonly before: read Plan,
  pub readonly id: TimerId,
  gains: [Int],             // before the move
  spans: List<Span>,        // the periods before the move
  span_at: List<Size>,      // a position in `spans` for each minute of the week
  changes: List<Changes?>,  // for each period, if the line stopped or started running in it
}
  claim @id < @before.timers.size and @before.network == @original.network
  claim are_gains(@original, @before, @gains)
  claim every span in @spans { is_steady(@before, span) and span.end() <= minutes_per_week }
  claim @span_at.size == minutes_per_week and every minute, at in @span_at {
    at < @spans.size and @spans[at].start <= minute < @spans[at].end()
  }

  claim @changes.size == @spans.size and every at, known in @changes {
    if known is some(it) { are_certain(@before, @id, @spans[at], it) }
  }

pub fn Tally.new(original: Plan, before: Plan, gains: [Int], id: TimerId) -> Tally {
  proved require before.network == original.network, are_gains(original, before, gains)
  proved require id < before.timers.size
  claim identical(result.original, original)
    and identical(result.before, before)
    and result.id == id

  spans = period.divide_week(before)
  changes: List<Changes?> = List.filled(spans.size, none)
  Tally { original, before, id, gains, spans, span_at: week.positions(spans), changes }
}

fn Tally.changes_at(edit self, after: Plan, minute: Minute) -> Changes {
  proved require after.differs_only_in(@before, @id), is_switched(@before, after, @id, minute)
  claim identical(self, Tally { ..old self, changes: @changes })
  claim are_certain(@before, @id, @spans[@span_at[minute]], result)

  at = @span_at[minute]
  if @changes[at] is some(known) { return known }

  found = changes_in(@before, after, minute)
  proof hold_all_period(found, @before, after, @id, @spans[at], minute)
  @changes[at] = found
  found
}

// Returns the gains after the move. It's none if a block would draw for less time than it did in
// the original plan.
pub fn Tally.gains_after(edit self, after: Plan) -> List<Int>? {
  proved require after.differs_only_in(@before, @id)
  claim identical(@original, old @original) and identical(@before, old @before) and @id == old @id
  claim (result is not none) == is_kept(@original, after)
  claim if result is some(gains) { are_gains(@original, after, gains) }

  was = @before.timers[@id]
  now = after.timers[@id]
  var gains = copy @gains, start = 0
  while start < minutes_per_week {
    invariant 0 <= start <= minutes_per_week

    // The gains count what the move changes before `start`, and nothing after it.
    invariant have_grown(@before, after, start, @gains, gains)

    var end = min(week.next_change(was.runs, start), week.next_change(now.runs, start))
    if was.is_running(start) != now.is_running(start) {
      end = min(end, @spans[@span_at[start]].end())
      changes = @changes_at(after, start)
      spec so_far = gains
      add_changes(edit gains, changes, end - start)
      proof grow_steadily(@before, after, start, end, changes, @gains, so_far, gains)
    } else {
      proof stay_as_they_are(@before, after, @id, start, end, @gains, gains)
    }

    start = end
  }

  if gains.any(gain => gain < 0) { none } else { gains }
}

fn add_changes(edit gains: List<Int>, changes: Changes, minutes: Int) {
  claim gains.size == (old gains).size
  claim every block, gain in gains {
    gain == (old gains)[block] + (changes.get(block) else 0) * minutes
  }

  for block, change in changes {
    invariant gains.size == (old gains).size and every it, gain in gains {
      gain == (old gains)[it] + if _rest.has(it) { 0 } else { (changes.get(it) else 0) * minutes }
    }

    gains[block] += change * minutes
  }
}

// The rest of this file is the proof of `gains_after`.

// Whether `gains` is `earlier`, plus what the move gives each block in the week's first minutes.
spec fn have_grown(before: Plan, after: Plan, minutes: Int, earlier: [Int], gains: [Int]) -> Bool {
  opaque

  gains.size == earlier.size == before.network.parts.size
    and every block, part in before.network.parts {
      gains[block] - earlier[block]
        == if part.kind is :block(_) {
          time_drawing(after, block, minutes) - time_drawing(before, block, minutes)
        } else {
          0
        }
    }
}

proof fn changes_steadily(
  before: Plan,
  after: Plan,
  block: Int,
  start: Int,
  end: Int,
  change: Int,
) {
  require 0 <= start <= end
  require every minute in start..end { change_of(before, after, block, minute) == change }
  decreases end
  claim time_drawing(after, block, end) - time_drawing(before, block, end)
    == time_drawing(after, block, start)
      - time_drawing(before, block, start)
      + change * (end - start)

  if end > start {
    changes_steadily(before, after, block, start, end - 1, change)
  }
}

proof fn grow_steadily(
  before: Plan,
  after: Plan,
  start: Int,
  end: Int,
  changes: Changes,
  earlier: [Int],
  so_far: [Int],
  gains: [Int],
) {
  require 0 <= start <= end, have_grown(before, after, start, earlier, so_far)
  require every minute in start..end { are_changes(before, after, minute, changes) }
  require gains.size == so_far.size,
    every block, gain in gains {
      gain == so_far[block] + (changes.get(block) else 0) * (end - start)
    }

  claim have_grown(before, after, end, earlier, gains)

  prove every block, part in before.network.parts {
    if part.kind is :block(_) {
      gains[block] - earlier[block]
        == time_drawing(after, block, end) - time_drawing(before, block, end)
    }
  } by {
    changes_steadily(before, after, block, start, end, changes.get(block) else 0)
  }
}

proof fn stay_as_they_are(
  before: Plan,
  after: Plan,
  id: Int,
  start: Int,
  end: Int,
  earlier: [Int],
  gains: [Int],
) {
  require 0 <= start <= end, have_grown(before, after, start, earlier, gains)
  require after.differs_only_in(before, id)
  require every minute in start..end { not is_switched(before, after, id, minute) }
  claim have_grown(before, after, end, earlier, gains)

  prove every minute in start..end { state_at(after, minute) == state_at(before, minute) } by {
    snapshot.same_timers_same_state(after, minute, before, minute)
  }

  prove every block in 0..gains.size {
    time_drawing(after, block, end) - time_drawing(before, block, end)
      == time_drawing(after, block, start) - time_drawing(before, block, start)
  }
}

// What's found for one move in one minute holds for the whole period, and for other moves.
proof fn hold_all_period(
  changes: Changes,
  before: Plan,
  tried: Plan,
  id: Int,
  span: Span,
  at: Int,
) {
  require tried.differs_only_in(before, id), is_steady(before, span), span.start <= at < span.end()
  require is_switched(before, tried, id, at), are_changes(before, tried, at, changes)
  claim are_certain(before, id, span, changes)

  prove every after: Plan {
    every minute in span.start..span.end() {
      if after.differs_only_in(before, id) and is_switched(before, after, id, minute) {
        are_changes(before, after, minute, changes)
      }
    }
  } by {
    period.nothing_changes(before, span, minute)
    period.nothing_changes(before, span, at)
    snapshot.same_timers_same_state(after, minute, tried, at)
  }
}
