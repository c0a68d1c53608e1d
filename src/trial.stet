// Tries one block's line at other times, and says how the network would fare.
//
// Within a period, all that a move can change is whether the line is running. So each period is
// worked out at most twice, however many shifts are tried.
import ./clash
import ./flow
import ./period
import ./plan { Plan, TimerId }
import ./shortfall
import ./snapshot { Snapshot }
import ./tank { Load }
import ./week { Minute, Span, minutes_per_week }

// What the blocks draw in a minute, unless the move is ruled out by what happens in it.
type Effect = draws(Int) | ruled_out

// A period of the week before the move, and its effects with the line on and off, once they're
// known.
data Slot { span: Span, refill: Int, if_on: Effect?, if_off: Effect? }

pub type Trial {
  id: TimerId,
  slots: List<Slot>,
  slot_at: List<Size>,        // a position in `slots` for each minute of the week
  bad_minutes: List<Minute>,  // some in which the line can't run
}

pub fn Trial.new(before: Plan, loads: [Load], id: TimerId) -> Trial {
  spans = period.divide_week(before)
  load_at = week.positions(loads.map(load => load.span))
  slots = spans.map(span => {
    load = loads[load_at[span.start]]
    is_running = before.timers[id].is_running(span.start)
    if_off: Effect? = if is_running { none } else { :draws(load.draw) }
    Slot { span, refill: load.refill, if_on: none, if_off }
  })

  Trial { id, slots, slot_at: week.positions(spans), bad_minutes: [] }
}

// Even where the line stops running, a block can lose pressure, since a pump's curve may rise.
fn effect_in(before: Plan, after: Plan, id: TimerId, minute: Minute) -> Effect {
  now = Snapshot(after, minute)
  shortfalls = shortfall.find(after, now)
  if clash.is_named(shortfalls, id) { return :ruled_out }
  if not shortfalls.is_empty() {
    was_short = shortfall.parts_short(before, Snapshot(before, minute))
    for part, is_short in shortfall.parts_short(after, now) {
      if is_short and not was_short[part] { return :ruled_out }
    }
  }

  :draws(flow.draw(after.network, now.flows))
}

fn Trial.effect_at(
  edit self,
  before: Plan,
  after: Plan,
  minute: Minute,
  is_running: Bool,
) -> Effect {
  at = @slot_at[minute]
  if (if is_running { @slots[at].if_on } else { @slots[at].if_off }) is some(known) { return known }

  effect = effect_in(before, after, @id, minute)
  if is_running { @slots[at].if_on = effect } else { @slots[at].if_off = effect }
  if is_running and effect is :ruled_out { @bad_minutes.push(minute) }
  effect
}

// Returns the week's loads after the move. It's none if the line would clash, or a part would fall
// short in a minute when it didn't before.
pub fn Trial.loads_after(edit self, before: Plan, after: Plan) -> List<Load>? {
  timer = after.timers[@id]

  // Most shifts fail where an earlier one did, or at one end of a run. Looking there first saves
  // working out the rest.
  if @bad_minutes.any(minute => timer.is_running(minute)) { return none }
  for run in timer.runs {
    for minute in [run.start, (run.end() - 1) % minutes_per_week] {
      if @effect_at(before, after, minute, is_running: true) is :ruled_out { return none }
    }
  }

  var loads = List<Load>(), start = 0
  while start < minutes_per_week {
    is_running = timer.is_running(start)
    change = week.next_change(timer.runs, start)
    while start < change {
      :draws(draw) = @effect_at(before, after, start, is_running) else return none
      slot = @slots[@slot_at[start]]
      end = min(slot.span.end(), change)
      loads.push(Load { span: Span { start, length: end - start }, refill: slot.refill, draw })
      start = end
    }
  }

  loads
}
