// Tries one block's line at other times, by rules 3, 4 and 7 of shift_rules.stet.
//
// Within a period, all that a move can change is the line's phase. So each period is worked out at
// most three times, however many shifts are tried.
import ./clash { clashes_at }
import ./flow
import ./period { Load, are_loads_of, is_load_at, is_steady }
import ./plan { Plan, TimerId }
import ./shift_rules { shuts_off_no_other, suits_network }
import ./shortfall
import ./snapshot { Snapshot, overrun_draw, state_at }
import ./week { Minute, Phase, Span, minutes_per_week, phase_of }

// What the blocks draw in a minute, unless the move is ruled out by what happens in it.
type Effect = draws(draw: Int, overrun_draw: Int) | ruled_out

spec fn Effect.is_true(self, before: Plan, after: Plan, id: Int, minute: Int) -> Bool {
  match self {
    :draws(draw, for_overruns) => suits_network(before, after, id, minute)
      and draw == state_at(after, minute).draw()
      and for_overruns == overrun_draw(after, minute)
    :ruled_out => not suits_network(before, after, id, minute)
  }
}

// Whether it's true in that minute for every move that has the line in that phase then.
spec fn Effect.is_certain(self, before: Plan, id: Int, minute: Int, phase: Phase) -> Bool {
  opaque

  every after: Plan {
    if after.differs_only_in(before, id) and phase_of(after.timers[id].runs, minute) == phase {
      @is_true(before, after, id, minute)
    }
  }
}

// A period of the week before the move, and its effect for each phase, once that's known.
data Slot { span: Span, refill: Int, effects: [Effect?; 3] }

spec fn Slot.is_true(self, before: Plan, id: Int) -> Bool {
  opaque

  is_steady(before, @span)
    and @span.end() <= minutes_per_week
    and every minute in @span.start..@span.end() {
      @refill == before.inflow(minute) and every phase: Phase {
        if @effects[Int(phase)] is some(effect) { effect.is_certain(before, id, minute, phase) }
      }
    }
}

fn Slot.new(before: Plan, id: TimerId, span: Span, load: Load) -> Slot {
  proved require before.is_block_line(id), is_steady(before, span), span.end() <= minutes_per_week
  proved require is_load_at(before, load, span.start)
  claim result.span == span and result.is_true(before, id)

  var slot = Slot { span, refill: load.refill, effects: [none, none, none] }
  if not before.timers[id].is_running(span.start) {
    effect = Effect.draws(load.draw, load.overrun_draw)
    proof holds_all_period(effect, before, before, id, span, span.start)
    slot.effects[Int(Phase.off)] = effect
  }

  slot
}

// A minute in which the line can't be in that phase, whatever the shift.
data Obstacle { minute: Minute, phase: Phase }

pub type Trial {
  pub readonly before: read Plan,
  pub readonly id: TimerId,
  slots: List<Slot>,
  slot_at: List<Size>,        // a position in `slots` for each minute of the week
  obstacles: List<Obstacle>,  // those that a running line has met so far
}
  claim @before.is_block_line(@id)
  claim every slot in @slots { slot.is_true(@before, @id) }
  claim @slot_at.size == minutes_per_week and every minute, at in @slot_at {
    at < @slots.size and @slots[at].span.start <= minute < @slots[at].span.end()
  }

  claim every it in @obstacles {
    Effect.ruled_out.is_certain(@before, @id, it.minute, it.phase)
  }

pub fn Trial.new(before: Plan, loads: [Load], id: TimerId) -> Trial {
  proved require are_loads_of(before, loads), before.is_block_line(id)
  claim identical(result.before, before) and result.id == id

  spans = period.divide_week(before)
  load_at = week.positions(loads.map(load => load.span))
  slots = spans.map(span => Slot(before, id, span, loads[load_at[span.start]]))
  Trial { before, id, slots, slot_at: week.positions(spans), obstacles: [] }
}

// Rule 7. `now` is how things stand after the move.
fn shuts_off_another(before: Plan, after: Plan, id: TimerId, now: Snapshot) -> Bool {
  proved require after.differs_only_in(before, id), before.is_block_line(id)
  proved require now.shows(after, state_at(after, now.minute))
  claim result == not shuts_off_no_other(before, after, id, now.minute)

  proof shift_rules.only_a_lost_opening_shuts_off(before, after, id, now.minute)
  timer = after.timers[id]
  if timer.opens is none or timer.is_running(now.minute) { return false }

  was = Snapshot(before, now.minute)
  for block in 0..before.network.parts.size {
    if before.is_block(block)
        and block != timer.part
        and now.is_shut_off(block)
        and not was.is_shut_off(block) {
      return true
    }
  }

  false
}

// Even where the line stops running, a block can lose pressure, since a pump's curve may rise.
fn effect_in(before: Plan, after: Plan, id: TimerId, minute: Minute) -> Effect {
  proved require after.differs_only_in(before, id), before.is_block_line(id)
  claim result.is_true(before, after, id, minute)

  now = Snapshot(after, minute)
  if shuts_off_another(before, after, id, now) { return :ruled_out }

  shortfalls = shortfall.find(after, now)
  proof clash.named_if_clashing(after, minute, shortfalls, id)
  if clash.is_named(shortfalls, id) { return :ruled_out }
  if not shortfalls.is_empty() {
    was_short = shortfall.parts_short(before, Snapshot(before, minute))
    for part, is_short in shortfall.parts_short(after, now) {
      if is_short and not was_short[part] { return :ruled_out }
    }
  }

  proof flow.roots_carry_all(after.network, now.is_open, now.flows)
  :draws(flow.draw(after.network, now.flows), now.overrun_draw(after))
}

fn Trial.effect_at(edit self, after: Plan, minute: Minute, phase: Phase) -> Effect {
  proved require after.differs_only_in(@before, @id)
  proved require phase == phase_of(after.timers[@id].runs, minute)
  claim identical(@before, old @before) and @id == old @id
  claim result.is_true(@before, after, @id, minute)
  claim every it in minute..@slots[@slot_at[minute]].span.end() {
    result.is_certain(@before, @id, it, phase)
  }

  at = @slot_at[minute]
  if @slots[at].effects[Int(phase)] is some(known) { return known }

  effect = effect_in(@before, after, @id, minute)
  proof holds_all_period(effect, @before, after, @id, @slots[at].span, minute)
  @slots[at].effects[Int(phase)] = effect
  if phase != :off and effect is :ruled_out { @obstacles.push(Obstacle { minute, phase }) }
  effect
}

// Most shifts fail where an earlier one did, or at one end of a run. Looking there first saves
// working out the rest.
fn Trial.fails_quickly(edit self, after: Plan) -> Bool {
  proved require after.differs_only_in(@before, @id)
  claim identical(@before, old @before) and @id == old @id
  claim if result {
    any minute: Minute { not suits_network(@before, after, @id, minute) }
  }

  timer = after.timers[@id]
  if @obstacles.any(it => timer.phase_at(it.minute) == it.phase) { return true }
  for run in timer.runs {
    last = (run.end() - 1) % minutes_per_week
    if @effect_at(after, run.start, timer.phase_at(run.start)) is :ruled_out { return true }
    if @effect_at(after, last, timer.phase_at(last)) is :ruled_out { return true }
  }

  false
}

// Whether the load is right about each of its minutes after the move, and they suit the network.
spec fn is_good_load(before: Plan, after: Plan, id: Int, load: Load) -> Bool {
  opaque

  every minute in load.span.start..load.span.end() {
    suits_network(before, after, id, minute) and is_load_at(after, load, minute)
  }
}

// Returns the week's loads after the move. It's none if the line would clash, or shut off another
// block, or a part would fall short in a minute when it didn't before.
pub fn Trial.loads_after(edit self, after: Plan) -> List<Load>? {
  proved require after.differs_only_in(@before, @id)
  claim identical(@before, old @before) and @id == old @id
  claim (result is not none) == every minute: Minute { suits_network(@before, after, @id, minute) }
  claim if result is some(loads) { are_loads_of(after, loads) }

  if @fails_quickly(after) { return none }

  timer = after.timers[@id]
  var loads = List<Load>(), start = 0, change = 0, phase = Phase.off
  loads.reserve(@slots.size + 2 * timer.runs.size)  // Each end of a run may cut a slot in two.
  while start < minutes_per_week {
    invariant 0 <= start <= change <= minutes_per_week
    invariant every minute in start..change { phase_of(timer.runs, minute) == phase }
    invariant week.fills_until(loads.map(load => load.span), start)
    invariant every minute in 0..start { suits_network(@before, after, @id, minute) }

    if start == change {
      phase = timer.phase_at(start)
      change = week.next_change(timer.runs, start)
    }

    :draws(draw, for_overruns) = @effect_at(after, start, phase) else return none
    slot = @slots[@slot_at[start]]
    end = min(slot.span.end(), change)
    load = Load {
      span: Span { start, length: end - start },
      refill: slot.refill,
      draw,
      overrun_draw: for_overruns,
    }

    prove every minute in start..end {
      Effect.draws(draw, for_overruns).is_true(@before, after, @id, minute)
    }

    prove is_good_load(@before, after, @id, load)
    loads.push(load)
    start = end
  }

  loads
}

// What's found for one move in one minute holds for the whole period, and for other moves.
proof fn holds_all_period(effect: Effect, before: Plan, tried: Plan, id: Int, span: Span, at: Int) {
  require tried.differs_only_in(before, id), is_steady(before, span), span.start <= at < span.end()
  require effect.is_true(before, tried, id, at)
  claim every minute in span.start..span.end() {
    effect.is_certain(before, id, minute, phase_of(tried.timers[id].runs, at))
  } by {
    prove every after: Plan {
      if after.differs_only_in(before, id)
          and phase_of(after.timers[id].runs, minute) == phase_of(tried.timers[id].runs, at) {
        effect.is_true(before, after, id, minute)
      }
    } by {
      period.nothing_changes(before, span, minute)
      period.nothing_changes(before, span, at)
      snapshot.same_timers_same_state(after, minute, tried, at)
      snapshot.same_phases_same_overrun_draw(after, minute, tried, at)
      prove clashes_at(after, id, minute) == clashes_at(tried, id, at)
      prove shuts_off_no_other(before, after, id, minute)
        == shuts_off_no_other(before, tried, id, at)
    }
  }
}
