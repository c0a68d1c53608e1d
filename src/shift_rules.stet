// The seven rules for a shift, numbered as in NOTES.md. Only claims use this module. The code that
// keeps rules 1, 2, 5 and 6 is in shift.stet, and that for rules 3, 4 and 7 is in trial.stet.
//
// Throughout `fit`, `before` and `after` are the plans on either side of one move. The manager's
// plan is `given`, and the one that all the moves lead to is `fitted`.
import ./allowance { overdraft }
import ./balance { has_dry_minute }
import ./clash { clashes_at }
import ./drawing_time { is_drawing }
import ./plan { Plan }
import ./reservoir { lasts_the_season, liters_short }
import ./shortfall { falls_short }
import ./snapshot { state_at }
import ./week { Minute, Span, is_on }

// Whether all of that line's runs start so many minutes later, and nothing else has changed.
pub spec fn is_shifted(before: Plan, after: Plan, id: Int, shift: Int) -> Bool {
  after.differs_only_in(before, id)
    and are_shifted(before.timers[id].runs, after.timers[id].runs, shift)
}

pub spec fn are_shifted(runs: [Span], moved: [Span], shift: Int) -> Bool {
  moved.size == runs.size and every i, run in moved {
    run.length == runs[i].length and run.start == (runs[i].start + shift).floor_mod(7 * 24 * 60)
  }
}

spec fn days_later(run: Span, shift: Int) -> Int {
  (run.start + shift).floor_div(24 * 60) - run.start / (24 * 60)
}

// Rule 1: all the start times change by the same number of days.
pub spec fn change_days_alike(runs: [Span], shift: Int) -> Bool {
  every run in runs { days_later(run, shift) == days_later(runs[0], shift) }
}

pub spec fn has_other_line_on(plan: Plan, id: Int, minute: Int) -> Bool {
  0 <= id < plan.timers.size and any other, timer in plan.timers {
    other != id and timer.part == plan.timers[id].part and is_on(timer.runs, minute)
  }
}

pub spec fn is_free(plan: Plan, id: Int, minute: Int) -> Bool {
  (plan.windows.size == 0 or is_on(plan.windows, minute))
    and not has_other_line_on(plan, id, minute)
}

// Rule 2: the runs are in the windows, and clear of the block's other lines.
pub spec fn are_in_free_hours(before: Plan, id: Int, runs: [Span]) -> Bool {
  opaque

  every minute: Minute {
    if is_on(runs, minute) { is_free(before, id, minute) }
  }
}

// Rule 3: the line doesn't clash in that minute.
spec fn is_clear(after: Plan, id: Int, minute: Int) -> Bool { not clashes_at(after, id, minute) }

// Rule 4: each part that's starved or overloaded in that minute was so before.
pub spec fn has_no_new_fault(before: Plan, after: Plan, minute: Int) -> Bool {
  opaque

  every part in 0..after.network.parts.size {
    if falls_short(state_at(after, minute).supply, part) {
      falls_short(state_at(before, minute).supply, part)
    }
  }
}

// Rules 5 and 6: the allowance is overdrawn by no more, and the reservoir lasts as well as it did.
pub spec fn water_fares_no_worse(before: Plan, after: Plan) -> Bool {
  opaque

  overdraft(after) <= overdraft(before)
    and (lasts_the_season(after)
      or (not lasts_the_season(before) and is_dry_no_sooner(before, after)))
}

// Whether the first dry week is later than before, or the same and no more liters short.
spec fn is_dry_no_sooner(before: Plan, after: Plan) -> Bool {
  every number: Int {
    if number >= 1 and has_dry_minute(after, number) {
      (any earlier in 1..number { has_dry_minute(before, earlier) })
        or (has_dry_minute(before, number)
          and liters_short(after, number) <= liters_short(before, number))
    }
  }
}

// Rule 7: each block that drew in that minute still does, apart from the line's own.
pub spec fn shuts_off_no_other(before: Plan, after: Plan, id: Int, minute: Int) -> Bool {
  opaque

  0 <= id < before.timers.size and every block, part in before.network.parts {
    if part.kind is :block(_)
        and block != before.timers[id].part
        and is_drawing(before, block, minute) {
      is_drawing(after, block, minute)
    }
  }
}

// Rules 3, 4 and 7, which are judged a minute at a time.
pub spec fn suits_network(before: Plan, after: Plan, id: Int, minute: Int) -> Bool {
  is_clear(after, id, minute)
    and has_no_new_fault(before, after, minute)
    and shuts_off_no_other(before, after, id, minute)
}

// Whether that shift of that line turns one plan into the other, and keeps all the rules.
pub spec fn is_allowed(before: Plan, after: Plan, id: Int, shift: Int) -> Bool {
  opaque

  shift % 15 == 0
    and 0 < max(shift, -shift) <= 84 * 60
    and is_shifted(before, after, id, shift)
    and change_days_alike(before.timers[id].runs, shift)
    and are_in_free_hours(before, id, after.timers[id].runs)
    and (every minute: Minute { suits_network(before, after, id, minute) })
    and water_fares_no_worse(before, after)
}

pub spec fn can_shift(plan: Plan, id: Int, shift: Int) -> Bool {
  opaque

  any after: Plan { is_allowed(plan, after, id, shift) }
}

// A shift leads to only one plan, so it's enough to try that one.
pub proof fn has_one_outcome(before: Plan, after: Plan, id: Int, shift: Int) {
  require is_shifted(before, after, id, shift)
  claim can_shift(before, id, shift) == is_allowed(before, after, id, shift)
}

// Rule 7 only ever holds back a line with `opens`, and only for a minute when it no longer runs.
pub proof fn only_a_lost_opening_shuts_off(before: Plan, after: Plan, id: Int, minute: Int) {
  require before.is_block_line(id), after.differs_only_in(before, id)
  claim if after.timers[id].opens is none or is_on(after.timers[id].runs, minute) {
    shuts_off_no_other(before, after, id, minute)
  }

  spec own = before.timers[id].part
  prove every block in 0..before.network.parts.size {
    block == own or not before.network.is_beyond(block, own)
  } by {
    before.network.ends_at_blocks(block, own)
  }
}
