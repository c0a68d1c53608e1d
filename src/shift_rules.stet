// Which shifts are allowed, going by the plans alone. Only claims use this module. The rules are
// numbered as in NOTES.md.
import ./allowance { overdraft }
import ./balance { has_dry_minute }
import ./plan { Plan }
import ./reservoir { lasts_the_season, liters_short }
import ./trial { suits_network }
import ./week { Minute, Span, is_on }

// Whether all of that line's runs start so many minutes later, and nothing else has changed.
pub spec fn is_shifted(before: Plan, after: Plan, id: Int, shift: Int) -> Bool {
  after.differs_only_in(before, id)
    and are_shifted(before.timers[id].runs, after.timers[id].runs, shift)
}

pub spec fn are_shifted(before: [Span], after: [Span], shift: Int) -> Bool {
  after.size == before.size and every i, run in after {
    run.length == before[i].length and run.start == (before[i].start + shift).floor_mod(7 * 24 * 60)
  }
}

spec fn days_later(run: Span, shift: Int) -> Int {
  (run.start + shift).floor_div(24 * 60) - run.start / (24 * 60)
}

// Rule 1.
pub spec fn change_days_alike(runs: [Span], shift: Int) -> Bool {
  every run in runs { days_later(run, shift) == days_later(runs[0], shift) }
}

pub spec fn has_other_line_on(plan: Plan, id: Int, minute: Int) -> Bool {
  0 <= id < plan.timers.size and any other, timer in plan.timers {
    other != id and timer.part == plan.timers[id].part and is_on(timer.runs, minute)
  }
}

pub spec fn is_free(plan: Plan, id: Int, minute: Int) -> Bool {
  (plan.windows.size == 0 or is_on(plan.windows, minute))
    and not has_other_line_on(plan, id, minute)
}

// Rule 2.
pub spec fn are_in_free_hours(before: Plan, id: Int, runs: [Span]) -> Bool {
  opaque

  every minute: Minute {
    if is_on(runs, minute) { is_free(before, id, minute) }
  }
}

// Rules 5 and 6.
pub spec fn water_fares_no_worse(before: Plan, after: Plan) -> Bool {
  opaque

  overdraft(after) <= overdraft(before)
    and (lasts_the_season(after)
      or (not lasts_the_season(before) and is_dry_no_sooner(before, after)))
}

// Whether the first dry week is later than before, or the same and no more liters short.
spec fn is_dry_no_sooner(before: Plan, after: Plan) -> Bool {
  every number: Int {
    if number >= 1 and has_dry_minute(after, number) {
      (any earlier in 1..number { has_dry_minute(before, earlier) })
        or (has_dry_minute(before, number)
          and liters_short(after, number) <= liters_short(before, number))
    }
  }
}

// Whether that shift of that line turns one plan into the other, and keeps all the rules.
pub spec fn is_allowed(before: Plan, after: Plan, id: Int, shift: Int) -> Bool {
  opaque

  shift % 15 == 0
    and 0 < max(shift, -shift) <= 84 * 60
    and is_shifted(before, after, id, shift)
    and change_days_alike(before.timers[id].runs, shift)
    and are_in_free_hours(before, id, after.timers[id].runs)
    and (every minute: Minute { suits_network(before, after, id, minute) })
    and water_fares_no_worse(before, after)
}

pub spec fn can_shift(plan: Plan, id: Int, shift: Int) -> Bool {
  opaque

  any after: Plan { is_allowed(plan, after, id, shift) }
}

// A shift leads to only one plan, so it's enough to try that one.
pub proof fn has_one_outcome(before: Plan, after: Plan, id: Int, shift: Int) {
  require is_shifted(before, after, id, shift)
  claim can_shift(before, id, shift) == is_allowed(before, after, id, shift)
}
