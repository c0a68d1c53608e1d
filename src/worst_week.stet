// Why no later week is worse than the one after a dry week. Only proofs use this module.
import ./balance { capacity, dry_count, has_dry_minute, is_dry, level, unmet, week_start }
import ./plan { Plan }
import ./week { Minute, minutes_per_week }

proof fn more_stays_more(plan: Plan, low: Int, high: Int, minutes: Int) {
  require 0 <= low <= high
  decreases minutes
  claim 0 <= level(plan, :all_runs, low, minutes) <= level(plan, :all_runs, high, minutes)

  if minutes > 0 { more_stays_more(plan, low, high, minutes - 1) }
}

// From its first dry minute on, a week's levels are those of a week that began empty.
proof fn dry_is_as_if_empty(plan: Plan, number: Int, minutes: Int) {
  require week_start(plan, number) >= 0
  decreases minutes
  claim if dry_count(plan, number, minutes) > 0 {
    level(plan, :all_runs, week_start(plan, number), minutes) == level(plan, :all_runs, 0, minutes)
  }

  if minutes > 0 {
    dry_is_as_if_empty(plan, number, minutes - 1)
    more_stays_more(plan, 0, week_start(plan, number), minutes - 1)
  }
}

proof fn fuller_is_no_worse(plan: Plan, emptier: Int, fuller: Int, minutes: Int) {
  require 0 <= week_start(plan, emptier) <= week_start(plan, fuller)
  decreases minutes
  claim unmet(plan, fuller, minutes) <= unmet(plan, emptier, minutes)
  claim dry_count(plan, fuller, minutes) <= dry_count(plan, emptier, minutes)

  if minutes > 0 {
    fuller_is_no_worse(plan, emptier, fuller, minutes - 1)
    more_stays_more(plan, week_start(plan, emptier), week_start(plan, fuller), minutes - 1)
  }
}

// The week after a dry one starts with what an empty week would leave, and no week leaves less.
pub proof fn follows_a_dry_one(plan: Plan, dry: Int, later: Int) {
  require 1 <= dry < later, has_dry_minute(plan, dry)
  claim unmet(plan, later, minutes_per_week) <= unmet(plan, dry + 1, minutes_per_week)
  claim dry_count(plan, later, minutes_per_week) <= dry_count(plan, dry + 1, minutes_per_week)

  dry_is_as_if_empty(plan, dry, minutes_per_week)
  more_stays_more(plan, 0, week_start(plan, later - 1), minutes_per_week)
  fuller_is_no_worse(plan, dry + 1, later, minutes_per_week)
}

// If the week after a dry one is dry too, it ends as it began.
proof fn stays_as_low(plan: Plan, dry: Int, later: Int) {
  require 1 <= dry < later, has_dry_minute(plan, dry), has_dry_minute(plan, dry + 1)
  decreases later
  claim week_start(plan, later) == week_start(plan, dry + 1)

  // Both weeks end with what an empty week would leave.
  dry_is_as_if_empty(plan, dry, minutes_per_week)
  dry_is_as_if_empty(plan, dry + 1, minutes_per_week)
  if later > dry + 1 { stays_as_low(plan, dry, later - 1) }
}

// All the weeks after a dry one have the same dry minutes.
pub proof fn later_weeks_are_alike(plan: Plan, dry: Int, later: Int) {
  require 1 <= dry < later, has_dry_minute(plan, dry)
  claim every minute: Minute {
    is_dry(plan, :all_runs, later, minute) == is_dry(plan, :all_runs, dry + 1, minute)
  }

  if has_dry_minute(plan, dry + 1) {
    stays_as_low(plan, dry, later)
  } else {
    follows_a_dry_one(plan, dry, later)
  }
}
