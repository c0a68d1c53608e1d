// What the tables repeat of the shortfalls that `check` lists.
import ./allowance
import ./findings { Subject }
import ./period { Period, is_week_of }
import ./plan { Plan }
import ./reservoir
import ./week { Minute }

// The worst that happens in a period. Its name is the word that `timeline` shows.
pub type Verdict = dry | short | over | ok

table verdict(is_dry: Bool, is_short: Bool, is_over: Bool) -> Verdict {
  true | _    | _    => :dry
  _    | true | _    => :short
  _    | _    | true => :over
  _    | _    | _    => :ok
}

// Returns one for each period of week 1.
pub fn verdicts(plan: Plan, periods: [Period]) -> List<Verdict> {
  proved require is_week_of(plan, periods)

  loads = period.loads_of(periods)
  steps = reservoir.first_week(plan, loads)
  excess = allowance.excess(plan, loads)
  List.filled_by(
    periods.size,
    i => verdict(
      is_dry: steps[i].dry is not none,
      is_short: not periods[i].shortfalls.is_empty(),
      is_over: excess is some(it) and it.by_period[i] is not none,
    ),
  )
}

// What `check` lists in that minute for the reservoir, week by week, and then for the allowance.
pub fn at_minute(plan: Plan, minute: Minute) -> List<Subject> {
  loads = period.week_loads(plan)
  var subjects = List<Subject>()
  for spell in reservoir.dry_spells(plan, loads) {
    if spell.span.covers(minute) { subjects.push(:dry_reservoir(spell.week)) }
  }

  if allowance.excess(plan, loads) is some(excess)
      and excess.times().any(span => span.covers(minute)) {
    subjects.push(:over_allowance(excess.liters))
  }

  subjects
}
