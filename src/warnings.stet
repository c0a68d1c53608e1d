// What the tables repeat of the shortfalls that `check` lists.
import ./allowance { is_overdrawn_in }
import ./balance
import ./findings { Warning, has_problem, must_warn }
import ./period { Period, is_week_of }
import ./plan { Plan }
import ./reservoir
import ./shortfall { Problem }
import ./snapshot { Snapshot, state_at }
import ./week { Minute, Span, is_on }

// The worst that happens in a period. Its name is the word that `timeline` shows.
pub type Verdict = dry | short | over | ok

table verdict(is_dry: Bool, is_short: Bool, is_over: Bool) -> Verdict {
  true | _    | _    => :dry
  _    | true | _    => :short
  _    | _    | true => :over
  _    | _    | _    => :ok
}

// The verdict on that part of week 1, going by the plan alone.
spec fn verdict_on(plan: Plan, span: Span) -> Verdict {
  if any minute in span.start..span.end() { balance.is_dry(plan, :all_runs, 1, minute) } {
    return :dry
  }

  if any minute in span.start..span.end() { has_problem(plan, minute) } { return :short }
  if is_overdrawn_in(plan, span) { return :over }
  :ok
}

// Returns one for each period of week 1.
pub fn verdicts(plan: Plan, periods: [Period]) -> List<Verdict> {
  proved require is_week_of(plan, periods)
  claim result.size == periods.size
  claim every i, it in result { it == verdict_on(plan, periods[i].load.span) }

  loads = period.loads_of(periods)
  steps = reservoir.first_week(plan, loads)
  excess = allowance.excess(plan, loads)
  prove every i, load in loads {
    (steps[i].dry is not none) == any minute in load.span.start..load.span.end() {
      balance.is_dry(plan, :all_runs, 1, minute)
    }
  } by {
    prove (steps[i].dry is not none) == balance.is_dry(plan, :all_runs, 1, load.span.end() - 1)
  }

  prove every it in periods {
    it.shortfalls.is_empty()
      == not any minute in it.load.span.start..it.load.span.end() { has_problem(plan, minute) }
  } by {
    shortfall.are_none_if_sound(plan, state_at(plan, it.load.span.start), it.shortfalls)
    prove it.shortfalls.is_empty() == not has_problem(plan, it.load.span.start)
  }

  List.filled_by(
    periods.size,
    i => verdict(
      is_dry: steps[i].dry is not none,
      is_short: not periods[i].shortfalls.is_empty(),
      is_over: excess is some(it) and it.by_period[i] is not none,
    ),
  )
}

// All that `check` can list in a period that's "ok" is a dry reservoir in a later week.
pub proof fn ok_hides_nothing(plan: Plan, periods: [Period], at: Size, minute: Minute) {
  require is_week_of(plan, periods), at < periods.size
  require periods[at].load.span.start <= minute < periods[at].load.span.end()
  claim if findings.gather(plan, periods) returns found and verdicts(plan, periods) returns words {
    every finding in found {
      if words[at] == :ok and is_on(finding.times, minute) {
        finding.subject is :dry_reservoir(number) and number > 1
      }
    }
  }

  // Whatever is listed for the minute is true of it.
  if findings.gather(plan, periods) returns found {
    prove every finding in found {
      if is_on(finding.times, minute) {
        match finding.subject {
          :network(_) => has_problem(plan, minute)
          :dry_reservoir(number) => must_warn(plan, minute, :dry_reservoir(number))
          :over_allowance(liters) => must_warn(plan, minute, :over_allowance(liters))
        }
      }
    } by {
      if finding.subject is :network(problems) and is_on(finding.times, minute) {
        findings.any_true_problem_counts(plan, minute, problems, finding.timers)
      }
    }
  }
}

// The starved blocks and the overloads in that minute, in the plan's order.
fn of_network(plan: Plan, minute: Minute) -> List<Warning> {
  claim every it: Warning {
    result.has(it) == (it is :problem(_) and must_warn(plan, minute, it))
  }

  problems = shortfall.find_problems(plan, Snapshot(plan, minute))
  prove every problem: Problem {
    problems.has(problem) == problem.is_true(state_at(plan, minute).supply)
  } by {
    shortfall.has_if_mentioned(state_at(plan, minute).supply, problems, problem)
  }

  problems.map(problem => Warning.problem(problem))
}

// What `check` lists in that minute for the reservoir, week by week, and then for the allowance.
fn of_water(plan: Plan, minute: Minute) -> List<Warning> {
  claim every it: Warning {
    result.has(it) == (it is not :problem(_) and must_warn(plan, minute, it))
  }

  loads = period.week_loads(plan)
  var found = List<Warning>()
  spells = reservoir.dry_spells(plan, loads)
  for done, spell in spells {
    invariant every warning: Warning {
      found.has(warning)
        == (warning is :dry_reservoir(number)
          and any it in spells[..done] { it.has(number, minute) })
    }

    if spell.span.covers(minute) { found.push(:dry_reservoir(spell.week)) }
  }

  prove every warning: Warning {
    found.has(warning)
      == (warning is :dry_reservoir(number) and reservoir.must_list(plan, number, minute))
  }

  if allowance.excess(plan, loads) is some(excess)
      and excess.times().any(span => span.covers(minute)) {
    found.push(:over_allowance(excess.liters))
  }

  found
}

pub fn at_minute(plan: Plan, minute: Minute) -> List<Warning> {
  claim every it: Warning { result.has(it) == must_warn(plan, minute, it) }

  of_network(plan, minute) + of_water(plan, minute)
}

// `at` warns of just what `check` lists for that minute, with the same figures.
pub proof fn at_agrees_with_check(plan: Plan, periods: [Period], minute: Minute, warning: Warning) {
  require is_week_of(plan, periods)
  claim if findings.gather(plan, periods) returns found and at_minute(plan, minute) returns warned {
    warned.has(warning) == findings.is_listed(found, minute, warning)
  }
}
