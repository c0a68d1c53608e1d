// Gathers all that falls short, so that what comes back is reported once with all its times.
import ./allowance { is_overdrawn, overdraft }
import ./period { Period, has_a_period, is_week_of, position_of }
import ./plan { Plan, TimerId }
import ./reservoir { DrySpell, must_list }
import ./shortfall { Problem, Shortfall, are_true, falls_short, mention }
import ./snapshot { state_at }
import ./week { Minute, Span, is_on }

pub type Subject = network(List<Problem>) | dry_reservoir(week: Int) | over_allowance(liters: Int)

pub data Finding { subject: Subject, timers: List<TimerId>, times: List<Span> }

// One thing that's wrong, which takes one line to say. `check` puts a subject's warnings together,
// and `at` lists those of one minute.
pub type Warning = problem(Problem) | dry_reservoir(week: Int) | over_allowance(liters: Int)

spec fn Subject.warns_of(self, warning: Warning) -> Bool {
  match warning {
    :problem(problem) => self is :network(problems) and problems.has(problem)
    :dry_reservoir(number) => self == :dry_reservoir(number)
    :over_allowance(liters) => self == :over_allowance(liters)
  }
}

pub fn Subject.warnings(self) -> List<Warning> {
  claim every warning: Warning { result.has(warning) == @warns_of(warning) }

  match self {
    :network(problems) => problems.map(problem => Warning.problem(problem))
    :dry_reservoir(number) => [:dry_reservoir(number)]
    :over_allowance(liters) => [:over_allowance(liters)]
  }
}

// Whether each finding about the network is true in all of its minutes, with just its timer lines.
spec fn has_no_false_problem(plan: Plan, found: [Finding]) -> Bool {
  every finding in found {
    if finding.subject is :network(problems) {
      finding.times.size > 0 and every minute: Minute {
        if is_on(finding.times, minute) {
          are_true(plan, state_at(plan, minute), problems, finding.timers)
        }
      }
    }
  }
}

// Whether each part that falls short in any minute is in a finding that lists that minute.
spec fn has_every_problem(plan: Plan, found: [Finding]) -> Bool {
  every minute: Minute {
    every id in 0..plan.network.parts.size {
      if falls_short(state_at(plan, minute).supply, id) {
        any finding in found {
          finding.subject is :network(problems)
            and mention(problems, id)
            and is_on(finding.times, minute)
        }
      }
    }
  }
}

// Whether each minute that's listed as dry has to be, and just the named lines are drawing.
spec fn has_no_false_dry_minute(plan: Plan, found: [Finding]) -> Bool {
  every finding in found {
    if finding.subject is :dry_reservoir(number) {
      finding.times.size > 0 and week.is_within_week(finding.times) and every minute: Minute {
        if is_on(finding.times, minute) { is_dry_with(plan, number, minute, finding.timers) }
      }
    }
  }
}

spec fn is_dry_with(plan: Plan, number: Int, minute: Int, timers: [TimerId]) -> Bool {
  opaque

  must_list(plan, number, minute) and every id: TimerId {
    timers.has(id)
      == if plan.season is some(weeks) and number > weeks {
        snapshot.draws_in_overrun(plan, id, minute)
      } else {
        state_at(plan, minute).is_drawing(plan, id)
      }
  }
}

spec fn has_every_dry_minute(plan: Plan, found: [Finding]) -> Bool {
  every number: Int {
    every minute: Minute {
      if must_list(plan, number, minute) {
        any finding in found {
          finding.subject == :dry_reservoir(number) and is_on(finding.times, minute)
        }
      }
    }
  }
}

// Whether the finding has just the overdrawn minutes, and just the lines that ever draw.
spec fn Finding.details_overdraft(self, plan: Plan) -> Bool {
  opaque

  (every minute: Minute { is_on(@times, minute) == is_overdrawn(plan, minute) })
    and every id: TimerId {
      @timers.has(id) == any minute: Minute { state_at(plan, minute).is_drawing(plan, id) }
    }
}

// Whether an overdraft is reported just when there is one, with the right liters, times and lines.
spec fn has_right_overdraft(plan: Plan, found: [Finding]) -> Bool {
  (overdraft(plan) > 0) == (any finding in found { finding.subject is :over_allowance(_) })
    and every finding in found {
      if finding.subject is :over_allowance(liters) {
        liters == overdraft(plan) and finding.details_overdraft(plan)
      }
    }
}

// Whether nothing at all falls short.
pub spec fn is_sound(plan: Plan) -> Bool {
  reservoir.lasts_the_season(plan) and overdraft(plan) == 0 and every minute: Minute {
    every id in 0..plan.network.parts.size { not falls_short(state_at(plan, minute).supply, id) }
  }
}

pub spec fn has_problem(plan: Plan, minute: Int) -> Bool {
  opaque

  any id in 0..plan.network.parts.size { falls_short(state_at(plan, minute).supply, id) }
}

pub proof fn any_true_problem_counts(
  plan: Plan,
  minute: Int,
  problems: [Problem],
  timers: [TimerId],
) {
  require are_true(plan, state_at(plan, minute), problems, timers)
  claim has_problem(plan, minute)
}

// Whether the report has to give that warning for that minute.
pub spec fn must_warn(plan: Plan, minute: Int, warning: Warning) -> Bool {
  match warning {
    :problem(problem) => problem.is_true(state_at(plan, minute).supply)
    :dry_reservoir(number) => must_list(plan, number, minute)
    :over_allowance(liters) =>
      liters == overdraft(plan) and liters > 0 and is_overdrawn(plan, minute)
  }
}

// Whether someone who looks up that minute in the findings is given that warning.
pub spec fn is_listed(found: [Finding], minute: Int, warning: Warning) -> Bool {
  any finding in found {
    finding.subject.warns_of(warning) and is_on(finding.times, minute)
  }
}

pub fn gather(plan: Plan, periods: [Period]) -> List<Finding> {
  proved require is_week_of(plan, periods)
  claim has_every_problem(plan, result) and has_no_false_problem(plan, result)
  claim has_every_dry_minute(plan, result) and has_no_false_dry_minute(plan, result)
  claim has_right_overdraft(plan, result)
  claim result.is_empty() == is_sound(plan)
  claim every minute: Minute {
    every warning: Warning {
      is_listed(result, minute, warning) == must_warn(plan, minute, warning)
    }
  } by {
    each_minute_is_right(plan, result, minute, warning)
  }

  var found = in_network(plan, periods) + in_reservoir(plan, periods)
  if over_allowance(plan, periods) is some(finding) { found.push(finding) }
  proof any_finding_is_a_fault(plan, found)
  found
}

proof fn any_finding_is_a_fault(plan: Plan, found: [Finding]) {
  require has_no_false_problem(plan, found), has_no_false_dry_minute(plan, found)
  require has_right_overdraft(plan, found)
  claim if found.size > 0 { not is_sound(plan) }

  if found.size > 0 and found[0].times.size > 0 {
    spec minute = found[0].times[0].start
    prove is_on(found[0].times, minute)
  }
}

proof fn each_minute_is_right(plan: Plan, found: [Finding], minute: Minute, warning: Warning) {
  require has_every_problem(plan, found), has_no_false_problem(plan, found)
  require has_every_dry_minute(plan, found), has_no_false_dry_minute(plan, found)
  require has_right_overdraft(plan, found)
  claim is_listed(found, minute, warning) == must_warn(plan, minute, warning)

  spec supply = state_at(plan, minute).supply
  if warning is :problem(problem) {
    prove every finding in found {
      if finding.subject is :network(problems) and is_on(finding.times, minute) {
        problems.has(problem) == (problem.is_true(supply) and mention(problems, problem.part()))
      }
    } by {
      if finding.subject is :network(listed) { shortfall.has_if_mentioned(supply, listed, problem) }
    }
  }
}

spec fn comes_in(periods: [Period], shortfall: Shortfall, span: Span) -> Bool {
  any period in periods {
    period.load.span == span and period.shortfalls.has(shortfall)
  }
}

// They come in the order in which they first show in the week.
fn spans_by_shortfall(periods: [Period]) -> Map<Shortfall, List<Span>> {
  claim every shortfall, spans in result {
    spans.size > 0 and every span in spans { comes_in(periods, shortfall, span) }
  }

  claim every period in periods {
    every shortfall in period.shortfalls {
      result.get(shortfall) is some(spans) and spans.has(period.load.span)
    }
  }

  var spans_of = Map<Shortfall, List<Span>>()
  for period in periods {
    for shortfall in period.shortfalls {
      spans_of.get_or_insert(shortfall, []).push(period.load.span)
    }
  }

  spans_of
}

fn in_network(plan: Plan, periods: [Period]) -> List<Finding> {
  proved require is_week_of(plan, periods)
  claim every finding in result { finding.subject is :network(_) }
  claim has_every_problem(plan, result) and has_no_false_problem(plan, result)

  spans_of = spans_by_shortfall(periods)
  prove every shortfall, spans in spans_of {
    every minute: Minute {
      if is_on(spans, minute) {
        are_true(plan, state_at(plan, minute), shortfall.problems, shortfall.timers)
      }
    }
  }

  prove every minute: Minute {
    every id in 0..plan.network.parts.size {
      if falls_short(state_at(plan, minute).supply, id) {
        any shortfall, spans in spans_of {
          mention(shortfall.problems, id) and is_on(spans, minute)
        }
      }
    }
  } by {
    has_a_period(plan, periods, minute)
    spec current = periods[position_of(periods, minute)]
    prove current.is_true_at(plan, minute)
    prove every shortfall in current.shortfalls {
      spans_of.get(shortfall) is some(spans) and is_on(spans, minute)
    }
  }

  found = spans_of.map((shortfall, spans) => Finding {
    subject: :network(shortfall.problems),
    timers: shortfall.timers,
    times: week.join(spans),
  })

  found
}

// The lines that draw on the reservoir in that period of that week.
fn lines_in(plan: Plan, current: Period, number: Int) -> List<TimerId> {
  if plan.is_after_season(number) { current.overrun_lines } else { current.drawing }
}

// The keys are a week, and the timer lines that are drawing.
fn spans_by_drawing(
  plan: Plan,
  periods: [Period],
  spells: [DrySpell],
) -> Map<(Int, List<TimerId>), List<Span>> {
  require every spell in spells { spell.period < periods.size }
  claim every key, spans in result {
    spans.size > 0 and every span in spans {
      any spell in spells {
        spell.span == span
          and key == (spell.week, lines_in(plan, periods[spell.period], spell.week))
      }
    }
  }

  claim every spell in spells {
    result.get((spell.week, lines_in(plan, periods[spell.period], spell.week))) is some(spans)
      and spans.has(spell.span)
  }

  var spans_of = Map<(Int, List<TimerId>), List<Span>>()
  for spell in spells {
    spans_of.get_or_insert((spell.week, lines_in(plan, periods[spell.period], spell.week)), [])
      .push(spell.span)
  }

  spans_of
}

// Each is about one week, whose Sunday doesn't run on into its own Monday.
fn in_reservoir(plan: Plan, periods: [Period]) -> List<Finding> {
  proved require is_week_of(plan, periods)
  claim every finding in result { finding.subject is :dry_reservoir(_) }
  claim if result.is_empty() { reservoir.lasts_the_season(plan) }
  claim has_every_dry_minute(plan, result) and has_no_false_dry_minute(plan, result)

  spells = reservoir.dry_spells(plan, period.loads_of(periods))
  spans_of = spans_by_drawing(plan, periods, spells)
  prove every spell in spells {
    spell.span.end() <= week.minutes_per_week
      and every minute in spell.span.start..spell.span.end() {
        is_dry_with(plan, spell.week, minute, lines_in(plan, periods[spell.period], spell.week))
      }
  }

  prove every number: Int {
    every minute: Minute {
      if must_list(plan, number, minute) {
        any key, spans in spans_of { key.0 == number and is_on(spans, minute) }
      }
    }
  }

  found = spans_of.map(((number, timers), spans) => {
    Finding { subject: :dry_reservoir(number), timers, times: week.join_within_week(spans) }
  })

  prove every i, entry in spans_of.entry_list() {
    found[i].subject == :dry_reservoir(entry.key.0)
      and found[i].timers == entry.key.1
      and found[i].times.size > 0
      and week.is_within_week(found[i].times)
      and every minute: Minute { is_on(found[i].times, minute) == is_on(entry.value, minute) }
  }

  found
}

// Every line that draws in the week competes for the allowance, and not just those that come last.
fn over_allowance(plan: Plan, periods: [Period]) -> Finding? {
  proved require is_week_of(plan, periods)
  claim (result is not none) == (overdraft(plan) > 0)
  claim if result is some(finding) {
    finding.subject is :over_allowance(liters)
      and liters == overdraft(plan)
      and finding.details_overdraft(plan)
  }

  excess = try allowance.excess(plan, period.loads_of(periods))
  var timers = Set<TimerId>()
  for period in periods { timers.extend(period.drawing) }
  prove every minute: Minute {
    every id: TimerId {
      if state_at(plan, minute).is_drawing(plan, id) { timers.has(id) }
    }
  } by {
    has_a_period(plan, periods, minute)
  }

  prove every id: TimerId {
    if timers.has(id) {
      any it in periods { state_at(plan, it.load.span.start).is_drawing(plan, id) }
    }
  }

  Finding {
    subject: :over_allowance(excess.liters),
    timers: timers.keys().sorted(),
    times: week.join(excess.times()),
  }
}
