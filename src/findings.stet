// Gathers all that falls short, so that what comes back is reported once with all its times.
import ./period { Period }
import ./plan { Plan, TimerId }
import ./reservoir
import ./shortfall { Problem, Shortfall }
import ./tank
import ./week { Span }

pub type Subject = network(List<Problem>) | dry_reservoir(week: Int) | over_allowance(liters: Int)

pub data Finding { subject: Subject, timers: List<TimerId>, times: List<Span> }

pub fn gather(plan: Plan, periods: [Period]) -> List<Finding> {
  var found = in_network(periods) + in_reservoir(plan, periods)
  if over_allowance(plan, periods) is some(finding) { found.push(finding) }
  found
}

// They come in the order in which they first show in the week.
fn in_network(periods: [Period]) -> List<Finding> {
  var spans_of = Map<Shortfall, List<Span>>()
  for period in periods {
    for shortfall in period.shortfalls {
      spans_of.get_or_insert(shortfall, []).push(period.load.span)
    }
  }

  spans_of.map((shortfall, spans) => Finding {
    subject: :network(shortfall.problems),
    timers: shortfall.timers,
    times: week.join(spans),
  })
}

// Each is about one week, whose Sunday doesn't run on into its own Monday.
fn in_reservoir(plan: Plan, periods: [Period]) -> List<Finding> {
  var spans_of = Map<(Int, List<TimerId>), List<Span>>()
  for spell in reservoir.dry_spells(plan, periods) {
    spans_of.get_or_insert((spell.week, copy periods[spell.period].drawing), []).push(spell.span)
  }

  spans_of.map(((number, timers), spans) => {
    Finding { subject: :dry_reservoir(number), timers, times: week.join_within_week(spans) }
  })
}

// The allowance is like a tank that starts each week full and gets no refill. Every line that draws
// in the week competes for it, and not just those that come last.
fn over_allowance(plan: Plan, periods: [Period]) -> Finding? {
  allowance = tank.sixtieths(try plan.allowance)
  steps =
    tank.run(allowance, allowance, periods.map(period => tank.Load { ..period.load, refill: 0 }))
  excess = steps.sum(step => step.unmet)
  if excess == 0 { return none }

  var timers = Set<TimerId>()
  for period in periods { timers.extend(period.drawing) }
  Finding {
    subject: :over_allowance(tank.liters_up(excess)),
    timers: timers.keys().sorted(),
    times: week.join(steps.filter_map(step => step.dry)),
  }
}
