// Gathers all that falls short, so that what comes back is reported once with all its times.
import ./period { Period }
import ./plan { Plan, TimerId }
import ./reservoir
import ./shortfall { Problem }
import ./tank
import ./week { Span }

pub type Subject = network(List<Problem>) | dry_reservoir(week: Int) | over_allowance(liters: Int)

pub data Finding { subject: Subject, timers: List<TimerId>, times: List<Span> }

// The network's come first, in the order in which they first show in the week.
pub fn gather(plan: Plan, periods: [Period]) -> List<Finding> {
  var spans_of = Map<(Subject, List<TimerId>), List<Span>>()
  for period in periods {
    for shortfall in period.shortfalls {
      key = (Subject.network(shortfall.problems), copy shortfall.timers)
      spans_of.get_or_insert(key, []).push(period.load.span)
    }
  }

  for spell in reservoir.dry_spells(plan, periods) {
    key = (Subject.dry_reservoir(spell.week), copy periods[spell.period].drawing)
    spans_of.get_or_insert(key, []).push(spell.span)
  }

  var found = spans_of.map(((subject, timers), spans) => {
    Finding { subject, timers, times: week.join(spans) }
  })

  if over_allowance(plan, periods) is some(finding) { found.push(finding) }
  found
}

// The allowance is like a tank that starts each week full and gets no refill. Every line that draws
// in the week competes for it, and not just those that come last.
fn over_allowance(plan: Plan, periods: [Period]) -> Finding? {
  allowance = tank.sixtieths(try plan.allowance)
  steps =
    tank.run(allowance, allowance, periods.map(period => tank.Load { ..period.load, refill: 0 }))
  excess = steps.sum(step => step.unmet)
  if excess == 0 { return none }

  var timers = Set<TimerId>()
  for period in periods { timers.extend(period.drawing) }
  Finding {
    subject: :over_allowance(tank.liters_up(excess)),
    timers: timers.keys().sorted(),
    times: week.join(steps.filter_map(step => step.dry)),
  }
}
