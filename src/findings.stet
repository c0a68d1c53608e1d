// Gathers all that falls short, so that what comes back is reported once with all its times.
import ./period { Period }
import ./plan { Plan, TimerId }
import ./reservoir
import ./shortfall { Problem }
import ./week { Span }

pub type Subject = network(List<Problem>) | dry_reservoir(week: Int)

pub data Finding { subject: Subject, timers: List<TimerId>, times: List<Span> }

// The network's come first, in the order in which they first show in the week.
pub fn gather(plan: Plan, periods: [Period]) -> List<Finding> {
  var spans_of = Map<(Subject, List<TimerId>), List<Span>>()
  for period in periods {
    for shortfall in period.shortfalls {
      key = (Subject.network(shortfall.problems), copy shortfall.timers)
      spans_of.get_or_insert(key, []).push(period.load.span)
    }
  }

  for spell in reservoir.dry_spells(plan, periods) {
    key = (Subject.dry_reservoir(spell.week), copy periods[spell.period].drawing)
    spans_of.get_or_insert(key, []).push(spell.span)
  }

  spans_of.map(((subject, timers), spans) => Finding { subject, timers, times: week.join(spans) })
}
