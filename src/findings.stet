// Gathers the week's shortfalls, so that one which comes back is reported once with all its times.
import ./period { Period }
import ./shortfall { Shortfall }
import ./week { Span }

pub data Finding { shortfall: Shortfall, times: List<Span> }

// They're in the order in which they first show in the week.
pub fn gather(periods: [Period]) -> List<Finding> {
  var spans_of = Map<Shortfall, List<Span>>()
  for period in periods {
    for shortfall in period.shortfalls { spans_of.get_or_insert(shortfall, []).push(period.span) }
  }

  spans_of.map((shortfall, spans) => Finding { shortfall, times: week.join(spans) })
}
