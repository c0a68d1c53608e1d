// The week as a list of periods, in each of which no valve changes.
import ./plan { Plan }
import ./shortfall { Shortfall }
import ./snapshot { Snapshot }
import ./week { Span }

pub data Period { span: Span, shortfalls: List<Shortfall> }

fn Period.new(plan: Plan, span: Span) -> Period {
  now = Snapshot(plan, span.start)
  Period { span, shortfalls: shortfall.find(plan, now) }
}

pub fn run_week(plan: Plan) -> List<Period> {
  runs = plan.timers.flat_map(timer => timer.runs)
  week.divide(runs).map(span => Period(plan, span))
}
