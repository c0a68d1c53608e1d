// The week as a list of periods, in each of which no valve or refill changes.
import ./network { PartId }
import ./plan { Plan, TimerId }
import ./shortfall { Shortfall }
import ./snapshot { Snapshot }
import ./tank { Load }
import ./week { Span }

pub data Period {
  load: Load,  // on the reservoir
  drawing: List<TimerId>,
  shortfalls: List<Shortfall>,
}

fn Period.new(plan: Plan, span: Span) -> Period {
  now = Snapshot(plan, span.start)
  var draw = 0
  for id, part in plan.network.parts {
    if part.upstream is none { draw += now.flows[id] }
  }

  Period {
    load: Load { span, refill: plan.refill_at(span.start), draw },
    drawing: now.drawing(plan),
    shortfalls: shortfall.find(plan, now),
  }
}

// Each block comes once, even if several of its timers are running.
pub fn Period.drawing_blocks(self, plan: Plan) -> List<PartId> {
  Set.of(@drawing.map(id => plan.timers[id].part)).keys().sorted()
}

pub fn run_week(plan: Plan) -> List<Period> {
  runs = plan.timers.flat_map(timer => timer.runs) + plan.refills.flat_map(refill => refill.runs)
  week.divide(runs).map(span => Period(plan, span))
}
