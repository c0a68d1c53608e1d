// The week as a list of periods, in each of which no valve or refill changes.
import ./flow
import ./plan { Plan, TimerId }
import ./shortfall { Shortfall }
import ./snapshot { Snapshot, overrun_draw, state_at }
import ./tank
import ./week { Minute, Span, is_on, is_in_overrun }

// The steady flows into and out of the reservoir during a span, in liters per hour.
pub data Load {
  span: Span,
  refill: Int,
  draw: Int,
  overrun_draw: Int,  // the part of `draw` that goes on after the season
}

pub data Period {
  load: Load,
  drawing: List<TimerId>,
  overrun_lines: List<TimerId>,  // those of `drawing` that are in an overrun
  shortfalls: List<Shortfall>,
}

// Whether no timer or refill starts or stops inside the span.
pub spec fn is_steady(plan: Plan, span: Span) -> Bool {
  every minute in span.start..span.end() {
    (every timer in plan.timers { is_on(timer.runs, minute) == is_on(timer.runs, span.start) })
      and (every timer in plan.timers {
        is_in_overrun(timer.runs, minute) == is_in_overrun(timer.runs, span.start)
      })
      and every line in plan.refills { is_on(line.runs, minute) == is_on(line.runs, span.start) }
  }
}

// Whether all that the period says is so in that minute, going by the plan alone.
pub spec fn Period.is_true_at(self, plan: Plan, minute: Int) -> Bool {
  state = state_at(plan, minute)
  @load.refill == plan.inflow(minute)
    and @load.draw == state.draw()
    and @load.overrun_draw == overrun_draw(plan, minute)
    and shortfall.tell_all(plan, state, @shortfalls)
    and (every id: TimerId { @drawing.has(id) == state.is_drawing(plan, id) })
    and every id: TimerId {
      @overrun_lines.has(id) == snapshot.draws_in_overrun(plan, id, minute)
    }
}

// Whether the periods fill the week, and each is right about every one of its minutes.
pub spec fn is_week_of(plan: Plan, periods: [Period]) -> Bool {
  week.fills_week(periods.map(period => period.load.span)) and every period in periods {
    every minute in period.load.span.start..period.load.span.end() {
      period.is_true_at(plan, minute)
    }
  }
}

pub spec fn is_load_at(plan: Plan, load: Load, minute: Int) -> Bool {
  load.refill == plan.inflow(minute)
    and load.draw == state_at(plan, minute).draw()
    and load.overrun_draw == overrun_draw(plan, minute)
}

// Whether the loads fill the week, and each has the refill and the draw of all its minutes.
pub spec fn are_loads_of(plan: Plan, loads: [Load]) -> Bool {
  week.fills_week(loads.map(load => load.span)) and every load in loads {
    every minute in load.span.start..load.span.end() { is_load_at(plan, load, minute) }
  }
}

pub fn loads_of(periods: [Period]) -> List<Load> { periods.map(period => period.load) }

// What the blocks ask for in the week's first minutes, in sixtieths of a liter.
pub spec fn demand(plan: Plan, minutes: Int) -> Int {
  range_list(0, minutes).sum(minute => state_at(plan, minute).draw())
}

// What they ask for in the whole week, in liters, counting a fraction as one.
pub fn weekly_liters(plan: Plan, loads: [Load]) -> Int {
  proved require are_loads_of(plan, loads)
  claim result == demand(plan, 7 * 24 * 60).ceil_div(60)

  proof draws_add_up(plan, loads, loads.size)
  tank.liters_up(loads.sum(load => load.draw * load.span.length))
}

// Adding up the demand by periods gives the same as adding it up by minutes.
pub proof fn draws_add_up(plan: Plan, loads: [Load], count: Int) {
  require are_loads_of(plan, loads), 0 < count <= loads.size
  decreases count
  claim loads[..count].sum(load => load.draw * load.span.length)
    == demand(plan, loads[count - 1].span.end())

  spec load = loads[count - 1]
  if count > 1 { draws_add_up(plan, loads, count - 1) }
  draws_steadily(plan, load.span.start, load.draw, load.span.length)
}

pub proof fn draws_steadily(plan: Plan, from: Int, draw: Int, minutes: Int) {
  require from >= 0,
    minutes >= 0,
    every minute in from..from + minutes { state_at(plan, minute).draw() == draw }
  decreases minutes
  claim demand(plan, from + minutes) == demand(plan, from) + draw * minutes

  if minutes > 0 { draws_steadily(plan, from, draw, minutes - 1) }
}

// Which of the periods the minute is in.
pub spec fn position_of(periods: [Period], minute: Int) -> Int {
  periods.find_where(period => period.load.span.start <= minute < period.load.span.end()) else -1
}

pub proof fn has_a_period(plan: Plan, periods: [Period], minute: Minute) {
  require is_week_of(plan, periods)

  spec at = position_of(periods, minute)
  claim 0 <= at < periods.size
    and periods[at].load.span.start <= minute < periods[at].load.span.end()

  week.misses_no_minute(periods.map(period => period.load.span), minute)
}

fn load_in(plan: Plan, span: Span, now: Snapshot) -> Load {
  proved require now.minute == span.start, now.shows(plan, state_at(plan, span.start))
  claim result.span == span and result.refill == plan.inflow(span.start)
  claim result.draw == state_at(plan, span.start).draw()
  claim result.overrun_draw == overrun_draw(plan, span.start)
  claim tank.can_count(result.draw) and tank.can_count(result.refill)

  proof flow.roots_carry_all(plan.network, now.is_open, now.flows)
  Load {
    span,
    refill: plan.refill_at(span.start),
    draw: flow.draw(plan.network, now.flows),
    overrun_draw: now.overrun_draw(plan),
  }
}

fn Period.new(plan: Plan, span: Span) -> Period {
  claim result.load.span == span and result.is_true_at(plan, span.start)
  claim tank.can_count(result.load.draw) and tank.can_count(result.load.refill)

  now = Snapshot(plan, span.start)
  drawing = now.drawing(plan)
  overrun_lines = drawing.filter(id => plan.timers[id].phase_at(span.start) == :overrun)
  Period {
    load: load_in(plan, span, now),
    drawing,
    overrun_lines,
    shortfalls: shortfall.find(plan, now),
  }
}

pub fn divide_week(plan: Plan) -> List<Span> {
  claim week.fills_week(result)
  claim every span in result { is_steady(plan, span) }

  runs = plan.timers.flat_map(timer => timer.runs) + plan.refills.flat_map(refill => refill.runs)
  week.divide(runs)
}

pub fn run_week(plan: Plan) -> List<Period> {
  claim is_week_of(plan, result)

  spans = divide_week(plan)
  periods = spans.map(span => Period(plan, span))
  prove every period in periods {
    every minute in period.load.span.start..period.load.span.end() {
      period.is_true_at(plan, minute)
    }
  } by {
    nothing_changes(plan, period.load.span, minute)
  }

  periods
}

// The loads of `run_week`, without the shortfalls, which can cost far more to find.
pub fn week_loads(plan: Plan) -> List<Load> {
  claim are_loads_of(plan, result)

  loads = divide_week(plan).map(span => load_in(plan, span, Snapshot(plan, span.start)))
  prove every load in loads {
    every minute in load.span.start..load.span.end() { is_load_at(plan, load, minute) }
  } by {
    nothing_changes(plan, load.span, minute)
  }

  loads
}

pub proof fn nothing_changes(plan: Plan, span: Span, minute: Int) {
  require is_steady(plan, span), span.start <= minute < span.end()
  claim plan.inflow(minute) == plan.inflow(span.start)
  claim state_at(plan, minute) == state_at(plan, span.start)
  claim overrun_draw(plan, minute) == overrun_draw(plan, span.start)

  snapshot.same_phases_same_overrun_draw(plan, minute, plan, span.start)
}
