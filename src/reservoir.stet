// What becomes of the reservoir as the week repeats.
import ./balance { Counted, are_steps_of, dry_count, has_dry_minute, is_dry, unmet }
import ./period { Load, are_loads_of }
import ./plan { Plan }
import ./tank { Stage, Step, Week, sixtieths }
import ./week { Minute, Span, minutes_per_week }
import ./worst_week

fn stages_of(plan: Plan, counted: Counted, loads: [Load]) -> List<Stage> {
  proved require are_loads_of(plan, loads)
  claim balance.are_stages_of(plan, counted, result)
  claim result.size == loads.size and every at, stage in result { stage.span == loads[at].span }

  loads.map(load => {
    draw = match counted {
      :all_runs => load.draw
      :overruns => load.overrun_draw
    }

    Stage { span: load.span, refill: load.refill, draw }
  })
}

// Returns a step for each period.
pub fn first_week(plan: Plan, loads: [Load]) -> List<Step> {
  proved require are_loads_of(plan, loads)
  claim are_steps_of(plan, loads, 1, result)

  stages = stages_of(plan, :all_runs, loads)
  steps = tank.run(sixtieths(plan.reservoir.capacity), sixtieths(plan.reservoir.start), stages)
  proof balance.steps_agree(plan, loads, stages, 1, steps)
  steps
}

// It may be after the season's end.
pub fn first_dry_week(plan: Plan, loads: [Load]) -> Week? {
  proved require are_loads_of(plan, loads)
  claim if result is some(dry) {
    dry.number >= 1
      and has_dry_minute(plan, dry.number)
      and dry.start == balance.week_start(plan, dry.number)
      and are_steps_of(plan, loads, dry.number, dry.steps)
  }

  claim every number: Int {
    if number >= 1 and has_dry_minute(plan, number) { result is some(dry) and dry.number <= number }
  }

  stages = stages_of(plan, :all_runs, loads)
  found =
    tank.first_dry_week(sixtieths(plan.reservoir.capacity), sixtieths(plan.reservoir.start), stages)
  prove every number: Int {
    has_dry_minute(plan, number)
      == tank.is_dry_week(60 * plan.reservoir.capacity, 60 * plan.reservoir.start, stages, number)
  } by {
    balance.weeks_agree(plan, stages, number)
  }

  if found is some(dry) {
    proof balance.steps_agree(plan, loads, stages, dry.number, dry.steps)
  }

  found
}

pub fn week_after(plan: Plan, loads: [Load], previous: Week) -> Week {
  proved require are_loads_of(plan, loads)
  proved require previous.number >= 1 and are_steps_of(plan, loads, previous.number, previous.steps)
  claim result.number == previous.number + 1
  claim result.start == balance.week_start(plan, result.number)
  claim are_steps_of(plan, loads, result.number, result.steps)

  start = tank.final_level(previous.steps)
  stages = stages_of(plan, :all_runs, loads)
  steps = tank.run(sixtieths(plan.reservoir.capacity), start, stages)
  proof balance.steps_agree(plan, loads, stages, previous.number + 1, steps)
  Week { number: previous.number + 1, start, steps }
}

// By how many liters a whole week falls short, rounded up, and how many of its minutes are dry.
pub data Shortage { week: Int, liters: Int, minutes: Int }

pub spec fn liters_short(plan: Plan, number: Int) -> Int {
  unmet(plan, number, 7 * 24 * 60).ceil_div(60)
}

spec fn Shortage.is_true(self, plan: Plan) -> Bool {
  has_dry_minute(plan, @week)
    and @liters == liters_short(plan, @week)
    and @minutes == dry_count(plan, @week, 7 * 24 * 60)
}

fn shortage_in(whole: Week) -> Shortage {
  Shortage {
    week: whole.number,
    liters: tank.liters_up(whole.steps.sum(step => step.unmet)),
    minutes: whole.steps.sum(step => step.dry_minutes()),
  }
}

// The first dry week, and the week after it if that's dry too.
pub data Outlook { first: Shortage, next: Shortage? }

// Whether that week is no worse than the outlook says of the weeks after the first dry one.
spec fn Outlook.holds_for(self, plan: Plan, number: Int) -> Bool {
  worst = @next else return not has_dry_minute(plan, number)
  unmet(plan, number, 7 * 24 * 60) <= 60 * worst.liters
    and dry_count(plan, number, 7 * 24 * 60) <= worst.minutes
}

// It takes no notice of the season's end. A week that runs dry ends as low as any week can, so no
// later week is worse than the next one.
pub fn outlook(plan: Plan, loads: [Load]) -> Outlook? {
  proved require are_loads_of(plan, loads)
  claim if result is some(dry) {
    dry.first.week >= 1
      and dry.first.is_true(plan)
      and if dry.next is some(next) { next.week == dry.first.week + 1 and next.is_true(plan) }
  }

  claim every number: Int {
    if number >= 1 and has_dry_minute(plan, number) {
      result is some(dry) and dry.first.week <= number
    }
  }

  // What the report says of later weeks is true.
  claim every number: Int {
    if result is some(dry) and number > dry.first.week { dry.holds_for(plan, number) }
  }

  dry_week = try first_dry_week(plan, loads)
  next_week = week_after(plan, loads, dry_week)
  proof balance.steps_add_up(plan, loads, dry_week.number, dry_week.steps, loads.size)
  proof balance.steps_add_up(plan, loads, next_week.number, next_week.steps, loads.size)
  worst = shortage_in(next_week)
  found = Outlook {
    first: shortage_in(dry_week),
    next: if worst.minutes > 0 { worst } else { none },
  }

  prove every number: Int {
    if number > dry_week.number { found.holds_for(plan, number) }
  } by {
    worst_week.follows_a_dry_one(plan, dry_week.number, number)
  }

  found
}

// Whether one of the blocks' lines is in an overrun.
spec fn has_block_overrun(plan: Plan, minute: Int) -> Bool {
  any timer in plan.timers {
    plan.network.parts[timer.part].kind is :block(_)
      and any run in timer.runs { minutes_per_week + minute < run.start + run.length }
  }
}

// The season lasts until its last week's runs have finished.
spec fn is_dry_in_season(plan: Plan, number: Int, minute: Int) -> Bool {
  if plan.season is some(weeks) and number > weeks {
    return number == weeks + 1 and is_dry(plan, :overruns, number, minute)
  }

  is_dry(plan, :all_runs, number, minute)
}

proof fn dry_in_season_is_dry(plan: Plan) {
  claim every number: Int {
    every minute: Minute {
      if is_dry_in_season(plan, number, minute) { is_dry(plan, :all_runs, number, minute) }
    }
  } by {
    // After the season, the draw is only a part of an ordinary week's.
    balance.overruns_are_no_drier(plan, number, minute)
  }
}

pub spec fn lasts_the_season(plan: Plan) -> Bool {
  every number: Int {
    every minute: Minute { not (number >= 1 and is_dry_in_season(plan, number, minute)) }
  }
}

// Whether the report has to list that minute: it's dry, in the season, and in the first dry week or
// its overruns.
pub spec fn must_list(plan: Plan, number: Int, minute: Int) -> Bool {
  number >= 1 and is_dry_in_season(plan, number, minute) and every earlier in 1..number {
    not has_dry_minute(plan, earlier) or (earlier == number - 1 and has_block_overrun(plan, minute))
  }
}

// How long the longest overrun of a block's line lasts.
fn overrun_minutes(plan: Plan) -> Int {
  claim every minute: Minute { (minute < result) == has_block_overrun(plan, minute) }

  var latest_end = minutes_per_week
  for timer in plan.timers {
    if not plan.is_block(timer.part) { continue }
    for run in timer.runs { latest_end = max(latest_end, run.end()) }
  }

  latest_end - minutes_per_week
}

// `period` is a position in the week's periods.
pub data DrySpell { week: Int, period: Size, span: Span }

// Whether it's within its period, and each of its minutes is a dry one that has to be listed.
pub spec fn DrySpell.is_true(self, plan: Plan, loads: [Load]) -> Bool {
  @period < loads.size
    and loads[@period].span.start <= @span.start
    and @span.end() <= loads[@period].span.end()
    and every minute in @span.start..@span.end() { must_list(plan, @week, minute) }
}

pub spec fn DrySpell.has(self, number: Int, minute: Int) -> Bool {
  @week == number and @span.start <= minute < @span.end()
}

// It's none for a week that begins after all the season's runs have finished.
fn counted_in(plan: Plan, number: Int) -> Counted? {
  match plan.season {
    some(weeks) if number == weeks + 1 => :overruns
    some(weeks) if number > weeks => none
    else => :all_runs
  }
}

// Says which part of each period is dry. `whole` is how the week goes with all the runs.
fn dry_parts(plan: Plan, counted: Counted, loads: [Load], whole: Week) -> List<Span?> {
  proved require are_loads_of(plan, loads), are_steps_of(plan, loads, whole.number, whole.steps)
  proved require whole.start == balance.week_start(plan, whole.number)
  claim result.size == loads.size
  claim every at, dry in result {
    balance.is_dry_just_when(plan, counted, whole.number, loads[at].span, dry)
  }

  if counted == :all_runs { return whole.steps.map(step => step.dry) }

  stages = stages_of(plan, counted, loads)
  steps = tank.run(sixtieths(plan.reservoir.capacity), whole.start, stages)
  proof balance.dry_minutes_agree(plan, counted, stages, whole.number, steps)
  steps.map(step => step.dry)
}

fn spells_in(plan: Plan, loads: [Load], whole: Week, until: Int) -> List<DrySpell> {
  proved require are_loads_of(plan, loads), are_steps_of(plan, loads, whole.number, whole.steps)
  proved require whole.start == balance.week_start(plan, whole.number)
  claim every spell in result {
    spell.week == whole.number
      and spell.period < loads.size
      and loads[spell.period].span.start <= spell.span.start
      and spell.span.end() <= min(loads[spell.period].span.end(), until)
      and every minute in spell.span.start..spell.span.end() {
        is_dry_in_season(plan, spell.week, minute)
      }
  }

  claim every minute: Minute {
    if minute < until and is_dry_in_season(plan, whole.number, minute) {
      any spell in result { spell.has(whole.number, minute) }
    }
  }

  counted = counted_in(plan, whole.number) else return []
  parts = dry_parts(plan, counted, loads, whole)
  prove every minute: Minute {
    if is_dry_in_season(plan, whole.number, minute) {
      any part in parts { part is some(span) and span.start <= minute < span.end() }
    }
  } by {
    week.misses_no_minute(loads.map(load => load.span), minute)
  }

  spells_until(whole.number, parts, until)
}

fn spells_until(number: Int, parts: [Span?], until: Int) -> List<DrySpell> {
  claim every spell in result {
    spell.week == number
      and spell.period < parts.size
      and parts[spell.period] is some(dry)
      and spell.span.start == dry.start
      and spell.span.end() <= min(dry.end(), until)
  }

  claim every part in parts {
    every minute: Minute {
      if part is some(span) and span.start <= minute < min(span.end(), until) {
        any spell in result { spell.has(number, minute) }
      }
    }
  }

  var spells = List<DrySpell>()
  for period, part in parts {
    if part is some(dry) and dry.start < until {
      span = Span { ..dry, length: min(dry.length, until - dry.start) }
      spells.push(DrySpell { week: number, period, span })
    }
  }

  spells
}

// Whether that's the first dry week, or else none just because the reservoir lasts the season.
pub spec fn is_listed_shortage(plan: Plan, listed: Shortage?) -> Bool {
  dry = listed else return lasts_the_season(plan)
  not lasts_the_season(plan)
    and dry.week >= 1
    and dry.is_true(plan)
    and every earlier in 1..dry.week { not has_dry_minute(plan, earlier) }
}

// The first dry week, if the report lists any of its minutes.
pub fn listed_shortage(plan: Plan, loads: [Load]) -> Shortage? {
  proved require are_loads_of(plan, loads)
  claim is_listed_shortage(plan, result)

  proof dry_in_season_is_dry(plan)
  dry_week = try first_dry_week(plan, loads)
  spells = spells_in(plan, loads, dry_week, until: minutes_per_week)
  if spells.is_empty() { return none }

  prove is_dry_in_season(plan, dry_week.number, spells[0].span.start)
  proof balance.steps_add_up(plan, loads, dry_week.number, dry_week.steps, loads.size)
  shortage_in(dry_week)
}

// The dry spells of the first week that has any, and of its overruns into the next.
pub fn dry_spells(plan: Plan, loads: [Load]) -> List<DrySpell> {
  proved require are_loads_of(plan, loads)
  claim if result.is_empty() { lasts_the_season(plan) }
  claim every spell in result { spell.is_true(plan, loads) }
  claim every number: Int {
    every minute: Minute {
      if must_list(plan, number, minute) {
        any spell in result { spell.has(number, minute) }
      }
    }
  }

  proof dry_in_season_is_dry(plan)
  dry_week = first_dry_week(plan, loads) else return []
  next_week = week_after(plan, loads, dry_week)
  spells_in(plan, loads, dry_week, until: minutes_per_week)
    + spells_in(plan, loads, next_week, until: overrun_minutes(plan))
}
