// A slow model of `fit`, from the rules in NOTES.md. Like the checker's model, which it builds on,
// it calls none of the program's code. It looks at every line in every pass, and at every minute.
import ./model { Model, minutes_on }
import ./vineyards {
  Digit, Program, Time, Vineyard, block_ids, branches, hours, timer_ids, week_minutes,
}

// A line is fixed if its digit is 9.
pub data Estate { vineyard: Vineyard, locks: [Digit; 7], windows: [Program?; 2] }

// Most generated lines are long, or are starved whenever they run. This makes them short, bunches
// them around the week's end and lowers the land, so that they clash only with each other.
pub fn Estate.crowded(self) -> Estate {
  var estate = self
  for edit program in estate.vineyard.programs {
    program.start.slot = program.start.slot % 2 * 27
    program.extra = Time.at(program.extra.minute() % 360)
  }

  for edit branch in estate.vineyard.branches {
    branch.height = 0
    if branch.shape is :closed { branch.shape = :pump }
  }

  for edit vines in estate.vineyard.blocks { vines.height = 0 }
  estate
}

// Few generated lines open a valve that another block relies on. This puts all the blocks behind
// a pump and a timed valve, and has most lines open it. Some blocks lie too high.
pub fn Estate.gated(self) -> Estate {
  var estate = @crowded()
  for edit branch in estate.vineyard.branches { branch.from = 0 }
  for edit vines in estate.vineyard.blocks {
    vines.from = vines.from % 4
    if vines.needs == 9 { vines.height = 9 }
  }

  estate.vineyard.branches[0].shape = :pump
  estate.vineyard.branches[1].shape = :timed
  for timer in [0, 2, 4, 6] { estate.vineyard.openings[timer] = 0 }
  estate
}

fn Estate.is_fixed(self, timer: Int) -> Bool { @locks[timer] == 9 }

fn Estate.may_move(self, timer: Int) -> Bool {
  @vineyard.target(timer) >= branches and not @is_fixed(timer)
}

fn Estate.timer_line(self, timer: Int) -> Text {
  @vineyard.timer_line(timer) + if @is_fixed(timer) { " fixed" } else { "" }
}

fn Estate.plan_lines(self, timer_line: fn(Int) -> Text) -> List<Text> {
  @vineyard.plan_lines(timer_line)
    + @windows.filter_map(window => window).map(window => "window {window.words()}")
}

pub fn Estate.plan_text(self) -> Text { @plan_lines(timer => @timer_line(timer)).join("\n") }

fn Estate.allowed_minutes(self, timer: Int) -> List<Bool> {
  windows = @windows.filter_map(window => window).map(window => minutes_on(window))
  others = timer_ids
    .filter(other => other != timer and @vineyard.target(other) == @vineyard.target(timer))
    .map(other => minutes_on(@vineyard.programs[other]))
  List.filled_by(week_minutes, minute => {
    (windows.is_empty() or windows.any(on => on[minute])) and not others.any(on => on[minute])
  })
}

fn later(time: Time, shift: Int) -> Time {
  Time.at((time.minute() + shift).floor_mod(week_minutes))
}

// It's none if the start times would change by different numbers of days.
fn shifted(program: Program, shift: Int) -> Program? {
  [days] =
    Set.of(program.times().map(time => (time + shift).floor_div(1440))).keys() else return none
  Program {
    ..program,
    start: later(program.start, shift),
    other_day: program.other_day.map(day => (day + days).floor_mod(7)),
    again: program.again.map(time => later(time, shift)),
  }
}

pub fn clashes(model: Model, timer: Int) -> Bool {
  model.supplies.any(supply => supply.complaints.any(it => it.timers.has(timer)))
}

fn is_short(model: Model, minute: Int, part: Int) -> Bool {
  model.supplies[minute].complaints.any(it => {
    it.matter is :faults(faults) and faults.any(fault => fault.part() == part)
  })
}

fn overdraft(model: Model) -> Int {
  allowed = model.vineyard.allowed_liters() else return 0
  max(0, (model.supplies.sum(supply => supply.draw) + 59) / 60 - allowed)
}

// The first dry week and the liters that it's short, if the reservoir is listed.
fn shortage(model: Model) -> (Int, Int)? {
  if not model.lists_reservoir() { return none }
  week = try model.first_dry_week()
  (week.number, (week.short + 59) / 60)
}

// Rules 5 and 6.
fn water_fares_no_worse(before: Model, after: Model) -> Bool {
  if overdraft(after) > overdraft(before) { return false }
  if shortage(after) is some((week, liters)) {
    (was_week, was_liters) = shortage(before) else return false
    if week < was_week or (week == was_week and liters > was_liters) { return false }
  }

  true
}

// Rule 4.
fn has_no_new_fault(before: Model, after: Model) -> Bool {
  for minute, supply in after.supplies {
    for it in supply.complaints {
      :faults(faults) = it.matter else continue
      if not faults.all(fault => is_short(before, minute, fault.part())) { return false }
    }
  }

  true
}

// Rule 7.
fn shuts_off_no_other(before: Model, after: Model, timer: Int) -> Bool {
  vineyard = before.vineyard
  for minute, supply in before.supplies {
    for other in supply.drawing {
      if vineyard.target(other) == vineyard.target(timer) { continue }
      if not after.supplies[minute].drawing.has(other) { return false }
    }
  }

  true
}

// Rules 3, 4 and 7.
pub fn suits_network(before: Model, after: Model, timer: Int) -> Bool {
  not clashes(after, timer)
    and has_no_new_fault(before, after)
    and shuts_off_no_other(before, after, timer)
}

// What has to hold of the plan that `fit` leaves, whatever moves it chooses.
pub fn is_no_worse(before: Model, after: Model) -> Bool {
  block_ids.all(block => after.minutes_drawing(block) >= before.minutes_drawing(block))
    and has_no_new_fault(before, after)
    and water_fares_no_worse(before, after)
}

fn Estate.smallest_move(self, before: Model, timer: Int) -> Program? {
  is_allowed = @allowed_minutes(timer)
  shifts = List.filled_by(673, i => 15 * (i - 336)).sorted_by(shift => (shift.abs(), shift))
  for shift in shifts {
    program = shifted(@vineyard.programs[timer], shift) else continue
    if not program.is_always(minute => is_allowed[minute]) { continue }

    var vineyard = @vineyard
    vineyard.programs[timer] = program
    after = Model(vineyard)
    if suits_network(before, after, timer) and water_fares_no_worse(before, after) {
      return program
    }
  }

  none
}

pub fn Estate.fitted(self) -> Estate {
  var estate = self
  loop {
    at_start = estate
    for timer in timer_ids.reversed() {
      model = Model(estate.vineyard)
      if not estate.may_move(timer) or not clashes(model, timer) { continue }
      if estate.smallest_move(model, timer) is some(it) { estate.vineyard.programs[timer] = it }
    }

    if estate == at_start { return estate }
  }
}

fn drawing_comments(before: Model, after: Model) -> List<Text> {
  block_ids.filter_map(block => {
    was = before.minutes_drawing(block)
    now = after.minutes_drawing(block)
    if now <= was { return none }
    "# Block P{block} now draws for {hours(now)} a week, up from {hours(was)}."
  })
}

// With no season, it looks at a few weeks from each plan's first dry one.
fn weeks_to_compare(before: Model, after: Model) -> List<Int> {
  if before.vineyard.season is some(weeks) { return List.filled_by(weeks, i => i + 1) }
  [before.first_dry_week()?.number, after.first_dry_week()?.number]
    .filter_map(first => first)
    .flat_map(first => List.filled_by(5, i => first + i))
    .sorted()
}

fn dry_comments(before: Model, after: Model) -> List<Text> {
  weeks = weeks_to_compare(before, after)
    .map(week => (week, before.minutes_dry(week), after.minutes_dry(week)))
  var comments = List<Text>()
  for at, block in block_ids {
    (week, was, now) = weeks.first_where(it => it.2[at] > it.1[at]) else continue
    comments.push(
      "# Block P{block} is now dry for {hours(now[at])} in week {week.with_commas()}, "
        + "up from {hours(was[at])}."
    )
  }

  comments
}

// What `fit` should say of the blocks, if it turns one vineyard into the other.
fn block_comments(before: Model, after: Model) -> List<Text> {
  drawing_comments(before, after) + dry_comments(before, after)
}

// What `fit` should print, if it turns this estate into that one.
pub fn Estate.printed(self, fitted: Estate) -> Text {
  model = Model(fitted.vineyard)
  var timer_lines = timer_ids.map(timer => @timer_line(timer)), comments = List<Text>()
  for timer in timer_ids {
    label = "line {@vineyard.line_number(timer)} (P{@vineyard.target(timer)})"
    before = @vineyard.programs[timer]
    after = fitted.vineyard.programs[timer]
    if after != before {
      new_days = after.days().sorted()
      days = if Set.of(new_days) == Set.of(before.days()) {
        before.days()
      } else {
        Set.of(new_days).keys()
      }

      from = vineyards.when_text(before.days(), before.times())
      to = vineyards.when_text(days, after.times())
      timer_lines[timer] = timer_lines[timer].replace(from, to)
      comments.push("# Moved {label} from {from} to {to}.")
    } else if @may_move(timer) and clashes(model, timer) {
      comments.push("# No room for {label}.")
    }
  }

  comments.extend(block_comments(Model(@vineyard), model))
  comments.push("# Shortfalls left: {model.complaints().size}.\n")
  (@plan_lines(timer => timer_lines[timer]) + comments).join("\n")
}
