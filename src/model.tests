// A slow model of the checker, which calls none of the program's code. It never divides the week,
// but goes through it a minute at a time, and works out each pressure from scratch, in millimeters.
import ./vineyards { Program, Vineyard, block_ids, branches, timer_ids, week_minutes }

pub type Reading = millimeters(Int) | shut_off(Int) | off_table(Int) | too_high(Int, Int)
pub type Fault = carries(part: Int, flow: Int) | starved(block: Int, gets: Reading)
pub type Matter = faults(List<Fault>) | dry(week: Int) | overdrawn(liters: Int)
pub data Complaint { matter: Matter, timers: List<Int> }
pub data Stretch { start: Int, end: Int }

pub fn Fault.part(self) -> Int {
  match self {
    :carries(id, _) | :starved(id, _) => id
  }
}

// It may run on past the week's end.
pub fn Stretch.has(self, minute: Int) -> Bool {
  @start <= minute < @end or minute + week_minutes < @end
}

// The vineyard while just these timers are running.
pub data State { vineyard: Vineyard, running: List<Int> }

pub fn State.is_open(self, id: Int) -> Bool {
  @vineyard.shape(id) is some(:pipe | :pump | :open)
    or @running.any(timer => @vineyard.target(timer) == id or @vineyard.opened_valve(timer) == id)
}

fn State.first_closed(self, id: Int) -> Int? {
  @vineyard.path(id).first_where(part => not @is_open(part))
}

fn State.draws_through(self, id: Int, part: Int) -> Bool {
  id >= branches and (part < 0 or @vineyard.path(id).has(part)) and @first_closed(id) is none
}

pub fn State.flow(self, part: Int) -> Int {
  block_ids.filter(id => @draws_through(id, part)).sum(id => @vineyard.demand(id))
}

fn State.rivals(self, parts: [Int]) -> List<Int> {
  @running.filter(timer => parts.any(part => @draws_through(@vineyard.target(timer), part)))
}

pub fn State.reading(self, part: Int) -> Reading {
  if @first_closed(part) is some(valve) { return :shut_off(valve) }

  var head = 8000, height = 8000
  for id in @vineyard.path(part) {
    flow = @flow(id)
    if @vineyard.shape(id) == :pump {
      if flow > 1700 { return :off_table(id) }
      head += (9000 * (1700 - flow) + 2000 * flow) / 1700
    } else if @vineyard.shape(id) == :pipe {
      if flow > 1500 { return :off_table(id) }
      per_100 = if flow <= 700 { (flow * 1000 + 699) / 700 } else { 1000 + (flow - 700) * 5 }
      head -= (per_100 * 3 + 3) / 4
      height = 1000 * @vineyard.branches[id].height
      if head - height < -1000 { return :too_high(id, head - height) }
    } else if id >= branches {
      height = 1000 * @vineyard.blocks[id - branches].height
    }
  }

  :millimeters(head - height)
}

fn State.blamed_for_starving(self, block: Int) -> List<Int> {
  valve = @first_closed(block) else return @rivals(
    @vineyard.path(block)
      .filter(part => part == block or @vineyard.shape(part) is some(:pipe | :pump))
  )

  timer_ids.filter(timer => {
    part = @vineyard.target(timer)
    part == valve or (part >= branches and @first_closed(part) == valve and @running.has(timer))
  })
}

// The faults in each are in the order of their parts.
fn State.complaints(self) -> List<Complaint> {
  var by_timers = Map<List<Int>, List<Fault>>()
  for id, branch in @vineyard.branches {
    flow = @flow(id)
    if (branch.shape == :pump and flow > 1000) or (branch.shape == :pipe and flow > 1500) {
      by_timers.get_or_insert(@rivals([id]), []).push(:carries(id, flow))
    }
  }

  for id in block_ids.filter(it => @is_open(it)) {
    gets = @reading(id)
    if gets is :millimeters(n) and n >= 1000 * @vineyard.blocks[id - branches].needs { continue }
    by_timers.get_or_insert(@blamed_for_starving(id), []).push(:starved(id, gets))
  }

  by_timers.map((timers, faults) => Complaint { matter: :faults(faults), timers })
}

// Says for each minute of the week whether the program is on.
pub fn minutes_on(program: Program) -> List<Bool> {
  var is_on = List.filled(week_minutes, false)
  for start in program.starts() {
    for minute in start..start + program.length() { is_on[minute % week_minutes] = true }
  }

  is_on
}

// What the network does in one minute. Minutes with the same timers running share one.
pub data Supply { state: State, draw: Int, drawing: List<Int>, complaints: List<Complaint> }

// `supplies` and `refills` have an item for each minute of the week.
pub data Model { vineyard: Vineyard, supplies: List<Frozen<Supply>>, refills: List<Int> }

pub fn Model.new(vineyard: Vineyard) -> Model {
  is_on = vineyard.programs.map(program => minutes_on(program))
  var known = Map<List<Int>, Frozen<Supply>>(), supplies = List<Frozen<Supply>>()
  for minute in 0..week_minutes {
    running = timer_ids.filter(timer => is_on[timer][minute])
    supplies.push(known.get_or_insert_by(running, () => {
      state = State { vineyard, running }
      Frozen.of(Supply {
        state,
        draw: state.flow(-1),
        drawing: state.rivals([-1]),
        complaints: state.complaints(),
      })
    }))
  }

  var refills = List.filled(week_minutes, 0)
  for line in vineyard.refill_lines() {
    for minute, is_filling in minutes_on(line) {
      if is_filling { refills[minute] += line.refill_flow() }
    }
  }

  Model { vineyard, supplies, refills }
}

pub fn Model.minutes_drawing(self, block: Int) -> Int {
  @supplies.count(it => it.drawing.any(timer => @vineyard.target(timer) == block))
}

// `levels` has the level after each minute. Volumes are in sixtieths of a liter.
pub data ReservoirWeek { number: Int, levels: List<Int> = [], dry: List<Int> = [], short: Int = 0 }

fn Model.follow(self, number: Int, start: Int) -> ReservoirWeek {
  full = 60 * @vineyard.full_liters()
  var week = ReservoirWeek { number }, level = start
  for minute, supply in @supplies {
    level = min(level + @refills[minute] - supply.draw, full)
    if level < 0 {
      week.dry.push(minute)
      week.short -= level
      level = 0
    }

    week.levels.push(level)
  }

  week
}

pub fn Model.first_week(self) -> ReservoirWeek { @follow(1, 60 * @vineyard.start_liters()) }

pub fn Model.week_after(self, week: ReservoirWeek) -> ReservoirWeek {
  @follow(week.number + 1, week.levels[week_minutes - 1])
}

pub fn Model.first_dry_week(self) -> ReservoirWeek? {
  var week = @first_week(), start = 60 * @vineyard.start_liters()
  while week.dry.is_empty() {
    end = week.levels[week_minutes - 1]
    if end >= start { return none }

    // A slow loss can last for thousands of weeks, so past the longest season it skips ahead.
    loss = start - end
    skipped = if week.number <= 6 { 0 } else { (week.levels.min() else 0) / loss }
    start = end - skipped * loss
    week = @follow(week.number + 1 + skipped, start)
  }

  week
}

// The dry minutes of any week, if the programs keep repeating.
fn Model.dry_minutes(self, number: Int) -> List<Int> {
  var week = @first_dry_week() else return []
  if number < week.number { return [] }
  while week.number < number {
    start = week.levels[week_minutes - 1]
    week = @week_after(week)

    // A week that ends as it began comes back forever, and more water never makes a week dry.
    end = week.levels[week_minutes - 1]
    if end == start or (end > start and week.dry.is_empty()) { break }
  }

  week.dry
}

// Says for each of `block_ids` how long it draws from a dry reservoir in that week.
pub fn Model.minutes_dry(self, number: Int) -> List<Int> {
  dry = @dry_minutes(number)
  block_ids.map(block => {
    dry.count(minute => @supplies[minute].drawing.any(timer => @vineyard.target(timer) == block))
  })
}

// Adds a minute to the stretches so far, which are all before it.
fn add_minute(edit stretches: List<Stretch>, minute: Int) {
  if edit stretches.last() is some(last) and last.end == minute {
    last.end += 1
  } else {
    stretches.push(Stretch { start: minute, end: minute + 1 })
  }
}

// After the season's last Sunday 24:00, a block draws only in runs that began before then.
fn Model.add_dry_minutes_after(self, weeks: Int, edit found: Map<Complaint, List<Stretch>>) {
  var last = @first_week()
  while last.number < weeks { last = @week_after(last) }

  ends = @vineyard.programs.map(program => (program.starts().max() else 0) + program.length())
  var level = last.levels[week_minutes - 1]
  for minute in 0..(ends.max() else 0) - week_minutes {
    timers = @supplies[minute].drawing.filter(timer => week_minutes + minute < ends[timer])
    draw = block_ids
      .filter(block => timers.any(timer => @vineyard.target(timer) == block))
      .sum(block => @vineyard.demand(block))
    level = min(level + @refills[minute] - draw, 60 * @vineyard.full_liters())
    if level < 0 {
      add_minute(
        edit found.get_or_insert(Complaint { matter: :dry(weeks + 1), timers }, []),
        minute,
      )
      level = 0
    }
  }
}

fn Model.add_dry_minutes(self, edit found: Map<Complaint, List<Stretch>>) {
  var overrun = 0
  for timer, program in @vineyard.programs {
    if @vineyard.target(timer) < branches { continue }
    for start in program.starts() {
      overrun = max(overrun, start + program.length() - week_minutes)
    }
  }

  first = @first_dry_week() else return
  var until = first.number * week_minutes + overrun
  if @vineyard.season is some(weeks) and weeks <= first.number {
    until = weeks * week_minutes
    @add_dry_minutes_after(weeks, edit found)
  }

  for week in [first, @week_after(first)] {
    for minute in week.dry.filter(it => (week.number - 1) * week_minutes + it < until) {
      complaint = Complaint { matter: :dry(week.number), timers: @supplies[minute].drawing }
      add_minute(edit found.get_or_insert(complaint, []), minute)
    }
  }
}

pub fn Model.lists_reservoir(self) -> Bool {
  var found = Map<Complaint, List<Stretch>>()
  @add_dry_minutes(edit found)
  not found.is_empty()
}

fn Model.add_overdrawn_minutes(self, edit found: Map<Complaint, List<Stretch>>) {
  allowed = 60 * (@vineyard.allowed_liters() else return)
  var stretches = List<Stretch>(), used = 0
  for minute, supply in @supplies {
    used += supply.draw
    if supply.draw > 0 and used > allowed { add_minute(edit stretches, minute) }
  }

  if used <= allowed { return }
  timers = timer_ids.filter(timer => @supplies.any(supply => supply.drawing.has(timer)))
  found[Complaint { matter: :overdrawn((used - allowed + 59) / 60), timers }] = stretches
}

// All that falls short, and when.
pub fn Model.complaints(self) -> Map<Complaint, List<Stretch>> {
  var found = Map<Complaint, List<Stretch>>()
  for minute, supply in @supplies {
    for complaint in supply.complaints {
      add_minute(edit found.get_or_insert(complaint, []), minute)
    }
  }

  @add_overdrawn_minutes(edit found)

  // Those come back every week, so Sunday's last stretch runs on into Monday's first.
  for _, edit stretches in found {
    last = stretches.size - 1
    if last > 0 and stretches[0].start == 0 and stretches[last].end == week_minutes {
      stretches[last].end += stretches[0].end
      stretches.remove(0)
    }
  }

  @add_dry_minutes(edit found)
  found
}
