// Vineyards for tests to generate, and the plans that describe them.

pub const week_minutes = 10080
pub const day_names = ["Mon", "Tue", "Wed", "Thu", "Fri", "Sat", "Sun"]

// The branches have ids from 0, and the blocks follow them. -1 is the reservoir.
pub const branches = 5
pub const block_ids = [5, 6, 7, 8]
pub const timer_ids = [0, 1, 2, 3, 4, 5, 6]

// Times stay near slots of six hours, so that runs often overlap, touch or just miss each other.
const slot_minutes = 360
pub type Slot = Int where 0 <= it < 28
pub type Delay = Int where 0 <= it < slot_minutes
pub type Offset = exact | minute_early | minute_late | late(Delay)

pub type Digit = Int where 0 <= it <= 9
pub type Weekday = Int where 0 <= it < 7
pub type Season = Int where 1 <= it <= 6
pub type Shape = pipe | pump | timed | open | closed

pub data Branch { shape: Shape, from: Digit, height: Digit }
pub data Vines { from: Digit, height: Digit, thirst: Digit, needs: Digit }
pub data Time { slot: Slot, offset: Offset }

// A timer line, or a refill line whose `target` sets its flow. `again` adds a time of day.
pub data Program { target: Digit, start: Time, extra: Time, other_day: Weekday?, again: Time? }

pub data Vineyard {
  branches: [Branch; 5],
  blocks: [Vines; 4],
  programs: [Program; 7],
  openings: [Digit?; 7],  // which of the timed valves on its block's way each line opens
  refills: [Program?; 3],
  capacity: Digit,
  used: Digit,  // how much of the reservoir is gone at the start, in ninths
  allowance: Digit?,
  season: Season?,
}

pub fn Time.minute(self) -> Int {
  offset = match @offset {
    :exact => 0
    :minute_early => -1
    :minute_late => 1
    :late(delay) => Int(delay)
  }

  (@slot * slot_minutes + offset + week_minutes) % week_minutes
}

pub fn Time.at(minute: Int) -> Time {
  Time { slot: minute / slot_minutes, offset: :late(minute % slot_minutes) }
}

pub fn Program.days(self) -> List<Int> {
  if @other_day is some(day) { [@start.minute() / 1440, day] } else { [@start.minute() / 1440] }
}

pub fn Program.times(self) -> List<Int> {
  first = @start.minute() % 1440
  if @again is some(time) { [first, time.minute() % 1440] } else { [first] }
}

pub fn Program.starts(self) -> List<Int> {
  @days().flat_map(day => @times().map(time => day * 1440 + time))
}

// From a minute to a whole week.
pub fn Program.length(self) -> Int { (@extra.minute() + slot_minutes - 1) % week_minutes + 1 }

// Whether that holds in each minute that the program is on.
pub fn Program.is_always(self, holds: fn(Int) -> Bool) -> Bool {
  for start in @starts() {
    for minute in start..start + @length() {
      if not holds(minute % week_minutes) { return false }
    }
  }

  true
}

pub fn Program.refill_flow(self) -> Int { @target * 200 }

pub fn clock(minutes: Int) -> Text { "{(minutes / 60).zero_pad(2)}:{(minutes % 60).zero_pad(2)}" }

// As the program prints it.
pub fn hours(minutes: Int) -> Text { "{minutes / 60}h{(minutes % 60).zero_pad(2)}m" }

pub fn when_text(days: [Int], times: [Int]) -> Text {
  "{days.map(day => day_names[day]).join(",")} {times.map(time => clock(time)).join(",")}"
}

pub fn Program.words(self) -> Text {
  "{when_text(@days(), @times())} for {@length() / 60}h{@length() % 60}m"
}

pub fn Vineyard.parent(self, id: Int) -> Int {
  if id < branches { return id - 1 - @branches[id].from % (id + 1) }
  branches - 1 - @blocks[id - branches].from % (branches + 1)
}

pub fn Vineyard.shape(self, id: Int) -> Shape? { @branches.get(id)?.shape }
pub fn Vineyard.demand(self, block: Int) -> Int { 100 + 100 * @blocks[block - branches].thirst }
pub fn Vineyard.full_liters(self) -> Int { @capacity * 50_000 }
pub fn Vineyard.start_liters(self) -> Int { @full_liters() * (9 - @used) / 9 }
pub fn Vineyard.allowed_liters(self) -> Int? { (try @allowance) * 20_000 }
pub fn Vineyard.refill_lines(self) -> List<Program> { @refills.filter_map(refill => refill) }

pub fn Vineyard.target(self, timer: Int) -> Int {
  wish = @programs[timer].target
  if @shape(wish) == :timed { wish } else { branches + wish % 4 }
}

// From the reservoir out to the part itself.
pub fn Vineyard.path(self, id: Int) -> List<Int> {
  if id < 0 { [] } else { @path(@parent(id)) + [id] }
}

pub fn Vineyard.opened_valve(self, timer: Int) -> Int? {
  wish = try @openings[timer]
  valves = @path(@target(timer)).filter(id => @shape(id) == :timed)
  if @target(timer) < branches or valves.is_empty() { return none }
  valves[wish % valves.size]
}

pub fn Vineyard.timer_line(self, timer: Int) -> Text {
  opens = @opened_valve(timer).map(valve => " opens P{valve}") else ""
  "timer P{@target(timer)} {@programs[timer].words()}{opens}"
}

// The lines that come before the timers.
fn Vineyard.layout_lines(self) -> List<Text> {
  var lines: List<Text> = [
    "reservoir P-1 elevation=8 capacity={@full_liters()} start={@start_liters()}",
    "losses L 700:1 1500:5",
    "curve C 0:9 1700:2",
  ]
  for id, branch in @branches {
    place = "P{id} from=P{@parent(id)}"
    lines.push(match branch.shape {
      :pipe => "pipe {place} length=75 losses=L elevation={branch.height} suction=1"
      :pump => "pump {place} curve=C limit=1000"
      else => "valve {place} state={branch.shape.name}"
    })
  }

  for index, vines in @blocks {
    id = branches + index
    place = "P{id} from=P{@parent(id)}"
    lines.push("block {place} elevation={vines.height} flow={@demand(id)} needs={vines.needs}")
  }

  lines
}

// The plan's first line has number 1.
pub fn Vineyard.line_number(self, timer: Int) -> Int { @layout_lines().size + timer + 1 }

// `timer_line` gives the text of each timer's line.
pub fn Vineyard.plan_lines(self, timer_line: fn(Int) -> Text) -> List<Text> {
  var lines = @layout_lines()
  for timer in timer_ids { lines.push(timer_line(timer)) }
  for refill in @refill_lines() { lines.push("refill {refill.refill_flow()} {refill.words()}") }
  if @allowed_liters() is some(liters) { lines.push("allowance {liters}") }
  if @season is some(weeks) { lines.push("season {weeks}") }
  lines
}

pub fn Vineyard.plan_text(self) -> Text { @plan_lines(timer => @timer_line(timer)).join("\n") }
