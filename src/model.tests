// Compares the findings with a slow model's, on generated vineyards. The model calls none of the
// program's code. It never divides the week, and works out each figure from scratch, in
// millimeters.
import ./findings { Finding }
import ./period
import ./reader { read_plan }
import ./shortfall { Problem }

// Timers keep to slots of six hours, so that they often overlap, touch and pass the week's end.
const slot_minutes = 360
const slots = 28
const branches = 5
const season = 3

type Digit = Int where 0 <= it <= 9
type Slot = Int where 0 <= it < slots
type Shape = pipe | pump | timed | open | closed

data Branch { shape: Shape, from: Digit, height: Digit }
data Vines { from: Digit, height: Digit, thirst: Digit, needs: Digit }
data Program { target: Digit, start: Slot, extra: Slot }

// The branches have ids from 0, and the blocks follow them. -1 is the reservoir.
data Vineyard {
  branches: [Branch; 5],
  blocks: [Vines; 4],
  programs: [Program; 7],
  refill: Program,
  capacity: Digit,
  allowance: Digit,
}

fn Program.is_on(self, slot: Int) -> Bool {
  @start <= slot <= @start + @extra or slot + slots <= @start + @extra
}

fn Program.words(self) -> Text {
  day = ["Mon", "Tue", "Wed", "Thu", "Fri", "Sat", "Sun"][@start / 4]
  "{day} {@start % 4 * 6}:00 for {(@extra + 1) * 6}h"
}

fn Vineyard.parent(self, id: Int) -> Int {
  if id < branches { return id - 1 - @branches[id].from % (id + 1) }
  branches - 1 - @blocks[id - branches].from % (branches + 1)
}

// From the reservoir out to the part itself.
fn Vineyard.path(self, id: Int) -> List<Int> {
  if id < 0 { [] } else { @path(@parent(id)) + [id] }
}

fn Vineyard.shape(self, id: Int) -> Shape? { @branches.get(id)?.shape }
fn Vineyard.demand(self, block: Int) -> Int { 100 + 100 * @blocks[block - branches].thirst }

fn Vineyard.target(self, timer: Int) -> Int {
  wish = @programs[timer].target
  if @shape(wish) == :timed { wish } else { branches + wish % 4 }
}

fn Vineyard.plan_text(self) -> Text {
  var lines: List<Text> = [
    "reservoir P-1 elevation=8 capacity={@capacity * 50_000} start={@capacity * 40_000}",
    "losses L 700:1 1500:5",
    "curve C 0:9 1700:2",
    "refill {@refill.target * 200} {@refill.words()}",
    "allowance {@allowance * 20_000}",
    "season {season}",
  ]
  for id, branch in @branches {
    place = "P{id} from=P{@parent(id)}"
    lines.push(match branch.shape {
      :pipe => "pipe {place} length=75 losses=L elevation={branch.height} suction=1"
      :pump => "pump {place} curve=C limit=1000"
      else => "valve {place} state={branch.shape.name}"
    })
  }

  for index, vines in @blocks {
    id = branches + index
    place = "P{id} from=P{@parent(id)}"
    lines.push("block {place} elevation={vines.height} flow={@demand(id)} needs={vines.needs}")
  }

  for timer, program in @programs { lines.push("timer P{@target(timer)} {program.words()}") }
  lines.join("\n")
}

const timer_ids = [0, 1, 2, 3, 4, 5, 6]
const block_ids = [5, 6, 7, 8]

fn Vineyard.is_open(self, id: Int, slot: Int) -> Bool {
  @shape(id) is some(:pipe | :pump | :open)
    or timer_ids.any(timer => @target(timer) == id and @programs[timer].is_on(slot))
}

fn Vineyard.first_closed(self, id: Int, slot: Int) -> Int? {
  @path(id).first_where(part => not @is_open(part, slot))
}

fn Vineyard.draws_through(self, id: Int, part: Int, slot: Int) -> Bool {
  id >= branches and (part < 0 or @path(id).has(part)) and @first_closed(id, slot) is none
}

fn Vineyard.flow(self, part: Int, slot: Int) -> Int {
  block_ids.filter(id => @draws_through(id, part, slot)).sum(id => @demand(id))
}

fn Vineyard.rivals(self, parts: [Int], slot: Int) -> List<Int> {
  timer_ids.filter(timer => {
    @programs[timer].is_on(slot) and parts.any(part => @draws_through(@target(timer), part, slot))
  })
}

// Why a block that water reaches is starved.
fn Vineyard.complaint(self, block: Int, slot: Int) -> Text? {
  var head = 8000
  for id in @path(block) {
    flow = @flow(id, slot)
    if @shape(id) == :pump {
      if flow > 1700 { return "off table {id}" }
      head += (9000 * (1700 - flow) + 2000 * flow) / 1700
    } else if @shape(id) == :pipe {
      if flow > 1500 { return "off table {id}" }
      per_100 = if flow <= 700 { (flow * 1000 + 699) / 700 } else { 1000 + (flow - 700) * 5 }
      head -= (per_100 * 3 + 3) / 4
      pressure = head - 1000 * @branches[id].height
      if pressure < -1000 { return "too high {id} {pressure}" }
    }
  }

  vines = @blocks[block - branches]
  gets = head - 1000 * vines.height
  if gets < 1000 * vines.needs { "gets {gets}" } else { none }
}

fn Vineyard.problems(self, slot: Int) -> List<Text> {
  var found = List<Text>()
  for id, branch in @branches {
    flow = @flow(id, slot)
    if (branch.shape == :pump and flow > 1000) or (branch.shape == :pipe and flow > 1500) {
      found.push("{id} carries {flow} {@rivals([id], slot)}")
    }
  }

  for id in block_ids.filter(it => @is_open(it, slot)) {
    if @first_closed(id, slot) is some(valve) {
      timers = timer_ids.filter(timer => {
        part = @target(timer)
        is_waiting = part >= branches and @first_closed(part, slot) == valve
        part == valve or (is_waiting and @programs[timer].is_on(slot))
      })

      found.push("{id} shut off {valve} {timers}")
    } else if @complaint(id, slot) is some(complaint) {
      shared = @path(id).filter(part => part == id or @shape(part) is some(:pipe | :pump))
      found.push("{id} {complaint} {@rivals(shared, slot)}")
    }
  }

  found.sorted()
}

// The minutes, from the season's start, that the reservoir is to be called dry in.
fn Vineyard.dry_minutes(self) -> List<Int> {
  draws = List.filled_by(slots, slot => @flow(-1, slot))
  var overrun = 0
  for timer, program in @programs {
    if @target(timer) >= branches {
      overrun = max(overrun, program.start + program.extra + 1 - slots)
    }
  }

  var dry = List<Int>(), level = @capacity * 40_000 * 60, weeks = season, minute = 0
  while minute < (weeks * slots + overrun) * slot_minutes {
    slot = minute / slot_minutes % slots
    if @refill.is_on(slot) { level += @refill.target * 200 }
    level = min(level - draws[slot], @capacity * 50_000 * 60)
    if level < 0 {
      dry.push(minute)
      level = 0
      weeks = min(weeks, minute / 10080 + 1)
    }

    minute += 1
  }

  dry
}

fn Vineyard.overdrawn_minutes(self) -> List<Int> {
  draws = List.filled_by(slots, slot => @flow(-1, slot))
  var overdrawn = List<Int>(), used = 0
  for minute in 0..10080 {
    draw = draws[minute / slot_minutes]
    used += draw
    if draw > 0 and used > @allowance * 20_000 * 60 { overdrawn.push(minute) }
  }

  overdrawn
}

fn in_model_words(problem: Problem) -> Text {
  match problem {
    :pump_overloaded(id, flow, _) | :pipe_overloaded(id, flow, _) => "{id} carries {flow}"
    :starved(id, :meters(meters), _) => "{id} gets {meters.units}"
    :starved(id, :shut_off(valve), _) => "{id} shut off {valve}"
    :starved(id, :off_table(part), _) => "{id} off table {part}"
    :starved(id, :too_high(pipe, meters), _) => "{id} too high {pipe} {meters.units}"
  }
}

fn minutes_of(finding: Finding) -> List<Int> {
  finding.times.flat_map(span => List.filled_by(span.length, i => (span.start + i) % 10080))
}

test "the findings are the model's, with the same times and timer lines" (vineyard: Vineyard) {
  plan = read_plan(vineyard.plan_text())
  draws = List.filled_by(slots, slot => "{vineyard.rivals([-1], slot)}")
  var problems = List.filled(slots, List<Text>()), dry = List<Int>(), overdrawn = List<Int>()
  for finding in findings.gather(plan, period.run_week(plan)) {
    minutes = minutes_of(finding)
    match finding.subject {
      :network(found) => {
        expect finding.times.all(
          it => it.start % slot_minutes == 0 and it.length % slot_minutes == 0
        )
        words = found.map(problem => "{in_model_words(problem)} {finding.timers}")
        for minute in minutes {
          if minute % slot_minutes == 0 { problems[minute / slot_minutes].extend(words) }
        }
      }
      :dry_reservoir(week) => {
        timers = "{finding.timers}"
        expect minutes.all(minute => draws[minute / slot_minutes] == timers)
        dry.extend(minutes.map(minute => (week - 1) * 10080 + minute))
      }
      :over_allowance(_) => overdrawn.extend(minutes)
    }
  }

  for slot in 0..slots { expect problems[slot].sorted() == vineyard.problems(slot) }
  expect dry.sorted() == vineyard.dry_minutes()
  expect overdrawn.sorted() == vineyard.overdrawn_minutes()
}
