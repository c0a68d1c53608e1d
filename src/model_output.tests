// What each command should print for a vineyard, going by the slow model.
import unicode
import ./model { Complaint, Fault, Model, Reading, ReservoirWeek, Stretch }
import ./vineyards {
  Vineyard, block_ids, branches, clock, day_names, hours, timer_ids, week_minutes,
}

fn liters(amount: Int) -> Text { "{amount.with_commas()} L" }
fn rate(flow: Int) -> Text { "{flow.with_commas()} L/h" }

fn meters(millimeters: Int) -> Text {
  if millimeters < 0 { return "-{meters(9 - millimeters)}" }
  "{millimeters / 1000}.{(millimeters % 1000 / 10).zero_pad(2)} m"
}

pub fn day_and_time(minute: Int) -> Text { "{day_names[minute / 1440]} {clock(minute % 1440)}" }

fn stretch_text(stretch: Stretch) -> Text {
  var day = stretch.start / 1440, until = stretch.end - day * 1440
  if until <= 1440 { return "{day_and_time(stretch.start)}-{clock(until)}" }

  while until > 1440 {
    day += 1
    until -= 1440
  }

  last_day = if day < 7 { "{day_names[day]}" } else { "next {day_names[day - 7]}" }
  "{day_and_time(stretch.start)}-{last_day} {clock(until)}"
}

fn timer_lines(vineyard: Vineyard, timers: [Int]) -> List<Text> {
  timers.map(timer => "  line {vineyard.line_number(timer)}: {vineyard.timer_line(timer)}")
}

fn fault_text(vineyard: Vineyard, fault: Fault) -> Text {
  match fault {
    :carries(id, flow) if vineyard.shape(id) == :pump =>
      "Pump P{id} is overloaded: it carries {rate(flow)}, and its limit is 1,000 L/h."
    :carries(id, flow) =>
      "Pipe P{id} is overloaded: it carries {rate(flow)}, and its loss table ends at 1,500 L/h."
    :starved(id, gets) => "Block P{id} is starved: " + match gets {
      :millimeters(n) => "it gets {meters(n)}, and needs {vineyard.blocks[id - branches].needs} m."
      :shut_off(valve) => "valve P{valve} is closed."
      :off_table(part) => "its pressure is unknown while P{part} is overloaded."
      :too_high(pipe, n) => "the pressure falls to {meters(n)} in pipe P{pipe}."
    }
  }
}

fn complaint_text(vineyard: Vineyard, complaint: Complaint, stretches: [Stretch]) -> Text {
  var lines: List<Text> = match complaint.matter {
    :faults(faults) => faults.map(fault => fault_text(vineyard, fault))
    :dry(week) => ["Reservoir P-1 is dry in week {week.with_commas()}."]
    :overdrawn(excess) => ["The weekly allowance is overdrawn by {liters(excess)}."]
  }

  lines.push("  when: {stretches.map(stretch => stretch_text(stretch)).join(", ")}")
  (lines + timer_lines(vineyard, complaint.timers)).join("\n")
}

// The paragraphs that the report begins with. They're sorted.
pub fn shortfalls(model: Model) -> List<Text> {
  model.complaints().map((it, stretches) => complaint_text(model.vineyard, it, stretches)).sorted()
}

fn drawing_blocks(model: Model, minute: Int) -> List<Int> {
  drawing = model.supplies[minute].drawing
  block_ids.filter(id => drawing.any(timer => model.vineyard.target(timer) == id))
}

fn later_weeks(next: ReservoirWeek) -> Text {
  if next.dry.is_empty() { return "No later week is dry." }
  "Week {next.number.with_commas()} is {liters((next.short + 59) / 60)} short, and dry for "
    + "{hours(next.dry.size)}. No later week is worse."
}

// The rest of the report.
pub fn totals(model: Model, count: Int) -> Text {
  vineyard = model.vineyard
  var rows: List<List<Text>> = [["Block", "Draws for", "Weekly demand"]], asked = 0
  for id in block_ids {
    minutes = model.minutes_drawing(id)
    duration = if minutes == 0 { "never" } else { hours(minutes) }
    rows.push(["P{id}", duration, liters((minutes * vineyard.demand(id) + 59) / 60)])
    asked += minutes * vineyard.demand(id)
  }

  share = vineyard.allowed_liters().map(allowed => ", of an allowance of {liters(allowed)}") else ""
  left = model.first_week().levels[week_minutes - 1] / 60
  outlook = model.first_dry_week().map(week => {
    short = liters((week.short + 59) / 60)
    "it first runs dry in week {week.number.with_commas()}, which is {short} short.\n"
      + later_weeks(model.week_after(week))
  }) else "it never runs dry."

  """
    {unicode.format_table(rows, [:left, :right, :right])}
    The blocks ask for {liters((asked + 59) / 60)} a week{share}.
    Reservoir P-1 goes from {liters(vineyard.start_liters())} to {liters(left)} in week 1.
    If the programs keep repeating, {outlook}

    {count} shortfall{if count == 1 { "" } else { "s" }} found.

    """
}

pub fn timeline(model: Model) -> Text {
  var ends = Set.of([week_minutes])
  for program in model.vineyard.refill_lines() + model.vineyard.programs {
    for start in program.starts() {
      ends.extend([start, (start + program.length()) % week_minutes])
    }
  }

  week = model.first_week()
  var overdrawn = List<Stretch>()
  for complaint, stretches in model.complaints() {
    if complaint.matter is :overdrawn(_) { overdrawn.extend(stretches) }
  }

  var rows: List<List<Text>> = [["Period", "Draw", "Refill", "Left at end", "Supply", "Blocks"]]
  var start = 0
  for end in ends.keys().filter(minute => minute > 0).sorted() {
    last = model.supplies[end - 1]
    var supply = "ok"
    for minute in start..end {
      if overdrawn.any(stretch => stretch.has(minute)) { supply = "over" }
    }

    if not last.complaints.is_empty() { supply = "short" }
    rows.push([
      stretch_text(Stretch { start, end }),
      rate(last.draw),
      rate(model.refills[end - 1]),
      liters(week.levels[end - 1] / 60),
      if week.dry.any(minute => start <= minute < end) { "dry" } else { supply },
      drawing_blocks(model, end - 1).map(id => "P{id}").join(" "),
    ])

    start = end
  }

  unicode.format_table(rows, [:left, :right, :right, :right])
}

fn reading_text(reading: Reading) -> Text {
  match reading {
    :millimeters(n) => meters(n)
    :shut_off(_) => "shut off"
    :off_table(_) => "unknown"
    :too_high(_, _) => "not reached"
  }
}

// A blank line, and what the report says is wrong in that minute.
fn warning_lines(model: Model, minute: Int) -> List<Text> {
  var faults = List<Fault>(), ranked = List<(Int, Text)>()
  for complaint, stretches in model.complaints() {
    if not stretches.any(it => it.has(minute)) { continue }
    if complaint.matter is :faults(listed) {
      faults.extend(listed)
      continue
    }

    rank = if complaint.matter is :dry(week) { week } else { Int.max_value() }
    ranked.push((rank, complaint_text(model.vineyard, complaint, stretches).lines()[0]))
  }

  var lines =
    faults.sorted_by(fault => fault.part()).map(fault => fault_text(model.vineyard, fault))
  lines.extend(ranked.sorted().map(((_, line)) => line))
  if not lines.is_empty() { lines.insert(0, "") }
  lines
}

pub fn at(model: Model, minute: Int) -> Text {
  state = model.supplies[minute].state
  var rows: List<List<Text>> = [["Part", "Kind", "From", "Flow", "Pressure"]]
  for id in 0..branches + block_ids.size {
    position = if state.is_open(id) { "open" } else { "closed" }
    kind = match model.vineyard.shape(id) {
      some(:pipe) => "pipe"
      some(:pump) => "pump"
      some(_) => "valve, {position}"
      none => "block, {position}"
    }

    from = "P{model.vineyard.parent(id)}"
    rows.push(["P{id}", kind, from, rate(state.flow(id)), reading_text(state.reading(id))])
  }

  count = state.running.size
  lines = [
    unicode.format_table(rows, [:left, :left, :left, :right, :right]),
    "{count} timer {if count == 1 { "line is" } else { "lines are" }} running.",
  ]
  (lines + timer_lines(model.vineyard, state.running) + warning_lines(model, minute)).join("\n")
    + "\n"
}
