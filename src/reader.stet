// Reads a plan, in the format that README.md describes.
import ./curve { Curve, Point }
import ./fields { Fields }
import ./network { Block, Kind, Network, Part, PartId, Pipe, Pump, Valve }
import ./plan { Plan, Refill, Reservoir, Timer, are_openings_allowed }
import ./shortcuts { Shortcuts }
import ./units { Liters, TotalFlow, Weeks, max_total_flow }
import ./values { Mistake, expected }
import ./week { Span }

// It has no line if the mistake is that a line is missing.
pub data BadPlan { line: Int?, message: Text }

// What the lines so far have said. A line can only name what's above it.
type Draft {
  reservoir: Reservoir? = none,
  network: Network = Network(),
  shortcuts: Shortcuts = Shortcuts(),
  part_ids: Map<Text, PartId> = Map(),
  loss_tables: Map<Text, Curve> = Map(),
  pump_curves: Map<Text, Curve> = Map(),
  timers: List<Timer> = [],
  refills: List<Refill> = [],
  windows: List<Span> = [],
  allowance: Liters? = none,
  season: Weeks? = none,
  total_demand: TotalFlow = 0,
  total_refill: TotalFlow = 0,
}
  claim every timer in @timers { @network.takes_timer(timer.part) }
  claim are_openings_allowed(@network, @timers) and @shortcuts.are_of(@network)
  claim @total_demand == @network.parts.sum(part => part.demand())
  claim @total_refill == @refills.sum(refill => refill.flow)

pub fn read_plan(file: [u8]) -> Plan {
  var draft = Draft {}
  for index, line in (file.strip_prefix("\u{feff}") else file).split('\n').list() {
    draft.add_line(index + 1, line) catch e { fail BadPlan { line: index + 1, message: e.message } }
  }

  reservoir = draft.reservoir else fail BadPlan { line: none, message: "there's no reservoir line" }
  Plan(
    reservoir, draft.network, draft.timers, draft.refills, draft.windows, draft.allowance,
    draft.season,
  )
}

fn Draft.add_line(edit self, number: Int, line: [u8]) {
  text = line.cut('#').0.utf8() else fail Mistake { message: "the line isn't UTF-8" }
  words = text.words().list()
  if has_break(line) or words.any(word => word.chars.any(c => c.is_unsafe_to_print())) {
    fail Mistake { message: "the line has a control character" }
  }

  match words {
    [] => {}
    ["reservoir", ..] => @add_reservoir(name_in(words), words[2..])
    ["losses", ..] => @add_loss_table(name_in(words), words[2..])
    ["curve", ..] => @add_pump_curve(name_in(words), words[2..])
    ["pump", ..] => @add_pump(name_in(words), words[2..])
    ["pipe", ..] => @add_pipe(name_in(words), words[2..])
    ["valve", ..] => @add_valve(name_in(words), words[2..])
    ["block", ..] => @add_block(name_in(words), words[2..])
    ["timer", ..] => @add_timer(number, name_in(words), words[2..])
    ["refill", ..] => @add_refill(words[1..])
    ["window", ..] => @windows.extend(read_runs(words[1..]))
    ["allowance", ..] => @set_allowance(words[1..])
    ["season", ..] => @set_season(words[1..])
    [other, ..] => fail Mistake { message: "no kind of line begins with \"{other}\"" }
  }
}

// An editor may show such a line as two, and the second would be lost in the first one's comment.
fn has_break(line: [u8]) -> Bool {
  text = line.trim().utf8_lossy()
  text.chars.any(c => c is '\u{b}' | '\u{c}' | '\r' | '\u{85}' | '\u{2028}' | '\u{2029}')
}

fn name_in(words: [Str]) -> Text {
  if words.get(1) is some(name) and not name.has('=') and not name.has(':') { return name }
  fail Mistake { message: "expected a name after \"{words[0]}\", with no = or : in it" }
}

fn name_taken(name: Str) -> Mistake { Mistake { message: "the name \"{name}\" is already taken" } }

fn not_above(what: Str, name: Str) -> Mistake {
  Mistake { message: "there's no {what} named \"{name}\" above this line" }
}

fn only_one(what: Str) -> Mistake { Mistake { message: "a plan can have only one {what} line" } }

fn too_much(what: Str) -> Mistake {
  Mistake { message: "the {what} lines add up to more than {max_total_flow} liters per hour" }
}

fn Draft.add_reservoir(edit self, name: Str, words: [Str]) {
  if @reservoir is not none { fail only_one("reservoir") }
  fields = Fields(words, ["elevation", "capacity", "start"])
  elevation = values.elevation(fields.required("elevation"))
  capacity = values.liters(fields.required("capacity"))
  start = if fields.optional("start") is some(word) { values.liters(word) } else { capacity }
  if start > capacity { fail Mistake { message: "start is more than capacity" } }
  @reservoir = Reservoir { name, elevation, capacity, start }
}

fn to_curve(take points: List<Point>) -> Curve {
  Curve.of(points) else fail Mistake { message: "expected points whose flows rise from 0" }
}

fn Draft.add_loss_table(edit self, name: Str, words: [Str]) {
  if @loss_tables.has(name) { fail name_taken(name) }

  // Still water loses nothing, so printed tables leave that point out.
  still = Point { flow: 0, meters: 0 }
  var points = words.map(word => values.point(word))
  if points.first() != still { points.insert(0, still) }
  if not points.map(point => point.meters).is_sorted() {
    fail Mistake { message: "a loss can't be less than the one before it" }
  }

  @loss_tables[name] = to_curve(points)
}

fn Draft.add_pump_curve(edit self, name: Str, words: [Str]) {
  if @pump_curves.has(name) { fail name_taken(name) }
  @pump_curves[name] = to_curve(words.map(word => values.point(word)))
}

fn Draft.add_pump(edit self, name: Str, words: [Str]) {
  fields = Fields(words, ["from", "curve", "limit"])
  curve_name = fields.required("curve")
  lift = @pump_curves.get(curve_name) else fail not_above("curve", curve_name)
  most = curve.last_flow(lift)
  limit = if fields.optional("limit") is some(word) { values.flow(word) } else { most }
  if limit > most {
    fail Mistake { message: "limit is past the curve's end, at {most}" }
  }

  @add_part(name, fields.required("from"), :pump(Pump { lift, limit }))
}

fn Draft.add_pipe(edit self, name: Str, words: [Str]) {
  fields = Fields(words, ["from", "length", "losses", "elevation", "suction"])
  table_name = fields.required("losses")
  pipe = Pipe {
    length: values.distance(fields.required("length")),
    losses: @loss_tables.get(table_name) else fail not_above("loss table", table_name),
    elevation: values.elevation(fields.required("elevation")),
    suction: values.suction(fields.optional("suction") else "0"),
  }

  @add_part(name, fields.required("from"), :pipe(pipe))
}

fn Draft.add_valve(edit self, name: Str, words: [Str]) {
  fields = Fields(words, ["from", "state"])
  state = fields.required("state")
  valve = Valve.from_name(state) else fail expected("timed, open or closed", state)
  @add_part(name, fields.required("from"), :valve(valve))
}

fn Draft.add_block(edit self, name: Str, words: [Str]) {
  fields = Fields(words, ["from", "elevation", "flow", "needs"])
  block = Block {
    elevation: values.elevation(fields.required("elevation")),
    demand: values.flow(fields.required("flow")),
    needs: values.distance(fields.required("needs")),
  }

  @add_part(name, fields.required("from"), :block(block))
}

fn Draft.is_reservoir(self, name: Str) -> Bool { @reservoir is some(it) and it.name == name }

fn Draft.add_part(edit self, name: Str, from: Str, take kind: Kind) {
  if @is_reservoir(name) or @part_ids.has(name) { fail name_taken(name) }
  part = Part { name, upstream: @upstream_named(from), kind }
  @total_demand = TotalFlow.of(@total_demand + part.demand()) else fail too_much("block")
  @part_ids[name] = @shortcuts.add(edit @network, part)
}

// Returns none for the reservoir.
fn Draft.upstream_named(self, name: Str) -> PartId? {
  if @is_reservoir(name) { return none }
  id = @part_ids.get(name) else fail not_above("reservoir, pump, pipe or valve", name)
  if @network.parts[id].kind is :block(_) {
    fail Mistake { message: "\"{name}\" is a block, and can't feed anything" }
  }

  id
}

// Reads words such as "Mon,Thu 05:00,17:00 for 2h".
fn read_runs(words: [Str]) -> List<Span> {
  [days, times, "for", duration] = words
    else fail expected("days, times and a duration, such as Mon,Thu 05:00 for 2h", words.join(" "))

  length = values.duration(duration)
  var runs = List<Span>()
  for day in values.days(days) {
    for time in times.split(',') { runs.push(Span { start: values.time_on(day, time), length }) }
  }

  runs
}

fn Draft.add_timer(edit self, line: Int, name: Str, words: [Str]) {
  part = @part_ids.get(name) else fail not_above("block or valve", name)
  if not @network.takes_timer(part) { fail expected("a block or a timed valve", name) }
  is_fixed = words is [_, _, _, _, "fixed"] | [_, _, _, _, "opens", _, "fixed"]
  has_opens = words is [_, _, _, _, "opens", ..]
  runs = read_runs(if is_fixed or has_opens { words[..4] } else { words })
  opens: PartId? = if has_opens {
    @valve_opened_by(part, if is_fixed { words[5..6] } else { words[5..] })
  } else {
    none
  }

  @timers.push(Timer { line, text: "timer {name} {words.join(" ")}", part, opens, runs, is_fixed })
}

// Reads the words after "opens" on a line for that part.
fn Draft.valve_opened_by(self, part: PartId, words: [Str]) -> PartId {
  proved require part < @network.parts.size
  claim if succeeds { @network.may_open(part, result) }

  if @network.parts[part].kind is not :block(_) {
    fail Mistake { message: "only a block's line can have \"opens\"" }
  }

  [name] = words else fail expected("one name after \"opens\"", words.join(" "))
  if @part_ids.get(name) is some(valve)
      and @network.parts[valve].kind is :valve(:timed)
      and @shortcuts.is_beyond(@network, part, valve) {
    return valve
  }

  fail expected("a timed valve between the reservoir and {@network.parts[part].name}", name)
}

fn Draft.add_refill(edit self, words: [Str]) {
  [flow, ..] = words else fail Mistake { message: "expected a flow after \"refill\"" }
  refill = Refill { flow: values.flow(flow), runs: read_runs(words[1..]) }
  @total_refill = TotalFlow.of(@total_refill + refill.flow) else fail too_much("refill")
  @refills.push(refill)
}

fn Draft.set_allowance(edit self, words: [Str]) {
  if @allowance is not none { fail only_one("allowance") }
  @allowance = values.liters(words.join(" "))
}

fn Draft.set_season(edit self, words: [Str]) {
  if @season is not none { fail only_one("season") }
  @season = values.weeks(words.join(" "))
}
