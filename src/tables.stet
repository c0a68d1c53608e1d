// The tables of figures that the commands print.
import unicode
import ./drawing_time
import ./network { Kind }
import ./period
import ./plan { Plan }
import ./pressure { Pressure }
import ./report
import ./reservoir
import ./snapshot { Snapshot }
import ./tank
import ./warnings
import ./week { Minute }
import ./wording { flow_text, liters_text, pressure_text, timer_text }

fn kind_text(kind: Kind, is_open: Bool) -> Text {
  state = if is_open { "open" } else { "closed" }
  match kind {
    :pipe(_) => "pipe"
    :pump(_) => "pump"
    :valve(_) => "valve, {state}"
    :block(_) => "block, {state}"
  }
}

fn pressure_cell(pressure: Pressure) -> Text {
  match pressure {
    :meters(meters) => pressure_text(meters)
    :shut_off(_) => "shut off"
    :off_table(_) => "unknown"
    :too_high(_, _) => "not reached"
  }
}

// Every part's flow and pressure in one minute, and a warning of all that falls short then.
pub fn at_minute(plan: Plan, minute: Minute) -> Text {
  now = Snapshot(plan, minute)
  var rows: List<List<Text>> = [["Part", "Kind", "From", "Flow", "Pressure"]]
  for id, part in plan.network.parts {
    rows.push([
      part.name,
      kind_text(part.kind, now.is_open[id]),
      if part.upstream is some(upstream) { plan.name_of(upstream) } else { plan.reservoir.name },
      flow_text(now.flows[id]),
      pressure_cell(now.pressures[id]),
    ])
  }

  var text = unicode.format_table(rows, [:left, :left, :left, :right, :right])
  text += "\n{now.running.size.with_noun("timer line is", "timer lines are")} running.\n"
  for id in now.running { text += "  {timer_text(plan.timers[id])}\n" }

  found = warnings.at_minute(plan, minute)
  if not found.is_empty() { text += "\n" }
  for warning in found { text += "{report.warning_text(plan, warning)}\n" }
  text
}

// A row for each period of the first week.
pub fn timeline(plan: Plan) -> Text {
  periods = period.run_week(plan)
  verdicts = warnings.verdicts(plan, periods)
  var rows: List<List<Text>> = [["Period", "Draw", "Refill", "Left at end", "Supply", "Blocks"]]
  for index, step in reservoir.first_week(plan, period.loads_of(periods)) {
    current = periods[index]
    blocks = drawing_time.blocks_in(plan, current).keys().sorted()
    rows.push([
      current.load.span.text(),
      flow_text(current.load.draw),
      flow_text(current.load.refill),
      liters_text(tank.liters_down(step.level)),
      verdicts[index].name,
      blocks.map(id => plan.name_of(id)).join(" "),
    ])
  }

  unicode.format_table(rows, [:left, :right, :right, :right])
}
