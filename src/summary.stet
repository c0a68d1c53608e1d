// The week's totals, which follow the findings.
import unicode
import ./drawing_time
import ./period { Load, Period, are_loads_of, is_week_of }
import ./plan { Plan }
import ./reservoir { Outlook, Shortage }
import ./tank { liters_down, liters_up }
import ./wording { duration_text, liters_text }

fn blocks_text(plan: Plan, periods: [Period]) -> Text {
  proved require is_week_of(plan, periods)

  minutes = drawing_time.weekly(plan, periods)
  var rows: List<List<Text>> = [["Block", "Draws for", "Weekly demand"]]
  for id, part in plan.network.parts {
    if not plan.is_block(id) { continue }
    liters = liters_up(part.demand() * minutes[id])
    duration = if minutes[id] == 0 { "never" } else { duration_text(minutes[id]) }
    rows.push([part.name, duration, liters_text(liters)])
  }

  unicode.format_table(rows, [:left, :right, :right])
}

fn demand_text(plan: Plan, loads: [Load]) -> Text {
  proved require are_loads_of(plan, loads)

  demand = period.weekly_liters(plan, loads)
  share = if plan.allowance is some(liters) {
    ", of an allowance of {liters_text(liters)}"
  } else {
    ""
  }

  "The blocks ask for {liters_text(demand)} a week{share}.\n"
}

fn later_weeks_text(next: Shortage?) -> Text {
  worst = next else return "No later week is dry.\n"
  "Week {worst.week.with_commas()} is {liters_text(worst.liters)} short, "
    + "and dry for {duration_text(worst.minutes)}. No later week is worse.\n"
}

fn outlook_text(outlook: Outlook?) -> Text {
  dry = outlook else return "If the programs keep repeating, it never runs dry.\n"
  "If the programs keep repeating, it first runs dry in week {dry.first.week.with_commas()}, "
    + "which is {liters_text(dry.first.liters)} short.\n"
    + later_weeks_text(dry.next)
}

fn reservoir_text(plan: Plan, loads: [Load]) -> Text {
  proved require are_loads_of(plan, loads)

  start = liters_text(plan.reservoir.start)
  end = liters_text(liters_down(tank.final_level(reservoir.first_week(plan, loads))))
  "Reservoir {plan.reservoir.name} goes from {start} to {end} in week 1.\n"
    + outlook_text(reservoir.outlook(plan, loads))
}

pub fn write(plan: Plan, periods: [Period]) -> Text {
  proved require is_week_of(plan, periods)

  loads = period.loads_of(periods)
  blocks_text(plan, periods) + "\n" + demand_text(plan, loads) + reservoir_text(plan, loads)
}
