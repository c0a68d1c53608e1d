// Puts the findings into words.
import ./findings { Finding, Warning }
import ./period { Period, is_week_of }
import ./plan { Plan }
import ./pressure { Pressure }
import ./shortfall { Problem }
import ./summary
import ./units { Distance }
import ./wording { flow_text, liters_text, pressure_text, timer_text }

fn starving_text(plan: Plan, gets: Pressure, needs: Distance) -> Text {
  match gets {
    :meters(meters) =>
      "it gets {pressure_text(meters)}, and needs {needs.text().without_trailing_zeros()} m"
    :shut_off(valve) => "valve {plan.name_of(valve)} is closed"
    :off_table(part) => "its pressure is unknown while {plan.name_of(part)} is overloaded"
    :too_high(pipe, meters) =>
      "the pressure falls to {pressure_text(meters)} in pipe {plan.name_of(pipe)}"
  }
}

fn problem_text(plan: Plan, problem: Problem) -> Text {
  match problem {
    :pump_overloaded(pump, flow, limit) => "Pump {plan.name_of(pump)} is overloaded: "
      + "it carries {flow_text(flow)}, and its limit is {flow_text(limit)}."
    :pipe_overloaded(pipe, flow, table_end) => "Pipe {plan.name_of(pipe)} is overloaded: "
      + "it carries {flow_text(flow)}, and its loss table ends at {flow_text(table_end)}."
    :starved(block, gets, needs) =>
      "Block {plan.name_of(block)} is starved: " + "{starving_text(plan, gets, needs)}."
  }
}

pub fn warning_text(plan: Plan, warning: Warning) -> Text {
  match warning {
    :problem(problem) => problem_text(plan, problem)
    :dry_reservoir(week) => "Reservoir {plan.reservoir.name} is dry in week {week.with_commas()}."
    :over_allowance(liters) => "The weekly allowance is overdrawn by {liters_text(liters)}."
  }
}

fn finding_text(plan: Plan, finding: Finding) -> Text {
  var text = ""
  for warning in finding.subject.warnings() { text += "{warning_text(plan, warning)}\n" }
  text += "  when: {finding.times.map(span => span.text()).join(", ")}\n"
  for id in finding.timers { text += "  {timer_text(plan.timers[id])}\n" }
  text
}

pub fn write(plan: Plan, periods: [Period], found: [Finding]) -> Text {
  proved require is_week_of(plan, periods)

  var text = ""
  for finding in found { text += "{finding_text(plan, finding)}\n" }
  text += "{summary.write(plan, periods)}\n"
  text + "{found.size.with_noun("shortfall", "shortfalls")} found.\n"
}
