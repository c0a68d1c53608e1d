// The command line. This is the only module that reads or prints anything.
import cli
import io
import system
import ./reader { BadPlan, read_plan }
import ./plan { Plan }
import ./findings
import ./fit
import ./notices
import ./period
import ./report
import ./rewrite
import ./tables
import ./values { Mistake }

table Exit    | code: u8 {
  success     | 0
  shortfalls  | 1
  bad_input   | 2
  output_lost | 3
}

// Runs a vineyard's valve timers over its pipe network, on paper.
type Command =
  | check(plan: cli.FileOrDash)  // report when and where the supply falls short
  | timeline(plan: cli.FileOrDash)  // list the first week, divided at every valve change
  | at(plan: cli.FileOrDash, day: Text, time: Text)  // show flows and pressures at, say, Mon 05:30
  | fit(plan: cli.FileOrDash)  // print the plan with its clashing timer lines moved

Command is cli.Cli

data Outcome { output: List<u8>, exit: Exit = :success }

fn read_file(file: cli.FileOrDash) -> List<u8> { io.reader_or_stdin(file.path()).read_all() }
fn load(file: cli.FileOrDash) -> Plan { read_plan(read_file(file)) }

fn check(plan: Plan) -> Outcome {
  // The manager is never told that a faulty plan is fine, or that a sound one is faulty.
  claim result.exit.code == if findings.is_sound(plan) { 0 } else { 1 }

  periods = period.run_week(plan)
  found = findings.gather(plan, periods)
  Outcome {
    output: report.write(plan, periods, found).into_bytes(),
    exit: if found.is_empty() { :success } else { :shortfalls },
  }
}

fn fit_plan(file: [u8], given: Plan) -> Outcome {
  claim if period.run_week(given) returns given_periods
      and fit.move_lines(given, given_periods) returns fitted {
    result.exit.code == if findings.is_sound(fitted.plan) { 0 } else { 1 }
  }

  given_periods = period.run_week(given)
  fitted = fit.move_lines(given, given_periods)
  fitted_periods = period.run_week(fitted.plan)
  changes = notices.compare(given, given_periods, fitted.plan, fitted_periods)
  found = findings.gather(fitted.plan, fitted_periods)
  Outcome {
    output: rewrite.write(file, given, fitted, changes, shortfalls_left: found.size),
    exit: if found.is_empty() { :success } else { :shortfalls },
  }
}

fn run(command: Command) -> Outcome {
  match command {
    :check(file) => check(load(file))
    :timeline(file) => Outcome { output: tables.timeline(load(file)).into_bytes() }
    :at(file, day, time) => {
      minute = values.time_on(values.day(day), time)
      Outcome { output: tables.at_minute(load(file), minute).into_bytes() }
    }
    :fit(file) => {
      contents = read_file(file)
      fit_plan(contents, read_plan(contents))
    }
  }
}

fn report_error(exit: Exit, message: Str) -> u8 {
  io.report(exit.code, "irrigation: {system.unquoted_line(message)}")
}

fn finish(outcome: Outcome) -> u8 {
  io.with_stdout(add => add(outcome.output)) catch e {
    return report_error(:output_lost, "the output is incomplete: {e}")
  }

  outcome.exit.code
}

fn main() -> u8 {
  command = cli.read<Command>("irrigation", prints_help: false) catch e {
    if e.reason is not :help { return cli.report(e) }
    help = e.help.map(line => "{line.unquoted()}\n").join("")
    return finish(Outcome { output: help.into_bytes() })
  }

  outcome = run(command) catch e {
    return report_error(:bad_input, match e {
      BadPlan(bad) => if bad.line is some(line) {
        "line {line}: {bad.message}"
      } else {
        bad.message
      }
      Mistake(mistake) => mistake.message
      io.Error(reason) => "{reason}"
    })
  }

  finish(outcome)
}
