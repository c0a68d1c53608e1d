// The command line. This is the only module that reads or prints anything.
import cli
import io
import system
import ./reader { BadPlan, read_plan }
import ./plan { Plan }
import ./findings
import ./period
import ./report
import ./tables
import ./values { Mistake }

table Exit    | code: u8 {
  success     | 0
  shortfalls  | 1
  bad_input   | 2
  output_lost | 3
}

// Runs a vineyard's valve timers over its pipe network, on paper.
type Command =
  | check(plan: cli.FileOrDash)  // report when and where the supply falls short
  | timeline(plan: cli.FileOrDash)  // list the first week, divided at every valve change
  | at(plan: cli.FileOrDash, day: Text, time: Text)  // show flows and pressures at, say, Mon 05:30

Command is cli.Cli

data Outcome { output: Text, exit: Exit = :success }

fn load(file: cli.FileOrDash) -> Plan { read_plan(io.reader_or_stdin(file.path()).read_all()) }

fn check(plan: Plan) -> Outcome {
  // The manager is never told that a faulty plan is fine, or that a sound one is faulty.
  claim result.exit.code == if findings.is_sound(plan) { 0 } else { 1 }

  periods = period.run_week(plan)
  found = findings.gather(plan, periods)
  Outcome {
    output: report.write(plan, periods, found),
    exit: if found.is_empty() { :success } else { :shortfalls },
  }
}

fn run(command: Command) -> Outcome {
  match command {
    :check(file) => check(load(file))
    :timeline(file) => Outcome { output: tables.timeline(load(file)) }
    :at(file, day, time) => {
      minute = values.time_on(values.day(day), time)
      Outcome { output: tables.at_minute(load(file), minute) }
    }
  }
}

fn report_error(exit: Exit, message: Str) -> u8 {
  io.report(exit.code, "irrigation: {system.unquoted_line(message)}")
}

fn finish(outcome: Outcome) -> u8 {
  io.with_stdout(add => add(outcome.output)) catch e {
    return report_error(:output_lost, "the output is incomplete: {e}")
  }

  outcome.exit.code
}

fn main() -> u8 {
  command = cli.read<Command>("irrigation", prints_help: false) catch e {
    if e.reason is not :help { return cli.report(e) }
    return finish(Outcome { output: e.help.map(line => "{line.unquoted()}\n").join("") })
  }

  outcome = run(command) catch e {
    return report_error(:bad_input, match e {
      BadPlan(bad) => if bad.line is some(line) {
        "line {line}: {bad.message}"
      } else {
        bad.message
      }
      Mistake(mistake) => mistake.message
      io.Error(reason) => "{reason}"
    })
  }

  finish(outcome)
}
