// Runs the real main on a simulated machine. The tests here are of the input that every command
// takes or refuses. Each command's own are in a file such as command_check.tests.
import server/scenarios { CommandResult, run_command }
import ./layouts { hill_gate }

pub const hillside: [u8] = embed "../examples/hillside.plan"

pub fn with_tool(scene: fn()) {
  scenarios.run(main, autostart: false, files: [("hillside.plan", hillside)], scene)
}

pub fn refused(message: Str) -> CommandResult {
  CommandResult { exit_code: 2, stderr: "irrigation: {message}\n" }
}

test "bad input is refused with exit code 2" with scenarios {
  with_tool(() => {
    expect run_command("at x Mon 05:30") == refused(`"x": no such file or folder`)
    expect run_command("timeline missing.plan") == refused(`"missing.plan": no such file or folder`)
    expect run_command("at hillside.plan Mon 25:00")
      == refused(`expected a time from 00:00 to 23:59, but found "25:00"`)
    expect run_command("at - Mon 05:30", input: "") == refused("there's no reservoir line")
    expect run_command("at - Mon 05:30", input: "\nreservoir Dam")
      == refused("line 2: elevation= is missing")
    expect run_command("").exit_code == 2
  })
}

test "the blocks and the refills may each add up to a trillion liters an hour" with scenarios {
  var plan = "reservoir Dam elevation=0 capacity=1000000000000\nallowance 0\n"
  for id in 0..1000 {
    plan += "block B{id} from=Dam elevation=0 flow=1000000000 needs=0\n"
    plan += "timer B{id} Mon 00:00 for 168h\nrefill 1000000000 Mon 00:00 for 1h\n"
  }

  with_tool(() => {
    printed = run_command("check -", input: plan).stdout
    expect printed.contains("overdrawn by 168,000,000,000,000 L.")
    expect printed.contains("dry in week 1, which is 166,000,000,000,000 L short.")
    expect printed.contains("Week 2 is 167,000,000,000,000 L short, and dry for 167h00m.")

    excess = "lines add up to more than 1000000000000 liters per hour"
    expect run_command("check -", input: plan + "block B from=Dam elevation=0 flow=1 needs=0")
      == refused("line 3003: the block {excess}")
    expect run_command("check -", input: plan + "refill 1 Tue 00:00 for 1m")
      == refused("line 3003: the refill {excess}")
  })
}

test "a line can't open a valve that's off its way, or set by hand" with scenarios {
  off_the_way = hill_gate() + "timer Merlot Mon 05:00 for 3h opens HillGate\n"
  by_hand = """
    reservoir Dam elevation=130 capacity=1000000
    valve Master from=Dam state=closed
    valve HillGate from=Master state=timed
    block Syrah from=HillGate elevation=100 flow=1000 needs=15
    season 4
    timer Syrah Tue 05:00 for 2h opens Master
    """
  wanted = "expected a timed valve between the reservoir and"
  with_tool(() => {
    expect run_command("check -", input: off_the_way)
      == refused("line 9: {wanted} Merlot, but found \"HillGate\"")
    expect run_command("check -", input: by_hand)
      == refused("line 6: {wanted} Syrah, but found \"Master\"")
  })
}

test "meters may have a plus sign or an exponent" with scenarios {
  plan = """
    reservoir Dam elevation=1e2 capacity=10000
    block Merlot from=Dam elevation=+5 flow=1000 needs=15
    timer Merlot Mon 05:00 for 1h
    season 4
    """
  expected = """
    Part    Kind         From       Flow  Pressure
    Merlot  block, open  Dam   1,000 L/h   95.00 m

    1 timer line is running.
      line 3: timer Merlot Mon 05:00 for 1h

    """
  with_tool(() => {
    expect run_command("at - Mon 05:00", input: plan) == CommandResult { stdout: expected }
  })
}

test "a pump curve has to begin at flow 0" with scenarios {
  plan = "reservoir Dam elevation=100 capacity=10000\ncurve c 8000:45 16000:38\n"
  with_tool(() => {
    expect run_command("check -", input: plan)
      == refused("line 2: expected points whose flows rise from 0")
  })
}
