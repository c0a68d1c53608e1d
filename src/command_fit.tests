// Tests of `fit`, through the real main.
import server/scenarios { CommandResult, run_command }
import ./layouts { big_block, dam_and_pump, gate, hill_gate, three_blocks, two_blocks }
import ./main { hillside, with_tool }
import ./model { Model }
import ./model_fit { Estate }
import ./model_output

// Expects the plan back, with each of the `moves` as a change to its text, and then the comments.
fn expect_fit(plan: Str, moves: [(Str, Str)], comments: [Str], exit_code: Int = 0) {
  var stdout = "{plan}\n"
  for (from, to) in moves { stdout = stdout.replace(from, to) }
  for comment in comments { stdout += "# {comment}\n" }
  with_tool(() => {
    for input in ["{plan}", "{plan}\n"] {
      expect run_command("fit -", input) == CommandResult { exit_code, stdout }
    }
  })
}

// What it prints.

test "fit does to the example what README.md shows" with scenarios {
  moves: List<(Str, Str)> = [("Mon,Thu 05:00", "Mon,Thu 08:00"), ("Mon,Thu 07:00", "Mon,Thu 08:00")]
  comments = [
    "Moved line 18 (Merlot) from Mon,Thu 05:00 to Mon,Thu 08:00.",
    "Moved line 19 (Riesling) from Mon,Thu 07:00 to Mon,Thu 08:00.",
    "No room for line 20 (Syrah).",
    "Block Merlot is now dry for 0h44m in week 6, up from 0h00m.",
    "Shortfalls left: 3.",
  ]
  expect_fit(hillside.utf8_lossy().trim_end(), moves, comments, exit_code: 1)
}

test "fit changes just the days and times of a line that it moves" with scenarios {
  plan = two_blocks() + """

    timer Merlot Mon,Thu 01:00 for 2h
    timer Syrah  Mon,Thu  1:00 for 120m  # young vines
    season 4
    """
  expect_fit(
    plan,
    [("Syrah  Mon,Thu  1:00", "Syrah  Wed,Sun  23:00")],
    ["Moved line 8 (Syrah) from Mon,Thu 1:00 to Wed,Sun 23:00.", "Shortfalls left: 0."],
  )
}

test "fit keeps a byte-order mark and CR LF, and ends its own comments with LF" with scenarios {
  lines = two_blocks() + "timer Merlot Mon 05:00 for 2h\ntimer Syrah monday 6:00 for 2h\nseason 4\n"
  plan = "\u{feff}" + lines.replace("\n", "\r\n")
  stdout = plan.replace("monday 6:00", "monday 07:00")
    + "# Moved line 7 (Syrah) from monday 6:00 to monday 07:00.\n# Shortfalls left: 0.\n"
  with_tool(() => {
    expect run_command("fit -", input: plan) == CommandResult { stdout }
  })
}

test "fit says which lines have no room, and exits as check would" with scenarios {
  plan = """
    reservoir Dam elevation=130 capacity=1000000
    valve East from=Dam state=timed
    valve West from=Dam state=timed
    block Merlot from=East elevation=100 flow=8000 needs=15
    block Syrah from=West elevation=100 flow=1000 needs=15
    timer East Wed 04:00 for 2h
    timer Merlot Wed 03:00 for 2h
    timer West Mon 04:00 for 4h
    timer Syrah Mon 04:00 for 4h
    timer Syrah Tue 04:00 for 2h
    allowance 19999
    season 4
    """
  comments = ["No room for line 7 (Merlot).", "No room for line 10 (Syrah).", "Shortfalls left: 2."]
  expect_fit(plan, [], comments, exit_code: 1)
}

test "fit refuses a mistake as check does" with scenarios {
  plan = two_blocks() + "timer Merlot Mon 05:00 for 2h\nwindow daily 22:00 for 8h fixed\n"
  with_tool(() => {
    run = run_command("fit -", input: plan)
    expect run.exit_code == 2 and run.stdout == "" and run.stderr.contains("line 7")
    expect run == run_command("check -", input: plan)
    expect run_command("fit missing.plan") == run_command("check missing.plan")
  })
}

// Where a line goes.

test "fit moves a line around a fixed one, into windows that add up" with scenarios {
  plan = two_blocks() + """
    timer Merlot Sun 23:00 for 3h
    timer Syrah Mon 00:00 for 2h fixed
    window Sun 22:00 for 6h
    window Mon 04:00 for 1h
    season 4
    """
  expect_fit(
    plan,
    [("Merlot Sun 23:00", "Merlot Mon 02:00")],
    ["Moved line 6 (Merlot) from Sun 23:00 to Mon 02:00.", "Shortfalls left: 0."],
  )
}

test "fit comes back to a line that had no room at first" with scenarios {
  plan = three_blocks() + """
    timer Gate Mon 04:00 for 4h
    timer Riesling Mon 04:00 for 2h fixed
    timer Merlot Mon 03:30 for 3h
    timer Syrah Mon 03:00 for 2h
    season 4
    """
  expect_fit(
    plan,
    [("Mon 03:30", "Mon 01:00"), ("Mon 03:00", "Mon 06:00")],
    [
      "Moved line 10 (Merlot) from Mon 03:30 to Mon 01:00.",
      "Moved line 11 (Syrah) from Mon 03:00 to Mon 06:00.",
      "Block Syrah now draws for 2h00m a week, up from 1h00m.",
      "Shortfalls left: 0.",
    ],
  )
}

test "fit doesn't take just one of a line's times past midnight" with scenarios {
  plan = two_blocks() + """
    timer Merlot daily 00:30 for 1h
    timer Syrah daily 12:20,0:20 for 1h
    season 4
    """
  expect_fit(
    plan,
    [("12:20,0:20", "13:35,01:35")],
    ["Moved line 7 (Syrah) from daily 12:20,0:20 to daily 13:35,01:35.", "Shortfalls left: 0."],
  )
}

test "fit passes over a time when the reservoir would run dry" with scenarios {
  plan = two_blocks("capacity=4000") + """
    timer Merlot Wed 05:00 for 1h
    timer Syrah Wed 05:00 for 1h
    refill 12000 Wed 05:00 for 2h
    """
  expect_fit(
    plan,
    [("Syrah Wed 05:00", "Syrah Wed 06:00")],
    ["Moved line 7 (Syrah) from Wed 05:00 to Wed 06:00.", "Shortfalls left: 0."],
  )
}

// This is the limit that README.md gives. The pump lifts 20 m for both blocks, and 19 m for one.
test "behind a rising pump curve, fit may take a starved block's water, and only check says so"
    with scenarios {
  plan = """
    reservoir Dam elevation=100 capacity=100000
    curve c 0:18 2000:20 4000:15
    losses pvc 1000:0.01
    pump P from=Dam curve=c
    pipe Ridge from=P length=100 losses=pvc elevation=119.5
    block Merlot from=Ridge elevation=100 flow=1000 needs=21
    block Syrah from=P elevation=100 flow=1000 needs=15
    timer Merlot Mon 05:00 for 1h fixed
    timer Syrah Mon 05:00 for 1h
    season 4
    """
  comments = ["Moved line 9 (Syrah) from Mon 05:00 to Mon 04:00.", "Shortfalls left: 1."]
  expect_fit(plan, [("Syrah Mon 05:00", "Syrah Mon 04:00")], comments, exit_code: 1)

  fitted = plan.replace("Syrah Mon 05:00", "Syrah Mon 04:00")
  with_tool(() => {
    expect run_command("check -", input: plan).stdout
      .starts_with("Block Merlot is starved: it gets 19.99 m, and needs 21 m.")
    expect run_command("check -", input: fitted).stdout
      .starts_with("Block Merlot is starved: the pressure falls to -0.51 m in pipe Ridge.")
  })
}

// Lines that open a valve.

test "fit moves a valve's opening with its line, and keeps the words from for on" with scenarios {
  plan = hill_gate() + """
    timer Merlot Mon,Thu 05:00 for 3h fixed
    timer Syrah  Sun 22:00 for 8h  opens HillGate  # the top rows
    """
  expect_fit(
    plan,
    [("Sun 22:00", "Sun 21:00")],
    ["Moved line 10 (Syrah) from Sun 22:00 to Sun 21:00.", "Shortfalls left: 0."],
  )
}

test "fit moves a line around a fixed one that opens a valve" with scenarios {
  plan = hill_gate() + """
    timer Merlot Mon 05:00 for 3h
    timer Syrah Mon 07:00 for 2h opens HillGate fixed
    """
  expect_fit(
    plan,
    [("Mon 05:00", "Mon 04:00")],
    ["Moved line 9 (Merlot) from Mon 05:00 to Mon 04:00.", "Shortfalls left: 0."],
  )
}

// The first six rules would move Syrah to 04:00, and Malbec would then never draw.
test "fit doesn't take a valve's opening from a block that's already starved" with scenarios {
  plan = hill_gate().replace("flow=2000 needs=15", "flow=2000 needs=50") + """
    timer Malbec Mon 06:00 for 1h fixed
    timer Syrah Mon 05:00 for 2h opens HillGate
    """
  comments = ["No room for line 10 (Syrah).", "Shortfalls left: 1."]
  expect_fit(plan, [], comments, exit_code: 1)
}

// C gets 14 m from 05:00. If A's line took V's opening to 04:00, no water would reach C beside D.
test "fit doesn't swap a starved block's hour for one when no water reaches it" with scenarios {
  plan = """
    reservoir Dam elevation=100 capacity=100000
    losses t 1000:1 2000:30
    valve V from=Dam state=timed
    valve W from=V state=timed
    block A from=W elevation=80 flow=1000 needs=15
    pipe P from=V length=100 losses=t elevation=85
    block C from=P elevation=85 flow=1000 needs=15
    block D from=P elevation=85 flow=1000 needs=15
    timer W Mon 04:00 for 1h
    timer C Mon 04:00 for 2h
    timer D Mon 04:00 for 1h
    timer A Mon 05:00 for 1h opens V
    season 1
    """
  comments = [
    "No room for line 10 (C).",
    "No room for line 11 (D).",
    "No room for line 12 (A).",
    "Shortfalls left: 3.",
  ]
  expect_fit(plan, [], comments, exit_code: 1)
}

// The comments on blocks.

test "fit says so if it pulls a block's lines apart, and doubles its water" with scenarios {
  plan = two_blocks() + """
    timer Merlot Mon 05:00 for 2h fixed
    timer Syrah Mon 05:00 for 2h
    timer Syrah Mon 05:00 for 2h
    season 4
    """
  expect_fit(
    plan,
    [("05:00 for 2h\ntimer Syrah Mon 05:00", "07:00 for 2h\ntimer Syrah Mon 03:00")],
    [
      "Moved line 7 (Syrah) from Mon 05:00 to Mon 07:00.",
      "Moved line 8 (Syrah) from Mon 05:00 to Mon 03:00.",
      "Block Syrah now draws for 4h00m a week, up from 2h00m.",
      "Shortfalls left: 0.",
    ],
  )
}

test "fit says so if it gives one block's water to another" with scenarios {
  plan = two_blocks("capacity=16000") + """
    timer Merlot Mon 05:00 for 2h fixed
    timer Syrah Mon 05:00 for 2h
    refill 16000 Sun 12:00 for 1h
    """
  comments = [
    "Moved line 7 (Syrah) from Mon 05:00 to Mon 03:00.",
    "Block Merlot is now dry for 2h00m in week 1, up from 1h00m.",
    "Shortfalls left: 1.",
  ]
  expect_fit(plan, [("Syrah Mon 05:00", "Syrah Mon 03:00")], comments, exit_code: 1)
}

test "fit tells of drawing for longer, and then of the first week that's drier" with scenarios {
  layout = dam_and_pump("capacity=100000 start=32000") + gate
  plan = layout + big_block("Merlot") + big_block("Syrah") + """
    block Malbec from=P elevation=100 flow=1000 needs=15
    block Nursery from=Gate elevation=100 flow=100 needs=15
    timer Merlot Mon 05:00 for 2h fixed
    timer Syrah Mon 05:00 for 2h
    timer Malbec Tue 05:00 for 1h
    timer Gate Sun 14:00 for 1h
    timer Nursery Sun 15:00 for 1h
    refill 16000 Sun 12:00 for 1h
    season 4
    """
  expect_fit(
    plan,
    [("Syrah Mon 05:00", "Syrah Mon 03:00"), ("Sun 15:00", "Sun 14:00")],
    [
      "Moved line 10 (Syrah) from Mon 05:00 to Mon 03:00.",
      "Moved line 13 (Nursery) from Sun 15:00 to Sun 14:00.",
      "Block Nursery now draws for 1h00m a week, up from 0h00m.",
      "Block Merlot is now dry for 2h00m in week 2, up from 1h00m.",
      "Shortfalls left: 1.",
    ],
    exit_code: 1,
  )
}

test "fit tells of a drier week however far off it is, unless it's after the season"
    with scenarios {
  plan = two_blocks("capacity=32016000") + """
    timer Merlot Mon 05:00 for 2h fixed
    timer Syrah Mon 05:00 for 2h

    """
  drier =
    "# Block Merlot is now dry for 2h00m in week 1,001, up from 1h00m.\n# Shortfalls left: 1.\n"
  with_tool(() => {
    expect run_command("fit -", input: plan).stdout.ends_with("to Mon 03:00.\n{drier}")
    expect run_command("fit -", input: plan + "season 1001").stdout.ends_with(drier)
    expect run_command("fit -", input: plan + "season 1000").stdout
      .ends_with("to Mon 03:00.\n# Shortfalls left: 0.\n")
  })
}

// Against the slow model.

// It also tries the rules that must hold of `fit`, whatever moves it chooses.
fn expect_fit_as_model(estate: Estate) {
  fitted = estate.fitted()
  before = Model(estate.vineyard)
  after = Model(fitted.vineyard)
  count = after.complaints().size
  exit_code = if count == 0 { 0 } else { 1 }
  stdout = estate.printed(fitted)
  with_tool(() => {
    expect run_command("fit -", input: estate.plan_text()) == CommandResult { exit_code, stdout }

    checked = run_command("check -", input: stdout)
    expect checked.exit_code == exit_code
      and checked.stdout.ends_with(model_output.totals(after, count))

    unmoved = stdout.lines().filter(line => line.starts_with("# No") or line.starts_with("# Short"))
    expect run_command("fit -", input: stdout)
      == CommandResult { exit_code, stdout: "{stdout}{unmoved.join("\n")}\n" }
  })

  expect model_fit.is_no_worse(before, after)
  for timer, program in fitted.vineyard.programs {
    expect program == estate.vineyard.programs[timer] or not model_fit.clashes(after, timer)
  }
}

test "fit prints what the model does" (estate: Estate) with scenarios {
  set_time_limit(120s)
  expect_fit_as_model(estate)
}

test "fit prints what the model does in a crowded week" (estate: Estate) with scenarios {
  set_time_limit(120s)
  expect_fit_as_model(estate.crowded())
}

test "fit prints what the model does when blocks share a valve" (estate: Estate) with scenarios {
  set_time_limit(120s)
  expect_fit_as_model(estate.gated())
}
