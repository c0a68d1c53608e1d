// These tests run the real main on a simulated machine.
import server/scenarios { CommandResult, run_command }
import ./layouts { big_block, dam_and_pump, gate, hill_gate, three_blocks, two_blocks }
import ./model { Model }
import ./model_fit { Estate }
import ./model_output
import ./vineyards { Time, Vineyard }

const hillside: [u8] = embed "../examples/hillside.plan"
const hillside_report: Str = embed "../examples/hillside.report"

fn with_tool(scene: fn()) {
  scenarios.run(main, autostart: false, files: [("hillside.plan", hillside)], scene)
}

fn refused(message: Str) -> CommandResult {
  CommandResult { exit_code: 2, stderr: "irrigation: {message}\n" }
}

// By hand: the pump lifts 14,000 L/h by 39.75 m. Main climbs 6 m and loses 4 * 1.52 m, FlatLine
// falls 3 m and loses 1.5 * 0.56 m, and HillLine climbs 12 m and loses 2 * 2.2 m.
test "at shows each part's flow and pressure" with scenarios {
  expected = """
    Part      Kind           From            Flow  Pressure
    DamPump   pump           Dam       14,000 L/h   39.75 m
    Main      pipe           DamPump   14,000 L/h   27.67 m
    FlatLine  pipe           Main       8,000 L/h   29.83 m
    Merlot    block, open    FlatLine   8,000 L/h   29.83 m
    Riesling  block, closed  FlatLine       0 L/h  shut off
    HillGate  valve, open    Main       6,000 L/h   27.67 m
    HillLine  pipe           HillGate   6,000 L/h   11.27 m
    Syrah     block, open    HillLine   6,000 L/h    9.27 m

    3 timer lines are running.
      line 18: timer Merlot Mon,Thu 05:00 for 3h
      line 21: timer Syrah Sun 22:00 for 8h
      line 23: timer HillGate Sun 22:00 for 8h

    Block Syrah is starved: it gets 9.27 m, and needs 15 m.

    """
  with_tool(() => {
    expect run_command("at hillside.plan Mon 05:30") == CommandResult { stdout: expected }
  })
}

test "at warns of the dry weeks and the allowance in just the minutes that check lists"
    with scenarios {
  plan = """
    reservoir Dam elevation=130 capacity=5000 start=250
    block Merlot from=Dam elevation=100 flow=1000 needs=15
    timer Merlot Sun 22:00 for 4h
    allowance 400
    """
  state = """
    Part    Kind         From       Flow  Pressure
    Merlot  block, open  Dam   1,000 L/h   30.00 m

    1 timer line is running.
      line 3: timer Merlot Sun 22:00 for 4h

    """
  first = "Reservoir Dam is dry in week 1.\n"
  second = "Reservoir Dam is dry in week 2.\n"
  over = "The weekly allowance is overdrawn by 3,600 L.\n"
  endings: List<(Text, Text)> = [
    ("Mon 00:00", second),
    ("Mon 00:14", second),
    ("Mon 00:15", first + second),
    ("Mon 00:23", first + second),
    ("Mon 00:24", first + second + over),
    ("Mon 00:30", first + second + over),
    ("Sun 23:59", first + over),
  ]
  with_tool(() => {
    for (time, ending) in endings {
      expect run_command("at - {time}", input: plan)
        == CommandResult { stdout: "{state}\n{ending}" }
    }

    expect run_command("at - Mon 02:00", input: plan).stdout.ends_with("lines are running.\n")
  })
}

test "at begins its warnings with the overloads and starved blocks, in the plan's order"
    with scenarios {
  plan = dam_and_pump("capacity=16000") + gate + """
    block Malbec from=Gate elevation=100 flow=2000 needs=15
    block Merlot from=P elevation=100 flow=8000 needs=15
    block Syrah from=P elevation=125 flow=8000 needs=15
    timer Merlot Mon 05:00 for 2h
    timer Syrah Mon 05:00 for 2h
    timer Malbec Mon 06:00 for 1h
    """
  pump = "Pump P is overloaded: it carries 16,000 L/h, and its limit is 10,000 L/h.\n"
  malbec = "Block Malbec is starved: valve Gate is closed.\n"
  syrah = "Block Syrah is starved: it gets 13.00 m, and needs 15 m.\n"
  dry = "Reservoir Dam is dry in week 1.\n"
  endings: List<(Text, Text)> = [
    ("Mon 05:30", "Syrah Mon 05:00 for 2h\n\n{pump}{syrah}"),
    ("Mon 06:30", "Malbec Mon 06:00 for 1h\n\n{pump}{malbec}{syrah}{dry}"),
    ("Mon 07:00", "0 timer lines are running.\n"),
  ]
  with_tool(() => {
    for (time, ending) in endings {
      run = run_command("at - {time}", input: plan)
      expect run.exit_code == 0 and run.stdout.ends_with(ending)
    }
  })
}

test "at doesn't warn of a dry minute after the season" with scenarios {
  plan = """
    reservoir Dam elevation=130 capacity=5000
    block Merlot from=Dam elevation=100 flow=1000 needs=15
    timer Merlot Sun 22:00 for 4h
    season 1
    """
  with_tool(() => {
    expect run_command("at - Mon 01:00", input: plan).stdout.ends_with("dry in week 2.\n")
    expect run_command("at - Sun 22:00", input: plan).stdout.ends_with("Sun 22:00 for 4h\n")
  })
}

test "check reports each shortfall, and exits with 1" with scenarios {
  with_tool(() => {
    expect run_command("check hillside.plan")
      == CommandResult { exit_code: 1, stdout: hillside_report }
  })
}

test "check exits with 0 if nothing falls short" with scenarios {
  with_tool(() => {
    run = run_command("check -", input: "reservoir Dam elevation=0 capacity=0")
    expect run.exit_code == 0 and run.stdout.ends_with("0 shortfalls found.\n")
  })
}

test "a sound plan gets just the totals" with scenarios {
  plan = """
    reservoir Dam elevation=20 capacity=10000
    block Merlot from=Dam elevation=0 flow=1000 needs=15
    block Fallow from=Dam elevation=0 flow=1000 needs=15
    timer Merlot Mon 00:00 for 1h1m
    season 4
    """
  expected = """
    Block   Draws for  Weekly demand
    Merlot      1h01m        1,017 L
    Fallow      never            0 L

    The blocks ask for 1,017 L a week.
    Reservoir Dam goes from 10,000 L to 8,983 L in week 1.
    If the programs keep repeating, it first runs dry in week 10, which is 167 L short.
    Week 11 is 1,017 L short, and dry for 1h01m. No later week is worse.

    0 shortfalls found.

    """
  with_tool(() => {
    expect run_command("check -", input: plan) == CommandResult { stdout: expected }
  })
}

test "a lasting shortage shows in the week after the first dry one" with scenarios {
  plan = """
    reservoir Dam elevation=130 capacity=6999
    block Merlot from=Dam elevation=100 flow=1000 needs=15
    timer Merlot daily 05:00 for 1h
    season 20
    """
  expected = """
    Reservoir Dam is dry in week 1.
      when: Sun 05:59-06:00
      line 3: timer Merlot daily 05:00 for 1h

    Block   Draws for  Weekly demand
    Merlot      7h00m        7,000 L

    The blocks ask for 7,000 L a week.
    Reservoir Dam goes from 6,999 L to 0 L in week 1.
    If the programs keep repeating, it first runs dry in week 1, which is 1 L short.
    Week 2 is 7,000 L short, and dry for 7h00m. No later week is worse.

    1 shortfall found.

    """
  with_tool(() => {
    expect run_command("check -", input: plan) == CommandResult { exit_code: 1, stdout: expected }
  })
}

test "a shortage that passes is said to" with scenarios {
  plan = """
    reservoir Dam elevation=130 capacity=50000 start=500
    block Merlot from=Dam elevation=100 flow=1000 needs=15
    timer Merlot daily 05:00 for 1h
    refill 2000 daily 10:00 for 1h
    """
  expected = """
    Reservoir Dam is dry in week 1.
      when: Mon 05:30-06:00
      line 3: timer Merlot daily 05:00 for 1h

    Block   Draws for  Weekly demand
    Merlot      7h00m        7,000 L

    The blocks ask for 7,000 L a week.
    Reservoir Dam goes from 500 L to 8,000 L in week 1.
    If the programs keep repeating, it first runs dry in week 1, which is 500 L short.
    No later week is dry.

    1 shortfall found.

    """
  with_tool(() => {
    expect run_command("check -", input: plan) == CommandResult { exit_code: 1, stdout: expected }
  })
}

test "all of the next week is counted, even past the season's end" with scenarios {
  plan = """
    reservoir Dam elevation=130 capacity=5000
    block Merlot from=Dam elevation=100 flow=1000 needs=15
    timer Merlot Sun 22:00 for 4h
    season 1
    """
  expected = """
    Reservoir Dam is dry in week 2.
      when: Mon 01:00-02:00
      line 3: timer Merlot Sun 22:00 for 4h

    Block   Draws for  Weekly demand
    Merlot      4h00m        4,000 L

    The blocks ask for 4,000 L a week.
    Reservoir Dam goes from 5,000 L to 1,000 L in week 1.
    If the programs keep repeating, it first runs dry in week 2, which is 3,000 L short.
    Week 3 is 4,000 L short, and dry for 4h00m. No later week is worse.

    1 shortfall found.

    """
  with_tool(() => {
    expect run_command("check -", input: plan) == CommandResult { exit_code: 1, stdout: expected }
  })
}

// Syrah's last run of the season goes on into the hour when Merlot's next would be.
fn last_night(capacity: Int, syrah_flow: Int) -> Text {
  """
    reservoir Dam elevation=130 capacity={capacity}
    block Merlot from=Dam elevation=100 flow=8000 needs=15
    block Syrah from=Dam elevation=100 flow={syrah_flow} needs=15
    timer Merlot Mon 05:00 for 1h
    timer Syrah Sun 22:00 for 8h
    season 1
    """
}

test "a run that begins after the season doesn't fail a plan whose water lasts" with scenarios {
  plan = last_night(capacity: 8500, syrah_flow: 10)
  expected = """
    Block   Draws for  Weekly demand
    Merlot      1h00m        8,000 L
    Syrah       8h00m           80 L

    The blocks ask for 8,080 L a week.
    Reservoir Dam goes from 8,500 L to 420 L in week 1.
    If the programs keep repeating, it first runs dry in week 2, which is 7,660 L short.
    Week 3 is 8,080 L short, and dry for 8h00m. No later week is worse.

    0 shortfalls found.

    """
  with_tool(() => {
    expect run_command("check -", input: plan) == CommandResult { stdout: expected }
    expect run_command("at - Mon 05:30", input: plan).stdout.ends_with("Sun 22:00 for 8h\n")
  })
}

test "after the season, only its own runs draw and are named" with scenarios {
  expected = """
    Reservoir Dam is dry in week 2.
      when: Mon 05:30-06:00
      line 5: timer Syrah Sun 22:00 for 8h

    Block   Draws for  Weekly demand
    Merlot      1h00m        8,000 L
    Syrah       8h00m        8,000 L

    The blocks ask for 16,000 L a week.
    Reservoir Dam goes from 21,500 L to 5,500 L in week 1.
    If the programs keep repeating, it first runs dry in week 2, which is 10,500 L short.
    Week 3 is 16,000 L short, and dry for 8h00m. No later week is worse.

    1 shortfall found.

    """
  with_tool(() => {
    expect run_command("check -", input: last_night(capacity: 21500, syrah_flow: 1000))
      == CommandResult { exit_code: 1, stdout: expected }
  })
}

test "timeline has a row for each period" with scenarios {
  plan = """
    reservoir Dam elevation=20 capacity=3000
    block Merlot from=Dam elevation=0 flow=1000 needs=15
    block Syrah from=Dam elevation=10 flow=500 needs=15
    timer Merlot Sun 23:00 for 3h
    timer Syrah Mon 01:00 for 1h
    refill 100 Sun 22:00 for 2h
    """
  expected = """
    Period                    Draw   Refill  Left at end  Supply  Blocks
    Mon 00:00-01:00      1,000 L/h    0 L/h      2,000 L  ok      Merlot
    Mon 01:00-02:00      1,500 L/h    0 L/h        500 L  short   Merlot Syrah
    Mon 02:00-Sun 22:00      0 L/h    0 L/h        500 L  ok
    Sun 22:00-23:00          0 L/h  100 L/h        600 L  ok
    Sun 23:00-24:00      1,000 L/h  100 L/h          0 L  dry     Merlot

    """
  with_tool(() => {
    expect run_command("timeline -", input: plan) == CommandResult { stdout: expected }
  })
}

test "timeline shows dry, then short, then over, then ok" with scenarios {
  plan = """
    reservoir Dam elevation=130 capacity=4500
    block Merlot from=Dam elevation=100 flow=1000 needs=15
    block Syrah from=Dam elevation=120 flow=1000 needs=15
    timer Merlot Mon,Tue,Thu,Fri 05:00 for 1h
    timer Syrah Wed 05:00 for 1h
    allowance 1500
    """
  expected = """
    Period                    Draw  Refill  Left at end  Supply  Blocks
    Mon 00:00-05:00          0 L/h   0 L/h      4,500 L  ok
    Mon 05:00-06:00      1,000 L/h   0 L/h      3,500 L  ok      Merlot
    Mon 06:00-Tue 05:00      0 L/h   0 L/h      3,500 L  ok
    Tue 05:00-06:00      1,000 L/h   0 L/h      2,500 L  over    Merlot
    Tue 06:00-Wed 05:00      0 L/h   0 L/h      2,500 L  ok
    Wed 05:00-06:00      1,000 L/h   0 L/h      1,500 L  short   Syrah
    Wed 06:00-Thu 05:00      0 L/h   0 L/h      1,500 L  ok
    Thu 05:00-06:00      1,000 L/h   0 L/h        500 L  over    Merlot
    Thu 06:00-Fri 05:00      0 L/h   0 L/h        500 L  ok
    Fri 05:00-06:00      1,000 L/h   0 L/h          0 L  dry     Merlot
    Fri 06:00-Sun 24:00      0 L/h   0 L/h          0 L  ok

    """
  with_tool(() => {
    expect run_command("timeline -", input: plan) == CommandResult { stdout: expected }
  })
}

test "a period is over from a fraction of a liter, and not for using the allowance up"
    with scenarios {
  plan = """
    reservoir Dam elevation=20 capacity=3000
    block Merlot from=Dam elevation=0 flow=1 needs=15
    timer Merlot Mon 00:00 for 1h
    timer Merlot Sun 23:59 for 1m
    allowance 1
    """
  expected = """
    Period                Draw  Refill  Left at end  Supply  Blocks
    Mon 00:00-01:00      1 L/h   0 L/h      2,999 L  ok      Merlot
    Mon 01:00-Sun 23:59  0 L/h   0 L/h      2,999 L  ok
    Sun 23:59-24:00      1 L/h   0 L/h      2,998 L  over    Merlot

    """
  with_tool(() => {
    expect run_command("timeline -", input: plan) == CommandResult { stdout: expected }
  })
}

// The levels are 100 2/3 L, 101 5/6 L and 101 2/3 L.
test "timeline adds up the refill lines, and rounds what's left down" with scenarios {
  plan = """
    reservoir Dam elevation=20 capacity=3000 start=100
    block Merlot from=Dam elevation=0 flow=10 needs=15
    refill 40 Mon 00:00 for 2m
    refill 30 Mon 00:01,00:01 for 1m
    timer Merlot Mon 00:02 for 1m
    """
  expected = """
    Period                 Draw  Refill  Left at end  Supply  Blocks
    Mon 00:00-00:01       0 L/h  40 L/h        100 L  ok
    Mon 00:01-00:02       0 L/h  70 L/h        101 L  ok
    Mon 00:02-00:03      10 L/h   0 L/h        101 L  ok      Merlot
    Mon 00:03-Sun 24:00   0 L/h   0 L/h        101 L  ok

    """
  with_tool(() => {
    expect run_command("timeline -", input: plan) == CommandResult { stdout: expected }
  })
}

test "a pressure that isn't known, or that water doesn't reach, is said so" with scenarios {
  plan = """
    reservoir Dam elevation=20 capacity=3000
    losses pvc 1000:1
    pipe Thin from=Dam length=100 losses=pvc elevation=0
    pipe Ridge from=Dam length=100 losses=pvc elevation=21
    block Merlot from=Thin elevation=0 flow=1001 needs=0
    timer Merlot Mon 00:00 for 1h
    """
  state = """
    Part    Kind         From       Flow     Pressure
    Thin    pipe         Dam   1,001 L/h      unknown
    Ridge   pipe         Dam       0 L/h  not reached
    Merlot  block, open  Thin  1,001 L/h      unknown

    """
  finding = """
    Pipe Thin is overloaded: it carries 1,001 L/h, and its loss table ends at 1,000 L/h.
    Block Merlot is starved: its pressure is unknown while Thin is overloaded.
      when: Mon 00:00-01:00

    """
  with_tool(() => {
    expect run_command("at - Mon 00:00", input: plan).stdout.starts_with(state)
    expect run_command("check -", input: plan).stdout.starts_with(finding)
  })
}

fn ridge_plan(ridge: Str) -> Text {
  """
    reservoir Dam elevation=130 capacity=50000
    losses pvc 5000:0.2
    pipe Ridge from=Dam length=100 losses=pvc {ridge}
    block Merlot from=Ridge elevation=100 flow=1000 needs=15
    timer Merlot Wed 22:00 for 4h10m
    season 4
    """
}

test "a siphon passes, but one that air pressure couldn't lift is refused" with scenarios {
  expected = """
    Block   Draws for  Weekly demand
    Merlot      4h10m        4,167 L

    The blocks ask for 4,167 L a week.
    Reservoir Dam goes from 50,000 L to 45,833 L in week 1.
    If the programs keep repeating, it first runs dry in week 13, which is 4,167 L short.
    Week 14 is 4,167 L short, and dry for 4h10m. No later week is worse.

    0 shortfalls found.

    """
  with_tool(() => {
    expect run_command("check -", input: ridge_plan("elevation=139.9 suction=10"))
      == CommandResult { stdout: expected }
    expect run_command("check -", input: ridge_plan("elevation=160 suction=40")) == refused(
      `line 3: expected meters of suction from 0 to 10, with up to 3 decimals, but found "40"`
    )
  })
}

test "check quotes fixed with its line, and takes no notice of a window" with scenarios {
  plan = two_blocks() + """
    timer Merlot Mon 05:00 for 2h fixed
    timer Syrah Mon 06:00 for 2h
    window daily 22:00 for 4h
    refill 32000 Tue 00:00 for 1h
    """
  expected = """
    Pump P is overloaded: it carries 16,000 L/h, and its limit is 10,000 L/h.
      when: Mon 06:00-07:00
      line 6: timer Merlot Mon 05:00 for 2h fixed
      line 7: timer Syrah Mon 06:00 for 2h

    Block   Draws for  Weekly demand
    Merlot      2h00m       16,000 L
    Syrah       2h00m       16,000 L

    The blocks ask for 32,000 L a week.
    Reservoir Dam goes from 1,000,000 L to 1,000,000 L in week 1.
    If the programs keep repeating, it never runs dry.

    1 shortfall found.

    """
  plain = plan.replace(" fixed", "").replace("window", "# window")
  with_tool(() => {
    expect run_command("check -", input: plan) == CommandResult { exit_code: 1, stdout: expected }
    expect run_command("timeline -", input: plan) == run_command("timeline -", input: plain)
    expect run_command("at - Mon 06:30", input: plan).stdout
      == run_command("at - Mon 06:30", input: plain).stdout
        .replace("05:00 for 2h", "05:00 for 2h fixed")
  })
}

test "bad input is refused with exit code 2" with scenarios {
  with_tool(() => {
    expect run_command("at x Mon 05:30") == refused(`"x": no such file or folder`)
    expect run_command("timeline missing.plan") == refused(`"missing.plan": no such file or folder`)
    expect run_command("at hillside.plan Mon 25:00")
      == refused(`expected a time from 00:00 to 23:59, but found "25:00"`)
    expect run_command("at - Mon 05:30", input: "") == refused("there's no reservoir line")
    expect run_command("at - Mon 05:30", input: "\nreservoir Dam")
      == refused("line 2: elevation= is missing")
    expect run_command("").exit_code == 2
  })
}

test "the blocks and the refills may each add up to a trillion liters an hour" with scenarios {
  var plan = "reservoir Dam elevation=0 capacity=1000000000000\nallowance 0\n"
  for id in 0..1000 {
    plan += "block B{id} from=Dam elevation=0 flow=1000000000 needs=0\n"
    plan += "timer B{id} Mon 00:00 for 168h\nrefill 1000000000 Mon 00:00 for 1h\n"
  }

  with_tool(() => {
    printed = run_command("check -", input: plan).stdout
    expect printed.contains("overdrawn by 168,000,000,000,000 L.")
    expect printed.contains("dry in week 1, which is 166,000,000,000,000 L short.")
    expect printed.contains("Week 2 is 167,000,000,000,000 L short, and dry for 167h00m.")

    excess = "lines add up to more than 1000000000000 liters per hour"
    expect run_command("check -", input: plan + "block B from=Dam elevation=0 flow=1 needs=0")
      == refused("line 3003: the block {excess}")
    expect run_command("check -", input: plan + "refill 1 Tue 00:00 for 1m")
      == refused("line 3003: the refill {excess}")
  })
}

// Expects the plan back, with each of the `moves` as a change to its text, and then the comments.
fn expect_fit(plan: Str, moves: [(Str, Str)], comments: [Str], exit_code: Int = 0) {
  var stdout = "{plan}\n"
  for (from, to) in moves { stdout = stdout.replace(from, to) }
  for comment in comments { stdout += "# {comment}\n" }
  with_tool(() => {
    for input in ["{plan}", "{plan}\n"] {
      expect run_command("fit -", input) == CommandResult { exit_code, stdout }
    }
  })
}

test "fit changes just the days and times of a line that it moves" with scenarios {
  plan = two_blocks() + """

    timer Merlot Mon,Thu 01:00 for 2h
    timer Syrah  Mon,Thu  1:00 for 120m  # young vines
    season 4
    """
  expect_fit(
    plan,
    [("Syrah  Mon,Thu  1:00", "Syrah  Wed,Sun  23:00")],
    ["Moved line 8 (Syrah) from Mon,Thu 1:00 to Wed,Sun 23:00.", "Shortfalls left: 0."],
  )
}

test "fit moves a line around a fixed one, into windows that add up" with scenarios {
  plan = two_blocks() + """
    timer Merlot Sun 23:00 for 3h
    timer Syrah Mon 00:00 for 2h fixed
    window Sun 22:00 for 6h
    window Mon 04:00 for 1h
    season 4
    """
  expect_fit(
    plan,
    [("Merlot Sun 23:00", "Merlot Mon 02:00")],
    ["Moved line 6 (Merlot) from Sun 23:00 to Mon 02:00.", "Shortfalls left: 0."],
  )
}

test "fit comes back to a line that had no room at first" with scenarios {
  plan = three_blocks() + """
    timer Gate Mon 04:00 for 4h
    timer Riesling Mon 04:00 for 2h fixed
    timer Merlot Mon 03:30 for 3h
    timer Syrah Mon 03:00 for 2h
    season 4
    """
  expect_fit(
    plan,
    [("Mon 03:30", "Mon 01:00"), ("Mon 03:00", "Mon 06:00")],
    [
      "Moved line 10 (Merlot) from Mon 03:30 to Mon 01:00.",
      "Moved line 11 (Syrah) from Mon 03:00 to Mon 06:00.",
      "Block Syrah now draws for 2h00m a week, up from 1h00m.",
      "Shortfalls left: 0.",
    ],
  )
}

test "fit doesn't take just one of a line's times past midnight" with scenarios {
  plan = two_blocks() + """
    timer Merlot daily 00:30 for 1h
    timer Syrah daily 12:20,0:20 for 1h
    season 4
    """
  expect_fit(
    plan,
    [("12:20,0:20", "13:35,01:35")],
    ["Moved line 7 (Syrah) from daily 12:20,0:20 to daily 13:35,01:35.", "Shortfalls left: 0."],
  )
}

test "fit passes over a time when the reservoir would run dry" with scenarios {
  plan = two_blocks("capacity=4000") + """
    timer Merlot Wed 05:00 for 1h
    timer Syrah Wed 05:00 for 1h
    refill 12000 Wed 05:00 for 2h
    """
  expect_fit(
    plan,
    [("Syrah Wed 05:00", "Syrah Wed 06:00")],
    ["Moved line 7 (Syrah) from Wed 05:00 to Wed 06:00.", "Shortfalls left: 0."],
  )
}

test "fit says which lines have no room, and exits as check would" with scenarios {
  plan = """
    reservoir Dam elevation=130 capacity=1000000
    valve East from=Dam state=timed
    valve West from=Dam state=timed
    block Merlot from=East elevation=100 flow=8000 needs=15
    block Syrah from=West elevation=100 flow=1000 needs=15
    timer East Wed 04:00 for 2h
    timer Merlot Wed 03:00 for 2h
    timer West Mon 04:00 for 4h
    timer Syrah Mon 04:00 for 4h
    timer Syrah Tue 04:00 for 2h
    allowance 19999
    season 4
    """
  comments = ["No room for line 7 (Merlot).", "No room for line 10 (Syrah).", "Shortfalls left: 2."]
  expect_fit(plan, [], comments, exit_code: 1)
}

test "fit does to the example what README.md shows" with scenarios {
  moves: List<(Str, Str)> = [("Mon,Thu 05:00", "Mon,Thu 08:00"), ("Mon,Thu 07:00", "Mon,Thu 08:00")]
  comments = [
    "Moved line 18 (Merlot) from Mon,Thu 05:00 to Mon,Thu 08:00.",
    "Moved line 19 (Riesling) from Mon,Thu 07:00 to Mon,Thu 08:00.",
    "No room for line 20 (Syrah).",
    "Block Merlot is now dry for 0h44m in week 6, up from 0h00m.",
    "Shortfalls left: 3.",
  ]
  expect_fit(hillside.utf8_lossy().trim_end(), moves, comments, exit_code: 1)
}

test "fit refuses a mistake as check does" with scenarios {
  plan = two_blocks() + "timer Merlot Mon 05:00 for 2h\nwindow daily 22:00 for 8h fixed\n"
  with_tool(() => {
    run = run_command("fit -", input: plan)
    expect run.exit_code == 2 and run.stdout == "" and run.stderr.contains("line 7")
    expect run == run_command("check -", input: plan)
    expect run_command("fit missing.plan") == run_command("check missing.plan")
  })
}

test "a line opens its valve for every block beyond it, and isn't listed as the valve's"
    with scenarios {
  plan = hill_gate() + """
    timer Syrah Sun 22:00 for 8h opens HillGate
    timer Malbec Mon 05:00 for 2h
    timer HillGate Thu 06:00 for 1h
    """
  expected = """
    Block Malbec is starved: valve HillGate is closed.
      when: Mon 06:00-07:00
      line 10: timer Malbec Mon 05:00 for 2h
      line 11: timer HillGate Thu 06:00 for 1h

    Block   Draws for  Weekly demand
    Merlot      never            0 L
    Syrah       8h00m       48,000 L
    Malbec      1h00m        2,000 L

    The blocks ask for 50,000 L a week.
    Reservoir Dam goes from 1,000,000 L to 950,000 L in week 1.
    If the programs keep repeating, it first runs dry in week 21, which is 50,000 L short.
    Week 22 is 50,000 L short, and dry for 8h00m. No later week is worse.

    1 shortfall found.

    """
  with_tool(() => {
    expect run_command("check -", input: plan) == CommandResult { exit_code: 1, stdout: expected }
  })
}

test "a line that opens one valve leaves the others as they are" with scenarios {
  plan = """
    reservoir Dam elevation=130 capacity=1000000
    valve Master from=Dam state=timed
    valve HillGate from=Master state=timed
    block Syrah from=HillGate elevation=100 flow=1000 needs=15
    season 4
    timer Syrah Tue 05:00 for 2h opens HillGate
    timer Master Tue 05:30 for 3h
    """
  expected = """
    Block Syrah is starved: valve Master is closed.
      when: Tue 05:00-05:30
      line 6: timer Syrah Tue 05:00 for 2h opens HillGate
      line 7: timer Master Tue 05:30 for 3h

    Block  Draws for  Weekly demand
    Syrah      1h30m        1,500 L

    The blocks ask for 1,500 L a week.
    Reservoir Dam goes from 1,000,000 L to 998,500 L in week 1.
    If the programs keep repeating, it first runs dry in week 667, which is 500 L short.
    Week 668 is 1,500 L short, and dry for 1h30m. No later week is worse.

    1 shortfall found.

    """
  with_tool(() => {
    expect run_command("check -", input: plan) == CommandResult { exit_code: 1, stdout: expected }
  })
}

test "several lines may open one valve, beside its own" with scenarios {
  plan = hill_gate() + """
    timer Syrah Mon 05:00 for 2h opens HillGate
    timer Malbec Mon 06:00 for 2h opens HillGate
    timer Malbec Mon 09:00 for 1h
    timer HillGate Mon 09:00 for 1h
    """
  expected = """
    Period                    Draw  Refill  Left at end  Supply  Blocks
    Mon 00:00-05:00          0 L/h   0 L/h  1,000,000 L  ok
    Mon 05:00-06:00      6,000 L/h   0 L/h    994,000 L  ok      Syrah
    Mon 06:00-07:00      8,000 L/h   0 L/h    986,000 L  ok      Syrah Malbec
    Mon 07:00-08:00      2,000 L/h   0 L/h    984,000 L  ok      Malbec
    Mon 08:00-09:00          0 L/h   0 L/h    984,000 L  ok
    Mon 09:00-10:00      2,000 L/h   0 L/h    982,000 L  ok      Malbec
    Mon 10:00-Sun 24:00      0 L/h   0 L/h    982,000 L  ok

    """
  with_tool(() => {
    expect run_command("timeline -", input: plan) == CommandResult { stdout: expected }
  })
}

test "at shows the opened valve, and quotes the line whole" with scenarios {
  plan = hill_gate() + """
    timer Syrah Sun 22:00 for 8h opens HillGate fixed
    timer Malbec Mon 05:00 for 1h
    """
  expected = """
    Part      Kind           From           Flow  Pressure
    P         pump           Dam       8,000 L/h   43.00 m
    HillGate  valve, open    P         8,000 L/h   43.00 m
    Merlot    block, closed  P             0 L/h  shut off
    Syrah     block, open    HillGate  6,000 L/h   33.00 m
    Malbec    block, open    HillGate  2,000 L/h   38.00 m

    2 timer lines are running.
      line 9: timer Syrah Sun 22:00 for 8h opens HillGate fixed
      line 10: timer Malbec Mon 05:00 for 1h

    """
  with_tool(() => {
    expect run_command("at - Mon 05:30", input: plan) == CommandResult { stdout: expected }
  })
}

test "a line can't open a valve that's off its way, or set by hand" with scenarios {
  off_the_way = hill_gate() + "timer Merlot Mon 05:00 for 3h opens HillGate\n"
  by_hand = """
    reservoir Dam elevation=130 capacity=1000000
    valve Master from=Dam state=closed
    valve HillGate from=Master state=timed
    block Syrah from=HillGate elevation=100 flow=1000 needs=15
    season 4
    timer Syrah Tue 05:00 for 2h opens Master
    """
  wanted = "expected a timed valve between the reservoir and"
  with_tool(() => {
    expect run_command("check -", input: off_the_way)
      == refused("line 9: {wanted} Merlot, but found \"HillGate\"")
    expect run_command("check -", input: by_hand)
      == refused("line 6: {wanted} Syrah, but found \"Master\"")
  })
}

test "fit moves a valve's opening with its line, and keeps the words from for on" with scenarios {
  plan = hill_gate() + """
    timer Merlot Mon,Thu 05:00 for 3h fixed
    timer Syrah  Sun 22:00 for 8h  opens HillGate  # the top rows
    """
  expect_fit(
    plan,
    [("Sun 22:00", "Sun 21:00")],
    ["Moved line 10 (Syrah) from Sun 22:00 to Sun 21:00.", "Shortfalls left: 0."],
  )
}

test "fit moves a line around a fixed one that opens a valve" with scenarios {
  plan = hill_gate() + """
    timer Merlot Mon 05:00 for 3h
    timer Syrah Mon 07:00 for 2h opens HillGate fixed
    """
  expect_fit(
    plan,
    [("Mon 05:00", "Mon 04:00")],
    ["Moved line 9 (Merlot) from Mon 05:00 to Mon 04:00.", "Shortfalls left: 0."],
  )
}

// The first six rules would move Syrah to 04:00, and Malbec would then never draw.
test "fit doesn't take a valve's opening from a block that's already starved" with scenarios {
  plan = hill_gate().replace("flow=2000 needs=15", "flow=2000 needs=50") + """
    timer Malbec Mon 06:00 for 1h fixed
    timer Syrah Mon 05:00 for 2h opens HillGate
    """
  comments = ["No room for line 10 (Syrah).", "Shortfalls left: 1."]
  expect_fit(plan, [], comments, exit_code: 1)
}

// C gets 14 m from 05:00. If A's line took V's opening to 04:00, no water would reach C beside D.
test "fit doesn't swap a starved block's hour for one when no water reaches it" with scenarios {
  plan = """
    reservoir Dam elevation=100 capacity=100000
    losses t 1000:1 2000:30
    valve V from=Dam state=timed
    valve W from=V state=timed
    block A from=W elevation=80 flow=1000 needs=15
    pipe P from=V length=100 losses=t elevation=85
    block C from=P elevation=85 flow=1000 needs=15
    block D from=P elevation=85 flow=1000 needs=15
    timer W Mon 04:00 for 1h
    timer C Mon 04:00 for 2h
    timer D Mon 04:00 for 1h
    timer A Mon 05:00 for 1h opens V
    season 1
    """
  comments = [
    "No room for line 10 (C).",
    "No room for line 11 (D).",
    "No room for line 12 (A).",
    "Shortfalls left: 3.",
  ]
  expect_fit(plan, [], comments, exit_code: 1)
}

test "fit says so if it pulls a block's lines apart, and doubles its water" with scenarios {
  plan = two_blocks() + """
    timer Merlot Mon 05:00 for 2h fixed
    timer Syrah Mon 05:00 for 2h
    timer Syrah Mon 05:00 for 2h
    season 4
    """
  expect_fit(
    plan,
    [("05:00 for 2h\ntimer Syrah Mon 05:00", "07:00 for 2h\ntimer Syrah Mon 03:00")],
    [
      "Moved line 7 (Syrah) from Mon 05:00 to Mon 07:00.",
      "Moved line 8 (Syrah) from Mon 05:00 to Mon 03:00.",
      "Block Syrah now draws for 4h00m a week, up from 2h00m.",
      "Shortfalls left: 0.",
    ],
  )
}

test "fit says so if it gives one block's water to another" with scenarios {
  plan = two_blocks("capacity=16000") + """
    timer Merlot Mon 05:00 for 2h fixed
    timer Syrah Mon 05:00 for 2h
    refill 16000 Sun 12:00 for 1h
    """
  comments = [
    "Moved line 7 (Syrah) from Mon 05:00 to Mon 03:00.",
    "Block Merlot is now dry for 2h00m in week 1, up from 1h00m.",
    "Shortfalls left: 1.",
  ]
  expect_fit(plan, [("Syrah Mon 05:00", "Syrah Mon 03:00")], comments, exit_code: 1)
}

test "fit tells of drawing for longer, and then of the first week that's drier" with scenarios {
  layout = dam_and_pump("capacity=100000 start=32000") + gate
  plan = layout + big_block("Merlot") + big_block("Syrah") + """
    block Malbec from=P elevation=100 flow=1000 needs=15
    block Nursery from=Gate elevation=100 flow=100 needs=15
    timer Merlot Mon 05:00 for 2h fixed
    timer Syrah Mon 05:00 for 2h
    timer Malbec Tue 05:00 for 1h
    timer Gate Sun 14:00 for 1h
    timer Nursery Sun 15:00 for 1h
    refill 16000 Sun 12:00 for 1h
    season 4
    """
  expect_fit(
    plan,
    [("Syrah Mon 05:00", "Syrah Mon 03:00"), ("Sun 15:00", "Sun 14:00")],
    [
      "Moved line 10 (Syrah) from Mon 05:00 to Mon 03:00.",
      "Moved line 13 (Nursery) from Sun 15:00 to Sun 14:00.",
      "Block Nursery now draws for 1h00m a week, up from 0h00m.",
      "Block Merlot is now dry for 2h00m in week 2, up from 1h00m.",
      "Shortfalls left: 1.",
    ],
    exit_code: 1,
  )
}

test "fit tells of a drier week however far off it is, unless it's after the season"
    with scenarios {
  plan = two_blocks("capacity=32016000") + """
    timer Merlot Mon 05:00 for 2h fixed
    timer Syrah Mon 05:00 for 2h

    """
  drier =
    "# Block Merlot is now dry for 2h00m in week 1,001, up from 1h00m.\n# Shortfalls left: 1.\n"
  with_tool(() => {
    expect run_command("fit -", input: plan).stdout.ends_with("to Mon 03:00.\n{drier}")
    expect run_command("fit -", input: plan + "season 1001").stdout.ends_with(drier)
    expect run_command("fit -", input: plan + "season 1000").stdout
      .ends_with("to Mon 03:00.\n# Shortfalls left: 0.\n")
  })
}

test "check names an overloaded pipe with the blocks beyond it" with scenarios {
  plan = """
    reservoir Dam elevation=130 capacity=100000
    losses pvc 1000:1 2000:3
    pipe Thin from=Dam length=100 losses=pvc elevation=100
    block Merlot from=Thin elevation=100 flow=1200 needs=15
    block Syrah from=Thin elevation=100 flow=900 needs=15
    timer Merlot Mon 05:00 for 2h
    timer Syrah Mon 06:00 for 2h
    season 4
    """
  expected = """
    Pipe Thin is overloaded: it carries 2,100 L/h, and its loss table ends at 2,000 L/h.
    Block Merlot is starved: its pressure is unknown while Thin is overloaded.
    Block Syrah is starved: its pressure is unknown while Thin is overloaded.
      when: Mon 06:00-07:00
      line 6: timer Merlot Mon 05:00 for 2h
      line 7: timer Syrah Mon 06:00 for 2h

    Block   Draws for  Weekly demand
    Merlot      2h00m        2,400 L
    Syrah       2h00m        1,800 L

    The blocks ask for 4,200 L a week.
    Reservoir Dam goes from 100,000 L to 95,800 L in week 1.
    If the programs keep repeating, it first runs dry in week 24, which is 800 L short.
    Week 25 is 4,200 L short, and dry for 3h00m. No later week is worse.

    1 shortfall found.

    """
  with_tool(() => {
    scenarios.write_file("plans/thin.plan", plan)
    expect run_command("check plans/thin.plan") == CommandResult { exit_code: 1, stdout: expected }
  })
}

// No water gets to either block.
const ridge_and_tap = """
  reservoir Dam elevation=130 capacity=10000
  losses pvc 1000:1 2000:3
  pipe Ridge from=Dam length=150 losses=pvc elevation=131 suction=2
  block Merlot from=Ridge elevation=90 flow=1500 needs=15
  valve Tap from=Dam state=closed
  block Syrah from=Tap elevation=100 flow=900 needs=15
  timer Merlot Tue 05:00 for 1h
  timer Syrah Sun 23:00 for 2h
  refill 1500 Wed 00:00 for 1h
  """

test "a block draws beyond a ridge that's too high, but not behind a closed valve" with scenarios {
  expected = """
    Block Syrah is starved: valve Tap is closed.
      when: Sun 23:00-next Mon 01:00
      line 8: timer Syrah Sun 23:00 for 2h

    Block Merlot is starved: the pressure falls to -4.00 m in pipe Ridge.
      when: Tue 05:00-06:00
      line 7: timer Merlot Tue 05:00 for 1h

    Block   Draws for  Weekly demand
    Merlot      1h00m        1,500 L
    Syrah       never            0 L

    The blocks ask for 1,500 L a week.
    Reservoir Dam goes from 10,000 L to 10,000 L in week 1.
    If the programs keep repeating, it never runs dry.

    2 shortfalls found.

    """
  with_tool(() => {
    expect run_command("check -", input: ridge_and_tap)
      == CommandResult { exit_code: 1, stdout: expected }
  })
}

test "at shows the flow to a block that water doesn't reach, and takes a day in full"
    with scenarios {
  expected = """
    Part    Kind           From        Flow     Pressure
    Ridge   pipe           Dam    1,500 L/h  not reached
    Merlot  block, open    Ridge  1,500 L/h  not reached
    Tap     valve, closed  Dam        0 L/h     shut off
    Syrah   block, closed  Tap        0 L/h     shut off

    1 timer line is running.
      line 7: timer Merlot Tue 05:00 for 1h

    Block Merlot is starved: the pressure falls to -4.00 m in pipe Ridge.

    """
  with_tool(() => {
    expect run_command("at - tuesday 5:30", input: ridge_and_tap)
      == CommandResult { stdout: expected }
  })
}

test "meters may have a plus sign or an exponent" with scenarios {
  plan = """
    reservoir Dam elevation=1e2 capacity=10000
    block Merlot from=Dam elevation=+5 flow=1000 needs=15
    timer Merlot Mon 05:00 for 1h
    season 4
    """
  expected = """
    Part    Kind         From       Flow  Pressure
    Merlot  block, open  Dam   1,000 L/h   95.00 m

    1 timer line is running.
      line 3: timer Merlot Mon 05:00 for 1h

    """
  with_tool(() => {
    expect run_command("at - Mon 05:00", input: plan) == CommandResult { stdout: expected }
  })
}

test "a pump curve has to begin at flow 0" with scenarios {
  plan = "reservoir Dam elevation=100 capacity=10000\ncurve c 8000:45 16000:38\n"
  with_tool(() => {
    expect run_command("check -", input: plan)
      == refused("line 2: expected points whose flows rise from 0")
  })
}

test "fit keeps a byte-order mark and CR LF, and ends its own comments with LF" with scenarios {
  lines = two_blocks() + "timer Merlot Mon 05:00 for 2h\ntimer Syrah monday 6:00 for 2h\nseason 4\n"
  plan = "\u{feff}" + lines.replace("\n", "\r\n")
  stdout = plan.replace("monday 6:00", "monday 07:00")
    + "# Moved line 7 (Syrah) from monday 6:00 to monday 07:00.\n# Shortfalls left: 0.\n"
  with_tool(() => {
    expect run_command("fit -", input: plan) == CommandResult { stdout }
  })
}

// This is the limit that README.md gives. The pump lifts 20 m for both blocks, and 19 m for one.
test "behind a rising pump curve, fit may take a starved block's water, and only check says so"
    with scenarios {
  plan = """
    reservoir Dam elevation=100 capacity=100000
    curve c 0:18 2000:20 4000:15
    losses pvc 1000:0.01
    pump P from=Dam curve=c
    pipe Ridge from=P length=100 losses=pvc elevation=119.5
    block Merlot from=Ridge elevation=100 flow=1000 needs=21
    block Syrah from=P elevation=100 flow=1000 needs=15
    timer Merlot Mon 05:00 for 1h fixed
    timer Syrah Mon 05:00 for 1h
    season 4
    """
  comments = ["Moved line 9 (Syrah) from Mon 05:00 to Mon 04:00.", "Shortfalls left: 1."]
  expect_fit(plan, [("Syrah Mon 05:00", "Syrah Mon 04:00")], comments, exit_code: 1)

  fitted = plan.replace("Syrah Mon 05:00", "Syrah Mon 04:00")
  with_tool(() => {
    expect run_command("check -", input: plan).stdout
      .starts_with("Block Merlot is starved: it gets 19.99 m, and needs 21 m.")
    expect run_command("check -", input: fitted).stdout
      .starts_with("Block Merlot is starved: the pressure falls to -0.51 m in pipe Ridge.")
  })
}

test "check prints what the model does" (vineyard: Vineyard) with scenarios {
  model = Model(vineyard)
  expected = model_output.shortfalls(model)
  with_tool(() => {
    run = run_command("check -", input: vineyard.plan_text())
    expect run.exit_code == if expected.is_empty() { 0 } else { 1 }

    paragraphs = run.stdout.split_text("\n\n").list()
    expect paragraphs.first_items(expected.size).map(it => "{it}").sorted() == expected
    expect paragraphs[expected.size..].join("\n\n") == model_output.totals(model, expected.size)
  })
}

test "timeline prints what the model does" (vineyard: Vineyard) with scenarios {
  with_tool(() => {
    expect run_command("timeline -", input: vineyard.plan_text())
      == CommandResult { stdout: model_output.timeline(Model(vineyard)) }
  })
}

test "at prints what the model does" (vineyard: Vineyard, time: Time) with scenarios {
  model = Model(vineyard)
  with_tool(() => {
    for minute in [time.minute(), vineyard.programs[0].start.minute()] {
      expect run_command("at - {model_output.day_and_time(minute)}", input: vineyard.plan_text())
        == CommandResult { stdout: model_output.at(model, minute) }
    }
  })
}

test "at prints what the model does on both sides of a warning's ends" (vineyard: Vineyard)
    with scenarios {
  model = Model(vineyard)
  var minutes = Set<Int>()
  for complaint, stretches in model.complaints() {
    if complaint.matter is :faults(_) { continue }
    for edge in [stretches[0].start, stretches[stretches.size - 1].end] {
      minutes.extend([edge - 1, edge].map(minute => minute.floor_mod(vineyards.week_minutes)))
    }
  }

  with_tool(() => {
    for minute in minutes {
      expect run_command("at - {model_output.day_and_time(minute)}", input: vineyard.plan_text())
        == CommandResult { stdout: model_output.at(model, minute) }
    }
  })
}

// It also tries the rules that must hold of `fit`, whatever moves it chooses.
fn expect_fit_as_model(estate: Estate) {
  fitted = estate.fitted()
  before = Model(estate.vineyard)
  after = Model(fitted.vineyard)
  count = after.complaints().size
  exit_code = if count == 0 { 0 } else { 1 }
  stdout = estate.printed(fitted)
  with_tool(() => {
    expect run_command("fit -", input: estate.plan_text()) == CommandResult { exit_code, stdout }

    checked = run_command("check -", input: stdout)
    expect checked.exit_code == exit_code
      and checked.stdout.ends_with(model_output.totals(after, count))

    unmoved = stdout.lines().filter(line => line.starts_with("# No") or line.starts_with("# Short"))
    expect run_command("fit -", input: stdout)
      == CommandResult { exit_code, stdout: "{stdout}{unmoved.join("\n")}\n" }
  })

  expect model_fit.is_no_worse(before, after)
  for timer, program in fitted.vineyard.programs {
    expect program == estate.vineyard.programs[timer] or not model_fit.clashes(after, timer)
  }
}

test "fit prints what the model does" (estate: Estate) with scenarios {
  set_time_limit(120s)
  expect_fit_as_model(estate)
}

test "fit prints what the model does in a crowded week" (estate: Estate) with scenarios {
  set_time_limit(120s)
  expect_fit_as_model(estate.crowded())
}

test "fit prints what the model does when blocks share a valve" (estate: Estate) with scenarios {
  set_time_limit(120s)
  expect_fit_as_model(estate.gated())
}
