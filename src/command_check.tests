// Tests of `check`, through the real main.
import server/scenarios { CommandResult, run_command }
import ./layouts { hill_gate, ridge_and_tap, two_blocks }
import ./main { refused, with_tool }
import ./model { Model }
import ./model_output
import ./vineyards { Vineyard }

const hillside_report: Str = embed "../examples/hillside.report"

// The whole report.

test "check reports each shortfall, and exits with 1" with scenarios {
  with_tool(() => {
    expect run_command("check hillside.plan")
      == CommandResult { exit_code: 1, stdout: hillside_report }
  })
}

const readme: Str = embed "../README.md"
const first_plan: Str = embed "../examples/two-blocks.plan"

fn is_in_readme(text: Str) -> Bool { readme.replace("\n    ", "\n").contains("\n\n{text}\n") }

test "README.md's first check runs as shown" with scenarios {
  expect is_in_readme(first_plan)
  with_tool(() => {
    run = run_command("check -", input: first_plan)
    expect run.exit_code == 1 and is_in_readme(run.stdout)
  })
}

test "check exits with 0 if nothing falls short" with scenarios {
  with_tool(() => {
    run = run_command("check -", input: "reservoir Dam elevation=0 capacity=0")
    expect run.exit_code == 0 and run.stdout.ends_with("0 shortfalls found.\n")
  })
}

test "a sound plan gets just the totals" with scenarios {
  plan = """
    reservoir Dam elevation=20 capacity=10000
    block Merlot from=Dam elevation=0 flow=1000 needs=15
    block Fallow from=Dam elevation=0 flow=1000 needs=15
    timer Merlot Mon 00:00 for 1h1m
    season 4
    """
  expected = """
    Block   Draws for  Weekly demand
    Merlot      1h01m        1,017 L
    Fallow      never            0 L

    The blocks ask for 1,017 L a week.
    Reservoir Dam goes from 10,000 L to 8,983 L in week 1.
    If the programs keep repeating, it first runs dry in week 10, which is 167 L short.
    Week 11 is 1,017 L short, and dry for 1h01m. No later week is worse.

    0 shortfalls found.

    """
  with_tool(() => {
    expect run_command("check -", input: plan) == CommandResult { stdout: expected }
  })
}

test "check quotes fixed with its line, and takes no notice of a window" with scenarios {
  plan = two_blocks() + """
    timer Merlot Mon 05:00 for 2h fixed
    timer Syrah Mon 06:00 for 2h
    window daily 22:00 for 4h
    refill 32000 Tue 00:00 for 1h
    """
  expected = """
    Pump P is overloaded: it carries 16,000 L/h, and its limit is 10,000 L/h.
      when: Mon 06:00-07:00
      line 6: timer Merlot Mon 05:00 for 2h fixed
      line 7: timer Syrah Mon 06:00 for 2h

    Block   Draws for  Weekly demand
    Merlot      2h00m       16,000 L
    Syrah       2h00m       16,000 L

    The blocks ask for 32,000 L a week.
    Reservoir Dam goes from 1,000,000 L to 1,000,000 L in week 1.
    If the programs keep repeating, it never runs dry.

    1 shortfall found.

    """
  plain = plan.replace(" fixed", "").replace("window", "# window")
  with_tool(() => {
    expect run_command("check -", input: plan) == CommandResult { exit_code: 1, stdout: expected }
    expect run_command("timeline -", input: plan) == run_command("timeline -", input: plain)
    expect run_command("at - Mon 06:30", input: plan).stdout
      == run_command("at - Mon 06:30", input: plain).stdout
        .replace("05:00 for 2h", "05:00 for 2h fixed")
  })
}

// The pipes and valves.

test "check names an overloaded pipe with the blocks beyond it" with scenarios {
  plan = """
    reservoir Dam elevation=130 capacity=100000
    losses pvc 1000:1 2000:3
    pipe Thin from=Dam length=100 losses=pvc elevation=100
    block Merlot from=Thin elevation=100 flow=1200 needs=15
    block Syrah from=Thin elevation=100 flow=900 needs=15
    timer Merlot Mon 05:00 for 2h
    timer Syrah Mon 06:00 for 2h
    season 4
    """
  expected = """
    Pipe Thin is overloaded: it carries 2,100 L/h, and its loss table ends at 2,000 L/h.
    Block Merlot is starved: its pressure is unknown while Thin is overloaded.
    Block Syrah is starved: its pressure is unknown while Thin is overloaded.
      when: Mon 06:00-07:00
      line 6: timer Merlot Mon 05:00 for 2h
      line 7: timer Syrah Mon 06:00 for 2h

    Block   Draws for  Weekly demand
    Merlot      2h00m        2,400 L
    Syrah       2h00m        1,800 L

    The blocks ask for 4,200 L a week.
    Reservoir Dam goes from 100,000 L to 95,800 L in week 1.
    If the programs keep repeating, it first runs dry in week 24, which is 800 L short.
    Week 25 is 4,200 L short, and dry for 3h00m. No later week is worse.

    1 shortfall found.

    """
  with_tool(() => {
    scenarios.write_file("plans/thin.plan", plan)
    expect run_command("check plans/thin.plan") == CommandResult { exit_code: 1, stdout: expected }
  })
}

test "a pressure that isn't known, or that water doesn't reach, is said so" with scenarios {
  plan = """
    reservoir Dam elevation=20 capacity=3000
    losses pvc 1000:1
    pipe Thin from=Dam length=100 losses=pvc elevation=0
    pipe Ridge from=Dam length=100 losses=pvc elevation=21
    block Merlot from=Thin elevation=0 flow=1001 needs=0
    timer Merlot Mon 00:00 for 1h
    """
  state = """
    Part    Kind         From       Flow     Pressure
    Thin    pipe         Dam   1,001 L/h      unknown
    Ridge   pipe         Dam       0 L/h  not reached
    Merlot  block, open  Thin  1,001 L/h      unknown

    """
  finding = """
    Pipe Thin is overloaded: it carries 1,001 L/h, and its loss table ends at 1,000 L/h.
    Block Merlot is starved: its pressure is unknown while Thin is overloaded.
      when: Mon 00:00-01:00

    """
  with_tool(() => {
    expect run_command("at - Mon 00:00", input: plan).stdout.starts_with(state)
    expect run_command("check -", input: plan).stdout.starts_with(finding)
  })
}

test "a block draws beyond a ridge that's too high, but not behind a closed valve" with scenarios {
  expected = """
    Block Syrah is starved: valve Tap is closed.
      when: Sun 23:00-next Mon 01:00
      line 8: timer Syrah Sun 23:00 for 2h

    Block Merlot is starved: the pressure falls to -4.00 m in pipe Ridge.
      when: Tue 05:00-06:00
      line 7: timer Merlot Tue 05:00 for 1h

    Block   Draws for  Weekly demand
    Merlot      1h00m        1,500 L
    Syrah       never            0 L

    The blocks ask for 1,500 L a week.
    Reservoir Dam goes from 10,000 L to 10,000 L in week 1.
    If the programs keep repeating, it never runs dry.

    2 shortfalls found.

    """
  with_tool(() => {
    expect run_command("check -", input: ridge_and_tap)
      == CommandResult { exit_code: 1, stdout: expected }
  })
}

fn ridge_plan(ridge: Str) -> Text {
  """
    reservoir Dam elevation=130 capacity=50000
    losses pvc 5000:0.2
    pipe Ridge from=Dam length=100 losses=pvc {ridge}
    block Merlot from=Ridge elevation=100 flow=1000 needs=15
    timer Merlot Wed 22:00 for 4h10m
    season 4
    """
}

test "a siphon passes, but one that air pressure couldn't lift is refused" with scenarios {
  expected = """
    Block   Draws for  Weekly demand
    Merlot      4h10m        4,167 L

    The blocks ask for 4,167 L a week.
    Reservoir Dam goes from 50,000 L to 45,833 L in week 1.
    If the programs keep repeating, it first runs dry in week 13, which is 4,167 L short.
    Week 14 is 4,167 L short, and dry for 4h10m. No later week is worse.

    0 shortfalls found.

    """
  with_tool(() => {
    expect run_command("check -", input: ridge_plan("elevation=139.9 suction=10"))
      == CommandResult { stdout: expected }
    expect run_command("check -", input: ridge_plan("elevation=160 suction=40")) == refused(
      `line 3: expected meters of suction from 0 to 10, with up to 3 decimals, but found "40"`
    )
  })
}

test "a line opens its valve for every block beyond it, and isn't listed as the valve's"
    with scenarios {
  plan = hill_gate() + """
    timer Syrah Sun 22:00 for 8h opens HillGate
    timer Malbec Mon 05:00 for 2h
    timer HillGate Thu 06:00 for 1h
    """
  expected = """
    Block Malbec is starved: valve HillGate is closed.
      when: Mon 06:00-07:00
      line 10: timer Malbec Mon 05:00 for 2h
      line 11: timer HillGate Thu 06:00 for 1h

    Block   Draws for  Weekly demand
    Merlot      never            0 L
    Syrah       8h00m       48,000 L
    Malbec      1h00m        2,000 L

    The blocks ask for 50,000 L a week.
    Reservoir Dam goes from 1,000,000 L to 950,000 L in week 1.
    If the programs keep repeating, it first runs dry in week 21, which is 50,000 L short.
    Week 22 is 50,000 L short, and dry for 8h00m. No later week is worse.

    1 shortfall found.

    """
  with_tool(() => {
    expect run_command("check -", input: plan) == CommandResult { exit_code: 1, stdout: expected }
  })
}

test "a line that opens one valve leaves the others as they are" with scenarios {
  plan = """
    reservoir Dam elevation=130 capacity=1000000
    valve Master from=Dam state=timed
    valve HillGate from=Master state=timed
    block Syrah from=HillGate elevation=100 flow=1000 needs=15
    season 4
    timer Syrah Tue 05:00 for 2h opens HillGate
    timer Master Tue 05:30 for 3h
    """
  expected = """
    Block Syrah is starved: valve Master is closed.
      when: Tue 05:00-05:30
      line 6: timer Syrah Tue 05:00 for 2h opens HillGate
      line 7: timer Master Tue 05:30 for 3h

    Block  Draws for  Weekly demand
    Syrah      1h30m        1,500 L

    The blocks ask for 1,500 L a week.
    Reservoir Dam goes from 1,000,000 L to 998,500 L in week 1.
    If the programs keep repeating, it first runs dry in week 667, which is 500 L short.
    Week 668 is 1,500 L short, and dry for 1h30m. No later week is worse.

    1 shortfall found.

    """
  with_tool(() => {
    expect run_command("check -", input: plan) == CommandResult { exit_code: 1, stdout: expected }
  })
}

// The reservoir and the season.

test "a lasting shortage shows in the week after the first dry one" with scenarios {
  plan = """
    reservoir Dam elevation=130 capacity=6999
    block Merlot from=Dam elevation=100 flow=1000 needs=15
    timer Merlot daily 05:00 for 1h
    season 20
    """
  expected = """
    Reservoir Dam is dry in week 1.
      when: Sun 05:59-06:00
      line 3: timer Merlot daily 05:00 for 1h

    Block   Draws for  Weekly demand
    Merlot      7h00m        7,000 L

    The blocks ask for 7,000 L a week.
    Reservoir Dam goes from 6,999 L to 0 L in week 1.
    If the programs keep repeating, it first runs dry in week 1, which is 1 L short.
    Week 2 is 7,000 L short, and dry for 7h00m. No later week is worse.

    1 shortfall found.

    """
  with_tool(() => {
    expect run_command("check -", input: plan) == CommandResult { exit_code: 1, stdout: expected }
  })
}

test "a shortage that passes is said to" with scenarios {
  plan = """
    reservoir Dam elevation=130 capacity=50000 start=500
    block Merlot from=Dam elevation=100 flow=1000 needs=15
    timer Merlot daily 05:00 for 1h
    refill 2000 daily 10:00 for 1h
    """
  expected = """
    Reservoir Dam is dry in week 1.
      when: Mon 05:30-06:00
      line 3: timer Merlot daily 05:00 for 1h

    Block   Draws for  Weekly demand
    Merlot      7h00m        7,000 L

    The blocks ask for 7,000 L a week.
    Reservoir Dam goes from 500 L to 8,000 L in week 1.
    If the programs keep repeating, it first runs dry in week 1, which is 500 L short.
    No later week is dry.

    1 shortfall found.

    """
  with_tool(() => {
    expect run_command("check -", input: plan) == CommandResult { exit_code: 1, stdout: expected }
  })
}

test "all of the next week is counted, even past the season's end" with scenarios {
  plan = """
    reservoir Dam elevation=130 capacity=5000
    block Merlot from=Dam elevation=100 flow=1000 needs=15
    timer Merlot Sun 22:00 for 4h
    season 1
    """
  expected = """
    Reservoir Dam is dry in week 2.
      when: Mon 01:00-02:00
      line 3: timer Merlot Sun 22:00 for 4h

    Block   Draws for  Weekly demand
    Merlot      4h00m        4,000 L

    The blocks ask for 4,000 L a week.
    Reservoir Dam goes from 5,000 L to 1,000 L in week 1.
    If the programs keep repeating, it first runs dry in week 2, which is 3,000 L short.
    Week 3 is 4,000 L short, and dry for 4h00m. No later week is worse.

    1 shortfall found.

    """
  with_tool(() => {
    expect run_command("check -", input: plan) == CommandResult { exit_code: 1, stdout: expected }
  })
}

// Syrah's last run of the season goes on into the hour when Merlot's next would be.
fn last_night(capacity: Int, syrah_flow: Int) -> Text {
  """
    reservoir Dam elevation=130 capacity={capacity}
    block Merlot from=Dam elevation=100 flow=8000 needs=15
    block Syrah from=Dam elevation=100 flow={syrah_flow} needs=15
    timer Merlot Mon 05:00 for 1h
    timer Syrah Sun 22:00 for 8h
    season 1
    """
}

test "a run that begins after the season doesn't fail a plan whose water lasts" with scenarios {
  plan = last_night(capacity: 8500, syrah_flow: 10)
  expected = """
    Block   Draws for  Weekly demand
    Merlot      1h00m        8,000 L
    Syrah       8h00m           80 L

    The blocks ask for 8,080 L a week.
    Reservoir Dam goes from 8,500 L to 420 L in week 1.
    If the programs keep repeating, it first runs dry in week 2, which is 7,660 L short.
    Week 3 is 8,080 L short, and dry for 8h00m. No later week is worse.

    0 shortfalls found.

    """
  with_tool(() => {
    expect run_command("check -", input: plan) == CommandResult { stdout: expected }
    expect run_command("at - Mon 05:30", input: plan).stdout.ends_with("Sun 22:00 for 8h\n")
  })
}

test "after the season, only its own runs draw and are named" with scenarios {
  expected = """
    Reservoir Dam is dry in week 2.
      when: Mon 05:30-06:00
      line 5: timer Syrah Sun 22:00 for 8h

    Block   Draws for  Weekly demand
    Merlot      1h00m        8,000 L
    Syrah       8h00m        8,000 L

    The blocks ask for 16,000 L a week.
    Reservoir Dam goes from 21,500 L to 5,500 L in week 1.
    If the programs keep repeating, it first runs dry in week 2, which is 10,500 L short.
    Week 3 is 16,000 L short, and dry for 8h00m. No later week is worse.

    1 shortfall found.

    """
  with_tool(() => {
    expect run_command("check -", input: last_night(capacity: 21500, syrah_flow: 1000))
      == CommandResult { exit_code: 1, stdout: expected }
  })
}

// Against the slow model.

test "check prints what the model does" (vineyard: Vineyard) with scenarios {
  model = Model(vineyard)
  expected = model_output.shortfalls(model)
  with_tool(() => {
    run = run_command("check -", input: vineyard.plan_text())
    expect run.exit_code == if expected.is_empty() { 0 } else { 1 }

    paragraphs = run.stdout.split_text("\n\n").list()
    expect paragraphs.first_items(expected.size).map(it => "{it}").sorted() == expected
    expect paragraphs[expected.size..].join("\n\n") == model_output.totals(model, expected.size)
  })
}
