// Tests of `timeline`, through the real main.
import server/scenarios { CommandResult, run_command }
import ./layouts { hill_gate }
import ./main { with_tool }
import ./model { Model }
import ./model_output
import ./vineyards { Vineyard }

test "timeline has a row for each period" with scenarios {
  plan = """
    reservoir Dam elevation=20 capacity=3000
    block Merlot from=Dam elevation=0 flow=1000 needs=15
    block Syrah from=Dam elevation=10 flow=500 needs=15
    timer Merlot Sun 23:00 for 3h
    timer Syrah Mon 01:00 for 1h
    refill 100 Sun 22:00 for 2h
    """
  expected = """
    Period                    Draw   Refill  Left at end  Supply  Blocks
    Mon 00:00-01:00      1,000 L/h    0 L/h      2,000 L  ok      Merlot
    Mon 01:00-02:00      1,500 L/h    0 L/h        500 L  short   Merlot Syrah
    Mon 02:00-Sun 22:00      0 L/h    0 L/h        500 L  ok
    Sun 22:00-23:00          0 L/h  100 L/h        600 L  ok
    Sun 23:00-24:00      1,000 L/h  100 L/h          0 L  dry     Merlot

    """
  with_tool(() => {
    expect run_command("timeline -", input: plan) == CommandResult { stdout: expected }
  })
}

test "timeline shows dry, then short, then over, then ok" with scenarios {
  plan = """
    reservoir Dam elevation=130 capacity=4500
    block Merlot from=Dam elevation=100 flow=1000 needs=15
    block Syrah from=Dam elevation=120 flow=1000 needs=15
    timer Merlot Mon,Tue,Thu,Fri 05:00 for 1h
    timer Syrah Wed 05:00 for 1h
    allowance 1500
    """
  expected = """
    Period                    Draw  Refill  Left at end  Supply  Blocks
    Mon 00:00-05:00          0 L/h   0 L/h      4,500 L  ok
    Mon 05:00-06:00      1,000 L/h   0 L/h      3,500 L  ok      Merlot
    Mon 06:00-Tue 05:00      0 L/h   0 L/h      3,500 L  ok
    Tue 05:00-06:00      1,000 L/h   0 L/h      2,500 L  over    Merlot
    Tue 06:00-Wed 05:00      0 L/h   0 L/h      2,500 L  ok
    Wed 05:00-06:00      1,000 L/h   0 L/h      1,500 L  short   Syrah
    Wed 06:00-Thu 05:00      0 L/h   0 L/h      1,500 L  ok
    Thu 05:00-06:00      1,000 L/h   0 L/h        500 L  over    Merlot
    Thu 06:00-Fri 05:00      0 L/h   0 L/h        500 L  ok
    Fri 05:00-06:00      1,000 L/h   0 L/h          0 L  dry     Merlot
    Fri 06:00-Sun 24:00      0 L/h   0 L/h          0 L  ok

    """
  with_tool(() => {
    expect run_command("timeline -", input: plan) == CommandResult { stdout: expected }
  })
}

test "a period is over from a fraction of a liter, and not for using the allowance up"
    with scenarios {
  plan = """
    reservoir Dam elevation=20 capacity=3000
    block Merlot from=Dam elevation=0 flow=1 needs=15
    timer Merlot Mon 00:00 for 1h
    timer Merlot Sun 23:59 for 1m
    allowance 1
    """
  expected = """
    Period                Draw  Refill  Left at end  Supply  Blocks
    Mon 00:00-01:00      1 L/h   0 L/h      2,999 L  ok      Merlot
    Mon 01:00-Sun 23:59  0 L/h   0 L/h      2,999 L  ok
    Sun 23:59-24:00      1 L/h   0 L/h      2,998 L  over    Merlot

    """
  with_tool(() => {
    expect run_command("timeline -", input: plan) == CommandResult { stdout: expected }
  })
}

// The levels are 100 2/3 L, 101 5/6 L and 101 2/3 L.
test "timeline adds up the refill lines, and rounds what's left down" with scenarios {
  plan = """
    reservoir Dam elevation=20 capacity=3000 start=100
    block Merlot from=Dam elevation=0 flow=10 needs=15
    refill 40 Mon 00:00 for 2m
    refill 30 Mon 00:01,00:01 for 1m
    timer Merlot Mon 00:02 for 1m
    """
  expected = """
    Period                 Draw  Refill  Left at end  Supply  Blocks
    Mon 00:00-00:01       0 L/h  40 L/h        100 L  ok
    Mon 00:01-00:02       0 L/h  70 L/h        101 L  ok
    Mon 00:02-00:03      10 L/h   0 L/h        101 L  ok      Merlot
    Mon 00:03-Sun 24:00   0 L/h   0 L/h        101 L  ok

    """
  with_tool(() => {
    expect run_command("timeline -", input: plan) == CommandResult { stdout: expected }
  })
}

test "several lines may open one valve, beside its own" with scenarios {
  plan = hill_gate() + """
    timer Syrah Mon 05:00 for 2h opens HillGate
    timer Malbec Mon 06:00 for 2h opens HillGate
    timer Malbec Mon 09:00 for 1h
    timer HillGate Mon 09:00 for 1h
    """
  expected = """
    Period                    Draw  Refill  Left at end  Supply  Blocks
    Mon 00:00-05:00          0 L/h   0 L/h  1,000,000 L  ok
    Mon 05:00-06:00      6,000 L/h   0 L/h    994,000 L  ok      Syrah
    Mon 06:00-07:00      8,000 L/h   0 L/h    986,000 L  ok      Syrah Malbec
    Mon 07:00-08:00      2,000 L/h   0 L/h    984,000 L  ok      Malbec
    Mon 08:00-09:00          0 L/h   0 L/h    984,000 L  ok
    Mon 09:00-10:00      2,000 L/h   0 L/h    982,000 L  ok      Malbec
    Mon 10:00-Sun 24:00      0 L/h   0 L/h    982,000 L  ok

    """
  with_tool(() => {
    expect run_command("timeline -", input: plan) == CommandResult { stdout: expected }
  })
}

test "timeline prints what the model does" (vineyard: Vineyard) with scenarios {
  with_tool(() => {
    expect run_command("timeline -", input: vineyard.plan_text())
      == CommandResult { stdout: model_output.timeline(Model(vineyard)) }
  })
}
