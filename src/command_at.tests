// Tests of `at`, through the real main.
import server/scenarios { CommandResult, run_command }
import ./layouts { dam_and_pump, gate, hill_gate, ridge_and_tap }
import ./main { with_tool }
import ./model { Model }
import ./model_output
import ./vineyards { Time, Vineyard }

// The table.

// By hand: the pump lifts 14,000 L/h by 39.75 m. Main climbs 6 m and loses 4 * 1.52 m, FlatLine
// falls 3 m and loses 1.5 * 0.56 m, and HillLine climbs 12 m and loses 2 * 2.2 m.
test "at shows each part's flow and pressure" with scenarios {
  expected = """
    Part      Kind           From            Flow  Pressure
    DamPump   pump           Dam       14,000 L/h   39.75 m
    Main      pipe           DamPump   14,000 L/h   27.67 m
    FlatLine  pipe           Main       8,000 L/h   29.83 m
    Merlot    block, open    FlatLine   8,000 L/h   29.83 m
    Riesling  block, closed  FlatLine       0 L/h  shut off
    HillGate  valve, open    Main       6,000 L/h   27.67 m
    HillLine  pipe           HillGate   6,000 L/h   11.27 m
    Syrah     block, open    HillLine   6,000 L/h    9.27 m

    3 timer lines are running.
      line 18: timer Merlot Mon,Thu 05:00 for 3h
      line 21: timer Syrah Sun 22:00 for 8h
      line 23: timer HillGate Sun 22:00 for 8h

    Block Syrah is starved: it gets 9.27 m, and needs 15 m.

    """
  with_tool(() => {
    expect run_command("at hillside.plan Mon 05:30") == CommandResult { stdout: expected }
  })
}

test "at shows the opened valve, and quotes the line whole" with scenarios {
  plan = hill_gate() + """
    timer Syrah Sun 22:00 for 8h opens HillGate fixed
    timer Malbec Mon 05:00 for 1h
    """
  expected = """
    Part      Kind           From           Flow  Pressure
    P         pump           Dam       8,000 L/h   43.00 m
    HillGate  valve, open    P         8,000 L/h   43.00 m
    Merlot    block, closed  P             0 L/h  shut off
    Syrah     block, open    HillGate  6,000 L/h   33.00 m
    Malbec    block, open    HillGate  2,000 L/h   38.00 m

    2 timer lines are running.
      line 9: timer Syrah Sun 22:00 for 8h opens HillGate fixed
      line 10: timer Malbec Mon 05:00 for 1h

    """
  with_tool(() => {
    expect run_command("at - Mon 05:30", input: plan) == CommandResult { stdout: expected }
  })
}

test "at shows the flow to a block that water doesn't reach, and takes a day in full"
    with scenarios {
  expected = """
    Part    Kind           From        Flow     Pressure
    Ridge   pipe           Dam    1,500 L/h  not reached
    Merlot  block, open    Ridge  1,500 L/h  not reached
    Tap     valve, closed  Dam        0 L/h     shut off
    Syrah   block, closed  Tap        0 L/h     shut off

    1 timer line is running.
      line 7: timer Merlot Tue 05:00 for 1h

    Block Merlot is starved: the pressure falls to -4.00 m in pipe Ridge.

    """
  with_tool(() => {
    expect run_command("at - tuesday 5:30", input: ridge_and_tap)
      == CommandResult { stdout: expected }
  })
}

// The warnings.

test "at warns of the dry weeks and the allowance in just the minutes that check lists"
    with scenarios {
  plan = """
    reservoir Dam elevation=130 capacity=5000 start=250
    block Merlot from=Dam elevation=100 flow=1000 needs=15
    timer Merlot Sun 22:00 for 4h
    allowance 400
    """
  state = """
    Part    Kind         From       Flow  Pressure
    Merlot  block, open  Dam   1,000 L/h   30.00 m

    1 timer line is running.
      line 3: timer Merlot Sun 22:00 for 4h

    """
  first = "Reservoir Dam is dry in week 1.\n"
  second = "Reservoir Dam is dry in week 2.\n"
  over = "The weekly allowance is overdrawn by 3,600 L.\n"
  endings: List<(Text, Text)> = [
    ("Mon 00:00", second),
    ("Mon 00:14", second),
    ("Mon 00:15", first + second),
    ("Mon 00:23", first + second),
    ("Mon 00:24", first + second + over),
    ("Mon 00:30", first + second + over),
    ("Sun 23:59", first + over),
  ]
  with_tool(() => {
    for (time, ending) in endings {
      expect run_command("at - {time}", input: plan)
        == CommandResult { stdout: "{state}\n{ending}" }
    }

    expect run_command("at - Mon 02:00", input: plan).stdout.ends_with("lines are running.\n")
  })
}

test "at begins its warnings with the overloads and starved blocks, in the plan's order"
    with scenarios {
  plan = dam_and_pump("capacity=16000") + gate + """
    block Malbec from=Gate elevation=100 flow=2000 needs=15
    block Merlot from=P elevation=100 flow=8000 needs=15
    block Syrah from=P elevation=125 flow=8000 needs=15
    timer Merlot Mon 05:00 for 2h
    timer Syrah Mon 05:00 for 2h
    timer Malbec Mon 06:00 for 1h
    """
  pump = "Pump P is overloaded: it carries 16,000 L/h, and its limit is 10,000 L/h.\n"
  malbec = "Block Malbec is starved: valve Gate is closed.\n"
  syrah = "Block Syrah is starved: it gets 13.00 m, and needs 15 m.\n"
  dry = "Reservoir Dam is dry in week 1.\n"
  endings: List<(Text, Text)> = [
    ("Mon 05:30", "Syrah Mon 05:00 for 2h\n\n{pump}{syrah}"),
    ("Mon 06:30", "Malbec Mon 06:00 for 1h\n\n{pump}{malbec}{syrah}{dry}"),
    ("Mon 07:00", "0 timer lines are running.\n"),
  ]
  with_tool(() => {
    for (time, ending) in endings {
      run = run_command("at - {time}", input: plan)
      expect run.exit_code == 0 and run.stdout.ends_with(ending)
    }
  })
}

test "at doesn't warn of a dry minute after the season" with scenarios {
  plan = """
    reservoir Dam elevation=130 capacity=5000
    block Merlot from=Dam elevation=100 flow=1000 needs=15
    timer Merlot Sun 22:00 for 4h
    season 1
    """
  with_tool(() => {
    expect run_command("at - Mon 01:00", input: plan).stdout.ends_with("dry in week 2.\n")
    expect run_command("at - Sun 22:00", input: plan).stdout.ends_with("Sun 22:00 for 4h\n")
  })
}

// Against the slow model.

test "at prints what the model does" (vineyard: Vineyard, time: Time) with scenarios {
  model = Model(vineyard)
  with_tool(() => {
    for minute in [time.minute(), vineyard.programs[0].start.minute()] {
      expect run_command("at - {model_output.day_and_time(minute)}", input: vineyard.plan_text())
        == CommandResult { stdout: model_output.at(model, minute) }
    }
  })
}

test "at prints what the model does on both sides of a warning's ends" (vineyard: Vineyard)
    with scenarios {
  model = Model(vineyard)
  var minutes = Set<Int>()
  for complaint, stretches in model.complaints() {
    if complaint.matter is :faults(_) { continue }
    for edge in [stretches[0].start, stretches[stretches.size - 1].end] {
      minutes.extend([edge - 1, edge].map(minute => minute.floor_mod(vineyards.week_minutes)))
    }
  }

  with_tool(() => {
    for minute in minutes {
      expect run_command("at - {model_output.day_and_time(minute)}", input: vineyard.plan_text())
        == CommandResult { stdout: model_output.at(model, minute) }
    }
  })
}
