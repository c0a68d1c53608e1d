import ./reader { read_plan }

test "last week's runs are counted once for each block, while a valve lets the water by" {
  plan = read_plan("""
    reservoir Dam elevation=20 capacity=0
    valve Gate from=Dam state=timed
    block Merlot from=Dam elevation=0 flow=100 needs=15
    block Syrah from=Gate elevation=0 flow=20 needs=15
    block Malbec from=Gate elevation=0 flow=3 needs=15
    timer Merlot Sun,Mon 00:00,22:00 for 4h
    timer Merlot Sun 23:00 for 2h
    timer Syrah Sun 23:00 for 4h
    timer Malbec Mon 01:00 for 3h opens Gate
    """)
  figures =
    run_week(plan).map(it => "{it.load.span.text()} {it.load.overrun_draw} {it.overrun_lines}")
  expect figures == [
    "Mon 00:00-01:00 100 [0, 1]",
    "Mon 01:00-02:00 120 [0, 2]",
    "Mon 02:00-03:00 20 [2]",
    "Mon 03:00-04:00 0 []",
    "Mon 04:00-22:00 0 []",
    "Mon 22:00-Tue 02:00 0 []",
    "Tue 02:00-Sat 24:00 0 []",
    "Sun 00:00-04:00 0 []",
    "Sun 04:00-22:00 0 []",
    "Sun 22:00-23:00 0 []",
    "Sun 23:00-24:00 0 []",
  ]
}
