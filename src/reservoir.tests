import ./model { Model }
import ./reader { read_plan }
import ./vineyards { Vineyard }

// The reservoir holds ten hours of the block's water.
fn spells(lines: [Str]) -> List<Text> {
  plan = read_plan("""
    reservoir Dam elevation=20 capacity=10000
    block Merlot from=Dam elevation=0 flow=1000 needs=15
    {lines.join("\n")}
    """)
  dry_spells(plan, period.loads_of(period.run_week(plan)))
    .map(spell => "week {spell.week} {spell.span.text()}")
}

test "the hours when it's dry are found" {
  expect spells(["timer Merlot Mon-Wed 06:00 for 6h"])
    == ["week 1 Tue 10:00-12:00", "week 1 Wed 06:00-12:00"]
}

test "a refill helps only from when it comes" {
  expect spells(["timer Merlot Mon 06:00 for 12h", "refill 1000 Mon 16:00 for 12h"]) == []
  expect spells(["timer Merlot Mon 06:00 for 12h", "refill 1000 Mon 17:00 for 12h"])
    == ["week 1 Mon 16:00-17:00"]
}

test "several refill lines add up, and overlapping runs of one line don't" {
  timer = "timer Merlot Mon 00:00 for 20h"
  expect spells([timer, "season 1", "refill 300 Mon 00:00 for 20h", "refill 200 Mon 00:00 for 20h"])
    == []
  expect spells([timer, "season 1", "refill 375 Mon 00:00,01:00 for 20h"])
    == ["week 1 Mon 16:00-20:00"]
}

test "a slow loss is reported unless the season ends first" {
  timer = "timer Merlot Mon 06:00 for 3h"
  expect spells([timer, each("", "season 4")]) == ["week 4 Mon 07:00-09:00"]
  expect spells([timer, each("season 2", "season 3")]) == []
}

test "the season's last night is checked with the water that Sunday left" {
  expect spells(["timer Merlot Sun 22:00 for 7h", "timer Merlot Tue 06:00 for 1h", "season 1"])
    == ["week 2 Mon 02:00-05:00"]
}

test "after the season, a line's next run doesn't count, and refills still come" {
  last_run = "timer Merlot Sun 23:00 for 6h"
  expect spells([last_run, "season 1"]) == ["week 2 Mon 04:00-05:00"]
  expect spells([last_run, "season 1", "refill 250 Mon 01:00 for 1h"]) == ["week 2 Mon 04:30-05:00"]

  // Drip's run keeps the season open while Merlot's line would start again.
  drip = "block Drip from=Dam elevation=0 flow=1 needs=15\ntimer Drip Sun 23:00 for 48h"
  expect spells(["timer Merlot Sun,Mon 23:00 for 3h", drip, "season 1"]) == []
}

test "after the season, a line that doesn't draw still opens its valve" {
  lines = [
    "valve Gate from=Dam state=timed",
    "block Syrah from=Gate elevation=0 flow=6000 needs=15",
    "block Malbec from=Gate elevation=0 flow=1000 needs=15",
    "timer Syrah Sun 23:00 for 8h",
    "timer Malbec Mon 05:00 for 1h opens Gate",
    "season 1",
  ]
  expect spells(lines) == ["week 2 Mon 05:30-06:00"]
}

test "a dry spell is followed past the week's end" {
  expect spells(["timer Merlot Sun 15:00 for 11h"])
    == ["week 1 Sun 23:00-24:00", "week 2 Mon 00:00-02:00"]
}

test "none of the model's later weeks is worse than the outlook says" (vineyard: Vineyard) {
  model = Model(vineyard)
  var later = model.first_dry_week() else return
  plan = read_plan(vineyard.plan_text())
  dry = outlook(plan, period.loads_of(period.run_week(plan))) else panic("the model has a dry week")
  for _ in 0..8 {
    later = model.week_after(later)
    expect later.short <= 60 * (dry.next?.liters else 0)
    expect later.dry.size <= (dry.next?.minutes else 0)
  }
}
