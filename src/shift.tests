import ./layouts { dam_and_pump, gate }
import ./reader { read_plan }
import ./period

// The pump can feed only one block at a time.
const blocks = """
  block Merlot from=P elevation=100 flow=6000 needs=15
  block Syrah from=P elevation=100 flow=6000 needs=15
  block Gated from=Gate elevation=100 flow=6000 needs=15
  """

// The shift in minutes for the last of the timer lines.
fn shift_for(lines: [Str], tank: Str = "capacity=1000000000") -> Int? {
  plan = read_plan(dam_and_pump(tank) + gate + "{blocks}\n{lines.join("\n")}")
  find(plan, period.week_loads(plan), plan.timers.size - 1)?.shift
}

const merlot = "timer Merlot Wed 05:00 for 1h"
const syrah = "timer Syrah Wed 05:00 for 1h"

test "the smallest multiple of 15 minutes is chosen, and earlier wins a tie" {
  expect shift_for([merlot, syrah]) == -60
  expect shift_for([merlot, "timer Syrah Wed 05:00 for 61m"]) == 60
  expect shift_for([merlot, "timer Syrah Wed 05:44 for 1h"]) == 30
}

test "a shift goes around the week's end, and as far as 84 hours" {
  expect shift_for([merlot, syrah, "window Sun 23:30 for 1h"]) == -(53 * 60 + 30)
  expect shift_for([merlot, syrah, "window Sat 17:00 for 1h"]) == -84 * 60
  expect shift_for([merlot, syrah, "window Sat 16:45 for 1h"]) == 83 * 60 + 45
}

test "all of a line's start times change by the same number of days" {
  expect shift_for(["timer Merlot daily 00:15 for 1h", "timer Syrah daily 00:15 for 1h"]) == -60
  expect shift_for(["timer Merlot daily 00:15 for 1h", "timer Syrah daily 00:15,12:00 for 1h"])
    == 60
}

test "every minute has to be in a window, and windows add up" {
  expect shift_for([merlot, syrah, "window Wed 08:00 for 59m"]) is none
  expect shift_for([merlot, syrah, "window Wed 08:00 for 59m", "window Wed 08:59 for 1m"]) == 180
}

test "a line keeps out of its block's other lines, though its own runs may overlap" {
  expect shift_for([merlot, "timer Syrah Wed 03:01 for 1h", syrah]) == 60
  expect shift_for([merlot, "timer Syrah Wed 05:00,05:30 for 1h"]) == 60
}

test "the allowance may be overdrawn, but by no more liters" {
  gated = ["timer Gate Wed 06:00 for 1h", "timer Gated Wed 05:00 for 1h"]
  expect shift_for([gated[0], gated[1], "allowance 6000", "season 1"]) == 60
  expect shift_for([gated[0], gated[1], "allowance 5999", "season 1"]) is none
  expect shift_for([merlot, syrah, "allowance 0"]) == -60
}

test "a reservoir that lasts the season has to go on lasting it" {
  gated = ["timer Gate Wed 06:00 for 1h", "timer Gated Wed 05:00 for 1h"]
  expect shift_for([gated[0], gated[1], "season 2"], tank: "capacity=12000") == 60
  expect shift_for([gated[0], gated[1], "season 3"], tank: "capacity=12000") is none
  expect shift_for([gated[0], gated[1]], tank: "capacity=1000000000") is none
}

test "a line may run on past the season, if there's water for that run alone" {
  // The week takes 18,000 L, and Gated 6,000 L more after it, while Direct would run again.
  lines = [
    "block Direct from=Dam elevation=0 flow=6000 needs=15",
    "timer Direct Mon 00:00 for 1h",
    "timer Gate Sun 23:00 for 2h",
    "timer Gated Sun 20:00 for 2h",
    "season 1",
  ]
  expect shift_for(lines, tank: "capacity=24000") == 180
  expect shift_for(lines, tank: "capacity=23999") is none
}

test "a reservoir may not run dry in an earlier week, even by fewer liters" {
  // Week 3 is 5,899 L short, and week 2 would be 99 L short.
  lines = [merlot, "timer Gate Thu 06:00 for 1m", "timer Gated Thu 05:00 for 1m"]
  expect shift_for(lines, tank: "capacity=12101") is none
}

test "a dry reservoir may be no more liters short, unless it's first dry in a later week" {
  expect shift_for([merlot, syrah], tank: "capacity=0") == -60
  expect shift_for([merlot, syrah, "refill 9000 Wed 05:00 for 2h"], tank: "capacity=0") == 60

  // Week 1 was 1 L short. Now week 2 is the first dry one, and is 1,001 L short.
  lines = [merlot, syrah, "refill 5500 Wed 06:00 for 1h", "window Wed 06:00 for 1h"]
  expect shift_for(lines, tank: "capacity=11999") == 60
}

// Young is watered only through Gate. It gets 30 m or more, so it's starved just if it needs more.
fn young(needs: Int, when: Str) -> Text {
  "block Young from=Gate elevation=100 flow=100 needs={needs}\ntimer Young {when}\nseason 1"
}

const opener = "timer Gated Wed 05:00 for 2h opens Gate"

test "a line keeps a valve open for a block that relies on it" {
  expect shift_for([merlot, opener]) == 60
  expect shift_for([merlot, young(15, "Wed 06:00 for 1h"), opener]) == 60
  expect shift_for([merlot, young(15, "Wed 05:59 for 1h"), opener]) is none
  expect shift_for([merlot, young(15, "Wed 05:59 for 1h"), "timer Gate Wed 05:59 for 1m", opener])
    == 60
}

test "a line may not shut off a starved block" {
  expect shift_for([young(99, "Wed 05:00 for 1m"), opener]) is none
  expect shift_for([young(99, "Wed 05:00 for 1m"), "timer Gate Wed 05:00 for 1m", opener]) == 15
}

test "a starved block may not be shut off, even if the line gives it as much time elsewhere" {
  // Young is starved only beside Merlot and Gated. Moving Gate's opening to Thursday would give it
  // that day's run in place of Wednesday's.
  wednesday = young(42, "Wed 05:00 for 30m")
  thursday = "timer Young Thu 05:00 for 30m"
  expect shift_for(["timer Merlot Wed 05:00 for 2h", wednesday, thursday, opener]) is none
}

test "a line may shut off its own block's other line, but only where it was starved already" {
  own_opener = "timer Young Wed 05:00 for 2h opens Gate"
  expect shift_for([merlot, syrah, young(42, "Wed 05:00 for 1h"), own_opener]) == 60
  expect shift_for([merlot, syrah, young(15, "Wed 05:00 for 1h"), own_opener]) is none
}
