import ./layouts { big_block, dam, pump, three_blocks }
import ./reader { read_plan }
import ./snapshot { Snapshot }
import ./week

// Each timer line's fate, and its first start afterward.
fn outcome(lines: [Str]) -> List<Text> {
  plan = read_plan(three_blocks() + "season 4\n{lines.join("\n")}")
  fitted = move_lines(plan, period.run_week(plan))
  List.filled_by(fitted.fates.size, id => {
    "{fitted.fates[id].name} {week.minute_text(fitted.plan.timers[id].runs[0].start)}"
  })
}

test "the last line moves first, and the one that it clashed with then stays" {
  expect outcome(["timer Merlot Mon 05:00 for 1h", "timer Riesling Mon 05:00 for 1h"])
    == ["left_alone Mon 05:00", "moved Mon 04:00"]
}

test "a fixed line never moves, and nor does a valve's" {
  expect outcome(["timer Merlot Mon 05:00 for 1h", "timer Riesling Mon 05:00 for 1h fixed"])
    == ["moved Mon 04:00", "left_alone Mon 05:00"]
  expect outcome(["timer Syrah Mon 05:00 for 2h", "timer Gate Mon 05:00 for 1h"])
    == ["no_room Mon 05:00", "left_alone Mon 05:00"]
}

test "the reservoir, the allowance and the windows are no reason to move a line" {
  expect outcome(["timer Merlot daily 05:00 for 20h", "allowance 0", "window Mon 00:00 for 1h"])
    == ["left_alone Mon 05:00"]
}

test "a line gets the room that a later move frees" {
  lines = [
    "timer Gate Mon 04:00 for 4h",
    "timer Riesling Mon 04:00 for 2h fixed",
    "timer Merlot Mon 03:30 for 3h",
    "timer Syrah Mon 03:00 for 2h",
  ]
  expect outcome(lines)[2..] == ["moved Mon 01:00", "moved Mon 06:00"]
}

test "a block keeps its hour, however much time an earlier move gave it" {
  lines = [
    "block Young from=Gate elevation=100 flow=100 needs=40",  // starved if the pump is overloaded
    "timer Merlot Mon,Thu 05:00 for 1h fixed",
    "timer Young Mon 05:00 for 1h fixed",
    "timer Young Thu 04:00 for 1h fixed",  // draws once Syrah's Thursday line has moved
    "timer Syrah Mon 05:00 for 1h opens Gate",
    "timer Syrah Thu 05:00 for 1h opens Gate",
  ]
  expect outcome(lines)[3..] == ["no_room Mon 05:00", "moved Thu 04:00"]
}

// All the blocks are behind Gate, and High is always starved.
fn behind_gate() -> Text {
  supply = dam() + "valve Gate from=Dam state=timed\n" + pump(from: "Gate")
  supply + big_block("merlot") + big_block("syrah") + """
    block High from=Gate elevation=86 flow=100 needs=15
    timer High Mon 00:00 for 8h
    season 1
    """
}

type Block = merlot | syrah
type Hours = Int where 1 <= it <= 4
data Line { block: Block, start: Hours, length: Hours, opens: Bool }

fn Line.words(self) -> Text {
  "timer {@block.name} Mon {@start}:00 for {@length}h{if @opens { " opens Gate" } else { "" }}"
}

test "a block whose own lines stay put draws whenever it did" (lines: [Line; 4]) {
  given = read_plan("{behind_gate()}\n{lines.map(line => line.words()).join("\n")}")
  fitted = move_lines(given, period.run_week(given))
  var moved_blocks = Set<Int>()
  for id, fate in fitted.fates {
    if fate == :moved { moved_blocks.add(given.timers[id].part) }
  }

  for minute in 0..8 * 60 by 15 {
    was = Snapshot(given, minute)
    now = Snapshot(fitted.plan, minute)
    for timer in given.timers {
      expect moved_blocks.has(timer.part) or now.flows[timer.part] >= was.flows[timer.part]
    }
  }
}
