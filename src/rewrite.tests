import ./reader { read_plan }

const layout = """
  \u{feff}reservoir Dam elevation=100 capacity=5000
  block Mon from=Dam elevation=0 flow=1 needs=0

  """

// What's printed after the layout, if this timer line is moved by that many minutes.
fn moved_by(minutes: Int, line: [u8], shortfalls_left: Int = 0) -> List<u8> {
  file = concat([layout, line])
  given = read_plan(file)
  var plan = copy given
  plan.set_runs(0, given.timers[0].runs.map(run => run.shifted(minutes)))
  printed = write(
    file,
    given,
    Fitted { plan, fates: [:moved] },
    Notices { drawing: [], dry: [] },
    shortfalls_left,
  )
  copy (printed.strip_prefix(layout) else panic("the other lines are kept"))
}

fn when_after(minutes: Int, when: Str) -> Text {
  moved_by(minutes, "timer Mon {when} for 1h").utf8_lossy().words().list()[2..4].join(" ")
}

test "the days stay as written if they're the same set, and are otherwise listed from Monday on" {
  expect when_after(15, "saturday-MON 5:00") == "saturday-MON 05:15"
  expect when_after(-1440, "Sun-Sat 5:00") == "Sun-Sat 05:00"
  expect when_after(1440, "saturday-MON 5:00") == "Mon,Tue,Sun 05:00"
  expect when_after(-15, "Thu,Mon,Thu 0:00") == "Wed,Sun 23:45"
}

test "the times keep their order, even one that's given twice" {
  expect when_after(30, "Tue,Mon 12:20,0:20,012:20") == "Tue,Mon 12:50,00:50,12:50"
}

test "every other byte is kept, even in a comment that isn't UTF-8" {
  ending = concat([" for 060m#Mon 5:00 Ros", [0xe9], " \r\n\n"])
  expect moved_by(1440, concat(["\u{c} timer\tMon  Mon \t5:00", ending]), shortfalls_left: 1234)
    == concat([
      "\u{c} timer\tMon  Tue \t05:00",
      ending,
      "# Moved line 3 (Mon) from Mon 5:00 to Tue 05:00.\n# Shortfalls left: 1,234.\n",
    ])
}

test "the last line is ended just if it has to be" {
  printed = moved_by(15, "timer Mon Mon 05:00 for 1h" + each("", "\n"))
  expect printed.starts_with("timer Mon Mon 05:15 for 1h\n# Moved")
}
