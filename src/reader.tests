const layout = """
  reservoir Dam elevation=100 capacity=5000  # full, since it has no start

  losses pvc 1000:0.5 2000:2
  curve small 0:40 3000:10
  pump Pump from=Dam curve=small
  pipe Main from=Pump length=250 losses=pvc elevation=110.5
  valve Gate state=timed from=Main
  block Merlot from=Gate elevation=104 flow=1000 needs=15
  """

// The message that the layout is refused with, if these lines follow it. It has to name the last.
fn refusal(more: Str) -> Text {
  _ = read_plan("{layout}\n{more}") catch e {
    expect e.line == 8 + more.lines().size
    return e.message
  }

  "accepted"
}

test "a layout is read as it was written" {
  plan = read_plan(layout)
  expect plan.reservoir == Reservoir { name: "Dam", elevation: 100, capacity: 5000, start: 5000 }

  parts = plan.network.parts
  expect parts.map(part => part.upstream) == [none, 0, 1, 2]
  expect parts[0].kind is :pump(pump) and pump.limit == 3000
  expect parts[1].kind is :pipe(pipe) and pipe.elevation == 110.5 and pipe.losses.size == 3
  expect parts[2].kind == :valve(:timed)
  expect parts[3].kind == :block(Block { elevation: 104, demand: 1000, needs: 15 })
}

test "a file from Windows reads the same" {
  windows = "\u{feff}" + layout.replace("\n", "\r\n")
  expect read_plan(windows) == read_plan(layout)
}

expect read_plan("") fails BadPlan { line: none, .. }
expect read_plan([0xff]) fails BadPlan { line: 1, .. }

test "the layout has to be one tree" {
  expect refusal("valve V from=V state=open")
    == `there's no reservoir, pump, pipe or valve named "V" above this line`
  expect refusal("valve V from=Merlot state=open") == `"Merlot" is a block, and can't feed anything`
  expect refusal("valve Main from=Gate state=open") == `the name "Main" is already taken`
  expect refusal("valve Dam from=Gate state=open") == `the name "Dam" is already taken`
  expect refusal("reservoir Tank elevation=1 capacity=1")
    == "a plan can have only one reservoir line"
}

test "no word is skipped or guessed" {
  expect refusal("vavle V") == `no kind of line begins with "vavle"`
  expect refusal("valve") == `expected a name after "valve", with no = or : in it`
  expect refusal("losses 1:1 2:2") == `expected a name after "losses", with no = or : in it`
  expect refusal("valve V from=Dam") == "state= is missing"
  expect refusal("valve V from=Dam from=Main") == "from= is given twice"
  expect refusal("valve V from Dam") == `expected key=value, but found "from"`
  expect refusal("valve V form=Dam") == `expected one of from, state, but found "form"`
  expect refusal("valve V from=Dam state=on") == `expected timed, open or closed, but found "on"`
  expect refusal(each("valve V\u{1b}", "# old\rvalve V")) == "the line has a control character"
}

test "a timer that an editor shows on its own line isn't lost in the comment above it" {
  expect refusal("# night\u{2028}timer Merlot Mon 05:00 for 1h")
    == "the line has a control character"
}

// Unicode's mandatory breaks (UAX #14), apart from LF.
const breaks = [0x0b, 0x0c, 0x0d, 0x85, 0x2028, 0x2029]

test "a comment may hold any character but a line break, even beside bytes that aren't UTF-8" {
  note: List<u8> = each(copy "Rosé".bytes, ['R', 'o', 's', 0xe9])
  for code in 0..=0xffff {
    char = Char.of(u32(code)) else continue
    file = concat(["reservoir Dam elevation=0 capacity=0 # ", note, "{char}season 1"])
    if breaks.has(code) {
      expect read_plan(file) fails BadPlan { line: 1, .. }
    } else {
      expect (read_plan(file).season == 1) == (char == '\n')
    }
  }
}

test "no line break is taken for a space" {
  char = Char.of(u32(each(breaks))) else panic("each is a character")
  expect refusal("season{char}1") == "the line has a control character"
}

test "tables, curves and limits have to make sense" {
  expect refusal(each("losses a", "losses a 2:1 1:2", "losses a 0:1 5:2", "curve a 1:9 2:8"))
    == "expected points whose flows rise from 0"
  expect refusal("losses a 1:2 2:1") == "a loss can't be less than the one before it"
  expect refusal("losses a 0:0 2:1") == "accepted"
  expect refusal("losses pvc 2:1") == `the name "pvc" is already taken`
  expect refusal("curve small 0:9 2:1") == `the name "small" is already taken`
  expect refusal("pipe P from=Dam length=1 losses=small elevation=0")
    == `there's no loss table named "small" above this line`
  expect refusal("pump P from=Dam curve=pvc") == `there's no curve named "pvc" above this line`
  expect refusal("pump P from=Dam curve=small limit=3001")
    == "limit is past the curve's end, at 3000"
  expect read_plan("reservoir Dam elevation=0 capacity=1 start=2") fails BadPlan { line: 1, .. }
}

test "any pipe may have a suction of up to 10 m, and none may have more" {
  pipe = "pipe P from={each("Dam", "Main")} length=1 losses=pvc elevation=0 suction="
  for meters in ["0", "9.999", "10", "10.000"] { expect refusal(pipe + meters) == "accepted" }
  for meters in ["10.001", "40", "1e2", "100001", "-0.001"] {
    expect refusal(pipe + meters)
      == "expected meters of suction from 0 to 10, with up to 3 decimals, but found \"{meters}\""
  }
}

test "a timer has a run for each of its days and times" {
  [timer] = read_plan("{layout}\ntimer  Merlot Mon,Sun 01:00,23:00 for 2h # night").timers
    else panic("there's one timer")
  expect timer.line == 9 and timer.part == 3
  expect timer.text == "timer Merlot Mon,Sun 01:00,23:00 for 2h"
  expect timer.runs == [60, 1380, 8700, 10020].map(start => Span { start, length: 120 })
}

test "a timer line may end with fixed, and no other line may" {
  plan = read_plan("{layout}\ntimer Merlot Mon 01:00 for 2h  fixed\ntimer Gate Mon 01:00 for 2h")
  expect plan.timers.map(timer => timer.is_fixed) == [true, false]
  expect plan.timers[0].text == "timer Merlot Mon 01:00 for 2h fixed"
  expect plan.timers[0].runs == plan.timers[1].runs

  expect refusal("timer Gate Mon 01:00 for 2h fixed") == "accepted"
  expect refusal(
    each(
      "timer Merlot Mon 01:00 for 2h Fixed",
      "timer Merlot Mon 01:00 fixed for 2h",
      "window daily 22:00 for 8h fixed",
      "refill 500 daily 22:00 for 8h fixed",
    )
  ).starts_with("expected days, times and")
}

test "a block's line may open a valve, after the duration and before any fixed" {
  ending = each("", " fixed")
  timer = read_plan("{layout}\ntimer Merlot Mon 01:00 for 2h  opens  Gate{ending}").timers[0]
  expect timer.part == 3 and timer.opens == 2 and timer.is_fixed == (ending != "")
  expect timer.text == "timer Merlot Mon 01:00 for 2h opens Gate{ending}"
  expect timer.runs == [Span { start: 60, length: 120 }]
}

test "the word after opens is a name, even if it's fixed or opens" {
  name = each("fixed", "opens")
  ending = each("", " fixed")
  text = "{layout}\ntimer Merlot Mon 01:00 for 2h opens Gate{ending}".replace("Gate", name)
  timer = read_plan(text).timers[0]
  expect timer.opens == 2 and timer.is_fixed == (ending != "")
}

test "a line can open only a timed valve on the way to its block" {
  line = """
    valve Side from=Gate state=timed
    valve Open from=Gate state=open
    valve Shut from=Open state=closed
    valve Near from=Shut state=timed
    block Syrah from=Near elevation=0 flow=1 needs=0
    valve Later from=Near state=timed
    timer Syrah Mon 01:00 for 2h opens
    """
  for name in ["Gate", "Near"] { expect refusal("{line} {name}") == "accepted" }
  for name in "Side Later Open Shut Dam Pump Main Syrah Merlot gate Gate,Near fixed".words() {
    expect refusal("{line} {name}")
      == "expected a timed valve between the reservoir and Syrah, but found \"{name}\""
  }
}

test "opens takes one name, in one place, and only on a block's line" {
  for words in ["", "Gate Gate", "Gate opens Gate", "Gate fixed fixed"] {
    expect refusal("timer Merlot Mon 01:00 for 2h opens {words}")
      == "expected one name after \"opens\", but found \"{words}\""
  }

  for valve in ["Gate", "Near"] {
    expect refusal("valve Near from=Gate state=timed\ntimer {valve} Mon 01:00 for 2h opens Gate")
      == `only a block's line can have "opens"`
  }

  expect refusal(
    each(
      "timer Merlot Mon 01:00 for 2h fixed opens Gate",
      "timer Merlot Mon 01:00 opens Gate for 2h",
      "timer Merlot Mon 01:00 for 2h Opens Gate",
      "window daily 22:00 for 8h opens Gate",
      "refill 500 daily 22:00 for 8h opens Gate",
    )
  ).starts_with("expected days, times and")
}

test "windows add up" {
  plan = read_plan("{layout}\nwindow Sun 22:00 for 6h\nwindow Mon,Tue 04:00 for 1h")
  expect plan.windows.map(span => span.text())
    == ["Sun 22:00-next Mon 04:00", "Mon 04:00-05:00", "Tue 04:00-05:00"]
  expect refusal("window").starts_with("expected days, times and")
}

test "only a block or a timed valve takes a timer" {
  expect refusal("timer Gate daily 01:00 for 1h") == "accepted"
  expect refusal("timer Main daily 01:00 for 1h")
    == `expected a block or a timed valve, but found "Main"`
  expect refusal("valve V from=Dam state=closed\ntimer V daily 01:00 for 1h")
    == `expected a block or a timed valve, but found "V"`
  expect refusal("timer Syrah daily 01:00 for 1h")
    == `there's no block or valve named "Syrah" above this line`
  expect refusal("timer Gate Mon Tue 01:00 for 1h").starts_with("expected days, times and")
}

test "refills, the allowance and the season are checked too" {
  expect refusal("allowance 90 000").ends_with(`but found "90 000"`)
  expect refusal("allowance 2\nallowance 3") == "a plan can have only one allowance line"
  expect refusal("refill") == `expected a flow after "refill"`
  expect refusal("refill 500").starts_with("expected days, times and")
  expect refusal("season 0") == `expected whole weeks, from 1 to 1000000, but found "0"`
  expect refusal("season 2\nseason 3") == "a plan can have only one season line"
}

// It has every kind of line, and every key.
const sample: Str = embed "../examples/hillside.plan"
const whole_plan = sample + """
  pipe Inlet from=Dam length=5 losses=pvc75 elevation=101 suction=4
  timer Merlot Sat 05:00 for 1h fixed
  timer Syrah Sat 09:00 for 1h opens HillGate
  timer Syrah Sat 11:00 for 1h opens HillGate fixed
  window daily 22:00 for 8h
  """

test "a slip in any word but a new name is refused, with that line's number" {
  lines = whole_plan.lines()
  for index, line in lines {
    words = line.cut('#').0.words().list()
    for at, word in words {
      is_new_name =
        at == 1 and words[0] is not "timer" | "refill" | "window" | "allowance" | "season"
      if is_new_name { continue }

      for slip in ["{word}?", "?{word}", "{word} {word}"] {
        var slipped = words.map(it => "{it}"), text = lines.map(it => "{it}")
        slipped[at] = slip
        text[index] = slipped.join(" ")
        expect read_plan(text.join("\n")) fails BadPlan { line: index + 1, .. }
      }
    }
  }
}
