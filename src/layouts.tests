// The layouts that several files of tests share. Each text is whole lines of a plan.

const plenty = "capacity=1000000"

// `water` has the reservoir's capacity, and any start.
pub fn dam(water: Str = plenty) -> Text { "reservoir Dam elevation=100 {water}\n" }

pub fn pump(from: Str) -> Text {
  "curve small 0:48 16000:38\npump P from={from} curve=small limit=10000\n"
}

// A plan's first three lines.
pub fn dam_and_pump(water: Str = plenty) -> Text { dam(water) + pump(from: "Dam") }

// The pump can feed only one of these at a time.
pub fn big_block(name: Str, from: Str = "P") -> Text {
  "block {name} from={from} elevation=100 flow=8000 needs=15\n"
}

pub const gate = "valve Gate from=P state=timed\n"

// A plan's first five lines.
pub fn two_blocks(water: Str = plenty) -> Text {
  dam_and_pump(water) + big_block("Merlot") + big_block("Syrah")
}

// A plan's first seven lines.
pub fn three_blocks() -> Text {
  dam_and_pump()
    + gate
    + big_block("Merlot")
    + big_block("Syrah", from: "Gate")
    + big_block("Riesling")
}

// A plan's first eight lines. The pump can feed Syrah beside Malbec, but not beside Merlot.
pub fn hill_gate() -> Text {
  dam_and_pump() + "valve HillGate from=P state=timed\n" + big_block("Merlot") + """
    block Syrah from=HillGate elevation=110 flow=6000 needs=15
    block Malbec from=HillGate elevation=105 flow=2000 needs=15
    season 4

    """
}

// No water gets to either block.
pub const ridge_and_tap = """
  reservoir Dam elevation=130 capacity=10000
  losses pvc 1000:1 2000:3
  pipe Ridge from=Dam length=150 losses=pvc elevation=131 suction=2
  block Merlot from=Ridge elevation=90 flow=1500 needs=15
  valve Tap from=Dam state=closed
  block Syrah from=Tap elevation=100 flow=900 needs=15
  timer Merlot Tue 05:00 for 1h
  timer Syrah Sun 23:00 for 2h
  refill 1500 Wed 00:00 for 1h
  """
