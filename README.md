# Irrigation Program Checker

Each block of a vineyard has its own watering timer, but all of them share the pipes, the pumps and the water.
This command runs the timers over the pipe network on paper, so that a manager finds the trouble before the
vines do. It reports starved blocks, overloaded pumps and pipes, the hours when the reservoir is dry and an
overdrawn water allowance, each with the timer lines that compete for the water. It can also move the lines
that clash.

## A first check

You describe the vineyard in a text file, called a *plan*. This one is
[examples/two-blocks.plan](examples/two-blocks.plan):

    reservoir Dam elevation=100 capacity=150000
    losses pvc75 5000:0.2 10000:0.8 20000:2.9
    curve small 0:48 8000:45 16000:38

    pump  DamPump from=Dam curve=small limit=10000
    pipe  Main    from=DamPump length=400 losses=pvc75 elevation=106
    block Merlot  from=Main elevation=103 flow=8000 needs=15
    block Syrah   from=Main elevation=120 flow=6000 needs=15

    timer Merlot Mon,Thu 05:00 for 3h
    timer Syrah  Mon     07:00 for 2h  # the top rows
    refill 1500 daily 10:00 for 7h

Build the program, and check the plan:

    stet build -o out/irrigation
    out/irrigation check examples/two-blocks.plan

The two timers overlap for an hour on Monday, and that's too much for the pump:

    Pump DamPump is overloaded: it carries 14,000 L/h, and its limit is 10,000 L/h.
    Block Syrah is starved: it gets 13.19 m, and needs 15 m.
      when: Mon 07:00-08:00
      line 10: timer Merlot Mon,Thu 05:00 for 3h
      line 11: timer Syrah Mon 07:00 for 2h

    Block   Draws for  Weekly demand
    Merlot      6h00m       48,000 L
    Syrah       2h00m       12,000 L

    The blocks ask for 60,000 L a week.
    Reservoir Dam goes from 150,000 L to 150,000 L in week 1.
    If the programs keep repeating, it never runs dry.

    1 shortfall found.

[examples/hillside.plan](examples/hillside.plan) is a larger plan with more faults, and
[examples/hillside.report](examples/hillside.report) is its report.

## Writing a plan

Flows are in whole liters per hour, and volumes are in whole liters. Lengths, elevations and pressures are in
meters, with up to three decimals, and may also be written like `+5` or `1e2`. (10 m of pressure is 0.98 bar,
or 14.2 psi.) A name is one word, and a line can only name what's above it. A `#` begins a comment.

| Line | Meaning |
|-|-|
| `reservoir NAME elevation= capacity= [start=]` | The one source. Give the elevation of its lowest water level. `start` is what it holds at Monday 00:00 of week 1, and it's full by default. |
| `losses NAME FLOW:METERS …` | The pressure that 100 m of one kind of pipe loses, at rising flows. |
| `curve NAME 0:METERS FLOW:METERS …` | The pressure that a pump adds, at rising flows. It must begin at flow 0. |
| `pump NAME from= curve= [limit=]` | It's overloaded above the flow `limit`, which is the curve's end by default. |
| `pipe NAME from= length= losses= elevation= [suction=]` | `elevation` is at its far end, so end a pipe at each ridge. `suction` is how far below zero its pressure may fall, from 0 to 10, as in a siphon or when it leads up to a pump. |
| `valve NAME from= state=` | The state is `open`, `closed`, or `timed`, which is open just while one of its own lines, or a line that `opens` it, runs. |
| `block NAME from= elevation= flow= needs=` | It draws `flow` while one of its timers runs, and is starved below the pressure that it `needs`. |
| `timer NAME DAYS TIMES for DURATION [opens VALVE] [fixed]` | Opens a block or a timed valve, which may have several such lines. With `opens`, a block's line holds that valve open too. A `fixed` line never moves, and nor does a valve's. If a line has both words, `opens` comes before `fixed`. |
| `window DAYS TIMES for DURATION` | Hours that `fit` may move a line into, such as a night tariff's. Several add up, and one may run past the week's end. With none, any hour will do. |
| `refill FLOW DAYS TIMES for DURATION` | Water that comes into the reservoir. Several lines add up. |
| `allowance LITERS` | The most that the blocks may draw in a week. There's no cap by default. |
| `season WEEKS` | How long the reservoir has to last. By default that's forever. A run that begins in the last week has to finish, but one that would begin after it doesn't count. |

DAYS are like `daily`, `Mon,Thu` or `Sat-Mon`. TIMES are like `05:00` or `05:00,17:30`. A DURATION is like `45m`
or `2h30m`, and may be up to a week. The week repeats, and the reservoir's level carries over. Week 1 begins
with the programs already under way, so the timers and refills that run on from the Sunday before count.

Flows go up to a billion, volumes to a trillion, meters to 100,000 and a season to a million weeks. The blocks'
flows may add up to a trillion, and so may the refills'. [NOTES.md](NOTES.md) has the finer rules.

### A block behind a timed valve

You needn't write each run once for the block and again for its valve. This line does the work of the two
Sunday lines in examples/hillside.plan:

    timer Syrah Sun 22:00 for 8h opens HillGate

`opens` names one timed valve between the reservoir and the block. The line holds it open during each of its
runs, for every block beyond it, and other valves on the way stay as they are. Several lines may open one
valve, and it may have lines of its own as well, or none. The line is still the block's, so it isn't listed
among a closed valve's own lines.

## The commands

    out/irrigation check examples/hillside.plan
    out/irrigation timeline examples/hillside.plan
    out/irrigation at examples/hillside.plan Mon 05:30
    out/irrigation fit examples/hillside.plan > new.plan

- `check` lists the shortfalls, and then the week's totals. The totals assume that the programs keep repeating,
  whatever the season. They name the first week in which the reservoir would run dry, and say how the next one
  fares, since no later week is worse.
- `timeline` divides week 1 into periods at every valve change. It calls a period `dry` if the reservoir is dry
  in any of its minutes, or else `short` if a part is starved or overloaded, or else `over` if it draws beyond
  the allowance, or else `ok`.
- `at` gives every flow and pressure in one minute, as if the water were there. Then it warns of all that
  `check` lists for that minute. It follows the whole week for that, so on a huge plan it can take nearly as
  long as `timeline`.
- `fit` prints the plan with its clashing lines moved, as the next section explains.

A plan named `-` is read from standard input. The exit code is 1 if `check` finds a shortfall, or would find one
in the plan that `fit` prints. It's 2 for a mistake in the plan or the command, 3 if the output couldn't be
written, and otherwise 0.

## Moving the lines that clash

A line *clashes* if `check` names it for a starved block or an overloaded pump or pipe. `fit` moves each such
line by as little as it can, in steps of 15 minutes and up to 84 hours either way, to a time when it doesn't
clash and starves or overloads nothing new. It moves no other line. A `window` line limits where a line may go,
and one that ends with `fixed` stays put, as a valve's does. [NOTES.md](NOTES.md) has the seven rules for a move.

`fit` prints the whole plan, with just the moved lines' days and times changed. It ends with comments on what
it did, such as these for examples/hillside.plan:

    # Moved line 18 (Merlot) from Mon,Thu 05:00 to Mon,Thu 08:00.
    # Moved line 19 (Riesling) from Mon,Thu 07:00 to Mon,Thu 08:00.
    # No room for line 20 (Syrah).
    # Block Merlot is now dry for 0h44m in week 6, up from 0h00m.
    # Shortfalls left: 3.

**Never run `fit plan > plan`.** The shell empties the file before `fit` can read it, and the plan is lost.
Write to a new file.

**Read the comments before you use the new plan.** A move can leave a block drawing for longer, as when two of
its lines overlapped, or change which block is drawing when the reservoir runs dry. `fit` tells of each block
that now draws for longer, and then of each that's dry for longer in a week of the season, with the first such
week. An earlier `fit`'s comments stay in the plan until you delete them, so only the last ones are new.

**Run `check` on the new plan whenever shortfalls are left,** since a block that was already starved can fare
worse. Behind a pump whose curve rises, moving another block's line away lowers the lift, and water may no longer
get over a ridge to the starved block. `fit` allows that move, and says nothing of the loss.

`fit` moves one line at a time, from the last to the first, so "No room" doesn't mean that no schedule exists.
You may still make room by moving two lines together, a line that doesn't clash or a valve's line.

A line that `opens` its valve takes the opening with it, so it's far easier to fit than one that waits for a
valve's own line. But it won't move if that would shut off another block in a minute when it drew, even one
that's already starved. Give each line behind the valve its own `opens` to avoid that.

An estate of 200 blocks and 400 timer lines takes a few seconds. It can take half a minute if the lines start at
odd minutes and nearly every move is ruled out by the reservoir or by a block's lost opening, or if each move
makes room for just one more. If such lines also start a dozen times a day, it can take two minutes.

## What's proved, and what's tested

The calculations are proved, for every plan that the program accepts and every minute of the week. Reading the
plan and putting the answers into words are only tested. `stet prove` checks the proofs, and
`stet test --scripts` runs the tests.

Here as in the reports, a block *draws* its full flow whenever its timer runs and no valve shuts it off, even if
the pressure is too low or no water gets there.

### Proved

**The verdict is right.** `check` passes a plan just when nothing is starved or overloaded, the allowance isn't
overdrawn and the reservoir lasts the season. A block with no timer doesn't count as starved. `fit` passes the
fitted plan just when `check` would.

**No fault in the network is missed or made up.** Every starved block and every overloaded pump or pipe is
found, in just the minutes when it is so. Each has the right figures, and just the timer lines that NOTES.md
says compete.

**The flows and pressures are right.**

- The flow in each pipe is the sum of the open outlets beyond it.
- A block receives nothing while any valve upstream is closed.
- A timed valve is open just when one of its own lines, or a line that opens it, is running. No timer works a
  valve that's set by hand, and `opens` only works a timed valve on the way to its line's block.
- A part's pressure is the fall from the reservoir, plus each pump's lift and less each pipe's loss on the way.
  Those are read along straight lines between the tables' points, and rounded against the supply.
- Where there's no pressure, the first closed valve is blamed, or else the first part that water doesn't get
  through.

**Every minute is checked.**

- A timer's or a refill's run that passes the week's end covers the start of the next week.
- The week's periods have no gap or overlap, and each one's draw, refill and faults hold in all its minutes.
- The totals have the right drawing time for each block, and the right liters for all the blocks together.
- No draw or refill is so large that a week of it wouldn't fit in 64 bits.

**The water is accounted for.**

- No water appears or vanishes in the reservoir. Its figures are what following it a minute at a time would
  give: the levels in week 1, the first dry week if there is one, the liters that it and the next are short, and
  the next one's dry time.
- No later week is more liters short than that next one, or dry for longer. If it isn't dry, no later week is.
- The minutes that are listed as dry are just those of the first dry week, and of its programs that run on into
  the next, up to the season's end. Each is listed with just the lines that draw in it.
- After the season's last Sunday, only the runs that began before then are counted or named for a dry minute.
- The allowance is found to be overdrawn just when it is, and by the right number of liters. It's listed with
  just the minutes that draw beyond it, and just the lines that draw at some time in the week.

**`timeline` and `at` agree with `check`.**

- `timeline` has the right word for each period. In an `ok` one, all that `check` can list is a later dry week.
- `at` warns of just what `check` lists for that minute, with the same figures.

**`fit` keeps its rules.**

- It moves only blocks' lines that clash and aren't `fixed`, and it moves all of a line's runs alike.
- The shift that it finds for a line is the smallest that the seven rules allow, and the earlier of a tie. The
  seventh, that no other block is shut off, only ever holds back a line with `opens`.
- No moved line clashes afterward. "No room" is said of just the lines that may move and still clash, and none of
  them has an allowed shift. So fitting the plan again moves nothing.
- It tells of just the blocks that draw for longer than before, and just those that are dry for longer in a whole
  week of the season, with the first such week and the right times. The hours that run on after the season
  aren't compared.

**`fit` leaves the plan no worse, in these ways.**

- No block draws for less time. A block whose own lines stay put draws in every minute that it did.
- Nothing is starved or overloaded in a minute when it wasn't. But a block that was already starved may get less
  pressure than before, or no water at all.
- The allowance is overdrawn by no more liters.
- If the reservoir lasted the season, it still does. If it still doesn't last, its first dry week is later, or
  the same and no more liters short. The weeks after that one, or after the season, may be worse.

### Only tested

- A plan is read as it was meant, and a mistake, such as too much suction, is refused with its line number.
- A shortfall that comes back is listed once, with touching times joined, and `at` gives each warning once.
- The totals have the right liters for each block, and `timeline` has the right names in its Blocks column.
- `fit` takes the lines from last to first, and counts the shortfalls that are left.
- `fit` keeps the plan's other bytes. `check` and `fit` accept what it prints, and read it as the fitted plan.
- A large plan that's full of faults is checked quickly, and `fit` finishes in seconds.
- What's printed has the right order, rounding and wording, and the exit code reaches the shell.

Besides examples, the tests compare all that the four commands print with a slow, separate model's output, apart
from the order of the shortfalls. Its generated vineyards have nine parts, one loss table and one pump curve,
seven timer lines with up to four runs at any minute, and up to three refill lines. They may have lines that open
valves, an allowance and a season, and for `fit`, fixed lines and up to two windows.

Some things are checked as the program runs, and the proofs don't rule out a stop at one of those checks. They
cover overflow, indexes, the shape of each table and curve, that a block feeds nothing, that some block draws
through each part at fault and that a moved line's words are in the file.
