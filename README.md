# Irrigation Program Checker

Runs a vineyard's valve timers over its pipe network on paper. It reports starved blocks, overloaded
pumps and pipes, the hours when the reservoir is dry and an overdrawn allowance, each with the timer
lines that compete for the water.

Build it with `stet release -o out/irrigation`, and then:

    out/irrigation check examples/hillside.plan           # what falls short, and the week's totals
    out/irrigation timeline examples/hillside.plan        # the week, divided at every valve change
    out/irrigation at examples/hillside.plan Mon 05:30    # every flow and pressure in one minute
    out/irrigation fit examples/hillside.plan > new.plan  # the plan, with its clashing lines moved

The [first one's report](examples/hillside.report) begins with a Sunday night program that runs into
Monday's:

    Block Syrah is starved: it gets 9.27 m, and needs 15 m.
      when: Mon 05:00-06:00
      line 18: timer Merlot Mon,Thu 05:00 for 3h
      line 21: timer Syrah Sun 22:00 for 8h

The totals after the shortfalls name the first week in which the reservoir would run dry, whatever the
season, and say how the next one fares, since no later week is worse. `timeline` calls each period of
week 1 `dry`, `short` (a part is starved or overloaded), `over` (the allowance) or `ok`, whichever comes
first. `at` gives the flows and pressures as if the water were there, and then warns of all that `check`
lists for that minute: starved blocks and overloads, the reservoir and the allowance. It follows the whole
week for that, so on a huge plan it can take nearly as long as `timeline`.

A plan named `-` is read from standard input. The exit code is 1 if `check` finds a shortfall, or would in
the plan that `fit` prints, 2 for a mistake in the plan or the command, 3 if the output couldn't be
written, and otherwise 0.

## Moving the lines that clash

A line *clashes* if `check` names it for a starved block or an overloaded pump or pipe. `fit` moves each
such line by as little as it can, in steps of 15 minutes and up to 84 hours either way, to a time when it
doesn't clash and starves or overloads nothing new. A `window` line limits where it may go, and a line that
ends with `fixed` stays put, as a valve's does. It prints the whole plan, with just those lines' days and
times changed, and ends with what it did:

    # Moved line 18 (Merlot) from Mon,Thu 05:00 to Mon,Thu 08:00.
    # Moved line 19 (Riesling) from Mon,Thu 07:00 to Mon,Thu 08:00.
    # No room for line 20 (Syrah).
    # Block Merlot is now dry for 0h44m in week 6, up from 0h00m.
    # Shortfalls left: 3.

**Never run `fit plan > plan`.** The shell empties the file before `fit` can read it, and the plan is lost.
Write to a new file, as above.

Read the comments on blocks before you use the plan. A move can leave a block drawing for longer, as when two
of its lines overlapped, or change which block is drawing when the reservoir runs dry. `fit` tells of each
block that now draws for longer, and then of each that's dry for longer in a week of the season, with the
first such week.

It moves one line at a time, from the last to the first, so "No room" doesn't mean that no schedule
exists. Moving two lines together, a line that doesn't clash or a valve's line may still make room.
[NOTES.md](NOTES.md) has the rules for a move.

A line that `opens` its valve takes the opening with it, so it's far easier to fit than one that waits for
a valve's own line. But it won't move if that would shut off another block in a minute when it drew, even
one that's already starved. Give each line behind the valve its own `opens` to avoid that.

A block that's already starved can fare worse after a move. Behind a pump whose curve rises, moving another
block's line away lowers the lift, so water may no longer get over a ridge to the starved block. `fit` allows
that move and has no comment for it. So whenever shortfalls are left, run `check` on the new plan.

An estate of 200 blocks and 400 timer lines takes a few seconds. It can take half a minute if the lines
start at odd minutes and nearly every move is ruled out by the reservoir or by a block's lost opening, or if
each move makes room for just one more. If such lines also start a dozen times a day, it can take two
minutes.

## Writing a plan

    reservoir Dam elevation=100 capacity=150000
    losses pvc75 5000:0.2 10000:0.8 15000:1.7
    curve small 0:48 8000:45 16000:38

    pump  DamPump from=Dam curve=small
    pipe  Main    from=DamPump length=400 losses=pvc75 elevation=106
    block Merlot  from=Main elevation=103 flow=8000 needs=15

    timer Merlot Mon,Thu 05:00 for 3h   # a comment
    refill 1000 daily 10:00 for 7h

Flows are in whole liters per hour, and volumes in whole liters. Lengths, elevations and pressures are
in meters, with up to three decimals. (10 m of pressure is 0.98 bar, or 14.2 psi.) A name is one word,
and a line can only name what's above it.

| Line | Meaning |
|-|-|
| `reservoir NAME elevation= capacity= [start=]` | The one source. Give the elevation of its lowest water level. It starts full unless `start` says otherwise. `start` is the level at Monday 00:00 of week 1, which begins with the programs already under way: the timers and refills that run on from the Sunday before count. |
| `losses NAME FLOW:METERS …` | The pressure that 100 m of one kind of pipe loses, at rising flows. |
| `curve NAME 0:METERS FLOW:METERS …` | The pressure that a pump adds, at rising flows. |
| `pump NAME from= curve= [limit=]` | It's overloaded above the flow `limit`, which is the curve's end by default. |
| `pipe NAME from= length= losses= elevation= [suction=]` | `elevation` is at its far end, so end a pipe at each ridge. `suction` is how far below zero its pressure may fall, from 0 to 10, as in a siphon or when it leads up to a pump. |
| `valve NAME from= state=` | The state is `open`, `closed`, or `timed`, which is open just while one of its own lines, or a line that `opens` it, runs. |
| `block NAME from= elevation= flow= needs=` | It draws `flow` while one of its timers runs, and is starved below the pressure that it `needs`. |
| `timer NAME DAYS TIMES for DURATION [opens VALVE] [fixed]` | Opens a block or a timed valve, which may have several such lines. With `opens`, a block's line holds that valve open too. A `fixed` line never moves, and nor does a valve's. |
| `window DAYS TIMES for DURATION` | Hours that a line may move into, such as a night tariff's. Several add up, and one may run past the week's end. With none, any hour will do. |
| `refill FLOW DAYS TIMES for DURATION` | Water that comes into the reservoir. Several lines add up. |
| `allowance LITERS` | The most that the blocks may draw in a week. There's no cap by default. |
| `season WEEKS` | How long the reservoir has to last. By default that's forever. A run that begins in the last week has to finish, but one that would begin after it doesn't count. |

DAYS are like `daily`, `Mon,Thu` or `Sat-Mon`, TIMES like `05:00` or `05:00,17:30`, and a DURATION like
`45m` or `2h30m`, up to a week. Flows go up to a billion, volumes to a trillion, meters to 100,000 and a
season to a million weeks. The blocks' flows may add up to a trillion, and so may the refills'.
[NOTES.md](NOTES.md) has the finer rules.

A block behind a timed valve needn't have each run written twice. This does the work of the example's two
Sunday lines:

    timer Syrah Sun 22:00 for 8h opens HillGate

`opens` names one timed valve between the reservoir and the block. The line holds it open during each of
its runs, for every block beyond it, and other valves on the way stay as they are. Several lines may open
one valve, and it may have lines of its own as well, or none. The line is still the block's, so it isn't
listed among a closed valve's own lines.

## What's proved, and what's tested

The proofs start from a plan that has been read, and stop at the findings and figures, before they're
put into words. They hold for every such plan and every minute of the week. In all of them, a block
*draws* its full flow whenever its timer runs and no valve shuts it off, even if the pressure is too low
or no water gets there.

Proved of the pipes and timers:

- The flow in each pipe is the sum of the open outlets beyond it.
- A timed valve is open just when one of its own lines, or a line that opens it, is running.
- A block receives nothing while any valve upstream is closed, by hand or because no line holds it open.
- In an accepted plan, no timer works a valve that's set by hand. Each `opens` is on a block's line, and
  names a timed valve on the way to that block.
- A timer's or a refill's run that passes the week's end covers the start of the next week.
- The week is divided into periods with no gap or overlap, and each one's figures hold in all its minutes.
  Its draw is the sum of all open outlets, and its refill is the sum of the refill lines that are running.
- A part's pressure is the fall from the reservoir, plus each pump's lift and less each pipe's loss on
  the way. Those are read along straight lines between the tables' points, and rounded against the supply.
  Where there's no pressure, the first closed valve is blamed, or else the first part that water doesn't
  get through.
- Every starved block and every overloaded pump or pipe is found, in just the minutes when it is so,
  with the right figures and just the timer lines that NOTES.md says compete.

Proved of the reservoir and the allowance:

- No water appears or vanishes in the reservoir. Its levels in week 1 and its first dry week, or that it
  has none, are what following it a minute at a time, week after week, would give.
- Every minute that's listed as dry is dry, and is listed with just the lines that draw in it. The list has
  all of the first dry week's, and those of its programs that run on into the next week, up to the season's
  end. It has no later ones.
- After the season's last Sunday, only the runs that began before then count toward a dry minute that's
  listed, and only their lines are named. The totals assume that the programs keep repeating.
- The liters that the first dry week and the next are short, and the next one's dry time, are what
  following each minute would give. No later week is more liters short than that next one, or dry for
  longer. If it isn't dry, no later week is.
- The allowance is found to be overdrawn just when it is: by the right number of liters, in just the
  minutes that draw beyond it, and with just the lines that draw at some time in the week.
- No draw or refill is so large that a week of it wouldn't fit in 64 bits.

Proved of `check`, `timeline` and `at`:

- `check` passes a plan just when nothing is starved or overloaded, the allowance isn't overdrawn and the
  reservoir lasts the season. A block with no timer doesn't count as starved.
- Each period's Supply in `timeline` is the first of `dry`, `short` and `over` that holds in any of its
  minutes in week 1, or else `ok`. In an `ok` period, all that `check` can list is a later dry week.
- `at` warns of just what `check` lists for that minute: the same starved blocks, overloads, dry weeks and
  overdraft, with the same figures.
- The totals give each block the time that it draws in a week.

Proved of `fit`:

- No block draws for less time in the week, and nothing is starved or overloaded in a minute when it
  wasn't. But a block that was already starved may get less pressure than before, or no water at all, as
  behind a pump whose curve rises.
- A block draws in every minute that it did, unless one of its own lines has moved.
- The allowance is overdrawn by no more liters.
- If the reservoir lasted the season, it still does. If it still doesn't last, its first dry week is later, or
  the same and no more liters short. The weeks after that one, or after the season, may be worse.
- It moves only blocks' lines that clash and aren't `fixed`, and all of a line's runs alike.
- The shift that it finds for a line is the smallest that the seven rules in NOTES.md allow, and the earlier
  of a tie. The seventh, that no other block is shut off, only ever holds back a line with `opens`.
- In the fitted plan, `check` finds no clash for any moved line. "No room" is said of just the lines that
  may move and still clash, and none of them has an allowed shift. So fitting it again moves nothing.
- It tells of just the blocks that draw for longer than before, and just those that are dry for longer in a
  whole week of the season, with the first such week and the right times. The hours that run on after the
  season aren't compared.
- It passes the fitted plan just when `check` would.

Only tested:

- Reading the plan, and refusing a mistake, such as too much suction, with its line number.
- That what comes back is listed once, with touching times joined, and the order of everything.
- That `at` gives each warning once, and in order.
- The liters that the totals say the blocks draw, and the Blocks column of `timeline`.
- That `fit` takes the lines from last to first, and its count of the shortfalls that are left.
- That `fit` keeps the plan's other bytes, and that `check` and `fit` accept what it prints and read it as
  the fitted plan.
- That a large plan that's full of faults is checked quickly, and that `fit` finishes, in seconds.
- Rounding for print, the wording, and handing the exit code to the shell.

Besides examples, all that `check`, `timeline`, `at` and `fit` print is compared with a slow, separate
model's, apart from the order of the shortfalls. Its generated vineyards have nine parts, one loss table
and one pump curve, seven timer lines with up to four runs at any minute, and up to three refill lines.
They may have lines that open valves, an allowance and a season, and for `fit`, fixed lines and up to two
windows.

Overflow, indexes, the shape of each table and curve, that a block feeds nothing, that some block draws
through each part at fault and that a moved line's words are in the file are checked at run time. The
proofs don't rule out a stop at one of those checks.
