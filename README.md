# Irrigation Program Checker

Runs a vineyard's valve timers over its pipe network on paper. It reports starved blocks, overloaded
pumps and pipes, the hours when the reservoir is dry and an overdrawn allowance, each with the timer
lines that compete for the water.

Build it with `stet release -o out/irrigation`, and then:

    out/irrigation check examples/hillside.plan           # what falls short, and the week's totals
    out/irrigation timeline examples/hillside.plan        # the week, divided at every valve change
    out/irrigation at examples/hillside.plan Mon 05:30    # every flow and pressure in one minute

The [first one's report](examples/hillside.report) begins with a Sunday night program that runs into
Monday's:

    Block Syrah is starved: it gets 9.27 m, and needs 15 m.
      when: Mon 05:00-06:00
      line 18: timer Merlot Mon,Thu 05:00 for 3h
      line 21: timer Syrah Sun 22:00 for 8h

A plan named `-` is read from standard input. The exit code is 1 if `check` finds a shortfall, 2 for a
mistake in the plan or the command, 3 if the output couldn't be written, and otherwise 0.

## Writing a plan

    reservoir Dam elevation=100 capacity=150000
    losses pvc75 5000:0.2 10000:0.8 15000:1.7
    curve small 0:48 8000:45 16000:38

    pump  DamPump from=Dam curve=small
    pipe  Main    from=DamPump length=400 losses=pvc75 elevation=106
    block Merlot  from=Main elevation=103 flow=8000 needs=15

    timer Merlot Mon,Thu 05:00 for 3h   # a comment
    refill 1000 daily 10:00 for 7h

Flows are in whole liters per hour, and volumes in whole liters. Lengths, elevations and pressures are
in meters, with up to three decimals. (10 m of pressure is 0.98 bar, or 14.2 psi.) A name is one word,
and a line can only name what's above it.

| Line | Meaning |
|-|-|
| `reservoir NAME elevation= capacity= [start=]` | The one source. Give the elevation of its lowest water level. It starts full unless `start` says otherwise. |
| `losses NAME FLOW:METERS …` | The pressure that 100 m of one kind of pipe loses, at rising flows. |
| `curve NAME 0:METERS FLOW:METERS …` | The pressure that a pump adds, at rising flows. |
| `pump NAME from= curve= [limit=]` | It's overloaded above the flow `limit`, which is the curve's end by default. |
| `pipe NAME from= length= losses= elevation= [suction=]` | `elevation` is at its far end, so end a pipe at each ridge. If it leads up to a pump, `suction` is how far below zero its pressure may fall. |
| `valve NAME from= state=` | The state is `open`, `closed`, or `timed`, which is open only while one of its timers runs. |
| `block NAME from= elevation= flow= needs=` | It draws `flow` while one of its timers runs, and is starved below the pressure that it `needs`. |
| `timer NAME DAYS TIMES for DURATION` | Opens a block or a timed valve, which may have several such lines. |
| `refill FLOW DAYS TIMES for DURATION` | Water that comes into the reservoir. Several lines add up. |
| `allowance LITERS` | The most that the blocks may draw in a week. There's no cap by default. |
| `season WEEKS` | How long the reservoir has to last. By default that's forever. |

DAYS are like `daily`, `Mon,Thu` or `Sat-Mon`, TIMES like `05:00` or `05:00,17:30`, and a DURATION like
`45m` or `2h30m`, up to a week. Flows go up to a billion, volumes to a trillion, meters to 100,000 and a
season to a million weeks. [NOTES.md](NOTES.md) has the finer rules.

## What's proved, and what's tested

Proved, for every plan once it has been read:

- In any minute, the flow in each pipe is the sum of the open outlets beyond it.
- A block receives nothing while any valve upstream is closed, by hand or because none of its timers is
  running.
- A timer's run that passes the week's end covers the start of the next week.
- Dividing the week by a list of runs leaves no gap or overlap, and none of those runs starts or stops
  inside a period. That the list has every timer and refill in it is only tested.
- Within a period, no water appears or vanishes in the reservoir, it stays between empty and full, and
  it's dry from just the first minute that it can't supply. Carrying its level from period to period and
  from week to week is only tested.
- Given its pressure, an open block passes just when that's known and enough. Given its flow, a pump
  passes just when that's within its limit.

Only tested: reading the plan, the pressures, which timer lines are named, the first dry week, the
allowance, and gathering and printing the report. Besides examples, the findings are compared with a
slow, separate model's on generated vineyards. Overflow and indexes are checked at run time.
