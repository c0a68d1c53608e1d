# Notes

## Rules that must always hold
1. The flow in each pipe equals the sum of the open outlets beyond it, in whole liters per hour.
2. A block receives nothing while any valve upstream is closed. A timed valve is open in just the minutes when
   one of its own lines, or a line that opens it, is running.
3. Every minute of the week is checked with the valves as they then stand, and a program that runs past the
   week's end is checked against the next week's start.
4. Every starved block and overloaded pump or pipe is reported, at the right times, with the timer lines that
   compete for the water.
5. The reservoir never gains or loses water on paper, and is called dry just when it can't meet the draw. No dry
   minute that's listed counts the draw of a run that begins after the season.
6. What the report says of later weeks is true. If week N is the first dry one, no later week is more liters
   short, or dry for longer, than week N+1.
7. A mistake in the plan is refused with its line number, and never checked as something else.
8. `timeline` never says "ok" of a period in which `check` lists a shortfall for week 1, and `at` warns of just
   what `check` lists for that minute.
9. `fit` never makes a plan worse. No block draws for less time, and nothing is starved or overloaded in a minute
   when it wasn't. The allowance and the reservoir fare no worse, as the rules for a shift put it.
10. `check` accepts the plan that `fit` prints, and finds no clash for any moved line. Running `fit` on it moves
    nothing.
11. `fit` tells of every block that it leaves drawing for longer, or dry for longer in a week of the season.

## Other rules that a user would notice
These are the ones that neither SPEC.md nor README.md gives.

### Reading a plan
- Only the first mistake is reported.
- Day names may be in any case or in full. All other words are case-sensitive.
- A line ends at LF or CR LF. Any other line break inside it, such as U+2028, is refused, even in a comment.
- Only a block's line may have `opens`. The word after it is always the valve's name, even if it's `fixed`.

### Time
- A run includes its first minute and not its end, so back-to-back programs don't overlap.
- Every week has 168 hours: clock changes are ignored.
- Overlapping runs of one block, or of one refill line, don't add up.

### The network
- A pump runs whenever water reaches it. Pumps and valves stand at the elevation where the part that feeds them
  ends, and a valve loses no pressure.
- A line that `opens` a valve holds it open even while its block is shut off by another.
- An open block is starved if it's behind a closed valve, or beyond a pipe whose end is below zero pressure by
  more than its `suction`, however low the block lies.
- Nothing is guessed past the end of a loss table or a pump curve. The pipe or pump is reported as overloaded,
  and the open blocks beyond it as starved.
- Losses, demands and shortages are rounded up. Pump lift, pressures and reservoir levels are rounded down.

### The reservoir and the allowance
- The reservoir is dry in a minute whose draw it can't meet in full, so ending exactly empty is fine. A refill
  that doesn't fit is lost.
- After the season's last Sunday 24:00, refills run and valves are open as in any week, whichever line opens them.
- The allowance is a cap on each week's draw, from Monday 00:00 to Sunday 24:00, whatever the reservoir holds.

### The reports
- The lines named are those of the blocks that are drawing: through the part, for an overload; through any pipe
  or pump on its way, for a starved block; anywhere, for a dry reservoir; and at any time in the week, for the
  allowance.
- For a block behind a closed valve, the closed one nearest the reservoir is named, with all its own timer lines
  and the running lines of the blocks that it shuts off.
- A line is quoted whole. `opens` is no reason to name it, and only `fit` takes notice of `fixed` or a window.
- Problems that come at once with the same timer lines are one shortfall, in the plan's order. It lists all the
  times when just those problems come with the same figures. So one overload may be spread over several
  shortfalls, if what comes with it changes.
- A dry time is listed under the week that it falls in. So a dry spell is cut at Sunday 24:00, unlike the
  shortfalls that come every week.
- The totals' line on the week after the first dry one covers all of that week: the liters that it's short and
  how long it's dry, or else that no later week is dry.
- The totals say "never" of a block that doesn't draw, such as one with no timer.
- Any warnings of `at` come last, after one blank line, in the words of `check`: each starved block and
  overloaded pump or pipe in the plan's order, then the dry weeks in rising order, and then the allowance.

### The rules for a shift
`fit` moves a line if it clashes as the plan then stands, and goes through the lines again until a whole pass
moves nothing. A shift goes around the week's end if need be. It's allowed if, with the other lines as they then
stand:

1. All the line's start times change by the same number of days, even on a `daily` line.
2. Every minute of its runs is in a window, if there are any, and in no run of that block's other lines.
3. It no longer clashes.
4. No block is starved, and no pump or pipe overloaded, in a minute when it wasn't before this move.
5. The allowance is overdrawn by no more liters than before this move.
6. If `check` lists the reservoir, it did before this move too, and the totals' first dry week is now later, or
   the same and no more liters short. The weeks after the first dry one aren't looked at.
7. No other block is shut off in a minute when it drew before this move.

### What `fit` prints
- A moved line's times are written as HH:MM, in their old order. Its DAYS stay as written if the set of days is
  the same, and are otherwise listed from Monday on.
- It ends the plan's last line if need be. That line end and its own comments' are LF, even in a plan that has
  CR LF.
- The comments on blocks compare the given plan with the fitted one, and come just before "Shortfalls left". Each
  kind is in the plan's order of blocks, and zero is written `0h00m`. They change neither the count nor the exit
  code.
- A block is dry in a minute when it draws and the reservoir is dry. With no season, every week is compared.
