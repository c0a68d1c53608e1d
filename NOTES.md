# Notes

## Rules that must always hold
1. The flow in each pipe equals the sum of the open outlets beyond it, in whole liters per hour.
2. A block receives nothing while any valve upstream is closed.
3. A program that runs past the week's end is checked against the next week's start.
4. No valve change is missed: every minute of the week is checked with the valves as they then stand.
5. The reservoir never gains or loses water on paper, and is called dry just when it can't meet the draw.
6. Every starved block and overloaded pump is reported, at the right times, with the timer lines that
   compete for the water.
7. A mistake in the plan is refused with its line number, and never checked as something else.
8. What the report says of later weeks is true. If week N is the first dry one, no later week is more
   liters short, or dry for longer, than week N+1.
9. `timeline` never says "ok" of a period in which `check` lists a shortfall for week 1.
10. `at` warns of just what `check` lists for that minute.
11. `fit` never makes a plan worse. No block draws for less time, and nothing is starved or overloaded in a
    minute when it wasn't. The allowance and the reservoir fare no worse, as the rules for a shift put it.
12. `check` accepts the plan that `fit` prints, and finds no clash for any moved line.
13. Running `fit` on its own output moves nothing.
14. A timed valve is open in just the minutes when one of its own lines, or a line that opens it, is running.
15. `fit` tells of every block that it leaves drawing for longer, or dry for longer in a week of the season.
16. No dry minute that's listed counts the draw of a run that begins after the season.

## Other rules that a user would notice
- A run includes its first minute and not its end, so back-to-back programs don't overlap. Every week has
  168 hours: clock changes are ignored.
- Week 1 begins with the programs already under way. `start` is the level at Monday 00:00, and the timers
  and refills that run on from the Sunday before count.
- The week repeats, and the reservoir's level carries over, until `season` ends it.
- The allowance is a cap on each week's draw, from Monday 00:00 to Sunday 24:00, whatever the reservoir
  holds.
- A starved block draws in full, at low pressure or from a dry reservoir. Only a closed valve stops it.
- Nothing is guessed past the end of a loss table or a pump curve. The pipe or pump is reported as
  overloaded, and the open blocks beyond it as starved.
- Overlapping runs of one block, or of one refill line, don't add up.
- Tables and curves are read along straight lines between their points. Rounding always goes against the
  supply: losses, demands and shortages up, and pump lift, pressures and reservoir levels down.
- A pump runs whenever water reaches it. Pumps and valves stand at the elevation where the part that
  feeds them ends, and a valve loses no pressure.
- If the pressure at a pipe's end is below zero by more than its `suction`, the open blocks beyond it are
  starved, however low they lie.
- A `suction` above 10 m is refused. Up to 10 is allowed on any pipe, so that a siphon can be written.
- A block whose timer runs behind a closed valve is starved. The closed valve nearest the reservoir is
  named, with all its own timer lines and the running lines of the blocks that it shuts off.
- A line that `opens` a valve is still its block's line, and is named just when it would be without `opens`.
  It isn't one of the valve's own lines. It holds the valve open even while its block is shut off by another.
- `opens` takes one name, that of a timed valve between the reservoir and the line's block. The word after
  `opens` is always that name, even if it's `fixed`. No valve's line, `window` or `refill` may have `opens`.
- A block with no timer isn't a shortfall. The totals show that it never draws.
- The lines named are those of the blocks that are drawing: through the part, for an overload; through any
  pipe or pump on its way, for a starved block; anywhere, for a dry reservoir; and at any time in the week,
  for the allowance.
- Problems that come at once with the same timer lines are one shortfall, in the plan's order. It lists all
  the times when just those problems come with the same figures. So one overload may be spread over
  several shortfalls, if what comes with it changes.
- The reservoir is dry in a minute whose draw it can't meet in full, so ending exactly empty is fine. A
  refill that doesn't fit is lost.
- Dry hours are listed for the first week that has any, and for the next week's start while the blocks'
  programs run on into it. A season's last week runs on in the same way. Each time is listed under the
  week that it falls in, so a dry spell is cut at Sunday 24:00, unlike the shortfalls that come every week.
- After the season's last Sunday 24:00, a block draws on the reservoir only in runs that began before then,
  and only their lines are named for a dry minute. Refills run, and valves are open, as in any week, whichever
  line opens them. The totals assume that the programs keep repeating.
- Whenever the totals name a first dry week, whatever the season, the next line covers all of the week
  after it: the liters that it's short and how long it's dry, or else that no later week is dry.
- A period's Supply in `timeline` is the first of these that holds: `dry` if it has a dry minute in week 1,
  `short` if a part is starved or overloaded, `over` if `check` lists any of its minutes for the allowance,
  and `ok`.
- If `check` lists a minute, `at` ends with one blank line and its warnings, in the words of `check`: each
  starved block and overloaded pump or pipe, in the plan's order, then the dry weeks in rising order, and then
  the allowance. It still exits with 0.
- Only the first mistake in a plan is reported. Day names may be in any case or in full, and all other
  words are case-sensitive.
- A line ends at LF or CR LF. Any other line break inside it, such as U+2028, is refused, even in a comment.
- Windows and `fixed` change nothing that `check`, `timeline` or `at` finds. A line is quoted whole,
  with any `opens` and `fixed`.
- A line clashes if `check` names it for a starved block or an overloaded pump or pipe. The reservoir, the
  allowance or lying outside the windows is no reason to move it.
- `fit` goes through the lines from last to first. It moves each block's line that isn't `fixed`, and clashes
  as the plan then stands, by the smallest allowed shift. Earlier wins a tie. It repeats that until a whole
  pass moves nothing.
- A shift moves all of a line's runs alike, by a multiple of 15 minutes, up to 84 hours either way, around the
  week's end if need be. The opening of a valve that it `opens` moves with it. It's allowed if, with the
  other lines as they then stand:
  1. All its start times change by the same number of days, even on a `daily` line.
  2. Every minute of its runs is in a window, if there are any, and in no run of that block's other lines.
  3. It no longer clashes.
  4. No block is starved, and no pump or pipe overloaded, in a minute when it wasn't before this move.
  5. The allowance is overdrawn by no more liters than before this move.
  6. If `check` lists the reservoir, it did before this move too, and the totals' first dry week is now
     later, or the same and no more liters short. The weeks after the first dry one aren't looked at.
  7. No other block is shut off in a minute when it drew before this move. Only a line with `opens` can
     break this rule.
- `fit` prints the plan byte for byte, but for the DAYS and TIMES of moved lines. Their times are written as
  HH:MM, in their old order. DAYS stay as written if the set of days is the same, and are otherwise listed
  from Monday on.
- Just before "Shortfalls left", `fit` has a comment for each block that draws for longer than in the given
  plan, whatever the reason, and then one for each that's dry for longer. Each kind is in the plan's order of
  blocks, and zero is written `0h00m`. They change neither the count nor the exit code.
- A block is dry in a minute when it draws and the reservoir is dry. `fit` compares each whole week of the
  season, or every week if there's no season, and names the first in which the block is dry for longer.
- `fit` ends the plan's last line if need be. That line end and its own comments' are LF, even in a plan that
  has CR LF. The comments of an earlier `fit` stay, like any others.
