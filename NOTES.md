# Notes

## Open questions about the spec
- **Should the dry hours of later weeks be listed?** Only the first dry week's are, and it's often the
  mildest. With 6,999 L, a block that draws 1,000 L in an hour a day and a 20-week season, `check` fails,
  but lists one dry minute and "1 L short", though the next 19 weeks get nothing. It could list the
  season's last week too.
- **Does week 1 begin with what runs on from the Sunday before?** It does. So `season 1` charges a timer
  for `Sun 22:00 for 8h` with 14 hours, and a Sunday night refill is credited on the first Monday, which
  can let a plan pass. The alternative is a first week in which nothing has started yet.
- **Should `suction` be limited?** It's believed on any pipe and at any size, so that a siphon can be
  written. But `suction=40` then takes water over a 30 m ridge with no pump, where air pressure gives
  about 10 m. It could be refused above that, or on a pipe that leads to no pump.
- **Should `at` and `timeline` show all that `check` does?** `at` shows flows and pressures as if the
  reservoir had water. `timeline` shows week 1, and says "ok" while the allowance is overdrawn. Each
  could say so.
- **What is the "water allowance"?** It's taken to be a cap on the liters that the blocks draw from
  Monday 00:00 to Sunday 24:00, apart from what the reservoir holds. If it's really a delivery into
  the reservoir, write it as a `refill` line.
- **How far ahead is the reservoir followed?** The week repeats and the level carries over, so a
  reservoir that loses a little each week is reported, unless a `season` line ends the watering first.
- **Does a starved block draw less?** No. The spec says that a pipe's flow is the sum of its open
  outlets, so an open block counts in full even at low pressure or from a dry reservoir.
- **What happens past the end of a loss table or a pump curve?** Nothing is guessed. The pipe or pump
  is reported as overloaded, and the open blocks beyond it as starved.

## Rules that must always hold
1. The flow in each pipe equals the sum of the open outlets beyond it, in whole liters per hour.
2. A block receives nothing while any valve upstream is closed.
3. A program that runs past the week's end is checked against the next week's start.
4. No valve change is missed: every minute of the week is checked with the valves as they then stand.
5. The reservoir never gains or loses water on paper, and is called dry just when it can't meet the draw.
6. Every starved block and overloaded pump is reported, at the right times, with the timer lines that
   compete for the water.
7. A mistake in the plan is refused with its line number, and never checked as something else.

## Other rules that a user would notice
- A run includes its first minute and not its end, so back-to-back programs don't overlap. Every week has
  168 hours: clock changes are ignored.
- Overlapping runs of one block, or of one refill line, don't add up.
- Tables and curves are read along straight lines between their points. Rounding always goes against the
  supply: losses, demands and shortages up, and pump lift, pressures and reservoir levels down.
- A pump runs whenever water reaches it. Pumps and valves stand at the elevation where the part that
  feeds them ends, and a valve loses no pressure.
- If the pressure at a pipe's end is below zero by more than its `suction`, the open blocks beyond it are
  starved, however low they lie.
- A block whose timer runs behind a closed valve is starved. The closed valve nearest the reservoir is
  named, with all its timer lines and the running lines of the blocks that it shuts off.
- A block with no timer isn't a shortfall. The totals show that it never draws.
- The lines named are those of the blocks that are drawing: through the part, for an overload; through any
  pipe or pump on its way, for a starved block; anywhere, for a dry reservoir; and at any time in the week,
  for the allowance.
- Problems that come at once with the same timer lines are one shortfall, in the plan's order. It lists all
  the times when just those problems come with the same figures. So one overload may be spread over
  several shortfalls, if what comes with it changes.
- The reservoir is dry in a minute whose draw it can't meet in full, so ending exactly empty is fine. A
  refill that doesn't fit is lost.
- Dry hours are listed for the first week that has any, and for the next week's start while the blocks'
  programs run on into it. A season's last week runs on in the same way. Each time is listed under the
  week that it falls in, so a dry spell is cut at Sunday 24:00, unlike the shortfalls that come every week.
- Only the first mistake in a plan is reported. Day names may be in any case or in full, and all other
  words are case-sensitive.
- A line ends at LF or CR LF. Any other line break inside it, such as U+2028, is refused, even in a comment.
