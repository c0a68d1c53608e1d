# Notes

## Open questions about the spec
- **What is the "water allowance"?** It's taken to be a cap on the liters that the blocks draw from
  Monday 00:00 to Sunday 24:00, apart from what the reservoir holds. If it's really a delivery into
  the reservoir, write it as a `refill` line.
- **How far ahead is the reservoir followed?** The week repeats and the level carries over, so a
  reservoir that loses a little each week is reported, unless a `season` line ends the watering first.
- **Does a starved block draw less?** No. The spec says that a pipe's flow is the sum of its open
  outlets, so an open block counts in full even at low pressure or from a dry reservoir.
- **What happens past the end of a loss table or a pump curve?** Nothing is guessed. The pipe or pump
  is reported as overloaded, and the open blocks beyond it as starved.

## Rules that must always hold
1. The flow in each pipe equals the sum of the open outlets beyond it, in whole liters per hour.
2. A block receives nothing while any valve upstream is closed.
3. A program that runs past the week's end is checked against the next week's start.
4. No valve change is missed: every minute of the week is checked with the valves as they then stand.
5. The reservoir never gains or loses water on paper, and is called dry just when it can't meet the draw.
6. Every starved block and overloaded pump is reported, at the right times, with the timer lines that
   compete for the water.
7. A mistake in the plan is refused with its line number, and never checked as something else.
