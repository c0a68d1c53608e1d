# Reviews

## 2027-01-08, at 1f58464 (after `opens`)

No bug found.

### What was tried
- 5,000 random plans against a new model, written apart from the project's own: the minutes and lines that
  `check` gives for each starved or overloaded part, the blocks' hours, every byte that `fit` prints (900
  moves), and `fit` on its own output. They had nested valves, `opens`, windows, rising pump curves, runs past
  the week's end, CR LF, a byte-order mark, and parts named `fixed`, `opens` and `for`. Nothing differed.
- 49 odd or mistaken lines, a plan cut short at every byte, and 4,000 with words swapped or figures at their
  limits, of which 365 were still plans. None panicked.
- A plan given twice over, through a link and through a pipe, and output to a full disk.
- `fit` on 200 blocks and 400 lines at odd minutes, with 1 to 24 starts a day, held back by the pumps or by
  the reservoir: 2 to 22 s.

### For the owner to decide
Each of these keeps the rules in NOTES.md, but could hurt a user.

1. **`fit` can take all of a block's water, if the block was already starved.** Rule 4 only asks whether a
   block is starved, and rule 7 counts time as drawing even if no water gets there.

       reservoir Dam elevation=100 capacity=100000
       losses t 1000:1 2000:30
       valve V from=Dam state=timed
       valve W from=V state=timed
       block A from=W elevation=80 flow=1000 needs=15
       pipe P from=V length=100 losses=t elevation=85
       block C from=P elevation=85 flow=1000 needs=15
       block D from=P elevation=85 flow=1000 needs=15
       timer W Mon 04:00 for 1h
       timer C Mon 04:00 for 2h
       timer D Mon 04:00 for 1h
       timer A Mon 05:00 for 1h opens V
       season 1

   C gets 14 m of its 15 from 05:00 to 06:00. `fit` moves A to 04:00. Now C is shut off from 05:00, and
   before that "the pressure falls to -15.00 m in pipe P". `check` reports both, but `fit` only says that C
   has no room, and the shortfalls go from 3 to 2. Should a move be refused if it shuts off a block in a
   minute when it drew?
2. **Rule 7 isn't in the ticket,** and is still the open question in NOTES.md. Put two blocks on one pipe
   behind V, with High always 1 m short, and write `timer High Mon 05:00 for 1h` and
   `timer Low Mon 05:00 for 1h opens V`. The six rules would move Low to 04:00 and shut High off. Both get
   "No room".
3. **`fit` is slow where rule 7 refuses everything and lines start often.** With 100 such pairs, each with
   lines for Mon-Fri and Sat,Sun at odd minutes, it took 14 s with one start a day, 40 s with 4 and 109 s with
   12. README.md said half a minute. It isn't counted as a bug, since half of that estate can never be watered.
4. **`fit` doesn't guard the reservoir after the season.** With `season 4`, moving a half-shut-off line wholly
   into its valve's hour turned "it never runs dry" into "it first runs dry in week 20", with
   "Shortfalls left: 0". Should `fit` say so? (That it ignores the weeks after the first dry one is settled.)
5. **`fit plan > plan` loses the plan,** since the shell empties the file first. `fit` then says "there's no
   reservoir line". Should there be a way to fit a plan in place?

## 2027-01-08, at 3a92198 (the same code, where the first review didn't look)

No bug found.

### What was tried
- About 3,000 random plans against a new model that follows the reservoir a minute at a time: the dry and
  overdrawn minutes with their lines, the totals, the exit code, every column of `timeline`, and the warnings
  of `at`. They had seasons, refills, runs past the week's end, and volumes within a liter of the demand.
  1,883 ran dry. Nothing differed.
- 15 kinds of space or control character at 7 places in a line that `fit` moves, 18 odd names, in several
  scripts, and 34 odd spellings of numbers, days, times and durations. Each was read rightly or refused.
- UTF-16 and CR-only files, a folder, a link to itself, odd file names, closed standard streams and
  `fit plan >> plan`. README.md's build command works on a fresh clone.
- `fit` on 200 blocks and 400 lines, with up to 2,000 pipes, a long overloaded main, a night window, or up to
  96 starts a day: 40 s at most. `check` took 5 s at most.

### For the owner to decide
These too keep the rules in NOTES.md, but could hurt a user. The five above still stand.

6. **When the reservoir runs dry, `fit` can give all of one block's water to another,** even if the loser's
   line is `fixed`. Rule 6 counts the liters short, and not whose they are. Unlike 1, this needs no valve.

       reservoir Dam elevation=100 capacity=16000
       curve c 0:48 16000:38
       pump P from=Dam curve=c limit=10000
       block A from=P elevation=100 flow=8000 needs=15
       block B from=P elevation=100 flow=8000 needs=15
       timer A Mon 05:00 for 2h fixed
       timer B Mon 05:00 for 2h
       refill 16000 Sun 12:00 for 1h

   Each block gets an hour's water. `fit` moves B to 03:00, and now the reservoir is dry for all of A's run,
   in every week. `check` lists those hours, but `fit` doesn't mention A, and the shortfalls go from 2 to 1.
   Should a move be refused if it leaves another block dry for longer?
7. **`fit` can double a block's water, and doesn't say so.** In that plan, make the capacity 1000000, put
   `season 4` in place of the refill, and write B's line twice. Overlapping runs don't add up, so B draws for
   2 hours. `fit` moves one copy to 03:00 and the other to 07:00, with "Shortfalls left: 0". B now gets
   32,000 L a week, where it got 16,000. Should `fit` say when a block's hours change?
8. **A run after the season's end can fail a plan whose water lasts.** While any block's line runs on from the
   last Sunday, the runs that would start on that Monday count too.

       reservoir Dam elevation=130 capacity=8500
       block A from=Dam elevation=100 flow=8000 needs=15
       block B from=Dam elevation=100 flow=10 needs=15
       timer A Mon 05:00 for 1h
       timer B Sun 22:00 for 8h
       season 1

   The season takes 8,140 L, with B's last run finished. But `check` counts a second run of A, says "dry in
   week 2" at Mon 05:02-06:00, and exits with 1. With B on Saturday, it passes. Should a run that starts after
   the season count?
9. **`at` gives no warning of an overloaded pump or a block with too little pressure,** though it does for the
   reservoir and the allowance. On 7's plan before `fit`, `at` Mon 05:30 shows P at 16,000 L/h, with no word of
   its limit of 10,000. A user could take the lack of a warning for "all is well". Should it warn of those too?
10. **A plan that has lost its timers passes.** The first 17 lines of examples/hillside.plan get "0 shortfalls
    found" and exit code 0. Only the totals' "never" shows that no vine is watered. Should `check` say more?
11. **`fit` takes minutes on a crowded estate five times the size that was asked for.** With two twice-weekly
    lines a block, at odd minutes, and one pump that's too small, 500 blocks took 29 s and 1,000 took 380 s,
    where `check` took 0.3 s. On quarter hours, 1,000 took 60 s. Are estates that large expected?
