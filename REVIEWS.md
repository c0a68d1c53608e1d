# Reviews

## 2027-01-08, at 1f58464 (after `opens`)

No bug found.

### What was tried
- 5,000 random plans against a new model, written apart from the project's own: the minutes and lines that
  `check` gives for each starved or overloaded part, the blocks' hours, every byte that `fit` prints (900
  moves), and `fit` on its own output. They had nested valves, `opens`, windows, rising pump curves, runs past
  the week's end, CR LF, a byte-order mark, and parts named `fixed`, `opens` and `for`. Nothing differed.
- 49 odd or mistaken lines, a plan cut short at every byte, and 4,000 with words swapped or figures at their
  limits, of which 365 were still plans. None panicked.
- A plan given twice over, through a link and through a pipe, and output to a full disk.
- `fit` on 200 blocks and 400 lines at odd minutes, with 1 to 24 starts a day, held back by the pumps or by
  the reservoir: 2 to 22 s.

### For the owner to decide
Each of these keeps the rules in NOTES.md, but could hurt a user.

1. **`fit` can take all of a block's water, if the block was already starved.** Rule 4 only asks whether a
   block is starved, and rule 7 counts time as drawing even if no water gets there.

       reservoir Dam elevation=100 capacity=100000
       losses t 1000:1 2000:30
       valve V from=Dam state=timed
       valve W from=V state=timed
       block A from=W elevation=80 flow=1000 needs=15
       pipe P from=V length=100 losses=t elevation=85
       block C from=P elevation=85 flow=1000 needs=15
       block D from=P elevation=85 flow=1000 needs=15
       timer W Mon 04:00 for 1h
       timer C Mon 04:00 for 2h
       timer D Mon 04:00 for 1h
       timer A Mon 05:00 for 1h opens V
       season 1

   C gets 14 m of its 15 from 05:00 to 06:00. `fit` moves A to 04:00. Now C is shut off from 05:00, and
   before that "the pressure falls to -15.00 m in pipe P". `check` reports both, but `fit` only says that C
   has no room, and the shortfalls go from 3 to 2. Should a move be refused if it shuts off a block in a
   minute when it drew?
2. **Rule 7 isn't in the ticket,** and is still the open question in NOTES.md. Put two blocks on one pipe
   behind V, with High always 1 m short, and write `timer High Mon 05:00 for 1h` and
   `timer Low Mon 05:00 for 1h opens V`. The six rules would move Low to 04:00 and shut High off. Both get
   "No room".
3. **`fit` is slow where rule 7 refuses everything and lines start often.** With 100 such pairs, each with
   lines for Mon-Fri and Sat,Sun at odd minutes, it took 14 s with one start a day, 40 s with 4 and 109 s with
   12. README.md said half a minute. It isn't counted as a bug, since half of that estate can never be watered.
4. **`fit` doesn't guard the reservoir after the season.** With `season 4`, moving a half-shut-off line wholly
   into its valve's hour turned "it never runs dry" into "it first runs dry in week 20", with
   "Shortfalls left: 0". Should `fit` say so? (That it ignores the weeks after the first dry one is settled.)
5. **`fit plan > plan` loses the plan,** since the shell empties the file first. `fit` then says "there's no
   reservoir line". Should there be a way to fit a plan in place?
