# Reviews

## 2027-01-07, at 92ff225, after `undo` was added
**No bug found.**

### What was tried
- 3,000 random games at every size (448,000 lines, with 51,000 undos that took a line back and 6,000
  clash reports) against a new model of the rules. All agreed, leaving spacing aside. Hints and clash
  lists were checked for being true, and wins for their counts. The 23 given cases match exactly.
- 1,200 more robots, each checked for fairness and its numbers of moods and faces.
- Names such as `all`, `3` and `undo`, wide and invisible characters, bad UTF-8, a byte-order mark,
  CR LF, no last line break, huge line numbers, bad options, a full disk, the game's own output as
  input, and playing live through a terminal and a pipe.
- Large games. A million remarks on one line, with `log` and a win, take 2.5 s, and a clash that runs
  through 3,000 moods 2.6 s. The slowest was saying 1,000 remarks, drawing a mood for each line, and
  undoing them all: 35 s for the 2,000 lines, against 0.7 s for 300 moods. That's under 20 ms a line
  on average, on a chart that nobody would type, so it isn't counted as a bug.

### For the owner to decide
These all do as NOTES.md says, but could hurt a player. The first matters most. Each uses `--seed 7`.

1. **`undo` after a mistyped remark takes back something else.** Type `mood calm -~- calm ? ?`,
   `mark 0 calm`, `bad` and `undo`. The remark stays, and the reply is `Took back: mark 0 calm`. It
   doesn't say that a remark can't be unsaid, and there's no redo, so the line has to be typed again.
   This is the open question in NOTES.md.
2. **An arrow to an undrawn mood counts as blank, even though it has a name.** After
   `mood calm -~- glum ? ?`, `good` and `mark all calm`, `fill` replaces `good -> glum` with
   `good -> calm`, and doesn't say that it replaced anything. `undo` brings it back. And after
   `mood a -~- x x x` and `mood b -~- x x x`, `apart a b` says that nothing tells them apart "yet",
   though no drawing of `x` could.
3. **Two names can look the same.** `calm`, and `calm` with a no-break or zero-width space after it,
   are two moods, which `chart` shows alike. So are the two ways of encoding `é`. Pasted text can do
   this.
4. **A chart can win with wrong guesses on it.** Draw `mood wrong -~- wrong wrong wrong` beside the
   right four moods, and type `mark 0 wrong`, `bad` and `test`. It wins, though the marks clash.
5. **The printed seed gives the answer away.** `reveal` in a second run shows a chart that wins the
   first, with no hint counted.

## 2027-01-07, at 6508fcf, a second look where the first didn't
**No bug found.**

### What was tried
- 600 games, 100 at each size, by a player that goes only by the replies. It marks its guesses, uses
  `fill`, and says the runs that `test` and `hint` give. It won them all, in 39 tests at most, and
  each run that came with a face did as its reply said.
- 13,500 hints, for the mood and lookalike that they pick, the "last seen" line, and naming no mood.
  900 wins with the robot's own names shuffled and a second name for each mood, for how the names
  are matched, and how `chart` lines up wide and combining characters.
- Every Unicode character in a name, through `mood`, `chart` and `undo`. Each is kept or refused.
- The 15 cases of the two earlier tickets, from the history, and this ticket's 8. All match exactly.
- A player who is idle for 11 minutes, and a pager that stalls as long. Suspending, resizing, hanging
  up, Ctrl-D in mid-line, a non-blocking terminal, a socket, closed input or output, and output
  that's appended to the input file. 300 random games were met again by their printed options.
- The marks ticket's limit of a second for each reply at 1,000 marked lines, with wrong marks, a mood
  for each line, and one remark repeated. The slowest reply took 0.24 s.

### For the owner to decide
These are new, and none breaks a rule in NOTES.md, but each could mislead a player. The first matters
most. Each uses `--seed 7`.

1. **A right arrow can be blamed.** Type `mood a -~- a ? ?` and `bad joke good`. The reply says `Your
   chart didn't expect that face`, and `chart` says that it disagrees at line 3. But the one arrow
   is right. The robot was in a lookalike that isn't drawn yet, and after a blank the game takes it
   to be in a drawn one. Nothing says that a mood may be missing, so a player may rub the arrow out.
2. **A clash can last unseen.** Type `good bad joke good joke bad`, `mood calm -~-`, `mark all calm`
   and `deduce`, which blames lines 0 and 3. `mark 3 ?` then says just `Rubbed out 1 mark.`, as it
   would if that had ended the clash, and `log` doesn't mention one. Lines 1 and 5 still clash, which
   only `deduce` or `fill` will say.
3. **Saying a test's run may show nothing wrong.** Type `mood a -~- a a a`, `mood b -~- a c c`,
   `mood c --- a a a` and `test`, which gives `bad` from a and `joke` from b. Say either, or both in
   that order, and the chart expects every face, since each run only rules out its own mood. The
   reply doesn't say that the other run is stale once one is said. It takes a second counted test to
   get a run that the chart fails.
4. **Commas between arrows become part of the names.** `mood a -~- a, b, a` replies
   `good -> a,   bad -> b,   joke -> a`, which reads like a list, but `a,` and `b,` are undrawn moods.
   A right chart that's typed this way loses a counted test, with "has no answer for this run". The
   same goes for `A` in place of `a`. `test` doesn't name the undrawn moods, though `chart` does.
