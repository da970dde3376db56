# Reviews

## 2027-01-07, at 92ff225, after `undo` was added
**No bug found.**

### What was tried
- 3,000 random games at every size (448,000 lines, with 51,000 undos that took a line back and 6,000
  clash reports) against a new model of the rules. All agreed, leaving spacing aside. Hints and clash
  lists were checked for being true, and wins for their counts. The 23 given cases match exactly.
- 1,200 more robots, each checked for fairness and its numbers of moods and faces.
- Names such as `all`, `3` and `undo`, wide and invisible characters, bad UTF-8, a byte-order mark,
  CR LF, no last line break, huge line numbers, bad options, a full disk, the game's own output as
  input, and playing live through a terminal and a pipe.
- Large games. A million remarks on one line, with `log` and a win, take 2.5 s, and a clash that runs
  through 3,000 moods 2.6 s. The slowest was saying 1,000 remarks, drawing a mood for each line, and
  undoing them all: 35 s for the 2,000 lines, against 0.7 s for 300 moods. That's under 20 ms a line
  on average, on a chart that nobody would type, so it isn't counted as a bug.

### For the owner to decide
These all do as NOTES.md says, but could hurt a player. The first matters most. Each uses `--seed 7`.

1. **`undo` after a mistyped remark takes back something else.** Type `mood calm -~- calm ? ?`,
   `mark 0 calm`, `bad` and `undo`. The remark stays, and the reply is `Took back: mark 0 calm`. It
   doesn't say that a remark can't be unsaid, and there's no redo, so the line has to be typed again.
   This is the open question in NOTES.md.
2. **An arrow to an undrawn mood counts as blank, even though it has a name.** After
   `mood calm -~- glum ? ?`, `good` and `mark all calm`, `fill` replaces `good -> glum` with
   `good -> calm`, and doesn't say that it replaced anything. `undo` brings it back. And after
   `mood a -~- x x x` and `mood b -~- x x x`, `apart a b` says that nothing tells them apart "yet",
   though no drawing of `x` could.
3. **Two names can look the same.** `calm`, and `calm` with a no-break or zero-width space after it,
   are two moods, which `chart` shows alike. So are the two ways of encoding `é`. Pasted text can do
   this.
4. **A chart can win with wrong guesses on it.** Draw `mood wrong -~- wrong wrong wrong` beside the
   right four moods, and type `mark 0 wrong`, `bad` and `test`. It wins, though the marks clash.
5. **The printed seed gives the answer away.** `reveal` in a second run shows a chart that wins the
   first, with no hint counted.
