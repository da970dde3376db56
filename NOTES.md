# Notes

## Open questions about the spec
None.

## Rules that must always hold
1. My chart wins if it behaves exactly like the robot, whatever I call its moods, and never
   otherwise. The run that I'm given for a wrong chart really exposes it, and no shorter run does.
   Marks have no say in either.
2. A test that counts never keeps quiet about a line of the transcript that my chart disagrees with.
3. Every robot has moods that wear the same face, and any two of its moods can be told apart.
   Whatever I've said, I can still get it into every one of them.
4. Only my remarks move the robot. Nothing resets it, and its rules never change during a game.
5. A seed that I pass on gives the same robot to anyone, in this version and in later ones.
6. The eyebrows are the only sign of the robot's mood. Beyond a test's verdict and runs, a hint and
   the answer, all that I'm told comes from the welcome, my transcript, my chart and my marks. That
   goes for what's deduced, and for any advice that's added to a reply, even to a test's.
7. Remarks that are suggested to tell two lookalike moods apart really do. `apart` calls two moods
   one if, and only if, no way of finishing my chart could tell them apart.
8. Whatever the game says follows from my marks really does. It reports a clash if, and only if,
   there's no explanation, and no line that changes my chart or marks leaves one unsaid.
9. After an `undo`, my chart and marks are exactly as they were before the line that it names. It
   never lowers the number of tests or hints that a win reports.

## Other rules
These are the rules that neither SPEC.md nor README.md gives.

### The robot
- A robot with N moods has N / 2 + 1 faces, rounded down.
- Its own names for its moods stay secret until a win or `reveal`. A hint points to a line of the
  transcript instead.
- A hint is about the nearest mood that has a lookalike, and the lookalike that was seen last.

### Typing
- A mood's name is any one word but `?`, and case matters in it. It doesn't in commands and remarks.
  A name is refused if it has a control character, a direction mark, U+FFFD or bytes that aren't
  UTF-8, since it couldn't be told from others when it's printed. Failing that, it's refused if it
  begins or ends with a comma. Any other name is kept byte for byte, even if it looks like another.
- Only ASCII white space separates words, so a no-break space is part of one. In a line of remarks,
  a comma does too. A line of commas alone is a mistake, and a mistake is quoted with its commas.
- `news` may follow `good` or `bad`. `exit` is another word for `quit`, and `?` for `help`.
- A blank line gets no reply. A line with a mistake in it does nothing, even if it begins with good
  remarks.
- The game ends with exit code 0 at a win, `reveal`, `quit` or the end of input, and nothing is
  saved. A bad option or unreadable input gives 2, output that can't be written 101, and a closed
  pipe 141.

### The chart
- An arrow may point to a mood that isn't drawn yet, and counts as blank until it is. So `fill` may
  replace it. But `chart` shows its name, so to `undo` it isn't the same as `?`: swapping one for
  the other is a change, and so is erasing a name that only arrows have.
- Drawing a mood again replaces its face, and replaces its arrows only if new ones are given. It
  keeps its row, and its marks too if the face is the same.
- After a blank arrow or an unexpected face, the robot may be in any of the chart's moods that wear
  the face that it showed. A mood is never ruled out if a walk through the chart gives the whole
  transcript and ends there.
- The line on a missing lookalike counts drawn moods, spare ones included. It comes just after the
  list of disagreements, or once after a line's remarks if any of their faces was unexpected.
- For `apart`, blanks don't count once a run has led both moods to the same drawn mood. Two blank
  arrows aren't the same mood, since finishing a chart may add moods to it.
- `apart` says "yet" only if no run tells the two apart, and gives a shortest run that meets a blank
  that counts. Ties go to good, then bad, then joke.

### Tests
- A chart wins if one of its moods behaves exactly as the robot does now. Spare moods do no harm,
  and rival guesses that are drawn side by side win if any of them is right.
- A chart can't win while a blank can be reached, but a blank predicts nothing. So a run exposes a
  chart only by making it predict the wrong face.
- A test doesn't show the face that the robot would really wear. The player has to say the run.
- If a test counts and is lost, its runs are followed by these lines, in order:
  - how to use the runs, if there are several, even if they're spelled the same;
  - the undrawn moods that `chart` lists, if the chart has no answer for some run, even those that
    no run meets;
  - the disagreements with the transcript that `chart` lists, if any, and any missing lookalike.
- Remarks, tests and hints are unlimited, and a win reports how many were used. All else is free,
  and so is a test of a chart that lacks the robot's present face.

### Marks and undo
- In `mark`, the last word is always the name, even if it's a number or `all`. Before it comes `all`
  by itself, in either case, or lines, which are digits only. A number of any length is a line, and
  zeros in front of it don't matter. Replies list lines in order, once each.
- A mark is refused for the first of these: a wrong form, a name that's refused, an undrawn mood,
  and then the first line typed that doesn't exist yet or, when marking, wears another face.
  So every mark is at a line that exists, and names a drawn mood that wears that line's face.
- `deduce` and `fill` go in the chart's order, and good, bad, joke within a mood. `deduce` lists an
  arrow once, and `fill` shows each mood that it changed.
- A clash's list has marks in line order, then arrows in the chart's order. It needn't be the
  shortest such list.
- Word of a clash always ends its reply, after any count of marks that a drawing rubbed out and any
  word that remarks stay. A clash that gives way to a different one "still" lasts.
- `undo` quotes a line with its own case, abbreviations and zeros. It doesn't say which marks went
  or came back. With nothing to undo, it says that remarks stay if there have been any.
