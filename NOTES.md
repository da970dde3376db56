# Notes

## Open questions about the spec
None.

## Rules that must always hold
1. My chart wins if it behaves exactly like the robot, whatever I call its moods, and never
   otherwise.
2. The run that I'm given for a wrong chart really exposes it, and no shorter run does.
3. Whatever I've said, I can still get the robot into every one of its moods.
4. Only my remarks move the robot. Nothing resets it, and its rules never change during a game.
5. Remarks that are suggested to tell two lookalike moods apart really do.
6. Every robot has moods that wear the same face, and any two of its moods can be told apart.
7. Unless I ask for a test, a hint or the answer, the eyebrows are the only sign of the robot's mood.
8. A seed that I pass on gives the same robot to anyone, in this version and in later ones.
9. A test that counts never keeps quiet about a line of the transcript that my chart disagrees with.
10. `apart` calls two moods one if, and only if, no way of finishing my chart could tell them apart,
    taking an arrow to an undrawn mood as blank.
11. Whatever the game says follows from my marks really does, and it reports a clash if, and only if,
    there's no explanation.
12. What it deduces comes only from my transcript, chart and marks, and never from the robot's secret.
13. Marks never decide whether a chart wins, or which run exposes it.
14. After an `undo`, my chart and marks are exactly as they were before the line that it names.
15. An `undo` never lowers the number of tests or hints that a win reports.
16. The lines on a missing lookalike, a stray comma, undrawn moods, a lasting clash, remarks that
    stay and how to use several runs tell me nothing of the robot that the welcome and transcript
    haven't.
17. If my marks clash after a line that changed my chart or marks, its reply says so. No reply says
    so when they don't.

## Other rules
- A robot with N moods has N / 2 + 1 faces, rounded down. In no mood do all three remarks lead to
  the same place. From five moods up, some pair of lookalikes takes at least two remarks to tell
  apart.
- A mood's name is any one word but `?`, and case matters in it. It doesn't in commands and remarks.
  A name is refused if it has a control character, a direction mark, U+FFFD or bytes that aren't
  UTF-8, since it couldn't be told from others when it's printed. Failing that, it's refused if it
  begins or ends with a comma.
- Only ASCII white space separates words, so a no-break space is part of one. In a line of remarks,
  a comma does too. A line of commas alone is a mistake, and a mistake is quoted with its commas. A
  mood's name may have commas inside it.
- `exit` is another word for `quit`, and `?` for `help`.
- An arrow may point to a mood that isn't drawn yet, and counts as blank until it is.
- Drawing a mood again replaces its face, and replaces its arrows only if new ones are given.
- A line with a mistake in it does nothing, even if it begins with good remarks.
- After a blank arrow or an unexpected face, the robot may be in any of the chart's moods that wear
  the face that it showed.
- A test begins at the present, and marks don't choose its starting mood. If the transcript leaves
  several moods of a wrong chart possible, each gets its own shortest run.
- A chart wins if one of its moods behaves exactly as the robot does now. Spare moods do no harm,
  and rival guesses that are drawn side by side win if any of them is right.
- A chart can't win while a blank can be reached, but a blank predicts nothing. So a run exposes a
  chart only by making it predict the wrong face.
- If a test counts and is lost, its runs are followed by these lines, in order:
  - how to use the runs, if there are several, even if they're spelled the same;
  - the undrawn moods that `chart` lists, if the chart has no answer for some run, even those that no
    run meets;
  - the disagreements with the transcript that `chart` lists, if any, and any missing lookalike.
- The line on a missing lookalike counts drawn moods, spare ones included. It comes just after the
  list of disagreements, or once after a line's remarks if any of their faces was unexpected.
- A test doesn't show the face that the robot would really wear. The player has to say the run.
- Remarks, tests and hints are unlimited, and a win reports how many were used. `apart`, `mark`,
  `deduce`, `fill` and `undo` are free, and so is a test of a chart that lacks the robot's present
  face.
- `hint` is for the robot's lookalike moods, and `apart` is for two moods on the chart.
- For `apart`, blanks don't count once a run has led both moods to the same drawn mood. Two blank
  arrows aren't the same mood, since finishing a chart may add moods to it.
- `apart` says "yet" only if no run tells the two apart, and gives a shortest run that meets a blank
  that counts. Ties go to good, then bad, then joke.
- A hint is about the nearest mood that has a lookalike, and the lookalike that was seen last.
- In `mark`, the last word is always the name, even if it's a number or `all`. Before it comes `all`
  by itself, in either case, or lines, which are digits only. A number of any length is a line, and
  zeros in front of it don't matter. Replies list lines in order, once each.
- A mark is refused for the first of these: a wrong form, a name that's refused, an undrawn mood,
  and then the first line typed that doesn't exist yet or, when marking, wears another face.
- Erasing a mood, or changing its face, rubs out its marks, and adds a line saying how many, if any.
  Drawing it again with the same face keeps them.
- `deduce` and `fill` go in the chart's order, and good, bad, joke within a mood. An arrow to an
  undrawn mood is blank to them, so `fill` may replace it.
- A line that starts a clash ends its reply by saying that the marks "now" clash. `log` during a
  clash says that they "still" do, and so does a line that changes the chart or marks and leaves a
  clash, even a different one. Here a change is an `undo`, or any line that `undo` could take back.
- A clash is reported at the first line where the transcript and marks up to it have no explanation.
  Its list has marks in line order, then arrows in the chart's order, and none can be left out. It
  needn't be the shortest such list.
- To `undo`, an arrow to an undrawn mood isn't the same as `?`, since `chart` shows its name. So
  swapping one for the other is a change, and so is erasing a name that only arrows have.
- `undo` says that remarks can't be unsaid if there's been one since the line that it takes back, or
  any at all when there's nothing to undo. That's its second line, before any word of a clash.
- `undo` quotes a line with its own case, abbreviations and zeros. It doesn't say which marks went
  or came back.
- The robot's own names for its moods stay secret until a win or `reveal`. A hint points to a line
  of the transcript instead.
- The seed is printed as the game starts, even though a second run can then question the same robot
  afresh, or `reveal` it.
- The game ends with exit code 0 at a win, `reveal`, `quit` or the end of input, and nothing is
  saved. A bad option or unreadable input gives 2, output that can't be written 101, and a closed
  pipe 141.
