# Notes

## Open questions about the spec
- **Where on a chart does a test begin, if the robot is never reset?** It begins at the present,
  since a run of remarks is only of use if the player can say it next. The player marks no starting
  mood. A chart wins if one of its moods behaves exactly as the robot does now, so spare moods that
  this one never leads to do no harm. If the transcript leaves several moods of a wrong chart
  possible, each gets its own shortest run.
- **Is a chart with blank arrows wrong?** It can't win while a blank can be reached, but a blank
  predicts nothing. So a run exposes a chart only by making it predict the wrong face.
- **Whose lookalike moods are told apart, the robot's or the chart's?** Both: `hint` is for the
  robot's, and `apart` is for two on the chart.

## Rules that must always hold
1. My chart wins if it behaves exactly like the robot, whatever I call its moods, and never
   otherwise.
2. The run that I'm given for a wrong chart really exposes it, and no shorter run does.
3. Whatever I've said, I can still get the robot into every one of its moods.
4. Only my remarks move the robot. Nothing resets it, and its rules never change during a game.
5. Remarks that are suggested to tell two lookalike moods apart really do.
6. Every robot has moods that wear the same face, and any two of its moods can be told apart.
7. Unless I ask for a test, a hint or the answer, the eyebrows are the only sign of the robot's mood.
