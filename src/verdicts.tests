// Games in which the player tests their chart: first the wins, and then what a lost test says.
import ./factory { MoodCount }
import ./game { Game }
import ./playing { draw_secret, game_after, lookalike_line, one_run_only, play, stoic_game }
import ./remark { Remark, parse_run, spell }

test "a game from a wrong chart to a win" {
  var game = stoic_game()
  expect play(edit game, ["mood a --- a a a", "mood d ~~~ a d d", "test"]) == """
    Not yet. From a, your chart ends this run on ---, and the robot won't:
      bad bad bad
    """
  expect play(edit game, [
    "bad bad bad", "mood a --- a b a", "mood b --- a c b", "mood c --- a d ?", "test",
  ]) == """
    Not yet. From d, your chart predicts nothing wrong, but has no answer for this run:
      good bad bad joke
    """
  expect game.status == :playing
  expect play(edit game, ["arrow c joke a", "test"]) == """
    You win! Your chart behaves exactly like the robot, which has never felt so
    understood. It took 3 remarks, 3 tests and 0 hints.

    In its own words, the robot began calm, and is now sad:

    mood     face  good  bad      joke
    calm     ---   calm  tense    calm
    tense    ---   calm  brittle  tense
    brittle  ---   calm  sad      calm
    sad      ~~~   calm  sad      sad

    What it calls calm, you call a.
    What it calls tense, you call b.
    What it calls brittle, you call c.
    What it calls sad, you call d.

    For a more complicated robot, try --moods 5.
    """
  expect game.status == :won
}

test "the robot's own chart wins, after any conversation" (
  mood_count: MoodCount,
  seed: Int,
  run: List<Remark>,
) {
  robot = factory.build(mood_count, seed)
  var game = Game.new(robot)
  _ = game.answer(spell(run))
  draw_secret(edit game, robot)
  expect game.answer("test").starts_with("You win!")
}

test "the robot's own names on an unfinished chart aren't taken for its moods" {
  var game = game_after([])
  expect play(edit game, [
    "mood earnest -~- earnest peeved earnest",
    "mood peeved --- gallant gallant woeful",
    "mood gallant ~~~ woeful peeved ?",
    "mood woeful -~- peeved earnest earnest",
    "test",
  ]) == """
    Not yet, whichever of your moods the robot is in.
    From earnest, your chart predicts nothing wrong, but has no answer for this run:
      bad good joke
    From woeful, your chart ends this run on ---, and the robot won't:
      good
    {one_run_only}
    """
  expect play(edit game, ["arrow gallant joke peeved", "test"]) == """
    Not yet, whichever of your moods the robot is in.
    From earnest, your chart ends this run on ---, and the robot won't:
      bad good joke
    From woeful, your chart ends this run on ---, and the robot won't:
      good
    {one_run_only}
    """
  expect play(edit game, ["arrow gallant joke gallant", "test"]) == """
    You win! Your chart behaves exactly like the robot, which has never felt so
    understood. It took 0 remarks, 3 tests and 0 hints.

    In its own words, the robot began earnest, and is now earnest:

    mood     face  good     bad      joke
    earnest  -~-   earnest  peeved   earnest
    peeved   ---   gallant  gallant  woeful
    gallant  ~~~   woeful   peeved   gallant
    woeful   -~-   peeved   earnest  earnest

    What it calls earnest, you call earnest.
    What it calls peeved, you call peeved.
    What it calls gallant, you call gallant.
    What it calls woeful, you call woeful.

    For a more complicated robot, try --moods 5.
    """
}

test "one wrong arrow loses, and the printed run shows a face other than the printed one" (
  mood_count: MoodCount,
  seed: Int,
  run: List<Remark>,
  from: u8,
  remark: Remark,
) {
  var robot = factory.build(mood_count, seed), game = Game.new(robot)
  _ = game.answer(spell(run))
  draw_secret(edit game, robot)
  names = robot.secret.moods.keys()
  source = names[Int(from) % names.size]
  right_target = robot.secret.next(source, remark)
  wrong_target = names.first_where(name => right_target != name) else panic("there are several")
  verdict = play(edit game, ["arrow my-{source} {remark.name} my-{wrong_target}", "test"])
  expect verdict.starts_with("Not yet")

  var lines = verdict.lines().filter(line => line != one_run_only)
  if game.answer("chart").lines().filter_map(line => line.strip_prefix("It disagrees")) is [rest] {
    expect lines.pop() == "Your chart disagrees{rest}"
  }

  [.., prediction, exposing_run] = lines else panic("the rest of a verdict ends with a run")
  expect prediction.ends_with("and the robot won't:")
  _ = robot.listen(run + (parse_run([exposing_run]) else panic("that line is a run")))
  expect not prediction.contains("on {robot.face()},")
}

test "a run shows up a mood that only looks like one on the chart" {
  var game = game_after(["good bad"])
  expect game.answer("mood dreamy -~- dreamy flat dreamy")
    == "dreamy wears -~-   good -> dreamy   bad -> flat   joke -> dreamy"
  expect game.answer("mood flat --- ? ? dreamy")
    == "flat wears ---   good -> ?   bad -> ?   joke -> dreamy"
  expect game.answer("test")
    == "Not yet. From flat, your chart ends this run on -~-, and the robot won't:\n  joke good"
}

test "each mood that the robot could be in gets its own run" {
  var game = stoic_game()
  expect play(edit game, ["mood a --- a b a", "mood b --- a c b", "mood c ~~~", "test"]) == """
    Not yet, whichever of your moods the robot is in.
    From a, your chart ends this run on ~~~, and the robot won't:
      bad bad
    From b, your chart ends this run on ~~~, and the robot won't:
      bad
    {one_run_only}
    """
}

test "several runs are followed by how to use them, and then by the rest of a lost test" {
  var game = game_after([])
  expect play(edit game, ["mood a -~- a a a", "mood b -~- a c c", "mood c --- a a a", "test"])
    == """
      Not yet, whichever of your moods the robot is in.
      From a, your chart ends this run on -~-, and the robot won't:
        bad
      From b, your chart ends this run on ---, and the robot won't:
        joke
      {one_run_only}
      """
  expect play(edit game, [
    "bad joke", "mood a -~- x ? ?", "mood b -~- y ? ?", "mood c --- ? ? c", "test",
  ]) == """
    Not yet, whichever of your moods the robot is in.
    From a, your chart predicts nothing wrong, but has no answer for this run:
      good
    From b, your chart predicts nothing wrong, but has no answer for this run:
      good
    {one_run_only}
    Not drawn yet: x, y.
    Your chart disagrees with the transcript at line 2.
    {lookalike_line(3)}
    """
}

test "a lost test names the undrawn moods, if the chart has no answer for a run" {
  var game = game_after([])
  expect play(edit game, [
    "bad", "mood e -~- E p e", "mood p --- g g w", "mood g ~~~ w p g", "mood w -~- p e e", "test",
  ]) == """
    Not yet. From p, your chart predicts nothing wrong, but has no answer for this run:
      joke bad good
    Not drawn yet: E.
    """
  expect play(edit game, ["arrow g joke p", "test"]) == """
    Not yet. From p, your chart ends this run on ---, and the robot won't:
      good joke
    """
  expect play(edit game, ["arrow g joke g", "arrow e good e", "test"])
    .contains("It took 1 remark, 3 tests and 0 hints.")
}

test "one slip in a name loses, and the reply shows the slip" (
  mood_count: MoodCount,
  seed: Int,
  run: List<Remark>,
  from: u8,
  remark: Remark,
) {
  robot = factory.build(mood_count, seed)
  var game = Game.new(robot)
  _ = game.answer(spell(run))
  draw_secret(edit game, robot)
  source = robot.secret.moods.key_at(Int(from) % mood_count)
  target = robot.secret.next(source, remark) else panic("none is blank")
  verdict = play(edit game, ["arrow my-{source} {remark.name} My-{target}", "test"])
  expect verdict.starts_with("Not yet") and verdict.lines().has("Not drawn yet: My-{target}.")
}

test "a lost test names a line that the chart disagrees with, even behind blanks" {
  var game = game_after([])
  expect play(edit game, ["good bad", "mood dreamy -~- ? dreamy ?", "test"])
    == "The robot wears --- right now, and no mood on your chart does. Draw one first."
  expect play(edit game, ["mood flat ---", "test"]) == """
    Not yet. From flat, your chart predicts nothing wrong, but has no answer for this run:
      good
    Your chart disagrees with the transcript at line 2.
    {lookalike_line(2)}
    """
  expect play(edit game, ["arrow dreamy bad flat", "test"]) == """
    Not yet. From flat, your chart predicts nothing wrong, but has no answer for this run:
      good
    """
}

test "a test that reports on several moods names the line once" {
  var game = game_after([])
  expect play(edit game, ["bad joke bad", "mood a -~- a a a", "mood b -~- b b b", "chart"])
    .ends_with("""
      It disagrees with the transcript at line 1.
      {lookalike_line(2)}
      By your chart, the robot is now a or b.
      """)
  expect game.answer("test") == """
    Not yet, whichever of your moods the robot is in.
    From a, your chart ends this run on -~-, and the robot won't:
      bad
    From b, your chart ends this run on -~-, and the robot won't:
      bad
    {one_run_only}
    Your chart disagrees with the transcript at line 1.
    {lookalike_line(2)}
    """
}

test "a lost test names every line that chart does" {
  var game = game_after([])
  expect play(edit game, ["bad joke good", "mood a -~- a a a", "mood f --- f f f", "chart"])
    .ends_with("""
      It disagrees with the transcript at lines 1, 2, 3.
      {lookalike_line(2)}
      By your chart, the robot is now f.
      """)
  expect game.answer("test") == """
    Not yet. From f, your chart ends this run on ---, and the robot won't:
      good
    Your chart disagrees with the transcript at lines 1, 2, 3.
    {lookalike_line(2)}
    """
}
