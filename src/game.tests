// These tests look inside a game, at its robot, counts and readings. Those that only read its
// replies are in talking, charting, marking, undoing, apart, verdicts and whole_games.
import ./factory
import ./player { SmallMove, small_move }
import ./playing { game_after, one_run_only, play, stoic_game }
import ./samples { stoic_robot }
import ./trail

test "the welcome shows the number of moods and the first face" {
  welcome = game_after([]).welcome()
  expect welcome.contains("It has 4 moods") and welcome.contains("|  -   ~   -  |")
  expect welcome.ends_with("\n   0        -~-")

  mood_count = each(3..=8)
  expect Game.new(factory.build(mood_count, 7)).welcome().contains("It has {mood_count} moods")
}

test "help lists each command" {
  var game = stoic_game()
  command = each(
    "good, bad, joke",
    "log",
    "mood",
    "arrow",
    "erase",
    "undo",
    "chart",
    "mark",
    "deduce",
    "fill",
    "apart",
    "hint",
    "test",
    "reveal",
    "quit",
  )
  expect game.answer(each("help", "HELP", "?")).contains("\n  {command} ")
  expect game.robot.path == ["calm"]
}

test "a mistake leaves the robot where it was" {
  var game = stoic_game()
  expect game.answer("bad luck")
    == `I don't follow "bad luck". Say good, bad or joke, or ask for help.`
  expect game.robot.path == ["calm"]
}

test "giving up shows the answer and ends the game" {
  var game = stoic_game()
  expect game.answer("reveal").contains("brittle  ---   calm  sad      calm")
  expect game.status == :left
}

test "hints point at the transcript" {
  var game = stoic_game()
  expect game.answer("hint")
    .starts_with("The robot's present mood has a lookalike, which you haven't")
  expect play(edit game, ["bad", "hint"]) == """
    The robot's present mood has a lookalike, last seen at line 0.
    This run ends on ~~~ from that mood, but on --- from its lookalike:
      bad bad
    """
  expect play(edit game, ["bad bad", "hint"]) == """
    No other mood wears the robot's present face, so first say:
      good
    The mood that this leads to has a lookalike, last seen at line 2.
    This run ends on --- from that mood, but on ~~~ from its lookalike:
      bad
    """
  expect game.hint_count == 3
}

test "a chart without the present face isn't charged for a test" {
  var game = stoic_game()
  expect play(edit game, ["mood a ~~~ a a a", "test"])
    == "The robot wears --- right now, and no mood on your chart does. Draw one first."
  expect game.test_count == 0
}

test "lookalikes give the same answers until their eyebrows differ" (moves: List<SmallMove>) {
  var first = stoic_game()
  var second = Game.new(stoic_robot("tense"))
  expect first.welcome() == second.welcome()
  for move in moves {
    first_answer = first.answer(small_move(move).line())
    second_answer = second.answer(small_move(move).line())
    if first.robot.face() != second.robot.face() { return }
    expect first_answer == second_answer
  }
}

test "any chart gets a verdict, and its readings are never stale" (moves: List<SmallMove>) {
  var game = stoic_game()
  for move in moves {
    _ = game.answer(small_move(move).line())
    expect game.notebook.workings.readings
      == trail.follow(game.notebook.chart, game.notebook.transcript)
  }

  // A chart with the present face gets at least one run, which is indented.
  verdict = game.answer("test")
  expect verdict.contains("\n  ") == not game.notebook.chart.wearing(game.robot.face()).is_empty()

  // Saying one run makes any others stale.
  run_count = verdict.lines().count(line => line.starts_with("  "))
  expect verdict.contains(one_run_only) == (run_count > 1)
}
