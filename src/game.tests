import ./samples { stoic }

fn new_game() -> Game {
  Game.new(Robot.of(stoic(), "calm") else panic("the chart is fair"))
}

// Types each line, and returns the answer to the last.
fn Game.play(edit self, lines: [Str]) -> Text {
  var answer = ""
  for line in lines { answer = @answer(line) }
  answer
}

test "each remark adds a line, and carries on from the last" {
  var game = new_game()
  expect game.play(["bad", "bad bad"]) == """
       2  bad   ---  "The jigsaw is one piece short."
       3  bad   ~~~  "I waved back, and it wasn't at me."
    """
  expect game.play(["good", "log"]) == """
    line  said  face  on your chart
       0        ---   ?
       1  bad   ---   ?
       2  bad   ---   ?
       3  bad   ~~~   ?
       4  good  ---   ?
    """
}

test "a mistake leaves the robot where it was" {
  var game = new_game()
  expect game.answer("bad luck")
    == `I don't follow "bad luck". Say good, bad or joke, or ask for help.`
  expect game.robot.path == ["calm"]
}

test "the chart is shown as it's drawn" {
  var game = new_game()
  expect game.answer("chart") == "Your chart is empty. Draw a mood with: mood NAME FACE"
  expect game.answer("arrow flat good flat") == "Your chart has no mood called flat."
  expect game.play(["mood flat ---", "mood teary ~~~ flat ? oops", "arrow flat bad teary"])
    == "flat wears ---   good -> ?   bad -> teary   joke -> ?"
  expect game.answer("chart") == """
    mood   face  good  bad    joke
    flat   ---   ?     teary  ?
    teary  ~~~   flat  ?      oops
    Not drawn yet: oops.
    By your chart, the robot is now flat.
    """
  expect game.answer("erase oops") == "Erased oops."
}

test "the chart is held against the transcript, as either one changes" {
  var game = new_game()
  expect game.play(["mood flat --- flat flat flat", "bb", "bad"]) == """
       3  bad   ~~~  "I waved back, and it wasn't at me."
                Your chart didn't expect that face.
    No mood on your chart wears the robot's present face.
    """
  expect game.play(["mood teary ~~~", "chart"]).ends_with(
    "It disagrees with the transcript at line 3.\nBy your chart, the robot is now teary."
  )
  expect game.answer("log").ends_with("   3  bad   ~~~   teary (unexpected)")
  expect game.play(["mood edgy --- ? teary ?", "arrow flat bad ?", "log"]).ends_with("""
       2  bad   ---   flat or edgy
       3  bad   ~~~   teary
    """)
}

test "a game from a wrong chart to a win" {
  var game = new_game()
  expect game.play(["mood a --- a a a", "mood d ~~~ a d d", "test"]) == """
    Not yet. From a, your chart ends this run on ---, and the robot won't:
      bad bad bad
    """
  expect game.play([
    "bad bad bad", "mood a --- a b a", "mood b --- a c b", "mood c --- a d ?", "test",
  ]) == """
    Not yet. From d, your chart predicts nothing wrong, but has no answer for this run:
      good bad bad joke
    """
  expect game.status == :playing
  expect game.play(["arrow c joke a", "test"]) == """
    You win! Your chart behaves exactly like the robot, which has never felt so
    understood. It took 3 remarks, 3 tests and 0 hints.

    In its own words, the robot began calm, and is now sad:

    mood     face  good  bad      joke
    calm     ---   calm  tense    calm
    tense    ---   calm  brittle  tense
    brittle  ---   calm  sad      calm
    sad      ~~~   calm  sad      sad

    What it calls calm, you call a.
    What it calls tense, you call b.
    What it calls brittle, you call c.
    What it calls sad, you call d.

    For a more complicated robot, try --moods 5.
    """
  expect game.status == :won
}

test "each mood that the robot could be in gets its own run" {
  var game = new_game()
  expect game.play(["mood a --- a b a", "mood b --- a c b", "mood c ~~~", "test"]) == """
    Not yet, whichever of your moods the robot is in.
    From a, your chart ends this run on ~~~, and the robot won't:
      bad bad
    From b, your chart ends this run on ~~~, and the robot won't:
      bad
    """
}

test "a chart without the present face isn't charged for a test" {
  var game = new_game()
  expect game.play(["mood a ~~~ a a a", "test"])
    == "The robot wears --- right now, and no mood on your chart does. Draw one first."
  expect game.test_count == 0
}

test "giving up shows the answer and ends the game" {
  var game = new_game()
  expect game.answer("reveal").contains("brittle  ---   calm  sad      calm")
  expect game.status == :left
}

test "hints point at the transcript" {
  var game = new_game()
  expect game.answer("hint")
    .starts_with("The robot's present mood has a lookalike, which you haven't")
  expect game.play(["bad", "hint"]) == """
    The robot's present mood has a lookalike, last seen at line 0.
    This run ends on ~~~ from that mood, but on --- from its lookalike:
      bad bad
    """
  expect game.play(["bad bad", "hint"]) == """
    No other mood wears the robot's present face, so first say:
      good
    The mood that this leads to has a lookalike, last seen at line 2.
    This run ends on --- from that mood, but on ~~~ from its lookalike:
      bad
    """
  expect game.hint_count == 3
}

test "two moods on the chart are told apart by the chart alone" {
  var game = new_game()
  _ = game.play(["mood a --- a b a", "mood b --- a c b", "mood c ^^^ c c c", "mood d --- a b ?"])
  expect game.answer("apart a b")
    == "By your chart, this run ends on --- from a, but on ^^^ from b:\n  bad"
  expect game.answer("apart a c") == "Their faces already tell a from c."
  expect game.answer("apart a d")
    == "Nothing on your chart tells a from d yet. It has no answer for this run:\n  joke"
  expect game.play(["arrow d joke a", "apart a d"])
    == "By your chart, nothing tells a from d. They're one mood."
  expect game.answer(each("apart a e", "apart e a")) == "Your chart has no mood called e."
}
