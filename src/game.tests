import ./samples { stoic }

fn new_game() -> Game {
  Game.new(Robot.of(stoic(), "calm") else panic("the chart is fair"))
}

// Types each line, and returns the answer to the last.
fn Game.play(edit self, lines: [Str]) -> Text {
  var answer = ""
  for line in lines { answer = @answer(line) }
  answer
}

test "each remark adds a line, and carries on from the last" {
  var game = new_game()
  expect game.play(["bad", "bad bad"]) == """
       2  bad   ---  "The jigsaw is one piece short."
       3  bad   ~~~  "I waved back, and it wasn't at me."
    """
  expect game.play(["good", "log"]) == """
    line  said  face  on your chart
       0        ---   ?
       1  bad   ---   ?
       2  bad   ---   ?
       3  bad   ~~~   ?
       4  good  ---   ?
    """
}

test "a mistake leaves the robot where it was" {
  var game = new_game()
  expect game.answer("bad luck")
    == `I don't follow "bad luck". Say good, bad or joke, or ask for help.`
  expect game.robot.path == ["calm"]
}

test "the chart is shown as it's drawn" {
  var game = new_game()
  expect game.answer("chart") == "Your chart is empty. Draw a mood with: mood NAME FACE"
  expect game.answer("arrow flat good flat") == "Your chart has no mood called flat."
  expect game.play(["mood flat ---", "mood teary ~~~ flat ? oops", "arrow flat bad teary"])
    == "flat wears ---   good -> ?   bad -> teary   joke -> ?"
  expect game.answer("chart") == """
    mood   face  good  bad    joke
    flat   ---   ?     teary  ?
    teary  ~~~   flat  ?      oops
    Not drawn yet: oops.
    By your chart, the robot is now flat.
    """
  expect game.answer("erase oops") == "Erased oops."
}

test "the chart is held against the transcript, as either one changes" {
  var game = new_game()
  expect game.play(["mood flat --- flat flat flat", "bb", "bad"]) == """
       3  bad   ~~~  "I waved back, and it wasn't at me."
                Your chart didn't expect that face.
    No mood on your chart wears the robot's present face.
    """
  expect game.play(["mood teary ~~~", "chart"]).ends_with(
    "It disagrees with the transcript at line 3.\nBy your chart, the robot is now teary."
  )
  expect game.answer("log").ends_with("   3  bad   ~~~   teary (unexpected)")
  expect game.play(["mood edgy --- ? teary ?", "arrow flat bad ?", "log"]).ends_with("""
       2  bad   ---   flat or edgy
       3  bad   ~~~   teary
    """)
}
