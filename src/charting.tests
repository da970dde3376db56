// Games in which the player draws a chart, and is told where the transcript disagrees with it.
import ./factory { MoodCount }
import ./game { Game }
import ./playing { draw_secret, game_after, lookalike_line, play, stoic_game }
import ./remark { Remark, spell }

test "the chart is shown as it's drawn" {
  var game = stoic_game()
  expect game.answer("chart") == "Your chart is empty. Draw a mood with: mood NAME FACE"
  expect game.answer("arrow flat good flat") == "Your chart has no mood called flat."
  expect play(edit game, ["mood flat ---", "mood teary ~~~ flat ? oops", "arrow flat bad teary"])
    == "flat wears ---   good -> ?   bad -> teary   joke -> ?"
  expect game.answer("chart") == """
    mood   face  good  bad    joke
    flat   ---   ?     teary  ?
    teary  ~~~   flat  ?      oops
    Not drawn yet: oops.
    By your chart, the robot is now flat.
    """
  expect game.answer("erase oops") == "Erased oops."
}

test "a drawing mistake says what's wrong" {
  var game = stoic_game()
  expect game.answer("mood a :-)")
    == `":-)" isn't a face. A face is three of - ^ / \ ~, such as /^\.`
  expect game.answer("arrow a pun b") == `"pun" isn't a remark. The remarks are good, bad and joke.`
  expect game.answer("mood ? ---") == "A mood can't be called ?, which stands for a blank arrow."
  expect game.answer("erase") == "Write it like this: erase NAME"
}

test "a name that begins or ends with a comma is refused, and changes nothing" {
  var game = game_after([])
  advice = "can't be a name. Leave out the comma."
  expect game.answer("mood e -~- e, p, e") == "\"e,\" {advice}"
  expect game.answer("mood ,e -~-") == "\",e\" {advice}"
  expect game.answer("mood e -~- e p e") == "e wears -~-   good -> e   bad -> p   joke -> e"
  expect game.answer("arrow e bad ?,") == "\"?,\" {advice}"
  expect game.answer("apart e, e") == "\"e,\" {advice}"
  expect game.answer("mark 0 e,") == "\"e,\" {advice}"
  expect game.answer("erase ,") == "\",\" {advice}"
  expect game.answer("mood p,q ---") == "p,q wears ---   good -> ?   bad -> ?   joke -> ?"
  expect game.answer("undo") == "Took back: mood p,q ---"
  expect game.answer("undo") == "Took back: mood e -~- e p e"
  expect game.answer("undo") == "Nothing to undo."
}

test "the chart is held against the transcript, as either one changes" {
  var game = stoic_game()
  expect play(edit game, ["mood flat --- flat flat flat", "bb", "bad"]) == """
       3  bad   ~~~  "I waved back, and it wasn't at me."
                Your chart didn't expect that face.
    {lookalike_line(1)}
    No mood on your chart wears the robot's present face.
    """
  expect play(edit game, ["mood teary ~~~", "chart"]).ends_with("""
    It disagrees with the transcript at line 3.
    {lookalike_line(2)}
    By your chart, the robot is now teary.
    """)
  expect game.answer("log").ends_with("   3  bad   ~~~   teary (unexpected)")
  expect play(edit game, ["mood edgy --- ? teary ?", "arrow flat bad ?", "log"]).ends_with("""
       2  bad   ---   flat or edgy
       3  bad   ~~~   teary
    """)
}

test "a disagreement may be blamed on a lookalike, while the chart has too few moods" {
  var game = game_after([])
  expect play(edit game, ["mood a -~- a ? ?", "bad joke good"]) == """
       1  bad   ---  "A goose has taken my parking space."
       2  joke  -~-  "I said her eyebrows were too high. She looked surprised."
       3  good  ---  "The cat came back, and brought a friend."
                Your chart didn't expect that face.
    {lookalike_line(1)}
    No mood on your chart wears the robot's present face.
    """
  expect game.answer("chart") == """
    mood  face  good  bad  joke
    a     -~-   a     ?    ?
    It disagrees with the transcript at line 3.
    {lookalike_line(1)}
    No mood on your chart wears the robot's present face.
    """
  expect game.answer("log").ends_with("   3  good  ---   ? (unexpected)")
  expect play(edit game, ["mood p ---", "test"]) == """
    Not yet. From p, your chart predicts nothing wrong, but has no answer for this run:
      good
    Your chart disagrees with the transcript at line 3.
    {lookalike_line(2)}
    """
  expect play(edit game, ["mood g ~~~", "mood w -~-", "chart"]) == """
    mood  face  good  bad  joke
    a     -~-   a     ?    ?
    p     ---   ?     ?    ?
    g     ~~~   ?     ?    ?
    w     -~-   ?     ?    ?
    By your chart, the robot is now p.
    """
}

test "a line of remarks blames a lookalike once, and goes only by the two counts" {
  var game = game_after([])
  expect play(edit game, ["mood a -~- a a a", "mood b --- b b b", "mood c ~~~", "bad joke good"])
    == """
         1  bad   ---  "A goose has taken my parking space."
                  Your chart didn't expect that face.
         2  joke  -~-  "I said her eyebrows were too high. She looked surprised."
                  Your chart didn't expect that face.
         3  good  ---  "The cat came back, and brought a friend."
                  Your chart didn't expect that face.
      {lookalike_line(3)}
      By your chart, the robot is now b.
      """
  expect play(edit game, ["mood d ^^^", "good"]) == """
       4  good  ~~~  "Tomorrow's meeting is canceled."
                Your chart didn't expect that face.
    By your chart, the robot is now c.
    """
}

test "a chart whose arrows are all right is never blamed without a word on what it lacks" (
  mood_count: MoodCount,
  seed: Int,
  is_missing: [Bool; 8],
  runs: List<List<Remark>>,
) {
  robot = factory.build(mood_count, seed)
  var game = Game.new(robot)
  draw_secret(edit game, robot)
  for at, name in robot.secret.moods.keys() {
    if is_missing[at] { _ = game.answer("erase my-{name}") }
  }

  for line in runs.map(run => spell(run)) + ["chart", "test"] {
    reply = game.answer(line)
    is_blamed = reply.contains("didn't expect") or reply.contains("disagrees")
    expect reply.contains("A missing lookalike may be to blame") == is_blamed
  }
}
