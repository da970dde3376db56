// Games in which the player makes remarks, and reads the transcript.
import ./playing { game_after, play, stoic_game }

test "each remark adds a line, and carries on from the last" {
  var game = stoic_game()
  expect play(edit game, ["bad", "bad bad"]) == """
       2  bad   ---  "The jigsaw is one piece short."
       3  bad   ~~~  "I waved back, and it wasn't at me."
    """
  expect play(edit game, ["good", "log"]) == """
    line  said  face  on your chart
       0        ---   ?
       1  bad   ---   ?
       2  bad   ---   ?
       3  bad   ~~~   ?
       4  good  ---   ?
    """
}

test "a comma between remarks needs no space" {
  var game = game_after([])
  expect game.answer("good,bad") == """
       1  good  -~-  "The lemon tree has made a lemon."
       2  bad   ---  "The jigsaw is one piece short."
    """
  expect game.answer("g,j") == """
       3  good  ~~~  "The cat came back, and brought a friend."
       4  joke  ~~~  "What's a robot's favorite snack? Nuts, mostly."
    """
  expect game.answer(",good news,,joke") == """
       5  good  -~-  "The dentist says I'm a joy to work on."
       6  joke  -~-  "My ladder's a stepladder. I never knew my real one."
    """
  expect game.answer(",,") == `I don't follow ",,". Say good, bad or joke, or ask for help.`
  expect game.answer("good,grief")
    == `I don't follow "good,grief". Say good, bad or joke, or ask for help.`
  expect game.answer("mood a,b ---") == "a,b wears ---   good -> ?   bad -> ?   joke -> ?"
  expect game.answer("chart") == """
    mood  face  good  bad  joke
    a,b   ---   ?     ?    ?
    No mood on your chart wears the robot's present face.
    """
}
