// Games with undo, against the robot with 4 moods and seed 7.
import ./playing { game_after, play, warning }

const remarks_stay = "Remarks can't be unsaid, so the transcript stays."

test "an erased mood comes back in its old row, with its marks and the arrows to it" {
  var game = game_after([
    "good bad good",
    "mood calm -~- calm flat ?",
    "mood flat --- ? ? calm",
    "mark all calm",
  ])
  expect game.answer("erase calm") == "Erased calm.\nRubbed out 2 marks."
  expect game.answer("chart") == """
    mood  face  good  bad  joke
    flat  ---   ?     ?    ?
    No mood on your chart wears the robot's present face.
    """
  expect game.answer("undo") == "Took back: erase calm"
  expect game.answer("chart") == """
    mood  face  good  bad   joke
    calm  -~-   calm  flat  ?
    flat  ---   ?     ?     calm
    No mood on your chart wears the robot's present face.
    """
  expect game.answer("log") == """
    line  said  face  on your chart  by your marks
       0        -~-   calm           calm (marked)
       1  good  -~-   calm           calm (marked)
       2  bad   ---   flat           flat
       3  good  ~~~   ?              ?
    """
}

test "a fill is taken back whole, and an arrow that it replaced comes back" {
  var game = game_after([
    "good bad good",
    "mood calm -~-",
    "mood flat ---",
    "mood wavy ~~~",
    "arrow flat good ghost",
    "mark 0 1 calm",
    "mark 2 flat",
    "mark 3 wavy",
    "fill",
  ])
  expect game.answer("fill") == "No arrow follows from your marks."
  expect game.answer("undo") == "Took back: fill"
  expect game.answer("chart") == """
    mood  face  good   bad  joke
    calm  -~-   ?      ?    ?
    flat  ---   ghost  ?    ?
    wavy  ~~~   ?      ?    ?
    Not drawn yet: ghost.
    By your chart, the robot is now wavy.
    """
  expect game.answer("deduce") == """
    By your marks:
      calm good -> calm
      calm bad -> flat
      flat good -> wavy
    """
}

test "each undo goes one change further back, until there are none" {
  expect game_after([]).answer("undo") == "Nothing to undo."
  var game = game_after(["undo", "mood calm -~-", "arrow calm good calm", "mark 0 calm"])
  expect game.answer("undo") == "Took back: mark 0 calm"
  expect game.answer("log") == "line  said  face  on your chart\n   0        -~-   calm"
  expect game.answer("undo") == "Took back: arrow calm good calm"
  expect game.answer("chart") == """
    mood  face  good  bad  joke
    calm  -~-   ?     ?    ?
    By your chart, the robot is now calm.
    """
  expect game.answer("undo") == "Took back: mood calm -~-"
  expect game.answer("chart") == "Your chart is empty. Draw a mood with: mood NAME FACE"
  expect game.answer("undo") == "Nothing to undo."
}

test "lines that changed nothing are passed over" {
  var game = game_after([
    "good bad",
    "mood calm -~-",
    "mark 0 1 calm",
    "arrow calm bad flat",
    "arrow calm bad flat",
    "mood calm -~-",
    "mark 1 calm",
    "mark 2 ?",
    "mark 2 calm",
    "erase nobody",
    "mood calm xyz",
    "oops",
    "log",
    "apart calm calm",
    "deduce",
  ])
  expect game.answer("undo") == "Took back: arrow calm bad flat"
  expect game.answer("chart") == """
    mood  face  good  bad  joke
    calm  -~-   ?     ?    ?
    No mood on your chart wears the robot's present face.
    """
  expect game.answer("undo") == "Took back: mark 0 1 calm"
  expect game.answer("log") == """
    line  said  face  on your chart
       0        -~-   calm
       1  good  -~-   calm
       2  bad   ---   ?
    """
}

test "an undo that starts a clash ends with the warning" {
  var game = game_after(["good bad joke good", "mood calm -~-", "mark all calm", "mark 3 ?"])
  expect game.answer("undo") == "Took back: mark 3 ?\n{warning}"
  expect game.answer("deduce") == """
    By line 4, these can't all be right:
      line 0 is calm
      line 3 is calm
    """
  expect game.answer("undo") == "Took back: mark all calm"
  expect game.answer("deduce") == "No arrow follows from your marks."
}

test "marks come back that a new face rubbed out, or that another mark replaced" {
  var game = game_after([
    "good bad", "mood calm -~-", "mood still -~-", "mark 0 1 calm", "mark 1 still", "mood calm ---",
  ])
  expect game.answer("undo") == "Took back: mood calm ---"
  expect game.answer("log") == """
    line  said  face  on your chart  by your marks
       0        -~-   calm or still  calm (marked)
       1  good  -~-   calm or still  still (marked)
       2  bad   ---   ?              ?
    """
  expect game.answer("undo") == "Took back: mark 1 still"
  expect game.answer("log") == """
    line  said  face  on your chart  by your marks
       0        -~-   calm or still  calm (marked)
       1  good  -~-   calm or still  calm (marked)
       2  bad   ---   ?              ?
    """
}

test "a line is named as it was typed, and an undo is never taken back" {
  var game = game_after(["  MOOD   Calm  -~-  ", "mood b ---"])
  expect game.answer(each("undo 2", "UNDO all")) == "Write it like this: undo"
  expect game.answer("Undo") == "Took back: mood b ---"
  expect game.answer("mood c ~~~") == "c wears ~~~   good -> ?   bad -> ?   joke -> ?"
  expect game.answer("UNDO") == "Took back: mood c ~~~"
  expect game.answer("undo") == "Took back: MOOD Calm -~-"
  expect game.answer("undo") == "Nothing to undo."
}

test "tests and hints stay counted" {
  var game = game_after([
    "mood e -~- e p e", "mood p --- g g w", "mood g ~~~ w p g", "mood w -~- p e e", "arrow e bad g",
    "test", "hint",
  ])
  expect game.answer("undo") == "Took back: arrow e bad g"
  expect game.answer("test").contains("It took 0 remarks, 2 tests and 1 hint.")
  expect game.status == :won
}

test "remarks are passed over, and the robot stays where they left it" {
  var game = game_after(["good", "mood calm -~-", "bad"]), talker = game_after(["good bad"])
  expect game.answer("undo") == "Took back: mood calm -~-\n{remarks_stay}"
  expect game.answer("undo") == "Nothing to undo.\n{remarks_stay}"
  for line in ["log", "joke good", "reveal"] { expect game.answer(line) == talker.answer(line) }
}

test "an undo that passes over a remark says that it stays" {
  var game = game_after(["bad"])
  expect game.answer("undo") == "Nothing to undo.\n{remarks_stay}"
  _ = play(edit game, ["mood calm -~- calm ? ?", "mark 0 calm", "joke", "mood flat ---"])
  expect game.answer("undo") == "Took back: mood flat ---"
  expect game.answer("undo") == "Took back: mark 0 calm\n{remarks_stay}"
  expect game.answer("log") == """
    line  said  face  on your chart
       0        -~-   calm
       1  bad   ---   ?
       2  joke  -~-   calm
    """
}

test "an undo says that a remark stays before it warns of a clash" {
  var game =
    game_after(["good bad joke good", "mood calm -~-", "mark all calm", "mark 3 ?", "joke"])
  expect game.answer("undo") == "Took back: mark 3 ?\n{remarks_stay}\n{warning}"
}

test "marks that come back are held to the remarks that were said since" {
  var game = game_after(["gbj", "mood calm -~-", "mark all calm", "erase calm", "good"])
  expect game.answer("undo") == "Took back: erase calm\n{remarks_stay}\n{warning}"
  expect game.answer("deduce").starts_with("By line 4, these can't all be right:")
}

test "a name that only arrows have is a change like any other" {
  var game = game_after(["mood a -~-", "arrow\ta G ghost", "erase ghost", "mark 00 a"])
  expect game.answer("undo") == "Took back: mark 00 a"
  expect game.answer("undo") == "Took back: erase ghost"
  expect game.answer("chart").contains("Not drawn yet: ghost.")
  expect game.answer("undo") == "Took back: arrow a G ghost"
}
