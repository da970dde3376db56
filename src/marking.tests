// Games with marks, against the robot with 4 moods and seed 7.
import ./factory { MoodCount }
import ./game { Game }
import ./model { Model }
import ./player { guessing_moves, with_undos }
import ./playing { game_after, reminder, warning }

test "a mark is refused for its first fault, and nothing changes" {
  var game = game_after(["gbj", "mood calm -~-", "mood 2 ---"])
  expect game.answer(each("mark calm", "mark one calm", "mark all 1 calm"))
    == "Write it like this: mark LINE... NAME, or mark all NAME"
  expect game.answer("mark 9 glum") == "Your chart has no mood called glum."
  expect game.answer("mark 0 4 calm") == "The transcript ends at line 3."
  expect game.answer("mark 4 2 calm") == "The transcript ends at line 3."
  expect game.answer("mark 18446744073709551616 calm") == "The transcript ends at line 3."
  expect game.answer("mark 0 2 calm") == "Line 2 wears ---, but calm wears -~-."
  expect game.answer("mark 2 4 calm") == "Line 2 wears ---, but calm wears -~-."
  expect game.answer("mark 0 ?") == "Rubbed out 0 marks."
  expect game.answer("deduce now") == "Write it like this: deduce"
  expect game.answer("fill in") == "Write it like this: fill"
  expect game.answer("log") == """
    line  said  face  on your chart
       0        -~-   calm
       1  good  -~-   calm
       2  bad   ---   2
       3  joke  -~-   calm
    """
  expect game.answer("mark 2 2") == "Marked 2 at line 2."
  expect game.answer("mark all 2") == "No unmarked line wears ---."
  expect game.answer("mark 2 4 ?") == "The transcript ends at line 3."
  expect game.answer("log") == """
    line  said  face  on your chart  by your marks
       0        -~-   calm           ?
       1  good  -~-   calm           ?
       2  bad   ---   2              2 (marked)
       3  joke  -~-   calm           ?
    """
}

test "listed lines have their marks replaced, and all keeps those that are there" {
  var game = game_after(["gbj", "mood calm -~-", "mood sly -~-"])
  expect game.answer("mark 3 1 3 calm") == "Marked calm at lines 1, 3."
  expect game.answer("mark 3 sly") == "Marked sly at line 3."
  expect game.answer("mark all calm") == "Marked calm at line 0."
  expect game.answer("erase sly") == "Erased sly.\nRubbed out 1 mark."
  expect game.answer("mark 1 1 2 3 ?") == "Rubbed out 1 mark."
  expect game.answer("mark all ?") == "Rubbed out 1 mark."
}

test "a mood loses its marks when it's erased or its face changes" {
  var game = game_after(["gbjg", "mood calm -~- calm flat ?", "mood flat ---", "mark 0 1 calm"])
  expect game.answer("mark all flat") == "Marked flat at lines 2, 4."
  expect game.answer(each("mood flat ---", "mood flat --- ? ? ?"))
    == "flat wears ---   good -> ?   bad -> ?   joke -> ?"
  expect game.answer(each("mood calm ~~~", "mood calm ~~~ calm flat ?"))
    == "calm wears ~~~   good -> calm   bad -> flat   joke -> ?\nRubbed out 2 marks."
  expect game.answer("log") == """
    line  said  face  on your chart  by your marks
       0        -~-   ?              ?
       1  good  -~-   ?              ?
       2  bad   ---   flat           flat (marked)
       3  joke  -~-   ?              ?
       4  good  ---   flat           flat (marked)
    """
  expect game.answer("erase flat") == "Erased flat.\nRubbed out 2 marks."
  expect game.answer("log") == """
    line  said  face  on your chart
       0        -~-   ?
       1  good  -~-   ?
       2  bad   ---   ?
       3  joke  -~-   ?
       4  good  ---   ?
    """
}

test "a later mark settles an earlier line" {
  var game = game_after(["jgbjgbjbggbjbb", "mood flat ---", "mood wavy ~~~", "mark 5 13 flat"])
  expect game.answer("mark 14 wavy") == "Marked wavy at line 14."
  expect game.answer("log") == """
    line  said  face  on your chart  by your marks
       0        -~-   ?              ?
       1  joke  -~-   ?              ?
       2  good  -~-   ?              ?
       3  bad   ---   flat           ?
       4  joke  -~-   ?              ?
       5  good  ---   flat           flat (marked)
       6  bad   ~~~   wavy           wavy
       7  joke  ~~~   wavy           ?
       8  bad   ---   flat           ?
       9  good  ~~~   wavy           ?
      10  good  -~-   ?              ?
      11  bad   -~-   ?              ?
      12  joke  -~-   ?              ?
      13  bad   ---   flat           flat (marked)
      14  bad   ~~~   wavy           wavy (marked)
    """
}

test "the log follows arrows from a mark, until there's a clash" {
  var game = game_after(["gbj", "mood calm -~- calm flat ?", "mood flat ---", "mark 1 3 calm"])
  expect game.answer("log") == """
    line  said  face  on your chart  by your marks
       0        -~-   calm           ?
       1  good  -~-   calm           calm (marked)
       2  bad   ---   flat           flat
       3  joke  -~-   calm           calm (marked)
    """
  _ = game.answer("good")
  expect game.answer("log") == """
    line  said  face  on your chart      by your marks
       0        -~-   calm               ?
       1  good  -~-   calm               calm (marked)
       2  bad   ---   flat               ?
       3  joke  -~-   calm               calm (marked)
       4  good  ---   flat (unexpected)  ?
    {reminder}
    """
}

test "deduce lists the targets and faces that follow, and fill draws the targets for good" {
  var game = game_after(["gbjgbjbg", "mood calm -~-", "mood flat ---", "mood wavy ~~~"])
  expect game.answer("deduce") == "No arrow follows from your marks."
  expect game.answer("mark all flat") == "Marked flat at lines 2, 4, 7."
  expect game.answer("mark 6 5 6 wavy") == "Marked wavy at lines 5, 6."
  expect game.answer("mark 0 calm") == "Marked calm at line 0."
  expect game.answer("deduce") == """
    By your marks:
      calm good -> a mood that wears -~-
      flat good -> a mood that wears ~~~
      flat bad -> wavy
      flat joke -> a mood that wears -~-
      wavy bad -> flat
      wavy joke -> wavy
    """
  expect game.answer("log") == """
    line  said  face  on your chart  by your marks
       0        -~-   calm           calm (marked)
       1  good  -~-   calm           ?
       2  bad   ---   flat           flat (marked)
       3  joke  -~-   calm           ?
       4  good  ---   flat           flat (marked)
       5  bad   ~~~   wavy           wavy (marked)
       6  joke  ~~~   wavy           wavy (marked)
       7  bad   ---   flat           flat (marked)
       8  good  ~~~   wavy           ?
    """
  expect game.answer("fill") == """
    flat wears ---   good -> ?   bad -> wavy   joke -> ?
    wavy wears ~~~   good -> ?   bad -> flat   joke -> wavy
    """
  expect game.answer("fill") == "No arrow follows from your marks."
  expect game.answer("mark all ?") == "Rubbed out 6 marks."
  expect game.answer("chart") == """
    mood  face  good  bad   joke
    calm  -~-   ?     ?     ?
    flat  ---   ?     wavy  ?
    wavy  ~~~   ?     flat  wavy
    By your chart, the robot is now wavy.
    """
}

test "a clash leaves out the marks that have no part in it, and ends when one is replaced" {
  var game = game_after(["gbjg", "mood calm -~-"])
  expect game.answer("mark all calm") == "Marked calm at lines 0, 1, 3.\n{warning}"
  expect game.answer(each("deduce", "fill")) == """
    By line 4, these can't all be right:
      line 0 is calm
      line 3 is calm
    """
  expect game.answer("log") == """
    line  said  face  on your chart  by your marks
       0        -~-   calm           calm (marked)
       1  good  -~-   calm           calm (marked)
       2  bad   ---   ?              ?
       3  joke  -~-   calm           calm (marked)
       4  good  ---   ?              ?
    {reminder}
    """
  expect game.answer("mood sly -~-")
    == "sly wears -~-   good -> ?   bad -> ?   joke -> ?\n{reminder}"
  expect game.answer("mark 3 sly") == "Marked sly at line 3."
  expect game.answer("deduce") == """
    By your marks:
      calm good -> calm
      calm bad -> a mood that wears ---
      sly good -> a mood that wears ---
    """
}

test "moods with different names are different, even if they look alike" {
  var game = game_after([
    "jgbjgbjbggbjbb", "mood flat ---", "mood wavy ~~~", "mark 5 13 flat", "mark 14 wavy",
    "mood curly ~~~", "mark 6 curly",
  ])
  expect game.answer("deduce") == """
    By line 14, these can't all be right:
      line 5 is flat
      line 6 is curly
      line 13 is flat
      line 14 is wavy
    """
}

test "a clash is reported at its first line, with the arrows that have a part in it" {
  var game = game_after(["gbj", "mood calm -~- ? flat ?", "mark 1 calm", "mood flat ~~~"])
  expect game.answer("deduce") == """
    By line 2, these can't all be right:
      line 1 is calm
      calm bad -> flat
    """
}

test "a drawing or a remark that starts a clash takes effect, and warns of it just once" {
  var game = game_after(["gbj", "mood calm -~- ? flat ?", "mark 1 calm"])
  expect game.answer("mood flat ~~~")
    == "flat wears ~~~   good -> ?   bad -> ?   joke -> ?\n{warning}"
  expect game.answer("mood flat ---") == "flat wears ---   good -> ?   bad -> ?   joke -> ?"
  expect game.answer("arrow calm good calm")
    == "calm wears -~-   good -> calm   bad -> flat   joke -> ?"
  expect game.answer("mark 3 calm") == "Marked calm at line 3."
  expect game.answer("good") == """
       4  good  ---  "Tomorrow's meeting is canceled."
                Your chart didn't expect that face.
    A missing lookalike may be to blame: the robot has 4 moods, and your chart has 2.
    By your chart, the robot is now flat.
    {warning}
    """
  expect game.answer("deduce") == """
    By line 4, these can't all be right:
      line 3 is calm
      calm good -> calm
    """
  expect game.answer("bad") == """
       5  bad   ~~~  "I replied to all."
    No mood on your chart wears the robot's present face.
    """
}

test "a clash that lasts is mentioned by each change to the chart or marks, and by the log" {
  var game = game_after(["good bad joke good joke bad", "mood calm -~-"])
  expect game.answer("mark all calm") == "Marked calm at lines 0, 1, 3, 5, 6.\n{warning}"
  expect game.answer("mark 3 ?") == "Rubbed out 1 mark.\n{reminder}"
  expect game.answer("mark 3 ?") == "Rubbed out 0 marks."
  expect game.answer("log") == """
    line  said  face  on your chart  by your marks
       0        -~-   calm           calm (marked)
       1  good  -~-   calm           calm (marked)
       2  bad   ---   ?              ?
       3  joke  -~-   calm           ?
       4  good  ---   ?              ?
       5  joke  -~-   calm           calm (marked)
       6  bad   -~-   calm           calm (marked)
    {reminder}
    """
  expect game.answer("chart") == """
    mood  face  good  bad  joke
    calm  -~-   ?     ?    ?
    By your chart, the robot is now calm.
    """
  expect game.answer("deduce") == """
    By line 6, these can't all be right:
      line 1 is calm
      line 5 is calm
    """
  expect game.answer("mark 5 ?") == "Rubbed out 1 mark."
  expect game.answer("undo") == "Took back: mark 5 ?\n{warning}"
  expect game.answer("undo") == "Took back: mark 3 ?\n{reminder}"
  expect game.answer("undo") == "Took back: mark all calm"
}

test "a new face that rubs out marks and starts a clash ends with the warning" {
  var game =
    game_after(["gb", "mood calm -~- ? flat ?", "mood flat ---", "mark 1 calm", "mark 2 flat"])
  expect game.answer("mood flat ~~~")
    == "flat wears ~~~   good -> ?   bad -> ?   joke -> ?\nRubbed out 1 mark.\n{warning}"
}

test "marks that clash don't change a test, or stop a right chart from winning" {
  lines = ["gbjg", "mood a -~- a p a", "mood p --- g g w", "mood g ~~~ w p ?", "mood w -~- p a a"]
  var game = game_after(lines), unmarked = game_after(lines)
  expect game.answer("mark all a") == "Marked a at lines 0, 1, 3.\n{warning}"
  for line in ["test", "chart"] { expect game.answer(line) == unmarked.answer(line) }
  expect game.answer("arrow g joke g") == "{unmarked.answer("arrow g joke g")}\n{reminder}"
  expect game.answer("test") == unmarked.answer("test")
  expect game.status == :won
}

test "fill replaces an arrow to an undrawn mood" {
  var game = game_after(["gbjg", "mood calm -~- ghost ? ?", "mood flat ---"])
  expect game.answer("mark 0 1 calm") == "Marked calm at lines 0, 1."
  expect game.answer("mark all flat") == "Marked flat at lines 2, 4."
  expect game.answer("fill") == "calm wears -~-   good -> calm   bad -> flat   joke -> ?"
}

test "a game is won by marking every line and filling in the chart" {
  var game = game_after([
    "jgbjgbjbggbjbbgjbgbggg", "mood calm -~-", "mood flat ---", "mood wavy ~~~", "mood sly -~-",
  ])
  expect game.answer("mark all flat") == "Marked flat at lines 3, 5, 8, 13, 17, 19, 22."
  expect game.answer("mark all wavy") == "Marked wavy at lines 6, 7, 9, 14, 18, 20."
  expect game.answer("mark 4 10 15 21 sly") == "Marked sly at lines 4, 10, 15, 21."
  expect game.answer("mark all calm") == "Marked calm at lines 0, 1, 2, 11, 12, 16."
  expect game.answer("deduce").starts_with("By your marks:")
  expect game.answer("fill") == """
    calm wears -~-   good -> calm   bad -> flat   joke -> calm
    flat wears ---   good -> wavy   bad -> wavy   joke -> sly
    wavy wears ~~~   good -> sly   bad -> flat   joke -> wavy
    sly wears -~-   good -> flat   bad -> calm   joke -> calm
    """
  expect game.answer("test").contains("It took 22 remarks, 1 test and 0 hints.")
  expect game.status == :won
}

test "a game with marks gets the same tests as one without" (mood_count: MoodCount, seed: Int) {
  robot = factory.build(mood_count, seed)
  var game = Game.new(robot), unmarked = Game.new(robot)
  for move in guessing_moves(Model.new(robot), seed, 60) {
    if move is :fill { continue }

    _ = game.answer(move.line())
    if move is not :mark(_, _) { _ = unmarked.answer(move.line()) }
    for line in ["chart", "hint", "test"] { expect game.answer(line) == unmarked.answer(line) }
    expect game.status == unmarked.status
  }
}

// The chart and marks, as the player can see them.
fn written(edit game: Game) -> List<Text> { [game.answer("chart"), game.answer("log")] }

test "no change leaves a clash unsaid, and no reply makes one up" (
  mood_count: MoodCount,
  seed: Int,
) {
  robot = factory.build(mood_count, seed)
  var game = Game.new(robot)
  for move in with_undos(guessing_moves(Model.new(robot), seed, 60), seed) {
    before = written(edit game)
    reply = game.answer(move.line())
    if not game.answer("deduce").contains("can't all be right") {
      expect not reply.contains("clash")
    } else if move is not :say(_) and written(edit game) != before {
      expect reply.ends_with(warning) or reply.ends_with(reminder)
    }
  }
}
