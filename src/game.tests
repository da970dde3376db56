import ./factory { MoodCount }
import ./player { SmallMove, small_move }
import ./playing { draw_secret, game_after, lookalike_line, one_run_only, play, stoic_game }
import ./remark { Remark, spell }
import ./samples { stoic_robot }
import ./trail

test "the welcome shows the number of moods and the first face" {
  welcome = game_after([]).welcome()
  expect welcome.contains("It has 4 moods") and welcome.contains("|  -   ~   -  |")
  expect welcome.ends_with("\n   0        -~-")

  mood_count = each(3..=8)
  expect Game.new(factory.build(mood_count, 7)).welcome().contains("It has {mood_count} moods")
}

test "help lists each command" {
  var game = stoic_game()
  command = each(
    "good, bad, joke",
    "log",
    "mood",
    "arrow",
    "erase",
    "undo",
    "chart",
    "mark",
    "deduce",
    "fill",
    "apart",
    "hint",
    "test",
    "reveal",
    "quit",
  )
  expect game.answer(each("help", "HELP", "?")).contains("\n  {command} ")
  expect game.robot.path == ["calm"]
}

test "each remark adds a line, and carries on from the last" {
  var game = stoic_game()
  expect play(edit game, ["bad", "bad bad"]) == """
       2  bad   ---  "The jigsaw is one piece short."
       3  bad   ~~~  "I waved back, and it wasn't at me."
    """
  expect play(edit game, ["good", "log"]) == """
    line  said  face  on your chart
       0        ---   ?
       1  bad   ---   ?
       2  bad   ---   ?
       3  bad   ~~~   ?
       4  good  ---   ?
    """
}

test "a mistake leaves the robot where it was" {
  var game = stoic_game()
  expect game.answer("bad luck")
    == `I don't follow "bad luck". Say good, bad or joke, or ask for help.`
  expect game.robot.path == ["calm"]
}

test "a comma between remarks needs no space" {
  var game = game_after([])
  expect game.answer("good,bad") == """
       1  good  -~-  "The lemon tree has made a lemon."
       2  bad   ---  "The jigsaw is one piece short."
    """
  expect game.answer("g,j") == """
       3  good  ~~~  "The cat came back, and brought a friend."
       4  joke  ~~~  "What's a robot's favorite snack? Nuts, mostly."
    """
  expect game.answer(",good news,,joke") == """
       5  good  -~-  "The dentist says I'm a joy to work on."
       6  joke  -~-  "My ladder's a stepladder. I never knew my real one."
    """
  expect game.answer(",,") == `I don't follow ",,". Say good, bad or joke, or ask for help.`
  expect game.answer("good,grief")
    == `I don't follow "good,grief". Say good, bad or joke, or ask for help.`
  expect game.answer("mood a,b ---") == "a,b wears ---   good -> ?   bad -> ?   joke -> ?"
  expect game.answer("chart") == """
    mood  face  good  bad  joke
    a,b   ---   ?     ?    ?
    No mood on your chart wears the robot's present face.
    """
}

test "a drawing mistake says what's wrong" {
  var game = stoic_game()
  expect game.answer("mood a :-)")
    == `":-)" isn't a face. A face is three of - ^ / \ ~, such as /^\.`
  expect game.answer("arrow a pun b") == `"pun" isn't a remark. The remarks are good, bad and joke.`
  expect game.answer("mood ? ---") == "A mood can't be called ?, which stands for a blank arrow."
  expect game.answer("erase") == "Write it like this: erase NAME"
}

test "a name that begins or ends with a comma is refused, and changes nothing" {
  var game = game_after([])
  advice = "can't be a name. Leave out the comma."
  expect game.answer("mood e -~- e, p, e") == "\"e,\" {advice}"
  expect game.answer("mood ,e -~-") == "\",e\" {advice}"
  expect game.answer("mood e -~- e p e") == "e wears -~-   good -> e   bad -> p   joke -> e"
  expect game.answer("arrow e bad ?,") == "\"?,\" {advice}"
  expect game.answer("apart e, e") == "\"e,\" {advice}"
  expect game.answer("mark 0 e,") == "\"e,\" {advice}"
  expect game.answer("erase ,") == "\",\" {advice}"
  expect game.answer("mood p,q ---") == "p,q wears ---   good -> ?   bad -> ?   joke -> ?"
  expect game.answer("undo") == "Took back: mood p,q ---"
  expect game.answer("undo") == "Took back: mood e -~- e p e"
  expect game.answer("undo") == "Nothing to undo."
}

test "the chart is shown as it's drawn" {
  var game = stoic_game()
  expect game.answer("chart") == "Your chart is empty. Draw a mood with: mood NAME FACE"
  expect game.answer("arrow flat good flat") == "Your chart has no mood called flat."
  expect play(edit game, ["mood flat ---", "mood teary ~~~ flat ? oops", "arrow flat bad teary"])
    == "flat wears ---   good -> ?   bad -> teary   joke -> ?"
  expect game.answer("chart") == """
    mood   face  good  bad    joke
    flat   ---   ?     teary  ?
    teary  ~~~   flat  ?      oops
    Not drawn yet: oops.
    By your chart, the robot is now flat.
    """
  expect game.answer("erase oops") == "Erased oops."
}

test "the chart is held against the transcript, as either one changes" {
  var game = stoic_game()
  expect play(edit game, ["mood flat --- flat flat flat", "bb", "bad"]) == """
       3  bad   ~~~  "I waved back, and it wasn't at me."
                Your chart didn't expect that face.
    {lookalike_line(1)}
    No mood on your chart wears the robot's present face.
    """
  expect play(edit game, ["mood teary ~~~", "chart"]).ends_with("""
    It disagrees with the transcript at line 3.
    {lookalike_line(2)}
    By your chart, the robot is now teary.
    """)
  expect game.answer("log").ends_with("   3  bad   ~~~   teary (unexpected)")
  expect play(edit game, ["mood edgy --- ? teary ?", "arrow flat bad ?", "log"]).ends_with("""
       2  bad   ---   flat or edgy
       3  bad   ~~~   teary
    """)
}

test "a game from a wrong chart to a win" {
  var game = stoic_game()
  expect play(edit game, ["mood a --- a a a", "mood d ~~~ a d d", "test"]) == """
    Not yet. From a, your chart ends this run on ---, and the robot won't:
      bad bad bad
    """
  expect play(edit game, [
    "bad bad bad", "mood a --- a b a", "mood b --- a c b", "mood c --- a d ?", "test",
  ]) == """
    Not yet. From d, your chart predicts nothing wrong, but has no answer for this run:
      good bad bad joke
    """
  expect game.status == :playing
  expect play(edit game, ["arrow c joke a", "test"]) == """
    You win! Your chart behaves exactly like the robot, which has never felt so
    understood. It took 3 remarks, 3 tests and 0 hints.

    In its own words, the robot began calm, and is now sad:

    mood     face  good  bad      joke
    calm     ---   calm  tense    calm
    tense    ---   calm  brittle  tense
    brittle  ---   calm  sad      calm
    sad      ~~~   calm  sad      sad

    What it calls calm, you call a.
    What it calls tense, you call b.
    What it calls brittle, you call c.
    What it calls sad, you call d.

    For a more complicated robot, try --moods 5.
    """
  expect game.status == :won
}

test "each mood that the robot could be in gets its own run" {
  var game = stoic_game()
  expect play(edit game, ["mood a --- a b a", "mood b --- a c b", "mood c ~~~", "test"]) == """
    Not yet, whichever of your moods the robot is in.
    From a, your chart ends this run on ~~~, and the robot won't:
      bad bad
    From b, your chart ends this run on ~~~, and the robot won't:
      bad
    {one_run_only}
    """
}

test "a lost test names a line that the chart disagrees with, even behind blanks" {
  var game = game_after([])
  expect play(edit game, ["good bad", "mood dreamy -~- ? dreamy ?", "test"])
    == "The robot wears --- right now, and no mood on your chart does. Draw one first."
  expect play(edit game, ["mood flat ---", "test"]) == """
    Not yet. From flat, your chart predicts nothing wrong, but has no answer for this run:
      good
    Your chart disagrees with the transcript at line 2.
    {lookalike_line(2)}
    """
  expect play(edit game, ["arrow dreamy bad flat", "test"]) == """
    Not yet. From flat, your chart predicts nothing wrong, but has no answer for this run:
      good
    """
}

test "a test that reports on several moods names the line once" {
  var game = game_after([])
  expect play(edit game, ["bad joke bad", "mood a -~- a a a", "mood b -~- b b b", "chart"])
    .ends_with("""
      It disagrees with the transcript at line 1.
      {lookalike_line(2)}
      By your chart, the robot is now a or b.
      """)
  expect game.answer("test") == """
    Not yet, whichever of your moods the robot is in.
    From a, your chart ends this run on -~-, and the robot won't:
      bad
    From b, your chart ends this run on -~-, and the robot won't:
      bad
    {one_run_only}
    Your chart disagrees with the transcript at line 1.
    {lookalike_line(2)}
    """
}

test "a lost test names every line that chart does" {
  var game = game_after([])
  expect play(edit game, ["bad joke good", "mood a -~- a a a", "mood f --- f f f", "chart"])
    .ends_with("""
      It disagrees with the transcript at lines 1, 2, 3.
      {lookalike_line(2)}
      By your chart, the robot is now f.
      """)
  expect game.answer("test") == """
    Not yet. From f, your chart ends this run on ---, and the robot won't:
      good
    Your chart disagrees with the transcript at lines 1, 2, 3.
    {lookalike_line(2)}
    """
}

test "a disagreement may be blamed on a lookalike, while the chart has too few moods" {
  var game = game_after([])
  expect play(edit game, ["mood a -~- a ? ?", "bad joke good"]) == """
       1  bad   ---  "A goose has taken my parking space."
       2  joke  -~-  "I said her eyebrows were too high. She looked surprised."
       3  good  ---  "The cat came back, and brought a friend."
                Your chart didn't expect that face.
    {lookalike_line(1)}
    No mood on your chart wears the robot's present face.
    """
  expect game.answer("chart") == """
    mood  face  good  bad  joke
    a     -~-   a     ?    ?
    It disagrees with the transcript at line 3.
    {lookalike_line(1)}
    No mood on your chart wears the robot's present face.
    """
  expect game.answer("log").ends_with("   3  good  ---   ? (unexpected)")
  expect play(edit game, ["mood p ---", "test"]) == """
    Not yet. From p, your chart predicts nothing wrong, but has no answer for this run:
      good
    Your chart disagrees with the transcript at line 3.
    {lookalike_line(2)}
    """
  expect play(edit game, ["mood g ~~~", "mood w -~-", "chart"]) == """
    mood  face  good  bad  joke
    a     -~-   a     ?    ?
    p     ---   ?     ?    ?
    g     ~~~   ?     ?    ?
    w     -~-   ?     ?    ?
    By your chart, the robot is now p.
    """
}

test "a line of remarks blames a lookalike once, and goes only by the two counts" {
  var game = game_after([])
  expect play(edit game, ["mood a -~- a a a", "mood b --- b b b", "mood c ~~~", "bad joke good"])
    == """
         1  bad   ---  "A goose has taken my parking space."
                  Your chart didn't expect that face.
         2  joke  -~-  "I said her eyebrows were too high. She looked surprised."
                  Your chart didn't expect that face.
         3  good  ---  "The cat came back, and brought a friend."
                  Your chart didn't expect that face.
      {lookalike_line(3)}
      By your chart, the robot is now b.
      """
  expect play(edit game, ["mood d ^^^", "good"]) == """
       4  good  ~~~  "Tomorrow's meeting is canceled."
                Your chart didn't expect that face.
    By your chart, the robot is now c.
    """
}

test "a lost test names the undrawn moods, if the chart has no answer for a run" {
  var game = game_after([])
  expect play(edit game, [
    "bad", "mood e -~- E p e", "mood p --- g g w", "mood g ~~~ w p g", "mood w -~- p e e", "test",
  ]) == """
    Not yet. From p, your chart predicts nothing wrong, but has no answer for this run:
      joke bad good
    Not drawn yet: E.
    """
  expect play(edit game, ["arrow g joke p", "test"]) == """
    Not yet. From p, your chart ends this run on ---, and the robot won't:
      good joke
    """
  expect play(edit game, ["arrow g joke g", "arrow e good e", "test"])
    .contains("It took 1 remark, 3 tests and 0 hints.")
}

test "several runs are followed by how to use them, and then by the rest of a lost test" {
  var game = game_after([])
  expect play(edit game, ["mood a -~- a a a", "mood b -~- a c c", "mood c --- a a a", "test"])
    == """
      Not yet, whichever of your moods the robot is in.
      From a, your chart ends this run on -~-, and the robot won't:
        bad
      From b, your chart ends this run on ---, and the robot won't:
        joke
      {one_run_only}
      """
  expect play(edit game, [
    "bad joke", "mood a -~- x ? ?", "mood b -~- y ? ?", "mood c --- ? ? c", "test",
  ]) == """
    Not yet, whichever of your moods the robot is in.
    From a, your chart predicts nothing wrong, but has no answer for this run:
      good
    From b, your chart predicts nothing wrong, but has no answer for this run:
      good
    {one_run_only}
    Not drawn yet: x, y.
    Your chart disagrees with the transcript at line 2.
    {lookalike_line(3)}
    """
}

test "a chart without the present face isn't charged for a test" {
  var game = stoic_game()
  expect play(edit game, ["mood a ~~~ a a a", "test"])
    == "The robot wears --- right now, and no mood on your chart does. Draw one first."
  expect game.test_count == 0
}

test "giving up shows the answer and ends the game" {
  var game = stoic_game()
  expect game.answer("reveal").contains("brittle  ---   calm  sad      calm")
  expect game.status == :left
}

test "hints point at the transcript" {
  var game = stoic_game()
  expect game.answer("hint")
    .starts_with("The robot's present mood has a lookalike, which you haven't")
  expect play(edit game, ["bad", "hint"]) == """
    The robot's present mood has a lookalike, last seen at line 0.
    This run ends on ~~~ from that mood, but on --- from its lookalike:
      bad bad
    """
  expect play(edit game, ["bad bad", "hint"]) == """
    No other mood wears the robot's present face, so first say:
      good
    The mood that this leads to has a lookalike, last seen at line 2.
    This run ends on --- from that mood, but on ~~~ from its lookalike:
      bad
    """
  expect game.hint_count == 3
}

test "two moods on the chart are told apart by the chart alone" {
  var game = stoic_game()
  _ = play(edit game, [
    "mood a --- a b a", "mood b --- a c b", "mood c ^^^ c c c", "mood d --- a b ?",
  ])
  expect game.answer("apart a b")
    == "By your chart, this run ends on --- from a, but on ^^^ from b:\n  bad"
  expect game.answer("apart a c") == "Their faces already tell a from c."
  expect game.answer("apart a d")
    == "Nothing on your chart tells a from d yet. It has no answer for this run:\n  joke"
  expect play(edit game, ["arrow d joke a", "apart a d"])
    == "By your chart, nothing tells a from d. They're one mood."
  expect game.answer(each("apart a e", "apart e a")) == "Your chart has no mood called e."
}

test "blanks don't count once both moods have been led to the same one" {
  var game = game_after([])
  _ = play(edit game, [`mood a /^\ c c c`, `mood b /^\ c c c`, "mood c ---"])
  (left, right) = each(("a", "b"), ("a", "a"), ("c", "c"))
  expect game.answer("apart {left} {right}")
    == "By your chart, nothing tells {left} from {right}. They're one mood."
}

test "apart passes over a nearer blank that can't matter, for one that can" {
  var game = game_after([])
  _ = play(edit game, [
    `mood a /^\ c c d`,
    `mood b /^\ c c e`,
    "mood c ---",
    "mood d ~~~ c ? c",
    "mood e ~~~ c ? c",
  ])

  not_yet = "Nothing on your chart tells a from b yet. It has no answer for this run:\n  joke bad"
  expect game.answer("apart a b") == not_yet
  expect play(edit game, ["arrow d bad z", "arrow e bad z", "apart a b"]) == not_yet
  expect play(edit game, ["mood z ^^^", "apart a b"])
    == "By your chart, nothing tells a from b. They're one mood."
  expect play(edit game, ["arrow e bad c", "apart a b"])
    == "By your chart, this run ends on ^^^ from a, but on --- from b:\n  joke bad"
}

test "a chart whose arrows are all right is never blamed without a word on what it lacks" (
  mood_count: MoodCount,
  seed: Int,
  is_missing: [Bool; 8],
  runs: List<List<Remark>>,
) {
  robot = factory.build(mood_count, seed)
  var game = Game.new(robot)
  draw_secret(edit game, robot)
  for at, name in robot.secret.moods.keys() {
    if is_missing[at] { _ = game.answer("erase my-{name}") }
  }

  for line in runs.map(run => spell(run)) + ["chart", "test"] {
    reply = game.answer(line)
    is_blamed = reply.contains("didn't expect") or reply.contains("disagrees")
    expect reply.contains("A missing lookalike may be to blame") == is_blamed
  }
}

test "the robot's own chart wins, after any conversation" (
  mood_count: MoodCount,
  seed: Int,
  run: List<Remark>,
) {
  robot = factory.build(mood_count, seed)
  var game = Game.new(robot)
  _ = game.answer(spell(run))
  draw_secret(edit game, robot)
  expect game.answer("test").starts_with("You win!")
}

test "one slip in a name loses, and the reply shows the slip" (
  mood_count: MoodCount,
  seed: Int,
  run: List<Remark>,
  from: u8,
  remark: Remark,
) {
  robot = factory.build(mood_count, seed)
  var game = Game.new(robot)
  _ = game.answer(spell(run))
  draw_secret(edit game, robot)
  source = robot.secret.moods.key_at(Int(from) % mood_count)
  target = robot.secret.next(source, remark) else panic("none is blank")
  verdict = play(edit game, ["arrow my-{source} {remark.name} My-{target}", "test"])
  expect verdict.starts_with("Not yet") and verdict.lines().has("Not drawn yet: My-{target}.")
}

test "one wrong arrow loses, and the printed run shows a face other than the printed one" (
  mood_count: MoodCount,
  seed: Int,
  run: List<Remark>,
  from: u8,
  remark: Remark,
) {
  robot = factory.build(mood_count, seed)
  var game = Game.new(robot)
  _ = game.answer(spell(run))
  draw_secret(edit game, robot)
  names = robot.secret.moods.keys()
  source = names[Int(from) % names.size]
  right_target = robot.secret.next(source, remark)
  wrong_target = names.first_where(name => right_target != name) else panic("there are several")
  verdict = play(edit game, ["arrow my-{source} {remark.name} my-{wrong_target}", "test"])
  expect verdict.starts_with("Not yet")

  var lines = verdict.lines().filter(line => line != one_run_only)
  if game.answer("chart").lines().filter_map(line => line.strip_prefix("It disagrees")) is [rest] {
    expect lines.pop() == "Your chart disagrees{rest}"
  }

  [.., prediction, exposing_run] = lines else panic("the rest of a verdict ends with a run")
  expect prediction.ends_with("and the robot won't:")
  _ = game.answer(exposing_run)
  expect not prediction.contains("on {game.robot.face()},")
}

test "the robot's own names on an unfinished chart aren't taken for its moods" {
  var game = game_after([])
  expect play(edit game, [
    "mood earnest -~- earnest peeved earnest",
    "mood peeved --- gallant gallant woeful",
    "mood gallant ~~~ woeful peeved ?",
    "mood woeful -~- peeved earnest earnest",
    "test",
  ]) == """
    Not yet, whichever of your moods the robot is in.
    From earnest, your chart predicts nothing wrong, but has no answer for this run:
      bad good joke
    From woeful, your chart ends this run on ---, and the robot won't:
      good
    {one_run_only}
    """
  expect play(edit game, ["arrow gallant joke peeved", "test"]) == """
    Not yet, whichever of your moods the robot is in.
    From earnest, your chart ends this run on ---, and the robot won't:
      bad good joke
    From woeful, your chart ends this run on ---, and the robot won't:
      good
    {one_run_only}
    """
  expect play(edit game, ["arrow gallant joke gallant", "test"]) == """
    You win! Your chart behaves exactly like the robot, which has never felt so
    understood. It took 0 remarks, 3 tests and 0 hints.

    In its own words, the robot began earnest, and is now earnest:

    mood     face  good     bad      joke
    earnest  -~-   earnest  peeved   earnest
    peeved   ---   gallant  gallant  woeful
    gallant  ~~~   woeful   peeved   gallant
    woeful   -~-   peeved   earnest  earnest

    What it calls earnest, you call earnest.
    What it calls peeved, you call peeved.
    What it calls gallant, you call gallant.
    What it calls woeful, you call woeful.

    For a more complicated robot, try --moods 5.
    """
}

test "lookalikes give the same answers until their eyebrows differ" (moves: List<SmallMove>) {
  var first = stoic_game()
  var second = Game.new(stoic_robot("tense"))
  expect first.welcome() == second.welcome()
  for move in moves {
    first_answer = first.answer(small_move(move).line())
    second_answer = second.answer(small_move(move).line())
    if first.robot.face() != second.robot.face() { return }
    expect first_answer == second_answer
  }
}

test "any chart gets a verdict, and its readings are never stale" (moves: List<SmallMove>) {
  var game = stoic_game()
  for move in moves {
    _ = game.answer(small_move(move).line())
    expect game.notebook.readings == trail.follow(game.notebook.chart, game.notebook.transcript)
  }

  // A chart with the present face gets at least one run, which is indented.
  verdict = game.answer("test")
  expect verdict.contains("\n  ") == not game.notebook.chart.wearing(game.robot.face()).is_empty()

  // Saying one run makes any others stale.
  run_count = verdict.lines().count(line => line.starts_with("  "))
  expect verdict.contains(one_run_only) == (run_count > 1)
}
