// These tests run the real main on a simulated machine.
import server/scenarios { CommandResult, becomes_true, run_command, start_command }
import ./model { Model }
import ./player { random_moves, right_moves }

fn with_tool(scene: fn()) { scenarios.run(main, autostart: false, scene) }

test "each line is answered before the next is typed" with scenarios {
  with_tool(() => {
    process = start_command("--seed 1", has_terminal: true)
    expect becomes_true(1s, () => process.terminal_output().contains("It has 4 moods"))
    process.type_text("joke\n")
    expect becomes_true(1s, () => process.terminal_output().contains("   1  joke  "))
    process.type_text("quit\n")
    expect process.wait_for_exit(1s) == 0
  })
}

test "the options that a game prints bring back its robot" with scenarios {
  with_tool(() => {
    first = run_command("--moods 6", input: "gbjjbggjb\n")
    (_, some(options)) = first.stdout.lines()[0].cut(':') else panic("the first line has them")
    expect run_command(options.trim().trim_suffix(")"), input: "gbjjbggjb\n") == first
  })
}

test "the game ends at quit, or when the input does" with scenarios {
  with_tool(() => {
    left = run_command("", input: "quit\njoke\n")
    expect left.exit_code == 0 and left.stdout.ends_with("all three eyebrows.\n\n")
    ended = run_command("", input: "joke")
    expect ended.exit_code == 0 and ended.stdout.contains("   1  joke  ")
  })
}

test "a whole game prints its replies and nothing else, and stops at its end" with scenarios {
  mood_count = each(3, 5, 8)
  ending = each("test", "reveal", "quit")
  robot = factory.build(mood_count, 12)
  secret = Model.new(robot).secret
  moves = random_moves(secret, mood_count, 40).filter(move => move is not :test_chart)
  lines = (moves + right_moves(secret)).map(move => move.line()) + ["help", ending]

  var game = Game.new(robot)
  var stdout = "(To meet this robot again: --moods {mood_count} --seed 12)\n\n{game.welcome()}\n\n"
  for line in lines {
    reply = game.answer(line)
    if not line.is_blank() { stdout.add("{reply}\n\n") }
  }

  with_tool(() => {
    played = run_command("--moods {mood_count} --seed 12", input: lines.join("\n") + "\njoke\n")
    expect played == CommandResult { exit_code: 0, stdout }
  })
}

test "with no seed, games get different robots" with scenarios {
  with_tool(() => {
    reveals = List.filled_by(3, _ => run_command("", input: "reveal\n").stdout)
    expect Set.of(reveals.map(stdout => stdout.lines()[1..].join("\n"))).size == 3
  })
}

test "two names that would be printed alike aren't taken for one mood" with scenarios {
  // These are gêné and géné, as a Latin-1 terminal sends them.
  (first, second) = ([u8('g'), 0xea, 'n', 0xe9], [u8('g'), 0xe9, 'n', 0xe9])
  input = concat(["mood ", first, " -~-\nmood ", second, " ---\nchart\n"])
  refusal = "\"g\u{fffd}n\u{fffd}\" can't be a name. Use printable characters, in UTF-8.\n\n"
  with_tool(() => {
    welcome = run_command("--seed 7", input: "").stdout
    expect run_command("--seed 7", input).stdout
      == "{welcome}{refusal}{refusal}Your chart is empty. Draw a mood with: mood NAME FACE\n\n"
  })
}

test "bad options are refused" with scenarios {
  with_tool(() => {
    refused = run_command(each("--moods 2", "--moods 9", "--seed x", "extra"))
    expect refused.exit_code == 2 and refused.stdout == ""
    expect run_command("--moods 9").stderr.contains("moods")
  })
}

const readme: [u8] = embed "../README.md"

data ShownGame { options: Text, typed: Text = "", replies: Text = "" }

// A game begins at a `$` prompt, and has all the indented blocks from there to the next one.
fn games_in_readme() -> List<ShownGame> {
  var games = List<ShownGame>(), is_in_block = false
  for line in readme.utf8_lossy().lines() {
    if line.strip_prefix("    $ tmp/main ") is some(options) {
      games.push(ShownGame { options })
      continue
    }

    if games.is_empty() { continue }

    edit game = games[games.size - 1]
    if not line.is_empty() { is_in_block = line.starts_with("    ") }
    if line.strip_prefix("    > ") is some(command) {
      game.typed.add("{command}\n")
    } else if is_in_block {
      game.replies.add("{line.trim_prefix("    ")}\n")
    }
  }

  games
}

test "the games in README.md play as they're shown there" with scenarios {
  games = games_in_readme()
  expect games.map(game => game.typed.lines().last() else "") == ["test", "deduce", "log"]
  expect games[0].replies.contains("You win!")

  ShownGame { options, typed, replies } = games[each(0..3)]
  with_tool(() => {
    welcome = run_command(options, input: "").stdout
    expect run_command(options, input: typed).stdout == welcome + replies
  })
}

test "the commands in README.md start the games that it says they do" with scenarios {
  (command, shown) = each(
    ("tmp/main", "It has 4 moods"),
    ("tmp/main --moods 6 --seed 12", "It has 6 moods"),
    ("$ tmp/main --moods 3 --seed 1", "   0        ~~~"),
  )
  expect readme.utf8_lossy().lines().has("    {command}")
  options = command.trim_prefix("$ ").trim_prefix("tmp/main").trim()
  with_tool(() => {
    expect run_command(options, input: "").stdout.contains(shown)
  })
}

// The rest of these tests hold whole sessions to what they print, byte for byte.

fn opening(mood_count: Int, seed: Int, face: Str) -> Text {
  brows = face.char_list().map(brow => "{brow}").join("   ")
  """
    (To meet this robot again: --moods {mood_count} --seed {seed})

    THREE EYEBROWS OF SYMPATHY

              o
       .------'------.
       |  {brows}  |
      (|  O   O   O  |)
       |    [===]    |
       '-------------'

    This robot is practicing sympathy. It has {mood_count} moods, and some of them wear
    the same face. The same remark in the same mood always leads to the same
    mood. There's no reset button, but it can always get back to any mood.

    Tell it good news, bad news or a joke: type good, bad or joke. Then draw a
    chart that behaves just as it does. Type help to see how.

       0        {face}
    """
}

fn expect_session(options: Str, input: Str, start: Str, replies: Str) {
  stdout = "{start}\n\n{replies}\n\n"
  with_tool(() => {
    expect run_command(options, input) == CommandResult { exit_code: 0, stdout }
  })
}

const help = """
  Talking
    good, bad, joke        tell the robot something, or several: good joke, gj
    log                    show the transcript, and what your chart makes of it

  Charting
    mood calm /^\\          draw a mood, with any name and the face that it wears
    arrow calm bad glum    draw where a remark leads from a mood (? for blank)
    mood calm /^\\ A B C    draw a mood with its arrows for good, bad and joke
    erase calm             rub out a mood, and the arrows to it
    undo                   take back the latest change to your chart or marks
    chart                  show your chart

  Guessing
    mark 3 5 calm          guess the robot's mood at some lines (? to rub out)
    mark all calm          mark every unmarked line that wears that mood's face
    deduce                 show what follows from your marks, or how they clash
    fill                   draw each blank arrow that follows from your marks

  Solving
    apart calm glum        get remarks that tell two moods on your chart apart
    hint                   get remarks that tell the robot's lookalikes apart
    test                   win, or get a shortest run that exposes your chart

  Leaving
    reveal                 give up, and see the robot's own chart
    quit                   leave the robot a mystery
  """

test "blank lines get no reply, help has two names, and nothing is read after exit" with scenarios {
  input = "\n  \nhelp\n?\nquit now\nExit\ngood\n"
  expect_session("--seed 7", input, opening(4, 7, "-~-"), """
    {help}

    {help}

    Write it like this: quit

    The robot waves goodbye with all three eyebrows.
    """)
}

test "hints name no mood, and nothing is read after reveal" with scenarios {
  input = "hint\nbad\nhint\njoke\nreveal now\nreveal\ngood\n"
  expect_session("--seed 7", input, opening(4, 7, "-~-"), """
    The robot's present mood has a lookalike, which you haven't met yet.
    This run ends on -~- from that mood, but on --- from its lookalike:
      good

       1  bad   ---  "A goose has taken my parking space."

    No other mood wears the robot's present face, so first say:
      joke
    The mood that this leads to has a lookalike, last seen at line 0.
    This run ends on --- from that mood, but on -~- from its lookalike:
      good

       2  joke  -~-  "I said her eyebrows were too high. She looked surprised."

    Write it like this: reveal

    In its own words, the robot began earnest, and is now woeful:

    mood     face  good     bad      joke
    earnest  -~-   earnest  peeved   earnest
    peeved   ---   gallant  gallant  woeful
    gallant  ~~~   woeful   peeved   gallant
    woeful   -~-   peeved   earnest  earnest
    """)
}

test "a win lists both names of a mood that's drawn twice" with scenarios {
  input = "mood a --^ a a a\ngood\nmood s \\-/ s s o\nmood o --^ a s a2\nmood a --^ s s o\n"
    + "mood a2 --^ s s o\ntest\ngood\n"
  expect_session("--moods 3 --seed -1", input, opening(3, -1, "--^"), """
    a wears --^   good -> a   bad -> a   joke -> a

       1  good  \\-/  "The lemon tree has made a lemon."
                Your chart didn't expect that face.
    A missing lookalike may be to blame: the robot has 3 moods, and your chart has 1.
    No mood on your chart wears the robot's present face.

    s wears \\-/   good -> s   bad -> s   joke -> o

    o wears --^   good -> a   bad -> s   joke -> a2

    a wears --^   good -> s   bad -> s   joke -> o

    a2 wears --^   good -> s   bad -> s   joke -> o

    You win! Your chart behaves exactly like the robot, which has never felt so
    understood. It took 1 remark, 1 test and 0 hints.

    In its own words, the robot began baffled, and is now sheepish:

    mood      face  good      bad       joke
    solemn    --^   baffled   sheepish  baffled
    sheepish  \\-/   sheepish  sheepish  solemn
    baffled   --^   sheepish  sheepish  solemn

    What it calls solemn, you call o.
    What it calls sheepish, you call s.
    What it calls baffled, you call a or a2.

    For a more complicated robot, try --moods 4.
    """)
}

test "a win against the largest robot suggests no larger one" with scenarios {
  input = "mood m8 \\-/ m2 m4 m1\nmood m7 \\-/ m8 m8 m3\nmood m6 ~~~ m2 m3 m6\n"
    + "mood m5 ~~~ m7 m3 m5\nmood m4 /^\\ m5 m4 m2\nmood m3 /// m4 m4 m7\n"
    + "mood m2 \\-/ m6 m5 m8\nmood m1 ^^^ m5 m8 m3\ntest\n"
  expect_session("--moods 8 --seed 999999", input, opening(8, 999999, "^^^"), """
    m8 wears \\-/   good -> m2   bad -> m4   joke -> m1

    m7 wears \\-/   good -> m8   bad -> m8   joke -> m3

    m6 wears ~~~   good -> m2   bad -> m3   joke -> m6

    m5 wears ~~~   good -> m7   bad -> m3   joke -> m5

    m4 wears /^\\   good -> m5   bad -> m4   joke -> m2

    m3 wears ///   good -> m4   bad -> m4   joke -> m7

    m2 wears \\-/   good -> m6   bad -> m5   joke -> m8

    m1 wears ^^^   good -> m5   bad -> m8   joke -> m3

    You win! Your chart behaves exactly like the robot, which has never felt so
    understood. It took 0 remarks, 1 test and 0 hints.

    In its own words, the robot began sheepish, and is now sheepish:

    mood      face  good     bad      joke
    sheepish  ^^^   gallant  solemn   aghast
    earnest   \\-/   smug     gallant  solemn
    aghast    ///   wistful  wistful  peeved
    wistful   /^\\   gallant  wistful  earnest
    gallant   ~~~   peeved   aghast   gallant
    smug      ~~~   earnest  aghast   smug
    peeved    \\-/   solemn   solemn   aghast
    solemn    \\-/   earnest  wistful  sheepish

    What it calls sheepish, you call m1.
    What it calls earnest, you call m2.
    What it calls aghast, you call m3.
    What it calls wistful, you call m4.
    What it calls gallant, you call m5.
    What it calls smug, you call m6.
    What it calls peeved, you call m7.
    What it calls solemn, you call m8.

    No robot is more complicated than that one.
    """)
}

test "each kind of mistake has its own reply, and draws nothing" with scenarios {
  input = "mood ? ---\nmood ?\nmood a\nmood a :-)\nmood a\u{1}, ---\narrow a pun b\n"
    + "arrow a good\narrow a good b\nerase\napart a\nchart\nundo\n"
  expect_session("--seed 7", input, opening(4, 7, "-~-"), """
    A mood can't be called ?, which stands for a blank arrow.

    A mood can't be called ?, which stands for a blank arrow.

    Write it like this: mood NAME FACE, or mood NAME FACE GOOD BAD JOKE

    ":-)" isn't a face. A face is three of - ^ / \\ ~, such as /^\\.

    "a\u{fffd}," can't be a name. Use printable characters, in UTF-8.

    "pun" isn't a remark. The remarks are good, bad and joke.

    Write it like this: arrow FROM REMARK TO

    Your chart has no mood called a.

    Write it like this: erase NAME

    Write it like this: apart NAME NAME

    Your chart is empty. Draw a mood with: mood NAME FACE

    Nothing to undo.
    """)
}

test "lines may end in CR LF, and the last in nothing" with scenarios {
  input = "Good news, BAD news\r\njoke news\r\nmood a -~- ghost ? ?\r\nmood b ---\r\n"
    + "apart a b\r\napart a ghost\r\nerase ghost\r\nchart"
  expect_session("--seed 7", input, opening(4, 7, "-~-"), """
       1  good  -~-  "The lemon tree has made a lemon."
       2  bad   ---  "The jigsaw is one piece short."

    I don't follow "joke news". Say good, bad or joke, or ask for help.

    a wears -~-   good -> ghost   bad -> ?   joke -> ?

    b wears ---   good -> ?   bad -> ?   joke -> ?

    Their faces already tell a from b.

    Your chart has no mood called ghost.

    Erased ghost.

    mood  face  good  bad  joke
    a     -~-   ?     ?    ?
    b     ---   ?     ?    ?
    By your chart, the robot is now b.
    """)
}

test "a clash is mentioned only by the lines that change something" with scenarios {
  input = "gbjg\nmood calm -~-\nmood flat ---\nmark all calm\nmark all flat\nmood flat ---\n"
    + "mark 2 flat\nmark 2 calm\noops\n\napart calm flat\nerase flat\njoke\nundo\n"
    + "erase calm\n"
  expect_session("--seed 7", input, opening(4, 7, "-~-"), """
       1  good  -~-  "The lemon tree has made a lemon."
       2  bad   ---  "The jigsaw is one piece short."
       3  joke  -~-  "I sold my vacuum. It was only gathering dust."
       4  good  ---  "Tomorrow's meeting is canceled."

    calm wears -~-   good -> ?   bad -> ?   joke -> ?

    flat wears ---   good -> ?   bad -> ?   joke -> ?

    Marked calm at lines 0, 1, 3.
    Your marks now clash. Type deduce to see how.

    Marked flat at lines 2, 4.
    Your marks still clash. Type deduce to see how.

    flat wears ---   good -> ?   bad -> ?   joke -> ?

    Marked flat at line 2.

    Line 2 wears ---, but calm wears -~-.

    I don't follow "oops". Say good, bad or joke, or ask for help.

    Their faces already tell calm from flat.

    Erased flat.
    Rubbed out 2 marks.
    Your marks still clash. Type deduce to see how.

       5  joke  -~-  "I bought a broken drum. You can't beat it."
    By your chart, the robot is now calm.

    Took back: erase flat
    Remarks can't be unsaid, so the transcript stays.
    Your marks still clash. Type deduce to see how.

    Erased calm.
    Rubbed out 3 marks.
    """)
}
