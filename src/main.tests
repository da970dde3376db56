// These tests run the real main on a simulated machine.
import server/scenarios { CommandResult, becomes_true, run_command, start_command }
import ./model { Model }
import ./player { random_moves, right_moves }

fn with_tool(scene: fn()) { scenarios.run(main, autostart: false, scene) }

test "each line is answered before the next is typed" with scenarios {
  with_tool(() => {
    process = start_command("--seed 1", has_terminal: true)
    expect becomes_true(1s, () => process.terminal_output().contains("It has 4 moods"))
    process.type_text("joke\n")
    expect becomes_true(1s, () => process.terminal_output().contains("   1  joke  "))
    process.type_text("quit\n")
    expect process.wait_for_exit(1s) == 0
  })
}

test "the options that a game prints bring back its robot" with scenarios {
  with_tool(() => {
    first = run_command("--moods 6", input: "gbjjbggjb\n")
    (_, some(options)) = first.stdout.lines()[0].cut(':') else panic("the first line has them")
    expect run_command(options.trim().trim_suffix(")"), input: "gbjjbggjb\n") == first
  })
}

test "the game ends at quit, or when the input does" with scenarios {
  with_tool(() => {
    left = run_command("", input: "quit\njoke\n")
    expect left.exit_code == 0 and left.stdout.ends_with("all three eyebrows.\n\n")
    ended = run_command("", input: "joke")
    expect ended.exit_code == 0 and ended.stdout.contains("   1  joke  ")
  })
}

test "a whole game prints its replies and nothing else, and stops at its end" with scenarios {
  mood_count = each(3, 5, 8)
  ending = each("test", "reveal", "quit")
  robot = factory.build(mood_count, 12)
  secret = Model.new(robot).secret
  moves = random_moves(secret, mood_count, 40).filter(move => move is not :test_chart)
  lines = (moves + right_moves(secret)).map(move => move.line()) + ["help", ending]

  var game = Game.new(robot)
  var stdout = "(To meet this robot again: --moods {mood_count} --seed 12)\n\n{game.welcome()}\n\n"
  for line in lines {
    reply = game.answer(line)
    if not line.is_blank() { stdout.add("{reply}\n\n") }
  }

  with_tool(() => {
    played = run_command("--moods {mood_count} --seed 12", input: lines.join("\n") + "\njoke\n")
    expect played == CommandResult { exit_code: 0, stdout }
  })
}

test "with no seed, games get different robots" with scenarios {
  with_tool(() => {
    reveals = List.filled_by(3, _ => run_command("", input: "reveal\n").stdout)
    expect Set.of(reveals.map(stdout => stdout.lines()[1..].join("\n"))).size == 3
  })
}

test "two names that would be printed alike aren't taken for one mood" with scenarios {
  // These are gêné and géné, as a Latin-1 terminal sends them.
  (first, second) = ([u8('g'), 0xea, 'n', 0xe9], [u8('g'), 0xe9, 'n', 0xe9])
  input = concat(["mood ", first, " -~-\nmood ", second, " ---\nchart\n"])
  refusal = "\"g\u{fffd}n\u{fffd}\" can't be a name. Use printable characters, in UTF-8.\n\n"
  with_tool(() => {
    welcome = run_command("--seed 7", input: "").stdout
    expect run_command("--seed 7", input).stdout
      == "{welcome}{refusal}{refusal}Your chart is empty. Draw a mood with: mood NAME FACE\n\n"
  })
}

test "bad options are refused" with scenarios {
  with_tool(() => {
    refused = run_command(each("--moods 2", "--moods 9", "--seed x", "extra"))
    expect refused.exit_code == 2 and refused.stdout == ""
  })
}

const readme: [u8] = embed "../README.md"

test "the games in README.md play as they're shown there" with scenarios {
  (opening, last_command) = each(
    ("where `>` marks what's typed", "test"),
    ("another game with `--seed 7`", "deduce"),
    ("a third game with `--seed 7`", "log"),
  )
  (_, some(rest)) =
    readme.utf8_lossy().cut_text("{opening}:\n\n") else panic("README.md shows a game")
  var typed = "", shown = ""
  for line in rest.lines() {
    if line.strip_prefix("    > ") is some(command) {
      typed.add("{command}\n")
    } else if line.is_empty() or line.starts_with("    ") {
      shown.add("{line.trim_prefix("    ")}\n")
    } else {
      break
    }
  }

  expect typed.ends_with("{last_command}\n")
  with_tool(() => {
    welcome = run_command("--seed 7", input: "").stdout
    expect run_command("--seed 7", input: typed).stdout == welcome + shown
  })
}
