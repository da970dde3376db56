// These tests run the real main on a simulated machine.
import server/scenarios { becomes_true, run_command, start_command }

fn with_tool(scene: fn()) { scenarios.run(main, autostart: false, scene) }

test "each line is answered before the next is typed" with scenarios {
  with_tool(() => {
    process = start_command("--seed 1", has_terminal: true)
    expect becomes_true(1s, () => process.terminal_output().contains("It has 4 moods"))
    process.type_text("joke\n")
    expect becomes_true(1s, () => process.terminal_output().contains("   1  joke  "))
    process.type_text("quit\n")
    expect process.wait_for_exit(1s) == 0
  })
}

test "the options that a game prints bring back its robot" with scenarios {
  with_tool(() => {
    first = run_command("--moods 6", input: "gbjjbggjb\n")
    (_, some(options)) = first.stdout.lines()[0].cut(':') else panic("the first line has them")
    expect run_command(options.trim().trim_suffix(")"), input: "gbjjbggjb\n") == first
  })
}

test "the game ends at quit, or when the input does" with scenarios {
  with_tool(() => {
    left = run_command("", input: "quit\njoke\n")
    expect left.exit_code == 0 and left.stdout.ends_with("all three eyebrows.\n\n")
    ended = run_command("", input: "joke")
    expect ended.exit_code == 0 and ended.stdout.contains("   1  joke  ")
  })
}

test "bad options are refused" with scenarios {
  with_tool(() => {
    refused = run_command(each("--moods 2", "--moods 9", "--seed x", "extra"))
    expect refused.exit_code == 2 and refused.stdout == ""
  })
}

const readme: [u8] = embed "../README.md"

test "the game in README.md plays as it's shown there" with scenarios {
  (_, some(rest)) = readme.utf8_lossy().cut_text("where `>` marks what's typed:\n\n")
    else panic("README.md shows a game")
  var typed = "", shown = ""
  for line in rest.lines() {
    if line.strip_prefix("    > ") is some(command) {
      typed.add("{command}\n")
    } else if line.is_empty() or line.starts_with("    ") {
      shown.add("{line.trim_prefix("    ")}\n")
    } else {
      break
    }
  }

  expect typed.ends_with("test\n")
  with_tool(() => {
    welcome = run_command("--seed 7", input: "").stdout
    expect run_command("--seed 7", input: typed).stdout == welcome + shown
  })
}
