// eyebrows [--moods N] [--seed N]
//
// Plays one game, a line at a time.
import cli
import io
import ./factory { MoodCount }
import ./game { Game }

// Chart a robot's hidden moods from its three eyebrows.
data Options {
  moods: MoodCount = 4,  // how many moods the robot has
  seed: Int?,            // which robot to meet, or a random one if this is left out
}

Options is cli.Cli

// A random seed is kept short, so that it's easy to pass on.
const random_seeds = 1_000_000

fn main() -> u8 {
  // No second game is started.
  claim Game.new.calls.size <= 1

  options = cli.read<Options>("eyebrows") catch e { return cli.report(e) }
  seed = options.seed else Random.below(random_seeds)
  Console.print("(To meet this robot again: --moods {options.moods} --seed {seed})\n")
  var game = Game.new(factory.build(options.moods, seed))
  play(edit game) catch e { return io.report(2, "eyebrows: {e}") }

  0
}

fn play(edit game: Game) {
  // The game hears the lines that the player types, each once, and no others.
  claim before Game.answer(_, heard) {
    last io.Reader.read_line returned some(typed) and heard == typed.utf8_lossy()
  }

  claim before Game.answer(_, _) { Game.answer.calls.size + 1 == io.Reader.read_line.calls.size }

  // It goes on until the game or the input ends, and no line that was read is dropped.
  claim before Game.answer(played, _) { played.status is :playing }
  claim if succeeds {
    if last io.Reader.read_line returned none {
      Game.answer.calls.size + 1 == io.Reader.read_line.calls.size
    } else {
      game.status is not :playing and Game.answer.calls.size == io.Reader.read_line.calls.size
    }
  }

  Console.print("{game.welcome()}\n")
  var input = io.stdin()
  while game.status is :playing and input.read_line() is some(line) {
    answer = game.answer(line.utf8_lossy())
    if not answer.is_empty() { Console.print("{answer}\n") }
  }
}
