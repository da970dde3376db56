// Helpers for the tests that play a game, and the lines of its replies that several of them expect.
import ./factory
import ./game { Game }
import ./model { Model }
import ./player { right_moves }
import ./robot { Robot }
import ./samples { stoic_robot }

// Types each line, and returns the answer to the last.
pub fn play(edit game: Game, lines: [Str]) -> Text {
  var answer = ""
  for line in lines { answer = game.answer(line) }
  answer
}

// Returns a game against the robot with 4 moods and seed 7, once these lines have been typed.
pub fn game_after(lines: [Str]) -> Game {
  var game = Game.new(factory.build(4, 7))
  _ = play(edit game, lines)
  game
}

pub fn stoic_game() -> Game { Game.new(stoic_robot("calm")) }

// Types out the robot's secret chart, with "my-" before each name.
pub fn draw_secret(edit game: Game, robot: Robot) {
  for move in right_moves(Model.new(robot).secret) { _ = game.answer(move.line()) }
}

pub const warning = "Your marks now clash. Type deduce to see how."
pub const reminder = "Your marks still clash. Type deduce to see how."

pub const one_run_only =
  "Each run starts from now, and is only for its own mood. Say one, and test again."

pub fn lookalike_line(drawn_count: Int) -> Text {
  "A missing lookalike may be to blame: the robot has 4 moods, and your chart has {drawn_count}."
}
