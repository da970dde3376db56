// Plays long games against robots of every size, and holds each whole reply to the plain model's.
import ./factory { MoodCount }
import ./game { Game }
import ./model { Model, Row, Sheet, apart, confession, due_reply, squeezed }
import ./player { Move, guessing_moves, random_moves, right_moves, with_undos }
import ./playing { game_after }
import ./robot { Robot }

// Makes each move in both the game and the model, and stops at a win. Returns the model as it was
// after each move that left the game going.
fn play_moves(robot: Robot, moves: [Move]) -> List<Model> {
  var model = Model.new(robot), game = Game.new(robot), stages = List<Model>()
  for move in moves {
    reply = squeezed(game.answer(move.line()))
    expect reply == due_reply(edit model, move, reply)
    expect game.status == if model.is_won { :won } else { :playing }
    if model.is_won { break }
    stages.push(model)
  }

  stages
}

// Plays a random game to its win, and also gives up after each move on the way.
fn play_to_win(mood_count: MoodCount, seed: Int) {
  robot = factory.build(mood_count, seed)
  secret = Model.new(robot).secret
  moves = random_moves(secret, seed, 40) + right_moves(secret) + [:test_chart]
  stages = play_moves(robot, moves)
  expect stages.size < moves.size  // Only a win stops short.
  for at, model in stages {
    var quitter = Game.new(robot)
    for made in moves[..at + 1] { _ = quitter.answer(made.line()) }
    expect squeezed(quitter.answer("reveal")) == confession(model)
  }
}

test "games at every size agree with the model" { play_to_win(each(3..=8), each(0..4)) }

test "any game agrees with the model" (mood_count: MoodCount, seed: Int) {
  play_to_win(mood_count, seed)
}

fn play_with_marks(mood_count: MoodCount, seed: Int) {
  robot = factory.build(mood_count, seed)
  _ = play_moves(robot, guessing_moves(Model.new(robot), seed, 60))
}

test "games with marks agree with the model" { play_with_marks(each(3..=5), each(0..8)) }

test "any game with marks agrees with the model" (seed: Int) { play_with_marks(each(3, 4), seed) }

test "any game with undos agrees with the model, up to its win" (mood_count: MoodCount, seed: Int) {
  robot = factory.build(mood_count, seed)
  secret = Model.new(robot).secret
  moves = with_undos(random_moves(secret, seed, 40), seed)
  _ = play_moves(robot, moves + right_moves(secret) + [:test_chart])
}

test "any game with marks and undos agrees with the model" (seed: Int) {
  robot = factory.build(each(3, 4), seed)
  var moves = with_undos(guessing_moves(Model.new(robot), seed, 40), seed)
  for _ in 0..30 { moves += [:undo, :chart, :log] }
  _ = play_moves(robot, moves)
}

// With few names and faces, runs often lead two moods to the same one. The last name isn't drawn.
type Name = a | b | c | d | undrawn
data Sketch { is_sad: Bool, arrows: [Name?; 3] }

test "apart calls two moods one just when no way of finishing the chart tells them apart" (
  sketches: [Sketch; 4],
) {
  var game = game_after([]), chart = Sheet {}
  for at, sketch in sketches {
    row = Row {
      name: Name.all[at].name,
      face: if sketch.is_sad { "~~~" } else { "---" },
      arrows: sketch.arrows.map(arrow => "{arrow?.name else "?"}"),
    }

    _ = game.answer(Move.mood(row).line())
    chart.rows.push(row)
  }

  for left in chart.rows {
    for right in chart.rows {
      reply = squeezed(game.answer("apart {left.name} {right.name}"))
      expect reply == apart(chart, left.name, right.name, reply)
    }
  }
}
