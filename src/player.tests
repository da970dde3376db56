// A player who types at random, but who draws enough of the robot's own chart to come close.
import random
import ./model { Model, Row, Sheet }
import ./remark { Remark }
import ./samples { SmallName }

pub type Move =
  | say(List<Remark>)
  | face(name: Text, face: Text)
  | mood(Row)
  | arrow(from: Text, Remark, to: Text)
  | erase(Text)
  | chart
  | log
  | mark(lines: List<Int>?, name: Text)  // With no lines, it says all.
  | deduce
  | fill
  | undo
  | help
  | blank
  | mistake(Text)
  | apart(Text, Text)
  | hint
  | test_chart

pub fn Move.line(self) -> Text {
  match self {
    :say(run) => run.map(remark => remark.name).join(" ")
    :face(name, face) => "mood {name} {face}"
    :mood(row) => "mood {row.name} {row.face} {row.arrows.join(" ")}"
    :arrow(from, remark, to) => "arrow {from} {remark.name} {to}"
    :erase(name) => "erase {name}"
    :chart => "chart"
    :log => "log"
    :mark(none, name) => "mark all {name}"
    :mark(some(lines), name) => "mark {lines.map(line => "{line}").join(" ")} {name}"
    :deduce => "deduce"
    :fill => "fill"
    :undo => "undo"
    :help => "help"
    :blank => " "
    :mistake(line) => line
    :apart(left, right) => "apart {left} {right}"
    :hint => "hint"
    :test_chart => "test"
  }
}

// Draws the robot's own chart, under other names.
pub fn right_moves(secret: Sheet) -> List<Move> {
  secret.rows.map(row => Move.mood(Row {
    name: "my-{row.name}",
    face: row.face,
    arrows: row.arrows.map(arrow => "my-{arrow}"),
  }))
}

const mistakes: List<Text> = [
  "good bad jest", "reset", "mood x -o-", "mood ? ---", "arrow x pun x", "test me", "hint please",
  "reveal all", "quit now", "apart x",
]

fn pick<T: Copy>(edit rng: random.Rng, choices: [T]) -> T { choices[rng.below(choices.size)] }

pub fn random_moves(secret: Sheet, seed: Int, count: Size) -> List<Move> {
  var rng = random.new(seed)
  right = right_moves(secret)
  names = secret.rows.map(row => "my-{row.name}") + ["spare", "Spare"]
  targets = names + ["?"]
  faces = secret.rows.map(row => row.face) + ["^-^"]

  var moves = List<Move>()
  if rng.below(3) > 0 {
    // Begin with one arrow wrong or blank, so that the first test doesn't end the game.
    mood = pick(edit rng, secret.rows)
    remark = pick(edit rng, Remark.all)
    wrong = targets.filter(target => target != "my-{mood.arrows[Int(remark)]}")
    moves = right + [:arrow("my-{mood.name}", remark, pick(edit rng, wrong))]
  }

  for _ in 0..count {
    name = pick(edit rng, names)
    moves.push(match rng.below(21) {
      0..=3 => :say(List.filled_by(1 + rng.below(3), _ => pick(edit rng, Remark.all)))
      4 | 5 => pick(edit rng, right)
      6 => :face(name, pick(edit rng, faces))
      7 => :mood(Row {
        name,
        face: pick(edit rng, faces),
        arrows: List.filled_by(3, _ => pick(edit rng, targets)),
      })
      8 | 9 => :arrow(name, pick(edit rng, Remark.all), pick(edit rng, targets))
      10 => :erase(name)
      11 => :chart
      12 => :log
      13 => if rng.below(2) == 0 { :help } else { :blank }
      14 | 15 => :apart(name, pick(edit rng, names))
      16 | 17 => :hint
      18 | 19 => :test_chart
      else => :mistake(pick(edit rng, mistakes))
    })
  }

  moves
}

// Scatters undos among the moves, often several in a row.
pub fn with_undos(moves: [Move], seed: Int) -> List<Move> {
  var rng = random.new(seed), mixed = List<Move>()
  for move in moves {
    mixed.push(move)
    if rng.below(8) == 0 { mixed += List.filled(1 + rng.below(3), Move.undo) }
  }

  mixed
}

// A player who guesses at a transcript that's short enough to list all of its explanations. Each
// face has two names, so that most marks are allowed, and many are wrong.
pub fn guessing_moves(robot: Model, seed: Int, count: Size) -> List<Move> {
  var rng = random.new(seed), heard = copy robot
  faces = Set.of(robot.secret.rows.map(row => row.face)).keys()
  names = faces.flat_map(face => ["a{face}", "b{face}"])
  var moves = names.map(name => Move.face(name, name[1..]))
  for _ in 0..count {
    name = pick(edit rng, names)
    line = rng.below(heard.moods.size)
    fitting_name = pick(edit rng, ["a", "b"]) + heard.face_at(line)
    move: Move = match rng.below(28) {
      0..=5 if heard.remarks.size < 7 => :say([pick(edit rng, [Remark.good, :good, :bad, :joke])])
      0..=10 => :mark([line], fitting_name)
      11 => :mark(none, pick(edit rng, names + ["?"]))
      12 => :mark([rng.below(9), line, rng.below(9)], pick(edit rng, [fitting_name, "?"]))
      13 | 14 => :mark([line], "?")
      15..=17 => :arrow(name, pick(edit rng, Remark.all), pick(edit rng, names + ["?", "ghost"]))
      18 => :face(name, pick(edit rng, faces + [name[1..]]))
      19 => if rng.below(2) == 0 { :erase(name) } else { :face(name, name[1..]) }
      20 | 21 => :log
      22..=24 => :deduce
      25 => :fill
      26 => :chart
      else => :test_chart
    }

    if move is :say([remark]) { heard.hear(remark) }
    moves.push(move)
  }

  moves
}

type EarlyLine = Int where 0 <= it <= 3

// A test generates these in place of moves, whose names and faces would seldom be valid or meet.
pub type SmallMove =
  | say(Remark)
  | face(SmallName, is_sad: Bool)
  | arrow(SmallName, Remark, SmallName)
  | erase(SmallName)
  | apart(SmallName, SmallName)
  | mark(line: EarlyLine, SmallName)
  | deduce
  | fill
  | undo
  | chart
  | log
  | noise(Text)

pub fn small_move(move: SmallMove) -> Move {
  match move {
    :say(remark) => :say([remark])
    :face(mood, is_sad) => :face(mood.name, if is_sad { "~~~" } else { "---" })
    :arrow(from, remark, to) => :arrow(from.name, remark, to.name)
    :erase(mood) => :erase(mood.name)
    :apart(left, right) => :apart(left.name, right.name)
    :mark(line, mood) => :mark([line], mood.name)
    :deduce => :deduce
    :fill => :fill
    :undo => :undo
    :chart => :chart
    :log => :log
    :noise(text) => :mistake("mood {text}")
  }
}
