// A player who types at random, but who draws enough of the robot's own chart to come close.
import random
import ./model { Row, Sheet }
import ./remark { Remark }

pub type Move =
  | say(List<Remark>)
  | face(name: Text, face: Text)
  | mood(Row)
  | arrow(from: Text, Remark, to: Text)
  | erase(Text)
  | chart
  | log
  | help
  | blank
  | mistake(Text)
  | apart(Text, Text)
  | hint
  | test_chart

pub fn Move.line(self) -> Text {
  match self {
    :say(run) => run.map(remark => remark.name).join(" ")
    :face(name, face) => "mood {name} {face}"
    :mood(row) => "mood {row.name} {row.face} {row.arrows.join(" ")}"
    :arrow(from, remark, to) => "arrow {from} {remark.name} {to}"
    :erase(name) => "erase {name}"
    :chart => "chart"
    :log => "log"
    :help => "help"
    :blank => " "
    :mistake(line) => line
    :apart(left, right) => "apart {left} {right}"
    :hint => "hint"
    :test_chart => "test"
  }
}

// Draws the robot's own chart, under other names.
pub fn right_moves(secret: Sheet) -> List<Move> {
  secret.rows.map(row => Move.mood(Row {
    name: "my-{row.name}",
    face: row.face,
    arrows: row.arrows.map(arrow => "my-{arrow}"),
  }))
}

const mistakes: List<Text> = [
  "good bad jest", "reset", "mood x -o-", "mood ? ---", "arrow x pun x", "test me", "hint please",
  "reveal all", "quit now", "apart x",
]

fn pick<T: Copy>(edit rng: random.Rng, choices: [T]) -> T { choices[rng.below(choices.size)] }

pub fn random_moves(secret: Sheet, seed: Int, count: Size) -> List<Move> {
  var rng = random.new(seed)
  right = right_moves(secret)
  names = secret.rows.map(row => "my-{row.name}") + ["spare", "Spare"]
  targets = names + ["?"]
  faces = secret.rows.map(row => row.face) + ["^-^"]

  var moves = List<Move>()
  if rng.below(3) > 0 {
    // Begin with one arrow wrong or blank, so that the first test doesn't end the game.
    mood = pick(edit rng, secret.rows)
    remark = pick(edit rng, Remark.all)
    wrong = targets.filter(target => target != "my-{mood.arrows[Int(remark)]}")
    moves = right + [:arrow("my-{mood.name}", remark, pick(edit rng, wrong))]
  }

  for _ in 0..count {
    name = pick(edit rng, names)
    moves.push(match rng.below(21) {
      0..=3 => :say(List.filled_by(1 + rng.below(3), _ => pick(edit rng, Remark.all)))
      4 | 5 => pick(edit rng, right)
      6 => :face(name, pick(edit rng, faces))
      7 => :mood(Row {
        name,
        face: pick(edit rng, faces),
        arrows: List.filled_by(3, _ => pick(edit rng, targets)),
      })
      8 | 9 => :arrow(name, pick(edit rng, Remark.all), pick(edit rng, targets))
      10 => :erase(name)
      11 => :chart
      12 => :log
      13 => if rng.below(2) == 0 { :help } else { :blank }
      14 | 15 => :apart(name, pick(edit rng, names))
      16 | 17 => :hint
      18 | 19 => :test_chart
      else => :mistake(pick(edit rng, mistakes))
    })
  }

  moves
}
