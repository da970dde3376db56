// Plays long games against robots of every size, and holds each whole reply to the plain model's.
import ./command { Command }
import ./factory { MoodCount }
import ./game { Game }
import ./model { Model, Row }
import ./player { Move, random_moves }
import ./remark { Remark }
import ./small_talk
import ./views

// Leaves one space between words, so that the model needn't line up columns.
fn squeezed(reply: Str) -> List<Text> { reply.lines().map(line => line.words().list().join(" ")) }

fn whereabouts(model: Model) -> Text {
  if model.possible().is_empty() {
    return "No mood on your chart wears the robot's present face."
  }

  "By your chart, the robot is now {model.possible().join(" or ")}."
}

fn say(edit model: Model, run: [Remark]) -> List<Text> {
  var lines = List<Text>()
  for remark in run {
    model.hear(remark)
    line = model.remarks.size
    lines.push("{line} {remark.name} {model.face_at(line)} \"{small_talk.wording(remark, line)}\"")
    if model.notes()[line].is_unexpected { lines.push("Your chart didn't expect that face.") }
  }

  if not model.chart.rows.is_empty() { lines.push(whereabouts(model)) }
  lines
}

fn drawn(row: Row) -> Text {
  [good, bad, joke] = row.arrows else panic("a row has three arrows")
  "{row.name} wears {row.face} good -> {good} bad -> {bad} joke -> {joke}"
}

fn no_such_mood(name: Str) -> Text { "Your chart has no mood called {name}." }

fn table_of(rows: [Row]) -> List<Text> {
  ["mood face good bad joke"] + rows.map(row => "{row.name} {row.face} {row.arrows.join(" ")}")
}

fn chart_report(model: Model) -> List<Text> {
  rows = model.chart.rows
  if rows.is_empty() {
    return ["Your chart is empty. Draw a mood with: mood NAME FACE"]
  }

  var lines = table_of(rows), undrawn = List<Text>(), surprises = List<Text>()
  for name in rows.flat_map(row => row.arrows) {
    if name != "?" and model.chart.face(name) is none { undrawn.push_unique(name) }
  }

  for line, note in model.notes() {
    if note.is_unexpected { surprises.push("{line}") }
  }

  if not undrawn.is_empty() { lines.push("Not drawn yet: {undrawn.join(", ")}.") }
  if not surprises.is_empty() {
    plural = if surprises.size > 1 { "s" } else { "" }
    lines.push("It disagrees with the transcript at line{plural} {surprises.join(", ")}.")
  }

  lines + [whereabouts(model)]
}

fn log(model: Model) -> List<Text> {
  var lines: List<Text> = ["line said face on your chart"]
  for line, note in model.notes() {
    said = if line == 0 { "" } else { " {model.remarks[line - 1].name}" }
    moods = if note.possible.is_empty() { "?" } else { note.possible.join(" or ") }
    warning = if note.is_unexpected { " (unexpected)" } else { "" }
    lines.push("{line}{said} {model.face_at(line)} {moods}{warning}")
  }

  lines
}

// Makes the move in the model, and returns the reply that's due.
fn due_reply(edit model: Model, move: Move) -> List<Text> {
  match move {
    :say(run) => say(edit model, run)
    :face(name, face) => {
      at = model.draw(name, face)
      [drawn(model.chart.rows[at])]
    }
    :mood(row) => {
      at = model.draw(row.name, row.face)
      model.chart.rows[at] = row
      [drawn(row)]
    }
    :arrow(from, remark, to) => {
      edit row =
        model.chart.rows.first_where(row => row.name == from) else return [no_such_mood(from)]
      row.arrows[Int(remark)] = to
      [drawn(row)]
    }
    :erase(name) => [if model.erase(name) { "Erased {name}." } else { no_such_mood(name) }]
    :chart => chart_report(model)
    :log => log(model)
    :help => squeezed(views.help)
    :blank => []
    :mistake(line) => {
      _ = Command.parse(line) catch mistake { return [mistake.message()] }
      panic("\"{line}\" should be a mistake")
    }
  }
}

fn play(mood_count: MoodCount, seed: Int) {
  robot = factory.build(mood_count, seed)
  var model = Model.new(robot), game = Game.new(robot)
  for move in random_moves(model.secret, seed, 40) {
    expect squeezed(game.answer(move.line())) == due_reply(edit model, move)
    expect game.status == :playing
  }
}

test "games at every size agree with the model" { play(each(3..=8), each(0..4)) }

test "any game agrees with the model" (mood_count: MoodCount, seed: Int) { play(mood_count, seed) }
