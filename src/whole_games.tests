// Plays long games against robots of every size, and holds each whole reply to the plain model's.
import ./command { Command }
import ./factory { MoodCount }
import ./game { Game }
import ./model { Contrast, Earlier, Model, Row, Sheet, contrast }
import ./player { Move, guessing_moves, random_moves, right_moves, with_undos }
import ./playing { game_after }
import ./remark { Remark }
import ./robot { Robot }
import ./samples { all_runs }
import ./small_talk
import ./views

// Leaves one space between words, so that the model needn't line up columns.
fn squeezed(reply: Str) -> List<Text> { reply.lines().map(line => line.words().list().join(" ")) }

fn whereabouts(model: Model) -> Text {
  if model.possible().is_empty() {
    return "No mood on your chart wears the robot's present face."
  }

  "By your chart, the robot is now {model.possible().join(" or ")}."
}

// Returns the line that goes with a disagreement, if the chart has too few moods.
fn missing_lookalike(model: Model) -> List<Text> {
  (needed, drawn_count) = (model.secret.rows.size, model.chart.rows.size)
  if drawn_count >= needed { return [] }
  counts = "the robot has {needed} moods, and your chart has {drawn_count}"
  ["A missing lookalike may be to blame: {counts}."]
}

const unexpected = "Your chart didn't expect that face."

fn say(edit model: Model, run: [Remark]) -> List<Text> {
  var lines = List<Text>()
  for remark in run {
    model.hear(remark)
    line = model.remarks.size
    lines.push("{line} {remark.name} {model.face_at(line)} \"{small_talk.wording(remark, line)}\"")
    if model.notes()[line].is_unexpected { lines.push(unexpected) }
  }

  if lines.has(unexpected) { lines += missing_lookalike(model) }
  if not model.chart.rows.is_empty() { lines.push(whereabouts(model)) }
  lines
}

fn drawn(row: Row) -> Text {
  [good, bad, joke] = row.arrows else panic("a row has three arrows")
  "{row.name} wears {row.face} good -> {good} bad -> {bad} joke -> {joke}"
}

fn no_such_mood(name: Str) -> Text { "Your chart has no mood called {name}." }

fn table_of(rows: [Row]) -> List<Text> {
  ["mood face good bad joke"] + rows.map(row => "{row.name} {row.face} {row.arrows.join(" ")}")
}

// Returns the lines on the disagreements, if there are any.
fn disagreements(model: Model, subject: Str) -> List<Text> {
  var surprises = List<Text>()
  for line, note in model.notes() {
    if note.is_unexpected { surprises.push("{line}") }
  }

  if surprises.is_empty() { return [] }
  plural = if surprises.size > 1 { "s" } else { "" }
  ["{subject} disagrees with the transcript at line{plural} {surprises.join(", ")}."]
    + missing_lookalike(model)
}

// Returns the line that lists the undrawn moods, if there are any.
fn undrawn(chart: Sheet) -> List<Text> {
  var names = List<Text>()
  for name in chart.rows.flat_map(row => row.arrows) {
    if name != "?" and chart.face(name) is none { names.push_unique(name) }
  }

  if names.is_empty() { [] } else { ["Not drawn yet: {names.join(", ")}."] }
}

fn chart_report(model: Model) -> List<Text> {
  rows = model.chart.rows
  if rows.is_empty() {
    return ["Your chart is empty. Draw a mood with: mood NAME FACE"]
  }

  table_of(rows) + undrawn(model.chart) + disagreements(model, "It") + [whereabouts(model)]
}

fn log(model: Model) -> List<Text> {
  var lines: List<Text> = ["line said face on your chart"]
  for line, note in model.notes() {
    said = if line == 0 { "" } else { " {model.remarks[line - 1].name}" }
    moods = if note.possible.is_empty() { "?" } else { note.possible.join(" or ") }
    warning = if note.is_unexpected { " (unexpected)" } else { "" }
    lines.push("{line}{said} {model.face_at(line)} {moods}{warning}")
  }

  if model.marks.is_empty() { return lines }
  walks = model.walks()
  lines[0].add(" by your marks")
  for line in 0..model.moods.size {
    marked = model.marks.get(line).map(name => "{name} (marked)")
    lines[line + 1].add(" {marked else model.mood_in_all(walks, line) else "?"}")
  }

  lines
}

fn rubbed_out(count: Int) -> Text {
  "Rubbed out {count} mark{if count == 1 { "" } else { "s" }}."
}

fn mark(edit model: Model, typed: List<Int>?, name: Str) -> Text {
  face = model.chart.face(name)
  if name != "?" and face is none { return no_such_mood(name) }
  for line in typed else [] {
    if line > model.remarks.size { return "The transcript ends at line {model.remarks.size}." }
    if face is some(drawn) and drawn != model.face_at(line) {
      return "Line {line} wears {model.face_at(line)}, but {name} wears {drawn}."
    }
  }

  var changed = List<Text>()
  for line in 0..model.moods.size {
    if typed is some(lines) and not lines.has(line) { continue }
    if name == "?" {
      if model.marks.swap_remove(line) is not none { changed.push("{line}") }
    } else if typed is not none or (face == model.face_at(line) and not model.marks.has(line)) {
      model.marks[line] = name
      changed.push("{line}")
    }
  }

  drawn = face else return rubbed_out(changed.size)
  if changed.is_empty() { return "No unmarked line wears {drawn}." }
  "Marked {name} at line{if changed.size > 1 { "s" } else { "" }} {changed.join(", ")}."
}

// Several lists may be right, so the model checks the one in the reply.
fn clash(model: Model, reply: [Text]) -> List<Text> {
  var line = 0
  while not model.walks_to(line).is_empty() { line += 1 }

  blamed = model.guesses().filter(guess => reply.has(guess))
  expect model.clashes_with_only(blamed, line)
  for spared in blamed {
    expect not model.clashes_with_only(blamed.filter(guess => guess != spared), line)
  }

  ["By line {line}, these can't all be right:"] + blamed
}

const nothing_follows = "No arrow follows from your marks."

fn deduce(model: Model, reply: [Text]) -> List<Text> {
  walks = model.walks()
  if walks.is_empty() { return clash(model, reply) }

  var lines = List<Text>()
  for row in model.chart.rows {
    for remark in Remark.all {
      if model.chart.after(row.name, [remark]) != "?" { continue }
      wearer = model.face_in_all(walks, row.name, remark).map(face => "a mood that wears {face}")
      target = model.target_in_all(walks, row.name, remark) else wearer else continue
      lines.push("{row.name} {remark.name} -> {target}")
    }
  }

  if lines.is_empty() { [nothing_follows] } else { ["By your marks:"] + lines }
}

fn fill(edit model: Model, reply: [Text]) -> List<Text> {
  before = model
  walks = before.walks()
  if walks.is_empty() { return clash(before, reply) }

  for edit row in model.chart.rows {
    for remark in Remark.all {
      row.arrows[Int(remark)] = before.target_in_all(walks, row.name, remark) else continue
    }
  }

  changed = model.chart.rows.filter(row => not before.chart.rows.has(row))
  if changed.is_empty() { [nothing_follows] } else { changed.map(row => drawn(row)) }
}

const remarks_stay = "Remarks can't be unsaid, so the transcript stays."

fn undo(edit model: Model) -> List<Text> {
  earlier = model.earlier.pop() else {
    return ["Nothing to undo."] + if model.remarks.is_empty() { [] } else { [remarks_stay] }
  }

  model.chart = earlier.chart
  model.marks = earlier.marks
  ["Took back: {earlier.line}"] + if earlier.has_remark_since { [remarks_stay] } else { [] }
}

// Several runs may be right, so the model reads the one on this line of the reply, and checks it.
fn run_at(reply: [Text], at: Int) -> List<Remark> {
  line = reply.get(at) else panic("a run is missing from {reply}")
  line.words().map(word => Remark.from_name(word) else panic("\"{line}\" isn't a run"))
}

fn ending(sheet: Sheet, start: Str, run: [Remark]) -> Text {
  sheet.face(sheet.after(start, run)) else panic("{run} meets a blank arrow")
}

fn apart(chart: Sheet, left: Str, right: Str, reply: [Text]) -> List<Text> {
  if chart.face(left) is none { return [no_such_mood(left)] }
  if chart.face(right) is none { return [no_such_mood(right)] }

  finished = chart.finished()
  length = contrast(finished, left, finished, right).shortest
    else return ["By your chart, nothing tells {left} from {right}. They're one mood."]

  found = contrast(chart, left, chart, right)
  if found.shortest == 0 { return ["Their faces already tell {left} from {right}."] }

  run = run_at(reply, 1)
  if found.shortest is none {
    expect chart.after(left, run) == "?" or chart.after(right, run) == "?"
    expect run == all_runs(length)
      .first_where(other => ending(finished, left, other) != ending(finished, right, other))

    opening = "Nothing on your chart tells {left} from {right} yet."
    return ["{opening} It has no answer for this run:", reply[1]]
  }

  (left_face, right_face) = (ending(chart, left, run), ending(chart, right, run))
  expect left_face != right_face
  endings = "{left_face} from {left}, but on {right_face} from {right}"
  ["By your chart, this run ends on {endings}:", reply[1]]
}

fn hint(edit model: Model, reply: [Text]) -> List<Text> {
  model.hint_count += 1
  var lines = List<Text>(), subject = "The robot's present mood", mood: Text = model.mood()
  if model.distance_to_twins() > 0 {
    approach = run_at(reply, 1)
    expect approach.size == model.distance_to_twins()
    lines = ["No other mood wears the robot's present face, so first say:", reply[1]]
    subject = "The mood that this leads to"
    mood = model.secret.after(mood, approach)
  }

  var twins = model.twins(mood), sighting = "which you haven't met yet"
  if model.moods.find_last_where(past => twins.has(past)) is some(line) {
    twins = [model.moods[line]]
    sighting = "last seen at line {line}"
  }

  at = lines.size + 1
  run = run_at(reply, at + 1)
  own_face = ending(model.secret, mood, run)
  truths = twins
    .map(twin => ending(model.secret, twin, run))
    .filter(face => face != own_face)
    .map(face => "This run ends on {own_face} from that mood, but on {face} from its lookalike:")
  expect truths.has(reply[at])
  lines + ["{subject} has a lookalike, {sighting}.", reply[at], reply[at + 1]]
}

fn flaw(model: Model, mood: Str, run: [Remark]) -> Text {
  shortest = contrast(model.secret, model.mood(), model.chart, mood).shortest
  if shortest is none {
    expect model.chart.after(mood, run) == "?"
    return "From {mood}, your chart predicts nothing wrong, but has no answer for this run:"
  }

  predicted = ending(model.chart, mood, run)
  expect shortest == run.size and ending(model.secret, model.mood(), run) != predicted
  "From {mood}, your chart ends this run on {predicted}, and the robot won't:"
}

fn confession(model: Model) -> List<Text> {
  ["In its own words, the robot began {model.moods[0]}, and is now {model.mood()}:", ""]
    + table_of(model.secret.rows)
}

fn names_for(model: Model, mood: Str) -> List<Text> {
  model.chart.rows
    .map(row => row.name)
    .filter(name => contrast(model.secret, mood, model.chart, name) == Contrast {})
}

fn victory(model: Model) -> List<Text> {
  remarks = model.remarks.size.with_noun("remark", "remarks")
  tests = model.test_count.with_noun("test", "tests")
  hints = model.hint_count.with_noun("hint", "hints")
  var lines: List<Text> = [
    "You win! Your chart behaves exactly like the robot, which has never felt so",
    "understood. It took {remarks}, {tests} and {hints}.",
    "",
  ]

  lines += confession(model) + [""]
  for row in model.secret.rows {
    lines.push("What it calls {row.name}, you call {names_for(model, row.name).join(" or ")}.")
  }

  size = model.secret.rows.size
  if size == 8 {
    return lines + ["", "No robot is more complicated than that one."]
  }

  lines + ["", "For a more complicated robot, try --moods {size + 1}."]
}

fn verdict(edit model: Model, reply: [Text]) -> List<Text> {
  face = model.face_at(model.remarks.size)
  if model.chart.wearing(face).is_empty() {
    return ["The robot wears {face} right now, and no mood on your chart does. Draw one first."]
  }

  model.test_count += 1
  model.is_won = not names_for(model, model.mood()).is_empty()

  // Won or lost, a test that counts never keeps quiet about a disagreement.
  outcome = if model.is_won { victory(model) } else { defeat(model, reply) }
  outcome + disagreements(model, "Your chart")
}

fn defeat(model: Model, reply: [Text]) -> List<Text> {
  var lines = runs(model, reply)
  if model.possible().size > 1 {
    lines.push("Each run starts from now, and is only for its own mood. Say one, and test again.")
  }

  if lines.any(line => line.contains("has no answer")) { lines += undrawn(model.chart) }
  lines
}

fn runs(model: Model, reply: [Text]) -> List<Text> {
  possible = model.possible()
  if possible is [only] {
    return ["Not yet. {flaw(model, only, run_at(reply, 1))}", reply[1]]
  }

  var lines: List<Text> = ["Not yet, whichever of your moods the robot is in."]
  for mood in possible {
    at = lines.size + 1
    lines += [flaw(model, mood, run_at(reply, at)), reply[at]]
  }

  lines
}

// Makes the move in the model, and returns the reply that's due.
fn due_reply(edit model: Model, move: Move, reply: [Text]) -> List<Text> {
  before = model
  var lines = make(edit model, move, reply)
  if move is not :undo {
    stale = model.marks.filter((_, name) => model.chart.face(name) != before.chart.face(name))
    model.marks.retain((line, _) => not stale.has(line))
    if not stale.is_empty() { lines.push(rubbed_out(stale.size)) }
    if is_changed(model, before) {
      model.earlier.push(Earlier { line: move.line(), chart: before.chart, marks: before.marks })
    }
  }

  if is_clash(model) and not is_clash(before) {
    lines.push("Your marks now clash. Type deduce to see how.")
  } else if (is_changed(model, before) or move is :log) and is_clash(model) {
    lines.push("Your marks still clash. Type deduce to see how.")
  }

  lines
}

fn is_changed(model: Model, before: Model) -> Bool {
  model.chart != before.chart or model.marks != before.marks
}

// With no marks, each line could be a mood of its own. Long games have too many walks to list.
fn is_clash(model: Model) -> Bool { not model.marks.is_empty() and model.walks().is_empty() }

fn make(edit model: Model, move: Move, reply: [Text]) -> List<Text> {
  match move {
    :say(run) => say(edit model, run)
    :face(name, face) => {
      at = model.draw(name, face)
      [drawn(model.chart.rows[at])]
    }
    :mood(row) => {
      at = model.draw(row.name, row.face)
      model.chart.rows[at] = row
      [drawn(row)]
    }
    :arrow(from, remark, to) => {
      edit row =
        model.chart.rows.first_where(row => row.name == from) else return [no_such_mood(from)]
      row.arrows[Int(remark)] = to
      [drawn(row)]
    }
    :erase(name) => [if model.erase(name) { "Erased {name}." } else { no_such_mood(name) }]
    :chart => chart_report(model)
    :log => log(model)
    :mark(lines, name) => [mark(edit model, lines, name)]
    :deduce => deduce(model, reply)
    :fill => fill(edit model, reply)
    :undo => undo(edit model)
    :help => squeezed(views.help)
    :blank => []
    :mistake(line) => {
      _ = Command.parse(line) catch mistake { return [mistake.message()] }
      panic("\"{line}\" should be a mistake")
    }
    :apart(left, right) => apart(model.chart, left, right, reply)
    :hint => hint(edit model, reply)
    :test_chart => verdict(edit model, reply)
  }
}

fn play(mood_count: MoodCount, seed: Int) {
  robot = factory.build(mood_count, seed)
  var model = Model.new(robot), game = Game.new(robot)
  moves = random_moves(model.secret, seed, 40) + right_moves(model.secret) + [:test_chart]
  for at, move in moves {
    reply = squeezed(game.answer(move.line()))
    expect reply == due_reply(edit model, move, reply)
    expect game.status == if model.is_won { :won } else { :playing }
    if model.is_won { break }

    var quitter = Game.new(robot)
    for made in moves[..at + 1] { _ = quitter.answer(made.line()) }
    expect squeezed(quitter.answer("reveal")) == confession(model)
  }

  expect game.status == :won
}

test "games at every size agree with the model" { play(each(3..=8), each(0..4)) }

test "any game agrees with the model" (mood_count: MoodCount, seed: Int) { play(mood_count, seed) }

fn play_with_marks(mood_count: MoodCount, seed: Int) {
  robot = factory.build(mood_count, seed)
  play_moves(robot, guessing_moves(Model.new(robot), seed, 60))
}

fn play_moves(robot: Robot, moves: [Move]) {
  var model = Model.new(robot), game = Game.new(robot)
  for move in moves {
    reply = squeezed(game.answer(move.line()))
    expect reply == due_reply(edit model, move, reply)
    expect game.status == if model.is_won { :won } else { :playing }
    if model.is_won { break }
  }
}

test "games with marks agree with the model" { play_with_marks(each(3..=5), each(0..8)) }

test "any game with marks agrees with the model" (seed: Int) { play_with_marks(each(3, 4), seed) }

test "any game with undos agrees with the model, up to its win" (mood_count: MoodCount, seed: Int) {
  robot = factory.build(mood_count, seed)
  secret = Model.new(robot).secret
  moves = with_undos(random_moves(secret, seed, 40), seed)
  play_moves(robot, moves + right_moves(secret) + [:test_chart])
}

test "any game with marks and undos agrees with the model" (seed: Int) {
  robot = factory.build(each(3, 4), seed)
  var moves = with_undos(guessing_moves(Model.new(robot), seed, 40), seed)
  for _ in 0..30 { moves += [:undo, :chart, :log] }
  play_moves(robot, moves)
}

// With few names and faces, runs often lead two moods to the same one. The last name isn't drawn.
type Name = a | b | c | d | undrawn
data Sketch { is_sad: Bool, arrows: [Name?; 3] }

test "apart calls two moods one just when no way of finishing the chart tells them apart" (
  sketches: [Sketch; 4],
) {
  var game = game_after([]), chart = Sheet {}
  for at, sketch in sketches {
    row = Row {
      name: Name.all[at].name,
      face: if sketch.is_sad { "~~~" } else { "---" },
      arrows: sketch.arrows.map(arrow => "{arrow?.name else "?"}"),
    }

    _ = game.answer(Move.mood(row).line())
    chart.rows.push(row)
  }

  for left in chart.rows {
    for right in chart.rows {
      reply = squeezed(game.answer("apart {left.name} {right.name}"))
      expect reply == apart(chart, left.name, right.name, reply)
    }
  }
}
