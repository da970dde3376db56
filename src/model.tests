// A slow, plain version of the game, with all of its rules and its wording, written from README.md
// and NOTES.md. Begin at `due_reply`. whole_games.tests holds the game to it.
//
// Keep it from calling the game's own logic, or one slip would be in both. It borrows just three
// kinds of text, which other tests spell out: the help, the small talk and a mistake's message.
import ./command { Command }
import ./player { Move }
import ./remark { Remark }
import ./robot { Robot }
import ./samples { all_runs }
import ./small_talk
import ./views

// A mood, with where good, bad and joke lead. A blank arrow is "?", which names no mood.
pub data Row { name: Text, face: Text, arrows: List<Text> = ["?", "?", "?"] }
pub data Sheet { rows: List<Row> = [] }

// A whole copy of the chart and marks, from before a line that changed them.
pub data Earlier { line: Text, chart: Sheet, marks: Map<Int, Text>, has_remark_since: Bool = false }

pub data Model {
  secret: Sheet,
  moods: List<Text>,  // The robot's mood at each line.
  remarks: List<Remark> = [],
  chart: Sheet = Sheet {},
  marks: Map<Int, Text> = Map(),
  earlier: List<Earlier> = [],
  test_count: Int = 0,
  hint_count: Int = 0,
  is_won: Bool = false,
}

pub fn Model.new(robot: Robot) -> Model {
  rows = robot.secret.moods.map((name, mood) => {
    arrows: List<Text> = [mood.good else "?", mood.bad else "?", mood.joke else "?"]
    Row { name, face: "{mood.face}", arrows }
  })

  Model { secret: Sheet { rows }, moods: [robot.path[0]] }
}

fn Model.mood(self) -> Str { @moods[@remarks.size] }

pub fn Model.face_at(self, line: Int) -> Text {
  @secret.face(@moods[line]) else panic("the robot has no blank arrows")
}

// --- One move ---

// Leaves one space between words, so that the model needn't line up columns.
pub fn squeezed(reply: Str) -> List<Text> {
  reply.lines().map(line => line.words().list().join(" "))
}

// Makes the move in the model, and returns the reply that's due.
pub fn due_reply(edit model: Model, move: Move, reply: [Text]) -> List<Text> {
  before = model
  var lines = make(edit model, move, reply)
  if move is not :undo {
    stale = model.marks.filter((_, name) => model.chart.face(name) != before.chart.face(name))
    model.marks.retain((line, _) => not stale.has(line))
    if not stale.is_empty() { lines.push(rubbed_out(stale.size)) }
    if is_changed(model, before) {
      model.earlier.push(Earlier { line: move.line(), chart: before.chart, marks: before.marks })
    }
  }

  if is_clash(model) and not is_clash(before) {
    lines.push("Your marks now clash. Type deduce to see how.")
  } else if (is_changed(model, before) or move is :log) and is_clash(model) {
    lines.push("Your marks still clash. Type deduce to see how.")
  }

  lines
}

fn make(edit model: Model, move: Move, reply: [Text]) -> List<Text> {
  match move {
    :say(run) => say(edit model, run)
    :face(name, face) => {
      at = model.draw(name, face)
      [drawn(model.chart.rows[at])]
    }
    :mood(row) => {
      at = model.draw(row.name, row.face)
      model.chart.rows[at] = row
      [drawn(row)]
    }
    :arrow(from, remark, to) => {
      edit row =
        model.chart.rows.first_where(row => row.name == from) else return [no_such_mood(from)]
      row.arrows[Int(remark)] = to
      [drawn(row)]
    }
    :erase(name) => [if model.erase(name) { "Erased {name}." } else { no_such_mood(name) }]
    :chart => chart_report(model)
    :log => log(model)
    :mark(lines, name) => [mark(edit model, lines, name)]
    :deduce => deduce(model, reply)
    :fill => fill(edit model, reply)
    :undo => undo(edit model)
    :help => squeezed(views.help)
    :blank => []
    :mistake(line) => {
      _ = Command.parse(line) catch mistake { return [mistake.message()] }
      panic("\"{line}\" should be a mistake")
    }
    :apart(left, right) => apart(model.chart, left, right, reply)
    :hint => hint(edit model, reply)
    :test_chart => verdict(edit model, reply)
  }
}

fn is_changed(model: Model, before: Model) -> Bool {
  model.chart != before.chart or model.marks != before.marks
}

// Several runs may be right, so the model reads the one on this line of the reply, and checks it.
fn run_at(reply: [Text], at: Int) -> List<Remark> {
  line = reply.get(at) else panic("a run is missing from {reply}")
  line.words().map(word => Remark.from_name(word) else panic("\"{line}\" isn't a run"))
}

// --- Reading a chart ---

fn Sheet.face(self, name: Str) -> Text? { @rows.first_where(row => row.name == name)?.face }

fn Sheet.wearing(self, face: Str) -> List<Text> {
  @rows.filter(row => row.face == face).map(row => row.name)
}

// Returns "?" once a blank arrow has been met.
fn Sheet.after(self, start: Str, run: [Remark]) -> Text {
  var name: Text = start
  for remark in run {
    row = @rows.first_where(row => row.name == name) else return "?"
    name = row.arrows[Int(remark)]
  }

  if @face(name) is none { "?" } else { name }
}

fn ending(sheet: Sheet, start: Str, run: [Remark]) -> Text {
  sheet.face(sheet.after(start, run)) else panic("{run} meets a blank arrow")
}

// Where two moods end up when both are told the same run.
data Ends { left: Text, right: Text }

data Contrast {
  shortest: Int? = none,    // The length of the shortest run that ends on different faces.
  has_blank: Bool = false,  // Whether a blank arrow was met before such a run was found.
}

// Tries each length of run in turn. A shortest run never comes back to the same pair of moods, so
// it's no longer than the number of pairs.
fn contrast(left: Sheet, left_start: Str, right: Sheet, right_start: Str) -> Contrast {
  var all_ends: List<Ends> = [Ends { left: left_start, right: right_start }], has_blank = false
  for length in 0..=left.rows.size * right.rows.size {
    if all_ends.any(ends => left.face(ends.left) != right.face(ends.right)) {
      return Contrast { shortest: length, has_blank }
    }

    var longer = List<Ends>()
    for ends in all_ends {
      for remark in Remark.all {
        next = Ends {
          left: left.after(ends.left, [remark]),
          right: right.after(ends.right, [remark]),
        }

        if next.left == "?" or next.right == "?" {
          has_blank = true
        } else {
          longer.push_unique(next)
        }
      }
    }

    all_ends = longer
  }

  Contrast { has_blank }
}

// --- Remarks, and what the chart makes of them ---

pub fn Model.hear(edit self, remark: Remark) {
  @moods.push(@secret.after(@mood(), [remark]))
  @remarks.push(remark)
  for edit earlier in @earlier { earlier.has_remark_since = true }
}

const unexpected = "Your chart didn't expect that face."

fn say(edit model: Model, run: [Remark]) -> List<Text> {
  var lines = List<Text>()
  for remark in run {
    model.hear(remark)
    line = model.remarks.size
    lines.push("{line} {remark.name} {model.face_at(line)} \"{small_talk.wording(remark, line)}\"")
    if model.notes()[line].is_unexpected { lines.push(unexpected) }
  }

  if lines.has(unexpected) { lines += missing_lookalike(model) }
  if not model.chart.rows.is_empty() { lines.push(whereabouts(model)) }
  lines
}

data Note { possible: List<Text>, is_unexpected: Bool = false }

// What the chart makes of each line, worked out afresh from line 0.
fn Model.notes(self) -> List<Note> {
  var notes: List<Note> = [Note { possible: @chart.wearing(@face_at(0)) }]
  for line, remark in @remarks {
    wearers = @chart.wearing(@face_at(line + 1))
    targets = notes[line].possible.map(name => @chart.after(name, [remark]))
    is_predicted = not targets.is_empty() and not targets.has("?")
    fitting = wearers.filter(name => targets.has(name))
    notes.push(Note {
      possible: if is_predicted and not fitting.is_empty() { fitting } else { wearers },
      is_unexpected: is_predicted and fitting.is_empty(),
    })
  }

  notes
}

fn Model.possible(self) -> List<Text> { @notes()[@remarks.size].possible }

fn whereabouts(model: Model) -> Text {
  if model.possible().is_empty() {
    return "No mood on your chart wears the robot's present face."
  }

  "By your chart, the robot is now {model.possible().join(" or ")}."
}

// Returns the lines on the disagreements, if there are any.
fn disagreements(model: Model, subject: Str) -> List<Text> {
  var surprises = List<Text>()
  for line, note in model.notes() {
    if note.is_unexpected { surprises.push("{line}") }
  }

  if surprises.is_empty() { return [] }
  plural = if surprises.size > 1 { "s" } else { "" }
  ["{subject} disagrees with the transcript at line{plural} {surprises.join(", ")}."]
    + missing_lookalike(model)
}

// Returns the line that goes with a disagreement, if the chart has too few moods.
fn missing_lookalike(model: Model) -> List<Text> {
  (needed, drawn_count) = (model.secret.rows.size, model.chart.rows.size)
  if drawn_count >= needed { return [] }
  counts = "the robot has {needed} moods, and your chart has {drawn_count}"
  ["A missing lookalike may be to blame: {counts}."]
}

fn log(model: Model) -> List<Text> {
  var lines: List<Text> = ["line said face on your chart"]
  for line, note in model.notes() {
    said = if line == 0 { "" } else { " {model.remarks[line - 1].name}" }
    moods = if note.possible.is_empty() { "?" } else { note.possible.join(" or ") }
    warning = if note.is_unexpected { " (unexpected)" } else { "" }
    lines.push("{line}{said} {model.face_at(line)} {moods}{warning}")
  }

  if model.marks.is_empty() { return lines }
  walks = model.walks()
  lines[0].add(" by your marks")
  for line in 0..model.moods.size {
    marked = model.marks.get(line).map(name => "{name} (marked)")
    lines[line + 1].add(" {marked else model.mood_in_all(walks, line) else "?"}")
  }

  lines
}

// --- Drawing ---

// Returns the mood's row, which is added if it's new.
fn Model.draw(edit self, name: Str, face: Str) -> Int {
  if @chart.face(name) is none { @chart.rows.push(Row { name, face }) }
  at = @chart.rows.find_where(row => row.name == name) else panic("it has been drawn")
  @chart.rows[at].face = face
  at
}

// Returns false if the name is nowhere on the chart.
fn Model.erase(edit self, name: Str) -> Bool {
  was_there = @chart.rows.any(row => row.name == name or row.arrows.has(name))
  @chart.rows.retain(row => row.name != name)
  for edit row in @chart.rows {
    row.arrows = row.arrows.map(arrow => if arrow == name { "?" } else { arrow })
  }

  was_there
}

fn drawn(row: Row) -> Text {
  [good, bad, joke] = row.arrows else panic("a row has three arrows")
  "{row.name} wears {row.face} good -> {good} bad -> {bad} joke -> {joke}"
}

fn no_such_mood(name: Str) -> Text { "Your chart has no mood called {name}." }

fn chart_report(model: Model) -> List<Text> {
  rows = model.chart.rows
  if rows.is_empty() {
    return ["Your chart is empty. Draw a mood with: mood NAME FACE"]
  }

  table_of(rows) + undrawn(model.chart) + disagreements(model, "It") + [whereabouts(model)]
}

fn table_of(rows: [Row]) -> List<Text> {
  ["mood face good bad joke"] + rows.map(row => "{row.name} {row.face} {row.arrows.join(" ")}")
}

// Returns the line that lists the undrawn moods, if there are any.
fn undrawn(chart: Sheet) -> List<Text> {
  var names = List<Text>()
  for name in chart.rows.flat_map(row => row.arrows) {
    if name != "?" and chart.face(name) is none { names.push_unique(name) }
  }

  if names.is_empty() { [] } else { ["Not drawn yet: {names.join(", ")}."] }
}

// --- Marks ---

fn mark(edit model: Model, typed: List<Int>?, name: Str) -> Text {
  face = model.chart.face(name)
  if name != "?" and face is none { return no_such_mood(name) }
  for line in typed else [] {
    if line > model.remarks.size { return "The transcript ends at line {model.remarks.size}." }
    if face is some(drawn) and drawn != model.face_at(line) {
      return "Line {line} wears {model.face_at(line)}, but {name} wears {drawn}."
    }
  }

  var changed = List<Text>()
  for line in 0..model.moods.size {
    if typed is some(lines) and not lines.has(line) { continue }
    if name == "?" {
      if model.marks.swap_remove(line) is not none { changed.push("{line}") }
    } else if typed is not none or (face == model.face_at(line) and not model.marks.has(line)) {
      model.marks[line] = name
      changed.push("{line}")
    }
  }

  drawn = face else return rubbed_out(changed.size)
  if changed.is_empty() { return "No unmarked line wears {drawn}." }
  "Marked {name} at line{if changed.size > 1 { "s" } else { "" }} {changed.join(", ")}."
}

fn rubbed_out(count: Int) -> Text {
  "Rubbed out {count} mark{if count == 1 { "" } else { "s" }}."
}

// With no marks, each line could be a mood of its own. Long games have too many walks to list.
fn is_clash(model: Model) -> Bool { not model.marks.is_empty() and model.walks().is_empty() }

const nothing_follows = "No arrow follows from your marks."

fn deduce(model: Model, reply: [Text]) -> List<Text> {
  walks = model.walks()
  if walks.is_empty() { return clash(model, reply) }

  var lines = List<Text>()
  for row in model.chart.rows {
    for remark in Remark.all {
      if model.chart.after(row.name, [remark]) != "?" { continue }
      wearer = model.face_in_all(walks, row.name, remark).map(face => "a mood that wears {face}")
      target = model.target_in_all(walks, row.name, remark) else wearer else continue
      lines.push("{row.name} {remark.name} -> {target}")
    }
  }

  if lines.is_empty() { [nothing_follows] } else { ["By your marks:"] + lines }
}

fn fill(edit model: Model, reply: [Text]) -> List<Text> {
  before = model
  walks = before.walks()
  if walks.is_empty() { return clash(before, reply) }

  for edit row in model.chart.rows {
    for remark in Remark.all {
      row.arrows[Int(remark)] = before.target_in_all(walks, row.name, remark) else continue
    }
  }

  changed = model.chart.rows.filter(row => not before.chart.rows.has(row))
  if changed.is_empty() { [nothing_follows] } else { changed.map(row => drawn(row)) }
}

// Several lists may be right, so the model checks the one in the reply.
fn clash(model: Model, reply: [Text]) -> List<Text> {
  var line = 0
  while not model.walks_to(line).is_empty() { line += 1 }

  blamed = model.guesses().filter(guess => reply.has(guess))
  expect model.clashes_with_only(blamed, line)
  for spared in blamed {
    expect not model.clashes_with_only(blamed.filter(guess => guess != spared), line)
  }

  ["By line {line}, these can't all be right:"] + blamed
}

// Returns each mark, and then each arrow that isn't blank, as a clash would list it.
fn Model.guesses(self) -> List<Text> {
  var lines = @marks.keys().sorted().map(line => "line {line} is {@marks[line]}")
  for row in @chart.rows {
    for remark in Remark.all {
      to = @chart.after(row.name, [remark])
      if to != "?" { lines.push("{row.name} {remark.name} -> {to}") }
    }
  }

  lines
}

// Whether these guesses clash by this line, with every other mark and arrow rubbed out.
fn Model.clashes_with_only(self, guesses: [Text], last_line: Int) -> Bool {
  var model = copy self
  model.marks.retain((line, name) => guesses.has("line {line} is {name}"))
  for edit row in model.chart.rows {
    for remark in Remark.all {
      guess = "{row.name} {remark.name} -> {row.arrows[Int(remark)]}"
      if not guesses.has(guess) { row.arrows[Int(remark)] = "?" }
    }
  }

  model.walks_to(last_line).is_empty()
}

// --- Explanations, listed one by one ---

// The mood at each line. One that's added to the chart is named for the first line that it's at.
type Walk = List<Text>

fn added_at(line: Int) -> Text { "added at {line}" }

// Returns the walks that give the transcript up to this line, and obey the marks and the arrows.
fn Model.walks_to(self, last_line: Int) -> List<Walk> {
  var walks: List<Walk> = [[]]
  for line in 0..=last_line {
    wearers = @chart.wearing(@face_at(line))
    var longer = List<Walk>()
    for walk in walks {
      var choices = wearers + [added_at(line)]
      for earlier, mood in walk {
        if @face_at(earlier) == @face_at(line) { choices.push_unique(mood) }
      }

      due = if line == 0 { none } else { @arrow_in(walk, walk[line - 1], @remarks[line - 1]) }
      for mood in choices {
        if (due is none or due == mood) and (not @marks.has(line) or @marks[line] == mood) {
          longer.push(walk + [mood])
        }
      }
    }

    walks = longer
  }

  walks
}

fn Model.walks(self) -> List<Walk> { @walks_to(@remarks.size) }

// Returns none for an arrow that's blank and that the walk doesn't take, so it could lead anywhere.
fn Model.arrow_in(self, walk: [Text], from: Str, remark: Remark) -> Text? {
  if @chart.after(from, [remark]) != "?" { return @chart.after(from, [remark]) }
  for line in 1..walk.size {
    if walk[line - 1] == from and @remarks[line - 1] == remark { return walk[line] }
  }

  none
}

fn in_all(answers: [Text?]) -> Text? {
  first = try answers.first()
  if answers.all(answer => answer == first) { first } else { none }
}

fn Model.if_drawn(self, mood: Text?) -> Text? {
  if @chart.face(try mood) is none { none } else { mood }
}

fn Model.mood_in_all(self, walks: [Walk], line: Int) -> Text? {
  in_all(walks.map(walk => @if_drawn(walk[line])))
}

fn Model.target_in_all(self, walks: [Walk], from: Str, remark: Remark) -> Text? {
  in_all(walks.map(walk => @if_drawn(@arrow_in(walk, from, remark))))
}

fn Model.face_in_all(self, walks: [Walk], from: Str, remark: Remark) -> Text? {
  in_all(walks.map(walk => @face_at(try walk.find(try @arrow_in(walk, from, remark)))))
}

// --- Undo ---

const remarks_stay = "Remarks can't be unsaid, so the transcript stays."

fn undo(edit model: Model) -> List<Text> {
  earlier = model.earlier.pop() else {
    return ["Nothing to undo."] + if model.remarks.is_empty() { [] } else { [remarks_stay] }
  }

  model.chart = earlier.chart
  model.marks = earlier.marks
  ["Took back: {earlier.line}"] + if earlier.has_remark_since { [remarks_stay] } else { [] }
}

// --- Telling moods apart ---

pub fn apart(chart: Sheet, left: Str, right: Str, reply: [Text]) -> List<Text> {
  if chart.face(left) is none { return [no_such_mood(left)] }
  if chart.face(right) is none { return [no_such_mood(right)] }

  finished = chart.finished()
  length = contrast(finished, left, finished, right).shortest
    else return ["By your chart, nothing tells {left} from {right}. They're one mood."]

  found = contrast(chart, left, chart, right)
  if found.shortest == 0 { return ["Their faces already tell {left} from {right}."] }

  run = run_at(reply, 1)
  if found.shortest is none {
    expect chart.after(left, run) == "?" or chart.after(right, run) == "?"
    expect run == all_runs(length)
      .first_where(other => ending(finished, left, other) != ending(finished, right, other))

    opening = "Nothing on your chart tells {left} from {right} yet."
    return ["{opening} It has no answer for this run:", reply[1]]
  }

  (left_face, right_face) = (ending(chart, left, run), ending(chart, right, run))
  expect left_face != right_face
  endings = "{left_face} from {left}, but on {right_face} from {right}"
  ["By your chart, this run ends on {endings}:", reply[1]]
}

// Leads each blank to a new mood with a face of its own. If any way of finishing the chart tells
// two moods apart, then this one does.
fn Sheet.finished(self) -> Sheet {
  var rows = copy @rows, added = List<Row>()
  for edit row in rows {
    for edit arrow in row.arrows {
      if @face(arrow) is none {
        arrow = "new {added.size}"
        added.push(Row { name: arrow, face: arrow, arrows: [arrow, arrow, arrow] })
      }
    }
  }

  Sheet { rows: rows + added }
}

fn hint(edit model: Model, reply: [Text]) -> List<Text> {
  model.hint_count += 1
  var lines = List<Text>(), subject = "The robot's present mood", mood: Text = model.mood()
  if model.distance_to_lookalikes() > 0 {
    approach = run_at(reply, 1)
    expect approach.size == model.distance_to_lookalikes()
    lines = ["No other mood wears the robot's present face, so first say:", reply[1]]
    subject = "The mood that this leads to"
    mood = model.secret.after(mood, approach)
  }

  var lookalikes = model.lookalikes(mood), sighting = "which you haven't met yet"
  if model.moods.find_last_where(past => lookalikes.has(past)) is some(line) {
    lookalikes = [model.moods[line]]
    sighting = "last seen at line {line}"
  }

  at = lines.size + 1
  run = run_at(reply, at + 1)
  own_face = ending(model.secret, mood, run)
  truths = lookalikes
    .map(lookalike => ending(model.secret, lookalike, run))
    .filter(face => face != own_face)
    .map(face => "This run ends on {own_face} from that mood, but on {face} from its lookalike:")
  expect truths.has(reply[at])
  lines + ["{subject} has a lookalike, {sighting}.", reply[at], reply[at + 1]]
}

fn Model.lookalikes(self, mood: Str) -> List<Text> {
  face = @secret.face(mood) else panic("it's one of the robot's moods")
  @secret.wearing(face).filter(other => other != mood)
}

// Returns how many remarks it takes to get the robot into a mood that has a lookalike.
fn Model.distance_to_lookalikes(self) -> Int {
  var moods: List<Text> = [@mood()], distance = 0
  while moods.all(mood => @lookalikes(mood).is_empty()) {
    moods = moods.flat_map(mood => Remark.all.map(remark => @secret.after(mood, [remark])))
    distance += 1
  }

  distance
}

// --- Tests and endings ---

fn verdict(edit model: Model, reply: [Text]) -> List<Text> {
  face = model.face_at(model.remarks.size)
  if model.chart.wearing(face).is_empty() {
    return ["The robot wears {face} right now, and no mood on your chart does. Draw one first."]
  }

  model.test_count += 1
  model.is_won = not names_for(model, model.mood()).is_empty()

  // Won or lost, a test that counts never keeps quiet about a disagreement.
  outcome = if model.is_won { victory(model) } else { defeat(model, reply) }
  outcome + disagreements(model, "Your chart")
}

fn victory(model: Model) -> List<Text> {
  remarks = model.remarks.size.with_noun("remark", "remarks")
  tests = model.test_count.with_noun("test", "tests")
  hints = model.hint_count.with_noun("hint", "hints")
  var lines: List<Text> = [
    "You win! Your chart behaves exactly like the robot, which has never felt so",
    "understood. It took {remarks}, {tests} and {hints}.",
    "",
  ]

  lines += confession(model) + [""]
  for row in model.secret.rows {
    lines.push("What it calls {row.name}, you call {names_for(model, row.name).join(" or ")}.")
  }

  size = model.secret.rows.size
  if size == 8 {
    return lines + ["", "No robot is more complicated than that one."]
  }

  lines + ["", "For a more complicated robot, try --moods {size + 1}."]
}

fn names_for(model: Model, mood: Str) -> List<Text> {
  model.chart.rows
    .map(row => row.name)
    .filter(name => contrast(model.secret, mood, model.chart, name) == Contrast {})
}

pub fn confession(model: Model) -> List<Text> {
  ["In its own words, the robot began {model.moods[0]}, and is now {model.mood()}:", ""]
    + table_of(model.secret.rows)
}

fn defeat(model: Model, reply: [Text]) -> List<Text> {
  var lines = runs(model, reply)
  if model.possible().size > 1 {
    lines.push("Each run starts from now, and is only for its own mood. Say one, and test again.")
  }

  if lines.any(line => line.contains("has no answer")) { lines += undrawn(model.chart) }
  lines
}

fn runs(model: Model, reply: [Text]) -> List<Text> {
  possible = model.possible()
  if possible is [only] {
    return ["Not yet. {flaw(model, only, run_at(reply, 1))}", reply[1]]
  }

  var lines: List<Text> = ["Not yet, whichever of your moods the robot is in."]
  for mood in possible {
    at = lines.size + 1
    lines += [flaw(model, mood, run_at(reply, at)), reply[at]]
  }

  lines
}

fn flaw(model: Model, mood: Str, run: [Remark]) -> Text {
  shortest = contrast(model.secret, model.mood(), model.chart, mood).shortest
  if shortest is none {
    expect model.chart.after(mood, run) == "?"
    return "From {mood}, your chart predicts nothing wrong, but has no answer for this run:"
  }

  predicted = ending(model.chart, mood, run)
  expect shortest == run.size and ending(model.secret, model.mood(), run) != predicted
  "From {mood}, your chart ends this run on {predicted}, and the robot won't:"
}
