// A slow, plain version of the game, written from README.md and NOTES.md. Keep it from calling the
// game's own logic, or one slip would be in both.
import ./remark { Remark }
import ./robot { Robot }

// A mood, with where good, bad and joke lead. A blank arrow is "?", which names no mood.
pub data Row { name: Text, face: Text, arrows: List<Text> = ["?", "?", "?"] }
pub data Sheet { rows: List<Row> = [] }

pub fn Sheet.face(self, name: Str) -> Text? { @rows.first_where(row => row.name == name)?.face }

pub fn Sheet.wearing(self, face: Str) -> List<Text> {
  @rows.filter(row => row.face == face).map(row => row.name)
}

// Returns "?" once a blank arrow has been met.
pub fn Sheet.after(self, start: Str, run: [Remark]) -> Text {
  var name: Text = start
  for remark in run {
    row = @rows.first_where(row => row.name == name) else return "?"
    name = row.arrows[Int(remark)]
  }

  if @face(name) is none { "?" } else { name }
}

// Leads each blank to a new mood with a face of its own. If any way of finishing the chart tells
// two moods apart, then this one does.
pub fn Sheet.finished(self) -> Sheet {
  var rows = copy @rows, added = List<Row>()
  for edit row in rows {
    for edit arrow in row.arrows {
      if @face(arrow) is none {
        arrow = "new {added.size}"
        added.push(Row { name: arrow, face: arrow, arrows: [arrow, arrow, arrow] })
      }
    }
  }

  Sheet { rows: rows + added }
}

// A whole copy of the chart and marks, from before a line that changed them.
pub data Earlier { line: Text, chart: Sheet, marks: Map<Int, Text>, has_remark_since: Bool = false }

pub data Model {
  secret: Sheet,
  moods: List<Text>,  // The robot's mood at each line.
  remarks: List<Remark> = [],
  chart: Sheet = Sheet {},
  marks: Map<Int, Text> = Map(),
  earlier: List<Earlier> = [],
  test_count: Int = 0,
  hint_count: Int = 0,
  is_won: Bool = false,
}

pub fn Model.new(robot: Robot) -> Model {
  rows = robot.secret.moods.map((name, mood) => {
    arrows: List<Text> = [mood.good else "?", mood.bad else "?", mood.joke else "?"]
    Row { name, face: "{mood.face}", arrows }
  })

  Model { secret: Sheet { rows }, moods: [robot.path[0]] }
}

pub fn Model.mood(self) -> Str { @moods[@remarks.size] }

pub fn Model.face_at(self, line: Int) -> Text {
  @secret.face(@moods[line]) else panic("the robot has no blank arrows")
}

pub fn Model.hear(edit self, remark: Remark) {
  @moods.push(@secret.after(@mood(), [remark]))
  @remarks.push(remark)
  for edit earlier in @earlier { earlier.has_remark_since = true }
}

// Returns the mood's row, which is added if it's new.
pub fn Model.draw(edit self, name: Str, face: Str) -> Int {
  if @chart.face(name) is none { @chart.rows.push(Row { name, face }) }
  at = @chart.rows.find_where(row => row.name == name) else panic("it has been drawn")
  @chart.rows[at].face = face
  at
}

// Returns false if the name is nowhere on the chart.
pub fn Model.erase(edit self, name: Str) -> Bool {
  was_there = @chart.rows.any(row => row.name == name or row.arrows.has(name))
  @chart.rows.retain(row => row.name != name)
  for edit row in @chart.rows {
    row.arrows = row.arrows.map(arrow => if arrow == name { "?" } else { arrow })
  }

  was_there
}

pub data Note { possible: List<Text>, is_unexpected: Bool = false }

// What the chart makes of each line, worked out afresh from line 0.
pub fn Model.notes(self) -> List<Note> {
  var notes: List<Note> = [Note { possible: @chart.wearing(@face_at(0)) }]
  for line, remark in @remarks {
    wearers = @chart.wearing(@face_at(line + 1))
    targets = notes[line].possible.map(name => @chart.after(name, [remark]))
    is_predicted = not targets.is_empty() and not targets.has("?")
    fitting = wearers.filter(name => targets.has(name))
    notes.push(Note {
      possible: if is_predicted and not fitting.is_empty() { fitting } else { wearers },
      is_unexpected: is_predicted and fitting.is_empty(),
    })
  }

  notes
}

pub fn Model.possible(self) -> List<Text> { @notes()[@remarks.size].possible }

// Where two moods end up when both are told the same run.
data Ends { left: Text, right: Text }

pub data Contrast {
  shortest: Int? = none,    // The length of the shortest run that ends on different faces.
  has_blank: Bool = false,  // Whether a blank arrow was met before such a run was found.
}

// Tries each length of run in turn. A shortest run never comes back to the same pair of moods, so
// it's no longer than the number of pairs.
pub fn contrast(left: Sheet, left_start: Str, right: Sheet, right_start: Str) -> Contrast {
  var all_ends: List<Ends> = [Ends { left: left_start, right: right_start }], has_blank = false
  for length in 0..=left.rows.size * right.rows.size {
    if all_ends.any(ends => left.face(ends.left) != right.face(ends.right)) {
      return Contrast { shortest: length, has_blank }
    }

    var longer = List<Ends>()
    for ends in all_ends {
      for remark in Remark.all {
        next = Ends {
          left: left.after(ends.left, [remark]),
          right: right.after(ends.right, [remark]),
        }

        if next.left == "?" or next.right == "?" {
          has_blank = true
        } else {
          longer.push_unique(next)
        }
      }
    }

    all_ends = longer
  }

  Contrast { has_blank }
}

pub fn Model.twins(self, mood: Str) -> List<Text> {
  face = @secret.face(mood) else panic("it's one of the robot's moods")
  @secret.wearing(face).filter(other => other != mood)
}

// Returns how many remarks it takes to get the robot into a mood that has a lookalike.
pub fn Model.distance_to_twins(self) -> Int {
  var moods: List<Text> = [@mood()], distance = 0
  while moods.all(mood => @twins(mood).is_empty()) {
    moods = moods.flat_map(mood => Remark.all.map(remark => @secret.after(mood, [remark])))
    distance += 1
  }

  distance
}

// The mood at each line. One that's added to the chart is named for the first line that it's at.
pub type Walk = List<Text>

fn added_at(line: Int) -> Text { "added at {line}" }

// Returns the walks that give the transcript up to this line, and obey the marks and the arrows.
pub fn Model.walks_to(self, last_line: Int) -> List<Walk> {
  var walks: List<Walk> = [[]]
  for line in 0..=last_line {
    wearers = @chart.wearing(@face_at(line))
    var longer = List<Walk>()
    for walk in walks {
      var choices = wearers + [added_at(line)]
      for earlier, mood in walk {
        if @face_at(earlier) == @face_at(line) { choices.push_unique(mood) }
      }

      due = if line == 0 { none } else { @arrow_in(walk, walk[line - 1], @remarks[line - 1]) }
      for mood in choices {
        if (due is none or due == mood) and (not @marks.has(line) or @marks[line] == mood) {
          longer.push(walk + [mood])
        }
      }
    }

    walks = longer
  }

  walks
}

pub fn Model.walks(self) -> List<Walk> { @walks_to(@remarks.size) }

// Returns none for an arrow that's blank and that the walk doesn't take, so it could lead anywhere.
fn Model.arrow_in(self, walk: [Text], from: Str, remark: Remark) -> Text? {
  if @chart.after(from, [remark]) != "?" { return @chart.after(from, [remark]) }
  for line in 1..walk.size {
    if walk[line - 1] == from and @remarks[line - 1] == remark { return walk[line] }
  }

  none
}

fn in_all(answers: [Text?]) -> Text? {
  first = try answers.first()
  if answers.all(answer => answer == first) { first } else { none }
}

fn Model.if_drawn(self, mood: Text?) -> Text? {
  if @chart.face(try mood) is none { none } else { mood }
}

pub fn Model.mood_in_all(self, walks: [Walk], line: Int) -> Text? {
  in_all(walks.map(walk => @if_drawn(walk[line])))
}

pub fn Model.target_in_all(self, walks: [Walk], from: Str, remark: Remark) -> Text? {
  in_all(walks.map(walk => @if_drawn(@arrow_in(walk, from, remark))))
}

pub fn Model.face_in_all(self, walks: [Walk], from: Str, remark: Remark) -> Text? {
  in_all(walks.map(walk => @face_at(try walk.find(try @arrow_in(walk, from, remark)))))
}

// Returns each mark, and then each arrow that isn't blank, as a clash would list it.
pub fn Model.guesses(self) -> List<Text> {
  var lines = @marks.keys().sorted().map(line => "line {line} is {@marks[line]}")
  for row in @chart.rows {
    for remark in Remark.all {
      to = @chart.after(row.name, [remark])
      if to != "?" { lines.push("{row.name} {remark.name} -> {to}") }
    }
  }

  lines
}

// Whether these guesses clash by this line, with every other mark and arrow rubbed out.
pub fn Model.clashes_with_only(self, guesses: [Text], last_line: Int) -> Bool {
  var model = copy self
  model.marks.retain((line, name) => guesses.has("line {line} is {name}"))
  for edit row in model.chart.rows {
    for remark in Remark.all {
      guess = "{row.name} {remark.name} -> {row.arrows[Int(remark)]}"
      if not guesses.has(guess) { row.arrows[Int(remark)] = "?" }
    }
  }

  model.walks_to(last_line).is_empty()
}
