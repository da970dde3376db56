// A slow, plain version of the game, written from README.md and NOTES.md. Keep it from calling the
// game's own logic, or one slip would be in both.
import ./remark { Remark }
import ./robot { Robot }

// A mood, with where good, bad and joke lead. A blank arrow is "?", which names no mood.
pub data Row { name: Text, face: Text, arrows: List<Text> = ["?", "?", "?"] }
pub data Sheet { rows: List<Row> = [] }

pub fn Sheet.face(self, name: Str) -> Text? { @rows.first_where(row => row.name == name)?.face }

pub fn Sheet.wearing(self, face: Str) -> List<Text> {
  @rows.filter(row => row.face == face).map(row => row.name)
}

// Returns "?" once a blank arrow has been met.
pub fn Sheet.after(self, start: Str, run: [Remark]) -> Text {
  var name: Text = start
  for remark in run {
    row = @rows.first_where(row => row.name == name) else return "?"
    name = row.arrows[Int(remark)]
  }

  if @face(name) is none { "?" } else { name }
}

// Leads each blank to a new mood with a face of its own. If any way of finishing the chart tells
// two moods apart, then this one does.
pub fn Sheet.finished(self) -> Sheet {
  var rows = copy @rows, added = List<Row>()
  for edit row in rows {
    for edit arrow in row.arrows {
      if @face(arrow) is none {
        arrow = "new {added.size}"
        added.push(Row { name: arrow, face: arrow, arrows: [arrow, arrow, arrow] })
      }
    }
  }

  Sheet { rows: rows + added }
}

pub data Model {
  secret: Sheet,
  moods: List<Text>,  // The robot's mood at each line.
  remarks: List<Remark> = [],
  chart: Sheet = Sheet {},
  test_count: Int = 0,
  hint_count: Int = 0,
  is_won: Bool = false,
}

pub fn Model.new(robot: Robot) -> Model {
  rows = robot.secret.moods.map((name, mood) => {
    arrows: List<Text> = [mood.good else "?", mood.bad else "?", mood.joke else "?"]
    Row { name, face: "{mood.face}", arrows }
  })

  Model { secret: Sheet { rows }, moods: [robot.path[0]] }
}

pub fn Model.mood(self) -> Str { @moods[@remarks.size] }

pub fn Model.face_at(self, line: Int) -> Text {
  @secret.face(@moods[line]) else panic("the robot has no blank arrows")
}

pub fn Model.hear(edit self, remark: Remark) {
  @moods.push(@secret.after(@mood(), [remark]))
  @remarks.push(remark)
}

// Returns the mood's row, which is added if it's new.
pub fn Model.draw(edit self, name: Str, face: Str) -> Int {
  if @chart.face(name) is none { @chart.rows.push(Row { name, face }) }
  at = @chart.rows.find_where(row => row.name == name) else panic("it has been drawn")
  @chart.rows[at].face = face
  at
}

// Returns false if the name is nowhere on the chart.
pub fn Model.erase(edit self, name: Str) -> Bool {
  was_there = @chart.rows.any(row => row.name == name or row.arrows.has(name))
  @chart.rows.retain(row => row.name != name)
  for edit row in @chart.rows {
    row.arrows = row.arrows.map(arrow => if arrow == name { "?" } else { arrow })
  }

  was_there
}

pub data Note { possible: List<Text>, is_unexpected: Bool = false }

// What the chart makes of each line, worked out afresh from line 0.
pub fn Model.notes(self) -> List<Note> {
  var notes: List<Note> = [Note { possible: @chart.wearing(@face_at(0)) }]
  for line, remark in @remarks {
    wearers = @chart.wearing(@face_at(line + 1))
    targets = notes[line].possible.map(name => @chart.after(name, [remark]))
    is_predicted = not targets.is_empty() and not targets.has("?")
    fitting = wearers.filter(name => targets.has(name))
    notes.push(Note {
      possible: if is_predicted and not fitting.is_empty() { fitting } else { wearers },
      is_unexpected: is_predicted and fitting.is_empty(),
    })
  }

  notes
}

pub fn Model.possible(self) -> List<Text> { @notes()[@remarks.size].possible }

// Where two moods end up when both are told the same run.
data Ends { left: Text, right: Text }

pub data Contrast {
  shortest: Int? = none,    // The length of the shortest run that ends on different faces.
  has_blank: Bool = false,  // Whether a blank arrow was met before such a run was found.
}

// Tries each length of run in turn. A shortest run never comes back to the same pair of moods, so
// it's no longer than the number of pairs.
pub fn contrast(left: Sheet, left_start: Str, right: Sheet, right_start: Str) -> Contrast {
  var all_ends: List<Ends> = [Ends { left: left_start, right: right_start }], has_blank = false
  for length in 0..=left.rows.size * right.rows.size {
    if all_ends.any(ends => left.face(ends.left) != right.face(ends.right)) {
      return Contrast { shortest: length, has_blank }
    }

    var longer = List<Ends>()
    for ends in all_ends {
      for remark in Remark.all {
        next = Ends {
          left: left.after(ends.left, [remark]),
          right: right.after(ends.right, [remark]),
        }

        if next.left == "?" or next.right == "?" {
          has_blank = true
        } else {
          longer.push_unique(next)
        }
      }
    }

    all_ends = longer
  }

  Contrast { has_blank }
}

pub fn Model.twins(self, mood: Str) -> List<Text> {
  face = @secret.face(mood) else panic("it's one of the robot's moods")
  @secret.wearing(face).filter(other => other != mood)
}

// Returns how many remarks it takes to get the robot into a mood that has a lookalike.
pub fn Model.distance_to_twins(self) -> Int {
  var moods: List<Text> = [@mood()], distance = 0
  while moods.all(mood => @twins(mood).is_empty()) {
    moods = moods.flat_map(mood => Remark.all.map(remark => @secret.after(mood, [remark])))
    distance += 1
  }

  distance
}
