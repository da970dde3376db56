// What it means for marks to be explained, for claims to use. Nothing here runs.
part proofs/explanation

import ./chart { Chart }
import ./face { Face }
import ./marks { Marks }
import ./remark { Remark }
import ./transcript { Transcript }

// A finished chart, and the mood that a walk through it is in at each line. Added moods have no
// names, so moods go by their rows, and the player's own come first. As in `compare.finishes`, an
// arrow that the walk doesn't take may be left blank, which stands for one that leads anywhere.
pub spec data Explanation { rows: List<Row>, walk: List<Int> }
pub spec data Row { face: Face, good: Int?, bad: Int?, joke: Int? }

pub spec fn Explanation.wears(self, row: Int, face: Face) -> Bool {
  @rows.get(row) is some(mood) and mood.face == face
}

pub spec fn Explanation.step(self, row: Int, remark: Remark) -> Int? {
  mood = try @rows.get(row)
  match remark {
    :good => mood.good
    :bad => mood.bad
    :joke => mood.joke
  }
}

// Past the end of the walk, this is no mood's row.
pub spec fn Explanation.row_at(self, line: Int) -> Int { @walk.get(line) else -1 }

pub spec fn Explanation.has_faces(self, chart: Chart) -> Bool {
  every row in 0..chart.moods.size { @wears(row, chart.moods.value_at(row).face) }
}

// The row that an arrow of the player's leads to, or none if it's blank.
pub spec fn drawn_target(chart: Chart, from: Int, remark: Remark) -> Int? {
  if not 0 <= from < chart.moods.size { return none }
  chart.moods.position(try chart.step(chart.moods.key_at(from), remark))
}

pub spec fn Explanation.has_arrows(self, chart: Chart) -> Bool {
  every from in 0..chart.moods.size {
    every remark: Remark {
      if drawn_target(chart, from, remark) is some(to) { @step(from, remark) == to }
    }
  }
}

// The walk follows the arrows, and gives the transcript's faces up to this line.
pub spec fn Explanation.gives(self, transcript: Transcript, last_line: Int) -> Bool {
  @wears(@row_at(0), transcript.first_face) and every at, said in transcript.exchanges {
    if at < last_line {
      @step(@row_at(at), said.remark) == @row_at(at + 1) and @wears(@row_at(at + 1), said.face)
    }
  }
}

pub spec fn Explanation.obeys(self, chart: Chart, marks: Marks, last_line: Int) -> Bool {
  every line, name in marks {
    if line <= last_line { chart.moods.position(name) == @row_at(line) }
  }
}

// It explains the transcript and the marks up to this line.
pub spec fn Explanation.explains_to(
  self,
  chart: Chart,
  transcript: Transcript,
  marks: Marks,
  last_line: Int,
) -> Bool {
  @has_faces(chart)
    and @has_arrows(chart)
    and @gives(transcript, last_line)
    and @obeys(chart, marks, last_line)
}

pub spec fn Explanation.explains(self, chart: Chart, transcript: Transcript, marks: Marks) -> Bool {
  @explains_to(chart, transcript, marks, transcript.exchanges.size)
}

pub spec fn is_explained_to(
  chart: Chart,
  transcript: Transcript,
  marks: Marks,
  last_line: Int,
) -> Bool {
  any way: Explanation { way.explains_to(chart, transcript, marks, last_line) }
}

pub spec fn is_explained(chart: Chart, transcript: Transcript, marks: Marks) -> Bool {
  is_explained_to(chart, transcript, marks, transcript.exchanges.size)
}
