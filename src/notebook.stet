// All that the player has: the transcript, their chart and marks, and what those make of each line.
// A notebook never sees the robot, so its answers can't give a mood away.
import ./chart { Chart }
import ./clash
import ./compare { Pair, compare_within }
import ./deduction
import ./drawing { Change }
import ./face { Face }
import ./groups { Groups }
import ./marks { Lines, Marks, place, rub_out, rub_out_stale }
import ./trail { Reading }
import ./transcript { Exchange, Transcript }
import ./views

pub type Notebook {
  pub readonly transcript: Transcript,
  pub readonly chart: Chart = Chart {},
  pub readonly readings: List<Reading>,  // One for each line, redone when the chart changes.
  pub readonly marks: Marks = Map(),
  // Kept while there are marks, so that a remark is checked for a clash without starting again.
  groups: Groups? = none,
}
  claim trail.is_trail(@chart, @transcript, @readings)

pub fn Notebook.new(first_face: Face) -> Notebook {
  transcript = Transcript { first_face }
  Notebook { transcript, readings: trail.follow(Chart {}, transcript) }
}

// The chart's reading of the last line.
pub fn Notebook.reading(self) -> read Reading { @readings[@readings.size - 1] }

pub fn Notebook.is_clash(self) -> Bool { @groups is some(groups) and groups.is_clash }

// Adds lines to the transcript, and returns them as they're printed.
pub fn Notebook.record(edit self, exchanges: [Exchange]) -> Text {
  claim @transcript.exchanges == old @transcript.exchanges + exchanges
  claim @transcript.first_face == old @transcript.first_face

  var lines = List<Text>()
  for said in exchanges {
    reading = trail.read_next(@chart, @reading(), said)
    @transcript.exchanges.push(said)
    lines.push(views.exchange(@transcript.last_line(), said))
    if reading.is_surprise { lines.push(views.surprise) }
    @readings.push(reading)
    if edit @groups is some(groups) { groups.add_line(said) }
  }

  if not @chart.moods.is_empty() { lines.push(views.whereabouts(@reading())) }
  lines.join("\n")
}

pub fn Notebook.draw(edit self, change: Change) -> Text {
  drawing.apply(edit @chart, change) catch missing { return views.no_such_mood(missing.name) }
  @readings = trail.follow(@chart, @transcript)
  stale_count = rub_out_stale(edit @marks, @chart, @transcript)
  @groups = deduction.watch(@chart, @transcript, @marks)
  reply = match change {
    :mood(name, _) | :face(name, _) | :arrow(name, _, _) => views.drawn(@chart, name)
    :erase(name) => "Erased {name}."
  }

  if stale_count == 0 { reply } else { "{reply}\n{views.rubbed_out(stale_count)}" }
}

pub fn Notebook.mark(edit self, lines: Lines, name: Str) -> Text {
  marked = place(edit @marks, @chart, @transcript, lines, name) catch e { return views.refusal(e) }
  @groups = deduction.watch(@chart, @transcript, @marks)
  views.marked(name, marked)
}

pub fn Notebook.unmark(edit self, lines: Lines) -> Text {
  count = rub_out(edit @marks, @transcript, lines) catch e { return views.refusal(e) }
  @groups = deduction.watch(@chart, @transcript, @marks)
  views.rubbed_out(count)
}

pub fn Notebook.deduce(self) -> Text {
  if @is_clash() {
    return views.clash(@chart, clash.find(@chart, @transcript, @marks))
  }

  views.findings(@chart, deduction.findings(@chart, @transcript, @marks))
}

pub fn Notebook.fill(edit self) -> Text {
  if @is_clash() { return @deduce() }

  changed = deduction.fill(edit @chart, @transcript, @marks)
  @readings = trail.follow(@chart, @transcript)
  @groups = deduction.watch(@chart, @transcript, @marks)
  views.filled(@chart, changed)
}

pub fn Notebook.log(self) -> Text {
  deduced = if @marks.is_empty() { [] } else { deduction.moods(@chart, @transcript, @marks) }
  views.log(@transcript, @readings, @marks, deduced)
}

// This only reads the player's own chart, so it doesn't count as a hint.
pub fn Notebook.tell_apart(self, moods: Pair) -> Text {
  if not @chart.moods.has(moods.left) { return views.no_such_mood(moods.left) }
  if not @chart.moods.has(moods.right) { return views.no_such_mood(moods.right) }
  views.comparison(@chart, moods, compare_within(@chart, moods))
}
