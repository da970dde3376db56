// All that the player has: the transcript, their chart and marks, and what those make of each line.
// A notebook never sees the robot, so its answers can't give a mood away.
import ./chart { Chart }
import ./clash { Clash }
import ./compare { Pair, compare_within, finishes }
import ./deduction { Finding }
import ./drawing { Change }
import ./explanation { is_explained }
import ./face { Face }
import ./marks {
  LineChoice, Marks, are_fitting, are_kept, is_placed, is_rubbed_out, place, rub_out, rub_out_stale,
}
import ./trail { Reading }
import ./transcript { Exchange, Transcript }
import ./views { Progress }
import ./workings { Workings }

pub type Notebook {
  pub readonly robot_mood_count: Size,  // The welcome gives this.
  pub readonly transcript: Transcript,
  pub readonly chart: Chart = Chart {},
  pub readonly marks: Marks = Map(),
  pub readonly workings: Workings,
}
  claim are_fitting(@marks, @chart, @transcript)
  claim @workings.are_for(@chart, @transcript, @marks)

pub fn Notebook.new(robot_mood_count: Size, first_face: Face) -> Notebook {
  transcript = Transcript { first_face }
  Notebook { robot_mood_count, transcript, workings: Workings.new(Chart {}, transcript, Map()) }
}

// The chart's reading of the last line.
pub fn Notebook.reading(self) -> read Reading { @workings.readings[@workings.readings.size - 1] }

pub fn Notebook.progress(self) -> Progress {
  claim identical(result.chart, @chart) and identical(result.readings, @workings.readings)
  claim result.robot_mood_count == @robot_mood_count

  Progress { chart: @chart, readings: @workings.readings, robot_mood_count: @robot_mood_count }
}

pub fn Notebook.is_clash(self) -> Bool {
  claim result == not is_explained(@chart, @transcript, @marks)

  @workings.is_clash()
}

// Adds lines to the transcript, and returns them as they're printed.
pub fn Notebook.record(edit self, exchanges: [Exchange]) -> Text {
  claim @transcript.exchanges == old @transcript.exchanges + exchanges
  claim @transcript.first_face == old @transcript.first_face
  claim identical(@chart, old @chart) and identical(@marks, old @marks)

  for said in exchanges {
    @transcript.exchanges.push(said)
    @workings.add_line(@chart, said)
  }

  views.conversation(@progress(), exchanges)
}

pub fn Notebook.draw(edit self, change: Change) -> Text {
  claim drawing.is_made(change, old @chart, @chart)
  claim are_kept(@marks, old @marks, @chart, @transcript)

  drawing.apply(edit @chart, change) catch missing { return views.no_such_mood(missing.name) }
  stale_count = rub_out_stale(edit @marks, @chart, @transcript)
  @workings = Workings.new(@chart, @transcript, @marks)
  views.changed(@chart, change, stale_count)
}

pub fn Notebook.mark(edit self, lines: LineChoice, name: Str) -> Text {
  claim identical(@transcript, old @transcript)
    and identical(@workings.readings, old @workings.readings)
  claim identical(@marks, old @marks)
    or is_placed(@marks, old @marks, @chart, @transcript, lines, name)

  marked = place(edit @marks, @chart, @transcript, lines, name) catch e { return views.refusal(e) }
  @workings.follow_marks(@chart, @transcript, @marks)
  views.marked(name, marked)
}

pub fn Notebook.unmark(edit self, lines: LineChoice) -> Text {
  claim identical(@transcript, old @transcript)
    and identical(@workings.readings, old @workings.readings)
  claim identical(@marks, old @marks) or is_rubbed_out(@marks, old @marks, lines)

  count = rub_out(edit @marks, @transcript, lines) catch e { return views.refusal(e) }
  @workings.follow_marks(@chart, @transcript, @marks)
  views.rubbed_out(count)
}

pub fn Notebook.deduce(self) -> Text {
  claim if is_explained(@chart, @transcript, @marks) {
    any found: List<Finding> {
      deduction.are_due(found, @chart, @transcript, @marks)
        and result == views.findings(@chart, found)
    }
  } else {
    any found: Clash {
      found.is_true_of(@chart, @transcript, @marks) and result == views.clash(@chart, found)
    }
  }

  if @is_clash() {
    return views.clash(@chart, clash.find(@chart, @transcript, @marks))
  }

  views.findings(@chart, deduction.findings(@chart, @transcript, @marks))
}

// The blank arrows whose targets follow have been drawn, unless there's a clash, and no others.
pub spec fn Notebook.has_filled(self, before: Notebook) -> Bool {
  opaque
  finishes(@chart, before.chart)
    and if is_explained(before.chart, before.transcript, before.marks) {
      deduction.is_filled(@chart, before.chart, before.transcript, before.marks)
    } else {
      identical(self, before)
    }
}

pub fn Notebook.fill(edit self) -> Text {
  claim @has_filled(old self) and identical(@marks, old @marks)
  claim if (old self).is_clash() { result == @deduce() }

  if @is_clash() { return @deduce() }

  changed = deduction.fill(edit @chart, @transcript, @marks)
  @workings = Workings.new(@chart, @transcript, @marks)
  views.filled(@chart, changed)
}

// Puts back an earlier chart and marks, which are read against the transcript as it is now.
pub fn Notebook.restore(edit self, take chart: Chart, take marks: Marks) {
  proved require are_fitting(marks, chart, @transcript)

  @chart = chart
  @marks = marks
  @workings = Workings.new(@chart, @transcript, @marks)
}

pub fn Notebook.log(self) -> Text {
  claim if not @marks.is_empty() {
    any deduced: List<Text?> {
      deduction.are_moods_due(deduced, @chart, @transcript, @marks)
        and result == views.log(@transcript, @workings.readings, @marks, deduced)
    }
  }

  deduced = if @marks.is_empty() { [] } else { deduction.moods(@chart, @transcript, @marks) }
  views.log(@transcript, @workings.readings, @marks, deduced)
}

// This only reads the player's own chart, so it doesn't count as a hint.
pub fn Notebook.tell_apart(self, moods: Pair) -> Text {
  if not @chart.moods.has(moods.left) { return views.no_such_mood(moods.left) }
  if not @chart.moods.has(moods.right) { return views.no_such_mood(moods.right) }
  views.comparison(@chart, moods, compare_within(@chart, moods))
}
