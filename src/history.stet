// The lines that have changed the player's chart or marks, and how to take each one back. A history
// never sees the robot or the counts, so it can't take those back.
import ./chart { Chart, Mood }
import ./marks { Marks, are_fitting }
import ./patch { Piece, spells }
import ./transcript { Transcript }

// A line, and how many remarks had been made when it was typed.
pub data Line { text: Text, remark_count: Size }

// A line, with the whole chart and marks from before it. Only claims use these.
pub data Version { line: Line, chart: Chart, marks: Marks }

pub spec fn Version.has(self, chart: Chart, marks: Marks) -> Bool {
  @chart.has_rows_of(chart) and @marks == marks
}

// A line, and the patches that lead from the chart and marks after it to those before it.
data Step { line: Line, moods: List<Piece<Text, Mood>>, marks: List<Piece<Size, Text>> }

spec fn Step.leads_to(self, version: Version, chart: Chart, marks: Marks) -> Bool {
  @line == version.line
    and spells(@moods, version.chart.moods.entry_list(), chart.moods.entry_list())
    and spells(@marks, version.marks.entry_list(), marks.entry_list())
}

pub type History {
  // The chart and marks as the last step left them.
  pub readonly chart: Chart = Chart {},
  pub readonly marks: Marks = Map(),
  steps: List<Step> = [],
  pub readonly past: ProofOnly<List<Version>> = proof_only([]),  // One for each step.
}
  claim @past.size == @steps.size and every at, step in @steps {
    match @past.get(at + 1) {
      some(next) => step.leads_to(@past[at], next.chart, next.marks)
      none => step.leads_to(@past[at], @chart, @marks)
    }
  }

// In each version, and now, the marks fit the chart and this transcript.
pub spec fn History.fits(self, transcript: Transcript) -> Bool {
  opaque
  are_fitting(@marks, @chart, transcript)
    and every version in @past { are_fitting(version.marks, version.chart, transcript) }
}

pub fn History.new() -> History {
  claim every transcript: Transcript { result.fits(transcript) }

  History {}
}

// This moves just when a line changes the chart or marks, or is taken back.
pub fn History.step_count(self) -> Size { @steps.size }

// The line has been remembered with the chart and marks from before it, unless it changed neither.
pub spec fn History.has_noted(
  self,
  before: History,
  line: Line,
  chart: Chart,
  marks: Marks,
) -> Bool {
  opaque
  if before.chart.has_rows_of(chart) and before.marks == marks {
    identical(self, before)
  } else {
    identical(@past, before.past + [Version { line, chart: before.chart, marks: before.marks }])
  }
}

// Takes in the chart and marks as a line has left them.
pub fn History.note(edit self, take line: Line, chart: Chart, marks: Marks) {
  claim @has_noted(old self, old line, chart, marks)
  claim @chart.has_rows_of(chart) and @marks == marks
  claim @step_count() > old @step_count() or identical(self, old self)
  claim every transcript: Transcript {
    if (old self).fits(transcript) and are_fitting(marks, chart, transcript) { @fits(transcript) }
  }

  if @chart.is_same_as(chart) and @marks == marks { return }

  @past = proof_only(@past + [Version { line, chart: @chart, marks: @marks }])
  @steps.push(Step {
    line,
    moods: patch.between(@chart.moods, chart.moods),
    marks: patch.between(@marks, marks),
  })

  @chart = chart
  @marks = marks
}

// Goes back to before the latest line, and returns that line, or none if there are none left.
pub fn History.take_back(edit self) -> Line? {
  claim match (old @past).last() {
    some(version) => result == version.line
      and version.has(@chart, @marks)
      and identical(@past, (old @past)[..old @past.size - 1])
    none => result is none and identical(self, old self)
  }

  claim every transcript: Transcript {
    if (old self).fits(transcript) {
      @fits(transcript) and are_fitting(@marks, @chart, transcript)
    }
  }

  step = try @steps.pop()
  @chart.moods = patch.apply(step.moods, @chart.moods)
  @marks = patch.apply(step.marks, @marks)
  @past = proof_only(@past[..@past.size - 1])
  step.line
}
