// The commands that have changed the player's chart or marks, and how to take each one back. A
// history never sees the robot or the counts, so it can't take those back.
import ./chart { Chart, Mood }
import ./marks { Marks, are_fitting }
import ./patch { Piece, spells }
import ./transcript { Transcript }

// A command, and how many remarks had been made when it was typed.
pub data TypedCommand { text: Text, remark_count: Size }

// A command, with the whole chart and marks from before it. Only claims use these.
pub data Version { typed: TypedCommand, chart: Chart, marks: Marks }

pub spec fn Version.has(self, chart: Chart, marks: Marks) -> Bool {
  @chart.has_rows_of(chart) and @marks == marks
}

// A command, and the patches that lead from the chart and marks after it to those before it.
data Step { typed: TypedCommand, moods: List<Piece<Text, Mood>>, marks: List<Piece<Size, Text>> }

spec fn Step.leads_to(self, version: Version, chart: Chart, marks: Marks) -> Bool {
  @typed == version.typed
    and spells(@moods, version.chart.moods.entry_list(), chart.moods.entry_list())
    and spells(@marks, version.marks.entry_list(), marks.entry_list())
}

pub type History {
  // The chart and marks as the last step left them.
  pub readonly chart: Chart = Chart {},
  pub readonly marks: Marks = Map(),
  steps: List<Step> = [],
  pub readonly past: ProofOnly<List<Version>> = proof_only([]),  // One for each step.
}
  claim @past.size == @steps.size and every at, step in @steps {
    match @past.get(at + 1) {
      some(next) => step.leads_to(@past[at], next.chart, next.marks)
      none => step.leads_to(@past[at], @chart, @marks)
    }
  }

// In each version, and now, the marks fit the chart and this transcript.
pub spec fn History.fits(self, transcript: Transcript) -> Bool {
  opaque
  are_fitting(@marks, @chart, transcript)
    and every version in @past { are_fitting(version.marks, version.chart, transcript) }
}

pub fn History.new() -> History {
  claim every transcript: Transcript { result.fits(transcript) }

  History {}
}

// The command has been remembered with the chart and marks from before it, unless it changed
// neither.
pub spec fn History.has_noted(
  self,
  before: History,
  typed: TypedCommand,
  chart: Chart,
  marks: Marks,
) -> Bool {
  opaque
  if before.chart.has_rows_of(chart) and before.marks == marks {
    identical(self, before)
  } else {
    identical(@past, before.past + [Version { typed, chart: before.chart, marks: before.marks }])
  }
}

// Takes in the chart and marks as a command has left them, and returns whether it changed either.
pub fn History.note(edit self, take typed: TypedCommand, chart: Chart, marks: Marks) -> Bool {
  claim @has_noted(old self, old typed, chart, marks)
  claim @chart.has_rows_of(chart) and @marks == marks
  claim result == not ((old @chart).has_rows_of(chart) and old @marks == marks)
  claim every transcript: Transcript {
    if (old self).fits(transcript) and are_fitting(marks, chart, transcript) { @fits(transcript) }
  }

  if @chart.is_same_as(chart) and @marks == marks { return false }

  @past = proof_only(@past + [Version { typed, chart: @chart, marks: @marks }])
  @steps.push(Step {
    typed,
    moods: patch.between(@chart.moods, chart.moods),
    marks: patch.between(@marks, marks),
  })

  @chart = chart
  @marks = marks
  true
}

// Goes back to before the latest command, and returns that command, or none if there are none left.
pub fn History.take_back(edit self) -> TypedCommand? {
  claim match (old @past).last() {
    some(version) => result == version.typed
      and version.has(@chart, @marks)
      and identical(@past, (old @past)[..old @past.size - 1])
    none => result is none and identical(self, old self)
  }

  claim every transcript: Transcript {
    if (old self).fits(transcript) {
      @fits(transcript) and are_fitting(@marks, @chart, transcript)
    }
  }

  step = try @steps.pop()
  @chart.moods = patch.apply(step.moods, @chart.moods)
  @marks = patch.apply(step.marks, @marks)
  @past = proof_only(@past[..@past.size - 1])
  step.typed
}
