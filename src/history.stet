// The lines that have changed the player's chart or marks, and how to take each one back. A history
// never sees the robot or the counts, so it can't take those back.
import ./chart { Chart, Mood }
import ./marks { Marks }
import ./patch { Piece }

// A line, and the patches that lead from the chart and marks after it to those before it.
data Step { line: Text, moods: List<Piece<Text, Mood>>, marks: List<Piece<Size, Text>> }

pub type History {
  // The chart and marks as the last step left them.
  pub readonly chart: Chart = Chart {},
  pub readonly marks: Marks = Map(),
  steps: List<Step> = [],
}

pub fn History.new() -> History { History {} }

// Takes in the chart and marks as a line has left them, and passes over it if it changed neither.
pub fn History.note(edit self, take line: Text, chart: Chart, marks: Marks) {
  if chart == @chart and marks == @marks { return }

  @steps.push(Step {
    line,
    moods: patch.between(@chart.moods, chart.moods),
    marks: patch.between(@marks, marks),
  })

  @chart = chart
  @marks = marks
}

// Goes back to before the latest line, and returns that line, or none if there are none left.
pub fn History.take_back(edit self) -> Text? {
  step = try @steps.pop()
  @chart.moods = patch.apply(step.moods, @chart.moods)
  @marks = patch.apply(step.marks, @marks)
  step.line
}
