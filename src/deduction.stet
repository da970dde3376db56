// Finds what follows from the player's marks. It never sees the robot, so it gives nothing away.
import ./chart { Chart }
import ./groups { Groups, Guess, Target }
import ./marks { Marks }
import ./remark { Remark }
import ./transcript { Transcript }

// Returns none if there are no marks, since nothing can clash then.
pub fn watch(chart: Chart, transcript: Transcript, marks: Marks) -> Groups? {
  if marks.is_empty() { none } else { follow_to(chart, transcript, marks, transcript.last_line()) }
}

// Takes in the whole chart, and the transcript and marks up to this line.
pub fn follow_to(chart: Chart, transcript: Transcript, marks: Marks, last_line: Size) -> Groups {
  var groups = Groups.new(chart, transcript, last_line)
  groups.assume(guesses(chart, marks, last_line))
  groups
}

// Returns the marks up to this line in line order, and then the arrows in the chart's order.
pub fn guesses(chart: Chart, marks: Marks, last_line: Size) -> List<Guess> {
  var found = List<Guess>()
  for line in 0..last_line + 1 {
    name = marks.get(line) else continue
    found.push(:mark(line, chart.moods.position(name) else panic("a marked mood is drawn")))
  }

  for from in 0..chart.moods.size {
    for remark in Remark.all {
      if next_row(chart, from, remark) is some(to) { found.push(:arrow(from, remark, to)) }
    }
  }

  found
}

fn next_row(chart: Chart, from: Size, remark: Remark) -> Size? {
  try chart.moods.position(try chart.moods.value_at(from).arrow(remark))
}

// Returns the mood that follows for each line, if any does. None does during a clash.
pub fn moods(chart: Chart, transcript: Transcript, marks: Marks) -> List<Text?> {
  groups = follow_to(chart, transcript, marks, transcript.last_line())
  List.filled_by(transcript.last_line() + 1, line => mood_at(groups, chart, line))
}

fn mood_at(groups: Groups, chart: Chart, line: Size) -> Text? {
  if groups.is_clash { return none }
  chart.moods.key_at(try groups.row_at(line))
}

// What follows for a blank arrow, from the mood in this row.
pub data Finding { from: Size, remark: Remark, target: Target }

// Returns the findings in the chart's order. There mustn't be a clash.
pub fn findings(chart: Chart, transcript: Transcript, marks: Marks) -> List<Finding> {
  groups = follow_to(chart, transcript, marks, transcript.last_line())
  var found = List<Finding>()
  for from in 0..chart.moods.size {
    for remark in Remark.all {
      if next_row(chart, from, remark) is none and groups.target(from, remark) is some(target) {
        found.push(Finding { from, remark, target })
      }
    }
  }

  found
}

// Draws each blank arrow whose target follows, and returns the rows that changed, in order.
pub fn fill(edit chart: Chart, transcript: Transcript, marks: Marks) -> List<Size> {
  var changed = List<Size>()
  for finding in findings(chart, transcript, marks) {
    :mood(row) = finding.target else continue
    name: Text = chart.moods.key_at(row)
    chart.moods.value_at(finding.from).set_arrow(finding.remark, name)
    changed.push(finding.from)
  }

  changed.dedup()
  changed
}
