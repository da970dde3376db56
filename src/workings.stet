// What the player's chart and marks make of the transcript. It's kept from line to line, so that a
// remark takes one more step, and doesn't start again from line 0.
import ./chart { Chart }
import ./deduction { follow_to }
import ./explanation { Explanation, is_explained, needs_a_mark_to_clash }
import ./groups { Groups, has_an_explanation }
import ./marks { Marks }
import ./trail { Reading }
import ./transcript { Exchange, Transcript }

pub type Workings {
  pub readonly readings: List<Reading>,  // What the chart makes of each line.
  groups: Groups?,                       // These say if the marks clash. With no marks, none can.
}

// They're up to date with this chart, transcript and marks.
pub spec fn Workings.are_for(self, chart: Chart, transcript: Transcript, marks: Marks) -> Bool {
  trail.is_trail(chart, transcript, @readings) and are_groups_for(@groups, chart, transcript, marks)
}

// The groups allow just the explanations that there are.
spec fn are_groups_for(kept: Groups?, chart: Chart, transcript: Transcript, marks: Marks) -> Bool {
  opaque
  match kept {
    none => marks.size == 0
    some(groups) => groups.last_line() == transcript.exchanges.size
      and every way: Explanation { groups.allows(way) == way.explains(chart, transcript, marks) }
  }
}

// Works everything out afresh, which has to be done whenever the chart changes.
pub fn Workings.new(chart: Chart, transcript: Transcript, marks: Marks) -> Workings {
  claim result.are_for(chart, transcript, marks)

  Workings {
    readings: trail.follow(chart, transcript),
    groups: groups_if_marked(chart, transcript, marks),
  }
}

// Catches up with a change to the marks alone, which have no say in the readings.
pub fn Workings.follow_marks(edit self, chart: Chart, transcript: Transcript, marks: Marks) {
  @groups = groups_if_marked(chart, transcript, marks)
}

// Catches up with one more line of the transcript.
pub fn Workings.add_line(edit self, chart: Chart, said: Exchange) {
  @readings.push(trail.read_next(chart, @readings[@readings.size - 1], said))
  if edit @groups is some(groups) { groups.add_line(said) }
}

pub fn Workings.is_clash(self) -> Bool {
  claim every chart: Chart, transcript: Transcript, marks: Marks {
    if @are_for(chart, transcript, marks) { result == not is_explained(chart, transcript, marks) }
  } by {
    needs_a_mark_to_clash(chart, transcript, marks)
  }

  groups = @groups else return false
  proof has_an_explanation(groups)
  groups.is_clash
}

fn groups_if_marked(chart: Chart, transcript: Transcript, marks: Marks) -> Groups? {
  claim terminates
  claim are_groups_for(result, chart, transcript, marks)

  if marks.is_empty() { none } else { follow_to(chart, transcript, marks, transcript.last_line()) }
}
