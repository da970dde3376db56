// Finds what follows from the player's marks. It never sees the robot, so it gives nothing away.
import ./chart { Chart }
import ./compare { finishes }
import ./explanation { Explanation, drawn_target, is_explained, is_explained_to }
import ./groups { Groups, Guess, Target, has_an_explanation }
import ./marks { Marks }
import ./remark { Remark }
import ./transcript { Transcript }

// Takes in the whole chart, and the transcript and marks up to this line.
pub fn follow_to(chart: Chart, transcript: Transcript, marks: Marks, last_line: Size) -> Groups {
  claim terminates
  claim result.mood_count == chart.moods.size and result.last_line() == last_line
  claim every way: Explanation {
    result.allows(way) == way.explains_to(chart, transcript, marks, last_line)
  }

  claim result.is_clash == not is_explained_to(chart, transcript, marks, last_line) by {
    has_an_explanation(result)
  }

  var groups = Groups.new(chart, transcript, last_line)
  groups.assume(guesses(chart, marks, last_line))
  groups
}

// This is one of the player's arrows, or one of their marks up to this line.
pub spec fn is_written(guess: Guess, chart: Chart, marks: Marks, last_line: Int) -> Bool {
  match guess {
    :mark(line, row) =>
      line <= last_line and marks.get(line) is some(name) and chart.moods.position(name) == row
    :arrow(from, remark, to) => drawn_target(chart, from, remark) == to
  }
}

// Returns the marks up to this line in line order, and then the arrows in the chart's order.
pub fn guesses(chart: Chart, marks: Marks, last_line: Size) -> List<Guess> {
  claim terminates
  claim every guess in result {
    is_written(guess, chart, marks, last_line) and guess.is_within(chart.moods.size, last_line)
  }

  claim every way: Explanation {
    (every guess in result { guess.holds_in(way) })
      == (way.obeys(chart, marks, last_line) and way.has_arrows(chart))
  }

  var found = List<Guess>()
  for line in 0..last_line + 1 {
    invariant every marked, name in marks {
      if marked < line {
        chart.moods.position(name) is some(row) and found.has(:mark(marked, row))
      }
    }

    name = marks.get(line) else continue
    found.push(:mark(line, chart.moods.position(name) else panic("a marked mood is drawn")))
  }

  for from in 0..chart.moods.size {
    invariant every row in 0..from {
      every remark: Remark {
        if drawn_target(chart, row, remark) is some(to) { found.has(:arrow(row, remark, to)) }
      }
    }

    for remark in Remark.all {
      if next_row(chart, from, remark) is some(to) { found.push(:arrow(from, remark, to)) }
    }
  }

  found
}

fn next_row(chart: Chart, from: Size, remark: Remark) -> Size? {
  claim result == drawn_target(chart, from, remark)

  try chart.moods.position(try chart.moods.value_at(from).arrow(remark))
}

// There's an explanation, and the robot is in this row's mood at this line in all of them.
pub spec fn mood_follows(
  chart: Chart,
  transcript: Transcript,
  marks: Marks,
  line: Int,
  row: Int,
) -> Bool {
  is_explained(chart, transcript, marks) and every way: Explanation {
    if way.explains(chart, transcript, marks) { way.row_at(line) == row }
  }
}

// Each line has the name of the mood that follows, or none if none does.
pub spec fn are_moods_due(
  names: [Text?],
  chart: Chart,
  transcript: Transcript,
  marks: Marks,
) -> Bool {
  names.size == transcript.exchanges.size + 1
    and every line, name in names { is_mood_due(name, chart, transcript, marks, line) }
}

spec fn is_mood_due(
  found: Text?,
  chart: Chart,
  transcript: Transcript,
  marks: Marks,
  line: Int,
) -> Bool {
  match found {
    some(name) =>
      chart.moods.position(name) is some(row) and mood_follows(chart, transcript, marks, line, row)
    none => every row in 0..chart.moods.size {
      not mood_follows(chart, transcript, marks, line, row)
    }
  }
}

pub fn moods(chart: Chart, transcript: Transcript, marks: Marks) -> List<Text?> {
  claim terminates
  claim are_moods_due(result, chart, transcript, marks)

  groups = follow_to(chart, transcript, marks, transcript.last_line())
  proof has_an_explanation(groups)
  var names = List<Text?>()
  for line in 0..transcript.last_line() + 1 {
    invariant names.size == line
    invariant every at, name in names { is_mood_due(name, chart, transcript, marks, at) }

    name: Text? = if not groups.is_clash and groups.row_at(line) is some(row) {
      chart.moods.key_at(row)
    } else {
      none
    }

    names.push(name)
  }

  names
}

// What follows for a blank arrow, from the mood in this row.
pub data Finding { from: Size, remark: Remark, target: Target }

spec fn Finding.follows(self, chart: Chart, transcript: Transcript, marks: Marks) -> Bool {
  every way: Explanation {
    if way.explains(chart, transcript, marks) { @target.holds_in(way, @from, @remark) }
  }
}

// The arrow is blank, and this is the mood that follows for it, or failing that the face.
pub spec fn Finding.is_due(self, chart: Chart, transcript: Transcript, marks: Marks) -> Bool {
  @from < chart.moods.size
    and drawn_target(chart, @from, @remark) is none
    and @follows(chart, transcript, marks)
    and match @target {
      :mood(row) => row < chart.moods.size
      :face(_) => every row in 0..chart.moods.size {
        not Finding { ..self, target: :mood(row) }.follows(chart, transcript, marks)
      }
    }
}

pub spec fn are_due(found: [Finding], chart: Chart, transcript: Transcript, marks: Marks) -> Bool {
  every finding: Finding {
    found.has(finding) == finding.is_due(chart, transcript, marks)
  }
}

// Returns the findings in the chart's order.
pub fn findings(chart: Chart, transcript: Transcript, marks: Marks) -> List<Finding> {
  proved require is_explained(chart, transcript, marks)

  claim terminates
  claim are_due(result, chart, transcript, marks)

  groups = follow_to(chart, transcript, marks, transcript.last_line())
  proof has_an_explanation(groups)
  var found = List<Finding>()
  for from in 0..chart.moods.size {
    for at, remark in Remark.all {
      invariant every finding: Finding {
        found.has(finding)
          == ((finding.from < from or (finding.from == from and Int(finding.remark) < at))
            and finding.is_due(chart, transcript, marks))
      }

      if next_row(chart, from, remark) is not none { continue }

      news = groups.target(from, remark)

      // What's due holds in every explanation, so in the loosest, where only the news does.
      spec loosest = groups.loosest()
      prove loosest.explains(chart, transcript, marks)
      prove if news is some(target) { target.holds_in(loosest, from, remark) }
      prove every target: Target {
        if Finding { from, remark, target }.is_due(chart, transcript, marks) { news == target }
      } by {
        prove if news is some(:mood(row)) {
          Finding { from, remark, target: :mood(row) }.follows(chart, transcript, marks)
        }
      }

      prove if news is some(target) {
        Finding { from, remark, target }.is_due(chart, transcript, marks)
      }

      if news is some(target) { found.push(Finding { from, remark, target }) }
    }
  }

  found
}

// The chart is as it was before, except that it has the arrows whose moods were found.
spec fn has_drawn(chart: Chart, before: Chart, found: [Finding]) -> Bool {
  chart.moods.size == before.moods.size
    and (every finding in found {
      if finding.target is :mood(to) {
        finding.from < chart.moods.size
          and to < chart.moods.size
          and chart.moods.value_at(finding.from).arrow(finding.remark) == before.moods.key_at(to)
      }
    })
    and every row in 0..before.moods.size {
      chart.moods.key_at(row) == before.moods.key_at(row)
        and chart.moods.value_at(row).face == before.moods.value_at(row).face
        and every remark: Remark {
          chart.moods.value_at(row).arrow(remark) == before.moods.value_at(row).arrow(remark)
            or any finding in found {
              finding.from == row and finding.remark == remark and finding.target is :mood(_)
            }
        }
    }
}

pub spec fn is_filled(chart: Chart, before: Chart, transcript: Transcript, marks: Marks) -> Bool {
  any found: List<Finding> {
    are_due(found, before, transcript, marks) and has_drawn(chart, before, found)
  }
}

// Draws each blank arrow whose target follows, and returns the rows that changed, in order.
pub fn fill(edit chart: Chart, transcript: Transcript, marks: Marks) -> List<Size> {
  proved require is_explained(chart, transcript, marks)

  claim terminates
  claim is_filled(chart, old chart, transcript, marks)

  // Nothing that the player drew is lost.
  claim finishes(chart, old chart)

  found = findings(chart, transcript, marks)

  // There's an explanation, so no arrow is found to lead to two moods.
  prove every first in found {
    every second in found {
      if first.from == second.from
          and first.remark == second.remark
          and first.target is :mood(a)
          and second.target is :mood(b) {
        a == b
      }
    }
  }

  var changed = List<Size>()
  for at, finding in found {
    invariant has_drawn(chart, old chart, found[..at])

    :mood(row) = finding.target else continue
    name: Text = chart.moods.key_at(row)
    chart.moods.value_at(finding.from).set_arrow(finding.remark, name)
    changed.push(finding.from)
  }

  prove has_drawn(chart, old chart, found)
  changed.dedup()
  changed
}
