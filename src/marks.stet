// The player's guesses at which mood the robot was in, at lines of the transcript.
import ./chart { Chart }
import ./face { Face }
import ./transcript { Transcript }

// The name of a mood on the chart, for each line that's marked.
pub type Marks = Map<Size, Text>

// The lines of the transcript that a command names. A list is as it was typed.
pub type LineChoice = all | listed(List<Size>)

pub type Refusal =
  | no_such_mood(name: Text)
  | no_such_line(last_line: Size)
  | other_face(line: Size, seen: Face, name: Text, drawn: Face)
  | none_unmarked(Face)

// Each mark is at a line that exists, and names a drawn mood that wears that line's face.
pub spec fn are_fitting(marks: Marks, chart: Chart, transcript: Transcript) -> Bool {
  every line, name in marks { fits(chart, transcript, line, name) }
}

spec fn fits(chart: Chart, transcript: Transcript, line: Int, name: Text) -> Bool {
  if line == 0 { return chart.wears(name, transcript.first_face) }
  transcript.exchanges.get(line - 1) is some(said) and chart.wears(name, said.face)
}

spec fn is_chosen(
  line: Size,
  lines: LineChoice,
  name: Text,
  marks: Marks,
  chart: Chart,
  transcript: Transcript,
) -> Bool {
  match lines {
    :all => not marks.has(line) and fits(chart, transcript, line, name)
    :listed(typed) => typed.has(line)
  }
}

// The chosen lines have been marked, and no other mark is different.
pub spec fn is_placed(
  marks: Marks,
  before: Marks,
  chart: Chart,
  transcript: Transcript,
  lines: LineChoice,
  name: Text,
) -> Bool {
  opaque
  every line: Size {
    marks.get(line)
      == if is_chosen(line, lines, name, before, chart, transcript) {
        name
      } else {
        before.get(line)
      }
  }
}

pub spec fn is_rubbed_out(marks: Marks, before: Marks, lines: LineChoice) -> Bool {
  opaque
  every line: Size {
    marks.get(line)
      == if lines is :listed(typed) and not typed.has(line) { before.get(line) } else { none }
  }
}

// Just the marks that still fit the chart are left.
pub spec fn are_kept(marks: Marks, before: Marks, chart: Chart, transcript: Transcript) -> Bool {
  opaque
  every line: Size {
    marks.get(line)
      == if before.get(line) is some(name) and fits(chart, transcript, line, name) {
        name
      } else {
        none
      }
  }
}

// Returns the lines that were marked, in order and once each.
pub fn place(
  edit marks: Marks,
  chart: Chart,
  transcript: Transcript,
  lines: LineChoice,
  name: Str,
) -> List<Size> {
  claim terminates
  claim if fails { identical(marks, old marks) }
  claim if are_fitting(old marks, chart, transcript) { are_fitting(marks, chart, transcript) }
  claim if succeeds { is_placed(marks, old marks, chart, transcript, lines, name) }

  face = chart.face(name) else fail Refusal.no_such_mood(name)
  chosen = match lines {
    :all => unmarked(marks, transcript, face)
    :listed(typed) => {
      for line in typed {
        seen = transcript.face_at(line) else fail Refusal.no_such_line(transcript.last_line())
        if seen != face { fail Refusal.other_face(line, seen, name, face) }
      }

      Set.of(typed).keys().sorted()
    }
  }

  if chosen.is_empty() { fail Refusal.none_unmarked(face) }
  prove every line: Size {
    chosen.has(line) == is_chosen(line, lines, name, marks, chart, transcript)
  }

  prove every line in chosen { fits(chart, transcript, line, name) }
  for at, line in chosen {
    invariant if are_fitting(old marks, chart, transcript) { are_fitting(marks, chart, transcript) }
    invariant every other: Size {
      marks.get(other) == if chosen[..at].has(other) { name } else { (old marks).get(other) }
    }

    marks[line] = name
  }

  chosen
}

fn unmarked(marks: Marks, transcript: Transcript, face: Face) -> List<Size> {
  claim every line: Size {
    result.has(line) == (transcript.face_at(line) == face and not marks.has(line))
  }

  var lines = List<Size>()
  for line in 0..transcript.last_line() + 1 {
    invariant every other: Size {
      lines.has(other)
        == (other < line and transcript.face_at(other) == face and not marks.has(other))
    }

    if transcript.face_at(line) == face and not marks.has(line) { lines.push(line) }
  }

  lines
}

// Returns how many marks were rubbed out.
pub fn rub_out(edit marks: Marks, transcript: Transcript, lines: LineChoice) -> Int {
  claim terminates
  claim if fails { identical(marks, old marks) }
  claim if succeeds { is_rubbed_out(marks, old marks, lines) }

  count_before = marks.size
  match lines {
    :all => marks.clear()
    :listed(typed) => {
      last_line = transcript.last_line()
      if typed.any(line => line > last_line) { fail Refusal.no_such_line(last_line) }
      for at, line in typed {
        // Just the lines so far have lost their marks.
        invariant every other: Size {
          marks.get(other) == if typed[..at].has(other) { none } else { (old marks).get(other) }
        }

        marks.swap_remove(line)
      }
    }
  }

  count_before - marks.size
}

// Rubs out the marks of any mood that has been erased or given another face, and returns how many.
pub fn rub_out_stale(edit marks: Marks, chart: Chart, transcript: Transcript) -> Int {
  proved require every line, _ in marks { line <= transcript.exchanges.size }

  claim are_fitting(marks, chart, transcript)
  claim are_kept(marks, old marks, chart, transcript)

  count_before = marks.size
  marks.retain((line, name) => chart.face(name) == transcript.face_at(line))
  count_before - marks.size
}
