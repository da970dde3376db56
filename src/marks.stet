// The player's guesses at which mood the robot was in, at lines of the transcript.
import ./chart { Chart }
import ./face { Face }
import ./transcript { Transcript }

// The name of a mood on the chart, for each line that's marked.
pub type Marks = Map<Size, Text>

pub type Lines = all | listed(List<Size>)  // A list is as it was typed.

pub type Refusal =
  | no_such_mood(name: Text)
  | no_such_line(last_line: Size)
  | other_face(line: Size, seen: Face, name: Text, drawn: Face)
  | none_unmarked(Face)

// Each mark is at a line that exists, and names a drawn mood that wears that line's face.
pub spec fn are_fitting(marks: Marks, chart: Chart, transcript: Transcript) -> Bool {
  every line, name in marks { fits(chart, transcript, line, name) }
}

spec fn fits(chart: Chart, transcript: Transcript, line: Int, name: Text) -> Bool {
  if line == 0 { return chart.wears(name, transcript.first_face) }
  transcript.exchanges.get(line - 1) is some(said) and chart.wears(name, said.face)
}

// Returns the lines that were marked, in order and once each.
pub fn place(
  edit marks: Marks,
  chart: Chart,
  transcript: Transcript,
  lines: Lines,
  name: Str,
) -> List<Size> {
  claim terminates
  claim if fails { identical(marks, old marks) }
  claim if are_fitting(old marks, chart, transcript) { are_fitting(marks, chart, transcript) }

  face = chart.face(name) else fail Refusal.no_such_mood(name)
  chosen = match lines {
    :all => unmarked(marks, transcript, face)
    :listed(typed) => {
      for line in typed {
        seen = transcript.face_at(line) else fail Refusal.no_such_line(transcript.last_line())
        if seen != face { fail Refusal.other_face(line, seen, name, face) }
      }

      Set.of(typed).keys().sorted()
    }
  }

  if chosen.is_empty() { fail Refusal.none_unmarked(face) }
  for line in chosen { marks[line] = name }
  chosen
}

fn unmarked(marks: Marks, transcript: Transcript, face: Face) -> List<Size> {
  claim every line in result { transcript.face_at(line) == face }

  var lines = List<Size>()
  for line in 0..transcript.last_line() + 1 {
    if transcript.face_at(line) == face and not marks.has(line) { lines.push(line) }
  }

  lines
}

// Returns how many marks were rubbed out.
pub fn rub_out(edit marks: Marks, transcript: Transcript, lines: Lines) -> Int {
  claim terminates
  claim if fails { identical(marks, old marks) }
  claim every line, name in marks { (old marks).get(line) == name }

  count_before = marks.size
  match lines {
    :all => marks.clear()
    :listed(typed) => {
      last_line = transcript.last_line()
      if typed.any(line => line > last_line) { fail Refusal.no_such_line(last_line) }
      for line in typed { marks.swap_remove(line) }
    }
  }

  count_before - marks.size
}

// Rubs out the marks of any mood that has been erased or given another face, and returns how many.
pub fn rub_out_stale(edit marks: Marks, chart: Chart, transcript: Transcript) -> Int {
  proved require every line, _ in marks { line <= transcript.exchanges.size }

  claim are_fitting(marks, chart, transcript)

  count_before = marks.size
  marks.retain((line, name) => chart.face(name) == transcript.face_at(line))
  count_before - marks.size
}
