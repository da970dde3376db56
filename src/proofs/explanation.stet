// Why it takes a mark to make a clash.
part of explanation

spec fn drawn_row(chart: Chart, row: Int) -> Row {
  require 0 <= row < chart.moods.size

  Row {
    face: chart.moods.value_at(row).face,
    good: drawn_target(chart, row, :good),
    bad: drawn_target(chart, row, :bad),
    joke: drawn_target(chart, row, :joke),
  }
}

spec fn added_row(transcript: Transcript, line: Int, next: Int) -> Row {
  face = transcript.exchanges.get(line - 1)?.face else transcript.first_face
  Row { face, good: next, bad: next, joke: next }
}

// With no marks, each line can be an added mood, from which every remark leads to the next.
pub proof fn needs_a_mark_to_clash(chart: Chart, transcript: Transcript, marks: Marks) {
  claim if marks.size == 0 { is_explained(chart, transcript, marks) }

  spec size = chart.moods.size
  spec lines = range_list(0, transcript.exchanges.size + 1)
  spec drawn = range_list(0, size).map(row => drawn_row(chart, row))
  spec added = lines.map(line => added_row(transcript, line, size + line + 1))
  spec way = Explanation { rows: drawn + added, walk: lines.map(line => size + line) }
  prove way.has_faces(chart)
  prove way.has_arrows(chart)
  prove way.gives(transcript, transcript.exchanges.size)
  prove if marks.size == 0 { way.explains(chart, transcript, marks) }
}
