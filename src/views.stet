// The wording of the replies that mustn't see the robot's secret, so this module never imports the
// robot. Those that may are in spoilers, and a mistyped line's is in command. Each text ends
// without a line break.
import unicode
import ./chart { Chart }
import ./clash { Clash }
import ./compare { Comparison, Pair }
import ./deduction { Finding }
import ./drawing { Change }
import ./face { Face }
import ./judge { Flaw }
import ./marks { Marks, Refusal }
import ./remark { Remark, spell }
import ./small_talk
import ./trail { Reading }
import ./transcript { Exchange, Transcript }

pub fn welcome(mood_count: Int, face: Face) -> Text {
  """
    THREE EYEBROWS OF SYMPATHY

    {face.portrait()}

    This robot is practicing sympathy. It has {mood_count} moods, and some of them wear
    the same face. The same remark in the same mood always leads to the same
    mood. There's no reset button, but it can always get back to any mood.

    Tell it good news, bad news or a joke: type good, bad or joke. Then draw a
    chart that behaves just as it does. Type help to see how.

       0        {face}
    """
}

pub const help = """
  Talking
    good, bad, joke        tell the robot something, or several: good joke, gj
    log                    show the transcript, and what your chart makes of it

  Charting
    mood calm /^\\          draw a mood, with any name and the face that it wears
    arrow calm bad glum    draw where a remark leads from a mood (? for blank)
    mood calm /^\\ A B C    draw a mood with its arrows for good, bad and joke
    erase calm             rub out a mood, and the arrows to it
    undo                   take back the latest change to your chart or marks
    chart                  show your chart

  Guessing
    mark 3 5 calm          guess the robot's mood at some lines (? to rub out)
    mark all calm          mark every unmarked line that wears that mood's face
    deduce                 show what follows from your marks, or how they clash
    fill                   draw each blank arrow that follows from your marks

  Solving
    apart calm glum        get remarks that tell two moods on your chart apart
    hint                   get remarks that tell the robot's lookalikes apart
    test                   win, or get a shortest run that exposes your chart

  Leaving
    reveal                 give up, and see the robot's own chart
    quit                   leave the robot a mystery
  """

pub const goodbye = "The robot waves goodbye with all three eyebrows."

// How far the player's chart has got. It leaves out the marks, which have no say in the replies
// that take it.
pub data Progress {
  chart: read Chart,
  readings: [Reading],  // What the chart makes of each line.
  robot_mood_count: Size,
}

// The reply to a line of remarks, whose exchanges are now the last in the transcript.
pub fn conversation(progress: Progress, exchanges: [Exchange]) -> Text {
  first_line = progress.readings.size - exchanges.size
  var lines = List<Text>(), is_surprised = false
  for at, said in exchanges {
    lines.push(exchange(first_line + at, said))
    if progress.readings[first_line + at].is_surprise {
      lines.push("            Your chart didn't expect that face.")
      is_surprised = true
    }
  }

  if is_surprised and lookalike_note(progress) is some(note) { lines.push(note) }
  if not progress.chart.moods.is_empty() { lines.push(whereabouts(progress)) }
  lines.join("\n")
}

fn exchange(line: Size, said: Exchange) -> Text {
  number = "{line}".pad_start(4)
  words = small_talk.wording(said.remark, line)
  "{number}  {said.remark.name.pad_end(4)}  {said.face}  \"{words}\""
}

// Returns what follows a disagreement. After a blank arrow, the robot is taken to be in a drawn
// mood, so a lookalike that isn't drawn can make a right arrow seem wrong.
fn lookalike_note(progress: Progress) -> Text? {
  drawn_count = progress.chart.moods.size
  if drawn_count >= progress.robot_mood_count { return none }
  "A missing lookalike may be to blame: "
    + "the robot has {progress.robot_mood_count} moods, and your chart has {drawn_count}."
}

fn whereabouts(progress: Progress) -> Text {
  moods = progress.readings[progress.readings.size - 1].moods
  if moods.is_empty() {
    return "No mood on your chart wears the robot's present face."
  }

  "By your chart, the robot is now {moods.join(" or ")}."
}

// `deduced` has the mood that follows from the marks, for each line.
pub fn log(transcript: Transcript, readings: [Reading], marks: Marks, deduced: [Text?]) -> Text {
  var rows: List<List<Text>> = [["line", "said", "face", "on your chart"]]
  rows.push(["0", "", "{transcript.first_face}", margin_note(readings[0])])
  for at, said in transcript.exchanges {
    rows.push(["{at + 1}", said.remark.name, "{said.face}", margin_note(readings[at + 1])])
  }

  if not marks.is_empty() {
    rows[0].push("by your marks")
    for line, mood in deduced {
      note = if marks.get(line) is some(name) { "{name} (marked)" } else { mood else "?" }
      rows[line + 1].push(note)
    }
  }

  unicode.format_table(rows, [:right]).trim_end()
}

fn margin_note(reading: Reading) -> Text {
  moods = if reading.moods.is_empty() { "?" } else { reading.moods.join(" or ") }
  if reading.is_surprise { "{moods} (unexpected)" } else { moods }
}

pub fn chart_report(progress: Progress) -> Text {
  if progress.chart.moods.is_empty() {
    return "Your chart is empty. Draw a mood with: mood NAME FACE"
  }

  var lines: List<Text> = [chart_table(progress.chart)]
  if undrawn_note(progress.chart) is some(note) { lines.push(note) }

  surprises = trail.surprises(progress.readings)
  if not surprises.is_empty() { lines.push(disagreement("It", surprises, progress)) }
  lines.push(whereabouts(progress))
  lines.join("\n")
}

fn undrawn_note(chart: Chart) -> Text? {
  names = drawing.undrawn(chart)
  if names.is_empty() { none } else { "Not drawn yet: {names.join(", ")}." }
}

fn disagreement(subject: Str, lines: [Size], progress: Progress) -> Text {
  listing = "{subject} disagrees with the transcript at {line_list(lines)}."
  if lookalike_note(progress) is some(note) { "{listing}\n{note}" } else { listing }
}

fn line_list(lines: [Size]) -> Text {
  noun = if lines.size == 1 { "line" } else { "lines" }
  "{noun} {lines.map(line => "{line}").join(", ")}"
}

pub fn chart_table(chart: Chart) -> Text {
  var rows: List<List<Text>> = [["mood", "face", "good", "bad", "joke"]]
  for name, mood in chart.moods {
    var row: List<Text> = [name, "{mood.face}"]
    for remark in Remark.all { row.push(mood.arrow(remark) else "?") }
    rows.push(row)
  }

  unicode.format_table(rows, []).trim_end()
}

pub fn no_such_mood(name: Str) -> Text { "Your chart has no mood called {name}." }

// `stale_count` is how many marks the change rubbed out.
pub fn changed(chart: Chart, change: Change, stale_count: Int) -> Text {
  reply = match change {
    :mood(name, _) | :face(name, _) | :arrow(name, _, _) => drawn(chart, name)
    :erase(name) => "Erased {name}."
  }

  if stale_count == 0 { reply } else { "{reply}\n{rubbed_out(stale_count)}" }
}

fn drawn(chart: Chart, name: Str) -> Text {
  mood = chart.moods.get(name) else panic("the mood has just been drawn")
  arrows = Remark.all.map(remark => "{remark.name} -> {mood.arrow(remark) else "?"}")
  "{name} wears {mood.face}   {arrows.join("   ")}"
}

pub fn marked(name: Str, lines: [Size]) -> Text { "Marked {name} at {line_list(lines)}." }

pub fn rubbed_out(count: Int) -> Text { "Rubbed out {count.with_noun("mark", "marks")}." }

pub fn refusal(reason: Refusal) -> Text {
  match reason {
    :no_such_mood(name) => no_such_mood(name)
    :no_such_line(last_line) => "The transcript ends at line {last_line}."
    :other_face(line, seen, name, face) => "Line {line} wears {seen}, but {name} wears {face}."
    :none_unmarked(face) => "No unmarked line wears {face}."
  }
}

const nothing_follows = "No arrow follows from your marks."

pub fn findings(chart: Chart, found: [Finding]) -> Text {
  if found.is_empty() { return nothing_follows }

  var lines: List<Text> = ["By your marks:"]
  for finding in found {
    target: Text = match finding.target {
      :mood(row) => chart.moods.key_at(row)
      :face(face) => "a mood that wears {face}"
    }

    lines.push(listed_arrow(chart, finding.from, finding.remark, target))
  }

  lines.join("\n")
}

pub fn filled(chart: Chart, rows: [Size]) -> Text {
  if rows.is_empty() { return nothing_follows }
  rows.map(row => drawn(chart, chart.moods.key_at(row))).join("\n")
}

pub fn took_back(line: Str, has_remark_since: Bool) -> Text {
  if has_remark_since { "Took back: {line}\n{remarks_stay}" } else { "Took back: {line}" }
}

pub fn nothing_to_undo(has_remark: Bool) -> Text {
  if has_remark { "Nothing to undo.\n{remarks_stay}" } else { "Nothing to undo." }
}

const remarks_stay = "Remarks can't be unsaid, so the transcript stays."

pub table ClashNote | text: Str {
  warning           | "Your marks now clash. Type deduce to see how."
  reminder          | "Your marks still clash. Type deduce to see how."
}

pub fn with_clash_note(reply: Str, note: ClashNote) -> Text { "{reply}\n{note.text}" }

pub fn clash(chart: Chart, found: Clash) -> Text {
  var lines: List<Text> = ["By line {found.line}, these can't all be right:"]
  for guess in found.guesses {
    lines.push(match guess {
      :mark(line, row) => "  line {line} is {chart.moods.key_at(row)}"
      :arrow(from, remark, to) => listed_arrow(chart, from, remark, chart.moods.key_at(to))
    })
  }

  lines.join("\n")
}

fn listed_arrow(chart: Chart, from: Size, remark: Remark, target: Str) -> Text {
  "  {chart.moods.key_at(from)} {remark.name} -> {target}"
}

pub fn untestable(face: Face) -> Text {
  "The robot wears {face} right now, and no mood on your chart does. Draw one first."
}

// Flaws only look ahead from the present, so they can miss a wrong arrow that the transcript shows.
pub fn defeat(progress: Progress, found: [Flaw]) -> Text {
  claim if progress.readings.any(reading => reading.is_surprise) {
    result.ends_with(disagreement("Your chart", trail.surprises(progress.readings), progress))
  }

  var report = flaws(progress.chart, found)
  if found.any(flaw => flaw is :unfinished(_, _)) and undrawn_note(progress.chart) is some(note) {
    report.add("\n{note}")
  }

  surprises = trail.surprises(progress.readings)
  if surprises.is_empty() { return report }
  "{report}\n{disagreement("Your chart", surprises, progress)}"
}

fn flaws(chart: Chart, found: [Flaw]) -> Text {
  if found is [only] { return "Not yet. {flaw_text(chart, only)}" }

  var lines: List<Text> = ["Not yet, whichever of your moods the robot is in."]
  for flaw in found { lines.push(flaw_text(chart, flaw)) }
  lines.push("Each run starts from now, and is only for its own mood. Say one, and test again.")
  lines.join("\n")
}

fn flaw_text(chart: Chart, flaw: Flaw) -> Text {
  match flaw {
    :exposed(mood, run) => {
      predicted = ending(chart, mood, run)
      "From {mood}, your chart ends this run on {predicted}, and the robot won't:\n  {spell(run)}"
    }
    :unfinished(mood, run) => "From {mood}, your chart predicts nothing wrong, but has no answer for this run:\n  {spell(run)}"
  }
}

pub fn ending(chart: Chart, start: Str, run: [Remark]) -> Face {
  chart.predict(start, run) else panic("a run that tells moods apart meets no blank")
}

pub fn comparison(chart: Chart, moods: Pair, found: Comparison) -> Text {
  Pair { left, right } = moods
  match found {
    :same => "By your chart, nothing tells {left} from {right}. They're one mood."
    :unfinished(run) => "Nothing on your chart tells {left} from {right} yet. It has no answer for this run:\n  {spell(run)}"
    :differ([]) => "Their faces already tell {left} from {right}."
    :differ(run) => """
      By your chart, this run ends on {ending(chart, left, run)} from {left}, but on {ending(chart, right, run)} from {right}:
        {spell(run)}
      """
  }
}
