// Everything that the game prints, apart from short replies. Each text ends without a line break.
import unicode
import ./chart { Chart }
import ./drawing
import ./face { Face }
import ./remark { Remark }
import ./small_talk
import ./transcript { Exchange, Transcript }

pub fn welcome(mood_count: Int, face: Face) -> Text {
  """
    THREE EYEBROWS OF SYMPATHY

    {face.portrait()}

    This robot is practicing sympathy. It has {mood_count} moods, and some of them wear
    the same face. The same remark in the same mood always leads to the same
    mood. There's no reset button, but it can always get back to any mood.

    Tell it good news, bad news or a joke: type good, bad or joke. Then draw a
    chart that behaves just as it does. Type help to see how.

       0        {face}
    """
}

pub const help = """
  Talking
    good, bad, joke        tell the robot something. For several: good joke, or gj
    log                    show the transcript

  Charting
    mood calm /^\\          draw a mood, with any name and the face that it wears
    arrow calm bad glum    draw where a remark leads from a mood, or ? to blank it
    mood calm /^\\ A B C    draw a mood with its arrows for good, bad and joke
    erase calm             rub out a mood, and the arrows to it
    chart                  show your chart

  Leaving
    quit                   leave the robot a mystery
  """

pub fn exchange(line: Size, said: Exchange) -> Text {
  number = "{line}".pad_start(4)
  words = small_talk.wording(said.remark, line)
  "{number}  {said.remark.name.pad_end(4)}  {said.face}  \"{words}\""
}

pub fn log(transcript: Transcript) -> Text {
  var rows: List<List<Text>> = [["line", "said", "face"], ["0", "", "{transcript.first_face}"]]
  for at, said in transcript.exchanges { rows.push(["{at + 1}", said.remark.name, "{said.face}"]) }
  unicode.format_table(rows, [:right]).trim_end()
}

pub fn chart_table(chart: Chart) -> Text {
  if chart.moods.is_empty() {
    return "Your chart is empty. Draw a mood with: mood NAME FACE"
  }

  var rows: List<List<Text>> = [["mood", "face", "good", "bad", "joke"]]
  for name, mood in chart.moods {
    var row: List<Text> = [name, "{mood.face}"]
    for remark in Remark.all { row.push(mood.arrow(remark) else "?") }
    rows.push(row)
  }

  table_text = unicode.format_table(rows, []).trim_end()
  missing = drawing.undrawn(chart)
  if missing.is_empty() { table_text } else { "{table_text}\nNot drawn yet: {missing.join(", ")}." }
}

pub fn no_such_mood(name: Str) -> Text { "Your chart has no mood called {name}." }

pub fn drawn(chart: Chart, name: Str) -> Text {
  mood = chart.moods.get(name) else panic("the mood has just been drawn")
  arrows = Remark.all.map(remark => "{remark.name} -> {mood.arrow(remark) else "?"}")
  "{name} wears {mood.face}   {arrows.join("   ")}"
}
