// Everything that the game prints, apart from short replies. Each text ends without a line break.
import unicode
import ./face { Face }
import ./small_talk
import ./transcript { Exchange, Transcript }

pub fn welcome(mood_count: Int, face: Face) -> Text {
  """
    THREE EYEBROWS OF SYMPATHY

    {face.portrait()}

    This robot is practicing sympathy. It has {mood_count} moods, and some of them wear
    the same face. The same remark in the same mood always leads to the same
    mood. There's no reset button, but it can always get back to any mood.

    Tell it good news, bad news or a joke: type good, bad or joke. Then draw a
    chart that behaves just as it does. Type help to see how.

       0        {face}
    """
}

pub const help = """
  Talking
    good, bad, joke     tell the robot something, or several things: good joke, gj
    log                 show the transcript

  quit                  leave
  """

pub fn exchange(line: Size, said: Exchange) -> Text {
  number = "{line}".pad_start(4)
  words = small_talk.wording(said.remark, line)
  "{number}  {said.remark.name.pad_end(4)}  {said.face}  \"{words}\""
}

pub fn log(transcript: Transcript) -> Text {
  var rows: List<List<Text>> = [["line", "said", "face"], ["0", "", "{transcript.first_face}"]]
  for at, said in transcript.exchanges { rows.push(["{at + 1}", said.remark.name, "{said.face}"]) }
  unicode.format_table(rows, [:right]).trim_end()
}
