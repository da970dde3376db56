// Reads a line that the player typed.
import printf
import ./chart { Mood }
import ./compare { Pair }
import ./drawing { Change }
import ./face { Face }
import ./marks { LineChoice }
import ./remark { Remark, parse_run }

pub type Command =
  | nothing
  | tell(List<Remark>)
  | draw(Change)
  | chart
  | log
  | mark(LineChoice, name: Text)
  | unmark(LineChoice)
  | deduce
  | fill
  | undo
  | apart(Pair)
  | hint
  | test_chart
  | give_up
  | help
  | quit

pub type Mistake =
  | unknown(Text)
  | usage(Text)
  | not_a_face(Text)
  | not_a_remark(Text)
  | blank_as_name  // The name is ?, which stands for a blank arrow.
  | garbled_name(Text)
  | stray_comma(Text)

pub fn Mistake.message(self) -> Text {
  match self {
    :unknown(line) => "I don't follow \"{line}\". Say good, bad or joke, or ask for help."
    :usage(form) => "Write it like this: {form}"
    :not_a_face(word) => "\"{word}\" isn't a face. A face is three of - ^ / \\ ~, such as /^\\."
    :not_a_remark(word) => "\"{word}\" isn't a remark. The remarks are good, bad and joke."
    :blank_as_name => "A mood can't be called ?, which stands for a blank arrow."
    :garbled_name(word) => "\"{word}\" can't be a name. Use printable characters, in UTF-8."
    :stray_comma(word) => "\"{word}\" can't be a name. Leave out the comma."
  }
}

// Words get printed back, so they mustn't be able to steer the terminal.
fn words_in(line: Str) -> List<Text> {
  line.words().map(word => printf.replace_control_chars(word))
}

// Returns the line as it's printed back, with single spaces between its words.
pub fn quote(line: Str) -> Text { words_in(line).join(" ") }

pub fn Command.parse(line: Str) -> Command {
  words = words_in(line)
  first = words.first() else return :nothing
  if parse_run(words) is some(run) { return :tell(run) }

  match first.lower_ascii() {
    "mood" => :draw(parse_mood(words[1..]))
    "arrow" => :draw(parse_arrow(words[1..]))
    "erase" => {
      [_, name] = words else fail Mistake.usage("erase NAME")
      :draw(:erase(parse_name(name)))
    }
    "chart" => alone(words, :chart)
    "log" => alone(words, :log)
    "mark" => parse_mark(words[1..])
    "deduce" => alone(words, :deduce)
    "fill" => alone(words, :fill)
    "undo" => alone(words, :undo)
    "apart" => {
      [_, left, right] = words else fail Mistake.usage("apart NAME NAME")
      :apart(Pair { left: parse_name(left), right: parse_name(right) })
    }
    "hint" => alone(words, :hint)
    "test" => alone(words, :test_chart)
    "reveal" => alone(words, :give_up)
    "help" | "?" => :help
    "quit" | "exit" => alone(words, :quit)
    else => fail Mistake.unknown(quote(line))
  }
}

fn alone(words: [Text], take command: Command) -> Command {
  if words.size > 1 { fail Mistake.usage(words[0].lower_ascii()) }
  command
}

fn parse_mood(words: [Text]) -> Change {
  if words.first() == "?" { fail Mistake.blank_as_name }
  match words {
    [name, face] => :face(parse_name(name), parse_face(face))
    [name, face, good, bad, joke] => :mood(parse_name(name), Mood {
      face: parse_face(face),
      good: target(good),
      bad: target(bad),
      joke: target(joke),
    })
    else => fail Mistake.usage("mood NAME FACE, or mood NAME FACE GOOD BAD JOKE")
  }
}

fn parse_arrow(words: [Text]) -> Change {
  [from, word, to] = words else fail Mistake.usage("arrow FROM REMARK TO")
  remark = Remark.parse(word) else fail Mistake.not_a_remark(word)
  :arrow(parse_name(from), remark, target(to))
}

const mark_usage = "mark LINE... NAME, or mark all NAME"

fn parse_mark(words: [Text]) -> Command {
  if words.size < 2 { fail Mistake.usage(mark_usage) }
  lines = parse_lines(words[..words.size - 1]) else fail Mistake.usage(mark_usage)
  if target(words[words.size - 1]) is some(name) { :mark(lines, name) } else { :unmark(lines) }
}

// A number that's too large to hold is still a line, and one that no transcript has reached.
fn parse_lines(words: [Text]) -> LineChoice? {
  if words is [word] and word.lower_ascii() == "all" { return :all }

  var lines = List<Size>()
  for word in words { lines.push(try word.parse_size_clamped()) }
  :listed(lines)
}

fn parse_face(word: Str) -> Face { Face.parse(word) else fail Mistake.not_a_face(word) }

// U+FFFD stands in for any invalid byte or control character, so two different words that have it
// could end up as one name. A comma at either end comes from typing names as a list.
fn parse_name(word: Str) -> Text {
  if word.contains("\u{fffd}") { fail Mistake.garbled_name(word) }
  if word.starts_with(",") or word.ends_with(",") { fail Mistake.stray_comma(word) }
  word
}

fn target(word: Str) -> Text? {
  if word == "?" { none } else { parse_name(word) }
}
