import ./samples { face_of }

expect Command.parse(each("", " \t ")) == :nothing
expect Command.parse(" Good news,\tjoke ") == :tell([:good, :joke])
expect Command.parse("LOG") == :log
expect Command.parse("quit now") fails Mistake.usage("quit")

test "a line with one wrong word says nothing to the robot" {
  expect Command.parse("good bad jest") fails Mistake.unknown("good bad jest")
}

type Word = good | bad | joke | news | g | bj | grief

const gaps: List<Text> = [" ", ",", ", ", " ,", " , ", ",,"]

test "commas separate remarks as spaces do, and a mistake keeps its commas" (
  words: List<(Word, u8)>,
) {
  // Most long lines are mistakes, so this tries each line on the way to one too.
  var line: Text = each(",", ", ", ""), spaced = ""
  for (word, gap) in words {
    line.add(word.name)
    spaced.add("{word.name} ")
    expect_read_like(line, spaced)
    line.add(gaps[Int(gap) % gaps.size])
    expect_read_like(line, spaced)
  }
}

fn expect_read_like(line: Str, spaced: Str) {
  if (Command.parse(spaced) catch _ { none }) is some(command) {
    expect Command.parse(line) == command
  } else {
    expect Command.parse(line) fails Mistake.unknown(line.trim())
  }
}

test "commas alone are a mistake, and commas don't separate the words of other commands" {
  line = each(",", ",,", ", ,", "log,", ",test", "apart,a,b")
  expect Command.parse(line) fails Mistake.unknown(line)
  expect Command.parse("apart a,b") fails Mistake.usage(_)
  expect Command.parse("arrow a good, b") fails Mistake.not_a_remark("good,")
  for (typed, command) in uses_of(each("a,b", "good,bad", "a,,b")) {
    expect Command.parse(typed) == command
  }
}

test "control characters aren't printed back" {
  expect Command.parse("\u{1b}[2J") fails Mistake.unknown("\u{fffd}[2J")
}

test "the commands that draw" {
  expect Command.parse("mood Calm ---") == :draw(:face("Calm", face_of("---")))
  expect Command.parse("mood a ~~~ b ? a")
    == :draw(:mood("a", Mood { face: face_of("~~~"), good: "b", joke: "a" }))
  expect Command.parse("arrow a j b") == :draw(:arrow("a", :joke, "b"))
  expect Command.parse("arrow a bad ?") == :draw(:arrow("a", :bad, none))
  expect Command.parse("erase a") == :draw(:erase("a"))
}

test "drawing mistakes" {
  expect Command.parse(
    each("mood", "mood a", "mood a --- a a", "arrow a good", "erase")
  ) fails Mistake.usage(_)
  expect Command.parse("mood a :-)") fails Mistake.not_a_face(":-)")
  expect Command.parse("arrow a pun b") fails Mistake.not_a_remark("pun")
  expect Command.parse("mood ? ---") fails Mistake.blank_as_name
}

expect Command.parse("apart a b") == :apart(Pair { left: "a", right: "b" })
expect Command.parse("apart a") fails Mistake.usage("apart NAME NAME")

test "the last word of a mark is its name, and the rest are its lines" {
  expect Command.parse("mark 5 3 5 calm") == :mark(:listed([5, 3, 5]), "calm")
  expect Command.parse("mark 3 5") == :mark(:listed([3]), "5")
  expect Command.parse("MARK ALL All") == :mark(:all, "All")
  expect Command.parse("mark 000000000000000000000000007 ?") == :unmark(:listed([7]))
  expect Command.parse("mark all ?") == :unmark(:all)
}

test "a mark's lines are digits only, or all by itself" {
  rest = each(
    "",
    "calm",
    "3",
    "all",
    "?",
    "one calm",
    "all 1 calm",
    "1 all calm",
    "all all calm",
    "+1 calm",
    "-0 calm",
    "1,2 calm",
    "1_0 calm",
    "1.0 ?",
    "\u{663} calm",
    "x \u{fffd}",
  )
  expect Command.parse("mark {rest}") fails Mistake.usage("mark LINE... NAME, or mark all NAME")
}

test "case matters in names, and not in commands or remarks" {
  expect Command.parse("MOOD Calm --- Glum ? calm")
    == :draw(:mood("Calm", Mood { face: face_of("---"), good: "Glum", joke: "calm" }))
  expect Command.parse("Arrow Calm JOKE Glum") == :draw(:arrow("Calm", :joke, "Glum"))
  expect Command.parse("Erase Calm") == :draw(:erase("Calm"))
  expect Command.parse("Apart Calm Glum") == :apart(Pair { left: "Calm", right: "Glum" })
}

test "a mood may be named like a remark or a command" {
  name = each("good", "gj", "test", "mood", "---", "triste\u{301}")
  expect Command.parse("mood {name} ---") == :draw(:face(name, face_of("---")))
  expect Command.parse("arrow {name} g {name}") == :draw(:arrow(name, :good, name))
}

expect Command.parse(each("quit", "exit")) == :quit

// A player's terminal may send any character, or a byte that isn't UTF-8. A comma has a case of its
// own, so that it's drawn often.
type Keystroke = character(Char) | byte(u8) | comma

fn Keystroke.bytes(self) -> List<u8> {
  match self {
    :character(character) => concat(["{character}"])
    :byte(byte) => [byte]
    :comma => [',']
  }
}

// Each way to write a name in a command, and what that command is.
fn uses_of(name: Str) -> List<(Text, Command)> {
  face = face_of("---")
  [
    ("mood {name} ---", :draw(:face(name, face))),
    ("mood {name} --- ? ? ?", :draw(:mood(name, Mood { face }))),
    ("mood a --- {name} ? ?", :draw(:mood("a", Mood { face, good: name }))),
    ("mood a --- ? {name} ?", :draw(:mood("a", Mood { face, bad: name }))),
    ("mood a --- ? ? {name}", :draw(:mood("a", Mood { face, joke: name }))),
    ("arrow {name} good a", :draw(:arrow(name, :good, "a"))),
    ("arrow a good {name}", :draw(:arrow("a", :good, name))),
    ("erase {name}", :draw(:erase(name))),
    ("mark 1 {name}", :mark(:listed([1]), name)),
    ("mark all {name}", :mark(:all, name)),
    ("apart {name} a", :apart(Pair { left: name, right: "a" })),
    ("apart a {name}", :apart(Pair { left: "a", right: name })),
  ]
}

// Returns what the player is told if the line is a mistake.
fn refusal_of(line: Str) -> Text? {
  _ = Command.parse(line) catch mistake { return mistake.message() }
  none
}

const unprintable = "can't be a name. Use printable characters, in UTF-8."
const stray_comma = "can't be a name. Leave out the comma."

// A name that was changed on its way in could become another mood's.
test "a name is kept byte for byte, or refused if it can't be printed or has a stray comma" (
  keys: List<Keystroke>,
) {
  for word in keys.flat_map(key => key.bytes()).words() {
    if word == "?" { continue }

    is_printable = word.utf8() is some(text)
      and text.chars.all(
        character => not character.is_unsafe_to_print() and character != '\u{fffd}'
      )
    for (line, command) in uses_of(word.utf8_lossy()) {
      if not is_printable {
        expect refusal_of(line) is some(reply) and reply.ends_with(unprintable)
      } else if word[0] == ',' or word[word.size - 1] == ',' {
        expect refusal_of(line) == "\"{word.utf8_lossy()}\" {stray_comma}"
      } else {
        expect Command.parse(line) == command
      }
    }
  }
}

test "a stray comma is refused at the same point among a line's mistakes as an unprintable name" {
  name = each(",", ",x", "x,", ",x,", "?,")
  line = each(
    "mood # xyz",
    "mood # --- a",
    "mood ? --- # a a",
    "mood a xyz # a a",
    "mood # --- \u{1} a a",
    "mood \u{1} --- # a a",
    "mood a --- a # \u{1}",
    "mood a --- a \u{1} #",
    "arrow # pun a",
    "arrow # good \u{1}",
    "arrow \u{1} good #",
    "erase # a",
    "mark one #",
    "mark 99 #",
    "apart # \u{1}",
    "apart \u{1} #",
  )
  garbled = "x\u{fffd}"
  due = refusal_of(line.replace("#", garbled)) else panic("that name is always a mistake")
  expect refusal_of(line.replace("#", name))
    == due.replace("\"{garbled}\" {unprintable}", "\"{name}\" {stray_comma}")
}
