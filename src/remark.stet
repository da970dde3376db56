// The three things that the player can tell the robot. A list of them is called a run.

pub table Remark | letter: Char {
  good           | 'g'
  bad            | 'b'
  joke           | 'j'
}

// Reads a remark's name or its first letter, in either case.
pub fn Remark.parse(word: Str) -> Remark? {
  lower = word.lower_ascii()
  Remark.all.first_where(remark => lower == remark.name or lower == "{remark.letter}")
}

// Reads words such as "good news, joke", "g,j" or "gj". A comma separates words as a space does.
pub fn parse_run(words: [Text]) -> List<Remark>? {
  var run = List<Remark>(), may_say_news = false
  spaced = words.join(" ").replace(",", " ")
  for word in spaced.words() {
    lower = word.lower_ascii()
    if may_say_news and lower == "news" {
      may_say_news = false
    } else if Remark.from_name(lower) is some(remark) {
      run.push(remark)
      may_say_news = remark != :joke
    } else {
      for letter in lower.chars { run.push(try Remark.parse("{letter}")) }
      may_say_news = false
    }
  }

  if run.is_empty() { none } else { run }
}

// Writes a run as the player would type it.
pub fn spell(run: [Remark]) -> Text { run.map(remark => remark.name).join(" ") }

fn parse_line(line: Str) -> List<Remark>? { parse_run(line.words().map(word => "{word}")) }

expect parse_line(each("good bad joke", "Good news, bad news, joke", "g B j", "gbj"))
  == [:good, :bad, :joke]

expect parse_line(each("", ",", "news", "joke news", "good news news", "good grief")) is none

test "a run can be typed as it's printed" (first: Remark, rest: List<Remark>) {
  run = [first] + rest
  expect parse_line(spell(run)) == run
}
