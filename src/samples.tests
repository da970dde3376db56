// Charts for the tests of several modules.
import ./chart { Chart, Mood }
import ./face { Face }

pub fn face_of(word: Str) -> Face { Face.parse(word) else panic("the test's face is valid") }

// Each row is NAME FACE GOOD BAD JOKE, with ? for a blank arrow.
pub fn chart_of(rows: [Str]) -> Chart {
  var chart = Chart {}
  for row in rows {
    [name, face, good, bad, joke] = row.words().list() else panic("a row has five words")
    chart.moods[name] = Mood {
      face: face_of(face),
      good: target(good),
      bad: target(bad),
      joke: target(joke),
    }
  }

  chart
}

fn target(word: Str) -> Text? {
  if word == "?" { none } else { word }
}

// It takes three pieces of bad news in a row to move this one's eyebrows.
pub fn stoic() -> Chart {
  chart_of([
    "calm --- calm tense calm",
    "tense --- calm brittle tense",
    "brittle --- calm sad calm",
    "sad ~~~ calm sad sad",
  ])
}
