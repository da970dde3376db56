// Charts and robots for the tests of several modules.
import ./chart { Chart, Mood }
import ./face { Face }
import ./remark { Remark }
import ./robot { Robot }

pub fn face_of(word: Str) -> Face { Face.parse(word) else panic("the test's face is valid") }

// Each row is NAME FACE GOOD BAD JOKE, with ? for a blank arrow.
pub fn chart_of(rows: [Str]) -> Chart {
  var chart = Chart {}
  for row in rows {
    [name, face, good, bad, joke] = row.words().list() else panic("a row has five words")
    chart.moods[name] = Mood {
      face: face_of(face),
      good: target(good),
      bad: target(bad),
      joke: target(joke),
    }
  }

  chart
}

fn target(word: Str) -> Text? {
  if word == "?" { none } else { word }
}

// It takes three pieces of bad news in a row to move this one's eyebrows.
pub fn stoic() -> Chart {
  chart_of([
    "calm --- calm tense calm",
    "tense --- calm brittle tense",
    "brittle --- calm sad calm",
    "sad ~~~ calm sad sad",
  ])
}

pub fn stoic_robot(mood: Str) -> Robot { Robot.of(stoic(), mood) else panic("the chart is fair") }

// Generated charts use few names and faces, so that lookalikes and long agreements are common.
pub type SmallName = a | b | c
pub data SmallMood { is_sad: Bool, good: SmallName?, bad: SmallName, joke: SmallName }
pub type SmallChart = [SmallMood; 3]

pub fn small_chart(moods: SmallChart) -> Chart {
  var chart = Chart {}
  for at, mood in moods {
    chart.moods[SmallName.all[at].name] = Mood {
      face: face_of(if mood.is_sad { "~~~" } else { "---" }),
      good: mood.good.map(target => "{target.name}"),
      bad: mood.bad.name,
      joke: mood.joke.name,
    }
  }

  chart
}

// Every run of up to this length, shortest first.
pub fn all_runs(max_length: Int) -> List<List<Remark>> {
  var runs: List<List<Remark>> = [[]], at = 0
  while runs[at].size < max_length {
    for remark in Remark.all { runs.push(runs[at] + [remark]) }
    at += 1
  }

  runs
}
