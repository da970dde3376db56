// Makes a robot from a seed.
import random
import ./chart { Chart, Mood }
import ./compare { Pair, compare_within, tells_apart }
import ./face { Face }
import ./fairness { lookalikes }
import ./remark { Remark }
import ./robot { Robot }

pub const max_moods = 8

// It takes three moods for two of them to be lookalikes that can be told apart.
pub type MoodCount = Int where 3 <= it <= max_moods

const mood_names: List<Text> = [
  "wistful", "smug", "aghast", "tender", "peeved", "giddy", "solemn", "baffled", "earnest",
  "sheepish", "gallant", "woeful",
]

// These are hard to mistake for each other, in a column or from memory.
const faces: List<Face> = [`---`, `^^^`, `~~~`, `/^\`, `\-/`, `--^`, `///`, `-~-`].map(
  word => Face.parse(word) else panic("these are all faces")
)

// In each mood, it matters which remark is made.
spec fn always_listens(chart: Chart) -> Bool {
  every name, _ in chart.moods {
    chart.step(name, :good) != chart.step(name, :bad)
      or chart.step(name, :good) != chart.step(name, :joke)
  }
}

// These are two moods, and it takes at least two remarks to tell them apart.
spec fn are_close(chart: Chart, left: Text, right: Text) -> Bool {
  left != right and chart.moods.has(left) and chart.moods.has(right) and every run: List<Remark> {
    if tells_apart(chart, chart, Pair { left, right }, run) { run.size >= 2 }
  }
}

// Draws charts at random until one is fair and worth solving, which takes a few tries.
//
// Any change to the lists above, to the order of the draws or to which charts are accepted would
// give other robots for the seeds that players have passed on.
pub fn build(mood_count: MoodCount, seed: Int) -> Robot {
  claim always_listens(result.secret)
  claim if result.secret.moods.size >= 5 {
    any left: Text, right: Text { are_close(result.secret, left, right) }
  }

  var rng = random.new(seed)
  loop {
    names = rng.sample(mood_names, mood_count)
    chart = random_chart(names, edit rng)
    if Robot.of(chart, names[rng.below(names.size)]) is some(robot) and is_lively(robot.secret) {
      return robot
    }
  }
}

// There are a little over half as many faces as moods, and each of them is worn.
fn random_chart(names: [Text], edit rng: random.Rng) -> Chart {
  palette = rng.sample(faces, names.size / 2 + 1)
  var chart = Chart {}
  for at, name in names {
    var mood = Mood { face: palette[if at < palette.size { at } else { rng.below(palette.size) }] }
    for remark in Remark.all { mood.set_arrow(remark, names[rng.below(names.size)]) }
    chart.moods[name] = mood
  }

  chart
}

// No mood is deaf to the difference between remarks. From five moods up, there's also a pair of
// lookalikes that no single remark tells apart.
fn is_lively(chart: Chart) -> Bool {
  chart.moods.all((_, mood) => mood.good != mood.bad or mood.bad != mood.joke)
    and (chart.moods.size < 5 or chart.moods.any((name, _) => has_close_lookalike(chart, name)))
}

fn has_close_lookalike(chart: Chart, name: Str) -> Bool {
  claim if result {
    any other: Text { are_close(chart, name, other) }
  }

  lookalikes(chart, name).any(other => {
    compare_within(chart, Pair { left: name, right: other }) is :differ(run) and run.size > 1
  })
}
