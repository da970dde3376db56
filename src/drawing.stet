// The changes that the player can make to their chart.
import ./chart { Chart, Mood }
import ./face { Face }
import ./remark { Remark }

pub type Change =
  | mood(name: Text, Mood)  // Draws a mood with all of its arrows.
  | face(name: Text, Face)  // Draws a mood, and keeps any arrows that it had.
  | arrow(from: Text, Remark, to: Text?)
  | erase(name: Text)

pub data NoSuchMood { name: Text }

pub fn apply(edit chart: Chart, change: Change) {
  claim if fails { identical(chart, old chart) }

  match change {
    :mood(name, mood) => chart.moods[name] = mood
    :face(name, face) => chart.moods.get_or_insert(name, Mood { face }).face = face
    :arrow(from, remark, to) => {
      edit mood = chart.moods.get(from) else fail NoSuchMood { name: from }
      mood.set_arrow(remark, to)
    }
    :erase(name) => {
      if not chart.moods.has(name) and not undrawn(chart).has(name) { fail NoSuchMood { name } }
      erase(edit chart, name)
    }
  }
}

fn erase(edit chart: Chart, name: Str) {
  chart.moods.retain((other, _) => other != name)
  for _, edit mood in chart.moods {
    for remark in Remark.all {
      if mood.arrow(remark) == name { mood.set_arrow(remark, none) }
    }
  }
}

// Returns the names that arrows point to, but that have no mood yet.
pub fn undrawn(chart: Chart) -> List<Text> {
  var names = Set<Text>()
  for _, mood in chart.moods {
    for remark in Remark.all {
      if mood.arrow(remark) is some(target) and not chart.moods.has(target) { names.add(target) }
    }
  }

  names.keys()
}
