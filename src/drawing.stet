// The changes that the player can make to their chart.
import ./chart { Chart, Mood }
import ./face { Face }
import ./remark { Remark }

pub type Change =
  | mood(name: Text, Mood)  // Draws a mood with all of its arrows.
  | face(name: Text, Face)  // Draws a mood, and keeps any arrows that it had.
  | arrow(from: Text, Remark, to: Text?)
  | erase(name: Text)

pub data NoSuchMood { name: Text }

// What a change makes of the mood with this name, which is none where it isn't drawn.
spec fn redrawn(before: Mood?, name: Text, change: Change) -> Mood? {
  match change {
    :mood(drawn, mood) if drawn == name => mood
    :face(drawn, face) if drawn == name => Mood { ..(before else Mood { face }), face }
    :arrow(from, :good, to) if from == name => Mood { ..try before, good: to }
    :arrow(from, :bad, to) if from == name => Mood { ..try before, bad: to }
    :arrow(from, :joke, to) if from == name => Mood { ..try before, joke: to }
    :erase(erased) => if erased == name { none } else { without_arrows_to(erased, try before) }
    else => before
  }
}

spec fn without_arrows_to(name: Text, mood: Mood) -> Mood {
  Mood {
    face: mood.face,
    good: if mood.good == name { none } else { mood.good },
    bad: if mood.bad == name { none } else { mood.bad },
    joke: if mood.joke == name { none } else { mood.joke },
  }
}

// The change has been made, and nothing else on the chart is different.
pub spec fn is_made(change: Change, before: Chart, chart: Chart) -> Bool {
  every name: Text {
    chart.moods.get(name) == redrawn(before.moods.get(name), name, change)
  }
}

pub fn apply(edit chart: Chart, change: Change) {
  claim if fails { identical(chart, old chart) }
  claim is_made(change, old chart, chart)

  match change {
    :mood(name, mood) => chart.moods[name] = mood
    :face(name, face) => chart.moods.get_or_insert(name, Mood { face }).face = face
    :arrow(from, remark, to) => {
      edit mood = chart.moods.get(from) else fail NoSuchMood { name: from }
      mood.set_arrow(remark, to)
    }
    :erase(name) => {
      if not chart.moods.has(name) and not undrawn(chart).has(name) { fail NoSuchMood { name } }
      erase(edit chart, name)
    }
  }
}

fn erase(edit chart: Chart, name: Str) {
  claim is_made(:erase(name), old chart, chart)

  chart.moods.retain((other, _) => other != name)
  spec kept = chart.moods
  prove every other: Text {
    kept.get(other) == if other == name { none } else { (old chart).moods.get(other) }
  }

  for _, edit mood in chart.moods {
    invariant every other: Text { chart.moods.has(other) == kept.has(other) }
    invariant every other, before in kept {
      chart.moods.get(other)
        == if _rest.has(other) { before } else { without_arrows_to(name, before) }
    }

    blank_arrows_to(name, edit mood)
  }
}

fn blank_arrows_to(name: Str, edit mood: Mood) {
  claim mood == without_arrows_to(name, old mood)

  for remark in Remark.all {
    if mood.arrow(remark) == name { mood.set_arrow(remark, none) }
  }
}

// Returns the names that arrows point to, but that have no mood yet.
pub fn undrawn(chart: Chart) -> List<Text> {
  claim every _, mood in chart.moods {
    every remark: Remark {
      if mood.arrow(remark) is some(target) { chart.moods.has(target) or result.has(target) }
    }
  }

  var names = Set<Text>()
  for _, mood in chart.moods {
    invariant every name, passed in chart.moods {
      _rest.has(name) or every remark: Remark {
        if passed.arrow(remark) is some(target) { chart.moods.has(target) or names.has(target) }
      }
    }

    for remark in Remark.all {
      if mood.arrow(remark) is some(target) and not chart.moods.has(target) { names.add(target) }
    }
  }

  names.keys()
}
