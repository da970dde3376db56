// What the robot's secret chart has to be like for the puzzle to be fair.
import ./chart { Chart }
import ./compare { Pair, compare_within, tells_apart }
import ./remark { Remark }

pub spec fn is_complete(chart: Chart) -> Bool {
  every name, _ in chart.moods {
    every remark: Remark { chart.step(name, remark) is not none }
  }
}

pub spec fn can_reach(chart: Chart, from: Text, to: Text) -> Bool {
  any run: List<Remark> { chart.after(from, run) == to }
}

pub spec fn can_tell_apart(chart: Chart, left: Text, right: Text) -> Bool {
  any run: List<Remark> { tells_apart(chart, chart, Pair { left, right }, run) }
}

pub spec fn is_lookalike(chart: Chart, name: Text) -> Bool {
  any other, other_mood in chart.moods { other != name and chart.wears(name, other_mood.face) }
}

pub spec fn has_lookalikes(chart: Chart) -> Bool {
  any name, mood in chart.moods {
    any other, other_mood in chart.moods { other != name and other_mood.face == mood.face }
  }
}

pub spec fn is_fair(chart: Chart) -> Bool {
  is_complete(chart) and has_lookalikes(chart) and every name, _ in chart.moods {
    every other, _ in chart.moods {
      can_reach(chart, name, other) and (other == name or can_tell_apart(chart, name, other))
    }
  }
}

pub fn check(chart: Chart) -> Bool {
  claim if result { is_fair(chart) }

  names = chart.moods.keys()
  names.all(name => Remark.all.all(remark => chart.next(name, remark) is not none))
    and names.any(name => not lookalikes(chart, name).is_empty())
    and names.all(name => reaches_all(chart, name) and differs_from_all(chart, name))
}

// Returns the other moods that wear this one's face.
pub fn lookalikes(chart: Chart, name: Str) -> List<Text> {
  claim every other: Text {
    result.has(other)
      == (chart.moods.has(other) and other != name and chart.face(other) == chart.face(name))
  }

  chart.moods.keys().filter(other => other != name and chart.face(other) == chart.face(name))
}

fn reaches_all(chart: Chart, name: Str) -> Bool {
  claim if result {
    every other, _ in chart.moods { can_reach(chart, name, other) }
  }

  routes = chart.routes(name)
  chart.moods.all((other, _) => routes.has(other))
}

fn differs_from_all(chart: Chart, name: Str) -> Bool {
  require chart.moods.has(name)

  claim if result {
    every other, _ in chart.moods { other == name or can_tell_apart(chart, name, other) }
  }

  for other, _ in chart.moods {
    if other != name
        and compare_within(chart, Pair { left: name, right: other }) is not :differ(_) {
      return false
    }
  }

  true
}
