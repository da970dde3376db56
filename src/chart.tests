import ./factory { MoodCount }
import ./samples { all_runs, chart_of, face_of, stoic }

test "a chart predicts the face at the end of a run" {
  expect stoic().predict("calm", []) == face_of("---")
  expect stoic().predict("calm", [:bad, :bad, :bad]) == face_of("~~~")
  expect stoic().predict("calm", [:bad, :joke, :bad, :bad]) == face_of("~~~")
  expect stoic().predict("calm", [:bad, :good, :bad, :bad]) == face_of("---")
}

test "a blank arrow, or one to a mood that isn't drawn, predicts nothing" {
  chart = chart_of(["a --- a ? later"])
  expect chart.next("a", each(:bad, :joke)) is none
  expect chart.predict("a", [:good, :bad, :good]) is none
  expect chart.predict("later", []) is none
}

test "setting an arrow leaves the others alone" (before: Mood, remark: Remark, other: Remark) {
  var mood = before
  mood.set_arrow(remark, "new")
  expect mood.arrow(other) == if other == remark { "new" } else { before.arrow(other) }
}

expect stoic().wearing(face_of("---")) == ["calm", "tense", "brittle"]

test "routes are shortest, and only go where arrows lead" {
  routes = stoic().routes("brittle")
  expect routes.keys() == ["brittle", "calm", "sad", "tense"]
  expect routes.values() == [[], [:good], [:bad], [:good, :bad]]
  expect chart_of(["a --- a a ?", "b --- a a a"]).routes("a").keys() == ["a"]
}

test "a long way round is never taken for a route" {
  chart = chart_of(["a --- b c a", "b --- e b b", "c --- d c c", "d --- e d d", "e --- a a a"])
  expect chart.routes("a").keys() == ["a", "b", "c", "e", "d"]
  expect chart.routes("a").get("e") == [:good, :good]
}

test "routes come nearest first, and no short run beats one" (mood_count: MoodCount, seed: Int) {
  robot = factory.build(mood_count, seed)
  routes = robot.secret.routes(robot.mood())
  expect routes.map((_, route) => route.size).is_sorted()
  for run in all_runs(4) {
    var moved = copy robot
    _ = moved.listen(run)
    expect routes.get(moved.mood()) is some(route) and route.size <= run.size
  }
}
