import ./samples { chart_of, face_of, stoic }

test "a chart predicts the face at the end of a run" {
  expect stoic().predict("calm", []) == face_of("---")
  expect stoic().predict("calm", [:bad, :bad, :bad]) == face_of("~~~")
  expect stoic().predict("calm", [:bad, :joke, :bad, :bad]) == face_of("~~~")
  expect stoic().predict("calm", [:bad, :good, :bad, :bad]) == face_of("---")
}

test "a blank arrow, or one to a mood that isn't drawn, predicts nothing" {
  chart = chart_of(["a --- a ? later"])
  expect chart.next("a", each(:bad, :joke)) is none
  expect chart.predict("a", [:good, :bad, :good]) is none
  expect chart.predict("later", []) is none
}

test "setting an arrow leaves the others alone" (before: Mood, remark: Remark, other: Remark) {
  var mood = before
  mood.set_arrow(remark, "new")
  expect mood.arrow(other) == if other == remark { "new" } else { before.arrow(other) }
}

expect stoic().wearing(face_of("---")) == ["calm", "tense", "brittle"]

test "routes are shortest, and only go where arrows lead" {
  routes = stoic().routes("brittle")
  expect routes.keys() == ["brittle", "calm", "sad", "tense"]
  expect routes.values() == [[], [:good], [:bad], [:good, :bad]]
  expect chart_of(["a --- a a ?", "b --- a a a"]).routes("a").keys() == ["a"]
}
