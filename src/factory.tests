import ./samples { all_runs }

test "any seed gives a robot of the right size" (mood_count: MoodCount, seed: Int) {
  secret = build(mood_count, seed).secret
  expect secret.moods.size == mood_count
  expect Set.of(secret.moods.map((_, mood) => mood.face)).size == mood_count / 2 + 1
}

test "from five moods up, one remark can't sort them all" (mood_count: MoodCount, seed: Int) {
  secret = build(mood_count, seed).secret
  glimpses = secret.moods.map((name, _) => all_runs(1).map(run => secret.predict(name, run)))
  expect mood_count < 5 or Set.of(glimpses).size < mood_count
}

test "a seed always gives the same robot, and other seeds give others" {
  expect build(5, 7).secret == build(5, 7).secret and build(5, 7).path == build(5, 7).path
  expect build(5, 7).secret != build(5, each(8..20)).secret
}
