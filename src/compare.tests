import ./samples { SmallChart, all_runs, chart_of, small_chart, stoic }

test "lookalikes on one chart are told apart by a shortest run" {
  (other, due) = each(
    ("tense", Comparison.differ([:bad, :bad])),
    ("brittle", Comparison.differ([:bad])),
    ("sad", Comparison.differ([])),
    ("calm", Comparison.same),
  )
  moods = Pair { left: "calm", right: other }
  expect compare_within(stoic(), moods) == due

  // With no blanks, it makes no difference that the two charts are one.
  expect compare(stoic(), stoic(), moods) == due
}

test "one mood can behave like a loop of two" {
  one = chart_of(["a --- a a a"])
  two = chart_of(["x --- y y y", "y --- x x x"])
  expect compare(one, two, Pair { left: "a", right: "x" }) == :same
}

test "a blank is only reported if no run ends on different faces" {
  start = Pair { left: "calm", right: "a" }
  expect compare(stoic(), chart_of(["a --- a ? a"]), start) == :unfinished([:bad])
  expect compare(stoic(), chart_of(["a --- ? a a"]), start) == :differ([:bad, :bad, :bad])
}

// Two charts of three moods have nine pairs, so nine remarks are enough to try all their arrows.
const runs_to_try = all_runs(9)

test "matches trying each run in turn" (left_moods: SmallChart, right_moods: SmallChart) {
  left = small_chart(left_moods)
  right = small_chart(right_moods)
  var expected = Comparison.same
  for run in runs_to_try {
    left_face = left.predict("a", run)
    right_face = right.predict("a", run)
    if left_face is none or right_face is none {
      if expected is :same { expected = :unfinished(run) }
    } else if left_face != right_face {
      expected = :differ(run)
      break
    }
  }

  expect compare(left, right, Pair { left: "a", right: "a" }) == expected
}
