import ./samples { all_runs, chart_of }

test "any seed gives a robot of the right size" (mood_count: MoodCount, seed: Int) {
  secret = build(mood_count, seed).secret
  expect secret.moods.size == mood_count
  expect Set.of(secret.moods.map((_, mood) => mood.face)).size == mood_count / 2 + 1
}

test "from five moods up, one remark can't sort them all" (mood_count: MoodCount, seed: Int) {
  secret = build(mood_count, seed).secret
  glimpses = secret.moods.map((name, _) => all_runs(1).map(run => secret.predict(name, run)))
  expect mood_count < 5 or Set.of(glimpses).size < mood_count
}

test "in no mood do all three remarks lead to one place" (mood_count: MoodCount, seed: Int) {
  secret = build(mood_count, seed).secret
  for name, _ in secret.moods {
    expect Set.of(Remark.all.filter_map(remark => secret.next(name, remark))).size > 1
  }
}

test "one mood that ignores which remark is made spoils a chart" {
  expect is_lively(chart_of(["a --- a b a", "b ~~~ {each("a a b", "a b a", "b a a")}"]))
  expect not is_lively(chart_of(["a --- a b a", "b ~~~ {each("a a a", "b b b")}"]))
}

test "a seed always gives the same robot, and other seeds give others" {
  expect build(5, 7).secret == build(5, 7).secret and build(5, 7).path == build(5, 7).path
  expect build(5, 7).secret != build(5, each(8..20)).secret
}

// The robot's first mood, and then a row for each mood: NAME FACE GOOD BAD JOKE.
fn describe(robot: Robot) -> Text {
  rows = robot.secret.moods.map((name, mood) => {
    arrows = Remark.all.map(remark => mood.arrow(remark) else "?")
    "{name} {mood.face} {arrows.join(" ")}"
  })

  "begins {robot.mood()}\n{rows.join("\n")}"
}

// Players pass seeds on, so if this fails, mend the factory and leave these robots as they are.
// test/seeds.sh holds many more seeds to theirs.
test "a seed gives the robot that it always has" {
  expect describe(build(3, -1)) == """
    begins baffled
    solemn --^ baffled sheepish baffled
    sheepish \\-/ sheepish sheepish solemn
    baffled --^ sheepish sheepish solemn
    """
  expect describe(build(4, 7)) == """
    begins earnest
    earnest -~- earnest peeved earnest
    peeved --- gallant gallant woeful
    gallant ~~~ woeful peeved gallant
    woeful -~- peeved earnest earnest
    """
  expect describe(build(6, 12)) == """
    begins wistful
    smug --- baffled gallant woeful
    baffled ~~~ smug gallant gallant
    gallant \\-/ wistful woeful gallant
    sheepish ^^^ sheepish sheepish wistful
    woeful \\-/ woeful gallant gallant
    wistful \\-/ sheepish baffled woeful
    """
  expect describe(build(8, 999_999)) == """
    begins sheepish
    sheepish ^^^ gallant solemn aghast
    earnest \\-/ smug gallant solemn
    aghast /// wistful wistful peeved
    wistful /^\\ gallant wistful earnest
    gallant ~~~ peeved aghast gallant
    smug ~~~ earnest aghast smug
    peeved \\-/ solemn solemn aghast
    solemn \\-/ earnest wistful sheepish
    """
}
