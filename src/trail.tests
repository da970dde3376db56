import ./factory { MoodCount }
import ./remark { Remark }
import ./samples { chart_of, face_of, stoic }

fn read_all(chart: Chart, exchanges: [(Remark, Str)]) -> List<Reading> {
  var transcript = Transcript { first_face: face_of("---") }
  for (remark, face) in exchanges {
    transcript.exchanges.push(Exchange { remark, face: face_of(face) })
  }

  follow(chart, transcript)
}

test "remarks narrow down where the robot is" {
  expect read_all(stoic(), [(:bad, "---"), (:bad, "---"), (:bad, "~~~")]).map(each => each.moods)
    == [["calm", "tense", "brittle"], ["tense", "brittle"], ["brittle"], ["sad"]]
}

test "a wrong arrow is a surprise, and the trail picks up again after it" {
  chart = chart_of(["a --- a a a", "b ~~~ a b b"])
  expect read_all(chart, [(:bad, "~~~"), (:good, "---")])[1..]
    == [Reading { moods: ["b"], is_surprise: true }, Reading { moods: ["a"] }]
}

test "a blank arrow is no surprise, and nor is leaving a face that isn't drawn" {
  expect read_all(chart_of(["a --- a ? a"]), [(:bad, "~~~"), (:good, "---")])[1..]
    == [Reading { moods: [] }, Reading { moods: ["a"] }]
}

test "a right chart never loses the robot, even with an arrow blank" (
  mood_count: MoodCount,
  seed: Int,
  blank: Remark?,
  run: List<Remark>,
) {
  var robot = factory.build(mood_count, seed)
  var chart = copy robot.secret, transcript = Transcript { first_face: robot.face() }
  if blank is some(remark) and edit chart.moods.get(robot.mood()) is some(mood) {
    mood.set_arrow(remark, none)
  }

  for remark in run {
    robot.hear(remark)
    transcript.exchanges.push(Exchange { remark, face: robot.face() })
  }

  for line, reading in follow(chart, transcript) {
    expect reading.moods.has(robot.path[line]) and not reading.is_surprise
  }
}
