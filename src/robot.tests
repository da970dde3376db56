import ./samples { chart_of, face_of, stoic }

test "the robot carries on from wherever the last remark left it" {
  var robot = Robot.of(stoic(), "tense") else panic("the chart is fair")
  robot.hear(:bad)
  expect robot.face() == face_of("---")
  robot.hear(:bad)
  expect robot.face() == face_of("~~~")
  expect robot.path == ["tense", "brittle", "sad"]
}

expect Robot.of(stoic(), "elated") is none
expect Robot.of(chart_of(["a --- a a a"]), "a") is none
