import ./samples { chart_of, face_of, stoic, stoic_robot }

test "the robot carries on from wherever the last remark left it" {
  var robot = stoic_robot("tense")
  robot.hear(:bad)
  expect robot.face() == face_of("---")
  robot.hear(:bad)
  expect robot.face() == face_of("~~~")
  expect robot.path == ["tense", "brittle", "sad"]
}

expect Robot.of(stoic(), "elated") is none
expect Robot.of(chart_of(["a --- a a a"]), "a") is none
