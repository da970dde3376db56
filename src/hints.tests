import ./factory { MoodCount }
import ./samples { stoic_robot }

fn stoic_after(run: [Remark]) -> Robot {
  var robot = stoic_robot("calm")
  for remark in run { robot.hear(remark) }
  robot
}

test "the hint is about the lookalike that was seen last" {
  expect suggest(stoic_after([:bad, :good]))
    == Hint { approach: [], moods: Pair { left: "calm", right: "tense" }, run: [:bad, :bad] }
  expect suggest(stoic_after([:bad, :bad, :good]))
    == Hint { approach: [], moods: Pair { left: "calm", right: "brittle" }, run: [:bad] }
}

test "a mood with a face of its own gets directions to one without" {
  expect suggest(stoic_after([:bad, :bad, :bad]))
    == Hint { approach: [:good], moods: Pair { left: "calm", right: "brittle" }, run: [:bad] }
}

test "there's always a hint" (mood_count: MoodCount, seed: Int, run: List<Remark>) {
  var robot = factory.build(mood_count, seed)
  for remark in run { robot.hear(remark) }
  hint = suggest(robot)
  expect hint.approach.is_empty() == (robot.secret.wearing(robot.face()).size > 1)
}
