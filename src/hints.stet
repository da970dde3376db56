// Suggests remarks that tell two of the robot's lookalike moods apart.
import ./compare { Pair, compare_within, tells_apart }
import ./fairness { is_lookalike, lookalikes }
import ./remark { Remark }
import ./robot { Robot }

pub data Hint {
  approach: List<Remark>,  // Leads to the left mood. It's empty if the robot is there already.
  moods: Pair,
  run: List<Remark>,
}

// The directions lead to a mood with a lookalike, and the run tells the two apart.
pub spec fn Hint.is_true_of(self, robot: Robot) -> Bool {
  robot.secret.after(robot.mood(), @approach) == @moods.left
    and robot.secret.face_after(@moods.left, []) == robot.secret.face_after(@moods.right, [])
    and tells_apart(robot.secret, robot.secret, @moods, @run)
}

// Picks the nearest mood that has a lookalike. Of its lookalikes, it picks the one that the robot
// was in most recently, which the player is likeliest to have mistaken for it.
pub fn suggest(robot: Robot) -> Hint {
  claim result.is_true_of(robot)

  routes = robot.secret.routes(robot.mood())
  prove every name, _ in robot.secret.moods { routes.has(name) }
  for name, approach in routes {
    invariant every passed, _ in routes {
      _rest.has(passed) or not is_lookalike(robot.secret, passed)
    }

    others = lookalikes(robot.secret, name)
    lookalike = others.max_by(other => last_line_in(robot, other) else -1) else continue
    moods = Pair { left: name, right: lookalike }
    :differ(run) = compare_within(robot.secret, moods) else {
      prove false  // The robot is fair, so this is never reached.
      panic("any two of the robot's moods can be told apart")
    }

    return Hint { approach, moods, run }
  }

  prove false  // Nor is this, so there's always a hint.
  panic("the robot has lookalikes, and can reach them")
}

// Returns the last line of the transcript at which the robot was in this mood.
pub fn last_line_in(robot: Robot, mood: Str) -> Size? {
  robot.path.find_last_where(name => name == mood)
}
