// The robot: a secret chart, and the moods that it has been in.
import ./chart { Chart }
import ./face { Face }
import ./fairness { is_fair }
import ./remark { Remark }

// `path` has the robot's mood at each line of the transcript, from line 0 on.
pub type Robot { pub readonly secret: Chart, pub readonly path: List<Text> }
  claim is_fair(@secret)
  claim @path.size > 0 and every name in @path { @secret.moods.has(name) }

// Returns none if the chart wouldn't make a fair puzzle, or lacks the first mood.
pub fn Robot.of(take secret: Chart, first_mood: Str) -> Robot? {
  if not secret.moods.has(first_mood) or not fairness.check(secret) { return none }
  Robot { secret, path: [first_mood] }
}

pub fn Robot.mood(self) -> Str { @path[@path.size - 1] }

pub fn Robot.face(self) -> Face {
  @secret.face(@mood()) else panic("the robot's mood is drawn")
}

pub fn Robot.hear(edit self, remark: Remark) {
  claim identical(@secret, old @secret)
  claim @secret.step((old self).mood(), remark) is some(next) and @path == old @path + [next]

  @path.push(@secret.next(@mood(), remark) else panic("the robot has no blank arrows"))
}

// This is the robot `before`, once it has taken one step on its own chart for each remark of the
// run, and no others.
pub spec fn Robot.has_heard(self, before: Robot, run: [Remark]) -> Bool {
  identical(@secret, before.secret)
    and @secret.after(before.mood(), run) == @mood()
    and @path.size == before.path.size + run.size
    and before.path.is_prefix_of(@path)
}
