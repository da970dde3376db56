// The robot: a secret chart, and the moods that it has been in.
import ./chart { Chart }
import ./face { Face }
import ./fairness { is_fair }
import ./remark { Remark }
import ./transcript { Exchange, Transcript }

// `path` has the robot's mood at each line of the transcript, from line 0 on.
pub type Robot { pub readonly secret: Chart, pub readonly path: List<Text> }
  claim is_fair(@secret)
  claim @path.size > 0 and every name in @path { @secret.moods.has(name) }

// Returns none if the chart wouldn't make a fair puzzle, or lacks the first mood.
pub fn Robot.of(take secret: Chart, first_mood: Str) -> Robot? {
  if not secret.moods.has(first_mood) or not fairness.check(secret) { return none }
  Robot { secret, path: [first_mood] }
}

pub fn Robot.mood(self) -> Str { @path[@path.size - 1] }

pub fn Robot.face(self) -> Face {
  @secret.face(@mood()) else panic("the robot's mood is drawn")
}

pub fn Robot.hear(edit self, remark: Remark) {
  claim identical(@secret, old @secret)
  claim @secret.step((old self).mood(), remark) is some(next) and @path == old @path + [next]

  @path.push(@secret.next(@mood(), remark) else panic("the robot has no blank arrows"))
}

// Hears each remark in turn, and returns all that the player sees of that.
pub fn Robot.listen(edit self, run: [Remark]) -> List<Exchange> {
  claim @has_heard(old self, run)
  claim result.map(said => said.remark) == run
  claim every at, said in result { @has_answered(old @path.size + at, said) }

  var exchanges = List<Exchange>()
  for at, remark in run {
    invariant @has_heard(old self, run[..at])
    invariant exchanges.map(said => said.remark) == run[..at]
    invariant every index, said in exchanges { @has_answered(old @path.size + index, said) }

    @hear(remark)
    exchanges.push(Exchange { remark, face: @face() })
  }

  exchanges
}

// This is the robot `before`, once it has taken one step on its own chart for each remark of the
// run, and no others.
pub spec fn Robot.has_heard(self, before: Robot, run: [Remark]) -> Bool {
  identical(@secret, before.secret)
    and @secret.after(before.mood(), run) == @mood()
    and @path.size == before.path.size + run.size
    and before.path.is_prefix_of(@path)
}

// At this line, the exchange's remark moved the robot into a mood that wears the exchange's face.
pub spec fn Robot.has_answered(self, line: Int, said: Exchange) -> Bool {
  0 < line < @path.size
    and @secret.step(@path[line - 1], said.remark) == @path[line]
    and @secret.wears(@path[line], said.face)
}

pub spec fn Robot.has_shown(self, transcript: Transcript) -> Bool {
  @path.size == transcript.exchanges.size + 1
    and @secret.wears(@path[0], transcript.first_face)
    and every at, said in transcript.exchanges { @has_answered(at + 1, said) }
}
