// Tests the player's chart against the robot, as it is now.
import ./chart { Chart }
import ./compare { Pair, compare }
import ./face { Face }
import ./fairness { is_complete }
import ./remark { Remark }
import ./robot { Robot }

pub type Verdict =
  | wins(mood: Text)  // The chart's name for the robot's present mood.
  | flawed(List<Flaw>)

// What goes wrong if the chart is read from one of its moods.
pub type Flaw = exposed(mood: Text, run: List<Remark>) | unfinished(mood: Text, run: List<Remark>)

// The face that the robot would wear if the player said this run next.
pub spec fn true_face(robot: Robot, run: [Remark]) -> Face? {
  robot.secret.face_after(robot.mood(), run)
}

pub spec fn behaves_like(robot: Robot, chart: Chart, mood: Text) -> Bool {
  every run: List<Remark> { chart.face_after(mood, run) == true_face(robot, run) }
}

pub spec fn exposes(robot: Robot, chart: Chart, mood: Text, run: [Remark]) -> Bool {
  chart.face_after(mood, run) is some(predicted) and true_face(robot, run) != predicted
}

pub spec fn is_right_about(flaw: Flaw, robot: Robot, chart: Chart, suspect: Text) -> Bool {
  match flaw {
    :exposed(mood, found) => mood == suspect
      and exposes(robot, chart, mood, found)
      and every run: List<Remark> {
        run.size >= found.size or not exposes(robot, chart, mood, run)
      }
    :unfinished(mood, found) => mood == suspect
      and chart.face_after(mood, found) is none
      and every run: List<Remark> { not exposes(robot, chart, mood, run) }
  }
}

// There's one flaw for each suspect.
pub spec fn are_right(flaws: [Flaw], robot: Robot, chart: Chart, suspects: [Text]) -> Bool {
  flaws.size == suspects.size
    and every at, flaw in flaws { is_right_about(flaw, robot, chart, suspects[at]) }
}

// `suspects` are the chart's moods that the transcript says the robot could be in. They only choose
// which flaws are reported, and have no say in whether the chart wins.
pub fn judge(robot: Robot, chart: Chart, suspects: [Text]) -> Verdict {
  require every suspect in suspects { chart.moods.has(suspect) }

  claim if result is :wins(mood) { behaves_like(robot, chart, mood) }
  claim every mood, _ in chart.moods {
    if behaves_like(robot, chart, mood) { result is :wins(_) }
  }

  claim if result is :flawed(flaws) { are_right(flaws, robot, chart, suspects) }

  for mood, _ in chart.moods {
    if find_flaw(robot, chart, mood) is none { return :wins(mood) }
  }

  var flaws = List<Flaw>()
  for suspect in suspects {
    flaws.push(find_flaw(robot, chart, suspect) else panic("no mood wins"))
  }

  :flawed(flaws)
}

fn find_flaw(robot: Robot, chart: Chart, mood: Text) -> Flaw? {
  require chart.moods.has(mood)

  claim (result is none) == behaves_like(robot, chart, mood)
  claim if result is some(flaw) { is_right_about(flaw, robot, chart, mood) }

  prove every run: List<Remark> { true_face(robot, run) is not none } by {
    always_has_a_face(robot.secret, robot.mood(), run)
  }

  match compare(robot.secret, chart, Pair { left: robot.mood(), right: mood }) {
    :same => none
    :differ(run) => :exposed(mood, run)
    :unfinished(run) => :unfinished(mood, run)
  }
}

proof fn always_has_a_face(chart: Chart, start: Text, run: [Remark]) {
  require is_complete(chart), chart.moods.has(start)

  claim chart.after(start, run) is some(name) and chart.moods.has(name)

  if run.size > 0 { always_has_a_face(chart, start, run[..run.size - 1]) }
}
