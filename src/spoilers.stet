// The replies that may see the robot's secret: a hint, a win and giving up. All others are in
// views, which never sees it. Each text ends without a line break.
import ./chart { Chart }
import ./compare { Pair, compare }
import ./factory { max_moods }
import ./hints { Hint, last_line_in }
import ./remark { spell }
import ./robot { Robot }
import ./views { chart_table, ending }

// The robot's names for its moods stay secret.
pub fn hint(robot: Robot, found: Hint) -> Text {
  Hint { approach, moods, run } = found
  opening = if approach.is_empty() {
    "The robot's present mood has a lookalike"
  } else {
    "No other mood wears the robot's present face, so first say:\n  {spell(approach)}\n"
      + "The mood that this leads to has a lookalike"
  }

  sighting = match last_line_in(robot, moods.right) {
    some(line) => "last seen at line {line}"
    none => "which you haven't met yet"
  }

  own_face = ending(robot.secret, moods.left, run)
  lookalike_face = ending(robot.secret, moods.right, run)
  """
    {opening}, {sighting}.
    This run ends on {own_face} from that mood, but on {lookalike_face} from its lookalike:
      {spell(run)}
    """
}

pub fn victory(robot: Robot, chart: Chart, test_count: Size, hint_count: Size) -> Text {
  remarks = (robot.path.size - 1).with_noun("remark", "remarks")
  tests = test_count.with_noun("test", "tests")
  mood_count = robot.secret.moods.size
  encore = if mood_count < max_moods {
    "For a more complicated robot, try --moods {mood_count + 1}."
  } else {
    "No robot is more complicated than that one."
  }

  """
    You win! Your chart behaves exactly like the robot, which has never felt so
    understood. It took {remarks}, {tests} and {hint_count.with_noun("hint", "hints")}.

    {confession(robot)}

    {translation(robot.secret, chart)}

    {encore}
    """
}

// Matches each of the robot's moods with the player's names for it.
fn translation(secret: Chart, chart: Chart) -> Text {
  lines = secret.moods.map((own, _) => {
    names = chart.moods.keys()
      .filter(name => compare(secret, chart, Pair { left: own, right: name }) is :same)
    "What it calls {own}, you call {names.join(" or ")}."
  })

  lines.join("\n")
}

pub fn confession(robot: Robot) -> Text {
  """
    In its own words, the robot began {robot.path[0]}, and is now {robot.mood()}:

    {chart_table(robot.secret)}
    """
}
