// One game, which answers each of the player's lines with some text.
import ./chart { Chart }
import ./command { Command }
import ./compare { Pair, compare }
import ./drawing { Change }
import ./hints
import ./judge { behaves_like, judge, true_face }
import ./remark { Remark }
import ./robot { Robot }
import ./trail { Reading }
import ./transcript { Exchange, Transcript }
import ./views

pub type Status = playing | won | left

pub type Game {
  robot: Robot,
  transcript: Transcript,
  chart: Chart = Chart {},
  readings: List<Reading>,  // The chart's reading of each line, redone when the chart changes.
  test_count: Size = 0,
  hint_count: Size = 0,
  pub readonly status: Status = :playing,
}

pub fn Game.new(take robot: Robot) -> Game {
  transcript = Transcript { first_face: robot.face() }
  Game { robot, transcript, readings: trail.follow(Chart {}, transcript) }
}

pub fn Game.welcome(self) -> Text { views.welcome(@robot.secret.moods.size, @robot.face()) }

// The answer is empty for a blank line.
pub fn Game.answer(edit self, line: Str) -> Text {
  command = Command.parse(line) catch mistake { return mistake.message() }
  @obey(command)
}

fn Game.reading(self) -> read Reading { @readings[@readings.size - 1] }

fn Game.obey(edit self, command: Command) -> Text {
  // The robot's rules never change, and only remarks move it.
  claim identical(@robot.secret, old @robot.secret)
  claim match command {
    :tell(run) => @robot.secret.after(old @robot.mood(), run) == @robot.mood()
    else => @robot.path == old @robot.path
  }

  // There's no way to win but by testing a chart that behaves like the robot.
  claim if @status is :won and old @status is not :won {
    command is :test_chart and any mood: Text { behaves_like(@robot, @chart, mood) }
  }

  // And such a chart wins when it's tested.
  claim every mood, _ in @chart.moods {
    if command is :test_chart and behaves_like(@robot, @chart, mood) { @status is :won }
  }

  match command {
    :nothing => ""
    :tell(run) => @tell(run)
    :draw(change) => @draw(change)
    :chart => views.chart_report(@chart, @readings)
    :log => views.log(@transcript, @readings)
    :apart(moods) => @tell_apart(moods)
    :hint => {
      @hint_count += 1
      views.hint(@robot, hints.suggest(@robot))
    }
    :test_chart => @test_chart()
    :give_up => {
      @status = :left
      views.confession(@robot)
    }
    :help => views.help
    :quit => {
      @status = :left
      "The robot waves goodbye with all three eyebrows."
    }
  }
}

fn Game.tell(edit self, run: [Remark]) -> Text {
  // The robot goes where the run leads from the mood that it was in.
  claim identical(@robot.secret, old @robot.secret)
  claim @robot.secret.after(old @robot.mood(), run) == @robot.mood()

  var lines = List<Text>()
  for at, remark in run {
    invariant @robot.secret.after(old @robot.mood(), run[..at]) == @robot.mood()

    @robot.hear(remark)
    said = Exchange { remark, face: @robot.face() }
    reading = trail.read_next(@chart, @reading(), said)
    @transcript.exchanges.push(said)
    lines.push(views.exchange(@transcript.last_line(), said))
    if reading.is_surprise { lines.push(views.surprise) }
    @readings.push(reading)
  }

  if not @chart.moods.is_empty() { lines.push(views.whereabouts(@reading())) }
  lines.join("\n")
}

fn Game.draw(edit self, change: Change) -> Text {
  drawing.apply(edit @chart, change) catch missing { return views.no_such_mood(missing.name) }
  @readings = trail.follow(@chart, @transcript)
  match change {
    :mood(name, _) | :face(name, _) | :arrow(name, _, _) => views.drawn(@chart, name)
    :erase(name) => "Erased {name}."
  }
}

fn Game.test_chart(edit self) -> Text {
  claim every mood, _ in @chart.moods {
    if behaves_like(@robot, @chart, mood) { @status is :won }
  }

  // The player can see this flaw for themselves, so it doesn't count as a test.
  if @chart.wearing(@robot.face()).is_empty() {
    prove every mood, _ in @chart.moods { @chart.face_after(mood, []) != true_face(@robot, []) }
    return views.untestable(@robot.face())
  }

  @test_count += 1
  match judge(@robot, @chart, @reading().moods) {
    :wins(_) => {
      @status = :won
      views.victory(@robot, @chart, @test_count, @hint_count)
    }
    :flawed(flaws) => views.flaws(@chart, flaws)
  }
}

// This only reads the player's own chart, so it doesn't count as a hint.
fn Game.tell_apart(self, moods: Pair) -> Text {
  if not @chart.moods.has(moods.left) { return views.no_such_mood(moods.left) }
  if not @chart.moods.has(moods.right) { return views.no_such_mood(moods.right) }
  views.comparison(@chart, moods, compare(@chart, @chart, moods))
}
