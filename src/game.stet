// One game, which answers each of the player's lines with some text.
import ./chart { Chart }
import ./command { Command }
import ./compare { Pair, compare }
import ./drawing { Change }
import ./hints
import ./judge { behaves_like, judge, true_face }
import ./remark { Remark }
import ./robot { Robot }
import ./trail { Reading }
import ./transcript { Exchange, Transcript }
import ./views

pub type Status = playing | won | left

pub type Game {
  robot: Robot,
  transcript: Transcript,
  chart: Chart = Chart {},
  readings: List<Reading>,  // The chart's reading of each line, redone when the chart changes.
  test_count: Size = 0,
  hint_count: Size = 0,
  pub readonly status: Status = :playing,
}
  // The robot's rules never change, and nothing undoes what it has been through.
  claim every method {
    identical(@robot.secret, old @robot.secret) and (old @robot.path).is_prefix_of(@robot.path)
  }

pub fn Game.new(take robot: Robot) -> Game {
  transcript = Transcript { first_face: robot.face() }
  Game { robot, transcript, readings: trail.follow(Chart {}, transcript) }
}

pub fn Game.welcome(self) -> Text { views.welcome(@robot.secret.moods.size, @robot.face()) }

// Returns none for a line with a mistake in it.
fn command_in(line: Str) -> Command? {
  Command.parse(line) catch _ { return none }
}

// The answer is empty for a blank line. This is the only way to change a game from outside, so the
// game's rules are claimed here.
pub fn Game.answer(edit self, line: Str) -> Text {
  spec asked = command_in(line)

  // A line with a mistake in it does nothing.
  claim if asked is none { identical(self, old self) }

  // Only remarks move the robot.
  claim match asked {
    some(:tell(run)) => @robot.has_heard(old @robot, run)
    else => identical(@robot, old @robot)
  }

  // Only drawing changes the chart.
  claim asked is some(:draw(_)) or identical(@chart, old @chart)

  // There's no way to win but by testing a chart that behaves like the robot.
  claim if @status is :won and old @status is not :won {
    asked is some(:test_chart) and any mood: Text { behaves_like(@robot, @chart, mood) }
  }

  // And such a chart wins when it's tested.
  claim every mood, _ in @chart.moods {
    if asked is some(:test_chart) and behaves_like(@robot, @chart, mood) { @status is :won }
  }

  // There's no other way to end a game but to ask.
  claim match asked {
    some(:give_up | :quit) => @status is :left
    some(:test_chart) => @status is :won or @status == old @status
    else => @status == old @status
  }

  // A win reports these counts.
  claim @hint_count == old @hint_count + if asked is some(:hint) { 1 } else { 0 }
  claim @test_count
    == old @test_count
      + if asked is some(:test_chart) and @chart.has_face(@robot.face()) { 1 } else { 0 }

  command = Command.parse(line) catch mistake { return mistake.message() }
  @obey(command)
}

fn Game.reading(self) -> read Reading { @readings[@readings.size - 1] }

fn Game.obey(edit self, command: Command) -> Text {
  match command {
    :nothing => ""
    :tell(run) => @tell(run)
    :draw(change) => @draw(change)
    :chart => views.chart_report(@chart, @readings)
    :log => views.log(@transcript, @readings)
    :apart(moods) => @tell_apart(moods)
    :hint => {
      @hint_count += 1
      views.hint(@robot, hints.suggest(@robot))
    }
    :test_chart => @test_chart()
    :give_up => {
      @status = :left
      views.confession(@robot)
    }
    :help => views.help
    :quit => {
      @status = :left
      "The robot waves goodbye with all three eyebrows."
    }
  }
}

fn Game.tell(edit self, run: [Remark]) -> Text {
  claim @robot.has_heard(old @robot, run)

  var lines = List<Text>()
  for at, remark in run {
    invariant @robot.has_heard(old @robot, run[..at])

    @robot.hear(remark)
    said = Exchange { remark, face: @robot.face() }
    reading = trail.read_next(@chart, @reading(), said)
    @transcript.exchanges.push(said)
    lines.push(views.exchange(@transcript.last_line(), said))
    if reading.is_surprise { lines.push(views.surprise) }
    @readings.push(reading)
  }

  if not @chart.moods.is_empty() { lines.push(views.whereabouts(@reading())) }
  lines.join("\n")
}

fn Game.draw(edit self, change: Change) -> Text {
  drawing.apply(edit @chart, change) catch missing { return views.no_such_mood(missing.name) }
  @readings = trail.follow(@chart, @transcript)
  match change {
    :mood(name, _) | :face(name, _) | :arrow(name, _, _) => views.drawn(@chart, name)
    :erase(name) => "Erased {name}."
  }
}

fn Game.test_chart(edit self) -> Text {
  claim @status == old @status
    or (@status is :won and any mood: Text { behaves_like(@robot, @chart, mood) })
  claim every mood, _ in @chart.moods {
    if behaves_like(@robot, @chart, mood) { @status is :won }
  }

  // The player can see this flaw for themselves, so it doesn't count as a test.
  if @chart.wearing(@robot.face()).is_empty() {
    prove every mood, _ in @chart.moods { @chart.face_after(mood, []) != true_face(@robot, []) }
    return views.untestable(@robot.face())
  }

  @test_count += 1
  match judge(@robot, @chart, @reading().moods) {
    :wins(_) => {
      @status = :won
      views.victory(@robot, @chart, @test_count, @hint_count)
    }
    :flawed(flaws) => views.flaws(@chart, flaws)
  }
}

// This only reads the player's own chart, so it doesn't count as a hint.
fn Game.tell_apart(self, moods: Pair) -> Text {
  if not @chart.moods.has(moods.left) { return views.no_such_mood(moods.left) }
  if not @chart.moods.has(moods.right) { return views.no_such_mood(moods.right) }
  views.comparison(@chart, moods, compare(@chart, @chart, moods))
}
