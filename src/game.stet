// One game, which answers each of the player's lines with some text.
part rules, secrecy

import ./command { Command, quote }
import ./compare { Comparison }
import ./drawing
import ./hints { Hint }
import ./history { History, TypedCommand }
import ./judge { are_right, behaves_like, judge, true_face }
import ./marks { are_kept, is_placed, is_rubbed_out }
import ./notebook { Notebook }
import ./remark { Remark }
import ./robot { Robot }
import ./spoilers
import ./views { ClashNote }

pub type Status = playing | won | left

// It's unique, since going back to a copy would reset the robot.
pub unique type Game {
  robot: Robot,
  notebook: Notebook,
  history: History = History.new(),
  test_count: Size = 0,
  hint_count: Size = 0,
  pub readonly status: Status = :playing,
}
  // The transcript has each remark that has moved the robot, and the face that it then wore.
  claim @robot.has_shown(@notebook.transcript)
  // The number of moods that replies give is the one that the welcome does.
  claim @notebook.robot_mood_count == @robot.secret.moods.size
  // No change to the chart or marks is missing from the history.
  claim @history.chart.has_rows_of(@notebook.chart) and @history.marks == @notebook.marks
  // Marks that are put back still fit, since the transcript only grows.
  claim @history.fits(@notebook.transcript)
  // The robot's rules never change, and nothing undoes what it has been through.
  claim every method {
    identical(@robot.secret, old @robot.secret) and (old @robot.path).is_prefix_of(@robot.path)
  }

pub fn Game.new(take robot: Robot) -> Game {
  require robot.path.size == 1  // Anything that it had heard would be missing from the transcript.

  claim result.history.past.is_empty()

  notebook = Notebook.new(robot.secret.moods.size, robot.face())
  Game { robot, notebook }
}

pub fn Game.welcome(self) -> Text { views.welcome(@robot.secret.moods.size, @robot.face()) }

// Returns none for a line with a mistake in it.
fn command_in(line: Str) -> Command? {
  Command.parse(line) catch _ { return none }
}

// The answer is empty for a blank line. This is the only way to change a game from outside, so the
// game's rules are claimed here. Each is written out in rules.stet.
pub fn Game.answer(edit self, line: Str) -> Text {
  claim terminates

  // A command keeps the rules, and a line with a mistake in it does nothing.
  claim match command_in(line) {
    some(asked) => keeps_the_rules(asked, line, old self, self, result)
    none => identical(self, old self)
  }

  // No note on a clash is added, unless one is due.
  claim views.with_clash_note never called
    or (command_in(line) is some(asked) and due_clash_note(asked, old self, self) is not none)

  command = Command.parse(line) catch mistake { return mistake.message() }
  @take_turn(command, line)
}

// Obeys a command, and adds any note on a clash to its reply.
fn Game.take_turn(edit self, command: Command, line: Str) -> Text {
  claim terminates
  claim keeps_the_rules(command, line, old self, self, result)

  was_clash = @notebook.is_clash()
  Outcome { reply, is_change } = @obey(command, line)
  if not @notebook.is_clash() { return reply }
  if not was_clash { return views.with_clash_note(reply, :warning) }
  if is_change or command is :log { views.with_clash_note(reply, :reminder) } else { reply }
}

// A command's reply, before any word on a clash, and whether it changed the chart or marks.
data Outcome { reply: Text, is_change: Bool = false }

fn Game.obey(edit self, command: Command, line: Str) -> Outcome {
  claim result.is_change == makes_a_change(command, old self, self)

  reply: Text = match command {
    :nothing => ""
    :tell(run) => @tell(run)
    :draw(change) => @notebook.draw(change)
    :chart => views.chart_report(@notebook.progress())
    :log => @notebook.log()
    :mark(lines, name) => @notebook.mark(lines, name)
    :unmark(lines) => @notebook.unmark(lines)
    :deduce => @notebook.deduce()
    :fill => @notebook.fill()
    :undo => return @undo()
    :apart(moods) => @notebook.tell_apart(moods)
    :hint => @hint()
    :test_chart => @test_chart()
    :give_up => {
      @status = :left
      spoilers.confession(@robot)
    }
    :help => views.help
    :quit => {
      @status = :left
      views.goodbye
    }
  }

  // Only these can be undone. Remarks are left out, since taking one back would reset the robot.
  if command is not :draw(_) | :mark(_, _) | :unmark(_) | :fill { return Outcome { reply } }

  typed = TypedCommand { text: quote(line), remark_count: @notebook.transcript.last_line() }
  is_change = @history.note(typed, @notebook.chart, @notebook.marks)

  // The history compared its own copy, which was the same as the notebook before the command.
  prove is_change or @notebook.marks == old @notebook.marks
  prove is_change or @notebook.chart.has_rows_of(old @notebook.chart)
  prove if @notebook.marks == old @notebook.marks { @notebook.marks == old @history.marks }
  Outcome { reply, is_change }
}

fn Game.tell(edit self, run: List<Remark>) -> Text {
  claim keeps_remark_rule(:tell(run), old self, self)

  @notebook.record(@robot.listen(run))
}

fn Game.hint(edit self) -> Text {
  claim keeps_suggestion_rule(:hint, self, result)

  @hint_count += 1
  spoilers.hint(@robot, hints.suggest(@robot))
}

fn Game.undo(edit self) -> Outcome {
  remark_count = @notebook.transcript.last_line()
  typed = @history.take_back()
    else return Outcome { reply: views.nothing_to_undo(remark_count > 0) }
  @notebook.restore(@history.chart, @history.marks)
  Outcome { reply: views.took_back(typed.text, remark_count > typed.remark_count), is_change: true }
}

fn Game.test_chart(edit self) -> Text {
  claim keeps_winning_rule(:test_chart, old self, self, result)
  claim keeps_losing_rule(:test_chart, self, result)

  // The player can see this flaw for themselves, so it doesn't count as a test.
  if @notebook.chart.wearing(@robot.face()).is_empty() {
    prove every mood, _ in @notebook.chart.moods {
      @notebook.chart.face_after(mood, []) != true_face(@robot, [])
    }

    return views.untestable(@robot.face())
  }

  @test_count += 1
  match judge(@robot, @notebook.chart, @notebook.reading().moods) {
    :wins(_) => {
      @status = :won
      spoilers.victory(@robot, @notebook.chart, @test_count, @hint_count)
    }
    :flawed(flaws) => views.defeat(@notebook.progress(), flaws)
  }
}
