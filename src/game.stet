// One game, which answers each of the player's lines with some text.
part secrecy

import ./command { Command, quote }
import ./compare { Comparison }
import ./drawing
import ./hints { Hint }
import ./history { History, TypedCommand }
import ./judge { Flaw, are_right, behaves_like, judge, true_face }
import ./marks { are_kept, is_placed, is_rubbed_out }
import ./notebook { Notebook }
import ./robot { Robot }
import ./views { ClashNote }
import ./spoilers

pub type Status = playing | won | left

// It's unique, since going back to a copy would reset the robot.
pub unique type Game {
  robot: Robot,
  notebook: Notebook,
  history: History = History.new(),
  test_count: Size = 0,
  hint_count: Size = 0,
  pub readonly status: Status = :playing,
}
  // The transcript has each remark that has moved the robot, and the face that it then wore.
  claim @robot.has_shown(@notebook.transcript)
  // The number of moods that replies give is the one that the welcome does.
  claim @notebook.robot_mood_count == @robot.secret.moods.size
  // No change to the chart or marks is missing from the history.
  claim @history.chart.has_rows_of(@notebook.chart) and @history.marks == @notebook.marks
  // Marks that are put back still fit, since the transcript only grows.
  claim @history.fits(@notebook.transcript)
  // The robot's rules never change, and nothing undoes what it has been through.
  claim every method {
    identical(@robot.secret, old @robot.secret) and (old @robot.path).is_prefix_of(@robot.path)
  }

pub fn Game.new(take robot: Robot) -> Game {
  require robot.path.size == 1  // Anything that it had heard would be missing from the transcript.

  claim result.history.past.is_empty()

  notebook = Notebook.new(robot.secret.moods.size, robot.face())
  Game { robot, notebook }
}

pub fn Game.welcome(self) -> Text { views.welcome(@robot.secret.moods.size, @robot.face()) }

// Returns none for a line with a mistake in it.
fn command_in(line: Str) -> Command? {
  Command.parse(line) catch _ { return none }
}

// Marks that clash are warned of by the line that starts the clash. While it lasts, the player is
// reminded by each undo, each other change to the chart or marks, and the log.
spec fn due_clash_note(asked: Command?, before: Game, after: Game) -> ClashNote? {
  if not after.notebook.is_clash() { return none }
  if not before.notebook.is_clash() { return :warning }

  is_undone = asked is some(:undo) and not before.history.past.is_empty()
  is_unchanged = after.notebook.chart.has_rows_of(before.notebook.chart)
    and after.notebook.marks == before.notebook.marks
  if is_undone or not is_unchanged or asked is some(:log) { :reminder } else { none }
}

spec fn with_note(reply: Text, note: ClashNote?) -> Text {
  if note is some(due) { views.with_clash_note(reply, due) } else { reply }
}

// The answer is empty for a blank line. This is the only way to change a game from outside, so the
// game's rules are claimed here.
pub fn Game.answer(edit self, line: Str) -> Text {
  spec asked = command_in(line)

  claim terminates

  // A line with a mistake in it does nothing.
  claim if asked is none { identical(self, old self) }

  // Only remarks move the robot.
  claim match asked {
    some(:tell(run)) => @robot.has_heard(old @robot, run)
    else => identical(@robot, old @robot)
  }

  // Remarks go into the transcript as they were typed.
  claim if asked is some(:tell(run)) {
    @notebook.transcript.remarks() == old @notebook.transcript.remarks() + run
  }

  // The chart is what the player has drawn, or has asked to have filled in. Undo is below.
  claim match asked {
    some(:draw(change)) => drawing.is_made(change, old @notebook.chart, @notebook.chart)
    some(:fill) => @notebook.has_filled(old @notebook)
    some(:undo) => true
    else => identical(@notebook.chart, old @notebook.chart)
  }

  // The marks are those that the player has made, and that still fit the chart.
  spec before = old @notebook.marks
  claim if asked is some(:mark(lines, name)) {
    identical(@notebook.marks, before)
      or is_placed(@notebook.marks, before, @notebook.chart, @notebook.transcript, lines, name)
  }

  claim if asked is some(:unmark(lines)) {
    identical(@notebook.marks, before) or is_rubbed_out(@notebook.marks, before, lines)
  }

  claim if asked is some(:draw(_)) {
    are_kept(@notebook.marks, before, @notebook.chart, @notebook.transcript)
  }

  claim asked is some(:mark(_, _) | :unmark(_) | :draw(_) | :undo)
    or identical(@notebook.marks, before)

  // Marking changes nothing but the marks.
  claim if asked is some(:mark(_, _) | :unmark(_)) {
    identical(@notebook.transcript, old @notebook.transcript)
      and identical(@notebook.workings.readings, old @notebook.workings.readings)
  }

  // A line can be taken back just if it changed the chart or marks.
  spec remark_count = old @notebook.transcript.exchanges.size
  spec typed = TypedCommand { text: quote(line), remark_count }
  claim if asked is some(:draw(_) | :mark(_, _) | :unmark(_) | :fill) {
    @history.has_noted(old @history, typed, @notebook.chart, @notebook.marks)
  } else {
    asked is some(:undo) or identical(@history, old @history)
  }

  // An undo puts back the chart and marks from before the latest such line, and names it. It says
  // if it has passed over a remark.
  spec past = old @history.past
  claim if asked is some(:undo) and past.last() is some(version) {
    version.has(@notebook.chart, @notebook.marks)
      and identical(@history.past, past[..past.size - 1])
  }

  claim if asked is some(:undo) and past.last() is some(version) {
    result == with_note(
      views.took_back(version.typed.text, remark_count > version.typed.remark_count),
      due_clash_note(asked, old self, self),
    )
  }

  claim if asked is some(:undo) and past.is_empty() {
    identical(self, old self) and result == views.nothing_to_undo(remark_count > 0)
  }

  // It never unsays a remark.
  claim if asked is some(:undo) { identical(@notebook.transcript, old @notebook.transcript) }

  // These replies are the notebook's, whose claims say that they give just what follows.
  claim if asked is some(:deduce) { result == @notebook.deduce() }
  claim if asked is some(:fill) and (old @notebook).is_clash() { result == @notebook.deduce() }
  claim if asked is some(:log) {
    result == with_note(@notebook.log(), due_clash_note(asked, old self, self))
  }

  // A reply ends with the word on a clash that's due, and gets none if none is.
  claim match due_clash_note(asked, old self, self) {
    some(note) => result.ends_with(note.text)
    none => views.with_clash_note never called
  }

  // There's no way to win but by testing a chart that behaves like the robot.
  claim if @status is :won and old @status is not :won {
    asked is some(:test_chart) and any mood: Text { behaves_like(@robot, @notebook.chart, mood) }
  }

  // And such a chart wins when it's tested.
  claim every mood, _ in @notebook.chart.moods {
    if asked is some(:test_chart) and behaves_like(@robot, @notebook.chart, mood) {
      @status is :won
    }
  }

  // The player is told of a win, with the game's own counts.
  claim if asked is some(:test_chart) and @status is :won and old @status is not :won {
    result == spoilers.victory(@robot, @notebook.chart, @test_count, @hint_count)
  }

  // A chart that lacks the robot's present face is told just that.
  claim if asked is some(:test_chart) and not @notebook.chart.has_face(@robot.face()) {
    result == views.untestable(@robot.face())
  }

  // Any other test that's lost reports on the moods that the transcript leaves possible, and on no
  // others.
  claim if asked is some(:test_chart)
      and @status is not :won
      and @notebook.chart.has_face(@robot.face()) {
    any flaws: List<Flaw> {
      are_right(flaws, @robot, @notebook.chart, @notebook.reading().moods)
        and result == views.defeat(@notebook.progress(), flaws)
    }
  }

  // Marks have no say in which runs those are.
  claim if asked is some(:test_chart)
      and @status is not :won
      and @notebook.chart.has_face(@robot.face()) {
    judge(@robot, @notebook.chart, @notebook.reading().moods) is :flawed(flaws)
      and result == views.defeat(@notebook.progress(), flaws)
  }

  // Remarks that are suggested to tell two moods apart really do.
  claim if asked is some(:hint) {
    any hint: Hint {
      hint.is_true_of(@robot) and result == spoilers.hint(@robot, hint)
    }
  }

  claim if asked is some(:apart(moods))
      and @notebook.chart.moods.has(moods.left)
      and @notebook.chart.moods.has(moods.right) {
    any found: Comparison {
      found.is_true_of(@notebook.chart, moods)
        and result == views.comparison(@notebook.chart, moods, found)
    }
  }

  // There's no other way to end a game but to ask.
  claim match asked {
    some(:give_up | :quit) => @status is :left
    some(:test_chart) => @status is :won or @status == old @status
    else => @status == old @status
  }

  // A win reports these counts.
  claim @hint_count == old @hint_count + if asked is some(:hint) { 1 } else { 0 }
  claim @test_count
    == old @test_count
      + if asked is some(:test_chart) and @notebook.chart.has_face(@robot.face()) { 1 } else { 0 }

  command = Command.parse(line) catch mistake { return mistake.message() }
  was_clash = @notebook.is_clash()
  Outcome { reply, is_change } = @obey(command, line)
  if not @notebook.is_clash() { return reply }
  if not was_clash { return views.with_clash_note(reply, :warning) }
  if is_change or command is :log { views.with_clash_note(reply, :reminder) } else { reply }
}

// A command's reply, before any word on a clash, and whether it changed the chart or marks.
data Outcome { reply: Text, is_change: Bool = false }

fn Game.obey(edit self, command: Command, line: Str) -> Outcome {
  reply: Text = match command {
    :nothing => ""
    :tell(run) => @notebook.record(@robot.listen(run))
    :draw(change) => @notebook.draw(change)
    :chart => views.chart_report(@notebook.progress())
    :log => @notebook.log()
    :mark(lines, name) => @notebook.mark(lines, name)
    :unmark(lines) => @notebook.unmark(lines)
    :deduce => @notebook.deduce()
    :fill => @notebook.fill()
    :undo => return @undo()
    :apart(moods) => @notebook.tell_apart(moods)
    :hint => {
      @hint_count += 1
      spoilers.hint(@robot, hints.suggest(@robot))
    }
    :test_chart => @test_chart()
    :give_up => {
      @status = :left
      spoilers.confession(@robot)
    }
    :help => views.help
    :quit => {
      @status = :left
      views.goodbye
    }
  }

  // Only these can be undone. Remarks are left out, since taking one back would reset the robot.
  if command is not :draw(_) | :mark(_, _) | :unmark(_) | :fill { return Outcome { reply } }

  typed = TypedCommand { text: quote(line), remark_count: @notebook.transcript.last_line() }
  Outcome { reply, is_change: @history.note(typed, @notebook.chart, @notebook.marks) }
}

fn Game.undo(edit self) -> Outcome {
  remark_count = @notebook.transcript.last_line()
  typed = @history.take_back()
    else return Outcome { reply: views.nothing_to_undo(remark_count > 0) }
  @notebook.restore(@history.chart, @history.marks)
  Outcome { reply: views.took_back(typed.text, remark_count > typed.remark_count), is_change: true }
}

fn Game.test_chart(edit self) -> Text {
  claim @status == old @status
    or (@status is :won and any mood: Text { behaves_like(@robot, @notebook.chart, mood) })
  claim every mood, _ in @notebook.chart.moods {
    if behaves_like(@robot, @notebook.chart, mood) { @status is :won }
  }

  // The player can see this flaw for themselves, so it doesn't count as a test.
  if @notebook.chart.wearing(@robot.face()).is_empty() {
    prove every mood, _ in @notebook.chart.moods {
      @notebook.chart.face_after(mood, []) != true_face(@robot, [])
    }

    return views.untestable(@robot.face())
  }

  @test_count += 1
  match judge(@robot, @notebook.chart, @notebook.reading().moods) {
    :wins(_) => {
      @status = :won
      spoilers.victory(@robot, @notebook.chart, @test_count, @hint_count)
    }
    :flawed(flaws) => views.defeat(@notebook.progress(), flaws)
  }
}
