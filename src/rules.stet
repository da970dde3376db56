// The rules of the game, which `Game.answer` claims of every command. Nothing here runs.
//
// In each, `before` and `after` are the game, or its notebook, on either side of the command that
// was `asked`.
part of game

spec fn keeps_the_rules(
  asked: Command,
  line: Text,
  before: Game,
  after: Game,
  reply: Text,
) -> Bool {
  opaque
  keeps_remark_rule(asked, before, after)
    and keeps_chart_rule(asked, before.notebook, after.notebook)
    and keeps_mark_rule(asked, before.notebook, after.notebook)
    and keeps_undo_rule(asked, line, before, after, reply)
    and keeps_deduction_rule(asked, before, after, reply)
    and keeps_clash_rule(asked, before, after, reply)
    and keeps_winning_rule(asked, before, after, reply)
    and keeps_losing_rule(asked, after, reply)
    and keeps_suggestion_rule(asked, after, reply)
    and keeps_counting_rule(asked, before, after)
    and keeps_ending_rule(asked, before, after)
}

// Only remarks move the robot, and they go into the transcript as they were typed.
spec fn keeps_remark_rule(asked: Command, before: Game, after: Game) -> Bool {
  match asked {
    :tell(run) => after.robot.has_heard(before.robot, run)
      and after.notebook.transcript.remarks() == before.notebook.transcript.remarks() + run
    else => identical(after.robot, before.robot)
      and identical(after.notebook.transcript, before.notebook.transcript)
  }
}

// The chart is what the player has drawn, or has asked to have filled in.
spec fn keeps_chart_rule(asked: Command, before: Notebook, after: Notebook) -> Bool {
  match asked {
    :draw(change) => drawing.is_made(change, before.chart, after.chart)
    :fill => after.has_filled(before)
    :undo => true  // It has a rule of its own.
    else => identical(after.chart, before.chart)
  }
}

// The marks are those that the player has made, and that still fit the chart. Marking has no say in
// what the chart makes of the transcript.
spec fn keeps_mark_rule(asked: Command, before: Notebook, after: Notebook) -> Bool {
  has_same_marks = identical(after.marks, before.marks)
  has_same_readings = identical(after.workings.readings, before.workings.readings)
  match asked {
    :mark(lines, name) => has_same_readings
      and (has_same_marks
        or is_placed(after.marks, before.marks, after.chart, after.transcript, lines, name))
    :unmark(lines) =>
      has_same_readings and (has_same_marks or is_rubbed_out(after.marks, before.marks, lines))
    :draw(_) => are_kept(after.marks, before.marks, after.chart, after.transcript)
    :undo => true  // It has a rule of its own.
    else => has_same_marks
  }
}

// A line can be taken back just if it changed the chart or marks. An undo puts those back as they
// were before the latest such line, names it, and says if it has passed over a remark.
spec fn keeps_undo_rule(
  asked: Command,
  line: Text,
  before: Game,
  after: Game,
  reply: Text,
) -> Bool {
  past = before.history.past
  remark_count = before.notebook.transcript.exchanges.size
  match asked {
    :draw(_) | :mark(_, _) | :unmark(_) | :fill => {
      typed = TypedCommand { text: quote(line), remark_count }
      after.history.has_noted(before.history, typed, after.notebook.chart, after.notebook.marks)
    }
    :undo => match past.last() {
      some(version) => {
        text = views.took_back(version.typed.text, remark_count > version.typed.remark_count)
        version.has(after.notebook.chart, after.notebook.marks)
          and identical(after.history.past, past[..past.size - 1])
          and reply == with_note(text, due_clash_note(asked, before, after))
      }
      none => identical(after, before) and reply == views.nothing_to_undo(remark_count > 0)
    }
    else => identical(after.history, before.history)
  }
}

// These replies are the notebook's, whose claims say that they give just what follows.
spec fn keeps_deduction_rule(asked: Command, before: Game, after: Game, reply: Text) -> Bool {
  match asked {
    :deduce => reply == after.notebook.deduce()
    :fill if before.notebook.is_clash() => reply == after.notebook.deduce()
    :log => reply == with_note(after.notebook.log(), due_clash_note(asked, before, after))
    else => true
  }
}

// A reply ends with any note on a clash that's due. That no other is added is a claim about calls,
// so it has to be on `Game.answer` itself.
spec fn keeps_clash_rule(asked: Command, before: Game, after: Game, reply: Text) -> Bool {
  if due_clash_note(asked, before, after) is some(note) { reply.ends_with(note.text) }
}

// Marks that clash are warned of by the line that starts the clash. While it lasts, the player is
// reminded by each change to the chart or marks, and the log.
spec fn due_clash_note(asked: Command, before: Game, after: Game) -> ClashNote? {
  if not after.notebook.is_clash() { return none }
  if not before.notebook.is_clash() { return :warning }
  if makes_a_change(asked, before, after) or asked is :log { :reminder } else { none }
}

// The line took another back, or left the chart or marks different.
spec fn makes_a_change(asked: Command, before: Game, after: Game) -> Bool {
  (asked is :undo and not before.history.past.is_empty())
    or not after.notebook.chart.has_rows_of(before.notebook.chart)
    or after.notebook.marks != before.notebook.marks
}

spec fn with_note(text: Text, note: ClashNote?) -> Text {
  if note is some(due) { views.with_clash_note(text, due) } else { text }
}

// There's no way to win but by testing a chart that behaves like the robot, and such a chart does
// win. The player is told so, with the game's own counts.
spec fn keeps_winning_rule(asked: Command, before: Game, after: Game, reply: Text) -> Bool {
  opaque
  (robot, chart) = (after.robot, after.notebook.chart)
  if after.status is :won and before.status is not :won {
    asked is :test_chart
      and (any mood: Text { behaves_like(robot, chart, mood) })
      and reply == spoilers.victory(robot, chart, after.test_count, after.hint_count)
  } else if asked is :test_chart and after.status is not :won {
    every mood, _ in chart.moods { not behaves_like(robot, chart, mood) }
  } else {
    true
  }
}

// A chart that lacks the robot's present face is told just that. Any other test that's lost reports
// on the moods that the transcript leaves possible, and on no others. The judge isn't given the
// marks, so they have no say in its runs.
spec fn keeps_losing_rule(asked: Command, after: Game, reply: Text) -> Bool {
  opaque
  (robot, notebook) = (after.robot, after.notebook)
  if asked is not :test_chart { return true }
  if not notebook.chart.has_face(robot.face()) { return reply == views.untestable(robot.face()) }
  if after.status is :won { return true }

  possible = notebook.reading().moods
  judge(robot, notebook.chart, possible) is :flawed(flaws)
    and are_right(flaws, robot, notebook.chart, possible)
    and reply == views.defeat(notebook.progress(), flaws)
}

// Remarks that are suggested to tell two moods apart really do.
spec fn keeps_suggestion_rule(asked: Command, after: Game, reply: Text) -> Bool {
  (robot, chart) = (after.robot, after.notebook.chart)
  match asked {
    :hint => any hint: Hint {
      hint.is_true_of(robot) and reply == spoilers.hint(robot, hint)
    }
    :apart(moods) => if chart.moods.has(moods.left) and chart.moods.has(moods.right) {
      any found: Comparison {
        found.is_true_of(chart, moods) and reply == views.comparison(chart, moods, found)
      }
    }
    else => true
  }
}

// Each hint is counted, and so is each test of a chart that has the robot's present face.
spec fn keeps_counting_rule(asked: Command, before: Game, after: Game) -> Bool {
  is_test = asked is :test_chart and after.notebook.chart.has_face(after.robot.face())
  after.hint_count == before.hint_count + Int(asked is :hint)
    and after.test_count == before.test_count + Int(is_test)
}

// Short of a win, there's no way to end a game but to ask.
spec fn keeps_ending_rule(asked: Command, before: Game, after: Game) -> Bool {
  match asked {
    :give_up | :quit => after.status is :left
    :test_chart => after.status is :won or after.status == before.status
    else => after.status == before.status
  }
}
