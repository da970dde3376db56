// Finds where the player's marks clash, and which of their guesses are to blame.
import ./chart { Chart }
import ./deduction { follow_to, guesses, is_written }
import ./explanation { Explanation, is_explained, is_explained_to }
import ./groups { Groups, Guess, has_an_explanation }
import ./marks { Marks }
import ./transcript { Transcript }

// The first line with no explanation, and guesses that clash by then. None can be left out.
pub data Clash { line: Size, guesses: List<Guess> }

pub spec fn Clash.is_true_of(self, chart: Chart, transcript: Transcript, marks: Marks) -> Bool {
  is_first(@line, chart, transcript, marks)
    and (every guess in @guesses { is_written(guess, chart, marks, @line) })
    and (every way: Explanation {
      not (way.has_faces(chart) and way.gives(transcript, @line) and all_hold(@guesses, way))
    })
    and every spared in 0..@guesses.size {
      any way: Explanation {
        way.has_faces(chart) and way.gives(transcript, @line) and others_hold(@guesses, spared, way)
      }
    }
}

spec fn is_first(line: Int, chart: Chart, transcript: Transcript, marks: Marks) -> Bool {
  line <= transcript.exchanges.size
    and not is_explained_to(chart, transcript, marks, line)
    and every earlier in 0..line { is_explained_to(chart, transcript, marks, earlier) }
}

spec fn all_hold(suspects: [Guess], way: Explanation) -> Bool {
  every guess in suspects { guess.holds_in(way) }
}

spec fn others_hold(suspects: [Guess], spared: Int, way: Explanation) -> Bool {
  every at, guess in suspects { at == spared or guess.holds_in(way) }
}

pub fn find(chart: Chart, transcript: Transcript, marks: Marks) -> Clash {
  proved require not is_explained(chart, transcript, marks)

  claim terminates
  claim result.is_true_of(chart, transcript, marks)

  line = first_line(chart, transcript, marks)
  unguessed = Groups.new(chart, transcript, line)
  Clash { line, guesses: narrow(unguessed, guesses(chart, marks, line)) }
}

// More lines never mend a clash, so this can search by halves.
fn first_line(chart: Chart, transcript: Transcript, marks: Marks) -> Size {
  proved require not is_explained(chart, transcript, marks)

  claim terminates
  claim is_first(result, chart, transcript, marks)

  var low = 0, high = transcript.last_line()
  while low < high {
    decreases high - low

    // The first line with no explanation is one of those from low to high.
    invariant not is_explained_to(chart, transcript, marks, high)
    invariant every earlier in 0..low { is_explained_to(chart, transcript, marks, earlier) }

    middle = (low + high) / 2
    if follow_to(chart, transcript, marks, middle).is_clash {
      high = middle
    } else {
      low = middle + 1
    }
  }

  high
}

spec fn are_within(unguessed: Groups, suspects: [Guess]) -> Bool {
  every guess in suspects { guess.is_within(unguessed.mood_count, unguessed.last_line()) }
}

spec fn are_clashing(unguessed: Groups, suspects: [Guess]) -> Bool {
  every way: Explanation { not (unguessed.allows(way) and all_hold(suspects, way)) }
}

spec fn is_needed(unguessed: Groups, suspects: [Guess], spared: Int) -> Bool {
  any way: Explanation { unguessed.allows(way) and others_hold(suspects, spared, way) }
}

// Most guesses are usually blameless, so this drops them in large batches before it tries each one.
fn narrow(unguessed: Groups, take suspects: List<Guess>) -> List<Guess> {
  proved require are_within(unguessed, suspects) and are_clashing(unguessed, suspects)

  claim terminates
  claim are_clashing(unguessed, result) and every guess in result { (old suspects).has(guess) }
  claim every at in 0..result.size { is_needed(unguessed, result, at) }

  var batch_size = suspects.size / 2
  while batch_size > 1 {
    suspects = drop_batches(unguessed, suspects, batch_size)
    batch_size /= 2
  }

  drop_batches(unguessed, suspects, 1)
}

// Drops each batch that the rest still clash without.
fn drop_batches(unguessed: Groups, take suspects: List<Guess>, batch_size: Size) -> List<Guess> {
  proved require batch_size > 0
  proved require are_within(unguessed, suspects) and are_clashing(unguessed, suspects)

  claim terminates
  claim are_clashing(unguessed, result) and every guess in result { (old suspects).has(guess) }
  claim if batch_size == 1 {
    every kept in 0..result.size { is_needed(unguessed, result, kept) }
  }

  var at = 0
  while at < suspects.size {
    decreases suspects.size - at

    // A guess that was needed still is, once others have been dropped.
    invariant if batch_size == 1 {
      every kept in 0..at { is_needed(unguessed, suspects, kept) }
    }

    end = min(at + batch_size, suspects.size)
    rest = suspects[..at] + suspects[end..]
    if clashes(unguessed, rest) { suspects = rest } else { at = end }
  }

  suspects
}

fn clashes(unguessed: Groups, suspects: [Guess]) -> Bool {
  proved require are_within(unguessed, suspects)

  claim terminates
  claim result == are_clashing(unguessed, suspects)

  var groups = copy unguessed
  groups.assume(suspects)
  proof has_an_explanation(groups)
  groups.is_clash
}
