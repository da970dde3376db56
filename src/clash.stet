// Finds where the player's marks clash, and which of their guesses are to blame.
import ./chart { Chart }
import ./deduction { follow_to, guesses }
import ./groups { Groups, Guess }
import ./marks { Marks }
import ./transcript { Transcript }

// The first line with no explanation, and guesses that clash by then. None can be left out.
pub data Clash { line: Size, guesses: List<Guess> }

// The marks have to clash.
pub fn find(chart: Chart, transcript: Transcript, marks: Marks) -> Clash {
  line = first_line(chart, transcript, marks)
  unguessed = Groups.new(chart, transcript, line)
  Clash { line, guesses: narrow(unguessed, guesses(chart, marks, line)) }
}

// More lines never mend a clash, so this can search by halves.
fn first_line(chart: Chart, transcript: Transcript, marks: Marks) -> Size {
  var low = 0, high = transcript.last_line()
  while low < high {
    middle = (low + high) / 2
    if follow_to(chart, transcript, marks, middle).is_clash {
      high = middle
    } else {
      low = middle + 1
    }
  }

  high
}

// Most guesses are usually blameless, so this drops them in large batches before it tries each one.
fn narrow(unguessed: Groups, take suspects: List<Guess>) -> List<Guess> {
  var batch_size = suspects.size / 2
  while batch_size > 1 {
    suspects = drop_batches(unguessed, suspects, batch_size)
    batch_size /= 2
  }

  drop_batches(unguessed, suspects, 1)
}

// Drops each batch that the rest still clash without.
fn drop_batches(unguessed: Groups, take suspects: List<Guess>, batch_size: Size) -> List<Guess> {
  var at = 0
  while at < suspects.size {
    end = min(at + batch_size, suspects.size)
    rest = suspects[..at] + suspects[end..]
    if clashes(unguessed, rest) { suspects = rest } else { at = end }
  }

  suspects
}

fn clashes(unguessed: Groups, suspects: [Guess]) -> Bool {
  var groups = copy unguessed
  groups.assume(suspects)
  groups.is_clash
}
