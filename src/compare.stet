// Compares how two moods behave, on the same chart or on two. Tests and hints both rest on this.
//
// It says the same remarks to both, and searches the pairs of moods that they get into, one length
// of run at a time. There are only so many pairs, so a search that finds no new ones has covered
// every run, however long.
part proofs/compare

import ./chart { Chart }
import ./remark { Remark }

pub type Comparison =
  | same                      // No run ends on different faces, or meets a blank that counts.
  | differ(List<Remark>)      // This is a shortest run that ends on different faces.
  | unfinished(List<Remark>)  // There is no such run. This is a shortest to a blank that counts.

// A mood from each chart.
pub data Pair { left: Text, right: Text }

// Both charts predict a face for the run, and the faces are different.
pub spec fn tells_apart(left: Chart, right: Chart, start: Pair, run: [Remark]) -> Bool {
  left.face_after(start.left, run) is some(left_face)
    and right.face_after(start.right, run) is some(right_face)
    and left_face != right_face
}

// Both charts predict the same face for the run.
pub spec fn agree(left: Chart, right: Chart, start: Pair, run: [Remark]) -> Bool {
  left.face_after(start.left, run) is some(face) and right.face_after(start.right, run) == face
}

// The run's last remark meets a blank that counts. On one chart, none counts once both moods have
// been led to the same one. On two charts, a shared name means nothing.
pub spec fn meets_blank(
  left: Chart,
  right: Chart,
  start: Pair,
  is_one_chart: Bool,
  run: [Remark],
) -> Bool {
  run.last() is some(remark)
    and left.after(start.left, run[..run.size - 1]) is some(left_mood)
    and right.after(start.right, run[..run.size - 1]) is some(right_mood)
    and not (is_one_chart and left_mood == right_mood)
    and (left.step(left_mood, remark) is none or right.step(right_mood, remark) is none)
}

// `finished` has the chart's faces and arrows. It may add moods, and fill in any arrow that's blank
// or leads to an undrawn mood.
pub spec fn finishes(finished: Chart, chart: Chart) -> Bool {
  every name, mood in chart.moods {
    finished.wears(name, mood.face) and every remark: Remark {
      if chart.step(name, remark) is some(target) { finished.step(name, remark) == target }
    }
  }
}

// This is what there is to say about two moods of one chart.
pub spec fn Comparison.is_true_of(self, chart: Chart, moods: Pair) -> Bool {
  match self {
    :same => every run: List<Remark> {
      not tells_apart(chart, chart, moods, run) and not meets_blank(chart, chart, moods, true, run)
    }
    :differ(found) => tells_apart(chart, chart, moods, found)
    :unfinished(found) => meets_blank(chart, chart, moods, true, found)
      and every run: List<Remark> {
        not tells_apart(chart, chart, moods, run)
          and (run.size >= found.size or not meets_blank(chart, chart, moods, true, run))
      }
  }
}

// Compares two moods of one chart, the player's or the robot's.
pub fn compare_within(chart: Chart, moods: Pair) -> Comparison {
  require chart.moods.has(moods.left), chart.moods.has(moods.right)

  claim terminates
  claim result.is_true_of(chart, moods)

  // No shorter run tells the two apart.
  claim every run: List<Remark> {
    if tells_apart(chart, chart, moods, run) { result is :differ(found) and found.size <= run.size }
  }

  // Moods that are called one stay so, however the player goes on.
  claim every finished: Chart {
    every run: List<Remark> {
      if result is :same and finishes(finished, chart) {
        not tells_apart(finished, finished, moods, run)
      }
    }
  } by {
    stays_one_mood(finished, chart, moods, run)
  }

  search(chart, chart, moods, is_one_chart: true)
}

// Compares a mood from each of two charts. Every blank counts, whatever the moods are called.
pub fn compare(left: Chart, right: Chart, start: Pair) -> Comparison {
  require left.moods.has(start.left), right.moods.has(start.right)

  claim terminates
  claim if result is :same {
    every run: List<Remark> { agree(left, right, start, run) }
  }

  claim if result is :differ(found) { tells_apart(left, right, start, found) }
  claim every run: List<Remark> {
    if tells_apart(left, right, start, run) { result is :differ(found) and found.size <= run.size }
  }

  claim if result is :unfinished(found) {
    left.face_after(start.left, found) is none or right.face_after(start.right, found) is none
  }

  comparison = search(left, right, start, is_one_chart: false)
  prove every run: List<Remark> {
    if comparison is :same { agree(left, right, start, run) }
  } by {
    stays_drawn(left, right, start, run)
  }

  comparison
}

fn search(left: Chart, right: Chart, start: Pair, is_one_chart: Bool) -> Comparison {
  require left.moods.has(start.left), right.moods.has(start.right)

  claim terminates
  claim if result is :differ(found) { tells_apart(left, right, start, found) }
  claim every run: List<Remark> {
    if tells_apart(left, right, start, run) { result is :differ(found) and found.size <= run.size }
  }

  claim if result is :unfinished(found) { meets_blank(left, right, start, is_one_chart, found) }
  claim every run: List<Remark> {
    if meets_blank(left, right, start, is_one_chart, run) and result is not :differ(_) {
      result is :unfinished(found) and found.size <= run.size
    }
  }

  var seen = Set.of([start]), frontier: List<Visit> = [Visit { pair: start, run: [] }]
  var blank: List<Remark>? = none
  spec var length = 0
  spec lefts = left.moods.keys()
  spec rights = right.moods.keys()
  while not frontier.is_empty() {
    decreases (unseen(lefts, rights, seen), frontier.size)

    // The frontier has the pairs that are first reached by runs of this length. Every other pair
    // that has been seen is settled, so no shorter run tells the moods apart.
    invariant length >= 0
    invariant every visit in frontier {
      visit.run.size == length and is_true(left, right, start, visit)
    }

    invariant every pair in seen {
      is_settled(left, right, seen, pair, is_one_chart, blank is none)
        or any visit in frontier { visit.pair == pair }
    }

    // No run of up to this length has been missed.
    invariant covers(left, right, start, seen, length)
    invariant every run: List<Remark> {
      if run.size < length { not tells_apart(left, right, start, run) }
    }

    // The first blank that's found is kept, so no shorter run meets one that counts.
    invariant if blank is some(found) {
      meets_blank(left, right, start, is_one_chart, found) and found.size <= length
    }

    invariant every run: List<Remark> {
      if run.size <= length and meets_blank(left, right, start, is_one_chart, run) {
        blank is some(found) and found.size <= run.size
      }
    }

    if frontier.first_where(visit => not looks_alike(left, right, visit.pair)) is some(visit) {
      return :differ(visit.run)
    }

    spec before = seen
    proof none_differ(left, right, start, before, length)
    blank = blank else find_blank(left, right, frontier, is_one_chart)
    frontier = advance(left, right, frontier, edit seen)
    prove every pair in before {
      is_settled(left, right, seen, pair, is_one_chart, blank is none)
    }

    proof covers_one_more(left, right, start, before, seen, length)
    spec newest = frontier.first()?.pair else start
    proof fewer_unseen(lefts, rights, before, seen, newest)
    prove if frontier.size > 0 {
      left.moods.has(newest.left) and right.moods.has(newest.right)
    }

    prove if frontier.size > 0 { lefts.has(newest.left) and rights.has(newest.right) }

    // Each round but the last finds a new pair, which is why the search ends.
    prove frontier.size == 0 or unseen(lefts, rights, seen) < unseen(lefts, rights, before)
    spec length += 1
  }

  proof settled_for_good(left, right, start, seen, is_one_chart, blank is none)
  if blank is some(run) { :unfinished(run) } else { :same }
}

// A pair that the search has found, and a shortest run that leads there.
data Visit { pair: Pair, run: List<Remark> }

fn looks_alike(left: Chart, right: Chart, pair: Pair) -> Bool {
  left.face(pair.left) == right.face(pair.right)
}

fn is_one_mood(pair: Pair, is_one_chart: Bool) -> Bool { is_one_chart and pair.left == pair.right }

fn next_pair(left: Chart, right: Chart, pair: Pair, remark: Remark) -> Pair? {
  claim result == pair_step(left, right, pair, remark)

  Pair { left: try left.next(pair.left, remark), right: try right.next(pair.right, remark) }
}

// Returns a run that goes one remark past the frontier, and meets a blank that counts there.
fn find_blank(left: Chart, right: Chart, frontier: [Visit], is_one_chart: Bool) -> List<Remark>? {
  claim if result is some(run) {
    any visit in frontier {
      not is_one_mood(visit.pair, is_one_chart) and any remark: Remark {
        run == visit.run + [remark] and pair_step(left, right, visit.pair, remark) is none
      }
    }
  }

  claim if result is none {
    every visit in frontier {
      is_one_mood(visit.pair, is_one_chart) or has_no_blank(left, right, visit.pair)
    }
  }

  for visit in frontier {
    if is_one_mood(visit.pair, is_one_chart) { continue }
    for remark in Remark.all {
      if next_pair(left, right, visit.pair, remark) is none { return visit.run + [remark] }
    }
  }

  none
}

// Returns the pairs that are one remark past the frontier and weren't yet seen, and marks them
// seen.
fn advance(left: Chart, right: Chart, frontier: [Visit], edit seen: Set<Pair>) -> List<Visit> {
  claim every pair in old seen { seen.has(pair) }
  claim every pair in seen {
    (old seen).has(pair) or any visit in result { visit.pair == pair }
  }

  claim every visit in result { seen.has(visit.pair) and not (old seen).has(visit.pair) }
  claim every visit in frontier { stays_within(left, right, seen, visit.pair) }
  claim every visit in result {
    any from in frontier { follows(left, right, from, visit) }
  }

  var found = List<Visit>()
  for at, from in frontier {
    invariant every pair in old seen { seen.has(pair) }
    invariant every pair in seen {
      (old seen).has(pair) or any visit in found { visit.pair == pair }
    }

    invariant every visit in found { seen.has(visit.pair) and not (old seen).has(visit.pair) }
    invariant every visit in frontier[..at] { stays_within(left, right, seen, visit.pair) }
    invariant every visit in found {
      any earlier in frontier { follows(left, right, earlier, visit) }
    }

    for remark in Remark.all {
      if next_pair(left, right, from.pair, remark) is some(pair) and not seen.has(pair) {
        seen.add(pair)
        found.push(Visit { pair, run: from.run + [remark] })
      }
    }
  }

  found
}
