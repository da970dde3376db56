// Why the search in `compare` misses no run, and ends.
part of compare

spec fn pair_step(left: Chart, right: Chart, pair: Pair, remark: Remark) -> Pair? {
  Pair { left: try left.step(pair.left, remark), right: try right.step(pair.right, remark) }
}

spec fn pair_after(left: Chart, right: Chart, start: Pair, run: [Remark]) -> Pair? {
  Pair { left: try left.after(start.left, run), right: try right.after(start.right, run) }
}

// The visit's run really leads to its pair.
spec fn is_true(left: Chart, right: Chart, start: Pair, visit: Visit) -> Bool {
  pair_after(left, right, start, visit.run) == visit.pair
    and left.moods.has(visit.pair.left)
    and right.moods.has(visit.pair.right)
}

spec fn follows(left: Chart, right: Chart, from: Visit, visit: Visit) -> Bool {
  visit.run.last() is some(remark)
    and visit.run == from.run + [remark]
    and pair_step(left, right, from.pair, remark) == visit.pair
}

spec fn wears_one_face(left: Chart, right: Chart, pair: Pair) -> Bool {
  left.moods.get(pair.left) is some(mood) and right.moods.get(pair.right)?.face == mood.face
}

spec fn has_no_blank(left: Chart, right: Chart, pair: Pair) -> Bool {
  every remark: Remark { pair_step(left, right, pair, remark) is not none }
}

spec fn stays_within(left: Chart, right: Chart, seen: Set<Pair>, pair: Pair) -> Bool {
  every remark: Remark {
    if pair_step(left, right, pair, remark) is some(next) { seen.has(next) }
  }
}

// The search is done with this pair.
spec fn is_settled(
  left: Chart,
  right: Chart,
  seen: Set<Pair>,
  pair: Pair,
  is_one_chart: Bool,
  is_whole: Bool,
) -> Bool {
  wears_one_face(left, right, pair)
    and stays_within(left, right, seen, pair)
    and (not is_whole or is_one_mood(pair, is_one_chart) or has_no_blank(left, right, pair))
}

// Every run up to this length ends in a pair that has been seen, or meets a blank.
spec fn covers(left: Chart, right: Chart, start: Pair, seen: Set<Pair>, length: Int) -> Bool {
  seen.has(start) and every run: List<Remark> {
    if run.size <= length and pair_after(left, right, start, run) is some(pair) { seen.has(pair) }
  }
}

proof fn last_step(left: Chart, right: Chart, start: Pair, run: [Remark]) {
  require run.size > 0

  claim pair_after(left, right, start, run)
    == match pair_after(left, right, start, run[..run.size - 1]) {
      some(pair) => pair_step(left, right, pair, run[run.size - 1])
      none => none
    }
}

proof fn none_differ(left: Chart, right: Chart, start: Pair, seen: Set<Pair>, length: Int) {
  require covers(left, right, start, seen, length)
  require every pair in seen { wears_one_face(left, right, pair) }

  claim every run: List<Remark> {
    if run.size <= length { not tells_apart(left, right, start, run) }
  }
}

proof fn covers_one_more(
  left: Chart,
  right: Chart,
  start: Pair,
  before: Set<Pair>,
  seen: Set<Pair>,
  length: Int,
) {
  require length >= 0, covers(left, right, start, before, length)
  require every pair in before { seen.has(pair) and stays_within(left, right, seen, pair) }

  claim covers(left, right, start, seen, length + 1)

  prove every run: List<Remark> {
    if run.size <= length + 1 and pair_after(left, right, start, run) is some(pair) {
      seen.has(pair)
    }
  } by {
    if run.size > 0 { last_step(left, right, start, run) }
  }
}

proof fn never_leaves(
  left: Chart,
  right: Chart,
  start: Pair,
  seen: Set<Pair>,
  is_one_chart: Bool,
  is_whole: Bool,
  run: [Remark],
) {
  require seen.has(start),
    every pair in seen { is_settled(left, right, seen, pair, is_one_chart, is_whole) }

  claim if pair_after(left, right, start, run) is some(pair) { seen.has(pair) }
  claim not tells_apart(left, right, start, run)
  claim if is_whole { not meets_blank(left, right, start, is_one_chart, run) }

  if run.size > 0 {
    never_leaves(left, right, start, seen, is_one_chart, is_whole, run[..run.size - 1])
    last_step(left, right, start, run)
  }
}

proof fn settled_for_good(
  left: Chart,
  right: Chart,
  start: Pair,
  seen: Set<Pair>,
  is_one_chart: Bool,
  is_whole: Bool,
) {
  require seen.has(start),
    every pair in seen { is_settled(left, right, seen, pair, is_one_chart, is_whole) }

  claim every run: List<Remark> { not tells_apart(left, right, start, run) } by {
    never_leaves(left, right, start, seen, is_one_chart, is_whole, run)
  }

  claim every run: List<Remark> {
    if is_whole { not meets_blank(left, right, start, is_one_chart, run) }
  }
}

proof fn stays_drawn(left: Chart, right: Chart, start: Pair, run: List<Remark>) {
  require left.moods.has(start.left), right.moods.has(start.right)
  require every other: List<Remark> { not meets_blank(left, right, start, false, other) }

  claim pair_after(left, right, start, run) is some(pair)
    and left.moods.has(pair.left)
    and right.moods.has(pair.right)

  if run.size > 0 { stays_drawn(left, right, start, run[..run.size - 1]) }
}

// On the finished chart, a run does what it did before until it has led both moods to the same one.
proof fn stays_one_mood(finished: Chart, chart: Chart, moods: Pair, run: List<Remark>) {
  require chart.moods.has(moods.left), chart.moods.has(moods.right)
  require finishes(finished, chart), Comparison.same.is_true_of(chart, moods)

  claim finished.after(moods.left, run) == finished.after(moods.right, run)
    or (pair_after(chart, chart, moods, run) is some(pair)
      and pair_after(finished, finished, moods, run) == pair
      and chart.moods.has(pair.left)
      and chart.moods.has(pair.right))
  claim not tells_apart(finished, finished, moods, run)

  if run.size > 0 { stays_one_mood(finished, chart, moods, run[..run.size - 1]) }
}

spec fn unseen_with(name: Text, rights: [Text], seen: Set<Pair>) -> Int {
  claim result >= 0

  last = rights.last() else return 0
  unseen_with(name, rights[..rights.size - 1], seen)
    + Int(not seen.has(Pair { left: name, right: last }))
}

// How many pairs of these moods the search has yet to see.
spec fn unseen(lefts: [Text], rights: [Text], seen: Set<Pair>) -> Int {
  claim result >= 0

  last = lefts.last() else return 0
  unseen(lefts[..lefts.size - 1], rights, seen) + unseen_with(last, rights, seen)
}

proof fn fewer_unseen(
  lefts: [Text],
  rights: [Text],
  before: Set<Pair>,
  seen: Set<Pair>,
  found: Pair,
) {
  require every pair in before { seen.has(pair) }

  claim unseen(lefts, rights, seen) <= unseen(lefts, rights, before)
  claim if seen.has(found)
      and not before.has(found)
      and lefts.has(found.left)
      and rights.has(found.right) {
    unseen(lefts, rights, seen) < unseen(lefts, rights, before)
  }

  if lefts.last() is some(last) {
    fewer_unseen(lefts[..lefts.size - 1], rights, before, seen, found)
  }
}
