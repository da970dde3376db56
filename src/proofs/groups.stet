// Why groups that don't clash have an explanation, in which nothing holds that needn't.
part of groups

spec fn row_of(way: Explanation, mood_count: Int, place: Int) -> Int {
  if place < mood_count { place } else { way.row_at(place - mood_count) }
}

spec fn leads(way: Explanation, mood_count: Int, from: Int, remark: Remark, to: Size?) -> Bool {
  if to is some(place) {
    way.step(row_of(way, mood_count, from), remark) == row_of(way, mood_count, place)
  }
}

spec fn fits(way: Explanation, mood_count: Int, at: Int, place: Place) -> Bool {
  match place.parent {
    some(parent) => row_of(way, mood_count, at) == row_of(way, mood_count, parent)
    none => way.wears(row_of(way, mood_count, at), place.face)
      and leads(way, mood_count, at, :good, place.arrows[0])
      and leads(way, mood_count, at, :bad, place.arrows[1])
      and leads(way, mood_count, at, :joke, place.arrows[2])
  }
}

spec fn is_one_mood(way: Explanation, mood_count: Int, merger: Merger) -> Bool {
  row_of(way, mood_count, merger.left) == row_of(way, mood_count, merger.right)
}

// Each step keeps just the explanations that the groups and the pending mergers allowed before it.
spec fn Groups.allows_with(self, way: Explanation, pending: [Merger]) -> Bool {
  @allows(way) and every merger in pending { is_one_mood(way, @mood_count, merger) }
}

spec fn Groups.has_places(self, pending: [Merger]) -> Bool {
  every merger in pending { merger.left < @places.size and merger.right < @places.size }
}

spec fn Groups.has_shape_of(self, other: Groups) -> Bool {
  @mood_count == other.mood_count and @places.size == other.places.size
}

spec fn Groups.group_count(self) -> Int { @places.count(place => place.parent is none) }

spec fn Groups.root(self, at: Int) -> Int {
  decreases Size.largest() - (@places.get(at)?.member_count else 0)
  claim if 0 <= at < @places.size {
    0 <= result < @places.size and @places[result].parent is none
  }

  if @places.get(at) is some(place) and place.parent is some(parent) { @root(parent) } else { at }
}

spec fn Groups.root_of(self, arrow: Size?) -> Int? { @root(try arrow) }

spec fn Groups.row_for(self, place: Place) -> Row {
  Row {
    face: place.face,
    good: @root_of(place.arrows[0]),
    bad: @root_of(place.arrows[1]),
    joke: @root_of(place.arrows[2]),
  }
}

// Makes each group a mood of its own, in its leader's row.
pub spec fn Groups.loosest(self) -> Explanation {
  opaque

  claim result.rows.size == @places.size
  claim every at, place in @places { result.rows[at] == @row_for(place) }
  claim result.walk.size == @places.size - @mood_count
  claim every line, row in result.walk { row == @root(@mood_count + line) }

  Explanation {
    rows: @places.map(place => @row_for(place)),
    walk: range_list(@mood_count, @places.size).map(at => @root(at)),
  }
}

pub proof fn has_an_explanation(groups: Groups) {
  claim groups.is_clash or groups.allows(groups.loosest())

  // Every place is in its leader's mood. For the chart's moods, that's because each is a leader.
  prove every at in 0..groups.places.size {
    row_of(groups.loosest(), groups.mood_count, at) == groups.root(at)
  }
}
