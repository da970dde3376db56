// Works out which lines of the transcript have to be one mood, and which mood of the chart that is.
//
// Each mood of the chart and each line is a place, and begins in a group of its own. A mark merges
// two groups. A remark leads from one mood to just one other, so the groups that it leads to from
// those two are merged as well, and so on. Guesses clash if that would put two faces, or two of the
// chart's moods, in one group.
part proofs/groups

import ./chart { Chart }
import ./explanation { Explanation, Row }
import ./face { Face }
import ./remark { Remark }
import ./transcript { Exchange, Transcript }

// Something that the player has written down. A mood is given by its row on the chart.
pub type Guess = mark(line: Size, row: Size) | arrow(from: Size, Remark, to: Size)

pub spec fn Guess.holds_in(self, way: Explanation) -> Bool {
  match self {
    :mark(line, row) => way.row_at(line) == row
    :arrow(from, remark, to) => way.step(from, remark) == to
  }
}

pub spec fn Guess.is_within(self, mood_count: Int, last_line: Int) -> Bool {
  match self {
    :mark(line, row) => line <= last_line and row < mood_count
    :arrow(from, _, to) => from < mood_count and to < mood_count
  }
}

// One place in each group has no parent. It's the leader, whose other fields stand for the group.
data Place {
  face: Face,
  parent: Size? = none,
  member_count: Size = 1,
  arrows: [Size?; 3] = [none; 3],  // For each remark, a place in the group that it leads to.
}

// Two places that have to be one mood.
data Merger { left: Size, right: Size }

// The chart's moods come first, and each always leads its group.
pub type Groups {
  pub readonly mood_count: Size,
  places: List<Place>,
  pub readonly is_clash: Bool = false,
}
  claim @mood_count < @places.size
  claim every place in @places { place.member_count > 0 }
  claim every at, place in @places {
    if place.parent is some(parent) {
      at >= @mood_count
        and parent < @places.size
        and @places[parent].member_count > place.member_count
    }
  }

  claim every place in @places {
    every arrow in place.arrows {
      if arrow is some(to) { to < @places.size }
    }
  }

pub spec fn Groups.last_line(self) -> Int { @places.size - @mood_count - 1 }

// The explanation agrees with all that the groups have been told.
pub spec fn Groups.allows(self, way: Explanation) -> Bool {
  not @is_clash and every at, place in @places { fits(way, @mood_count, at, place) }
}

// Begins with the faces of the chart's moods and the transcript up to this line, and no guesses.
pub fn Groups.new(chart: Chart, transcript: Transcript, last_line: Size) -> Groups {
  require last_line <= transcript.exchanges.size

  claim terminates
  claim result.mood_count == chart.moods.size and result.last_line() == last_line
  claim every way: Explanation {
    result.allows(way) == (way.has_faces(chart) and way.gives(transcript, last_line))
  }

  var places = chart.moods.values().map(mood => Place { face: mood.face })
  places.push(Place { face: transcript.first_face })
  var groups = Groups { mood_count: chart.moods.size, places }
  for line in 0..last_line {
    invariant groups.mood_count == chart.moods.size and groups.last_line() == line
    invariant every way: Explanation {
      groups.allows(way) == (way.has_faces(chart) and way.gives(transcript, line))
    }

    groups.add_line(transcript.exchanges[line])
  }

  groups
}

pub fn Groups.add_line(edit self, said: Exchange) {
  spec line = (old self).last_line() + 1

  claim terminates
  claim @mood_count == old @mood_count and @last_line() == line
  claim every way: Explanation {
    @allows(way)
      == ((old self).allows(way)
        and way.step(way.row_at(line - 1), said.remark) == way.row_at(line)
        and way.wears(way.row_at(line), said.face))
  }

  place = @places.size
  @places.push(Place { face: said.face })
  var pending = List<Merger>()
  @link(place - 1, said.remark, place, edit pending)
  @settle(pending)
}

pub fn Groups.assume(edit self, guesses: [Guess]) {
  proved require every guess in guesses { guess.is_within(@mood_count, @last_line()) }

  claim terminates
  claim @mood_count == old @mood_count and @last_line() == (old self).last_line()
  claim every way: Explanation {
    @allows(way) == ((old self).allows(way) and every guess in guesses { guess.holds_in(way) })
  }

  var pending = List<Merger>()
  for at, guess in guesses {
    invariant every way: Explanation {
      @allows_with(way, pending)
        == ((old self).allows(way) and every taken in guesses[..at] { taken.holds_in(way) })
    }

    match guess {
      :mark(line, row) => pending.push(Merger { left: row, right: @mood_count + line })
      :arrow(from, remark, to) => @link(from, remark, to, edit pending)
    }
  }

  @settle(pending)
}

// Returns the row of the mood that the robot has to be in at this line.
pub fn Groups.row_at(self, line: Size) -> Size? {
  proved require line <= @last_line()

  claim terminates
  claim match result {
    some(row) => row < @mood_count and every way: Explanation {
      if @allows(way) { way.row_at(line) == row }
    }
    none => @loosest().row_at(line) >= @mood_count
  }

  leader = @leader(@mood_count + line)
  if leader < @mood_count { leader } else { none }
}

// What's known of the mood that an arrow leads to.
pub type Target = mood(row: Size) | face(Face)

pub spec fn Target.holds_in(self, way: Explanation, from: Int, remark: Remark) -> Bool {
  way.step(from, remark) is some(to) and match self {
    :mood(row) => to == row
    :face(face) => way.wears(to, face)
  }
}

// Returns none if the arrow could lead anywhere.
pub fn Groups.target(self, from: Size, remark: Remark) -> Target? {
  proved require from < @mood_count

  claim terminates
  claim if result is some(target) {
    every way: Explanation {
      if @allows(way) { target.holds_in(way, from, remark) }
    }
  }

  claim match result {
    some(:mood(row)) => row < @mood_count
    some(:face(_)) => @loosest().step(from, remark) is some(to) and to >= @mood_count
    none => @loosest().step(from, remark) is none
  }

  leader = @leader(try @places[from].arrows[Int(remark)])
  if leader < @mood_count { :mood(leader) } else { :face(@places[leader].face) }
}

fn Groups.leader(self, place: Size) -> Size {
  proved require place < @places.size

  claim terminates
  claim result == @root(place) and result < @places.size and @places[result].parent is none
  claim every way: Explanation {
    if @allows(way) {
      row_of(way, @mood_count, result) == row_of(way, @mood_count, place)
    }
  }

  var at = place
  while @places[at].parent is some(parent) {
    decreases Size.largest() - @places[at].member_count

    at = parent
  }

  at
}

fn Groups.link(edit self, from: Size, remark: Remark, to: Size, edit pending: List<Merger>) {
  proved require from < @places.size and to < @places.size and @has_places(pending)

  claim terminates
  claim @has_shape_of(old self) and @has_places(pending)
  claim @group_count() == (old self).group_count()
  claim every way: Explanation {
    @allows_with(way, pending)
      == ((old self).allows_with(way, old pending) and leads(way, @mood_count, from, remark, to))
  }

  leader = @leader(from)
  match @places[leader].arrows[Int(remark)] {
    some(known) => pending.push(Merger { left: known, right: to })
    none => @places[leader].arrows[Int(remark)] = to
  }
}

fn Groups.settle(edit self, take pending: List<Merger>) {
  proved require @has_places(pending)

  claim terminates
  claim @has_shape_of(old self)
  claim every way: Explanation { @allows(way) == (old self).allows_with(way, old pending) }

  while pending.pop() is some(merger) {
    decreases (@group_count(), pending.size)
    invariant every way: Explanation {
      @allows_with(way, pending) == (old self).allows_with(way, old pending)
    }

    @merge(merger, edit pending)
  }
}

fn Groups.merge(edit self, merger: Merger, edit pending: List<Merger>) {
  proved require merger.left < @places.size and merger.right < @places.size and @has_places(pending)

  claim terminates
  claim @has_shape_of(old self) and @has_places(pending)
  claim @group_count() < (old self).group_count()
    or (@group_count() == (old self).group_count() and pending.size == old pending.size)
  claim every way: Explanation {
    @allows_with(way, pending)
      == ((old self).allows_with(way, old pending) and is_one_mood(way, @mood_count, merger))
  }

  (left, right) = (@leader(merger.left), @leader(merger.right))
  if left == right { return }

  (leader, follower) = if @outranks(left, right) { (left, right) } else { (right, left) }
  if follower < @mood_count or @places[follower].face != @places[leader].face {
    @is_clash = true
    return
  }

  absorbed = @places[follower]
  @places[leader].member_count += absorbed.member_count
  @places[follower].parent = leader
  for at, remark in Remark.all {
    invariant every way: Explanation {
      (@allows_with(way, pending)
          and (at > 0 or leads(way, @mood_count, leader, :good, absorbed.arrows[0]))
          and (at > 1 or leads(way, @mood_count, leader, :bad, absorbed.arrows[1]))
          and (at > 2 or leads(way, @mood_count, leader, :joke, absorbed.arrows[2])))
        == ((old self).allows_with(way, old pending) and is_one_mood(way, @mood_count, merger))
    }

    if absorbed.arrows[Int(remark)] is some(to) { @link(leader, remark, to, edit pending) }
  }
}

// Unless one is a mood of the chart, the larger group's leader stays, so no place is far from one.
fn Groups.outranks(self, left: Size, right: Size) -> Bool {
  left < @mood_count
    or (right >= @mood_count and @places[left].member_count >= @places[right].member_count)
}
