// Works out which lines of the transcript have to be one mood, and which mood of the chart that is.
//
// Each mood of the chart and each line is a place, and begins in a group of its own. A mark merges
// two groups. A remark leads from one mood to just one other, so the groups that it leads to from
// those two are merged as well, and so on. Guesses clash if that would put two faces, or two of the
// chart's moods, in one group.
import ./chart { Chart }
import ./face { Face }
import ./remark { Remark }
import ./transcript { Exchange, Transcript }

// Something that the player has written down. A mood is given by its row on the chart.
pub type Guess = mark(line: Size, row: Size) | arrow(from: Size, Remark, to: Size)

// One place in each group has no parent. It's the leader, whose other fields stand for the group.
data Place {
  face: Face,
  parent: Size? = none,
  member_count: Size = 1,
  arrows: [Size?; 3] = [none; 3],  // For each remark, a place in the group that it leads to.
}

// Two places that have to be one mood.
data Merger { left: Size, right: Size }

// The chart's moods come first, and each always leads its group.
pub type Groups { mood_count: Size, places: List<Place>, pub readonly is_clash: Bool = false }

// Begins with the faces of the chart's moods and the transcript up to this line, and no guesses.
pub fn Groups.new(chart: Chart, transcript: Transcript, last_line: Size) -> Groups {
  var places = chart.moods.values().map(mood => Place { face: mood.face })
  places.push(Place { face: transcript.first_face })
  var groups = Groups { mood_count: chart.moods.size, places }
  for said in transcript.exchanges[..last_line] { groups.add_line(said) }
  groups
}

pub fn Groups.add_line(edit self, said: Exchange) {
  place = @places.size
  @places.push(Place { face: said.face })
  var pending = List<Merger>()
  @link(place - 1, said.remark, place, edit pending)
  @settle(pending)
}

pub fn Groups.assume(edit self, guesses: [Guess]) {
  var pending = List<Merger>()
  for guess in guesses {
    match guess {
      :mark(line, row) => pending.push(Merger { left: row, right: @mood_count + line })
      :arrow(from, remark, to) => @link(from, remark, to, edit pending)
    }
  }

  @settle(pending)
}

// Returns the row of the mood that the robot has to be in at this line.
pub fn Groups.row_at(self, line: Size) -> Size? {
  leader = @leader(@mood_count + line)
  if leader < @mood_count { leader } else { none }
}

// What's known of the mood that an arrow leads to.
pub type Target = mood(row: Size) | face(Face)

// Returns none if the arrow could lead anywhere.
pub fn Groups.target(self, from: Size, remark: Remark) -> Target? {
  leader = @leader(try @places[from].arrows[Int(remark)])
  if leader < @mood_count { :mood(leader) } else { :face(@places[leader].face) }
}

fn Groups.leader(self, place: Size) -> Size {
  var at = place
  while @places[at].parent is some(parent) { at = parent }
  at
}

fn Groups.link(edit self, from: Size, remark: Remark, to: Size, edit pending: List<Merger>) {
  leader = @leader(from)
  match @places[leader].arrows[Int(remark)] {
    some(known) => pending.push(Merger { left: known, right: to })
    none => @places[leader].arrows[Int(remark)] = to
  }
}

fn Groups.settle(edit self, take pending: List<Merger>) {
  while pending.pop() is some(merger) { @merge(merger, edit pending) }
}

fn Groups.merge(edit self, merger: Merger, edit pending: List<Merger>) {
  (left, right) = (@leader(merger.left), @leader(merger.right))
  if left == right { return }

  (leader, follower) = if @outranks(left, right) { (left, right) } else { (right, left) }
  if follower < @mood_count or @places[follower].face != @places[leader].face {
    @is_clash = true
    return
  }

  absorbed = @places[follower]
  @places[leader].member_count += absorbed.member_count
  @places[follower].parent = leader
  for remark in Remark.all {
    if absorbed.arrows[Int(remark)] is some(to) { @link(leader, remark, to, edit pending) }
  }
}

// Unless one is a mood of the chart, the larger group's leader stays, so no place is far from one.
fn Groups.outranks(self, left: Size, right: Size) -> Bool {
  left < @mood_count
    or (right >= @mood_count and @places[left].member_count >= @places[right].member_count)
}
