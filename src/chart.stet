// A chart of moods, and of where each remark leads from them. The player draws one, and the robot
// runs on a secret one.
import ./face { Face }
import ./remark { Remark }

// Each arrow holds the name of the mood that it leads to, or none if it's blank.
pub data Mood { face: Face, good: Text? = none, bad: Text? = none, joke: Text? = none }

pub fn Mood.arrow(self, remark: Remark) -> Text? {
  match remark {
    :good => @good
    :bad => @bad
    :joke => @joke
  }
}

pub fn Mood.set_arrow(edit self, remark: Remark, take target: Text?) {
  match remark {
    :good => @good = target
    :bad => @bad = target
    :joke => @joke = target
  }
}

// The moods are kept by name, in the order that they were drawn.
pub data Chart { moods: Map<Text, Mood> = Map() }

// Unlike `==`, this minds the order of the rows.
pub spec fn Chart.has_rows_of(self, other: Chart) -> Bool {
  identical(@moods.entry_list(), other.moods.entry_list())
}

pub fn Chart.is_same_as(self, other: Chart) -> Bool {
  claim result == @has_rows_of(other)

  if @moods.size != other.moods.size { return false }
  for row in 0..@moods.size {
    if @moods.key_at(row) != other.moods.key_at(row)
        or @moods.value_at(row) != other.moods.value_at(row) {
      return false
    }
  }

  true
}

pub fn Chart.face(self, name: Str) -> Face? { @moods.get(name)?.face }

// Returns the mood that a remark leads to. An arrow to a mood that isn't drawn yet counts as blank.
pub fn Chart.next(self, name: Str, remark: Remark) -> Text? {
  claim result == @step(name, remark)

  mood = try @moods.get(name)
  target = try mood.arrow(remark)
  if @moods.has(target) { target } else { none }
}

// What a chart means, for claims to use: where one remark leads, where a run leads, and the face
// that's worn there. Each is none once a blank arrow has been met.
pub spec fn Chart.step(self, name: Text, remark: Remark) -> Text? {
  mood = try @moods.get(name)
  target = try match remark {
    :good => mood.good
    :bad => mood.bad
    :joke => mood.joke
  }

  if @moods.has(target) { target } else { none }
}

pub spec fn Chart.after(self, start: Text, run: [Remark]) -> Text? {
  last = run.last() else return start
  @step(try @after(start, run[..run.size - 1]), last)
}

pub spec fn Chart.face_after(self, start: Text, run: [Remark]) -> Face? {
  @moods.get(try @after(start, run))?.face
}

// Returns the face that the chart predicts at the end of a run.
pub fn Chart.predict(self, start: Str, run: [Remark]) -> Face? {
  claim result == @face_after(start, run)

  var current: Text? = start
  for at, remark in run {
    invariant current == @after(start, run[..at])

    current = if current is some(name) { @next(name, remark) } else { none }
  }

  @face(try current)
}

pub spec fn Chart.wears(self, name: Text, face: Face) -> Bool { @moods.get(name)?.face == face }

pub spec fn Chart.has_face(self, face: Face) -> Bool {
  any name, _ in @moods { @wears(name, face) }
}

pub fn Chart.wearing(self, face: Face) -> List<Text> {
  claim every name: Text { result.has(name) == @wears(name, face) }
  claim result.is_empty() == not @has_face(face)

  @moods.keys().filter(name => @face(name) == face)
}

// Returns a shortest run to each mood that can be reached from `start`, nearest first.
pub fn Chart.routes(self, start: Str) -> Map<Text, List<Remark>> {
  claim terminates
  claim every name, run in result { @after(start, run) == name }
  claim every run: List<Remark> {
    if @after(start, run) is some(name) { result.has(name) }
  }

  var routes = Map<Text, List<Remark>>(), waiting = Deque<Text>()
  routes[start] = []
  waiting.push_back(start)
  while waiting.pop_front() is some(name) {
    decreases unrouted(self, routes) + waiting.size
    invariant routes.has(start)
    invariant every found, _ in routes {
      waiting.any(w => w == found) or is_explored(self, routes, found)
    }

    route = routes.get(name) else panic("a waiting mood has a route")
    spec work = unrouted(self, routes) + waiting.size
    for at, remark in Remark.all {
      invariant unrouted(self, routes) + waiting.size <= work
      invariant routes.has(start)
      invariant every found, _ in routes {
        found == name or waiting.any(w => w == found) or is_explored(self, routes, found)
      }

      invariant every done in Remark.all[..at] {
        if @step(name, done) is some(target) { routes.has(target) }
      }

      if @next(name, remark) is some(target) and not routes.has(target) {
        routes[target] = route + [remark]
        waiting.push_back(target)
      }
    }
  }

  prove every run: List<Remark> {
    if @after(start, run) is some(name) { routes.has(name) }
  } by {
    stays_on_routes(self, routes, start, run)
  }

  routes
}

spec fn unrouted(chart: Chart, routes: Map<Text, List<Remark>>) -> Int {
  chart.moods.keys().count(name => not routes.has(name))
}

// Every arrow from this mood leads to one that has a route.
spec fn is_explored(chart: Chart, routes: Map<Text, List<Remark>>, name: Text) -> Bool {
  every remark: Remark {
    if chart.step(name, remark) is some(target) { routes.has(target) }
  }
}

proof fn stays_on_routes(
  chart: Chart,
  routes: Map<Text, List<Remark>>,
  start: Text,
  run: [Remark],
) {
  require routes.has(start), every name, _ in routes { is_explored(chart, routes, name) }

  claim if chart.after(start, run) is some(name) { routes.has(name) }

  if run.size > 0 { stays_on_routes(chart, routes, start, run[..run.size - 1]) }
}
