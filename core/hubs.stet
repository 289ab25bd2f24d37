// Finds the edge that leaves a vertex in some direction, without going round all of a hub. The end
// of a long pin is joined to most of the rows beside it, and so is a lone point that faces a row.
//
// A sample of each hub's spokes is kept in order, so that a binary search ends a few spokes from
// the right one. These landmarks only say where to start looking, and no answer depends on them.

part of graph

// A vertex that has more edges than this is a hub. Among scattered points, hardly any has.
const hub_degree = 16

// Keeping every spoke would slow the edits beside a hub.
const spokes_per_landmark = 64

fn Graph.is_hub(self, vertex: Vertex) -> Bool {
  first = @edge_from(vertex) else return false
  var spoke = first
  for _ in 0..hub_degree {
    spoke = @next(spoke)
    if spoke == first { return false }
  }

  true
}

// The edge that leaves a vertex straight toward a goal, or else the one that has the goal's
// direction in the corner on its left. It's none if the vertex has no edges.
pub fn Graph.spoke_toward(self, vertex: Vertex, goal: Point) -> Edge? {
  require @position(vertex) != goal

  var spoke = try @edge_from(vertex), turns = 0
  loop {
    following = @next(spoke)
    if following == spoke or is_in_corner(@position(vertex), @end(spoke), @end(following), goal) {
      return spoke
    }

    turns += 1
    spoke = if turns == hub_degree {
      @landmark_before(vertex, goal) else following
    } else {
      following
    }
  }
}

// Whether turning counterclockwise from the direction of `first` reaches the goal's before it does
// that of `last`. That may be more than half a turn.
fn is_in_corner(centre: Point, first: Point, last: Point, goal: Point) -> Bool {
  side = twice_area(centre, first, goal)
  if side == 0 and (centre < first) == (centre < goal) { return true }
  (is_past_first, is_short_of_last) = (side > 0, twice_area(centre, last, goal) < 0)
  if is_past_first == is_short_of_last {
    is_past_first
  } else {
    twice_area(centre, first, last) < 0
  }
}

// The first of a vertex's landmarks that's met by turning clockwise from a goal's direction.
fn Graph.landmark_before(self, vertex: Vertex, goal: Point) -> Edge? {
  for limit in [bearing(@position(vertex), goal), full_turn] {
    var earlier = @landmarks.iter().at_most((vertex, limit)).descending()
    if earlier.next() is some(entry) and entry.key.0 == vertex { return entry.value }
  }

  none
}

// Call this once an edge has both its ends. Each vertex then has at most `hub_degree` spokes that
// it gained before it became a hub, and which are left out for that reason.
fn Graph.add_landmarks(edit self, edge: Edge) {
  if not is_sampled(edge) { return }
  for spoke in [edge, edge.twin()] {
    if @is_hub(@origin(spoke)) { _ = @landmarks.put(@key(spoke), spoke) }
  }
}

// Call this before an edge loses an end.
fn Graph.remove_landmarks(edit self, edge: Edge) {
  if not is_sampled(edge) or @landmarks.is_empty() { return }
  for spoke in [edge, edge.twin()] { _ = @landmarks.remove(@key(spoke)) }
}

fn is_sampled(edge: Edge) -> Bool { scramble(u32(edge.undirected())) % spokes_per_landmark == 0 }

fn Graph.key(self, spoke: Edge) -> (Vertex, i128) {
  (@origin(spoke), bearing(@start(spoke), @end(spoke)))
}

// This is fine enough that no two directions have the same bearing.
const quarter_turn: i128 = 1 << 66
const full_turn = 4 * quarter_turn

// A number that rises with the angle of a direction, counterclockwise from the x axis.
fn bearing(from: Point, to: Point) -> i128 {
  (dx, dy) = (to.x - from.x, to.y - from.y)
  eastness = quarter_turn * dx / (dx.abs() + dy.abs())
  if dy >= 0 { quarter_turn - eastness } else { 3 * quarter_turn + eastness }
}
