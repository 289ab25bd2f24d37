// Locates a position in a mesh that has pins. A long pin beside a row of points makes a fan of thin
// triangles, and a plain walk from the nearest of those points may have to cross most of the fan.
// It may also have to go along a strip between two rows. So a long walk leaps to an edge further
// on, which it looks up at the fan's hub, or finds by guessing where a row goes. An exact test
// decides whether that edge is on the way, so a bad guess only costs time.

import ./geometry { Point, segments_cross, squared_distance, twice_area }
import ./graph { Edge, Graph, Vertex }
import ./sites { Sites }
import ./walk { Location }

// A walk looks back each time that it has crossed this many edges, to see if it's in a fan.
const look_back = 8

// It first guesses after crossing this many, and again each time that their number doubles. So
// guesses add little to it if they all fail.
const first_guess = 16

// A point in a row has few edges, and looking through all of a hub's would cost more than it saves.
const spokes_per_guess = 12

// The same as `walk.locate`, from a vertex that's near. It's none if there are no vertices.
pub fn locate(graph: Graph, sites: Sites, goal: Point) -> Location? {
  near = try sites.near(goal)
  var progress = Progress { way: Way { start: graph.position(near), goal } }
  walk.locate(graph, near, goal, edge => progress.cross(graph, sites, edge))
}

// What a walk remembers, in order to choose its leaps.
type Progress {
  way: Way,
  crossings: Int = 0,

  // The edge that it went on from when it last looked back, or else the first that it crossed.
  checkpoint: Edge? = none,

  // The hub that it last leapt around. A second leap there would get no further.
  last_hub: Vertex? = none,

  // It makes no guess until it has crossed this many edges.
  next_guess: Int = first_guess,
}

// Counts an edge that the walk has crossed, and returns the one to go on from.
fn Progress.cross(edit self, graph: Graph, sites: Sites, edge: Edge) -> Edge {
  @crossings += 1
  if @checkpoint is some(earlier) and @crossings % look_back == 0 {
    later = @leap(graph, sites, earlier, edge)
    @checkpoint = later
    return later
  }

  if @checkpoint is none { @checkpoint = edge }
  edge
}

// Chooses a leap, given the edge that the walk has just crossed and the one at its checkpoint.
fn Progress.leap(edit self, graph: Graph, sites: Sites, earlier: Edge, edge: Edge) -> Edge {
  // If the two share an end, the walk is in a fan, and that end is its hub.
  if common_end(graph, earlier, edge) is some(hub) and hub != @last_hub {
    @last_hub = hub
    return @way.leap_around(graph, hub, edge)
  }

  // Otherwise it may be going along a row, but a guess at that is only worth making now and then.
  if @crossings < @next_guess { return edge }
  @next_guess = 2 * @crossings
  @way.leap_along(graph, sites, earlier, edge)
}

// Both edges lead from the way's left to its right.
fn common_end(graph: Graph, a: Edge, b: Edge) -> Vertex? {
  if graph.origin(a) == graph.origin(b) { return graph.origin(a) }
  if graph.target(a) == graph.target(b) { graph.target(a) } else { none }
}

data Way { start: Point, goal: Point }

// Given a hub's edge that a walk has crossed, returns that or one that's further on. It aims at the
// goal, and if the way leaves the fan before that, it finds where by a binary search.
fn Way.leap_around(self, graph: Graph, hub: Vertex, crossed: Edge) -> Edge {
  var best = crossed, near = @start, far = @goal, aim = @goal
  loop {
    if aim != graph.position(hub)
        and graph.spoke_toward(hub, aim) is some(spoke)
        and @edge_beyond(graph, graph.previous(spoke), best) is some(edge) {
      best = edge
      near = aim
    } else if twice_area(graph.start(best), graph.end(best), aim) <= 0 {
      near = aim
    } else {
      far = aim
    }

    aim = Point { x: (near.x + far.x) / 2, y: (near.y + far.y) / 2 }
    if aim == near or aim == far { return best }
  }
}

// Given two edges that a walk has crossed, returns the later one or one that's further on. It
// follows whichever end has moved more, by strides that double until one fails, and then halve.
fn Way.leap_along(self, graph: Graph, sites: Sites, earlier: Edge, later: Edge) -> Edge {
  left = (graph.start(earlier), graph.start(later))
  right = (graph.end(earlier), graph.end(later))
  is_left = squared_distance(left.0, left.1) > squared_distance(right.0, right.1)
  (behind, ahead) = if is_left { left } else { right }

  var best = later, foot = ahead, stride = (ahead.x - behind.x, ahead.y - behind.y)
  var doublings = 0, is_growing = true
  while doublings >= 0 {
    if Point.of(foot.x + stride.0, foot.y + stride.1) is some(guess)
        and sites.near(guess) is some(vertex)
        and graph.edge_from(vertex) is some(spoke)
        and @edge_beyond(graph, spoke, best) is some(edge) {
      reached = graph.position(vertex)
      stride = (reached.x - foot.x, reached.y - foot.y)
      foot = reached
      best = edge
    } else {
      is_growing = false
    }

    stride = if is_growing { (2 * stride.0, 2 * stride.1) } else { (stride.0 / 2, stride.1 / 2) }
    doublings += if is_growing { 1 } else { -1 }
  }

  best
}

// An edge that the way crosses later than another, among the spokes of a vertex from `first` on.
// Both lead from the way's left to its right.
fn Way.edge_beyond(self, graph: Graph, first: Edge, other: Edge) -> Edge? {
  claim if result is some(edge) {
    segments_cross(@start, @goal, graph.start(edge), graph.end(edge))
  }

  is_left = twice_area(@start, @goal, graph.start(first)) > 0
  var spoke = first
  for _ in 0..spokes_per_guess {
    edge = if is_left { spoke } else { spoke.twin() }
    if segments_cross(@start, @goal, graph.start(edge), graph.end(edge)) {
      ((done, rest), (other_done, other_rest)) = (@cut_by(graph, edge), @cut_by(graph, other))
      if i128(done) * other_rest > i128(other_done) * rest { return edge }
    }

    spoke = graph.next(spoke)
    if spoke == first { break }
  }

  none
}

// Two numbers in proportion to the parts of the way that come before and after an edge.
fn Way.cut_by(self, graph: Graph, edge: Edge) -> (Int, Int) {
  (left, right) = (graph.start(edge), graph.end(edge))
  (twice_area(right, left, @start), twice_area(left, right, @goal))
}
