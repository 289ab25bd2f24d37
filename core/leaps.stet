// Locates a position in a mesh that has pins. A long pin beside a row of points makes a fan of thin
// triangles, and a plain walk from the nearest of those points may have to cross most of the fan.
// So a long walk guesses where the row goes, and leaps to an edge further on. An exact test decides
// whether that edge is on the way, so a bad guess only costs time.

import ./geometry { Point, segments_cross, squared_distance, twice_area }
import ./graph { Edge, Graph, Vertex }
import ./sites { Sites }
import ./walk { Location }

// A walk first leaps after crossing this many edges, and again each time that their number doubles.
// So guesses add little to it if they all fail.
const first_leap = 16

// A point in a row has few edges, and looking through all of a hub's would cost more than it saves.
const spokes_per_guess = 12

// The same as `walk.locate`, from a vertex that's near. It's none if there are no vertices.
pub fn locate(graph: Graph, sites: Sites, goal: Point) -> Location? {
  var vertex = try sites.near(goal)
  while graph.position(vertex) != goal {
    way = Way { start: graph.position(vertex), goal }
    var crossings = 0, next_leap = first_leap, earlier: Edge? = none
    location = walk.advance_leaping(graph, vertex, goal, edge => {
      crossings += 1
      if crossings == next_leap - first_leap / 2 { earlier = edge }
      if crossings < next_leap { return edge }
      next_leap *= 2
      way.leap(graph, sites, earlier else panic("it was noted on the way"), edge)
    })

    :vertex(reached) = location else return location
    vertex = reached
  }

  :vertex(vertex)
}

data Way { start: Point, goal: Point }

// Given two edges that a walk has crossed, returns the later one or one that's further on. It
// follows whichever end has moved more, by strides that double until one fails, and then halve.
fn Way.leap(self, graph: Graph, sites: Sites, earlier: Edge, later: Edge) -> Edge {
  left = (graph.start(earlier), graph.start(later))
  right = (graph.end(earlier), graph.end(later))
  is_left = squared_distance(left.0, left.1) > squared_distance(right.0, right.1)
  (behind, ahead) = if is_left { left } else { right }

  var best = later, foot = ahead, stride = (ahead.x - behind.x, ahead.y - behind.y)
  var doublings = 0, is_growing = true
  while doublings >= 0 {
    if Point.of(foot.x + stride.0, foot.y + stride.1) is some(guess)
        and sites.near(guess) is some(vertex)
        and @edge_beyond(graph, vertex, best) is some(edge) {
      reached = graph.position(vertex)
      stride = (reached.x - foot.x, reached.y - foot.y)
      foot = reached
      best = edge
    } else {
      is_growing = false
    }

    stride = if is_growing { (2 * stride.0, 2 * stride.1) } else { (stride.0 / 2, stride.1 / 2) }
    doublings += if is_growing { 1 } else { -1 }
  }

  best
}

// An edge at a vertex that the way crosses later than another. Both lead from its left to its
// right.
fn Way.edge_beyond(self, graph: Graph, vertex: Vertex, other: Edge) -> Edge? {
  claim if result is some(edge) {
    segments_cross(@start, @goal, graph.start(edge), graph.end(edge))
  }

  first = try graph.edge_from(vertex)
  is_left = twice_area(@start, @goal, graph.position(vertex)) > 0
  var spoke = first
  for _ in 0..spokes_per_guess {
    edge = if is_left { spoke } else { spoke.twin() }
    if segments_cross(@start, @goal, graph.start(edge), graph.end(edge)) {
      ((done, rest), (other_done, other_rest)) = (@cut_by(graph, edge), @cut_by(graph, other))
      if i128(done) * other_rest > i128(other_done) * rest { return edge }
    }

    spoke = graph.next(spoke)
    if spoke == first { break }
  }

  none
}

// Two numbers in proportion to the parts of the way that come before and after an edge.
fn Way.cut_by(self, graph: Graph, edge: Edge) -> (Int, Int) {
  (left, right) = (graph.start(edge), graph.end(edge))
  (twice_area(right, left, @start), twice_area(left, right, @goal))
}
