// Walks through a triangulation in a straight line. Unlike a walk that only heads roughly toward
// its goal, this one ends even if the triangles aren't Delaunay, as they may not be near a pin.

import ./geometry { Point, is_between, twice_area }
import ./graph { Edge, Graph, Vertex }

pub type Location =
  | vertex(Vertex)
  | edge(Edge)      // Strictly between this edge's ends.
  | triangle(Edge)  // Strictly inside the triangle on this edge's left.
  | outside(Edge)   // In the outer face, on the left of this edge, whose origin it can see.
  | apart(Vertex)   // Away from the graph's only vertex.

pub fn locate(graph: Graph, from: Vertex, goal: Point) -> Location {
  var vertex = from
  while graph.position(vertex) != goal {
    location = advance(graph, vertex, goal, _ => {})
    :vertex(reached) = location else return location
    vertex = reached
  }

  :vertex(vertex)
}

// Walks from a vertex toward a goal that's somewhere else, and stops there, at the next vertex or
// on leaving the hull. Each edge that it crosses is reported, pointing from its left to its right.
pub fn advance(graph: Graph, from: Vertex, goal: Point, on_cross: fn(Edge)) -> Location {
  start = graph.position(from)
  first = graph.edge_from(from) else return :apart(from)
  var spoke = first, exit: Edge? = none
  loop {
    end = graph.end(spoke)
    side = twice_area(start, end, goal)
    if side == 0 {
      if is_between(start, goal, end) { return :edge(spoke) }
      if end == goal or is_between(start, end, goal) { return :vertex(graph.target(spoke)) }
    }

    if not graph.has_triangle(spoke) {
      // A vertex in the middle of a chain has the outside on both sides.
      if exit is none or side > 0 { exit = spoke }
    } else if side > 0 and twice_area(start, graph.apex(spoke), goal) < 0 {
      return cross_triangles(graph, graph.after(spoke), start, goal, on_cross)
    }

    spoke = graph.next(spoke)
    if spoke == first {
      return :outside(exit else panic("triangles surround an inner vertex"))
    }
  }
}

// Goes on from inside the triangle on the left of `first`, by which the line leaves that triangle.
fn cross_triangles(
  graph: Graph,
  first: Edge,
  start: Point,
  goal: Point,
  on_cross: fn(Edge),
) -> Location {
  var ahead = first
  loop {
    side = twice_area(graph.start(ahead), graph.end(ahead), goal)
    if side > 0 { return :triangle(ahead) }
    if side == 0 { return :edge(ahead) }

    crossed = ahead.twin()
    on_cross(crossed)
    if not graph.has_triangle(crossed) { return :outside(crossed) }

    apex = graph.apex(crossed)
    turn = twice_area(start, goal, apex)
    if turn == 0 and not is_between(start, goal, apex) {
      return :vertex(graph.target(graph.next(crossed)))
    }

    ahead = if turn > 0 { graph.after(crossed) } else { graph.before(crossed) }
  }
}
