// Walks through a triangulation in a straight line. Unlike a walk that only heads roughly toward
// its goal, this one ends even if the triangles aren't Delaunay, as they may not be near a pin.
//
// Every walk hands each edge that it crosses to `on_cross`, pointing from the line's left to its
// right, and goes on from the edge that's returned. That's the same one, unless the caller knows
// one that the segment crosses later, and leaps to it.

import ./geometry { Point, is_between, twice_area }
import ./graph { Edge, Graph, Vertex }

pub type Location =
  | vertex(Vertex)
  | edge(Edge)      // Strictly between this edge's ends.
  | triangle(Edge)  // Strictly inside the triangle on this edge's left.
  | outside(Edge)   // In the outer face, on the left of this edge, whose origin it can see.
  | apart(Vertex)   // Away from the graph's only vertex.

// Walks from a vertex all the way to a goal, or until it leaves the hull. Most walks are a few
// steps, so a spot is about 3% slower if this isn't inlined.
pub inline fn locate(
  graph: Graph,
  from: Vertex,
  goal: Point,
  on_cross: fn(Edge) -> Edge = never_leap,
) -> Location {
  var vertex = from
  while graph.position(vertex) != goal {
    location = advance(graph, vertex, goal, on_cross)
    :vertex(reached) = location else return location
    vertex = reached
  }

  :vertex(vertex)
}

pub fn never_leap(crossed: Edge) -> Edge { crossed }

// Walks from a vertex toward a goal that's somewhere else, and stops there, at the next vertex or
// on leaving the hull.
pub fn advance(graph: Graph, from: Vertex, goal: Point, on_cross: fn(Edge) -> Edge) -> Location {
  start = graph.position(from)
  spoke = graph.spoke_toward(from, goal) else return :apart(from)
  end = graph.end(spoke)
  if twice_area(start, end, goal) == 0 {
    if is_between(start, goal, end) { return :edge(spoke) }
    if end == goal or is_between(start, end, goal) { return :vertex(graph.target(spoke)) }
  }

  if not graph.has_triangle(spoke) { return :outside(spoke) }
  cross_triangles(graph, graph.after(spoke), start, goal, on_cross)
}

// The same as `advance`, along the line from `start`, which needn't be a vertex. The location is
// that of `start`, or a vertex on the way, or the outside of an edge that the segment reaches.
pub fn depart(
  graph: Graph,
  location: Location,
  start: Point,
  goal: Point,
  on_cross: fn(Edge) -> Edge,
) -> Location {
  match location {
    :vertex(vertex) => advance(graph, vertex, goal, on_cross)
    :edge(edge) => leave_edge(graph, edge, start, goal, on_cross)
    :triangle(edge) => leave_triangle(graph, edge, start, goal, on_cross)
    :outside(edge) => cross_triangles(graph, edge, start, goal, on_cross)
    :apart(_) => panic("a walk begins at the mesh")
  }
}

fn leave_edge(
  graph: Graph,
  edge: Edge,
  start: Point,
  goal: Point,
  on_cross: fn(Edge) -> Edge,
) -> Location {
  side = twice_area(graph.start(edge), graph.end(edge), goal)
  if side == 0 {
    if is_between(graph.start(edge), goal, graph.end(edge)) { return :edge(edge) }
    is_forward = is_between(graph.start(edge), start, goal)
    return :vertex(if is_forward { graph.target(edge) } else { graph.origin(edge) })
  }

  facing = if side > 0 { edge } else { edge.twin() }
  if not graph.has_triangle(facing) { return :outside(facing) }
  leave_triangle(graph, facing, start, goal, on_cross)
}

// Goes on from the triangle on an edge's left, which the line passes through.
fn leave_triangle(
  graph: Graph,
  edge: Edge,
  start: Point,
  goal: Point,
  on_cross: fn(Edge) -> Edge,
) -> Location {
  for ahead in [edge, graph.after(edge), graph.before(edge)] {
    turn = twice_area(start, goal, graph.end(ahead))
    if turn < 0 or twice_area(start, goal, graph.start(ahead)) >= 0 { continue }
    if turn == 0 and not is_between(start, goal, graph.end(ahead)) {
      return :vertex(graph.target(ahead))
    }

    return cross_triangles(graph, ahead, start, goal, on_cross)
  }

  panic("a line that passes through a triangle leaves it")
}

// Goes on from inside the face on the left of `first`, by which the line leaves that face.
fn cross_triangles(
  graph: Graph,
  first: Edge,
  start: Point,
  goal: Point,
  on_cross: fn(Edge) -> Edge,
) -> Location {
  var ahead = first
  loop {
    side = twice_area(graph.start(ahead), graph.end(ahead), goal)
    if side > 0 { return :triangle(ahead) }
    if side == 0 { return :edge(ahead) }

    crossed = on_cross(ahead.twin())
    if not graph.has_triangle(crossed) { return :outside(crossed) }

    apex = graph.apex(crossed)
    turn = twice_area(start, goal, apex)
    if turn == 0 and not is_between(start, goal, apex) {
      return :vertex(graph.target(graph.next(crossed)))
    }

    ahead = if turn > 0 { graph.after(crossed) } else { graph.before(crossed) }
  }
}
