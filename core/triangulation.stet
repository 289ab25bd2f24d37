// Keeps a graph triangulated as vertices come and go. Each edit first makes any valid
// triangulation, and then flips edges until it's the Delaunay one.

import ./geometry { Point, should_flip, twice_area }
import ./graph { Edge, Graph, Vertex }
import ./walk

pub type Triangulation { pub readonly graph: Graph }

pub fn Triangulation.new() -> Triangulation { Triangulation { graph: Graph.new() } }

// Adds a vertex at a position that has none. `near` is any other vertex, if there is one.
pub fn Triangulation.insert(edit self, vertex: Vertex, position: Point, near: Vertex?) {
  @graph.place(vertex, position)
  from = near else return
  match walk.locate(@graph, from, position) {
    :vertex(_) => panic("repeats share a vertex")
    :apart(only) => _ = @graph.join(only, vertex)
    :triangle(corner) | :outside(corner) => @fan_out(@graph.extend(corner, vertex).twin())
    :edge(edge) => {
      rest = @graph.split(edge, vertex)
      if @is_ear(rest) { _ = @clip(rest) }
      if @is_ear(edge.twin()) { _ = @clip(edge.twin()) }
    }
  }

  @restore_around(vertex)
}

// Takes away a vertex's edges, and closes the hole that they leave.
pub fn Triangulation.remove(edit self, vertex: Vertex) {
  spokes = @graph.spokes(vertex)
  gap = spokes.find_where(spoke => not @graph.has_triangle(spoke))

  // The far sides of its triangles. On the hull they don't form a loop, so start at their one end.
  start = if gap is some(at) { at + 1 } else { 0 }
  var rim = List<Edge>()
  for i in start..start + spokes.size {
    spoke = spokes[i % spokes.size]
    if @graph.has_triangle(spoke) { rim.push(@graph.after(spoke)) }
  }

  // The middle of a chain has no triangles, and its two neighbours have to be joined.
  if rim.is_empty() and spokes is [back, forth] {
    _ = @graph.connect(@graph.after(back), @graph.after(forth))
  }

  for spoke in spokes { @graph.delete(spoke) }

  added = if gap is none { @fill_star(rim, @graph.position(vertex)) } else { @fill_bays(rim) }
  @restore(rim + added)
}

// Triangulates a hole, all of whose rim can be seen from `centre`. Returns the new edges.
fn Triangulation.fill_star(edit self, rim: [Edge], centre: Point) -> List<Edge> {
  var added = List<Edge>(), edge = rim.first() else return []
  while added.size < rim.size - 3 {
    // An ear that doesn't cover the centre can't have any of the rim inside it.
    beyond = @graph.end(@graph.after(edge))
    if @is_ear(edge) and twice_area(@graph.start(edge), beyond, centre) >= 0 {
      diagonal = @clip(edge)
      added.push(diagonal)
      edge = @graph.before(diagonal)
    } else {
      edge = @graph.after(edge)
    }
  }

  added
}

// Fills the bays on the left of a path, as a Graham scan does. Returns the new edges, in order.
// The path's corners have to be in sight, in order, of a point or a segment on that side.
fn Triangulation.fill_bays(edit self, path: [Edge]) -> List<Edge> {
  var added = List<Edge>(), shore = List<Edge>()
  for edge in path {
    var newest = edge
    while shore.last() is some(last) and @is_ear(last) {
      _ = shore.pop()
      newest = @clip(last)
      added.push(newest)
    }

    shore.push(newest)
  }

  added
}

// Joins a vertex that has just one edge to every other vertex that it can see.
fn Triangulation.fan_out(edit self, spoke: Edge) {
  var leaving = spoke, arriving = spoke.twin()
  while @is_ear(leaving) { leaving = @clip(leaving) }
  while @is_ear(@graph.before(arriving)) { arriving = @clip(@graph.before(arriving)) }
}

// Whether the face on an edge's left has a convex corner at its end, and isn't already a triangle.
fn Triangulation.is_ear(self, edge: Edge) -> Bool {
  following = @graph.after(edge)
  twice_area(@graph.start(edge), @graph.end(edge), @graph.end(following)) > 0
    and @graph.after(following) != @graph.before(edge)
}

// Cuts off the ear at an edge's end. Returns the new edge, with the rest of the face on its left.
fn Triangulation.clip(edit self, edge: Edge) -> Edge {
  @graph.connect(edge, @graph.after(@graph.after(edge)))
}

fn Triangulation.needs_flip(self, edge: Edge) -> Bool {
  should_flip(@graph.start(edge), @graph.end(edge), @graph.apex(edge), @graph.apex(edge.twin()))
}

// Only the edges that face a new vertex can need a flip, and each flip gives it another spoke. So
// one turn around the vertex is enough.
fn Triangulation.restore_around(edit self, vertex: Vertex) {
  first = @graph.edge_from(vertex) else panic("a new vertex has been joined")
  var spoke = first
  loop {
    facing = @graph.after(spoke)
    if @needs_flip(facing) {
      @graph.flip(facing)
    } else {
      spoke = @graph.next(spoke)
      if spoke == first { return }
    }
  }
}

// Flips edges until none needs it, given all those that may need it now.
fn Triangulation.restore(edit self, take suspects: List<Edge>) {
  while suspects.pop() is some(edge) {
    if not @needs_flip(edge) { continue }
    @graph.flip(edge)
    twin = edge.twin()
    suspects.extend([
      @graph.after(edge),
      @graph.before(edge),
      @graph.after(twin),
      @graph.before(twin),
    ])
  }
}
