// Keeps a graph triangulated as vertices come and go. Each edit first makes any valid
// triangulation, and then flips edges until it's the Delaunay one.

import ./geometry { Point, should_flip, twice_area }
import ./graph { Edge, Graph, Vertex }
import ./walk

pub type Triangulation { pub readonly graph: Graph }

pub fn Triangulation.new() -> Triangulation { Triangulation { graph: Graph.new() } }

// Adds a vertex at a position that has none. `near` is any other vertex, if there is one.
pub fn Triangulation.insert(edit self, vertex: Vertex, position: Point, near: Vertex?) {
  @graph.place(vertex, position)
  from = near else return
  match walk.locate(@graph, from, position) {
    :vertex(_) => panic("repeats share a vertex")
    :apart(only) => _ = @graph.join(only, vertex)
    :triangle(corner) | :outside(corner) => @fan_out(@graph.extend(corner, vertex).twin())
    :edge(edge) => {
      rest = @graph.split(edge, vertex)
      if @is_ear(rest) { _ = @clip(rest) }
      if @is_ear(edge.twin()) { _ = @clip(edge.twin()) }
    }
  }

  @restore_around(vertex)
}

// Joins a vertex that has just one edge to every other vertex that it can see.
fn Triangulation.fan_out(edit self, spoke: Edge) {
  var leaving = spoke, arriving = spoke.twin()
  while @is_ear(leaving) { leaving = @clip(leaving) }
  while @is_ear(@graph.before(arriving)) { arriving = @clip(@graph.before(arriving)) }
}

// Whether the face on an edge's left has a convex corner at its end, and isn't already a triangle.
fn Triangulation.is_ear(self, edge: Edge) -> Bool {
  following = @graph.after(edge)
  twice_area(@graph.start(edge), @graph.end(edge), @graph.end(following)) > 0
    and @graph.after(following) != @graph.before(edge)
}

// Cuts off the ear at an edge's end. Returns the new edge, with the rest of the face on its left.
fn Triangulation.clip(edit self, edge: Edge) -> Edge {
  @graph.connect(edge, @graph.after(@graph.after(edge)))
}

fn Triangulation.needs_flip(self, edge: Edge) -> Bool {
  should_flip(@graph.start(edge), @graph.end(edge), @graph.apex(edge), @graph.apex(edge.twin()))
}

// Only the edges that face a new vertex can need a flip, and each flip gives it another spoke. So
// one turn around the vertex is enough.
fn Triangulation.restore_around(edit self, vertex: Vertex) {
  first = @graph.edge_from(vertex) else panic("a new vertex has been joined")
  var spoke = first
  loop {
    facing = @graph.after(spoke)
    if @needs_flip(facing) {
      @graph.flip(facing)
    } else {
      spoke = @graph.next(spoke)
      if spoke == first { return }
    }
  }
}
