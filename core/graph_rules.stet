// The words in which claims describe a graph.

part of graph

// Whether a half-edge is in use.
pub spec fn Graph.has(self, edge: Edge) -> Bool {
  u32(edge) < @links.size and u32(edge.twin()) < @links.size and not @vacant.has(edge.undirected())
}

// Whether the half-edges in use form rings, each of which is around one vertex.
pub spec fn Graph.is_linked(self) -> Bool {
  every edge: Edge {
    if @has(edge) { @is_linked_at(edge) }
  }
}

pub spec fn Graph.is_linked_at(self, edge: Edge) -> Bool {
  @has(edge)
    and @has(@next(edge))
    and @has(@previous(edge))
    and @previous(@next(edge)) == edge
    and @next(@previous(edge)) == edge
    and @origin(@next(edge)) == @origin(edge)
    and u32(@origin(edge)) < @nodes.size
}

// Whether an edge has a three-sided face on each side, with four different corners in all.
pub spec fn Graph.is_diagonal(self, edge: Edge) -> Bool {
  twin = edge.twin()
  @has(edge)
    and @is_face(edge, @after(edge), @before(edge))
    and @is_face(twin, @after(twin), @before(twin))
    and are_different(@origin(edge), @origin(twin), @origin(@before(edge)), @origin(@before(twin)))
}

spec fn are_different(a: Vertex, b: Vertex, c: Vertex, d: Vertex) -> Bool {
  a != b and a != c and a != d and b != c and b != d and c != d
}

// Whether three half-edges run around one face.
pub spec fn Graph.is_face(self, a: Edge, b: Edge, c: Edge) -> Bool {
  @follows(a, b) and @follows(b, c) and @follows(c, a)
}

spec fn Graph.follows(self, edge: Edge, following: Edge) -> Bool {
  @has(edge)
    and @has(following)
    and @origin(following) == @target(edge)
    and @after(edge) == following
    and @before(following) == edge
}

// Whether the same vertices are in the same places.
pub spec fn Graph.has_places_of(self, was: Graph) -> Bool {
  @nodes.size == was.nodes.size
    and every number in 0..@nodes.size { @nodes[number].position == was.nodes[number].position }
}

// Whether the same half-edges are in use.
pub spec fn Graph.has_edges_of(self, was: Graph) -> Bool {
  @links.size == was.links.size and @vacant == was.vacant
}

// Whether a half-edge runs around one of the two faces that an edge divides.
pub spec fn Graph.is_beside(self, other: Edge, edge: Edge) -> Bool {
  require @has(edge)

  twin = edge.twin()
  other == edge
    or other == @after(edge)
    or other == @before(edge)
    or other == twin
    or other == @after(twin)
    or other == @before(twin)
}

// Whether this is what a graph was, but with one diagonal turned.
pub spec fn Graph.is_flip_of(self, was: Graph, edge: Edge) -> Bool {
  twin = edge.twin()
  was.is_diagonal(edge)
    and @has_places_of(was)
    and @has_edges_of(was)
    and @is_face(edge, was.before(edge), was.after(twin))
    and @is_face(twin, was.before(twin), was.after(edge))
    and every other: Edge {
      if was.has(other) {
        (other == edge or other == twin or @origin(other) == was.origin(other))
          and (was.is_beside(other, edge) or @next(other) == was.next(other))
          and (was.is_beside(other.twin(), edge) or @previous(other) == was.previous(other))
      }
    }
}

// Whether each corner that turns left belongs to a counterclockwise triangle. The other corners are
// those of the outside.
pub spec fn Graph.is_triangulated(self) -> Bool {
  @is_linked() and every edge: Edge {
    if @is_inner(edge) { @is_face(edge, @after(edge), @before(edge)) }
  }
}

// Whether a half-edge is in use, and the face on its left turns left at its start.
pub spec fn Graph.is_inner(self, edge: Edge) -> Bool {
  @has(edge) and turns_left(@from(edge), @from(edge.twin()), @from(@before(edge)))
}

// Whether a half-edge is in use, and isn't locally Delaunay.
pub spec fn Graph.is_flawed(self, edge: Edge) -> Bool {
  twin = edge.twin()
  @has(edge)
    and is_not_delaunay(@from(edge), @from(twin), @from(@before(edge)), @from(@before(twin)))
}

// Where a half-edge starts. Unlike `start`, this has a value for any half-edge.
pub spec fn Graph.from(self, edge: Edge) -> Point {
  link = @links.get(u32(edge)) else return Point { x: 0, y: 0 }
  @nodes.get(u32(link.origin))?.position else Point { x: 0, y: 0 }
}

// Whether the same half-edges have triangles, and those that face the outside haven't moved.
pub spec fn Graph.has_outline_of(self, was: Graph) -> Bool {
  @has_places_of(was) and @has_edges_of(was) and every edge: Edge {
    @is_inner(edge) == was.is_inner(edge)
      and if was.has(edge) and not was.is_inner(edge) { @has_ends_of(was, edge) }
  }
}

pub spec fn Graph.has_ends_of(self, was: Graph, edge: Edge) -> Bool {
  @from(edge) == was.from(edge) and @from(edge.twin()) == was.from(edge.twin())
}
