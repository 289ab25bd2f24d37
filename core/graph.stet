// A planar graph with straight edges. Each edge is a pair of half-edges, one in each direction, and
// those that leave a vertex are linked in a counterclockwise ring.
//
// Faces aren't stored. So a lone vertex, a chain, and a mesh with a hole in the middle of an edit
// are all ordinary graphs, and the outside of the hull is just another face.

part graph_rules, hubs, proofs/graph

import sorted { SortedMap }
import ./geometry { Point, is_not_delaunay, turns_left, twice_area }
import ./scramble { scramble }

pub type Vertex = distinct u32

// A half-edge. Its twin's number differs only in the lowest bit.
pub type Edge = distinct u32

pub fn Edge.twin(self) -> Edge {
  claim u32(result) == if u32(self) % 2 == 0 { u32(self) + 1 } else { u32(self) - 1 }

  self ^ 1
}

// The one of the two half-edges that stands for both.
pub fn Edge.undirected(self) -> Edge {
  claim u32(result) == u32(self) - u32(self) % 2

  self & 0xffff_fffe
}

type Node { position: Point, edge: Edge? }
type Link { origin: Vertex, next: Edge, previous: Edge }

pub type Graph {
  nodes: List<Node> = [],
  links: List<Link> = [],
  vacant: List<Edge> = [],

  // Some of the edges that leave hubs, by their origin and bearing.
  landmarks: SortedMap<(Vertex, i128), Edge> = SortedMap.new(),
}

pub fn Graph.new() -> Graph { Graph {} }

pub fn Graph.position(self, vertex: Vertex) -> Point { @nodes[u32(vertex)].position }

// The vertices that have edges.
pub fn Graph.joined_vertices(self) -> List<Vertex> {
  var vertices = List<Vertex>()
  for number, node in @nodes {
    if node.edge is not none { vertices.push(Vertex(u32(number))) }
  }

  vertices
}

// The number of edges that there's memory for.
pub fn Graph.capacity(self) -> Int { @links.size / 2 }

// Every vertex's number is less than this.
pub fn Graph.vertex_capacity(self) -> Int { @nodes.size }

// One of the edges that leave a vertex.
pub fn Graph.edge_from(self, vertex: Vertex) -> Edge? { @nodes[u32(vertex)].edge }

pub fn Graph.origin(self, edge: Edge) -> Vertex { @links[u32(edge)].origin }
pub fn Graph.target(self, edge: Edge) -> Vertex { @origin(edge.twin()) }
pub fn Graph.start(self, edge: Edge) -> Point { @position(@origin(edge)) }
pub fn Graph.end(self, edge: Edge) -> Point { @position(@target(edge)) }

// The next edge counterclockwise around this one's origin.
pub fn Graph.next(self, edge: Edge) -> Edge { @links[u32(edge)].next }
pub fn Graph.previous(self, edge: Edge) -> Edge { @links[u32(edge)].previous }

// The edges that follow and precede this one around the face on its left.
pub fn Graph.after(self, edge: Edge) -> Edge { @previous(edge.twin()) }
pub fn Graph.before(self, edge: Edge) -> Edge { @next(edge).twin() }

// The third corner of the triangle on an edge's left, if it has one.
pub fn Graph.apex(self, edge: Edge) -> Point { @end(@next(edge)) }

// Whether the face on an edge's left is a triangle and not the outside, in a graph with no holes.
pub fn Graph.has_triangle(self, edge: Edge) -> Bool {
  claim result == turns_left(@start(edge), @end(edge), @apex(edge))

  twice_area(@start(edge), @end(edge), @apex(edge)) > 0
}

// The edges that leave a vertex, counterclockwise. The first goes to the least neighbour, so the
// list doesn't depend on how the graph was built.
pub fn Graph.spokes(self, vertex: Vertex) -> List<Edge> {
  first = @edge_from(vertex) else return []
  var least = first, edge = @next(first)
  while edge != first {
    if @end(edge) < @end(least) { least = edge }
    edge = @next(edge)
  }

  var spokes: List<Edge> = [least]
  edge = @next(least)
  while edge != least {
    spokes.push(edge)
    edge = @next(edge)
  }

  spokes
}

// Whether one vertex has more edges than another. It counts no further than the lesser number.
pub fn Graph.is_busier(self, vertex: Vertex, other: Vertex) -> Bool {
  first = @edge_from(vertex) else return false
  other_first = @edge_from(other) else return true
  var edge = @next(first), other_edge = @next(other_first)
  while edge != first and other_edge != other_first {
    edge = @next(edge)
    other_edge = @next(other_edge)
  }

  edge != first
}

// Adds a vertex with no edges. The caller numbers the vertices, without gaps, and may reuse the
// number of one that has lost its edges.
pub fn Graph.place(edit self, vertex: Vertex, position: Point) {
  node = Node { position, edge: none }
  if u32(vertex) == @nodes.size { @nodes.push(node) } else { @nodes[u32(vertex)] = node }
}

// Adds an edge between two vertices that have none.
pub fn Graph.join(edit self, from: Vertex, to: Vertex) -> Edge {
  edge = @allocate()
  @attach_first(edge, from)
  @attach_first(edge.twin(), to)
  edge
}

// Adds an edge from `corner`'s origin, through the face on its left, to a vertex that has none.
pub fn Graph.extend(edit self, corner: Edge, to: Vertex) -> Edge {
  edge = @allocate()
  @attach_next_to(edge, corner)
  @attach_first(edge.twin(), to)
  @add_landmarks(edge)
  edge
}

// Adds an edge from the origin of `from` to that of `to`, through the face on the left of both.
pub fn Graph.connect(edit self, from: Edge, to: Edge) -> Edge {
  edge = @allocate()
  @attach_next_to(edge, from)
  @attach_next_to(edge.twin(), to)
  @add_landmarks(edge)
  edge
}

// Makes an edge end at `middle`, which had no edges, and returns a new one for the rest of the way.
pub fn Graph.split(edit self, edge: Edge, middle: Vertex) -> Edge {
  @remove_landmarks(edge)
  rest = @extend(edge.twin(), middle).twin()
  @detach(edge.twin())
  @attach_next_to(edge.twin(), rest)
  @add_landmarks(edge)
  rest
}

// Turns the edge between two triangles into their quadrilateral's other diagonal.
pub fn Graph.flip(edit self, edge: Edge) {
  claim if (old self).is_diagonal(edge) { @is_flip_of(old self, edge) }

  (right, left) = (@before(edge.twin()), @before(edge))
  @remove_landmarks(edge)
  @detach(edge)
  @detach(edge.twin())
  @attach_next_to(edge, right)
  @attach_next_to(edge.twin(), left)
  @add_landmarks(edge)
}

pub fn Graph.delete(edit self, edge: Edge) {
  @remove_landmarks(edge)
  @detach(edge)
  @detach(edge.twin())
  @vacant.push(edge.undirected())
}

pub fn Graph.delete_all_edges(edit self) {
  @links.clear()
  @vacant.clear()
  @landmarks.clear()
  for edit node in @nodes { node.edge = none }
}

// Returns an edge whose halves both have to be attached.
fn Graph.allocate(edit self) -> Edge {
  if @vacant.pop() is some(edge) { return edge }
  edge = Edge(u32(@links.size))
  @links.grow_by(2, Link { origin: 0, next: edge, previous: edge })
  edge
}

fn Graph.attach_first(edit self, edge: Edge, origin: Vertex) {
  @links[u32(edge)] = Link { origin, next: edge, previous: edge }
  @nodes[u32(origin)].edge = edge
}

fn Graph.attach_next_to(edit self, edge: Edge, previous: Edge) {
  claim @has_places_of(old self) and @has_edges_of(old self)
  claim if previous != edge and (old self).next(previous) != edge {
    every number, link in @links {
      was = (old @links)[number]
      if number == u32(edge) {
        link
          == Link { origin: (old self).origin(previous), next: (old self).next(previous), previous }
      } else {
        link.origin == was.origin
          and link.next == (if number == u32(previous) { edge } else { was.next })
          and link.previous
            == if number == u32((old self).next(previous)) { edge } else { was.previous }
      }
    }
  }

  next = @next(previous)
  @links[u32(edge)] = Link { origin: @origin(previous), next, previous }
  @links[u32(previous)].next = edge
  @links[u32(next)].previous = edge
}

fn Graph.detach(edit self, edge: Edge) {
  spec gone = (old @links)[u32(edge)]
  claim @has_places_of(old self) and @has_edges_of(old self)
  claim every number, link in @links {
    was = (old @links)[number]
    link.origin == was.origin
      and link.next == (if number == u32(gone.previous) { gone.next } else { was.next })
      and link.previous == if number == u32(gone.next) { gone.previous } else { was.previous }
  }

  Link { origin, next, previous } = @links[u32(edge)]
  @links[u32(previous)].next = next
  @links[u32(next)].previous = previous
  @nodes[u32(origin)].edge = if next == edge { none } else { next }
}
