// An editable set of points in the plane, kept as a constrained Delaunay triangulation.

pub module

import ./core/geometry
import ./core/graph { Vertex }
import ./core/sites { Sites }
import ./core/triangulation { Triangulation }

// Coordinates are whole numbers, from -max_coordinate to max_coordinate.
pub const max_coordinate = geometry.max_coordinate

pub type Coordinate = geometry.Coordinate
pub type Point = geometry.Point

// Names a point for as long as it's in its mesh, wherever it moves. A mesh never reuses an id, but
// nothing ties an id to one mesh, so use it only with the mesh that it came from, or a copy.
pub type PointId = sites.PointId

// The corners run counterclockwise, and `a` is the least.
pub data Triangle { a: Point, b: Point, c: Point }

// `from` is the lesser end.
pub data Edge { from: Point, to: Point }

// Why an edit was refused. A refused edit changes nothing.
pub type Refusal = unknown_point(PointId)

Refusal is Shown {
  fn text(self) -> Text {
    match self {
      :unknown_point(id) => "point {id} isn't in the mesh"
    }
  }
}

type Entry<T: Owned> { position: Point, vertex: Vertex, value: T }

pub type Mesh<T: Owned> {
  entries: Map<PointId, Entry<T>>,
  next_id: PointId,
  sites: Sites,
  plain: Triangulation,
}

pub fn Mesh.new() -> Mesh<T> {
  Mesh { entries: Map(), next_id: 0, sites: Sites.new(), plain: Triangulation.new() }
}

// The number of points, including repeats.
pub fn Mesh.size(self) -> Int { @entries.size }

// Every point, oldest first.
pub fn Mesh.ids(self) -> List<PointId> { @entries.keys().sorted() }

pub fn Mesh.position(self, id: PointId) -> Point? { @entries.get(id)?.position }

// Returns the value itself, so `if edit mesh.value(id) is some(value)` can change it in place.
pub fn Mesh.value(self, id: PointId) -> edit T? { (try @entries.get(id)).value }

// The points that share a position, oldest first.
pub fn Mesh.points_at(self, position: Point) -> List<PointId> {
  copy @sites.points(@sites.at(position) else return [])
}

// Adds a point. If there's already one at that position, they share a vertex.
pub fn Mesh.insert(edit self, position: Point, take value: T) -> PointId {
  id = @next_id
  @next_id += 1
  vertex = @occupy(position, id)
  @entries[id] = Entry { position, vertex, value }
  id
}

// Removes a point and returns its value, or returns none if it isn't in the mesh.
pub fn Mesh.remove(edit self, id: PointId) -> T? {
  entry = try @entries.swap_remove(id)
  @vacate(entry.vertex, id)
  take entry.value
}

// Moves a point, and leaves any repeats of it where they are.
pub fn Mesh.move(edit self, id: PointId, to: Point) fails Refusal {
  from = @position(id) else fail :unknown_point(id)
  if from == to { return }

  @vacate(@entries[id].vertex, id)
  vertex = @occupy(to, id)
  edit entry = @entries[id]
  entry.position = to
  entry.vertex = vertex
}

// The triangles, in an order that doesn't depend on how the mesh was built.
pub fn Mesh.triangles(self) -> List<Triangle> {
  mesh = @plain.graph
  var triangles = List<Triangle>()
  for vertex in @sites.vertices() {
    for spoke in mesh.spokes(vertex) {
      (a, b, c) = (mesh.start(spoke), mesh.end(spoke), mesh.apex(spoke))
      if a < b and a < c and mesh.has_triangle(spoke) { triangles.push(Triangle { a, b, c }) }
    }
  }

  triangles
}

// The edges, in an order that doesn't depend on how the mesh was built. If all the points are in a
// line, these form a chain, and there are no triangles.
pub fn Mesh.edges(self) -> List<Edge> {
  mesh = @plain.graph
  var edges = List<Edge>()
  for vertex in @sites.vertices() {
    for spoke in mesh.spokes(vertex) {
      (from, to) = (mesh.start(spoke), mesh.end(spoke))
      if from < to { edges.push(Edge { from, to }) }
    }
  }

  edges
}

// Puts a point at the vertex for a position, which is added if there's none.
fn Mesh.occupy(edit self, position: Point, id: PointId) -> Vertex {
  near = @sites.near(position)
  if near is some(vertex) and @plain.graph.position(vertex) == position {
    @sites.enter(vertex, id)
    return vertex
  }

  vertex = @sites.open(position)
  @sites.enter(vertex, id)
  @plain.insert(vertex, position, near)
  vertex
}

// Takes a point from its vertex, which is removed if no others share it.
fn Mesh.vacate(edit self, vertex: Vertex, id: PointId) {
  @sites.leave(vertex, id)
  if not @sites.points(vertex).is_empty() { return }
  @sites.close(@plain.graph.position(vertex))
  @plain.remove(vertex)
}
