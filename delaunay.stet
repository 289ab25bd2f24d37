// An editable set of points in the plane, kept as a constrained Delaunay triangulation. This file
// has the types and calls that users see. Their private steps and the words of their claims are in
// its parts.

pub module

part core/mesh_edits, core/mesh_readings, core/mesh_rules, core/proofs/mesh

import ./core/contours
import ./core/geometry { crosses, segments_cross, turns_left }
import ./core/graph { Vertex }
import ./core/heights { Mean }
import ./core/leaps
import ./core/rounding
import ./core/samples { Samples }
import ./core/section
import ./core/sibson
import ./core/sites { Sites }
import ./core/surface
import ./core/triangulation { Triangulation }
import ./core/voronoi

// Coordinates are whole numbers, from -max_coordinate to max_coordinate.
pub const max_coordinate = geometry.max_coordinate

pub type Coordinate = geometry.Coordinate
pub type Point = geometry.Point

// Names a point for as long as it's in its mesh, wherever it moves. An id is good in the mesh that
// gave it, and in copies taken after that. Anywhere else it may name a different point, and nothing
// notices. That includes an earlier copy that you've gone back to for an undo.
pub type PointId = sites.PointId

// The corners run counterclockwise, and `a` is the least.
pub data Triangle { a: Point, b: Point, c: Point }

// `from` is the lesser end.
pub data Edge { from: Point, to: Point, is_pinned: Bool = false }

// The ids of a pinned segment's ends, `from` and `to`, with the older first.
pub type Pin = triangulation.Pin

pub type Cell = voronoi.Cell
pub type Side = voronoi.Side
pub type Polygon = voronoi.Polygon
pub type Corner = rounding.Corner

// How much a point counts toward the value at some position.
pub data Weight { id: PointId, weight: F64 }

// The same, with the point's value, which is borrowed from the mesh.
pub data Share<T> { value: read T, weight: F64 }

// A piece of the mesh, as `edges` and `triangles` list it.
pub type Feature = vertex(Point) | edge(Edge) | triangle(Triangle)

// The smallest feature that a position is on, and the linear weights of that feature's points. They
// follow the order of its corners, and then of age.
pub data Spot { on: Feature, weights: List<Weight> }

// Heights and levels are whole numbers, in the same range as coordinates.
pub type Height = heights.Height

pub type Station = section.Station
pub type Contour = contours.Contour

// Why an edit was refused. A refused edit changes nothing.
pub type Refusal =
  | unknown_point(PointId)
  | pinned_to_itself(PointId)
  | would_cross(Pin)   // One of the pins that's in the way.
  | junction(PointId)  // It has three pins or more, so there's no telling which line to keep.

Refusal is Shown {
  fn text(self) -> Text {
    match self {
      :unknown_point(id) => "point {id} isn't in the mesh"
      :pinned_to_itself(id) => "point {id} can't be pinned to itself"
      :would_cross(pin) => "that would cross the pin between points {pin.from} and {pin.to}"
      :junction(id) => "point {id} is a junction of three pins or more"
    }
  }
}

type Entry<T: Owned> { position: Point, vertex: Vertex, value: T }

pub type Mesh<T: Owned> {
  entries: Map<PointId, Entry<T>>,
  next_id: PointId,
  sites: Sites,

  // The points that each point is pinned to, for those that have pins.
  partners: Map<PointId, List<PointId>>,

  // The triangulation of the points alone.
  plain: Triangulation,

  // Thinner copies of that, which lead to the nearest point.
  samples: Samples,

  // The one that has the pins, with the same vertex numbers. It starts as a copy at the first pin,
  // so that a mesh which never has one pays for just one triangulation.
  constrained: Triangulation?,
}
  claim every id, _ in @entries { id < @next_id }
  // A pin joins two of the mesh's points, and both of them list it.
  claim every a: PointId {
    every b: PointId {
      if lists(@partners, a, b) { a != b and lists(@partners, b, a) and @entries.has(a) }
    }
  }
  // A point whose pins have all gone takes no memory for them.
  claim every _, others in @partners { not others.is_empty() }
  // No pin is listed twice, so a point has as many pins as its list has items.
  claim lists_once(@partners)
  // No edit makes pins cross, as long as walks find them. That they do is only tested.
  claim every pub method except [value] {
    if (old self).pins_are_apart() and (old self).walks_find_pins() { @pins_are_apart() }
  }
  // An id that has been given out is never given out again.
  claim every pub method except [value] { @next_id >= old @next_id }

pub fn Mesh.new() -> Mesh<T> {
  claim result.size() == 0 and result.pins_are_apart()

  Mesh {
    entries: Map(),
    next_id: 0,
    sites: Sites.new(),
    partners: Map(),
    plain: Triangulation.new(),
    samples: Samples.new(),
    constrained: none,
  }
}

// The number of points, including repeats.
pub fn Mesh.size(self) -> Int { @entries.size }

// Every point, oldest first.
pub fn Mesh.ids(self) -> List<PointId> { @entries.keys().sorted() }

pub fn Mesh.position(self, id: PointId) -> Point? { @entries.get(id)?.position }

// Returns the value itself, so `if edit mesh.value(id) is some(value)` can change it in place.
pub fn Mesh.value(self, id: PointId) -> edit T? { (try @entries.get(id)).value }

// The points that share a position, oldest first.
pub fn Mesh.points_at(self, position: Point) -> List<PointId> {
  @sites.points(@sites.at(position) else return [])
}

// Adds a point. If there's already one at that position, they share a vertex. If it's on a pin, the
// pin then runs through it.
pub fn Mesh.insert(edit self, position: Point, take value: T) -> PointId {
  claim @position(result) == position and identical(@value(result), some(old value))
  claim @keeps_other_points(old self, result)
  claim (old self).position(result) is none and old @next_id <= result < @next_id
  claim identical(@partners, old @partners)

  id = @next_id
  @next_id += 1
  vertex = @occupy(position, id)
  @entries[id] = Entry { position, vertex, value }
  id
}

// Adds many points, and returns their ids in the same order. The result is the same as from
// `insert`, but it's quicker, and far quicker for the rows of a grid.
pub fn Mesh.insert_all(edit self, take points: List<(Point, T)>) -> List<PointId> {
  claim result.size == old points.size
  claim every i, (position, value) in old points {
    @position(result[i]) == position and identical(@value(result[i]), some(value))
  }

  claim every i, id in result { id == old @next_id + PointId(i) and id < @next_id }
  claim every id, entry in old @entries { identical(@entries.get(id), some(entry)) }
  claim every id, _ in @entries { (old @entries).has(id) or result.has(id) }
  claim identical(@partners, old @partners)

  ids = List.filled_by(points.size, i => @next_id + PointId(i))
  @next_id += PointId(points.size)

  positions = points.map(point => point.0)
  var vertices = List.filled(points.size, Vertex(0))
  for i in sites.insertion_order(positions) { vertices[i] = @occupy(positions[i], ids[i]) }
  for i, (position, value) in take points {
    @entries[ids[i]] = Entry { position, vertex: vertices[i], value }
  }

  prove every id: PointId {
    if (old @entries).has(id) { @place(id) == (old self).place(id) }
  }

  ids
}

// Removes a point and its pins. Returns its value, or none if it isn't in the mesh.
pub fn Mesh.remove(edit self, id: PointId) -> T? {
  claim @position(id) is none and @keeps_other_points(old self, id)
  claim (result is none) == ((old self).position(id) is none)
  claim if result is some(value) { identical(some(value), (old self).value(id)) }
  claim every a: PointId {
    every b: PointId {
      @has_pin(a, b) == ((old self).has_pin(a, b) and a != id and b != id)
    }
  }

  partners = @pinned_to(id)
  for done, partner in partners {
    invariant every a: PointId {
      every b: PointId {
        if a != id and b != id { lists(@partners, a, b) == lists(old @partners, a, b) }
      }
    }

    invariant every other: PointId {
      if lists(@partners, id, other) { partners[done..].has(other) }
    }

    _ = @unpin(partner, id)
  }

  entry = try @entries.swap_remove(id)
  @vacate(entry.vertex, id)
  take entry.value
}

// Removes a point and its pins, and returns its value. If it was pinned to exactly two others, they
// are pinned to each other. It's refused if that would cross a pin, or if it has more than two.
pub fn Mesh.dissolve(edit self, id: PointId) -> T fails Refusal {
  claim if fails {
    identical(self, old self)
  } else {
    @position(id) is none and identical(some(result), (old self).value(id))
  }

  claim @keeps_other_points(old self, id)

  // Exactly these pins are left, so no line through the point is broken, and at most one is new.
  claim if succeeds {
    every a: PointId {
      every b: PointId {
        @has_pin(a, b)
          == (((old self).has_pin(a, b) and a != id and b != id) or (old self).links(id, a, b))
      }
    }
  }

  // It's refused only for a reason that's true.
  claim (fails :unknown_point(_)) == ((old self).position(id) is none)
  claim (fails :junction(_)) == (old self).is_junction(id)
  claim if fails :unknown_point(named) | :junction(named) { named == id }
  claim never fails :pinned_to_itself(_)
  claim if fails :would_cross(pin) {
    @pinned_to(id) is [a, b] and @blocks(pin, a, @place(b)) and pin.from != id and pin.to != id
  }

  if not @entries.has(id) { fail :unknown_point(id) }
  partners = @pinned_to(id)
  if partners.size > 2 {
    prove @has_pin(id, partners[0]) and @has_pin(id, partners[1]) and @has_pin(id, partners[2])
    fail :junction(id)
  }

  prove every a: PointId {
    every b: PointId {
      @links(id, a, b) == (partners == [a, b] or partners == [b, a])
    }
  }

  // The point's own pins each share an end with the new one, so they can't be in its way.
  gap = if partners is [a, b] and not @has_pin(a, b) { some((a, b)) } else { none }
  if gap is some((a, b)) and @obstacle_between(a, b) is some(pin) {
    prove not partners.has(pin.from) and not partners.has(pin.to)
    fail :would_cross(pin)
  }

  // The new pin comes first. Otherwise the two sides of a long line would be joined to each other,
  // only to be cut apart again.
  if gap is some((a, b)) { @add_pin(a, b) }
  @remove(id) else panic("it's in the mesh")
}

// Moves a point along with its pins, and leaves any repeats of it where they are. Only the place
// where it ends up matters, and not what lies on the way.
pub fn Mesh.move(edit self, id: PointId, to: Point) fails Refusal {
  claim if fails { identical(self, old self) } else { @position(id) == to }
  claim identical(@value(id), (old self).value(id)) and @keeps_other_points(old self, id)
  claim identical(@partners, old @partners)

  // It's refused only for a reason that's true.
  claim (fails :unknown_point(_)) == (@position(id) is none)
  claim if fails :unknown_point(unknown) { unknown == id }
  claim never fails :pinned_to_itself(_)
  claim never fails :junction(_)
  claim if fails :would_cross(pin) {
    pin.from != id and pin.to != id and any partner in @pinned_to(id) { @blocks(pin, partner, to) }
  }

  from = @position(id) else fail :unknown_point(id)
  if from == to { return }

  partners = @pinned_to(id)
  for partner in partners {
    if @obstacle(partner, to, id) is some(pin) { fail :would_cross(pin) }
  }

  prove if @walks_find_pins() {
    every partner in partners { @is_clear(partner, to, id) }
  }

  for partner in partners { @lift(partner, id) }
  @vacate(@entries[id].vertex, id)
  vertex = @occupy(to, id)
  edit entry = @entries[id]
  entry.position = to
  entry.vertex = vertex
  for partner in partners { @lay(partner, id) }
  prove every other: PointId {
    @place(other) == if other == id { to } else { (old self).place(other) }
  }
}

// Keeps the segment between two points in the mesh, as one edge or, if other points are on it, as
// several. Pins may touch and overlap, but not cross. Pinning two points again changes nothing.
pub fn Mesh.pin(edit self, a: PointId, b: PointId) fails Refusal {
  claim if fails { identical(self, old self) } else { @has_pin(a, b) }
  claim @keeps_other_pins(old self, a, b)
  claim identical(@entries, old @entries) and identical(@plain, old @plain)

  // It's refused only for a reason that's true.
  claim if fails :unknown_point(id) { (id == a or id == b) and @position(id) is none }
  claim if fails :pinned_to_itself(id) { id == a and id == b }
  claim never fails :junction(_)
  claim if fails :would_cross(pin) { @position(b) is some(goal) and @blocks(pin, a, goal) }

  if not @entries.has(a) { fail :unknown_point(a) }
  if not @entries.has(b) { fail :unknown_point(b) }
  if a == b { fail :pinned_to_itself(a) }
  if @has_pin(a, b) { return }
  if @obstacle_between(a, b) is some(pin) { fail :would_cross(pin) }
  @add_pin(a, b)
}

// Returns whether the two points were pinned.
pub fn Mesh.unpin(edit self, a: PointId, b: PointId) -> Bool {
  claim result == (old self).has_pin(a, b) and not @has_pin(a, b)
  claim @keeps_other_pins(old self, a, b)
  claim identical(@entries, old @entries) and identical(@plain, old @plain)

  if not @has_pin(a, b) { return false }
  forget(edit @partners, a, b)
  forget(edit @partners, b, a)
  @lift(a, b)
  true
}

pub fn Mesh.has_pin(self, a: PointId, b: PointId) -> Bool {
  claim result == lists(@partners, a, b)

  @partners.get(a) is some(partners) and partners.has(b)
}

// The points that one is pinned to, oldest first.
pub fn Mesh.pinned_to(self, id: PointId) -> List<PointId> {
  claim every other: PointId { result.has(other) == @has_pin(id, other) }
  claim every i in 1..result.size { result[i - 1] < result[i] }

  (@partners.get(id) else return []).sorted()
}

// Every pin, in order of its ids.
pub fn Mesh.pins(self) -> List<Pin> {
  claim every pin: Pin { result.has(pin) == @is_listed(pin) }

  var pins = List<Pin>()
  ends = @partners.keys().sorted()
  for i, from in ends {
    invariant every pin: Pin {
      pins.has(pin) == (@is_listed(pin) and ends[..i].has(pin.from))
    }

    spec earlier = pins
    partners = @pinned_to(from)
    for j, to in partners {
      invariant every pin: Pin {
        pins.has(pin)
          == (earlier.has(pin)
            or (pin.from == from and from < pin.to and partners[..j].has(pin.to)))
      }

      if from < to { pins.push(Pin { from, to }) }
    }
  }

  pins
}

// The triangles, in an order that doesn't depend on how the mesh was built.
pub fn Mesh.triangles(self) -> List<Triangle> {
  claim every t in result { turns_left(t.a, t.b, t.c) and t.a < t.b and t.a < t.c }

  graph = @shown().graph
  var triangles = List<Triangle>()
  for vertex in @sites.vertices() {
    for spoke in graph.spokes(vertex) {
      (a, b, c) = (graph.start(spoke), graph.end(spoke), graph.apex(spoke))
      if a < b and a < c and graph.has_triangle(spoke) { triangles.push(Triangle { a, b, c }) }
    }
  }

  triangles
}

// The edges, in an order that doesn't depend on how the mesh was built. If all the points are in a
// line, these form a chain, and there are no triangles.
pub fn Mesh.edges(self) -> List<Edge> {
  graph = @shown().graph
  var edges = List<Edge>()
  for vertex in @sites.vertices() {
    for spoke in graph.spokes(vertex) {
      (from, to) = (graph.start(spoke), graph.end(spoke))
      if from < to {
        edges.push(Edge { from, to, is_pinned: @shown().is_pinned(spoke) })
      }
    }
  }

  edges
}

// A point's Voronoi cell, which pins don't affect. Repeats share one.
pub fn Mesh.cell(self, id: PointId) -> Cell? {
  voronoi.cell(@plain.graph, (try @entries.get(id)).vertex)
}

// The point that's nearest to a position, or none if the mesh is empty. A tie goes to the least
// position, and then to the oldest point.
pub fn Mesh.nearest(self, position: Point) -> PointId? {
  vertex = try @samples.nearest(@plain.graph, @sites, position)
  @sites.oldest_point(vertex) else panic("every vertex has a point")
}

// A position's natural neighbours, which pins don't affect. Their weights are positive and add up
// to 1, apart from rounding, and repeats split their vertex's equally. Outside the convex hull
// there are none.
pub fn Mesh.weights(self, position: Point) -> List<Weight> {
  near = @sites.near(position) else return []
  @split_among_repeats(sibson.weights(@plain.graph, near, position))
}

// Has `blend` combine the values of a position's natural neighbours, of which there's at least one.
// Outside the convex hull it isn't called, and the result is none.
pub fn Mesh.interpolate<T: Owned, R: Owned, E>(
  self,
  position: Point,
  blend: fn([Share<T>]) -> R fails E,
) -> R? fails E {
  @blend_by(@weights(position), blend)
}

// Where a position is on the surface, which is the mesh with its pins, flat across each triangle.
// The weights are positive and add up to 1, apart from rounding, and repeats split their vertex's
// equally. Outside the convex hull it's none.
pub fn Mesh.spot(self, position: Point) -> Spot? {
  graph = @shown().graph
  location = try leaps.locate(graph, @sites, position)
  mix = surface.mix_at(graph, location, position)
  corners = mix.map(part => graph.position(part.vertex))
  on: Feature = match location {
    :outside(_) | :apart(_) => return none
    :vertex(_) => :vertex(position)
    :edge(edge) => {
      :edge(Edge { from: corners[0], to: corners[1], is_pinned: @shown().is_pinned(edge) })
    }
    :triangle(_) => :triangle(Triangle { a: corners[0], b: corners[1], c: corners[2] })
  }

  total = F64(mix.sum(part => part.amount))
  weights = mix.map(part => (part.vertex, F64(part.amount) / total))
  Spot { on, weights: @split_among_repeats(weights) }
}

// Has `blend` combine values by the weights of a position's spot, of which there's at least one.
// Outside the convex hull it isn't called, and the result is none.
pub fn Mesh.blend_spot<T: Owned, R: Owned, E>(
  self,
  position: Point,
  blend: fn([Share<T>]) -> R fails E,
) -> R? fails E {
  @blend_by((try @spot(position)).weights, blend)
}

// The surface along a segment, in order from its start. There's one station for each exact place
// that's an end of the segment, a vertex on it or a crossing of an edge, and isn't outside the
// hull. A shared vertex has the mean of its repeats' heights.
pub fn Mesh.section<T: Owned, E>(
  self,
  from: Point,
  to: Point,
  height_of: fn(T) -> Height fails E,
) -> List<Station> fails E {
  section.stations(@shown(), @sites, from, to, vertex => @height(vertex, height_of))
}

// The surface's lines at each level, in the order asked. A vertex that's at or above a level is
// high, and a line has a corner on each edge between a high vertex and a low one. The lines' order
// doesn't depend on how the mesh was built. Each call reads the whole mesh once, so ask for all
// your levels together.
pub fn Mesh.contours<T: Owned, E>(
  self,
  levels: [Height],
  height_of: fn(T) -> Height fails E,
) -> List<List<Contour>> fails E {
  contours.trace(@shown().graph, @sites.vertices(), levels, vertex => @height(vertex, height_of))
}
