// Keeps a graph triangulated as vertices and pins come and go. Each edit first makes any valid
// triangulation, and then flips edges until it's the constrained Delaunay one.

part triangulation_rules, proofs/triangulation

import ./geometry { Point, should_flip, twice_area }
import ./graph { Edge, Graph, Vertex }
import ./hull { Hull }
import ./sites { PointId, insertion_order }
import ./walk

// Flipping each edge this many times takes about as long as building the triangulation again.
const flips_per_rebuilt_edge = 16

// A pinned segment. `from` is the older point.
pub data Pin { from: PointId, to: PointId }

pub fn Pin.between(a: PointId, b: PointId) -> Pin { Pin { from: min(a, b), to: max(a, b) } }

pub type Triangulation {
  pub readonly graph: Graph,
  pub readonly hull: Hull,

  // The pins along each pinned edge. A pin that passes through vertices holds several edges, and
  // pins that overlap share some.
  holders: Map<Edge, List<Pin>>,

  // How many flips an edit may take for each edge before it builds afresh instead. Tests lower
  // this, so that small meshes are treated as large ones are.
  patience: Size,
}

pub fn Triangulation.new(patience: Size = flips_per_rebuilt_edge) -> Triangulation {
  Triangulation { graph: Graph.new(), hull: Hull.new(), holders: Map(), patience }
}

pub fn Triangulation.is_pinned(self, edge: Edge) -> Bool { @holders.has(edge.undirected()) }

// Adds a vertex at a position that has none. `near` is any other vertex, if there is one.
pub fn Triangulation.insert(edit self, vertex: Vertex, position: Point, near: Vertex?) {
  @graph.place(vertex, position)
  from = near else return
  location = walk.locate(@graph, from, position)
  match location {
    :vertex(_) => panic("repeats share a vertex")
    :apart(only) => _ = @graph.join(only, vertex)
    :triangle(corner) | :outside(corner) => @fan_out(@graph.extend(corner, vertex).twin())
    :edge(edge) => {
      rest = @graph.split(edge, vertex)
      if @holders.get(edge.undirected()) is some(pins) { @holders[rest.undirected()] = pins }
      if @is_ear(rest) { _ = @clip(rest) }
      if @is_ear(edge.twin()) { _ = @clip(edge.twin()) }
    }
  }

  if location is not :triangle(_) { @hull.add_vertex(@graph, vertex) }
  @restore_around(vertex)
}

// Removes a vertex at which no pin ends. Pins that pass through it stay.
pub fn Triangulation.remove(edit self, vertex: Vertex) {
  spokes = @graph.spokes(vertex)
  match spokes.filter(spoke => @is_pinned(spoke)) {
    [] => @cut_out(vertex, spokes)
    [back, forth] => {
      (from, to) = (@graph.target(back), @graph.target(forth))
      pins = @holders[back.undirected()]
      @holders.swap_remove(back.undirected())
      @holders.swap_remove(forth.undirected())
      if spokes.all(spoke => @graph.has_triangle(spoke)) {
        // Closing the hole without the pins could take k² flips, which laying them would undo.
        @cut_through(spokes, @graph.after(back), to, pins)
      } else {
        @cut_out(vertex, spokes)
        @pin(from, to, pins)
      }
    }
    else => panic("pins that pass through one vertex are in line, since they don't cross")
  }
}

// Makes edges of the segment between two vertices, and has some pins hold them. The segment
// mustn't cross a pin.
pub fn Triangulation.pin(edit self, a: Vertex, b: Vertex, pins: [Pin]) {
  (from, to) = @quieter_first(a, b)
  var vertex = from
  while vertex != to {
    var crossed = List<Edge>()
    reached = @next_stop(vertex, to, edge => crossed.push(edge))
    if crossed.is_empty() {
      @holders.get_or_insert(@edge_between(vertex, reached).undirected(), []).extend(pins)
    } else {
      // allow(may-not-terminate): a plan lacks the corners on the pin's other side, so it's smaller.
      @cut_through(crossed, @graph.before(crossed[0].twin()), reached, pins)
    }

    vertex = reached
  }
}

// Releases the edges that a pin holds between two vertices.
pub fn Triangulation.unpin(edit self, a: Vertex, b: Vertex, pin: Pin) {
  claim if (old self).is_settled() {
    Triangulation.rebuild called
      or (@is_settled() and @graph.has_outline_of(old @graph) and @keeps_pins_of(old self, pin))
  }

  (from, to) = @quieter_first(a, b)
  var vertex = from, suspects = List<Edge>()
  while vertex != to {
    // Only a released edge can be out of place, and each of those is a suspect.
    invariant every edge, _ in old @holders { @holders.has(edge) or suspects.has(edge) }
    invariant every edge, _ in @holders { (old @holders).has(edge) }
    invariant every edge: Edge {
      every other: Pin {
        if other != pin { @holds(other, edge) == (old self).holds(other, edge) }
      }
    }

    reached = @next_stop(vertex, to, _ => panic("a pin runs along edges"))
    edge = @edge_between(vertex, reached).undirected()
    @holders[edge].retain(holder => holder != pin)
    if @holders[edge].is_empty() {
      @holders.swap_remove(edge)
      suspects.push(edge)
    }

    vertex = reached
  }

  prove if (old self).is_settled() { @can_restore(suspects) }
  @restore_or_rebuild(suspects)
}

// The pins on the edges that a segment crosses, and on those that branch off it at the vertices
// that it passes through. So every pin that it would cross is there, along with some that it only
// touches. Those that it overlaps aren't, since each of its edges may have thousands.
pub fn Triangulation.pins_met(self, from: Vertex, goal: Point) -> List<Pin> {
  var vertex = from, met = List<Edge>()
  while @graph.position(vertex) != goal {
    if vertex != from {
      here = @graph.position(vertex)
      for spoke in @graph.spokes(vertex) {
        if twice_area(here, goal, @graph.end(spoke)) != 0 { met.push(spoke) }
      }
    }

    :vertex(reached) = walk.advance(@graph, vertex, goal, edge => met.push(edge)) else break
    vertex = reached
  }

  var pins = List<Pin>()
  for edge in met {
    if @holders.get(edge.undirected()) is some(holders) { pins.extend(holders) }
  }

  pins
}

// A walk searches the edges of the vertex that it leaves, and not those of the one where it ends.
fn Triangulation.quieter_first(self, a: Vertex, b: Vertex) -> (Vertex, Vertex) {
  if @graph.is_busier(a, b) { (b, a) } else { (a, b) }
}

// The next vertex on the segment between two others.
fn Triangulation.next_stop(self, from: Vertex, to: Vertex, on_cross: fn(Edge)) -> Vertex {
  :vertex(reached) = walk.advance(@graph, from, @graph.position(to), on_cross)
    else panic("a walk toward a vertex stops at a vertex")
  reached
}

fn Triangulation.edge_between(self, from: Vertex, to: Vertex) -> Edge {
  if @graph.spoke_toward(from, @graph.position(to)) is some(spoke) and @graph.target(spoke) == to {
    return spoke
  }

  panic("the vertices are neighbours")
}

// Replaces the edges that are in a segment's way with one that some pins hold, and triangulates
// both sides. The segment starts where `first` does, which is the first edge of the hole's right
// side.
fn Triangulation.cut_through(edit self, in_way: [Edge], first: Edge, to: Vertex, pins: [Pin]) {
  require not in_way.any(edge => @is_pinned(edge))

  for edge in in_way { @graph.delete(edge) }
  right = @path_to(first, to)
  left = @path_to(@graph.after(right[right.size - 1]), @graph.origin(first))

  // Filling the right side ends with the edge along the segment.
  var added = @fill_bays(right, (_, _) => true)
  along = added.pop() else panic("a side has a corner")
  @holders[along.undirected()] = pins
  added.append(@fill_bays(left, (_, _) => true))

  // Beside a row, that leaves at most about one flip for each edge. Other shapes can leave k² / 2,
  // so a large hole that needs more is planned instead. Its rim is in the result and is never
  // flipped, so deleting the new edges opens the same hole again.
  is_large = added.size > 16 * @patience
  if @restore(added, max_flips: if is_large { @patience * added.size / 8 } else { none }) { return }
  for edge in added { @graph.delete(edge) }
  _ = @restore(@fill_by_plan(right) + @fill_by_plan(left), max_flips: none)
}

// Triangulates the hole between a path and the edge that joins its ends. Returns the new edges.
// It takes about as long as 4 * patience flips for each edge.
fn Triangulation.fill_by_plan(edit self, path: [Edge]) -> List<Edge> {
  wanted = @plan_side(path)
  @fill_bays(path, (from, to) => wanted.has((from, to)))
}

// The half-edges of a triangulation of just a path's corners, in which the path is pinned. Those
// inside its hole need no flips. The pins matter where the path hides its corners from each other.
fn Triangulation.plan_side(self, path: [Edge]) -> Set<(Point, Point)> {
  var plan = Triangulation.new(@patience), corners = Map<Point, Vertex>()
  for position in [@graph.start(path[0])] + path.map(edge => @graph.end(edge)) {
    plan.graph.place(corners.get_or_insert(position, Vertex(u32(corners.size))), position)
  }

  held = path.map(edge => (corners[@graph.start(edge)], corners[@graph.end(edge)], List<Pin>()))
  plan.build(corners.values(), held)

  var wanted = Set<(Point, Point)>()
  for position, vertex in corners {
    for spoke in plan.graph.spokes(vertex) { wanted.add((position, plan.graph.end(spoke))) }
  }

  wanted
}

// The edges around the face on the left of `first`, from that one until they reach a vertex.
fn Triangulation.path_to(self, first: Edge, end: Vertex) -> List<Edge> {
  var path: List<Edge> = [first], edge = first
  while @graph.target(edge) != end {
    edge = @graph.after(edge)
    path.push(edge)
  }

  path
}

// Deletes a vertex's edges, and closes the hole that they leave.
fn Triangulation.cut_out(edit self, vertex: Vertex, spokes: [Edge]) {
  gap = spokes.find_where(spoke => not @graph.has_triangle(spoke))
  if gap is not none { @hull.remove_vertex(@graph, spokes) }

  // The far sides of its triangles. On the hull they don't form a loop, so start at their one end.
  start = if gap is some(at) { at + 1 } else { 0 }
  var rim = List<Edge>()
  for i in start..start + spokes.size {
    spoke = spokes[i % spokes.size]
    if @graph.has_triangle(spoke) { rim.push(@graph.after(spoke)) }
  }

  // The middle of a chain has no triangles, and its two neighbours have to be joined.
  if rim.is_empty() and spokes is [back, forth] {
    link = @graph.connect(@graph.after(back), @graph.after(forth))
    @hull.add(@graph, link)
    @hull.add(@graph, link.twin())
  }

  for spoke in spokes { @graph.delete(spoke) }

  added = if gap is none {
    @fill_star(rim, @graph.position(vertex))
  } else {
    @fill_bays(rim, (_, _) => true)
  }

  changed = rim + added
  if gap is not none { @hull.add_uncovered(@graph, changed) }
  @restore_or_rebuild(changed)
}

// Triangulates a hole, all of whose rim can be seen from `centre`. Returns the new edges.
fn Triangulation.fill_star(edit self, rim: [Edge], centre: Point) -> List<Edge> {
  var added = List<Edge>(), edge = rim.first() else return []
  while added.size < rim.size - 3 {
    // An ear that doesn't cover the centre can't have any of the rim inside it.
    beyond = @graph.end(@graph.after(edge))
    if @is_ear(edge) and twice_area(@graph.start(edge), beyond, centre) >= 0 {
      diagonal = @clip(edge)
      added.push(diagonal)
      edge = @graph.before(diagonal)
    } else {
      edge = @graph.after(edge)
    }
  }

  added
}

// Fills the bays on the left of a path, as a Graham scan does, and returns the new edges. It only
// adds those that `may_join` allows. The path's corners have to be in sight, in order, of a point
// or a segment on that side.
fn Triangulation.fill_bays(
  edit self,
  path: [Edge],
  may_join: fn(Point, Point) -> Bool,
) -> List<Edge> {
  var added = List<Edge>(), shore = List<Edge>()
  for edge in path {
    var newest = edge
    while shore.last() is some(last)
        and @is_ear(last)
        and may_join(@graph.start(last), @graph.end(newest)) {
      _ = shore.pop()
      newest = @clip(last)
      added.push(newest)
    }

    shore.push(newest)
  }

  added
}

// Joins a vertex that has just one edge to every other vertex that it can see.
fn Triangulation.fan_out(edit self, spoke: Edge) {
  var leaving = spoke, arriving = spoke.twin()
  while @is_ear(leaving) { leaving = @clip(leaving) }
  while @is_ear(@graph.before(arriving)) { arriving = @clip(@graph.before(arriving)) }
}

// Whether the face on an edge's left has a convex corner at its end, and isn't already a triangle.
fn Triangulation.is_ear(self, edge: Edge) -> Bool {
  following = @graph.after(edge)
  twice_area(@graph.start(edge), @graph.end(edge), @graph.end(following)) > 0
    and @graph.after(following) != @graph.before(edge)
}

// Cuts off the ear at an edge's end. Returns the new edge, with the rest of the face on its left.
fn Triangulation.clip(edit self, edge: Edge) -> Edge {
  @graph.connect(edge, @graph.after(@graph.after(edge)))
}

fn Triangulation.needs_flip(self, edge: Edge) -> Bool {
  claim if @graph.has(edge) { result == @is_out_of_place(edge) }

  should_flip(@graph.start(edge), @graph.end(edge), @graph.apex(edge), @graph.apex(edge.twin()))
    and not @is_pinned(edge)
}

// Only the edges that face a new vertex can need a flip, and each flip gives it another spoke. So
// one turn around the vertex is enough.
fn Triangulation.restore_around(edit self, vertex: Vertex) {
  spec is_ready = (old @graph).is_triangulated()
    and (old @graph).edge_from(vertex) is some(edge)
    and (old @graph).has(edge)
  claim if is_ready { @is_rearrangement_of(old self) }

  first = @graph.edge_from(vertex) else panic("a new vertex has been joined")
  var spoke = first
  loop {
    invariant if is_ready { @is_rearrangement_of(old self) and @graph.has(spoke) }

    facing = @graph.after(spoke)
    prove if is_ready {
      @graph.is_linked_at(spoke) and @graph.is_linked_at(spoke.twin())
    }

    if @needs_flip(facing) {
      spec was = self
      @graph.flip(facing)
      proof if is_ready {
        graph.a_flawed_edge_is_a_diagonal(was.graph, facing)
        a_flip_rearranges(old self, was, self, facing)
      }
    } else {
      spoke = @graph.next(spoke)
      if spoke == first { return }
    }
  }
}

// Flips edges until none needs it, given all those that may need it now. Returns false if it gave
// up.
fn Triangulation.restore(edit self, take suspects: List<Edge>, max_flips: Int?) -> Bool {
  spec is_ready = (old self).can_flip(old suspects)
  spec has_all = (old self).can_restore(old suspects)
  claim if is_ready { @is_rearrangement_of(old self) }
  claim if has_all and result { @is_delaunay() }
  claim result or max_flips is not none

  var flips = 0
  while suspects.pop() is some(edge) {
    invariant if is_ready { @is_rearrangement_of(old self) and @can_flip(suspects) }
    invariant if has_all { @can_restore(suspects) }

    if not @needs_flip(edge) {
      proof graph.twins_share_a_flaw(@graph, edge)
      continue
    }

    if flips == max_flips { return false }
    flips += 1
    spec was = self
    spec rest = suspects
    @graph.flip(edge)
    twin = edge.twin()
    suspects.extend([
      @graph.after(edge),
      @graph.before(edge),
      @graph.after(twin),
      @graph.before(twin),
    ])

    proof if is_ready {
      graph.a_flawed_edge_is_a_diagonal(was.graph, edge)
      a_flip_rearranges(old self, was, self, edge)
      if has_all {
        a_flip_leaves_suspects(was, self, edge, rest + [edge], suspects)
      }
    }
  }

  true
}

// Changing k edges can take k² flips, as when a pin between two long rows is released. There's only
// one right result, so it's safe to give up on those and start again.
fn Triangulation.restore_or_rebuild(edit self, take suspects: List<Edge>) {
  claim if (old self).can_restore(old suspects) {
    Triangulation.rebuild called or (@is_rearrangement_of(old self) and @is_delaunay())
  }

  if not @restore(suspects, max_flips: @patience * @graph.capacity()) { @rebuild() }
}

fn Triangulation.rebuild(edit self) {
  vertices = @graph.joined_vertices()
  held = @holders.map((edge, pins) => (@graph.origin(edge), @graph.target(edge), copy pins))
  @graph.delete_all_edges()
  @hull = Hull.new()
  @holders.clear()
  @build(vertices, held)
}

// Triangulates some vertices of a graph that has no edges, and pins segments between them.
fn Triangulation.build(edit self, vertices: [Vertex], held: [(Vertex, Vertex, List<Pin>)]) {
  positions = vertices.map(vertex => @graph.position(vertex))
  var previous: Vertex? = none
  for i in insertion_order(positions) {
    @insert(vertices[i], positions[i], previous)
    previous = vertices[i]
  }

  for (from, to, pins) in held { @pin(from, to, pins) }
}
