// Keeps a graph triangulated as vertices and pins come and go. Each edit first makes any valid
// triangulation, and then flips edges until it's the constrained Delaunay one.

part holes, fills, flips, rebuild, triangulation_rules, proofs/triangulation

import ./geometry { Point, should_flip, twice_area }
import ./graph { Edge, Graph, Vertex }
import ./hull { Hull }
import ./sites { PointId, insertion_order }
import ./walk

// Flips are the quickest way to mend most edits, but changing k edges can take k² of them. These
// say when an edit gives up on them. Tests lower them, so that small meshes are treated as large
// ones are.
pub data Patience {
  // A removal or an unpinning may take this many flips for each of the mesh's edges, and then
  // builds it afresh. The two take about as long.
  flips_before_rebuild: Size = 16,

  // A pin may take this many flips for each edge that it adds, and then fills its hole by a plan.
  flips_before_plan: Size = 2,

  // A hole that takes no more edges than this is never planned, since its flips are few at worst.
  max_unplanned_edges: Size = 256,
}

// A pinned segment. `from` is the older point.
pub data Pin { from: PointId, to: PointId }

pub fn Pin.between(a: PointId, b: PointId) -> Pin { Pin { from: min(a, b), to: max(a, b) } }

pub type Triangulation {
  pub readonly graph: Graph,
  pub readonly hull: Hull,

  // The pins along each pinned edge. A pin that passes through vertices holds several edges, and
  // pins that overlap share some.
  holders: Map<Edge, List<Pin>>,

  patience: Patience,
}

pub fn Triangulation.new(patience: Patience = Patience {}) -> Triangulation {
  Triangulation { graph: Graph.new(), hull: Hull.new(), holders: Map(), patience }
}

pub fn Triangulation.is_pinned(self, edge: Edge) -> Bool { @holders.has(edge.undirected()) }

// Adds a vertex at a position that has none. `near` is any other vertex, if there is one.
pub fn Triangulation.insert(edit self, vertex: Vertex, position: Point, near: Vertex?) {
  @graph.place(vertex, position)
  from = near else return
  location = walk.locate(@graph, from, position)
  match location {
    :vertex(_) => panic("repeats share a vertex")
    :apart(only) => _ = @graph.join(only, vertex)
    :triangle(corner) | :outside(corner) => @fan_out(@graph.extend(corner, vertex).twin())
    :edge(edge) => {
      rest = @graph.split(edge, vertex)
      if @holders.get(edge.undirected()) is some(pins) { @holders[rest.undirected()] = pins }
      if @is_ear(rest) { _ = @clip(rest) }
      if @is_ear(edge.twin()) { _ = @clip(edge.twin()) }
    }
  }

  if location is not :triangle(_) { @hull.add_vertex(@graph, vertex) }
  @restore_around(vertex)
}

// Removes a vertex at which no pin ends. Pins that pass through it stay.
pub fn Triangulation.remove(edit self, vertex: Vertex) {
  spokes = @graph.spokes(vertex)
  match spokes.filter(spoke => @is_pinned(spoke)) {
    [] => @cut_out(vertex, spokes)
    [back, forth] => {
      (from, to) = (@graph.target(back), @graph.target(forth))
      pins = @holders[back.undirected()]
      @holders.swap_remove(back.undirected())
      @holders.swap_remove(forth.undirected())
      if spokes.all(spoke => @graph.has_triangle(spoke)) {
        // Closing the hole without the pins could take k² flips, which laying them would undo.
        @cut_through(spokes, @graph.after(back), to, pins)
      } else {
        @cut_out(vertex, spokes)
        @pin(from, to, pins)
      }
    }
    else => panic("pins that pass through one vertex are in line, since they don't cross")
  }
}

// Makes edges of the segment between two vertices, and has some pins hold them. The segment
// mustn't cross a pin.
pub fn Triangulation.pin(edit self, a: Vertex, b: Vertex, pins: [Pin]) {
  (from, to) = @quieter_first(a, b)
  var vertex = from
  while vertex != to {
    var crossed = List<Edge>()
    reached = @next_stop(vertex, to, edge => {
      crossed.push(edge)
      edge
    })

    if crossed.is_empty() {
      @holders.get_or_insert(@edge_between(vertex, reached).undirected(), []).extend(pins)
    } else {
      // allow(may-not-terminate): a plan lacks the corners on the pin's other side, so it's smaller.
      @cut_through(crossed, @graph.before(crossed[0].twin()), reached, pins)
    }

    vertex = reached
  }
}

// Releases the edges that a pin holds between two vertices.
pub fn Triangulation.unpin(edit self, a: Vertex, b: Vertex, pin: Pin) {
  claim if (old self).is_settled() {
    Triangulation.rebuild called
      or (@is_settled() and @graph.has_outline_of(old @graph) and @keeps_pins_of(old self, pin))
  }

  (from, to) = @quieter_first(a, b)
  var vertex = from, suspects = List<Edge>()
  while vertex != to {
    // Only a released edge can be out of place, and each of those is a suspect.
    invariant every edge, _ in old @holders { @holders.has(edge) or suspects.has(edge) }
    invariant every edge, _ in @holders { (old @holders).has(edge) }
    invariant every edge: Edge {
      every other: Pin {
        if other != pin { @holds(other, edge) == (old self).holds(other, edge) }
      }
    }

    reached = @next_stop(vertex, to, _ => panic("a pin runs along edges"))
    edge = @edge_between(vertex, reached).undirected()
    @holders[edge].retain(holder => holder != pin)
    if @holders[edge].is_empty() {
      @holders.swap_remove(edge)
      suspects.push(edge)
    }

    vertex = reached
  }

  prove if (old self).is_settled() { @can_restore(suspects) }
  @restore_or_rebuild(suspects)
}

// The pins on the edges that a segment crosses, and on those that branch off it at the vertices
// that it passes through. So every pin that it would cross is there, along with some that it only
// touches. Those that it overlaps aren't, since each of its edges may have thousands.
pub fn Triangulation.pins_met(self, from: Vertex, goal: Point) -> List<Pin> {
  var vertex = from, met = List<Edge>()
  while @graph.position(vertex) != goal {
    if vertex != from {
      here = @graph.position(vertex)
      for spoke in @graph.spokes(vertex) {
        if twice_area(here, goal, @graph.end(spoke)) != 0 { met.push(spoke) }
      }
    }

    location = walk.advance(@graph, vertex, goal, edge => {
      met.push(edge)
      edge
    })

    :vertex(reached) = location else break
    vertex = reached
  }

  var pins = List<Pin>()
  for edge in met {
    if @holders.get(edge.undirected()) is some(holders) { pins.extend(holders) }
  }

  pins
}

// Joins a vertex that has just one edge to every other vertex that it can see.
fn Triangulation.fan_out(edit self, spoke: Edge) {
  var leaving = spoke, arriving = spoke.twin()
  while @is_ear(leaving) { leaving = @clip(leaving) }
  while @is_ear(@graph.before(arriving)) { arriving = @clip(@graph.before(arriving)) }
}

// A walk searches the edges of the vertex that it leaves, and not those of the one where it ends.
fn Triangulation.quieter_first(self, a: Vertex, b: Vertex) -> (Vertex, Vertex) {
  if @graph.is_busier(a, b) { (b, a) } else { (a, b) }
}

// The next vertex on the segment between two others.
fn Triangulation.next_stop(self, from: Vertex, to: Vertex, on_cross: fn(Edge) -> Edge) -> Vertex {
  :vertex(reached) = walk.advance(@graph, from, @graph.position(to), on_cross)
    else panic("a walk toward a vertex stops at a vertex")
  reached
}

fn Triangulation.edge_between(self, from: Vertex, to: Vertex) -> Edge {
  if @graph.spoke_toward(from, @graph.position(to)) is some(spoke) and @graph.target(spoke) == to {
    return spoke
  }

  panic("the vertices are neighbours")
}
