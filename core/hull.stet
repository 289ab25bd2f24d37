// Finds where a line first touches the convex hull, without going round all of it. A long outline,
// such as a road's or a circle's, can have most of a mesh's vertices.
//
// The hull's edges are the half-edges that have the outside on their left. They run clockwise, and
// a chain's go out and back. A sample of them is kept in order, so that a binary search ends a few
// edges from the right one. An edit inside the hull does nothing here.

import sorted { SortedMap }
import ./geometry { Point, max_coordinate, twice_area }
import ./graph { Edge, Graph, Vertex }
import ./scramble { scramble }

// Keeping every edge would slow the edits along an outline.
const edges_per_landmark = 64

pub type Hull {
  landmarks: SortedMap<Int, Edge> = SortedMap.new(),

  // A small hull may have no landmarks. This is none only if there are no edges.
  any_edge: Edge? = none,
}

pub fn Hull.new() -> Hull { Hull {} }

// Notes that an edge is on the hull. It replaces any that left the same vertex in the same half.
pub fn Hull.add(edit self, graph: Graph, edge: Edge) {
  @any_edge = edge
  if is_landmark(graph.origin(edge)) { _ = @landmarks.put(key(graph, edge), edge) }
}

fn Hull.forget(edit self, graph: Graph, edge: Edge) {
  if @any_edge == edge { @any_edge = none }
  if is_landmark(graph.origin(edge)) and @landmarks.get(key(graph, edge)) == edge {
    _ = @landmarks.remove(key(graph, edge))
  }
}

// Call this once a new vertex has been joined, and before any flips. The hull's edges that it has
// covered are then the far sides of its triangles.
pub fn Hull.add_vertex(edit self, graph: Graph, vertex: Vertex) {
  first = graph.edge_from(vertex) else panic("a new vertex has been joined")
  var spoke = first
  loop {
    if graph.has_triangle(spoke) {
      @forget(graph, graph.after(spoke))
    } else {
      @add(graph, spoke)
      @add(graph, graph.before(spoke))
    }

    spoke = graph.next(spoke)
    if spoke == first { return }
  }
}

// Call this before a vertex's edges are deleted, and then add those that take their place.
pub fn Hull.remove_vertex(edit self, graph: Graph, spokes: [Edge]) {
  for spoke in spokes {
    if graph.has_triangle(spoke) { continue }
    @any_edge = graph.after(spoke)
    @forget(graph, spoke)
    @forget(graph, graph.before(spoke))
  }
}

// Notes which of some edges a removal has left on the hull.
pub fn Hull.add_uncovered(edit self, graph: Graph, edges: [Edge]) {
  for edge in edges {
    if is_landmark(graph.origin(edge)) and not graph.has_triangle(edge) { @add(graph, edge) }
  }
}

// Whether the hull's edges from a vertex are kept.
fn is_landmark(vertex: Vertex) -> Bool { scramble(u32(vertex)) % edges_per_landmark == 0 }

// Keys rise clockwise. They're negative along the lower half, from the greatest vertex to the
// least, and positive along the upper half.
fn key(graph: Graph, edge: Edge) -> Int {
  start = graph.start(edge)
  rank = (start.x + max_coordinate) * (2 * max_coordinate + 1) + start.y + max_coordinate + 1
  if start < graph.end(edge) { rank } else { -rank }
}

// The edge on which the line through two different points first touches the hull, coming from
// infinitely far behind them. It leads from the line's right to its left, and either end may be on
// the line. If both are, its start comes first.
pub fn Hull.entrance(self, graph: Graph, from: Point, to: Point) -> Edge? {
  var walkers: List<Edge> = [try @any_edge]
  for half in [(Int.min_value(), -1), (1, Int.max_value())] {
    if @last_landmark(graph, half, from, to) is some(edge) { walkers.push(edge) }
  }

  // Each of these would get there, so they take turns until the nearest does.
  var stages = walkers.map(edge => stage(graph, edge, from, to))
  loop {
    for i in 0..walkers.size {
      next = graph.after(walkers[i])
      reached = stage(graph, next, from, to)
      if reached < stages[i] {
        (first, second) =
          (twice_area(from, to, graph.start(next)), twice_area(from, to, graph.end(next)))
        return if first <= 0 <= second { next } else { none }
      }

      walkers[i] = next
      stages[i] = reached
    }
  }
}

// Clockwise from the entrance, the hull moves out to the line's left (0), back across to its right
// (1), and then toward the line again (2). So this falls just once on the way round. An edge that's
// parallel to the line counts as moving left if it runs the same way.
fn stage(graph: Graph, edge: Edge, from: Point, to: Point) -> Int {
  (start, end) = (graph.start(edge), graph.end(edge))
  (before, after) = (twice_area(from, to, start), twice_area(from, to, end))
  moves_left = before < after or (before == after and (start < end) == (from < to))
  if not moves_left { 1 } else if after >= 0 { 0 } else { 2 }
}

// The last landmark in a half's range of keys that isn't past the entrance, counting from its
// first. A half turns by less than 180°, so once its stage has fallen, it can't get back to where
// it began.
fn Hull.last_landmark(self, graph: Graph, half: (Int, Int), from: Point, to: Point) -> Edge? {
  var landmarks = @landmarks.iter().at_least(half.0).at_most(half.1)
  var best = (try landmarks.next()).value, limit = half.1
  first_stage = stage(graph, best, from, to)
  loop {
    low = key(graph, best)
    var rest = @landmarks.iter().greater_than(low).at_most(limit).descending()
    high = (rest.next() else return best).key
    middle = high - (high - low) / 2
    var later = @landmarks.iter().at_least(middle)
    probe = (later.next() else panic("`high` is one")).value
    if stage(graph, probe, from, to) >= first_stage { best = probe } else { limit = middle - 1 }
  }
}
