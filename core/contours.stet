// Contour lines. One pass over the mesh files each edge under the levels that cross it, and then
// each level looks only at its own edges.
//
// A crossed edge is always taken from its high end to its low one. A line that keeps the high side
// on its left then runs into the triangle on that edge's left.

import ./graph { Edge, Graph, Vertex }
import ./heights { Height, Mean }
import ./rounding { Corner }

// A line of at least two corners, with the high ground on its left. An open one runs from the hull
// to the hull. A closed one goes on from its last corner to its first, which isn't repeated.
pub data Contour { corners: List<Corner>, is_closed: Bool }

// Each level's lines. Their order, and where a closed one starts, follow the order of `vertices`.
pub fn trace<E>(
  graph: Graph,
  vertices: [Vertex],
  levels: [Height],
  height_of: fn(Vertex) -> Mean fails E,
) -> List<List<Contour>> fails E {
  var relief = Relief { means: List.filled(graph.vertex_capacity(), none) }
  for vertex in vertices { relief.means[u32(vertex)] = height_of(vertex) }

  var rising = levels.sorted()
  rising.dedup()

  var is_pending = List.filled(2 * graph.capacity(), false), found = Map<Height, List<Contour>>()
  for i, edges in relief.crossed_edges(graph, vertices, rising) {
    found[rising[i]] = relief.lines(graph, rising[i], edges, edit is_pending)
  }

  levels.map(level => found[level])
}

// The heights, by vertex number. A number that isn't in use has none.
type Relief { means: List<Mean?> }

fn Relief.height(self, vertex: Vertex) -> Mean {
  @means[u32(vertex)] else panic("every vertex has a height")
}

// For each level, the edges that lead down through it.
fn Relief.crossed_edges(
  self,
  graph: Graph,
  vertices: [Vertex],
  rising: [Height],
) -> List<List<Edge>> {
  var reached = List.filled(@means.size, 0)
  for vertex in vertices {
    reached[u32(vertex)] = @height(vertex).levels_reached(rising)
  }

  var crossed = List.filled(rising.size, List<Edge>())
  for vertex in vertices {
    for spoke in graph.spokes(vertex) {
      (low, high) = (reached[u32(graph.target(spoke))], reached[u32(vertex)])

      // A chain has no lines, however many levels its edges pass through.
      if low < high and (graph.has_triangle(spoke) or graph.has_triangle(spoke.twin())) {
        for i in low..high { crossed[i].push(spoke) }
      }
    }
  }

  crossed
}

// The lines through a level's edges. `is_pending` is all false before and after, so the levels
// share it.
fn Relief.lines(
  self,
  graph: Graph,
  level: Height,
  edges: [Edge],
  edit is_pending: [Bool],
) -> List<Contour> {
  for edge in edges { is_pending[u32(edge)] = true }

  // Open lines are followed first, from where they come in. Any edges left are on closed ones.
  var lines = List<Contour>()
  for first in edges.filter(edge => not graph.has_triangle(edge.twin())) + edges {
    if not is_pending[u32(first)] { continue }
    path = @path_from(graph, level, first)
    for edge in path { is_pending[u32(edge)] = false }

    is_closed = graph.has_triangle(first.twin())
    corners = @corners(graph, level, path, is_closed)
    if corners.size > 1 { lines.push(Contour { corners, is_closed }) }
  }

  lines
}

// The edges that a line crosses, until it leaves the hull or comes back to the first.
fn Relief.path_from(self, graph: Graph, level: Height, first: Edge) -> List<Edge> {
  claim if graph.is_triangulated() and @leads_down(graph, first, level) {
    every edge in result { @leads_down(graph, edge, level) }
  }

  // It never stops inside the hull.
  claim result.first() == first
  claim result.last() is some(last)
    and (not graph.has_triangle(last) or @way_out(graph, level, last) == first)

  var path: List<Edge> = [first], edge = first
  while graph.has_triangle(edge) {
    invariant path.first() == first and path.last() == edge

    edge = @way_out(graph, level, edge)
    if edge == first { break }
    path.push(edge)
  }

  path
}

// The edge by which a line leaves the triangle that it has entered.
fn Relief.way_out(self, graph: Graph, level: Height, way_in: Edge) -> Edge {
  claim if graph.is_triangulated()
      and graph.has_triangle(way_in)
      and @leads_down(graph, way_in, level) {
    @leads_down(graph, result, level)
      and (result.twin() == graph.after(way_in) or result.twin() == graph.before(way_in))
  }

  apex = graph.target(graph.next(way_in))
  if @height(apex).reaches(level) { graph.after(way_in).twin() } else { graph.next(way_in) }
}

// A corner for each edge, but just one for a run of edges whose high end is on the level.
fn Relief.corners(
  self,
  graph: Graph,
  level: Height,
  path: [Edge],
  is_closed: Bool,
) -> List<Corner> {
  var corners = List<Corner>()
  var previous: Vertex? = if is_closed { graph.origin(path[path.size - 1]) } else { none }
  for edge in path {
    top = graph.origin(edge)
    (high, low) = (@height(top), @height(graph.target(edge)))
    if previous == top and high.is_at(level) { continue }
    corners.push(heights.corner_at(level, graph.start(edge), high, graph.end(edge), low))
    previous = top
  }

  corners
}

// Whether a half-edge is in use, and leads from a high vertex to a low one.
spec fn Relief.leads_down(self, graph: Graph, edge: Edge, level: Height) -> Bool {
  graph.has(edge)
    and @is_high(graph.origin(edge), level)
    and not @is_high(graph.target(edge), level)
}

spec fn Relief.is_high(self, vertex: Vertex, level: Height) -> Bool {
  @means.get(u32(vertex)) is some(some(mean)) and mean.sum >= level * mean.count
}
