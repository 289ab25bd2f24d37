// Sibson's natural-neighbour weights. If a position were inserted, its cell would take some area
// from each of its neighbours' cells, and their weights are in proportion to those areas.

import ./geometry { Point, circle_depth, twice_area }
import ./graph { Edge, Graph, Vertex }
import ./surface { edge_amounts }
import ./walk

// The weights are positive and add up to 1, apart from rounding. Outside the hull there are none.
// The least vertex comes first, so that sums round alike however the graph was built.
pub fn weights(graph: Graph, near: Vertex, goal: Point) -> List<(Vertex, F64)> {
  match walk.locate(graph, near, goal) {
    :outside(_) | :apart(_) => []
    :vertex(vertex) => [(vertex, 1.0)]
    :edge(edge) if not graph.has_triangle(edge) or not graph.has_triangle(edge.twin()) => {
      along_hull(graph, edge, goal)
    }
    :edge(edge) | :triangle(edge) => by_area(graph, cavity_rim(graph, edge, goal), goal)
  }
}

// On the hull the areas are infinite, and in the limit the weights are linear along the edge, as a
// spot's are.
fn along_hull(graph: Graph, either_way: Edge, goal: Point) -> List<(Vertex, F64)> {
  edge = if graph.start(either_way) < graph.end(either_way) {
    either_way
  } else {
    either_way.twin()
  }

  (first, second) = edge_amounts(graph.start(edge), graph.end(edge), goal)
  total = F64(first + second)
  [(graph.origin(edge), F64(first) / total), (graph.target(edge), F64(second) / total)]
}

// The boundary of the triangles whose circles have the goal inside, counterclockwise from its least
// vertex. The triangle on the left of `seed` is one of them.
fn cavity_rim(graph: Graph, seed: Edge, goal: Point) -> List<Edge> {
  var rim = List<Edge>(), pending: List<Edge> = [graph.before(seed), graph.after(seed), seed]
  while pending.pop() is some(edge) {
    beyond = edge.twin()
    if graph.has_triangle(beyond)
        and circle_depth(graph.start(beyond), graph.end(beyond), graph.apex(beyond), goal) > 0 {
      pending.extend([graph.before(beyond), graph.after(beyond)])
    } else {
      rim.push(edge)
    }
  }

  first = rim.find_min_by(edge => graph.start(edge)) else panic("a cavity has a rim")
  rim[first..] + rim[..first]
}

fn by_area(graph: Graph, rim: [Edge], goal: Point) -> List<(Vertex, F64)> {
  areas = List.filled_by(rim.size, i => {
    area_taken(graph, rim[(i + rim.size - 1) % rim.size], rim[i], goal)
  })

  var total = 0.0
  for area in areas { total += area }
  List.filled_by(rim.size, i => (graph.origin(rim[i]), areas[i] / total))
}

// Eight times the area that the goal would take from the vertex where two edges of the rim meet.
//
// The corners of that area can be 10^27 away, so subtracting their coordinates would leave only
// noise. Instead, it's cut into a fan of triangles, from the centre of the circle through the goal
// and `arriving`. Each has its base on the bisector of one spoke. Both the base and the height are
// ratios of exact determinants, and the spoke's length cancels out of their product. So all the
// terms are positive, and each is accurate to a few rounding errors.
fn area_taken(graph: Graph, arriving: Edge, leaving: Edge, goal: Point) -> F64 {
  (previous, site) = (graph.start(arriving), graph.end(arriving))
  var total = 0.0, spoke = leaving, behind = goal
  while spoke != arriving.twin() {
    (end, ahead) = (graph.end(spoke), graph.apex(spoke))
    base = F64(circle_depth(site, end, ahead, behind))
      / (F64(twice_area(site, end, ahead)) * F64(twice_area(site, end, behind)))
    height = F64(circle_depth(previous, site, goal, end)) / F64(twice_area(previous, site, goal))
    total += (base * height).abs()
    behind = end
    spoke = graph.next(spoke)
  }

  total
}
