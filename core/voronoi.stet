// Voronoi cells, which are read from the Delaunay triangulation of the points alone.

import ./borders { Border, Meeting, bisector, frame }
import ./geometry { Point, circle_depth, squared_distance }
import ./graph { Edge, Graph, Vertex }
import ./rounding { Corner }

// A piece of the perpendicular bisector of a cell's site and its neighbour, with the cell on its
// left. It has no start if it comes from infinity, and no end if it goes there. The ends of a very
// short one may round alike, so take its direction from the two sites.
pub data Side { neighbour: Point, start: Corner?, end: Corner? }

// The part of the plane that's no further from a site than from any other. Its sides run
// counterclockwise, from the one that has no start if it's unbounded. A lone site's cell has no
// sides, and one in the middle of a chain has two whole lines.
pub type Cell { pub readonly site: Point, pub readonly sides: List<Side> }

pub Cell is Equal

// A convex polygon, whose corners run counterclockwise. It's empty if it would have no area.
pub data Polygon { corners: List<Corner> }

pub fn Polygon.area(self) -> F64 {
  var twice = 0.0
  for i in 2..@corners.size {
    (a, b, c) = (@corners[0], @corners[i - 1], @corners[i])
    twice += (b.x - a.x) * (c.y - a.y) - (b.y - a.y) * (c.x - a.x)
  }

  // Rounding its corners can turn a very thin polygon over.
  twice.abs() / 2.0
}

pub fn cell(graph: Graph, vertex: Vertex) -> Cell {
  site = graph.position(vertex)
  spokes = graph.spokes(vertex).filter(spoke => has_side(graph, spoke))
  first = spokes.find_where(spoke => not graph.has_triangle(spoke.twin())) else 0
  neighbours = (spokes[first..] + spokes[..first]).map(spoke => graph.end(spoke))

  count = neighbours.size
  ends = List.filled_by(count, i => corner(site, neighbours[i], neighbours[(i + 1) % count]))
  sides = List.filled_by(count, i => {
    Side { neighbour: neighbours[i], start: ends[(i + count - 1) % count], end: ends[i] }
  })

  Cell { site, sides }
}

pub fn Cell.is_bounded(self) -> Bool { @sides.first() is some(side) and side.start is not none }

// The part of a cell that's in a rectangle, given two opposite corners of that. It's clipped
// exactly, and only then rounded.
pub fn Cell.within(self, a: Point, b: Point) -> Polygon {
  walls = frame(a, b)
  own = @sides.map(side => bisector(@site, side.neighbour))

  // One of the cell's sides can only be cut short by a wall, or by the two beside it.
  var kept = List<(Border, Meeting)>()
  for i, border in own {
    (previous, next) = (own[(i + own.size - 1) % own.size], own[(i + 1) % own.size])
    if start_of(border, [previous, next] + walls[..]) is some(start) { kept.push((border, start)) }
  }

  all = walls + own
  for wall in walls {
    // If a side runs along a wall, it has been found already.
    if kept.any(((side, _)) => side.faces_same_way(wall)) { continue }
    if start_of(wall, all) is some(start) { kept.push((wall, start)) }
  }

  kept.sort_with((first, second) => first.0.comes_before(second.0))
  Polygon { corners: kept.map(((_, start)) => start.rounded()) }
}

// Where a border's side of the region that some others enclose starts, or none if it has no side.
fn start_of(border: Border, others: [Border]) -> Meeting? {
  var start: Meeting? = none
  for other in others {
    turn = other.turn(border)
    if turn == 0 and border.is_hidden_by(other) { return none }
    if turn > 0 and (start is not some(latest) or not other.surrounds(latest)) {
      start = other.meet(border)
    }
  }

  corner = start else panic("a rectangle cuts every line short")
  if others.all(other => border.turn(other) <= 0 or other.surrounds(corner)) {
    corner
  } else {
    none
  }
}

// An edge whose two triangles share a circle joins cells that only touch at a corner.
fn has_side(graph: Graph, edge: Edge) -> Bool {
  not graph.has_triangle(edge)
    or not graph.has_triangle(edge.twin())
    or circle_depth(graph.start(edge), graph.end(edge), graph.apex(edge), graph.apex(edge.twin()))
      != 0
}

fn corner(site: Point, neighbour: Point, next: Point) -> Corner? {
  (first, second) = (bisector(site, neighbour), bisector(site, next))
  if first.turn(second) > 0 { first.meet(second).rounded() } else { none }
}

// The vertex whose cell a position is in, or the least if it's on a boundary. Any other vertex has
// a neighbour that's nearer, or else as near and lesser, since tied vertices share an empty circle
// and the least of those is joined to the rest. It's none if the search gave up, after looking at
// `max_looks` neighbours.
pub fn nearest(graph: Graph, from: Vertex, goal: Point, max_looks: Int?) -> Vertex? {
  claim result is not none or max_looks is not none

  var best = from, best_rank = rank(graph.position(from), goal), looks = 0
  loop {
    centre = best
    first = graph.edge_from(centre) else return centre
    var spoke = first
    loop {
      if looks == max_looks { return none }
      looks += 1
      rival_rank = rank(graph.end(spoke), goal)
      if rival_rank < best_rank {
        best = graph.target(spoke)
        best_rank = rival_rank
      }

      spoke = graph.next(spoke)
      if spoke == first { break }
    }

    if best == centre { return centre }
  }
}

fn rank(site: Point, goal: Point) -> (Int, Point) { (squared_distance(site, goal), site) }
