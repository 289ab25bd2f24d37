// Sections. An exact walk along the segment settles which stations there are and their order, and
// only then is each one rounded.

import ./geometry { Point, is_between, twice_area }
import ./graph { Graph, Vertex }
import ./heights { Mean }
import ./leaps
import ./rounding { Corner, fixed_point_quotient }
import ./sites { Sites }
import ./surface { Part }
import ./triangulation { Triangulation }
import ./walk { Location }

// A place on a section. `distance` is from the segment's start, and `is_pinned` says whether it's
// on a pinned edge, or at the end of one.
pub data Station { position: Corner, distance: F64, height: F64, is_pinned: Bool }

// A station before it's rounded.
data Stop { mix: List<Part>, is_pinned: Bool }

pub fn stations<E>(
  triangulation: Triangulation,
  sites: Sites,
  from: Point,
  to: Point,
  height_of: fn(Vertex) -> Mean fails E,
) -> List<Station> fails E {
  // A vertex may have many repeats, and be at the end of many crossed edges.
  var known = Map<Vertex, Mean>(), found = List<Station>()
  for stop in stops(triangulation, sites, from, to) {
    for part in stop.mix {
      if not known.has(part.vertex) { known[part.vertex] = height_of(part.vertex) }
    }

    // Each step of this rounds a greater number to one that's no less, so distances never fall.
    gone = offset(triangulation.graph, stop.mix, from)
    found.push(Station {
      position: offset(triangulation.graph, stop.mix, Point { x: 0, y: 0 }),
      distance: (gone.x * gone.x + gone.y * gone.y).sqrt(),
      height: heights.mixed(stop.mix.map(part => (known[part.vertex], part.amount))),
      is_pinned: stop.is_pinned,
    })
  }

  found
}

// Where a mix is, measured from an origin.
fn offset(graph: Graph, mix: [Part], origin: Point) -> Corner {
  total = mix.sum(part => part.amount)
  x = mix.sum(part => i128(part.amount) * (graph.position(part.vertex).x - origin.x))
  y = mix.sum(part => i128(part.amount) * (graph.position(part.vertex).y - origin.y))
  Corner { x: fixed_point_quotient(x, total), y: fixed_point_quotient(y, total) }
}

fn stops(triangulation: Triangulation, sites: Sites, from: Point, to: Point) -> List<Stop> {
  graph = triangulation.graph
  var location = first_location(triangulation, sites, from, to) else return []
  var found = List<Stop>()
  if stop_at(triangulation, location, from) is some(stop) { found.push(stop) }
  if from == to { return found }

  while location is not :vertex(vertex) or graph.position(vertex) != to {
    location = walk.depart(graph, location, from, to, edge => {
      mix = surface.mix_across(graph, edge, from, to)
      found.push(Stop { mix, is_pinned: triangulation.is_pinned(edge) })
      edge
    })

    if stop_at(triangulation, location, to) is some(stop) { found.push(stop) }
    if location is not :vertex(_) { break }
  }

  found
}

// The stop at a vertex, or else at one of the segment's ends, unless that's outside the hull.
fn stop_at(triangulation: Triangulation, location: Location, end: Point) -> Stop? {
  is_pinned = match location {
    :outside(_) | :apart(_) => return none
    :vertex(vertex) =>
      triangulation.graph.spokes(vertex).any(spoke => triangulation.is_pinned(spoke))
    :edge(edge) => triangulation.is_pinned(edge)
    :triangle(_) => false
  }

  Stop { mix: surface.mix_at(triangulation.graph, location, end), is_pinned }
}

// Where the walk begins, or none if the segment misses the hull. A start that's outside is never
// located, since the walk to it could cross the whole mesh.
fn first_location(triangulation: Triangulation, sites: Sites, from: Point, to: Point) -> Location? {
  graph = triangulation.graph
  near = try sites.near(from)
  if graph.edge_from(near) is none {
    only = graph.position(near)
    is_passed = twice_area(from, to, only) == 0 and is_between(from, only, to)
    return if is_passed or only == from or only == to { :vertex(near) } else { none }
  }

  // Any line will do for a segment that has no length.
  ahead = if from == to { Point { x: Int(from.x == 0), y: from.y } } else { to }
  way_in = try find_gate(triangulation, from, ahead)
  if is_before(graph, to, way_in, from < ahead) { return none }
  if is_before(graph, from, way_in, from < ahead) { return way_in }

  way_out =
    find_gate(triangulation, ahead, from) else panic("a line that enters the hull leaves it")
  if is_before(graph, from, way_out, ahead < from) { return none }
  leaps.locate(graph, sites, from)
}

// The vertex at which a whole line first touches the hull, or else the outside of the edge that it
// first crosses.
fn find_gate(triangulation: Triangulation, from: Point, to: Point) -> Location? {
  graph = triangulation.graph
  edge = try triangulation.hull.entrance(graph, from, to)
  for end in [graph.origin(edge), graph.target(edge)] {
    if twice_area(from, to, graph.position(end)) == 0 { return :vertex(end) }
  }

  :outside(edge)
}

// Whether a position on a line comes strictly before its gate. `is_rising` says whether the line
// runs toward greater points.
fn is_before(graph: Graph, position: Point, gate: Location, is_rising: Bool) -> Bool {
  match gate {
    :vertex(vertex) if is_rising => position < graph.position(vertex)
    :vertex(vertex) => position > graph.position(vertex)
    :outside(edge) => twice_area(graph.start(edge), graph.end(edge), position) > 0
    else => panic("a gate is on the hull")
  }
}
