// Finds the nearest vertex without going along a row. A search moves from neighbour to neighbour,
// and one that starts at the wrong end of a row has to pass all of it. So random samples of the
// vertices are triangulated too, each a part of the one before, as in a skip list. In any layout,
// only a few vertices are likely to be nearer than the nearest in the next sample.

import ./geometry { Point }
import ./graph { Graph, Vertex }
import ./scramble { scramble }
import ./sites { Sites, z_order }
import ./triangulation { Triangulation }
import ./voronoi

// Each sample keeps one vertex in this many, so together they add about 2% to the edits.
const thinning = 64

// That's enough to thin the largest mesh down to a vertex or two.
const max_samples = 5

// Among scattered points, a search seldom has to look at more neighbours than this.
const short_search = 64

// A sample numbers its own vertices.
type Sample { sites: Sites, triangulation: Triangulation }

// The largest sample comes first.
pub type Samples { levels: List<Sample> }

pub fn Samples.new() -> Samples {
  Samples {
    levels: List.filled_by(max_samples, _ => Sample {
      sites: Sites.new(),
      triangulation: Triangulation.new(),
    }),
  }
}

// Call this for each new vertex.
pub fn Samples.add(edit self, position: Point) {
  for edit sample in @levels[..samples_with(position)] {
    near = sample.sites.near(position)
    sample.triangulation.insert(sample.sites.open(position), position, near)
  }
}

// Call this for each vertex that goes.
pub fn Samples.remove(edit self, position: Point) {
  for edit sample in @levels[..samples_with(position)] {
    sample.triangulation.remove(sample.sites.at(position) else panic("it was added"))
    sample.sites.close(position)
  }
}

// How many samples a vertex at a position is in.
fn samples_with(position: Point) -> Int {
  var bits = scramble(z_order(position)), count = 0
  while count < max_samples and bits % thinning == 0 {
    bits /= thinning
    count += 1
  }

  count
}

// The same as `voronoi.nearest`, in the Delaunay triangulation of all the vertices that have been
// added. It's none if there are none.
pub fn Samples.nearest(self, graph: Graph, sites: Sites, goal: Point) -> Vertex? {
  search(graph, sites, @levels, goal)
}

// The samples only say where to start, so the answer doesn't depend on them.
fn search(graph: Graph, sites: Sites, thinner: [Sample], goal: Point) -> Vertex? {
  decreases thinner.size

  var start = try sites.near(goal)
  if voronoi.nearest(graph, start, goal, max_looks: short_search) is some(vertex) { return vertex }

  // allow(deep-input): there are only `max_samples` samples.
  if thinner.first() is some(next)
      and search(next.triangulation.graph, next.sites, thinner[1..], goal) is some(vertex) {
    start =
      sites.at(next.triangulation.graph.position(vertex)) else panic("it's in the sample before")
  }

  voronoi.nearest(graph, start, goal, max_looks: none)
}
