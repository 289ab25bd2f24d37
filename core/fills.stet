// Three ways to fill a hole with triangles, each of which clips ears from its rim. `fill_star` and
// `fill_bays` are quick, and leave edges that may need flips. `fill_by_plan` is slower, and leaves
// none.

part of triangulation

// Triangulates a hole, all of whose rim can be seen from `centre`. Returns the new edges.
fn Triangulation.fill_star(edit self, rim: [Edge], centre: Point) -> List<Edge> {
  var added = List<Edge>(), edge = rim.first() else return []
  while added.size < rim.size - 3 {
    // An ear that doesn't cover the centre can't have any of the rim inside it.
    beyond = @graph.end(@graph.after(edge))
    if @is_ear(edge) and twice_area(@graph.start(edge), beyond, centre) >= 0 {
      diagonal = @clip(edge)
      added.push(diagonal)
      edge = @graph.before(diagonal)
    } else {
      edge = @graph.after(edge)
    }
  }

  added
}

// Fills the bays on the left of a path, as a Graham scan does, and returns the new edges. The
// path's corners have to be in sight, in order, of a point or a segment on that side.
fn Triangulation.fill_bays(edit self, path: [Edge]) -> List<Edge> {
  // Any ear will do, since flips come afterward.
  @fill_bays_where(path, may_join: (_, _) => true)
}

// The same, but it only clips an ear if `may_join` allows the edge between the ear's outer corners.
fn Triangulation.fill_bays_where(
  edit self,
  path: [Edge],
  may_join: fn(Point, Point) -> Bool,
) -> List<Edge> {
  var added = List<Edge>(), shore = List<Edge>()
  for edge in path {
    var newest = edge
    while shore.last() is some(last)
        and @is_ear(last)
        and may_join(@graph.start(last), @graph.end(newest)) {
      _ = shore.pop()
      newest = @clip(last)
      added.push(newest)
    }

    shore.push(newest)
  }

  added
}

// Triangulates the hole between a path and the edge that joins its ends. Returns the new edges.
// It takes about as long as 64 flips for each edge.
fn Triangulation.fill_by_plan(edit self, path: [Edge]) -> List<Edge> {
  wanted = @plan_side(path)
  @fill_bays_where(path, (from, to) => wanted.has((from, to)))
}

// The half-edges of a triangulation of just a path's corners, in which the path is pinned. Those
// inside its hole need no flips. The pins matter where the path hides its corners from each other.
fn Triangulation.plan_side(self, path: [Edge]) -> Set<(Point, Point)> {
  var plan = Triangulation.new(@patience), corners = Map<Point, Vertex>()
  for position in [@graph.start(path[0])] + path.map(edge => @graph.end(edge)) {
    plan.graph.place(corners.get_or_insert(position, Vertex(u32(corners.size))), position)
  }

  held = path.map(edge => (corners[@graph.start(edge)], corners[@graph.end(edge)], List<Pin>()))
  plan.build(corners.values(), held)

  var wanted = Set<(Point, Point)>()
  for position, vertex in corners {
    for spoke in plan.graph.spokes(vertex) { wanted.add((position, plan.graph.end(spoke))) }
  }

  wanted
}

// Whether the face on an edge's left has a convex corner at its end, and isn't already a triangle.
fn Triangulation.is_ear(self, edge: Edge) -> Bool {
  following = @graph.after(edge)
  twice_area(@graph.start(edge), @graph.end(edge), @graph.end(following)) > 0
    and @graph.after(following) != @graph.before(edge)
}

// Cuts off the ear at an edge's end. Returns the new edge, with the rest of the face on its left.
fn Triangulation.clip(edit self, edge: Edge) -> Edge {
  @graph.connect(edge, @graph.after(@graph.after(edge)))
}
