// Opens a hole, where a vertex goes or a pin comes, and closes it again.

part of triangulation

// Deletes a vertex's edges, and closes the hole that they leave.
fn Triangulation.cut_out(edit self, vertex: Vertex, spokes: [Edge]) {
  gap = spokes.find_where(spoke => not @graph.has_triangle(spoke))
  if gap is not none { @hull.remove_vertex(@graph, spokes) }

  // The far sides of its triangles. On the hull they don't form a loop, so start at their one end.
  start = if gap is some(at) { at + 1 } else { 0 }
  var rim = List<Edge>()
  for i in start..start + spokes.size {
    spoke = spokes[i % spokes.size]
    if @graph.has_triangle(spoke) { rim.push(@graph.after(spoke)) }
  }

  // The middle of a chain has no triangles, and its two neighbours have to be joined.
  if rim.is_empty() and spokes is [back, forth] {
    link = @graph.connect(@graph.after(back), @graph.after(forth))
    @hull.add(@graph, link)
    @hull.add(@graph, link.twin())
  }

  for spoke in spokes { @graph.delete(spoke) }

  added = if gap is none { @fill_star(rim, @graph.position(vertex)) } else { @fill_bays(rim) }

  changed = rim + added
  if gap is not none { @hull.add_uncovered(@graph, changed) }
  @restore_or_rebuild(changed)
}

// Replaces the edges that are in a segment's way with one that some pins hold, and triangulates
// both sides. The segment starts where `first` does, which is the first edge of the hole's right
// side.
fn Triangulation.cut_through(edit self, in_way: [Edge], first: Edge, to: Vertex, pins: [Pin]) {
  require not in_way.any(edge => @is_pinned(edge))

  for edge in in_way { @graph.delete(edge) }
  right = @path_to(first, to)
  left = @path_to(@graph.after(right[right.size - 1]), @graph.origin(first))

  // Filling the right side ends with the edge along the segment.
  var added = @fill_bays(right)
  along = added.pop() else panic("a side has a corner")
  @holders[along.undirected()] = pins
  added.append(@fill_bays(left))

  // Beside a row, that leaves at most about one flip for each edge. Other shapes can leave k² / 2,
  // so a large hole that needs more is planned instead. Its rim is in the result and is never
  // flipped, so deleting the new edges opens the same hole again.
  is_large = added.size > @patience.max_unplanned_edges
  max_flips = if is_large { some(@patience.flips_before_plan * added.size) } else { none }
  if @restore(added, max_flips) { return }
  for edge in added { @graph.delete(edge) }
  _ = @restore(@fill_by_plan(right) + @fill_by_plan(left), max_flips: none)
}

// The edges around the face on the left of `first`, from that one until they reach a vertex.
fn Triangulation.path_to(self, first: Edge, end: Vertex) -> List<Edge> {
  var path: List<Edge> = [first], edge = first
  while @graph.target(edge) != end {
    edge = @graph.after(edge)
    path.push(edge)
  }

  path
}
