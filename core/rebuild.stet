// Builds a triangulation afresh, when flips would take longer.

part of triangulation

// Changing k edges can take k² flips, as when a pin between two long rows is released. There's only
// one right result, so it's safe to give up on those and start again.
fn Triangulation.restore_or_rebuild(edit self, take suspects: List<Edge>) {
  claim if (old self).can_restore(old suspects) {
    Triangulation.rebuild called or (@is_rearrangement_of(old self) and @is_delaunay())
  }

  max_flips = @patience.flips_before_rebuild * @graph.capacity()
  if not @restore(suspects, max_flips) { @rebuild() }
}

fn Triangulation.rebuild(edit self) {
  vertices = @graph.joined_vertices()
  held = @holders.map((edge, pins) => (@graph.origin(edge), @graph.target(edge), copy pins))
  @graph.delete_all_edges()
  @hull = Hull.new()
  @holders.clear()
  @build(vertices, held)
}

// Triangulates some vertices of a graph that has no edges, and pins segments between them.
fn Triangulation.build(edit self, vertices: [Vertex], held: [(Vertex, Vertex, List<Pin>)]) {
  positions = vertices.map(vertex => @graph.position(vertex))
  var previous: Vertex? = none
  for i in insertion_order(positions) {
    @insert(vertices[i], positions[i], previous)
    previous = vertices[i]
  }

  for (from, to, pins) in held { @pin(from, to, pins) }
}
