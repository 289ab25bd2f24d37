// What one flip does to a triangulation, and to the list of edges that may need another.

part of triangulation

proof fn a_flip_rearranges(
  first: Triangulation,
  was: Triangulation,
  now: Triangulation,
  edge: Edge,
) {
  require was.is_rearrangement_of(first), was.is_out_of_place(edge)
  require now.graph.is_flip_of(was.graph, edge), identical(now.holders, was.holders)
  claim now.is_rearrangement_of(first)

  graph.a_flip_keeps_the_triangles(was.graph, now.graph, edge)
  prove now.graph.has_outline_of(first.graph)
}

proof fn a_flip_leaves_suspects(
  was: Triangulation,
  now: Triangulation,
  edge: Edge,
  before: [Edge],
  after: [Edge],
) {
  spec twin = edge.twin()

  require was.can_restore(before), was.is_out_of_place(edge)
  require now.graph.is_flip_of(was.graph, edge), identical(now.holders, was.holders)
  require before.last() == edge
  require after
    == before[..before.size - 1] + [
      now.graph.after(edge),
      now.graph.before(edge),
      now.graph.after(twin),
      now.graph.before(twin),
    ]

  claim now.can_restore(after)

  graph.a_flip_keeps_the_triangles(was.graph, now.graph, edge)
  prove every other: Edge {
    if now.is_out_of_place(other) { after.has(other) or after.has(other.twin()) }
  } by {
    graph.a_flip_is_local(was.graph, now.graph, edge, other)
  }
}
