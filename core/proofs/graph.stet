// What follows from `is_flip_of`, first for the links and then for the triangles.

part of graph

pub proof fn a_flip_keeps_the_rings(was: Graph, now: Graph, edge: Edge) {
  require was.is_linked(), now.is_flip_of(was, edge)
  claim now.is_linked()

  prove every other: Edge {
    if now.has(other) { now.is_linked_at(other) }
  } by {
    next_is_linked(was, now, edge, other)
    previous_is_linked(was, now, edge, other)
    origin_exists(was, now, edge, other)
  }
}

proof fn next_is_linked(was: Graph, now: Graph, edge: Edge, other: Edge) {
  require was.is_linked(), now.is_flip_of(was, edge), now.has(other)
  claim now.has(now.next(other)) and now.previous(now.next(other)) == other
  claim now.origin(now.next(other)) == now.origin(other)

  prove was.is_linked_at(other)

  if not was.is_beside(other, edge) {
    prove not was.is_beside(was.next(other).twin(), edge)
    prove was.next(other) != edge and was.next(other) != edge.twin()
  }
}

proof fn previous_is_linked(was: Graph, now: Graph, edge: Edge, other: Edge) {
  require was.is_linked(), now.is_flip_of(was, edge), now.has(other)
  claim now.has(now.previous(other)) and now.next(now.previous(other)) == other

  prove was.is_linked_at(other)

  if not was.is_beside(other.twin(), edge) { prove not was.is_beside(was.previous(other), edge) }
}

proof fn origin_exists(was: Graph, now: Graph, edge: Edge, other: Edge) {
  require was.is_linked(), now.is_flip_of(was, edge), now.has(other)
  claim u32(now.origin(other)) < now.nodes.size

  prove was.is_linked_at(other)
    and was.is_linked_at(was.before(edge))
    and was.is_linked_at(was.before(edge.twin()))
}

pub proof fn a_flawed_edge_is_a_diagonal(graph: Graph, edge: Edge) {
  require graph.is_triangulated(), graph.is_flawed(edge)
  claim graph.is_diagonal(edge) and graph.is_inner(edge) and graph.is_inner(edge.twin())

  spec twin = edge.twin()
  spec (a, b) = (graph.from(edge), graph.from(twin))
  spec (left, right) = (graph.from(graph.before(edge)), graph.from(graph.before(twin)))

  // The triangle on the left has three different corners.
  geometry.every_corner_turns_left(a, b, left)

  // So has the one on the right.
  geometry.every_corner_turns_left(b, a, right)

  // The two far corners differ as well, since a flip would put them in one triangle.
  geometry.a_flip_settles_its_edge(a, b, left, right)
  geometry.every_corner_turns_left(right, left, a)  // This is that triangle.
}

// The six half-edges around a flip have triangles before and after it, and its own edge is mended.
proof fn a_flip_mends_its_faces(was: Graph, now: Graph, edge: Edge, other: Edge) {
  require was.is_flawed(edge), now.is_flip_of(was, edge), was.is_beside(other, edge)
  claim was.is_inner(other) and now.is_inner(other)
  claim now.is_face(other, now.after(other), now.before(other))
  claim not now.is_flawed(edge) and not now.is_flawed(edge.twin())

  spec twin = edge.twin()
  spec (a, b) = (was.from(edge), was.from(twin))
  spec (left, right) = (was.from(was.before(edge)), was.from(was.before(twin)))
  geometry.a_flip_settles_its_edge(a, b, left, right)
  geometry.every_corner_turns_left(a, b, left)
  geometry.every_corner_turns_left(b, a, right)
  geometry.every_corner_turns_left(right, left, a)
  geometry.every_corner_turns_left(left, right, b)
  prove now.from(was.after(edge)) == b and now.from(was.before(edge)) == left
  prove now.from(was.after(twin)) == a and now.from(was.before(twin)) == right
  prove now.from(edge) == right and now.from(twin) == left
}

// Any other half-edge keeps its face.
proof fn a_flip_keeps_other_faces(was: Graph, now: Graph, edge: Edge, other: Edge) {
  require was.is_linked(), now.is_flip_of(was, edge), was.has(other), not was.is_beside(other, edge)
  claim now.after(other) == was.after(other) and now.before(other) == was.before(other)
  claim was.has(was.after(other)) and not was.is_beside(was.after(other), edge)
  claim was.has(was.before(other)) and not was.is_beside(was.before(other), edge)
  claim now.origin(other) == was.origin(other) and now.target(other) == was.target(other)
  claim now.has_ends_of(was, other) and now.from(now.before(other)) == was.from(was.before(other))

  prove was.is_linked_at(other) and was.is_linked_at(other.twin())
}

pub proof fn a_flip_keeps_the_triangles(was: Graph, now: Graph, edge: Edge) {
  require was.is_triangulated(), was.is_flawed(edge), now.is_flip_of(was, edge)
  claim now.is_triangulated() and now.has_outline_of(was)

  a_flip_keeps_the_rings(was, now, edge)
  prove every other: Edge {
    now.is_inner(other) == was.is_inner(other)
      and (if was.has(other) and not was.is_inner(other) { now.has_ends_of(was, other) })
      and if now.is_inner(other) { now.is_face(other, now.after(other), now.before(other)) }
  } by {
    if was.is_beside(other, edge) {
      a_flip_mends_its_faces(was, now, edge, other)
    } else if was.has(other) {
      a_flip_keeps_other_faces(was, now, edge, other)
      a_flip_keeps_other_faces(was, now, edge, was.after(other))
      a_flip_keeps_other_faces(was, now, edge, was.before(other))
    }
  }
}

// After a flip, only the four edges around it can have a new flaw.
pub proof fn a_flip_is_local(was: Graph, now: Graph, edge: Edge, other: Edge) {
  require was.is_linked(), was.is_flawed(edge), now.is_flip_of(was, edge), now.is_flawed(other)
  claim other != edge and other != edge.twin()
  claim was.is_flawed(other) or was.is_beside(other, edge) or was.is_beside(other.twin(), edge)

  a_flip_mends_its_faces(was, now, edge, edge)
  if not was.is_beside(other, edge) and not was.is_beside(other.twin(), edge) {
    a_flip_keeps_other_faces(was, now, edge, other)
    a_flip_keeps_other_faces(was, now, edge, other.twin())
  }
}

pub proof fn twins_share_a_flaw(graph: Graph, edge: Edge) {
  claim graph.is_flawed(edge) == graph.is_flawed(edge.twin())

  spec twin = edge.twin()
  if graph.has(edge) {
    geometry.both_ends_agree(
      graph.from(edge),
      graph.from(twin),
      graph.from(graph.before(edge)),
      graph.from(graph.before(twin)),
    )
  }
}
