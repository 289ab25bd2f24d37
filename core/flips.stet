// Flips edges until a triangulation is the constrained Delaunay one.

part of triangulation

fn Triangulation.needs_flip(self, edge: Edge) -> Bool {
  claim if @graph.has(edge) { result == @is_out_of_place(edge) }

  should_flip(@graph.start(edge), @graph.end(edge), @graph.apex(edge), @graph.apex(edge.twin()))
    and not @is_pinned(edge)
}

// Only the edges that face a new vertex can need a flip, and each flip gives it another spoke. So
// one turn around the vertex is enough.
fn Triangulation.restore_around(edit self, vertex: Vertex) {
  spec is_ready = (old @graph).is_triangulated()
    and (old @graph).edge_from(vertex) is some(edge)
    and (old @graph).has(edge)
  claim if is_ready { @is_rearrangement_of(old self) }

  first = @graph.edge_from(vertex) else panic("a new vertex has been joined")
  var spoke = first
  loop {
    invariant if is_ready { @is_rearrangement_of(old self) and @graph.has(spoke) }

    facing = @graph.after(spoke)
    prove if is_ready {
      @graph.is_linked_at(spoke) and @graph.is_linked_at(spoke.twin())
    }

    if @needs_flip(facing) {
      spec was = self
      @graph.flip(facing)
      proof if is_ready {
        graph.a_flawed_edge_is_a_diagonal(was.graph, facing)
        a_flip_rearranges(old self, was, self, facing)
      }
    } else {
      spoke = @graph.next(spoke)
      if spoke == first { return }
    }
  }
}

// Flips edges until none needs it, given all those that may need it now. Returns false if it gave
// up.
fn Triangulation.restore(edit self, take suspects: List<Edge>, max_flips: Int?) -> Bool {
  spec is_ready = (old self).can_flip(old suspects)
  spec has_all = (old self).can_restore(old suspects)
  claim if is_ready { @is_rearrangement_of(old self) }
  claim if has_all and result { @is_delaunay() }
  claim result or max_flips is not none

  var flips = 0
  while suspects.pop() is some(edge) {
    invariant if is_ready { @is_rearrangement_of(old self) and @can_flip(suspects) }
    invariant if has_all { @can_restore(suspects) }

    if not @needs_flip(edge) {
      proof graph.twins_share_a_flaw(@graph, edge)
      continue
    }

    if flips == max_flips { return false }
    flips += 1
    spec was = self
    spec rest = suspects
    @graph.flip(edge)
    twin = edge.twin()
    suspects.extend([
      @graph.after(edge),
      @graph.before(edge),
      @graph.after(twin),
      @graph.before(twin),
    ])

    proof if is_ready {
      graph.a_flawed_edge_is_a_diagonal(was.graph, edge)
      a_flip_rearranges(old self, was, self, edge)
      if has_all {
        a_flip_leaves_suspects(was, self, edge, rest + [edge], suspects)
      }
    }
  }

  true
}
