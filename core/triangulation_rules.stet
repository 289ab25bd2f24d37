// The words in which claims describe a triangulation.

part of triangulation

// Whether an edge isn't pinned, and isn't locally Delaunay either.
spec fn Triangulation.is_out_of_place(self, edge: Edge) -> Bool {
  @graph.is_flawed(edge) and not @is_pinned(edge)
}

spec fn Triangulation.is_delaunay(self) -> Bool {
  every edge: Edge { not @is_out_of_place(edge) }
}

// Whether the faces are triangles, and some edges are in use.
spec fn Triangulation.can_flip(self, suspects: [Edge]) -> Bool {
  @graph.is_triangulated() and every edge in suspects { @graph.has(edge) }
}

// Whether those also include each edge that's out of place.
spec fn Triangulation.can_restore(self, suspects: [Edge]) -> Bool {
  @can_flip(suspects) and every edge: Edge {
    if @is_out_of_place(edge) { suspects.has(edge) or suspects.has(edge.twin()) }
  }
}

// Whether counterclockwise triangles fill the same outline, and no pinned edge has moved.
spec fn Triangulation.is_rearrangement_of(self, was: Triangulation) -> Bool {
  @graph.is_triangulated()
    and @graph.has_outline_of(was.graph)
    and identical(@holders, was.holders)
    and every edge: Edge {
      if was.graph.has(edge) and was.is_pinned(edge) { @graph.has_ends_of(was.graph, edge) }
    }
}

// Whether this is a constrained Delaunay triangulation, as it should be between edits.
spec fn Triangulation.is_settled(self) -> Bool {
  @graph.is_triangulated() and @is_delaunay() and every edge, _ in @holders { @graph.has(edge) }
}

spec fn Triangulation.holds(self, pin: Pin, edge: Edge) -> Bool {
  @holders.get(edge.undirected()) is some(pins) and pins.has(pin)
}

// Whether every pin but one still holds its edges, and those are where they were.
spec fn Triangulation.keeps_pins_of(self, was: Triangulation, released: Pin) -> Bool {
  every edge: Edge {
    every pin: Pin {
      if pin != released and was.holds(pin, edge) {
        @holds(pin, edge) and @graph.has_ends_of(was.graph, edge)
      }
    }
  }
}
