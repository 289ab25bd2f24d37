// The private steps of a mesh's readings, which lead from its vertices to their points and values.

part of delaunay

// The triangulation that the user sees.
fn Mesh.shown(self) -> read Triangulation {
  if @constrained is some(constrained) { constrained } else { @plain }
}

fn Mesh.height<T: Owned, E>(self, vertex: Vertex, height_of: fn(T) -> Height fails E) -> Mean
    fails E {
  ids = @sites.points(vertex)
  var sum = 0
  for id in ids { sum += height_of(@entries[id].value) }
  Mean { sum, count: ids.size }
}

fn Mesh.split_among_repeats(self, by_vertex: [(Vertex, F64)]) -> List<Weight> {
  var weights = List<Weight>()
  for (vertex, weight) in by_vertex {
    ids = @sites.points(vertex)
    for id in ids { weights.push(Weight { id, weight: weight / F64(ids.size) }) }
  }

  weights
}

fn Mesh.blend_by<T: Owned, R: Owned, E>(
  self,
  weights: [Weight],
  blend: fn([Share<T>]) -> R fails E,
) -> R? fails E {
  var shares = List<Share<T>>()
  for part in weights {
    shares.push(Share { value: @entries[part.id].value, weight: part.weight })
  }

  if shares.is_empty() { none } else { some(blend(shares)) }
}
