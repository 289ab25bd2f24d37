// The private steps of a mesh's edits, which keep its triangulations in step with its record of
// points and pins.

part of delaunay

// Puts a point at the vertex for a position, which is added if there's none.
fn Mesh.occupy(edit self, position: Point, id: PointId) -> Vertex {
  near = @sites.near(position)
  if near is some(vertex) and @plain.graph.position(vertex) == position {
    @sites.enter(vertex, id)
    return vertex
  }

  vertex = @sites.open(position)
  @sites.enter(vertex, id)
  @plain.insert(vertex, position, near)
  @samples.add(position)
  if edit @constrained is some(constrained) { constrained.insert(vertex, position, near) }
  vertex
}

// Takes a point from its vertex, which is removed if no others share it.
fn Mesh.vacate(edit self, vertex: Vertex, id: PointId) {
  @sites.leave(vertex, id)
  if @sites.oldest_point(vertex) is not none { return }
  position = @plain.graph.position(vertex)
  @sites.close(position)
  @plain.remove(vertex)
  @samples.remove(position)
  if edit @constrained is some(constrained) { constrained.remove(vertex) }
}

// Pins two points that have no obstacle between them.
fn Mesh.add_pin(edit self, a: PointId, b: PointId) {
  proved require a != b, @entries.has(a), @entries.has(b), not @has_pin(a, b)
  claim @has_pin(a, b) and @has_pin(b, a) and @keeps_other_pins(old self, a, b)
  claim identical(@entries, old @entries) and identical(@plain, old @plain)
  claim if (old self).pins_are_apart() and (old self).is_clear(a, @place(b), b) {
    @pins_are_apart()
  }

  @partners.get_or_insert(a, []).push(b)
  @partners.get_or_insert(b, []).push(a)
  @lay(a, b)
}

fn forget(edit partners: Map<PointId, List<PointId>>, id: PointId, partner: PointId) {
  claim every a: PointId {
    every b: PointId {
      lists(partners, a, b) == (lists(old partners, a, b) and (a != id or b != partner))
    }
  }

  claim if lists_once(old partners) { lists_once(partners) }

  partners[id].retain(other => other != partner)
  if partners[id].is_empty() { partners.swap_remove(id) }
}

// Has a pin hold the edges between its ends.
fn Mesh.lay(edit self, from: PointId, to: PointId) {
  if @constrained is none { @constrained = @plain }
  edit constrained = @constrained else panic("it has just been made")
  constrained.pin(@entries[from].vertex, @entries[to].vertex, [Pin.between(from, to)])
}

fn Mesh.lift(edit self, from: PointId, to: PointId) {
  edit constrained = @constrained else panic("the pin has been laid")
  constrained.unpin(@entries[from].vertex, @entries[to].vertex, Pin.between(from, to))
}

// A pin that would be crossed by one between two points.
fn Mesh.obstacle_between(self, a: PointId, b: PointId) -> Pin? {
  claim if result is some(pin) { @blocks(pin, a, @place(b)) }
  claim if result is none and @walks_find_pins() { @is_clear(a, @place(b), b) }

  // It's quicker to walk from the end that has fewer edges.
  if @shown().graph.is_busier(@entries[a].vertex, @entries[b].vertex) {
    @obstacle(b, @entries[a].position, a)
  } else {
    @obstacle(a, @entries[b].position, b)
  }
}

// A pin that would be crossed by one from `anchor` to the point `other`, if that were at `goal`.
// Its own pins don't count, since they'd end there too.
fn Mesh.obstacle(self, anchor: PointId, goal: Point, other: PointId) -> Pin? {
  claim if result is some(pin) {
    pin.from != other and pin.to != other and @blocks(pin, anchor, goal)
  }

  claim if result is none and @walks_find_pins() { @is_clear(anchor, goal, other) }

  start = @entries[anchor].position
  met = @shown().pins_met(@entries[anchor].vertex, goal)
  for pin in met {
    if pin.from == other or pin.to == other { continue }
    (from, to) = (@entries[pin.from].position, @entries[pin.to].position)
    if not segments_cross(start, goal, from, to) { continue }
    if not @has_pin(pin.from, pin.to) { panic("a pin that has gone holds no edges") }
    return pin
  }

  proof if @walks_find_pins() {
    prove every pin: Pin {
      if @is_listed(pin) and @blocks(pin, anchor, goal) { met.has(pin) }
    }

    @listed_pins_suffice(anchor, goal, other)
  }

  none
}
