// The words in which claims describe a mesh.

part of delaunay

// Whether an id has been given out, and its point has gone.
internal spec fn Mesh.has_retired(self, id: PointId) -> Bool {
  id < @next_id and not @entries.has(id)
}

// Whether every point but one has the position and the value that it had before.
spec fn Mesh.keeps_other_points(self, before: Mesh<T>, changed: PointId) -> Bool {
  every id: PointId {
    id == changed
      or (@position(id) == before.position(id) and identical(@value(id), before.value(id)))
  }
}

// Whether every two points but one pair are pinned just as they were before.
spec fn Mesh.keeps_other_pins(self, before: Mesh<T>, from: PointId, to: PointId) -> Bool {
  every a: PointId {
    every b: PointId {
      (a == from and b == to) or (a == to and b == from) or @has_pin(a, b) == before.has_pin(a, b)
    }
  }
}

// Whether a point is pinned to two different points, and to no others.
spec fn Mesh.links(self, id: PointId, a: PointId, b: PointId) -> Bool {
  a != b and @has_pin(id, a) and @has_pin(id, b) and not @is_junction(id)
}

spec fn Mesh.is_junction(self, id: PointId) -> Bool {
  any a: PointId {
    any b: PointId {
      any c: PointId {
        a < b < c and @has_pin(id, a) and @has_pin(id, b) and @has_pin(id, c)
      }
    }
  }
}

// Whether a pin exists, and the segment from a point to a position would cross it.
spec fn Mesh.blocks(self, pin: Pin, anchor: PointId, goal: Point) -> Bool {
  @has_pin(pin.from, pin.to) and crosses(@place(anchor), goal, @place(pin.from), @place(pin.to))
}

// Whether that segment would cross no pins, apart from those of the point `other`. If that point is
// at the goal, nothing is left out, since segments that share an end don't cross.
spec fn Mesh.is_clear(self, anchor: PointId, goal: Point, other: PointId) -> Bool {
  every a: PointId {
    every b: PointId {
      if lists(@partners, a, b) and a != other and b != other {
        not crosses(@place(anchor), goal, @place(a), @place(b))
      }
    }
  }
}

// Whether no two pins cross. Those that share a point can't.
spec fn Mesh.pins_are_apart(self) -> Bool {
  every a: PointId {
    every b: PointId {
      if lists(@partners, a, b) { @is_clear(a, @place(b), b) }
    }
  }
}

// Whether a walk from any point to any position meets all the pins that lie across its way.
spec fn Mesh.walks_find_pins(self) -> Bool {
  every anchor, entry in @entries {
    every goal: Point {
      if @shown().pins_met(entry.vertex, goal) returns met {
        every pin: Pin {
          if @is_listed(pin) and @blocks(pin, anchor, goal) { met.has(pin) }
        }
      }
    }
  }
}

// The position of a point that's known to be in the mesh.
spec fn Mesh.place(self, id: PointId) -> Point { @position(id) else Point { x: 0, y: 0 } }

spec fn Mesh.is_listed(self, pin: Pin) -> Bool { pin.from < pin.to and @has_pin(pin.from, pin.to) }

spec fn lists(partners: Map<PointId, List<PointId>>, a: PointId, b: PointId) -> Bool {
  partners.get(a) is some(others) and others.has(b)
}

spec fn lists_once(partners: Map<PointId, List<PointId>>) -> Bool {
  every _, others in partners { others.all_distinct(other => other) }
}
