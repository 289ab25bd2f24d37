// How the pins that a walk meets speak for every pair of pinned points.

part of delaunay

// A pin is listed from its older end, and it's in a segment's way whichever end comes first.
proof fn Mesh.listed_pins_suffice(self, anchor: PointId, goal: Point, other: PointId) {
  require every pin: Pin {
    if @is_listed(pin) and @blocks(pin, anchor, goal) { pin.from == other or pin.to == other }
  }

  claim @is_clear(anchor, goal, other)

  prove every a: PointId {
    every b: PointId {
      if lists(@partners, a, b) { @is_listed(Pin.between(a, b)) }
    }
  }
}
