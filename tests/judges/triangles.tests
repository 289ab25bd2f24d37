// Judges a mesh's triangles and edges by the words of SPEC.md.

import delaunay { Mesh, Point }
import ./plane { consecutive, distinct_sorted, hull_edges, turn }

// The pieces into which the vertices cut the pins, each from its lesser end.
fn pinned_pieces(vertices: [Point], pins: [(Point, Point)]) -> Set<(Point, Point)> {
  var pieces = Set<(Point, Point)>()
  for (a, b) in pins {
    (low, high) = if a < b { (a, b) } else { (b, a) }
    pieces.extend(consecutive(vertices.filter(v => low <= v <= high and turn(a, b, v) == 0)))
  }

  pieces
}

// Counterclockwise triangles whose sides all cancel in pairs, apart from the hull's, cover each
// place in the hull exactly once.
pub fn expect_sound<T: Owned>(mesh: Mesh<T>, positions: [Point], pins: [(Point, Point)] = []) {
  var apexes = Map<(Point, Point), Point>()
  for triangle in mesh.triangles() {
    (a, b, c) = (triangle.a, triangle.b, triangle.c)
    expect turn(a, b, c) > 0 and a < b and a < c
    for (from, to, apex) in [(a, b, c), (b, c, a), (c, a, b)] {
      expect apexes.put((from, to), apex) is none
    }
  }

  vertices = distinct_sorted(positions)
  pieces = pinned_pieces(vertices, pins)
  listed = mesh.edges()
  expect Set.of(listed.filter(edge => edge.is_pinned).map(edge => (edge.from, edge.to))) == pieces

  edges = listed.map(edge => (edge.from, edge.to)).sorted()
  if vertices.all(vertex => turn(vertices[0], vertices[vertices.size - 1], vertex) == 0) {
    expect apexes.is_empty() and edges == consecutive(vertices)
    return
  }

  var unpaired = List<(Point, Point)>(), sides = List<(Point, Point)>()
  for (a, b), left in apexes {
    if apexes.get((b, a)) is some(right) {
      if b < a { continue }
      sides.push((a, b))
      expect pieces.has((a, b)) or is_locally_delaunay(a, b, left, right)
    } else {
      sides.push(if a < b { (a, b) } else { (b, a) })
      unpaired.push((a, b))
    }
  }

  expect unpaired.sorted() == hull_edges(vertices).sorted()
  expect distinct_sorted(apexes.values()) == vertices
  expect edges == sides.sorted()
}

// In a tie, the edge has to have the least of the four points.
fn is_locally_delaunay(a: Point, b: Point, left: Point, right: Point) -> Bool {
  depth = in_circle(a, b, left, right)
  depth < 0 or (depth == 0 and [a, b].has([a, b, left, right].sorted()[0]))
}

// Positive if d is inside the circle through a counterclockwise a, b and c.
fn in_circle(a: Point, b: Point, c: Point, d: Point) -> i128 {
  [(bx, by, bz), (cx, cy, cz), (dx, dy, dz)] = [lifted(a, b), lifted(a, c), lifted(a, d)]
  cx * (by * dz - bz * dy) - bx * (cy * dz - cz * dy) - dx * (by * cz - bz * cy)
}

fn lifted(origin: Point, point: Point) -> (i128, i128, i128) {
  (x, y) = (i128(point.x - origin.x), i128(point.y - origin.y))
  (x, y, x * x + y * y)
}
