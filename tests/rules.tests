// Judges a mesh by the words of SPEC.md. It shares no arithmetic with the package.

import delaunay { Mesh, Point }

pub fn turn(a: Point, b: Point, c: Point) -> i128 {
  i128(a.x) * (b.y - c.y) + i128(b.x) * (c.y - a.y) + i128(c.x) * (a.y - b.y)
}

// Positive if d is inside the circle through a counterclockwise a, b and c.
fn in_circle(a: Point, b: Point, c: Point, d: Point) -> i128 {
  [(bx, by, bz), (cx, cy, cz), (dx, dy, dz)] = [lifted(a, b), lifted(a, c), lifted(a, d)]
  cx * (by * dz - bz * dy) - bx * (cy * dz - cz * dy) - dx * (by * cz - bz * cy)
}

fn lifted(origin: Point, point: Point) -> (i128, i128, i128) {
  (x, y) = (i128(point.x - origin.x), i128(point.y - origin.y))
  (x, y, x * x + y * y)
}

pub fn distinct_sorted(positions: [Point]) -> List<Point> {
  var sorted = positions.sorted()
  sorted.dedup()
  sorted
}

// The convex hull's boundary, counterclockwise, with every point that's on it. A chain's goes out
// and back.
pub fn hull_edges(positions: [Point]) -> List<(Point, Point)> {
  sorted = distinct_sorted(positions)
  half_hull(sorted) + half_hull(sorted.reversed())
}

pub fn is_in_hull(sites: [Point], goal: Point) -> Bool {
  hull_edges(sites).all(((a, b)) => turn(a, b, goal) >= 0)
    and sites.any(site => site <= goal)
    and sites.any(site => site >= goal)
}

fn half_hull(points: [Point]) -> List<(Point, Point)> {
  var kept = List<Point>()
  for point in points {
    while kept is [.., a, b] and turn(a, b, point) < 0 { _ = kept.pop() }
    kept.push(point)
  }

  consecutive(kept)
}

fn consecutive(points: [Point]) -> List<(Point, Point)> {
  List.filled_by(max(points.size - 1, 0), i => (points[i], points[i + 1]))
}

// Whether two segments meet at one point that's strictly inside both, by solving for that point.
pub fn cross(first: (Point, Point), second: (Point, Point)) -> Bool {
  ((a, b), (c, d)) = (first, second)
  whole = i128(b.x - a.x) * (d.y - c.y) - i128(b.y - a.y) * (d.x - c.x)
  along_first = i128(c.x - a.x) * (d.y - c.y) - i128(c.y - a.y) * (d.x - c.x)
  along_second = i128(c.x - a.x) * (b.y - a.y) - i128(c.y - a.y) * (b.x - a.x)
  [along_first, along_second].all(along => 0 < along * whole.sign() < whole.abs())
}

// The pieces into which the vertices cut the pins, each from its lesser end.
fn pinned_pieces(vertices: [Point], pins: [(Point, Point)]) -> Set<(Point, Point)> {
  var pieces = Set<(Point, Point)>()
  for (a, b) in pins {
    (low, high) = if a < b { (a, b) } else { (b, a) }
    pieces.extend(consecutive(vertices.filter(v => low <= v <= high and turn(a, b, v) == 0)))
  }

  pieces
}

// Counterclockwise triangles whose sides all cancel in pairs, apart from the hull's, cover each
// place in the hull exactly once.
pub fn expect_sound<T: Owned>(mesh: Mesh<T>, positions: [Point], pins: [(Point, Point)] = []) {
  var apexes = Map<(Point, Point), Point>()
  for triangle in mesh.triangles() {
    (a, b, c) = (triangle.a, triangle.b, triangle.c)
    expect turn(a, b, c) > 0 and a < b and a < c
    for (from, to, apex) in [(a, b, c), (b, c, a), (c, a, b)] {
      expect apexes.put((from, to), apex) is none
    }
  }

  vertices = distinct_sorted(positions)
  pieces = pinned_pieces(vertices, pins)
  listed = mesh.edges()
  expect Set.of(listed.filter(edge => edge.is_pinned).map(edge => (edge.from, edge.to))) == pieces

  edges = listed.map(edge => (edge.from, edge.to)).sorted()
  if vertices.all(vertex => turn(vertices[0], vertices[vertices.size - 1], vertex) == 0) {
    expect apexes.is_empty() and edges == consecutive(vertices)
    return
  }

  var unpaired = List<(Point, Point)>(), sides = List<(Point, Point)>()
  for (a, b), left in apexes {
    if apexes.get((b, a)) is some(right) {
      if b < a { continue }
      sides.push((a, b))
      expect pieces.has((a, b)) or is_locally_delaunay(a, b, left, right)
    } else {
      sides.push(if a < b { (a, b) } else { (b, a) })
      unpaired.push((a, b))
    }
  }

  expect unpaired.sorted() == hull_edges(vertices).sorted()
  expect distinct_sorted(apexes.values()) == vertices
  expect edges == sides.sorted()
}

// In a tie, the edge has to have the least of the four points.
fn is_locally_delaunay(a: Point, b: Point, left: Point, right: Point) -> Bool {
  depth = in_circle(a, b, left, right)
  depth < 0 or (depth == 0 and [a, b].has([a, b, left, right].sorted()[0]))
}
