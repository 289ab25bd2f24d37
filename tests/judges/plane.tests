// The judges' plane geometry. Like everything in this folder, it shares no arithmetic with the
// package, so that one slip can't change both.

import delaunay { Point }

pub fn turn(a: Point, b: Point, c: Point) -> i128 {
  i128(a.x) * (b.y - c.y) + i128(b.x) * (c.y - a.y) + i128(c.x) * (a.y - b.y)
}

pub fn dot(origin: Point, a: Point, b: Point) -> i128 {
  i128(a.x - origin.x) * (b.x - origin.x) + i128(a.y - origin.y) * (b.y - origin.y)
}

pub fn distinct_sorted(positions: [Point]) -> List<Point> {
  var sorted = positions.sorted()
  sorted.dedup()
  sorted
}

// The convex hull's boundary, counterclockwise, with every point that's on it. A chain's goes out
// and back.
pub fn hull_edges(positions: [Point]) -> List<(Point, Point)> {
  sorted = distinct_sorted(positions)
  half_hull(sorted) + half_hull(sorted.reversed())
}

pub fn is_in_hull(sites: [Point], goal: Point) -> Bool {
  hull_edges(sites).all(((a, b)) => turn(a, b, goal) >= 0)
    and sites.any(site => site <= goal)
    and sites.any(site => site >= goal)
}

fn half_hull(points: [Point]) -> List<(Point, Point)> {
  var kept = List<Point>()
  for point in points {
    while kept is [.., a, b] and turn(a, b, point) < 0 { _ = kept.pop() }
    kept.push(point)
  }

  consecutive(kept)
}

pub fn consecutive(points: [Point]) -> List<(Point, Point)> {
  List.filled_by(max(points.size - 1, 0), i => (points[i], points[i + 1]))
}

// Whether two segments meet at one point that's strictly inside both, by solving for that point.
pub fn cross(first: (Point, Point), second: (Point, Point)) -> Bool {
  ((a, b), (c, d)) = (first, second)
  whole = i128(b.x - a.x) * (d.y - c.y) - i128(b.y - a.y) * (d.x - c.x)
  along_first = i128(c.x - a.x) * (d.y - c.y) - i128(c.y - a.y) * (d.x - c.x)
  along_second = i128(c.x - a.x) * (b.y - a.y) - i128(c.y - a.y) * (b.x - a.x)
  [along_first, along_second].all(along => 0 < along * whole.sign() < whole.abs())
}
