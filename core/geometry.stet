// Points, and the exact predicates on which every decision in the mesh rests.

must not panic

// This is about the widest range in which `twice_area` fits an Int and `circle_depth` an i128.
pub const max_coordinate = 1_000_000_000

pub type Coordinate = Int where -max_coordinate <= it <= max_coordinate

// Points are ordered by x, and then by y. "Left" and "counterclockwise" take y to point up.
pub data Point { x: Coordinate, y: Coordinate }

Point is Ordered

// Returns none if a coordinate is out of range.
pub fn Point.of(x: Int, y: Int) -> Point? {
  claim (result is none) == (max(x, y) > 1_000_000_000 or min(x, y) < -1_000_000_000)
  claim if result is some(point) { point.x == x and point.y == y }

  Point { x: try Coordinate.of(x), y: try Coordinate.of(y) }
}

pub fn squared_distance(a: Point, b: Point) -> Int {
  claim result == gap(a, b)
  claim 0 <= result <= 8 * max_coordinate * max_coordinate

  (a.x - b.x) * (a.x - b.x) + (a.y - b.y) * (a.y - b.y)
}

// Twice the area of a triangle. It's positive if c is left of the line from a to b, and 0 if c is
// on that line.
pub fn twice_area(a: Point, b: Point, c: Point) -> Int {
  claim result == shoelace(a, b, c)
  claim -4 * max_coordinate * max_coordinate <= result <= 4 * max_coordinate * max_coordinate

  (b.x - a.x) * (c.y - a.y) - (b.y - a.y) * (c.x - a.x)
}

// For a counterclockwise triangle abc, this is positive if d is inside the circle through its
// corners, and 0 if d is on it. It's `twice_area(a, b, c)` times the amount by which the squared
// radius exceeds d's squared distance from the centre.
pub fn circle_depth(a: Point, b: Point, c: Point, d: Point) -> i128 {
  claim result == lifted_determinant(a, b, c, d)

  i128(squared_distance(a, d)) * twice_area(d, b, c)
    + i128(squared_distance(b, d)) * twice_area(d, c, a)
    + i128(squared_distance(c, d)) * twice_area(d, a, b)
}

// Whether `middle` is strictly between two points that it's in line with.
pub fn is_between(a: Point, middle: Point, b: Point) -> Bool {
  (a < middle and middle < b) or (b < middle and middle < a)
}

// Whether the segments ab and cd pass through each other. Two that only touch, or that overlap
// along one line, don't.
pub fn segments_cross(a: Point, b: Point, c: Point, d: Point) -> Bool {
  claim result == crosses(a, b, c, d)

  straddles(a, b, c, d) and straddles(c, d, a, b)
}

fn straddles(a: Point, b: Point, c: Point, d: Point) -> Bool {
  (first, second) = (twice_area(a, b, c), twice_area(a, b, d))
  (first > 0 and second < 0) or (first < 0 and second > 0)
}

// Whether the edge from a to b should give way to one between the points on its left and right.
// If all four are on one circle, the diagonal that has the least of them wins. That's the same as
// moving each point an infinitesimal way into the circle, and lesser points infinitely further, so
// ties are broken consistently however many points share a circle.
pub fn should_flip(a: Point, b: Point, left: Point, right: Point) -> Bool {
  claim result == is_not_delaunay(a, b, left, right)

  if twice_area(a, b, left) <= 0 or twice_area(b, a, right) <= 0 { return false }
  depth = circle_depth(a, b, left, right)
  depth > 0 or (depth == 0 and least(left, right) < least(a, b))
}

fn least(a: Point, b: Point) -> Point {
  if a < b { a } else { b }
}

// The textbook formulas, in arithmetic that has no limits.

spec fn shoelace(a: Point, b: Point, c: Point) -> Int {
  a.x * b.y - b.x * a.y + b.x * c.y - c.x * b.y + c.x * a.y - a.x * c.y
}

// The determinant whose rows are (x, y, x² + y², 1), expanded by its third column.
spec fn lifted_determinant(a: Point, b: Point, c: Point, d: Point) -> Int {
  lift(a) * shoelace(b, c, d)
    - lift(b) * shoelace(a, c, d)
    + lift(c) * shoelace(a, b, d)
    - lift(d) * shoelace(a, b, c)
}

spec fn lift(point: Point) -> Int { point.x * point.x + point.y * point.y }

// Each segment has the other's ends strictly on opposite sides of it.
pub spec fn crosses(a: Point, b: Point, c: Point, d: Point) -> Bool {
  opaque

  separates(a, b, c, d) and separates(c, d, a, b)
}

spec fn separates(a: Point, b: Point, c: Point, d: Point) -> Bool {
  (shoelace(a, b, c) > 0 and shoelace(a, b, d) < 0)
    or (shoelace(a, b, c) < 0 and shoelace(a, b, d) > 0)
}

// It doesn't matter which segment or which end comes first, and two that share an end don't cross.
pub proof fn crossing_is_symmetric(a: Point, b: Point, c: Point, d: Point) {
  about crosses(a, b, c, d)
  claim crosses(a, b, c, d) == crosses(c, d, a, b) and crosses(a, b, c, d) == crosses(b, a, c, d)
  claim if crosses(a, b, c, d) { a != b and a != c }
}

pub spec fn turns_left(a: Point, b: Point, c: Point) -> Bool {
  opaque

  shoelace(a, b, c) > 0
}

// Whether an edge is between two triangles, and the circle around one has the other's far corner
// inside it, or else on it and the edge lacks the least of the four corners.
pub spec fn is_not_delaunay(a: Point, b: Point, left: Point, right: Point) -> Bool {
  opaque

  depth = lifted_determinant(a, b, left, right)
  has_least = (a <= left and a <= right) or (b <= left and b <= right)
  turns_left(a, b, left)
    and turns_left(b, a, right)
    and (depth > 0 or (depth == 0 and not has_least))
}

// An edge is judged alike from both of its ends.
pub proof fn both_ends_agree(a: Point, b: Point, left: Point, right: Point) {
  claim is_not_delaunay(a, b, left, right) == is_not_delaunay(b, a, right, left)
}

// A triangle has three different corners, and turns the same way from each.
pub proof fn every_corner_turns_left(a: Point, b: Point, c: Point) {
  require turns_left(a, b, c)
  claim turns_left(b, c, a) and turns_left(c, a, b) and a != b and b != c and c != a
}

// A flip turns two triangles into two others, whose common edge is Delaunay.
pub proof fn a_flip_settles_its_edge(a: Point, b: Point, left: Point, right: Point) {
  require is_not_delaunay(a, b, left, right)
  claim turns_left(a, b, left) and turns_left(b, a, right)
  claim turns_left(right, left, a) and turns_left(left, right, b)
  claim not is_not_delaunay(right, left, a, b) and not is_not_delaunay(left, right, b, a)

  a_flip_never_folds(a, b, left, right)
  one_diagonal_wins(a, right, b, left)
  both_ends_agree(right, left, a, b)
}

// A flip leaves two counterclockwise triangles, so it never folds the mesh over.
pub proof fn a_flip_never_folds(a: Point, b: Point, left: Point, right: Point) {
  require should_flip(a, b, left, right)
  claim shoelace(right, left, a) > 0 and shoelace(left, right, b) > 0

  convex_at(a, b, left, right)
  convex_at(b, a, right, left)
}

// Measured from a, the determinant has three terms, and only the corner at a can make it positive.
proof fn convex_at(a: Point, b: Point, left: Point, right: Point) {
  require shoelace(a, b, left) > 0, shoelace(b, a, right) > 0
  require lifted_determinant(a, b, left, right) >= 0
  claim shoelace(right, left, a) > 0

  prove lifted_determinant(a, b, left, right)
    == gap(a, b) * shoelace(right, left, a)
      - gap(a, left) * shoelace(b, a, right)
      - gap(a, right) * shoelace(a, b, left)

  apart(a, b)
  apart(a, left)
  apart(a, right)
}

proof fn apart(a: Point, b: Point) {
  require a != b
  claim gap(a, b) > 0
}

spec fn gap(a: Point, b: Point) -> Int { (a.x - b.x) * (a.x - b.x) + (a.y - b.y) * (a.y - b.y) }

// Of a convex quadrilateral's two diagonals, exactly one is kept, from whichever end it's seen.
pub proof fn one_diagonal_wins(a: Point, b: Point, c: Point, d: Point) {
  require shoelace(a, b, c) > 0, shoelace(b, c, d) > 0, shoelace(c, d, a) > 0, shoelace(d, a, b) > 0
  claim should_flip(a, c, d, b) != should_flip(b, d, a, c)
  claim should_flip(a, c, d, b) == should_flip(c, a, b, d)
}

// Whether the point s/n of the way from a to b is the one t/n of the way from c to d, and is
// strictly inside both segments.
spec fn meet_at(a: Point, b: Point, c: Point, d: Point, s: Int, t: Int, n: Int) -> Bool {
  0 < s < n
    and 0 < t < n
    and a.x * (n - s) + b.x * s == c.x * (n - t) + d.x * t
    and a.y * (n - s) + b.y * s == c.y * (n - t) + d.y * t
}

// Segments that are said to cross really have a point in common, and aren't along one line.
pub proof fn a_crossing_is_real(a: Point, b: Point, c: Point, d: Point) {
  require segments_cross(a, b, c, d)

  spec s = shoelace(c, d, a).abs()
  spec t = shoelace(a, b, c).abs()
  claim meet_at(a, b, c, d, s, t, s + shoelace(c, d, b).abs()) and shoelace(a, b, c) != 0
}

// Segments that have an inner point in common, and aren't along one line, are said to cross.
pub proof fn no_crossing_is_missed(a: Point, b: Point, c: Point, d: Point, s: Int, t: Int, n: Int) {
  require meet_at(a, b, c, d, s, t, n)
  require shoelace(a, b, c) != 0 or shoelace(a, b, d) != 0
  claim segments_cross(a, b, c, d)

  balances(a, b, c, d, s, t, n)
  balances(c, d, a, b, t, s, n)
}

// The common point is on the line ab, so c's and d's distances from that line cancel there.
proof fn balances(a: Point, b: Point, c: Point, d: Point, s: Int, t: Int, n: Int) {
  require meet_at(a, b, c, d, s, t, n)
  claim (shoelace(a, b, c) > 0) == (shoelace(a, b, d) < 0)
  claim (shoelace(a, b, c) < 0) == (shoelace(a, b, d) > 0)

  prove (n - t) * shoelace(a, b, c) + t * shoelace(a, b, d) == 0
}
