// Half-planes, and the corners where their edges meet. A corner is an exact fraction until it's
// handed to the user.

must not panic

import ./geometry { Point, max_coordinate }
import ./rounding { Corner, fixed_point_quotient }

const max_limit = 2 * max_coordinate * max_coordinate
const max_numerator: i128 = 4 * i128(max_limit) * max_coordinate

type Step = Int where -2 * max_coordinate <= it <= 2 * max_coordinate
type Limit = Int where -max_limit <= it <= max_limit
type Numerator = i128 where -max_numerator <= it <= max_numerator

// The half-plane where 2 * (dx * x + dy * y) <= limit. So (dx, dy) points out of it.
pub type Border { dx: Step, dy: Step, limit: Limit }

// The position (x / 2w, y / 2w).
pub type Meeting { x: Numerator, y: Numerator, w: Int } where w > 0

// The half-plane that's at least as near to `site` as to `neighbour`.
pub fn bisector(site: Point, neighbour: Point) -> Border {
  Border { dx: neighbour.x - site.x, dy: neighbour.y - site.y, limit: norm(neighbour) - norm(site) }
}

fn norm(point: Point) -> Int { point.x * point.x + point.y * point.y }

// The sides of the rectangle that has two opposite corners.
pub fn frame(a: Point, b: Point) -> List<Border> {
  [
    Border { dx: 1, dy: 0, limit: 2 * max(a.x, b.x) },
    Border { dx: 0, dy: 1, limit: 2 * max(a.y, b.y) },
    Border { dx: -1, dy: 0, limit: -2 * min(a.x, b.x) },
    Border { dx: 0, dy: -1, limit: -2 * min(a.y, b.y) },
  ]
}

// Positive if `next` could come after this border, counterclockwise around a convex region.
pub fn Border.turn(self, next: Border) -> Int { @dx * next.dy - @dy * next.dx }

// Orders borders by the way that they face, counterclockwise from the x axis.
pub fn Border.comes_before(self, other: Border) -> Bool {
  if @faces_up() != other.faces_up() { @faces_up() } else { @turn(other) > 0 }
}

pub fn Border.faces_same_way(self, other: Border) -> Bool {
  @turn(other) == 0 and @faces_up() == other.faces_up()
}

fn Border.faces_up(self) -> Bool { @dy > 0 or (@dy == 0 and @dx > 0) }

// Whether a parallel border keeps this one from being a side of a region that has some area.
pub fn Border.is_hidden_by(self, other: Border) -> Bool {
  mine = i128(@limit) * (other.dx.abs() + other.dy.abs())
  theirs = i128(other.limit) * (@dx.abs() + @dy.abs())
  if @faces_same_way(other) { theirs < mine } else { mine + theirs <= 0 }
}

// Whether a position is strictly inside the half-plane.
pub fn Border.surrounds(self, corner: Meeting) -> Bool {
  corner.x * @dx + corner.y * @dy < i128(@limit) * corner.w
}

pub fn Border.meet(self, next: Border) -> Meeting {
  require @turn(next) > 0
  claim is_on(result, self) and is_on(result, next)

  Meeting {
    x: i128(@limit) * next.dy - i128(next.limit) * @dy,
    y: i128(next.limit) * @dx - i128(@limit) * next.dx,
    w: @turn(next),
  }
}

pub fn Meeting.rounded(self) -> Corner {
  Corner { x: fixed_point_quotient(@x, 2 * i128(@w)), y: fixed_point_quotient(@y, 2 * i128(@w)) }
}

// Where the bisectors of a triangle's sides meet is equally far from its corners.
pub proof fn a_corner_is_equidistant(site: Point, first: Point, second: Point) {
  require bisector(site, first).turn(bisector(site, second)) > 0

  spec corner = bisector(site, first).meet(bisector(site, second))
  claim scaled_gap(corner, site) == scaled_gap(corner, first)
  claim scaled_gap(corner, site) == scaled_gap(corner, second)
}

spec fn is_on(corner: Meeting, border: Border) -> Bool {
  border.dx * corner.x + border.dy * corner.y == border.limit * corner.w
}

// The squared distance, times (2w)².
spec fn scaled_gap(corner: Meeting, point: Point) -> Int {
  (corner.x - 2 * corner.w * point.x) * (corner.x - 2 * corner.w * point.x)
    + (corner.y - 2 * corner.w * point.y) * (corner.y - 2 * corner.w * point.y)
}
