// Judges a mesh's cells and nearest points by a search of all its points. Each function takes their
// positions in the order of the mesh's ids.

import big { Integer }
import delaunay { Corner, Mesh, Point, Side }
import ./plane { distinct_sorted, dot, turn }

pub fn expect_nearest(mesh: Mesh<Int>, positions: [Point], goal: Point) {
  best = positions.find_min_by(position => (gap(position, goal), position))
  expect mesh.nearest(goal) == best.map(index => mesh.ids()[index])
}

fn gap(a: Point, b: Point) -> Int { (a.x - b.x).pow(2) + (a.y - b.y).pow(2) }

pub fn expect_cells(mesh: Mesh<Int>, positions: [Point]) {
  sites = distinct_sorted(positions)
  for i, id in mesh.ids() {
    site = positions[i]
    cell = mesh.cell(id) else panic("every point has a cell")
    sides = cell.sides
    wanted =
      sites.filter_map(other => if other == site { none } else { plain_side(sites, site, other) })
    expect cell.site == site
    expect sides.map(side => side.neighbour).sorted() == wanted.map(side => side.neighbour)
    for k, side in sides {
      expect wanted.first_where(other => other.neighbour == side.neighbour) is some(plain)
        and is_same_corner(side.start, plain.start)
        and is_same_corner(side.end, plain.end)
      expect side.end == sides[(k + 1) % sides.size].start

      // The cell on the other side has exactly the same corners.
      expect mesh.cell(mesh.points_at(side.neighbour)[0]) is some(across)
        and across.sides.has(Side { neighbour: site, start: side.end, end: side.start })
    }
  }
}

// How far along the bisector of a and b its point that's as far from c is, in units of the distance
// from a to b, leftward from their midpoint. That's half the cotangent of the angle at c.
type Reach { over: i128, under: i128 }

fn reach(a: Point, b: Point, c: Point) -> Reach {
  Reach { over: dot(c, a, b) * turn(a, b, c).sign(), under: 2 * turn(a, b, c).abs() }
}

fn Reach.is_below(self, other: Reach) -> Bool { @over * other.under < other.over * @under }

fn Reach.corner(self, a: Point, b: Point) -> Corner {
  Corner { x: @offset(a.x + b.x, a.y - b.y), y: @offset(a.y + b.y, b.x - a.x) }
}

fn Reach.offset(self, twice_middle: Int, step: Int) -> F64 {
  numerator = Integer.from_i128(twice_middle * @under + 2 * step * @over)
  numerator.divide_to_float(Integer.from_i128(2 * @under)) else panic("it fits a float")
}

// What's left of the bisector of a and b once every other site has had its share.
fn plain_side(sites: [Point], a: Point, b: Point) -> Side? {
  var low: Reach? = none, high: Reach? = none
  for c in sites {
    if turn(a, b, c) == 0 {
      if c != a and c != b and (a < c) == (c < b) { return none }
    } else if turn(a, b, c) > 0 {
      if high is not some(limit) or reach(a, b, c).is_below(limit) { high = reach(a, b, c) }
    } else if low is not some(limit) or limit.is_below(reach(a, b, c)) {
      low = reach(a, b, c)
    }
  }

  if low is some(start) and high is some(end) and not start.is_below(end) { return none }
  Side { neighbour: b, start: low.map(f => f.corner(a, b)), end: high.map(f => f.corner(a, b)) }
}

fn is_same_corner(found: Corner?, wanted: Corner?) -> Bool {
  a = found else return wanted is none
  b = wanted else return false
  [(a.x, b.x), (a.y, b.y)].all(((p, q)) => (p - q).abs() <= 4e-16 * max(q.abs(), 1.0))
}
