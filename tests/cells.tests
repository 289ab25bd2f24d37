import big { Integer }
import delaunay { Corner, Mesh, Point, Side }
import random
import ./areas { area, rectangle, site_share }
import ./layouts { Layout, add_pins, mesh_of }
import ./rules { at, distinct_sorted, turn }

test "the middle of a grid has a square cell, with no sides for its diagonal neighbours" {
  mesh = mesh_of(List.filled_by(9, i => at(i % 3, i / 3)))
  cell = try mesh.cell(mesh.ids()[4])
  expect cell.is_bounded() and cell.site == at(1, 1)
  expect cell.sides.map(side => side.neighbour).sorted() == [at(0, 1), at(1, 0), at(1, 2), at(2, 1)]
  expect cell.sides.has(Side {
    neighbour: at(2, 1),
    start: Corner { x: 1.5, y: 0.5 },
    end: Corner { x: 1.5, y: 1.5 },
  })
}

test "a cell on the hull comes from infinity and goes back there" {
  mesh = mesh_of([at(0, 0), at(4, 0), at(0, 2)])
  cell = try mesh.cell(mesh.ids()[0])
  centre = Corner { x: 2.0, y: 1.0 }
  expect not cell.is_bounded()
  expect cell.sides == [
    Side { neighbour: at(4, 0), start: none, end: centre },
    Side { neighbour: at(0, 2), start: centre, end: none },
  ]
}

test "a lone point has the whole plane, and an empty mesh has no nearest point" {
  var mesh = mesh_of([at(3, 3)])
  id = mesh.ids()[0]
  expect mesh.cell(id) is some(cell) and cell.sides.is_empty() and not cell.is_bounded()
  _ = mesh.remove(id)
  expect mesh.cell(id) is none and mesh.nearest(at(3, 3)) is none
}

fn gap(a: Point, b: Point) -> Int { (a.x - b.x).pow(2) + (a.y - b.y).pow(2) }

// How far along the bisector of a and b its point that's as far from c is, in units of the distance
// from a to b, leftward from their midpoint. That's half the cotangent of the angle at c.
type Fraction { over: i128, under: i128 }

fn reach(a: Point, b: Point, c: Point) -> Fraction {
  dot = i128(a.x - c.x) * (b.x - c.x) + i128(a.y - c.y) * (b.y - c.y)
  Fraction { over: dot * turn(a, b, c).sign(), under: 2 * turn(a, b, c).abs() }
}

fn Fraction.is_below(self, other: Fraction) -> Bool { @over * other.under < other.over * @under }

fn Fraction.corner(self, a: Point, b: Point) -> Corner {
  Corner { x: @offset(a.x + b.x, a.y - b.y), y: @offset(a.y + b.y, b.x - a.x) }
}

fn Fraction.offset(self, twice_middle: Int, step: Int) -> F64 {
  numerator = Integer.from_i128(twice_middle * @under + 2 * step * @over)
  numerator.divide_to_float(Integer.from_i128(2 * @under)) else panic("it fits a float")
}

// What's left of the bisector of a and b once every other site has had its share.
fn plain_side(sites: [Point], a: Point, b: Point) -> Side? {
  var low: Fraction? = none, high: Fraction? = none
  for c in sites {
    if turn(a, b, c) == 0 {
      if c != a and c != b and (a < c) == (c < b) { return none }
    } else if turn(a, b, c) > 0 {
      if high is not some(limit) or reach(a, b, c).is_below(limit) { high = reach(a, b, c) }
    } else if low is not some(limit) or limit.is_below(reach(a, b, c)) {
      low = reach(a, b, c)
    }
  }

  if low is some(start) and high is some(end) and not start.is_below(end) { return none }
  Side { neighbour: b, start: low.map(f => f.corner(a, b)), end: high.map(f => f.corner(a, b)) }
}

fn is_close(found: Corner?, wanted: Corner?) -> Bool {
  a = found else return wanted is none
  b = wanted else return false
  [(a.x, b.x), (a.y, b.y)].all(((p, q)) => (p - q).abs() <= 4e-16 * max(q.abs(), 1.0))
}

test "a cell has the sides that a search of all pairs finds, despite pins" (
  layout: Layout,
  seed: u32,
) {
  var rng = random.new(seed)
  positions = layout.picks(1 + rng.below(16), edit rng)
  sites = distinct_sorted(positions)
  var mesh = mesh_of(positions)
  add_pins(edit mesh, edit rng)
  for i, id in mesh.ids() {
    site = positions[i]
    sides = (try mesh.cell(id)).sides
    wanted =
      sites.filter_map(other => if other == site { none } else { plain_side(sites, site, other) })
    expect sides.map(side => side.neighbour).sorted() == wanted.map(side => side.neighbour)
    for k, side in sides {
      plain = try wanted.first_where(other => other.neighbour == side.neighbour)
      expect is_close(side.start, plain.start) and is_close(side.end, plain.end)
      expect side.end == sides[(k + 1) % sides.size].start

      // The cell on the other side has exactly the same corners.
      across = try mesh.cell(mesh.points_at(side.neighbour)[0])
      expect across.sides.has(Side { neighbour: site, start: side.end, end: side.start })
    }
  }
}

test "the nearest point is the one that a search of all finds" (
  layout: Layout,
  seed: u32,
  far: Point,
) {
  var rng = random.new(seed)
  positions = layout.picks(1 + rng.below(25), edit rng)
  var mesh = mesh_of(positions)
  add_pins(edit mesh, edit rng)
  for goal in layout.picks(20, edit rng) + [far] {
    best = try positions.find_min_by(position => (gap(position, goal), position))
    expect mesh.nearest(goal) == mesh.ids()[best]
  }
}

test "a cell is cut to a rectangle, whichever corners name it" {
  mesh = mesh_of([at(0, 0), at(4, 0)])
  cell = try mesh.cell(mesh.ids()[0])
  part = cell.within(at(9, -1), at(-1, 1))
  expect part.corners.map(c => (c.x, c.y)) == [(2.0, -1.0), (2.0, 1.0), (-1.0, 1.0), (-1.0, -1.0)]
  expect part.area() == 6.0

  // These have a wall along the cell's side, or no width.
  expect cell.within(at(-1, -1), at(2, 1)) == part
  expect cell.within(at(2, -1), at(9, 1)).corners.is_empty()
  expect cell.within(at(0, -1), at(0, 1)).corners.is_empty()
}

test "the cells share out any rectangle by which site is nearest" (layout: Layout, seed: u32) {
  var rng = random.new(seed)
  sites = distinct_sorted(layout.picks(1 + rng.below(16), edit rng))
  mesh = mesh_of(sites)
  (a, b) = (layout.pick(edit rng), layout.pick(edit rng))
  whole = rectangle(at(min(a.x, b.x), min(a.y, b.y)), at(max(a.x, b.x), max(a.y, b.y)))

  // A corner may be off by a rounding error, which moves the sides on both sides of it.
  size = F64([a.x, a.y, b.x, b.y].sum(n => n.abs()))
  slack = 1e-14 * size * F64((a.x - b.x).abs() + (a.y - b.y).abs())
  var total = 0.0
  for i, id in mesh.ids() {
    part = (try mesh.cell(id)).within(a, b)
    wanted = area(site_share(sites[i], sites, whole))
    expect (part.area() - wanted).abs() <= slack and (area(part.corners) - wanted).abs() <= slack
    expect part.corners.is_empty() or part.corners.size >= 3
    total += part.area()
  }

  expect (total - area(whole)).abs() <= slack
}
