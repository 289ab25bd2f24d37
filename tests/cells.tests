import delaunay { Corner, Point, Side }
import random
import ./helpers/basics { at }
import ./helpers/layouts { Layout, add_pins, mesh_of }
import ./judges/areas { area, rectangle, site_share }
import ./judges/neighbours { expect_cells, expect_nearest }
import ./judges/plane { distinct_sorted }

test "the middle of a grid has a square cell, with no sides for its diagonal neighbours" {
  mesh = mesh_of(List.filled_by(9, i => at(i % 3, i / 3)))
  cell = try mesh.cell(mesh.ids()[4])
  expect cell.is_bounded() and cell.site == at(1, 1)
  expect cell.sides.map(side => side.neighbour).sorted() == [at(0, 1), at(1, 0), at(1, 2), at(2, 1)]
  expect cell.sides.has(Side {
    neighbour: at(2, 1),
    start: Corner { x: 1.5, y: 0.5 },
    end: Corner { x: 1.5, y: 1.5 },
  })
}

test "a side is kept even if it's so short that its ends round to the same corner" {
  neighbour = at(0, -999_999_999)
  mesh = mesh_of([at(999_999_998, 0), at(0, 0), neighbour, at(999_999_999, -999_999_998)])
  cell = try mesh.cell(mesh.ids()[0])
  side = try cell.sides.first_where(side => side.neighbour == neighbour)
  expect side.start is not none and side.start == side.end
}

test "a cell on the hull comes from infinity and goes back there" {
  mesh = mesh_of([at(0, 0), at(4, 0), at(0, 2)])
  cell = try mesh.cell(mesh.ids()[0])
  centre = Corner { x: 2.0, y: 1.0 }
  expect not cell.is_bounded()
  expect cell.sides == [
    Side { neighbour: at(4, 0), start: none, end: centre },
    Side { neighbour: at(0, 2), start: centre, end: none },
  ]
}

test "a lone point has the whole plane, and an empty mesh has no nearest point" {
  var mesh = mesh_of([at(3, 3)])
  id = mesh.ids()[0]
  expect mesh.cell(id) is some(cell) and cell.sides.is_empty() and not cell.is_bounded()
  _ = mesh.remove(id)
  expect mesh.cell(id) is none and mesh.nearest(at(3, 3)) is none
}

test "the middle of a chain has a strip for its cell" {
  mesh = mesh_of([at(0, 0), at(4, 0), at(10, 0)])
  cell = try mesh.cell(mesh.ids()[1])
  expect not cell.is_bounded()
  expect cell.sides == [
    Side { neighbour: at(0, 0), start: none, end: none },
    Side { neighbour: at(10, 0), start: none, end: none },
  ]

  part = cell.within(at(-5, -1), at(20, 1))
  expect part.corners.map(c => (c.x, c.y)) == [(7.0, -1.0), (7.0, 1.0), (2.0, 1.0), (2.0, -1.0)]
  expect part.area() == 10.0
}

test "the oldest point at a vertex is the nearest, though it arrived last" {
  var mesh = mesh_of([at(9, 9), at(0, 0), at(4, 0)])
  [a, b, c] = mesh.ids() else panic("there are three")
  expect mesh.nearest(at(2, 0)) == b
  mesh.move(a, at(0, 0))
  expect mesh.nearest(at(2, 0)) == a and mesh.nearest(at(3, 0)) == c
  _ = mesh.remove(a)
  expect mesh.nearest(at(2, 0)) == b
}

test "a cell has the sides that a search of all pairs finds, despite pins" (
  layout: Layout,
  seed: u32,
) {
  var rng = random.new(seed)
  positions = layout.picks(1 + rng.below(16), edit rng)
  var mesh = mesh_of(positions)
  add_pins(edit mesh, edit rng)
  expect_cells(mesh, positions)
}

test "the nearest point is the one that a search of all finds" (
  layout: Layout,
  seed: u32,
  far: Point,
) {
  var rng = random.new(seed)
  positions = layout.picks(1 + rng.below(25), edit rng)
  var mesh = mesh_of(positions)
  add_pins(edit mesh, edit rng)
  for goal in layout.picks(20, edit rng) + [far] { expect_nearest(mesh, positions, goal) }
}

test "a cell is cut to a rectangle, whichever corners name it" {
  mesh = mesh_of([at(0, 0), at(4, 0)])
  cell = try mesh.cell(mesh.ids()[0])
  part = cell.within(at(9, -1), at(-1, 1))
  expect part.corners.map(c => (c.x, c.y)) == [(2.0, -1.0), (2.0, 1.0), (-1.0, 1.0), (-1.0, -1.0)]
  expect part.area() == 6.0

  // These have a wall along the cell's side, or no width.
  expect cell.within(at(-1, -1), at(2, 1)) == part
  expect cell.within(at(2, -1), at(9, 1)).corners.is_empty()
  expect cell.within(at(0, -1), at(0, 1)).corners.is_empty()
}

test "the cells share out any rectangle by which site is nearest" (layout: Layout, seed: u32) {
  var rng = random.new(seed)
  sites = distinct_sorted(layout.picks(1 + rng.below(16), edit rng))
  mesh = mesh_of(sites)
  (a, b) = (layout.pick(edit rng), layout.pick(edit rng))
  whole = rectangle(at(min(a.x, b.x), min(a.y, b.y)), at(max(a.x, b.x), max(a.y, b.y)))

  // A corner may be off by a rounding error, which moves the sides on both sides of it.
  size = F64([a.x, a.y, b.x, b.y].sum(n => n.abs()))
  slack = 1e-14 * size * F64((a.x - b.x).abs() + (a.y - b.y).abs())
  var total = 0.0
  for i, id in mesh.ids() {
    part = (try mesh.cell(id)).within(a, b)
    wanted = area(site_share(sites[i], sites, whole))
    expect (part.area() - wanted).abs() <= slack and (area(part.corners) - wanted).abs() <= slack
    expect part.corners.is_empty() or part.corners.size >= 3
    total += part.area()
  }

  expect (total - area(whole)).abs() <= slack
}
