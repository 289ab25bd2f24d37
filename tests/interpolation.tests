import delaunay { Edge, Mesh, Point, Share }
import random
import ./helpers/basics { at }
import ./helpers/layouts { Layout, add_pins, mesh_of }
import ./judges/areas { area, rectangle, site_share }
import ./judges/plane { distinct_sorted, is_in_hull }
import ./judges/weights { expect_weights }

// Each point's value is its index.
fn weights_by_index(mesh: Mesh<Int>, position: Point) -> List<(Int, F64)>? {
  mesh.interpolate(position, shares => shares.map(share => (copy share.value, share.weight)))
}

const square: List<Point> = [at(0, 0), at(4, 0), at(4, 4), at(0, 4)]

test "a square's corners weigh in at its centre, on a side and at a corner, but not outside" {
  mesh = mesh_of(square)
  expect weights_by_index(mesh, at(2, 2)) == [(0, 0.25), (1, 0.25), (2, 0.25), (3, 0.25)]
  expect weights_by_index(mesh, at(1, 0)) == [(0, 0.75), (1, 0.25)]
  expect weights_by_index(mesh, at(4, 4)) == [(2, 1.0)]
  expect weights_by_index(mesh, at(5, 4)) is none
    and weights_by_index(mesh_of([]), at(0, 0)) is none
}

test "a chain is interpolated along its length, and repeats split their weight" {
  mesh = mesh_of([at(0, 0), at(4, 4), at(4, 4)])
  expect weights_by_index(mesh, at(2, 2)) == [(0, 0.5), (1, 0.25), (2, 0.25)]
  expect weights_by_index(mesh, at(2, 3)) is none and weights_by_index(mesh, at(5, 5)) is none
}

test "on the hull, a spot and interpolation have the very same weights" {
  mesh = mesh_of([at(0, 0), at(3, 6), at(9, 0)])
  expect weights_by_index(mesh, at(1, 2)) == [(0, 2.0 / 3.0), (1, 1.0 / 3.0)]
  spot = try mesh.spot(at(1, 2))
  expect spot.on == :edge(Edge { from: at(0, 0), to: at(3, 6), is_pinned: false })
  expect spot.weights == mesh.weights(at(1, 2))
  expect mesh.weights(at(1, 3)).is_empty() and mesh.spot(at(1, 3)) is none
}

unique type Deed { owner: Text }
data Disputed {}

fn owner(shares: [Share<Deed>]) -> Text {
  (shares.first_where(share => share.weight > 0.5) else fail Disputed {}).value.owner
}

test "values needn't be numbers or be copied, and a blend may fail" {
  var mesh = Mesh<Deed>.new()
  _ = mesh.insert(at(0, 0), Deed { owner: "Ann" })
  _ = mesh.insert(at(4, 0), Deed { owner: "Bo" })
  expect mesh.interpolate(at(3, 0), owner) == "Bo"
  expect mesh.interpolate(at(2, 0), owner) fails Disputed {}
}

test "a weight is the area that a new cell would take" (seed: u32) {
  var rng = random.new(seed)
  fence = [at(-9, -9), at(9, -9), at(9, 9), at(-9, 9)]
  sites = distinct_sorted(fence + Layout.grid.picks(rng.below(30), edit rng))
  goal = Layout.grid.pick(edit rng)
  if sites.has(goal) { return }

  new_cell = site_share(goal, sites, rectangle(at(-99, -99), at(99, 99)))
  found = Map.of_pairs(try weights_by_index(mesh_of(sites), goal))
  for i, site in sites {
    wanted = area(site_share(site, sites, new_cell)) / area(new_cell)
    expect ((found.get(i) else 0.0) - wanted).abs() < 1e-12
  }
}

test "a weight is accurate, however thin the triangles" (layout: Layout, seed: u32) {
  var rng = random.new(seed)
  positions = layout.picks(1 + rng.below(20), edit rng)
  mesh = mesh_of(positions)
  for goal in layout.picks(5, edit rng) { expect_weights(mesh, positions, goal) }
}

test "weights balance on the position, however thin the triangles" (layout: Layout, seed: u32) {
  var rng = random.new(seed)
  positions = layout.picks(1 + rng.below(20), edit rng)
  mesh = mesh_of(positions)
  for goal in layout.picks(20, edit rng) {
    found = weights_by_index(mesh, goal)
    expect (found is not none) == is_in_hull(positions, goal)
    weights = found else continue
    expect weights.all(((_, weight)) => weight > 0.0)
    expect (weights.sum(((_, weight)) => weight) - 1.0).abs() < 1e-14

    // The last direction is across the slivers.
    for (dx, dy) in [(1, 0), (0, 1), (1, -1)] {
      moments = weights.map(((i, weight)) => {
        weight * F64(dx * (positions[i].x - goal.x) + dy * (positions[i].y - goal.y))
      })

      expect moments.sum().abs() <= 1e-14 * moments.sum(moment => moment.abs())
    }
  }
}

fn weights_by_position(mesh: Mesh<Int>, goal: Point) -> List<(Point?, F64)> {
  mesh.weights(goal).map(part => (mesh.position(part.id), part.weight))
}

test "neither pins nor the order of edits changes a bit of a weight" (layout: Layout, seed: u32) {
  var rng = random.new(seed), positions = layout.picks(1 + rng.below(20), edit rng)
  plain = mesh_of(positions)
  rng.shuffle(edit positions)
  var pinned = mesh_of(positions)
  add_pins(edit pinned, edit rng)
  for goal in layout.picks(20, edit rng) {
    expect weights_by_position(pinned, goal) == weights_by_position(plain, goal)
  }
}
