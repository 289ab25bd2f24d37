// Meshes whose values are heights, for the tests of spots, sections and contours.

import delaunay { Mesh, Point, max_coordinate }
import random { Rng }
import ./basics { at }
import ./layouts { Layout, add_pins }

// Each point is given as x, y and its height.
pub fn ground(points: [(Int, Int, Int)]) -> Mesh<Int> {
  var mesh = Mesh<Int>.new()
  for (x, y, height) in points { _ = mesh.insert(at(x, y), height) }
  mesh
}

// West, east, south and north, with west pinned to east.
pub fn ridge() -> Mesh<Int> {
  var mesh = ground([(0, 10, 50), (80, 10, 50), (40, 0, 10), (40, 20, 20)])
  mesh.pin(mesh.ids()[0], mesh.ids()[1])
  mesh
}

pub fn unpinned_ridge() -> Mesh<Int> {
  var mesh = ridge()
  expect mesh.unpin(mesh.ids()[0], mesh.ids()[1])
  mesh
}

// A square at height 0, with a point at its centre for each of some heights.
pub fn square(centres: [Int]) -> Mesh<Int> {
  corners: List<(Int, Int, Int)> = [(0, 0, 0), (20, 0, 0), (20, 20, 0), (0, 20, 0)]
  ground(corners + centres.map(height => (10, 10, height)))
}

pub fn chain() -> Mesh<Int> { ground([(0, 0, 0), (10, 10, 10), (30, 30, 50)]) }

// Most are small, so that vertices are often just on a level.
pub fn pick_height(edit rng: Rng) -> Int {
  match rng.below(12) {
    0 => (2 * rng.below(2) - 1) * (max_coordinate - rng.below(2))
    1 => rng.between(-max_coordinate, max_coordinate)
    else => rng.below(5) - 2
  }
}

pub fn random_ground(layout: Layout, edit rng: Rng) -> Mesh<Int> {
  var mesh = Mesh<Int>.new()
  for position in layout.picks(1 + rng.below(20), edit rng) {
    _ = mesh.insert(position, pick_height(edit rng))
  }

  if rng.chance(0.7) { add_pins(edit mesh, edit rng) }
  mesh
}

// A crest that's pinned from (0, 0) to (30_000, 0), between two long rows of points. Each row is
// straight, slanted or bowed, so the crest's ends have fans of thin triangles.
pub fn embankment(edit rng: Rng) -> Mesh<Int> {
  var mesh = ground([(0, 0, 3000), (30_000, 0, 3000)]), toes = List<(Point, Int)>()
  for side in [-1, 1] {
    (slant, bow) = (rng.below(3) - 1, rng.below(2))
    for i in 1..300 {
      if rng.chance(0.1) { continue }
      toes.push((at(100 * i, side * (400 + slant * i + bow * (i - 150) * (i - 150) / 20)), 0))
    }
  }

  _ = mesh.insert_all(toes)
  mesh.pin(mesh.ids()[0], mesh.ids()[1])
  mesh
}
