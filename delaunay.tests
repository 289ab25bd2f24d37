// Tests that need a mesh which users can't make. The rest are in tests/.

import random
import ./core/triangulation { Patience }
import ./tests/helpers/basics { at }
import ./tests/helpers/layouts { Layout }
import ./tests/judges/model { expect_edits_agree }
import ./tests/judges/triangles { expect_sound }

// A mesh that's rebuilt whenever a removal or an unpinning needs any flip at all, and that plans
// the sides of every pin that does.
fn impatient_mesh() -> Mesh<Int> {
  patience = Patience { flips_before_rebuild: 0, flips_before_plan: 0, max_unplanned_edges: 0 }
  Mesh { ..Mesh<Int>.new(), plain: Triangulation.new(patience) }
}

test "a rebuild keeps each of the pins that overlap on an edge" {
  row: List<Point> = [at(-9, 9), at(-3, 9), at(3, 9), at(9, 9)]
  kite: List<Point> = [at(-8, 0), at(8, 0), at(0, -1), at(0, 1)]
  positions = row + kite + [at(0, 8), at(0, 10)]
  var mesh = impatient_mesh()
  ids = positions.map(position => mesh.insert(position, 0))
  var pins: List<(Int, Int)> = [(0, 2), (1, 3), (0, 3)]
  for (a, b) in pins { mesh.pin(ids[a], ids[b]) }

  // The kite's long diagonal has to be flipped once it's released.
  mesh.pin(ids[4], ids[5])
  expect mesh.unpin(ids[4], ids[5])

  // All three hold the middle of the row, so it stays until the last of them goes.
  while not pins.is_empty() {
    (a, b) = pins.remove(each(0..pins.size))
    expect mesh.unpin(ids[a], ids[b])
    expect_sound(mesh, positions, pins.map(((from, to)) => (positions[from], positions[to])))
  }
}

test "a pin may pass under a tooth that hides the corners of its hole from each other" (seed: u32) {
  var rng = random.new(seed), mesh = impatient_mesh()
  hidden = at(1 + rng.below(3), 1 + rng.below(99))
  var positions = List.filled_by(4, _ => at(-1 - rng.below(150), 1 + rng.below(120)))
  positions.extend([hidden, at(-50, -1), at(50, -1)])
  for position in positions { _ = mesh.insert(position, 0) }

  pins: List<(Point, Point)> = [(at(0, 1), at(0, 100)), (at(-1000, 0), at(1000, 0))]
  for (from, to) in pins {
    (a, b) = (mesh.insert(from, 0), mesh.insert(to, 0))
    mesh.pin(a, b)
    positions.extend([from, to])
  }

  expect_sound(mesh, positions, pins)
}

test "any edits keep the rules when rebuilds take the place of flips" (layout: Layout, seed: u32) {
  expect_edits_agree(impatient_mesh(), layout, seed)
}
