// Tests that need a mesh which users can't make. The rest are in tests/.

import ./tests/layouts { Layout }
import ./tests/model { expect_edits_agree }
import ./tests/rules { at, expect_sound }

// A mesh that's rebuilt whenever a removal or an unpinning needs any flip at all.
fn impatient_mesh() -> Mesh<Int> {
  Mesh { ..Mesh<Int>.new(), plain: Triangulation.new(patience: 0) }
}

test "a rebuild keeps each of the pins that overlap on an edge" {
  row: List<Point> = [at(-9, 9), at(-3, 9), at(3, 9), at(9, 9)]
  kite: List<Point> = [at(-8, 0), at(8, 0), at(0, -1), at(0, 1)]
  positions = row + kite + [at(0, 8), at(0, 10)]
  var mesh = impatient_mesh()
  ids = positions.map(position => mesh.insert(position, 0))
  var pins: List<(Int, Int)> = [(0, 2), (1, 3), (0, 3)]
  for (a, b) in pins { mesh.pin(ids[a], ids[b]) }

  // The kite's long diagonal has to be flipped once it's released.
  mesh.pin(ids[4], ids[5])
  expect mesh.unpin(ids[4], ids[5])

  // All three hold the middle of the row, so it stays until the last of them goes.
  while not pins.is_empty() {
    (a, b) = pins.remove(each(0..pins.size))
    expect mesh.unpin(ids[a], ids[b])
    expect_sound(mesh, positions, pins.map(((from, to)) => (positions[from], positions[to])))
  }
}

test "any edits keep the rules when rebuilds take the place of flips" (layout: Layout, seed: u32) {
  expect_edits_agree(impatient_mesh(), layout, seed)
}
