// Small sets of positions, each of which is awkward in its own way.

import delaunay { Mesh, Point, max_coordinate }
import random { Rng }
import ./basics { at }

pub type Layout =
  | tiny_grid
  | grid
  | widest_grid
  | rough_corners
  | line
  | circle
  | sliver
  | scattered

// Twelve points on the circle of radius 5, and its centre.
const wheel = [
  (5, 0),
  (4, 3),
  (3, 4),
  (0, 5),
  (-3, 4),
  (-4, 3),
  (-5, 0),
  (-4, -3),
  (-3, -4),
  (0, -5),
  (3, -4),
  (4, -3),
  (0, 0),
]

pub fn Layout.pick(self, edit rng: Rng) -> Point {
  far = max_coordinate
  match self {
    :tiny_grid => at(rng.below(3), rng.below(3))
    :grid => at(rng.below(7) - 3, rng.below(7) - 3)
    :widest_grid => at((rng.below(5) - 2) * (far / 2), (rng.below(5) - 2) * (far / 2))
    :rough_corners => {
      at((rng.below(3) - 1) * (far - rng.below(3)), (rng.below(3) - 1) * (far - rng.below(3)))
    }
    :line => {
      step = rng.below(12)
      at(2 * step + Int(rng.chance(0.08)), -3 * step)
    }
    :circle => {
      (x, y) = wheel[rng.below(wheel.size)]
      at(x * (far / 5), y * (far / 5))
    }
    :sliver => {
      along = rng.below(2 * far - 2) - far
      at(along, along + rng.below(3))
    }
    :scattered => at(rng.below(1000), rng.below(1000))
  }
}

pub fn Layout.picks(self, count: Int, edit rng: Rng) -> List<Point> {
  List.filled_by(count, _ => @pick(edit rng))
}

// Each point's value is its index in the list of positions, which also is its id's in `ids()`.
pub fn mesh_of(positions: [Point]) -> Mesh<Int> {
  var mesh = Mesh<Int>.new()
  for i, position in positions { _ = mesh.insert(position, i) }
  mesh
}

// Tries some pins at random, and keeps those that don't cross.
pub fn add_pins(edit mesh: Mesh<Int>, edit rng: Rng) {
  ids = mesh.ids()
  for id in ids {
    mesh.pin(id, ids[rng.below(ids.size)]) catch _ {}
  }
}
