// Large meshes that several timed scripts use, and ways to build and check them.

import delaunay { Mesh, Point, PointId, max_coordinate }
import math { tau }
import random { Rng }
import ../../tests/helpers/basics { at, at_rounded, load }

pub fn flat_mesh(positions: [Point]) -> Mesh<Int> {
  var mesh = Mesh<Int>.new()
  _ = load(edit mesh, positions)
  mesh
}

pub fn pin_in_turn(edit mesh: Mesh<Int>, line: [PointId]) {
  for i in 1..line.size {
    mesh.pin(line[i - 1], line[i]) catch e { panic("{e}") }
  }
}

pub fn pinned_edges(mesh: Mesh<Int>) -> Int { mesh.edges().count(edge => edge.is_pinned) }

pub fn twice_covered(mesh: Mesh<Int>) -> Int {
  mesh.triangles()
    .sum(t => ((t.b.x - t.a.x) * (t.c.y - t.a.y) - (t.b.y - t.a.y) * (t.c.x - t.a.x)).abs())
}

pub fn anywhere(edit rng: Rng) -> Point {
  at(
    rng.between(1 - max_coordinate, max_coordinate - 1),
    rng.between(1 - max_coordinate, max_coordinate - 1),
  )
}

const far = max_coordinate

// The corners of the whole range, counterclockwise from the least.
pub const corners = [at(-far, -far), at(far, -far), at(far, far), at(-far, far)]

// Those corners, and then points anywhere between them. Each one's value is its x.
pub fn scattered_points(count: Int, edit rng: Rng) -> List<(Point, Int)> {
  (corners + List.filled_by(count - 4, _ => anywhere(edit rng))).map(p => (p, Int(p.x)))
}

pub fn square_grid(side: Int) -> List<Point> {
  List.filled_by(side * side, i => at(i % side, i / side))
}

// Two dense rows, at y = 0 and y = 1,000.
pub fn valley_sides(count: Int) -> List<Point> {
  List.filled_by(count, i => at(i / 2, i % 2 * 1000))
}

// Points that are evenly spaced around the origin.
pub fn circle(count: Int, radius: Int) -> List<Point> {
  List.filled_by(count, i => {
    angle = tau * F64(i) / F64(count)
    at_rounded(F64(radius) * angle.cos(), F64(radius) * angle.sin())
  })
}

// Three rows, with up to `noise` added to each y. Also returns the middle row, from west to east.
pub fn road(length: Int, noise: Int = 0) -> (Mesh<Int>, List<PointId>) {
  var rng = random.new(1), mesh = Mesh<Int>.new()
  ids = mesh.insert_all(List.filled_by(3 * length, i => {
    (at(i % length * 1000, i / length * 5000 + rng.below(noise + 1)), 0)
  }))

  (mesh, ids[length..2 * length])
}
