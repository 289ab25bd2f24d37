// What the tests and the timed scripts both use. Scripts can import this, since it's a .stet file.

import delaunay { Mesh, Point, PointId, Share }

pub fn at(x: Int, y: Int) -> Point { Point.of(x, y) else panic("a test's points are in range") }

// The position that's nearest to a pair of floats.
pub fn at_rounded(x: F64, y: F64) -> Point { at(rounded(x), rounded(y)) }

pub fn rounded(x: F64) -> Int { x.round().to_int() else panic("a test's numbers are finite") }

// Adds points whose values are 0.
pub fn load(edit mesh: Mesh<Int>, positions: [Point]) -> List<PointId> {
  mesh.insert_all(positions.map(position => (position, 0)))
}

// The blend that gives a height.
pub fn weighted_mean(shares: [Share<Int>]) -> F64 {
  shares.sum(share => share.weight * F64(share.value))
}
