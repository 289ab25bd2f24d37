// Positions for every test and timed script. Scripts can import this, since it's a .stet file.

import delaunay { Point }

pub fn at(x: Int, y: Int) -> Point { Point.of(x, y) else panic("a test's points are in range") }

// The position that's nearest to a pair of floats.
pub fn at_rounded(x: F64, y: F64) -> Point { at(rounded(x), rounded(y)) }

pub fn rounded(x: F64) -> Int { x.round().to_int() else panic("a test's numbers are finite") }
