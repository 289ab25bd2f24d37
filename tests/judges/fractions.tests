// Exact arithmetic for the plain versions of sections and contours.

import big { Integer }
import delaunay { Mesh, Point }

// The denominator is positive.
pub type Fraction { over: Integer, under: Integer }

pub fn Fraction.new(over: i128, under: i128 = 1) -> Fraction {
  Fraction { over: Integer.from_i128(over * under.sign()), under: Integer.from_i128(under.abs()) }
}

pub fn Fraction.add(self, other: Fraction) -> Fraction {
  Fraction {
    over: @over.mul(other.under).add(other.over.mul(@under)),
    under: @under.mul(other.under),
  }
}

pub fn Fraction.sub(self, other: Fraction) -> Fraction { @add(other.mul(Fraction(-1))) }

pub fn Fraction.mul(self, other: Fraction) -> Fraction {
  Fraction { over: @over.mul(other.over), under: @under.mul(other.under) }
}

pub fn Fraction.div(self, other: Fraction) -> Fraction {
  require other.sign() > 0

  Fraction { over: @over.mul(other.under), under: @under.mul(other.over) }
}

pub fn Fraction.sign(self) -> Int { @over.sign() }

// The number that's this fraction of the way from one to another.
pub fn Fraction.of_way(self, from: Fraction, to: Fraction) -> Fraction {
  from.add(@mul(to.sub(from)))
}

pub fn Fraction.rounded(self) -> F64 { @over.divide_to_float(@under) else panic("it fits a float") }

// Whether two numbers differ by no more than a few rounding errors.
pub fn is_close(found: F64, wanted: F64) -> Bool { (found - wanted).abs() <= 1e-15 * wanted.abs() }

// The mean of the heights of a vertex's points.
pub fn exact_height(mesh: Mesh<Int>, vertex: Point) -> Fraction {
  ids = mesh.points_at(vertex)
  Fraction(ids.sum(id => mesh.value(id) else panic("it was listed")), ids.size)
}
