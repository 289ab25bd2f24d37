// Turns exact fractions into the floats that the user gets. There are two ways, whose last bits
// differ, and neither can do the other's job. Both divide before they convert, so that a whole
// number stays exact.

must not panic

// A position that has been rounded to floats.
pub data Corner { x: F64, y: F64 }

// Cuts the part after the point to 62 bits. So the float depends only on the fraction's value, and
// never falls as that rises: cells agree on a corner that they share, and stations stay in order.
// But the denominator has to fit 64 bits, and a tiny result has few digits.
pub fn fixed_point_quotient(numerator: i128, denominator: i128) -> F64 {
  require 0 < denominator <= 2 * i128(Int.max_value())

  scale: i128 = 1 << 62
  F64(numerator / denominator) + F64(numerator % denominator * scale / denominator) / F64(scale)
}

// Divides the remainder as a float. That keeps a tiny result's digits, and takes the far larger
// denominators that the heights of many repeats have. But equal fractions may round differently.
pub fn floating_quotient(numerator: i128, denominator: i128) -> F64 {
  require denominator > 0

  F64(numerator / denominator) + F64(numerator % denominator) / F64(denominator)
}
