test "only the fixed-point quotient rounds equal fractions alike" {
  scale: i128 = (1 << 53) + 1
  expect fixed_point_quotient(scale, 3 * scale) == fixed_point_quotient(1, 3)
  expect floating_quotient(scale, 3 * scale) != floating_quotient(1, 3)
}

test "only the floating quotient keeps a tiny result" {
  expect floating_quotient(1, 8_000_000_000_000_000_000) == 1.25e-19
  expect fixed_point_quotient(1, 8_000_000_000_000_000_000) == 0.0
}
