// Returns 32 bits that look random, for picking a sample of some numbers. Every nth number wouldn't
// do, since those along a row or around a grid are regular.
pub fn scramble(number: u64) -> u64 {
  odd: u64 = 0x9e37_79b9_7f4a_7c15
  once = number *% odd
  ((once ^ (once >> 32)) *% odd) >> 32
}
