// The heights of vertices, which are exact fractions until an answer is rounded.

import ./geometry { Coordinate, Point }
import ./rounding { Corner, floating_quotient }

pub type Height = Coordinate

// A vertex's height, which is the mean of its points' heights.
pub data Mean { sum: Int, count: Int } where count > 0

// Whether a vertex is high, which is to say at or above a level.
pub fn Mean.reaches(self, level: Height) -> Bool {
  claim result == (@sum.floor_div(@count) >= level)

  @excess(level) >= 0
}

// At how many of some sorted levels a vertex is high.
pub fn Mean.levels_reached(self, rising: [Height]) -> Int {
  claim if rising.is_sorted() {
    every i, level in rising { @reaches(level) == (i < result) }
  }

  rising.partition_point(level => @reaches(level))
}

pub fn Mean.is_at(self, level: Height) -> Bool { @excess(level) == 0 }

// How far a vertex is above a level, times its count.
fn Mean.excess(self, level: Height) -> i128 { i128(@sum) - i128(level) * @count }

// The height of a mix of vertices, given each one's height and amount. Their whole parts are mixed
// apart from the rest, since a common denominator for three piles of repeats may not fit an i128.
pub fn mixed(parts: [(Mean, Int)]) -> F64 {
  var total = 0, whole: i128 = 0, rest = 0.0
  for (mean, amount) in parts {
    total += amount
    whole += i128(amount) * (mean.sum / mean.count)
    rest += F64(amount) * (F64(mean.sum % mean.count) / F64(mean.count))
  }

  floating_quotient(whole, total) + rest / F64(total)
}

// Where an edge reaches a level, given the heights of its high and low ends.
pub fn corner_at(level: Height, top: Point, high: Mean, bottom: Point, low: Mean) -> Corner {
  (of_top, of_bottom) = level_amounts(level, high, low)
  Corner {
    x: floating_quotient(of_top * top.x + of_bottom * bottom.x, of_top + of_bottom),
    y: floating_quotient(of_top * top.y + of_bottom * bottom.y, of_top + of_bottom),
  }
}

// The amounts in which two heights mix to make a level that's between them.
fn level_amounts(level: Height, high: Mean, low: Mean) -> (i128, i128) {
  // The mix is just at the level. Both sides have been multiplied by the counts.
  claim result.0 * high.sum * low.count + result.1 * low.sum * high.count
    == (result.0 + result.1) * level * high.count * low.count

  // It's on the edge, never at its low end, and at its high end only if that's on the level.
  claim if high.reaches(level) and not low.reaches(level) {
    result.0 > 0 and result.1 >= 0 and (result.1 == 0) == high.is_at(level)
  }

  (-low.excess(level) * high.count, high.excess(level) * low.count)
}
