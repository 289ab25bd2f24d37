// Judges contours by cutting a piece from each listed triangle, in exact fractions.

import delaunay { Contour, Corner, Height, Mesh, Point }
import ./fractions { Fraction, exact_height, is_close }

// An edge that a level crosses.
data Slope { high: Point, low: Point }

// Cuts a piece from each listed triangle, and joins the pieces that share an edge.
fn plain_lines(mesh: Mesh<Int>, level: Int) -> List<Contour> {
  var pieces = Map<Slope, Slope>()
  for t in mesh.triangles() {
    highs = [t.a, t.b, t.c].filter(v => exact_height(mesh, v).sub(Fraction(level)).sign() >= 0)

    // A piece runs counterclockwise around a lone high corner, and clockwise around a lone low one.
    for (a, b, c) in [(t.a, t.b, t.c), (t.b, t.c, t.a), (t.c, t.a, t.b)] {
      if highs == [a] {
        pieces[Slope { high: a, low: b }] = Slope { high: a, low: c }
      }

      if highs.size == 2 and not highs.has(a) {
        pieces[Slope { high: c, low: a }] = Slope { high: b, low: a }
      }
    }
  }

  var lines = List<Contour>()
  entrances = pieces.keys().filter(slope => not pieces.values().has(slope))
  for first in entrances + pieces.keys() {
    var slopes: List<Slope> = [first]
    while pieces.swap_remove(slopes[slopes.size - 1]) is some(next) { slopes.push(next) }
    is_closed = not entrances.has(first)

    var places = slopes.map(slope => place_on(mesh, slope, level))
    places.dedup()
    if is_closed { _ = places.pop() }
    if places.size > 1 {
      lines.push(Contour { corners: places.map(place => rounded(mesh, place, level)), is_closed })
    }
  }

  lines
}

type Place = vertex(Point) | inside(Slope)

fn place_on(mesh: Mesh<Int>, slope: Slope, level: Int) -> Place {
  is_on_level = exact_height(mesh, slope.high).sub(Fraction(level)).sign() == 0
  if is_on_level { :vertex(slope.high) } else { :inside(slope) }
}

fn rounded(mesh: Mesh<Int>, place: Place, level: Int) -> Corner {
  match place {
    :vertex(point) => Corner { x: F64(point.x), y: F64(point.y) }
    :inside(Slope { high, low }) => {
      foot = exact_height(mesh, low)
      part = Fraction(level).sub(foot).div(exact_height(mesh, high).sub(foot))
      Corner {
        x: part.of_way(Fraction(low.x), Fraction(high.x)).rounded(),
        y: part.of_way(Fraction(low.y), Fraction(high.y)).rounded(),
      }
    }
  }
}

// A closed line may start anywhere.
fn is_same_line(found: Contour, wanted: Contour) -> Bool {
  count = wanted.corners.size
  if found.is_closed != wanted.is_closed or found.corners.size != count { return false }
  steps = List.filled_by(count, i => i)
  steps.first_items(if wanted.is_closed { count } else { 1 }).any(shift => steps.all(i => {
    (a, b) = (found.corners[(i + shift) % count], wanted.corners[i])
    is_close(a.x, b.x) and is_close(a.y, b.y)
  }))
}

pub fn expect_lines(take found: List<Contour>, wanted: [Contour]) {
  expect found.size == wanted.size
  for line in wanted {
    _ = found.remove(
      found.find_where(other => is_same_line(other, line)) else panic("{line} isn't in {found}")
    )
  }
}

pub fn expect_contours(mesh: Mesh<Int>, levels: [Height]) {
  found = mesh.contours(levels, value => value)
  expect found.size == levels.size
  for i, level in levels { expect_lines(found[i], plain_lines(mesh, level)) }
}
