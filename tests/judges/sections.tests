// Judges a section by a search of the listed vertices and edges, in exact fractions.

import delaunay { Mesh, Point }
import ../helpers/readings { positions_of }
import ./fractions { Fraction, exact_height, is_close }
import ./plane { cross, distinct_sorted, dot, turn }
import ./spots { plain_spot }

// A station, and what fraction of the segment comes before it.
type Mark { along: Fraction, height: Fraction, is_pinned: Bool }

// Tries the segment's ends, and every listed vertex and edge.
fn plain_marks(mesh: Mesh<Int>, from: Point, to: Point) -> List<Mark> {
  edges = mesh.edges()
  var marks = List<Mark>()
  for point in distinct_sorted(positions_of(mesh) + [from, to]) {
    if not is_on(point, from, to) { continue }
    (_, parts) = plain_spot(mesh, point) else continue
    var height = Fraction(0)
    for (corner, amount) in parts {
      height =
        height.add(exact_height(mesh, corner).mul(Fraction(amount, parts.sum(part => part.1))))
    }

    along = if from == to { Fraction(0) } else { Fraction(dot(from, to, point), dot(from, to, to)) }
    is_pinned = edges.any(edge => edge.is_pinned and is_on(point, edge.from, edge.to))
    marks.push(Mark { along, height, is_pinned })
  }

  for edge in edges {
    (a, b) = (edge.from, edge.to)
    if not cross((from, to), (a, b)) { continue }
    height = meeting(a, b, from, to).of_way(exact_height(mesh, a), exact_height(mesh, b))
    marks.push(Mark { along: meeting(from, to, a, b), height, is_pinned: edge.is_pinned })
  }

  marks.sort_with((a, b) => a.along.sub(b.along).sign() < 0)
  marks
}

fn is_on(point: Point, a: Point, b: Point) -> Bool {
  turn(a, b, point) == 0 and dot(point, a, b) <= 0
}

// How far along ab it meets the line cd.
fn meeting(a: Point, b: Point, c: Point, d: Point) -> Fraction {
  Fraction(turn(c, d, a), turn(c, d, a) - turn(c, d, b))
}

// The same as `is_close`, but a number below 1 may be off by as much as 1 may.
fn is_near(found: F64, wanted: F64) -> Bool {
  is_close(found, wanted) or (found - wanted).abs() <= 1e-15
}

pub fn expect_section(mesh: Mesh<Int>, from: Point, to: Point) {
  (found, wanted) = (mesh.section(from, to, value => value), plain_marks(mesh, from, to))
  expect found.map(place => place.is_pinned) == wanted.map(mark => mark.is_pinned)
  for i, mark in wanted {
    expect is_near(
      found[i].position.x,
      mark.along.of_way(Fraction(from.x), Fraction(to.x)).rounded(),
    )
    expect is_near(
      found[i].position.y,
      mark.along.of_way(Fraction(from.y), Fraction(to.y)).rounded(),
    )
    expect is_near(found[i].distance, mark.along.rounded() * F64(dot(from, to, to)).sqrt())
    expect is_near(found[i].height, mark.height.rounded())
    expect i == 0 or found[i - 1].distance <= found[i].distance
  }
}
