// The surface is flat across each triangle and straight along each edge. So each place on it is an
// exact mix of up to three vertices, which is rounded only when it's handed to the user.

import ./geometry { Point, is_between, twice_area }
import ./graph { Edge, Graph, Vertex }
import ./walk { Location }

// A vertex's weight in a mix is its amount divided by the sum of the amounts.
pub data Part { vertex: Vertex, amount: Int }

// The mix for a position that has been located, which is empty outside the hull. It runs
// counterclockwise from the least vertex, so that sums round alike however the graph was built.
pub fn mix_at(graph: Graph, location: Location, position: Point) -> List<Part> {
  parts: List<Part> = match location {
    :outside(_) | :apart(_) => return []
    :vertex(vertex) => [Part { vertex, amount: 1 }]
    :edge(edge) => {
      (first, second) = edge_amounts(graph.start(edge), graph.end(edge), position)
      [
        Part { vertex: graph.origin(edge), amount: first },
        Part { vertex: graph.target(edge), amount: second },
      ]
    }
    :triangle(edge) => {
      (first, second, third) =
        triangle_amounts(graph.start(edge), graph.end(edge), graph.apex(edge), position)
      [
        Part { vertex: graph.origin(edge), amount: first },
        Part { vertex: graph.target(edge), amount: second },
        Part { vertex: graph.target(graph.next(edge)), amount: third },
      ]
    }
  }

  least = parts.find_min_by(part => graph.position(part.vertex)) else panic("there's a part")
  parts[least..] + parts[..least]
}

// The mix where the line through two points crosses an edge that leads from its left to its right.
pub fn mix_across(graph: Graph, edge: Edge, from: Point, to: Point) -> List<Part> {
  (first, second) = crossing_amounts(graph.start(edge), graph.end(edge), from, to)
  [
    Part { vertex: graph.origin(edge), amount: first },
    Part { vertex: graph.target(edge), amount: second },
  ]
}

fn crossing_amounts(left: Point, right: Point, from: Point, to: Point) -> (Int, Int) {
  // The mix is on the line, and strictly between ends that are on either side of it.
  claim (to.x - from.x) * (result.0 * (left.y - from.y) + result.1 * (right.y - from.y))
    == (to.y - from.y) * (result.0 * (left.x - from.x) + result.1 * (right.x - from.x))
  claim if twice_area(from, to, right) < 0 < twice_area(from, to, left) {
    result.0 > 0 and result.1 > 0
  }

  (twice_area(to, from, right), twice_area(from, to, left))
}

// The amounts in which two points mix to make a position that's between them.
pub fn edge_amounts(a: Point, b: Point, position: Point) -> (Int, Int) {
  claim if twice_area(a, b, position) == 0 and is_between(a, position, b) {
    result.0 > 0
      and result.1 > 0
      and result.0 * a.x + result.1 * b.x == (result.0 + result.1) * position.x
      and result.0 * a.y + result.1 * b.y == (result.0 + result.1) * position.y
  }

  (span(position, b), span(a, position))
}

// Along one line, this is in proportion to the distance.
fn span(a: Point, b: Point) -> Int { (a.x - b.x).abs() + (a.y - b.y).abs() }

fn triangle_amounts(a: Point, b: Point, c: Point, position: Point) -> (Int, Int, Int) {
  spec total = result.0 + result.1 + result.2
  claim total == twice_area(a, b, c)
  claim result.0 * a.x + result.1 * b.x + result.2 * c.x == total * position.x
  claim result.0 * a.y + result.1 * b.y + result.2 * c.y == total * position.y

  (twice_area(b, c, position), twice_area(c, a, position), twice_area(a, b, position))
}
