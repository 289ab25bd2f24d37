// Judges a spot by a search of the listed triangles and edges.

import delaunay { Feature, Mesh, Point }
import ../helpers/readings { positions_of }
import ./plane { dot, is_in_hull, turn }

// Searches the lists for what a position is on. Each corner's number is in proportion to its
// weight.
pub fn plain_spot(mesh: Mesh<Int>, goal: Point) -> (Feature, List<(Point, i128)>)? {
  if positions_of(mesh).has(goal) { return (:vertex(goal), [(goal, 1)]) }
  for edge in mesh.edges() {
    (a, b) = (edge.from, edge.to)
    if turn(a, b, goal) == 0 and a < goal < b {
      return (:edge(edge), [(a, dot(b, a, goal)), (b, dot(a, b, goal))])
    }
  }

  for triangle in mesh.triangles() {
    (a, b, c) = (triangle.a, triangle.b, triangle.c)
    parts: List<(Point, i128)> = [
      (a, turn(goal, b, c)),
      (b, turn(a, goal, c)),
      (c, turn(a, b, goal)),
    ]
    if parts.all(part => part.1 > 0) { return (:triangle(triangle), parts) }
  }

  none
}

pub fn expect_spot(mesh: Mesh<Int>, goal: Point) {
  expect (mesh.spot(goal) is not none) == is_in_hull(positions_of(mesh), goal)
  spot = mesh.spot(goal) else return
  (feature, parts) = plain_spot(mesh, goal) else panic("the mesh covers its hull")
  expect spot.on == feature

  total = F64(parts.sum(part => part.1))
  wanted = parts.flat_map(((corner, amount)) => {
    ids = mesh.points_at(corner)
    ids.map(id => (id, F64(amount) / (total * F64(ids.size))))
  })

  expect spot.weights.map(part => part.id) == wanted.map(part => part.0)
  for i, (_, weight) in wanted {
    expect (spot.weights[i].weight - weight).abs() <= 1e-15 * weight
  }
}
