// Short ways to read a mesh.

import delaunay { Mesh, Point }
import ./basics { weighted_mean }

pub fn positions_of(mesh: Mesh<Int>) -> List<Point> {
  mesh.ids().filter_map(id => mesh.position(id))
}

// The ends of each pinned edge, in order.
pub fn held(mesh: Mesh<Int>) -> List<(Point, Point)> {
  mesh.edges().filter(edge => edge.is_pinned).map(edge => (edge.from, edge.to)).sorted()
}

// The height of the surface.
pub fn height_at(mesh: Mesh<Int>, position: Point) -> F64? {
  mesh.blend_spot(position, weighted_mean)
}
