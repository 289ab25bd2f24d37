// Times interpolation, cells and nearest points. Its argument is the number of points, which the
// rows and the fence ignore.

import delaunay { Mesh, Point, max_coordinate }
import random
import ../tests/helpers/basics { at, weighted_mean }
import ./helpers/meshes { anywhere, corners, flat_mesh, scattered_points }
import ./helpers/timing { check, light_limit_per_point, limit_per_point, point_count, timed }

fn scattered(count: Int) {
  var rng = random.new(1), mesh = Mesh<Int>.new()
  (points, limit) = (scattered_points(count, edit rng), limit_per_point * count)
  ids = points.map(((position, value)) => mesh.insert(position, value))
  timed("scattered: interpolate once for each", limit, () => {
    for _ in 0..count {
      goal = anywhere(edit rng)
      x = mesh.interpolate(goal, weighted_mean)
      check(x is some(found) and (found - F64(goal.x)).abs() < 1e-5, "a slope is reproduced")
    }
  })

  timed("scattered: find each as the nearest", limit, () => {
    for i, id in ids {
      check(mesh.nearest(points[i].0) == id, "a point is nearest to itself")
    }
  })

  timed("scattered: measure each cell", limit, () => {
    total =
      ids.sum(id => (mesh.cell(id) else panic("no cell")).within(corners[0], corners[2]).area())
    square = F64(4 * max_coordinate * max_coordinate)
    check((total / square - 1.0).abs() < 1e-9, "the cells cover the square")
  })
}

// A search costs no more for the repeats that share the nearest vertex.
fn pile(count: Int) {
  mesh = flat_mesh(List.filled(count, at(0, 0)))
  oldest = mesh.ids()[0]
  timed("pile: find the nearest once for each", light_limit_per_point * count, () => {
    for _ in 0..count {
      check(mesh.nearest(at(1, 1)) == oldest, "the oldest is nearest")
    }
  })
}

fn check_nearest(mesh: Mesh<Int>, goal: Point, wanted: Point) {
  check(mesh.nearest(goal) is some(id) and mesh.position(id) == wanted, "{wanted} is the nearest")
}

// Asks for the nearest point all over a square of 10 km.
fn raster(what: Str, mesh: Mesh<Int>) {
  timed("{what}: find the nearest to a raster", 2s, () => {
    for i in 0..316 * 316 {
      check(mesh.nearest(at(i % 316 * 31_645, i / 316 * 31_645)) is not none, "there's a point")
    }
  })
}

fn long_rows() {
  row = flat_mesh(List.filled_by(100_000, i => at(100 * i, 5_000_000)))
  check_nearest(row, at(0, 0), at(0, 5_000_000))
  check_nearest(row, at(5_000_050, 0), at(5_000_000, 5_000_000))
  check_nearest(row, at(5_000_051, 9_968_175), at(5_000_100, 5_000_000))
  check_nearest(row, at(10_000_000, 0), at(9_999_900, 5_000_000))
  raster("row", row)

  var rng = random.new(1)
  raster(
    "rough row",
    flat_mesh(List.filled_by(100_000, i => at(100 * i, 5_000_000 + rng.below(51)))),
  )
  raster(
    "slanted row",
    flat_mesh(List.filled_by(100_000, i => at(100 * i, 2_000_000 + i * 433 / 7))),
  )

  side = 10_000_000
  fence = flat_mesh(List.filled_by(25_000, i => 400 * i).flat_map(gone => {
    [at(gone, 0), at(side, gone), at(side - gone, side), at(0, side - gone)]
  }))

  check_nearest(fence, at(5_000_000, 5_000_000), at(0, 5_000_000))
  check_nearest(fence, at(5_000_200, 4_000_000), at(5_000_000, 0))
  check_nearest(fence, at(3_000_000, 7_000_000), at(0, 7_000_000))
  raster("fence", fence)
}

fn main() {
  count = point_count(usual: 100_000)
  scattered(count)
  pile(5 * count)
  long_rows()
}
