// Times inserting, moving and removing points, and listing the triangles. Its argument is the
// number of points, which the road ignores.

import delaunay { Mesh, PointId, max_coordinate }
import math { tau }
import random
import ../tests/helpers/basics { at, load }
import ./helpers/meshes {
  anywhere, circle, corners, pin_in_turn, pinned_edges, road, scattered_points, square_grid,
  twice_covered, valley_sides,
}
import ./helpers/timing { check, light_limit_per_point, limit_per_point, point_count, timed }

fn scattered(count: Int) {
  (limit, twice_square) = (limit_per_point * count, 8 * max_coordinate * max_coordinate)
  var rng = random.new(1), mesh = Mesh<Int>.new(), batched = Mesh<Int>.new()
  points = scattered_points(count, edit rng)
  timed("scattered: insert each", limit, () => {
    for (position, value) in points { _ = mesh.insert(position, value) }
  })

  timed("scattered: insert all at once", limit, () => { _ = batched.insert_all(points) })
  timed("scattered: list the triangles", limit, () => {
    check(twice_covered(mesh) == twice_square, "the triangles cover the square")
  })

  ids = mesh.ids()
  pin_in_turn(edit mesh, [ids[0], ids[2]])
  timed("scattered: move each, with a pin", limit, () => {
    for id in ids[4..] {
      mesh.move(id, anywhere(edit rng)) catch e { panic("{e}") }
    }
  })

  check(twice_covered(mesh) == twice_square, "the triangles still cover the square")
  timed("scattered: remove each", limit, () => {
    for id in reverse mesh.ids() { _ = mesh.remove(id) }
    check(mesh.size() == 0 and mesh.edges().is_empty(), "nothing is left")
  })
}

// Every square of a grid is a tie.
fn grid(count: Int) {
  var mesh = Mesh<Int>.new()
  timed("grid: insert all at once", limit_per_point * count, () => {
    _ = load(edit mesh, square_grid(count.isqrt()))
  })
}

fn valley(count: Int) {
  var mesh = Mesh<Int>.new()
  timed("valley: insert all at once", limit_per_point * count, () => {
    _ = load(edit mesh, valley_sides(count))
  })
}

// One point beside a long chain is joined to all of it.
fn chain(count: Int) {
  var mesh = Mesh<Int>.new()
  timed("chain: insert all at once", limit_per_point * count, () => {
    _ = mesh.insert_all(List.filled_by(count, i => (at(3 * i, -2 * i), 0)))
  })

  timed("chain: add and remove a point beside it", limit_per_point * count, () => {
    apex = mesh.insert(at(5, 5), 0)
    check(mesh.triangles().size == count - 1, "each link has a triangle")
    _ = mesh.remove(apex)
  })

  check(mesh.edges().size == count - 1, "it's a chain again")
}

// The hub of a wheel is joined to most of its rim.
fn wheel(count: Int) {
  radius = F64(max_coordinate)
  var mesh = Mesh<Int>.new()
  timed("wheel: insert the rim", limit_per_point * count, () => {
    _ = load(edit mesh, circle(count, max_coordinate))
  })

  before = mesh.edges()
  timed("wheel: add, measure and remove the hub", limit_per_point * count, () => {
    hub = mesh.insert(at(0, 0), 0)
    cell = mesh.cell(hub) else panic("no cell")
    part = cell.within(corners[0], corners[2])
    check((part.area() / (tau * radius * radius / 8.0) - 1.0).abs() < 1e-4, "its cell is a disc")
    _ = mesh.remove(hub)
  })

  check(mesh.edges() == before, "the hub leaves no trace")
}

// In whatever order they're made, calls cost no more for the repeats that share a point's vertex.
fn piles(count: Int) {
  spots = [at(0, 0), at(9, 0), at(0, 9)]
  var rng = random.new(1), mesh = Mesh<Int>.new(), ids = List<PointId>()
  timed("piles: insert each", light_limit_per_point * count, () => {
    for _ in 0..count { ids.push(mesh.insert(spots[0], 0)) }
  })

  rng.shuffle(edit ids)
  timed("piles: move each to one of three", light_limit_per_point * count, () => {
    for id in ids {
      mesh.move(id, spots[rng.below(spots.size)]) catch e { panic("{e}") }
    }
  })

  timed("piles: remove each, oldest first", light_limit_per_point * count, () => {
    for id in mesh.ids() { _ = mesh.remove(id) }
  })

  check(mesh.size() == 0 and mesh.edges().is_empty(), "nothing is left")
}

// A logger that stood still gives the same position again and again.
fn repeats(count: Int) {
  var mesh = Mesh<Int>.new()
  timed("repeats: insert all at once", light_limit_per_point * count, () => {
    _ = mesh.insert_all(List.filled(count, (at(7, 7), 0)))
  })

  check(mesh.points_at(at(7, 7)) == mesh.ids(), "they're listed oldest first")
}

// This is the way that README.md recommends.
fn shifted_road() {
  var (mesh, kerb) = road(20_000)
  pin_in_turn(edit mesh, kerb)
  timed("road: shift it in a shuffled order", 10s, () => {
    pins = mesh.pins()
    for pin in pins { _ = mesh.unpin(pin.from, pin.to) }

    var ids = mesh.ids(), rng = random.new(1)
    rng.shuffle(edit ids)
    for id in ids {
      from = mesh.position(id) else panic("it was listed")
      mesh.move(id, at(from.x + 3_000_000, from.y + 2_000_000)) catch e { panic("{e}") }
    }

    for pin in pins {
      mesh.pin(pin.from, pin.to) catch e { panic("{e}") }
    }
  })

  check(mesh.position(kerb[0]) == at(3_000_000, 2_005_000), "the points keep their ids")
  check(pinned_edges(mesh) == 19_999, "the kerb is pinned again")
}

fn main() {
  count = point_count(usual: 100_000)
  scattered(count)
  grid(count)
  valley(count)
  chain(count)
  wheel(count)
  piles(5 * count)
  repeats(5 * count)
  shifted_road()
}
