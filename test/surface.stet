// Times spots, sections and contours on large meshes, and checks what can be counted. Each time is
// compared with another, so that a slow machine doesn't matter. Its argument is the number of
// points.

import delaunay { Corner, Height, Mesh, Point, Share, max_coordinate }
import math { tau }
import random
import ../tests/helpers/positions { at, at_rounded, rounded }
import ./helpers/timing { check, compare, limit_per_point, point_count, timed }

fn mean(shares: [Share<Int>]) -> F64 { shares.sum(share => share.weight * F64(share.value)) }

const queries = 20_000

// The rolling ground is a square of this side, in millimetres, with hills up to 50 m high.
const side = 10_000_000

fn rolling_height(position: Point) -> Int {
  (x, y) = (F64(position.x) / F64(side), F64(position.y) / F64(side))
  rounded(35_000.0 * (23.0 * x).sin() * (19.0 * y).cos() + 15_000.0 * (41.0 * x + 53.0 * y).sin())
}

fn rolling_ground(count: Int) -> Mesh<Int> {
  var rng = random.new(1), mesh = Mesh<Int>.new()
  positions = [at(0, 0), at(side, 0), at(side, side), at(0, side)]
    + List.filled_by(count - 4, _ => at(rng.below(side), rng.below(side)))
  ids = mesh.insert_all(positions.map(position => (position, rolling_height(position))))
  mesh.pin(ids[0], ids[2]) catch e { panic("{e}") }
  mesh
}

// Spots at random in a rectangle may take at most `factor` times as long as interpolating there.
fn spots(what: Str, mesh: Mesh<Int>, width: Int, depth: Int, factor: Int) {
  var rng = random.new(2)
  goals = List.filled_by(queries, _ => at(rng.below(width), rng.below(depth)))
  compare(
    "{what}: blend {queries} spots",
    _ => check(goals.all(goal => mesh.blend_spot(goal, mean) is not none), "they're covered"),
    "to interpolate",
    _ => check(goals.all(goal => mesh.interpolate(goal, mean) is not none), "they're covered"),
    factor: factor,
  )
}

// One pin runs between two straight rows, so every triangle is in a fan from one of its ends. A
// spot takes about as long as an interpolation, where a plain walk would take 100 times as long.
fn embankment(count: Int) {
  length = (count / 2 - 1) * 1000
  var mesh = Mesh<Int>.new()
  _ = mesh.insert_all(List.filled_by(count, i => (at(i / 2 * 1000, i % 2 * 10_000), 0)))
  (west, east) = (mesh.insert(at(-1000, 5000), 3000), mesh.insert(at(length + 1000, 5000), 3000))
  mesh.pin(west, east) catch e { panic("{e}") }
  spots("embankment", mesh, length, 10_000, factor: 3)
}

fn is_on_fence(corner: Corner) -> Bool {
  [corner.x, corner.y].any(coordinate => coordinate == 0.0 or coordinate == F64(side))
}

fn trace_200_levels(mesh: Mesh<Int>) {
  found = mesh.contours(List.filled_by(200, i => Height(500 * i - 50_000)), height => height)
  check(found[20..180].all(lines => lines.any(line => line.is_closed)), "the hills have rings")
  for lines in found {
    for line in lines {
      ends = [line.corners[0], line.corners[line.corners.size - 1]]
      check(line.is_closed or ends.all(is_on_fence), "no line stops inside the hull")
    }
  }
}

// The levels share one pass over the mesh.
fn contours(ground: Mesh<Int>) {
  compare(
    "ground: contour 200 levels",
    _ => trace_200_levels(ground),
    "for one level",
    _ => { _ = ground.contours([0], height => height) },
    factor: 20,
  )
}

fn long_sections(ground: Mesh<Int>) {
  timed("ground: 100 sections right across", limit_per_point * ground.size(), () => {
    for i in 0..100 {
      found = ground.section(at(-side, side / 100 * i), at(2 * side, side / 2), height => height)
      check(found.count(station => station.is_pinned) == 1, "each crosses the pin once")
    }
  })
}

// These stay inside the hull.
fn take_short_sections(ground: Mesh<Int>) {
  var rng = random.new(3)
  step = 2 * side / ground.size().isqrt()
  for _ in 0..queries {
    from = at(rng.below(side - step), rng.below(side))
    stations = ground.section(from, at(from.x + step, from.y), height => height)
    check(stations.size >= 2, "it has ends")
  }
}

// `section` is given a number below `count`, takes a section that has few stations, and says
// whether they're right. It should cost about what a short one does on the rolling ground.
fn from_outside(what: Str, count: Int, ground: Mesh<Int>, section: fn(Int) -> Bool) {
  var rng = random.new(4)
  numbers = List.filled_by(queries, _ => rng.below(count))
  compare(
    what,
    _ => check(numbers.all(i => section(i)), "\"{what}\" has the right stations"),
    "for short sections inside",
    _ => take_short_sections(ground),
    factor: 10,
  )
}

// All of a road's points are on its hull. With one row, it's a chain.
fn road(count: Int, rows: Int, ground: Mesh<Int>) {
  (far, length) = (max_coordinate, count / rows)
  var mesh = Mesh<Int>.new()
  _ = mesh.insert_all(List.filled_by(length * rows, i => (at(i / rows * 10, i % rows * 10), 0)))
  from_outside("road of {rows}: cross it at a slant, from afar", length - 2, ground, i => {
    found =
      mesh.section(at(10 * i + 3 - far / 2, -far / 2), at(10 * i + 103, 100), height => height)
    rows <= found.size <= 4
  })

  from_outside("road of {rows}: pass beside it", length, ground, i => {
    mesh.section(at(-far, -1 - i), at(far, -1), height => height).is_empty()
  })

  from_outside("road of {rows}: stop short of its end", length, ground, i => {
    mesh.section(at(far, 0), at(10 * length + i, 0), height => height).is_empty()
  })
}

fn ring(count: Int, ground: Mesh<Int>) {
  radius = F64(max_coordinate / 2)
  rim = List.filled_by(count, i => {
    angle = tau * F64(i) / F64(count)
    at_rounded(radius * angle.cos(), radius * angle.sin())
  })

  var mesh = Mesh<Int>.new()
  _ = mesh.insert_all(rim.map(position => (position, 0)))
  from_outside("ring: graze it", count, ground, i => {
    Point { x, y } = rim[i]
    not mesh.section(at(x - y, y + x), at(x + y, y - x), height => height).is_empty()
  })
}

fn main() {
  count = point_count(usual: 500_000)
  ground = rolling_ground(count)
  spots("ground", ground, side, side, factor: 2)
  contours(ground)
  long_sections(ground)
  road(count, 1, ground)
  road(count, 2, ground)
  ring(count / 5, ground)
  embankment(count)
}
