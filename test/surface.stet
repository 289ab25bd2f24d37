// Times spots, sections and contours. Its argument is the number of points.

import delaunay { Corner, Edge, Height, Mesh, Point, max_coordinate }
import random
import ../tests/helpers/basics { at, rounded, weighted_mean }
import ./helpers/meshes { circle, flat_mesh, pin_in_turn }
import ./helpers/timing { check, compare, limit_per_point, point_count, timed }

const queries = 20_000

// The rolling ground is a square of this side, in millimetres, with hills up to 50 m high.
const side = 10_000_000

fn rolling_height(position: Point) -> Int {
  (x, y) = (F64(position.x) / F64(side), F64(position.y) / F64(side))
  rounded(35_000.0 * (23.0 * x).sin() * (19.0 * y).cos() + 15_000.0 * (41.0 * x + 53.0 * y).sin())
}

fn rolling_ground(count: Int) -> Mesh<Int> {
  var rng = random.new(1), mesh = Mesh<Int>.new()
  positions = [at(0, 0), at(side, 0), at(side, side), at(0, side)]
    + List.filled_by(count - 4, _ => at(rng.below(side), rng.below(side)))
  ids = mesh.insert_all(positions.map(position => (position, rolling_height(position))))
  pin_in_turn(edit mesh, [ids[0], ids[2]])
  mesh
}

// Spots at random in a rectangle may take at most `factor` times as long as interpolating there.
fn spots(what: Str, mesh: Mesh<Int>, width: Int, depth: Int, factor: Int) {
  var rng = random.new(2)
  goals = List.filled_by(queries, _ => at(rng.below(width), rng.below(depth)))
  compare(
    "{what}: blend {queries} spots",
    _ => check(
      goals.all(goal => mesh.blend_spot(goal, weighted_mean) is not none),
      "they're covered",
    ),
    "to interpolate",
    _ => check(
      goals.all(goal => mesh.interpolate(goal, weighted_mean) is not none),
      "they're covered",
    ),
    factor: factor,
  )
}

fn is_on_fence(corner: Corner) -> Bool {
  [corner.x, corner.y].any(coordinate => coordinate == 0.0 or coordinate == F64(side))
}

fn trace_200_levels(mesh: Mesh<Int>) {
  found = mesh.contours(List.filled_by(200, i => Height(500 * i - 50_000)), height => height)
  check(found[20..180].all(lines => lines.any(line => line.is_closed)), "the hills have rings")
  for lines in found {
    for line in lines {
      ends = [line.corners[0], line.corners[line.corners.size - 1]]
      check(line.is_closed or ends.all(is_on_fence), "no line stops inside the hull")
    }
  }
}

// The levels share one pass over the mesh.
fn contours(ground: Mesh<Int>) {
  compare(
    "ground: contour 200 levels",
    _ => trace_200_levels(ground),
    "for one level",
    _ => { _ = ground.contours([0], height => height) },
    factor: 20,
  )
}

fn long_sections(ground: Mesh<Int>) {
  timed("ground: 100 sections right across", limit_per_point * ground.size(), () => {
    for i in 0..100 {
      found = ground.section(at(-side, side / 100 * i), at(2 * side, side / 2), height => height)
      check(found.count(station => station.is_pinned) == 1, "each crosses the pin once")
    }
  })
}

// These stay inside the hull.
fn take_short_sections(ground: Mesh<Int>) {
  var rng = random.new(3)
  step = 2 * side / ground.size().isqrt()
  for _ in 0..queries {
    from = at(rng.below(side - step), rng.below(side))
    stations = ground.section(from, at(from.x + step, from.y), height => height)
    check(stations.size >= 2, "it has ends")
  }
}

// `section` is given a number below `count`, takes a section that has few stations, and says
// whether they're right. It should cost about what a short one does on the rolling ground.
fn from_outside(what: Str, count: Int, ground: Mesh<Int>, section: fn(Int) -> Bool) {
  var rng = random.new(4)
  numbers = List.filled_by(queries, _ => rng.below(count))
  compare(
    what,
    _ => check(numbers.all(i => section(i)), "\"{what}\" has the right stations"),
    "for short sections inside",
    _ => take_short_sections(ground),
    factor: 10,
  )
}

// All of a road's points are on its hull. With one row, it's a chain.
fn narrow_road(count: Int, rows: Int, ground: Mesh<Int>) {
  (far, length) = (max_coordinate, count / rows)
  mesh = flat_mesh(List.filled_by(length * rows, i => at(i / rows * 10, i % rows * 10)))
  from_outside("road of {rows}: cross it at a slant, from afar", length - 2, ground, i => {
    found =
      mesh.section(at(10 * i + 3 - far / 2, -far / 2), at(10 * i + 103, 100), height => height)
    rows <= found.size <= 4
  })

  from_outside("road of {rows}: pass beside it", length, ground, i => {
    mesh.section(at(-far, -1 - i), at(far, -1), height => height).is_empty()
  })

  from_outside("road of {rows}: stop short of its end", length, ground, i => {
    mesh.section(at(far, 0), at(10 * length + i, 0), height => height).is_empty()
  })
}

fn ring(count: Int, ground: Mesh<Int>) {
  rim = circle(count, radius: max_coordinate / 2)
  mesh = flat_mesh(rim)
  from_outside("ring: graze it", count, ground, i => {
    Point { x, y } = rim[i]
    not mesh.section(at(x - y, y + x), at(x + y, y - x), height => height).is_empty()
  })
}

// The pin of an embankment whose rows run from x = 0 to x = `length`.
fn crest(length: Int) -> Edge {
  Edge { from: at(-1000, 5000), to: at(length + 1000, 5000), is_pinned: true }
}

// One pin runs between two rows, so every triangle is in a fan from one of its ends. The rows'
// points are 1,000 apart, and have up to `noise` added to each y.
fn embankment(length: Int, noise: Int) -> Mesh<Int> {
  var rng = random.new(1)
  var mesh = flat_mesh(List.filled_by(2 * (length / 1000 + 1), i => {
    at(i / 2 * 1000, i % 2 * 10_000 + rng.below(noise + 1))
  }))

  ends = mesh.insert_all([(crest(length).from, 3000), (crest(length).to, 3000)])
  pin_in_turn(edit mesh, ends)
  mesh
}

fn check_spot(mesh: Mesh<Int>, goal: Point, edge: Edge, height: F64) {
  check(mesh.spot(goal)?.on == :edge(edge), "{goal} is on {edge}")
  blend = mesh.blend_spot(goal, weighted_mean)
  check(blend is some(found) and (found - height).abs() < 1e-9, "{goal} is at height {height}")
}

fn take_spots(mesh: Mesh<Int>, goals: [Point]) {
  check(goals.all(goal => mesh.spot(goal) is not none), "they're inside the hull")
}

// Each is 1 mm long.
fn take_sections(mesh: Mesh<Int>, starts: [Point]) {
  for from in starts {
    stations = mesh.section(from, at(from.x + 1, from.y), height => height)
    check(stations.size >= 2, "it's inside the hull")
  }
}

fn crest_ends(mesh: Mesh<Int>, length: Int) {
  (west, east) = (crest(length).from, crest(length).to)
  check_spot(mesh, at(0, 5000), crest(length), 3000.0)
  check_spot(mesh, at(0, 4000), Edge { from: west, to: at(4000, 0) }, 2400.0)
  check_spot(mesh, at(length, 4000), Edge { from: at(length - 4000, 0), to: east }, 2400.0)
  stations = mesh.section(at(0, 5000), at(1, 5000), height => height)
  check(stations.map(station => station.is_pinned) == [true, true], "both stations are pinned")
  check(stations.all(station => (station.height - 3000.0).abs() < 1e-9), "both are on the crest")

  for (end, least_x) in [("west", 0), ("east", length - 20 * 99)] {
    square = List.filled_by(10_000, i => at(least_x + i % 100 * 20, 4000 + i / 100 * 20))
    timed("crest: a square of spots at its {end} end", 1s, () => take_spots(mesh, square))
    timed("crest: as many short sections", 1s, () => take_sections(mesh, square))
  }
}

fn despite_noise(what: Str, rough: Mesh<Int>, straight: Mesh<Int>, work: readonly fn(Mesh<Int>)) {
  compare(what, _ => work(rough), "with no noise", _ => work(straight), factor: 2, rounds: 5)
}

fn rough_rows(straight: Mesh<Int>, length: Int) {
  rough = embankment(length, noise: 1)
  check_spot(rough, at(0, 5000), crest(length), 3000.0)
  check_spot(rough, at((length + 1000) * 2 / 5, 5000), crest(length), 3000.0)

  var rng = random.new(2)
  goals = List.filled_by(20_000, _ => at(rng.below(length), rng.between(1, 10_000)))
  despite_noise("rough rows: spots between them", rough, straight, mesh => take_spots(mesh, goals))
  despite_noise("rough rows: short sections", rough, straight, mesh => take_sections(mesh, goals))
}

fn main() {
  count = point_count(usual: 500_000)
  ground = rolling_ground(count)
  spots("ground", ground, side, side, factor: 2)
  contours(ground)
  long_sections(ground)
  narrow_road(count, 1, ground)
  narrow_road(count, 2, ground)
  ring(count / 5, ground)

  // Here a plain walk to a spot would take 100 times as long as an interpolation.
  length = (count / 2 - 1) * 1000
  straight = embankment(length, noise: 0)
  spots("embankment", straight, length, 10_000, factor: 3)
  crest_ends(straight, length)
  rough_rows(straight, length)
}
