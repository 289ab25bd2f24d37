// Times jobs on long, straight rows of points, at their full size, and checks their answers.
// tests/rows.tests counts the work of the same jobs on smaller rows, in many more layouts.

import delaunay { Edge, Mesh, Point, PointId }
import random
import ../tests/helpers/positions { at }
import ./helpers/timing { check, compare, timed }

// Three rows, with up to `noise` added to each y. Also returns the middle row, from west to east.
fn road(length: Int, noise: Int = 0) -> (Mesh<Int>, List<PointId>) {
  var rng = random.new(1), mesh = Mesh<Int>.new()
  ids = mesh.insert_all(List.filled_by(3 * length, i => {
    (at(i % length * 1000, i / length * 5000 + rng.below(noise + 1)), 0)
  }))

  (mesh, ids[length..2 * length])
}

fn pin_in_turn(edit mesh: Mesh<Int>, line: [PointId]) {
  for i in 1..line.size {
    mesh.pin(line[i - 1], line[i]) catch e { panic("{e}") }
  }
}

type Order = eastward | westward | shuffled

// Pins each point of a road's middle row to the next, and dissolves all but its ends.
fn dissolved_kerb(length: Int, order: Order, limit: Duration, noise: Int = 0) -> Mesh<Int> {
  var (mesh, kerb) = road(length, noise)
  pin_in_turn(edit mesh, kerb)

  var inner = copy kerb[1..length - 1], rng = random.new(2)
  match order {
    :eastward => {}
    :westward => inner.reverse()
    :shuffled => rng.shuffle(edit inner)
  }

  timed("kerb of {length}, noise {noise}: dissolve it {order}", limit, () => {
    for id in inner {
      _ = mesh.dissolve(id) catch e { panic("{e}") }
    }
  })

  check(mesh.pins().size == 1 and mesh.has_pin(kerb[0], kerb[length - 1]), "its ends are pinned")
  mesh
}

fn kerbs() {
  short = dissolved_kerb(2000, :westward, 2s)
  check(short.triangles().size == 4000 and short.edges().size == 8001, "the road is covered")
  _ = dissolved_kerb(2000, :eastward, 2s, noise: 19)

  long = dissolved_kerb(5000, :eastward, 10s)
  edges = long.edges()
  check(long.triangles().size == 10_000 and edges.size == 20_001, "the road is covered")
  held = edges.filter(edge => edge.is_pinned).map(edge => (edge.from, edge.to))
  check(held == [(at(0, 5000), at(4_999_000, 5000))], "the kerb is one edge")
  for order in [Order.westward, :shuffled] {
    check(dissolved_kerb(5000, order, 10s).edges() == edges, "the order leaves no trace")
  }
}

fn mesh_of(positions: [Point]) -> Mesh<Int> {
  var mesh = Mesh<Int>.new()
  _ = mesh.insert_all(positions.map(position => (position, 0)))
  mesh
}

fn check_nearest(mesh: Mesh<Int>, goal: Point, wanted: Point) {
  check(mesh.nearest(goal) is some(id) and mesh.position(id) == wanted, "{wanted} is the nearest")
}

// Asks for the nearest point all over a square of 10 km.
fn raster(what: Str, mesh: Mesh<Int>) {
  timed("{what}: find the nearest to a raster", 2s, () => {
    for i in 0..316 * 316 {
      check(mesh.nearest(at(i % 316 * 31_645, i / 316 * 31_645)) is not none, "there's a point")
    }
  })
}

fn nearest_points() {
  row = mesh_of(List.filled_by(100_000, i => at(100 * i, 5_000_000)))
  check_nearest(row, at(0, 0), at(0, 5_000_000))
  check_nearest(row, at(5_000_050, 0), at(5_000_000, 5_000_000))
  check_nearest(row, at(5_000_051, 9_968_175), at(5_000_100, 5_000_000))
  check_nearest(row, at(10_000_000, 0), at(9_999_900, 5_000_000))
  raster("row", row)

  var rng = random.new(1)
  raster("rough row", mesh_of(List.filled_by(100_000, i => at(100 * i, 5_000_000 + rng.below(51)))))
  raster("slanted row", mesh_of(List.filled_by(100_000, i => at(100 * i, 2_000_000 + i * 433 / 7))))

  side = 10_000_000
  fence = mesh_of(List.filled_by(25_000, i => 400 * i).flat_map(gone => {
    [at(gone, 0), at(side, gone), at(side - gone, side), at(0, side - gone)]
  }))

  check_nearest(fence, at(5_000_000, 5_000_000), at(0, 5_000_000))
  check_nearest(fence, at(5_000_200, 4_000_000), at(5_000_000, 0))
  check_nearest(fence, at(3_000_000, 7_000_000), at(0, 7_000_000))
  raster("fence", fence)
}

const west_end = at(-1000, 5000)
const east_end = at(250_000_000, 5000)
const crest = Edge { from: west_end, to: east_end, is_pinned: true }

// One pin runs between two rows, which have up to `noise` added to each y.
fn embankment(noise: Int) -> Mesh<Int> {
  var rng = random.new(1)
  var mesh =
    mesh_of(List.filled_by(500_000, i => at(i / 2 * 1000, i % 2 * 10_000 + rng.below(noise + 1))))
  (west, east) = (mesh.insert(west_end, 3000), mesh.insert(east_end, 3000))
  mesh.pin(west, east) catch e { panic("{e}") }
  mesh
}

fn check_spot(mesh: Mesh<Int>, goal: Point, edge: Edge, height: F64) {
  check(mesh.spot(goal)?.on == :edge(edge), "{goal} is on {edge}")
  blend = mesh.blend_spot(goal, shares => shares.sum(share => share.weight * F64(share.value)))
  check(blend is some(found) and (found - height).abs() < 1e-9, "{goal} is at height {height}")
}

fn take_spots(mesh: Mesh<Int>, goals: [Point]) {
  check(goals.all(goal => mesh.spot(goal) is not none), "they're inside the hull")
}

// Each is 1 mm long.
fn take_sections(mesh: Mesh<Int>, starts: [Point]) {
  for from in starts {
    stations = mesh.section(from, at(from.x + 1, from.y), height => height)
    check(stations.size >= 2, "it's inside the hull")
  }
}

fn crest_ends(mesh: Mesh<Int>) {
  check_spot(mesh, at(0, 5000), crest, 3000.0)
  check_spot(mesh, at(0, 4000), Edge { from: west_end, to: at(4000, 0) }, 2400.0)
  check_spot(mesh, at(249_999_000, 4000), Edge { from: at(249_995_000, 0), to: east_end }, 2400.0)
  stations = mesh.section(at(0, 5000), at(1, 5000), height => height)
  check(stations.map(station => station.is_pinned) == [true, true], "both stations are pinned")
  check(stations.all(station => (station.height - 3000.0).abs() < 1e-9), "both are on the crest")

  for (end, least_x) in [("west", 0), ("east", 249_999_000 - 20 * 99)] {
    square = List.filled_by(10_000, i => at(least_x + i % 100 * 20, 4000 + i / 100 * 20))
    timed("crest: a square of spots at its {end} end", 1s, () => take_spots(mesh, square))
    timed("crest: as many short sections", 1s, () => take_sections(mesh, square))
  }
}

fn despite_noise(what: Str, rough: Mesh<Int>, straight: Mesh<Int>, work: readonly fn(Mesh<Int>)) {
  compare(what, _ => work(rough), "with no noise", _ => work(straight), factor: 2, rounds: 5)
}

fn rough_rows(straight: Mesh<Int>) {
  rough = embankment(noise: 1)
  check_spot(rough, at(0, 5000), crest, 3000.0)
  check_spot(rough, at(100_000_000, 5000), crest, 3000.0)

  var rng = random.new(2)
  goals = List.filled_by(20_000, _ => at(rng.below(249_999_000), rng.between(1, 10_000)))
  despite_noise("rough rows: spots between them", rough, straight, mesh => take_spots(mesh, goals))
  despite_noise("rough rows: short sections", rough, straight, mesh => take_sections(mesh, goals))
}

fn pinned_edges(mesh: Mesh<Int>) -> Int { mesh.edges().count(edge => edge.is_pinned) }

fn overlapping_pins() {
  var (mesh, row) = road(2000)
  timed("overlaps: pin a row's first point to each other", 2s, () => {
    for id in row[1..] {
      mesh.pin(row[0], id) catch e { panic("{e}") }
    }
  })

  check(mesh.pins().size == 1999 and pinned_edges(mesh) == 1999, "the whole row is pinned")
  check(mesh.triangles().size == 7996, "the road is covered")
  check(mesh.unpin(row[0], row[1999]) and pinned_edges(mesh) == 1998, "the last edge is released")
  check(mesh.unpin(row[0], row[1]) and pinned_edges(mesh) == 1998, "the first is still held")
}

// This is the way that README.md recommends.
fn shifted_road() {
  var (mesh, kerb) = road(20_000)
  pin_in_turn(edit mesh, kerb)
  timed("road: shift it in a shuffled order", 10s, () => {
    pins = mesh.pins()
    for pin in pins { _ = mesh.unpin(pin.from, pin.to) }

    var ids = mesh.ids(), rng = random.new(1)
    rng.shuffle(edit ids)
    for id in ids {
      from = mesh.position(id) else panic("it was listed")
      mesh.move(id, at(from.x + 3_000_000, from.y + 2_000_000)) catch e { panic("{e}") }
    }

    for pin in pins {
      mesh.pin(pin.from, pin.to) catch e { panic("{e}") }
    }
  })

  check(mesh.position(kerb[0]) == at(3_000_000, 2_005_000), "the points keep their ids")
  check(pinned_edges(mesh) == 19_999, "the kerb is pinned again")
}

fn main() {
  kerbs()
  nearest_points()
  straight = embankment(noise: 0)
  crest_ends(straight)
  rough_rows(straight)
  overlapping_pins()
  shifted_road()
}
