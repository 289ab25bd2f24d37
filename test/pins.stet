// Times pinning, unpinning and dissolving. Its argument is the number of points, which the roads
// ignore.

import delaunay { Mesh, PointId, max_coordinate }
import random
import ../tests/helpers/basics { at, load }
import ./helpers/meshes {
  anywhere, flat_mesh, pin_in_turn, pinned_edges, road, scattered_points, square_grid,
  twice_covered, valley_sides,
}
import ./helpers/timing { check, compare, limit_per_point, point_count, timed }

fn scattered(count: Int) {
  var rng = random.new(1), mesh = Mesh<Int>.new()
  ids = mesh.insert_all(scattered_points(count, edit rng))
  timed("scattered: pin a diagonal", limit_per_point * count, () => {
    mesh.pin(ids[0], ids[2]) catch e { panic("{e}") }
  })
}

// Every square of a grid is a tie.
fn grid(count: Int) {
  side = count.isqrt()
  var mesh = flat_mesh(square_grid(side))
  ids = mesh.ids()
  timed("grid: pin a long ridge across each band of rows", limit_per_point * count, () => {
    for row in 0..side - 7 by 7 {
      mesh.pin(ids[row * side], ids[(row + 8) * side - 1]) catch e { panic("{e}") }
    }
  })

  check(mesh.triangles().size == 2 * (side - 1) * (side - 1), "each square has two triangles")
}

// A pin between two rows cuts every edge that joins them.
fn valley(count: Int) {
  var mesh = flat_mesh(valley_sides(count))
  (west, east) = (mesh.insert(at(-1, 500), 0), mesh.insert(at(count / 2 + 1, 501), 0))
  before = mesh.edges()
  timed("valley: pin and unpin its floor", limit_per_point * count, () => {
    mesh.pin(west, east) catch e { panic("{e}") }
    _ = mesh.unpin(west, east)
  })

  check(mesh.edges() == before, "the pin leaves no trace")
}

// A pin between a plot's corners cuts most of the edges that join the posts of its fence.
fn plot(count: Int) {
  (width, height) = (count / 8 * 3, count / 8)
  posts = List.filled_by(width, i => at(i, 0))
    + List.filled_by(height, i => at(width, i))
    + List.filled_by(width, i => at(width - i, height))
    + List.filled_by(height, i => at(0, height - i))

  var mesh = Mesh<Int>.new()
  ids = load(edit mesh, posts)
  timed("plot: pin a diagonal", limit_per_point * count, () => {
    mesh.pin(ids[0], ids[width + height]) catch e { panic("{e}") }
  })

  check(twice_covered(mesh) == 2 * width * height, "the triangles cover the plot")
}

// A mast is pinned to each of its customers.
fn mast(count: Int) {
  var rng = random.new(1), mesh = Mesh<Int>.new()
  customers = mesh.insert_all(List.filled_by(count, _ => (anywhere(edit rng), 0)))
  hub = mesh.insert(at(0, 0), 0)
  timed("mast: pin it to each point", limit_per_point * count, () => {
    for customer in customers {
      mesh.pin(hub, customer) catch e { panic("{e}") }
    }
  })

  check(pinned_edges(mesh) == count, "each pin holds one edge")
}

fn overlapping_pins() {
  var (mesh, row) = road(2000)
  timed("overlaps: pin a row's first point to each other", 2s, () => {
    for id in row[1..] {
      mesh.pin(row[0], id) catch e { panic("{e}") }
    }
  })

  check(mesh.pins().size == 1999 and pinned_edges(mesh) == 1999, "the whole row is pinned")
  check(mesh.triangles().size == 7996, "the road is covered")
  check(mesh.unpin(row[0], row[1999]) and pinned_edges(mesh) == 1998, "the last edge is released")
  check(mesh.unpin(row[0], row[1]) and pinned_edges(mesh) == 1998, "the first is still held")
}

// Dissolves points that each have two pins. That may take at most three times as long as removing
// them and pinning their neighbours.
fn dissolve_each(what: Str, mesh: Mesh<Int>, ids: [PointId]) {
  rounds = 3
  var dissolved = List.filled(rounds, mesh), mended = List.filled(rounds, mesh)
  compare(
    what,
    round => dissolve_all(edit dissolved[round], ids),
    "by hand",
    round => remove_and_pin_all(edit mended[round], ids),
    factor: 3,
    rounds: rounds,
  )

  for round, thinned in dissolved {
    check(thinned.pins().size == 1, "the line is still joined")
    check(thinned.edges() == mended[round].edges(), "both ways give the same mesh")
  }
}

fn dissolve_all(edit mesh: Mesh<Int>, ids: [PointId]) {
  for id in ids {
    _ = mesh.dissolve(id) catch e { panic("{e}") }
  }
}

fn remove_and_pin_all(edit mesh: Mesh<Int>, ids: [PointId]) {
  for id in ids {
    ends = mesh.pinned_to(id)
    _ = mesh.remove(id)
    mesh.pin(ends[0], ends[1]) catch e { panic("{e}") }
  }
}

// A kerb wanders across scattered ground, and is thinned out in any order.
fn wandering_kerb(count: Int) {
  var rng = random.new(1), mesh = Mesh<Int>.new()
  _ = mesh.insert_all(List.filled_by(count, _ => (anywhere(edit rng), 0)))
  readings = count / 10
  step = max_coordinate / readings
  line = mesh.insert_all(List.filled_by(readings, i => (at(i * step, rng.below(3) * step), 0)))
  pin_in_turn(edit mesh, line)

  var inner = copy line[1..readings - 1]
  rng.shuffle(edit inner)
  dissolve_each("wandering kerb: dissolve all but its ends", mesh, inner)
}

// A wild reading is joined to much of a row. A dissolve lays its new pin first, so here that pin
// has to cut all those edges, which removing the reading by hand would already have taken away.
fn spike(count: Int) {
  var mesh = Mesh<Int>.new()
  _ = mesh.insert_all(List.filled_by(count, i => (at(i, 0), 0)))
  tip = mesh.insert(at(5, max_coordinate), 0)
  for x in [0, count] {
    end = mesh.insert(at(x, 1), 0)
    mesh.pin(end, tip) catch e { panic("{e}") }
  }

  dissolve_each("spike: dissolve its tip", mesh, [tip])
}

type Order = eastward | westward | shuffled

// Pins each point of a road's middle row to the next, and dissolves all but its ends.
fn dissolved_kerb(length: Int, order: Order, limit: Duration, noise: Int = 0) -> Mesh<Int> {
  var (mesh, kerb) = road(length, noise)
  pin_in_turn(edit mesh, kerb)

  var inner = copy kerb[1..length - 1], rng = random.new(2)
  match order {
    :eastward => {}
    :westward => inner.reverse()
    :shuffled => rng.shuffle(edit inner)
  }

  timed("kerb of {length}, noise {noise}: dissolve it {order}", limit, () => {
    dissolve_all(edit mesh, inner)
  })

  check(mesh.pins().size == 1 and mesh.has_pin(kerb[0], kerb[length - 1]), "its ends are pinned")
  mesh
}

fn straight_kerbs() {
  short = dissolved_kerb(2000, :westward, 2s)
  check(short.triangles().size == 4000 and short.edges().size == 8001, "the road is covered")
  _ = dissolved_kerb(2000, :eastward, 2s, noise: 19)

  long = dissolved_kerb(5000, :eastward, 10s)
  edges = long.edges()
  check(long.triangles().size == 10_000 and edges.size == 20_001, "the road is covered")
  held = edges.filter(edge => edge.is_pinned).map(edge => (edge.from, edge.to))
  check(held == [(at(0, 5000), at(4_999_000, 5000))], "the kerb is one edge")
  for order in [Order.westward, :shuffled] {
    check(dissolved_kerb(5000, order, 10s).edges() == edges, "the order leaves no trace")
  }
}

fn main() {
  count = point_count(usual: 100_000)
  scattered(count)
  grid(count)
  valley(count)
  plot(count)
  mast(count / 4)
  overlapping_pins()
  wandering_kerb(count)
  spike(count)
  straight_kerbs()
}
