// Times each operation on large meshes, including awkward ones, and checks what can be counted.
// Its argument is the number of points.

import delaunay { Mesh, Point, PointId, max_coordinate }
import math { tau }
import random { Rng }
import ../tests/helpers/positions { at, at_rounded }
import ./helpers/timing {
  check, compare, light_limit_per_point, limit_per_point, point_count, timed,
}

fn anywhere(edit rng: Rng) -> Point {
  at(
    rng.between(1 - max_coordinate, max_coordinate - 1),
    rng.between(1 - max_coordinate, max_coordinate - 1),
  )
}

fn twice_covered(mesh: Mesh<F64>) -> Int {
  mesh.triangles()
    .sum(t => ((t.b.x - t.a.x) * (t.c.y - t.a.y) - (t.b.y - t.a.y) * (t.c.x - t.a.x)).abs())
}

fn scattered(count: Int) {
  far = max_coordinate
  var rng = random.new(1), mesh = Mesh<F64>.new()
  corners = [at(-far, -far), at(far, -far), at(far, far), at(-far, far)]
  points = (corners + List.filled_by(count - 4, _ => anywhere(edit rng))).map(p => (p, F64(p.x)))
  timed("scattered: insert each", limit_per_point * count, () => {
    for (position, value) in points { _ = mesh.insert(position, value) }
  })

  var batched = Mesh<F64>.new()
  timed("scattered: insert all at once", limit_per_point * count, () => {
    _ = batched.insert_all(points)
  })

  timed("scattered: list the triangles", limit_per_point * count, () => {
    check(twice_covered(mesh) == 8 * far * far, "the triangles cover the square")
  })

  timed("scattered: interpolate as many times", limit_per_point * count, () => {
    for _ in 0..count {
      goal = anywhere(edit rng)
      x = mesh.interpolate(goal, shares => shares.sum(share => share.weight * share.value))
      check(x is some(found) and (found - F64(goal.x)).abs() < 1e-5, "a slope is reproduced")
    }
  })

  ids = mesh.ids()
  timed("scattered: find each as the nearest", limit_per_point * count, () => {
    for id in ids {
      check(mesh.nearest(points[Int(id)].0) == id, "a point is nearest to itself")
    }
  })

  timed("scattered: measure each cell", limit_per_point * count, () => {
    total =
      ids.sum(id => (mesh.cell(id) else panic("no cell")).within(corners[0], corners[2]).area())
    check((total / F64(4 * far * far) - 1.0).abs() < 1e-9, "the cells cover the square")
  })

  timed(
    "scattered: pin a diagonal",
    limit_per_point * count,
    () => mesh.pin(ids[0], ids[2]) catch e { panic("{e}") },
  )
  timed("scattered: move each, with the pin", limit_per_point * count, () => {
    for id in ids[4..] {
      mesh.move(id, anywhere(edit rng)) catch e { panic("{e}") }
    }
  })

  check(twice_covered(mesh) == 8 * far * far, "the triangles still cover the square")
  timed("scattered: remove each", limit_per_point * count, () => remove_all(edit mesh))
}

fn remove_all(edit mesh: Mesh<F64>) {
  for id in reverse mesh.ids() { _ = mesh.remove(id) }
  check(mesh.size() == 0 and mesh.edges().is_empty(), "nothing is left")
}

// Every square of a grid is a tie.
fn grid(count: Int) {
  side = count.isqrt()
  var mesh = Mesh<F64>.new()
  timed("grid: insert all at once", limit_per_point * count, () => {
    _ = mesh.insert_all(List.filled_by(side * side, i => (at(i % side, i / side), 0.0)))
  })

  ids = mesh.ids()
  timed("grid: pin a long ridge across each band of rows", limit_per_point * count, () => {
    for row in 0..side - 7 by 7 {
      mesh.pin(ids[row * side], ids[(row + 8) * side - 1]) catch e { panic("{e}") }
    }
  })

  check(mesh.triangles().size == 2 * (side - 1) * (side - 1), "each square has two triangles")
}

// One point beside a long chain is joined to all of it.
fn chain(count: Int) {
  var mesh = Mesh<F64>.new()
  timed("chain: insert all at once", limit_per_point * count, () => {
    _ = mesh.insert_all(List.filled_by(count, i => (at(3 * i, -2 * i), 0.0)))
  })

  timed("chain: add and remove a point beside it", limit_per_point * count, () => {
    apex = mesh.insert(at(5, 5), 0.0)
    check(mesh.triangles().size == count - 1, "each link has a triangle")
    _ = mesh.remove(apex)
  })

  check(mesh.edges().size == count - 1, "it's a chain again")
}

// A pin between two rows cuts every edge that joins them.
fn valley(count: Int) {
  var mesh = Mesh<F64>.new()
  timed("valley: insert all at once", limit_per_point * count, () => {
    _ = mesh.insert_all(List.filled_by(count, i => (at(i / 2, i % 2 * 1000), 0.0)))
  })

  (west, east) = (mesh.insert(at(-1, 500), 0.0), mesh.insert(at(count / 2 + 1, 501), 0.0))
  before = mesh.edges()
  timed("valley: pin and unpin its floor", limit_per_point * count, () => {
    mesh.pin(west, east) catch e { panic("{e}") }
    _ = mesh.unpin(west, east)
  })

  check(mesh.edges() == before, "the pin leaves no trace")
}

// A pin between a plot's corners cuts most of the edges that join the posts of its fence.
fn plot(count: Int) {
  (width, height) = (count / 8 * 3, count / 8)
  posts = List.filled_by(width, i => at(i, 0))
    + List.filled_by(height, i => at(width, i))
    + List.filled_by(width, i => at(width - i, height))
    + List.filled_by(height, i => at(0, height - i))

  var mesh = Mesh<F64>.new()
  ids = mesh.insert_all(posts.map(post => (post, 0.0)))
  timed("plot: pin a diagonal", limit_per_point * count, () => {
    mesh.pin(ids[0], ids[width + height]) catch e { panic("{e}") }
  })

  check(twice_covered(mesh) == 2 * width * height, "the triangles cover the plot")
}

// The hub of a wheel is joined to most of its rim.
fn wheel(count: Int) {
  radius = F64(max_coordinate)
  var mesh = Mesh<F64>.new()
  timed("wheel: insert the rim", limit_per_point * count, () => {
    _ = mesh.insert_all(List.filled_by(count, i => {
      angle = tau * F64(i) / F64(count)
      (at_rounded(radius * angle.cos(), radius * angle.sin()), 0.0)
    }))
  })

  before = mesh.edges()
  timed("wheel: add, measure and remove the hub", limit_per_point * count, () => {
    hub = mesh.insert(at(0, 0), 0.0)
    cell = mesh.cell(hub) else panic("no cell")
    part = cell.within(at(-max_coordinate, -max_coordinate), at(max_coordinate, max_coordinate))
    check((part.area() / (tau * radius * radius / 8.0) - 1.0).abs() < 1e-4, "its cell is a disc")
    _ = mesh.remove(hub)
  })

  check(mesh.edges() == before, "the hub leaves no trace")
}

// A mast is pinned to each of its customers.
fn mast(count: Int) {
  var rng = random.new(1), mesh = Mesh<F64>.new()
  customers = mesh.insert_all(List.filled_by(count, _ => (anywhere(edit rng), 0.0)))
  hub = mesh.insert(at(0, 0), 0.0)
  timed("mast: pin it to each point", limit_per_point * count, () => {
    for customer in customers {
      mesh.pin(hub, customer) catch e { panic("{e}") }
    }
  })

  check(mesh.edges().count(edge => edge.is_pinned) == count, "each pin holds one edge")
}

// Dissolves points that each have two pins. That may take at most three times as long as removing
// them and pinning their neighbours.
fn dissolve_each(what: Str, mesh: Mesh<F64>, ids: [PointId]) {
  rounds = 3
  var dissolved = List.filled(rounds, mesh), mended = List.filled(rounds, mesh)
  compare(
    what,
    round => dissolve_all(edit dissolved[round], ids),
    "by hand",
    round => remove_and_pin_all(edit mended[round], ids),
    factor: 3,
    rounds: rounds,
  )

  for round, thinned in dissolved {
    check(thinned.pins().size == 1, "the line is still joined")
    check(thinned.edges() == mended[round].edges(), "both ways give the same mesh")
  }
}

fn dissolve_all(edit mesh: Mesh<F64>, ids: [PointId]) {
  for id in ids {
    _ = mesh.dissolve(id) catch e { panic("{e}") }
  }
}

fn remove_and_pin_all(edit mesh: Mesh<F64>, ids: [PointId]) {
  for id in ids {
    ends = mesh.pinned_to(id)
    _ = mesh.remove(id)
    mesh.pin(ends[0], ends[1]) catch e { panic("{e}") }
  }
}

// A kerb wanders across scattered ground, and is thinned out in any order.
fn kerb(count: Int) {
  var rng = random.new(1), mesh = Mesh<F64>.new()
  _ = mesh.insert_all(List.filled_by(count, _ => (anywhere(edit rng), 0.0)))
  readings = count / 10
  step = max_coordinate / readings
  line = mesh.insert_all(List.filled_by(readings, i => (at(i * step, rng.below(3) * step), 0.0)))
  for i in 1..readings {
    mesh.pin(line[i - 1], line[i]) catch e { panic("{e}") }
  }

  var inner = copy line[1..readings - 1]
  rng.shuffle(edit inner)
  dissolve_each("kerb: dissolve all but its ends", mesh, inner)
}

// A wild reading is joined to a whole row. The new pin would cut all those edges if it came first.
fn spike(count: Int) {
  var mesh = Mesh<F64>.new()
  _ = mesh.insert_all(List.filled_by(count, i => (at(i, 0), 0.0)))
  tip = mesh.insert(at(5, max_coordinate), 0.0)
  for x in [0, count] {
    end = mesh.insert(at(x, 1), 0.0)
    mesh.pin(end, tip) catch e { panic("{e}") }
  }

  dissolve_each("spike: dissolve its tip", mesh, [tip])
}

// A logger that stood still gives the same position again and again.
fn repeats(count: Int) {
  var mesh = Mesh<F64>.new()
  timed("repeats: insert all at once", light_limit_per_point * count, () => {
    _ = mesh.insert_all(List.filled(count, (at(7, 7), 0.0)))
  })

  check(mesh.points_at(at(7, 7)) == mesh.ids(), "they're listed oldest first")
}

// In whatever order they're made, calls cost no more for the repeats that share a point's vertex.
fn piles(count: Int) {
  spots = [at(0, 0), at(9, 0), at(0, 9)]
  var rng = random.new(1), mesh = Mesh<F64>.new(), ids = List<PointId>()
  timed("piles: insert each", light_limit_per_point * count, () => {
    for _ in 0..count { ids.push(mesh.insert(spots[0], 0.0)) }
  })

  timed("piles: find the nearest as many times", light_limit_per_point * count, () => {
    for _ in 0..count {
      check(mesh.nearest(at(1, 1)) == ids[0], "the oldest is nearest")
    }
  })

  rng.shuffle(edit ids)
  timed("piles: move each to one of three", light_limit_per_point * count, () => {
    for id in ids {
      mesh.move(id, spots[rng.below(spots.size)]) catch e { panic("{e}") }
    }
  })

  timed("piles: remove each, oldest first", light_limit_per_point * count, () => {
    for id in mesh.ids() { _ = mesh.remove(id) }
  })

  check(mesh.size() == 0 and mesh.edges().is_empty(), "nothing is left")
}

fn main() {
  count = point_count(usual: 100_000)
  scattered(count)
  grid(count)
  chain(count)
  valley(count)
  plot(count)
  wheel(count)
  mast(count / 4)
  kerb(count)
  spike(count)
  piles(5 * count)
  repeats(5 * count)
}
