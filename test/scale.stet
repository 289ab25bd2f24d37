// Times each operation on large meshes, including awkward ones, and checks what can be counted.
// Its argument is the number of points.

import delaunay { Mesh, Point, PointId, max_coordinate }
import math { tau }
import random { Rng }
import ../tests/helpers/positions { at, at_rounded }

fn check(is_true: Bool, what: Str) {
  if not is_true { panic("it isn't true that {what}") }
}

// A job fails if it takes longer than this for each point. The slowest needs about 15 µs, which
// leaves room for a slow or busy machine, while the valley needs 500 µs without its rebuild.
const limit_per_point = 200us

// The same, for jobs that change few edges or none, and need about 1 µs.
const limit_for_light_jobs = 12us

fn timed(what: Str, count: Int, work: fn(), limit: Duration = limit_per_point) {
  start = Clock.monotonic()
  work()
  taken = Clock.monotonic() - start
  Console.print("{what.pad_end(52)}{taken.ms()} ms")
  check(taken <= limit * count, "\"{what}\" takes at most {limit} a point")
}

fn anywhere(edit rng: Rng) -> Point {
  at(
    rng.between(1 - max_coordinate, max_coordinate - 1),
    rng.between(1 - max_coordinate, max_coordinate - 1),
  )
}

fn twice_covered(mesh: Mesh<F64>) -> Int {
  mesh.triangles()
    .sum(t => ((t.b.x - t.a.x) * (t.c.y - t.a.y) - (t.b.y - t.a.y) * (t.c.x - t.a.x)).abs())
}

fn scattered(count: Int) {
  far = max_coordinate
  var rng = random.new(1), mesh = Mesh<F64>.new()
  corners = [at(-far, -far), at(far, -far), at(far, far), at(-far, far)]
  points = (corners + List.filled_by(count - 4, _ => anywhere(edit rng))).map(p => (p, F64(p.x)))
  timed("scattered: insert each", count, () => {
    for (position, value) in points { _ = mesh.insert(position, value) }
  })

  var batched = Mesh<F64>.new()
  timed("scattered: insert all at once", count, () => { _ = batched.insert_all(points) })
  timed("scattered: list the triangles", count, () => {
    check(twice_covered(mesh) == 8 * far * far, "the triangles cover the square")
  })

  timed("scattered: interpolate as many times", count, () => {
    for _ in 0..count {
      goal = anywhere(edit rng)
      x = mesh.interpolate(goal, shares => shares.sum(share => share.weight * share.value))
      check(x is some(found) and (found - F64(goal.x)).abs() < 1e-5, "a slope is reproduced")
    }
  })

  ids = mesh.ids()
  timed("scattered: find each as the nearest", count, () => {
    for id in ids {
      check(mesh.nearest(points[Int(id)].0) == id, "a point is nearest to itself")
    }
  })

  timed("scattered: measure each cell", count, () => {
    total =
      ids.sum(id => (mesh.cell(id) else panic("no cell")).within(corners[0], corners[2]).area())
    check((total / F64(4 * far * far) - 1.0).abs() < 1e-9, "the cells cover the square")
  })

  timed("scattered: pin a diagonal", count, () => mesh.pin(ids[0], ids[2]) catch e { panic("{e}") })
  timed("scattered: move each, with the pin", count, () => {
    for id in ids[4..] {
      mesh.move(id, anywhere(edit rng)) catch e { panic("{e}") }
    }
  })

  check(twice_covered(mesh) == 8 * far * far, "the triangles still cover the square")
  timed("scattered: remove each", count, () => remove_all(edit mesh))
}

fn remove_all(edit mesh: Mesh<F64>) {
  for id in reverse mesh.ids() { _ = mesh.remove(id) }
  check(mesh.size() == 0 and mesh.edges().is_empty(), "nothing is left")
}

// Every square of a grid is a tie.
fn grid(count: Int) {
  side = count.isqrt()
  var mesh = Mesh<F64>.new()
  timed("grid: insert all at once", count, () => {
    _ = mesh.insert_all(List.filled_by(side * side, i => (at(i % side, i / side), 0.0)))
  })

  ids = mesh.ids()
  timed("grid: pin a long ridge across each band of rows", count, () => {
    for row in 0..side - 7 by 7 {
      mesh.pin(ids[row * side], ids[(row + 8) * side - 1]) catch e { panic("{e}") }
    }
  })

  check(mesh.triangles().size == 2 * (side - 1) * (side - 1), "each square has two triangles")
}

// One point beside a long chain is joined to all of it.
fn chain(count: Int) {
  var mesh = Mesh<F64>.new()
  timed("chain: insert all at once", count, () => {
    _ = mesh.insert_all(List.filled_by(count, i => (at(3 * i, -2 * i), 0.0)))
  })

  timed("chain: add and remove a point beside it", count, () => {
    apex = mesh.insert(at(5, 5), 0.0)
    check(mesh.triangles().size == count - 1, "each link has a triangle")
    _ = mesh.remove(apex)
  })

  check(mesh.edges().size == count - 1, "it's a chain again")
}

// A pin between two rows cuts every edge that joins them.
fn valley(count: Int) {
  var mesh = Mesh<F64>.new()
  timed("valley: insert all at once", count, () => {
    _ = mesh.insert_all(List.filled_by(count, i => (at(i / 2, i % 2 * 1000), 0.0)))
  })

  (west, east) = (mesh.insert(at(-1, 500), 0.0), mesh.insert(at(count / 2 + 1, 501), 0.0))
  before = mesh.edges()
  timed("valley: pin and unpin its floor", count, () => {
    mesh.pin(west, east) catch e { panic("{e}") }
    _ = mesh.unpin(west, east)
  })

  check(mesh.edges() == before, "the pin leaves no trace")
}

// A pin between a plot's corners cuts most of the edges that join the posts of its fence.
fn plot(count: Int) {
  (width, height) = (count / 8 * 3, count / 8)
  posts = List.filled_by(width, i => at(i, 0))
    + List.filled_by(height, i => at(width, i))
    + List.filled_by(width, i => at(width - i, height))
    + List.filled_by(height, i => at(0, height - i))

  var mesh = Mesh<F64>.new()
  ids = mesh.insert_all(posts.map(post => (post, 0.0)))
  timed("plot: pin a diagonal", count, () => {
    mesh.pin(ids[0], ids[width + height]) catch e { panic("{e}") }
  })

  check(twice_covered(mesh) == 2 * width * height, "the triangles cover the plot")
}

// The hub of a wheel is joined to most of its rim.
fn wheel(count: Int) {
  radius = F64(max_coordinate)
  var mesh = Mesh<F64>.new()
  timed("wheel: insert the rim", count, () => {
    _ = mesh.insert_all(List.filled_by(count, i => {
      angle = tau * F64(i) / F64(count)
      (at_rounded(radius * angle.cos(), radius * angle.sin()), 0.0)
    }))
  })

  before = mesh.edges()
  timed("wheel: add, measure and remove the hub", count, () => {
    hub = mesh.insert(at(0, 0), 0.0)
    cell = mesh.cell(hub) else panic("no cell")
    part = cell.within(at(-max_coordinate, -max_coordinate), at(max_coordinate, max_coordinate))
    check((part.area() / (tau * radius * radius / 8.0) - 1.0).abs() < 1e-4, "its cell is a disc")
    _ = mesh.remove(hub)
  })

  check(mesh.edges() == before, "the hub leaves no trace")
}

// A mast is pinned to each of its customers.
fn mast(count: Int) {
  var rng = random.new(1), mesh = Mesh<F64>.new()
  customers = mesh.insert_all(List.filled_by(count, _ => (anywhere(edit rng), 0.0)))
  hub = mesh.insert(at(0, 0), 0.0)
  timed("mast: pin it to each point", count, () => {
    for customer in customers {
      mesh.pin(hub, customer) catch e { panic("{e}") }
    }
  })

  check(mesh.edges().count(edge => edge.is_pinned) == count, "each pin holds one edge")
}

// Dissolves points that each have two pins. That may take at most three times as long as removing
// them and pinning their neighbours. Each time is the best of three, since the machine may be busy.
fn dissolve_each(what: Str, mesh: Mesh<F64>, ids: [PointId]) {
  var dissolving = 1h, by_hand = 1h
  for _ in 0..3 {
    var dissolved = copy mesh, mended = copy mesh
    start = Clock.monotonic()
    for id in ids {
      _ = dissolved.dissolve(id) catch e { panic("{e}") }
    }

    halfway = Clock.monotonic()
    for id in ids {
      ends = mended.pinned_to(id)
      _ = mended.remove(id)
      mended.pin(ends[0], ends[1]) catch e { panic("{e}") }
    }

    by_hand = min(by_hand, Clock.monotonic() - halfway)
    dissolving = min(dissolving, halfway - start)
    check(dissolved.pins().size == 1, "the line is still joined")
    check(dissolved.edges() == mended.edges(), "both ways give the same mesh")
  }

  Console.print("{what.pad_end(52)}{dissolving.ms()} ms, and {by_hand.ms()} ms by hand")
  check(dissolving <= by_hand * 3, "\"{what}\" costs about as much as removing and pinning")
}

// A kerb wanders across scattered ground, and is thinned out in any order.
fn kerb(count: Int) {
  var rng = random.new(1), mesh = Mesh<F64>.new()
  _ = mesh.insert_all(List.filled_by(count, _ => (anywhere(edit rng), 0.0)))
  readings = count / 10
  step = max_coordinate / readings
  line = mesh.insert_all(List.filled_by(readings, i => (at(i * step, rng.below(3) * step), 0.0)))
  for i in 1..readings {
    mesh.pin(line[i - 1], line[i]) catch e { panic("{e}") }
  }

  var inner = copy line[1..readings - 1]
  rng.shuffle(edit inner)
  dissolve_each("kerb: dissolve all but its ends", mesh, inner)
}

// A wild reading is joined to a whole row. The new pin would cut all those edges if it came first.
fn spike(count: Int) {
  var mesh = Mesh<F64>.new()
  _ = mesh.insert_all(List.filled_by(count, i => (at(i, 0), 0.0)))
  tip = mesh.insert(at(5, max_coordinate), 0.0)
  for x in [0, count] {
    end = mesh.insert(at(x, 1), 0.0)
    mesh.pin(end, tip) catch e { panic("{e}") }
  }

  dissolve_each("spike: dissolve its tip", mesh, [tip])
}

// A logger that stood still gives the same position again and again.
fn repeats(count: Int) {
  var mesh = Mesh<F64>.new()
  timed("repeats: insert all at once", count, () => {
    _ = mesh.insert_all(List.filled(count, (at(7, 7), 0.0)))
  }, limit: limit_for_light_jobs)

  check(mesh.points_at(at(7, 7)) == mesh.ids(), "they're listed oldest first")
}

// In whatever order they're made, calls cost no more for the repeats that share a point's vertex.
fn piles(count: Int) {
  spots = [at(0, 0), at(9, 0), at(0, 9)]
  var rng = random.new(1), mesh = Mesh<F64>.new(), ids = List<PointId>()
  timed("piles: insert each", count, () => {
    for _ in 0..count { ids.push(mesh.insert(spots[0], 0.0)) }
  }, limit: limit_for_light_jobs)

  timed("piles: find the nearest as many times", count, () => {
    for _ in 0..count {
      check(mesh.nearest(at(1, 1)) == ids[0], "the oldest is nearest")
    }
  }, limit: limit_for_light_jobs)

  rng.shuffle(edit ids)
  timed("piles: move each to one of three", count, () => {
    for id in ids {
      mesh.move(id, spots[rng.below(spots.size)]) catch e { panic("{e}") }
    }
  }, limit: limit_for_light_jobs)

  timed("piles: remove each, oldest first", count, () => {
    for id in mesh.ids() { _ = mesh.remove(id) }
  }, limit: limit_for_light_jobs)

  check(mesh.size() == 0 and mesh.edges().is_empty(), "nothing is left")
}

fn main() {
  count = if Env.args() is [arg] {
    arg.to_int() else panic("give a number of points")
  } else {
    100_000
  }

  scattered(count)
  grid(count)
  chain(count)
  valley(count)
  plot(count)
  wheel(count)
  mast(count / 4)
  kerb(count)
  spike(count)
  piles(5 * count)
  repeats(5 * count)
}
