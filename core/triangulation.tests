import random
import sim
import tasks
import ../tests/helpers/basics { at, at_rounded }

// Each position's vertex is its index.
fn triangulate(positions: [Point]) -> Triangulation {
  var triangulation = Triangulation.new(), previous: Vertex? = none
  for i, position in positions {
    triangulation.insert(Vertex(u32(i)), position, previous)
    previous = Vertex(u32(i))
  }

  triangulation
}

// A removal leaves memory for edges unused, and only a rebuild gives that back.
fn Triangulation.has_spare_edges(self) -> Bool {
  2 * @graph.capacity() > @graph.joined_vertices().sum(vertex => @graph.spokes(vertex).size)
}

// Whether it takes a rebuild to release a pin that runs between two rows.
fn is_rebuilt_by_unpinning(row_size: Int) -> Bool {
  rows = List.filled_by(2 * row_size, i => at(i / 2 * 10, i % 2 * 200))
  var triangulation = triangulate([at(-10, 100), at(10 * row_size, 101), at(7, 7)] + rows[..])
  triangulation.remove(2)
  pin = Pin.between(0, 1)
  triangulation.pin(0, 1, [pin])
  expect triangulation.has_spare_edges()
  triangulation.unpin(0, 1, pin)
  not triangulation.has_spare_edges()
}

test "an unpinning rebuilds the mesh only if its flips would take longer" {
  expect not is_rebuilt_by_unpinning(50)
  expect is_rebuilt_by_unpinning(1000)
}

// The same, for removing the hub of an ellipse.
fn is_rebuilt_by_removal(rim_size: Int) -> Bool {
  rim = List.filled_by(rim_size, i => {
    angle = 6.28 * F64(i) / F64(rim_size)
    at_rounded(1e9 * angle.cos(), 8e8 * angle.sin())
  })

  var triangulation = triangulate(rim + [at(0, 0)])
  triangulation.remove(Vertex(u32(rim_size)))
  not triangulation.has_spare_edges()
}

test "a removal rebuilds the mesh only if its flips would take longer" {
  expect not is_rebuilt_by_removal(50)
  expect is_rebuilt_by_removal(1000)
}

test "a pin that should have been refused panics, and doesn't cut the other" {
  var triangulation = triangulate([at(-8, 0), at(8, 0), at(0, -1), at(0, 1)])
  triangulation.pin(0, 1, [Pin.between(0, 1)])
  sim.allow_panics(1)
  expect tasks.isolated(() => {
    var own = copy triangulation
    own.pin(2, 3, [Pin.between(2, 3)])
  }) fails tasks.StopReport { .. }
}

// The proofs about flips suppose this of a mesh, so they'd say nothing if real ones fell short.
fn expect_settled(triangulation: Triangulation) {
  tested claim triangulation.is_settled()
}

test "edits leave a triangulation as the proofs about flips suppose" (seed: u32) {
  var rng = random.new(seed), positions = List.filled_by(16, i => at(i % 4, i / 4))
  rng.shuffle(edit positions)
  positions.truncate(3 + rng.below(6))
  var triangulation = triangulate(positions)
  expect_settled(triangulation)
  triangulation.pin(0, 1, [Pin.between(0, 1)])
  expect_settled(triangulation)
  triangulation.remove(2)
  expect_settled(triangulation)
}

// Points along the sides of a random polygon, which are straight or else bent by rounding.
fn outline(count: Int, edit rng: random.Rng) -> List<Point> {
  corners = List.filled_by(3 + rng.below(4), _ => at(rng.below(1 << 29), rng.below(1 << 29)))
  (per_side, is_straight) = (count / corners.size, rng.chance(0.5))
  var points = Set<Point>()
  for i, from in corners {
    to = corners[(i + 1) % corners.size]
    (dx, dy) = (to.x - from.x, to.y - from.y)
    for k in 0..per_side {
      points.add(
        if is_straight {
          at(from.x + dx / per_side * k, from.y + dy / per_side * k)
        } else {
          at(from.x + dx * k / per_side, from.y + dy * k / per_side)
        }
      )
    }
  }

  points.into_list()
}

// Building a mesh takes about three flips a vertex.
fn pin_cheaply(edit triangulation: Triangulation, size: Int, from: Vertex, to: Vertex) {
  tested claim Graph.flip.calls.size <= 8 * size

  triangulation.pin(from, to, [Pin.between(0, 1)])
}

test "whatever the shape, a pin takes about as few flips as building the mesh" (seed: u32) {
  var rng = random.new(seed), triangulation = Triangulation.new()
  points = outline(2500, edit rng)
  vertices = List.filled_by(points.size, i => Vertex(u32(i)))
  for i, point in points { triangulation.graph.place(vertices[i], point) }
  triangulation.build(vertices, [])
  pin_cheaply(
    edit triangulation,
    points.size,
    vertices[rng.below(points.size)],
    vertices[rng.below(points.size)],
  )
}
