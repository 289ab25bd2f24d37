import random
import ./geometry { Coordinate, max_coordinate }
import ./triangulation { Patience, Pin, Triangulation }
import ../tests/helpers/basics { at }

test "bearings rise counterclockwise, even between the closest directions" {
  far = max_coordinate
  steps = [(1, 0), (far, 1), (1, 1), (0, 1), (-far, 1), (-1, 0), (-far, -1), (0, -1), (far, -1)]
  bearings = steps.map(((x, y)) => bearing(at(0, 0), at(x, y)))
  for i in 1..bearings.size { expect 0 <= bearings[i - 1] < bearings[i] < full_turn }

  corner = at(-far, -far)
  expect bearing(corner, at(far - 1, far - 2)) < bearing(corner, at(far, far - 1))
}

// Each landmark is a spoke, under its present key.
fn Graph.expect_landmarks(self) {
  spokes = @joined_vertices().flat_map(vertex => @spokes(vertex))
  expect spokes.count(spoke => @landmarks.get(@key(spoke)) == spoke) == @landmarks.size
}

// A new vertex's edges have all just been made, split or flipped.
fn Graph.expect_new_landmarks(self, vertex: Vertex) {
  for spoke in @spokes(vertex).map(spoke => spoke.twin()) {
    if is_sampled(spoke) and @is_hub(@origin(spoke)) { expect @landmarks.get(@key(spoke)) == spoke }
  }
}

// The right spoke is the last at or before the goal's bearing, or else the last of all.
fn Graph.expect_spoke(self, vertex: Vertex, goal: Point) {
  wanted = bearing(@position(vertex), goal)
  last = @spokes(vertex).max_by(spoke => (@key(spoke).1 <= wanted, @key(spoke).1))
  expect @spoke_toward(vertex, goal) == last
}

test "a hub's spokes are found by their direction, through edits and rebuilds" (seed: u32) {
  hasty = Patience { flips_before_rebuild: 1, flips_before_plan: 0, max_unplanned_edges: 16 }

  // The first two vertices are the ends of a pin, which has a row on each side.
  var rng = random.new(seed), triangulation = Triangulation.new(each(hasty, Patience {}))
  var vertices = Map<Point, Vertex>()
  triangulation.insert(0, at(rng.between(-9, 99), 50), none)
  triangulation.insert(1, at(rng.between(900, 999), 50), 0)
  pin = Pin.between(0, 1)
  triangulation.pin(0, 1, [pin])
  for step in 1..=400 {
    position = at(4 * rng.below(250), if rng.chance(0.01) { 25 } else { 100 * rng.below(2) })
    if vertices.swap_remove(position) is some(vertex) {
      triangulation.remove(vertex)
    } else {
      vertices[position] = Vertex(u32(triangulation.graph.vertex_capacity()))
      triangulation.insert(vertices[position], position, 0)
      triangulation.graph.expect_new_landmarks(vertices[position])
    }

    if step % 100 != 0 { continue }
    triangulation.graph.expect_landmarks()
    for _ in 0..10 {
      goal = at(4 * rng.between(-50, 300), [-1, 0, 25, 49, 100][rng.below(5)])
      triangulation.graph.expect_spoke(Vertex(u32(rng.below(2))), goal)
    }

    triangulation.unpin(0, 1, pin)
    triangulation.graph.expect_landmarks()
    triangulation.pin(0, 1, [pin])
  }
}
