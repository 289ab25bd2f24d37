import random
import ./triangulation { Patience, Triangulation }
import ../tests/helpers/basics { at }

// Shapes whose hulls have many edges.
type Shape = row | column | slope | strip | frame | lens

fn Shape.pick(self, size: Int, edit rng: random.Rng) -> Point {
  (along, sign) = (rng.between(-size, size), 2 * rng.below(2) - 1)
  match self {
    :row => at(along, 0)
    :column => at(0, along)
    :slope => at(along, Int(rng.chance(0.01)) - along)
    :strip => at(rng.below(3), along)
    :frame => if rng.chance(0.5) { at(along, sign * size) } else { at(sign * size, along) }
    :lens => at(along, sign * (size * size - along * along))
  }
}

// Vertex numbers aren't reused, and `vertices` has those that are still there.
type Plot { triangulation: Triangulation, vertices: Map<Point, Vertex> = Map() }

fn Plot.toggle(edit self, position: Point) {
  if @vertices.swap_remove(position) is some(vertex) { return @triangulation.remove(vertex) }
  vertex = @next_vertex()
  @triangulation.insert(vertex, position, @vertices.values().last())
  @vertices[position] = vertex
}

// Often wastes vertex numbers until the next is a landmark's, so that a small hull has several.
fn Plot.toggle_at_random(edit self, shape: Shape, size: Int, edit rng: random.Rng) {
  if rng.chance(0.3) {
    while not is_landmark(@next_vertex()) { @triangulation.insert(@next_vertex(), at(0, 0), none) }
  }

  @toggle(shape.pick(size, edit rng))
}

fn Plot.next_vertex(self) -> Vertex { Vertex(u32(@triangulation.graph.vertex_capacity())) }

fn outer_edges(graph: Graph) -> List<Edge> {
  graph.joined_vertices()
    .flat_map(vertex => graph.spokes(vertex))
    .filter(edge => not graph.has_triangle(edge))
}

fn expect_up_to_date(triangulation: Triangulation) {
  outer = outer_edges(triangulation.graph).sorted_by(edge => key(triangulation.graph, edge))
  expect triangulation.hull.landmarks.values()
    == outer.filter(edge => is_landmark(triangulation.graph.origin(edge)))
  expect if triangulation.hull.any_edge is some(edge) { outer.has(edge) } else { outer.is_empty() }
  for i, edge in outer {
    expect triangulation.graph.after(edge) == outer[(i + 1) % outer.size]
  }
}

test "the landmarks follow the hull through edits and rebuilds" (shape: Shape, seed: u32) {
  hasty = Patience { flips_before_rebuild: 0, flips_before_plan: 0, max_unplanned_edges: 0 }
  var rng = random.new(seed)
  var plot = Plot { triangulation: Triangulation.new(each(hasty, Patience {})) }
  for _ in 0..150 {
    plot.toggle_at_random(shape, 40, edit rng)
    expect_up_to_date(plot.triangulation)
  }

  for position in plot.vertices.keys() {
    plot.toggle(position)
    expect_up_to_date(plot.triangulation)
  }
}

test "a line's entrance is the one that a search of the hull finds" (shape: Shape, seed: u32) {
  var rng = random.new(seed), plot = Plot { triangulation: Triangulation.new() }
  for _ in 0..rng.below(400) { plot.toggle_at_random(shape, 300, edit rng) }

  graph = plot.triangulation.graph
  outer = outer_edges(graph)
  for _ in 0..100 {
    from = shape.pick(300 + rng.below(2), edit rng)
    to = [shape, Shape.frame][rng.below(2)].pick(300 + rng.below(2), edit rng)
    if from == to { continue }

    entrances = outer.filter(edge => {
      twice_area(from, to, graph.start(edge)) <= 0 <= twice_area(from, to, graph.end(edge))
    })

    found = plot.triangulation.hull.entrance(graph, from, to)
    expect if found is some(edge) { entrances.has(edge) } else { entrances.is_empty() }

    // If the line runs along the hull, it has to be where that starts.
    edge = found else continue
    touched = [graph.start(edge), graph.end(edge)].first_where(
      end => twice_area(from, to, end) == 0
    ) else continue
    in_line = plot.vertices.keys().filter(position => twice_area(from, to, position) == 0).sorted()
    expect touched == in_line[if from < to { 0 } else { in_line.size - 1 }]
  }
}

fn enter_cheaply(triangulation: Triangulation, from: Point, to: Point) {
  tested claim stage.calls.size <= 1000

  _ = triangulation.hull.entrance(triangulation.graph, from, to)
}

test "finding an entrance looks at few of a long hull's edges" {
  shape = each(Shape.row, :column, :frame, :lens)
  var rng = random.new(1), plot = Plot { triangulation: Triangulation.new() }
  for _ in 0..3000 { plot.toggle(shape.pick(30_000, edit rng)) }
  for _ in 0..10 {
    enter_cheaply(
      plot.triangulation,
      Shape.frame.pick(max_coordinate, edit rng),
      shape.pick(30_000, edit rng),
    )
  }
}
