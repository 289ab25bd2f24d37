test "a position's own vertex is the one that's near it" (positions: List<Point>, other: Point) {
  var sites = Sites.new(), model = Map<Point, Vertex>()
  for position in positions {
    if not model.has(position) { model[position] = sites.open(position) }
  }

  for position, vertex in model {
    expect sites.at(position) == vertex and sites.near(position) == vertex
  }

  expect (sites.at(other) is none) == not model.has(other)
  expect (sites.near(other) is none) == model.is_empty()
}

test "a position is near its own cluster, on either side of it" {
  var sites = Sites.new()
  west = sites.open(Point { x: -90_000, y: 10 })
  east = sites.open(Point { x: 90_000, y: 10 })
  offset = each(-1, 1)
  expect sites.near(Point { x: -90_000 + offset, y: 10 }) == west
  expect sites.near(Point { x: 90_000 + offset, y: 10 }) == east
}

test "repeats are listed oldest first, and a closed vertex's number is reused" {
  var sites = Sites.new()
  vertex = sites.open(Point { x: 1, y: 2 })
  for id in [7, 3, 5] { sites.enter(vertex, PointId(id)) }
  sites.leave(vertex, 5)
  expect sites.points(vertex) == [PointId(3), PointId(7)]

  sites.leave(vertex, 3)
  sites.leave(vertex, 7)
  sites.close(Point { x: 1, y: 2 })
  expect sites.vertices().is_empty() and sites.open(Point { x: 4, y: 4 }) == vertex
}
