// A square with corners 0 to 3, counterclockwise, and the diagonal from 2 to 0.
fn square() -> (Graph, Edge) {
  var graph = Graph.new()
  graph.place(0, Point { x: 0, y: 0 })
  graph.place(1, Point { x: 2, y: 0 })
  graph.place(2, Point { x: 2, y: 2 })
  graph.place(3, Point { x: 0, y: 2 })
  bottom = graph.join(0, 1)
  right = graph.extend(bottom.twin(), 2)
  top = graph.extend(right.twin(), 3)
  _ = graph.connect(top.twin(), bottom)
  diagonal = graph.connect(top, bottom)
  (graph, diagonal)
}

fn Graph.ring(self, vertex: Vertex) -> List<u32> { @spokes(vertex).map(edge => u32(@target(edge))) }

test "a ring runs counterclockwise from the least neighbour" {
  (graph, diagonal) = square()
  expect graph.ring(0) == [3, 1, 2] and graph.ring(2) == [0, 1, 3]
  expect graph.has_triangle(diagonal) and graph.has_triangle(diagonal.twin())
  expect not graph.has_triangle(graph.after(diagonal).twin())
}

test "a flip swaps the diagonal" {
  var (graph, diagonal) = square()
  graph.flip(diagonal)
  expect graph.ring(0) == [3, 1] and graph.ring(1) == [0, 2, 3] and graph.ring(3) == [0, 1, 2]
}

test "a split puts a vertex in the middle of an edge" {
  var (graph, diagonal) = square()
  graph.place(4, Point { x: 1, y: 1 })
  rest = graph.split(diagonal, 4)
  expect graph.after(diagonal) == rest
  expect graph.ring(4) == [0, 2] and graph.ring(0) == [3, 1, 4] and graph.ring(2) == [3, 4, 1]
}

test "a deleted edge's memory is reused" {
  var (graph, diagonal) = square()
  side = graph.after(diagonal)
  graph.delete(diagonal)
  expect graph.ring(0) == [3, 1]
  _ = graph.connect(graph.after(side), graph.before(side))
  expect graph.ring(1) == [0, 2, 3] and graph.links.size == 10
}
