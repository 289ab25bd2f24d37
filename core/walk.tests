import ../tests/helpers/basics { at }

// A square with corners 0 to 3, counterclockwise, and the diagonal between 1 and 3.
fn square() -> Graph {
  var graph = Graph.new()
  for number, corner in [at(0, 0), at(6, 0), at(6, 6), at(0, 6)] {
    graph.place(Vertex(u32(number)), corner)
  }

  bottom = graph.join(0, 1)
  right = graph.extend(bottom.twin(), 2)
  top = graph.extend(right.twin(), 3)
  left = graph.connect(top.twin(), bottom)
  _ = graph.connect(right, left)
  graph
}

fn describe(graph: Graph, location: Location) -> Text {
  match location {
    :vertex(vertex) => "vertex {u32(vertex)}"
    :edge(edge) => "edge {[u32(graph.origin(edge)), u32(graph.target(edge))].sorted()}"
    :triangle(edge) => {
      corners = [edge, graph.after(edge), graph.before(edge)].map(side => u32(graph.origin(side)))
      "triangle {corners.sorted()}"
    }
    :outside(_) => "outside"
    :apart(_) => "apart"
  }
}

test "a point is found from any vertex" {
  graph = square()
  from = Vertex(u32(each(0..4)))
  expect describe(graph, locate(graph, from, at(6, 6))) == "vertex 2"
  expect describe(graph, locate(graph, from, at(3, 3))) == "edge [1, 3]"
  expect describe(graph, locate(graph, from, at(6, 1))) == "edge [1, 2]"
  expect describe(graph, locate(graph, from, at(5, 5))) == "triangle [1, 2, 3]"
  expect describe(graph, locate(graph, from, at(1, 2))) == "triangle [0, 1, 3]"
  expect describe(graph, locate(graph, from, at(7, 7))) == "outside"
  expect describe(graph, locate(graph, from, at(-1, 0))) == "outside"
}

test "a walk reports the edges that it crosses, up to the hull" {
  graph = square()
  var crossed = List<(u32, u32)>()
  _ = advance(graph, 0, at(9, 5), edge => {
    crossed.push((u32(graph.origin(edge)), u32(graph.target(edge))))
    edge
  })

  expect crossed == [(3, 1), (2, 1)]
}
