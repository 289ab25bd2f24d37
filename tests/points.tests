import delaunay { Edge, Mesh, Triangle }
import random
import ./helpers/basics { at, at_rounded }
import ./helpers/layouts { Layout, add_pins, mesh_of }
import ./judges/triangles { expect_sound }

test "collinear points form a chain, until one leaves the line" {
  var mesh = Mesh<Int>.new()
  for x in [4, 0, 2] { _ = mesh.insert(at(x, x), 0) }
  expect mesh.triangles().is_empty()
  expect mesh.edges()
    == [Edge { from: at(0, 0), to: at(2, 2) }, Edge { from: at(2, 2), to: at(4, 4) }]

  _ = mesh.insert(at(0, 1), 0)
  expect mesh.triangles().size == 2
}

test "repeats share a vertex, and keep their own values" {
  var mesh = Mesh<Text>.new()
  first = mesh.insert(at(1, 1), "first")
  second = mesh.insert(at(1, 1), "second")
  if edit mesh.value(second) is some(value) { value.add("!") }
  expect mesh.size() == 2 and mesh.edges().is_empty()
  expect mesh.points_at(at(1, 1)) == [first, second] and mesh.points_at(at(1, 2)).is_empty()
  expect mesh.value(first) == "first" and mesh.value(second) == "second!"
}

test "a square is cut from its least corner, whichever corner comes last" {
  corners = [at(0, 0), at(1, 0), at(1, 1), at(0, 1)]
  start = each(0..4)
  var mesh = Mesh<Int>.new()
  for i in 0..4 { _ = mesh.insert(corners[(start + i) % 4], i) }
  expect mesh.triangles() == [
    Triangle { a: at(0, 0), b: at(1, 0), c: at(1, 1) },
    Triangle { a: at(0, 0), b: at(1, 1), c: at(0, 1) },
  ]
}

test "the mesh is sound after each insert" (layout: Layout, seed: u32) {
  var rng = random.new(seed), mesh = Mesh<Int>.new()
  positions = layout.picks(20, edit rng)
  for i, position in positions {
    _ = mesh.insert(position, i)
    expect_sound(mesh, positions[..i + 1])
  }
}

test "a vertex stays until the last of its repeats has gone" {
  var mesh = Mesh<Text>.new()
  _ = mesh.insert(at(0, 0), "origin")
  first = mesh.insert(at(1, 1), "first")
  second = mesh.insert(at(1, 1), "second")
  expect mesh.remove(first) == "first" and mesh.edges().size == 1
  expect mesh.remove(second) == "second" and mesh.edges().is_empty()
}

test "a removed point's id never finds another point" {
  var mesh = Mesh<Text>.new()
  gone = mesh.insert(at(0, 0), "gone")
  _ = mesh.remove(gone)
  expect mesh.insert(at(0, 0), "new") != gone
  expect mesh.position(gone) is none and mesh.value(gone) is none and mesh.remove(gone) is none
  expect mesh.move(gone, at(1, 1)) fails :unknown_point(_)
}

test "an id is good in the mesh that gave it, and in copies taken after that" {
  var mesh = Mesh<Int>.new()
  a = mesh.insert(at(0, 0), 1)
  saved = copy mesh
  b = mesh.insert(at(10, 0), 2)
  later = copy mesh
  expect later.value(a) == 1 and later.value(b) == 2

  // After this undo, b's id mustn't be used.
  mesh = saved
  c = mesh.insert(at(0, 10), 3)
  expect mesh.value(a) == 1 and mesh.value(c) == 3 and later.value(b) == 2
}

test "the mesh is sound all the way down to nothing" (layout: Layout, seed: u32) {
  var rng = random.new(seed), mesh = Mesh<Int>.new(), positions = layout.picks(25, edit rng)
  var ids = positions.map(position => mesh.insert(position, 0))
  while not ids.is_empty() {
    victim = rng.below(ids.size)
    expect mesh.remove(ids.remove(victim)) == 0
    positions.remove(victim)
    expect_sound(mesh, positions)
  }
}

test "a batch gives the same mesh and ids as one insert after another" (layout: Layout, seed: u32) {
  var rng = random.new(seed)
  var singly = mesh_of(layout.picks(rng.below(10), edit rng))
  add_pins(edit singly, edit rng)
  var batched = copy singly
  points = layout.picks(rng.below(40), edit rng).map(position => (position, rng.below(1000)))
  ids = points.map(((position, value)) => singly.insert(position, value))
  expect batched.insert_all(points) == ids and batched.edges() == singly.edges()
  for id in singly.ids() {
    position = try singly.position(id)
    expect batched.position(id) == position and batched.value(id) == singly.value(id)
    expect batched.points_at(position) == singly.points_at(position)
    expect batched.cell(id) == singly.cell(id)
  }

  expect batched.insert(at(0, 0), 0) == singly.insert(at(0, 0), 0)
}

test "the hub of an ellipse can be removed, though that needs too many flips" {
  positions = List.filled_by(1000, i => {
    angle = F64(i) / 159.2
    at_rounded(1e9 * angle.cos(), 8e8 * angle.sin())
  })

  var mesh = mesh_of(positions)
  hub = mesh.insert(at(0, 0), 0)
  _ = mesh.remove(hub)
  expect_sound(mesh, positions)
}
