import delaunay { Edge, Mesh, Pin, PointId }
import ./helpers/basics { at }
import ./helpers/grounds { ground }
import ./helpers/layouts { mesh_of }
import ./helpers/readings { height_at, held }

// The ids of the crest's points.
const west: PointId = 0
const middle: PointId = 1
const east: PointId = 2
const south: PointId = 3
const north: PointId = 4

fn crest() -> Mesh<Int> {
  var mesh = ground([(0, 10, 50), (40, 12, 52), (80, 10, 50), (40, 0, 10), (40, 20, 20)])
  mesh.pin(middle, west)
  mesh.pin(middle, east)
  mesh
}

test "dissolving the middle of a line keeps it joined" {
  var mesh = crest()
  expect mesh.dissolve(middle) == 52
  expect mesh.pins() == [Pin { from: west, to: east }] and mesh.triangles().size == 2
  expect height_at(mesh, at(40, 10)) == 50.0
  expect mesh.dissolve(middle) fails :unknown_point(1)
}

test "removing the middle of a line leaves a gap" {
  var mesh = crest()
  expect mesh.remove(middle) == 52
  expect mesh.pins().is_empty() and height_at(mesh, at(40, 10)) == 15.0
}

test "dissolving a point that has one pin or none removes it" {
  var mesh = crest()
  expect mesh.dissolve(south) == 10
  expect mesh.pins() == [Pin { from: west, to: middle }, Pin { from: middle, to: east }]
  expect mesh.dissolve(west) == 50
  expect mesh.triangles().size == 1 and mesh.pins() == [Pin { from: middle, to: east }]
}

test "a junction can't be dissolved until it's down to two pins" {
  var mesh = crest()
  mesh.pin(middle, north)
  expect mesh.dissolve(middle) fails :junction(1)
  expect mesh.size() == 5 and mesh.pins().size == 3

  expect mesh.unpin(middle, north)
  expect mesh.dissolve(middle) == 52
  expect mesh.pins() == [Pin { from: west, to: east }] and mesh.triangles().size == 2
  expect height_at(mesh, at(40, 10)) == 50.0
}

test "a ring dissolves down to a single pin" {
  var mesh = mesh_of([at(0, 0), at(20, 0), at(20, 20), at(0, 20)])
  ids = mesh.ids()
  for i in 0..4 { mesh.pin(ids[i], ids[(i + 1) % 4]) }
  expect mesh.dissolve(ids[0]) == 0
  expect mesh.triangles().size == 1 and mesh.pins().size == 3 and held(mesh).size == 3

  expect mesh.dissolve(ids[2]) == 2
  expect mesh.triangles().is_empty() and mesh.pins() == [Pin { from: ids[1], to: ids[3] }]
  expect mesh.unpin(ids[1], ids[3])
  expect mesh.edges() == [Edge { from: at(0, 20), to: at(20, 0) }]
}

test "a dissolved point's repeat stays, with its own pin" {
  var mesh = crest()
  repeat = mesh.insert(at(40, 12), 60)
  mesh.pin(repeat, north)
  expect mesh.dissolve(middle) == 52
  expect mesh.position(repeat) == at(40, 12) and mesh.value(repeat) == 60
  expect mesh.triangles().size == 4
  expect mesh.pins() == [Pin { from: west, to: east }, Pin { from: north, to: repeat }]
}

test "the new pin runs through a point on its way, and isn't that point's own" {
  var mesh = crest()
  passed = mesh.insert(at(20, 10), 49)
  expect mesh.dissolve(middle) == 52
  expect mesh.pins() == [Pin { from: west, to: east }]
  expect held(mesh) == [(at(0, 10), at(20, 10)), (at(20, 10), at(80, 10))]

  expect mesh.dissolve(passed) == 49
  expect mesh.pins() == [Pin { from: west, to: east }] and held(mesh) == [(at(0, 10), at(80, 10))]
}

test "neighbours at one position are joined, and hold an edge once they part" {
  var mesh = mesh_of([at(0, 0), at(0, 0), at(10, 0)])
  ids = mesh.ids()
  mesh.pin(ids[0], ids[2])
  mesh.pin(ids[1], ids[2])
  expect mesh.dissolve(ids[2]) == 2
  expect mesh.pins() == [Pin { from: ids[0], to: ids[1] }] and mesh.edges().is_empty()
  mesh.move(ids[each(0, 1)], at(0, 5))
  expect mesh.edges() == [Edge { from: at(0, 0), to: at(0, 5), is_pinned: true }]
}

test "a point can't be dissolved while the new pin would cross another, even at a point" {
  var mesh = crest()
  drain = mesh.insert(at(40, each(11, 12)), 45)
  mesh.pin(south, drain)
  if each(false, true) { _ = mesh.insert(at(40, 10), 44) }
  before = copy mesh
  expect mesh.dissolve(middle) fails :would_cross(Pin { from: 3, to: 5 })
  expect mesh.value(middle) == 52 and mesh.pins() == before.pins()
  expect mesh.edges() == before.edges()

  // Pins may touch.
  mesh.move(drain, at(40, 10))
  expect mesh.dissolve(middle) == 52
  expect mesh.pins() == [Pin { from: west, to: east }, Pin { from: south, to: drain }]
}

test "two arms that touch a pin from either side can't be joined across it" {
  var mesh = crest()
  mesh.move(middle, at(40, each(10, 12)))
  mesh.pin(south, north)
  expect mesh.dissolve(middle) fails :would_cross(Pin { from: 3, to: 4 })
}

test "a pin to a point's repeat is one of its own" {
  var mesh = crest()
  repeat = mesh.insert(at(40, 12), 60)
  mesh.pin(middle, repeat)
  expect mesh.dissolve(middle) fails :junction(1)

  expect mesh.unpin(middle, east)
  expect mesh.dissolve(middle) == 52
  expect mesh.pins() == [Pin { from: west, to: repeat }] and held(mesh) == [(at(0, 10), at(40, 12))]
}

test "two pins along one edge count as two" {
  var mesh = mesh_of([at(0, 0), at(0, 0), at(10, 5), at(20, 0)])
  [a, b, m, c] = mesh.ids() else panic("there are four")
  for other in [a, b, c] { mesh.pin(m, other) }
  expect held(mesh).size == 2
  expect mesh.dissolve(m) fails :junction(2)

  expect mesh.unpin(m, b)
  expect mesh.dissolve(m) == 2
  expect mesh.pins() == [Pin { from: a, to: c }]
  expect mesh.edges() == [Edge { from: at(0, 0), to: at(20, 0), is_pinned: true }]
}
