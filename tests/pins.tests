import delaunay { Pin, Point, Refusal }
import ./helpers/basics { at }
import ./helpers/layouts { mesh_of }
import ./helpers/readings { held }
import ./judges/triangles { expect_sound }

// West, east, south and north. Left alone, the mesh joins south to north.
const kite: List<Point> = [at(-8, 0), at(8, 0), at(0, -1), at(0, 1)]

test "a pin overrides the Delaunay edge until it's unpinned" {
  var mesh = mesh_of(kite)
  ids = mesh.ids()
  unpinned = mesh.edges()
  mesh.pin(ids[1], ids[0])
  mesh.pin(ids[0], ids[1])
  expect held(mesh) == [(at(-8, 0), at(8, 0))]
  expect mesh.pins() == [Pin { from: ids[0], to: ids[1] }] and mesh.pinned_to(ids[1]) == [ids[0]]

  expect mesh.unpin(ids[0], ids[1]) and not mesh.unpin(ids[0], ids[1])
  expect mesh.edges() == unpinned and mesh.pins().is_empty()
}

test "a point on a pin splits it for as long as it's there" {
  var mesh = mesh_of(kite)
  ids = mesh.ids()
  mesh.pin(ids[0], ids[1])
  middle = mesh.insert(at(3, 0), 0)
  expect held(mesh) == [(at(-8, 0), at(3, 0)), (at(3, 0), at(8, 0))]
  _ = mesh.remove(middle)
  expect held(mesh) == [(at(-8, 0), at(8, 0))]
}

test "pins can't cross, even at a point, but they can meet there" {
  var mesh = mesh_of(kite)
  ids = mesh.ids()
  mesh.pin(ids[0], ids[1])
  expect mesh.pin(ids[2], ids[3]) fails :would_cross(Pin { from: 0, to: 1 })

  middle = mesh.insert(at(0, 0), 0)
  expect mesh.pin(ids[2], ids[3]) fails :would_cross(Pin { from: 0, to: 1 })
  mesh.pin(ids[2], middle)
  mesh.pin(middle, ids[3])
  expect held(mesh).size == 4
}

test "a pin follows its point, unless that would drag it across another" {
  var mesh = mesh_of(kite + [at(0, 5)])
  ids = mesh.ids()
  mesh.pin(ids[0], ids[1])
  mesh.pin(ids[3], ids[4])
  before = mesh.edges()
  expect mesh.move(ids[4], at(1, -50)) fails :would_cross(Pin { from: 0, to: 1 })
  expect mesh.edges() == before and mesh.position(ids[4]) == at(0, 5)

  mesh.move(ids[4], at(2, 0))
  expect held(mesh).has((at(0, 1), at(2, 0)))
}

test "a pinned point may jump over a pin, as long as its own ends up clear" {
  var mesh = mesh_of([at(-8, 0), at(8, 0), at(10, 1), at(0, 5)])
  ids = mesh.ids()
  mesh.pin(ids[0], ids[1])
  mesh.pin(ids[2], ids[3])
  expect mesh.move(ids[3], at(-3, -5)) fails :would_cross(Pin { from: 0, to: 1 })
  expect mesh.position(ids[3]) == at(0, 5)

  mesh.move(ids[3], at(0, -5))
  expect held(mesh) == [(at(-8, 0), at(8, 0)), (at(0, -5), at(10, 1))]

  // Its pin now runs through the end of the other.
  mesh.move(ids[3], at(-2, -5))
  expect mesh.pins().size == 2
  expect held(mesh) == [(at(-8, 0), at(8, 0)), (at(-2, -5), at(8, 0)), (at(8, 0), at(10, 1))]
}

test "a pin between repeats holds nothing until they part" {
  var mesh = mesh_of(kite + [at(-8, 0)])
  ids = mesh.ids()
  mesh.pin(ids[0], ids[4])
  expect held(mesh).is_empty()
  mesh.move(ids[4], at(9, 0))
  expect held(mesh) == [(at(-8, 0), at(8, 0)), (at(8, 0), at(9, 0))]
}

test "a pin needs two points, and goes when either does" {
  var mesh = mesh_of(kite)
  ids = mesh.ids()
  mesh.pin(ids[0], ids[1])
  _ = mesh.remove(ids[1])
  expect mesh.pins().is_empty() and held(mesh).is_empty()
  expect mesh.pin(ids[0], ids[1]) fails :unknown_point(1)
  expect mesh.pin(ids[1], ids[0]) fails :unknown_point(1)
  expect mesh.pin(ids[0], ids[0]) fails :pinned_to_itself(0)
}

test "a pin may cut every edge of a vertex but one" {
  positions = [at(-100, 0), at(100, 0), at(0, 1), at(0, 5), at(-10, -1), at(10, -1)]
  var mesh = mesh_of(positions)
  ids = mesh.ids()
  expect mesh.edges().count(edge => edge.from == at(0, 1) or edge.to == at(0, 1)) == 3
  mesh.pin(ids[0], ids[1])
  expect_sound(mesh, positions, [(at(-100, 0), at(100, 0))])
}

test "an edit that needs too many flips rebuilds the mesh, and keeps the other pins" {
  rows = List.filled_by(2000, i => at(i / 2 * 10, i % 2 * 1000))
  positions = [at(-10, 500), at(10_000, 501), at(-500, 1001), at(10_500, 1002)] + rows
  var mesh = mesh_of(positions + [at(7, 7)])
  ids = mesh.ids()
  _ = mesh.remove(ids[2004])
  mesh.pin(ids[2], ids[3])
  mesh.pin(ids[4], ids[20])
  mesh.pin(ids[0], ids[1])
  expect mesh.unpin(ids[0], ids[1])
  expect_sound(mesh, positions, [(positions[2], positions[3]), (positions[4], positions[20])])

  // It can still be edited.
  expect mesh.unpin(ids[2], ids[3]) and mesh.unpin(ids[4], ids[20])
  _ = mesh.insert(at(9, 9), 0)
  expect_sound(mesh, positions + [at(9, 9)])
}

test "a refusal says what's wrong" {
  expect "{Refusal.unknown_point(4)}" == "point 4 isn't in the mesh"
  expect "{Refusal.pinned_to_itself(4)}" == "point 4 can't be pinned to itself"
  expect "{Refusal.would_cross(Pin { from: 1, to: 2 })}"
    == "that would cross the pin between points 1 and 2"
  expect "{Refusal.junction(4)}" == "point 4 is a junction of three pins or more"
}
