import delaunay { Corner, Height, Mesh, Point, Station, max_coordinate }
import random
import ./helpers/basics { at }
import ./helpers/grounds { chain, embankment, ground, random_ground, ridge, square }
import ./helpers/layouts { Layout }
import ./judges/sections { expect_section }

fn section(mesh: Mesh<Int>, from: Point, to: Point) -> List<Station> {
  mesh.section(from, to, value => value)
}

fn station(x: F64, y: F64, distance: F64, height: F64, is_pinned: Bool = false) -> Station {
  Station { position: Corner { x, y }, distance, height, is_pinned }
}

test "a section may cross the ridge, run along it, touch it, miss it or have no length" {
  mesh = ridge()
  expect section(mesh, at(20, -10), at(20, 30)) == [
    station(20.0, 5.0, 15.0, 30.0),
    station(20.0, 10.0, 20.0, 50.0, is_pinned: true),
    station(20.0, 15.0, 25.0, 35.0),
  ]

  expect section(mesh, at(-10, 10), at(60, 10)) == [
    station(0.0, 10.0, 10.0, 50.0, is_pinned: true),
    station(60.0, 10.0, 70.0, 50.0, is_pinned: true),
  ]

  expect section(mesh, at(0, 0), at(80, 0)) == [station(40.0, 0.0, 40.0, 10.0)]
  expect section(mesh, at(0, 0), at(10, 0)).is_empty()
  expect section(mesh, at(40, 5), at(40, 5)) == [station(40.0, 5.0, 0.0, 30.0)]
}

test "a section gives a shared vertex the mean of its repeats" {
  expect section(square([2, 3]), at(10, 5), at(10, 10))
    == [station(10.0, 5.0, 0.0, 1.25), station(10.0, 10.0, 5.0, 2.5)]
}

test "a pin between repeats marks no station until they part" {
  var mesh = ground([(0, 0, 10), (0, 0, 20), (10, 0, 40)])
  ids = mesh.ids()
  mesh.pin(ids[0], ids[1])
  expect section(mesh, at(-5, 0), at(10, 0))
    == [station(0.0, 0.0, 5.0, 15.0), station(10.0, 0.0, 15.0, 40.0)]

  mesh.move(ids[1], at(0, 10))
  expect section(mesh, at(-5, 0), at(10, 0))
    == [station(0.0, 0.0, 5.0, 10.0, is_pinned: true), station(10.0, 0.0, 15.0, 40.0)]
}

test "a chain and a lone vertex have stations, and an empty mesh has none" {
  expect section(chain(), at(0, 5), at(5, 0)) == [station(2.5, 2.5, 12.5.sqrt(), 2.5)]
  expect section(chain(), at(40, 40), at(5, 5)) == [
    station(30.0, 30.0, 200.0.sqrt(), 50.0),
    station(10.0, 10.0, 1800.0.sqrt(), 10.0),
    station(5.0, 5.0, 2450.0.sqrt(), 5.0),
  ]

  lone = ground([(3, 4, 7)])
  expect section(lone, at(0, 0), at(6, 8)) == [station(3.0, 4.0, 5.0, 7.0)]
  expect section(lone, at(0, 0), at(6, 9)).is_empty()
  expect section(ground([]), at(0, 0), at(6, 8)).is_empty()
}

test "distinct stations are kept even if they round alike" {
  far = max_coordinate
  mesh = ground([(-far, -far, 0), (far, far - 1, 0), (far - 1, far - 2, far)])
  found = section(mesh, at(far / 2, far), at(far / 2, 0))
  expect found.size == 2 and found[0].position == found[1].position
  expect found[0].height == 0.0 and found[1].height > 7e8
}

test "piles of repeats at the ends of the range have a section" {
  far = max_coordinate
  piles = [(-far, -far, far), (far, far - 1, -far), (far, -far, far)]
  mesh = ground(piles.flat_map(pile => List.filled(20_000, pile) + [(pile.0, pile.1, 1)]))
  expect_section(mesh, at(-far, far), at(far - 7, 3 - far))
}

test "a section asks once for the height of each point beside it, and for no other" {
  row = List.filled_by(100, i => (i, 0, i))
  var asked = List<Int>()
  _ = ground(row + List.filled(3, (50, 100, -1))).section(at(40, 50), at(41, 50), value => {
    asked.push(value)
    value
  })

  expect asked.sorted() == [-1, -1, -1, 30, 31, 32]
}

data Unread {}

fn read_height(value: Int) -> Height {
  if value == 20 { fail Unread {} }
  value
}

test "a section's height may fail" {
  expect ridge().section(at(20, 0), at(20, 10), read_height).size == 2
  expect ridge().section(at(20, 0), at(20, 11), read_height) fails Unread {}
}

test "a section agrees with a search of the listed mesh" (layout: Layout, seed: u32) {
  var rng = random.new(seed)
  mesh = random_ground(layout, edit rng)
  for _ in 0..10 {
    (a, b) = (layout.pick(edit rng), layout.pick(edit rng))
    afar = Layout.rough_corners.pick(edit rng)
    for (from, to) in [(a, b), (a, a), (afar, b), (a, afar)] { expect_section(mesh, from, to) }
  }
}

test "every short section of a few small meshes is right" {
  corners = [(1, 1, 4), (5, 1, -3), (5, 5, 9), (3, 3, 1), (3, 1, 0), (1, 3, 2)]
  mesh = ground(
    each(corners[..1], corners[..2], corners[2..4], corners[3..5], corners[..3], corners[..])
  )
  from = at(each(0..7), each(0..7))
  for to in 0..49 { expect_section(mesh, from, at(to % 7, to / 7)) }
}

test "a section may start among the thin triangles beside a long crest" (seed: u32) {
  var rng = random.new(seed)
  mesh = embankment(edit rng)
  from = at(rng.below(30_000), rng.between(-100, 100))
  expect_section(mesh, from, at(from.x + rng.between(-100, 100), rng.between(-100, 100)))
}
