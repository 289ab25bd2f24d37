import delaunay { Edge, Mesh, Point, Share, Triangle, max_coordinate }
import random
import ./helpers/basics { at }
import ./helpers/grounds { chain, embankment, ground, random_ground, ridge, square, unpinned_ridge }
import ./helpers/layouts { Layout }
import ./helpers/readings { height_at }
import ./judges/spots { expect_spot }

fn weights(mesh: Mesh<Int>, goal: Point) -> List<(Int, F64)>? {
  (try mesh.spot(goal)).weights.map(part => (Int(part.id), part.weight))
}

test "a spot on the ridge is on an edge, in a triangle, at a vertex or outside" {
  mesh = ridge()
  (west, east, south) = (at(0, 10), at(80, 10), at(40, 0))
  expect mesh.spot(at(40, 10))?.on == :edge(Edge { from: west, to: east, is_pinned: true })
  expect weights(mesh, at(40, 10)) == [(0, 0.5), (1, 0.5)] and height_at(mesh, at(40, 10)) == 50.0

  expect mesh.spot(at(40, 5))?.on == :triangle(Triangle { a: west, b: south, c: east })
  expect weights(mesh, at(40, 5)) == [(0, 0.25), (2, 0.5), (1, 0.25)]
  expect height_at(mesh, at(40, 5)) == 30.0

  expect mesh.spot(south)?.on == :vertex(south) and weights(mesh, south) == [(2, 1.0)]

  var calls = 0
  expect mesh.spot(at(0, 0)) is none
  expect mesh.blend_spot(at(0, 0), _ => { calls += 1 }) is none
  expect calls == 0
}

test "once the ridge is unpinned, its spots are on the other diagonal" {
  mesh = unpinned_ridge()
  (goal, wanted) = each((at(40, 10), 15.0), (at(40, 5), 12.5))
  expect mesh.spot(goal)?.on == :edge(Edge { from: at(40, 0), to: at(40, 20) })
  expect height_at(mesh, goal) == wanted
}

test "repeats split their vertex's weight in a spot" {
  mesh = square([2, 3])
  expect weights(mesh, at(10, 5)) == [(0, 0.25), (1, 0.25), (4, 0.25), (5, 0.25)]
  expect height_at(mesh, at(10, 5)) == 1.25
}

test "a chain and a lone vertex have spots, and an empty mesh has none" {
  expect height_at(chain(), at(20, 20)) == 30.0
  expect chain().spot(at(20, 21)) is none and chain().spot(at(40, 40)) is none

  lone = ground([(3, 4, 7)])
  expect height_at(lone, at(3, 4)) == 7.0 and lone.spot(at(3, 5)) is none
  expect ground([]).spot(at(0, 0)) is none
}

test "a spot is exact at the ends of the range" {
  far = max_coordinate
  mesh = ground([(-far, -far, 0), (far, far - 1, 0), (far, -far, 1)])
  expect mesh.spot(at(far - 1, far - 2))?.on is some(:triangle(_))
  expect height_at(mesh, at(far - 1, far - 2)) is some(weight) and 2.49e-19 < weight < 2.51e-19
  expect mesh.spot(at(1 - far, 1 - far)) is none
}

unique type Soil { kind: Text }
data Mixed {}

fn main_kind(shares: [Share<Soil>]) -> Text {
  (shares.first_where(share => share.weight > 0.5) else fail Mixed {}).value.kind
}

test "a spot blends values of any type, and its blend may fail" {
  var mesh = Mesh<Soil>.new()
  _ = mesh.insert(at(0, 0), Soil { kind: "clay" })
  _ = mesh.insert(at(4, 0), Soil { kind: "sand" })
  expect mesh.blend_spot(at(3, 0), main_kind) == "sand"
  expect mesh.blend_spot(at(2, 0), main_kind) fails Mixed {}
}

test "a spot agrees with a search of the listed mesh" (layout: Layout, seed: u32) {
  var rng = random.new(seed)
  mesh = random_ground(layout, edit rng)
  for goal in layout.picks(20, edit rng) { expect_spot(mesh, goal) }
}

test "a spot is found among the thin triangles beside a long crest" (seed: u32) {
  var rng = random.new(seed)
  mesh = embankment(edit rng)
  for _ in 0..10 {
    x = rng.below(30_000)
    expect height_at(mesh, at(x, 0)) is some(found) and (found - 3000.0).abs() < 1e-11
    expect_spot(mesh, at(x, rng.between(-400, 400)))
  }
}
