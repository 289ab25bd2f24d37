import delaunay { Contour, Corner, Height, Mesh, max_coordinate }
import random
import ./helpers/basics { at }
import ./helpers/grounds {
  chain, ground, pick_height, random_ground, ridge, square, unpinned_ridge,
}
import ./helpers/layouts { Layout }
import ./judges/contours { expect_contours, expect_lines }

fn lines_at(mesh: Mesh<Int>, level: Height) -> List<Contour> {
  mesh.contours([level], value => value)[0]
}

fn open(corners: [(F64, F64)]) -> Contour {
  Contour { corners: corners.map(((x, y)) => Corner { x, y }), is_closed: false }
}

fn closed(corners: [(F64, F64)]) -> Contour { Contour { ..open(corners), is_closed: true } }

test "the ridge has a line on each side, even at its crest" {
  expect_lines(lines_at(ridge(), 30), [
    open([(20.0, 5.0), (60.0, 5.0)]),
    open([(160.0 / 3.0, 50.0 / 3.0), (80.0 / 3.0, 50.0 / 3.0)]),
  ])

  expect_lines(lines_at(ridge(), 50), [
    open([(0.0, 10.0), (80.0, 10.0)]),
    open([(80.0, 10.0), (0.0, 10.0)]),
  ])
}

test "once the ridge is unpinned, its lines run across it" {
  expect_lines(lines_at(unpinned_ridge(), 30), [
    open([(20.0, 5.0), (80.0 / 3.0, 50.0 / 3.0)]),
    open([(160.0 / 3.0, 50.0 / 3.0), (60.0, 5.0)]),
  ])

  expect lines_at(unpinned_ridge(), 50).is_empty()
}

test "a peak's lines come in the order asked, and a pit's run clockwise" {
  found = square([100]).contours([100, 50, 0, 50], value => value)
  expect found.size == 4 and found[0].is_empty() and found[2].is_empty() and found[1] == found[3]
  expect_lines(found[1], [closed([(5.0, 5.0), (15.0, 5.0), (15.0, 15.0), (5.0, 15.0)])])

  rim = closed([(0.0, 0.0), (0.0, 20.0), (20.0, 20.0), (20.0, 0.0)])
  expect_lines(lines_at(square([-100]), 0), [rim])
}

test "a shared vertex is contoured at the exact mean of its repeats" {
  mesh = square([2, 3])
  expect_lines(lines_at(mesh, 2), [closed([(8.0, 8.0), (12.0, 8.0), (12.0, 12.0), (8.0, 12.0)])])
  expect lines_at(mesh, 3).is_empty()
}

test "lines that meet at a saddle aren't joined" {
  mesh = ground([(0, 0, 10), (20, 0, -10), (20, 20, 10), (0, 20, -10), (10, 10, 0)])
  expect_lines(lines_at(mesh, 0), [
    open([(10.0, 0.0), (10.0, 10.0), (20.0, 10.0)]),
    open([(10.0, 20.0), (10.0, 10.0), (0.0, 10.0)]),
  ])
}

test "a level crest inside the hull is one closed line of two corners" {
  var mesh = square([])
  (west, east) = (mesh.insert(at(5, 10), 7), mesh.insert(at(15, 10), 7))
  mesh.pin(west, east)
  expect_lines(lines_at(mesh, 7), [closed([(5.0, 10.0), (15.0, 10.0)])])
}

test "without triangles there are no lines" {
  mesh = each(chain(), ground([(1, 1, 5)]), ground([]))
  expect lines_at(mesh, 5).is_empty() and mesh.contours([], value => value).is_empty()
}

test "piles of repeats at the ends of the range are contoured exactly" {
  far = max_coordinate
  piles = [(-far, -far, far), (far, far - 1, -far), (far, -far, far)]
  mesh = ground(piles.flat_map(pile => List.filled(20_000, pile)) + [(-far, -far, far - 1)])
  expect_contours(mesh, [far, far - 1, 0, 1 - far, -far])
}

fn heights_across(mesh: Mesh<Int>) -> List<F64> {
  mesh.section(at(20, -10), at(20, 30), value => value).map(station => station.height)
}

test "a height is corrected in place, and a copy keeps the old one" {
  var mesh = ridge()
  saved = copy mesh
  north = mesh.ids()[3]
  edit height = mesh.value(north) else panic("it was listed")
  height = 40
  expect heights_across(mesh) == [30.0, 50.0, 45.0]
  expect lines_at(mesh, 30) == [open([(20.0, 5.0), (60.0, 5.0)])]
  expect heights_across(saved) == [30.0, 50.0, 35.0] and lines_at(saved, 30).size == 2
}

test "heights go up to 1,000,000,000 either way" {
  sign = each(1, -1)
  expect Height.of(sign * 1_000_000_000) == sign * 1_000_000_000
  expect Height.of(sign * 1_000_000_001) is none
}

unique type Reading { height: Height? }
data Unread {}

fn read_height(reading: Reading) -> Height { reading.height else fail Unread {} }

test "a height may come from any type of value, and may fail" {
  var mesh = Mesh<Reading>.new()
  for corner in [at(0, 0), at(4, 0), at(0, 4)] {
    _ = mesh.insert(corner, Reading { height: corner.y })
  }

  expect mesh.contours([2], read_height)[0] == [open([(0.0, 2.0), (2.0, 2.0)])]

  _ = mesh.insert(at(1, 1), Reading { height: none })
  expect mesh.contours([2], read_height) fails Unread {}
}

test "contours agree with pieces cut from the listed triangles" (layout: Layout, seed: u32) {
  var rng = random.new(seed)
  mesh = random_ground(layout, edit rng)
  expect_contours(mesh, List.filled_by(8, _ => pick_height(edit rng)))
}

test "every pattern of low, level and high on a small grid is contoured" {
  var pattern = each(0..3.pow(9)), mesh = Mesh<Int>.new()
  for i in 0..9 {
    _ = mesh.insert(at(i % 3, i / 3), pattern % 3 - 1)
    pattern /= 3
  }

  expect_contours(mesh, [0])
}
