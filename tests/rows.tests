// Counts the work of jobs on long rows, most of which are drawn at any angle, mirrored or not, and
// straight or rough. The scripts in test/ time the same jobs at their full size.

import delaunay { Mesh, Point, PointId }
import math { tau }
import random { Rng }
import ../core/geometry { squared_distance, twice_area }
import ../core/graph { Graph }
import ./helpers/basics { at, at_rounded, load }
import ./helpers/readings { positions_of }
import ./judges/neighbours { expect_nearest }
import ./judges/spots { expect_spot }
import ./judges/triangles { expect_sound }

// Counting calls is slow, so each test draws just this many layouts.
const surveys = 24

// How a survey lies in the plane. A step along it is (cos, sin).
data Survey { cos: F64, sin: F64, is_mirrored: Bool, noise: Int }

// Half of these keep their rows exactly straight but for the noise, and rounding bends the rest.
fn Survey.pick(edit rng: Rng) -> Survey {
  angle = tau * rng.float()
  exact: List<(F64, F64)> = [(1.0, 0.0), (0.0, 1.0), (-1.0, 0.0), (0.0, -1.0), (0.6, 0.8)]
  (cos, sin) = if rng.chance(0.5) { exact[rng.below(5)] } else { (angle.cos(), angle.sin()) }
  Survey { cos, sin, is_mirrored: rng.chance(0.5), noise: [0, 0, 1, 19, 50][rng.below(5)] }
}

fn Survey.place(self, along: Int, across: Int) -> Point {
  (x, y) = (F64(along), F64(if @is_mirrored { -across } else { across }))
  at_rounded(x * @cos - y * @sin, x * @sin + y * @cos)
}

// A row of points that are 1,000 apart.
fn Survey.row(self, length: Int, across: Int, edit rng: Rng) -> List<Point> {
  List.filled_by(length, i => @place(1000 * i, across + rng.below(@noise + 1)))
}

// A dissolve may have to replace an edge to each point beside the pins, but no more than that.
fn dissolve_cheaply(edit mesh: Mesh<Int>, id: PointId) {
  tested claim twice_area.calls.size <= 30 * (old mesh).size()

  _ = mesh.dissolve(id)
}

test "a dissolve's work is in proportion to the rows beside its pins" {
  var rng = random.new(each(0..surveys)), mesh = Mesh<Int>.new()
  (survey, length) = (Survey.pick(edit rng), 400)
  verges = survey.row(length, 0, edit rng) + survey.row(length, 10_000, edit rng)
  _ = load(edit mesh, verges)

  // What's left of a kerb, part of the way through any order of dissolves.
  middle =
    Survey { ..survey, noise: [0, survey.noise, 19][rng.below(3)] }.row(length, 5000, edit rng)
  kept = [0, length - 1] + rng.sample([1, 2, length / 2, length / 2 + 1, length - 3, length - 2], 3)
  line = kept.sorted().map(i => middle[i])
  kerb = load(edit mesh, line)
  for i in 1..kerb.size { mesh.pin(kerb[i - 1], kerb[i]) }

  for id in rng.sample(kerb[1..4], 3) { dissolve_cheaply(edit mesh, id) }
  expect_sound(mesh, verges + [line[0], line[4]], [(line[0], line[4])])
}

fn find_nearest_cheaply(mesh: Mesh<Int>, goals: [Point]) {
  tested claim squared_distance.calls.size <= 600 * goals.size

  for goal in goals { _ = mesh.nearest(goal) }
}

test "the nearest point is found without going along a row, however far off that is" {
  var rng = random.new(each(0..surveys)), mesh = Mesh<Int>.new()
  (survey, length) = (Survey.pick(edit rng), 4000)
  var positions = survey.row(length, 0, edit rng)

  // A second row is close by, or faces the first, or makes a corner with it.
  match rng.below(4) {
    0 => {}
    1 => positions.append(survey.row(length, 5000, edit rng))
    2 => positions.append(survey.row(length, 1000 * length, edit rng))
    else => positions.extend(List.filled_by(length, i => survey.place(-1000, 1000 * i)))
  }

  _ = load(edit mesh, positions)
  goals = List.filled_by(20, _ => {
    survey.place(rng.below(1000 * length), rng.between(-1000 * length, 1000 * length))
  })

  find_nearest_cheaply(mesh, goals)
  for goal in goals { expect_nearest(mesh, positions, goal) }
}

test "the nearest point to a row is still right once its points have been moved and removed" {
  var rng = random.new(each(0..surveys)), mesh = Mesh<Int>.new()
  survey = Survey.pick(edit rng)
  for id in rng.sample(load(edit mesh, survey.row(1500, 0, edit rng)), 1200) {
    if rng.chance(0.5) {
      _ = mesh.remove(id)
    } else {
      mesh.move(id, survey.place(1000 * rng.below(3000), 0))
    }
  }

  positions = positions_of(mesh)
  for _ in 0..20 {
    goal = survey.place(500 * rng.below(6000), rng.between(-3_000_000, 3_000_000))
    expect_nearest(mesh, positions, goal)
  }
}

const crest_length = 3000

// A pin between two rows, which overhangs them by one step at each end.
fn Survey.embankment(self, edit rng: Rng) -> Mesh<Int> {
  var mesh = Mesh<Int>.new()
  _ = load(edit mesh, @row(crest_length, 0, edit rng) + @row(crest_length, 10_000, edit rng))
  ends = load(edit mesh, [@place(-1000, 5000), @place(1000 * crest_length, 5000)])
  mesh.pin(ends[0], ends[1])
  mesh
}

// A walk turns around a vertex, and goes from one triangle to the next, by `Graph.next` and
// `Graph.previous`. So this limits the edges that it meets.
fn read_cheaply(mesh: Mesh<Int>, goals: [Point]) {
  tested claim Graph.next.calls.size + Graph.previous.calls.size <= 400 * goals.size

  for goal in goals { _ = mesh.spot(goal) }
}

test "reading near either end of a long pin doesn't go around that end" {
  var rng = random.new(each(0..surveys))
  survey = Survey.pick(edit rng)
  mesh = survey.embankment(edit rng)

  // Some of these are beyond the end, and so outside the hull.
  end = [-1000, 1000 * crest_length][rng.below(2)]
  goals =
    List.filled_by(20, _ => survey.place(end + rng.between(-900, 900), rng.between(4100, 5900)))
  read_cheaply(mesh, goals)
  expect_spot(mesh, goals[0])
}

test "reading beside a long pin doesn't cross the fans from its ends, however rough the rows" {
  var rng = random.new(each(0..surveys))
  survey = Survey.pick(edit rng)
  mesh = survey.embankment(edit rng)

  // Goals on the crest and those past a row are the ones with most of a fan in their way.
  for (least, most) in [(0, 10_000), (4990, 5010), (-20_000, 30_000)] {
    goals = List.filled_by(20, _ => {
      survey.place(rng.below(1000 * crest_length), rng.between(least, most))
    })

    read_cheaply(mesh, goals)
    expect_spot(mesh, goals[0])
  }
}

// Each pin that's in question has to be tested for crossing, which takes `twice_area`.
fn pin_cheaply(edit mesh: Mesh<Int>, a: PointId, b: PointId) {
  tested claim twice_area.calls.size <= 30 * (old mesh).size()

  mesh.pin(a, b) catch _ {}
}

test "a pin along a row costs no more for the pins that it overlaps" {
  var rng = random.new(each(0..surveys)), mesh = Mesh<Int>.new()
  (survey, length) = (Survey { ..Survey.pick(edit rng), noise: rng.below(4) / 3 }, 150)
  _ = load(edit mesh, survey.row(length, 0, edit rng) + survey.row(length, 10_000, edit rng))
  row = load(edit mesh, survey.row(length, 5000, edit rng))

  // The pins share an end, or else lie anyhow. If the row isn't quite straight, some would cross.
  anchor = [some(0), some(length / 2), some(length - 1), none][rng.below(4)]
  for id in row {
    mesh.pin(row[anchor else rng.below(length)], id) catch _ {}
  }

  pin_cheaply(edit mesh, row[1], row[length - 2])
}

// A walk turns around a vertex by `Graph.next`, so this limits the edges that it looks at.
fn pin_and_unpin_cheaply(edit mesh: Mesh<Int>, a: PointId, b: PointId) {
  tested claim Graph.next.calls.size <= 100

  mesh.pin(a, b)
  _ = mesh.unpin(a, b)
}

test "a pin costs no more for a hub at one end, whichever end that is" {
  // The hub is joined to the whole row.
  var mesh = Mesh<Int>.new()
  row = load(edit mesh, List.filled_by(200, i => at(i, 0)))
  hub = mesh.insert(at(each(-1, 100, 200), each(-200, 200)), 0)
  other = row[each(0, 1, 77, 199)]
  (a, b) = each((hub, other), (other, hub))
  pin_and_unpin_cheaply(edit mesh, a, b)
}

fn find_spot_cheaply(mesh: Mesh<Int>, position: Point) {
  tested claim Graph.next.calls.size <= 500

  _ = mesh.spot(position)
}

test "a spot on a long crest doesn't cross every edge of the fan beside it" {
  var mesh = Mesh<Int>.new()
  _ = load(edit mesh, List.filled_by(8000, i => at(i / 2 * 10, i % 2 * 100)))
  (west, east) = (mesh.insert(at(-10, 50), 0), mesh.insert(at(40_000, 50), 0))
  mesh.pin(west, east)
  for x in 1003..39_000 by 2000 { find_spot_cheaply(mesh, at(x, 50)) }
}
