// Judges edits, by making each to both a mesh and plain lists of its points and pins, and comparing
// them.

import delaunay { Height, Mesh, Point, PointId, Refusal }
import random { Rng }
import ../helpers/layouts { Layout }
import ./contours { expect_contours }
import ./neighbours { expect_cells, expect_nearest }
import ./plane { cross }
import ./sections { expect_section }
import ./spots { expect_spot }
import ./triangles { expect_sound }
import ./weights { expect_weights }

pub data Mark { id: PointId, position: Point, value: Int }

// Each pin has the older id first.
pub data Model { marks: List<Mark> = [], pins: List<(PointId, PointId)> = [] }

fn Model.position(self, id: PointId) -> Point {
  (@marks.first_where(mark => mark.id == id) else panic("a pin's points exist")).position
}

fn Model.has_pin(self, a: PointId, b: PointId) -> Bool { @pins.has((min(a, b), max(a, b))) }

pub fn Model.partners(self, id: PointId) -> List<PointId> {
  @marks.map(mark => mark.id).filter(other => @has_pin(id, other))
}

fn Model.segments(self) -> List<(Point, Point)> {
  @pins.map(((from, to)) => (@position(from), @position(to)))
}

// The pins that cross another.
fn Model.crossed(self) -> List<(PointId, PointId)> {
  segments = @segments()
  @pins.filter(
    ((from, to)) => segments.any(other => cross((@position(from), @position(to)), other))
  )
}

// A mesh, and the model that it has to agree with.
pub data Pair { mesh: Mesh<Int>, model: Model = Model {} }

pub fn Pair.insert(edit self, position: Point, value: Int) {
  id = @mesh.insert(position, value)
  @model.marks.push(Mark { id, position, value })
}

fn Pair.insert_all(edit self, points: [(Point, Int)]) {
  ids = @mesh.insert_all(points)
  for i, (position, value) in points { @model.marks.push(Mark { id: ids[i], position, value }) }
}

fn Pair.remove(edit self, index: Int) {
  mark = @model.marks.remove(index)
  @model.pins.retain(((from, to)) => from != mark.id and to != mark.id)
  expect @mesh.remove(mark.id) == mark.value
}

pub fn Pair.dissolve(edit self, index: Int) {
  mark = @model.marks[index]
  partners = @model.partners(mark.id)
  if partners.size >= 3 {
    expect @mesh.dissolve(mark.id) fails :junction(named) and named == mark.id
    return
  }

  var wanted = copy @model
  wanted.marks.remove(index)
  wanted.pins.retain(((from, to)) => from != mark.id and to != mark.id)
  if partners is [a, b] { wanted.pins.push_unique((a, b)) }
  @attempt(wanted, (edit mesh) => {
    value = mesh.dissolve(mark.id)
    expect value == mark.value
  })
}

fn Pair.move(edit self, index: Int, to: Point) {
  var wanted = copy @model
  wanted.marks[index].position = to
  @attempt(wanted, (edit mesh) => mesh.move(wanted.marks[index].id, to))
}

pub fn Pair.pin(edit self, a: PointId, b: PointId) {
  if a == b {
    expect @mesh.pin(a, b) fails :pinned_to_itself(_)
    return
  }

  var wanted = copy @model
  wanted.pins.push_unique((min(a, b), max(a, b)))
  @attempt(wanted, (edit mesh) => mesh.pin(a, b))
}

fn Pair.unpin(edit self, index: Int) {
  (from, to) = @model.pins.remove(index)
  expect @mesh.unpin(to, from)
}

// An edit has to be refused exactly if pins would cross after it.
fn Pair.attempt(edit self, wanted: Model, change: fn(edit Mesh<Int>) fails Refusal) {
  crossed = wanted.crossed()
  change(edit @mesh) catch refusal {
    expect refusal is :would_cross(pin) and crossed.has((pin.from, pin.to))
    return
  }

  expect crossed.is_empty()
  @model = wanted
}

// The number of points hovers around `size`.
pub fn Pair.edit_at_random(edit self, layout: Layout, size: Int, edit rng: Rng) {
  count = @model.marks.size
  if count == 0 { return @insert(layout.pick(edit rng), 0) }
  index = rng.below(count)
  match rng.below(11) {
    0..=1 => @move(index, layout.pick(edit rng))
    2..=4 => @pin(@model.marks[index].id, @model.marks[rng.below(count)].id)
    5 if not @model.pins.is_empty() => @unpin(rng.below(@model.pins.size))
    10 if rng.below(2 * size) < count => @dissolve(index)
    _ if rng.below(2 * size) < count => @remove(index)
    6 => @insert_all(layout.picks(rng.below(4), edit rng).map(place => (place, rng.below(1000))))
    else => @insert(layout.pick(edit rng), rng.below(1000))
  }
}

pub fn Pair.expect_agreement(self) {
  marks = @model.marks
  expect @mesh.ids() == marks.map(mark => mark.id) and @mesh.size() == marks.size
  for mark in marks {
    expect @mesh.position(mark.id) == mark.position and @mesh.value(mark.id) == mark.value
    repeats = marks.filter(other => other.position == mark.position)
    expect @mesh.points_at(mark.position) == repeats.map(other => other.id)
    partners = @model.partners(mark.id)
    expect @mesh.pinned_to(mark.id) == partners
    expect marks.all(other => @mesh.has_pin(mark.id, other.id) == partners.has(other.id))
  }

  expect @mesh.pins().map(pin => (pin.from, pin.to)) == @model.pins.sorted()
  expect_sound(@mesh, marks.map(mark => mark.position), @model.segments())
}

// These are read from the triangulation that has no pins, which `expect_sound` can't see once
// there has been one.
pub fn Pair.expect_neighbours(self, goal: Point) {
  positions = @model.marks.map(mark => mark.position)
  expect_cells(@mesh, positions)
  expect_nearest(@mesh, positions, goal)
  expect_weights(@mesh, positions, goal)
}

// These are judged by the listed triangles and edges, which `expect_agreement` has checked.
pub fn Pair.expect_surface(self, layout: Layout, edit rng: Rng) {
  expect_spot(@mesh, layout.pick(edit rng))
  expect_section(@mesh, layout.pick(edit rng), layout.pick(edit rng))
  expect_contours(@mesh, [rng.below(1000)])
}

// A new mesh of the same points in a random order, with each pin added as soon as it can be.
fn Model.build(self, edit rng: Rng) -> Mesh<Int> {
  var mesh = Mesh<Int>.new(), marks = copy @marks, ids = Map<PointId, PointId>()
  rng.shuffle(edit marks)
  for mark in marks {
    ids[mark.id] = mesh.insert(mark.position, mark.value)
    for (from, to) in @pins {
      if ids.get(from) is some(a) and ids.get(to) is some(b) { mesh.pin(a, b) }
    }
  }

  mesh
}

// Puts an empty mesh through a run of random edits.
pub fn expect_edits_agree(take empty: Mesh<Int>, layout: Layout, seed: u32) {
  var rng = random.new(seed), pair = Pair { mesh: empty }
  size = 2 + rng.below(25)
  for position in layout.picks(rng.below(size), edit rng) { pair.insert(position, 0) }
  for _ in 0..100 {
    pair.edit_at_random(layout, size, edit rng)
    pair.expect_agreement()
    pair.expect_neighbours(layout.pick(edit rng))
    pair.expect_surface(layout, edit rng)
  }

  rebuilt = pair.model.build(edit rng)
  expect rebuilt.triangles() == pair.mesh.triangles() and rebuilt.edges() == pair.mesh.edges()

  levels: List<Height> = [1, 250, 500, 750]
  expect rebuilt.contours(levels, value => value) == pair.mesh.contours(levels, value => value)
  for _ in 0..20 {
    (from, to) = (layout.pick(edit rng), layout.pick(edit rng))
    expect rebuilt.section(from, to, value => value) == pair.mesh.section(from, to, value => value)
  }
}

// Each of these is made on a copy of the pair, and so starts from the same mesh.
pub fn Pair.try_every_edit(self, places: [Point]) {
  for place in places { @try_edit((edit pair) => pair.insert(place, 0)) }
  for index in 0..@model.pins.size { @try_edit((edit pair) => pair.unpin(index)) }
  for index, mark in @model.marks {
    @try_edit((edit pair) => pair.remove(index))
    @try_edit((edit pair) => pair.dissolve(index))
    for place in places { @try_edit((edit pair) => pair.move(index, place)) }
    for other in @model.marks { @try_edit((edit pair) => pair.pin(mark.id, other.id)) }
  }
}

pub fn Pair.try_edit(self, change: fn(edit Pair)) {
  var pair = copy self
  change(edit pair)
  pair.expect_agreement()
  var rng = random.new(1)
  expect pair.model.build(edit rng).edges() == pair.mesh.edges()
}
