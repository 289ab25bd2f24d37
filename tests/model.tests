// Makes random edits to both a mesh and a plain list of its points, and compares them after each.

import delaunay { Mesh, Point, PointId }
import random { Rng }
import ./layouts { Layout }
import ./rules { expect_sound }

data Mark { id: PointId, position: Point, value: Int }

type Pair { mesh: Mesh<Int>, marks: List<Mark> = [] }

fn Pair.insert(edit self, position: Point, value: Int) {
  id = @mesh.insert(position, value)
  @marks.push(Mark { id, position, value })
}

fn Pair.remove(edit self, index: Int) {
  mark = @marks.remove(index)
  expect @mesh.remove(mark.id) == mark.value
}

fn Pair.move(edit self, index: Int, to: Point) {
  expect @mesh.move(@marks[index].id, to) succeeds
  @marks[index].position = to
}

// The number of points hovers around `size`.
fn Pair.edit_at_random(edit self, layout: Layout, size: Int, edit rng: Rng) {
  if @marks.is_empty() { return @insert(layout.pick(edit rng), 0) }
  index = rng.below(@marks.size)
  if rng.chance(0.4) {
    @move(index, layout.pick(edit rng))
  } else if rng.below(2 * size) >= @marks.size {
    @insert(layout.pick(edit rng), rng.below(1000))
  } else {
    @remove(index)
  }
}

fn Pair.expect_agreement(self) {
  expect @mesh.ids() == @marks.map(mark => mark.id) and @mesh.size() == @marks.size
  for mark in @marks {
    expect @mesh.position(mark.id) == mark.position and @mesh.value(mark.id) == mark.value
    repeats = @marks.filter(other => other.position == mark.position)
    expect @mesh.points_at(mark.position) == repeats.map(other => other.id)
  }

  expect_sound(@mesh, @marks.map(mark => mark.position))
}

// The same points, added in a random order to a new mesh.
fn Pair.rebuilt(self, edit rng: Rng) -> Mesh<Int> {
  var mesh = Mesh<Int>.new(), marks = copy @marks
  rng.shuffle(edit marks)
  for mark in marks { _ = mesh.insert(mark.position, mark.value) }
  mesh
}

test "any edits keep the rules, and their order leaves no trace" (layout: Layout, seed: u32) {
  var rng = random.new(seed), pair = Pair { mesh: Mesh.new() }
  size = 2 + rng.below(20)
  for _ in 0..80 {
    pair.edit_at_random(layout, size, edit rng)
    pair.expect_agreement()
  }

  rebuilt = pair.rebuilt(edit rng)
  expect rebuilt.triangles() == pair.mesh.triangles() and rebuilt.edges() == pair.mesh.edges()
}
