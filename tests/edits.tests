// Runs of edits, at random and in every small case, which are judged by a plain model.

import delaunay { Mesh, Point }
import random
import ./helpers/basics { at }
import ./helpers/layouts { Layout }
import ./judges/model { Pair, expect_edits_agree }

test "any edits keep the rules, and their order leaves no trace" (layout: Layout, seed: u32) {
  expect_edits_agree(Mesh.new(), layout, seed)
}

test "long pins through a crowd keep the rules" (layout: Layout, seed: u32) {
  var rng = random.new(seed), pair = Pair { mesh: Mesh.new() }
  for position in layout.picks(150, edit rng) { pair.insert(position, 0) }
  for _ in 0..12 {
    pair.edit_at_random(layout, 150, edit rng)
    pair.expect_agreement()
  }
}

// Random edits seldom pick a point that has just two pins, and here most do.
test "tangled lines keep the rules as their points are dissolved" (layout: Layout, seed: u32) {
  var rng = random.new(seed), pair = Pair { mesh: Mesh.new() }
  for i, position in layout.picks(25, edit rng) { pair.insert(position, i) }
  ids = pair.mesh.ids()
  for _ in 0..100 {
    (a, b) = (ids[rng.below(ids.size)], ids[rng.below(ids.size)])
    if [a, b].all(id => pair.model.partners(id).size < 2) { pair.pin(a, b) }
  }

  for _ in ids {
    pair.dissolve(rng.below(pair.model.marks.size))
    pair.expect_agreement()
    pair.expect_neighbours(layout.pick(edit rng))
    pair.expect_surface(layout, edit rng)
  }
}

test "every edit of every small mesh keeps the rules" {
  places = List.filled_by(9, i => at(i % 3, i / 3))
  chosen = each(0..1 << places.size)
  var pair = Pair { mesh: Mesh.new() }
  for i, place in places {
    if (chosen >> i) & 1 == 1 { pair.insert(place, i) }
  }

  pair.try_every_edit(places)
  for i, from in pair.model.marks {
    for to in pair.model.marks[..i] {
      var pinned = copy pair
      pinned.pin(from.id, to.id)
      pinned.try_every_edit(places)
    }
  }
}

// The line's points are repeats of the grid's, and may be repeats of each other.
test "every line of three points on a small grid dissolves by the rules, beside any other pin" {
  places = List.filled_by(9, i => at(i % 3, i / 3))
  var pair = Pair { mesh: Mesh.new() }
  line: List<Point> = [places[each(0..9)], places[each(0..9)], places[each(0..9)]]
  for i, place in line + places { pair.insert(place, i) }
  ids = pair.mesh.ids()
  pair.pin(ids[0], ids[1])
  pair.pin(ids[1], ids[2])
  for i in line.size..ids.size {
    for j in line.size..i {
      var pinned = copy pair
      pinned.pin(ids[i], ids[j])
      pinned.try_edit((edit tried) => tried.dissolve(1))
    }
  }
}
