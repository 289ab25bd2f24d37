// Numbers the vertices, records which points share each one, and finds a vertex near any position,
// so that a walk from there is usually a few steps.

import random
import sorted { SortedMap, SortedSet }
import ./geometry { Coordinate, Point, max_coordinate }
import ./graph { Vertex }

pub type PointId = distinct Int

pub type Sites {
  by_key: SortedMap<u64, Vertex> = SortedMap.new(),
  vacant: List<Vertex> = [],

  // Most vertices have just one point, so each one's oldest is kept apart from the rest.
  oldest: List<PointId?> = [],
  repeats: SortedSet<(Vertex, PointId)> = SortedSet.new(),
}

pub fn Sites.new() -> Sites { Sites {} }

// The vertices, in an order that depends only on their positions.
pub fn Sites.vertices(self) -> List<Vertex> { @by_key.values() }

pub fn Sites.oldest_point(self, vertex: Vertex) -> PointId? { @oldest[u32(vertex)] }

// The points at a vertex, oldest first.
pub fn Sites.points(self, vertex: Vertex) -> List<PointId> {
  first = @oldest_point(vertex) else return []
  var ids: List<PointId> = [first]
  for (home, id) in @repeats.iter().at_least((vertex, first)) {
    if home != vertex { break }
    ids.push(id)
  }

  ids
}

pub fn Sites.at(self, position: Point) -> Vertex? { try @by_key.get(z_order(position)) }

// A vertex in the smallest quadtree square around a position that has any. So if there's a vertex
// at that very position, it's that one.
pub fn Sites.near(self, position: Point) -> Vertex? {
  key = z_order(position)
  var above = @by_key.iter().at_least(key), below = @by_key.iter().less_than(key).descending()
  high = above.next() else return below.next()?.value
  low = below.next() else return high.value
  if (high.key ^ key) < (low.key ^ key) { high.value } else { low.value }
}

// Numbers a new vertex, for a position that has none.
pub fn Sites.open(edit self, position: Point) -> Vertex {
  vertex = @vacant.pop() else {
    @oldest.push(none)
    Vertex(u32(@oldest.size - 1))
  }

  _ = @by_key.put(z_order(position), vertex)
  vertex
}

// Gives up the number of a vertex that has no points left.
pub fn Sites.close(edit self, position: Point) {
  @vacant.push(@by_key.remove(z_order(position)) else panic("only an open vertex is closed"))
}

pub fn Sites.enter(edit self, vertex: Vertex, id: PointId) {
  if @oldest_point(vertex) is some(first) {
    @oldest[u32(vertex)] = min(first, id)
    _ = @repeats.add((vertex, max(first, id)))
  } else {
    @oldest[u32(vertex)] = id
  }
}

pub fn Sites.leave(edit self, vertex: Vertex, id: PointId) {
  if @oldest_point(vertex) != id {
    if not @repeats.remove((vertex, id)) { panic("a point leaves the vertex that it entered") }
    return
  }

  var later = @repeats.iter().at_least((vertex, id))
  if later.next() is some((home, heir)) and home == vertex {
    @oldest[u32(vertex)] = heir
    _ = @repeats.remove((vertex, heir))
  } else {
    @oldest[u32(vertex)] = none
  }
}

// A quick order in which to insert some positions, as indexes. A random order keeps the flips few,
// and a sorted one keeps memory in cache. So this takes random samples that double in size, and
// sorts each one. The mesh doesn't depend on the order, and nor then on the seed.
pub fn insertion_order(positions: [Point]) -> List<Int> {
  var order = List.filled_by(positions.size, i => i), rng = random.new(1), end = order.size
  rng.shuffle(edit order)
  while end > 1 {
    order[end / 2..end].sort_by_int(i => Int(z_order(positions[i])))
    end /= 2
  }

  order
}

// A position's place along the Z-order curve, which interleaves the bits of its coordinates.
pub fn z_order(position: Point) -> u64 { interleave(unsigned(position.x), unsigned(position.y)) }

fn unsigned(coordinate: Coordinate) -> u32 { u32(coordinate + max_coordinate) }

fn interleave(even: u32, odd: u32) -> u64 { spread(even) | (spread(odd) <<% 1) }

fn spread(bits: u32) -> u64 {
  var word = u64(bits)
  word = (word | (word <<% 16)) & 0x0000_ffff_0000_ffff
  word = (word | (word <<% 8)) & 0x00ff_00ff_00ff_00ff
  word = (word | (word <<% 4)) & 0x0f0f_0f0f_0f0f_0f0f
  word = (word | (word <<% 2)) & 0x3333_3333_3333_3333
  (word | (word <<% 1)) & 0x5555_5555_5555_5555
}

// Two positions are never mistaken for repeats.
pub proof fn keys_are_distinct(a: Point, b: Point) {
  claim (z_order(a) == z_order(b)) == (a == b)

  interleaving_loses_nothing(unsigned(a.x), unsigned(a.y), unsigned(b.x), unsigned(b.y))
}

proof fn interleaving_loses_nothing(a: u32, b: u32, c: u32, d: u32) {
  claim if interleave(a, b) == interleave(c, d) { a == c and b == d } by bits
}
