// Judges a mesh's weights by cutting out the areas that define them, in exact arithmetic.

import big { Integer }
import delaunay { Mesh, Point }
import ./plane { distinct_sorted, hull_edges, is_in_hull, turn }

// The positions are in the order of the mesh's ids.
pub fn expect_weights(mesh: Mesh<Int>, positions: [Point], goal: Point) {
  shares = plain_shares(distinct_sorted(positions), goal)
  total = shares.values().sum()
  var wanted = List<(Int, F64)>()
  for i, position in positions {
    share = shares.get(position) else continue
    wanted.push((i, share / total / F64(positions.count(other => other == position))))
  }

  ids = mesh.ids()
  found = mesh.weights(goal).sorted_by(part => part.id)
  expect found.map(part => part.id) == wanted.map(((i, _)) => ids[i])
  for k, (_, weight) in wanted { expect (found[k].weight - weight).abs() <= 1e-14 * weight }
}

// Numbers that are in proportion to the natural neighbours' weights.
fn plain_shares(sites: [Point], goal: Point) -> Map<Point, F64> {
  if not is_in_hull(sites, goal) { return Map() }
  if sites.has(goal) { return Map.of_pairs([(goal, 1.0)]) }
  for (a, b) in hull_edges(sites) {
    if turn(a, b, goal) == 0 and (a < goal) == (goal < b) {
      return Map.of_pairs([(a, distance(goal, b)), (b, distance(goal, a))])
    }
  }

  var shares = Map<Point, F64>()
  new_cell = nearer_part(everywhere(), goal, sites)
  for site in sites {
    taken = twice_area(nearer_part(new_cell, site, sites))
    if taken > 0.0 { shares[site] = taken }
  }

  shares
}

fn distance(a: Point, b: Point) -> F64 { F64((a.x - b.x).pow(2) + (a.y - b.y).pow(2)).sqrt() }

// Either the half-plane where x * X + y * Y + w >= 0, or the position (x / w, y / w).
type Triple { x: Integer, y: Integer, w: Integer }

// One side of a convex region, which is a list of them in counterclockwise order.
type Wall { line: Triple, start: Triple }

fn Wall.new(previous: Triple, line: Triple) -> Wall {
  (p, q) = (previous, line)
  start = Triple {
    x: p.y.mul(q.w).sub(p.w.mul(q.y)),
    y: p.w.mul(q.x).sub(p.x.mul(q.w)),
    w: p.x.mul(q.y).sub(p.y.mul(q.x)),
  }

  Wall { line, start }
}

fn half_plane(x: Int, y: Int, w: i128) -> Triple {
  Triple { x: Integer.from_int(x), y: Integer.from_int(y), w: Integer.from_i128(w) }
}

// A square that holds every corner that a cell can have.
fn everywhere() -> List<Wall> {
  lines = [(0, 1), (-1, 0), (0, -1), (1, 0)].map(((x, y)) => half_plane(x, y, 1 << 100))
  List.filled_by(4, i => Wall(lines[(i + 3) % 4], lines[i]))
}

// The part of a region that's nearer to a site than to the others. It's empty if it has no area.
fn nearer_part(take region: List<Wall>, site: Point, sites: [Point]) -> List<Wall> {
  for other in sites {
    if other == site { continue }
    offset = other.x * other.x + other.y * other.y - site.x * site.x - site.y * site.y
    region = cut(region, half_plane(2 * (site.x - other.x), 2 * (site.y - other.y), offset))
  }

  region
}

fn cut(take region: List<Wall>, line: Triple) -> List<Wall> {
  is_inside = region.map(wall => {
    corner = wall.start
    line.x.mul(corner.x).add(line.y.mul(corner.y)).add(line.w.mul(corner.w)).sign() > 0
  })

  var kept = List<Wall>()
  for i, wall in take region {
    ends_inside = is_inside[(i + 1) % is_inside.size]
    if is_inside[i] {
      kept.push(wall)
      if not ends_inside { kept.push(Wall(wall.line, line)) }
    } else if ends_inside {
      kept.push(Wall(line, wall.line))
    }
  }

  kept
}

// The shoelace formula, which is rounded only at the end.
fn twice_area(region: [Wall]) -> F64 {
  var over = Integer.from_int(0), under = Integer.from_int(1)
  for i, wall in region {
    (a, b) = (wall.start, region[(i + 1) % region.size].start)
    scale = a.w.mul(b.w)
    over = over.mul(scale).add(a.x.mul(b.y).sub(a.y.mul(b.x)).mul(under))
    under = under.mul(scale)
  }

  over.divide_to_float(under) else panic("it fits a float")
}
