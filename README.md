# delaunay

An editable set of points in the plane, kept as a constrained Delaunay triangulation while you
insert, move and remove points and pin segments. It also gives Voronoi cells, natural-neighbour
interpolation, and spots, sections and contours of the pinned surface. Collinear, cocircular and
repeated points are handled exactly, so the same points and pins give the same mesh in any order.

Add it with `stet add PATH/TO/THIS/FOLDER geo/delaunay`.

```stet
import geo/delaunay { Mesh, Point }

fn main() {
  // Each point carries a value of your own type. Here it's a height.
  var mesh = Mesh<F64>.new()
  west = mesh.insert(Point { x: 0, y: 10 }, 50.0)
  east = mesh.insert(Point { x: 80, y: 10 }, 50.0)
  south = mesh.insert(Point { x: 40, y: 0 }, 10.0)
  north = mesh.insert(Point { x: 40, y: 20 }, 20.0)

  // The ridge stays an edge, so another pin can't cross it.
  mesh.pin(west, east)
  mesh.pin(south, north) catch refusal { Console.print("{refusal}") }
  mesh.move(north, Point { x: 40, y: 30 })
  Console.print("{mesh.triangles().size} triangles")

  // This is none outside the convex hull.
  spot = Point { x: 30, y: 10 }
  if mesh.interpolate(spot, shares => shares.sum(s => s.weight * s.value)) is some(height) {
    Console.print("the height is {height.to_fixed(1)}")
  }

  if mesh.cell(west) is some(cell) {
    part = cell.within(Point { x: 0, y: 0 }, Point { x: 80, y: 30 })
    Console.print("{part.area().to_fixed(1)} of the plot is nearest the west end")
  }
}
```

demo/main.stet is a larger program, which prints a picture of a surveyed hill as SVG.

## Reading the surface

The *surface* is the mesh with its pins, flat across each triangle and straight along each edge.

```stet
import geo/delaunay { Height, Mesh, Point }

fn main() {
  var mesh = Mesh<Height>.new()
  west = mesh.insert(Point { x: 0, y: 10 }, 50)
  east = mesh.insert(Point { x: 80, y: 10 }, 50)
  _ = mesh.insert_all([(Point { x: 40, y: 0 }, 10), (Point { x: 40, y: 20 }, 20)])
  mesh.pin(west, east)

  // A spot is on a vertex, an edge or a triangle. This one is on the ridge, at height 50.
  middle = Point { x: 40, y: 10 }
  if mesh.spot(middle) is some(spot) and spot.on is :edge(edge) { Console.print("on {edge}") }
  if mesh.blend_spot(middle, shares => shares.sum(s => s.weight * F64(s.value))) is some(height) {
    Console.print("the height is {height}")
  }

  // The last argument gives a value's height. This section's heights are 30, 50 and 35.
  for station in mesh.section(Point { x: 20, y: -10 }, Point { x: 20, y: 30 }, value => value) {
    Console.print("{station.height} at {station.distance}, pinned: {station.is_pinned}")
  }

  // There's a list of lines for each level. Here both have one on each side of the ridge.
  levels: List<Height> = [30, 40]
  for i, lines in mesh.contours(levels, value => value) {
    for line in lines { Console.print("{levels[i]}: {line.corners}, closed: {line.is_closed}") }
  }
}
```

**Prefer a spot to interpolation** if your pins mark breaks in the ground, such as a crest, a ditch
or a kerb, or if a height has to agree with your sections and contours. Interpolation ignores pins,
so it mixes in the low ground on either side of a crest. Prefer it for something that varies
smoothly, such as rainfall, since it has no creases along the edges.

## Calls

| Call | What it does |
|-|-|
| `insert(position, value)` | Adds a point and returns its id. Repeats share a vertex, and keep their own ids and values. |
| `insert_all(pairs)` | The same for a list of `(position, value)`. Use it to load data, above all a grid. |
| `move(id, position)` | Moves a point, and its pins follow. Fails with a `Refusal` if they'd cross another. |
| `remove(id)` | Removes a point and its pins, and returns its value. |
| `dissolve(id)` | The same, but if the point was pinned to exactly two others, pins those to each other. Fails with a `Refusal` if it's a `junction` of three pins or more, if the new pin would cross another, or if it isn't in the mesh. |
| `pin(a, b)`, `unpin(a, b)` | Keeps the segment between two points in the mesh, or releases it. `pin` fails with a `Refusal` if it would cross another. |
| `size()`, `ids()`, `position(id)`, `value(id)`, `points_at(position)` | Read the points. A value can be edited in place. |
| `pins()`, `pinned_to(id)`, `has_pin(a, b)` | Read the pins. |
| `triangles()`, `edges()` | List the mesh, by positions. Collinear points give a chain of edges and no triangles. |
| `cell(id)` | A Voronoi cell, whose `sides` name its neighbours and may run to infinity. `within(a, b)` cuts it to a rectangle, as a polygon with `corners` and an `area()`. |
| `nearest(position)` | The point whose cell a position is in. |
| `weights(position)`, `interpolate(position, blend)` | Sibson's natural-neighbour weights, or your blend of the values by them. |
| `spot(position)`, `blend_spot(position, blend)` | What a position is `on` and its linear `weights`, or your blend of the values by them. Both are none outside the hull. |
| `section(from, to, height_of)` | A segment's stations in order: its ends, the vertices on it and the edges that it crosses, leaving out what's outside the hull. Each has a `position`, a `distance`, a `height` and `is_pinned`. |
| `contours(levels, height_of)` | Each level's lines, in the order asked. A line has `corners`, with the high side on its left, and either `is_closed` or runs from the hull to the hull. A vertex that's just on the level is high. |

**Prefer `dissolve` to `remove`** when you drop a bad reading from a pinned line, such as a crest or
a kerb. Removal leaves a gap in the line, where the surface may fall to the ground on either side.
Use `remove` if you mean to break the line, or to take out a junction with all its arms. Only the
point's own pins count, and not a repeat's or one that just passes through it.

- **An id** is good in the mesh that gave it, and in copies taken after that. Anywhere else it may
  name a different point, and nothing notices. That includes an earlier copy that you've gone back
  to for an undo. If you copy a mesh, insert b, go back to the copy and insert c, then you mustn't
  use b's id there, since `remove(b)` could take out c.
- **Coordinates** are whole numbers from -1,000,000,000 to 1,000,000,000, in queries too, so choose
  a small unit. Millimetres span 2,000 km. `Point.of(x, y)` returns none if a number is out of
  range, while `Point { x, y }` panics. Cell corners and weights are F64s.
- **Heights** and levels are whole numbers in the same range, and `Height.of(n)` returns none for
  one that's outside it, while passing it panics. `height_of` may fail, and the call then does too.
  A shared vertex has the exact mean of its repeats' heights. Stations and contours are worked out
  exactly, and then rounded to F64s.
- **Pins** may touch, overlap and pass through points, which cut them into several edges. They may
  not cross, even where there's a point, so to make a junction, pin each arm to the point in the
  middle. Cells, `nearest` and interpolation ignore them.
- **Ties.** If two triangles share a circle, their common edge is the diagonal from the least of the
  four points, by x and then y.

## Speed

With a million scattered points, on one core, a point takes about 1 µs in `insert_all`, 4 µs to
insert by itself, 5 µs to interpolate, and 14 µs to move once there's a pin. The first pin copies
the triangulation, and from then on each edit updates both. Dissolving a point costs at most about
what a removal and a pinning do together.

An edit costs more if it changes many edges, or is beside a vertex that has many edges. Inserting a
grid row by row changes a row of edges each time, which `insert_all` avoids. A removal or an
unpinning that has taken as long as building the mesh again does that instead. A long pin takes up
to about as long as building a mesh of the points beside it. test/scale.stet times each call on
large meshes, including a grid, a chain, a wheel and piles of repeats.

With 500,000 points of rolling ground:
- A spot takes about 2 µs, which is less than an interpolation.
- A section takes about 0.5 µs a station, and 3 to 15 µs to begin, even from far outside a long
  hull.
- Contouring takes 0.15 s to read the mesh, and the rest follows the length of the lines. 200 levels
  take 0.8 s in all, so ask for your levels in one call.

test/surface.stet times these.

On long rows of points, whether they're straight, rough or turned:
- Dissolving a kerb from end to end takes 2 to 3 s on a road of 5,000 points a row. Each dissolve
  moves a fan of edges, so twice the length takes four times as long. Shuffled, it takes 0.05 s.
- The nearest point takes 3 to 5 µs, however far it is from a row or a fence of 100,000.
- A spot beside a long pin takes up to about 10 µs, between rows of 250,000 and right up to the
  pin's ends. A short section takes about 15 µs.
- Pinning a row's first point to each of 2,000 others takes under a second.

test/rows.stet times these.

**Some edits are slow.**
- Moving every point of a road in order changes a long row of edges each time: one to three minutes
  for 20,000 points a row. See below for a quick way.
- Inserting points in order along a pin does too: 10 to 15 s for 20,000. `insert_all` takes 0.1 s.
- So does removing a grid row by row, or an outline in order: 4 s for an oval of 25,000 points.
- Thinning a kerb in order by `remove` and `pin` takes about 25 s for 2,000 points. Use `dissolve`.
- Moving a point that has k pins takes k² steps: 8 ms for 1,000 pins, and 3 to 6 s for 20,000. If
  they overlap along a row, moving it or releasing them all takes k³: about 4 s for 2,000.
- Moving or removing a point that has k edges can take k² flips, until a rebuild takes over. Among a
  million points, that's 0.1 s for 5,000 edges and 6 s for 50,000.

**Some readings are slow.**
- Interpolating where a position has thousands of natural neighbours, as it does in the gaps between
  dense rows, takes milliseconds a call. So does `weights`.
- A lone point that faces a long row is joined to all of it. With a row of 100,000, reading beside
  that point takes 0.5 ms for `nearest` and 20 ms to interpolate. A spot there is quick.
- A section that passes exactly through such a point, or through the end of a long pin, looks at
  each of its edges: 1.5 ms for 100,000.

**To shift a whole survey,** move its points in a shuffled order, which takes under a second for
that road. Release the pins first, or one that has moved may be refused for crossing one that
hasn't. The points keep their ids.

```stet
import geo/delaunay { Mesh, Point }
import random

// This panics if a point would leave the range of coordinates.
fn shift(edit mesh: Mesh<Int>, dx: Int, dy: Int) {
  pins = mesh.pins()
  for pin in pins { _ = mesh.unpin(pin.from, pin.to) }

  var ids = mesh.ids(), rng = random.new(1)
  rng.shuffle(edit ids)
  for id in ids {
    from = mesh.position(id) else panic("it was listed")
    mesh.move(id, Point { x: from.x + dx, y: from.y + dy })
  }

  for pin in pins { mesh.pin(pin.from, pin.to) }
}
```

If you don't need the ids, it's quicker still to load the shifted points into a new mesh with
`insert_all`, and pin them there.

## What's proved

The proofs are about calls that return. That edits and queries do is only tested.

**Geometry**
- The tests for a point's side of a line and of a circle equal the textbook determinants, and can't
  overflow. Two segments are said to cross exactly if they meet at one point that's inside both.
- The rule for flipping an edge keeps exactly one diagonal of a convex quadrilateral, even in a tie
  and from whichever end it's seen, and never turns a triangle over.
- Before it's rounded, the corner that's worked out for three points is equally far from them.

**Points and pins.** These are about the mesh's record of its points and pins. That the triangles
follow that record is only tested. They're proved for meshes of Int, F64 and Text. For a type of
your own, state the rule that you rely on as a claim on your function that calls the mesh. Only the
rules that your claim needs are then proved for that type.
- `insert` and `insert_all` store each point under an id that this mesh has never used, `move` puts
  the point where you asked with its value, and `remove` and `dissolve` take it out and return its
  value. No edit changes another point's position or value. For F64, it's also proved that a removed
  point never comes back. Going back to an earlier copy isn't an edit, and no proof covers it.
- `pin` and `unpin` change just their own pin, `remove` drops just its point's pins, and inserting
  and moving change none. Every pin joins two points of the mesh, and `pins()` lists each one.
- `dissolve` drops just its point's pins. If there were two, their other ends are then pinned to
  each other, and it adds no other pin. It always refuses a point that has three or more.
- A refused `move`, `pin` or `dissolve` changes nothing, and its reason is true: the id isn't in the
  mesh, both ids are the same, the point is a junction, or the segments would cross. That the pin
  which it names still exists is checked on every refusal for crossing.
- No edit makes two pins cross, provided that the walk along a segment meets every pin in its way.
  That it does is only tested.
- Pins don't affect cells or interpolation. It's proved that `pin` and `unpin` leave alone the
  triangulation that has no pins. That cells and interpolation read that one is only tested.

**Triangles.** An edit first cuts or fills some triangles, and then flips edges. The proofs cover
the flips, and suppose that they start from counterclockwise triangles that are properly linked. A
flip swaps the edge between two triangles for the other diagonal.
- Flips keep the triangles that way, keep the mesh's outline, and never move a pinned edge.
- The flips after a removal or a pinning leave every unpinned edge locally Delaunay, provided that
  they're told of each edge that wasn't.
- If the mesh was constrained Delaunay, it still is after `unpin`, and the other pins hold the same
  edges. That `unpin` releases the right edges is only tested.

A removal or an unpinning that takes too many flips builds the mesh again instead, and these proofs
don't cover that.

**The surface.** Each place is first worked out exactly, as a mix of two or three vertices, and the
proofs are about the formulas for that mix. It's only tested that they're given the right vertices
and heights, including the mean of repeats, and that the mix is then turned into the right weights,
coordinates and heights.
- A spot's mix of the ends of an edge, or the corners of a triangle, gives back its position. On an
  edge, both ends have a positive share.
- Where a section crosses an edge, the place is on the section's line, and strictly inside the edge.
- A vertex is counted as high exactly if its height is at or above the level. A contour's corner is
  on its edge, and just at the level.
- A contour is followed until it reaches the hull or comes back to its start. It goes one triangle
  at a time, and crosses only edges between a high vertex and a low one. This supposes that the
  triangles are properly linked, and that it starts on such an edge. That an open line also starts
  on the hull, and that `is_closed` is right, are only tested.

## What's only tested

That the mesh as a whole is right is tested and not proved. No proof covers finding a position,
cutting and filling triangles, choosing the edges to flip after an insert, a pinning or a removal,
or a rebuild. So it's only tested that the triangles cover the hull, that each pin is made of edges,
that every edit ends Delaunay, and that the order of edits leaves no trace. The same goes for
`points_at`, `edges`, cells, areas, nearest points and weights, and that `triangles` misses none.
On the surface, it's only tested that a spot is on the right feature with the right points, that a
section has the right stations in order, that each piece of a contour is given once, and that
answers are rounded well.

- Random edits are made on grids, lines, circles, slivers and the ends of the range. After each one,
  the mesh and any refusal are compared with a plain model, and cells, nearest points and weights
  with exact brute force. The same runs are made on a mesh that treats every edit as a large one,
  and so rebuilds at every chance.
- In those runs and on other random meshes, spots, sections and contours are compared with exact
  searches of the listed triangles and edges. Sections and contours also have to be identical to
  those of a mesh that's built in another order. Every pattern of low, level and high vertices is
  contoured on a 3 by 3 grid.
- Every single edit is tried on every set of points in a 3 by 3 grid, with no pin and with each one.
  Every line of three points on that grid is dissolved beside each other pin, and random tangles of
  lines are dissolved a point at a time.
- Tests check that a rebuild happens on the large inputs that need it, and not on small ones. Others
  count a pin's work across random outlines, and beside a vertex that has many edges.
- test/scale.stet fails if a job on a large mesh takes over 200 µs a point, or one on half a million
  repeats takes over 12 µs, or if dissolving takes over three times as long as removing and pinning.
  test/surface.stet fails if a spot costs far more than an interpolation, a section from outside far
  more than a short one inside, or 200 levels over 20 times as much as one.
- test/rows.stet fails if a job on long rows passes its limit: 10 s for the kerb, 2 s for 100,000
  nearest points or the overlapping pins, and 1 s for 10,000 spots or sections at a pin's end. It
  also fails if noise in the rows doubles the time of a spot or a section. tests/rows.tests counts
  the work of the same jobs, on rows that are turned, mirrored and roughened at random.

## What's checked at run time

On every call, `triangles()` checks that each triangle is counterclockwise and has some area, and
lists only those that pass.

These would only fail through a bug in the package, and then panic.
- Laying a pin never cuts an edge that another pin holds.
- Indexes into the mesh's storage are in range. They have 32 bits, which is enough for 700 million
  vertices.
