# delaunay

This Stet package turns points in the plane into a mesh of triangles, and keeps it up to date as you
insert, move and remove them. You can *pin* a line between two points, such as a ridge or a kerb,
and it then stays in the mesh. A survey tool can read heights, sections and contours from it, and a
network planner can find the area that's nearest each mast.

The mesh is a constrained Delaunay triangulation. Points that are in a line, on a circle or repeated
are handled exactly, so the same points and pins give the same mesh in any order.

## A first example

This program is demo/ridge.stet. It loads a survey, pins a ridge and reads the *surface*, which is
the mesh with its pins, flat across each triangle.

```stet
import delaunay { Height, Mesh, Point }

fn print_height(when: Str, mesh: Mesh<Height>, position: Point) {
  // This is none outside the survey.
  found = mesh.blend_spot(position, shares => shares.sum(s => s.weight * F64(s.value)))
  if found is some(height) { Console.print("{when}, the middle is at height {height}.") }
}

fn main() {
  // Load the survey. Each point has a position and a value, which here is its height.
  var mesh = Mesh<Height>.new()
  ids = mesh.insert_all([
    (Point { x: 0, y: 10 }, 50),   // The ridge's west end.
    (Point { x: 80, y: 10 }, 50),  // Its east end.
    (Point { x: 40, y: 0 }, 10),   // The low ground to the south.
    (Point { x: 40, y: 20 }, 20),  // The low ground to the north.
  ])

  // Pin the ridge, so that no triangle cuts through it.
  middle = Point { x: 40, y: 10 }
  print_height("Without the pin", mesh, middle)
  mesh.pin(ids[0], ids[1])
  print_height("With the pin", mesh, middle)

  // Read a section from south to north. The last argument gives a value's height.
  for station in mesh.section(Point { x: 20, y: 0 }, Point { x: 20, y: 20 }, value => value) {
    Console.print("At {station.distance} along the section, the height is {station.height}.")
  }

  // Read the contours. There's a list of lines for each level that you ask for.
  for line in mesh.contours([35], value => value)[0] {
    corners = line.corners.map(corner => "({corner.x}, {corner.y})")
    Console.print("A contour at 35 runs through {corners.join(" and ")}.")
  }
}
```

To run it, type this in the package's folder:

```sh
stet run demo/ridge.stet
```

It prints:

```text
Without the pin, the middle is at height 15.
With the pin, the middle is at height 50.
At 5 along the section, the height is 30.
At 10 along the section, the height is 50.
At 15 along the section, the height is 35.
A contour at 35 runs through (15, 6.25) and (65, 6.25).
A contour at 35 runs through (60, 15) and (20, 15).
```

Without the pin, the mesh joins the two low points, so its surface cuts through the ridge. With the
pin, the ridge is an edge, and has a contour on each side.

To use the package in your own project, run `stet add PATH/TO/THIS/FOLDER geo/delaunay` there, and
write `import geo/delaunay` in place of `import delaunay`. For a larger example,
`stet run demo/main.stet > hill.svg` draws a hill's triangles, cells and interpolated heights.

## Calls

A point's value can be of any type. An edit that's refused fails with a `Refusal`, and changes
nothing. If it would have made pins cross, the refusal names one that's in the way.

| Call | What it does |
|-|-|
| `insert(position, value)` | Adds a point and returns its id. *Repeats*, which are points at one position, share a vertex and keep their own ids and values. |
| `insert_all(pairs)` | Does the same for a list of `(position, value)`. Use it to load data. |
| `move(id, position)` | Moves a point, and its pins follow. It's refused if they'd cross another. |
| `remove(id)` | Removes a point and its pins, and returns its value. |
| `dissolve(id)` | Does the same, but if the point was pinned to exactly two others, pins those to each other. It's refused for a `junction` of three pins or more, or if the new pin would cross another. |
| `pin(a, b)`, `unpin(a, b)` | Keep the segment between two points in the mesh, or release it. A pin that would cross another is refused. |
| `size()`, `ids()`, `position(id)`, `value(id)`, `points_at(position)` | Read the points. A value can be edited in place. |
| `pins()`, `pinned_to(id)`, `has_pin(a, b)` | Read the pins. |
| `triangles()`, `edges()` | List the mesh, by positions. Points in a line give a chain of edges and no triangles. |
| `spot(position)`, `blend_spot(position, blend)` | Give what a position is `on` and its linear `weights`, or your blend of the values by them. Both are none outside the convex hull. |
| `section(from, to, height_of)` | Lists a segment's *stations* in order: its ends, the vertices on it and the edges that it crosses, leaving out what's outside the hull. Each has a `position`, a `distance`, a `height` and `is_pinned`. |
| `contours(levels, height_of)` | Lists each level's lines, in the order asked. A line has `corners`, with the high side on its left, and either `is_closed` or runs from the hull to the hull. A vertex that's just on the level is high. |
| `cell(id)` | Gives the area that's nearest a point, which is its Voronoi cell. Its `sides` name its neighbours, and may run to infinity. `within(a, b)` cuts it to a rectangle, as a polygon with `corners` and an `area()`. |
| `nearest(position)` | Gives the point whose cell a position is in. |
| `weights(position)`, `interpolate(position, blend)` | Give Sibson's natural-neighbour weights, or your blend of the values by them. Outside the hull they give nothing. |

**Use a spot for ground, and interpolation for what varies smoothly,** such as rainfall.
Interpolation has no creases along the edges, but it ignores pins. So on a ridge it mixes in the low
ground on either side, and doesn't agree with your sections and contours.

**Use `dissolve` to drop a bad reading from a pinned line,** since `remove` leaves a gap there. Use
`remove` to break the line, or to take out a junction with all its arms. A dissolve counts only the
point's own pins, and not a repeat's or one that just passes through it.

## Rules to know

- **An id** is good in the mesh that gave it, and in copies taken after that, and those never reuse
  it. Anywhere else it may name a different point, and nothing notices. That includes an earlier
  copy that you've gone back to for an undo. If you copy a mesh, insert b, go back to the copy and
  insert c, then you mustn't use b's id there, since `remove(b)` could take out c.
- **Coordinates, heights and levels** are whole numbers from -1,000,000,000 to 1,000,000,000, in
  queries too, so choose a small unit. Millimetres span 2,000 km. `Point.of(x, y)` and
  `Height.of(n)` return none for a number that's out of range, while passing it directly panics.
- **Weights and corners** are rounded to F64s. Stations and contours are worked out exactly first,
  and a shared vertex has the exact mean of its repeats' heights. If `height_of` or `blend` fails,
  the call does too.
- **Pins** may touch, overlap and pass through points, which cut them into several edges. They may
  not cross, even at a point, so to make a junction, pin each arm to the point in the middle. Cells,
  `nearest` and interpolation ignore them.
- **If two triangles share a circle,** their common edge is the diagonal from the least of the four
  points, by x and then y.

NOTES.md has the finer rules.

## Speed

These times are for one core and an optimized program, which `stet build` makes and `stet run`
doesn't. An edit costs more if it changes many edges, or is beside a vertex that has many.

| Job | Data | Time |
|-|-|-|
| `insert_all` | A million scattered points | 1 µs a point |
| `insert` | The same | 4 µs |
| `move` | The same, with a pin | 14 µs |
| `pin` | A long pin | Up to the time to load the points beside it |
| `pin` | A row's first point, to each of 2,000 others | Under 1 s in all |
| `dissolve` | Any | At most about a `remove` and a `pin` |
| `nearest` | A row or a fence of 100,000, from any distance | 3 to 5 µs |
| `interpolate` | A million scattered points | 5 µs |
| `spot` | 500,000 points of rolling ground | 2 µs |
| `spot` | Beside a long pin, between rows of 250,000 | Up to 10 µs |
| `section` | The rolling ground, or from far outside a long hull | 3 to 15 µs, and 0.5 µs a station |
| `section` | A short one beside that long pin | 15 µs |
| `contours` | The rolling ground | 0.15 s a call, and 0.8 s with 200 levels, so ask for them together |

The first pin copies the triangulation, and from then on each edit updates both.

### Slow jobs

- **Inserting** a grid row by row is slow, and so is inserting in order along a pin, where 20,000
  points take 10 to 15 s. Use `insert_all`, which takes 0.1 s.
- **Moving** every point of a road in order takes one to three minutes for 20,000 points a row.
  Shuffle them, as shown below.
- **Removing** a grid row by row is slow, and so is removing an outline in order, where an oval of
  25,000 points takes 4 s. Shuffle them.
- **Thinning a kerb** in order by `remove` and `pin` takes 25 s for 2,000 points. Use `dissolve`,
  which takes 2 to 3 s for 5,000, and four times as long for twice as many. Shuffled, the 5,000 take
  0.05 s.
- **Moving a point that has k pins** takes k² steps, or 3 to 6 s for 20,000. If they overlap along a
  row, moving it, removing it or releasing them all takes k³, or 4 s for 2,000.
- **Moving or removing a point that has k edges** can take k² flips, until the mesh is built again
  instead. Among a million points, that's 0.1 s for 5,000 edges and 6 s for 50,000.
- **`interpolate` and `weights`** take milliseconds where a position has thousands of natural
  neighbours, as it does between dense rows.
- **Beside a lone point that faces a row** of 100,000, `nearest` takes 0.5 ms and `interpolate`
  takes 20 ms. A spot there is quick.
- **A section** exactly through such a point, or through the end of a long pin, takes 1.5 ms for
  100,000 edges.

**To shift a whole survey,** move its points in a shuffled order, which takes under a second for
that road. Release the pins first, or one that has moved may be refused for crossing one that
hasn't. The points keep their ids.

```stet
import geo/delaunay { Mesh, Point }
import random

// This panics if a point would leave the range of coordinates.
fn shift(edit mesh: Mesh<Int>, dx: Int, dy: Int) {
  pins = mesh.pins()
  for pin in pins { _ = mesh.unpin(pin.from, pin.to) }

  var ids = mesh.ids(), rng = random.new(1)
  rng.shuffle(edit ids)
  for id in ids {
    from = mesh.position(id) else panic("it was listed")
    mesh.move(id, Point { x: from.x + dx, y: from.y + dy })
  }

  for pin in pins { mesh.pin(pin.from, pin.to) }
}
```

If you don't need the ids, it's quicker still to load the shifted points into a new mesh with
`insert_all`, and pin them there.

## What's proved

The proofs cover the exact arithmetic, the record of points and pins, and the flipping of edges.
They're about calls that return, and it's only tested that calls do.

**Geometry**
- The tests for a point's side of a line and of a circle equal the textbook determinants, and can't
  overflow. Two segments are said to cross exactly if they meet at one point that's inside both.
- The rule for flipping an edge keeps exactly one diagonal of a convex quadrilateral, even in a tie,
  and never turns a triangle over.
- Before it's rounded, the cell corner that's worked out for three points is equally far from them.

**Points and pins.** These are proved for meshes of Int, F64 and Text. For a type of your own, state
the rule that you rely on as a claim on your function that calls the mesh.
- An insert stores each point under an id that this mesh has never used, `move` puts the point where
  you asked, and `remove` and `dissolve` take it out and return its value. No edit changes another
  point's position or value. For F64, it's also proved that no edit brings a removed point back.
- `pin` and `unpin` change just their own pin, `remove` drops just its point's pins, and inserting
  and moving change none. Every pin joins two points of the mesh, and `pins()` lists each one.
- `dissolve` drops just its point's pins. If there were two, their other ends are then pinned to
  each other, and it adds no other pin. It always refuses a point that has three or more.
- A refused edit changes nothing, and its reason is true. That the pin which it names still exists
  is checked on every refusal for crossing.
- No edit makes two pins cross, provided that the walk along a segment meets every pin in its way.
  That it does is only tested.
- `pin` and `unpin` leave alone the triangulation that has no pins. That cells and interpolation
  read that one is only tested.

**Flips.** An edit first cuts or fills some triangles, and then flips edges, each to the other
diagonal of its two triangles. These proofs suppose that the flips start from counterclockwise
triangles that are properly linked, and they don't cover an edit that builds the mesh again.
- Flips keep the triangles that way, keep the mesh's outline, and never move a pinned edge.
- The flips after a removal or a pinning leave every unpinned edge locally Delaunay, provided that
  they're told of each edge that wasn't.
- If the mesh was constrained Delaunay, it still is after `unpin`, and the other pins hold the same
  edges. That `unpin` releases the right edges is only tested.

**The surface.** Each place is worked out exactly, as a mix of two or three vertices, and these
proofs are about the formulas for that mix.
- A spot's mix gives back its position. On an edge, both ends have a positive share.
- Where a section crosses an edge, the place is on the section's line, and strictly inside the edge.
- A vertex is counted as high exactly if its height is at or above the level. A contour's corner is
  on its edge, and just at the level.
- A contour is followed until it reaches the hull or comes back to its start, and crosses only edges
  between a high vertex and a low one. This supposes that the triangles are properly linked, and
  that it starts on such an edge.

## What's only tested

That the mesh as a whole is right is tested and not proved. In particular, these are only tested:
- The triangles follow the record of points and pins, cover the hull and end each edit Delaunay.
  Each pin is made of edges, and the order of edits leaves no trace.
- `triangles` misses none, and `edges`, `points_at`, cells, areas, nearest points and weights are
  right.
- The surface's formulas are given the right vertices and heights, and their answers are rounded
  well. A spot is on the right feature, and a section has the right stations in order.
- Each piece of a contour is given once, an open line starts on the hull, and `is_closed` is right.
- Large jobs stay within limits on their time and their work.

The tests make random edits on grids, lines, circles, slivers and the ends of the range. After each
one, they compare the mesh with a plain model, and its readings with exact brute force. They also
try every single edit on every set of points in a 3 by 3 grid.

On every call, `triangles()` checks that each triangle is counterclockwise and has some area, and
lists only those that pass. The package also checks that a new pin cuts no other pin's edge, and
that each index is inside its storage, which has room for 700 million vertices. Only a bug of its
own could fail those two, and it would then panic.

## Working on the package

`stet prove --thorough` checks the proofs, and `stet test --thorough --scripts` runs every test.

- **delaunay.stet** has the types and calls that users see, and **core/** has the private code. A
  .tests file beside either has the tests that need to see inside it.
- **tests/** has the cases that use the public calls, and rows.tests counts their work. They build
  meshes with tests/helpers/, and are judged by the slow, plain code in tests/judges/, which shares
  no arithmetic with the package.
- **test/** has programs that time large jobs, which only `--scripts` runs. points.stet times the
  edits to points, pins.stet times pinning and dissolving, neighbours.stet times cells, `nearest`
  and interpolation, and surface.stet times spots, sections and contours.
