# delaunay

An editable set of points in the plane, kept as a constrained Delaunay triangulation while you
insert, move and remove points and pin segments. It also gives Voronoi cells and natural-neighbour
interpolation. Collinear, cocircular and repeated points are handled exactly, so the same points and
pins give the same mesh in any order.

Add it with `stet add PATH/TO/THIS/FOLDER geo/delaunay`.

```stet
import geo/delaunay { Mesh, Point }

fn main() {
  // Each point carries a value of your own type. Here it's a height.
  var mesh = Mesh<F64>.new()
  west = mesh.insert(Point { x: 0, y: 10 }, 50.0)
  east = mesh.insert(Point { x: 80, y: 10 }, 50.0)
  south = mesh.insert(Point { x: 40, y: 0 }, 10.0)
  north = mesh.insert(Point { x: 40, y: 20 }, 20.0)

  // The ridge stays an edge, so another pin can't cross it.
  mesh.pin(west, east)
  mesh.pin(south, north) catch refusal { Console.print("{refusal}") }
  mesh.move(north, Point { x: 40, y: 30 })
  Console.print("{mesh.triangles().size} triangles")

  // This is none outside the convex hull.
  spot = Point { x: 30, y: 10 }
  if mesh.interpolate(spot, shares => shares.sum(s => s.weight * s.value)) is some(height) {
    Console.print("the height is {height.to_fixed(1)}")
  }

  if mesh.cell(west) is some(cell) {
    part = cell.within(Point { x: 0, y: 0 }, Point { x: 80, y: 30 })
    Console.print("{part.area().to_fixed(1)} of the plot is nearest the west end")
  }
}
```

demo/main.stet is a larger program, which prints a picture of a surveyed hill as SVG.

## Calls

| Call | What it does |
|-|-|
| `insert(position, value)` | Adds a point and returns its id. Repeats share a vertex, and keep their own ids and values. |
| `insert_all(pairs)` | The same for a list of `(position, value)`. Use it to load data, above all a grid. |
| `move(id, position)` | Moves a point, and its pins follow. Fails with a `Refusal` if they'd cross another. |
| `remove(id)` | Removes a point and its pins, and returns its value. |
| `pin(a, b)`, `unpin(a, b)` | Keeps the segment between two points in the mesh, or releases it. `pin` fails with a `Refusal` if it would cross another. |
| `size()`, `ids()`, `position(id)`, `value(id)`, `points_at(position)` | Read the points. A value can be edited in place. |
| `pins()`, `pinned_to(id)`, `has_pin(a, b)` | Read the pins. |
| `triangles()`, `edges()` | List the mesh, by positions. Collinear points give a chain of edges and no triangles. |
| `cell(id)` | A Voronoi cell, whose `sides` name its neighbours and may run to infinity. `within(a, b)` cuts it to a rectangle, as a polygon with `corners` and an `area()`. |
| `nearest(position)` | The point whose cell a position is in. |
| `weights(position)`, `interpolate(position, blend)` | Sibson's natural-neighbour weights, or your blend of the values by them. |

- **Coordinates** are whole numbers from -1,000,000,000 to 1,000,000,000, in queries too, so choose
  a small unit. Millimetres span 2,000 km. `Point.of(x, y)` returns none if a number is out of
  range, while `Point { x, y }` panics. Cell corners and weights are F64s.
- **Pins** may touch, overlap and pass through points, which cut them into several edges. They may
  not cross, even where there's a point. Cells, `nearest` and interpolation ignore them.
- **Ties.** If two triangles share a circle, their common edge is the diagonal from the least of the
  four points, by x and then y.

## Speed

With a million scattered points, on one core, a point takes about 1 µs in `insert_all`, 4 µs to
insert by itself, 5 µs to interpolate, and 14 µs to move once there's a pin. The first pin copies
the triangulation, and from then on each edit updates both.

An edit costs more if it changes many edges, or is beside a vertex that has many edges or repeats.
Inserting a grid row by row changes a row of edges each time, which `insert_all` avoids. A removal
or an unpinning that has taken as long as building the mesh again does that instead. Laying a pin
has no such limit, and across k edges its worst case is about k² flips. test/scale.stet times each
call on large meshes, including a grid, a chain and a wheel.

## What's proved

- The tests for a point's side of a line and of a circle equal the textbook determinants, and can't
  overflow. Two segments are said to cross exactly if they meet at one point that's inside both.
- The rule for flipping an edge keeps exactly one diagonal of a convex quadrilateral, even in a tie,
  and never turns a triangle over.
- Before it's rounded, the corner that's worked out for three points is equally far from them.
- A refused `move` or `pin` changes nothing.
- `insert` stores its point under an id that wasn't in use, `move` keeps the point's value and pins,
  and `remove` returns its value. No edit changes another point's position or value.
- `pin` and `unpin` leave alone the triangulation from which cells and weights are read.

The last three are proved for meshes of Int, and for calls that return.

## What's only tested

That the mesh as a whole is right is tested and not proved. Random edits are compared with a plain
model after each one, on grids, lines, circles, slivers and the ends of the range. That checks that
the triangles cover the hull, pins stay, other edges are locally Delaunay, the order of edits leaves
no trace, and an edit is refused exactly if pins would cross. Cells, areas, nearest points and
weights are compared with brute force.

Indexes into the mesh's storage are checked at run time. They have 32 bits, which is enough for 700
million vertices.
