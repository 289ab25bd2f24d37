# Notes

## Open questions
- **May two pins cross where there's a point?** SPEC.md doesn't say. They may not, so whether a pin
  is accepted never depends on the other points, and removing a point is never refused. To make a
  junction, pin each arm to the point in the middle.
- **Which value does a shared vertex have?** Every repeat keeps its own id and value, and
  interpolation splits the vertex's weight equally among them.
- **What becomes of a pin when its point is moved or removed?** A pin joins two points, and not two
  positions. It follows a point that moves, and goes with a point that's removed.
- **How local does an edit have to be?** SPEC.md says "usually". These three are right but slow, and
  each would take a new method or call to mend.
  - Moving a point that has k pins takes k² steps: 8 ms for 1,000 pins, and 3 to 6 s for 20,000.
  - Moving or removing a point that has k edges can take k² flips, until a rebuild takes over. Among
    a million points, that's 0.1 s for 5,000 edges and 6 s for 50,000.
  - Removing a grid row by row, or an outline in order, changes many edges each time: 4 s for an
    oval of 25,000 points. There's no `remove_all` to match `insert_all`.

## Rules that must always hold
1. My triangles cover the convex hull of my points, with no gap and no overlap. If the points are
   in a line, I get a chain of edges.
2. A segment that I pinned stays in the mesh, and every other edge is locally Delaunay.
3. The same points and pins give me the same mesh, whatever edits led to them.
4. My pins never cross. An edit is refused for crossing only if they would, and a refused edit
   changes nothing.
5. An edit to one point never loses or changes another, even one at the same position.
6. A point's cell is the area nearest to it, and interpolation weighs the natural neighbours by
   area. Pins change neither.
7. Rounding never decides which side of a line or a circle a point is on.

## Other rules
- A mesh never reuses an id. With an id that it doesn't have, `move` and `pin` are refused, and the
  other calls find nothing. An id from another mesh isn't noticed, and may name a different point.
- A point can't be pinned to itself. Two repeats can be pinned, and the pin holds no edge until one
  of them moves.
- Pinning two points twice makes one pin. An edge that several pins overlap stays pinned until the
  last of them goes.
- A move is judged by where the point ends up, so it may jump over a pin.
- Cells that only touch at a corner aren't neighbours. Any longer side is kept, though its ends may
  round to the same corner. Cells that share a corner round it alike.
- Of points that are equally near, `nearest` gives the least position, and then the oldest point.
- On the hull's boundary, or along a chain, interpolation is linear between an edge's ends. Outside
  the hull it gives nothing.
