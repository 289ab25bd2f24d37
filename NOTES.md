# Notes

## Rules that must always hold
1. My triangles cover the convex hull of my points, with no gap and no overlap. If the points are
   in a line, I get a chain of edges.
2. A segment that I pinned stays in the mesh, and every other edge is locally Delaunay.
3. The same points, heights and pins give me the same mesh, and identical sections and contours in
   the same order, whatever edits led to them.
4. My pins never cross. An edit is refused for crossing only if they would, and a refused edit
   changes nothing.
5. An edit to one point never loses or changes another, even one at the same position.
6. A point's cell is the area nearest to it, and interpolation weighs the natural neighbours by
   area. Pins change neither.
7. Rounding never decides which side of a line or a circle a point is on, what a position is on,
   which stations there are or their order, or whether a vertex is high.
8. Spots, sections and contours describe one surface, that of the listed triangles and edges.
9. No contour stops inside the hull, and no piece is missing or given twice.
10. Once I've dissolved a point from the middle of a pinned line, its two neighbours are pinned to
    each other. A dissolve adds no other pin, and drops none but the point's own.

## Other rules
- With an id that a mesh doesn't have, `move`, `pin` and `dissolve` are refused, and the other calls
  find nothing.
- A point can't be pinned to itself. Two repeats can be pinned, and the pin holds no edge until one
  of them moves.
- Pinning two points twice makes one pin. An edge that several pins overlap stays pinned until the
  last of them goes.
- A dissolve counts pins, and not edges. So a pin to the point's own repeat counts, and pins to two
  points that share a position count as two.
- A move is judged by where the point ends up, so it may jump over a pin.
- Cells that only touch at a corner aren't neighbours. Any longer side is kept, though its ends may
  round to the same corner. Cells that share a corner round it alike.
- Of points that are equally near, `nearest` gives the least position, and then the oldest point.
- On the hull's boundary, or along a chain, interpolation is linear between an edge's ends.
- A shared vertex's weight is split equally among its repeats, in interpolation and in a spot.
- A station at a vertex is on a pinned edge if any pinned edge ends there, so a pin between two
  repeats marks no station.
- Stations at distinct places are all kept, even if they round alike. Their distances never fall.
- Contours that meet at a vertex aren't joined there. Successive corners at one vertex count once,
  and a line that's left with one corner is dropped. So a peak that's just on the level has no line,
  and a level crest has one along each side, which close into one line if it's inside the hull.
