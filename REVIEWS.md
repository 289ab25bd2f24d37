# Reviews

## 2027-01-07, at 6d4de24

No wrong answer, lost point or panic was found. Three calls are far too slow on long, straight rows
of points. Times are from an optimized build, on one core.

**What was tried**
- 1,400 random runs, with 1.1 million calls in all, were compared with a separate model in exact
  fractions. They used every edit, on grids, chains, circles, parabolas, slivers, fences, repeats
  and the ends of the range, with up to about 2,000 points. Refusals, pins, triangles, edges,
  nearest points, spots, sections and contours all agreed. So did cells and weights, which were
  compared on meshes of under 70 vertices.
- README.md's two examples were run from a new project, and so was a mesh of a record type.
- Edits and queries were timed on up to 500,000 points of roads, rings, survey tracks, grids,
  embankments and hubs, changing only the order or the layout.

### Bugs, worst first

**1. Dissolving a straight kerb from one end to the other takes minutes.**
- *Input:* three rows of n points, at (1000 i, 0), (1000 i, 5000) and (1000 i, 10000), for i from 0
  to n - 1. Pin each point of the middle row to the next. Then dissolve all but that row's two ends,
  from west to east.
- *Right answer:* a second or so for n = 5,000, which is a 5 km road of just 15,000 points. The same
  dissolves in a shuffled order take half a second, and leave the same edges.
- *What it did:* the right mesh, in 158 s. With up to 19 mm of noise in each y, it took 113 s.

  | n | In order | Shuffled | Remove them all, then pin once |
  |-|-|-|-|
  | 1,000 | 4.1 s | 0.04 s | 0.004 s |
  | 2,000 | 22 s | 0.2 s | 0.007 s |
  | 5,000 | 158 s | 0.5 s | 0.04 s |

  Removing and pinning by hand at each step is as slow (21 s for n = 2,000), so the ticket's bound
  is met. It may be the slow removal of a point with k edges, which the owner has accepted if
  README.md warns of it. But that warning is of 0.1 s for 5,000 edges, and doesn't name `dissolve`.
  Here each point starts with six edges, and the order is the obvious one.

**2. `nearest` takes milliseconds for a position that's well away from a straight row.**
- *Input:* 100,000 points at (100 i, 5,000,000), with no pins. Ask for the nearest point to each
  (31,645 x, 31,645 y), for x and y from 0 to 315. That's a raster of the 10 km square around them.
- *Right answer:* about a second at most. With 100,000 points scattered over that square, the same
  raster takes 0.04 s. README.md warns of no such slow query.
- *What it did:* it took 108 s, or 1.1 ms a call. A call's time grows with the row: 0.1 ms for
  10,000 points, and 5.6 ms for 500,000. It needn't be a chain, or be asked from outside the hull.
  With 500,000 points 100 apart and random positions in their square, a call takes 3.5 ms if the row
  has 50 mm of noise, and 2.8 ms inside a square fence of posts 400 apart.

**3. Beside a long pin, a spot can cost 90 times as much as an interpolation.**
- *Input:* the embankment in test/surface.stet, with 500,000 points, but with 0 or 1 added at random
  to the y of each point in its two rows. Ask for 20,000 spots at random between the rows.
- *Right answer:* about 0.2 s, as for interpolation, since the ticket for spots said that one
  "should cost about what an interpolation does". README.md allows up to about five times that.
- *What it did:* it took 14 to 16 s, or 700 to 800 µs a spot against 7 to 9 µs. With 100,000 points
  it's 12 times an interpolation. With no noise, and the whole embankment turned by 45°, it's 15 to
  20 times. A section that starts between the noisy rows is as slow as a spot.

### For the owner to decide
- **An id from another mesh isn't noticed,** as NOTES.md says. Two meshes give out the same ids, so
  removing one mesh's first id from the other silently takes out the other's first point.
- **Adding readings in order along a pin is quadratic,** and isn't among README.md's three slow
  edits. Take rows of n points at y = 0 and y = 10,000, 1,000 apart, and one pin along y = 5,000.
  Inserting (1000 i, 5000) for each i in turn takes 0.8 s for n = 5,000, and 13 s for 20,000. For
  80,000, the first 5,600 take 20 s.
- **A dissolve whose new pin would cross another is refused.** That's the open question in NOTES.md.
  It named a true obstacle and changed nothing in every run. The bad reading stays until the caller
  deals with it.

## 2027-01-07, a second review, at 014b377

No wrong answer, lost point or panic was found. There are two more speed bugs, again on straight
rows. The code hasn't changed since the review above, so what it lists still stands. Times are from
an optimized build, and some were taken while other jobs ran.

**What was tried**
- 357 random runs on meshes of about 300 to 12,000 points were checked by a separate program, in
  exact fractions. They made every edit, with long pins and removals in bulk, on roads, rings, rays,
  spirals, combs, tracks, grids and chains, turned, stretched and pushed to the ends of the range.
  Refusals, triangles, edges, nearest points, spots and sections all agreed. So did 3,200 cells,
  whole and cut to rectangles, and 3,100 sets of weights, leaving out those with hundreds of
  neighbours. Contours weren't compared again.
- A new project used meshes of optional values, `unique` values and other meshes, a NaN, copies and
  a `height_of` that fails. It ran, tested and released. The demo prints well-formed SVG.
- Whole jobs were timed on 14 layouts of 60,000 points: loading line by line, pinning while loading,
  moving every point and reading at random. So were pinning before loading, 1,000 parallel pins, and
  reading beside a vertex that has many edges.

### Bugs, worst first

**1. Moving every point of a straight road, in order, takes minutes.**
- *Input:* three rows of n points, at (1000 i, 0), (1000 i, 5000) and (1000 i, 10000), loaded row by
  row in one `insert_all`. Then `move` each point by the same offset, oldest first, as when a survey
  is corrected. In the pinned case, each point is first pinned to the next in its row.
- *Right answer:* under a second for n = 20,000, as for the same moves in a shuffled order. At
  n = 5,000, both orders were checked to leave the same edges. No point starts with more than six
  edges, and README.md warns of inserting and removing in order, but not of moving.
- *What it did:* no move was refused, but the time grows at least as n².

  | Offset | Pins | n = 5,000 | 10,000 | 20,000 | 20,000, shuffled |
  |-|-|-|-|-|-|
  | (0, 10) | no | 2.1 s | 8.4 s | 47 s | 0.2 s |
  | (0, 10) | yes | 5.9 s | 28 s | 140 s | 0.6 s |
  | (3,000,000, 2,000,000) | no | 4.6 s | 26 s | 147 s | 0.2 s |

**2. Near the end of a long pin, a spot costs hundreds of times as much as an interpolation.**
- *Input:* the embankment in test/surface.stet just as it is, with 500,000 points and no noise. Ask
  for the spots at (20 i, 4000 + 20 j), for i and j from 0 to 99. That's 2 m square, on the crest
  and just inside its west end.
- *Right answer:* about 0.03 s, as for `weights` at the same positions, since a spot "should cost
  about what an interpolation does". README.md allows about five times that for this very layout.
- *What it did:* it took 10 s, or 1 ms a spot, and 16 s at the east end. The same square takes
  0.08 s when it's 20 m further in, so the test's random positions hardly ever see this. It grows
  with the rows: 0.3 s for 20,000 points, and 1.9 s for 100,000. A raster of the first 3 m by 4 m,
  at 10 mm, takes 51 s against 0.3 s. A section 1 mm long is as slow as a spot there, though its
  cost "should follow the part of the mesh that it passes".

  It needn't be a pin. Take 100,000 points at (100 i, 0), and one at (5,000,000, 5,000,000). A spot
  or a 1 mm section at (5,000,000, 4,900,000) takes 0.7 ms. README.md warns that edits cost more
  beside a vertex that has many edges, but not that reading does.

### For the owner to decide
- **After an undo from a copy, an old id can name a new point.** Copy a mesh, insert b, go back to
  the copy and insert c. Then c has b's id, and `remove(b)` silently takes out c. It's the gap about
  ids from another mesh, but `PointId`'s comment says that an id may be used with a copy.
- **Pins that overlap along one row take cubic time.** On the road of bug 1, pin the middle row's
  first point to each of the others in that row, from west to east. That takes 0.8 s for n = 500,
  6 s for 1,000 and over a minute for 2,000. README.md allows overlaps, and doesn't warn of this.
- **Interpolating between dense rows is slow.** In the gaps between two crossing rows of 30,000
  points each, it takes about 2 ms a call, against README.md's 5 µs for scattered points. A position
  there can have thousands of natural neighbours, so this may only need a warning.
