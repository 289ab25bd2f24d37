import random

fn Sample.positions(self) -> List<Point> {
  @sites.vertices().map(vertex => @triangulation.graph.position(vertex)).sorted()
}

test "the samples of a row thin out evenly, and follow its removals" {
  (dx, dy) = each((1, 0), (0, 1024), (100, 100), (1000, -7))
  var row = List.filled_by(40_000, i => Point { x: dx * i, y: dy * i })
  var samples = Samples.new(), rng = random.new(1)
  rng.shuffle(edit row)
  for position in row { samples.add(position) }
  expect 550 < samples.levels[0].positions().size < 700
  expect 3 < samples.levels[1].positions().size < 20

  for position in row.split_off(10_000) { samples.remove(position) }
  for level, sample in samples.levels {
    expect sample.positions() == row.filter(position => samples_with(position) > level).sorted()
  }
}
