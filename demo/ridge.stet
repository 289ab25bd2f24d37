import delaunay { Height, Mesh, Point }

fn print_height(when: Str, mesh: Mesh<Height>, position: Point) {
  // This is none outside the survey.
  found = mesh.blend_spot(position, shares => shares.sum(s => s.weight * F64(s.value)))
  if found is some(height) { Console.print("{when}, the middle is at height {height}.") }
}

fn main() {
  // Load the survey. Each point has a position and a value, which here is its height.
  var mesh = Mesh<Height>.new()
  ids = mesh.insert_all([
    (Point { x: 0, y: 10 }, 50),   // The ridge's west end.
    (Point { x: 80, y: 10 }, 50),  // Its east end.
    (Point { x: 40, y: 0 }, 10),   // The low ground to the south.
    (Point { x: 40, y: 20 }, 20),  // The low ground to the north.
  ])

  // Pin the ridge, so that no triangle cuts through it.
  middle = Point { x: 40, y: 10 }
  print_height("Without the pin", mesh, middle)
  mesh.pin(ids[0], ids[1])
  print_height("With the pin", mesh, middle)

  // Read a section from south to north. The last argument gives a value's height.
  for station in mesh.section(Point { x: 20, y: 0 }, Point { x: 20, y: 20 }, value => value) {
    Console.print("At {station.distance} along the section, the height is {station.height}.")
  }

  // Read the contours. There's a list of lines for each level that you ask for.
  for line in mesh.contours([35], value => value)[0] {
    corners = line.corners.map(corner => "({corner.x}, {corner.y})")
    Console.print("A contour at 35 runs through {corners.join(" and ")}.")
  }
}
