// Surveys a hill, and prints three views of it as an SVG picture: the mesh with its ridge pinned,
// the area nearest each survey point, and the heights in between.

import delaunay { Mesh, Point, Share }
import random

// Positions are in metres, on a square plot.
const plot = 400
const ridge = [(40, 90), (170, 150), (240, 280), (365, 330)]

fn at(x: Int, y: Int) -> Point { Point.of(x, y) else panic("the plot is small") }

// The ground falls away from the ridge, from a height of 100 to 0.
fn true_height(position: Point) -> F64 {
  (x, y) = (F64(position.x), F64(position.y))
  crest = 210.0 + 0.45 * (x - 205.0) + 50.0 * ((x - 205.0) / 45.0).tanh()
  100.0 * (-((y - crest) / 110.0).powi(2)).exp()
}

// Each point's value is its height.
fn survey() -> Mesh<F64> {
  var rng = random.new(7), spots = List<Point>()
  for along in 0..plot by 50 {
    spots.extend([at(along, 0), at(plot, along), at(plot - along, plot), at(0, plot - along)])
  }

  for cell in 0..100 {
    spots.push(at(cell % 10 * 40 + 4 + rng.below(32), cell / 10 * 40 + 4 + rng.below(32)))
  }

  var mesh = Mesh<F64>.new()
  _ = mesh.insert_all(spots.map(spot => (spot, true_height(spot))))

  crest = ridge.map(((x, y)) => mesh.insert(at(x, y), true_height(at(x, y))))
  for i in 1..crest.size { mesh.pin(crest[i - 1], crest[i]) }
  mesh
}

fn mean(shares: [Share<F64>]) -> F64 { shares.sum(share => share.weight * share.value) }

fn colour(height: F64) -> Text {
  "hsl({(150.0 - 1.25 * height).to_fixed(0)} 50% {(42.0 + 0.34 * height).to_fixed(0)}%)"
}

fn height_at(mesh: Mesh<F64>, position: Point) -> F64 {
  mesh.interpolate(position, mean) else panic("the plot's fence is surveyed")
}

fn draw_mesh(mesh: Mesh<F64>) {
  for triangle in mesh.triangles() {
    corners = [triangle.a, triangle.b, triangle.c]
    height = corners.sum(corner => height_at(mesh, corner)) / 3.0
    draw_polygon(corners.map(corner => "{corner.x},{corner.y}"), height)
  }

  for edge in mesh.edges().filter(edge => edge.is_pinned) {
    path = "M{edge.from.x},{edge.from.y} {edge.to.x},{edge.to.y}"
    Console.print("<path d='{path}' stroke='darkred' stroke-width='4' stroke-linecap='round'/>")
  }
}

fn draw_cells(mesh: Mesh<F64>) {
  for cell in mesh.ids().filter_map(id => mesh.cell(id)) {
    corners = cell.within(at(0, 0), at(plot, plot)).corners
    outline = corners.map(corner => "{corner.x.to_fixed(1)},{corner.y.to_fixed(1)}")
    draw_polygon(outline, height_at(mesh, cell.site))
    Console.print("<circle cx='{cell.site.x}' cy='{cell.site.y}' r='2'/>")
  }
}

// The heights are rounded to bands, to show their contours.
fn draw_heights(mesh: Mesh<F64>) {
  for x in 0..plot by 4 {
    for y in 0..plot by 4 {
      fill = colour((height_at(mesh, at(x + 2, y + 2)) / 10.0).round() * 10.0)
      Console.print("<path d='M{x},{y}h4v4h-4z' fill='{fill}' shape-rendering='crispEdges'/>")
    }
  }
}

fn draw_polygon(corners: [Text], height: F64) {
  Console.print("<polygon points='{corners.join(" ")}' fill='{colour(height)}' stroke='#0006'/>")
}

// The mesh's y points up, and a picture's points down.
fn panel(column: Int, title: Str, draw: fn()) {
  left = 20 + column * (plot + 20)
  Console.print("<text x='{left}' y='28' font-family='sans-serif' font-size='16'>{title}</text>")
  Console.print("<g transform='translate({left} {plot + 40}) scale(1 -1)'>")
  draw()
  Console.print("</g>")
}

fn main() {
  mesh = survey()
  Console.print(
    "<svg xmlns='http://www.w3.org/2000/svg' width='{3 * plot + 80}' height='{plot + 60}'>"
  )
  panel(0, "Triangles, with the ridge pinned", () => draw_mesh(mesh))
  panel(1, "Voronoi cells", () => draw_cells(mesh))
  panel(2, "Natural-neighbour heights", () => draw_heights(mesh))
  Console.print("</svg>")
}
