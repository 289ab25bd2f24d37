// Voronoi cells in floats, by cutting a region with every bisector in turn.

import delaunay { Corner, Point }

pub fn rectangle(low: Point, high: Point) -> List<Corner> {
  (left, bottom, right, top) = (F64(low.x), F64(low.y), F64(high.x), F64(high.y))
  [(left, bottom), (right, bottom), (right, top), (left, top)].map(((x, y)) => Corner { x, y })
}

// The part of a convex region that's nearer to a site than to the others.
pub fn site_share(site: Point, sites: [Point], take region: List<Corner>) -> List<Corner> {
  for other in sites {
    var kept = List<Corner>()
    for i, from in region {
      to = region[(i + 1) % region.size]
      (p, q) = (lead(from, site, other), lead(to, site, other))
      if p >= 0.0 { kept.push(from) }
      if p * q < 0.0 {
        part = p / (p - q)
        kept.push(Corner { x: from.x + part * (to.x - from.x), y: from.y + part * (to.y - from.y) })
      }
    }

    region = kept
  }

  region
}

// Positive where `site` is nearer than `other`.
fn lead(at: Corner, site: Point, other: Point) -> F64 {
  F64(site.x - other.x) * (2.0 * at.x - F64(site.x + other.x))
    + F64(site.y - other.y) * (2.0 * at.y - F64(site.y + other.y))
}

pub fn area(corners: [Corner]) -> F64 {
  var total = 0.0
  for i, from in corners {
    to = corners[(i + 1) % corners.size]
    total += (from.x - to.x) * (from.y + to.y - 2.0 * corners[0].y) / 2.0
  }

  total
}
