// An editable set of points in the plane, kept as a constrained Delaunay triangulation.

pub module

import ./core/geometry

// Coordinates are whole numbers, from -max_coordinate to max_coordinate.
pub const max_coordinate = geometry.max_coordinate

pub type Coordinate = geometry.Coordinate
pub type Point = geometry.Point
