// A crate and a hold, for the examples of gaps and stops.

import ../contact { Outline, Point }
import ./helpers { points }

pub fn rectangle(x: Int, y: Int, width: Int, height: Int) -> List<Point> {
  points([(x, y), (x + width, y), (x + width, y + height), (x, y + height)])
}

pub fn crate_at(x: Int, y: Int) -> List<Point> { rectangle(x, y, 1200, 800) }

pub fn crate(x: Int, y: Int, to_x: Int, to_y: Int) -> Outline {
  Outline(crate_at(x, y), crate_at(to_x, to_y))
}

// The wall, and a pillar.
pub fn hold() -> List<Outline> {
  [
    Outline.still(rectangle(0, 0, 12_000, 6000), :hollow),
    Outline.still(rectangle(5000, 2000, 500, 500)),
  ]
}

pub fn path(corners: [(Int, Int)]) -> Outline { Outline.still(points(corners), :path) }
