// Long straight paths, for the benchmarks and the limits on time.

import contact { Point }

// The first corner is at x and y, and each of the others is a step on from the last.
pub fn rail(corners: Size, x: Int, y: Int, step: Point) -> List<Point> {
  List.filled_by(corners, i => Point { x: x + step.x * i, y: y + step.y * i })
}

pub const level = Point { x: 1000, y: 0 }
pub const sloping = Point { x: 1000, y: 1000 }
