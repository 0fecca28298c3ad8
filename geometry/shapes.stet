// Finds out whether a stop has a shape that rigid cargo can have.
//
// Corners go in straight lines, so a turning outline shrinks on the way. The only shapes that are
// known to be the cargo's are those at the move's start and end.

must only panic explicitly

import ./motions { Motion, Point, Position }
import ./outlines { Outline, ends_of }

pub fn is_reshaped(corners: [Point], mover: Outline) -> Bool {
  corners.size != mover.corner_count()
    or not (are_slid_from(corners, mover, corner => corner.from)
      or are_slid_from(corners, mover, corner => corner.to))
}

// A stop's fields are public, so its corners may be any Ints.
inline fn are_slid_from(corners: [Point], mover: Outline, place: fn(Motion) -> Position) -> Bool {
  proved require corners.size == mover.corner_count()

  slide = offset(place(ends_of(mover, 0).0), corners[0])
  for i, corner in corners {
    if offset(place(ends_of(mover, i).0), corner) != slide { return false }
  }

  true
}

fn offset(from: Position, to: Point) -> (i128, i128) { (i128(to.x) - from.x, i128(to.y) - from.y) }
