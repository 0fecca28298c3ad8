// Finds out whether a stop has a shape that rigid cargo can have.
//
// Corners go in straight lines, so a turning outline shrinks on the way. The only shapes that are
// known to be the cargo's are those at the move's start and end.

must only panic explicitly

import ./motions { Motion, Point, Position }
import ./outlines { Outline, ends_of }

pub fn is_reshaped(corners: [Point], mover: Outline) -> Bool {
  claim result == not keeps_shape(corners, mover)

  corners.size != mover.corner_count()
    or not (are_slid_from(corners, mover, corner => corner.from)
      or are_slid_from(corners, mover, corner => corner.to))
}

// A stop's fields are public, so its corners may be any Ints.
inline fn are_slid_from(corners: [Point], mover: Outline, place: fn(Motion) -> Position) -> Bool {
  proved require corners.size == mover.corner_count()
  claim result == every i in 0..corners.size {
    offset(place(mover.corner(i)), corners[i]) == offset(place(mover.corner(0)), corners[0])
  }

  slide = offset(place(ends_of(mover, 0).0), corners[0])
  for i, corner in corners {
    if offset(place(ends_of(mover, i).0), corner) != slide { return false }
  }

  true
}

fn offset(from: Position, to: Point) -> (i128, i128) { (i128(to.x) - from.x, i128(to.y) - from.y) }

// The rest is what the claims mean by a shape.

// Whether they're the corners of the move's start, or of its end, all slid alike.
pub spec fn keeps_shape(corners: [Point], mover: Outline) -> Bool {
  corners.size == mover.corner_count()
    and (is_like_start(corners, mover) or is_like_end(corners, mover))
}

spec fn is_like_start(corners: [Point], mover: Outline) -> Bool {
  every i in 0..corners.size {
    corners[i].x - corners[0].x == mover.corner(i).from.x - mover.corner(0).from.x
      and corners[i].y - corners[0].y == mover.corner(i).from.y - mover.corner(0).from.y
  }
}

spec fn is_like_end(corners: [Point], mover: Outline) -> Bool {
  every i in 0..corners.size {
    corners[i].x - corners[0].x == mover.corner(i).to.x - mover.corner(0).to.x
      and corners[i].y - corners[0].y == mover.corner(i).to.y - mover.corner(0).to.y
  }
}

// Whether every corner goes just as corner 0 does.
pub spec fn only_slides(mover: Outline) -> Bool {
  every i in 0..mover.corner_count() {
    mover.corner(i).to.x - mover.corner(i).from.x == mover.corner(0).to.x - mover.corner(0).from.x
      and mover.corner(i).to.y - mover.corner(i).from.y
        == mover.corner(0).to.y - mover.corner(0).from.y
  }
}
