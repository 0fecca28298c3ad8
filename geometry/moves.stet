// Checks whether a mover can go straight from its start to other corners, and keep the gap. A stop
// asks that of each placing or socket that it tries.

must only panic explicitly

part proofs/moves

import ../exact/instants { Instant }
import ./blockers { Blockers }
import ./hits { Touch }
import ./motions { Gap, Point, Position, point_at }
import ./obstacles { comes_first, first_obstacle, stays_clear }
import ./outlines { Outline, ends_of }

pub type MoveChecker {
  mover: read Outline,
  obstacles: [Outline],
  gap: Gap,
  starts: List<Point>,
  blockers: Blockers,
}
  claim @mover.fits(@gap) and are_starts(@starts, @mover)
  claim @blockers.are_within(@mover.corner_count(), @obstacles.size)

pub inline fn MoveChecker.new(mover: Outline, obstacles: [Outline], gap: Gap) -> MoveChecker {
  proved require mover.fits(gap)
  claim result.is_for(mover, obstacles, gap)

  starts = List.filled_by(mover.corner_count(), i => point_at(ends_of(mover, i).0.from))
  MoveChecker { mover, obstacles, gap, starts, blockers: Blockers() }
}

// Whether the straight move from the start to some corners is never within the gap.
pub fn MoveChecker.is_clear(edit self, corners: [Point]) -> Bool {
  proved require corners.size == @mover.corner_count(), all_fit(corners, @gap)
  claim @is_for(old @mover, old @obstacles, old @gap)
  claim if result {
    is_clear_to(corners, @mover, @obstacles, @gap)
  } else {
    is_blocked_to(corners, @mover, @obstacles, @gap)
  }

  move = Outline(@starts, corners, @mover.form) catch _ { never }
  if @blockers.block(move, @obstacles, @gap) { return false }

  (index, contact) = first_obstacle(move, @obstacles, @gap) else {
    proof shows_clear(move, @mover, corners, @obstacles, @gap)
    return true
  }

  @blockers.add(contact.touch.first, index)
  false
}

// The mover's corners at its start.
pub inline fn MoveChecker.into_starts(take self) -> List<Point> { take @starts }

// The rest is what the claims mean by a move's being clear.

pub spec fn MoveChecker.is_for(self, mover: Outline, obstacles: [Outline], gap: Gap) -> Bool {
  identical(mover, @mover) and identical(obstacles, @obstacles) and gap == @gap
}

// Whether the straight move to some corners is never within the gap of any obstacle.
pub spec fn is_clear_to(corners: [Point], mover: Outline, obstacles: [Outline], gap: Gap) -> Bool {
  opaque

  every move: Outline {
    if is_move_to(move, corners, mover) { stays_clear(move, obstacles, gap) }
  }
}

pub spec fn is_blocked_to(
  corners: [Point],
  mover: Outline,
  obstacles: [Outline],
  gap: Gap,
) -> Bool {
  opaque

  any move: Outline {
    is_move_to(move, corners, mover) and not stays_clear(move, obstacles, gap)
  }
}

// Whether every coordinate stays in range if the gap is added to it or taken from it.
pub spec fn all_fit(corners: [Point], gap: Int) -> Bool {
  every corner in corners {
    max(corner.x, corner.y) + gap <= 500_000_000 and min(corner.x, corner.y) - gap >= -500_000_000
  }
}

pub spec fn is_move_to(move: Outline, corners: [Point], mover: Outline) -> Bool {
  starts_like(move, mover)
    and corners.size == mover.corner_count()
    and every i in 0..corners.size { corners[i] == point_at(move.corner(i).to) }
}

pub spec fn starts_like(move: Outline, mover: Outline) -> Bool {
  move.form == mover.form
    and move.corner_count() == mover.corner_count()
    and every i in 0..mover.corner_count() { move.corner(i).from == mover.corner(i).from }
}

pub spec fn are_starts(corners: [Point], mover: Outline) -> Bool {
  corners.size == mover.corner_count()
    and every i in 0..corners.size { corners[i] == point_at(mover.corner(i).from) }
}
