// Proofs that searching one outline answers for any other that makes the same move.

part of moves

pub proof fn shows_clear(
  move: Outline,
  mover: Outline,
  corners: [Point],
  obstacles: [Outline],
  gap: Gap,
) {
  require is_move_to(move, corners, mover)
  require every index in 0..obstacles.size { comes_first(none, move, obstacles[index], index, gap) }

  claim is_clear_to(corners, mover, obstacles, gap)

  prove every same: Outline {
    if is_move_to(same, corners, mover) { stays_clear(same, obstacles, gap) }
  } by {
    clears_alike(move, same, obstacles, gap)
  }
}

// All that matters of an outline is its form and its corners.
spec fn moves_like(same: Outline, move: Outline) -> Bool {
  starts_like(same, move)
    and every i in 0..move.corner_count() { same.corner(i).to == move.corner(i).to }
}

proof fn clears_alike(move: Outline, same: Outline, obstacles: [Outline], gap: Gap) {
  require moves_like(same, move)
  require every index in 0..obstacles.size { comes_first(none, move, obstacles[index], index, gap) }

  claim stays_clear(same, obstacles, gap)

  prove every index in 0..obstacles.size {
    comes_first(none, same, obstacles[index], index, gap)
  } by {
    misses_alike(move, same, obstacles[index], index, gap)
  }
}

proof fn misses_alike(move: Outline, same: Outline, obstacle: Outline, index: Int, gap: Gap) {
  require moves_like(same, move), comes_first(none, move, obstacle, index, gap)

  claim comes_first(none, same, obstacle, index, gap)

  prove every touch: Touch {
    every t: Instant {
      touch.is_true(same, obstacle, t, gap) == touch.is_true(move, obstacle, t, gap)
    }
  } by {
    winds_alike(same, move, obstacle.corner(touch.hit().second).from, move.corner_count())
  }
}

pub proof fn winds_alike(still: Outline, mover: Outline, point: Position, edges: Int) {
  require starts_like(still, mover), 0 <= edges <= mover.corner_count()
  decreases edges

  claim still.turns_before(point, edges) == mover.turns_before(point, edges)

  if edges > 0 {
    winds_alike(still, mover, point, edges - 1)
    unfold still.turn_of(point, edges - 1)
    unfold mover.turn_of(point, edges - 1)
  }
}
