// The check that a gap can be kept, and what a first approach has to be.

must only panic explicitly

import ./contacts { Contact }
import ./motions { Gap, max_coordinate }
import ./obstacles { comes_first }
import ./outlines { Outline }

// Only a stop refuses an obstacle, which it names by its position in the list.
pub type GapRefusal = negative_gap(Int) | gap_too_large(Int) | moving_obstacle(Size)

GapRefusal is Shown {
  fn text(self) -> Text {
    match self {
      :negative_gap(gap) => "a gap of {gap} is negative"
      :gap_too_large(gap) => "a gap of {gap} around the mover reaches beyond ±{max_coordinate}"
      :moving_obstacle(index) => "obstacle {index} moves, and a stop needs them all to be still"
    }
  }
}

pub fn checked_gap(mover: Outline, gap: Int) -> Gap fails GapRefusal {
  claim succeeds == (gap >= 0 and mover.fits(gap))
  claim if succeeds { result == gap }

  if gap < 0 { fail :negative_gap(gap) }
  proof mover.fits_by_sweep(gap)
  if gap > max_coordinate or not mover.sweep.margin_fits(gap) { fail :gap_too_large(gap) }
  gap
}

pub fn check_still(obstacles: [Outline]) fails GapRefusal {
  claim succeeds == every obstacle in obstacles { not obstacle.moves() }

  if obstacles.find_where(obstacle => not obstacle.is_still) is some(index) {
    fail :moving_obstacle(index)
  }
}

// Whether what was found is real, and comes first among all the obstacles.
pub spec fn is_first_approach(
  found: (Size, Contact)?,
  mover: Outline,
  obstacles: [Outline],
  gap: Gap,
) -> Bool {
  (if found is some((index, contact)) {
    index < obstacles.size and contact.is_real(mover, obstacles[index], gap)
  })
    and every index in 0..obstacles.size { comes_first(found, mover, obstacles[index], index, gap) }
}

// Whether the mover with this first approach starts within the gap.
pub spec fn starts_within_gap(approach: (Size, Contact)?) -> Bool {
  approach is some((_, contact)) and contact.time.is_zero()
}
