// What the tests of several modules share.

import random
import ../exact/times { Time }
import ../geometry/motions { Corner, Gap, Motion, Point, max_coordinate }
import ./surds { Surd, integer, ratio }

pub fn moving(x: Int, y: Int, to_x: Int, to_y: Int) -> Motion {
  Motion(Point { x, y }, Point { x: to_x, y: to_y })
}

pub fn still(x: Int, y: Int) -> Motion { moving(x, y, x, y) }

pub fn corner_of(motion: Motion) -> Corner {
  Corner { at: [i32(motion.from.x), i32(motion.from.y), i32(motion.to.x), i32(motion.to.y)] }
}

pub fn points(pairs: [(Int, Int)]) -> List<Point> { pairs.map(((x, y)) => Point { x, y }) }

pub fn point_near(edit rng: random.Rng, x: Int, y: Int, reach: Int) -> Point {
  Point { x: x + rng.between(-reach, reach), y: y + rng.between(-reach, reach) }
}

pub fn surd_of(time: Time) -> Surd {
  match time.exact() {
    :fraction(f) => ratio(integer(f.numerator), integer(f.denominator))
    :surd(s) => Surd {
      whole: integer(s.whole),
      times: integer(s.sign),
      radicand: integer(s.radicand),
      over: integer(s.denominator),
    }
  }
}

pub fn is_same_time(time: Time?, plain: Surd?) -> Bool {
  found = time else return plain is none
  plain is some(expected) and surd_of(found).compare(expected) == 0
}

// On a tiny grid, points often graze, slide and tie. The same grid can be stretched to the limits
// of the range, and then nudged so that those become the nearest of misses and hits.
pub type Grid = tiny | stretched | nudged | anywhere

pub fn coordinate(edit rng: random.Rng, grid: Grid) -> Int {
  match grid {
    :tiny => rng.between(-2, 2)
    :stretched => rng.between(-2, 2) * (max_coordinate / 2)
    :nudged => rng.between(-2, 2) * (max_coordinate / 2 - 1) + rng.between(-1, 1)
    :anywhere => rng.between(-max_coordinate, max_coordinate)
  }
}

// A gap that's one step of the grid, or so.
pub fn random_gap(edit rng: random.Rng, grid: Grid) -> Gap {
  match grid {
    :tiny => rng.between(0, 2)
    :stretched => max_coordinate / 4
    :nudged => max_coordinate / 4 - rng.between(0, 2)
    :anywhere => rng.between(0, max_coordinate >> rng.between(1, 8))
  }
}

// Draws a motion in toward the origin, if that's needed to keep the margin in range.
pub fn motion_that_fits(edit rng: random.Rng, grid: Grid, gap: Gap) -> Motion {
  Motion { from, to } = random_motion(edit rng, grid)
  far = max_coordinate - gap
  moving(
    from.x.clamp(-far, far),
    from.y.clamp(-far, far),
    to.x.clamp(-far, far),
    to.y.clamp(-far, far),
  )
}

pub fn random_motion(edit rng: random.Rng, grid: Grid) -> Motion {
  x = coordinate(edit rng, grid)
  y = coordinate(edit rng, grid)
  if rng.chance(0.25) { return still(x, y) }
  moving(x, y, coordinate(edit rng, grid), coordinate(edit rng, grid))
}
