// Finds where to stop a mover, in whole positions, before it comes within a gap of any obstacle.
//
// Rounding bends the move a little, and may bring it near something that the exact move missed. So
// the straight move to each placing is searched as a move of its own.

must only panic explicitly

part proofs/stops

import ../exact/instants { Instant }
import ../exact/times { Time, steps_before }
import ./contacts { Contact }
import ./gaps { is_first_approach, starts_within_gap }
import ./hits { Hit, Touch }
import ./motions { Coordinate, Gap, Motion, Point, fits, max_coordinate, point_at }
import ./moves {
  MoveChecker, all_fit, are_starts, is_blocked_to, is_clear_to, is_move_to, shows_clear,
  starts_like, winds_alike,
}
import ./obstacles { comes_first, first_obstacle, stays_clear }
import ./outlines { Outline, ends_of }
import ./shapes { keeps_shape, only_slides }
import ./squares { is_near_at_start }
import ./touching { are_near, offset_x, is_near_edge, leftness, less }

// Only this many of the steps before an approach count.
const max_steps_back = 1000

// The mover's corners at the stop, and the first approach of its whole move.
pub data Stop { corners: List<Point>, approach: (Size, Contact)? }

// Whether its corners are neither those of the move's start, all slid alike, nor those of its end.
// Rigid cargo may not fit at such a stop. The mover is the one that the stop was found for.
pub fn Stop.is_reshaped(self, mover: Outline) -> Bool {
  claim terminates
  claim result == not keeps_shape(@corners, mover)

  shapes.is_reshaped(@corners, mover)
}

type Steps = Int where 0 <= it <= 2 * max_coordinate

// The ways to round, from the most preferred.
table Rounding | x_up: Bool | y_up: Bool {
  left_down    | false      | false
  left_up      | false      | true
  right_down   | true       | false
  right_up     | true       | true
}

// The corners' positions at the time step / steps, all rounded in one way.
data Placing { step: Steps, steps: Steps, rounding: Rounding } where step < steps

pub fn find_stop(mover: Outline, obstacles: [Outline], gap: Gap) -> Stop {
  proved require mover.fits(gap), every obstacle in obstacles { not obstacle.moves() }
  claim is_first_approach(result.approach, mover, obstacles, gap)
  claim result.keeps_gap(mover, obstacles, gap)
  claim result.is_latest(mover, obstacles, gap)
  claim result.corners.size == mover.corner_count() and all_fit(result.corners, gap)
  claim if only_slides(mover) { keeps_shape(result.corners, mover) }

  approach = first_obstacle(mover, obstacles, gap)
  (_, contact) = approach else {
    corners = corners_of(mover, corner => point_at(corner.to))
    proof shows_clear(mover, mover, corners, obstacles, gap)
    return Stop { corners, approach }
  }

  steps = furthest_travel(mover)
  before = steps_before(contact.time, steps)
  prove every placing: Placing {
    placing.counts(mover, contact.time)
      == (placing.steps == steps and before - max_steps_back <= placing.step < before)
  } by {
    if placing.steps == steps { counts_by_step(contact.time, placing.step, steps, before) }
  }

  var checker = MoveChecker(mover, obstacles, gap)
  for step in reverse max(before - max_steps_back, 0)..before {
    invariant checker.is_for(mover, obstacles, gap)
    invariant every later: Placing {
      if later.steps == steps and step <= later.step < before {
        later.is_blocked(mover, obstacles, gap)
      }
    }

    for tried, rounding in Rounding.all {
      invariant every other: Placing {
        if other.steps == steps and other.step == step and Int(other.rounding) < tried {
          other.is_blocked(mover, obstacles, gap)
        }
      }

      placing = Placing { step, steps, rounding }
      corners = corners_of(mover, corner => placing.of(corner))
      proof placing.corners_fit(mover, corners, gap)
      proof if only_slides(mover) { placing.slides_alike(mover, corners) }
      if checker.is_clear(corners) { return Stop { corners, approach } }

      proof placing.shows_blocked(mover, corners, obstacles, gap)
    }
  }

  starts = checker.into_starts()
  proof if not starts_within_gap(approach) {
    start_is_clear(mover, starts, obstacles, gap, approach)
  }

  Stop { corners: starts, approach }
}

inline fn corners_of(mover: Outline, place: fn(Motion) -> Point) -> List<Point> {
  claim result.size == mover.corner_count()
  claim every i in 0..result.size { result[i] == place(mover.corner(i)) }

  List.filled_by(mover.corner_count(), i => place(ends_of(mover, i).0))
}

// The furthest that any corner goes along x or along y.
fn furthest_travel(mover: Outline) -> Steps {
  claim is_furthest(result, mover)

  var furthest: Steps = 0
  for i in 0..mover.corner_count() {
    invariant (i == 0 and furthest == 0) or any k in 0..i { travel(mover.corner(k)) == furthest }

    Motion { from, to } = ends_of(mover, i).0
    furthest = max(furthest, max((to.x - from.x).abs(), (to.y - from.y).abs()))
  }

  furthest
}

fn Placing.of(self, corner: Motion) -> Point {
  claim @puts(corner, result)

  Point {
    x: @between(corner.from.x, corner.to.x, @rounding.x_up),
    y: @between(corner.from.y, corner.to.y, @rounding.y_up),
  }
}

fn Placing.between(self, from: Coordinate, to: Coordinate, rounds_up: Bool) -> Int {
  claim @rounds_to(result, from, to, rounds_up)

  from + ((to - from) * @step + if rounds_up { @steps - 1 } else { 0 }).floor_div(@steps)
}

// The rest is what the claims mean by a stop.

// Unless the mover starts within the gap, its straight move to the stop is clear.
pub spec fn Stop.keeps_gap(self, mover: Outline, obstacles: [Outline], gap: Gap) -> Bool {
  starts_within_gap(@approach) or is_clear_to(@corners, mover, obstacles, gap)
}

// It's at the end if there's no approach. Otherwise it's at a placing that counts, and all that
// would be preferred are blocked, or it's at the start, and all that count are blocked.
pub spec fn Stop.is_latest(self, mover: Outline, obstacles: [Outline], gap: Gap) -> Bool {
  (_, contact) = @approach else return is_move_to(mover, @corners, mover)
  (any placing: Placing {
    placing.counts(mover, contact.time)
      and placing.gives(mover, @corners)
      and placing.beats_the_rest(mover, obstacles, gap, contact.time)
  })
    or (are_starts(@corners, mover) and every placing: Placing {
      if placing.counts(mover, contact.time) { placing.is_blocked(mover, obstacles, gap) }
    })
}

spec fn Placing.beats_the_rest(
  self,
  mover: Outline,
  obstacles: [Outline],
  gap: Gap,
  approach: Time,
) -> Bool {
  every other: Placing {
    if other.counts(mover, approach) and other.is_preferred_to(self) {
      other.is_blocked(mover, obstacles, gap)
    }
  }
}

spec fn Placing.is_preferred_to(self, other: Placing) -> Bool {
  if @step != other.step { return @step > other.step }
  if @rounding.x_up != other.rounding.x_up { return other.rounding.x_up }
  other.rounding.y_up and not @rounding.y_up
}

// Whether it's at one of the last 1000 steps that are strictly before the approach.
spec fn Placing.counts(self, mover: Outline, approach: Time) -> Bool {
  is_furthest(@steps, mover)
    and approach.order(@step, @steps) > 0
    and approach.order(@step + 1000, @steps) <= 0
}

spec fn is_furthest(distance: Int, mover: Outline) -> Bool {
  (every i in 0..mover.corner_count() { travel(mover.corner(i)) <= distance })
    and any i in 0..mover.corner_count() { travel(mover.corner(i)) == distance }
}

spec fn travel(corner: Motion) -> Int {
  max((corner.to.x - corner.from.x).abs(), (corner.to.y - corner.from.y).abs())
}

spec fn Placing.gives(self, mover: Outline, corners: [Point]) -> Bool {
  corners.size == mover.corner_count()
    and every i in 0..corners.size { @puts(mover.corner(i), corners[i]) }
}

spec fn Placing.puts(self, corner: Motion, point: Point) -> Bool {
  opaque

  @rounds_to(point.x, corner.from.x, corner.to.x, @rounding.x_up)
    and @rounds_to(point.y, corner.from.y, corner.to.y, @rounding.y_up)
}

// Whether a whole number is less than one unit from the exact position, and on the right side of
// it.
spec fn Placing.rounds_to(self, whole: Int, from: Int, to: Int, rounds_up: Bool) -> Bool {
  error = whole * @steps - (from * (@steps - @step) + to * @step)
  if rounds_up { 0 <= error < @steps } else { -@steps < error <= 0 }
}

// Whether the straight move to it comes within the gap of an obstacle.
spec fn Placing.is_blocked(self, mover: Outline, obstacles: [Outline], gap: Gap) -> Bool {
  opaque

  any move: Outline {
    @is_end_of(move, mover) and not stays_clear(move, obstacles, gap)
  }
}

spec fn Placing.is_end_of(self, move: Outline, mover: Outline) -> Bool {
  starts_like(move, mover)
    and every i in 0..mover.corner_count() { @puts(mover.corner(i), point_at(move.corner(i).to)) }
}
