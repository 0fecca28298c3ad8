// Finds where to stop a mover, in whole positions, before it comes within a gap of any obstacle.
//
// Rounding bends the move a little, and may bring it near something that the exact move missed. So
// the straight move to each placing is searched as a move of its own.

must only panic explicitly

import ../exact/times { steps_before }
import ./motions { Margin, Motion, Point, Position, max_coordinate }
import ./obstacles { first_obstacle }
import ./outlines { Outline, ends_of }
import ./search { Contact }

// Only this many of the steps before an approach count.
const max_steps_back = 1000

// The mover's corners at the stop, and the first approach of its whole move.
pub data Stop { corners: List<Point>, approach: (Size, Contact)? }

type Steps = Int where 0 <= it <= 2 * max_coordinate

// The ways to round, from the most preferred.
table Rounding | x_up: Bool | y_up: Bool {
  left_down    | false      | false
  left_up      | false      | true
  right_down   | true       | false
  right_up     | true       | true
}

// The corners' positions at the time step / steps, all rounded in one way.
data Placing { step: Steps, steps: Steps, rounding: Rounding } where step < steps

pub fn find_stop(mover: Outline, obstacles: [Outline], gap: Margin) -> Stop {
  proved require mover.fits(gap)

  approach = first_obstacle(mover, obstacles, gap)
  (_, contact) = approach
    else return Stop { corners: corners_of(mover, corner => point_at(corner.to)), approach }

  starts = corners_of(mover, corner => point_at(corner.from))
  steps = furthest_travel(mover)
  before = steps_before(contact.time, steps)
  for step in reverse max(before - max_steps_back, 0)..before {
    for rounding in Rounding.all {
      placing = Placing { step, steps, rounding }
      corners = corners_of(mover, corner => placing.of(corner))
      move = Outline(starts, corners, mover.form) catch _ { never }
      if first_obstacle(move, obstacles, gap) is none { return Stop { corners, approach } }
    }
  }

  Stop { corners: starts, approach }
}

inline fn corners_of(mover: Outline, place: fn(Motion) -> Point) -> List<Point> {
  List.filled_by(mover.corner_count(), i => place(ends_of(mover, i).0))
}

fn point_at(position: Position) -> Point { Point { x: position.x, y: position.y } }

// The furthest that any corner goes along x or along y.
fn furthest_travel(mover: Outline) -> Steps {
  var furthest: Steps = 0
  for i in 0..mover.corner_count() {
    Motion { from, to } = ends_of(mover, i).0
    furthest = max(furthest, max((to.x - from.x).abs(), (to.y - from.y).abs()))
  }

  furthest
}

fn Placing.of(self, corner: Motion) -> Point {
  Point {
    x: corner.from.x + @part_of(corner.to.x - corner.from.x, @rounding.x_up),
    y: corner.from.y + @part_of(corner.to.y - corner.from.y, @rounding.y_up),
  }
}

fn Placing.part_of(self, travel: Int, rounds_up: Bool) -> Int {
  proved require travel.abs() <= 2 * max_coordinate

  (travel * @step + if rounds_up { @steps - 1 } else { 0 }).floor_div(@steps)
}
