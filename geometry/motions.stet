// Points that move steadily between whole positions, and the check that keeps them in range.

must only panic explicitly

import masks

// An offset between two points is then at most 10^9, and a quadratic that's made of offsets has
// coefficients of at most 8 × 10^18, which is nearly all that an Int holds.
pub const max_coordinate = 500_000_000

pub type Coordinate = Int where -max_coordinate <= it <= max_coordinate

// A gap to keep. The ground that's within it of an outline is that outline's margin, which couldn't
// stay in range if the gap were any wider.
pub type Gap = Int where 0 <= it <= max_coordinate

pub data Point { x: Int, y: Int }

// A point that's known to be in range.
pub data Position { x: Coordinate, y: Coordinate }

// A point that's at `from` at time 0 and at `to` at time 1, and moves in a straight line.
pub type Motion { pub readonly from: Position, pub readonly to: Position }

// A motion in half the space: x and y at time 0, and then at time 1.
pub data Corner { at: [SmallCoordinate; 4] }

pub type SmallCoordinate = i32 where -max_coordinate <= it <= max_coordinate

pub type Refusal = too_large(Point) | no_corners | corner_counts_differ

Refusal is Shown {
  fn text(self) -> Text {
    match self {
      :too_large(point) => "({point.x}, {point.y}) has a coordinate beyond ±{max_coordinate}"
      :no_corners => "an outline needs at least one corner"
      :corner_counts_differ => "an outline needs as many corners after a move as before it"
    }
  }
}

pub fn Motion.new(from: Point, to: Point) -> Motion fails Refusal {
  claim succeeds == (is_in_range(from) and is_in_range(to))
  claim if succeeds { result.goes(from, to) }

  Motion { from: checked(from), to: checked(to) }
}

// Checks and converts four corners at once, from the one at the start. If the lists run out, the
// filler stands in for the rest.
pub inline fn four_corners(from: [Point], to: [Point], start: Size, filler: Size) -> [Corner; 4]
    fails Refusal {
  require from.size == to.size, filler < from.size

  var starts = [0; 8], ends = [0; 8]
  for k in 0..4 {
    i = if start + k < from.size { start + k } else { filler }
    (starts[2 * k], starts[2 * k + 1]) = (from[i].x, from[i].y)
    (ends[2 * k], ends[2 * k + 1]) = (to[i].x, to[i].y)
  }

  var is_far = false
  for k in 0..8 {
    invariant is_far == any j in 0..k { is_too_large(starts[j]) or is_too_large(ends[j]) }

    is_far = is_far | is_too_large(starts[k]) | is_too_large(ends[k])
  }

  if is_far {
    // The first that's refused is the one to name.
    for i in start..min(start + 4, from.size) { _ = Motion(from[i], to[i]) }
    _ = Motion(from[filler], to[filler])
    never
  }

  var corners = [Corner { at: [0; 4] }; 4]
  for k in 0..4 {
    corners[k] = Corner {
      at: [i32(starts[2 * k]), i32(starts[2 * k + 1]), i32(ends[2 * k]), i32(ends[2 * k + 1])],
    }
  }

  corners
}

pub inline fn are_still(corners: [Corner; 4]) -> Bool {
  claim result == every k in 0..4 { corners[k].motion().from == corners[k].motion().to }

  masks.bitmask_x16(k => corners[k / 4].at[k % 4] == corners[k / 4].at[(k % 4) ^ 2]) == 0xffff
}

inline fn is_too_large(n: Int) -> Bool { (n < -max_coordinate) | (n > max_coordinate) }

pub inline fn Corner.motion(self) -> Motion {
  Motion { from: Position { x: @at[0], y: @at[1] }, to: Position { x: @at[2], y: @at[3] } }
}

// A margin fits if it stays in range. The claims have their own definition, which is `fits`.
pub inline fn margin_fits(motion: Motion, gap: Gap) -> Bool {
  Motion { from, to } = motion
  max(max(from.x.abs(), from.y.abs()), max(to.x.abs(), to.y.abs())) + gap <= max_coordinate
}

pub inline fn shifted(motion: Motion, x: Coordinate, y: Coordinate) -> Motion {
  proved require is_in_range(Point { x: motion.from.x + x, y: motion.from.y + y })
  proved require is_in_range(Point { x: motion.to.x + x, y: motion.to.y + y })

  Motion {
    from: Position { x: motion.from.x + x, y: motion.from.y + y },
    to: Position { x: motion.to.x + x, y: motion.to.y + y },
  }
}

pub fn point_at(position: Position) -> Point { Point { x: position.x, y: position.y } }

fn checked(point: Point) -> Position fails Refusal {
  Position {
    x: Coordinate.of(point.x) else fail :too_large(point),
    y: Coordinate.of(point.y) else fail :too_large(point),
  }
}

pub spec fn is_in_range(point: Point) -> Bool {
  -500_000_000 <= point.x <= 500_000_000 and -500_000_000 <= point.y <= 500_000_000
}

pub spec fn Motion.goes(self, from: Point, to: Point) -> Bool {
  @from.x == from.x and @from.y == from.y and @to.x == to.x and @to.y == to.y
}

// Whether each coordinate is in range with the gap added to it, and with the gap taken from it.
pub spec fn fits(motion: Motion, gap: Int) -> Bool {
  Motion { from, to } = motion
  max(max(from.x, from.y), max(to.x, to.y)) + gap <= 500_000_000
    and min(min(from.x, from.y), min(to.x, to.y)) - gap >= -500_000_000
}
