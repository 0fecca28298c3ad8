// Moving boxes, which rule out most pairs of edges before any quadratic is made.
//
// A box's sides move steadily from where they are at the start to where they are at the end. So if
// it holds some points at both of those times, it holds them all the way.

must only panic explicitly

import ./motions { Corner, max_coordinate }
import ./rows { greater, lesser, slack, too_late }

// A coordinate in half the space, so that a node of a tree takes 32 bytes. An empty box has the
// least of these on every side.
type Reach = i32 where -max_coordinate - 1 <= it <= max_coordinate
type Gap = Int where -max_gap <= it <= max_gap

const max_gap = 2 * max_coordinate + 2

// How far it reaches right, up, left and down, so the last two are negated coordinates. That makes
// a union one vector instruction.
pub type Rectangle { reaches: [Reach; 4] }
pub data Bounds { from: Rectangle, to: Rectangle }

// The time at which a gap closes or opens: distance / speed.
pub type Crossing { distance: Distance, speed: Speed }

type Distance = Int where 0 <= it <= max_gap
type Speed = Int where 0 < it <= 2 * max_gap

pub inline fn Bounds.of(corner: Corner) -> Bounds {
  [x, y, to_x, to_y] = corner.at
  Bounds {
    from: Rectangle { reaches: [x, y, -x, -y] },
    to: Rectangle { reaches: [to_x, to_y, -to_x, -to_y] },
  }
}

pub inline fn Bounds.still(box: Rectangle) -> Bounds { Bounds { from: box, to: box } }

// A box that nothing ever meets.
pub inline fn Bounds.empty() -> Bounds {
  Bounds.still(Rectangle { reaches: [-max_coordinate - 1; 4] })
}

pub inline fn Bounds.union(self, other: Bounds) -> Bounds {
  Bounds { from: @from.union(other.from), to: @to.union(other.to) }
}

// The first time at which two boxes share a point, or none if they never do.
pub fn Bounds.entry(self, other: Bounds) -> Crossing? {
  before = gaps(@from, other.from)
  after = gaps(@to, other.to)

  // The boxes overlap from when the last gap closes until the first one opens.
  var entry = Crossing { distance: 0, speed: 1 }, exit = Crossing { distance: 1, speed: 1 }
  for i in 0..4 {
    if before[i] > 0 {
      if after[i] > 0 { return none }
      closes = Crossing { distance: before[i], speed: before[i] - after[i] }
      if entry.is_before(closes) { entry = closes }
    } else if after[i] > 0 {
      opens = Crossing { distance: -before[i], speed: after[i] - before[i] }
      if opens.is_before(exit) { exit = opens }
    }
  }

  if exit.is_before(entry) { none } else { entry }
}

// A float that isn't after their entry. It has no branches, so it runs on many boxes at once.
pub inline fn Bounds.earliest_entry(self, other: Bounds) -> F32 {
  var entry: F32 = 0.0, exit = too_late
  for k in 0..4 {
    gap = -@from.reaches[k ^ 2] - other.from.reaches[k]
    speed = F32(
      (@to.reaches[k ^ 2] - @from.reaches[k ^ 2]) + (other.to.reaches[k] - other.from.reaches[k])
    )

    // A gap that stays the same counts as closing too slowly to matter.
    time = F32(gap) / if speed == 0.0 { 0.5 } else { speed }
    entry = greater(if speed < 0.0 { 0.0 } else { time }, entry)
    exit = lesser(if speed < 0.0 { time } else { too_late }, exit)
  }

  earliest = entry * (1.0 - slack)
  if earliest <= exit { earliest } else { too_late }
}

pub fn Crossing.is_before(self, other: Crossing) -> Bool {
  @distance * other.speed < other.distance * @speed
}

// The width plus the height.
pub fn Rectangle.extent(self) -> Int { @right() - @left() + @top() - @bottom() }

pub fn Rectangle.right(self) -> Int { @reaches[0] }
pub fn Rectangle.top(self) -> Int { @reaches[1] }
pub fn Rectangle.left(self) -> Int { -@reaches[2] }
pub fn Rectangle.bottom(self) -> Int { -@reaches[3] }

pub inline fn Rectangle.union(self, other: Rectangle) -> Rectangle {
  var reaches = @reaches
  for k in 0..4 { reaches[k] = max(@reaches[k], other.reaches[k]) }
  Rectangle { reaches }
}

// Two rectangles are apart if any of these is positive.
fn gaps(a: Rectangle, b: Rectangle) -> [Gap; 4] {
  [a.left() - b.right(), b.left() - a.right(), a.bottom() - b.top(), b.bottom() - a.top()]
}

pub inline fn Rectangle.meets(self, other: Rectangle) -> Bool {
  (@reaches[0] >= -other.reaches[2])
    & (@reaches[1] >= -other.reaches[3])
    & (@reaches[2] >= -other.reaches[0])
    & (@reaches[3] >= -other.reaches[1])
}

pub inline fn Rectangle.holds(self, other: Rectangle) -> Bool {
  (@reaches[0] >= other.reaches[0])
    & (@reaches[1] >= other.reaches[1])
    & (@reaches[2] >= other.reaches[2])
    & (@reaches[3] >= other.reaches[3])
}
