// Moving boxes, which rule out most pairs of edges before any quadratic is made.
//
// A box's sides move steadily from where they are at the start to where they are at the end. So if
// it holds some points at both of those times, it holds them all the way.

must only panic explicitly

import ../exact/times { Tick, ticks_per_move }
import ./motions { Motion, Position, max_coordinate }

// A coordinate in half the space, so that a node of a tree takes 32 bytes.
type Reach = i32 where -max_coordinate <= it <= max_coordinate
type Gap = Int where -2 * max_coordinate <= it <= 2 * max_coordinate

// How far it reaches right, up, left and down, so the last two are negated coordinates. That makes
// a union one vector instruction.
pub type Rectangle { reaches: [Reach; 4] }
pub data Bounds { from: Rectangle, to: Rectangle }

// The time at which a gap closes or opens: distance / speed.
pub type Crossing { distance: Distance, speed: Speed }

type Distance = Int where 0 <= it <= 2 * max_coordinate
type Speed = Int where 0 < it <= 4 * max_coordinate

pub inline fn Bounds.around(start: Motion, end: Motion) -> Bounds {
  Bounds { from: rectangle(start.from, end.from), to: rectangle(start.to, end.to) }
}

pub inline fn Bounds.union(self, other: Bounds) -> Bounds {
  Bounds { from: @from.union(other.from), to: @to.union(other.to) }
}

// The width plus the height, at the start.
pub fn Bounds.extent(self) -> Int { @from.right() - @from.left() + @from.top() - @from.bottom() }

// The first time at which two boxes share a point, or none if they never do.
pub fn Bounds.entry(self, other: Bounds) -> Crossing? {
  before = gaps(@from, other.from)
  after = gaps(@to, other.to)

  // The boxes overlap from when the last gap closes until the first one opens.
  var entry = Crossing { distance: 0, speed: 1 }, exit = Crossing { distance: 1, speed: 1 }
  for i in 0..4 {
    if before[i] > 0 {
      if after[i] > 0 { return none }
      closes = Crossing { distance: before[i], speed: before[i] - after[i] }
      if entry.is_before(closes) { entry = closes }
    } else if after[i] > 0 {
      opens = Crossing { distance: -before[i], speed: after[i] - before[i] }
      if opens.is_before(exit) { exit = opens }
    }
  }

  if exit.is_before(entry) { none } else { entry }
}

pub fn Crossing.is_before(self, other: Crossing) -> Bool {
  @distance * other.speed < other.distance * @speed
}

pub fn Crossing.is_within(self, limit: Tick) -> Bool {
  @distance * ticks_per_move <= limit * @speed
}

pub fn Rectangle.right(self) -> Int { @reaches[0] }
pub fn Rectangle.top(self) -> Int { @reaches[1] }
pub fn Rectangle.left(self) -> Int { -@reaches[2] }
pub fn Rectangle.bottom(self) -> Int { -@reaches[3] }

inline fn rectangle(p: Position, q: Position) -> Rectangle {
  Rectangle {
    reaches: [i32(max(p.x, q.x)), i32(max(p.y, q.y)), i32(-min(p.x, q.x)), i32(-min(p.y, q.y))],
  }
}

inline fn Rectangle.union(self, other: Rectangle) -> Rectangle {
  var reaches = @reaches
  for k in 0..4 { reaches[k] = max(@reaches[k], other.reaches[k]) }
  Rectangle { reaches }
}

// Two rectangles are apart if any of these is positive.
fn gaps(a: Rectangle, b: Rectangle) -> [Gap; 4] {
  [a.left() - b.right(), b.left() - a.right(), a.bottom() - b.top(), b.bottom() - a.top()]
}
