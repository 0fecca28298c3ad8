// Moving boxes, which rule out most pairs of edges before any quadratic is made.
//
// A box's sides move steadily from where they are at the start to where they are at the end. So if
// it holds some points at both of those times, it holds them all the way.

must only panic explicitly

import ../exact/times { Tick, ticks_per_move }
import ./motions { Motion, Position, max_coordinate }

// A coordinate in half the space, so that a node of a tree takes 32 bytes.
type Side = i32 where -max_coordinate <= it <= max_coordinate
type Gap = Int where -2 * max_coordinate <= it <= 2 * max_coordinate

pub data Rectangle { left: Side, bottom: Side, right: Side, top: Side }
pub data Bounds { from: Rectangle, to: Rectangle }

// The time at which a gap closes or opens: distance / speed.
pub type Crossing { distance: Distance, speed: Speed }

type Distance = Int where 0 <= it <= 2 * max_coordinate
type Speed = Int where 0 < it <= 4 * max_coordinate

pub fn Bounds.around(start: Motion, end: Motion) -> Bounds {
  Bounds { from: rectangle(start.from, end.from), to: rectangle(start.to, end.to) }
}

pub fn Bounds.union(self, other: Bounds) -> Bounds {
  Bounds { from: @from.union(other.from), to: @to.union(other.to) }
}

// The width plus the height, at the start.
pub fn Bounds.extent(self) -> Int { Int(@from.right) - @from.left + @from.top - @from.bottom }

// The first time at which two boxes share a point, or none if they never do.
pub fn Bounds.entry(self, other: Bounds) -> Crossing? {
  before = gaps(@from, other.from)
  after = gaps(@to, other.to)

  // The boxes overlap from when the last gap closes until the first one opens.
  var entry = Crossing { distance: 0, speed: 1 }, exit = Crossing { distance: 1, speed: 1 }
  for i in 0..4 {
    if before[i] > 0 {
      if after[i] > 0 { return none }
      closes = Crossing { distance: before[i], speed: before[i] - after[i] }
      if entry.is_before(closes) { entry = closes }
    } else if after[i] > 0 {
      opens = Crossing { distance: -before[i], speed: after[i] - before[i] }
      if opens.is_before(exit) { exit = opens }
    }
  }

  if exit.is_before(entry) { none } else { entry }
}

pub fn Crossing.is_before(self, other: Crossing) -> Bool {
  @distance * other.speed < other.distance * @speed
}

pub fn Crossing.is_within(self, limit: Tick) -> Bool {
  @distance * ticks_per_move <= limit * @speed
}

fn rectangle(p: Position, q: Position) -> Rectangle {
  Rectangle {
    left: i32(min(p.x, q.x)),
    bottom: i32(min(p.y, q.y)),
    right: i32(max(p.x, q.x)),
    top: i32(max(p.y, q.y)),
  }
}

fn Rectangle.union(self, other: Rectangle) -> Rectangle {
  Rectangle {
    left: min(@left, other.left),
    bottom: min(@bottom, other.bottom),
    right: max(@right, other.right),
    top: max(@top, other.top),
  }
}

// Two rectangles are apart if any of these is positive.
fn gaps(a: Rectangle, b: Rectangle) -> [Gap; 4] {
  [Int(a.left) - b.right, Int(b.left) - a.right, Int(a.bottom) - b.top, Int(b.bottom) - a.top]
}
