// Moving boxes, which rule out most pairs of edges before any quadratic is made.
//
// A box's sides move steadily from where they are at the start to where they are at the end. So if
// it holds some points at both of those times, it holds them all the way.

must only panic explicitly

import ../exact/times { Tick, ticks_per_move }
import ./motions { Motion, Position, max_coordinate }
import ./rows { greater, lesser, slack, too_late }

// A coordinate in half the space, so that a node of a tree takes 32 bytes.
type Reach = i32 where -max_coordinate <= it <= max_coordinate
type Gap = Int where -2 * max_coordinate <= it <= 2 * max_coordinate

// How far it reaches right, up, left and down, so the last two are negated coordinates. That makes
// a union one vector instruction.
pub type Rectangle { reaches: [Reach; 4] }
pub data Bounds { from: Rectangle, to: Rectangle }

// How far each side of a box moves outward in a whole move, in the order of its reaches.
pub type Speeds { sides: [Stride; 4] }

type Stride = i32 where -2 * max_coordinate <= it <= 2 * max_coordinate

// A moving box, made ready for finding when it enters many others.
pub type Approach {
  // Its reaches, in the order of the sides that they face.
  facing: [Reach; 4],
  // A gap times the first is the time at which it closes. For a side that moves away, a gap times
  // the second is the time at which it opens, and for any other the third is too late to matter.
  closing: [F32; 4],
  opening: [F32; 4],
  lasting: [F32; 4],
}

// The time at which a gap closes or opens: distance / speed.
pub type Crossing { distance: Distance, speed: Speed }

type Distance = Int where 0 <= it <= 2 * max_coordinate
type Speed = Int where 0 < it <= 4 * max_coordinate

pub inline fn Bounds.around(start: Motion, end: Motion) -> Bounds {
  Bounds { from: rectangle(start.from, end.from), to: rectangle(start.to, end.to) }
}

pub inline fn Bounds.union(self, other: Bounds) -> Bounds {
  Bounds { from: @from.union(other.from), to: @to.union(other.to) }
}

// The first time at which two boxes share a point, or none if they never do.
pub fn Bounds.entry(self, other: Bounds) -> Crossing? {
  before = gaps(@from, other.from)
  after = gaps(@to, other.to)

  // The boxes overlap from when the last gap closes until the first one opens.
  var entry = Crossing { distance: 0, speed: 1 }, exit = Crossing { distance: 1, speed: 1 }
  for i in 0..4 {
    if before[i] > 0 {
      if after[i] > 0 { return none }
      closes = Crossing { distance: before[i], speed: before[i] - after[i] }
      if entry.is_before(closes) { entry = closes }
    } else if after[i] > 0 {
      opens = Crossing { distance: -before[i], speed: after[i] - before[i] }
      if opens.is_before(exit) { exit = opens }
    }
  }

  if exit.is_before(entry) { none } else { entry }
}

pub fn Crossing.is_before(self, other: Crossing) -> Bool {
  @distance * other.speed < other.distance * @speed
}

pub fn Crossing.is_within(self, limit: Tick) -> Bool {
  @distance * ticks_per_move <= limit * @speed
}

// The width plus the height.
pub fn Rectangle.extent(self) -> Int { @right() - @left() + @top() - @bottom() }

pub fn Rectangle.right(self) -> Int { @reaches[0] }
pub fn Rectangle.top(self) -> Int { @reaches[1] }
pub fn Rectangle.left(self) -> Int { -@reaches[2] }
pub fn Rectangle.bottom(self) -> Int { -@reaches[3] }

inline fn rectangle(p: Position, q: Position) -> Rectangle {
  Rectangle {
    reaches: [i32(max(p.x, q.x)), i32(max(p.y, q.y)), i32(-min(p.x, q.x)), i32(-min(p.y, q.y))],
  }
}

pub inline fn Rectangle.union(self, other: Rectangle) -> Rectangle {
  var reaches = @reaches
  for k in 0..4 { reaches[k] = max(@reaches[k], other.reaches[k]) }
  Rectangle { reaches }
}

// Two rectangles are apart if any of these is positive.
fn gaps(a: Rectangle, b: Rectangle) -> [Gap; 4] {
  [a.left() - b.right(), b.left() - a.right(), a.bottom() - b.top(), b.bottom() - a.top()]
}

pub inline fn Rectangle.meets(self, other: Rectangle) -> Bool {
  (@reaches[0] >= -other.reaches[2])
    & (@reaches[1] >= -other.reaches[3])
    & (@reaches[2] >= -other.reaches[0])
    & (@reaches[3] >= -other.reaches[1])
}

pub inline fn Rectangle.holds(self, other: Rectangle) -> Bool {
  (@reaches[0] >= other.reaches[0])
    & (@reaches[1] >= other.reaches[1])
    & (@reaches[2] >= other.reaches[2])
    & (@reaches[3] >= other.reaches[3])
}

pub inline fn Rectangle.speeds_to(self, end: Rectangle) -> Speeds {
  var sides: [Stride; 4] = [0; 4]
  for k in 0..4 { sides[k] = end.reaches[k] - @reaches[k] }
  Speeds { sides }
}

pub inline fn Approach.new(start: Rectangle, speeds: Speeds) -> Approach {
  var facing = start.reaches, closing = [F32(0); 4], opening = [F32(0); 4], lasting = [F32(0); 4]
  for k in 0..4 {
    // A side that stays put counts as too slow to close a gap of one unit.
    speed = F32(speeds.sides[k ^ 2])
    pace = 1.0 / if speed == 0.0 { 0.5 } else { speed }
    facing[k] = start.reaches[k ^ 2]
    closing[k] = greater(pace, 0.0) * (1.0 - slack)
    opening[k] = lesser(pace, 0.0)
    lasting[k] = if pace > 0.0 { too_late } else { 0.0 }
  }

  Approach { facing, closing, opening, lasting }
}

// A time that isn't after the first at which the moving box meets a still one.
pub inline fn Approach.entry(self, other: Rectangle) -> F32 {
  var entry: F32 = 0.0, exit = too_late
  for k in 0..4 {
    gap = F32(-@facing[k] - other.reaches[k])
    entry = greater(gap * @closing[k], entry)
    exit = lesser(gap * @opening[k] + @lasting[k], exit)
  }

  if entry <= exit { entry } else { too_late }
}
