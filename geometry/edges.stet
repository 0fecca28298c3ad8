// When one moving point first meets one moving edge.
//
// Take the offsets from the point to the edge's two ends. The point is on the edge when they're in
// line and don't point the same way: when their cross product is 0, and their dot product is 0 or
// less. Both products are quadratics in the time.

must only panic explicitly

import ../exact/roots { Constant, Quadratic, max_constant }
import ../exact/times { Tick, Time, first_root, sign_at }
import ./motions { Motion, Position, max_coordinate }

type Distance = Int where -2 * max_coordinate <= it <= 2 * max_coordinate
type Mixed = Int where -2 * max_constant <= it <= 2 * max_constant

data Offset { x: Distance, y: Distance }

// An offset at the start of the move, and at its end.
data Arm { from: Offset, to: Offset }

// The first time, up to the limit, at which the point is on the edge from start to end. The edge
// includes its ends, and may shrink to a point.
pub fn first_meeting(point: Motion, start: Motion, end: Motion, limit: Tick) -> Time? {
  u = arm(point, start)
  v = arm(point, end)
  at_first = cross(u.from, v.from)
  mixed = cross(u.from, v.to) + cross(u.to, v.from)
  at_last = cross(u.to, v.to)

  // The cross product is always a weighted mean of at_first, mixed / 2 and at_last. Most points
  // stay on one side of the edge's line, and get no further than this.
  if (at_first > 0 and mixed >= 0 and at_last > 0)
      or (at_first < 0 and mixed <= 0 and at_last < 0) {
    return none
  }

  side = blend(at_first, mixed, at_last)
  beyond = dot_product(u, v)
  if not side.is_zero() {
    return first_root(side, limit, time => sign_at(beyond, time) <= 0)
  }

  // The point slides along the line, so it's on the edge already, or gets there by one of its ends.
  if beyond.c <= 0 { Time.zero() } else { first_root(beyond, limit, _ => true) }
}

// Whether two points are in the same place at a time.
pub fn coincide(p: Motion, q: Motion, time: Time) -> Bool {
  between = arm(p, q)
  sign_at(dot_product(between, between), time) == 0
}

// Whether the edge from a to b crosses the edge from c to d, at a point that's an end of neither.
pub fn edges_cross(a: Position, b: Position, c: Position, d: Position) -> Bool {
  side_of(c, a, b) * side_of(d, a, b) < 0 and side_of(a, c, d) * side_of(b, c, d) < 0
}

// Returns 1 if the point is to the left of the line from start to end, -1 if it's to the right, and
// 0 if it's on it.
pub fn side_of(point: Position, start: Position, end: Position) -> Int {
  cross(offset(point, start), offset(point, end)).sign()
}

fn offset(from: Position, to: Position) -> Offset { Offset { x: to.x - from.x, y: to.y - from.y } }

fn arm(base: Motion, tip: Motion) -> Arm {
  Arm { from: offset(base.from, tip.from), to: offset(base.to, tip.to) }
}

fn cross(u: Offset, v: Offset) -> Constant { u.x * v.y - u.y * v.x }

fn dot(u: Offset, v: Offset) -> Constant { u.x * v.x + u.y * v.y }

fn dot_product(u: Arm, v: Arm) -> Quadratic {
  blend(dot(u.from, v.from), dot(u.from, v.to) + dot(u.to, v.from), dot(u.to, v.to))
}

// at_first (1 - t)² + mixed t (1 - t) + at_last t²
fn blend(at_first: Constant, mixed: Mixed, at_last: Constant) -> Quadratic {
  Quadratic { a: at_first - mixed + at_last, b: mixed - 2 * at_first, c: at_first }
}
