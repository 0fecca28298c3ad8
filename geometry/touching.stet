// What the claims mean by touching, and by being within a gap. None of this is built, and it shares
// nothing with the code.

import ../exact/instants { Instant, Polynomial, line }
import ../exact/signs { product_sign }
import ../exact/times { Time }
import ./motions { Motion, Position }

pub spec fn is_in_move(t: Instant) -> Bool { t.order(0, 1) >= 0 and t.order(1, 1) <= 0 }

// How far the second point is to the right of the first, and how far above it, at each time.
pub spec fn offset_x(from: Motion, to: Motion) -> Polynomial {
  line((to.to.x - from.to.x) - (to.from.x - from.from.x), to.from.x - from.from.x)
}

pub spec fn offset_y(from: Motion, to: Motion) -> Polynomial {
  line((to.to.y - from.to.y) - (to.from.y - from.from.y), to.from.y - from.from.y)
}

// This is positive while the point is to the left of the line from start to end, and zero on it.
pub spec fn leftness(point: Motion, start: Motion, end: Motion) -> Polynomial {
  offset_x(start, end)
    .times(offset_y(start, point))
    .minus(offset_y(start, end).times(offset_x(start, point)))
}

// The point is on the edge's line, and between its ends along each axis.
pub spec fn is_on_edge(point: Motion, start: Motion, end: Motion, t: Instant) -> Bool {
  opaque

  t.sign_of(leftness(point, start, end)) == 0
    and product_sign(t.sign_of(offset_x(point, start)), t.sign_of(offset_x(point, end))) <= 0
    and product_sign(t.sign_of(offset_y(point, start)), t.sign_of(offset_y(point, end))) <= 0
}

pub spec fn are_together(p: Motion, q: Motion, t: Instant) -> Bool {
  t.sign_of(offset_x(p, q)) == 0 and t.sign_of(offset_y(p, q)) == 0
}

// Two points are no further apart than the gap, along both x and y.
pub spec fn are_near(p: Motion, q: Motion, t: Instant, gap: Int) -> Bool {
  spans_gap(offset_x(p, q), offset_x(p, q), t, gap)
    and spans_gap(offset_y(p, q), offset_y(p, q), t, gap)
}

// Some of the edge is in the square margin around the point. That's when they overlap along each
// axis, and the square's corners aren't all to one side of the edge's line.
pub spec fn is_near_edge(point: Motion, start: Motion, end: Motion, t: Instant, gap: Int) -> Bool {
  opaque

  claim if gap == 0 { result == is_on_edge(point, start, end, t) }

  a = t.sign_of(leftness_beside(point, -gap, -gap, start, end))
  b = t.sign_of(leftness_beside(point, -gap, gap, start, end))
  c = t.sign_of(leftness_beside(point, gap, -gap, start, end))
  d = t.sign_of(leftness_beside(point, gap, gap, start, end))
  spans_gap(offset_x(point, start), offset_x(point, end), t, gap)
    and spans_gap(offset_y(point, start), offset_y(point, end), t, gap)
    and min(min(a, b), min(c, d)) <= 0 <= max(max(a, b), max(c, d))
}

// Whether some number from one distance to the other is from -gap to gap.
pub spec fn spans_gap(one: Polynomial, other: Polynomial, t: Instant, gap: Int) -> Bool {
  (t.sign_of(less(one, gap)) <= 0 or t.sign_of(less(other, gap)) <= 0)
    and (t.sign_of(less(one, -gap)) >= 0 or t.sign_of(less(other, -gap)) >= 0)
}

pub spec fn less(distance: Polynomial, n: Int) -> Polynomial { distance.plus(line(0, -n)) }

// The leftness of the place that's x to the right of the point, and y above it.
pub spec fn leftness_beside(
  point: Motion,
  x: Int,
  y: Int,
  start: Motion,
  end: Motion,
) -> Polynomial {
  leftness(point, start, end)
    .plus(offset_x(start, end).scaled(y))
    .minus(offset_y(start, end).scaled(x))
}

// Each edge has its ends on opposite sides of the other's line.
pub spec fn are_crossed(a: Motion, b: Motion, c: Motion, d: Motion, t: Instant) -> Bool {
  product_sign(t.sign_of(leftness(c, a, b)), t.sign_of(leftness(d, a, b))) < 0
    and product_sign(t.sign_of(leftness(a, c, d)), t.sign_of(leftness(b, c, d))) < 0
}

// Whether something was found at this instant or before it.
pub spec fn is_found_by(found: Time?, t: Instant) -> Bool {
  found is some(time) and time.instant().is_by(t)
}

// The same as leftness, for points that stay where they are.
pub spec fn leftness_of(point: Position, start: Position, end: Position) -> Int {
  (end.x - start.x) * (point.y - start.y) - (end.y - start.y) * (point.x - start.x)
}

// This is 1 if an edge goes up past the right of the point, -1 if it goes down past it, and
// otherwise 0. An edge includes only its lower end, so a corner isn't counted twice.
pub spec fn turn(point: Position, start: Position, end: Position) -> Int {
  if start.y <= point.y < end.y and leftness_of(point, start, end) > 0 { return 1 }
  if end.y <= point.y < start.y and leftness_of(point, start, end) < 0 { -1 } else { 0 }
}
