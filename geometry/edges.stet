// When one moving point first meets one moving edge.
//
// Take the offsets from the point to the edge's two ends. The point is on the edge when they're in
// line and don't point the same way: when their cross product is 0, and their dot product is 0 or
// less. Both products are quadratics in the time.

must only panic explicitly

part proofs/edges

import ../exact/instants { Instant, Polynomial, line }
import ../exact/signs { product_sign, signs_multiply, signum }
import ../exact/roots { Constant, Quadratic, max_constant }
import ../exact/times {
  Tick, Time, deadline, first_root, fraction_time, is_up_to, sign_at, ticks_per_move,
}
import ./motions { Motion, Position, max_coordinate }
import ./touching {
  are_crossed, are_together, offset_x, offset_y, is_found_by, is_on_edge, leftness, leftness_of,
}

type Distance = Int where -2 * max_coordinate <= it <= 2 * max_coordinate
type Mixed = Int where -2 * max_constant <= it <= 2 * max_constant

data Offset { x: Distance, y: Distance }

// An offset at the start of the move, and at its end.
data Arm { from: Offset, to: Offset }

// first (1 - t)² + mixed t (1 - t) + last t². During the move, that's a weighted mean of first,
// mixed / 2 and last.
data Blend { first: Constant, mixed: Mixed, last: Constant }

// The first time, up to the limit, at which the point is on the edge from start to end. The edge
// includes its ends, and may shrink to a point.
pub inline fn first_meeting(point: Motion, start: Motion, end: Motion, limit: Tick) -> Time? {
  claim if result is some(time) {
    is_on_edge(point, start, end, time.instant()) and deadline(time) <= limit
  }

  claim every t: Instant {
    if is_up_to(t, limit) and is_on_edge(point, start, end, t) { is_found_by(result, t) }
  }

  u = arm(point, start)
  edge = arm(start, end)
  rate = cross(u.to, edge.from) - cross(u.from, edge.from)
  if (edge.from.x != edge.to.x) | (edge.from.y != edge.to.y) | (rate == 0) {
    prove every t: Instant {
      is_on_edge(point, start, end, t) == are_opposed(u, arm(point, end), t)
    } by {
      opposed_is_on_edge(point, start, end, t)
    }

    return first_meeting_by_roots(u, arm(point, end), limit)
  }

  // The edge only slides, so the point comes to its line at a steady rate. The time at which it
  // gets there, and how far along the edge that is, are both fractions with the rate below the bar.
  flip = if rate < 0 { 1 } else { -1 }
  distance = flip * cross(u.from, edge.from)
  along = flip * cross(u.to, u.from)
  whole = rate.abs()
  prove every t: Instant {
    is_on_edge(point, start, end, t) == (t.order(distance, whole) == 0 and 0 <= along <= whole)
  } by {
    meets_sliding_edge(point, start, end, distance, along, whole, t)
  }

  prove every t: Instant {
    if is_up_to(t, limit) and t.order(distance, whole) == 0 { 0 <= distance <= whole }
  } by {
    t.passes(limit, ticks_per_move, 1, 1)
    t.passes(distance, whole, 0, 1)
    t.passes(distance, whole, 1, 1)
  }

  if not (0 <= distance <= whole and 0 <= along <= whole) { return none }

  time = fraction_time(distance, whole)
  prove every t: Instant {
    if is_up_to(t, limit) and t.order(distance, whole) == 0 {
      time.instant().is_by(t) and deadline(time) <= limit
    }
  } by {
    time.instant().is_by_across(t, distance, whole)
    time.orders_by_tick(limit)
  }

  if deadline(time) <= limit { time } else { none }
}

fn first_meeting_by_roots(u: Arm, v: Arm, limit: Tick) -> Time? {
  claim if result is some(time) {
    are_opposed(u, v, time.instant()) and deadline(time) <= limit
  }

  claim every t: Instant {
    if is_up_to(t, limit) and are_opposed(u, v, t) { is_found_by(result, t) }
  }

  prove every t: Instant {
    if is_up_to(t, limit) and are_opposed(u, v, t) {
      not cross_product(u, v).is_surely_positive()
        and not cross_product(u, v).is_surely_negative()
        and not dot_product(u, v).is_surely_positive()
    }
  } by {
    t.passes(limit, ticks_per_move, 1, 1)
    prove cross_product(u, v).quadratic().polynomial() == crossed(u, v)
    prove dot_product(u, v).quadratic().polynomial() == dotted(u, v)
    cross_product(u, v).keeps_its_sign(t)
    dot_product(u, v).keeps_its_sign(t)
  }

  // Most points stay on one side of the edge's line, or beyond its ends, and get no further than
  // this.
  crosses = cross_product(u, v)
  if crosses.is_surely_positive() | crosses.is_surely_negative() { return none }
  dots = dot_product(u, v)
  if dots.is_surely_positive() { return none }

  side = crosses.quadratic()
  beyond = dots.quadratic()
  prove side.polynomial() == crossed(u, v) and beyond.polynomial() == dotted(u, v)
  if not side.is_zero() {
    return first_root(side, limit, time => sign_at(beyond, time) <= 0)
  }

  // The point slides along the line, so it's on the edge already, or gets there by one of its ends.
  prove every t: Instant { t.sign_of(crossed(u, v)) == 0 } by { t.constant(0) }
  if beyond.c <= 0 {
    zero = Time.zero()
    proof {
      zero.has_tick()
      zero.instant().starts_with(dotted(u, v))
    }

    prove every t: Instant {
      if is_up_to(t, limit) { zero.instant().is_by(t) }
    } by {
      zero.instant().is_by_across(t, 0, 1)
    }

    return zero
  }

  found = first_root(beyond, limit, _ => true)
  prove every t: Instant {
    if is_up_to(t, limit) and are_opposed(u, v, t) { is_found_by(found, t) }
  } by {
    beyond.falls_through_zero(t)
    beyond.is_zero_at_root(beyond.falling_side())
    if beyond.root(beyond.falling_side()) is some(root) { prove is_found_by(found, root.instant()) }
  }

  found
}

// Whether two points are in the same place at a time.
pub inline fn coincide(p: Motion, q: Motion, time: Time) -> Bool {
  claim result == are_together(p, q, time.instant())

  proof together_by_length(p, q, time)
  between = arm(p, q)
  (is_near_zero(between.from.x, between.to.x, deadline(time))
      & is_near_zero(between.from.y, between.to.y, deadline(time)))
    and sign_at(dot_product(between, between).quadratic(), time) == 0
}

// Whether a distance that changes steadily is zero within a tick of this one.
fn is_near_zero(from: Distance, to: Distance, tick: Tick) -> Bool {
  (from * ticks_per_move + (to - from) * tick).abs() <= (to - from).abs()
}

// Whether the edge from a to b crosses the edge from c to d, at a point that's an end of neither.
pub fn edges_cross(a: Position, b: Position, c: Position, d: Position) -> Bool {
  side_of(c, a, b) * side_of(d, a, b) < 0 and side_of(a, c, d) * side_of(b, c, d) < 0
}

// Returns 1 if the point is to the left of the line from start to end, -1 if it's to the right, and
// 0 if it's on it.
pub fn side_of(point: Position, start: Position, end: Position) -> Int {
  claim result == signum(leftness_of(point, start, end))

  cross(offset(point, start), offset(point, end)).sign()
}

fn offset(from: Position, to: Position) -> Offset { Offset { x: to.x - from.x, y: to.y - from.y } }

fn arm(base: Motion, tip: Motion) -> Arm {
  Arm { from: offset(base.from, tip.from), to: offset(base.to, tip.to) }
}

fn cross(u: Offset, v: Offset) -> Constant { u.x * v.y - u.y * v.x }

fn dot(u: Offset, v: Offset) -> Constant { u.x * v.x + u.y * v.y }

fn cross_product(u: Arm, v: Arm) -> Blend {
  mixed = cross(u.from, v.to) + cross(u.to, v.from)
  Blend { first: cross(u.from, v.from), mixed, last: cross(u.to, v.to) }
}

fn dot_product(u: Arm, v: Arm) -> Blend {
  mixed = dot(u.from, v.to) + dot(u.to, v.from)
  Blend { first: dot(u.from, v.from), mixed, last: dot(u.to, v.to) }
}

// These two are cheap tests with no branches. A false answer only means that they can't tell.
fn Blend.is_surely_positive(self) -> Bool { (@first > 0) & (@mixed >= 0) & (@last > 0) }
fn Blend.is_surely_negative(self) -> Bool { (@first < 0) & (@mixed <= 0) & (@last < 0) }

fn Blend.quadratic(self) -> Quadratic {
  Quadratic { a: @first - @mixed + @last, b: @mixed - 2 * @first, c: @first }
}
