// When one moving point first comes within a gap of one moving edge, which is when the square
// margin around the point first meets the edge.
//
// If they start apart, then an end of the edge enters the square, or a corner of the square meets
// the edge.

must only panic explicitly

part proofs/squares

import ../exact/instants { Instant, Polynomial, line }
import ../exact/roots { Quadratic, Side, is_small, keeps_sign, root_between, root_is_between }
import ../exact/signs { adds_up, product_sign, signs_multiply, signum }
import ../exact/times { Tick, Time, deadline, fraction_time, is_up_to, sign_at, ticks_per_move }
import ./edges { first_meeting, leftness_is_small }
import ./motions { Coordinate, Gap, Motion, Position, margin_fits, max_coordinate, shifted }
import ./touching {
  are_near, offset_x, offset_y, is_found_by, is_in_move, is_near_edge, is_on_edge, leftness,
  leftness_beside, less,
}

type Excess = Int where -3 * max_coordinate <= it <= 2 * max_coordinate

// How far a point is beyond the right, top, left and bottom of a square, at the start of the move
// and at its end.
data Outside { from: [Excess; 4], to: [Excess; 4] }

// The first time, up to the limit, at which the point is within the gap of the edge from start to
// end. Either the point's margin or the edge's has to fit.
pub fn first_nearing(point: Motion, start: Motion, end: Motion, limit: Tick, gap: Gap) -> Time? {
  proved require margin_fits(point, gap) or (margin_fits(start, gap) and margin_fits(end, gap))
  claim if result is some(time) {
    is_near_edge(point, start, end, time.instant(), gap) and deadline(time) <= limit
  }

  claim every t: Instant {
    if is_up_to(t, limit) and is_near_edge(point, start, end, t, gap) { is_found_by(result, t) }
  }

  spec pair = Pair { point, start, end, gap }
  (one, other) = (Outside(point, start, gap), Outside(point, end, gap))
  if one.stays_beyond_with(other) {
    prove every t: Instant { not (is_up_to(t, limit) and pair.is_near(t)) } by {
      t.passes(limit, ticks_per_move, 1, 1)
      pair.stays_beyond(t)
    }

    return none
  }

  if starts_near_edge(point, start, end, gap) {
    proof pair.starts(Time.zero().instant())
    prove every t: Instant {
      if is_up_to(t, limit) { Time.zero().instant().is_by(t) }
    } by {
      Time.zero().instant().is_by_across(t, 0, 1)
    }

    return Time.zero()
  }

  first = first_arrival(point, start, end, limit, gap)
  proof if first is some(time) { pair.arrival_is_near(time.instant()) }
  prove every t: Instant {
    if is_up_to(t, limit) and pair.is_near(t) { is_found_by(first, t) }
  } by {
    pair.arrives_by(t, limit, first)
  }

  first
}

// The first time that an end of the edge is in the square, or a corner of the square is on the
// edge.
inline fn first_arrival(point: Motion, start: Motion, end: Motion, limit: Tick, gap: Gap) -> Time? {
  spec pair = Pair { point, start, end, gap }

  proved require pair.fits()
  claim if result is some(time) { pair.arrives(time.instant()) and deadline(time) <= limit }
  claim pair.has_arrivals_found(limit, result)

  var first = sooner(first_entry(point, start, limit, gap), first_entry(point, end, limit, gap))
  for k in 0..4 {
    invariant every t: Instant {
      if is_up_to(t, limit) and pair.arrives_by_corners(k, t) { is_found_by(first, t) }
    }

    (x, y) = (if k < 2 { -gap } else { gap }, if k % 2 == 0 { -gap } else { gap })
    first = sooner(first, corner_meeting(point, start, end, limit, gap, x, y))
  }

  first
}

// Whether two points are within the gap of each other at a time.
pub fn is_near_point(p: Motion, q: Motion, time: Time, gap: Gap) -> Bool {
  claim result == are_near(p, q, time.instant(), gap)

  proof near_by_sides(p, q, time.instant(), gap)
  Outside { from, to } = Outside(p, q, gap)
  for side in 0..4 {
    invariant every k in 0..side { Outside(p, q, gap).is_within(k, time.instant()) }

    if sign_at(Quadratic { a: 0, b: to[side] - from[side], c: from[side] }, time) > 0 {
      return false
    }
  }

  true
}

fn starts_near_edge(point: Motion, start: Motion, end: Motion, gap: Gap) -> Bool {
  (p, a, b) = (point.from, start.from, end.from)
  (x, y) = (b.x - a.x, b.y - a.y)
  min(a.x, b.x) - gap <= p.x <= max(a.x, b.x) + gap
    and min(a.y, b.y) - gap <= p.y <= max(a.y, b.y) + gap
    and (x * (p.y - a.y) - y * (p.x - a.x)).abs() <= gap * (x.abs() + y.abs())
}

// When the square's corner at x and y from the point first meets the edge. If that corner is out of
// range, the edge is shifted the other way instead.
fn corner_meeting(
  point: Motion,
  start: Motion,
  end: Motion,
  limit: Tick,
  gap: Gap,
  x: Coordinate,
  y: Coordinate,
) -> Time? {
  spec pair = Pair { point, start, end, gap }

  proved require pair.fits()
  proved require -gap <= x <= gap, -gap <= y <= gap
  claim if result is some(time) {
    pair.has_on_edge(x, y, time.instant()) and deadline(time) <= limit
  }

  claim every t: Instant {
    if is_up_to(t, limit) and pair.has_on_edge(x, y, t) { is_found_by(result, t) }
  }

  prove every t: Instant {
    pair.has_on_edge(x, y, t) == pair.is_on_shifted_edge(x, y, t)
  } by {
    pair.shifts_alike(x, y, t)
  }

  if margin_fits(point, gap) {
    first_meeting(shifted(point, x, y), start, end, limit)
  } else {
    first_meeting(point, shifted(start, -x, -y), shifted(end, -x, -y), limit)
  }
}

inline fn sooner(one: Time?, other: Time?) -> Time? {
  claim identical(result, one) or identical(result, other)
  claim every t: Instant {
    if is_found_by(one, t) or is_found_by(other, t) { is_found_by(result, t) }
  }

  later = other else return one
  if one is some(time) and time.compare(later) <= 0 { one } else { other }
}

inline fn Outside.new(center: Motion, point: Motion, gap: Gap) -> Outside {
  Outside { from: excesses(center.from, point.from, gap), to: excesses(center.to, point.to, gap) }
}

inline fn excesses(center: Position, point: Position, gap: Gap) -> [Excess; 4] {
  (x, y) = (point.x - center.x, point.y - center.y)
  [x - gap, y - gap, -x - gap, -y - gap]
}

// Whether both points stay beyond one side for the whole move, as the ends of most edges do.
inline fn Outside.stays_beyond_with(self, other: Outside) -> Bool {
  for side in 0..4 {
    if min(min(@from[side], @to[side]), min(other.from[side], other.to[side])) > 0 { return true }
  }

  false
}

// The first time, up to the limit, at which a point is in the square around the center.
fn first_entry(center: Motion, point: Motion, limit: Tick, gap: Gap) -> Time? {
  claim if result is some(time) {
    are_near(center, point, time.instant(), gap) and deadline(time) <= limit
  }

  claim every t: Instant {
    if is_up_to(t, limit) and are_near(center, point, t, gap) { is_found_by(result, t) }
  }

  outside = Outside(center, point, gap)
  prove every t: Instant { are_near(center, point, t, gap) == outside.is_inside(t) } by {
    near_by_sides(center, point, t, gap)
  }

  prove every t: Instant {
    if is_up_to(t, limit) { is_in_move(t) }
  } by {
    t.passes(limit, ticks_per_move, 1, 1)
  }

  (distance, speed) = try outside.entry()
  time = fraction_time(distance, speed)
  proof outside.is_inside_at(distance, speed, time.instant())
  prove every t: Instant {
    if is_up_to(t, limit) and t.order(distance, speed) >= 0 {
      time.instant().is_by(t) and deadline(time) <= limit
    }
  } by {
    time.instant().is_by_across(t, distance, speed)
    time.orders_by_tick(limit)
  }

  if deadline(time) <= limit { time } else { none }
}

// The first time that the point is within every side, as distance / speed. That can only be when it
// passes the last of them.
inline fn Outside.entry(self) -> (Int, Int)? {
  claim if result is some((distance, speed)) {
    0 <= distance <= speed
      and 0 < speed <= 5 * max_coordinate
      and every side in 0..4 { @excess_at(side, distance, speed) <= 0 }
  }

  claim every t: Instant {
    if is_in_move(t) and @is_inside(t) {
      result is some((distance, speed)) and t.order(distance, speed) >= 0
    }
  }

  var distance = 0, speed = 1
  for side in 0..4 {
    invariant 0 <= distance <= speed and 0 < speed <= 5 * max_coordinate
    invariant every k in 0..side { @from[k] <= 0 or @excess_at(k, distance, speed) <= 0 }
    invariant every t: Instant {
      if is_in_move(t) and @is_inside(t) { t.order(distance, speed) >= 0 }
    }

    (before, after) = (@from[side], @to[side])
    if before <= 0 { continue }
    prove every t: Instant {
      if is_in_move(t) and @is_inside(t) { after <= 0 and t.order(before, before - after) >= 0 }
    } by {
      @passes_side(side, t)
    }

    if after > 0 { return none }
    if @excess_at(side, distance, speed) > 0 { (distance, speed) = (before, before - after) }
  }

  for side in 0..4 {
    if @excess_at(side, distance, speed) > 0 {
      prove every t: Instant { not (is_in_move(t) and @is_inside(t)) } by {
        @has_left(side, distance, speed, t)
      }

      return none
    }
  }

  (distance, speed)
}

// How far the point is beyond a side at the time distance / speed, times the speed.
inline fn Outside.excess_at(self, side: Size, distance: Int, speed: Int) -> Int {
  proved require side < 4, 0 <= distance <= speed <= 5 * max_coordinate

  @from[side] * (speed - distance) + @to[side] * distance
}
