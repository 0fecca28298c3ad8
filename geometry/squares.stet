// When one moving point first comes within a gap of one moving edge, which is when the square
// margin around the point first meets the edge.
//
// If they start apart, then an end of the edge enters the square, or a corner of the square meets
// the edge.

must only panic explicitly

import ../exact/instants { Instant }
import ../exact/roots { Quadratic }
import ../exact/times { Tick, Time, deadline, fraction_time, is_up_to, sign_at }
import ./edges { first_meeting }
import ./motions { Margin, Motion, Position, leaves_room, max_coordinate, shifted }
import ./touching { are_near, is_found_by, is_near_edge }

type Excess = Int where -3 * max_coordinate <= it <= 2 * max_coordinate

// How far a point is beyond the right, top, left and bottom of a square, at the start of the move
// and at its end.
data Outside { from: [Excess; 4], to: [Excess; 4] }

// The first time, up to the limit, at which the point is within the gap of the edge from start to
// end. Either the point or the edge has to have room for its margin.
pub fn first_nearing(point: Motion, start: Motion, end: Motion, limit: Tick, gap: Margin) -> Time? {
  proved require leaves_room(point, gap) or (leaves_room(start, gap) and leaves_room(end, gap))
  claim if result is some(time) {
    is_near_edge(point, start, end, time.instant(), gap) and deadline(time) <= limit
  }

  claim every t: Instant {
    if is_up_to(t, limit) and is_near_edge(point, start, end, t, gap) { is_found_by(result, t) }
  }

  (one, other) = (Outside(point, start, gap), Outside(point, end, gap))
  if one.stays_beyond_with(other) { return none }
  if starts_near_edge(point, start, end, gap) { return Time.zero() }

  var first = sooner(one.entry(limit), other.entry(limit))
  for x in [-gap, gap] {
    for y in [-gap, gap] {
      first = sooner(first, corner_meeting(point, start, end, limit, gap, x, y))
    }
  }

  first
}

// Whether two points are within the gap of each other at a time.
pub fn is_near_point(p: Motion, q: Motion, time: Time, gap: Margin) -> Bool {
  claim result == are_near(p, q, time.instant(), gap)

  Outside { from, to } = Outside(p, q, gap)
  for side in 0..4 {
    if sign_at(Quadratic { a: 0, b: to[side] - from[side], c: from[side] }, time) > 0 {
      return false
    }
  }

  true
}

fn starts_near_edge(point: Motion, start: Motion, end: Motion, gap: Margin) -> Bool {
  (one, other) = (Outside(point, start, gap), Outside(point, end, gap))
  for side in 0..4 {
    if min(one.from[side], other.from[side]) > 0 { return false }
  }

  (x, y) = (end.from.x - start.from.x, end.from.y - start.from.y)
  leftness = x * (point.from.y - start.from.y) - y * (point.from.x - start.from.x)
  leftness.abs() <= gap * (x.abs() + y.abs())
}

// When the square's corner at x and y from the point first meets the edge. If that corner is out of
// range, the edge is shifted the other way instead.
fn corner_meeting(
  point: Motion,
  start: Motion,
  end: Motion,
  limit: Tick,
  gap: Margin,
  x: Int,
  y: Int,
) -> Time? {
  proved require leaves_room(point, gap) or (leaves_room(start, gap) and leaves_room(end, gap))
  proved require -gap <= x <= gap, -gap <= y <= gap

  if leaves_room(point, gap) {
    first_meeting(shifted(point, x, y), start, end, limit)
  } else {
    first_meeting(point, shifted(start, -x, -y), shifted(end, -x, -y), limit)
  }
}

inline fn sooner(one: Time?, other: Time?) -> Time? {
  later = other else return one
  if one is some(time) and time.compare(later) <= 0 { one } else { other }
}

inline fn Outside.new(center: Motion, point: Motion, gap: Margin) -> Outside {
  Outside { from: excesses(center.from, point.from, gap), to: excesses(center.to, point.to, gap) }
}

inline fn excesses(center: Position, point: Position, gap: Margin) -> [Excess; 4] {
  (x, y) = (point.x - center.x, point.y - center.y)
  [x - gap, y - gap, -x - gap, -y - gap]
}

// Whether both points stay beyond one side for the whole move, as the ends of most edges do.
inline fn Outside.stays_beyond_with(self, other: Outside) -> Bool {
  for side in 0..4 {
    if min(min(@from[side], @to[side]), min(other.from[side], other.to[side])) > 0 { return true }
  }

  false
}

// The first time, up to the limit, at which the point is in the square.
fn Outside.entry(self, limit: Tick) -> Time? {
  // It can only be when the last side is passed, which is at distance / speed.
  var distance = 0, speed = 1
  for side in 0..4 {
    (before, after) = (@from[side], @to[side])
    if before <= 0 { continue }
    if after > 0 { return none }
    if distance * (before - after) < before * speed { (distance, speed) = (before, before - after) }
  }

  for side in 0..4 {
    if @from[side] * (speed - distance) + @to[side] * distance > 0 { return none }
  }

  time = fraction_time(distance, speed)
  if deadline(time) <= limit { time } else { none }
}
