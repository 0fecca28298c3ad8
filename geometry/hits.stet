// The ways in which an edge of one outline can touch an edge of another.
//
// Each edge answers for the corner that it starts at, so every corner is tried against every edge.
// With a gap, a corner counts as meeting whatever it's within the gap of.

must only panic explicitly

part proofs/hits

import ../exact/instants { Instant, line }
import ../exact/times { Tick, Time, deadline, is_up_to, ticks_per_move }
import ./bounds { Bounds }
import ./edges { coincide, edges_cross, first_meeting }
import ./motions { Gap, Motion, fits }
import ./outlines { Feature, Outline, corner_after, ends_of }
import ./squares { first_nearing, is_near_point }
import ./touching {
  are_crossed, are_near, is_near_edge, are_together, offset_x, offset_y, is_found_by, is_in_move,
  is_on_edge, leftness, less,
}

// The parts of the first and second outlines that touch.
pub data Touch { first: Feature, second: Feature }

// The edges cross at the start, or the corner that one of them starts at meets the other.
pub type Way = crossing | first_corner | second_corner

// An edge of each outline, and a way in which they may touch.
pub data Hit { first: Size, second: Size, way: Way }

// Whether the edges touch, or are within the gap, in that way at an instant of the move.
pub spec fn Hit.happens(self, first: Outline, second: Outline, t: Instant, gap: Gap) -> Bool {
  opaque

  claim if result { @is_in(first, second) and is_in_move(t) }

  (a, b) = (first.corner(@first), first.edge_end(@first))
  (c, d) = (second.corner(@second), second.edge_end(@second))
  @is_in(first, second) and is_in_move(t) and match @way {
    :crossing => t.order(0, 1) == 0 and are_crossed(a, b, c, d, t)
    :first_corner => is_near_edge(a, c, d, t, gap)
    :second_corner => is_near_edge(c, a, b, t, gap)
  }
}

pub spec fn Hit.is_in(self, first: Outline, second: Outline) -> Bool {
  @first < first.corner_count() and @second < second.corner_count()
}

// Whether the features touch, or are within the gap, at an instant of the move.
pub spec fn Touch.is_true(self, first: Outline, second: Outline, t: Instant, gap: Gap) -> Bool {
  is_in_move(t)
    and (@is_of_edges(first, second, t, gap)
      or (t.order(0, 1) == 0 and @is_of_interior(first, second)))
}

// Whether a touch names a corner and the corner or edge that it's at, or two edges that cross at
// the start.
pub spec fn Touch.is_of_edges(self, first: Outline, second: Outline, t: Instant, gap: Gap) -> Bool {
  match (@first, @second) {
    (:corner(i), :corner(j)) =>
      first.has(i) and second.has(j) and are_near(first.corner(i), second.corner(j), t, gap)
    (:corner(i), :edge(j)) => first.has(i) and is_within_edge(first.corner(i), second, j, t, gap)
    (:edge(i), :corner(j)) => second.has(j) and is_within_edge(second.corner(j), first, i, t, gap)
    (:edge(i), :edge(j)) => first.has(i)
      and second.has(j)
      and t.order(0, 1) == 0
      and are_crossed(first.corner(i), first.edge_end(i), second.corner(j), second.edge_end(j), t)
    else => false
  }
}

// Whether it names a corner that starts inside the other outline, which is solid.
pub spec fn Touch.is_of_interior(self, first: Outline, second: Outline) -> Bool {
  match (@first, @second) {
    (:corner(i), :interior) => first.has(i) and second.surrounds(first.corner(i).from)
    (:interior, :corner(j)) => second.has(j) and first.surrounds(second.corner(j).from)
    else => false
  }
}

// Whether a point is within the gap of an edge, and of neither of its ends.
spec fn is_within_edge(point: Motion, outline: Outline, edge: Int, t: Instant, gap: Gap) -> Bool {
  (start, end) = (outline.corner(edge), outline.edge_end(edge))
  outline.has(edge)
    and is_near_edge(point, start, end, t, gap)
    and not are_near(point, start, t, gap)
    and not are_near(point, end, t, gap)
}

// The first time, up to the limit, at which its edges touch in its way, or are within the gap.
pub fn Hit.time(self, first: Outline, second: Outline, limit: Tick, gap: Gap = 0) -> Time? {
  proved require @is_in(first, second), first.fits(gap)
  claim if result is some(time) {
    @happens(first, second, time.instant(), gap) and deadline(time) <= limit
  } by {
    if result is some(time) { time.has_tick() }
  }

  claim every t: Instant {
    if is_up_to(t, limit) and @happens(first, second, t, gap) { is_found_by(result, t) }
  } by {
    if @way is :crossing {
      @crosses_at_start(first, second, t)
      if result is some(time) { time.instant().is_by_across(t, 0, 1) }
    }
  }

  proof first.edge_fits(@first, gap)
  (a, b) = ends_of(first, @first)
  (c, d) = ends_of(second, @second)
  match @way {
    :crossing => if edges_cross(a.from, b.from, c.from, d.from) { Time.zero() } else { none }
    :first_corner => first_within(a, c, d, limit, gap)
    :second_corner => first_within(c, a, b, limit, gap)
  }
}

inline fn first_within(point: Motion, start: Motion, end: Motion, limit: Tick, gap: Gap) -> Time? {
  proved require fits(point, gap) or (fits(start, gap) and fits(end, gap))
  claim if result is some(time) {
    is_near_edge(point, start, end, time.instant(), gap) and deadline(time) <= limit
  }

  claim every t: Instant {
    if is_up_to(t, limit) and is_near_edge(point, start, end, t, gap) { is_found_by(result, t) }
  }

  if gap == 0 {
    first_meeting(point, start, end, limit)
  } else {
    first_nearing(point, start, end, limit, gap)
  }
}

// What touches at the hit's time.
pub fn Hit.touch(self, first: Outline, second: Outline, time: Time, gap: Gap = 0) -> Touch {
  proved require @happens(first, second, time.instant(), gap)
  claim result.is_of_edges(first, second, time.instant(), gap)
  claim every touch: Touch {
    if touch.is_of_edges(first, second, time.instant(), gap) and touch.hit() == self {
      result == touch
    }
  }

  proof {
    near_both_ways(first.corner(@first), second.corner(@second), time.instant(), gap)
  }

  match @way {
    :crossing => Touch { first: :edge(@first), second: :edge(@second) }
    :first_corner => Touch {
      first: :corner(@first),
      second: feature_at(ends_of(first, @first).0, second, @second, time, gap),
    }
    :second_corner => Touch {
      first: feature_at(ends_of(second, @second).0, first, @first, time, gap),
      second: :corner(@second),
    }
  }
}

// Names the place where a point is on an edge.
fn feature_at(point: Motion, outline: Outline, edge: Size, time: Time, gap: Gap) -> Feature {
  proved require edge < outline.corner_count()

  (start, end) = ends_of(outline, edge)
  if is_at(point, start, time, gap) { return :corner(edge) }
  if is_at(point, end, time, gap) { :corner(corner_after(outline, edge)) } else { :edge(edge) }
}

inline fn is_at(p: Motion, q: Motion, time: Time, gap: Gap) -> Bool {
  claim result == are_near(p, q, time.instant(), gap)

  if gap == 0 { coincide(p, q, time) } else { is_near_point(p, q, time, gap) }
}
