// The ways in which an edge of one outline can touch an edge of another.
//
// Each edge answers for the corner that it starts at, so every corner is tried against every edge.

must only panic explicitly

part proofs/hits

import ../exact/instants { Instant, line }
import ../exact/times { Tick, Time, deadline, is_up_to, ticks_per_move }
import ./bounds { Bounds }
import ./edges { coincide, edges_cross, first_meeting }
import ./motions { Motion }
import ./outlines { Feature, Outline, corner_after, ends_of }
import ./touching {
  are_crossed, are_together, gap_x, gap_y, is_found_by, is_in_move, is_on_edge, leftness,
}

// The parts of the first and second outlines that touch.
pub data Touch { first: Feature, second: Feature }

// The edges cross at the start, or the corner that one of them starts at meets the other.
pub type Way = crossing | first_corner | second_corner

// An edge of each outline, and a way in which they may touch.
pub data Hit { first: Size, second: Size, way: Way }

// Whether the edges touch in that way at an instant of the move.
pub spec fn Hit.happens(self, first: Outline, second: Outline, t: Instant) -> Bool {
  opaque

  claim if result { @is_in(first, second) and is_in_move(t) }

  (a, b) = (first.corner(@first), first.edge_end(@first))
  (c, d) = (second.corner(@second), second.edge_end(@second))
  @is_in(first, second) and is_in_move(t) and match @way {
    :crossing => t.order(0, 1) == 0 and are_crossed(a, b, c, d, t)
    :first_corner => is_on_edge(a, c, d, t)
    :second_corner => is_on_edge(c, a, b, t)
  }
}

pub spec fn Hit.is_in(self, first: Outline, second: Outline) -> Bool {
  @first < first.corner_count() and @second < second.corner_count()
}

// Whether the features touch at an instant of the move.
pub spec fn Touch.is_true(self, first: Outline, second: Outline, t: Instant) -> Bool {
  is_in_move(t)
    and (@is_of_edges(first, second, t) or (t.order(0, 1) == 0 and @is_of_interior(first, second)))
}

// Whether a touch names a corner and the corner or edge that it's at, or two edges that cross at
// the start.
pub spec fn Touch.is_of_edges(self, first: Outline, second: Outline, t: Instant) -> Bool {
  match (@first, @second) {
    (:corner(i), :corner(j)) =>
      first.has(i) and second.has(j) and are_together(first.corner(i), second.corner(j), t)
    (:corner(i), :edge(j)) => first.has(i) and is_within_edge(first.corner(i), second, j, t)
    (:edge(i), :corner(j)) => second.has(j) and is_within_edge(second.corner(j), first, i, t)
    (:edge(i), :edge(j)) => first.has(i)
      and second.has(j)
      and t.order(0, 1) == 0
      and are_crossed(first.corner(i), first.edge_end(i), second.corner(j), second.edge_end(j), t)
    else => false
  }
}

// Whether it names a corner that starts inside the other outline, which is solid.
pub spec fn Touch.is_of_interior(self, first: Outline, second: Outline) -> Bool {
  match (@first, @second) {
    (:corner(i), :interior) => first.has(i) and second.surrounds(first.corner(i).from)
    (:interior, :corner(j)) => second.has(j) and first.surrounds(second.corner(j).from)
    else => false
  }
}

// Whether a point is on an edge, and at neither of its ends.
spec fn is_within_edge(point: Motion, outline: Outline, edge: Int, t: Instant) -> Bool {
  (start, end) = (outline.corner(edge), outline.edge_end(edge))
  outline.has(edge)
    and is_on_edge(point, start, end, t)
    and not are_together(point, start, t)
    and not are_together(point, end, t)
}

// The first time, up to the limit, at which they do.
pub fn Hit.time(self, first: Outline, second: Outline, limit: Tick) -> Time? {
  proved require @is_in(first, second)
  claim if result is some(time) {
    @happens(first, second, time.instant()) and deadline(time) <= limit
  } by {
    if result is some(time) { time.has_tick() }
  }

  claim every t: Instant {
    if is_up_to(t, limit) and @happens(first, second, t) { is_found_by(result, t) }
  } by {
    if @way is :crossing {
      @crosses_at_start(first, second, t)
      if result is some(time) { time.instant().is_by_across(t, 0, 1) }
    }
  }

  (a, b) = ends_of(first, @first)
  (c, d) = ends_of(second, @second)
  match @way {
    :crossing => if edges_cross(a.from, b.from, c.from, d.from) { Time.zero() } else { none }
    :first_corner => first_meeting(a, c, d, limit)
    :second_corner => first_meeting(c, a, b, limit)
  }
}

// What touches at the hit's time.
pub fn Hit.touch(self, first: Outline, second: Outline, time: Time) -> Touch {
  proved require @happens(first, second, time.instant())
  claim result.is_of_edges(first, second, time.instant())
  claim every touch: Touch {
    if touch.is_of_edges(first, second, time.instant()) and touch.hit() == self { result == touch }
  }

  proof {
    together_both_ways(first.corner(@first), second.corner(@second), time.instant())
  }

  match @way {
    :crossing => Touch { first: :edge(@first), second: :edge(@second) }
    :first_corner => Touch {
      first: :corner(@first),
      second: feature_at(ends_of(first, @first).0, second, @second, time),
    }
    :second_corner => Touch {
      first: feature_at(ends_of(second, @second).0, first, @first, time),
      second: :corner(@second),
    }
  }
}

// Names the place where a point is on an edge.
fn feature_at(point: Motion, outline: Outline, edge: Size, time: Time) -> Feature {
  proved require edge < outline.corner_count()

  (start, end) = ends_of(outline, edge)
  if coincide(point, start, time) { return :corner(edge) }
  if coincide(point, end, time) { :corner(corner_after(outline, edge)) } else { :edge(edge) }
}
