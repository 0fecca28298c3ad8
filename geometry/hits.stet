// The ways in which an edge of one outline can touch an edge of another.
//
// Each edge answers for the corner that it starts at, so every corner is tried against every edge.

must only panic explicitly

import ../exact/times { Tick, Time }
import ./edges { coincide, edges_cross, first_meeting }
import ./motions { Motion }
import ./outlines { Feature, Outline, corner_after, ends_of }

// The parts of the first and second outlines that touch.
pub data Touch { first: Feature, second: Feature }

// The edges cross at the start, or the corner that one of them starts at meets the other.
pub type Way = crossing | first_corner | second_corner

// An edge of each outline, and a way in which they may touch.
pub data Hit { first: Size, second: Size, way: Way }

// The first time, up to the limit, at which they do.
pub fn Hit.time(self, first: Outline, second: Outline, limit: Tick) -> Time? {
  (a, b) = ends_of(first, @first)
  (c, d) = ends_of(second, @second)
  match @way {
    :crossing => if edges_cross(a.from, b.from, c.from, d.from) { Time.zero() } else { none }
    :first_corner => first_meeting(a, c, d, limit)
    :second_corner => first_meeting(c, a, b, limit)
  }
}

// What touches at the hit's time.
pub fn Hit.touch(self, first: Outline, second: Outline, time: Time) -> Touch {
  match @way {
    :crossing => Touch { first: :edge(@first), second: :edge(@second) }
    :first_corner => Touch {
      first: :corner(@first),
      second: feature_at(ends_of(first, @first).0, second, @second, time),
    }
    :second_corner => Touch {
      first: feature_at(ends_of(second, @second).0, first, @first, time),
      second: :corner(@second),
    }
  }
}

// Names the place where a point is on an edge.
fn feature_at(point: Motion, outline: Outline, edge: Size, time: Time) -> Feature {
  (start, end) = ends_of(outline, edge)
  if coincide(point, start, time) { return :corner(edge) }
  if coincide(point, end, time) { :corner(corner_after(outline, edge)) } else { :edge(edge) }
}
