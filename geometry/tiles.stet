// Tries the four edges of one leaf against the four of another, all at once and in floats, to find
// the few hits that are worth working out exactly. Lane k is for edge k / 4 of the first leaf, and
// edge k % 4 of the second.
//
// Offsets are taken in integers, and only then rounded, so each is off by at most 2^-24 of itself.
// What's made of their products is then off by at most 8 × 2^-24 of the product of their sizes, and
// every test allows twice that.

must only panic explicitly

import masks
import ./rows { Key, greater, key_of, lesser, row, row_size, slack, too_late }
import ./trees { Leaf, leaf_size }

// The keys of the first leaf's corners, and then those of the second's.
pub const key_count = 2 * row_size

data Vector { x: F32, y: F32 }

// An offset that's `from + speed t` at time t.
data Arm { from: Vector, speed: Vector }

// For each corner and each edge of the other leaf, a time that isn't after their first meeting, if
// that's by the horizon.
pub inline fn meeting_keys(first: Leaf, second: Leaf, horizon: F32) -> [Key; key_count] {
  require first.size == leaf_size + 1, second.size == leaf_size + 1

  a = row(i32(0), k => first[k / 4].at[k % 4])
  b = row(i32(0), k => first[k / 4 + 1].at[k % 4])
  c = row(i32(0), k => second[k / 4].at[k % 4])
  d = row(i32(0), k => second[k / 4 + 1].at[k % 4])
  ba = row(i32(0), k => a[k] - b[k])
  cd = row(i32(0), k => d[k] - c[k])

  var keys = [Key(0); key_count]
  for k in 0..row_size {
    (i, j) = (k / 4 * 4, k % 4 * 4)
    between = arm(c[j] - a[i], c[j + 1] - a[i + 1], c[j + 2] - a[i + 2], c[j + 3] - a[i + 3])
    first_edge = arm(ba[i], ba[i + 1], ba[i + 2], ba[i + 3])
    second_edge = arm(cd[j], cd[j + 1], cd[j + 2], cd[j + 3])
    keys[k] = key_of(earliest_meeting(between, second_edge, horizon), k)
    keys[row_size + k] = key_of(earliest_meeting(between, first_edge, horizon), row_size + k)
  }

  keys
}

// A bit for each pair of edges that may cross at the start.
pub inline fn possible_crossings(first: Leaf, second: Leaf) -> u16 {
  require first.size == leaf_size + 1, second.size == leaf_size + 1

  a = row(i32(0), k => first[k / 4].at[k % 4])
  b = row(i32(0), k => first[k / 4 + 1].at[k % 4])
  c = row(i32(0), k => second[k / 4].at[k % 4])
  d = row(i32(0), k => second[k / 4 + 1].at[k % 4])
  masks.bitmask_x16(k => {
    (i, j) = (k / 4 * 4, k % 4 * 4)
    between = vector(c[j] - a[i], c[j + 1] - a[i + 1])
    first_edge = vector(b[i] - a[i], b[i + 1] - a[i + 1])
    second_edge = vector(d[j] - c[j], d[j + 1] - c[j + 1])
    size = between.size() + first_edge.size() + second_edge.size()
    turn = second_edge.cross(first_edge)
    one = between.cross(second_edge)
    other = between.cross(first_edge)
    may_span_zero(one, one + turn, one, size * second_edge.size())
      & may_span_zero(other, other + turn, other, size * first_edge.size())
  })
}

// A bit for each lane whose edges are real, if the leaves have just so many.
pub inline fn real_lanes(first_edges: Int, second_edges: Int) -> u32 {
  require first_edges >= 0, second_edges >= 0

  columns = (u32(1) << min(second_edges, leaf_size)) - 1
  (columns * 0x1111) & ((u32(1) << (4 * min(first_edges, leaf_size))) - 1)
}

// The point is on the edge when `to_start + s edge` is zero, for some s from 0 to 1.
inline fn earliest_meeting(to_start: Arm, edge: Arm, horizon: F32) -> F32 {
  // Then their cross product, a t² + b t + c, is zero. It can't get there faster than this rate.
  across = to_start.speed.cross(edge.from)
  a = to_start.speed.cross(edge.speed)
  b = across + to_start.from.cross(edge.speed)
  c = to_start.from.cross(edge.from)
  (toward_a, toward_b) = if c < 0.0 { (a, b) } else { (-a, -b) }
  rate = toward_b + greater(toward_a, 0.0) * horizon
  doubt = slack * to_start.size() * edge.size()
  time = greater(c.abs() - doubt, 0.0) / greater(rate, 0.5)

  // And the edge's ends aren't both to one side of the way that the point is going.
  start_side = to_start.speed.cross(to_start.from)
  end_side = start_side + across
  size = to_start.speed.size() * (to_start.from.size() + edge.size())
  if may_span_zero(start_side, end_side + a * time, end_side + a * horizon, size) {
    time
  } else {
    too_late
  }
}

// The numbers are made of products that add up to no more than the size.
inline fn may_span_zero(p: F32, q: F32, r: F32, size: F32) -> Bool {
  (lesser(p, lesser(q, r)) <= slack * size) & (greater(p, greater(q, r)) >= -slack * size)
}

inline fn vector(x: i32, y: i32) -> Vector { Vector { x: F32(x), y: F32(y) } }

inline fn arm(x: i32, y: i32, to_x: i32, to_y: i32) -> Arm {
  Arm { from: vector(x, y), speed: vector(to_x - x, to_y - y) }
}

inline fn Vector.cross(self, other: Vector) -> F32 { @x * other.y - @y * other.x }
inline fn Vector.size(self) -> F32 { @x.abs() + @y.abs() }
inline fn Arm.size(self) -> F32 { @from.size() + @speed.size() }
