// Tries the four edges of one leaf against the four of another, all at once and in floats, to find
// the few hits that are worth working out exactly. Lane k is for edge k / 4 of the first leaf, and
// edge k % 4 of the second.
//
// Offsets are taken in integers, and only then rounded, so each is off by at most 2^-24 of itself.
// A sum of their products is then off by at most 10 × 2^-24 of the product of their sizes, and
// every test allows 16 × 2^-24. The three parts in proofs/ show that this is enough.

must only panic explicitly

part proofs/rounding, proofs/slack, proofs/tiles

import masks { Lane16, Lane32, bitmask_x16 }
import ../exact/instants { Instant, Polynomial, line }
import ../exact/signs { product_sign, signs_multiply, signum }
import ../exact/times { Tick, is_up_to, ticks_per_move }
import ./hits { Way }
import ./motions { Motion, SmallCoordinate }
import ./rows {
  Key, early_key_is_within, is_within, greater, horizon, is_early, key_of, no_key, row, row_size,
  slack,
}
import ./touching { are_crossed, offset_x, offset_y, is_on_edge, leftness }
import ./trees { Leaf, leaf_size }

pub type Tile {
  // In each lane, the offset from the start of the first edge to the start of the second.
  x: Row,
  y: Row,
  speed_x: Row,
  speed_y: Row,
  // The first leaf's edges point backward, so that the same offset serves both leaves' corners.
  first: Edges,
  second: Edges,
  // Whether no edge turns or stretches.
  is_rigid: Bool,
}

// A row of slots for the first leaf's corners against the second's edges, and then a row for the
// other way around. Each slot has a key, and a bit that's set if it may happen.
pub data Meetings { possible: u32, keys: [Key; slot_count] }

pub const slot_count = 2 * row_size

pub type Lane4 = Int where 0 <= it < leaf_size
type Corners = [SmallCoordinate; row_size]
type Row = [F32; row_size]

// Edge i has its x and y at 4i and 4i + 1, which is where a leaf has them.
data Edges { from: Row, speeds: Row }

data Vector { x: F32, y: F32 }

// An offset that's `from + speed t` at time t.
data Arm { from: Vector, speed: Vector }

pub inline fn Tile.new(first: Leaf, second: Leaf) -> Tile {
  require first.size == leaf_size + 1, second.size == leaf_size + 1
  claim result.is_of(first, second)

  origin: SmallCoordinate = 0
  a: Corners = row(origin, k => first[k / 4].at[k % 4])
  b: Corners = row(origin, k => first[k / 4 + 1].at[k % 4])
  c: Corners = row(origin, k => second[k / 4].at[k % 4])
  d: Corners = row(origin, k => second[k / 4 + 1].at[k % 4])
  [x, y, to_x, to_y] = [offsets(a, c, 0), offsets(a, c, 1), offsets(a, c, 2), offsets(a, c, 3)]
  ba = row(i32(0), k => a[k] - b[k])
  cd = row(i32(0), k => d[k] - c[k])
  Tile {
    x: rounded(k => x[k]),
    y: rounded(k => y[k]),
    speed_x: rounded(k => to_x[k] - x[k]),
    speed_y: rounded(k => to_y[k] - y[k]),
    first: Edges { from: rounded(k => ba[k]), speeds: rounded(k => ba[k ^ 2] - ba[k]) },
    second: Edges { from: rounded(k => cd[k]), speeds: rounded(k => cd[k ^ 2] - cd[k]) },
    is_rigid: bitmask_x16(k => (ba[k] == ba[k ^ 2]) & (cd[k] == cd[k ^ 2])) == 0xffff,
  }
}

// A bit for each lane whose edges are real, if the leaves have just so many.
pub inline fn real_lanes(first_edges: Size, second_edges: Size) -> u32 {
  claim every k in 0..32 {
    has_bit(result, k) == (k / 4 < min(first_edges, 4) and k % 4 < second_edges)
  }

  columns = (u32(1) << min(second_edges, leaf_size)) - 1
  (columns * 0x1111) & ((u32(1) << (4 * min(first_edges, leaf_size))) - 1)
}

// The same for the slots of Meetings.
pub inline fn real_slots(lanes: u32) -> u32 {
  proved require lanes < 1 << row_size

  lanes | (lanes << row_size)
}

// Which edge of each leaf a lane is for, or a slot in either row.
pub inline fn edges_in(slot: Size) -> (Lane4, Lane4) {
  (slot / leaf_size % leaf_size, slot % leaf_size)
}

// Whose corner a slot is for.
pub inline fn way_in(slot: Size) -> Way {
  if slot < row_size { :first_corner } else { :second_corner }
}

// A bit for each pair of edges that may cross at the start.
pub inline fn Tile.possible_crossings(self) -> u16 {
  claim every k in 0..row_size { has_bit(result, k) == @may_cross(k) }

  bitmask_x16(k => @may_cross(k))
}

inline fn Tile.may_cross(self, k: Lane16) -> Bool {
  may_cross(@between(k).from, @first.at(k / 4).from, @second.at(k % 4).from)
}

inline fn may_cross(between: Vector, first: Vector, second: Vector) -> Bool {
  doubt = slack * (between.size() + first.size() + second.size())
  turn = first.cross(second)
  (miss(between.cross(second), turn) <= doubt * second.size())
    & (miss(between.cross(first), -turn) <= doubt * first.size())
}

// The corners that may meet edges by the limit.
pub inline fn Tile.meetings(self, limit: Tick) -> Meetings {
  claim every k in 0..slot_count { result.has_slot(k, @meeting_in(k, @is_rigid, limit)) }

  // With a literal for is_rigid, the terms that are zero drop out of the code.
  if @is_rigid { @meetings_if(true, limit) } else { @meetings_if(false, limit) }
}

inline fn Tile.meetings_if(self, is_rigid: Bool, limit: Tick) -> Meetings {
  claim every k in 0..slot_count { result.has_slot(k, @meeting_in(k, is_rigid, limit)) }

  var times = [F32(0); slot_count], misses = [F32(0); slot_count], keys = [no_key; slot_count]
  for k in 0..row_size {
    invariant every j in 0..slot_count {
      if j % row_size < k {
        identical((times[j], misses[j]), @meeting_in(j, is_rigid, limit))
      }
    }

    proof {
      unfold @meeting_in(k, is_rigid, limit)
      unfold @meeting_in(row_size + k, is_rigid, limit)
    }

    (times[k], misses[k]) = meeting(@between(k), @second.at(k % 4), is_rigid, limit)
    other = row_size + k
    (times[other], misses[other]) = meeting(@between(k), @first.at(k / 4), is_rigid, limit)
  }

  for k in 0..keys.size {
    invariant every j in 0..k {
      if misses[j] <= 0.0 { keys[j] == key_of(times[j], j) }
    }

    keys[k] = key_of(times[k], k) | if misses[k] <= 0.0 { 0 } else { no_key }
  }

  firsts = bitmask_x16(k => misses[k] <= 0.0)
  seconds = bitmask_x16(k => misses[row_size + k] <= 0.0)
  Meetings { possible: u32(firsts) | (u32(seconds) << row_size), keys }
}

// Returns a time that isn't after a point's first meeting with an edge, and a number that's only
// positive if they don't meet by the limit. They meet when `to_start + s edge` is zero, for some
// s from 0 to 1.
inline fn meeting(to_start: Arm, edge: Arm, is_rigid: Bool, limit: Tick) -> (F32, F32) {
  (distance, rate) = way_to_line(to_start, edge, is_rigid, limit)
  missed = greater(sideways(to_start, edge, is_rigid, limit), distance - rate * horizon(limit))
  (distance / rate, missed)
}

// At a meeting their cross product, a t² + b t + c, is zero. It has at least this distance to go,
// and can't get there faster than this rate.
inline fn way_to_line(to_start: Arm, edge: Arm, is_rigid: Bool, limit: Tick) -> (F32, F32) {
  across = to_start.speed.cross(edge.from)
  a = to_start.speed.cross(edge.speed)
  b = if is_rigid { across } else { across + to_start.from.cross(edge.speed) }
  c = to_start.from.cross(edge.from)
  (inward_a, inward_b) = if c < 0.0 { (a, b) } else { (-a, -b) }
  rate = if is_rigid { inward_b } else { inward_b + greater(inward_a, 0.0) * horizon(limit) }
  (c.abs() - slack * to_start.size() * edge.size_if(is_rigid), greater(rate, 0.5))
}

// This is only positive if the edge's ends stay to one side of the way that the point is going.
inline fn sideways(to_start: Arm, edge: Arm, is_rigid: Bool, limit: Tick) -> F32 {
  Arm { from, speed } = to_start
  doubt = slack * speed.size() * (from.size() + edge.size_if(is_rigid))
  leeway = if is_rigid { doubt } else { doubt + speed.cross(edge.speed).abs() * horizon(limit) }
  miss(speed.cross(from), speed.cross(edge.from)) - leeway
}

// How far zero is outside the span from start to start + length.
inline fn miss(start: F32, length: F32) -> F32 {
  (start + 0.5 * length).abs() - (0.5 * length).abs()
}

// One of the four numbers in the offset from each of the first corners to each of the second.
inline fn offsets(first: Corners, second: Corners, part: Int) -> [i32; row_size] {
  require 0 <= part < 4

  var differences = [i32(0); row_size]
  for k in 0..row_size {
    differences[k] = second[k % 4 * 4 + part] - first[k / 4 * 4 + part]
  }

  differences
}

inline fn rounded(number: fn(Lane16) -> i32) -> Row { row(F32(0), k => F32(number(k))) }

inline fn Tile.between(self, k: Lane16) -> Arm {
  Arm { from: Vector { x: @x[k], y: @y[k] }, speed: Vector { x: @speed_x[k], y: @speed_y[k] } }
}

inline fn Edges.at(self, edge: Lane4) -> Arm {
  from = Vector { x: @from[4 * edge], y: @from[4 * edge + 1] }
  Arm { from, speed: Vector { x: @speeds[4 * edge], y: @speeds[4 * edge + 1] } }
}

inline fn Vector.cross(self, other: Vector) -> F32 { @x * other.y - @y * other.x }
inline fn Vector.size(self) -> F32 { @x.abs() + @y.abs() }
inline fn Arm.size(self) -> F32 { @from.size() + @speed.size() }

inline fn Arm.size_if(self, is_rigid: Bool) -> F32 {
  if is_rigid { @from.size() } else { @size() }
}
