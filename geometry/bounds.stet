// Moving boxes, which rule out most pairs of edges before any quadratic is made.
//
// A box's sides move steadily from where they are at the start to where they are at the end. So if
// it holds some points at both of those times, it holds them all the way.

must only panic explicitly

part proofs/bounds, proofs/entries

import ../exact/instants { Instant, Polynomial, line }
import ../exact/roots { Quadratic }
import ../exact/signs { product_sign, signs_multiply, signum }
import ../exact/times { Tick, Time, is_up_to, sign_at, ticks_per_move }
import ./motions { Corner, Gap, Motion, Position, max_coordinate }
import ./rows { greater, horizon, is_early, is_late, lesser, slack, too_late }
import ./touching { are_crossed, offset_x, offset_y, is_in_move, is_near_edge, leftness, less }

// A coordinate in half the space, so that a node of a tree takes 32 bytes. An empty box has the
// least of these on every side.
type Reach = i32 where -empty_distance <= it <= max_coordinate
type Limit = i32 where -max_coordinate <= it <= empty_distance
type Overlap = i32 where -max_separation <= it <= 2 * max_coordinate

// How far a side of one box is short of the side of another that faces it.
type Separation = Int where -max_separation <= it <= max_separation

// Right, up, left or down.
type Side = Int where 0 <= it < 4
pub type Lane8 = Int where 0 <= it < 8

// An empty box's sides are so far out of range that no float's rounding can bring a box to them.
const empty_distance = max_coordinate + max_coordinate / 100
const max_separation = 2 * empty_distance

// How far it reaches right, up, left and down, so the last two are negated coordinates. That makes
// a union one vector instruction.
pub type Rectangle { reaches: [Reach; 4] }
pub data Bounds { from: Rectangle, to: Rectangle }

// A moving box, made ready for finding when it enters many still ones, with no division.
pub type Probe {
  // Where its sides are, as reaches of the sides that would just meet them.
  sides: [Limit; 4],
  // A separation times the first is the time at which it closes. For a side that moves away, a
  // separation times the second is the time at which it opens, and for any other the third is too
  // late to matter.
  closing: [F32; 4],
  opening: [F32; 4],
  lasting: [F32; 4],
}

// The time at which a separation closes or opens: distance / speed.
pub type Crossing { distance: Distance, speed: Speed }

type Distance = Int where 0 <= it <= max_separation
type Speed = Int where 0 < it <= 2 * max_separation

pub inline fn Bounds.of(corner: Corner) -> Bounds {
  claim result.has(corner.motion())

  Bounds.spanning(corner, corner)
}

// The box with these as its bottom left and top right corners.
pub inline fn Bounds.spanning(least: Corner, greatest: Corner) -> Bounds {
  var negated = least.at
  for k in 0..4 { negated[k] = -least.at[k] }
  Bounds {
    from: Rectangle { reaches: [greatest.at[0], greatest.at[1], negated[0], negated[1]] },
    to: Rectangle { reaches: [greatest.at[2], greatest.at[3], negated[2], negated[3]] },
  }
}

pub inline fn Bounds.still(box: Rectangle) -> Bounds { Bounds { from: box, to: box } }

// A box that nothing ever meets.
pub inline fn Bounds.empty() -> Bounds { Bounds.still(Rectangle { reaches: [-empty_distance; 4] }) }

pub inline fn Bounds.union(self, other: Bounds) -> Bounds {
  claim result.includes(self) and result.includes(other)

  Bounds { from: @from.union(other.from), to: @to.union(other.to) }
}

pub inline fn Bounds.sweep(self) -> Rectangle { @from.union(@to) }

// The box with a margin all around it. An empty one stays empty.
pub inline fn Bounds.widened(self, gap: Gap) -> Bounds {
  proved require @fits(gap)
  claim result.includes(self) and result == @with_margin(gap)

  if gap == 0 { self } else { Bounds { from: @from.widened(gap), to: @to.widened(gap) } }
}

inline fn Rectangle.widened(self, gap: Gap) -> Rectangle {
  // With only a `proved require`, each sum would keep a guard, and they wouldn't be one vector.
  require @margin_fits(gap)
  proved require @margin_fits(gap)

  var reaches = @reaches
  for k in 0..4 {
    reaches[k] = @reaches[k] + if @reaches[k] < -max_coordinate { 0 } else { i32(gap) }
  }

  Rectangle { reaches }
}

// Whether a margin around it stays in range.
pub inline fn Rectangle.margin_fits(self, gap: Gap) -> Bool {
  max(max(@reaches[0], @reaches[1]), max(@reaches[2], @reaches[3])) + gap <= max_coordinate
}

// The first time at which two boxes share a point, or none if they never do.
pub fn Bounds.entry(self, other: Bounds) -> Crossing? {
  claim every t: Instant {
    if is_in_move(t) and @meets_at(other, t) {
      result is some(found) and t.order(found.distance, found.speed) >= 0
    }
  }

  before = separations(@from, other.from)
  after = separations(@to, other.to)

  // The boxes overlap from when the last separation closes until the first one opens.
  var entry = Crossing { distance: 0, speed: 1 }, exit = Crossing { distance: 1, speed: 1 }
  for i in 0..4 {
    invariant every t: Instant {
      if is_in_move(t) and @meets_at(other, t) { is_from_to(t, entry, exit) }
    }

    prove every t: Instant {
      if is_in_move(t) and @meets_at(other, t) { is_in_span(t, before[i], after[i]) }
    } by {
      @side_has_span(other, i, t)
    }

    if before[i] > 0 {
      if after[i] > 0 { return none }
      closes = Crossing { distance: before[i], speed: before[i] - after[i] }
      if entry.is_before(closes) { entry = closes }
    } else if after[i] > 0 {
      opens = Crossing { distance: -before[i], speed: after[i] - before[i] }
      if opens.is_before(exit) { exit = opens }
    }
  }

  prove every t: Instant {
    if is_from_to(t, entry, exit) { not exit.is_before(entry) }
  } by {
    t.passes(entry.distance, entry.speed, exit.distance, exit.speed)
  }

  if exit.is_before(entry) { none } else { entry }
}

// For each of some boxes, a float that isn't after this one's entry into it.
pub inline fn Bounds.earliest_entries<n>(self, others: [Bounds; n]) -> [F32; n] {
  claim every k in 0..n { identical(result[k], @earliest_entry(others[k])) }

  var closes = [F32(0); 4 * n], opens = [F32(0); 4 * n], entries = [F32(0); n]
  for k in 0..4 * n {
    invariant every j in 0..k {
      identical((closes[j], opens[j]), @times_of(others[j / 4], j % 4))
    }

    before = overlap_of(@from, others[k / 4].from, k % 4)
    after = overlap_of(@to, others[k / 4].to, k % 4)
    (closes[k], opens[k]) = side_times(before, after)
  }

  for k in 0..n {
    invariant every j in 0..k { identical(entries[j], @earliest_entry(others[j])) }

    entry = greater(
      greater(closes[4 * k], closes[4 * k + 1]),
      greater(closes[4 * k + 2], closes[4 * k + 3]),
    )
    exit =
      lesser(lesser(opens[4 * k], opens[4 * k + 1]), lesser(opens[4 * k + 2], opens[4 * k + 3]))
    entries[k] = entry_between(entry, exit)
  }

  entries
}

// How far one of the other box's sides is beyond the side of the box that faces it.
inline fn overlap_of(box: Rectangle, other: Rectangle, side: Side) -> Overlap {
  other.reaches[side] + box.reaches[side ^ 2]
}

// About when the separation of two sides closes, and when it opens.
inline fn side_times(before: Overlap, after: Overlap) -> (F32, F32) {
  // A separation that stays the same counts as closing too slowly to matter.
  speed = F32(before - after) - 1e-9
  time = F32(before) / speed
  (if after < before { 0.0 } else { time }, time + if after < before { 0.0 } else { 1e30 })
}

// The boxes overlap from when the last separation closes until the first one opens.
inline fn entry_between(closes: F32, opens: F32) -> F32 {
  earliest = greater(closes * (1.0 - slack), 0.0)
  earliest + if opens < earliest { too_late } else { 0.0 }
}

pub fn Crossing.is_before_time(self, time: Time) -> Bool {
  claim result == (time.order(@distance, @speed) > 0)

  sign_at(Quadratic { a: 0, b: @speed, c: -@distance }, time) > 0
}

pub fn Crossing.is_before(self, other: Crossing) -> Bool {
  @distance * other.speed < other.distance * @speed
}

// The width plus the height.
pub fn Rectangle.extent(self) -> Int { @right() - @left() + @top() - @bottom() }

pub fn Rectangle.right(self) -> Int { @reaches[0] }
pub fn Rectangle.top(self) -> Int { @reaches[1] }
pub fn Rectangle.left(self) -> Int { -@reaches[2] }
pub fn Rectangle.bottom(self) -> Int { -@reaches[3] }

pub inline fn Rectangle.union(self, other: Rectangle) -> Rectangle {
  var reaches = @reaches
  for k in 0..4 { reaches[k] = max(@reaches[k], other.reaches[k]) }
  Rectangle { reaches }
}

// Two rectangles are apart if any of these is positive.
fn separations(a: Rectangle, b: Rectangle) -> [Separation; 4] {
  [a.left() - b.right(), b.left() - a.right(), a.bottom() - b.top(), b.bottom() - a.top()]
}

pub inline fn Rectangle.meets(self, other: Rectangle) -> Bool {
  claim result == @shares_a_point(other)

  (@reaches[0] >= -other.reaches[2])
    & (@reaches[1] >= -other.reaches[3])
    & (@reaches[2] >= -other.reaches[0])
    & (@reaches[3] >= -other.reaches[1])
}

// What's left of this box when the side that costs the least is moved in, to be clear of another.
pub fn Rectangle.clear_of(self, other: Rectangle) -> Rectangle {
  claim @includes(result) and not result.shares_a_point(other)

  if not @meets(other) { return self }

  var best = Bounds.empty().from, best_area = 0
  for k in 0..4 {
    var rest = self
    rest.reaches[k] = min(@reaches[k], -other.reaches[k ^ 2] - 1)
    area = max(rest.right() - rest.left(), 0) * max(rest.top() - rest.bottom(), 0)
    if area > best_area { (best, best_area) = (rest, area) }
  }

  best
}

// Whether a moving box surely stays within this one until the limit.
pub inline fn Rectangle.holds_until(self, moving: Bounds, limit: Tick) -> Bool {
  claim if result {
    every side in 0..4 { @holds_side_until(moving, side, limit) }
  }

  var does = true
  for k in 0..4 {
    distance = @reaches[k] - moving.from.reaches[k]
    speed = max(moving.to.reaches[k] - moving.from.reaches[k], 0)
    does = does & (F32(distance) >= F32(speed) * horizon(limit))
  }

  does
}

pub inline fn Rectangle.holds(self, other: Rectangle) -> Bool {
  claim result == @includes(other)

  (@reaches[0] >= other.reaches[0])
    & (@reaches[1] >= other.reaches[1])
    & (@reaches[2] >= other.reaches[2])
    & (@reaches[3] >= other.reaches[3])
}

// A bit for each of eight boxes that meets this one. Their overlaps are narrowed to bytes, which
// keeps their signs, so that one instruction tests all four of each.
pub inline fn Rectangle.meets_each(self, box_at: fn(Lane8) -> read Rectangle) -> u8 {
  claim every k in 0..8 { has_bit(result, k) == @shares_a_point(box_at(k)) }

  var overlaps = [i32(0); 32], bytes = [u8(0); 32], words = [u32(0); 8], bits: u8 = 0
  for k in 0..32 {
    overlaps[k] = box_at(k / 4).reaches[k % 4] + @reaches[(k % 4) ^ 2]
  }

  for k in 0..32 { bytes[k] = u8.wrap(i8(overlaps[k].clamp(-128, 127))) }
  for k in 0..8 {
    words[k] = u32(bytes[4 * k])
      | (u32(bytes[4 * k + 1]) << 8)
      | (u32(bytes[4 * k + 2]) << 16)
      | (u32(bytes[4 * k + 3]) << 24)
  }

  for k in 0..8 {
    bits |= if (words[k] & 0x8080_8080) == 0 { u8(1) << k } else { 0 }
  }

  bits
}

pub inline fn Probe.new(bounds: Bounds) -> Probe {
  claim result.is_of(bounds)

  var sides: [Limit; 4] = [0; 4]
  var closing = [F32(0); 4]
  var opening = [F32(0); 4]
  var lasting = [F32(0); 4]
  for k in 0..4 {
    sides[k] = -bounds.from.reaches[k ^ 2]
    (closing[k], opening[k], lasting[k]) =
      paces(bounds.to.reaches[k ^ 2] - bounds.from.reaches[k ^ 2])
  }

  Probe { sides, closing, opening, lasting }
}

// A probe's three floats for a side that moves outward at this speed.
inline fn paces(speed: i32) -> (F32, F32, F32) {
  // A side that stays put counts as too slow to close a separation of one unit.
  pace = 1.0 / (F32(speed) + if F32(speed) == 0.0 { 0.5 } else { 0.0 })
  (greater(pace, 0.0) * (1.0 - slack), lesser(pace, 0.0), if pace > 0.0 { too_late } else { 0.0 })
}

// A float that isn't after the moving box's entry into a still one.
pub inline fn Probe.earliest_entry(self, other: Rectangle) -> F32 {
  var entry: F32 = 0.0, exit = too_late
  for k in 0..4 {
    entry = greater(@closes(other, k), entry)
    exit = lesser(@opens(other, k), exit)
  }

  entry + if entry > exit { too_late } else { 0.0 }
}

inline fn Probe.closes(self, other: Rectangle, side: Side) -> F32 {
  F32(@sides[side] - other.reaches[side]) * @closing[side]
}

inline fn Probe.opens(self, other: Rectangle, side: Side) -> F32 {
  F32(@sides[side] - other.reaches[side]) * @opening[side] + @lasting[side]
}

// The rest is what the claims mean by a box's holding or meeting something.

pub spec fn Rectangle.has(self, point: Position) -> Bool {
  @left() <= point.x <= @right() and @bottom() <= point.y <= @top()
}

pub spec fn Rectangle.includes(self, other: Rectangle) -> Bool {
  @left() <= other.left()
    and other.right() <= @right()
    and @bottom() <= other.bottom()
    and other.top() <= @top()
}

pub spec fn Rectangle.shares_a_point(self, other: Rectangle) -> Bool {
  @left() <= other.right()
    and other.left() <= @right()
    and @bottom() <= other.top()
    and other.bottom() <= @top()
}

pub spec fn Bounds.has(self, point: Motion) -> Bool { @from.has(point.from) and @to.has(point.to) }

pub spec fn Bounds.fits(self, gap: Gap) -> Bool { @from.margin_fits(gap) and @to.margin_fits(gap) }

pub spec fn Bounds.with_margin(self, gap: Gap) -> Bounds {
  if @fits(gap) {
    Bounds { from: @from.with_margin(gap), to: @to.with_margin(gap) }
  } else {
    self
  }
}

spec fn Rectangle.with_margin(self, gap: Gap) -> Rectangle {
  require @margin_fits(gap)

  [a, b, c, d] = @reaches
  Rectangle { reaches: [further(a, gap), further(b, gap), further(c, gap), further(d, gap)] }
}

spec fn further(reach: Reach, gap: Gap) -> Reach {
  require reach + gap <= max_coordinate

  if reach < -max_coordinate { reach } else { reach + i32(gap) }
}

pub spec fn Bounds.includes(self, other: Bounds) -> Bool {
  @from.includes(other.from) and @to.includes(other.to)
}

pub spec fn Bounds.has_at(self, point: Motion, t: Instant) -> Bool {
  t.sign_of(@beyond(point, 0)) >= 0
    and t.sign_of(@beyond(point, 1)) >= 0
    and t.sign_of(@beyond(point, 2)) >= 0
    and t.sign_of(@beyond(point, 3)) >= 0
}

pub spec fn Bounds.meets_at(self, other: Bounds, t: Instant) -> Bool {
  opaque

  t.sign_of(@overlap(other, 0)) >= 0
    and t.sign_of(@overlap(other, 1)) >= 0
    and t.sign_of(@overlap(other, 2)) >= 0
    and t.sign_of(@overlap(other, 3)) >= 0
}

// How far a side is beyond a point, at each time.
spec fn Bounds.beyond(self, point: Motion, side: Side) -> Polynomial {
  steady(
    @from.reaches[side] - reach_of(point.from, side),
    @to.reaches[side] - reach_of(point.to, side),
  )
}

spec fn reach_of(point: Position, side: Side) -> Int {
  match side {
    0 => point.x
    1 => point.y
    2 => -point.x
    else => -point.y
  }
}

// How far a side is beyond the side of the other box that faces it, at each time.
spec fn Bounds.overlap(self, other: Bounds, side: Side) -> Polynomial {
  facing = if side < 2 { side + 2 } else { side - 2 }
  steady(
    @from.reaches[side] + other.from.reaches[facing],
    @to.reaches[side] + other.to.reaches[facing],
  )
}

spec fn steady(from: Int, to: Int) -> Polynomial { line(to - from, from) }

// Whether a side of the moving box is still within this one's at the limit.
spec fn Rectangle.holds_side_until(self, moving: Bounds, side: Side, limit: Tick) -> Bool {
  (from, to) = (moving.from.reaches[side], moving.to.reaches[side])
  (@reaches[side] - from) * ticks_per_move >= max(to - from, 0) * limit
}

pub spec fn Probe.is_of(self, bounds: Bounds) -> Bool {
  opaque

  @has_side(bounds, 0) and @has_side(bounds, 1) and @has_side(bounds, 2) and @has_side(bounds, 3)
}

spec fn Probe.has_side(self, bounds: Bounds, side: Side) -> Bool {
  speed = bounds.to.reaches[side ^ 2] - bounds.from.reaches[side ^ 2]
  @sides[side] == -bounds.from.reaches[side ^ 2]
    and identical((@closing[side], @opening[side], @lasting[side]), paces(speed))
}
