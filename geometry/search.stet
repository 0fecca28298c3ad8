// Searches two outlines' trees for their first contact.
//
// Edges that start apart can only come to touch when an end of one meets the other. So it's enough
// to try corners against edges, and to look at the very start for edges that cross, or for one
// outline inside the other.

must only panic explicitly

import masks
import ../exact/forms { Fraction }
import ../exact/times { Tick, Time, deadline, ticks_per_move }
import ./bounds { Bounds }
import ./hits { Hit, Touch }
import ./nesting { nesting }
import ./outlines { Feature, Outline, children_of, has_room_for, leaf_of, root_of }
import ./rows { first_key, is_within, key_after, key_of, no_key, row_size, slot_of }
import ./tiles { Meetings, Tile, real_lanes }
import ./trees { Node, group_size, leaf_size }
import ./ties { first_at_start, first_of_ties }

pub type Contact {
  pub readonly time: Time,
  // The last multiple of 1/2^30 that's strictly before the time, or 0 if the time is 0.
  pub readonly safe_time: Fraction,
  // If several pairs of features touch at that time, this is one of them.
  pub readonly touch: Touch,
}
  // Stopping at the safe time never goes past the contact, and stops short of it if it can.
  claim @safe_time.numerator >= 0 and @time.order(@safe_time.numerator, @safe_time.denominator) >= 0
  claim if @time.order(0, 1) != 0 {
    @time.order(@safe_time.numerator, @safe_time.denominator) > 0
  }
  // It gives up no more than 1/2^30 of the move.
  claim @safe_time.denominator == 1 << 30 and @time.order(@safe_time.numerator + 1, 1 << 30) <= 0

// Looks for the first contact between one outline and any of several obstacles.
pub type Search {
  // Nothing that happens after this is of interest.
  pub readonly limit: Tick = ticks_per_move,
  // The obstacle that's being searched.
  index: Size = 0,
  best: Best? = none,
  // All the best obstacle's hits at the best time, or none if the best cause is the only one.
  ties: List<Hit> = [],
  // Without this, one hit at time zero is enough.
  needs_every_tie: Bool = false,
}

data Best { index: Size, time: Time, cause: Cause }

// Edges touch, or else one outline starts inside the other.
type Cause = edges(Hit) | nested(Touch)

pub fn Search.new() -> Search { Search {} }

pub fn first_contact(first: Outline, second: Outline) -> Contact? {
  var search = Search {}
  search.try_obstacle(first, second, 0)
  search.contact(first, second)
}

pub fn first_touches(first: Outline, second: Outline) -> List<Touch> {
  var search = Search { needs_every_tie: true }
  search.try_obstacle(first, second, 0)
  best = search.best else return []
  if search.ties.is_empty() { return [best.cause.touch(first, second, best.time)] }

  var touches = search.ties.map(hit => hit.touch(first, second, best.time))
  touches.sort_by(touch => (rank(touch.first), rank(touch.second)))
  touches.dedup()
  touches
}

// A feature's place on the way around its outline.
fn rank(feature: Feature) -> (Int, Int) {
  match feature {
    :corner(i) => (i, 0)
    :edge(i) => (i, 1)
    :interior => (-1, 0)
  }
}

pub inline fn Search.try_obstacle(edit self, first: Outline, second: Outline, index: Size) {
  if is_within(key_of(first.bounds.earliest_entries([second.bounds])[0], 0), @limit) {
    @try_near_obstacle(first, second, index)
  }
}

// The same, for a caller that has already found that their boxes may meet by the limit.
pub simd fn Search.try_near_obstacle(edit self, first: Outline, second: Outline, index: Size) {
  @index = index
  if @is_settled() or has_room_for(second, first.bounds, @limit) { return }

  nested = nesting(first, second)
  if nested is some(touch) {
    @record(Time.zero(), :nested(touch))
    if @is_settled() { return }
  }

  (a, b) = (root_of(first), root_of(second))
  if a.height + b.height == 0 {
    @try_leaves(first, 0, second, 0, may_cross: first.bounds.from.meets(second.bounds.from))
  } else {
    @split(first, a, first.bounds, second, b, second.bounds)
  }
}

pub fn Search.best_index(self) -> Size? { @best?.index }

// The contact with the best obstacle, which the caller passes back in.
pub inline fn Search.contact(edit self, first: Outline, second: Outline) -> Contact? {
  best = try @best
  var time = best.time, cause = best.cause
  if time.is_zero() {
    if first_at_start(first, second) is some(hit) { cause = :edges(hit) }
  } else if not @ties.is_empty() {
    // An equal time from another quadratic may round to another float, so it's this hit's own.
    hit = first_of_ties(first, second, edit @ties, proof_only(time))
    if cause != :edges(hit) {
      time = hit.time(first, second, @limit) else panic("it's a tie")
    }

    cause = :edges(hit)
  }

  Contact { time, safe_time: time.safe_time(), touch: cause.touch(first, second, time) }
}

fn Cause.touch(self, first: Outline, second: Outline, time: Time) -> Touch {
  match self {
    :edges(hit) => hit.touch(first, second, time)
    :nested(touch) => touch
  }
}

// Searches beneath two nodes, which aren't both leaves.
// allow(deep-input): each call goes one level down a balanced tree.
simd fn Search.split(
  edit self,
  first: Outline,
  a: Node,
  a_bounds: Bounds,
  second: Outline,
  b: Node,
  b_bounds: Bounds,
) {
  require a.height + b.height > 0
  decreases a.height + b.height

  // Splitting the larger box keeps the two alike in size, which is when they rule out the most.
  is_larger = a_bounds.from.extent() >= b_bounds.from.extent()
  splits_first = (b.height == 0) | ((a.height > 0) & is_larger)
  children = if splits_first { children_of(first, a) } else { children_of(second, b) }
  other = if splits_first { b_bounds } else { a_bounds }
  var keys = [no_key; group_size]
  entries = other.earliest_entries(children)
  for k in 0..group_size { keys[k] = key_of(entries[k], k) }

  // The child that's reached soonest goes first, since a contact there may rule out the others.
  var key = first_key(keys)
  for _ in 0..group_size {
    if not is_within(key, @limit) or @is_settled() { break }
    slot = slot_of(key) % group_size
    may_cross = is_within(key, 0)
    if splits_first {
      child = a.child(slot, first.corner_count())
      if child.height + b.height == 0 {
        @try_leaves(first, child.index, second, b.index, may_cross)
      } else {
        @split(first, child, children[slot], second, b, b_bounds)
      }
    } else {
      child = b.child(slot, second.corner_count())
      if a.height + child.height == 0 {
        @try_leaves(first, a.index, second, child.index, may_cross)
      } else {
        @split(first, a, a_bounds, second, child, children[slot])
      }
    }

    key = key_after(keys, key)
  }
}

simd fn Search.try_leaves(
  edit self,
  first: Outline,
  a: Size,
  second: Outline,
  b: Size,
  may_cross: Bool,
) {
  (i, j) = (leaf_size * a, leaf_size * b)
  real = real_lanes(first.corner_count() - i, second.corner_count() - j)
  if may_cross {
    var lanes = u64(Tile(leaf_of(first, a), leaf_of(second, b)).possible_crossings() & real)
    while lanes != 0 {
      lane = masks.first_set_bit(lanes)
      @try_hit(first, second, Hit { first: i + lane / 4, second: j + lane % 4, way: :crossing })
      lanes = masks.clear_first_set_bit(lanes)
    }
  }

  // The soonest is nearly always a real hit, and then rules out all but its ties.
  Meetings { possible, keys } = Tile(leaf_of(first, a), leaf_of(second, b)).meetings(@limit)
  var slots = possible & (real | (real << row_size))
  if slots == 0 { return }

  var slot = slot_of(first_key(keys)) % 32
  for _ in 0..keys.size {
    if ((slots >> slot) & 1) == 1 {
      way: hits.Way = if slot < row_size { :first_corner } else { :second_corner }
      @try_hit(first, second, Hit { first: i + slot / 4 % 4, second: j + slot % 4, way })
    }

    slots &= ~(u32(1) << slot) & masks.bitmask_x32(k => is_within(keys[k], @limit))
    if slots == 0 { break }
    slot = masks.first_set_bit(slots)
  }
}

inline fn Search.try_hit(edit self, first: Outline, second: Outline, hit: Hit) {
  if hit.time(first, second, @limit) is some(time) { @record(time, :edges(hit)) }
}

// Whether nothing about this obstacle could change the answer.
fn Search.is_settled(self) -> Bool {
  @limit == 0 and not @needs_every_tie and @best is some(best) and best.index <= @index
}

fn Search.record(edit self, time: Time, cause: Cause) {
  if @best is some(best) {
    order = time.compare(best.time)
    if order > 0 or (order == 0 and @index > best.index) { return }
    if order == 0 and @index == best.index {
      if @ties.is_empty() and best.cause is :edges(earlier) { @ties.push(earlier) }
      if cause is :edges(later) { @ties.push(later) }
      return
    }
  }

  @best = Best { index: @index, time, cause }
  @ties.clear()
  @limit = deadline(time)
}
