// Searches two outlines' trees for their first contact.
//
// Edges that start apart can only come to touch when an end of one meets the other. So it's enough
// to try corners against edges, and to look at the very start for edges that cross, or for one
// outline inside the other.
//
// A search may keep a gap. It then widens the first outline's boxes, and finds the first approach.

must only panic explicitly

part proofs/search

import masks { Lane32 }
import ../exact/instants { Instant }
import ../exact/times { Tick, Time, deadline, is_up_to, ticks_per_move }
import ./bounds { Bounds }
import ./contacts { Contact, are_touches_at, is_met_by }
import ./hits { Hit, Touch }
import ./motions { Gap }
import ./nesting { are_nested, nested_boxes_meet, nested_or_hit, nesting }
import ./outlines {
  Outline, bounds_of_edge, widened_bounds, children_of, stays_in_clearing, leaf_of, root_of,
}
import ./rows {
  Key, Slot, count_rises, is_next, early_key_is_within, late_key_is_beyond, first_key, is_within,
  key_after, key_of, no_key, row_size, slot_of,
}
import ./shadows { are_parted, are_surely_apart, parts_edges }
import ./tiles { Meetings, Tile, is_meeting, real_lanes }
import ./touching { is_in_move }
import ./trees { Group, Node, ancestor, edge_of, group_size, leaf_size, node_count }
import ./ties { first_at_start, first_of_ties }

// Every corner may meet every edge at once, so a search only keeps this many ties.
const max_ties = 1024

// Looks for the first contact between one outline and any of several obstacles.
pub type Search {
  // Nothing that happens after this is of interest.
  pub readonly limit: Tick = ticks_per_move,
  // The obstacle that's being searched.
  index: Size = 0,
  best: Best? = none,
  // The best obstacle's hits at the best time, or none if the best cause is the only one.
  ties: List<Hit> = [],
  // Without this, one hit at time zero is enough, and ties that won't be named may be dropped.
  needs_every_tie: Bool = false,
  pub readonly gap: Gap,
  mover: ProofOnly<Outline>,
  obstacles: ProofOnly<List<Outline>>,
}
  claim @mover.fits(@gap)
  // Any pair of features will do for an approach, so it keeps no ties.
  claim @gap == 0 or (@ties.is_empty() and not @needs_every_tie)
  claim @limit == if @best is some(best) { deadline(best.time) } else { ticks_per_move }
  // Its memory doesn't grow with the outlines, unless the ties are the answer.
  claim @needs_every_tie or @ties.size <= max_ties
  // The best and its ties really happen.
  claim @best is not none or @ties.is_empty()
  claim if @best is some(best) {
    best.index < @obstacles.size
      and best.cause.is_true(@mover, @obstacles[best.index], best.time.instant(), @gap)
      and every hit in @ties {
        hit.happens(@mover, @obstacles[best.index], best.time.instant(), 0)
      }
  }

data Best { index: Size, time: Time, cause: Cause }

// Edges touch, or else one outline starts inside the other.
type Cause = edges(Hit) | nested(Touch)

pub fn Search.new(
  mover: ProofOnly<Outline>,
  obstacles: ProofOnly<List<Outline>>,
  gap: Gap = 0,
) -> Search {
  proved require mover.fits(gap)
  claim result.is_among(mover, obstacles)
    and result.gap == gap
    and result.best_index() is none
    and not result.needs_every_tie

  Search { gap, mover, obstacles }
}

pub inline fn Search.try_obstacle(edit self, first: Outline, second: Outline, index: Size) {
  proved require @is_for(first, second, index)
  claim @follows_with(old self, index) and @has_tried(index)

  bounds = widened_bounds(first, @gap)
  prove every event: Event {
    if event.happens(first, second, @gap) and not @has_seen(event) {
      is_within(key_of(bounds.earliest_entry(second.bounds), 0), @limit)
    }
  } by {
    event.joins_bounds(first, second, @gap)
    @is_still_open(event)
    entry_makes_key(bounds, second.bounds, 0, event.at)
  }

  if is_within(key_of(bounds.earliest_entries([second.bounds])[0], 0), @limit) {
    @try_near_obstacle(first, second, index)
  }
}

// The same, for a caller that has already found that their boxes may meet by the limit.
pub simd fn Search.try_near_obstacle(edit self, first: Outline, second: Outline, index: Size) {
  proved require @is_for(first, second, index)
  claim @follows_with(old self, index) and @has_tried(index)

  @index = index
  bounds = widened_bounds(first, @gap)
  prove every event: Event { @has_seen(event) == (old self).has_seen(event) }

  prove every event: Event {
    if event.index == index and event.happens(first, second, @gap) and not @has_seen(event) {
      not @is_settled() and not stays_in_clearing(second, bounds, @limit)
    }
  } by {
    @is_still_open(event)
    event.is_outside_clearing(first, second, @limit, @gap)
  }

  if @is_settled() or stays_in_clearing(second, bounds, @limit) { return }

  nested = nesting(first, second)
  if nested is some(touch) {
    @record(first, second, Time.zero(), :nested(touch))
    prove every event: Event {
      if event.index == index
          and event.happens(first, second, @gap)
          and (event.hit is none or @is_settled()) {
        @has_seen(event)
      }
    } by {
      @is_still_open(event)
      Time.zero().instant().is_by_across(event.at, 0, 1)
    }

    if @is_settled() { return }
  }

  (a, b) = (root_of(first), root_of(second))
  prove every event: Event {
    if event.index == index and event.happens(first, second, @gap) and event.hit is not none {
      event.is_beneath(index, first, a, second, b, @gap)
        and (not event.is_crossing() or first.bounds.from.meets(second.bounds.from))
    }
  } by {
    event.starts_at_roots(first, second, @gap)
  }

  if a.height + b.height == 0 {
    @try_leaves(first, 0, second, 0, may_cross: first.bounds.from.meets(second.bounds.from))
  } else {
    @split(first, a, first.bounds, second, b, second.bounds)
  }
}

pub fn Search.best_index(self) -> Size? { @best?.index }

// The contact with the best obstacle, which the caller passes back in.
pub inline fn Search.contact(edit self, first: Outline, second: Outline) -> Contact? {
  proved require if @best_index() is some(index) { @is_for(first, second, index) }
  claim (old self).gives(result)
  claim if result is some(contact) { contact.is_real(first, second, old @gap) }

  best = try @best
  proof { best.time.has_tick() }

  var time = best.time, cause = best.cause
  if time.is_zero() {
    proof starts_alike(first, second, time)
    if first_at_start(first, second) is some(hit) {
      proof hit.is_within_gap(first, second, time.instant(), @gap)
      cause = :edges(hit)
    }
  } else if not @ties.is_empty() {
    // An equal time from another quadratic may round to another float, so it's this hit's own.
    hit = first_of_ties(first, second, edit @ties, proof_only(time))
    if cause != :edges(hit) { time = hit.time(first, second, @limit) else never }

    cause = :edges(hit)
  }

  Contact(time, cause.touch(first, second, time, @gap))
}

// Searches the one obstacle again, now that the time is known, and keeps every hit at that time.
pub inline fn Search.find_every_tie(edit self, first: Outline, second: Outline) {
  proved require @is_for(first, second, 0), @gap == 0
  claim @is_among(old @mover, old @obstacles) and @gap == 0 and @has_tried(0) and @needs_every_tie

  @needs_every_tie = true
  @try_obstacle(first, second, 0)
}

// The touches at the best time, in no order, and perhaps with some repeated.
pub inline fn Search.touches(self, first: Outline, second: Outline) -> List<Touch> {
  proved require @is_for(first, second, 0), @obstacles.size == 1, @gap == 0, @has_tried(0)
  proved require @needs_every_tie or @best_index() is none
  claim result.is_empty() == (@best_time() is none)
  claim if @best_time() is some(time) {
    is_in_move(time.instant()) and are_touches_at(result, first, second, time.instant())
  }

  best = @best else return []
  spec t = best.time.instant()
  prove every touch: Touch {
    if touch.is_of_edges(first, second, t, 0) { @lists(touch.hit()) }
  } by {
    @lists_touch(first, second, touch)
  }

  proof best.time.has_tick()
  if @ties.is_empty() {
    only = best.cause.touch(first, second, best.time, 0)
    prove are_touches_at([only], first, second, t)
    return [only]
  }

  touches = @ties.map(hit => hit.touch(first, second, best.time))
  prove every touch: Touch { touches.has(touch) == touch.is_of_edges(first, second, t, 0) }
  prove touches.has(touches[0]) and touches[0].is_of_edges(first, second, t, 0)
  touches
}

fn Cause.touch(self, first: Outline, second: Outline, time: Time, gap: Gap) -> Touch {
  proved require @is_true(first, second, time.instant(), gap)

  match self {
    :edges(hit) => hit.touch(first, second, time, gap)
    :nested(touch) => touch
  }
}

// Searches beneath two nodes, which aren't both leaves.
// allow(deep-input): each call goes one level down a balanced tree.
simd fn Search.split(
  edit self,
  first: Outline,
  a: Node,
  a_bounds: Bounds,
  second: Outline,
  b: Node,
  b_bounds: Bounds,
) {
  require a.height + b.height > 0
  proved require @is_for(first, second, @index),
    first.has_node(a, a_bounds),
    second.has_node(b, b_bounds)
  decreases a.height + b.height
  claim @goes_on_from(old self)
  claim every event: Event {
    if event.is_beneath(@index, first, a, second, b, @gap) { @has_seen(event) }
  }

  proof first.box_fits(a.height, a.index, @gap)
  if @gap > 0 and not @may_gain(a_bounds.widened(@gap), b_bounds) {
    prove every event: Event {
      if event.is_beneath(@index, first, a, second, b, @gap) { @has_seen(event) }
    } by {
      if event.hit is some(hit) {
        joins_nodes(hit, first, a.height, second, b.height, event.at, @gap)
      }
    }

    return
  }

  // Splitting the larger box keeps the two alike in size, which is when they rule out the most.
  is_larger = a_bounds.from.extent() >= b_bounds.from.extent()
  splits_first = (b.height == 0) | ((a.height > 0) & is_larger)
  children = if splits_first { children_of(first, a) } else { children_of(second, b) }
  other = if splits_first { b_bounds } else { a_bounds.widened(@gap) }
  spec (outline, node, margin) = if splits_first { (first, a, @gap) } else { (second, b, Gap(0)) }

  prove every k in 0..group_size { children[k].fits(margin) } by {
    outline.box_fits(node.height - 1, group_size * node.index + k, margin)
  }

  var keys = [no_key; group_size]
  entries = if @gap > 0 and splits_first {
    other.earliest_entries(widened_group(children, @gap))
  } else {
    other.earliest_entries(children)
  }

  for k in 0..group_size { keys[k] = key_of(entries[k], k) }

  prove every k in 0..group_size { keys[k] == child_key(outline, node, k, margin, other) }
  prove every event: Event {
    if event.is_beneath(@index, first, a, second, b, @gap) {
      is_key_for(keys[event.child_slot(splits_first, a, b)], event.at)
    }
  } by {
    event.has_child_key(first, a, second, b, splits_first, @gap)
  }

  // The child that's reached soonest goes first, since a contact there may rule out the others.
  var key = first_key(keys)
  spec var done = 0
  for _taken in 0..group_size {
    invariant @goes_on_from(old self) and is_next(keys, group_size, _taken, done, key)
    invariant every event: Event {
      if event.is_beneath(@index, first, a, second, b, @gap)
          and keys[event.child_slot(splits_first, a, b)] < done {
        @has_seen(event)
      }
    }

    prove every event: Event {
      if event.is_beneath(@index, first, a, second, b, @gap) and not @has_seen(event) {
        is_within(key, @limit) and not @is_settled()
      }
    } by {
      @is_still_open(event)
    }

    if not is_within(key, @limit) or @is_settled() { break }
    slot = slot_of(key) % group_size
    may_cross = is_within(key, 0)
    prove keys[slot] == key
    proof child_is_real(outline, node, slot, margin, other, @limit)
    prove every event: Event {
      if event.is_beneath(@index, first, a, second, b, @gap)
          and event.child_slot(splits_first, a, b) == slot {
        may_cross or not event.is_crossing()
      }
    } by {
      event.crosses_at_start(first, second, @gap)
    }

    if splits_first {
      child = a.child(slot, first.corner_count())
      if child.height + b.height == 0 {
        @try_leaves(first, child.index, second, b.index, may_cross)
      } else {
        @split(first, child, children[slot], second, b, b_bounds)
      }
    } else {
      child = b.child(slot, second.corner_count())
      if a.height + child.height == 0 {
        @try_leaves(first, a.index, second, child.index, may_cross)
      } else {
        @split(first, a, a_bounds, second, child, children[slot])
      }
    }

    proof count_rises(keys, group_size, done, max(done, key + 1), slot)
    spec done = max(done, key + 1)
    key = key_after(keys, key)
  }
}

inline fn widened_group(group: Group, gap: Gap) -> Group {
  proved require every k in 0..group_size { group[k].fits(gap) }
  claim every k in 0..group_size { result[k] == group[k].widened(gap) }

  var widened = group
  for k in 0..group_size { widened[k] = group[k].widened(gap) }
  widened
}

simd fn Search.try_leaves(
  edit self,
  first: Outline,
  a: Size,
  second: Outline,
  b: Size,
  may_cross: Bool,
) {
  proved require @is_for(first, second, @index)
  proved require leaf_size * a < first.corner_count(), leaf_size * b < second.corner_count()
  claim @goes_on_from(old self)
  claim every event: Event {
    if event.is_between(@index, first, a, second, b, @gap)
        and (may_cross or not event.is_crossing()) {
      @has_seen(event)
    }
  }

  if @gap > 0 { return @try_leaves_with_gap(first, a, second, b) }

  (i, j) = (leaf_size * a, leaf_size * b)
  real = real_lanes(first.corner_count() - i, second.corner_count() - j)
  if may_cross {
    var lanes = u64(Tile(leaf_of(first, a), leaf_of(second, b)).possible_crossings() & real)
    prove every event: Event {
      if event.is_between(@index, first, a, second, b, @gap) and event.is_crossing() {
        has_bit(lanes, event.tile_slot())
      }
    } by {
      event.is_in_tile(first, a, second, b, 0)
    }

    while lanes != 0 {
      invariant every k in 0..64 {
        if has_bit(lanes, k) { k < row_size and has_bit(real, k) }
      }

      invariant every event: Event {
        if event.is_between(@index, first, a, second, b, @gap) and event.is_crossing() {
          has_bit(lanes, event.tile_slot()) or @has_seen(event)
        }
      }

      lane = masks.first_set_bit(lanes)
      @try_hit(first, second, Hit { first: i + lane / 4, second: j + lane % 4, way: :crossing })
      lanes = masks.clear_first_set_bit(lanes)
    }
  }

  // The soonest is nearly always a real hit, and then rules out all but its ties.
  Meetings { possible, keys } = Tile(leaf_of(first, a), leaf_of(second, b)).meetings(@limit)
  var slots = possible & (real | (real << row_size))
  prove every event: Event {
    if event.is_between(@index, first, a, second, b, @gap)
        and not event.is_crossing()
        and not @has_seen(event) {
      has_bit(slots, event.tile_slot()) and is_key_for(keys[event.tile_slot()], event.at)
    }
  } by {
    @is_still_open(event)
    event.is_in_tile(first, a, second, b, @limit)
  }

  if slots == 0 { return }

  var slot = slot_of(first_key(keys)) % 32
  spec soonest = slot
  for _taken in 0..keys.size {
    invariant @goes_on_from(old self) and 0 <= slot < 32
    invariant if _taken == 0 {
      slot == soonest
    } else {
      is_slot_after(slots, soonest, _taken, slot)
    }

    invariant every k in 0..32 {
      if has_bit(slots, k) { has_bit(real, k % row_size) }
    }

    invariant every event: Event {
      if event.is_between(@index, first, a, second, b, @gap) and not @has_seen(event) {
        if event.is_crossing() {
          not may_cross
        } else {
          has_bit(slots, event.tile_slot()) and is_key_for(keys[event.tile_slot()], event.at)
        }
      }
    }

    if ((slots >> slot) & 1) == 1 {
      way: hits.Way = if slot < row_size { :first_corner } else { :second_corner }
      @try_hit(first, second, Hit { first: i + slot / 4 % 4, second: j + slot % 4, way })
    }

    prove every event: Event {
      if event.is_between(@index, first, a, second, b, @gap)
          and not event.is_crossing()
          and not @has_seen(event) {
        event.tile_slot() != slot and is_within(keys[event.tile_slot()], @limit)
      }
    } by {
      @is_still_open(event)
    }

    slots &= ~(u32(1) << slot) & masks.bitmask_x32(k => is_within(keys[k], @limit))
    if slots == 0 { break }
    slot = masks.first_set_bit(slots)
  }
}

// A tile knows nothing of gaps, so this goes by shadows, and by the boxes around single edges.
simd fn Search.try_leaves_with_gap(edit self, first: Outline, a: Size, second: Outline, b: Size) {
  proved require @is_for(first, second, @index), @gap > 0
  proved require leaf_size * a < first.corner_count(), leaf_size * b < second.corner_count()
  claim @goes_on_from(old self)
  claim every event: Event {
    if event.is_between(@index, first, a, second, b, @gap) { @has_seen(event) }
  }

  (one, other) = (leaf_of(first, a), leaf_of(second, b))
  prove every event: Event {
    if event.is_between(@index, first, a, second, b, @gap) { not are_parted(one, other, @gap) }
  } by {
    event.joins_shadows(first, a, second, b, @gap)
  }

  if are_surely_apart(one, other, @gap) { return }

  var boxes = [Bounds.empty(); leaf_size]
  for k in 0..leaf_size { boxes[k] = bounds_of_edge(second, leaf_size * b + k) }
  prove every k in 0..leaf_size { boxes[k] == bounds_of_edge(second, leaf_size * b + k) }
  for i in leaf_size * a..min(leaf_size * (a + 1), first.corner_count()) {
    proof first.edge_fits(i, @gap)
    (edge, box) = (edge_of(one, i % leaf_size), bounds_of_edge(first, i).widened(@gap))
    entries = box.earliest_entries(boxes)
    for k in 0..min(leaf_size, second.corner_count() - leaf_size * b) {
      invariant every event: Event {
        if event.is_between(@index, first, a, second, b, @gap)
            and event.is_before_edges(i, leaf_size * b + k) {
          @has_seen(event)
        }
      }

      j = leaf_size * b + k
      prove every event: Event {
        if event.is_of_edges(@index, first, i, second, j, @gap) and not @has_seen(event) {
          box.meets_at(boxes[k], event.at)
            and is_within(key_of(entries[k], 0), @limit)
            and not are_parted(edge, edge_of(other, k), @gap)
        }
      } by {
        @is_still_open(event)
        event.joins_edges(first, bounds_of_edge(first, i), second, boxes[k], @gap)
        event.joins_shadows(first, a, second, b, @gap)
      }

      if is_within(key_of(entries[k], 0), @limit)
          and not are_surely_apart(edge, edge_of(other, k), @gap)
          and @may_gain(box, boxes[k]) {
        @try_edges(first, i, second, j)
      }
    }
  }
}

inline fn Search.try_edges(edit self, first: Outline, i: Size, second: Outline, j: Size) {
  proved require @is_for(first, second, @index), i < first.corner_count(), j < second.corner_count()
  claim @goes_on_from(old self)
  claim every event: Event {
    if event.is_of_edges(@index, first, i, second, j, @gap) { @has_seen(event) }
  }

  @try_hit(first, second, Hit { first: i, second: j, way: :crossing })
  @try_hit(first, second, Hit { first: i, second: j, way: :first_corner })
  @try_hit(first, second, Hit { first: i, second: j, way: :second_corner })
}

inline fn Search.try_hit(edit self, first: Outline, second: Outline, hit: Hit) {
  proved require @is_for(first, second, @index), hit.is_in(first, second)
  claim @goes_on_from(old self)
  claim every event: Event {
    if event.index == @index and event.hit == hit and hit.happens(first, second, event.at, @gap) {
      @has_seen(event)
    }
  } by {
    (old self).is_still_open(event)
  }

  if hit.time(first, second, @limit, @gap) is some(time) {
    @record(first, second, time, :edges(hit))
  }
}

// Whether two boxes meet soon enough to change an approach. A wide gap brings many edges within it
// at once, and floats can't tell those ties from a gain.
fn Search.may_gain(self, box: Bounds, other: Bounds) -> Bool {
  proved require not @needs_every_tie
  claim every event: Event {
    if event.index == @index and is_in_move(event.at) and box.meets_at(other, event.at) {
      result or @has_seen(event)
    }
  } by {
    if box.entry(other) is some(entry) and @best is some(best) {
      entry.lies_between(best.time, event.at)
    }
  }

  entry = box.entry(other) else return false
  best = @best else return true
  best.index > @index or entry.is_before_time(best.time)
}

// Whether nothing about this obstacle could change the answer.
fn Search.is_settled(self) -> Bool {
  @limit == 0 and not @needs_every_tie and @best is some(best) and best.index <= @index
}

fn Search.record(edit self, first: Outline, second: Outline, time: Time, cause: Cause) {
  proved require @is_for(first, second, @index), cause.is_true(first, second, time.instant(), @gap)
  claim every event: Event {
    if (old self).has_seen(event) or event.is_covered_by(@index, time, cause) { @has_seen(event) }
  } by {
    event.orders_times(time, old @best)
  }

  claim @goes_on_from(old self)

  if @best is some(best) {
    order = time.compare(best.time)
    if order > 0 or (order == 0 and @index > best.index) { return }
    if order == 0 and @index == best.index {
      if @gap > 0 { return }
      proof if cause is :edges(hit) {
        hit.happens_alike(first, second, time.instant(), best.time.instant())
      }

      if @ties.size == max_ties and not @needs_every_tie {
        @ties = [first_of_ties(first, second, edit @ties, proof_only(best.time))]
      }

      if @ties.is_empty() and best.cause is :edges(earlier) { @ties.push(earlier) }
      if cause is :edges(later) { @ties.push(later) }
      return
    }
  }

  @best = Best { index: @index, time, cause }
  @ties.clear()
  @limit = deadline(time)
}
