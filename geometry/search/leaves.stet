// Tries the edges of one leaf against those of another. Most of their hits are ruled out, in one
// way for a contact and in another for an approach, and what's left is worked out exactly.

part of search

// Edges can only cross at the start, so `may_cross` is false if their boxes are apart then.
inline fn Search.try_leaves(
  edit self,
  first: Outline,
  a: Size,
  second: Outline,
  b: Size,
  may_cross: Bool,
) {
  proved require @is_for(first, second, @index)
  proved require leaf_size * a < first.corner_count(), leaf_size * b < second.corner_count()
  claim @goes_on_from(old self)
  claim every event: Event {
    if event.is_between(@index, first, a, second, b, @gap)
        and (may_cross or not event.is_crossing()) {
      @has_seen(event)
    }
  }

  match @goal {
    :approach => @try_edge_by_edge(first, a, second, b)
    :contact | :touches => @try_as_tile(first, a, second, b, may_cross)
  }
}

// With no gap, floats try all of the leaves' hits at once.
simd fn Search.try_as_tile(
  edit self,
  first: Outline,
  a: Size,
  second: Outline,
  b: Size,
  may_cross: Bool,
) {
  proved require @is_for(first, second, @index), @gap == 0
  proved require leaf_size * a < first.corner_count(), leaf_size * b < second.corner_count()
  claim @goes_on_from(old self)
  claim every event: Event {
    if event.is_between(@index, first, a, second, b, @gap)
        and (may_cross or not event.is_crossing()) {
      @has_seen(event)
    }
  }

  if may_cross { @try_crossings(first, a, second, b) }
  @try_meetings(first, a, second, b)
}

inline fn Search.try_crossings(edit self, first: Outline, a: Size, second: Outline, b: Size) {
  proved require @is_for(first, second, @index), @gap == 0
  proved require leaf_size * a < first.corner_count(), leaf_size * b < second.corner_count()
  claim @goes_on_from(old self)
  claim every event: Event {
    if event.is_between(@index, first, a, second, b, @gap) and event.is_crossing() {
      @has_seen(event)
    }
  }

  (i, j) = (leaf_size * a, leaf_size * b)
  real = real_lanes(first.corner_count() - i, second.corner_count() - j)
  var lanes = u64(Tile(leaf_of(first, a), leaf_of(second, b)).possible_crossings() & real)
  prove every event: Event {
    if event.is_between(@index, first, a, second, b, @gap) and event.is_crossing() {
      has_bit(lanes, event.tile_slot())
    }
  } by {
    event.is_in_tile(first, a, second, b, 0)
  }

  while lanes != 0 {
    invariant every k in 0..64 {
      if has_bit(lanes, k) { k < row_size and has_bit(real, k) }
    }

    invariant every event: Event {
      if event.is_between(@index, first, a, second, b, @gap) and event.is_crossing() {
        has_bit(lanes, event.tile_slot()) or @has_seen(event)
      }
    }

    (one, other) = edges_in(masks.first_set_bit(lanes))
    @try_hit(first, second, Hit { first: i + one, second: j + other, way: :crossing })
    lanes = masks.clear_first_set_bit(lanes)
  }
}

// The soonest is nearly always a real hit, and then rules out all but its ties.
inline fn Search.try_meetings(edit self, first: Outline, a: Size, second: Outline, b: Size) {
  proved require @is_for(first, second, @index), @gap == 0
  proved require leaf_size * a < first.corner_count(), leaf_size * b < second.corner_count()
  claim @goes_on_from(old self)
  claim every event: Event {
    if event.is_between(@index, first, a, second, b, @gap) and not event.is_crossing() {
      @has_seen(event)
    }
  }

  (i, j) = (leaf_size * a, leaf_size * b)
  real = real_lanes(first.corner_count() - i, second.corner_count() - j)
  Meetings { possible, keys } = Tile(leaf_of(first, a), leaf_of(second, b)).meetings(@limit)
  var slots = possible & real_slots(real)
  prove every event: Event {
    if event.is_between(@index, first, a, second, b, @gap)
        and not event.is_crossing()
        and not @has_seen(event) {
      has_bit(slots, event.tile_slot()) and is_key_for(keys[event.tile_slot()], event.at)
    }
  } by {
    @is_still_open(event)
    event.is_in_tile(first, a, second, b, @limit)
  }

  if slots == 0 { return }

  var slot = slot_of(first_key(keys)) % slot_count
  spec soonest = slot
  for _taken in 0..slot_count {
    invariant @goes_on_from(old self) and 0 <= slot < slot_count
    invariant if _taken == 0 {
      slot == soonest
    } else {
      is_slot_after(slots, soonest, _taken, slot)
    }

    invariant every k in 0..slot_count {
      if has_bit(slots, k) { has_bit(real, k % row_size) }
    }

    invariant every event: Event {
      if event.is_between(@index, first, a, second, b, @gap)
          and not event.is_crossing()
          and not @has_seen(event) {
        has_bit(slots, event.tile_slot()) and is_key_for(keys[event.tile_slot()], event.at)
      }
    }

    if ((slots >> slot) & 1) == 1 {
      (one, other) = edges_in(slot)
      @try_hit(first, second, Hit { first: i + one, second: j + other, way: way_in(slot) })
    }

    prove every event: Event {
      if event.is_between(@index, first, a, second, b, @gap)
          and not event.is_crossing()
          and not @has_seen(event) {
        event.tile_slot() != slot and is_within(keys[event.tile_slot()], @limit)
      }
    } by {
      @is_still_open(event)
    }

    slots &= ~(u32(1) << slot) & masks.bitmask_x32(k => is_within(keys[k], @limit))
    if slots == 0 { break }
    slot = masks.first_set_bit(slots)
  }
}

// A tile knows nothing of gaps, so this goes by shadows, and by the boxes around single edges. An
// approach names the first of its ties that's found, so the order of the lanes has to stay.
simd fn Search.try_edge_by_edge(edit self, first: Outline, a: Size, second: Outline, b: Size) {
  proved require @is_for(first, second, @index)
  proved require leaf_size * a < first.corner_count(), leaf_size * b < second.corner_count()
  claim @goes_on_from(old self)
  claim every event: Event {
    if event.is_between(@index, first, a, second, b, @gap) { @has_seen(event) }
  }

  (one, other) = (leaf_of(first, a), leaf_of(second, b))
  prove every event: Event {
    if event.is_between(@index, first, a, second, b, @gap) { not are_parted(one, other, @gap) }
  } by {
    event.joins_shadows(first, a, second, b, @gap)
  }

  if are_surely_apart(one, other, @gap) { return }

  (boxes, others) = (edge_boxes(first, a, @gap), edge_boxes(second, b, 0))
  keys = lane_keys(boxes, others)
  (i, j) = (leaf_size * a, leaf_size * b)
  real = real_lanes(first.corner_count() - i, second.corner_count() - j)
  var lanes = u64(real & masks.bitmask_x16(k => is_within(keys[k], @limit)))
  prove every event: Event {
    if event.is_between(@index, first, a, second, b, @gap) and not @has_seen(event) {
      has_bit(lanes, event.lane())
    }
  } by {
    @is_still_open(event)
    event.is_in_lane(first, a, boxes, second, b, others, @gap)
  }

  while lanes != 0 {
    invariant @goes_on_from(old self) and every k in 0..64 {
      if has_bit(lanes, k) { k < row_size and has_bit(real, k) }
    }

    invariant every event: Event {
      if event.is_between(@index, first, a, second, b, @gap) {
        has_bit(lanes, event.lane()) or @has_seen(event)
      }
    }

    lane = masks.first_set_bit(lanes)
    (p, q) = edges_in(lane)
    prove every event: Event {
      if event.is_between(@index, first, a, second, b, @gap)
          and event.lane() == lane
          and not @has_seen(event) {
        event.is_of_edges(@index, first, i + p, second, j + q, @gap)
          and is_within(keys[lane], @limit)
          and not are_parted(edge_of(one, p), edge_of(other, q), @gap)
          and boxes[p].meets_at(others[q], event.at)
          and (is_within(keys[lane], 0) or not event.is_crossing())
      }
    } by {
      @is_still_open(event)
      event.is_in_lane(first, a, boxes, second, b, others, @gap)
      event.joins_shadows(first, a, second, b, @gap)
      event.crosses_at_start(first, second, @gap)
    }

    if is_within(keys[lane], @limit)
        and not are_surely_apart(edge_of(one, p), edge_of(other, q), @gap)
        and @may_gain(boxes[p], others[q]) {
      @try_edges(first, i + p, second, j + q, may_cross: is_within(keys[lane], 0))
    }

    lanes = masks.clear_first_set_bit(lanes)
  }
}

// The box around the margin of each of a leaf's edges. The outline's last edge fills up the leaf.
inline fn edge_boxes(outline: Outline, leaf: Size, gap: Gap) -> [Bounds; leaf_size] {
  proved require outline.fits(gap), leaf_size * leaf < outline.corner_count()
  claim are_edge_boxes(result, outline, leaf, gap)

  var boxes = [Bounds.empty(); leaf_size]
  for k in 0..leaf_size {
    edge = min(leaf_size * leaf + k, outline.corner_count() - 1)
    boxes[k] = bounds_of_edge(outline, edge).widened(gap)
  }

  boxes
}

// The key for when each box meets each of the others, in the order of a tile's lanes.
inline fn lane_keys(boxes: [Bounds; leaf_size], others: [Bounds; leaf_size]) -> [Key; row_size] {
  claim every lane in 0..row_size { result[lane] == lane_key(boxes, others, lane) }

  var keys = [no_key; row_size]
  for p in 0..leaf_size {
    entries = boxes[p].earliest_entries(others)
    for q in 0..leaf_size { keys[leaf_size * p + q] = key_of(entries[q], 0) }
  }

  keys
}

inline fn Search.try_edges(
  edit self,
  first: Outline,
  i: Size,
  second: Outline,
  j: Size,
  may_cross: Bool,
) {
  proved require @is_for(first, second, @index), i < first.corner_count(), j < second.corner_count()
  claim @goes_on_from(old self)
  claim every event: Event {
    if event.is_of_edges(@index, first, i, second, j, @gap)
        and (may_cross or not event.is_crossing()) {
      @has_seen(event)
    }
  }

  if may_cross {
    @try_hit(first, second, Hit { first: i, second: j, way: :crossing })
  }

  @try_hit(first, second, Hit { first: i, second: j, way: :first_corner })
  @try_hit(first, second, Hit { first: i, second: j, way: :second_corner })
}
