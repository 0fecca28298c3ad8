// Tries the edges of one leaf against those of another. There's a way for each kind of search to
// rule out most of their hits, and what's left is worked out exactly.

part of search

inline fn Search.try_leaves(
  edit self,
  first: Outline,
  a: Size,
  second: Outline,
  b: Size,
  may_cross: Bool,
) {
  proved require @is_for(first, second, @index)
  proved require leaf_size * a < first.corner_count(), leaf_size * b < second.corner_count()
  claim @goes_on_from(old self)
  claim every event: Event {
    if event.is_between(@index, first, a, second, b, @gap)
        and (may_cross or not event.is_crossing()) {
      @has_seen(event)
    }
  }

  match @goal {
    :approach => @try_edge_by_edge(first, a, second, b)
    :contact | :touches => @try_as_tile(first, a, second, b, may_cross)
  }
}

// With no gap, floats try all of the leaves' hits at once.
simd fn Search.try_as_tile(
  edit self,
  first: Outline,
  a: Size,
  second: Outline,
  b: Size,
  may_cross: Bool,
) {
  proved require @is_for(first, second, @index), @gap == 0
  proved require leaf_size * a < first.corner_count(), leaf_size * b < second.corner_count()
  claim @goes_on_from(old self)
  claim every event: Event {
    if event.is_between(@index, first, a, second, b, @gap)
        and (may_cross or not event.is_crossing()) {
      @has_seen(event)
    }
  }

  if may_cross { @try_crossings(first, a, second, b) }
  @try_meetings(first, a, second, b)
}

inline fn Search.try_crossings(edit self, first: Outline, a: Size, second: Outline, b: Size) {
  proved require @is_for(first, second, @index), @gap == 0
  proved require leaf_size * a < first.corner_count(), leaf_size * b < second.corner_count()
  claim @goes_on_from(old self)
  claim every event: Event {
    if event.is_between(@index, first, a, second, b, @gap) and event.is_crossing() {
      @has_seen(event)
    }
  }

  (i, j) = (leaf_size * a, leaf_size * b)
  real = real_lanes(first.corner_count() - i, second.corner_count() - j)
  var lanes = u64(Tile(leaf_of(first, a), leaf_of(second, b)).possible_crossings() & real)
  prove every event: Event {
    if event.is_between(@index, first, a, second, b, @gap) and event.is_crossing() {
      has_bit(lanes, event.tile_slot())
    }
  } by {
    event.is_in_tile(first, a, second, b, 0)
  }

  while lanes != 0 {
    invariant every k in 0..64 {
      if has_bit(lanes, k) { k < row_size and has_bit(real, k) }
    }

    invariant every event: Event {
      if event.is_between(@index, first, a, second, b, @gap) and event.is_crossing() {
        has_bit(lanes, event.tile_slot()) or @has_seen(event)
      }
    }

    (one, other) = edges_in(masks.first_set_bit(lanes))
    @try_hit(first, second, Hit { first: i + one, second: j + other, way: :crossing })
    lanes = masks.clear_first_set_bit(lanes)
  }
}

// The soonest is nearly always a real hit, and then rules out all but its ties.
inline fn Search.try_meetings(edit self, first: Outline, a: Size, second: Outline, b: Size) {
  proved require @is_for(first, second, @index), @gap == 0
  proved require leaf_size * a < first.corner_count(), leaf_size * b < second.corner_count()
  claim @goes_on_from(old self)
  claim every event: Event {
    if event.is_between(@index, first, a, second, b, @gap) and not event.is_crossing() {
      @has_seen(event)
    }
  }

  (i, j) = (leaf_size * a, leaf_size * b)
  real = real_lanes(first.corner_count() - i, second.corner_count() - j)
  Meetings { possible, keys } = Tile(leaf_of(first, a), leaf_of(second, b)).meetings(@limit)
  var slots = possible & real_slots(real)
  prove every event: Event {
    if event.is_between(@index, first, a, second, b, @gap)
        and not event.is_crossing()
        and not @has_seen(event) {
      has_bit(slots, event.tile_slot()) and is_key_for(keys[event.tile_slot()], event.at)
    }
  } by {
    @is_still_open(event)
    event.is_in_tile(first, a, second, b, @limit)
  }

  if slots == 0 { return }

  var slot = slot_of(first_key(keys)) % slot_count
  spec soonest = slot
  for _taken in 0..slot_count {
    invariant @goes_on_from(old self) and 0 <= slot < slot_count
    invariant if _taken == 0 {
      slot == soonest
    } else {
      is_slot_after(slots, soonest, _taken, slot)
    }

    invariant every k in 0..slot_count {
      if has_bit(slots, k) { has_bit(real, k % row_size) }
    }

    invariant every event: Event {
      if event.is_between(@index, first, a, second, b, @gap)
          and not event.is_crossing()
          and not @has_seen(event) {
        has_bit(slots, event.tile_slot()) and is_key_for(keys[event.tile_slot()], event.at)
      }
    }

    if ((slots >> slot) & 1) == 1 {
      (one, other) = edges_in(slot)
      @try_hit(first, second, Hit { first: i + one, second: j + other, way: way_in(slot) })
    }

    prove every event: Event {
      if event.is_between(@index, first, a, second, b, @gap)
          and not event.is_crossing()
          and not @has_seen(event) {
        event.tile_slot() != slot and is_within(keys[event.tile_slot()], @limit)
      }
    } by {
      @is_still_open(event)
    }

    slots &= ~(u32(1) << slot) & masks.bitmask_x32(k => is_within(keys[k], @limit))
    if slots == 0 { break }
    slot = masks.first_set_bit(slots)
  }
}

// A tile knows nothing of gaps, so this goes by shadows, and by the boxes around single edges.
simd fn Search.try_edge_by_edge(edit self, first: Outline, a: Size, second: Outline, b: Size) {
  proved require @is_for(first, second, @index)
  proved require leaf_size * a < first.corner_count(), leaf_size * b < second.corner_count()
  claim @goes_on_from(old self)
  claim every event: Event {
    if event.is_between(@index, first, a, second, b, @gap) { @has_seen(event) }
  }

  (one, other) = (leaf_of(first, a), leaf_of(second, b))
  prove every event: Event {
    if event.is_between(@index, first, a, second, b, @gap) { not are_parted(one, other, @gap) }
  } by {
    event.joins_shadows(first, a, second, b, @gap)
  }

  if are_surely_apart(one, other, @gap) { return }

  var boxes = [Bounds.empty(); leaf_size]
  for k in 0..leaf_size { boxes[k] = bounds_of_edge(second, leaf_size * b + k) }
  prove every k in 0..leaf_size { boxes[k] == bounds_of_edge(second, leaf_size * b + k) }
  for i in leaf_size * a..min(leaf_size * (a + 1), first.corner_count()) {
    proof first.edge_fits(i, @gap)
    (edge, box) = (edge_of(one, i % leaf_size), bounds_of_edge(first, i).widened(@gap))
    entries = box.earliest_entries(boxes)
    for k in 0..min(leaf_size, second.corner_count() - leaf_size * b) {
      invariant every event: Event {
        if event.is_between(@index, first, a, second, b, @gap)
            and event.is_before_edges(i, leaf_size * b + k) {
          @has_seen(event)
        }
      }

      j = leaf_size * b + k
      prove every event: Event {
        if event.is_of_edges(@index, first, i, second, j, @gap) and not @has_seen(event) {
          box.meets_at(boxes[k], event.at)
            and is_within(key_of(entries[k], 0), @limit)
            and not are_parted(edge, edge_of(other, k), @gap)
        }
      } by {
        @is_still_open(event)
        event.joins_edges(first, bounds_of_edge(first, i), second, boxes[k], @gap)
        event.joins_shadows(first, a, second, b, @gap)
      }

      if is_within(key_of(entries[k], 0), @limit)
          and not are_surely_apart(edge, edge_of(other, k), @gap)
          and @may_gain(box, boxes[k]) {
        @try_edges(first, i, second, j)
      }
    }
  }
}

inline fn Search.try_edges(edit self, first: Outline, i: Size, second: Outline, j: Size) {
  proved require @is_for(first, second, @index), i < first.corner_count(), j < second.corner_count()
  claim @goes_on_from(old self)
  claim every event: Event {
    if event.is_of_edges(@index, first, i, second, j, @gap) { @has_seen(event) }
  }

  @try_hit(first, second, Hit { first: i, second: j, way: :crossing })
  @try_hit(first, second, Hit { first: i, second: j, way: :first_corner })
  @try_hit(first, second, Hit { first: i, second: j, way: :second_corner })
}
