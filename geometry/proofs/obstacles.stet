// Proofs that the obstacles which are never searched can't be met first.

part of obstacles

spec fn is_listed(positions: [u16], size: Int, position: Int) -> Bool {
  any k in 0..min(size, positions.size) { positions[k] == position }
}

spec fn Shortlist.lists(self, position: Int) -> Bool { is_listed(@positions, @size, position) }

spec fn Shortlist.is_within(self, limit: Int) -> Bool {
  every k in 0..@positions.size { @positions[k] < limit }
}

spec fn bits_below(byte: u8, bit: Lane8) -> Int { (byte & ((u8(1) << bit) - 1)).count_ones() }

proof fn bit_is_listed(byte: u8, bit: Lane8) {
  require has_bit(byte, bit)

  claim bits_below(byte, bit) < byte.count_ones() and set_bits[byte][bits_below(byte, bit)] == bit
}

// Whether these are the search's obstacles from the start on.
spec fn is_piece(search: Search, mover: Outline, piece: [Outline], start: Int) -> Bool {
  every k in 0..piece.size { search.is_for(mover, piece[k], start + k) }
}

spec fn is_best_below(search: Search, bound: Int) -> Bool {
  if search.best_index() is some(index) { index < bound }
}

// Whether each key is for its own slot, and only the first few slots have one.
spec fn has_slots(keys: [Key], count: Int) -> Bool {
  every k in 0..keys.size { keys[k] == no_key or (k < count and keys[k] % 64 == k) }
}

// Nothing happens with an obstacle that covers other ground.
proof fn far_is_tried(search: Search, mover: Outline, obstacle: Outline, index: Int) {
  require search.is_for(mover, obstacle, index)

  claim widened_bounds(mover, search.gap).sweep().shares_a_point(obstacle.sweep)
    or search.has_tried(index)

  prove every event: Event {
    if event.happens(mover, obstacle, search.gap) {
      widened_bounds(mover, search.gap).sweep().shares_a_point(obstacle.sweep)
    }
  } by {
    event.joins_bounds(mover, obstacle, search.gap)
    widened_bounds(mover, search.gap).sweeps_meet(obstacle.bounds, event.at)
  }
}

// Nor does anything by the limit, if its key is beyond that.
proof fn late_is_tried(
  search: Search,
  mover: Outline,
  probe: Probe,
  obstacle: Outline,
  index: Int,
  slot: Slot,
) {
  spec key = key_of(probe.earliest_entry(obstacle.sweep), slot)

  require search.is_for(mover, obstacle, index), probe.is_of(widened_bounds(mover, search.gap))

  claim is_within(key, search.limit) or search.has_tried(index)

  prove every event: Event {
    if event.happens(mover, obstacle, search.gap) and not search.has_seen(event) {
      is_within(key, search.limit)
    }
  } by {
    event.joins_bounds(mover, obstacle, search.gap)
    search.is_still_open(event)
    widened_bounds(mover, search.gap).sweeps_meet(obstacle.bounds, event.at)
    probe.entry_is_early(widened_bounds(mover, search.gap), obstacle.sweep, event.at, search.limit)
    early_key_is_within(probe.earliest_entry(obstacle.sweep), slot, search.limit)
  }
}

// Nothing later in the list can beat a contact at time zero.
proof fn rest_are_tried(search: Search, mover: Outline, obstacles: [Outline], start: Size) {
  require search.is_among(mover, obstacles), search.limit == 0, is_best_below(search, start)

  claim every index in start..obstacles.size { search.has_tried(index) }

  prove every event: Event {
    if start <= event.index < obstacles.size
        and event.happens(mover, obstacles[event.index], search.gap) {
      search.has_seen(event)
    }
  } by {
    event.joins_bounds(mover, obstacles[event.index], search.gap)
    search.is_still_open(event)
  }
}
