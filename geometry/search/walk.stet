// Walks down two outlines' trees, to the pairs of leaves whose boxes meet soon enough to matter.
// The first outline's boxes are widened by the gap.

part of search

// Searches one obstacle, which has this position in the list.
pub inline fn Search.try_obstacle(edit self, first: Outline, second: Outline, index: Size) {
  proved require @is_for(first, second, index)
  claim @follows_with(old self, index) and @has_tried(index)

  bounds = widened_bounds(first, @gap)
  prove every event: Event {
    if event.happens(first, second, @gap) and not @has_seen(event) {
      is_within(key_of(bounds.earliest_entry(second.bounds), 0), @limit)
    }
  } by {
    event.joins_bounds(first, second, @gap)
    @is_still_open(event)
    entry_makes_key(bounds, second.bounds, 0, event.at)
  }

  if is_within(key_of(bounds.earliest_entries([second.bounds])[0], 0), @limit) {
    @try_near_obstacle(first, second, index)
  }
}

// The same, for a caller that has already found that their boxes may meet by the limit.
pub simd fn Search.try_near_obstacle(edit self, first: Outline, second: Outline, index: Size) {
  proved require @is_for(first, second, index)
  claim @follows_with(old self, index) and @has_tried(index)

  @index = index
  bounds = widened_bounds(first, @gap)
  prove every event: Event { @has_seen(event) == (old self).has_seen(event) }

  prove every event: Event {
    if event.index == index and event.happens(first, second, @gap) and not @has_seen(event) {
      not @is_settled() and not stays_in_clearing(second, bounds, @limit)
    }
  } by {
    @is_still_open(event)
    event.is_outside_clearing(first, second, @limit, @gap)
  }

  if @is_settled() or stays_in_clearing(second, bounds, @limit) { return }

  nested = nesting(first, second)
  if nested is some(touch) {
    @record(first, second, Time.zero(), :nested(touch))
    prove every event: Event {
      if event.index == index
          and event.happens(first, second, @gap)
          and (event.hit is none or @is_settled()) {
        @has_seen(event)
      }
    } by {
      @is_still_open(event)
      Time.zero().instant().is_by_across(event.at, 0, 1)
    }

    if @is_settled() { return }
  }

  (a, b) = (root_of(first), root_of(second))
  prove every event: Event {
    if event.index == index and event.happens(first, second, @gap) and event.hit is not none {
      event.is_beneath(index, first, a, second, b, @gap)
        and (not event.is_crossing() or first.bounds.from.meets(second.bounds.from))
    }
  } by {
    event.starts_at_roots(first, second, @gap)
  }

  may_cross = first.bounds.from.meets(second.bounds.from)
  @try_nodes(first, a, first.bounds, second, b, second.bounds, may_cross)
}

// Searches beneath a node of each tree.
inline fn Search.try_nodes(
  edit self,
  first: Outline,
  a: Node,
  a_bounds: Bounds,
  second: Outline,
  b: Node,
  b_bounds: Bounds,
  may_cross: Bool,
) {
  proved require @is_for(first, second, @index)
  proved require first.has_node(a, a_bounds), second.has_node(b, b_bounds)
  decreases 2 * (a.height + b.height) + 1
  claim @goes_on_from(old self)
  claim every event: Event {
    if event.is_beneath(@index, first, a, second, b, @gap)
        and (may_cross or not event.is_crossing()) {
      @has_seen(event)
    }
  }

  if a.height + b.height == 0 {
    return @try_leaves(first, a.index, second, b.index, may_cross)
  }

  proof first.box_fits(a.height, a.index, @gap)
  if @may_gain(a_bounds.widened(@gap), b_bounds) {
    return @split(first, a, a_bounds, second, b, b_bounds)
  }

  prove every event: Event {
    if event.is_beneath(@index, first, a, second, b, @gap) { @has_seen(event) }
  } by {
    if event.hit is some(hit) {
      joins_nodes(hit, first, a.height, second, b.height, event.at, @gap)
    }
  }
}

// Tries each child of one node against the other node. The child that's reached soonest goes first,
// since a contact there may rule out the others.
// allow(deep-input): each call goes one level down a balanced tree.
simd fn Search.split(
  edit self,
  first: Outline,
  a: Node,
  a_bounds: Bounds,
  second: Outline,
  b: Node,
  b_bounds: Bounds,
) {
  require a.height + b.height > 0
  proved require @is_for(first, second, @index)
  proved require first.has_node(a, a_bounds), second.has_node(b, b_bounds)
  decreases 2 * (a.height + b.height)
  claim @goes_on_from(old self)
  claim every event: Event {
    if event.is_beneath(@index, first, a, second, b, @gap) { @has_seen(event) }
  }

  splits_first = is_split_before(a, a_bounds, b, b_bounds)
  children = if splits_first { children_of(first, a) } else { children_of(second, b) }
  keys = child_keys(first, a, a_bounds, second, b, b_bounds, splits_first, @gap)
  var key = first_key(keys)
  spec var done = 0
  for _taken in 0..group_size {
    invariant @goes_on_from(old self) and is_next(keys, group_size, _taken, done, key)
    invariant every event: Event {
      if event.is_beneath(@index, first, a, second, b, @gap) and not @has_seen(event) {
        keys[event.child_slot(splits_first, a, b)] >= done
      }
    }

    proof @has_open_keys(first, a, second, b, splits_first, keys)
    if not is_within(key, @limit) or @is_settled() { break }

    (slot, may_cross) = (slot_of(key) % group_size, is_within(key, 0))
    prove keys[slot] == key
    if splits_first {
      child = a.child(slot, first.corner_count())
      @try_nodes(first, child, children[slot], second, b, b_bounds, may_cross)
    } else {
      child = b.child(slot, second.corner_count())
      @try_nodes(first, a, a_bounds, second, child, children[slot], may_cross)
    }

    proof count_rises(keys, group_size, done, max(done, key + 1), slot)
    spec done = max(done, key + 1)
    key = key_after(keys, key)
  }
}

// Splitting the larger box keeps the two alike in size, which is when they rule out the most.
inline fn is_split_before(a: Node, a_bounds: Bounds, b: Node, b_bounds: Bounds) -> Bool {
  is_larger = a_bounds.from.extent() >= b_bounds.from.extent()
  (b.height == 0) | ((a.height > 0) & is_larger)
}

// For each child of the node that's split, the key for when it meets the other node.
inline fn child_keys(
  first: Outline,
  a: Node,
  a_bounds: Bounds,
  second: Outline,
  b: Node,
  b_bounds: Bounds,
  splits_first: Bool,
  gap: Gap,
) -> [Key; group_size] {
  proved require first.fits(gap), first.has_node(a, a_bounds), second.has_node(b, b_bounds)
  proved require if splits_first { a.height > 0 } else { b.height > 0 }
  claim are_child_keys(result, first, a, second, b, splits_first, gap)

  proof first.box_fits(a.height, a.index, gap)
  keys = if splits_first {
    entry_keys(first, a, gap, b_bounds)
  } else {
    entry_keys(second, b, 0, a_bounds.widened(gap))
  }

  prove every event: Event {
    if event.is_beneath(event.index, first, a, second, b, gap) {
      is_key_for(keys[event.child_slot(splits_first, a, b)], event.at)
    }
  } by {
    event.has_child_key(first, a, second, b, splits_first, gap)
  }

  keys
}

// The keys for when another box reaches the margin around each of a node's children.
inline fn entry_keys(outline: Outline, node: Node, gap: Gap, other: Bounds) -> [Key; group_size] {
  proved require outline.fits(gap), node.is_in(outline.corner_count()), node.height > 0
  claim every k in 0..group_size { result[k] == child_key(outline, node, k, gap, other) }
  claim every k in 0..group_size { is_key_of_child(result[k], outline, node, k) } by {
    if is_within(result[k], ticks_per_move) {
      child_is_real(outline, node, k, gap, other, ticks_per_move)
    }
  }

  children = children_of(outline, node)
  prove every k in 0..group_size { children[k].fits(gap) } by {
    outline.box_fits(node.height - 1, group_size * node.index + k, gap)
  }

  entries = other.earliest_entries(widened_group(children, gap))
  var keys = [no_key; group_size]
  for k in 0..group_size { keys[k] = key_of(entries[k], k) }
  keys
}

inline fn widened_group(group: Group, gap: Gap) -> Group {
  proved require every k in 0..group_size { group[k].fits(gap) }
  claim every k in 0..group_size { result[k] == group[k].widened(gap) }

  var widened = group
  for k in 0..group_size { widened[k] = group[k].widened(gap) }
  widened
}
