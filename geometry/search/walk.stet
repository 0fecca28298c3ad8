// Walks down two outlines' trees, to the pairs of leaves whose boxes meet soon enough to matter.
// The first outline's boxes are widened by the gap.

part of search

pub inline fn Search.try_obstacle(edit self, first: Outline, second: Outline, index: Size) {
  proved require @is_for(first, second, index)
  claim @follows_with(old self, index) and @has_tried(index)

  bounds = widened_bounds(first, @gap)
  prove every event: Event {
    if event.happens(first, second, @gap) and not @has_seen(event) {
      is_within(key_of(bounds.earliest_entry(second.bounds), 0), @limit)
    }
  } by {
    event.joins_bounds(first, second, @gap)
    @is_still_open(event)
    entry_makes_key(bounds, second.bounds, 0, event.at)
  }

  if is_within(key_of(bounds.earliest_entries([second.bounds])[0], 0), @limit) {
    @try_near_obstacle(first, second, index)
  }
}

// The same, for a caller that has already found that their boxes may meet by the limit.
pub simd fn Search.try_near_obstacle(edit self, first: Outline, second: Outline, index: Size) {
  proved require @is_for(first, second, index)
  claim @follows_with(old self, index) and @has_tried(index)

  @index = index
  bounds = widened_bounds(first, @gap)
  prove every event: Event { @has_seen(event) == (old self).has_seen(event) }

  prove every event: Event {
    if event.index == index and event.happens(first, second, @gap) and not @has_seen(event) {
      not @is_settled() and not stays_in_clearing(second, bounds, @limit)
    }
  } by {
    @is_still_open(event)
    event.is_outside_clearing(first, second, @limit, @gap)
  }

  if @is_settled() or stays_in_clearing(second, bounds, @limit) { return }

  nested = nesting(first, second)
  if nested is some(touch) {
    @record(first, second, Time.zero(), :nested(touch))
    prove every event: Event {
      if event.index == index
          and event.happens(first, second, @gap)
          and (event.hit is none or @is_settled()) {
        @has_seen(event)
      }
    } by {
      @is_still_open(event)
      Time.zero().instant().is_by_across(event.at, 0, 1)
    }

    if @is_settled() { return }
  }

  (a, b) = (root_of(first), root_of(second))
  prove every event: Event {
    if event.index == index and event.happens(first, second, @gap) and event.hit is not none {
      event.is_beneath(index, first, a, second, b, @gap)
        and (not event.is_crossing() or first.bounds.from.meets(second.bounds.from))
    }
  } by {
    event.starts_at_roots(first, second, @gap)
  }

  if a.height + b.height == 0 {
    @try_leaves(first, 0, second, 0, may_cross: first.bounds.from.meets(second.bounds.from))
  } else {
    @split(first, a, first.bounds, second, b, second.bounds)
  }
}

// Searches beneath two nodes, which aren't both leaves.
// allow(deep-input): each call goes one level down a balanced tree.
simd fn Search.split(
  edit self,
  first: Outline,
  a: Node,
  a_bounds: Bounds,
  second: Outline,
  b: Node,
  b_bounds: Bounds,
) {
  require a.height + b.height > 0
  proved require @is_for(first, second, @index),
    first.has_node(a, a_bounds),
    second.has_node(b, b_bounds)
  decreases a.height + b.height
  claim @goes_on_from(old self)
  claim every event: Event {
    if event.is_beneath(@index, first, a, second, b, @gap) { @has_seen(event) }
  }

  proof first.box_fits(a.height, a.index, @gap)
  if not @may_gain(a_bounds.widened(@gap), b_bounds) {
    prove every event: Event {
      if event.is_beneath(@index, first, a, second, b, @gap) { @has_seen(event) }
    } by {
      if event.hit is some(hit) {
        joins_nodes(hit, first, a.height, second, b.height, event.at, @gap)
      }
    }

    return
  }

  // Splitting the larger box keeps the two alike in size, which is when they rule out the most.
  is_larger = a_bounds.from.extent() >= b_bounds.from.extent()
  splits_first = (b.height == 0) | ((a.height > 0) & is_larger)
  children = if splits_first { children_of(first, a) } else { children_of(second, b) }
  other = if splits_first { b_bounds } else { a_bounds.widened(@gap) }
  spec (outline, node, margin) = if splits_first { (first, a, @gap) } else { (second, b, Gap(0)) }

  prove every k in 0..group_size { children[k].fits(margin) } by {
    outline.box_fits(node.height - 1, group_size * node.index + k, margin)
  }

  var keys = [no_key; group_size]
  entries = if @gap > 0 and splits_first {
    other.earliest_entries(widened_group(children, @gap))
  } else {
    other.earliest_entries(children)
  }

  for k in 0..group_size { keys[k] = key_of(entries[k], k) }

  prove every k in 0..group_size { keys[k] == child_key(outline, node, k, margin, other) }
  prove every event: Event {
    if event.is_beneath(@index, first, a, second, b, @gap) {
      is_key_for(keys[event.child_slot(splits_first, a, b)], event.at)
    }
  } by {
    event.has_child_key(first, a, second, b, splits_first, @gap)
  }

  // The child that's reached soonest goes first, since a contact there may rule out the others.
  var key = first_key(keys)
  spec var done = 0
  for _taken in 0..group_size {
    invariant @goes_on_from(old self) and is_next(keys, group_size, _taken, done, key)
    invariant every event: Event {
      if event.is_beneath(@index, first, a, second, b, @gap)
          and keys[event.child_slot(splits_first, a, b)] < done {
        @has_seen(event)
      }
    }

    prove every event: Event {
      if event.is_beneath(@index, first, a, second, b, @gap) and not @has_seen(event) {
        is_within(key, @limit) and not @is_settled()
      }
    } by {
      @is_still_open(event)
    }

    if not is_within(key, @limit) or @is_settled() { break }
    slot = slot_of(key) % group_size
    may_cross = is_within(key, 0)
    prove keys[slot] == key
    proof child_is_real(outline, node, slot, margin, other, @limit)
    prove every event: Event {
      if event.is_beneath(@index, first, a, second, b, @gap)
          and event.child_slot(splits_first, a, b) == slot {
        may_cross or not event.is_crossing()
      }
    } by {
      event.crosses_at_start(first, second, @gap)
    }

    if splits_first {
      child = a.child(slot, first.corner_count())
      if child.height + b.height == 0 {
        @try_leaves(first, child.index, second, b.index, may_cross)
      } else {
        @split(first, child, children[slot], second, b, b_bounds)
      }
    } else {
      child = b.child(slot, second.corner_count())
      if a.height + child.height == 0 {
        @try_leaves(first, a.index, second, child.index, may_cross)
      } else {
        @split(first, a, a_bounds, second, child, children[slot])
      }
    }

    proof count_rises(keys, group_size, done, max(done, key + 1), slot)
    spec done = max(done, key + 1)
    key = key_after(keys, key)
  }
}

inline fn widened_group(group: Group, gap: Gap) -> Group {
  proved require every k in 0..group_size { group[k].fits(gap) }
  claim every k in 0..group_size { result[k] == group[k].widened(gap) }

  var widened = group
  for k in 0..group_size { widened[k] = group[k].widened(gap) }
  widened
}
