// Proofs that the nodes which a walk passes over can't matter.

part of search

// Nothing happens by the limit to a mover that stays in the clearing.
proof fn Event.is_outside_clearing(self, first: Outline, second: Outline, limit: Tick, gap: Gap) {
  require @happens(first, second, gap), first.fits(gap), is_up_to(@at, limit)

  claim not stays_in_clearing(second, widened_bounds(first, gap), limit)

  bounds = widened_bounds(first, gap)
  if stays_in_clearing(second, bounds, limit) {
    if @hit is some(hit) {
      first.bounds_hold_edge(hit.first)
      second.holds_edge(0, hit.second)
      hit.joins_boxes(
        first,
        first.bounds,
        second,
        second.box_of(0, hit.second / leaf_size),
        @at,
        gap,
      )
    } else {
      @at.passes(0, 1, 1, 1)
      nested_boxes_meet(first, second, @at)
      first.bounds_hold_edge(0)
      if second.form is not :solid { first.bounds.meets_widened(second.box_of(0, 0), @at, gap) }
      second.clearing_shelters(bounds, 0, @at, limit)
    }
  }
}

// Whether an event is a hit that happens beneath two nodes of the obstacle that's being searched.
spec fn Event.is_beneath(
  self,
  index: Int,
  first: Outline,
  a: Node,
  second: Outline,
  b: Node,
  gap: Gap,
) -> Bool {
  @index == index
    and @hit is some(hit)
    and hit.happens(first, second, @at, gap)
    and ancestor(hit.first, a.height) == a.index
    and ancestor(hit.second, b.height) == b.index
}

// Which child it's beneath, of the node that's split.
spec fn Event.child_slot(self, splits_first: Bool, a: Node, b: Node) -> Int {
  claim 0 <= result < group_size

  hit = @hit else return 0
  if splits_first {
    ancestor(hit.first, a.height - 1) % group_size
  } else {
    ancestor(hit.second, b.height - 1) % group_size
  }
}

proof fn Event.has_child_key(
  self,
  first: Outline,
  a: Node,
  second: Outline,
  b: Node,
  splits_first: Bool,
  gap: Gap,
) {
  spec slot = @child_slot(splits_first, a, b)

  require @is_beneath(@index, first, a, second, b, gap),
    first.fits(gap),
    if splits_first { a.height > 0 } else { b.height > 0 }

  claim if splits_first {
    is_key_for(child_key(first, a, slot, gap, second.box_of(b.height, b.index)), @at)
  } else {
    is_key_for(child_key(second, b, slot, 0, first.wide_box(a.height, a.index, gap)), @at)
  }

  if @hit is some(hit) {
    (i, j) = (a.height - Int(splits_first), b.height - Int(not splits_first))
    one = first.wide_box(i, ancestor(hit.first, i), gap)
    other = second.box_of(j, ancestor(hit.second, j))
    joins_nodes(hit, first, i, second, j, @at, gap)
    if splits_first {
      prove group_size * a.index + slot == ancestor(hit.first, i)
      entry_makes_key(other, one, slot, @at)
    } else {
      prove group_size * b.index + slot == ancestor(hit.second, j)
      entry_makes_key(one, other, slot, @at)
    }
  }
}

// The boxes above a hit's edges meet, at any two heights.
proof fn joins_nodes(
  hit: Hit,
  first: Outline,
  i: Int,
  second: Outline,
  j: Int,
  t: Instant,
  gap: Gap,
) {
  spec a = ancestor(hit.first, i)
  spec other = second.box_of(j, ancestor(hit.second, j))

  require hit.happens(first, second, t, gap), first.fits(gap), i >= 0, j >= 0

  claim first.wide_box(i, a, gap).meets_at(other, t)
    and other.meets_at(first.wide_box(i, a, gap), t)

  first.holds_edge(i, hit.first)
  first.box_fits(i, a, gap)
  hit.joins_boxes(first, first.box_of(i, a), second, other, t, gap)
}

// The key for when another box reaches the margin around a child.
spec fn child_key(outline: Outline, node: Node, slot: Slot, gap: Gap, other: Bounds) -> Key {
  require outline.fits(gap)

  key_of(
    other.earliest_entry(outline.wide_box(node.height - 1, group_size * node.index + slot, gap)),
    slot,
  )
}

// Whether a key is for a slot, and is beyond any limit if there's no child there.
spec fn is_key_of_child(key: Key, outline: Outline, node: Node, slot: Int) -> Bool {
  key % 64 == slot
    and if is_within(key, ticks_per_move) {
      group_size * node.index + slot < node_count(outline.corner_count(), node.height - 1)
    }
}

// Whether there's a key for each child of the node that's split, and nothing happens before it.
spec fn are_child_keys(
  keys: [Key; group_size],
  first: Outline,
  a: Node,
  second: Outline,
  b: Node,
  splits_first: Bool,
  gap: Gap,
) -> Bool {
  (outline, node) = if splits_first { (first, a) } else { (second, b) }
  (every k in 0..group_size { is_key_of_child(keys[k], outline, node, k) }) and every event: Event {
    if event.is_beneath(event.index, first, a, second, b, gap) {
      is_key_for(keys[event.child_slot(splits_first, a, b)], event.at)
    }
  }
}

// An event that a search hasn't seen has a key within its limit, and a crossing's is within tick 0.
proof fn Search.has_open_keys(
  self,
  first: Outline,
  a: Node,
  second: Outline,
  b: Node,
  splits_first: Bool,
  keys: [Key; group_size],
) {
  require are_child_keys(keys, first, a, second, b, splits_first, @gap)

  claim every event: Event {
    if event.is_beneath(@index, first, a, second, b, @gap) and not @has_seen(event) {
      key = keys[event.child_slot(splits_first, a, b)]
      is_within(key, @limit)
        and not @is_settled()
        and (is_within(key, 0) or not event.is_crossing())
    }
  } by {
    if event.is_beneath(@index, first, a, second, b, @gap) {
      @is_still_open(event)
      event.crosses_at_start(first, second, @gap)
    }
  }
}

// The key of an empty slot is beyond any limit.
proof fn child_is_real(
  outline: Outline,
  node: Node,
  slot: Slot,
  gap: Gap,
  other: Bounds,
  limit: Tick,
) {
  require outline.fits(gap), is_within(child_key(outline, node, slot, gap, other), limit)

  claim group_size * node.index + slot < node_count(outline.corner_count(), node.height - 1)

  outline.is_node_or_empty(node.height - 1, group_size * node.index + slot)
  other.never_enters_empty()
  late_key_is_beyond(other.earliest_entry(Bounds.empty()), slot, limit)
}

proof fn Event.crosses_at_start(self, first: Outline, second: Outline, gap: Gap) {
  require @happens(first, second, gap)

  claim if @is_crossing() { is_up_to(@at, 0) }

  @at.passes(0, 1, 0, ticks_per_move)
}

proof fn Event.starts_at_roots(self, first: Outline, second: Outline, gap: Gap) {
  require @happens(first, second, gap), @hit is not none

  claim @is_beneath(@index, first, root_of(first), second, root_of(second), gap)
  claim if @is_crossing() { first.bounds.from.shares_a_point(second.bounds.from) }

  if @hit is some(hit) {
    first.bounds_hold_edge(hit.first)
    second.bounds_hold_edge(hit.second)
    if @is_crossing() {
      hit.joins_boxes(first, first.bounds, second, second.bounds, @at, 0)
      first.bounds.meets_at_start(second.bounds, @at)
    }
  }
}
