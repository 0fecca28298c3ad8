// Proofs that the hits between two leaves which aren't tried can't matter.

part of search

// Whether an event is a hit that happens between two leaves of the obstacle that's being searched.
spec fn Event.is_between(
  self,
  index: Int,
  first: Outline,
  a: Int,
  second: Outline,
  b: Int,
  gap: Gap,
) -> Bool {
  @index == index
    and @hit is some(hit)
    and hit.happens(first, second, @at, gap)
    and hit.first / leaf_size == a
    and hit.second / leaf_size == b
}

// The same, for two edges.
spec fn Event.is_of_edges(
  self,
  index: Int,
  first: Outline,
  i: Int,
  second: Outline,
  j: Int,
  gap: Gap,
) -> Bool {
  @index == index
    and @hit is some(hit)
    and hit.happens(first, second, @at, gap)
    and hit.first == i
    and hit.second == j
}

// Its place in a tile.
spec fn Event.tile_slot(self) -> Int {
  claim 0 <= result < slot_count

  hit = @hit else return 0
  hit.first % leaf_size * leaf_size
    + hit.second % leaf_size
    + if hit.way is :second_corner { row_size } else { 0 }
}

// The lane of its two edges.
spec fn Event.lane(self) -> Lane16 {
  hit = @hit else return 0
  hit.first % leaf_size * leaf_size + hit.second % leaf_size
}

// After the soonest, a tile's slots are taken in rising order, so none is taken twice.
spec fn is_slot_after(slots: u32, soonest: Lane32, taken: Int, slot: Lane32) -> Bool {
  not has_bit(slots, soonest)
    and slot != soonest
    and slot + Int(slot < soonest) >= taken
    and every k in 0..slot { not has_bit(slots, k) }
}

proof fn Event.is_in_tile(self, first: Outline, a: Size, second: Outline, b: Size, limit: Tick) {
  spec tile = Tile(leaf_of(first, a), leaf_of(second, b))

  require @is_between(@index, first, a, second, b, 0), is_up_to(@at, limit)

  claim if @is_crossing() { has_bit(tile.possible_crossings(), @tile_slot()) }
  claim if not @is_crossing() {
    has_bit(tile.meetings(limit).possible, @tile_slot())
      and is_key_for(tile.meetings(limit).keys[@tile_slot()], @at)
  }

  (one, other, slot) = (leaf_of(first, a), leaf_of(second, b), @tile_slot())
  if @hit is some(hit) {
    unfold hit.happens(first, second, @at, 0)
    second.has_edge_in_leaf(hit.second)
    if hit.way is :crossing {
      tile.keeps_crossing(one, other, slot, @at)
    } else {
      tile.keeps_meeting(one, other, slot, @at, limit, limit)
      prove every tick: Tick {
        if is_up_to(@at, tick) { is_within(tile.meetings(limit).keys[slot], tick) }
      } by {
        tile.keeps_meeting(one, other, slot, @at, min(tick, limit), limit)
      }
    }
  }
}

spec fn are_edge_boxes(boxes: [Bounds; leaf_size], outline: Outline, leaf: Size, gap: Gap) -> Bool {
  every k in 0..leaf_size { is_edge_box(boxes[k], outline, leaf_size * leaf + k, gap) }
}

spec fn is_edge_box(box: Bounds, outline: Outline, edge: Int, gap: Gap) -> Bool {
  if outline.has(edge) {
    bounds_of_edge(outline, edge).fits(gap) and box == bounds_of_edge(outline, edge).widened(gap)
  }
}

spec fn lane_key(boxes: [Bounds; leaf_size], others: [Bounds; leaf_size], lane: Lane16) -> Key {
  key_of(boxes[lane / leaf_size].earliest_entry(others[lane % leaf_size]), 0)
}

// The boxes around a hit's edges meet when it happens, so its lane's key is no later than that.
proof fn Event.is_in_lane(
  self,
  first: Outline,
  a: Size,
  boxes: [Bounds; leaf_size],
  second: Outline,
  b: Size,
  others: [Bounds; leaf_size],
  gap: Gap,
) {
  spec (box, other) = (boxes[@lane() / leaf_size], others[@lane() % leaf_size])

  require @is_between(@index, first, a, second, b, gap)
  require are_edge_boxes(boxes, first, a, gap), are_edge_boxes(others, second, b, 0)

  claim box.meets_at(other, @at) and is_key_for(lane_key(boxes, others, @lane()), @at)

  if @hit is some(hit) {
    hit.joins_boxes(first, bounds_of_edge(first, hit.first), second, other, @at, gap)
  }

  entry_makes_key(box, other, 0, @at)
}

// Nothing happens between two leaves, or two of their edges, whose shadows stay apart.
proof fn Event.joins_shadows(self, first: Outline, a: Size, second: Outline, b: Size, gap: Gap) {
  spec (one, other) = (leaf_of(first, a), leaf_of(second, b))

  require @is_between(@index, first, a, second, b, gap)

  claim not are_parted(one, other, gap)
  claim if @hit is some(hit) {
    not are_parted(edge_of(one, hit.first % leaf_size), edge_of(other, hit.second % leaf_size), gap)
  }

  if @hit is some(hit) {
    (i, j) = (hit.first % leaf_size, hit.second % leaf_size)

    // The hit's two edges are in both pairs of runs.
    if are_parted(one, other, gap) { parts_edges(one, i, other, j, @at, gap) }
    if are_parted(edge_of(one, i), edge_of(other, j), gap) {
      parts_edges(edge_of(one, i), 0, edge_of(other, j), 0, @at, gap)
    }
  }
}
