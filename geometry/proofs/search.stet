// What a search has to account for, and proofs that its best comes first once it has.

part of search

// A hit that may happen with one of the obstacles. With no hit, it's that the outlines start
// nested.
pub spec data Event { index: Int, hit: Hit?, at: Instant }

pub spec fn Event.happens(self, first: Outline, second: Outline, gap: Gap) -> Bool {
  hit = @hit else return @at.order(0, 1) == 0 and are_nested(first, second)
  hit.happens(first, second, @at, gap)
}

// Whether nothing would be gained by finding an event: the best is earlier, or is at the same time
// with an obstacle that's listed sooner, or already stands for it.
pub spec fn Search.has_seen(self, event: Event) -> Bool {
  opaque

  best = @best else return false
  best.time.instant().is_by(event.at)
    and (not event.at.is_by(best.time.instant())
      or best.index < event.index
      or (best.index == event.index and (@goal is not :touches or @lists(event.hit))))
}

pub spec fn Search.best_time(self) -> Time? { @best?.time }

spec fn Search.lists(self, found: Hit?) -> Bool {
  hit = found else return true
  @ties.has(hit) or (@ties.is_empty() and @best is some(best) and best.cause == :edges(hit))
}

// Whether it has seen all that happens with one of the obstacles.
pub spec fn Search.has_tried(self, index: Int) -> Bool {
  0 <= index < @obstacles.size and every event: Event {
    if event.index == index and event.happens(@mover, @obstacles[index], @gap) { @has_seen(event) }
  }
}

// Whether this is the same search as before, and has forgotten nothing.
pub spec fn Search.follows(self, before: Search) -> Bool {
  identical(@mover, before.mover)
    and identical(@obstacles, before.obstacles)
    and @gap == before.gap
    and @goal == before.goal
    and every event: Event {
      if before.has_seen(event) { @has_seen(event) }
    }
}

// The same, for a step that only looks at one obstacle.
pub spec fn Search.follows_with(self, before: Search, index: Size) -> Bool {
  @follows(before) and (@best_index() == before.best_index() or @best_index() == index)
}

spec fn Search.goes_on_from(self, before: Search) -> Bool {
  @index == before.index and @follows_with(before, @index)
}

pub spec fn Search.is_among(self, mover: Outline, obstacles: [Outline]) -> Bool {
  identical(mover, @mover) and identical(obstacles, @obstacles)
}

pub spec fn Search.is_for(self, first: Outline, second: Outline, index: Int) -> Bool {
  0 <= index < @obstacles.size and identical(first, @mover) and identical(second, @obstacles[index])
}

spec fn Cause.is_true(self, first: Outline, second: Outline, t: Instant, gap: Gap) -> Bool {
  match self {
    :edges(hit) => hit.happens(first, second, t, gap)
    :nested(touch) => touch.is_of_interior(first, second) and t.order(0, 1) == 0
  }
}

// An event that it hasn't seen can't be after the limit.
pub proof fn Search.is_still_open(self, event: Event) {
  require is_in_move(event.at)

  claim @has_seen(event) or is_up_to(event.at, @limit)
  claim if @is_settled() and event.index == @index { @has_seen(event) }
  claim if @limit == 0 and @best_index() is some(index) and index < event.index { @has_seen(event) }
  claim @limit > 0 or @best_index() is not none

  t = event.at
  t.passes(1, 1, ticks_per_move, ticks_per_move)
  if @best is some(best) {
    if t.order(@limit, ticks_per_move) > 0 {
      best.time.instant().compares_at(t, @limit, ticks_per_move)
    }

    if @limit == 0 { best.time.instant().is_by_across(t, 0, 1) }
  }
}

pub proof fn Event.joins_bounds(self, first: Outline, second: Outline, gap: Gap) {
  require @happens(first, second, gap), first.fits(gap)

  claim is_in_move(@at) and widened_bounds(first, gap).meets_at(second.bounds, @at)

  first.box_fits(trees.height_of(first.corner_count()), 0, gap)

  if @hit is some(hit) {
    first.bounds_hold_edge(hit.first)
    second.bounds_hold_edge(hit.second)
    hit.joins_boxes(first, first.bounds, second, second.bounds, @at, gap)
  } else {
    @at.passes(0, 1, 1, 1)
    nested_boxes_meet(first, second, @at)
    first.bounds.meets_widened(second.bounds, @at, gap)
  }
}

// Whether a key is within every limit that the instant is.
pub spec fn is_key_for(key: Key, t: Instant) -> Bool {
  every tick: Tick {
    if is_up_to(t, tick) { is_within(key, tick) }
  }
}

pub proof fn entry_makes_key(box: Bounds, other: Bounds, slot: Slot, t: Instant) {
  require box.meets_at(other, t)

  claim is_key_for(key_of(box.earliest_entry(other), slot), t)

  prove every tick: Tick {
    if is_up_to(t, tick) { is_within(key_of(box.earliest_entry(other), slot), tick) }
  } by {
    box.entry_is_early(other, t, tick)
    early_key_is_within(box.earliest_entry(other), slot, tick)
  }
}

spec fn Event.is_crossing(self) -> Bool { @hit is some(hit) and hit.way is :crossing }

// Whether a search has listed an event, once it records this cause at this time.
spec fn Event.is_covered_by(self, index: Int, time: Time, cause: Cause) -> Bool {
  @index == index and time.instant().is_by(@at) and if @hit is some(hit) { cause == :edges(hit) }
}

proof fn Event.orders_times(self, time: Time, best: Best?) {
  claim if best is some(Best { time: other, .. }) {
    is_in_order(time.instant(), other.instant(), @at)
      and is_in_order(other.instant(), time.instant(), @at)
      and is_in_order(other.instant(), @at, time.instant())
      and is_in_order(time.instant(), @at, other.instant())
      and is_in_order(@at, time.instant(), other.instant())
      and is_in_order(@at, other.instant(), time.instant())
  }
}

spec fn is_in_order(first: Instant, middle: Instant, last: Instant) -> Bool {
  if first.is_by(middle) and middle.is_by(last) { first.is_by(last) }
}

// Once an obstacle has been tried, the best is no later than any touch with it, and only ties with
// one if it's listed no later.
pub proof fn Search.beats_touch(
  self,
  first: Outline,
  second: Outline,
  index: Int,
  touch: Touch,
  t: Instant,
) {
  require @is_for(first, second, index), @has_tried(index), touch.is_true(first, second, t, @gap)

  claim @beats(index, t)

  if touch.is_of_edges(first, second, t, @gap) {
    touch.has_hit(first, second, t, @gap)
    @beats_event(first, second, Event { index, hit: touch.hit(), at: t })
  } else {
    nested_or_hit(touch, first, second, t)
    @beats_event(first, second, Event { index, hit: none, at: t })
    prove every hit: Hit {
      if hit.happens(first, second, t, 0) { @beats(index, t) }
    } by {
      hit.is_within_gap(first, second, t, @gap)
      @beats_event(first, second, Event { index, hit, at: t })
    }
  }
}

pub spec fn Search.beats(self, index: Int, t: Instant) -> Bool {
  @best is some(best)
    and best.time.instant().is_by(t)
    and (best.index <= index or not t.is_by(best.time.instant()))
}

proof fn Search.beats_event(self, first: Outline, second: Outline, event: Event) {
  require @is_for(first, second, event.index), @has_tried(event.index)

  claim if event.happens(first, second, @gap) { @beats(event.index, event.at) and @has_seen(event) }
}

proof fn starts_alike(first: Outline, second: Outline, time: Time) {
  spec zero = Time.zero().instant()

  require time.is_zero()

  claim every hit: Hit {
    if hit.happens(first, second, zero, 0) { hit.happens(first, second, time.instant(), 0) }
  } by {
    zero.compares_at(time.instant(), 0, 1)
    hit.happens_alike(first, second, zero, time.instant())
  }

  claim every touch: Touch {
    if touch.is_of_edges(first, second, time.instant(), 0) {
      touch.hit().happens(first, second, zero, 0)
    }
  } by {
    time.has_tick()
    zero.compares_at(time.instant(), 0, 1)
    touch.has_hit(first, second, time.instant(), 0)
    touch.hit().happens_alike(first, second, time.instant(), zero)
  }
}

// A contact that's no later than the search's best is no later than any touch.
pub proof fn Search.comes_first(
  self,
  first: Outline,
  second: Outline,
  index: Int,
  found: Contact?,
) {
  require @is_for(first, second, index), @has_tried(index), @gives(found)

  claim every touch: Touch {
    every t: Instant {
      if touch.is_true(first, second, t, @gap) {
        is_met_by(found, t) and @is_clear_at(found, index, t)
      }
    }
  } by {
    @comes_before_touch(first, second, index, found, touch)
  }
}

// Whether an obstacle that's listed before the best is only touched after the contact.
spec fn Search.is_clear_at(self, found: Contact?, index: Int, t: Instant) -> Bool {
  if found is some(contact) and @best_index() is some(best) and index < best {
    not t.is_by(contact.time.instant())
  }
}

pub spec fn Search.gives(self, found: Contact?) -> Bool {
  best = @best else return found is none
  found is some(contact) and contact.time.instant().is_by(best.time.instant())
}

proof fn Search.comes_before_touch(
  self,
  first: Outline,
  second: Outline,
  index: Int,
  found: Contact?,
  touch: Touch,
) {
  require @is_for(first, second, index), @has_tried(index), @gives(found)

  claim every t: Instant {
    if touch.is_true(first, second, t, @gap) {
      is_met_by(found, t) and @is_clear_at(found, index, t)
    }
  } by {
    @beats_touch(first, second, index, touch, t)
    if found is some(contact) and @best is some(best) { contact.time.has_tick() }
  }
}

proof fn Search.lists_touch(self, first: Outline, second: Outline, touch: Touch) {
  require @is_for(first, second, 0), @obstacles.size == 1, @has_tried(0), @goal is :touches

  claim if @best is some(best) and touch.is_of_edges(first, second, best.time.instant(), 0) {
    @lists(touch.hit())
  }

  if @best is some(best) and touch.is_of_edges(first, second, best.time.instant(), 0) {
    event = Event { index: 0, hit: touch.hit(), at: best.time.instant() }
    best.time.has_tick()
    touch.has_hit(first, second, event.at, 0)
    @beats_event(first, second, event)
  }
}
