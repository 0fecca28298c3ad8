// A search for a mover's first contact or first approach, among one or more obstacles.
//
// Edges that start apart can only come to touch when an end of one meets the other. So it's enough
// to try corners against edges, and to look at the very start for edges that cross, or for one
// outline inside the other.
//
// search/walk.stet finds the pairs of leaves that are worth trying, and search/leaves.stet finds
// their hits. This file keeps the best of those, and any that tie with it.

must only panic explicitly

part search/walk, search/leaves, proofs/search, proofs/walk, proofs/leaves

import masks { Lane16, Lane32 }
import ../exact/instants { Instant }
import ../exact/times { Tick, Time, deadline, is_up_to, ticks_per_move }
import ./bounds { Bounds }
import ./contacts { Contact, are_touches_at, is_met_by }
import ./hits { Hit, Touch }
import ./motions { Gap }
import ./nesting { are_nested, nested_boxes_meet, nested_or_hit, nesting }
import ./outlines {
  Outline, bounds_of_edge, widened_bounds, children_of, stays_in_clearing, leaf_of, root_of,
}
import ./rows {
  Key, Slot, count_rises, is_next, early_key_is_within, late_key_is_beyond, first_key, is_within,
  key_after, key_of, no_key, row_size, slot_of,
}
import ./shadows { are_parted, are_surely_apart, parts_edges }
import ./tiles { Meetings, Tile, edges_in, real_lanes, real_slots, slot_count, way_in }
import ./touching { is_in_move }
import ./trees { Group, Node, ancestor, edge_of, group_size, leaf_size, node_count }
import ./ties { first_at_start, first_of_ties }

// Every corner may meet every edge at once, so a search only keeps this many ties.
const max_ties = 1024

// What a search is for, which decides what it does with the hits that tie with its best.
// - `:approach` keeps none, and names the first that it finds. It's the only goal that has a gap.
// - `:contact` keeps enough to name the one that ties.stet chooses.
// - `:touches` keeps them all, since they're its answer.
type Goal = approach | contact | touches

pub type Search {
  // Nothing that happens after this is of interest.
  pub readonly limit: Tick = ticks_per_move,
  // The obstacle that's being searched.
  index: Size = 0,
  best: Best? = none,
  // The best obstacle's hits at the best time, or none if the best cause is the only one.
  ties: List<Hit> = [],
  goal: Goal,
  pub readonly gap: Gap,
  mover: ProofOnly<Outline>,
  obstacles: ProofOnly<List<Outline>>,
}
  claim @mover.fits(@gap)
  claim if @goal is :approach { @gap > 0 and @ties.is_empty() } else { @gap == 0 }
  claim @limit == if @best is some(best) { deadline(best.time) } else { ticks_per_move }
  // Its memory doesn't grow with the outlines, unless the ties are the answer.
  claim @goal is :touches or @ties.size <= max_ties
  // The best and its ties really happen.
  claim @best is not none or @ties.is_empty()
  claim if @best is some(best) {
    best.index < @obstacles.size
      and best.cause.is_true(@mover, @obstacles[best.index], best.time.instant(), @gap)
      and every hit in @ties {
        hit.happens(@mover, @obstacles[best.index], best.time.instant(), 0)
      }
  }

data Best { index: Size, time: Time, cause: Cause }

// Edges touch, or else one outline starts inside the other.
type Cause = edges(Hit) | nested(Touch)

pub fn Search.new(
  mover: ProofOnly<Outline>,
  obstacles: ProofOnly<List<Outline>>,
  gap: Gap = 0,
) -> Search {
  proved require mover.fits(gap)
  claim result.is_among(mover, obstacles)
    and result.gap == gap
    and result.best_index() is none
    and result.goal is not :touches

  Search { goal: if gap > 0 { :approach } else { :contact }, gap, mover, obstacles }
}

pub fn Search.best_index(self) -> Size? { @best?.index }

// The contact with the best obstacle, which the caller passes back in.
pub inline fn Search.contact(edit self, first: Outline, second: Outline) -> Contact? {
  proved require if @best_index() is some(index) { @is_for(first, second, index) }
  claim (old self).gives(result)
  claim if result is some(contact) { contact.is_real(first, second, old @gap) }

  best = try @best
  proof { best.time.has_tick() }

  var time = best.time, cause = best.cause
  if time.is_zero() {
    proof starts_alike(first, second, time)
    if first_at_start(first, second) is some(hit) {
      proof hit.is_within_gap(first, second, time.instant(), @gap)
      cause = :edges(hit)
    }
  } else if not @ties.is_empty() {
    // An equal time from another quadratic may round to another float, so it's this hit's own.
    hit = first_of_ties(first, second, edit @ties, proof_only(time))
    if cause != :edges(hit) { time = hit.time(first, second, @limit) else never }

    cause = :edges(hit)
  }

  Contact(time, cause.touch(first, second, time, @gap))
}

// Searches the one obstacle again, now that the time is known, and keeps every hit at that time.
pub inline fn Search.find_every_tie(edit self, first: Outline, second: Outline) {
  proved require @is_for(first, second, 0), @gap == 0
  claim @is_among(old @mover, old @obstacles) and @gap == 0 and @has_tried(0) and @goal is :touches

  @goal = :touches
  @try_obstacle(first, second, 0)
}

// The touches at the best time, in no order, and perhaps with some repeated.
pub inline fn Search.touches(self, first: Outline, second: Outline) -> List<Touch> {
  proved require @is_for(first, second, 0), @obstacles.size == 1, @gap == 0, @has_tried(0)
  proved require @goal is :touches or @best_index() is none
  claim result.is_empty() == (@best_time() is none)
  claim if @best_time() is some(time) {
    is_in_move(time.instant()) and are_touches_at(result, first, second, time.instant())
  }

  best = @best else return []
  spec t = best.time.instant()
  prove every touch: Touch {
    if touch.is_of_edges(first, second, t, 0) { @lists(touch.hit()) }
  } by {
    @lists_touch(first, second, touch)
  }

  proof best.time.has_tick()
  if @ties.is_empty() {
    only = best.cause.touch(first, second, best.time, 0)
    prove are_touches_at([only], first, second, t)
    return [only]
  }

  touches = @ties.map(hit => hit.touch(first, second, best.time))
  prove every touch: Touch { touches.has(touch) == touch.is_of_edges(first, second, t, 0) }
  prove touches.has(touches[0]) and touches[0].is_of_edges(first, second, t, 0)
  touches
}

fn Cause.touch(self, first: Outline, second: Outline, time: Time, gap: Gap) -> Touch {
  proved require @is_true(first, second, time.instant(), gap)

  match self {
    :edges(hit) => hit.touch(first, second, time, gap)
    :nested(touch) => touch
  }
}

inline fn Search.try_hit(edit self, first: Outline, second: Outline, hit: Hit) {
  proved require @is_for(first, second, @index), hit.is_in(first, second)
  claim @goes_on_from(old self)
  claim every event: Event {
    if event.index == @index and event.hit == hit and hit.happens(first, second, event.at, @gap) {
      @has_seen(event)
    }
  } by {
    (old self).is_still_open(event)
  }

  if hit.time(first, second, @limit, @gap) is some(time) {
    @record(first, second, time, :edges(hit))
  }
}

// Whether two boxes that floats haven't ruled out may hold something new. Floats can't tell a tie
// from a gain, and a wide gap makes a great many ties, which an approach has no use for.
inline fn Search.may_gain(self, box: Bounds, other: Bounds) -> Bool {
  @goal is not :approach or @may_beat_best(box, other)
}

// Whether two boxes meet before the best, or at all if the best is with an obstacle listed later.
fn Search.may_beat_best(self, box: Bounds, other: Bounds) -> Bool {
  proved require @goal is not :touches
  claim every event: Event {
    if event.index == @index and is_in_move(event.at) and box.meets_at(other, event.at) {
      result or @has_seen(event)
    }
  } by {
    if box.entry(other) is some(entry) and @best is some(best) {
      entry.lies_between(best.time, event.at)
    }
  }

  entry = box.entry(other) else return false
  best = @best else return true
  best.index > @index or entry.is_before_time(best.time)
}

// Whether nothing about this obstacle could change the answer. One hit at time zero is enough for a
// contact, since `first_at_start` then finds the one to name.
fn Search.is_settled(self) -> Bool {
  @limit == 0 and @goal is not :touches and @best is some(best) and best.index <= @index
}

// Takes a cause that's been found, which may be better than the best, or tie with it.
fn Search.record(edit self, first: Outline, second: Outline, time: Time, cause: Cause) {
  proved require @is_for(first, second, @index), cause.is_true(first, second, time.instant(), @gap)
  claim every event: Event {
    if (old self).has_seen(event) or event.is_covered_by(@index, time, cause) { @has_seen(event) }
  } by {
    event.orders_times(time, old @best)
  }

  claim @goes_on_from(old self)

  if @best is some(best) {
    order = time.compare(best.time)
    if order > 0 or (order == 0 and @index > best.index) { return }
    if order == 0 and @index == best.index {
      proof if cause is :edges(hit) and @goal is not :approach {
        hit.happens_alike(first, second, time.instant(), best.time.instant())
      }

      return @keep_tie(first, second, cause)
    }
  }

  @best = Best { index: @index, time, cause }
  @ties.clear()
  @limit = deadline(time)
}

// Takes another cause at the best time, with the best obstacle, and keeps it if the goal needs it.
inline fn Search.keep_tie(edit self, first: Outline, second: Outline, cause: Cause) {
  proved require @is_for(first, second, @index)
  proved require @best is some(best)
    and best.index == @index
    and if @goal is not :approach and cause is :edges(hit) {
      hit.happens(first, second, best.time.instant(), 0)
    }

  best = @best else never
  match @goal {
    :approach => return
    :contact if @ties.size == max_ties =>
      @ties = [first_of_ties(first, second, edit @ties, proof_only(best.time))]
    :contact | :touches => {}
  }

  if @ties.is_empty() and best.cause is :edges(earlier) { @ties.push(earlier) }
  if cause is :edges(later) { @ties.push(later) }
}
