// Searches two outlines' trees for their first contact.
//
// Edges that start apart can only come to touch when an end of one meets the other. So it's enough
// to try corners against edges, and to look at the very start for edges that cross, or for one
// outline inside the other.

must only panic explicitly

import ../exact/forms { Fraction }
import ../exact/times { Tick, Time, deadline, ticks_per_move }
import ./bounds { Crossing }
import ./edges { coincide, edges_cross, first_meeting }
import ./motions { Motion }
import ./outlines {
  Feature, Outline, bounds_of, corner_after, edge_of, encloses, ends_of, has_node,
}

// The parts of the first and second outlines that touch.
pub data Touch { first: Feature, second: Feature }

pub type Contact {
  pub readonly time: Time,
  // The last multiple of 1/2^30 that's strictly before the time, or 0 if the time is 0.
  pub readonly safe_time: Fraction,
  // If several pairs of features touch at that time, this is one of them.
  pub readonly touch: Touch,
}
  // Stopping at the safe time never goes past the contact, and stops short of it if it can.
  claim @safe_time.numerator >= 0 and @time.order(@safe_time.numerator, @safe_time.denominator) >= 0
  claim if @time.order(0, 1) != 0 {
    @time.order(@safe_time.numerator, @safe_time.denominator) > 0
  }
  // It gives up no more than 1/2^30 of the move.
  claim @safe_time.denominator == 1 << 30 and @time.order(@safe_time.numerator + 1, 1 << 30) <= 0

type Search {
  // Nothing that happens after this is of interest.
  limit: Tick = ticks_per_move,
  best: Contact? = none,
  // If the caller wants them, all the touches found at the best time. Some are found twice or more.
  ties: List<Touch>? = none,
}

// A node from each tree.
data Pair { first: Size, second: Size }

pub fn first_contact_until(first: Outline, second: Outline, limit: Tick) -> Contact? {
  var search = Search { limit }
  search.run(first, second)
  search.best
}

pub fn first_touches(first: Outline, second: Outline) -> List<Touch> {
  var search = Search { ties: [] }
  search.run(first, second)

  var touches = take search.ties else panic("a search keeps its list")
  touches.sort_by(touch => (rank(touch.first), rank(touch.second)))
  touches.dedup()
  touches
}

// A feature's place on the way around its outline.
fn rank(feature: Feature) -> (Int, Int) {
  match feature {
    :corner(i) => (i, 0)
    :edge(i) => (i, 1)
    :interior => (-1, 0)
  }
}

fn Search.run(edit self, first: Outline, second: Outline) {
  nested = nesting(first, second)
  if nested is not none { @limit = 0 }

  roots = Pair { first: 0, second: 0 }
  if @is_worth_visiting(entry_of(first, second, roots)) { @visit(first, second, roots) }
  if @best is none and nested is some(touch) { @record(Time.zero(), touch) }
}

// If no edges touch, an outline is wholly inside the other or wholly outside it, so one corner
// tells which. If some do touch, the search finds them, and this answer isn't used.
fn nesting(first: Outline, second: Outline) -> Touch? {
  if encloses(second, ends_of(first, 0).0.from) {
    return Touch { first: :corner(0), second: :interior }
  }

  if encloses(first, ends_of(second, 0).0.from) {
    return Touch { first: :interior, second: :corner(0) }
  }

  none
}

// allow(deep-input): each call goes one level down a balanced tree.
fn Search.visit(edit self, first: Outline, second: Outline, pair: Pair) {
  require has_node(first, pair.first), has_node(second, pair.second)
  decreases 2 * (first.corner_count() + second.corner_count()) - pair.first - pair.second

  first_edge = edge_of(first, pair.first)
  second_edge = edge_of(second, pair.second)
  if first_edge is some(i) and second_edge is some(j) {
    @try_edges(first, i, second, j)
    return
  }

  // Splitting the larger box keeps the two alike in size, which is when they rule out the most.
  is_larger = bounds_of(first, pair.first).extent() >= bounds_of(second, pair.second).extent()
  var near = pair, far = pair
  if second_edge is not none or (first_edge is none and is_larger) {
    (near.first, far.first) = (2 * pair.first + 1, 2 * pair.first + 2)
  } else {
    (near.second, far.second) = (2 * pair.second + 1, 2 * pair.second + 2)
  }

  // The half that's reached sooner goes first, since a contact there may rule out the other.
  var near_entry = entry_of(first, second, near), far_entry = entry_of(first, second, far)
  if near_entry is some(one) and far_entry is some(other) and other.is_before(one) {
    (near, far, near_entry, far_entry) = (far, near, far_entry, near_entry)
  }

  if @is_worth_visiting(near_entry) { @visit(first, second, near) }
  if @is_worth_visiting(far_entry) { @visit(first, second, far) }
}

fn entry_of(first: Outline, second: Outline, pair: Pair) -> Crossing? {
  require has_node(first, pair.first), has_node(second, pair.second)

  bounds_of(first, pair.first).entry(bounds_of(second, pair.second))
}

fn Search.is_worth_visiting(self, entry: Crossing?) -> Bool {
  is_settled = @ties is none and @best is some(best) and best.time.is_zero()
  entry is some(crossing) and crossing.is_within(@limit) and not is_settled
}

// Each edge answers for the corner that it starts at, so every corner is tried against every edge.
fn Search.try_edges(edit self, first: Outline, i: Size, second: Outline, j: Size) {
  require i < first.corner_count(), j < second.corner_count()

  (a, b) = ends_of(first, i)
  (c, d) = ends_of(second, j)
  if edges_cross(a.from, b.from, c.from, d.from) {
    @record(Time.zero(), Touch { first: :edge(i), second: :edge(j) })
    return
  }

  if first_meeting(a, c, d, @limit) is some(time) and @wants(time) {
    @record(time, Touch { first: :corner(i), second: feature_at(a, second, j, time) })
  }

  if first_meeting(c, a, b, @limit) is some(time) and @wants(time) {
    @record(time, Touch { first: feature_at(c, first, i, time), second: :corner(j) })
  }
}

// Names the place where a point is on an edge.
fn feature_at(point: Motion, outline: Outline, edge: Size, time: Time) -> Feature {
  require edge < outline.corner_count()

  (start, end) = ends_of(outline, edge)
  if coincide(point, start, time) { return :corner(edge) }
  if coincide(point, end, time) { :corner(corner_after(outline, edge)) } else { :edge(edge) }
}

fn Search.wants(self, time: Time) -> Bool {
  best = @best else return true
  order = time.compare(best.time)
  order < 0 or (order == 0 and @ties is not none)
}

fn Search.record(edit self, time: Time, touch: Touch) {
  if edit @ties is some(ties) {
    if @best?.time != time { ties.clear() }
    ties.push(touch)
  }

  @best = Contact { time, safe_time: time.safe_time(), touch }
  @limit = deadline(time)
}
