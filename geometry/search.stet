// Searches two outlines' trees for their first contact.
//
// Edges that start apart can only come to touch when an end of one meets the other. So it's enough
// to try corners against edges, and to look at the very start for edges that cross, or for one
// outline inside the other.

must only panic explicitly

import ../exact/forms { Fraction }
import ../exact/times { Tick, Time, deadline, ticks_per_move }
import ./bounds { Crossing }
import ./hits { Hit, Touch, Way }
import ./outlines { Feature, Outline, bounds_of, edge_of, encloses, ends_of, has_node }
import ./ties { first_at_start, first_of_ties }

pub type Contact {
  pub readonly time: Time,
  // The last multiple of 1/2^30 that's strictly before the time, or 0 if the time is 0.
  pub readonly safe_time: Fraction,
  // If several pairs of features touch at that time, this is one of them.
  pub readonly touch: Touch,
}
  // Stopping at the safe time never goes past the contact, and stops short of it if it can.
  claim @safe_time.numerator >= 0 and @time.order(@safe_time.numerator, @safe_time.denominator) >= 0
  claim if @time.order(0, 1) != 0 {
    @time.order(@safe_time.numerator, @safe_time.denominator) > 0
  }
  // It gives up no more than 1/2^30 of the move.
  claim @safe_time.denominator == 1 << 30 and @time.order(@safe_time.numerator + 1, 1 << 30) <= 0

// Looks for the first contact between one outline and any of several obstacles.
pub type Search {
  // Nothing that happens after this is of interest.
  pub readonly limit: Tick = ticks_per_move,
  // The obstacle that's being searched.
  index: Size = 0,
  best: Best? = none,
  // If the best obstacle has several hits at the best time, all of them.
  ties: List<Hit> = [],
  // Without this, one hit at time zero is enough.
  needs_every_tie: Bool = false,
}

// It has no hit if one outline starts inside the other.
data Best { index: Size, time: Time, hit: Hit? }

// A node from each tree.
data Pair { first: Size, second: Size }

pub fn Search.new() -> Search { Search {} }

pub fn first_contact(first: Outline, second: Outline) -> Contact? {
  var search = Search {}
  search.try_obstacle(first, second, 0)
  search.contact(first, second)
}

pub fn first_touches(first: Outline, second: Outline) -> List<Touch> {
  var search = Search { needs_every_tie: true }
  search.try_obstacle(first, second, 0)
  best = search.best else return []
  if search.ties.is_empty() { return [touch_of(best.hit, first, second, best.time)] }

  var touches = search.ties.map(hit => hit.touch(first, second, best.time))
  touches.sort_by(touch => (rank(touch.first), rank(touch.second)))
  touches.dedup()
  touches
}

// A feature's place on the way around its outline.
fn rank(feature: Feature) -> (Int, Int) {
  match feature {
    :corner(i) => (i, 0)
    :edge(i) => (i, 1)
    :interior => (-1, 0)
  }
}

pub fn Search.try_obstacle(edit self, first: Outline, second: Outline, index: Size) {
  @index = index
  if @is_settled() { return }

  is_nested = nesting(first, second) is not none
  if is_nested and not @needs_every_tie {
    @record(Time.zero(), none)
    return
  }

  if is_nested { @limit = 0 }
  roots = Pair { first: 0, second: 0 }
  if @is_worth_visiting(entry_of(first, second, roots)) { @visit(first, second, roots) }
  if is_nested and @best is none { @record(Time.zero(), none) }
}

pub fn Search.best_index(self) -> Size? { @best?.index }

// The contact with the best obstacle, which the caller passes back in.
pub fn Search.contact(edit self, first: Outline, second: Outline) -> Contact? {
  Best { time: found, hit: found_hit, .. } = try @best
  var time = found, hit = found_hit
  if time.is_zero() {
    hit = first_at_start(first, second)
  } else if not @ties.is_empty() {
    // An equal time from another quadratic may round to another float, so it's this hit's own.
    chosen = first_of_ties(first, second, edit @ties)
    if chosen != hit {
      time = chosen.time(first, second, @limit) else panic("it's a tie")
    }

    hit = chosen
  }

  Contact { time, safe_time: time.safe_time(), touch: touch_of(hit, first, second, time) }
}

fn touch_of(found: Hit?, first: Outline, second: Outline, time: Time) -> Touch {
  hit = found else return nesting(first, second) else panic("with no hit, one is inside the other")
  hit.touch(first, second, time)
}

// If no edges touch, an outline is wholly inside the other or wholly outside it, so one corner
// tells which. If some do touch, the search finds them, and this answer isn't used.
fn nesting(first: Outline, second: Outline) -> Touch? {
  if encloses(second, ends_of(first, 0).0.from) {
    return Touch { first: :corner(0), second: :interior }
  }

  if encloses(first, ends_of(second, 0).0.from) {
    return Touch { first: :interior, second: :corner(0) }
  }

  none
}

// allow(deep-input): each call goes one level down a balanced tree.
fn Search.visit(edit self, first: Outline, second: Outline, pair: Pair) {
  require has_node(first, pair.first), has_node(second, pair.second)
  decreases 2 * (first.corner_count() + second.corner_count()) - pair.first - pair.second

  first_edge = edge_of(first, pair.first)
  second_edge = edge_of(second, pair.second)
  if first_edge is some(i) and second_edge is some(j) {
    for way in Way.all {
      hit = Hit { first: i, second: j, way }
      if hit.time(first, second, @limit) is some(time) { @record(time, hit) }
    }

    return
  }

  // Splitting the larger box keeps the two alike in size, which is when they rule out the most.
  is_larger =
    bounds_of(first, pair.first).from.extent() >= bounds_of(second, pair.second).from.extent()
  var near = pair, far = pair
  if second_edge is not none or (first_edge is none and is_larger) {
    (near.first, far.first) = (2 * pair.first + 1, 2 * pair.first + 2)
  } else {
    (near.second, far.second) = (2 * pair.second + 1, 2 * pair.second + 2)
  }

  // The half that's reached sooner goes first, since a contact there may rule out the other.
  var near_entry = entry_of(first, second, near), far_entry = entry_of(first, second, far)
  if near_entry is some(one) and far_entry is some(other) and other.is_before(one) {
    (near, far, near_entry, far_entry) = (far, near, far_entry, near_entry)
  }

  if @is_worth_visiting(near_entry) { @visit(first, second, near) }
  if @is_worth_visiting(far_entry) { @visit(first, second, far) }
}

fn entry_of(first: Outline, second: Outline, pair: Pair) -> Crossing? {
  require has_node(first, pair.first), has_node(second, pair.second)

  bounds_of(first, pair.first).entry(bounds_of(second, pair.second))
}

fn Search.is_worth_visiting(self, entry: Crossing?) -> Bool {
  entry is some(crossing) and crossing.is_within(@limit) and not @is_settled()
}

// Whether nothing about this obstacle could change the answer.
fn Search.is_settled(self) -> Bool {
  @limit == 0 and not @needs_every_tie and @best is some(best) and best.index <= @index
}

fn Search.record(edit self, time: Time, hit: Hit?) {
  if @best is some(best) {
    order = time.compare(best.time)
    if order > 0 or (order == 0 and @index > best.index) { return }
    if order == 0 and @index == best.index {
      if @ties.is_empty() and best.hit is some(earlier) { @ties.push(earlier) }
      if hit is some(later) { @ties.push(later) }
      return
    }
  }

  @best = Best { index: @index, time, hit }
  @ties.clear()
  @limit = deadline(time)
}
