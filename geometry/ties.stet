// Chooses which of several hits at one time a contact names, so that the answer doesn't depend on
// the order in which a search came upon them.
//
// Any of them would be right, but callers rely on getting the one that they always have, which is
// the one that the plain search in tests/plain.tests comes upon first. That search walks a heap of
// boxes for each outline, so this rule retraces its walk, without building the heaps. A simpler
// rule, such as the lowest edges, would change callers' answers.
//
// The rule halves the two outlines until one edge of each is left. Each step splits the run of
// edges whose box is larger, and keeps the half whose box reaches the other outline's run sooner,
// or the first half if neither does. A half with no hit in it is passed over.
//
// The halves and their order don't depend on the hits. So a search can choose among those that it
// has so far, drop the rest, and still end with the same one.

must only panic explicitly

import ../exact/instants { Instant }
import ../exact/times { Time, ticks_per_move }
import ./bounds { Bounds }
import ./hits { Hit, Way }
import ./outlines { Outline, bounds_of_run }
import ./touching { is_in_move }

// Some edges in a row, which may go on from an outline's last edge to its first.
data Run { start: Size, count: Size, bounds: Bounds }

// All the ties happen at the given time.
pub fn first_of_ties(
  first: Outline,
  second: Outline,
  edit ties: List<Hit>,
  time: ProofOnly<Time>,
) -> Hit {
  proved require ties.size > 0
    and every hit in ties { hit.happens(first, second, time.instant(), 0) }
  claim result.happens(first, second, time.instant(), 0)
  claim every hit in ties { hit.happens(first, second, time.instant(), 0) }

  var a = Run.whole(first), b = Run.whole(second)
  while ties.size > 1 and (a.count > 1 or b.count > 1) {
    // A tie is always left, and each that is has an edge in both runs.
    invariant ties.size > 0 and a.is_in(first) and b.is_in(second)
    invariant every hit in ties {
      hit.happens(first, second, time.instant(), 0)
        and a.has(first, hit.first)
        and b.has(second, hit.second)
    }

    decreases a.count + b.count

    if a.is_split_before(b) {
      prove every hit in ties { a.leads_to(first, hit.first, b.bounds, time.instant()) } by {
        halves_meet(hit, first, a, second, b, time.instant())
      }

      a = a.narrowed(first, b, edit ties, time, hit => hit.first)
    } else {
      prove every hit in ties { b.leads_to(second, hit.second, a.bounds, time.instant()) } by {
        halves_meet(hit, first, a, second, b, time.instant())
      }

      b = b.narrowed(second, a, edit ties, time, hit => hit.second)
    }
  }

  ties.min_by(hit => Int(hit.way)) else never
}

// The same choice among the hits at time zero. Outlines that cross can have a vast number of those,
// so this looks for the first without listing them.
pub fn first_at_start(first: Outline, second: Outline) -> Hit? {
  claim if result is some(hit) { hit.happens(first, second, Time.zero().instant(), 0) }
  claim every hit: Hit {
    if hit.happens(first, second, Time.zero().instant(), 0) { result is not none }
  }

  first_between(first, Run.whole(first), second, Run.whole(second))
}

// allow(deep-input): each call halves a run.
fn first_between(first: Outline, a: Run, second: Outline, b: Run) -> Hit? {
  spec zero = Time.zero().instant()

  proved require a.is_in(first), b.is_in(second)
  decreases a.depth() + b.depth()
  claim if result is some(hit) { hit.happens(first, second, zero, 0) }
  claim every hit: Hit {
    if hit.happens(first, second, zero, 0)
        and a.has(first, hit.first)
        and b.has(second, hit.second) {
      result is not none
    }
  } by {
    runs_meet(hit, first, a, second, b, zero)
    a.bounds.meets_at_start(b.bounds, zero)
  }

  if not a.bounds.from.meets(b.bounds.from) { return none }
  if a.count <= 1 and b.count <= 1 {
    for way in Way.all {
      hit = Hit { first: a.start, second: b.start, way }
      proof is_at_start(hit, first, second)
      if hit.time(first, second, 0) is not none { return hit }
    }

    return none
  }

  if a.is_split_before(b) {
    first_between(first, a.first_half(first), second, b)
      else first_between(first, a.second_half(first), second, b)
  } else {
    first_between(first, a, second, b.first_half(second))
      else first_between(first, a, second, b.second_half(second))
  }
}

fn Run.is_split_before(self, other: Run) -> Bool {
  other.count <= 1 or (@count > 1 and @bounds.from.extent() >= other.bounds.from.extent())
}

// Returns the half that the rule keeps, and drops the ties in the other.
inline fn Run.narrowed(
  self,
  outline: Outline,
  other: Run,
  edit ties: List<Hit>,
  time: ProofOnly<Time>,
  edge_of: fn(Hit) -> Size,
) -> Run {
  require @count > 1
  proved require @is_in(outline), ties.size > 0
  proved require every hit in ties {
    @leads_to(outline, edge_of(hit), other.bounds, time.instant())
  }

  claim result.is_in(outline) and result.count < @count and ties.size > 0
  claim every hit in ties { (old ties).has(hit) and result.has(outline, edge_of(hit)) }

  in_first = ties.count(hit => @is_in_first_half(outline, edge_of(hit)))
  if in_first == ties.size { return @first_half(outline) }
  if in_first == 0 { return @second_half(outline) }

  // Each half has a hit in it, so its box meets the other run's.
  (one, two) = (@first_half(outline), @second_half(outline))
  one_entry = one.bounds.entry(other.bounds) else never
  two_entry = two.bounds.entry(other.bounds) else never
  keeps_first = not two_entry.is_before(one_entry)
  ties.retain(hit => @is_in_first_half(outline, edge_of(hit)) == keeps_first)
  if keeps_first { one } else { two }
}

// The halves have to be those of the plain search's heap, which has an edge in each leaf. Its
// deepest leaves come first, and they hold the outline's last edges, so the run may not start at 0.
fn Run.whole(outline: Outline) -> Run {
  claim result.is_in(outline) and result.count == outline.corner_count()

  count = outline.corner_count()
  prove every edge in 0..count { outline.is_edge_in(edge, outline.bounds) } by {
    outline.bounds_hold_edge(edge)
  }

  Run { start: (1 << (count - 1).bit_width()) - count, count, bounds: outline.bounds }
}

// How many times it can be halved.
fn Run.depth(self) -> Int { max(@count - 1, 0).bit_width() }

// A heap fills its last row from the left, so the halves may differ by more than one edge.
fn Run.first_half_count(self) -> Size {
  require @count > 1
  claim 0 < result < @count
  claim max(result - 1, @count - result - 1).bit_width() < @depth()

  full = 1 << ((@count - 1).bit_width() - 1)
  min(full, @count - full / 2)
}

fn Run.is_in_first_half(self, outline: Outline, edge: Size) -> Bool {
  require @count > 1

  edge - @start + (if edge < @start { outline.corner_count() } else { 0 }) < @first_half_count()
}

fn Run.first_half(self, outline: Outline) -> Run {
  require @count > 1
  proved require @is_in(outline)
  claim result.count < @count and result.depth() < @depth()
  claim result.is_in(outline) and result.start == @start and result.count == @first_half_count()

  run_of(outline, @start, @first_half_count())
}

fn Run.second_half(self, outline: Outline) -> Run {
  spec next = @start + @first_half_count()

  require @count > 1
  proved require @is_in(outline)
  claim result.count < @count and result.depth() < @depth()
  claim result.is_in(outline) and result.count == @count - @first_half_count()
  claim result.start
    == if next < outline.corner_count() { next } else { next - outline.corner_count() }

  start = (@start + @first_half_count()) % outline.corner_count()
  run_of(outline, start, @count - @first_half_count())
}

fn run_of(outline: Outline, start: Size, count: Size) -> Run {
  proved require start < outline.corner_count(), 0 < count <= outline.corner_count()
  claim result.is_in(outline) and result.start == start and result.count == count

  Run { start, count, bounds: bounds_of_run(outline, start, count) }
}

spec fn Run.has(self, outline: Outline, edge: Int) -> Bool {
  outline.has(edge) and outline.steps(@start, edge) < @count
}

// Whether its edges are the outline's, and its box holds them.
spec fn Run.is_in(self, outline: Outline) -> Bool {
  outline.has(@start)
    and 0 < @count <= outline.corner_count()
    and every edge in 0..outline.corner_count() {
      if @has(outline, edge) { outline.is_edge_in(edge, @bounds) }
    }
}

// Whether it has an edge, and any box around that edge meets the other box at this instant.
spec fn Run.leads_to(self, outline: Outline, edge: Int, other: Bounds, t: Instant) -> Bool {
  @has(outline, edge) and is_in_move(t) and every box: Bounds {
    if outline.is_edge_in(edge, box) { box.meets_at(other, t) }
  }
}

proof fn halves_meet(hit: Hit, first: Outline, a: Run, second: Outline, b: Run, t: Instant) {
  require hit.happens(first, second, t, 0), a.is_in(first), b.is_in(second)
  require a.has(first, hit.first), b.has(second, hit.second)

  claim a.leads_to(first, hit.first, b.bounds, t) and b.leads_to(second, hit.second, a.bounds, t)

  prove every box: Bounds {
    if first.is_edge_in(hit.first, box) { box.meets_at(b.bounds, t) }
  } by {
    hit.joins_boxes(first, box, second, b.bounds, t, 0)
  }

  prove every box: Bounds {
    if second.is_edge_in(hit.second, box) { box.meets_at(a.bounds, t) }
  } by {
    hit.joins_boxes(first, a.bounds, second, box, t, 0)
  }
}

proof fn runs_meet(hit: Hit, first: Outline, a: Run, second: Outline, b: Run, t: Instant) {
  require hit.happens(first, second, t, 0), a.is_in(first), b.is_in(second)
  require a.has(first, hit.first), b.has(second, hit.second)

  claim a.bounds.meets_at(b.bounds, t)

  hit.joins_boxes(first, a.bounds, second, b.bounds, t, 0)
}

proof fn is_at_start(hit: Hit, first: Outline, second: Outline) {
  spec zero = Time.zero().instant()

  require hit.is_in(first, second)

  claim (hit.time(first, second, 0) is not none) == hit.happens(first, second, zero, 0)

  if hit.time(first, second, 0) is some(time) {
    time.instant().compares_at(zero, 0, 1)
    hit.happens_alike(first, second, time.instant(), zero)
  }
}
