// Chooses which of several hits at one time a contact names, so that the answer doesn't depend on
// the order in which a search came upon them.
//
// The rule halves the two outlines until one edge of each is left. Each step splits the run of
// edges whose box is larger, and keeps the half whose box reaches the other outline's run sooner,
// or the first half if neither does. A half with no hit in it is passed over.

must only panic explicitly

import ./bounds { Bounds }
import ./hits { Hit, Way }
import ./outlines { Outline, bounds_of_run }

// Some edges in a row, which may go on from an outline's last edge to its first.
data Run { start: Size, count: Size, bounds: Bounds }

pub fn first_of_ties(first: Outline, second: Outline, edit ties: List<Hit>) -> Hit {
  var a = Run.whole(first), b = Run.whole(second)
  while ties.size > 1 and (a.count > 1 or b.count > 1) {
    decreases a.count + b.count

    if a.is_split_before(b) {
      a = a.narrowed(first, b, edit ties, hit => hit.first)
    } else {
      b = b.narrowed(second, a, edit ties, hit => hit.second)
    }
  }

  ties.min_by(hit => Int(hit.way)) else panic("the half that's kept has a tie in it")
}

// The same choice among the hits at time zero. Outlines that cross can have a vast number of those,
// so this looks for the first without listing them.
pub fn first_at_start(first: Outline, second: Outline) -> Hit? {
  first_between(first, Run.whole(first), second, Run.whole(second))
}

// allow(deep-input): each call halves a run.
fn first_between(first: Outline, a: Run, second: Outline, b: Run) -> Hit? {
  decreases a.count + b.count

  if not a.bounds.from.meets(b.bounds.from) { return none }
  if a.count <= 1 and b.count <= 1 {
    for way in Way.all {
      hit = Hit { first: a.start, second: b.start, way }
      if hit.time(first, second, 0) is not none { return hit }
    }

    return none
  }

  if a.is_split_before(b) {
    first_between(first, a.first_half(first), second, b)
      else first_between(first, a.second_half(first), second, b)
  } else {
    first_between(first, a, second, b.first_half(second))
      else first_between(first, a, second, b.second_half(second))
  }
}

fn Run.is_split_before(self, other: Run) -> Bool {
  other.count <= 1 or (@count > 1 and @bounds.from.extent() >= other.bounds.from.extent())
}

// Returns the half that the rule keeps, and drops the ties in the other.
inline fn Run.narrowed(
  self,
  outline: Outline,
  other: Run,
  edit ties: List<Hit>,
  edge_of: fn(Hit) -> Size,
) -> Run {
  require @count > 1

  in_first = ties.count(hit => @is_in_first_half(outline, edge_of(hit)))
  if in_first == ties.size { return @first_half(outline) }
  if in_first == 0 { return @second_half(outline) }

  (one, two) = (@first_half(outline), @second_half(outline))
  one_entry = one.bounds.entry(other.bounds) else panic("it has a hit in it")
  two_entry = two.bounds.entry(other.bounds) else panic("it has a hit in it")
  keeps_first = not two_entry.is_before(one_entry)
  ties.retain(hit => @is_in_first_half(outline, edge_of(hit)) == keeps_first)
  if keeps_first { one } else { two }
}

// The halves are those of a heap with an edge in each leaf. Its deepest leaves come first, and they
// hold the outline's last edges.
fn Run.whole(outline: Outline) -> Run {
  count = outline.corner_count()
  Run { start: (1 << (count - 1).bit_width()) - count, count, bounds: outline.bounds }
}

fn Run.first_half_count(self) -> Size {
  require @count > 1
  claim 0 < result < @count

  full = 1 << ((@count - 1).bit_width() - 1)
  min(full, @count - full / 2)
}

fn Run.is_in_first_half(self, outline: Outline, edge: Size) -> Bool {
  require @count > 1

  edge - @start + (if edge < @start { outline.corner_count() } else { 0 }) < @first_half_count()
}

fn Run.first_half(self, outline: Outline) -> Run {
  require @count > 1
  claim result.count < @count

  run_of(outline, @start, @first_half_count())
}

fn Run.second_half(self, outline: Outline) -> Run {
  require @count > 1
  claim result.count < @count

  start = (@start + @first_half_count()) % outline.corner_count()
  run_of(outline, start, @count - @first_half_count())
}

fn run_of(outline: Outline, start: Size, count: Size) -> Run {
  Run { start, count, bounds: bounds_of_run(outline, start, count) }
}
