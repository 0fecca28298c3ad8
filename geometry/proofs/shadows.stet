// Proofs that edges whose shadows stay apart never cross, or come within the gap.

part of shadows

pub spec fn are_parted(first: [Corner], second: [Corner], gap: Gap) -> Bool {
  any direction: Direction {
    direction.keeps_left(first, second, gap) or direction.keeps_left(second, first, gap)
  }
}

spec fn Direction.keeps_left(self, left: [Corner], right: [Corner], gap: Gap) -> Bool {
  every i in 0..left.size {
    every j in 0..right.size { @is_left(left[i].motion(), right[j].motion(), gap) }
  }
}

// Whether one corner is to the left of the margin around another, at both ends of the move.
spec fn Direction.is_left(self, left: Motion, right: Motion, gap: Gap) -> Bool {
  @across(left, :start) - @across(right, :start) > @reach(gap)
    and @across(left, :end) - @across(right, :end) > @reach(gap)
}

// Whether either edge's start is within the gap of the other edge, or they cross at the start.
pub spec fn edges_meet(a: Motion, b: Motion, c: Motion, d: Motion, t: Instant, gap: Gap) -> Bool {
  is_near_edge(a, c, d, t, gap)
    or is_near_edge(c, a, b, t, gap)
    or (t.order(0, 1) == 0 and are_crossed(a, b, c, d, t))
}

pub proof fn parts_edges(first: [Corner], i: Int, second: [Corner], j: Int, t: Instant, gap: Gap) {
  spec (a, b) = (first[i].motion(), first[i + 1].motion())
  spec (c, d) = (second[j].motion(), second[j + 1].motion())

  require 0 <= i < first.size - 1, 0 <= j < second.size - 1
  require are_parted(first, second, gap), is_in_move(t)

  claim not edges_meet(a, b, c, d, t, gap)

  prove every direction: Direction {
    if direction.keeps_left(first, second, gap) { not edges_meet(a, b, c, d, t, gap) }
  } by {
    direction.parts_edges(a, b, c, d, t, gap)
  }

  prove every direction: Direction {
    if direction.keeps_left(second, first, gap) { not edges_meet(a, b, c, d, t, gap) }
  } by {
    direction.parts_edges(c, d, a, b, t, gap)
  }
}

proof fn Direction.parts_edges(
  self,
  a: Motion,
  b: Motion,
  c: Motion,
  d: Motion,
  t: Instant,
  gap: Gap,
) {
  require @is_left(a, c, gap), @is_left(a, d, gap), @is_left(b, c, gap), @is_left(b, d, gap)
  require is_in_move(t)

  claim not edges_meet(a, b, c, d, t, gap)

  Direction { x: -@x, y: -@y }.misses_margin(a, c, d, t, gap)
  @misses_margin(c, a, b, t, gap)
  if t.order(0, 1) == 0 { @never_cross(a, b, c, d, t) }
}

// How far the second point is to the left of the place that's x and y from the first, at each time.
spec fn Direction.lead(self, point: Motion, x: Int, y: Int, other: Motion) -> Polynomial {
  less(offset_y(point, other), y).scaled(@x).minus(less(offset_x(point, other), x).scaled(@y))
}

// An edge that's to the left of a square's leftmost corner doesn't meet the square.
proof fn Direction.misses_margin(
  self,
  point: Motion,
  start: Motion,
  end: Motion,
  t: Instant,
  gap: Gap,
) {
  require @is_left(start, point, gap), @is_left(end, point, gap), is_in_move(t)

  claim not is_near_edge(point, start, end, t, gap)

  (x, y) = (if @y > 0 { -gap } else { gap }, if @x < 0 { -gap } else { gap })
  @stays_left(point, x, y, start, t, gap)
  @stays_left(point, x, y, end, t, gap)
  squares.misses_beyond_corner(point, start, end, t, gap, x, y, -@y, @x)
}

proof fn Direction.stays_left(
  self,
  point: Motion,
  x: Int,
  y: Int,
  other: Motion,
  t: Instant,
  gap: Gap,
) {
  require @is_left(other, point, gap), is_in_move(t), @x * y - @y * x == @reach(gap)

  claim t.sign_of(@lead(point, x, y, other)) > 0

  t.stays_above(@lead(point, x, y, other))
}

proof fn Direction.never_cross(self, a: Motion, b: Motion, c: Motion, d: Motion, t: Instant) {
  require min(@across(a, :start), @across(b, :start)) > max(@across(c, :start), @across(d, :start))
  require t.order(0, 1) == 0

  claim not are_crossed(a, b, c, d, t)

  t.starts_with(leftness(a, c, d))
  t.starts_with(leftness(b, c, d))
  t.starts_with(leftness(c, a, b))
  t.starts_with(leftness(d, a, b))

  // The point where they'd cross is a weighted mean of either edge's ends, and so is its shadow.
  (p, q) = (leftness(a, c, d).c, leftness(b, c, d).c)
  (r, s) = (leftness(c, a, b).c, leftness(d, a, b).c)
  (e, f) = (@across(a, :start), @across(b, :start))
  (g, h) = (@across(c, :start), @across(d, :start))
  prove p - q == s - r
  prove p * f - q * e == s * g - r * h
  if are_crossed(a, b, c, d, t) { bounds.means_overlap(p, q, r, s, e, f, g, h) }
}
