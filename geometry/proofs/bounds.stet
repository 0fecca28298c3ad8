// Proofs that boxes meet whenever the edges in them touch.

part of bounds

// Whether one of its sides is no more than the gap short of the other box.
spec fn Bounds.nearly_reaches(self, other: Bounds, side: Side, t: Instant, gap: Gap) -> Bool {
  t.sign_of(less(@overlap(other, side), -gap)) >= 0
}

pub spec fn Bounds.is_near(self, other: Bounds, t: Instant, gap: Gap) -> Bool {
  @nearly_reaches(other, 0, t, gap)
    and @nearly_reaches(other, 1, t, gap)
    and @nearly_reaches(other, 2, t, gap)
    and @nearly_reaches(other, 3, t, gap)
}

// If a corner in this box is within the gap of an edge in the other, the boxes are too.
pub proof fn Bounds.nears_at_corner(
  self,
  other: Bounds,
  point: Motion,
  start: Motion,
  end: Motion,
  t: Instant,
  gap: Gap,
) {
  require @has(point), other.has(start), other.has(end)
  require is_in_move(t), is_near_edge(point, start, end, t, gap)

  claim @is_near(other, t, gap) and other.is_near(self, t, gap)

  @nears_by_sides(other, point, start, t, gap)
  @nears_by_sides(other, point, end, t, gap)
}

proof fn Bounds.nears_by_sides(self, other: Bounds, p: Motion, q: Motion, t: Instant, gap: Gap) {
  require @has(p), other.has(q), is_in_move(t)

  claim t.sign_of(less(offset_x(p, q), gap)) > 0 or @nearly_reaches(other, 0, t, gap)
  claim t.sign_of(less(offset_y(p, q), gap)) > 0 or @nearly_reaches(other, 1, t, gap)
  claim t.sign_of(less(offset_x(p, q), -gap)) < 0 or @nearly_reaches(other, 2, t, gap)
  claim t.sign_of(less(offset_y(p, q), -gap)) < 0 or @nearly_reaches(other, 3, t, gap)

  t.scales(less(offset_x(p, q), gap), -1)
  t.scales(less(offset_y(p, q), gap), -1)
  rises(less(offset_x(p, q), gap).scaled(-1), less(@overlap(other, 0), -gap), t)
  rises(less(offset_y(p, q), gap).scaled(-1), less(@overlap(other, 1), -gap), t)
  rises(less(offset_x(p, q), -gap), less(@overlap(other, 2), -gap), t)
  rises(less(offset_y(p, q), -gap), less(@overlap(other, 3), -gap), t)
}

// And then they meet once one is widened, unless it's empty.
pub proof fn Bounds.meets_if_widened(self, other: Bounds, point: Motion, t: Instant, gap: Gap) {
  require @has(point), @fits(gap), @is_near(other, t, gap)

  claim @widened(gap).meets_at(other, t) and other.meets_at(@widened(gap), t)
}

// Boxes that meet still do if one is widened.
pub proof fn Bounds.meets_widened(self, other: Bounds, t: Instant, gap: Gap) {
  require is_in_move(t), @meets_at(other, t), @fits(gap)

  claim @widened(gap).meets_at(other, t) and other.meets_at(@widened(gap), t)

  other.meets_within(self, @widened(gap), t)
}

// Boxes meet if edges in them cross at the start.
pub proof fn Bounds.meets_at_crossing(
  self,
  other: Bounds,
  a: Motion,
  b: Motion,
  c: Motion,
  d: Motion,
  t: Instant,
) {
  require @has(a), @has(b), other.has(c), other.has(d)
  require t.order(0, 1) == 0, are_crossed(a, b, c, d, t)

  claim @meets_at(other, t)

  t.starts_with(leftness(a, c, d))
  t.starts_with(leftness(b, c, d))
  t.starts_with(leftness(c, a, b))

  // The point where they cross is a weighted mean of either edge's ends.
  (p, q) = (leftness(a, c, d).c, leftness(b, c, d).c)
  (r, s) = (leftness(c, a, b).c, leftness(d, a, b).c)
  prove p - q == s - r
  prove p * b.from.y - q * a.from.y == s * c.from.y - r * d.from.y
  means_overlap(p, q, r, s, a.from.x, b.from.x, c.from.x, d.from.x)
  means_overlap(p, q, r, s, a.from.y, b.from.y, c.from.y, d.from.y)
  @meets_at_start(other, t)
}

pub proof fn means_overlap(p: Int, q: Int, r: Int, s: Int, a: Int, b: Int, c: Int, d: Int) {
  require product_sign(signum(p), signum(q)) < 0, product_sign(signum(r), signum(s)) < 0
  require p - q == s - r, p * b - q * a == s * c - r * d

  claim max(a, b) >= min(c, d) and max(c, d) >= min(a, b)
}

pub proof fn Bounds.meets_at_start(self, other: Bounds, t: Instant) {
  require t.order(0, 1) == 0

  claim @meets_at(other, t) == @from.shares_a_point(other.from)

  t.starts_with(@overlap(other, 0))
  t.starts_with(@overlap(other, 1))
  t.starts_with(@overlap(other, 2))
  t.starts_with(@overlap(other, 3))
}

// Boxes that meet still do if they're made larger.
pub proof fn Bounds.meets_within(self, other: Bounds, outer: Bounds, t: Instant) {
  require is_in_move(t), @meets_at(other, t), outer.includes(other)

  claim @meets_at(outer, t)

  rises(@overlap(other, 0), @overlap(outer, 0), t)
  rises(@overlap(other, 1), @overlap(outer, 1), t)
  rises(@overlap(other, 2), @overlap(outer, 2), t)
  rises(@overlap(other, 3), @overlap(outer, 3), t)
}

proof fn rises(low: Polynomial, high: Polynomial, t: Instant) {
  require is_in_move(t), low.a == 0, high.a == 0, low.c <= high.c, low.b + low.c <= high.b + high.c

  claim t.sign_of(low) <= t.sign_of(high)

  t.stays_above(high.minus(low))
  t.adds(low, high.minus(low), high)
}

// And so does the ground that they cover.
pub proof fn Bounds.sweeps_meet(self, other: Bounds, t: Instant) {
  require is_in_move(t), @meets_at(other, t)

  claim @meets_at(Bounds.still(other.sweep()), t)
  claim @sweep().shares_a_point(other.sweep())

  (ground, other_ground) = (Bounds.still(@sweep()), Bounds.still(other.sweep()))
  @meets_within(other, other_ground, t)
  other_ground.meets_within(self, ground, t)
  t.constant(other_ground.overlap(ground, 0).c)
  t.constant(other_ground.overlap(ground, 1).c)
  t.constant(other_ground.overlap(ground, 2).c)
  t.constant(other_ground.overlap(ground, 3).c)
}

// Whether an instant is from when a separation closes until it opens, given its size at each end.
spec fn is_in_span(t: Instant, first: Int, last: Int) -> Bool {
  (first <= 0 or (last <= 0 and t.order(first, first - last) >= 0))
    and (last <= 0 or t.order(-first, last - first) <= 0)
}

proof fn overlap_has_span(overlap: Polynomial, t: Instant) {
  spec (before, after) = (-overlap.c, -overlap.b - overlap.c)

  require overlap.a == 0, is_in_move(t), t.sign_of(overlap) >= 0

  claim is_in_span(t, before, after)

  t.scales(overlap, -1)
  t.stays_above(overlap.scaled(-1))
}

// Whether an instant is from one crossing to the other.
spec fn is_from_to(t: Instant, entry: Crossing, exit: Crossing) -> Bool {
  t.order(entry.distance, entry.speed) >= 0 and t.order(exit.distance, exit.speed) <= 0
}

proof fn Bounds.side_has_span(self, other: Bounds, i: Int, t: Instant) {
  spec (before, after) = (separations(@from, other.from)[i], separations(@to, other.to)[i])

  require 0 <= i < 4, is_in_move(t), @meets_at(other, t)

  claim is_in_span(t, before, after)

  overlap_has_span(@overlap(other, [2, 0, 3, 1][i]), t)
}

pub proof fn Crossing.lies_between(self, time: Time, t: Instant) {
  claim if not @is_before_time(time) and t.order(@distance, @speed) >= 0 { time.instant().is_by(t) }

  if not @is_before_time(time) and t.order(@distance, @speed) >= 0 {
    time.instant().is_by_across(t, @distance, @speed)
  }
}
