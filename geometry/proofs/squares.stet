// Proofs that an edge can only come into a square by one of its ends, or over one of its corners.

part of squares

// A point with a square margin around it, and an edge.
spec data Pair { point: Motion, start: Motion, end: Motion, gap: Gap }

spec fn Pair.fits(self) -> Bool {
  margin_fits(@point, @gap) or (margin_fits(@start, @gap) and margin_fits(@end, @gap))
}

spec fn Pair.is_near(self, t: Instant) -> Bool { is_near_edge(@point, @start, @end, t, @gap) }

spec fn Pair.leftness(self, x: Int, y: Int) -> Polynomial {
  leftness_beside(@point, x, y, @start, @end)
}

// How far the edge's ends are to the right of a place beside the point, and how far above it.
spec fn Pair.start_x(self, x: Int) -> Polynomial { less(offset_x(@point, @start), x) }
spec fn Pair.start_y(self, y: Int) -> Polynomial { less(offset_y(@point, @start), y) }
spec fn Pair.end_x(self, x: Int) -> Polynomial { less(offset_x(@point, @end), x) }
spec fn Pair.end_y(self, y: Int) -> Polynomial { less(offset_y(@point, @end), y) }

// Whether the place that's x and y from the point is on the edge.
spec fn Pair.has_on_edge(self, x: Int, y: Int, t: Instant) -> Bool {
  t.sign_of(@leftness(x, y)) == 0
    and product_sign(t.sign_of(@start_x(x)), t.sign_of(@end_x(x))) <= 0
    and product_sign(t.sign_of(@start_y(y)), t.sign_of(@end_y(y))) <= 0
}

// Whether an end of the edge is in the square, or a corner of the square is on the edge.
spec fn Pair.arrives(self, t: Instant) -> Bool { @arrives_by_corners(4, t) }

spec fn Pair.arrives_by_corners(self, corners: Int, t: Instant) -> Bool {
  are_near(@point, @start, t, @gap)
    or are_near(@point, @end, t, @gap)
    or (corners > 0 and @has_on_edge(-@gap, -@gap, t))
    or (corners > 1 and @has_on_edge(-@gap, @gap, t))
    or (corners > 2 and @has_on_edge(@gap, -@gap, t))
    or (corners > 3 and @has_on_edge(@gap, @gap, t))
}

spec fn Pair.has_arrivals_found(self, limit: Tick, found: Time?) -> Bool {
  every t: Instant {
    if is_up_to(t, limit) and @arrives(t) { is_found_by(found, t) }
  }
}

spec fn Pair.is_on_shifted_edge(self, x: Int, y: Int, t: Instant) -> Bool {
  require @fits(), -@gap <= x <= @gap, -@gap <= y <= @gap

  if margin_fits(@point, @gap) {
    is_on_edge(shifted(@point, x, y), @start, @end, t)
  } else {
    is_on_edge(@point, shifted(@start, -x, -y), shifted(@end, -x, -y), t)
  }
}

proof fn Pair.shifts_alike(self, x: Int, y: Int, t: Instant) {
  require @fits(), -@gap <= x <= @gap, -@gap <= y <= @gap

  claim @has_on_edge(x, y, t) == @is_on_shifted_edge(x, y, t)
  claim is_small(@leftness(x, y))

  if margin_fits(@point, @gap) {
    @is_like(x, y, shifted(@point, x, y), @start, @end, t)
  } else {
    @is_like(x, y, @point, shifted(@start, -x, -y), shifted(@end, -x, -y), t)
  }
}

proof fn Pair.is_like(self, x: Int, y: Int, point: Motion, start: Motion, end: Motion, t: Instant) {
  require offset_x(point, start) == @start_x(x), offset_y(point, start) == @start_y(y)
  require offset_x(point, end) == @end_x(x), offset_y(point, end) == @end_y(y)

  claim @has_on_edge(x, y, t) == is_on_edge(point, start, end, t)
  claim is_small(@leftness(x, y))

  Pair { point, start, end, gap: 0 }.multiplies_out(0, 0)
  @multiplies_out(x, y)
  leftness_is_small(point, start, end)
}

proof fn Pair.multiplies_out(self, x: Int, y: Int) {
  spec across = offset_x(@start, @end)
  spec up = offset_y(@start, @end)

  claim @leftness(x, y) == @start_x(x).times(@end_y(y)).minus(@start_y(y).times(@end_x(x)))
  claim @leftness(x, y) == up.times(@start_x(x)).minus(across.times(@start_y(y)))
  claim @leftness(x, y) == up.times(@end_x(x)).minus(across.times(@end_y(y)))
}

// The signs that say where an edge is beside a square. Each pair is for its low and high sides.
spec data Signs {
  across: Int,
  up: Int,
  start_x: (Int, Int),
  start_y: (Int, Int),
  end_x: (Int, Int),
  end_y: (Int, Int),
  left: (Int, Int),
  right: (Int, Int),
}

spec fn Pair.signs(self, t: Instant) -> Signs {
  Signs {
    across: t.sign_of(offset_x(@start, @end)),
    up: t.sign_of(offset_y(@start, @end)),
    start_x: (t.sign_of(@start_x(-@gap)), t.sign_of(@start_x(@gap))),
    start_y: (t.sign_of(@start_y(-@gap)), t.sign_of(@start_y(@gap))),
    end_x: (t.sign_of(@end_x(-@gap)), t.sign_of(@end_x(@gap))),
    end_y: (t.sign_of(@end_y(-@gap)), t.sign_of(@end_y(@gap))),
    left: (t.sign_of(@leftness(-@gap, -@gap)), t.sign_of(@leftness(-@gap, @gap))),
    right: (t.sign_of(@leftness(@gap, -@gap)), t.sign_of(@leftness(@gap, @gap))),
  }
}

// Each of these is 1 if the edge is well into the square by one test, 0 if it only just is, and -1
// if it's outside. This is the least of them.
spec fn Signs.depth(self) -> Int {
  along_x = min(max(@start_x.0, @end_x.0), -min(@start_x.1, @end_x.1))
  along_y = min(max(@start_y.0, @end_y.0), -min(@start_y.1, @end_y.1))
  leftmost = max(max(@left.0, @left.1), max(@right.0, @right.1))
  rightmost = min(min(@left.0, @left.1), min(@right.0, @right.1))
  min(min(along_x, along_y), min(leftmost, -rightmost))
}

proof fn Pair.is_near_by_depth(self, t: Instant) { claim @is_near(t) == (@signs(t).depth() >= 0) }

// How the signs at one corner of the square follow from each other.
proof fn Pair.relates_corner(self, x: Int, y: Int, t: Instant) {
  spec across = offset_x(@start, @end)
  spec up = offset_y(@start, @end)

  claim adds_up(t.sign_of(@start_x(x)), t.sign_of(across), t.sign_of(@end_x(x)))
  claim adds_up(t.sign_of(@start_y(y)), t.sign_of(up), t.sign_of(@end_y(y)))
  claim is_cross(@leftness(x, y), up, @start_x(x), across, @start_y(y), t)
  claim is_cross(@leftness(x, y), up, @end_x(x), across, @end_y(y), t)

  t.adds(@start_x(x), across, @end_x(x))
  t.adds(@start_y(y), up, @end_y(y))
  @multiplies_out(x, y)
  crosses(@leftness(x, y), up, @start_x(x), across, @start_y(y), t)
  crosses(@leftness(x, y), up, @end_x(x), across, @end_y(y), t)
}

// Whether f has a sign that a b - c d can have.
spec fn is_cross(
  f: Polynomial,
  a: Polynomial,
  b: Polynomial,
  c: Polynomial,
  d: Polynomial,
  t: Instant,
) -> Bool {
  adds_up(
    product_sign(t.sign_of(a), t.sign_of(b)),
    -product_sign(t.sign_of(c), t.sign_of(d)),
    t.sign_of(f),
  )
}

proof fn crosses(
  f: Polynomial,
  a: Polynomial,
  b: Polynomial,
  c: Polynomial,
  d: Polynomial,
  t: Instant,
) {
  require a.a == 0, b.a == 0, c.a == 0, d.a == 0, f == a.times(b).minus(c.times(d))

  claim is_cross(f, a, b, c, d, t)

  t.multiplies(a, b)
  t.multiplies(c, d)
  t.combines(1, f, 1, a.times(b), -1, c.times(d))
}

// How they change on going right and up from one place to another.
proof fn Pair.relates_places(self, low: Int, high: Int, other: Int, t: Instant) {
  spec step = signum(high - low)

  claim adds_up(t.sign_of(@start_x(high)), step, t.sign_of(@start_x(low)))
  claim adds_up(t.sign_of(@start_y(high)), step, t.sign_of(@start_y(low)))
  claim adds_up(t.sign_of(@end_x(high)), step, t.sign_of(@end_x(low)))
  claim adds_up(t.sign_of(@end_y(high)), step, t.sign_of(@end_y(low)))
  claim adds_up(
    t.sign_of(@leftness(high, other)),
    product_sign(step, t.sign_of(offset_y(@start, @end))),
    t.sign_of(@leftness(low, other)),
  )
  claim adds_up(
    t.sign_of(@leftness(other, low)),
    product_sign(step, t.sign_of(offset_x(@start, @end))),
    t.sign_of(@leftness(other, high)),
  )

  t.shifts(1, @start_x(low), 1, @start_x(high), high - low)
  t.shifts(1, @start_y(low), 1, @start_y(high), high - low)
  t.shifts(1, @end_x(low), 1, @end_x(high), high - low)
  t.shifts(1, @end_y(low), 1, @end_y(high), high - low)
  t.combines(
    1,
    @leftness(low, other),
    1,
    @leftness(high, other),
    high - low,
    offset_y(@start, @end),
  )
  t.combines(
    1,
    @leftness(other, high),
    1,
    @leftness(other, low),
    high - low,
    offset_x(@start, @end),
  )
}

// An edge that has arrived is near, and one that's only just near has arrived.
proof fn Pair.arrival_is_near(self, t: Instant) {
  claim if @arrives(t) { @is_near(t) }
  claim if @signs(t).depth() == 0 { @arrives(t) }

  @is_near_by_depth(t)
  @relates_corner(-@gap, -@gap, t)
  @relates_corner(-@gap, @gap, t)
  @relates_corner(@gap, -@gap, t)
  @relates_corner(@gap, @gap, t)
  @relates_places(-@gap, @gap, -@gap, t)
  @relates_places(-@gap, @gap, @gap, t)
}

// The twelve polynomials whose signs give the depth.
spec fn Pair.polynomial(self, k: Int) -> Polynomial {
  side = if k % 2 == 0 { -@gap } else { @gap }
  match k / 2 {
    0 => @start_x(side)
    1 => @start_y(side)
    2 => @end_x(side)
    3 => @end_y(side)
    4 => @leftness(-@gap, side)
    else => @leftness(@gap, side)
  }
}

// Each has up to two roots, so they're numbered from 0 to 23.
spec fn Pair.root(self, n: Int, early: Instant, late: Instant) -> Instant? {
  root_between(@polynomial(n / 2), side_of(n), early, late)
}

spec fn side_of(n: Int) -> Side {
  if n % 2 == 0 { :smaller } else { :larger }
}

// With no root between two instants, an edge can't go from outside the square to well into it.
proof fn Pair.keeps_depth(self, early: Instant, late: Instant) {
  require @fits(), early.is_by(late), every n in 0..24 { @root(n, early, late) is none }

  claim @signs(early).depth() >= 0 or @signs(late).depth() <= 0

  prove every k in 0..12 { @keeps_sign(k, early, late) } by {
    prove @root(2 * k, early, late) is none and @root(2 * k + 1, early, late) is none
    @shifts_alike(if k < 10 { -@gap } else { @gap }, if k % 2 == 0 { -@gap } else { @gap }, late)
    keeps_sign(@polynomial(k), early, late)
  }

  prove @keeps_sign(0, early, late) and @keeps_sign(1, early, late) and @keeps_sign(2, early, late)
  prove @keeps_sign(3, early, late) and @keeps_sign(4, early, late) and @keeps_sign(5, early, late)
  prove @keeps_sign(6, early, late) and @keeps_sign(7, early, late) and @keeps_sign(8, early, late)
  prove @keeps_sign(9, early, late)
    and @keeps_sign(10, early, late)
    and @keeps_sign(11, early, late)
}

spec fn Pair.keeps_sign(self, k: Int, early: Instant, late: Instant) -> Bool {
  product_sign(early.sign_of(@polynomial(k)), late.sign_of(@polynomial(k))) >= 0
}

// An instant at which the edge arrives, between one at which it isn't near and one at which it is.
// Each root that's between the two takes the place of one of them, until none is left.
spec fn Pair.arrival(self, early: Instant, late: Instant, roots: Int) -> Instant {
  decreases max(roots, 0)

  if roots <= 0 { return late }
  middle = @root(roots - 1, early, late) else return @arrival(early, late, roots - 1)
  if @is_near(middle) {
    @arrival(early, middle, roots - 1)
  } else {
    @arrival(middle, late, roots - 1)
  }
}

proof fn Pair.finds_arrival(self, early: Instant, late: Instant, roots: Int) {
  spec t = @arrival(early, late, roots)

  require @fits(), 0 <= roots <= 24, early.is_by(late), not @is_near(early), @is_near(late)
  require every n in roots..24 { @root(n, early, late) is none }
  decreases roots

  claim @arrives(t) and early.is_by(t) and t.is_by(late)

  if roots == 0 {
    @keeps_depth(early, late)
    @is_near_by_depth(early)
    @is_near_by_depth(late)
    @arrival_is_near(late)
  } else if @root(roots - 1, early, late) is some(middle) {
    root_is_between(@polynomial((roots - 1) / 2), side_of(roots - 1), early, late)
    (from, to) = if @is_near(middle) { (early, middle) } else { (middle, late) }
    prove every n in roots - 1..24 { @root(n, from, to) is none }
    @finds_arrival(from, to, roots - 1)
  } else {
    @finds_arrival(early, late, roots - 1)
  }
}

// So if the edge doesn't start near, its first arrival is no later than any instant that it's near.
proof fn Pair.arrives_by(self, t: Instant, limit: Tick, found: Time?) {
  require @fits(), not starts_near_edge(@point, @start, @end, @gap)
  require @has_arrivals_found(limit, found), is_up_to(t, limit), @is_near(t)

  claim is_found_by(found, t)

  zero = Time.zero().instant()
  @starts(zero)
  zero.is_by_across(t, 0, 1)
  @finds_arrival(zero, t, 24)

  // That arrival is from 0 to t, so it's within the limit.
  prove is_found_by(found, @arrival(zero, t, 24))
}

// Whether all is as it was at the start, because no time has passed or because nothing moves.
spec fn Pair.is_at_start(self, t: Instant) -> Bool {
  t.order(0, 1) == 0
    or (@point.from == @point.to and @start.from == @start.to and @end.from == @end.to)
}

proof fn Pair.starts(self, t: Instant) {
  require @is_at_start(t)

  claim @is_near(t) == starts_near_edge(@point, @start, @end, @gap)

  @starts_at(-@gap, -@gap, t)
  @starts_at(-@gap, @gap, t)
  @starts_at(@gap, -@gap, t)
  @starts_at(@gap, @gap, t)
  @straddles_at_start()
}

// The square's corners add at most so much to the point's leftness, and take as much from it.
proof fn Pair.straddles_at_start(self) {
  spec x = @end.from.x - @start.from.x
  spec y = @end.from.y - @start.from.y
  spec middle = x * (@point.from.y - @start.from.y) - y * (@point.from.x - @start.from.x)
  spec a = @leftness(-@gap, -@gap).c
  spec b = @leftness(-@gap, @gap).c
  spec c = @leftness(@gap, -@gap).c
  spec d = @leftness(@gap, @gap).c

  claim (middle.abs() <= @gap * (x.abs() + y.abs()))
    == (min(min(a, b), min(c, d)) <= 0 <= max(max(a, b), max(c, d)))

  straddles(middle, x, y, @gap, a, b, c, d)
}

proof fn straddles(middle: Int, x: Int, y: Int, gap: Int, a: Int, b: Int, c: Int, d: Int) {
  require gap >= 0, a == middle - gap * x + gap * y, b == middle + gap * x + gap * y
  require c == middle - gap * x - gap * y, d == middle + gap * x - gap * y

  claim (middle.abs() <= gap * (x.abs() + y.abs()))
    == (min(min(a, b), min(c, d)) <= 0 <= max(max(a, b), max(c, d)))
}

proof fn Pair.starts_at(self, x: Int, y: Int, t: Instant) {
  require @is_at_start(t)

  claim t.sign_of(@start_x(x)) == signum(@start_x(x).c)
    and t.sign_of(@end_x(x)) == signum(@end_x(x).c)
  claim t.sign_of(@start_y(y)) == signum(@start_y(y).c)
    and t.sign_of(@end_y(y)) == signum(@end_y(y).c)
  claim t.sign_of(@leftness(x, y)) == signum(@leftness(x, y).c)

  t.keeps_start(@start_x(x))
}

// What's near while it stays still is also near at the start of any move from there.
pub proof fn is_near_at_start(
  point: Motion,
  start: Motion,
  end: Motion,
  t: Instant,
  p: Motion,
  a: Motion,
  b: Motion,
  zero: Instant,
  gap: Gap,
) {
  require point.from == point.to, start.from == start.to, end.from == end.to, zero.order(0, 1) == 0
  require p.from == point.from, a.from == start.from, b.from == end.from

  claim is_near_edge(point, start, end, t, gap) == is_near_edge(p, a, b, zero, gap)

  Pair { point, start, end, gap }.starts(t)
  Pair { point: p, start: a, end: b, gap }.starts(zero)
}

// How far the point is beyond a side, at each time.
spec fn Outside.excess(self, side: Int) -> Polynomial {
  require 0 <= side < 4

  line(@to[side] - @from[side], @from[side])
}

spec fn Outside.is_within(self, side: Int, t: Instant) -> Bool {
  require 0 <= side < 4

  t.sign_of(@excess(side)) <= 0
}

spec fn Outside.is_inside(self, t: Instant) -> Bool {
  @is_within(0, t) and @is_within(1, t) and @is_within(2, t) and @is_within(3, t)
}

proof fn near_by_sides(center: Motion, point: Motion, t: Instant, gap: Gap) {
  spec outside = Outside(center, point, gap)

  claim outside.is_within(0, t) == (t.sign_of(less(offset_x(center, point), gap)) <= 0)
  claim outside.is_within(1, t) == (t.sign_of(less(offset_y(center, point), gap)) <= 0)
  claim outside.is_within(2, t) == (t.sign_of(less(offset_x(center, point), -gap)) >= 0)
  claim outside.is_within(3, t) == (t.sign_of(less(offset_y(center, point), -gap)) >= 0)

  t.scales(outside.excess(2), -1)
  t.scales(outside.excess(3), -1)
}

proof fn Pair.stays_beyond(self, t: Instant) {
  spec one = Outside(@point, @start, @gap)
  spec other = Outside(@point, @end, @gap)

  require one.stays_beyond_with(other)

  claim not (is_in_move(t) and @is_near(t))

  if is_in_move(t) {
    near_by_sides(@point, @start, t, @gap)
    near_by_sides(@point, @end, t, @gap)
    prove any side in 0..4 { not one.is_within(side, t) and not other.is_within(side, t) } by {
      one.stays_outside(t)
      other.stays_outside(t)
    }
  }
}

proof fn Outside.stays_outside(self, t: Instant) {
  require is_in_move(t)

  claim every side in 0..4 { min(@from[side], @to[side]) <= 0 or not @is_within(side, t) } by {
    t.stays_above(@excess(side))
  }
}

// A point that starts beyond a side isn't within it until it has passed it.
proof fn Outside.passes_side(self, side: Int, t: Instant) {
  require 0 <= side < 4, @from[side] > 0, is_in_move(t), @is_within(side, t)

  claim @to[side] <= 0 and t.order(@from[side], @from[side] - @to[side]) >= 0

  t.stays_above(@excess(side))
}

// A point that starts within a side, and has gone beyond it, doesn't come back.
proof fn Outside.has_left(self, side: Size, distance: Int, speed: Int, t: Instant) {
  require side < 4, 0 <= distance <= speed <= 5 * max_coordinate, speed > 0
  require @from[side] <= 0, @excess_at(side, distance, speed) > 0

  claim t.order(distance, speed) < 0 or not @is_within(side, t)

  slope = @to[side] - @from[side]
  t.shifts(speed, @excess(side), slope, line(speed, -distance), @excess_at(side, distance, speed))
}

proof fn Outside.is_inside_at(self, distance: Int, speed: Int, t: Instant) {
  require 0 <= distance <= speed <= 5 * max_coordinate, speed > 0, t.order(distance, speed) == 0
  require every side in 0..4 { @excess_at(side, distance, speed) <= 0 }

  claim @is_inside(t)

  prove every side in 0..4 { @is_within(side, t) } by {
    slope = @to[side] - @from[side]
    t.shifts(speed, @excess(side), slope, line(speed, -distance), @excess_at(side, distance, speed))
  }
}

// A corner that's near another is near the edge that starts there.
pub proof fn near_corner_is_near_edge(
  point: Motion,
  start: Motion,
  end: Motion,
  t: Instant,
  gap: Gap,
) {
  claim if are_near(point, start, t, gap) { is_near_edge(point, start, end, t, gap) }

  Pair { point, start, end, gap }.arrival_is_near(t)
}

// A point that's on an edge is within any gap of it.
pub proof fn on_edge_is_near(point: Motion, start: Motion, end: Motion, t: Instant, gap: Gap) {
  claim if is_on_edge(point, start, end, t) { is_near_edge(point, start, end, t, gap) }

  pair = Pair { point, start, end, gap }
  pair.is_like(0, 0, point, start, end, t)
  pair.relates_places(-gap, 0, 0, t)
  pair.relates_places(0, gap, 0, t)
  pair.relates_places(-gap, 0, -gap, t)
  pair.relates_places(0, gap, -gap, t)
  pair.relates_places(-gap, 0, gap, t)
  pair.relates_places(0, gap, gap, t)
}

// An edge misses the square if both its ends are beyond a line through the corner at x and y, which
// is the corner that's furthest in the direction of u and v.
pub proof fn misses_beyond_corner(
  point: Motion,
  start: Motion,
  end: Motion,
  t: Instant,
  gap: Gap,
  x: Int,
  y: Int,
  u: Int,
  v: Int,
) {
  spec pair = Pair { point, start, end, gap }
  spec one = pair.start_x(x).scaled(u).plus(pair.start_y(y).scaled(v))
  spec other = pair.end_x(x).scaled(u).plus(pair.end_y(y).scaled(v))

  require x == if u < 0 { -gap } else { gap }, y == if v < 0 { -gap } else { gap }
  require t.sign_of(one) > 0, t.sign_of(other) > 0

  claim not is_near_edge(point, start, end, t, gap)

  t.combines(1, one, u, pair.start_x(x), v, pair.start_y(y))
  t.combines(1, other, u, pair.end_x(x), v, pair.end_y(y))

  // If its ends are beyond different sides, this says that it goes round the outside of the corner.
  pair.multiplies_out(x, y)
  t.scales(pair.leftness(x, y), v)
  crosses(pair.leftness(x, y).scaled(v), other, pair.start_x(x), one, pair.end_x(x), t)

  pair.is_near_by_depth(t)
  pair.relates_corner(x, y, t)
  pair.relates_places(-gap, gap, -gap, t)
  pair.relates_places(-gap, gap, gap, t)
}
