// Proofs that the cross and dot products find just the instants at which a point is on an edge.

part of edges

spec fn Arm.x(self) -> Polynomial { line(@to.x - @from.x, @from.x) }
spec fn Arm.y(self) -> Polynomial { line(@to.y - @from.y, @from.y) }

spec fn crossed(u: Arm, v: Arm) -> Polynomial { u.x().times(v.y()).minus(u.y().times(v.x())) }
spec fn dotted(u: Arm, v: Arm) -> Polynomial { u.x().times(v.x()).plus(u.y().times(v.y())) }

spec fn are_opposed(u: Arm, v: Arm, t: Instant) -> Bool {
  t.sign_of(crossed(u, v)) == 0 and t.sign_of(dotted(u, v)) <= 0
}

proof fn opposed_is_on_edge(point: Motion, start: Motion, end: Motion, t: Instant) {
  spec (u, v) = (arm(point, start), arm(point, end))

  claim is_on_edge(point, start, end, t) == are_opposed(u, v, t)

  prove leftness(point, start, end) == crossed(u, v)
  opposed_by_axes(u.x(), u.y(), v.x(), v.y(), t)
}

proof fn opposed_by_axes(
  ux: Polynomial,
  uy: Polynomial,
  vx: Polynomial,
  vy: Polynomial,
  t: Instant,
) {
  require ux.a == 0, uy.a == 0, vx.a == 0, vy.a == 0

  claim if t.sign_of(ux.times(vy).minus(uy.times(vx))) == 0 {
    (t.sign_of(ux.times(vx).plus(uy.times(vy))) <= 0)
      == (product_sign(t.sign_of(ux), t.sign_of(vx)) <= 0
        and product_sign(t.sign_of(uy), t.sign_of(vy)) <= 0)
  }

  t.multiplies(ux, vx)
  t.multiplies(uy, vy)
  t.multiplies(ux, vy)
  t.multiplies(uy, vx)
  t.adds(ux.times(vx), uy.times(vy), ux.times(vx).plus(uy.times(vy)))
  t.adds(ux.times(vy).minus(uy.times(vx)), uy.times(vx), ux.times(vy))
}

proof fn Blend.keeps_its_sign(self, t: Instant) {
  require t.order(0, 1) >= 0, t.order(1, 1) <= 0

  claim if @is_surely_positive() { t.sign_of(@quadratic().polynomial()) > 0 }
  claim if @is_surely_negative() { t.sign_of(@quadratic().polynomial()) < 0 }

  (gone, left) = (line(1, 0), line(-1, 1))
  t.scales(line(1, -1), -1)
  t.passes(0, 1, 1, 1)
  t.multiplies(gone, gone)
  t.multiplies(gone, left)
  t.multiplies(left, left)
  ends = left.times(left).scaled(@first).plus(gone.times(gone).scaled(@last))
  t.combines(1, ends, @first, left.times(left), @last, gone.times(gone))
  t.combines(1, @quadratic().polynomial(), 1, ends, @mixed, gone.times(left))
}

// An edge that only slides has the point on its line just once, and then this far along it.
proof fn meets_sliding_edge(
  point: Motion,
  start: Motion,
  end: Motion,
  distance: Int,
  along: Int,
  whole: Int,
  t: Instant,
) {
  spec (u, edge) = (arm(point, start), arm(start, end))
  spec rate = cross(u.to, edge.from) - cross(u.from, edge.from)
  spec flip = if rate < 0 { 1 } else { -1 }

  require edge.from == edge.to, rate != 0, whole == -flip * rate
  require distance == flip * cross(u.from, edge.from), along == flip * cross(u.to, u.from)

  claim is_on_edge(point, start, end, t) == (t.order(distance, whole) == 0 and 0 <= along <= whole)

  prove leftness(point, start, end) == line(whole, -distance).scaled(-flip)
  t.scales(line(whole, -distance), -flip)
  if t.order(distance, whole) == 0 {
    is_between_ends(
      offset_x(point, start),
      offset_x(point, end),
      edge.from.x,
      distance,
      along,
      whole,
      t,
    )
    is_between_ends(
      offset_y(point, start),
      offset_y(point, end),
      edge.from.y,
      distance,
      along,
      whole,
      t,
    )
  }
}

proof fn is_between_ends(
  to_start: Polynomial,
  to_end: Polynomial,
  length: Int,
  distance: Int,
  along: Int,
  whole: Int,
  t: Instant,
) {
  require to_start.a == 0, to_end == to_start.plus(line(0, length))
  require whole > 0, t.order(distance, whole) == 0
  require whole * to_start.c + distance * to_start.b == -along * length

  claim (product_sign(t.sign_of(to_start), t.sign_of(to_end)) <= 0)
    == (length == 0 or 0 <= along <= whole)

  t.shifts(whole, to_start, to_start.b, line(whole, -distance), -along * length)
  t.shifts(whole, to_end, to_start.b, line(whole, -distance), (whole - along) * length)
}

proof fn side_at_start(point: Motion, start: Motion, end: Motion, t: Instant) {
  require t.order(0, 1) == 0

  claim t.sign_of(leftness(point, start, end)) == side_of(point.from, start.from, end.from)

  t.starts_with(leftness(point, start, end))
}

// A distance that's zero at a time is within one tick's worth of zero at that time's tick.
proof fn zero_is_near(offset: Polynomial, time: Time) {
  require offset.a == 0, time.instant().sign_of(offset) == 0

  claim -max(offset.b, -offset.b)
    <= offset.c * ticks_per_move + offset.b * deadline(time)
    <= max(offset.b, -offset.b)

  (t, tick) = (time.instant(), deadline(time))
  value = offset.c * ticks_per_move + offset.b * tick
  time.orders_by_tick(tick - 1)
  t.shifts(ticks_per_move, offset, offset.b, line(ticks_per_move, -tick), value)
  t.shifts(ticks_per_move, offset, offset.b, line(ticks_per_move, 1 - tick), value - offset.b)
}

proof fn together_by_length(p: Motion, q: Motion, time: Time) {
  spec between = arm(p, q)

  claim are_together(p, q, time.instant())
    == (time.instant().sign_of(dot_product(between, between).quadratic().polynomial()) == 0)
  claim if are_together(p, q, time.instant()) {
    is_near_zero(between.from.x, between.to.x, deadline(time))
      and is_near_zero(between.from.y, between.to.y, deadline(time))
  }

  (t, x, y) = (time.instant(), offset_x(p, q), offset_y(p, q))
  t.multiplies(x, x)
  t.multiplies(y, y)
  t.adds(x.times(x), y.times(y), dot_product(between, between).quadratic().polynomial())
  if are_together(p, q, t) {
    zero_is_near(x, time)
    zero_is_near(y, time)
  }
}

// Two edges cross at time zero just if their starting positions do.
pub proof fn crossing_at_start(a: Motion, b: Motion, c: Motion, d: Motion, t: Instant) {
  require t.order(0, 1) == 0

  claim are_crossed(a, b, c, d, t) == edges_cross(a.from, b.from, c.from, d.from)

  side_at_start(c, a, b, t)
}

pub proof fn leftness_is_small(point: Motion, start: Motion, end: Motion) {
  claim roots.is_small(leftness(point, start, end))

  (u, v) = (arm(point, start), arm(point, end))
  prove leftness(point, start, end) == crossed(u, v)
  prove cross_product(u, v).quadratic().polynomial() == crossed(u, v)
}
