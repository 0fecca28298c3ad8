// Proofs that the floats' allowances cover their rounding, so that a box is never ruled out while
// it can still be met.

part of bounds

// What earliest_entries works out for one box.
pub spec fn Bounds.earliest_entry(self, other: Bounds) -> F32 {
  opaque

  (a, b, c, d) =
    (@times_of(other, 0), @times_of(other, 1), @times_of(other, 2), @times_of(other, 3))
  entry_between(
    greater(greater(a.0, b.0), greater(c.0, d.0)),
    lesser(lesser(a.1, b.1), lesser(c.1, d.1)),
  )
}

spec fn Bounds.times_of(self, other: Bounds, side: Side) -> (F32, F32) {
  side_times(overlap_of(@from, other.from, side), overlap_of(@to, other.to, side))
}

// A box that's met by the limit has a key that's within it.
pub proof fn Bounds.entry_is_early(self, other: Bounds, t: Instant, limit: Tick) {
  require is_up_to(t, limit), @meets_at(other, t)

  claim is_early(@earliest_entry(other), limit)

  (a, b, c, d) =
    (@times_of(other, 0), @times_of(other, 1), @times_of(other, 2), @times_of(other, 3))
  closing = greatest_of(a.0, b.0, c.0, d.0)
  opening = least_of(a.1, b.1, c.1, d.1)
  @sides_are_early(other, closing, opening, t, limit)
}

spec fn greatest_of(a: F32, b: F32, c: F32, d: F32) -> Side {
  if greater(a, b) > greater(c, d) {
    if a > b { 0 } else { 1 }
  } else if c > d {
    2
  } else {
    3
  }
}

spec fn least_of(a: F32, b: F32, c: F32, d: F32) -> Side {
  if lesser(a, b) < lesser(c, d) {
    if a < b { 0 } else { 1 }
  } else if c < d {
    2
  } else {
    3
  }
}

proof fn Bounds.sides_are_early(self, other: Bounds, i: Side, j: Side, t: Instant, limit: Tick) {
  require is_up_to(t, limit), @meets_at(other, t)

  claim is_early(entry_between(@times_of(other, i).0, @times_of(other, j).1), limit)

  (p, q) = (overlap_of(@from, other.from, i), overlap_of(@to, other.to, i))
  (r, s) = (overlap_of(@from, other.from, j), overlap_of(@to, other.to, j))
  closes_in_time(p, q, r, s, t, limit)
  closing_is_early(p, q)
  opening_is_late(r, s)
  earliest = greater(side_times(p, q).0 * (1.0 - slack), 0.0)
  times_are_early(earliest, side_times(r, s).1, p, q, r, s, limit)
}

// One overlap goes from p to q, and another from r to s. If both are zero or more at some time up
// to the limit, the first has closed by then, and the second hasn't yet opened.
spec fn is_closed_in_time(p: Int, q: Int, r: Int, s: Int, limit: Int) -> Bool {
  (r >= 0 or s >= 0)
    and (p >= 0
      or (q >= 0
        and -p * ticks_per_move <= (q - p) * limit
        and (s >= r or -p * (r - s) <= r * (q - p))))
}

proof fn closes_in_time(p: Int, q: Int, r: Int, s: Int, t: Instant, limit: Tick) {
  require is_up_to(t, limit), t.sign_of(steady(p, q)) >= 0, t.sign_of(steady(r, s)) >= 0

  claim is_closed_in_time(p, q, r, s, limit)

  t.passes(limit, ticks_per_move, 1, 1)
  overlap_has_span(steady(p, q), t)
  overlap_has_span(steady(r, s), t)
  if p < 0 {
    t.passes(-p, q - p, limit, ticks_per_move)
    if s < r { t.passes(-p, q - p, r, r - s) }
  }
}

// Whether a float is a little before a separation closes, and whether it's about when it opens.
spec fn is_closing(time: F32, p: Overlap, q: Overlap) -> Bool {
  if p >= 0 { time == 0.0 } else { q < 0 or is_short_of(time, -p, q - p) }
}

spec fn is_opening(time: F32, r: Overlap, s: Overlap) -> Bool {
  if s >= r { time >= 2.0 } else if r > 0 { is_about(time, r, r - s) } else { r < 0 or time == 0.0 }
}

proof fn times_are_early(
  earliest: F32,
  exit: F32,
  p: Overlap,
  q: Overlap,
  r: Overlap,
  s: Overlap,
  limit: Tick,
) {
  require is_closed_in_time(p, q, r, s, limit), is_closing(earliest, p, q), is_opening(exit, r, s)

  claim earliest <= exit and earliest <= too_late and is_early(earliest + 0.0, limit)

  if p < 0 {
    if s < r and r > 0 { fractions_keep_order(earliest, -p, q - p, exit, r, r - s) }
  }
}

// A separation, or the change in one over the move.
type Length = Int where 1 <= it <= 2_100_000_000

spec fn quotient(distance: Length, speed: Length) -> F64 { F64(distance) / F64(speed) }

// Whether a float is a little below distance / speed, and whether it's no further below than that.
spec fn is_short_of(time: F32, distance: Length, speed: Length) -> Bool {
  0.0 <= time <= 1e10 and F64(time) <= quotient(distance, speed) * 0.9999995
}

spec fn is_about(time: F32, distance: Length, speed: Length) -> Bool {
  0.0 <= time <= 1e10 and F64(time) >= quotient(distance, speed) * 0.9999996
}

proof fn closing_is_early(p: Overlap, q: Overlap) {
  spec earliest = greater(side_times(p, q).0 * (1.0 - slack), 0.0)

  claim is_closing(earliest, p, q)

  time_is_close(p, q)
}

proof fn opening_is_late(r: Overlap, s: Overlap) {
  claim is_opening(side_times(r, s).1, r, s)

  time_is_close(r, s)
}

proof fn time_is_close(p: Overlap, q: Overlap) {
  spec time = F32(p) / (F32(p - q) - 1e-9)

  claim time.abs() <= 2e18
  claim if p == 0 { time == 0.0 }
  claim if p > 0 and q >= p { time <= 0.0 }
  claim if p < 0 and q < p { time <= -1e-10 }
  claim if p < 0 and q == p { time >= 1e8 }
  claim if p > 0 and q < p { is_close_to(time, p, p - q) }
  claim if p < 0 and q > p { is_close_to(time, -p, q - p) }

  if q < p { falling_time_is_close(p, p - q) }
  if q > p { rising_time_is_close(p, p - q) }
}

proof fn falling_time_is_close(p: Overlap, fall: i32) {
  spec time = F32(p) / (F32(fall) - 1e-9)

  require 1 <= fall <= 2_100_000_000

  claim if p == 0 { time == 0.0 }
  claim if p < 0 { -2e9 <= time <= -1e-10 }
  claim if p >= 1 { is_close_to(time, p, fall) }
}

proof fn rising_time_is_close(p: Overlap, fall: i32) {
  spec time = F32(p) / (F32(fall) - 1e-9)

  require -2_100_000_000 <= fall <= -1

  claim if p == 0 { time == 0.0 }
  claim if p > 0 { -2e9 <= time <= 0.0 }
  claim if p <= -1 { is_close_to(time, -p, -fall) }
}

spec fn is_close_to(time: F32, distance: Length, speed: Length) -> Bool {
  1e-10 <= time <= 3e9
    and quotient(distance, speed) * 0.9999997 <= F64(time) <= quotient(distance, speed) * 1.0000003
}

proof fn fractions_keep_order(early: F32, n: Length, d: Length, late: F32, m: Length, e: Length) {
  require is_short_of(early, n, d), is_about(late, m, e), n <= d, n * e <= m * d

  claim early <= late

  // Both are compared with a multiple of 1/2^60 that's just below the first.
  steps = n * (1 << 60) / d
  prove steps * e <= m * (1 << 60)
  quotient_by_steps(n, d, steps + 1)
  quotient_by_steps(m, e, steps)
}

proof fn quotient_by_steps(n: Length, d: Length, steps: Int) {
  require 1 <= steps <= 1 << 61

  claim if n * (1 << 60) <= steps * d { quotient(n, d) * F64(1 << 60) <= F64(steps) * 1.00000001 }
  claim if n * (1 << 60) >= steps * d { quotient(n, d) * F64(1 << 60) >= F64(steps) * 0.99999999 }
}

// Nothing enters an empty box before the move is well over.
pub proof fn Bounds.never_enters_empty(self) {
  claim is_late(@earliest_entry(Bounds.empty()))

  other = Bounds.empty()
  prove every side in 0..4 { are_too_late(@times_of(other, side)) } by {
    far_side_is_late(overlap_of(@from, other.from, side), overlap_of(@to, other.to, side))
  }

  (a, b, c, d) =
    (@times_of(other, 0), @times_of(other, 1), @times_of(other, 2), @times_of(other, 3))
  entry = greater(greater(a.0, b.0), greater(c.0, d.0))
  exit = lesser(lesser(a.1, b.1), lesser(c.1, d.1))
  entry_is_late(entry, exit)
}

spec fn are_too_late(times: (F32, F32)) -> Bool {
  0.0 <= times.0 <= 1e19 and -1e19 <= times.1 <= 1e31 and (times.0 >= 1.004 or times.1 < 0.0)
}

proof fn far_side_is_late(p: Overlap, q: Overlap) {
  require p <= -5_000_000, q <= -5_000_000

  claim are_too_late(side_times(p, q))

  time_is_close(p, q)
}

proof fn entry_is_late(entry: F32, exit: F32) {
  require are_too_late((entry, exit))

  claim is_late(entry_between(entry, exit))
}

// The same goes for a probe's entry into a still box.
pub proof fn Probe.entry_is_early(self, bounds: Bounds, other: Rectangle, t: Instant, limit: Tick) {
  require @is_of(bounds), is_up_to(t, limit), bounds.meets_at(Bounds.still(other), t)

  claim is_early(@earliest_entry(other), limit)

  (a, b, c, d) = (@closes(other, 0), @closes(other, 1), @closes(other, 2), @closes(other, 3))
  entry = greater(d, greater(c, greater(b, greater(a, 0.0))))
  exit = lesser(
    @opens(other, 3),
    lesser(@opens(other, 2), lesser(@opens(other, 1), lesser(@opens(other, 0), too_late))),
  )
  prove every i in 0..4 { @is_side_early(other, i, limit) } by {
    @sides_are_early(bounds, other, i, 0, t, limit)
    @sides_are_early(bounds, other, i, 1, t, limit)
    @sides_are_early(bounds, other, i, 2, t, limit)
    @sides_are_early(bounds, other, i, 3, t, limit)
  }

  prove any i in 0..4 { identical(entry, greater(@closes(other, i), 0.0)) }
  prove entry <= exit and is_early(entry + 0.0, limit)
}

spec fn Probe.is_side_early(self, other: Rectangle, side: Side, limit: Tick) -> Bool {
  entry = greater(@closes(other, side), 0.0)
  is_early(entry + 0.0, limit)
    and entry <= too_late
    and entry <= @opens(other, 0)
    and entry <= @opens(other, 1)
    and entry <= @opens(other, 2)
    and entry <= @opens(other, 3)
}

proof fn Probe.sides_are_early(
  self,
  bounds: Bounds,
  other: Rectangle,
  i: Side,
  j: Side,
  t: Instant,
  limit: Tick,
) {
  spec entry = greater(@closes(other, i), 0.0)

  require @has_side(bounds, i), @has_side(bounds, j)
  require is_up_to(t, limit), bounds.meets_at(Bounds.still(other), t)

  claim entry <= @opens(other, j) and entry <= too_late and is_early(entry + 0.0, limit)

  (p, q) = (overlap_of(bounds.from, other, i), overlap_of(bounds.to, other, i))
  (r, s) = (overlap_of(bounds.from, other, j), overlap_of(bounds.to, other, j))
  closes_in_time(p, q, r, s, t, limit)
  @side_is_close(bounds, other, i)
  @side_is_close(bounds, other, j)
  times_are_early(entry, @opens(other, j), p, q, r, s, limit)
}

proof fn Probe.side_is_close(self, bounds: Bounds, other: Rectangle, side: Side) {
  spec (p, q) = (overlap_of(bounds.from, other, side), overlap_of(bounds.to, other, side))

  require @has_side(bounds, side)

  claim is_closing(greater(@closes(other, side), 0.0), p, q)
  claim is_opening(@opens(other, side), p, q)

  separation = @sides[side] - other.reaches[side]
  speed = bounds.to.reaches[side ^ 2] - bounds.from.reaches[side ^ 2]
  paced_times_are_close(separation, speed)
}

proof fn paced_times_are_close(separation: i32, speed: i32) {
  spec (closing, opening, lasting) = (paces(speed).0, paces(speed).1, paces(speed).2)
  spec (closes, opens) = (F32(separation) * closing, F32(separation) * opening + lasting)

  require -2_100_000_000 <= separation <= 2_100_000_000, -2_100_000_000 <= speed <= 2_100_000_000

  claim if separation <= 0 { closes <= 0.0 }
  claim if separation >= 1 and speed >= 1 {
    closes > 0.0 and is_short_of(closes, separation, speed)
  }

  claim if speed >= 0 { opens >= 2.0 }
  claim if speed <= -1 and separation == 0 { opens == 0.0 }
  claim if speed <= -1 and separation <= -1 { is_about(opens, -separation, -speed) }
}

// A box that stays within a rectangle meets nothing that keeps clear of it.
pub proof fn Rectangle.shelters(self, moving: Bounds, other: Bounds, t: Instant, limit: Tick) {
  require @holds_until(moving, limit), is_up_to(t, limit), moving.meets_at(other, t)

  claim @shares_a_point(other.sweep())

  ground = Bounds.still(other.sweep())
  t.passes(limit, ticks_per_move, 1, 1)
  moving.sweeps_meet(other, t)
  @side_shelters(moving, ground.from, 0, t, limit)
  @side_shelters(moving, ground.from, 1, t, limit)
  @side_shelters(moving, ground.from, 2, t, limit)
  @side_shelters(moving, ground.from, 3, t, limit)
}

proof fn Rectangle.side_shelters(
  self,
  moving: Bounds,
  other: Rectangle,
  side: Side,
  t: Instant,
  limit: Tick,
) {
  spec overlap = moving.overlap(Bounds.still(other), side)

  require @holds_side_until(moving, side, limit), is_up_to(t, limit), t.sign_of(overlap) >= 0

  claim Bounds.still(self).overlap(Bounds.still(other), side).c >= 0

  t.shifts(1, overlap, overlap.b, line(1, 0), overlap.c)
  reached = overlap.c * ticks_per_move + overlap.b * limit
  t.shifts(ticks_per_move, overlap, overlap.b, line(ticks_per_move, -limit), reached)
}
