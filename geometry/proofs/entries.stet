// Proofs that the floats' allowances cover their rounding, so that a box is never ruled out while
// it can still be met.

part of bounds

// What earliest_entries works out for one box.
pub spec fn Bounds.earliest_entry(self, other: Bounds) -> F32 {
  opaque

  (a, b, c, d) =
    (@times_of(other, 0), @times_of(other, 1), @times_of(other, 2), @times_of(other, 3))
  entry_between(
    greater(greater(a.0, b.0), greater(c.0, d.0)),
    lesser(lesser(a.1, b.1), lesser(c.1, d.1)),
  )
}

spec fn Bounds.times_of(self, other: Bounds, side: Int) -> (F32, F32) {
  require 0 <= side < 4

  side_times(overlap_of(@from, other.from, side), overlap_of(@to, other.to, side))
}

// A box that's met by the limit has a key that's within it.
pub proof fn Bounds.entry_is_early(self, other: Bounds, t: Instant, limit: Tick) {
  require is_up_to(t, limit), @meets_at(other, t)

  claim is_early(@earliest_entry(other), limit)

  unfold @earliest_entry(other)
  (a, b, c, d) =
    (@times_of(other, 0), @times_of(other, 1), @times_of(other, 2), @times_of(other, 3))
  closing = greatest_of(a.0, b.0, c.0, d.0)
  opening = least_of(a.1, b.1, c.1, d.1)
  @sides_are_early(other, closing, opening, t, limit)
}

spec fn greatest_of(a: F32, b: F32, c: F32, d: F32) -> Int {
  if greater(a, b) > greater(c, d) {
    if a > b { 0 } else { 1 }
  } else if c > d {
    2
  } else {
    3
  }
}

spec fn least_of(a: F32, b: F32, c: F32, d: F32) -> Int {
  if lesser(a, b) < lesser(c, d) {
    if a < b { 0 } else { 1 }
  } else if c < d {
    2
  } else {
    3
  }
}

proof fn Bounds.sides_are_early(self, other: Bounds, i: Int, j: Int, t: Instant, limit: Tick) {
  require 0 <= i < 4, 0 <= j < 4, is_up_to(t, limit), @meets_at(other, t)

  claim is_early(entry_between(@times_of(other, i).0, @times_of(other, j).1), limit)

  (p, q) = (overlap_of(@from, other.from, i), overlap_of(@to, other.to, i))
  (r, s) = (overlap_of(@from, other.from, j), overlap_of(@to, other.to, j))
  @side_overlaps(other, i, t)
  @side_overlaps(other, j, t)
  closes_in_time(p, q, r, s, t, limit)
  times_are_early(p, q, r, s, limit)
}

proof fn Bounds.side_overlaps(self, other: Bounds, side: Int, t: Instant) {
  require 0 <= side < 4, @meets_at(other, t)

  claim t.sign_of(steady(overlap_of(@from, other.from, side), overlap_of(@to, other.to, side))) >= 0

  unfold @meets_at(other, t)
  cases side
}

// One overlap goes from p to q, and another from r to s. If both are zero or more at some time up
// to the limit, the first has closed by then, and the second hasn't yet opened.
spec fn is_closed_in_time(p: Int, q: Int, r: Int, s: Int, limit: Int) -> Bool {
  (r >= 0 or s >= 0)
    and (p >= 0
      or (q >= 0
        and -p * ticks_per_move <= (q - p) * limit
        and (s >= r or -p * (r - s) <= r * (q - p))))
}

proof fn closes_in_time(p: Int, q: Int, r: Int, s: Int, t: Instant, limit: Tick) {
  require is_up_to(t, limit), t.sign_of(steady(p, q)) >= 0, t.sign_of(steady(r, s)) >= 0

  claim is_closed_in_time(p, q, r, s, limit)

  t.passes(limit, ticks_per_move, 1, 1)
  overlap_has_span(steady(p, q), t)
  overlap_has_span(steady(r, s), t)
  t.scales(steady(r, s), -1)
  if p < 0 {
    t.passes(-p, q - p, limit, ticks_per_move)
    if s < r { t.passes(-p, q - p, r, r - s) }
  }
}

proof fn times_are_early(p: Overlap, q: Overlap, r: Overlap, s: Overlap, limit: Tick) {
  require is_closed_in_time(p, q, r, s, limit)

  claim is_early(entry_between(side_times(p, q).0, side_times(r, s).1), limit)

  earliest = greater(side_times(p, q).0 * (1.0 - slack), 0.0)
  exit = side_times(r, s).1
  closing_is_early(p, q)
  opening_is_late(r, s)
  if p < 0 {
    fraction_is_early(earliest, -p, q - p, limit)
    if s < r and r > 0 { fractions_keep_order(earliest, -p, q - p, exit, r, r - s) }
    if s < r { signs_multiply(-p, r - s) }
  }

  prove earliest <= exit
  prove entry_between(side_times(p, q).0, exit) == earliest
  unfold is_early(earliest, limit)
  unfold is_early(entry_between(side_times(p, q).0, exit), limit)
}

// A gap, or the change in one over the move.
type Length = Int where 1 <= it <= 2_100_000_000

spec fn quotient(distance: Length, speed: Length) -> F64 { F64(distance) / F64(speed) }

// Whether a float is a little below distance / speed, and whether it's no further below than that.
spec fn is_short_of(time: F32, distance: Length, speed: Length) -> Bool {
  0.0 <= time <= 1e10 and F64(time) <= quotient(distance, speed) * 0.9999995
}

spec fn is_about(time: F32, distance: Length, speed: Length) -> Bool {
  0.0 <= time <= 1e10 and F64(time) >= quotient(distance, speed) * 0.9999996
}

proof fn closing_is_early(p: Overlap, q: Overlap) {
  spec earliest = greater(side_times(p, q).0 * (1.0 - slack), 0.0)

  claim if p >= 0 { earliest == 0.0 }
  claim if p < 0 and q >= 0 { is_short_of(earliest, -p, q - p) }

  time_is_close(p, q)
  if p >= 0 { stays_at_most_zero(side_times(p, q).0) }
}

proof fn stays_at_most_zero(time: F32) {
  require -1e20 <= time <= 0.0

  claim time * (1.0 - slack) <= 0.0
}

proof fn opening_is_late(r: Overlap, s: Overlap) {
  spec exit = side_times(r, s).1

  claim if s >= r { exit >= 2.0 }
  claim if s < r and r == 0 { exit == 0.0 }
  claim if s < r and r > 0 { is_about(exit, r, r - s) }

  time_is_close(r, s)
}

proof fn time_is_close(p: Overlap, q: Overlap) {
  spec time = F32(p) / (F32(p - q) - 1e-9)

  claim time.abs() <= 2e18
  claim if p == 0 { time == 0.0 }
  claim if p > 0 and q >= p { time <= 0.0 }
  claim if p < 0 and q < p { time <= -1e-10 }
  claim if p < 0 and q == p { time >= 1e8 }
  claim if p > 0 and q < p { is_close_to(time, p, p - q) }
  claim if p < 0 and q > p { is_close_to(time, -p, q - p) }

  if q < p { falling_time_is_close(p, p - q) }
  if q > p { rising_time_is_close(p, p - q) }
  if q == p { prove -2e-9 <= F32(p - q) - 1e-9 <= -9e-10 }
  cases q < p, q == p, p > 0, p < 0
}

proof fn falling_time_is_close(p: Overlap, fall: i32) {
  spec time = F32(p) / (F32(fall) - 1e-9)

  require 1 <= fall <= 2_100_000_000

  claim if p == 0 { time == 0.0 }
  claim if p < 0 { -2e9 <= time <= -1e-10 }
  claim if p >= 1 { is_close_to(time, p, fall) }

  prove 0.9 <= F32(fall) - 1e-9 <= 3e9
}

proof fn rising_time_is_close(p: Overlap, fall: i32) {
  spec time = F32(p) / (F32(fall) - 1e-9)

  require -2_100_000_000 <= fall <= -1

  claim if p == 0 { time == 0.0 }
  claim if p > 0 { -2e9 <= time <= 0.0 }
  claim if p <= -1 { is_close_to(time, -p, -fall) }

  prove -3e9 <= F32(fall) - 1e-9 <= -0.9
}

spec fn is_close_to(time: F32, distance: Length, speed: Length) -> Bool {
  1e-10 <= time <= 3e9
    and quotient(distance, speed) * 0.9999997 <= F64(time) <= quotient(distance, speed) * 1.0000003
}

proof fn fraction_is_early(time: F32, distance: Length, speed: Length, limit: Tick) {
  require is_short_of(time, distance, speed), distance * ticks_per_move <= speed * limit

  claim is_early(time, limit)

  prove quotient(distance, speed) * F64(ticks_per_move) <= F64(limit) * 1.00000001

  unfold is_early(time, limit)
}

proof fn fractions_keep_order(early: F32, n: Length, d: Length, late: F32, m: Length, e: Length) {
  require is_short_of(early, n, d), is_about(late, m, e), n <= d, n * e <= m * d

  claim early <= late

  // Both are compared with a multiple of 1/2^60 that's just below the first.
  steps = n * (1 << 60) / d
  prove steps * d <= n * (1 << 60) < (steps + 1) * d
  prove 500_000_000 <= steps <= 1 << 60
  prove steps * e * d <= m * (1 << 60) * d
  prove steps * e <= m * (1 << 60)
  quotient_by_steps(n, d, steps + 1)
  quotient_by_steps(m, e, steps)
}

proof fn quotient_by_steps(n: Length, d: Length, steps: Int) {
  require 1 <= steps <= 1 << 61

  claim if n * (1 << 60) <= steps * d { quotient(n, d) * F64(1 << 60) <= F64(steps) * 1.00000001 }
  claim if n * (1 << 60) >= steps * d { quotient(n, d) * F64(1 << 60) >= F64(steps) * 0.99999999 }
}

// Nothing enters an empty box before the move is well over.
pub proof fn Bounds.never_enters_empty(self) {
  claim is_late(@earliest_entry(Bounds.empty()))

  other = Bounds.empty()
  unfold @earliest_entry(other)
  prove every side in 0..4 { are_too_late(@times_of(other, side)) } by {
    far_side_is_late(overlap_of(@from, other.from, side), overlap_of(@to, other.to, side))
  }

  (a, b, c, d) =
    (@times_of(other, 0), @times_of(other, 1), @times_of(other, 2), @times_of(other, 3))
  prove are_too_late(a) and are_too_late(b) and are_too_late(c) and are_too_late(d)
  entry = greater(greater(a.0, b.0), greater(c.0, d.0))
  exit = lesser(lesser(a.1, b.1), lesser(c.1, d.1))
  prove are_too_late((entry, exit))
  entry_is_late(entry, exit)
}

spec fn are_too_late(times: (F32, F32)) -> Bool {
  0.0 <= times.0 <= 1e19 and -1e19 <= times.1 <= 1e31 and (times.0 >= 1.004 or times.1 < 0.0)
}

proof fn far_side_is_late(p: Overlap, q: Overlap) {
  require p <= -5_000_000, q <= -5_000_000

  claim are_too_late(side_times(p, q))

  time_is_close(p, q)
  if q > p { quotient_by_steps(-p, q - p, (1 << 60) + (1 << 60) / 220) }
}

proof fn entry_is_late(entry: F32, exit: F32) {
  require are_too_late((entry, exit))

  claim is_late(entry_between(entry, exit))
}
