// Exact times within a move, which runs from 0 to 1. Each one knows the two ticks that it lies
// between, and those cheap bounds settle most questions without any wide product.

must only panic explicitly

part proofs/times

import ./forms { ExactForm, Fraction, exact_form }
import ./instants { Instant, Polynomial, line }
import ./roots { Coefficient, Quadratic, Root, Side, max_coefficient }
import ./signs { signum }
import ./wide { sign }

// This is the finest grid on which a quadratic's value fits an i128 with room to spare. No corner
// moves as much as one unit along an axis in a tick.
pub const ticks_per_move = 1 << 30

pub type Tick = Int where 0 <= it <= ticks_per_move

// The tick is the first one that isn't before the root.
pub type Time { root: Root, tick: Tick }
  claim @order(@tick, ticks_per_move) <= 0
  claim if @tick == 0 { @order(0, 1) == 0 } else { @order(@tick - 1, ticks_per_move) > 0 }

// Two times are equal if they're the same number, whichever quadratics they came from.
Time is Equal {
  fn equals(self, other: Time) -> Bool {
    claim result == @instant().is_same(other.instant())

    @compare(other) == 0
  }
}

Time is Shown {
  fn text(self) -> Text { "{@exact()}" }
}

// Returns numerator / denominator, or none if that's outside the move or too large to hold.
pub fn Time.of(numerator: Int, denominator: Int) -> Time? {
  claim (result is not none)
    == (0 <= numerator <= denominator and 0 < denominator <= 8_000_000_000_000_000_000)
  claim if result is some(time) { time.order(numerator, denominator) == 0 }

  if not (0 <= numerator <= denominator and 0 < denominator <= max_coefficient) { return none }
  fraction_time(numerator, denominator)
}

// A fraction's tick takes just one division.
pub inline fn fraction_time(numerator: Coefficient, denominator: Coefficient) -> Time {
  require 0 <= numerator <= denominator, denominator > 0
  claim result.order(numerator, denominator) == 0

  tick = (i128(numerator) * ticks_per_move + denominator - 1) / denominator
  root = Root.of_fraction(numerator, denominator)
  proof {
    root.instant().passes(numerator, denominator, tick, ticks_per_move)
    root.instant().passes(numerator, denominator, tick - 1, ticks_per_move)
    root.instant().passes(numerator, denominator, 0, 1)
  }

  Time { root, tick: Int(tick) }
}

pub fn Time.zero() -> Time {
  claim result.order(0, 1) == 0

  root = Root.of_fraction(0, 1)
  Time { root, tick: 0 }
}

pub fn Time.is_zero(self) -> Bool {
  claim result == (@order(0, 1) == 0)

  proof @has_tick()
  @tick == 0
}

// Returns -1, 0 or 1 as this time is before, at or after the other.
pub fn Time.compare(self, other: Time) -> Int {
  claim @instant().compares_as(other.instant(), result)

  proof {
    @orders_by_tick(other.tick)
    other.orders_by_tick(@tick)
  }

  if @tick != other.tick {
    proof @instant().compares_at(other.instant(), min(@tick, other.tick), ticks_per_move)
    return (@tick - other.tick).sign()
  }

  @root.compare(other.root)
}

// The last multiple of 1/2^30 that's strictly before this time, or 0 if this time is 0. The
// fraction isn't reduced, so its denominator is always 2^30.
pub fn Time.safe_time(self) -> Fraction {
  claim result.denominator == 1 << 30 and result.numerator >= 0
  claim @order(result.numerator, result.denominator) == if @order(0, 1) == 0 { 0 } else { 1 }
  claim @order(result.numerator + 1, result.denominator) <= 0

  proof {
    @has_tick()
    @orders_by_tick(1)
  }

  Fraction { numerator: if @tick == 0 { 0 } else { @tick - 1 }, denominator: ticks_per_move }
}

pub fn Time.exact(self) -> ExactForm {
  claim result.is_form_of(@instant())

  exact_form(@root)
}

// A close float, for showing to people. It may be on either side of the time, so don't move by it.
pub fn Time.to_float(self) -> F64 {
  if @tick == 0 { 0.0 } else { min(@root.estimate(), 1.0) }
}

// The time as a number, by the school formula for a root.
pub spec fn Time.instant(self) -> Instant { @root.instant() }

// The sign of this time minus numerator / denominator.
pub spec fn Time.order(self, numerator: Int, denominator: Int) -> Int {
  @instant().order(numerator, denominator)
}

// Whether an instant is from 0 to the limit.
pub spec fn is_up_to(t: Instant, limit: Int) -> Bool {
  t.order(0, 1) >= 0 and t.order(limit, ticks_per_move) <= 0
}

// The first tick that isn't before the time.
pub fn deadline(time: Time) -> Tick { time.tick }

// How many of the times 0, 1 / steps, 2 / steps and so on are strictly before this one.
pub fn steps_before(time: Time, steps: Tick) -> Tick {
  claim result <= steps
  claim if steps > 0 {
    time.order(result, steps) <= 0 and time.order(result - 1, steps) > 0
  }

  // No step is shorter than a tick, so only the last one before the time's tick is in doubt.
  count = (time.tick * steps).ceil_div(ticks_per_move)
  proof if steps > 0 {
    time.has_tick()
    time.instant().passes(time.tick, ticks_per_move, count, steps)
    time.instant().passes(time.tick - 1, ticks_per_move, max(count - 2, -1), steps)
  }

  if count > 0 and sign_at(Quadratic { a: 0, b: steps, c: 1 - count }, time) <= 0 {
    count - 1
  } else {
    count
  }
}

// Returns the quadratic's first root from 0 to the limit that passes a test.
pub inline fn first_root(quadratic: Quadratic, limit: Tick, accepts: fn(Time) -> Bool) -> Time? {
  claim if result is some(time) {
    time.instant().sign_of(quadratic.polynomial()) == 0 and time.tick <= limit and accepts(time)
  } by {
    // The time is one of these two.
    quadratic.is_zero_at_root(:smaller)
    quadratic.is_zero_at_root(:larger)
  }

  claim every t: Instant {
    if not quadratic.is_zero()
        and t.sign_of(quadratic.polynomial()) == 0
        and is_up_to(t, limit)
        and (every same: Time {
          if same.instant().is_same(t) { accepts(same) }
        }) {
      result is some(time) and time.instant().is_by(t)
    }
  } by {
    quadratic.has_no_other_roots(t)
    roots_share_range(quadratic, t, limit)
  }

  for side in Side.all {
    root = try quadratic.root(side)
    if time_of(root, limit) is some(time) and accepts(time) { return time }
  }

  none
}

// The sign of a quadratic at a time.
pub fn sign_at(quadratic: Quadratic, time: Time) -> Int {
  claim result == time.instant().sign_of(quadratic.polynomial())

  proof time.drifts(quadratic)

  // The slope is at most 2 |a| + |b|, which limits how far the value can move within a tick.
  value = scaled_value(quadratic, time.tick)
  drift = (2 * i128(quadratic.a.abs()) + quadratic.b.abs()) * ticks_per_move
  if value > drift { 1 } else if value < -drift { -1 } else { time.root.sign_of(quadratic) }
}

// Returns none unless the root is from 0 to the limit.
fn time_of(root: Root, limit: Tick) -> Time? {
  claim (result is not none) == is_up_to(root.instant(), limit)
  claim if result is some(time) { time.root == root and time.tick <= limit }

  proof root.instant().passes(0, 1, 0, ticks_per_move)
  if place_tick(0, root) > 0 or place_tick(limit, root) < 0 { return none }

  // The float is only a guess, which is off by a tick at most. Exact tests correct it.
  var tick: Tick = (root.estimate() * F64(ticks_per_move)).ceil().to_int_clamped(0, limit)
  while place_tick(tick, root) < 0 { tick += 1 }
  while tick > 0 and place_tick(tick - 1, root) >= 0 { tick -= 1 }
  Time { root, tick }
}

// Returns -1, 0 or 1 as the tick is before, at or after the root.
fn place_tick(tick: Tick, root: Root) -> Int {
  claim result == -root.instant().order(tick, ticks_per_move)

  proof root.order_by_signs(tick, ticks_per_move)
  slope = i128(root.of.a) * (2 * tick) + i128(root.of.b) * ticks_per_move
  root.place(sign(scaled_value(root.of, tick)), sign(slope))
}

// A quadratic's value at a tick, times 2^60.
fn scaled_value(quadratic: Quadratic, tick: Tick) -> i128 {
  i128(quadratic.a) * (tick * tick)
    + i128(quadratic.b) * (tick * ticks_per_move)
    + i128(quadratic.c) * (ticks_per_move * ticks_per_move)
}
