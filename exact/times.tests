import random
import ../tests/surds { integer, roots_of }

fn at(numerator: Int, denominator: Int) -> Time {
  Time.of(numerator, denominator) else panic("it's within the move")
}

fn earliest(a: Int, b: Int, c: Int) -> Time {
  first_root(Quadratic { a, b, c }, ticks_per_move, _ => true) else panic("it has a root")
}

test "only fractions from 0 to 1 are times" {
  expect at(0, 5) == Time.zero() and at(0, 5).is_zero()
  expect at(max_coefficient, max_coefficient) == at(1, 1)
  expect Time.of(-1, 2) is none and Time.of(3, 2) is none and Time.of(0, 0) is none
  expect Time.of(1, Int.max_value()) is none
}

test "times are equal by their values" {
  expect at(1, 3) == at(3, 9) and at(1, 3) == earliest(9, -6, 1)
  expect earliest(2, 0, -1) == earliest(-6, 0, 3)
  expect at(1, 3) != at(1_000_000_000_000_000_001, 3_000_000_000_000_000_000)
}

test "the safe time is the last tick that's strictly earlier" {
  expect Time.zero().safe_time().numerator == 0
  expect at(1, max_coefficient).safe_time().numerator == 0
  expect not at(1, max_coefficient).is_zero()
  expect at(1, 1).safe_time().numerator == ticks_per_move - 1
  expect earliest(2, 0, -1).safe_time().numerator == 759_250_124
}

test "a time that a float can't tell from a tick gets the right one" (tick: Tick) {
  scale = 7_000_000_001
  for nudge in -1..=1 {
    time = Time.of(tick * scale + nudge, ticks_per_move * scale) else continue
    expect deadline(time) == if nudge > 0 { tick + 1 } else { tick }
  }
}

test "the first root is the first that's accepted and within the limit" {
  quarters = Quadratic { a: 16, b: -16, c: 3 }
  expect first_root(quarters, ticks_per_move, _ => true) == at(1, 4)
  expect first_root(quarters, ticks_per_move, time => time != at(1, 4)) == at(3, 4)
  expect first_root(quarters, ticks_per_move / 4, _ => true) == at(1, 4)
  expect first_root(quarters, ticks_per_move / 4 - 1, _ => true) is none
}

test "cheap bounds never change an answer" (seed: u64, is_small: Bool) {
  var rng = random.new(seed)
  limit = if is_small { 5 } else { 1_000_000_000_000_000_000 }
  f = Quadratic {
    a: rng.between(-limit, limit),
    b: rng.between(-limit, limit),
    c: rng.between(-limit, limit),
  }

  plain = roots_of(integer(f.a), integer(f.b), integer(f.c))
    .first_where(t => t.sign() >= 0 and t.plus(integer(-1)).sign() <= 0)
  found = first_root(f, ticks_per_move, _ => true)
  expect (found is none) == (plain is none)
  time = found else return

  // Each nudge moves the root twice as far as the last, from well within a tick to well beyond.
  for bits in 0..59 {
    g = Quadratic { ..f, c: f.c + rng.between(-1, 1) * (1 << bits) }
    expect sign_at(g, time) == (g.c - f.c).sign()
    other = first_root(g, ticks_per_move, _ => true) else continue
    expect time.compare(other) == time.root.compare(other.root)
  }
}

test "a time is shown exactly, or as a float" {
  expect "{at(4, 6)} {earliest(1, 1, -1)}" == "2/3 (-1 + √5)/2"
  expect at(1, 4).to_float() == 0.25 and earliest(1, 1, 0).to_float().bits() == 0
}

test "a time's float is within 1/2^48 of it" (seed: u64, is_small: Bool) {
  var rng = random.new(seed)
  (limit, scale) = (if is_small { 5 } else { 1_000_000_000_000_000_000 }, 1 << 50)
  for _ in 0..20 {
    f = Quadratic {
      a: rng.between(-limit, limit),
      b: rng.between(-limit, limit),
      c: rng.between(-limit, limit),
    }

    time = first_root(f, ticks_per_move, _ => true) else continue
    near = Int((time.to_float() * F64(scale)).round())
    expect time.compare(at(max(near - 3, 0), scale)) >= 0
    expect time.compare(at(min(near + 3, scale), scale)) <= 0
  }
}

test "the steps before a time leave out one that's at it" {
  expect steps_before(Time.zero(), 7) == 0 and steps_before(at(1, 1), 7) == 7
  expect steps_before(at(1, 3), 6) == 2 and steps_before(at(1, 3), 7) == 3

  // These two times are within one tick, on each side of a step.
  steps = 1_000_000_000
  expect steps_before(at(333_333_333, steps), steps) == 333_333_333
  expect steps_before(at(333_333_333 * steps + 1, steps * steps), steps) == 333_333_334
}
