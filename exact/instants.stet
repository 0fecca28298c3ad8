// What the claims mean by a moment of a move, and by the order of two. None of this is built.
//
// An instant is any number that can be written with one square root. That takes in every fraction,
// and every root of a quadratic with whole coefficients, whatever their size.

part proofs/instants

import ./signs {
  adds_up, ceiling, multiple_reaches_one, product_sign, sign_by_squares, signs_multiply, signum,
  square_goes_under_root, surd_scales, surd_sign, surds_add, surds_multiply,
}

// (whole + times √radicand) / over
pub spec data Instant { whole: Int, times: Int, radicand: Int, over: Int }
  where radicand >= 0 and over > 0

pub spec data Ratio { numerator: Int, denominator: Int } where denominator > 0

// a t² + b t + c
pub spec data Polynomial { a: Int, b: Int, c: Int }

pub spec fn line(slope: Int, start: Int) -> Polynomial { Polynomial { a: 0, b: slope, c: start } }

pub spec fn Polynomial.plus(self, other: Polynomial) -> Polynomial {
  Polynomial { a: @a + other.a, b: @b + other.b, c: @c + other.c }
}

pub spec fn Polynomial.scaled(self, factor: Int) -> Polynomial {
  Polynomial { a: factor * @a, b: factor * @b, c: factor * @c }
}

pub spec fn Polynomial.minus(self, other: Polynomial) -> Polynomial { @plus(other.scaled(-1)) }

// The product of two lines.
pub spec fn Polynomial.times(self, other: Polynomial) -> Polynomial {
  Polynomial { a: @b * other.b, b: @b * other.c + @c * other.b, c: @c * other.c }
}

pub spec fn Polynomial.slope(self) -> Polynomial { line(2 * @a, @b) }

// The sign of a polynomial at this instant, which is found by multiplying it out.
pub spec fn Instant.sign_of(self, f: Polynomial) -> Int {
  opaque

  claim -1 <= result <= 1

  surd_sign(@whole_of(f), @times_of(f), @radicand)
}

// Times over², the polynomial's value is the first of these plus the second times √radicand.
pub spec fn Instant.whole_of(self, f: Polynomial) -> Int {
  f.a * (@whole * @whole + @times * @times * @radicand) + f.b * @whole * @over + f.c * @over * @over
}

pub spec fn Instant.times_of(self, f: Polynomial) -> Int {
  (2 * f.a * @whole + f.b * @over) * @times
}

// The sign of this instant minus numerator / denominator, for a positive denominator.
pub spec fn Instant.order(self, numerator: Int, denominator: Int) -> Int {
  @sign_of(line(denominator, -numerator))
}

// Whether this is at or before the other: no fraction shows it to be later.
pub spec fn Instant.is_by(self, other: Instant) -> Bool {
  opaque

  every x: Ratio {
    @order(x.numerator, x.denominator) <= other.order(x.numerator, x.denominator)
  }
}

pub spec fn Instant.is_same(self, other: Instant) -> Bool { @is_by(other) and other.is_by(self) }

// Whether an answer of -1, 0 or 1 says rightly that this is before, at or after the other.
pub spec fn Instant.compares_as(self, other: Instant, answer: Int) -> Bool {
  -1 <= answer <= 1 and (answer <= 0) == @is_by(other) and (answer >= 0) == other.is_by(self)
}
