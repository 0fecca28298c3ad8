// Proofs that the signs of polynomials at an instant behave as those at any number do.

part of instants

pub proof fn Instant.constant(self, c: Int) {
  claim @sign_of(line(0, c)) == signum(c)

  sign_by_squares(c * @over * @over, 0, @radicand)
}

pub proof fn Instant.scales(self, f: Polynomial, factor: Int) {
  claim @sign_of(f.scaled(factor)) == product_sign(signum(factor), @sign_of(f))

  surd_scales(@whole_of(f), @times_of(f), @radicand, factor)
}

pub proof fn Instant.adds(self, f: Polynomial, g: Polynomial, sum: Polynomial) {
  require sum == f.plus(g)

  claim adds_up(@sign_of(f), @sign_of(g), @sign_of(sum))

  unfold @sign_of(f)
  prove @whole_of(sum) == @whole_of(f) + @whole_of(g)
  surds_add(@whole_of(f), @times_of(f), @whole_of(g), @times_of(g), @radicand)
}

// The sign of h, where l h = j f + k g.
pub proof fn Instant.combines(
  self,
  l: Int,
  h: Polynomial,
  j: Int,
  f: Polynomial,
  k: Int,
  g: Polynomial,
) {
  require h.scaled(l) == f.scaled(j).plus(g.scaled(k))

  claim adds_up(
    product_sign(signum(j), @sign_of(f)),
    product_sign(signum(k), @sign_of(g)),
    product_sign(signum(l), @sign_of(h)),
  )

  @scales(f, j)
  @scales(g, k)
  @scales(h, l)
  @adds(f.scaled(j), g.scaled(k), h.scaled(l))
}

// The sign of h, where l h = j f + c.
pub proof fn Instant.shifts(self, l: Int, h: Polynomial, j: Int, f: Polynomial, c: Int) {
  require h.scaled(l) == f.scaled(j).plus(line(0, c))

  claim adds_up(
    product_sign(signum(j), @sign_of(f)),
    signum(c),
    product_sign(signum(l), @sign_of(h)),
  )

  @constant(c)
  @combines(l, h, j, f, 1, line(0, c))
}

pub proof fn Instant.multiplies(self, f: Polynomial, g: Polynomial) {
  require f.a == 0, g.a == 0

  claim @sign_of(f.times(g)) == product_sign(@sign_of(f), @sign_of(g))

  (p, q) = (f.b * @whole + f.c * @over, f.b * @times)
  (r, s) = (g.b * @whole + g.c * @over, g.b * @times)
  @sign_of_line(f)
  @sign_of_line(g)
  unfold @sign_of(f.times(g))
  prove @whole_of(f.times(g)) == p * r + q * s * @radicand
  surds_multiply(p, q, r, s, @radicand)
}

pub proof fn Instant.sign_of_line(self, f: Polynomial) {
  require f.a == 0

  claim @sign_of(f) == surd_sign(f.b * @whole + f.c * @over, f.b * @times, @radicand)

  (p, q) = (f.b * @whole + f.c * @over, f.b * @times)
  surd_scales(p, q, @radicand, @over)
}

// From the instant to n / d, and on from there to m / e.
pub proof fn Instant.passes(self, n: Int, d: Int, m: Int, e: Int) {
  require d > 0, e > 0

  claim adds_up(@order(n, d), signum(n * e - m * d), @order(m, e))

  @shifts(d, line(e, -m), e, line(d, -n), n * e - m * d)
}

// A number is the same with a factor in its whole and its denominator, and its square under the
// root.
pub proof fn Instant.is_canceled_from(self, larger: Instant, factor: Int) {
  require factor > 0, larger.whole == factor * @whole, larger.over == factor * @over
  require larger.times == @times, larger.radicand == factor * factor * @radicand

  claim @is_same(larger)

  prove every x: Ratio {
    @order(x.numerator, x.denominator) == larger.order(x.numerator, x.denominator)
  } by {
    // Each side is the sign of one surd, and the larger's is the factor times this one's.
    @sign_of_line(line(x.denominator, -x.numerator))
    larger.sign_of_line(line(x.denominator, -x.numerator))
    square_goes_under_root(
      x.denominator * @whole - x.numerator * @over,
      x.denominator * @times,
      @radicand,
      factor,
    )
  }
}

pub proof fn Instant.starts_with(self, f: Polynomial) {
  require @order(0, 1) == 0

  claim @sign_of(f) == signum(f.c)

  @multiplies(line(1, 0), line(f.a, f.b))
  @shifts(1, f, 1, line(1, 0).times(line(f.a, f.b)), f.c)
}

pub proof fn Instant.keeps_start(self, f: Polynomial) {
  require @order(0, 1) == 0 or (f.a == 0 and f.b == 0)

  claim @sign_of(f) == signum(f.c)

  if @order(0, 1) == 0 { @starts_with(f) } else { @constant(f.c) }
}

// During the move, a line is between its values at the two ends.
pub proof fn Instant.stays_above(self, f: Polynomial) {
  require f.a == 0, @order(0, 1) >= 0, @order(1, 1) <= 0

  claim @sign_of(f) >= min(signum(f.c), signum(f.b + f.c))

  @shifts(1, f, f.b, line(1, 0), f.c)
  @shifts(1, f, f.b, line(1, -1), f.b + f.c)
}

pub proof fn Instant.is_by_at(self, other: Instant, n: Int, d: Int) {
  require d > 0

  claim if @is_by(other) { @order(n, d) <= other.order(n, d) }
}

// A fraction that's at one of two instants, or between them, settles their order.
pub proof fn Instant.compares_at(self, other: Instant, n: Int, d: Int) {
  require d > 0, @order(n, d) != other.order(n, d) or @order(n, d) == 0

  claim @compares_as(other, signum(@order(n, d) - other.order(n, d)))

  if @order(n, d) <= 0 and other.order(n, d) >= 0 { @is_by_across(other, n, d) }
  if @order(n, d) >= 0 and other.order(n, d) <= 0 { other.is_by_across(self, n, d) }
}

pub proof fn Instant.is_by_across(self, other: Instant, n: Int, d: Int) {
  require d > 0, @order(n, d) <= 0, other.order(n, d) >= 0

  claim @is_by(other)

  prove every x: Ratio {
    @order(x.numerator, x.denominator) <= other.order(x.numerator, x.denominator)
  } by {
    @passes(n, d, x.numerator, x.denominator)
    other.passes(n, d, x.numerator, x.denominator)
  }
}

// Two instants that no fraction tells apart are one number: every polynomial has one sign at both.
pub proof fn Instant.shares_signs(self, other: Instant, f: Polynomial) {
  require @is_same(other)

  claim @sign_of(f) == other.sign_of(f)

  // Taking away a multiple of a polynomial that's zero at both leaves a line.
  own = @own_polynomial()
  @is_own_root()
  @shares_root(other)
  rest = f.scaled(own.a).minus(own.scaled(f.a))
  @shares_line(other, rest)
  @combines(own.a, f, 1, rest, f.a, own)
  other.combines(own.a, f, 1, rest, f.a, own)
}

// (over t - whole)² - times² radicand
spec fn Instant.own_polynomial(self) -> Polynomial {
  claim result.a > 0

  Polynomial {
    a: @over * @over,
    b: -2 * @whole * @over,
    c: @whole * @whole - @times * @times * @radicand,
  }
}

proof fn Instant.is_own_root(self) { claim @sign_of(@own_polynomial()) == 0 }

proof fn Instant.shares_line(self, other: Instant, f: Polynomial) {
  require @is_same(other), f.a == 0

  claim @sign_of(f) == other.sign_of(f)

  if f.b == 0 {
    @constant(f.c)
    other.constant(f.c)
  } else {
    rising = if f.b > 0 { f } else { f.scaled(-1) }
    @is_by_at(other, -rising.c, rising.b)
    @scales(f, -1)
    other.scales(f, -1)
  }
}

// On a fine enough grid, a polynomial is as near to a line as we like. So its value at the other
// instant is smaller than any multiple can measure.
proof fn Instant.shares_root(self, other: Instant) {
  require @is_same(other)

  claim other.sign_of(@own_polynomial()) == 0

  own = @own_polynomial()
  sign = other.sign_of(own)
  if sign != 0 {
    size = own.scaled(sign)
    other.scales(own, sign)
    factor = other.measure(size)
    steps = factor * own.a
    most = ceiling(steps * @whole, steps * @times, @radicand)
    @is_within(steps, most)
    @is_close_on_grid(other, steps, -most, most)
    other.reaches_one(size, factor)
    reached = size.scaled(factor).minus(line(0, 1))
    scaled = size.scaled(steps * steps).minus(line(0, own.a))
    other.combines(1, scaled, own.a, reached, steps * steps - steps, size)
  }
}

spec fn Instant.measure(self, f: Polynomial) -> Int {
  claim result > 0

  ceiling(@whole_of(f), -@times_of(f), @radicand) * @over * @over
}

proof fn Instant.reaches_one(self, f: Polynomial, factor: Int) {
  require @sign_of(f) > 0, factor == @measure(f)

  claim @sign_of(f.scaled(factor).minus(line(0, 1))) >= 0

  (p, q) = (@whole_of(f), @times_of(f))
  most = ceiling(p, -q, @radicand)
  reached = f.scaled(factor).minus(line(0, 1))
  multiple_reaches_one(p, q, @radicand, most)
  prove @times_of(reached) == @over * @over * (most * q)
  surd_scales(most * p - 1, most * q, @radicand, @over * @over)
}

proof fn Instant.is_within(self, steps: Int, most: Int) {
  require steps > 0, most == ceiling(steps * @whole, steps * @times, @radicand)

  claim @order(-most, steps) >= 0 and @order(most, steps) < 0

  (p, q, more) = (steps * @whole, steps * @times, most * @over - most)
  prove more >= 0
  @sign_of_line(line(steps, -most))
  sign_by_squares(more, 0, @radicand)
  sign_by_squares(-more, 0, @radicand)
  surds_add(p + most, q, more, 0, @radicand)
  surds_add(p - most, q, -more, 0, @radicand)
}

// At the other instant, steps² times this one's own polynomial is less than over² in size.
proof fn Instant.is_close_on_grid(self, other: Instant, steps: Int, low: Int, high: Int) {
  spec own = @own_polynomial()

  require @is_same(other), steps > 0, low < high, @order(low, steps) >= 0, @order(high, steps) < 0
  decreases high - low

  claim other.sign_of(own.scaled(steps * steps).minus(line(0, own.a))) < 0
  claim other.sign_of(own.scaled(-steps * steps).minus(line(0, own.a))) < 0

  if @order(low + 1, steps) >= 0 {
    @is_close_on_grid(other, steps, low + 1, high)
  } else {
    past = line(steps, -low)
    square = past.times(past)
    short = square.minus(line(0, 1))
    rest = own.scaled(steps * steps).minus(square.scaled(own.a))
    raised = rest.plus(line(0, own.a))
    @square_is_below_one(past)
    other.square_is_below_one(past)
    @is_own_root()
    @combines(1, rest, steps * steps, own, -own.a, square)
    @combines(1, raised, steps * steps, own, -own.a, short)
    @shares_line(other, rest)
    @shares_line(other, raised)
    other.combines(1, own.scaled(steps * steps).minus(line(0, own.a)), 1, rest, own.a, short)
    other.combines(1, own.scaled(-steps * steps).minus(line(0, own.a)), -1, raised, -own.a, square)
  }
}

proof fn Instant.square_is_below_one(self, f: Polynomial) {
  require f.a == 0, @sign_of(f) >= 0, @sign_of(f.minus(line(0, 1))) < 0

  claim @sign_of(f.times(f)) >= 0 and @sign_of(f.times(f).minus(line(0, 1))) < 0

  (less, more) = (f.minus(line(0, 1)), f.plus(line(0, 1)))
  @multiplies(f, f)
  @shifts(1, more, 1, f, 1)
  @multiplies(less, more)
}
