// Proofs that signs and squares give the true order of two roots.

part of roots

// Where an instant is beside this root, going by the signs of the quadratic and of its slope there.
pub spec fn Root.place_of(self, t: Instant) -> Int {
  place_by_signs(@side.sign, t.sign_of(@of.polynomial()), t.sign_of(@of.polynomial().slope()))
}

spec fn place_by_signs(side: Int, value: Int, slope: Int) -> Int {
  if slope == -side { -side } else { product_sign(value, side) }
}

// And that's its true place.
pub proof fn Root.places(self, t: Instant) {
  claim t.compares_as(@instant(), @place_of(t))

  root = @instant()
  @is_root()
  if @place_of(t) <= 0 {
    prove every x: instants.Ratio {
      t.order(x.numerator, x.denominator) <= root.order(x.numerator, x.denominator)
    } by {
      @place_rises(t, x.numerator, x.denominator)
    }
  }

  if @place_of(t) >= 0 {
    prove every x: instants.Ratio {
      root.order(x.numerator, x.denominator) <= t.order(x.numerator, x.denominator)
    } by {
      @order_by_signs(x.numerator, x.denominator)
    }
  }

  if t.is_same(root) { t.shares_signs(root, @of.polynomial()) }
}

// The quadratic is zero at its root, and the side tells which way it slopes there.
pub proof fn Root.is_root(self) {
  spec f = @of.polynomial()

  claim @instant().sign_of(f) == 0
  claim @instant().sign_of(f.slope()) == if f.b * f.b == 4 * f.a * f.c { 0 } else { @side.sign }

  radicand = f.b * f.b - 4 * f.a * f.c
  @sign_by_crosses(@of)
  @instant().sign_of_line(f.slope())
  sign_by_squares(0, 2 * f.a * @side.sign, radicand)
}

// The signs of the quadratic and of its slope at n / d tell which side of the root that is.
pub proof fn Root.order_by_signs(self, n: Int, d: Int) {
  require d > 0

  claim @instant().order(n, d) == -@place_of_fraction(n, d)

  @is_root()
  @place_rises(@instant(), n, d)
}

pub spec fn Root.place_of_fraction(self, n: Int, d: Int) -> Int {
  value = @of.a * n * n + @of.b * n * d + @of.c * d * d
  place_by_signs(@side.sign, signum(value), signum(2 * @of.a * n + @of.b * d))
}

// From the instant to n / d, and on from there to the root.
proof fn Root.place_rises(self, t: Instant, n: Int, d: Int) {
  require d > 0

  claim adds_up(t.order(n, d), @place_of_fraction(n, d), @place_of(t))

  // The quadratic changes by the distance times the mean of its slopes at the two ends.
  f = @of.polynomial()
  value = f.a * n * n + f.b * n * d + f.c * d * d
  slope = 2 * f.a * n + f.b * d
  (distance, mean) = (line(d, -n), line(f.a * d, f.a * n + f.b * d))
  t.shifts(d, f.slope(), 2 * f.a, distance, slope)
  t.shifts(2, mean, d, f.slope(), slope)
  t.multiplies(distance, mean)
  t.shifts(d * d, f, 1, distance.times(mean), value)
}

proof fn Root.is_fraction(self) {
  require @of.c == 0

  claim @instant().order(@numerator(), @of.a) == 0

  n = @numerator()
  @order_by_signs(n, @of.a)
}

proof fn Root.compares_as_fraction(self, other: Root) {
  require @of.c == 0, other.of.c == 0

  claim @instant()
    .compares_as(other.instant(), signum(@numerator() * other.of.a - other.numerator() * @of.a))

  @is_fraction()
  @instant().passes(@numerator(), @of.a, other.numerator(), other.of.a)
  @instant().compares_at(other.instant(), other.numerator(), other.of.a)
}

// The sign of a sum, from those of its two terms and of the difference of their squares.
spec fn sum_sign(left: Int, right: Int, squares: Int) -> Int {
  if left == 0 { right } else if left != -right { left } else { product_sign(left, squares) }
}

proof fn surd_by_terms(whole: Int, side: Side, times: Int, radicand: Int) {
  require radicand >= 0

  claim surd_sign(whole, side.sign * times, radicand) == sum_sign(
    signum(whole),
    product_sign(product_sign(side.sign, signum(times)), signum(radicand)),
    signum(whole * whole - times * times * radicand),
  )
}

proof fn Root.sign_by_crosses(self, other: Quadratic) {
  spec (a, b, c) = (@of.a, @of.b, @of.c)
  spec ab = a * other.b - b * other.a
  spec ac = a * other.c - c * other.a
  spec bc = b * other.c - c * other.b
  spec radicand = b * b - 4 * a * c

  claim @instant().sign_of(other.polynomial()) == sum_sign(
    signum(2 * a * ac - b * ab),
    product_sign(product_sign(@side.sign, signum(ab)), signum(radicand)),
    signum(ac * ac - ab * bc),
  )

  whole = 2 * a * ac - b * ab
  prove @instant().whole_of(other.polynomial()) == 2 * whole
  prove @instant().times_of(other.polynomial()) == 2 * (@side.sign * ab)
  surd_scales(whole, @side.sign * ab, radicand, 2)
  surd_by_terms(whole, @side, ab, radicand)
  signs_multiply(4 * a * a, ac * ac - ab * bc)
}

proof fn Root.slope_by_crosses(self, other: Quadratic) {
  spec ab = @of.a * other.b - @of.b * other.a
  spec radicand = @of.b * @of.b - 4 * @of.a * @of.c

  claim @instant().sign_of(other.polynomial().slope()) == sum_sign(
    signum(ab),
    product_sign(product_sign(@side.sign, signum(other.a)), signum(radicand)),
    signum(ab * ab - other.a * other.a * radicand),
  )

  @instant().sign_of_line(other.polynomial().slope())
  surd_scales(ab, @side.sign * other.a, radicand, 2)
  surd_by_terms(ab, @side, other.a, radicand)
}

pub proof fn Quadratic.is_zero_at_root(self, side: Side) {
  claim if @root(side) is some(root) { root.instant().sign_of(@polynomial()) == 0 }

  if @root(side) is some(root) { root.instant().scales(@polynomial(), -1) }
}

// Wherever a quadratic is zero, that's one of its roots, and the smaller one isn't after it.
pub proof fn Quadratic.has_no_other_roots(self, t: Instant) {
  require not @is_zero(), t.sign_of(@polynomial()) == 0

  claim @root(:smaller) is some(smaller)
    and smaller.instant().is_by(t)
    and (t.is_by(smaller.instant())
      or (@root(:larger) is some(larger) and larger.instant().is_same(t)))

  t.constant(@c)
  t.scales(@polynomial(), -1)
  @completes_square(t)
  if @root(:smaller) is some(smaller) {
    if @a == 0 {
      (n, d) = if @b > 0 { (-@c, @b) } else { (@c, -@b) }
      t.compares_at(smaller.instant(), n, d)
    } else {
      smaller.places(t)
      t.scales(@polynomial().slope(), -1)
      if @root(:larger) is some(larger) { larger.places(t) }
    }
  }
}

// The slope's square is the discriminant plus 4a times the value.
proof fn Quadratic.completes_square(self, t: Instant) {
  spec f = @polynomial()

  claim adds_up(
    product_sign(signum(@a), t.sign_of(f)),
    signum(@b * @b - 4 * @a * @c),
    Int(t.sign_of(f.slope()) != 0),
  )

  t.multiplies(f.slope(), f.slope())
  t.shifts(1, f.slope().times(f.slope()), 4 * @a, f, @b * @b - 4 * @a * @c)
}

// The side on which a quadratic falls through zero.
pub spec fn Quadratic.falling_side(self) -> Side {
  if @a < 0 { :larger } else { :smaller }
}

// A quadratic that starts above zero, and is no longer above it, has had a root on the way.
pub proof fn Quadratic.falls_through_zero(self, t: Instant) {
  require @c > 0, t.order(0, 1) >= 0, t.sign_of(@polynomial()) <= 0

  claim @root(@falling_side()) is some(root)
    and root.instant().order(0, 1) >= 0
    and root.instant().is_by(t)

  // It has fallen, so its mean slope is negative.
  f = @polynomial()
  mean = line(@a, @b)
  t.multiplies(line(1, 0), mean)
  t.shifts(1, f, 1, line(1, 0).times(mean), @c)
  t.shifts(1, mean, @a, line(1, 0), @b)
  t.combines(1, f.slope(), 1, mean, @a, line(1, 0))
  t.scales(f, -1)
  t.scales(f.slope(), -1)
  @completes_square(t)
  prove @root(@falling_side()) is not none
  if @root(@falling_side()) is some(root) {
    if @a == 0 {
      root.instant().passes(@c, -@b, 0, 1)
      root.instant().is_by_across(t, @c, -@b)
    } else {
      root.places(t)
      root.order_by_signs(0, 1)
    }
  }
}

// Dividing a quadratic by a common factor doesn't move its roots.
pub proof fn Root.reduces(self, reduced: Quadratic, factor: Int) {
  spec radicand = reduced.b * reduced.b - 4 * reduced.a * reduced.c

  require factor > 0, @of.polynomial() == reduced.polynomial().scaled(factor)

  claim reduced.a > 0 and radicand >= 0
  claim @instant()
    .is_same(Instant { whole: -reduced.b, times: @side.sign, radicand, over: 2 * reduced.a })

  prove @of.b * @of.b - 4 * @of.a * @of.c == factor * factor * radicand
  signs_multiply(factor * factor, radicand)
  @is_root()
  @instant().scales(reduced.polynomial(), factor)
  @instant().scales(reduced.polynomial().slope(), factor)
  Root { of: reduced, side: @side }.places(@instant())
}

// If the discriminant is a square, the school formula gives a fraction.
pub proof fn Root.has_whole_radical(self, reduced: Quadratic, factor: Int, radical: Int) {
  spec (n, d) = (radical * @side.sign - reduced.b, 2 * reduced.a)

  require factor > 0, @of.polynomial() == reduced.polynomial().scaled(factor)
  require radical >= 0, radical * radical == reduced.b * reduced.b - 4 * reduced.a * reduced.c

  claim reduced.a * n * n + reduced.b * n * d + reduced.c * d * d == 0
  claim @instant().order(n, d) == 0

  @reduces(reduced, factor)
  same = Root { of: reduced, side: @side }
  same.order_by_signs(n, d)
  @instant().shares_signs(same.instant(), line(d, -n))
}

// Whether a polynomial's coefficients are small enough for a quadratic.
pub spec fn is_small(f: Polynomial) -> Bool {
  max(max(f.a, -f.a), max(f.b, -f.b)) <= max_coefficient and max(f.c, -f.c) <= max_constant
}

// One of a polynomial's roots, if it's strictly between two instants.
pub spec fn root_between(f: Polynomial, side: Side, early: Instant, late: Instant) -> Instant? {
  if not is_small(f) { return none }
  root = try Quadratic { a: f.a, b: f.b, c: f.c }.root(side)
  if root.instant().is_by(early) or late.is_by(root.instant()) { none } else { root.instant() }
}

pub proof fn root_is_between(f: Polynomial, side: Side, early: Instant, late: Instant) {
  claim if root_between(f, side, early, late) is some(t) { early.is_by(t) and t.is_by(late) }

  if is_small(f) and Quadratic { a: f.a, b: f.b, c: f.c }.root(side) is some(root) {
    root.places(early)
    root.places(late)
  }
}

// A polynomial can only go from one sign to the other by way of a root.
pub proof fn keeps_sign(f: Polynomial, early: Instant, late: Instant) {
  require is_small(f), early.is_by(late)
  require root_between(f, :smaller, early, late) is none,
    root_between(f, :larger, early, late) is none

  claim product_sign(early.sign_of(f), late.sign_of(f)) >= 0

  quadratic = Quadratic { a: f.a, b: f.b, c: f.c }
  quadratic.places_by_sign(early)
  quadratic.places_by_sign(late)
}

// Where a quadratic isn't zero, its sign is settled by which of its roots are earlier.
proof fn Quadratic.places_by_sign(self, t: Instant) {
  spec sign = t.sign_of(@polynomial())

  claim if sign != 0 {
    match (@root(:smaller), @root(:larger)) {
      (some(smaller), some(larger)) => not t.is_same(smaller.instant())
        and not t.is_same(larger.instant())
        and (t.is_by(larger.instant()) or smaller.instant().is_by(t))
        and (sign == -signum(@a)) == (smaller.instant().is_by(t) and t.is_by(larger.instant()))
      (some(only), _) => not t.is_same(only.instant())
        and sign
          == if @a != 0 {
            signum(@a)
          } else if only.instant().is_by(t) {
            signum(@b)
          } else {
            -signum(@b)
          }
      else => sign == if @a != 0 { signum(@a) } else { signum(@c) }
    }
  }

  t.scales(@polynomial(), -1)
  t.scales(@polynomial().slope(), -1)
  @completes_square(t)
  if @root(:smaller) is some(smaller) {
    if @a == 0 {
      (n, d) = if @b > 0 { (-@c, @b) } else { (@c, -@b) }
      t.compares_at(smaller.instant(), n, d)
    } else {
      smaller.places(t)
      if @root(:larger) is some(larger) { larger.places(t) }
    }
  }
}
