// Proofs that signs and squares give the true order of two roots.

part of roots

// Where an instant is beside this root, going by the signs of the quadratic and of its slope there.
pub spec fn Root.place_of(self, t: Instant) -> Int {
  place_by_signs(@side.sign, t.sign_of(@of.polynomial()), t.sign_of(@of.polynomial().slope()))
}

spec fn place_by_signs(side: Int, value: Int, slope: Int) -> Int {
  if slope == -side { -side } else { product_sign(value, side) }
}

// And that's its true place.
pub proof fn Root.places(self, t: Instant) {
  claim t.compares_as(@instant(), @place_of(t))

  root = @instant()
  @is_root()
  if @place_of(t) <= 0 {
    prove every x: instants.Ratio {
      t.order(x.numerator, x.denominator) <= root.order(x.numerator, x.denominator)
    } by {
      @order_by_signs(x.numerator, x.denominator)
      @place_rises(t, x.numerator, x.denominator)
    }

    unfold t.is_by(root)
    prove t.is_by(root)
  }

  if @place_of(t) >= 0 {
    prove every x: instants.Ratio {
      root.order(x.numerator, x.denominator) <= t.order(x.numerator, x.denominator)
    } by {
      @order_by_signs(x.numerator, x.denominator)
      @place_rises(t, x.numerator, x.denominator)
    }

    unfold root.is_by(t)
    prove root.is_by(t)
  }

  if t.is_same(root) {
    t.shares_signs(root, @of.polynomial())
    t.shares_signs(root, @of.polynomial().slope())
  }
}

// The quadratic is zero at its root, and the side tells which way it slopes there.
pub proof fn Root.is_root(self) {
  spec f = @of.polynomial()

  claim @instant().sign_of(f) == 0
  claim @instant().sign_of(f.slope()) == if f.b * f.b == 4 * f.a * f.c { 0 } else { @side.sign }

  radicand = f.b * f.b - 4 * f.a * f.c
  @sign_by_crosses(@of)
  @instant().sign_of_line(f.slope())
  sign_by_squares(0, 2 * f.a * @side.sign, radicand)
  signs_multiply(2 * f.a, @side.sign)
}

// The signs of the quadratic and of its slope at n / d tell which side of the root that is.
pub proof fn Root.order_by_signs(self, n: Int, d: Int) {
  require d > 0

  claim @instant().order(n, d) == -@place_of_fraction(n, d)

  @is_root()
  @place_rises(@instant(), n, d)
}

pub spec fn Root.place_of_fraction(self, n: Int, d: Int) -> Int {
  value = @of.a * n * n + @of.b * n * d + @of.c * d * d
  place_by_signs(@side.sign, signum(value), signum(2 * @of.a * n + @of.b * d))
}

// From the instant to n / d, and on from there to the root.
proof fn Root.place_rises(self, t: Instant, n: Int, d: Int) {
  require d > 0

  claim adds_up(t.order(n, d), @place_of_fraction(n, d), @place_of(t))

  // The quadratic changes by the distance times the mean of its slopes at the two ends.
  f = @of.polynomial()
  value = f.a * n * n + f.b * n * d + f.c * d * d
  slope = 2 * f.a * n + f.b * d
  (distance, mean) = (line(d, -n), line(f.a * d, f.a * n + f.b * d))
  prove d * d > 0
  t.shifts(d, f.slope(), 2 * f.a, distance, slope)
  t.shifts(2, mean, d, f.slope(), slope)
  t.multiplies(distance, mean)
  t.shifts(d * d, f, 1, distance.times(mean), value)
}

proof fn Root.is_fraction(self) {
  require @of.c == 0

  claim @instant().order(@numerator(), @of.a) == 0

  n = @numerator()
  prove n == 0 or n == -@of.b
  prove @of.a * n * n + @of.b * n * @of.a == 0
  prove 2 * @of.a * n + @of.b * @of.a == @of.a * (2 * n + @of.b)
  signs_multiply(@of.a, 2 * n + @of.b)
  @order_by_signs(n, @of.a)
}

proof fn Root.compares_as_fraction(self, other: Root) {
  require @of.c == 0, other.of.c == 0

  claim @instant()
    .compares_as(other.instant(), signum(@numerator() * other.of.a - other.numerator() * @of.a))

  @is_fraction()
  other.is_fraction()
  @instant().passes(@numerator(), @of.a, other.numerator(), other.of.a)
  @instant().compares_at(other.instant(), other.numerator(), other.of.a)
}

// The sign of a sum, from those of its two terms and of the difference of their squares.
spec fn sum_sign(left: Int, right: Int, squares: Int) -> Int {
  if left == 0 { right } else if left != -right { left } else { product_sign(left, squares) }
}

proof fn surd_by_terms(whole: Int, side: Side, times: Int, radicand: Int) {
  require radicand >= 0

  claim surd_sign(whole, side.sign * times, radicand) == sum_sign(
    signum(whole),
    product_sign(product_sign(side.sign, signum(times)), signum(radicand)),
    signum(whole * whole - times * times * radicand),
  )

  sign_by_squares(whole, side.sign * times, radicand)
  cases side
}

proof fn Root.sign_by_crosses(self, other: Quadratic) {
  spec (a, b, c) = (@of.a, @of.b, @of.c)
  spec ab = a * other.b - b * other.a
  spec ac = a * other.c - c * other.a
  spec bc = b * other.c - c * other.b
  spec radicand = b * b - 4 * a * c

  claim @instant().sign_of(other.polynomial()) == sum_sign(
    signum(2 * a * ac - b * ab),
    product_sign(product_sign(@side.sign, signum(ab)), signum(radicand)),
    signum(ac * ac - ab * bc),
  )

  whole = 2 * a * ac - b * ab
  prove @instant().whole_of(other.polynomial()) == 2 * whole by { cases @side }
  prove @instant().times_of(other.polynomial()) == 2 * (@side.sign * ab)
  unfold @instant().sign_of(other.polynomial())
  surd_scales(whole, @side.sign * ab, radicand, 2)
  surd_by_terms(whole, @side, ab, radicand)
  prove whole * whole - ab * ab * radicand == 4 * a * a * (ac * ac - ab * bc)
  prove 4 * a * a > 0
  signs_multiply(4 * a * a, ac * ac - ab * bc)
}

proof fn Root.slope_by_crosses(self, other: Quadratic) {
  spec ab = @of.a * other.b - @of.b * other.a
  spec radicand = @of.b * @of.b - 4 * @of.a * @of.c

  claim @instant().sign_of(other.polynomial().slope()) == sum_sign(
    signum(ab),
    product_sign(product_sign(@side.sign, signum(other.a)), signum(radicand)),
    signum(ab * ab - other.a * other.a * radicand),
  )

  @instant().sign_of_line(other.polynomial().slope())
  surd_scales(ab, @side.sign * other.a, radicand, 2)
  surd_by_terms(ab, @side, other.a, radicand)
}
