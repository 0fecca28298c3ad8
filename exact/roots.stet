// Quadratics with whole coefficients, and exact questions about their roots. No square root is ever
// taken: each answer comes from signs, and from comparing squares.

must only panic explicitly

part proofs/roots

import ./instants { Instant, Polynomial, line }
import ./signs {
  adds_up, product_sign, sign_by_squares, signs_multiply, signum, surd_scales, surd_sign,
}
import ./wide { compare_products, sign }

// These limits keep a discriminant, and each cross product of two quadratics, within an i128.
pub const max_coefficient = 8_000_000_000_000_000_000
pub const max_constant = 2_000_000_000_000_000_000

pub type Coefficient = Int where -max_coefficient <= it <= max_coefficient
pub type Constant = Int where -max_constant <= it <= max_constant

// a t² + b t + c
pub data Quadratic { a: Coefficient, b: Coefficient, c: Constant }

pub table Side | sign: Int {
  smaller      | -1
  larger       | 1
}

// The number (-b ± √(b² - 4ac)) / 2a, where the side gives the sign. A fraction n / d is kept as a
// root of d t² - n t, so there's only one form to compare.
pub type Root { pub readonly of: Quadratic, pub readonly side: Side }
  claim @of.a > 0 and @of.discriminant() >= 0

pub fn Quadratic.discriminant(self) -> i128 { i128(@b) * @b - 4 * (i128(@a) * @c) }

pub fn Quadratic.is_zero(self) -> Bool { @a == 0 and @b == 0 and @c == 0 }

// A quadratic's only root counts as its smaller one. A constant has none, even if it's zero.
pub fn Quadratic.root(self, side: Side) -> Root? {
  if @a == 0 {
    if @b == 0 or side is :larger { return none }
    return if @b > 0 { Root.of_fraction(-@c, @b) } else { Root.of_fraction(@c, -@b) }
  }

  discriminant = @discriminant()
  if discriminant < 0 or (discriminant == 0 and side is :larger) { return none }
  Root { of: if @a > 0 { self } else { Quadratic { a: -@a, b: -@b, c: -@c } }, side }
}

pub fn Root.of_fraction(numerator: Coefficient, denominator: Coefficient) -> Root {
  require denominator > 0
  claim result.instant().order(numerator, denominator) == 0

  side: Side = if numerator < 0 { :smaller } else { :larger }
  root = Root { of: Quadratic { a: denominator, b: -numerator, c: 0 }, side }
  proof root.is_fraction()
  root
}

// Returns -1, 0 or 1 as this root is less than, equal to or greater than the other.
pub fn Root.compare(self, other: Root) -> Int {
  claim @instant().compares_as(other.instant(), result)

  if @of.c == 0 and other.of.c == 0 {
    proof @compares_as_fraction(other)
    return sign(cross(@numerator(), @of.a, other.numerator(), other.of.a))
  }

  proof other.places(@instant())
  other.place(@sign_of(other.of), @sign_of_slope(other.of))
}

// With no constant term, the roots are 0 and -b / a, so this one is its numerator over a.
fn Root.numerator(self) -> Coefficient {
  if @side is :larger { max(-@of.b, 0) } else { min(-@of.b, 0) }
}

// Says whether a number is below (-1), at (0) or above (1) this root, given the signs of the
// quadratic and of its slope at that number. The slope tells which half of the parabola it's on.
pub fn Root.place(self, value_sign: Int, slope_sign: Int) -> Int {
  require -1 <= value_sign <= 1

  if slope_sign == -@side.sign { -@side.sign } else { value_sign * @side.sign }
}

// The sign of another quadratic at this root.
pub fn Root.sign_of(self, other: Quadratic) -> Int {
  claim -1 <= result <= 1
  claim result == @instant().sign_of(other.polynomial())

  proof @sign_by_crosses(other)

  // Taking away a multiple of our own quadratic, which is 0 here, leaves the line ab t + ac. At the
  // root, that has the sign of (2a ac - b ab) ± ab √discriminant.
  Quadratic { a, b, c } = @of
  ab = cross(a, b, other.a, other.b)
  ac = cross(a, c, other.a, other.c)
  whole_sign = compare_products(2 * i128(a), ac, b, ab)
  radical_sign = @side.sign * sign(ab) * sign(@of.discriminant())

  // The squares of those two terms differ by 4a² (ac² - ab bc). Leaving out the 4a² is what keeps
  // this to four words.
  sign_of_sum(whole_sign, radical_sign, () => {
    compare_products(ac, ac, ab, cross(b, c, other.b, other.c))
  })
}

// The sign of another quadratic's slope at this root, which is that of ab ± other.a √discriminant.
fn Root.sign_of_slope(self, other: Quadratic) -> Int {
  claim result == @instant().sign_of(other.polynomial().slope())

  proof @slope_by_crosses(other)
  ab = cross(@of.a, @of.b, other.a, other.b)
  discriminant = @of.discriminant()
  sign_of_sum(sign(ab), @side.sign * sign(other.a) * sign(discriminant), () => {
    compare_products(ab, ab, i128(other.a) * other.a, discriminant)
  })
}

// The sign of a sum of two terms. Their squares are only compared if their signs are opposite.
inline fn sign_of_sum(left_sign: Int, right_sign: Int, compare_squares: fn() -> Int) -> Int {
  if left_sign == 0 { return right_sign }
  if left_sign != -right_sign { return left_sign }
  left_sign * compare_squares()
}

fn cross(p: Coefficient, q: Coefficient, other_p: Coefficient, other_q: Coefficient) -> i128 {
  i128(p) * other_q - i128(q) * other_p
}

// A float that's within a few units of its last place. Of the two formulas for a root, it uses the
// one whose terms don't cancel.
pub fn Root.estimate(self) -> F64 {
  radical = F64(@side.sign) * F64(@of.discriminant()).sqrt()
  if @side.sign * @of.b <= 0 {
    (radical - F64(@of.b)) / (2.0 * F64(@of.a))
  } else {
    -2.0 * F64(@of.c) / (radical + F64(@of.b))
  }
}

pub spec fn Quadratic.polynomial(self) -> Polynomial { Polynomial { a: @a, b: @b, c: @c } }

// The root as a number, by the school formula.
pub spec fn Root.instant(self) -> Instant {
  Quadratic { a, b, c } = @of
  Instant { whole: -b, times: @side.sign, radicand: b * b - 4 * a * c, over: 2 * a }
}
