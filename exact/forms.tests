import random
import ./roots { Coefficient, Constant, Side, max_coefficient, max_constant }

fn form_of(a: Coefficient, b: Coefficient, c: Constant, side: Side) -> ExactForm {
  exact_form(Quadratic { a, b, c }.root(side) else panic("it has that root"))
}

fn written(a: Coefficient, b: Coefficient, c: Constant, side: Side) -> Text {
  "{form_of(a, b, c, side)}"
}

test written {
  0, 6, -4, :smaller   => "2/3"
  5, -5, 0, :smaller   => "0"
  5, -5, 0, :larger    => "1"
  9, -6, 1, :smaller   => "1/3"
  6, 0, -3, :larger    => "√2/2"
  9, 0, -2, :larger    => "√2/3"
  9, 116, -40, :larger => "(-58 + √3724)/9"
  1, -4, 2, :smaller   => "2 - √2"
  1, 2, -1, :larger    => "-1 + √2"
  1, 1, -1, :larger    => "(-1 + √5)/2"
  -7, 21, -7, :smaller => "(3 - √5)/2"
}

test "the largest discriminants are written out" {
  expect written(max_coefficient, max_coefficient, 1 - max_constant, :larger)
    == "(-2000000000 + √7999999999999999998)/4000000000"
  expect written(max_coefficient, max_coefficient - 1, 1 - max_constant, :larger)
    == "(-7999999999999999999 + √127999999999999999952000000000000000001)/16000000000000000000"
  expect written(max_coefficient, 1 - max_coefficient, 0, :larger)
    == "7999999999999999999/8000000000000000000"
}

type Part = Int where 1 <= it <= 1_000_000_000

test "a quadratic that has factors gives fractions in lowest terms" (
  n: Part,
  d: Part,
  p: Part,
  q: Part,
) {
  // This is (d t - n) (q t + p).
  common = n.gcd(d)
  expect form_of(d * q, d * p - n * q, -n * p, :larger)
    == :fraction(Fraction { numerator: n / common, denominator: d / common })
}

test "a common factor doesn't change the form" (a: Part, b: i16, c: Part, factor: Part) {
  expect form_of(-a * factor, -Int(b) * factor, c * factor, :larger) == form_of(a, b, -c, :larger)
}

test "nothing cancels from any form of a small quadratic's root" {
  for a in 1..=72 {
    for b in -12..=12 {
      for c in -6..0 {
        :surd(Surd { whole, radicand, denominator, .. }) = form_of(a, b, c, :larger) else continue
        for k in 2..=Int(denominator) {
          expect whole % k != 0 or radicand % (k * k) != 0 or denominator % k != 0
        }
      }
    }
  }
}

test "a number that's in lowest terms comes back from its quadratic as it was" (seed: u64) {
  var rng = random.new(seed)
  shared = rng.between(1, 1 << rng.below(30))
  whole = shared * rng.between(-1_000_000_000 / shared, 1_000_000_000 / shared)
  denominator = shared * rng.between(1, 1_000_000_000 / shared)
  radicand = rng.between(2, 1 << rng.between(1, 59))
  if whole.gcd(denominator).gcd(radicand) > 1 or radicand.isqrt().pow(2) == radicand { return }

  // This is (denominator t - whole)² - radicand.
  (a, b, c) = (denominator * denominator, -2 * whole * denominator, whole * whole - radicand)
  for side in Side.all {
    expect form_of(a, b, c, side) == :surd(Surd { whole, sign: side.sign, radicand, denominator })
  }
}

// These are all primes, near the cube root and the square root of the largest coefficient.
test "a large factor cancels just when the radicand has its square" {
  (p, q, r) = (1_999_993, 1_999_979, 2_828_427_109)
  expect written(p * p * q, 0, -1, :larger) == "√{q}/{p * q}"
  expect written(p * q * q, 0, -1, :larger) == "√{p}/{p * q}"
  expect written(p * p * p, 0, -1, :larger) == "√{p}/{p * p}"
  expect written(p * r, 0, -1, :larger) == "√{p * r}/{p * r}"
  expect written(r * r, 0, -2, :larger) == "√2/{r}"
}
