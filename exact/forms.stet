// Writes a root out in lowest terms, for a caller who wants to read it. Comparing roots never needs
// this, so none of it has to be fast.

must only panic explicitly

part proofs/forms

import ./instants { Instant }
import ./roots { Quadratic, Root, Side }
import ./signs { signs_multiply }

pub data Fraction { numerator: Int, denominator: Int } where denominator > 0

// (whole + sign √radicand) / denominator, where the sign is 1 or -1 and the radicand isn't a
// square. No factor cancels from all three, as a 2 would from (4 - √8) / 2.
pub data Surd { whole: Int, sign: Int, radicand: i128, denominator: i128 }

// A number has just one exact form, whichever quadratic it came from.
pub type ExactForm = fraction(Fraction) | surd(Surd)

Fraction is Shown {
  fn text(self) -> Text {
    if @denominator == 1 { "{@numerator}" } else { "{@numerator}/{@denominator}" }
  }
}

ExactForm is Shown {
  fn text(self) -> Text {
    match self {
      :fraction(fraction) => "{fraction}"
      :surd(Surd { whole: 0, sign: 1, radicand, denominator }) => "√{radicand}/{denominator}"
      :surd(Surd { whole, sign, radicand, denominator }) => {
        sum = "{whole} {if sign < 0 { "-" } else { "+" }} √{radicand}"
        if denominator == 1 { sum } else { "({sum})/{denominator}" }
      }
    }
  }
}

pub fn exact_form(root: Root) -> ExactForm {
  claim result.is_form_of(root.instant())
  claim terminates

  // An irrational root has only one quadratic whose coefficients have no common factor.
  Quadratic { a, b, c } = root.of
  common = a.gcd(b).gcd(c)
  reduced = Quadratic { a: a / common, b: b / common, c: c / common }
  proof root.reduces(reduced, common)
  radicand = reduced.discriminant()
  denominator = 2 * i128(reduced.a)

  radical = whole_square_root(radicand) else return :surd(lowest_surd(reduced, root.side))

  numerator = i128(radical) * root.side.sign - reduced.b
  proof root.has_whole_radical(reduced, common, radical)
  fraction = lowest_terms(numerator, denominator, proof_only(reduced))
  proof root.instant().passes(numerator, denominator, fraction.numerator, fraction.denominator)
  :fraction(fraction)
}

// Whether the form stands for this number.
pub spec fn ExactForm.is_form_of(self, t: Instant) -> Bool {
  match self {
    :fraction(fraction) => t.order(fraction.numerator, fraction.denominator) == 0
    :surd(surd) => surd.radicand >= 0 and surd.denominator > 0 and t.is_same(surd.instant())
  }
}

spec fn Surd.instant(self) -> Instant {
  require @radicand >= 0, @denominator > 0

  Instant { whole: @whole, times: @sign, radicand: @radicand, over: @denominator }
}

// Cancels all that it can from (-b ± √(b² - 4ac)) / 2a. If the coefficients have no common factor,
// that's the largest divisor of b whose square divides 4a.
fn lowest_surd(quadratic: Quadratic, side: Side) -> Surd {
  spec school = Instant {
    whole: -quadratic.b,
    times: side.sign,
    radicand: quadratic.discriminant(),
    over: 2 * quadratic.a,
  }

  require quadratic.a > 0, quadratic.discriminant() >= 0
  claim result.radicand >= 0 and result.denominator > 0 and school.is_same(result.instant())

  // Only the part of a that divides b² has to be factored, and that's usually small.
  Quadratic { a, b, c } = quadratic
  shared = a.gcd(b)
  part_of_a = shared * shared.gcd(a / shared)
  square_root = square_divisor(part_of_a)
  factor = b.gcd(2 * square_root)
  proof cancels_evenly(a, b, c, square_root, factor)

  surd = Surd {
    whole: -(b / factor),
    sign: side.sign,
    radicand: quadratic.discriminant() / (i128(factor) * factor),
    denominator: 2 * i128(a) / factor,
  }

  proof surd.instant().is_canceled_from(school, factor)
  surd
}

// The largest number whose square divides n. It tries no more than two million divisors.
fn square_divisor(n: Int) -> Int {
  require n > 0
  claim result > 0 and n % (result * result) == 0

  var found = 1, rest = n, divisor = 2
  spec var unpaired = 1
  while i128(divisor * divisor) * divisor <= rest {
    invariant found > 0 and rest > 0 and unpaired > 0 and n == found * found * rest * unpaired

    if rest % divisor != 0 {
      divisor += 1
    } else if rest % (divisor * divisor) == 0 {
      rest /= divisor * divisor
      found *= divisor
    } else {
      rest /= divisor
      spec unpaired *= divisor
    }
  }

  // What's left has at most two prime factors, so it's a square or has none in it.
  last = rest.isqrt()
  if last * last == rest { found * last } else { found }
}

// Returns none unless n is a square.
fn whole_square_root(n: i128) -> u64? {
  claim if result is some(found) { found * found == n }

  var root: u64 = 0
  for bit in reverse 0..64 {
    larger = root | (u64(1) << bit)
    if i128(larger).checked_mul(larger) is some(square) and square <= n { root = larger }
  }

  if i128(root).checked_mul(root) == n { root } else { none }
}

// In lowest terms, a rational root's parts divide its quadratic's coefficients, so they fit Ints.
fn lowest_terms(numerator: i128, denominator: i128, of: ProofOnly<Quadratic>) -> Fraction {
  require denominator > 0
  proved require of.a > 0, is_root(of.a, of.b, of.c, numerator, denominator)
  claim result.numerator * denominator == numerator * result.denominator

  var common = denominator, rest = numerator.floor_mod(denominator)
  spec var mix = Mix { p: numerator.floor_div(denominator), q: 1, r: 1, s: 0 }
  while rest > 0 {
    // At the end, this makes the fraction's parts multiples of common, with no other factor shared.
    invariant mix.gives(numerator, denominator, common, rest)

    spec mix = mix.after(common / rest)
    (common, rest) = (rest, common % rest)
  }

  proof mix.ends(of, numerator, denominator, common)
  Fraction { numerator: Int(numerator / common), denominator: Int(denominator / common) }
}
