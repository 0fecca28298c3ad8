// Writes a root out in lowest terms, for a caller who wants to read it. Comparing roots never needs
// this, so none of it has to be fast.

must only panic explicitly

part proofs/forms

import ./instants { Instant }
import ./roots { Quadratic, Root }
import ./signs { signs_multiply }

pub data Fraction { numerator: Int, denominator: Int } where denominator > 0

// (whole + sign √radicand) / denominator, where the sign is 1 or -1 and the radicand isn't a
// square.
pub data Surd { whole: Int, sign: Int, radicand: i128, denominator: i128 }

// A number has just one exact form, whichever quadratic it came from.
pub type ExactForm = fraction(Fraction) | surd(Surd)

Fraction is Shown {
  fn text(self) -> Text {
    if @denominator == 1 { "{@numerator}" } else { "{@numerator}/{@denominator}" }
  }
}

ExactForm is Shown {
  fn text(self) -> Text {
    match self {
      :fraction(fraction) => "{fraction}"
      :surd(Surd { whole: 0, sign: 1, radicand, denominator }) => "√{radicand}/{denominator}"
      :surd(Surd { whole, sign, radicand, denominator }) =>
        "({whole} {if sign < 0 { "-" } else { "+" }} √{radicand})/{denominator}"
    }
  }
}

pub fn exact_form(root: Root) -> ExactForm {
  claim result.is_form_of(root.instant())

  // An irrational root has only one quadratic whose coefficients have no common factor.
  Quadratic { a, b, c } = root.of
  common = a.gcd(b).gcd(c)
  reduced = Quadratic { a: a / common, b: b / common, c: c / common }
  proof root.reduces(reduced, common)
  radicand = reduced.discriminant()
  denominator = 2 * i128(reduced.a)

  radical = whole_square_root(radicand)
    else return :surd(Surd { whole: -reduced.b, sign: root.side.sign, radicand, denominator })

  numerator = i128(radical) * root.side.sign - reduced.b
  proof root.has_whole_radical(reduced, common, radical)
  fraction = lowest_terms(numerator, denominator, proof_only(reduced))
  proof root.instant().passes(numerator, denominator, fraction.numerator, fraction.denominator)
  :fraction(fraction)
}

// Whether the form stands for this number.
pub spec fn ExactForm.is_form_of(self, t: Instant) -> Bool {
  match self {
    :fraction(fraction) => t.order(fraction.numerator, fraction.denominator) == 0
    :surd(Surd { whole, sign, radicand, denominator }) => radicand >= 0
      and denominator > 0
      and t.is_same(Instant { whole, times: sign, radicand, over: denominator })
  }
}

// Returns none unless n is a square.
fn whole_square_root(n: i128) -> u64? {
  claim if result is some(found) { found * found == n }

  var root: u64 = 0
  for bit in reverse 0..64 {
    larger = root | (u64(1) << bit)
    if i128(larger).checked_mul(larger) is some(square) and square <= n { root = larger }
  }

  if i128(root).checked_mul(root) == n { root } else { none }
}

// In lowest terms, a rational root's parts divide its quadratic's coefficients, so they fit Ints.
fn lowest_terms(numerator: i128, denominator: i128, of: ProofOnly<Quadratic>) -> Fraction {
  require denominator > 0
  proved require of.a > 0, is_root(of.a, of.b, of.c, numerator, denominator)
  claim result.numerator * denominator == numerator * result.denominator

  var common = denominator, rest = numerator.floor_mod(denominator)
  spec var mix = Mix { p: numerator.floor_div(denominator), q: 1, r: 1, s: 0 }
  while rest > 0 {
    // At the end, this makes the fraction's parts multiples of common, with no other factor shared.
    invariant mix.gives(numerator, denominator, common, rest)

    spec mix = mix.after(common / rest)
    (common, rest) = (rest, common % rest)
  }

  proof mix.ends(of, numerator, denominator, common)
  Fraction { numerator: Int(numerator / common), denominator: Int(denominator / common) }
}
