// Writes a root out in lowest terms, for a caller who wants to read it. Comparing roots never needs
// this, so none of it has to be fast.

must only panic explicitly

import ./roots { Quadratic, Root }

pub data Fraction { numerator: Int, denominator: Int } where denominator > 0

// (whole + sign √radicand) / denominator, where the sign is 1 or -1 and the radicand isn't a
// square.
pub data Surd { whole: Int, sign: Int, radicand: i128, denominator: i128 }

// A number has just one exact form, whichever quadratic it came from.
pub type ExactForm = fraction(Fraction) | surd(Surd)

Fraction is Shown {
  fn text(self) -> Text {
    if @denominator == 1 { "{@numerator}" } else { "{@numerator}/{@denominator}" }
  }
}

ExactForm is Shown {
  fn text(self) -> Text {
    match self {
      :fraction(fraction) => "{fraction}"
      :surd(Surd { whole: 0, sign: 1, radicand, denominator }) => "√{radicand}/{denominator}"
      :surd(Surd { whole, sign, radicand, denominator }) =>
        "({whole} {if sign < 0 { "-" } else { "+" }} √{radicand})/{denominator}"
    }
  }
}

pub fn exact_form(root: Root) -> ExactForm {
  // An irrational root has only one quadratic whose coefficients have no common factor.
  Quadratic { a, b, c } = root.of
  common = a.gcd(b).gcd(c)
  reduced = Quadratic { a: a / common, b: b / common, c: c / common }
  radicand = reduced.discriminant()
  denominator = 2 * i128(reduced.a)

  radical = whole_square_root(radicand)
    else return :surd(Surd { whole: -reduced.b, sign: root.side.sign, radicand, denominator })

  :fraction(lowest_terms(i128(radical) * root.side.sign - reduced.b, denominator))
}

// Returns none unless n is a square.
fn whole_square_root(n: i128) -> u64? {
  var root: u64 = 0
  for bit in reverse 0..64 {
    larger = root | (u64(1) << bit)
    if i128(larger).checked_mul(larger) is some(square) and square <= n { root = larger }
  }

  if i128(root).checked_mul(root) == n { root } else { none }
}

// In lowest terms, a rational root's parts divide its quadratic's coefficients, so they fit Ints.
fn lowest_terms(numerator: i128, denominator: i128) -> Fraction {
  require denominator > 0

  var common = denominator, rest = numerator.floor_mod(denominator)
  while rest > 0 { (common, rest) = (rest, common % rest) }

  Fraction {
    numerator: Int.of(numerator / common) else panic("it divides a coefficient"),
    denominator: Int.of(denominator / common) else panic("it divides a coefficient"),
  }
}
