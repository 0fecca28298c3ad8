// A slow and plain model of the numbers that the package keeps, in big integers. It calls nothing
// of the package's.

import big { Integer }

// (whole + times √radicand) / over, where over is positive.
pub data Surd { whole: Integer, times: Integer, radicand: Integer, over: Integer }

// Two different roots of quadratics with 64-bit coefficients are more than 2^-270 apart.
const precision = 320

pub fn integer(n: i128) -> Integer { Integer.from_i128(n) }

pub fn ratio(numerator: Integer, denominator: Integer) -> Surd {
  whole = numerator.mul_int(denominator.sign())
  Surd { whole, times: integer(0), radicand: integer(0), over: denominator.abs() }
}

// The different roots of a t² + b t + c, in rising order, by the school formula.
pub fn roots_of(a: Integer, b: Integer, c: Integer) -> List<Surd> {
  if a.is_zero() {
    return if b.is_zero() { [] } else { [ratio(c.neg(), b)] }
  }

  radicand = b.mul(b).sub(a.mul(c).mul_int(4))
  signs: List<Int> = if radicand.negative { [] } else if radicand.is_zero() { [1] } else { [-1, 1] }
  whole = b.mul_int(-a.sign())
  signs.map(sign => Surd { whole, times: integer(sign), radicand, over: a.abs().mul_int(2) })
}

pub fn Surd.sign(self) -> Int {
  // x |x| rises with x, so it keeps the order of whole and -times √radicand.
  @whole.mul(@whole.abs()).add(@times.mul(@times.abs()).mul(@radicand)).sign()
}

pub fn Surd.plus(self, n: Integer) -> Surd { Surd { ..self, whole: @whole.add(n.mul(@over)) } }

pub fn Surd.scaled(self, n: Integer) -> Surd {
  Surd { ..self, whole: @whole.mul(n), times: @times.mul(n) }
}

// Both have to have the same radicand, and the same denominator.
pub fn Surd.sub(self, other: Surd) -> Surd {
  Surd { ..self, whole: @whole.sub(other.whole), times: @times.sub(other.times) }
}

// Both have to have the same radicand.
pub fn Surd.mul(self, other: Surd) -> Surd {
  Surd {
    whole: @whole.mul(other.whole).add(@times.mul(other.times).mul(@radicand)),
    times: @whole.mul(other.times).add(@times.mul(other.whole)),
    radicand: @radicand,
    over: @over.mul(other.over),
  }
}

// The number times 2^bits, rounded down.
pub fn Surd.floor(self, bits: Size) -> Integer {
  square = @times.mul(@times).mul(@radicand).shl(2 * bits)
  var radical = square.magnitude.sqrt().to_integer()
  if @times.negative {
    radical = radical.neg().sub_int(Int(radical.mul(radical) != square))
  }

  division = @whole.shl(bits).add(radical).div_rem_floor(@over) else panic("over is positive")
  division.quotient
}

// Compares by writing out enough digits, so it shares no algebra with the package.
pub fn Surd.compare(self, other: Surd) -> Int { @floor(precision).compare(other.floor(precision)) }
