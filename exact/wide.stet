// Compares products of two-word integers, which take up to four words. It's the widest arithmetic
// that the package needs.

must only panic explicitly

const max_factor: i128 = 0x7fff_ffff_ffff_ffff_ffff_ffff_ffff_ffff

// An i128 that can be negated.
pub type Factor = i128 where it >= -max_factor

type Magnitude = i128 where it >= 0

const word: i128 = 1 << 64

// An unsigned number of 256 bits. The most significant word is first, so the words' order is the
// numbers' order.
data Wide { words: (u64, u64, u64, u64) }

spec fn Wide.value(self) -> Int {
  ((Int(@words.0) * (1 << 64) + Int(@words.1)) * (1 << 64) + Int(@words.2)) * (1 << 64)
    + Int(@words.3)
}

// Returns -1, 0 or 1 as a * b is less than, equal to or greater than c * d.
pub fn compare_products(a: Factor, b: Factor, c: Factor, d: Factor) -> Int {
  claim result == if a * b < c * d { -1 } else if a * b == c * d { 0 } else { 1 }

  left_sign = sign(a) * sign(b)
  right_sign = sign(c) * sign(d)
  if left_sign != right_sign {
    return if left_sign < right_sign { -1 } else { 1 }
  }

  left = product(a.abs(), b.abs())
  right = product(c.abs(), d.abs())
  if left == right { 0 } else if left.words < right.words { -left_sign } else { left_sign }
}

pub fn sign(n: i128) -> Int { Int(n > 0) - Int(n < 0) }

// Long multiplication, with two digits of 64 bits in each factor.
fn product(x: Magnitude, y: Magnitude) -> Wide {
  claim result.value() == x * y

  (x_high, x_low) = split(x)
  (y_high, y_low) = split(y)
  lows = word_product(x_low, y_low)
  outer = word_product(x_high, y_low)
  inner = word_product(x_low, y_high)
  highs = word_product(x_high, y_high)

  (carry, second) = split(i128(lows.0) + outer.1 + inner.1)
  (next_carry, third) = split(i128(carry) + outer.0 + inner.0 + highs.1)
  Wide { words: (next_carry + highs.0, third, second, lows.1) }
}

// Returns the high word and then the low one.
fn split(n: Magnitude) -> (u64, u64) {
  claim result.0 * word + result.1 == n and result.0 < 1 << 63

  (u64(n >> 64), u64.wrap(n))
}

// Returns the high word and then the low one.
fn word_product(x: u64, y: u64) -> (u64, u64) {
  claim result.0 * word + result.1 == x * y

  (x.mul_high(y), x *% y)
}
