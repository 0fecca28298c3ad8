// What the claims mean by the sign of a number with a square root in it, and proofs that such signs
// add and multiply as any others do. None of this is built.

pub spec fn signum(n: Int) -> Int {
  if n < 0 { -1 } else if n == 0 { 0 } else { 1 }
}

// The sign of whole + times √radicand. Since x |x| rises with x, it keeps the order of the two
// terms, and it has no square root.
pub spec fn surd_sign(whole: Int, times: Int, radicand: Int) -> Int {
  opaque

  claim -1 <= result <= 1

  signum(signed_square(whole) + signed_square(times) * radicand)
}

spec fn signed_square(n: Int) -> Int { n * max(n, -n) }

// The sign of a product, given those of its factors.
pub spec fn product_sign(left: Int, right: Int) -> Int {
  if left == 0 or right == 0 { 0 } else if left == right { 1 } else { -1 }
}

// Whether a sum can have this sign, given those of its terms. If they're opposite, it can have any.
pub spec fn adds_up(left: Int, right: Int, sum: Int) -> Bool {
  (left == -right and left != 0) or sum == signum(left + right)
}

pub proof fn signs_multiply(a: Int, b: Int) {
  claim signum(a * b) == product_sign(signum(a), signum(b))
}

// Two terms of opposite signs add up to the sign of the one whose square is larger.
pub proof fn sign_by_squares(whole: Int, times: Int, radicand: Int) {
  spec sign = surd_sign(whole, times, radicand)
  spec radical_sign = if radicand == 0 { 0 } else { signum(times) }
  spec by_squares = signum(whole * whole - times * times * radicand)

  require radicand >= 0

  claim adds_up(signum(whole), radical_sign, sign)
  claim if whole > 0 and times <= 0 { sign == by_squares }
  claim if whole < 0 and times >= 0 { sign == -by_squares }
}

pub proof fn surd_scales(p: Int, q: Int, radicand: Int, factor: Int) {
  claim surd_sign(factor * p, factor * q, radicand)
    == product_sign(signum(factor), surd_sign(p, q, radicand))

  signed_squares_multiply(factor, p)
  sum = signed_square(p) + signed_square(q) * radicand
  signs_multiply(signed_square(factor), sum)
}

pub proof fn square_goes_under_root(p: Int, q: Int, radicand: Int, factor: Int) {
  require factor > 0

  claim surd_sign(factor * p, q, factor * factor * radicand) == surd_sign(p, q, radicand)

  signed_squares_multiply(factor, p)
}

proof fn signed_squares_multiply(a: Int, b: Int) {
  claim signed_square(a * b) == signed_square(a) * signed_square(b)
}

// This is the sum's rule where the second term has no square root.
proof fn whole_adds(p: Int, q: Int, radicand: Int, more: Int) {
  claim adds_up(surd_sign(p, q, radicand), signum(more), surd_sign(p + more, q, radicand))
}

// The sum of p + q √radicand and r + s √radicand.
pub proof fn surds_add(p: Int, q: Int, r: Int, s: Int, radicand: Int) {
  require radicand >= 0

  claim adds_up(
    surd_sign(p, q, radicand),
    surd_sign(r, s, radicand),
    surd_sign(p + r, q + s, radicand),
  )

  // Scaled to have the same square root, the terms and their sum differ by whole numbers.
  line_up(p, q, r, s, radicand)
  line_up(p, q, p + r, q + s, radicand)
  line_up(r, s, p + r, q + s, radicand)
}

proof fn line_up(p: Int, q: Int, r: Int, s: Int, radicand: Int) {
  claim adds_up(
    product_sign(signum(s), surd_sign(p, q, radicand)),
    signum(q * r - s * p),
    product_sign(signum(q), surd_sign(r, s, radicand)),
  )

  surd_scales(p, q, radicand, s)
  whole_adds(s * p, s * q, radicand, q * r - s * p)
}

// The product of p + q √radicand and r + s √radicand.
pub proof fn surds_multiply(p: Int, q: Int, r: Int, s: Int, radicand: Int) {
  spec (whole, times) = (p * r + q * s * radicand, p * s + q * r)

  require radicand >= 0

  claim surd_sign(whole, times, radicand)
    == product_sign(surd_sign(p, q, radicand), surd_sign(r, s, radicand))

  if signum(r) != -signum(s) or r == 0 {
    // With terms of one sign, the product is a sum of two terms of one sign.
    multiplies_by_like_terms(p, q, r, s, radicand)
  } else {
    // Multiplying again, by r - s √radicand, leaves a whole multiple of the first factor.
    norm = r * r - s * s * radicand
    multiplies_by_like_terms(whole, times, r, -s, radicand)
    surd_scales(p, q, radicand, norm)
    sign_by_squares(r, -s, radicand)
  }
}

proof fn multiplies_by_like_terms(p: Int, q: Int, r: Int, s: Int, radicand: Int) {
  require radicand >= 0, signum(r) != -signum(s) or r == 0

  claim surd_sign(p * r + q * s * radicand, p * s + q * r, radicand)
    == product_sign(surd_sign(p, q, radicand), surd_sign(r, s, radicand))

  multiplies_by_radical(p, q, radicand)
  surd_scales(p, q, radicand, r)
  surd_scales(q * radicand, p, radicand, s)
  surds_add(r * p, r * q, s * (q * radicand), s * p, radicand)
  sign_by_squares(r, s, radicand)
}

proof fn multiplies_by_radical(p: Int, q: Int, radicand: Int) {
  require radicand >= 0

  claim surd_sign(q * radicand, p, radicand)
    == product_sign(signum(radicand), surd_sign(p, q, radicand))

  unfold surd_sign(p, q, radicand)
}

// A whole number that's larger in size than p + q √radicand.
pub spec fn ceiling(p: Int, q: Int, radicand: Int) -> Int {
  opaque

  require radicand >= 0
  claim result > 0
  claim surd_sign(p - result, q, radicand) < 0 and surd_sign(p + result, q, radicand) > 0

  radical = q * q * radicand + 1
  prove radical > 0
  size = max(p, -p) + radical
  is_outweighed(p - size, q, radicand)
  is_outweighed(p + size, q, radicand)
  size
}

proof fn is_outweighed(p: Int, q: Int, radicand: Int) {
  require radicand >= 0, max(p, -p) > q * q * radicand

  claim surd_sign(p, q, radicand) == signum(p)
}

// Nothing is too small to measure: a large enough multiple of a positive number is at least 1.
pub proof fn multiple_reaches_one(p: Int, q: Int, radicand: Int, factor: Int) {
  require radicand >= 0, surd_sign(p, q, radicand) > 0, factor >= ceiling(p, -q, radicand)

  claim surd_sign(factor * p - 1, factor * q, radicand) >= 0

  // Its product with p - q √radicand is a whole number, and that other factor is limited in size.
  norm = p * p - q * q * radicand
  most = ceiling(p, -q, radicand)
  if norm > 0 {
    surds_multiply(p, q, factor - p, q, radicand)
    whole_adds(factor * p - norm, factor * q, radicand, norm - 1)
  } else if norm < 0 {
    whole_adds(p + most, -q, radicand, factor - most)
    surds_multiply(p, q, factor + p, -q, radicand)
    whole_adds(factor * p + norm, factor * q, radicand, -norm - 1)
  }
}
