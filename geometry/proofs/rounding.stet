// Proofs of how far a tile's floats can be from the whole numbers that they stand for.

part of tiles

type Span = i32 where -2_000_000_000 <= it <= 2_000_000_000

// What the sizes of a sum's terms add up to. Its rounding is in proportion to this.
type Weight = Int where 0 <= it <= 8_000_000_000_000_000_000

// A vector before it's rounded.
spec data Whole { x: Span, y: Span }

spec fn Whole.rounded(self) -> Vector { Vector { x: F32(@x), y: F32(@y) } }
spec fn Whole.size(self) -> Int { size_of(@x) + size_of(@y) }
spec fn Whole.cross(self, other: Whole) -> Int { @x * other.y - @y * other.x }
spec fn Whole.weight(self, other: Whole) -> Int { size_of(@x * other.y) + size_of(@y * other.x) }

spec fn size_of(n: Int) -> Int { max(n, -n) }

// Whether a float is off by no more than this share of the weight.
spec fn is_near(x: F32, exact: Int, weight: Int, share: F64) -> Bool {
  opaque

  0 <= weight <= 8_000_000_000_000_000_000
    and -weight <= exact <= weight
    and x.abs() <= 1e19
    and if weight == 0 { x == 0.0 } else { is_about(x, exact, weight, share) }
}

spec fn is_about(x: F32, exact: Int, weight: Weight, share: F64) -> Bool {
  F64(x) <= F64(exact) + share * F64(weight) and F64(x) >= F64(exact) - share * F64(weight)
}

// Three, four and five roundings.
const product_error = 1.8e-7
const cross_error = 2.45e-7
const sum_error = 3.1e-7

proof fn product_is_near(a: Span, b: Span) {
  claim is_near(F32(a) * F32(b), a * b, size_of(a * b), product_error)

  unfold is_near(F32(a) * F32(b), a * b, size_of(a * b), product_error)
  signs_multiply(a, b)
  cases a > 0, a < 0, b > 0, b < 0
}

proof fn cross_is_near(v: Whole, w: Whole) {
  claim is_near(v.rounded().cross(w.rounded()), v.cross(w), v.weight(w), cross_error)

  product_is_near(v.x, w.y)
  product_is_near(v.y, w.x)
  (p, q) = (v.x * w.y, v.y * w.x)
  difference_is_near(F32(v.x) * F32(w.y), F32(v.y) * F32(w.x), p, q, size_of(p), size_of(q))
}

proof fn difference_is_near(x: F32, y: F32, p: Int, q: Int, m: Weight, n: Weight) {
  require is_near(x, p, m, product_error), is_near(y, q, n, product_error)
  require m + n <= 8_000_000_000_000_000_000

  claim is_near(x - y, p - q, m + n, cross_error)

  if m == 0 {
    prove x - y == -y
    prove if n > 0 { is_about(-y, -q, n, cross_error) } by { cases q >= 0 }
  } else if n == 0 {
    prove x - y == x
    prove is_about(x, p, m, cross_error) by { cases p >= 0 }
  } else {
    difference_is_about(x, y, p, q, m, n)
  }
}

proof fn difference_is_about(x: F32, y: F32, p: Int, q: Int, m: Weight, n: Weight) {
  require m >= 1, n >= 1, m + n <= 8_000_000_000_000_000_000, -m <= p <= m, -n <= q <= n
  require x.abs() <= 1e19, y.abs() <= 1e19
  require is_about(x, p, m, product_error), is_about(y, q, n, product_error)

  claim F64(x - y) <= F64(p - q) + cross_error * F64(m + n) by {
    cases x - y >= 0.0, p >= 0, q >= 0, p >= q
  }

  claim F64(x - y) >= F64(p - q) - cross_error * F64(m + n) by {
    cases x - y >= 0.0, p >= 0, q >= 0, p >= q
  }

  claim (x - y).abs() <= 1e19
}

proof fn sum_is_near(x: F32, y: F32, p: Int, q: Int, m: Weight, n: Weight) {
  require is_near(x, p, m, cross_error), is_near(y, q, n, cross_error)
  require m + n <= 8_000_000_000_000_000_000

  claim is_near(x + y, p + q, m + n, sum_error)

  if m == 0 {
    prove x + y == y
    prove if n > 0 { is_about(y, q, n, sum_error) } by { cases q >= 0 }
  } else if n == 0 {
    prove x + y == x
    prove is_about(x, p, m, sum_error) by { cases p >= 0 }
  } else {
    sum_is_about(x, y, p, q, m, n)
  }
}

proof fn sum_is_about(x: F32, y: F32, p: Int, q: Int, m: Weight, n: Weight) {
  require m >= 1, n >= 1, m + n <= 8_000_000_000_000_000_000, -m <= p <= m, -n <= q <= n
  require x.abs() <= 1e19, y.abs() <= 1e19
  require is_about(x, p, m, cross_error), is_about(y, q, n, cross_error)

  claim F64(x + y) <= F64(p + q) + sum_error * F64(m + n) by {
    cases x + y >= 0.0, p >= 0, q >= 0, p + q >= 0
  }

  claim F64(x + y) >= F64(p + q) - sum_error * F64(m + n) by {
    cases x + y >= 0.0, p >= 0, q >= 0, p + q >= 0
  }

  claim (x + y).abs() <= 1e19
}

// From here on, each weight is a float, and counts as no less than a trace. That saves a case for
// each one that's zero.
spec fn is_close(x: F32, exact: Int, weight: F64) -> Bool {
  1e-3 <= weight <= 1e20
    and -8_000_000_000_000_000_000 <= exact <= 8_000_000_000_000_000_000
    and -weight <= F64(exact) <= weight
    and -weight <= F64(x) <= weight
    and x.abs() <= 1e19
    and F64(x) <= F64(exact) + 3.2e-7 * weight
    and F64(x) >= F64(exact) - 3.2e-7 * weight
}

spec fn heft(weight: Weight) -> F64 { F64(weight) * 1.00001 + 2e-3 }

proof fn near_is_close(x: F32, exact: Int, weight: Weight, share: F64) {
  require is_near(x, exact, weight, share), share == cross_error or share == sum_error

  claim is_close(x, exact, heft(weight)) and is_close(-x, -exact, heft(weight))
  claim if weight == 0 { x == 0.0 }

  unfold is_near(x, exact, weight, share)
  if weight > 0 {
    prove is_about(x, exact, weight, 3.12e-7) by { cases share == cross_error, exact >= 0 }
    prove is_about(x, exact, weight, 3.15e-7) by { cases exact >= 0 }
    about_is_close(x, exact, weight)
    negation_is_about(x, exact, weight)
    about_is_close(-x, -exact, weight)
  }
}

proof fn negation_is_about(x: F32, exact: Int, weight: Weight) {
  require weight >= 1,
    -weight <= exact <= weight,
    x.abs() <= 1e19,
    is_about(x, exact, weight, 3.12e-7)

  claim is_about(-x, -exact, weight, 3.15e-7)
}

proof fn about_is_close(x: F32, exact: Int, weight: Weight) {
  require weight >= 1,
    -weight <= exact <= weight,
    x.abs() <= 1e19,
    is_about(x, exact, weight, 3.15e-7)

  claim is_close(x, exact, heft(weight))
}

// Whether a float is at least the size that it stands for, but for a few roundings.
spec fn is_size(x: F32, size: Int, share: F64) -> Bool {
  0 <= size <= 8_000_000_000 and 0.0 <= x <= 2e10 and F64(x) >= F64(size) * share
}

proof fn Whole.has_size(self) {
  claim is_size(@rounded().size(), @size(), 0.9999998) and @rounded().size() <= 5e9
}

proof fn sizes_add(x: F32, y: F32, z: F32, m: Int, n: Int, l: Int) {
  require is_size(x, m, 0.9999998), is_size(y, n, 0.9999998), is_size(z, l, 0.9999998)
  require m + n + l <= 8_000_000_000, x <= 5e9, y <= 5e9, z <= 5e9

  claim is_size(x, m, 0.99999)
  claim is_size(x + y, m + n, 0.99999)
  claim is_size(x + y + z, m + n + l, 0.99999)
  claim is_size(x + (y + z), m + n + l, 0.99999)

  cases m > 0, n > 0, l > 0
}

// Whether an allowance is enough for sums of these three weights, which aren't all zero.
spec fn is_allowance(allowance: F32, first: F64, second: F64, third: F64) -> Bool {
  0.0 <= allowance <= 1e15 and F64(allowance) >= 9.4e-7 * (first + second + third)
}

proof fn allowance_is_enough(x: F32, y: F32, m: Int, n: Int, a: Weight, b: Weight, c: Weight) {
  require is_size(x, m, 0.99999), is_size(y, n, 0.99999), a + b + c <= m * n

  claim 0.0 <= slack * x * y <= 1e15
  claim if a + b + c >= 1 { is_allowance(slack * x * y, heft(a), heft(b), heft(c)) }
}

// How much a term of this size can add by the limit.
spec fn gain(size: Weight, limit: Tick) -> F64 { F64(size) * F64(limit) / F64(ticks_per_move) }

// Whether a float is never negative, and is at least a size but for its rounding.
spec fn covers(y: F32, size: Weight, weight: F64) -> Bool {
  1e-3 <= weight <= 1e20
    and 0.0 <= y <= 1e19
    and F64(size) <= 1.00001 * weight
    and F64(size) <= F64(y) + 3.21e-7 * weight
}

proof fn gain_is_close(y: F32, size: Weight, weight: F64, limit: Tick) {
  require covers(y, size, weight)

  claim 0.0 <= gain(size, limit) <= 1.0001 * weight
  claim 0.0 <= y * horizon(limit) <= 2e19
  claim F64(y * horizon(limit)) >= gain(size, limit) - 3.3e-7 * weight
}

proof fn parts_are_close(x: F32, exact: Int, weight: F64) {
  require is_close(x, exact, weight)

  claim covers(x.abs(), size_of(exact), weight)
  claim covers(greater(x, 0.0), max(exact, 0), weight)
}

proof fn miss_is_small(start: F32, length: F32, most: F64, weight: F64) {
  require 1e-3 <= weight <= 2e21,
    0.0 <= most <= 2.0 * weight,
    start.abs() <= 1e19,
    length.abs() <= 1e19
  require F64(start).abs() + F64(length).abs() <= weight
  require F64(start) <= most or F64(start) + F64(length) <= most
  require F64(start) >= -most or F64(start) + F64(length) >= -most

  claim miss(start, length).abs() <= 1e20
  claim F64(miss(start, length)) <= most + 2e-7 * weight by {
    cases start >= 0.0, length >= 0.0, start + 0.5 * length >= 0.0, miss(start, length) > 0.0
  }
}
