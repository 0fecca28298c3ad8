// Proofs that a rational root, in lowest terms, is no larger than its quadratic's coefficients, and
// that what's canceled from an irrational one divides it evenly.

part of forms

spec fn is_root(a: Int, b: Int, c: Int, n: Int, d: Int) -> Bool {
  a * n * n + b * n * d + c * d * d == 0
}

// How the two numbers in a step of Euclid's algorithm make up the two that it began with.
spec data Mix { p: Int, q: Int, r: Int, s: Int }

spec fn Mix.gives(self, numerator: Int, denominator: Int, common: Int, rest: Int) -> Bool {
  opaque

  numerator == @p * common + @q * rest
    and denominator == @r * common + @s * rest
    and (@p * @s - @q * @r == 1 or @p * @s - @q * @r == -1)
}

spec fn Mix.after(self, quotient: Int) -> Mix {
  Mix { p: @p * quotient + @q, q: @p, r: @r * quotient + @s, s: @r }
}

proof fn Mix.ends(self, of: Quadratic, numerator: Int, denominator: Int, common: Int) {
  require common > 0, denominator > 0, @gives(numerator, denominator, common, 0)
  require of.a > 0, is_root(of.a, of.b, of.c, numerator, denominator)

  claim numerator / common == @p and denominator / common == @r
  claim @p * denominator == numerator * @r
  claim 0 < @r <= of.a and size_of(@p) <= max(size_of(of.b), size_of(of.c))

  (a, b, c, n, d) = (of.a, of.b, of.c, @p, @r)
  prove numerator == n * common and denominator == d * common and d > 0
  (x, y) = if n * @s - @q * d == 1 { (@s, -@q) } else { (-@s, @q) }
  divides(c, b, a, d, n, y, x)
  divides(a, b, c, n, d, x, y)
  if c == 0 and n != 0 { signs_multiply(n, a * n + b * d) }
}

spec fn size_of(n: Int) -> Int { max(n, -n) }

// The numerator of a root that's in lowest terms divides the constant term.
proof fn divides(a: Int, b: Int, c: Int, n: Int, d: Int, x: Int, y: Int) {
  require is_root(a, b, c, n, d), x * n + y * d == 1

  claim c == 0 or size_of(n) <= size_of(c)

  times = c * x * x * n + 2 * c * x * y * d - y * y * (a * n + b * d)
  multiple_is_larger(n, times, c)
}

proof fn multiple_is_larger(n: Int, times: Int, product: Int) {
  require product == n * times

  claim product == 0 or size_of(n) <= size_of(product)
}

// A divisor of b whose square divides 4a leaves no remainder in any part of the school formula.
proof fn cancels_evenly(a: Int, b: Int, c: Int, square_root: Int, factor: Int) {
  require square_root > 0, a % (square_root * square_root) == 0
  require factor > 0, b % factor == 0, 2 * square_root % factor == 0

  claim 2 * a % factor == 0 and (b * b - 4 * a * c) % (factor * factor) == 0
}
