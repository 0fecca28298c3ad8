import random
import ../tests/surds { Surd, integer, roots_of }

fn plain_roots(f: Quadratic) -> List<Surd> { roots_of(integer(f.a), integer(f.b), integer(f.c)) }

fn all_roots(f: Quadratic) -> List<Root> { Side.all.filter_map(side => f.root(side)) }

// Checks all that can be asked of f's roots about g.
fn check_pair(f: Quadratic, g: Quadratic) {
  plain = plain_roots(f)
  others = plain_roots(g)
  expect all_roots(f).size == plain.size
  for i, root in all_roots(f) {
    t = plain[i]
    value = t.scaled(integer(g.a)).plus(integer(g.b)).mul(t).plus(integer(g.c))
    expect root.sign_of(g) == value.sign()
    for j, other in all_roots(g) { expect root.compare(other) == t.compare(others[j]) }
  }
}

fn larger_root(a: Coefficient, b: Coefficient, c: Constant) -> Root {
  Quadratic { a, b, c }.root(:larger) else panic("it has two roots")
}

test "one number compares equal in any of its forms" {
  expect larger_root(2, 0, -1).compare(larger_root(-14, 0, 7)) == 0
  expect larger_root(6, -1, -1).compare(Root.of_fraction(3, 6)) == 0
  expect larger_root(6, -1, -1).compare(larger_root(2, 9, -5)) == 0
}

test "a root is told from the closest fractions that fit" {
  // Ratios of Fibonacci numbers fall on each side of the golden ratio in turn.
  golden = larger_root(1, -1, -1)
  var low = 1, high = 2, expected = -1
  while high <= 4_000_000_000_000_000_000 {
    expect golden.compare(Root.of_fraction(high, low)) == expected
    expect Root.of_fraction(high, low).compare(golden) == -expected
    (low, high, expected) = (high, low + high, -expected)
  }
}

test "the largest coefficients agree with the model" {
  var extremes = List<Quadratic>()
  for a in [-max_coefficient, 0, 1, max_coefficient - 1] {
    for b in [-max_coefficient, max_coefficient] {
      for c in [-max_constant, max_constant] { extremes.push(Quadratic { a, b, c }) }
    }
  }

  for f in extremes {
    for g in extremes { check_pair(f, g) }
  }
}

fn random_quadratic(edit rng: random.Rng, limit: Int) -> Quadratic {
  Quadratic {
    a: rng.between(-limit, limit),
    b: rng.between(-limit, limit),
    c: rng.between(-limit, limit),
  }
}

test "small quadratics, which often share roots, agree with the model" (seed: u64) {
  var rng = random.new(seed)
  for _ in 0..10 {
    check_pair(random_quadratic(edit rng, 3), random_quadratic(edit rng, 3))
  }
}

test "huge quadratics that barely differ agree with the model" (seed: u64) {
  var rng = random.new(seed)
  f = random_quadratic(edit rng, max_constant - 1)
  nudge = random_quadratic(edit rng, 1)
  check_pair(f, Quadratic { a: f.a + nudge.a, b: f.b + nudge.b, c: f.c + nudge.c })
}

test "any quadratics agree with the model" (f: Quadratic, g: Quadratic) { check_pair(f, g) }

test "an estimate keeps its digits when the root is tiny" {
  expect larger_root(1, 1_000_000_000_000_000_000, -1).estimate().is_near(1e-18, 1e-32)
  expect larger_root(2, 0, -1).estimate().is_near(F64(0.5).sqrt(), 1e-15)
}
