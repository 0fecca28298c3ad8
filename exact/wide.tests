import big { Integer }
import random

fn plain_comparison(a: i128, b: i128, c: i128, d: i128) -> Int {
  left = Integer.from_i128(a).mul(Integer.from_i128(b))
  left.compare(Integer.from_i128(c).mul(Integer.from_i128(d)))
}

test compare_products {
  2, 6, 3, 4   => 0
  2, -6, -3, 4 => 0
  0, 5, 7, 0   => 0
  -2, 7, -3, 4 => -1
  1, 1, -9, 9  => 1
}

test "carries cross every word" {
  edges: List<Factor> = [0, 1, -1, word - 1, word, -word - 1, max_factor - 1, max_factor]
  for a in edges {
    for b in edges {
      for c in edges {
        for d in edges {
          expect compare_products(a, b, c, d) == plain_comparison(a, b, c, d)
        }
      }
    }
  }
}

test "huge products that are equal, or differ by one, are told apart" (seed: u64) {
  var rng = random.new(seed)
  [p, q, r, s] = List.filled_by(4, _ => i128(rng.next() >> 1)) else panic("there are four")
  expect compare_products(p * q, r * s, p * r, q * s) == 0
  expect compare_products(p * q, p * q, p * q - 1, p * q + 1) == 1
  expect compare_products(-p * q, p * q, 1 - p * q, p * q + 1) == -1
}

test "products compare as big integers do" (a: Factor, b: Factor, c: Factor, d: Factor) {
  expect compare_products(a, b, c, d) == plain_comparison(a, b, c, d)
}
