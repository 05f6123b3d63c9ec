// Puts a ratio in its lowest terms, so that 20 to 22 and 50 to 55 are provably the same change.

pub type Positive = Int where it > 0

pub fn lowest_terms(top: Positive, bottom: Positive) -> (Int, Int) {
  common = divisor(top, bottom)
  (top / common, bottom / common)
}

// Euclid's greatest common divisor. The proof follows its steps, which it can't do with `Int.gcd`.
fn divisor(a: Positive, b: Int) -> Positive {
  require b >= 0
  decreases b

  if b == 0 { a } else { divisor(b, a % b) }
}

test lowest_terms {
  20, 22        => (10, 11)
  55, 50        => (11, 10)
  7, 7          => (1, 1)
  1, 10_000_000 => (1, 10_000_000)
}

pub proof fn same_terms(a: Positive, b: Positive, c: Positive, d: Positive) {
  require a * d == b * c
  claim lowest_terms(a, b) == lowest_terms(c, d)

  divisors_keep_ratio(a, b, c, d)
  same_quotient(a, divisor(a, b), c, divisor(c, d))
  same_quotient(b, divisor(a, b), d, divisor(c, d))
}

proof fn divisors_keep_ratio(a: Positive, b: Int, c: Positive, d: Int) {
  require 0 <= b <= Int.max_value() and 0 <= d <= Int.max_value() and a * d == b * c
  decreases b
  claim a * divisor(c, d) == c * divisor(a, b)

  if b > 0 {
    // Equal ratios have the same whole part, so what's left of them is equal too.
    same_quotient(a, b, c, d)
    divisors_keep_ratio(b, a % b, d, c % d)
  }
}

proof fn same_quotient(a: Positive, b: Positive, c: Positive, d: Positive) {
  require a * d == b * c
  claim a / b == c / d and (a % b) * d == (c % d) * b

  prove (a / b) * d <= c < (a / b + 1) * d
}
