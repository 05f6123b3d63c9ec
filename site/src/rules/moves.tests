// The proofs take `change` for a logarithm and `factor` for its inverse, which only tests can show.
import ./index { points }

// A price in pesewas, or a weight in grams.
type Amount = Int where 1 <= it <= 10_000_000

test "a change turns the one amount into the other" (from: Amount, to: Amount) {
  expect (F64(from) * factor(change(from, to)) / F64(to)).is_near(1.0, 1e-9)
}

test "lowest terms make no difference to a change" (from: Amount, to: Amount) {
  plain = ((F64(max(from, to)) / F64(min(from, to))).ln() * 1e9).round()
  expect F64(change(from, to).abs()) == plain
}

test "even one pesewa on the dearest price is a change" {
  expect change(9_999_999, 10_000_000) == 100 and change(10_000_000, 9_999_999) == -100
}

test "the published figure is the nearest hundredth" (from: Amount, to: Amount) {
  exact = 10_000.0 * F64(to) / F64(from)
  expect (F64(points(change(from, to)).units) - exact).abs() <= 0.5 + exact * 1e-9
}

test "a higher level is never published as a lower figure" (level: Int, rise: u32) {
  expect points(level) <= points(level.checked_add(rise) else Int.max_value())
}
