import ../drawn_market { Newcomers, drawn_market }

type Percent = Int where 1 <= it <= 100_000

// The drawn weights are whole tens, so any number of tenths of one is a whole number of grams.
type Tenths = Int where 1 <= it <= 30

test "dearer newcomers with other sizes of measure leave every later week as it would have been" (
  seed: u32,
  price: Percent,
  weight: Tenths,
) {
  dearer = drawn_market(seed, newcomers: Newcomers { price, weight: weight * 10 })
  expect index.of(dearer) == index.of(drawn_market(seed))
}
