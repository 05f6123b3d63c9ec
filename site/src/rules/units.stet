// The quantities that a collector writes down, and the limits on each.

pub type Cedis = Decimal(2)

// The least price is one pesewa, so nothing in the book can cost zero.
pub type Price = Cedis where 0.01 <= it <= 100_000

// The heaviest measure in a market is a maxi bag, at a little over 100 kg.
pub type Grams = Int where 1 <= it <= 200_000

// Weeks count from 0, and are shown counting from 1. One book holds about ten years of them.
pub const last_possible_week = 519
pub type Week = Int where 0 <= it <= last_possible_week

pub type Name = Text where not it.is_blank()

pub table Measure | label: Str {
  heap            | "heap"
  small_heap      | "small heap"
  bowl            | "bowl"
  small_bowl      | "small bowl"
  olonka          | "olonka"
  margarine_tin   | "margarine tin"
  milk_tin        | "milk tin"
  paint_bucket    | "paint bucket"
  basket          | "basket"
  bag             | "bag"
  bunch           | "bunch"
  tuber           | "tuber"
  piece           | "piece"
  bottle          | "bottle"
  crate           | "crate"
}

// Returns the price of a kilogram, to the nearest pesewa but never less than one.
pub fn per_kilo(price: Price, grams: Grams) -> Cedis {
  claim result > 0
  claim if price.units * 1000 < grams {
    result == 0.01
  } else {
    (result.units * grams - price.units * 1000).abs() * 2 <= grams
  }

  Cedis.units(max(1, (price.units * 2000 + grams) / (2 * grams)))
}

expect per_kilo(20, 800) == 25
expect per_kilo(20, 300) == 66.67
expect per_kilo(0.01, 200_000) == 0.01
