// Finds the measure that has lost the most since it was first weighed.
import ./book { Book }
import ./product { Picture, Product }
import ./stall { Stall }
import ./units { Grams, Measure, Name, Price, Week }

// `price` is what was asked for the measure in the week that it was weighed, if that's known.
pub data Reading { week: Week, grams: Grams, price: Price? }

pub data Shrinkage {
  product: Name,
  picture: Picture,
  seller: Name,
  measure: Measure,
  first: Reading,
  latest: Reading,
}

// Returns the part of its first weight that's left.
pub fn Shrinkage.fraction(self) -> F64 { F64(@latest.grams) / F64(@first.grams) }

pub fn greatest(book: Book, week: Week) -> Shrinkage? {
  book.products
    .flat_map(product => product.stalls_on_round(week).filter_map(it => of(product, it, week)))
    .min_by(found => found.fraction())
}

fn of(product: Product, stall: Stall, week: Week) -> Shrinkage? {
  measure = stall.measure_in(week)
  first = try reading(stall, measure, try (try stall.weights.get(measure)).keys().min())
  latest = try reading(stall, measure, week)
  if latest.grams >= first.grams { return none }
  Shrinkage {
    product: product.name,
    picture: product.picture,
    seller: stall.seller,
    measure,
    first,
    latest,
  }
}

fn reading(stall: Stall, measure: Measure, week: Week) -> Reading? {
  found = try stall.weighing(measure, week)
  price = if stall.sale_in(found.week) is some(sale) and sale.measure == measure {
    some(sale.price)
  } else {
    none
  }

  Reading { week: found.week, grams: found.grams, price }
}
