// A quote is the price that the book shows for one stall in one week, whether logged or filled in.
import ./index { Link }
import ./moves
import ./product { Product, Weight }
import ./stall { Sale }
import ./units { Cedis, Price, Week }

// The fields can't be written elsewhere, so no view can be handed a filled-in price without its
// mark.
pub type Quote {
  pub readonly sale: Sale,
  // The week of the real price that a filled-in one was carried from.
  pub readonly filled_from: Week?,
  pub readonly weight: Weight?,
}

pub fn Quote.is_filled(self) -> Bool { @filled_from is not none }

pub fn Quote.per_kilo(self) -> Cedis? {
  claim if result is some(price) { price > 0 }
  claim result == @weight.map(weight => units.per_kilo(@sale.price, weight.grams))

  units.per_kilo(@sale.price, (try @weight).grams)
}

// Returns the level of the product at this position, for each week.
pub fn levels_of(links: [Link], at: Size) -> List<Int> {
  claim result.size == links.size
  claim every week, link in links {
    at < link.strands.size and result[week] == link.strands[at].level
  }

  links.map(link => link.strands[at].level)
}

// Returns the quote of the stall at this position. A missing price is her last real one, moved as
// her product has since. If she's never had one, there's no quote, and not a quote of zero.
pub fn quote(product: Product, at: Size, week: Week, levels: [Int]) -> Quote? {
  require at < product.stalls.size and week < levels.size
  spec logged = product.stalls[at].sale_in(week)

  // A quote is marked as filled in exactly when no price was logged, and is otherwise as logged.
  claim if result is some(found) { found.is_filled() == (logged is none) }
  claim if result is some(found) and logged is some(sale) { found.sale == sale }
  claim (result is not none)
    == (product.stalls[at].is_on_round(week)
      and (logged is not none or product.stalls[at].sale_before(week) is not none))

  // Its weight is one of this product in the very measure that the price is for.
  claim if result is some(found) and found.weight is some(weight) {
    product.stalls[weight.weighed_at].weighed_in(found.sale.measure, weight.week) == weight.grams
  }

  // A filled-in price is her last real one, in that measure, moved as her product has since.
  claim if result is some(found) and logged is none {
    product.stalls[at].sale_before(week) is some((since, last))
      and found.filled_from == since
      and found.sale.measure == last.measure
      and is_carried(last.price, levels[week] - levels[since], found.sale.price)
  }

  // Its weight is the one that was in force at her last real price.
  claim if result is some(found) {
    found.weight == product.weight(at, found.sale.measure, found.filled_from else week)
  }

  stall = product.stalls[at]
  if not stall.is_on_round(week) { return none }
  if stall.sale_in(week) is some(sale) {
    return Quote { sale, filled_from: none, weight: product.weight(at, sale.measure, week) }
  }

  // The product's move already has any shrinking in it, so the weight stays as it was then.
  (since, last) = try stall.sale_before(week)
  Quote {
    sale: Sale { ..last, price: carried(last.price, levels[week] - levels[since]) },
    filled_from: since,
    weight: product.weight(at, last.measure, since),
  }
}

// Whether `filled` is the price moved by this change, to the nearest pesewa that a price can be.
spec fn is_carried(price: Price, change: Int, filled: Price) -> Bool {
  Int.min_value() <= change <= Int.max_value() and {
    exact = F64(price.units) * moves.factor(change)
    (if 1.0 <= exact <= 1e7 { (F64(filled.units) - exact).abs() <= 0.501 })
      and (if exact.round() <= 1.0 { filled == 0.01 })
      and (if exact.round() >= 1e7 { filled == 100_000 })
  }
}

fn carried(price: Price, change: Int) -> Price {
  claim is_carried(price, change, result)

  pesewas = (F64(price.units) * moves.factor(change)).round()
  Cedis.units(pesewas.to_int_clamped(1, 10_000_000))
}

// How much of a week's round has been done.
pub data Coverage { stalls: Int = 0, visited: Int = 0, priced: Int = 0, filled: Int = 0 }

pub fn coverage(products: [Product], week: Week) -> Coverage {
  var counts = Coverage {}
  for product in products {
    for stall in product.stalls {
      if not stall.is_on_round(week) { continue }
      counts.stalls += 1
      if stall.entries.has(week) { counts.visited += 1 }
      if stall.sale_in(week) is not none {
        counts.priced += 1
      } else if stall.sale_before(week) is not none {
        counts.filled += 1
      }
    }
  }

  counts
}
