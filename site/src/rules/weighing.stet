// Enters a weighing, and proves that a seller's first one is only a starting point.
import ./book { Book, Place }
import ./index
import ./matching { comparisons }
import ./product { Product }
import ./proofs/closed_weeks { agree_on_closed_weeks }
import ./proofs/same_past { completes_switch, same_comparisons }
import ./stall { Stall }
import ./units { Grams, Measure, Week }

// Writes a week's weighing of a measure at one stall, or rubs it out.
pub fn enter(edit book: Book, place: Place, measure: Measure, week: Week, grams: Grams?) {
  claim agree_on_closed_weeks(old book, book, :nothing)

  claim if (old book).position(place) returns (product_at, stall_at) {
    fails == (old book).is_closed(week)
      and (fails or book.products[product_at].stalls[stall_at].weighed_in(measure, week) == grams)
  }

  claim if succeeds and (old book).position(place) returns (product_at, stall_at) {
    identical(book, Book { ..old book, products: book.products })
      and identical(
        book.products[product_at].stalls[stall_at],
        with_weight((old book).products[product_at].stalls[stall_at], measure, week, grams),
      )
  }

  // It changes no other weighing, no price and no other product.
  claim if fails { identical(book, old book) }
  claim if (old book).position(place) returns (product_at, stall_at) {
    book.products.size == (old book).products.size and every at, product in (old book).products {
      if at == product_at {
        keeps_all_else(product, book.products[at], stall_at, measure, week)
      } else {
        identical(book.products[at], product)
      }
    }
  }

  // A first weighing leaves that week's index as it was, unless it's for a change of measure.
  claim if (old book).position(place) returns (product_at, stall_at) {
    stall = (old book).products[product_at].stalls[stall_at]
    if week <= book.last_week and is_starting_point(stall, measure, week) {
      has_same_link(book, old book, week)
    }
  }

  book.check_open(week)
  (product_at, stall_at) = book.position(place)
  spec before = book
  weigh(edit book.products[product_at], stall_at, measure, week, grams)
  spec stall = before.products[product_at].stalls[stall_at]
  prove if week <= book.last_week and is_starting_point(stall, measure, week) {
    has_same_link(book, before, week)
  } by {
    index.ignores_later_weeks(book, before, week)
  }
}

pub fn weigh(edit product: Product, at: Size, measure: Measure, week: Week, grams: Grams?) {
  require at < product.stalls.size
  claim identical(product, Product { ..old product, stalls: product.stalls })
  claim product.stalls[at].weighed_in(measure, week) == grams
  claim identical(product.stalls[at], with_weight((old product).stalls[at], measure, week, grams))
  claim keeps_all_else(old product, product, at, measure, week)
  claim if is_starting_point((old product).stalls[at], measure, week) {
    every when in 0..=week { comparisons(product, when) == comparisons(old product, when) }
  }

  spec before = product
  product.stalls[at].weigh(measure, week, grams)

  // She was nobody's lender before this week, and her own comparison doesn't read a first weighing.
  prove if is_starting_point(before.stalls[at], measure, week) {
    every when in 0..=week { comparisons(product, when) == comparisons(before, when) }
  } by {
    prove every when in 0..=week { comparisons(product, when) == comparisons(before, when) } by {
      same_comparisons(before, product, when)
    }
  }
}

// A stall as it's left by typing a weight there.
pub spec fn with_weight(stall: Stall, measure: Measure, week: Week, grams: Grams?) -> Stall {
  var weighed = stall
  weighed.weigh(measure, week, grams)
  weighed
}

// Whether all that differs is this one weighing, at the stall in this position.
spec fn keeps_all_else(
  before: Product,
  after: Product,
  at: Size,
  measure: Measure,
  week: Week,
) -> Bool {
  at < before.stalls.size
    and after.stalls.size == before.stalls.size
    and identical(after.stalls[at], Stall {
      ..before.stalls[at],
      weights: after.stalls[at].weights,
    })
    and (every other in 0..before.stalls.size {
      other == at or identical(after.stalls[other], before.stalls[other])
    })
    and every other: Measure {
      every when: Week {
        (other == measure and when == week)
          or after.stalls[at].weighed_in(other, when) == before.stalls[at].weighed_in(other, when)
      }
    }
}

pub spec fn has_same_link(a: Book, b: Book, week: Week) -> Bool {
  if index.of(a) returns one {
    if index.of(b) returns other { one[week] == other[week] }
  }
}

pub spec fn is_starting_point(stall: Stall, measure: Measure, week: Week) -> Bool {
  (every earlier in 0..week { stall.weighed_in(measure, earlier) is none })
    and not completes_switch(stall, measure, week)
}
