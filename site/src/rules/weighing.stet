// Enters a weighing, and proves that a seller's first one is only a starting point.
import ./book { Book, Place }
import ./going_back { chosen_sale, same_earlier_sale }
import ./index
import ./matching { borrows_until, compare, comparisons }
import ./product { Product }
import ./proofs/closed_weeks { share_closed_weeks }
import ./proofs/same_past { has_same_past, keeps_the_past, same_loans }
import ./stall { Stall }
import ./units { Grams, Measure, Week }

// Writes a week's weighing of a measure at one stall, or rubs it out.
pub fn enter(edit book: Book, place: Place, measure: Measure, week: Week, grams: Grams?) {
  claim share_closed_weeks(old book, book, :nothing)

  claim if (old book).position(place) returns (product_at, stall_at) {
    fails == (old book).is_closed(week)
      and (fails or book.products[product_at].stalls[stall_at].weighed_in(measure, week) == grams)
  }

  claim if succeeds and (old book).position(place) returns (product_at, stall_at) {
    identical(book, Book { ..old book, products: book.products })
      and identical(
        book.products[product_at].stalls[stall_at],
        with_weight((old book).products[product_at].stalls[stall_at], measure, week, grams),
      )
  }

  // It changes no other weighing, no price and no other product.
  claim if fails { identical(book, old book) }
  claim if (old book).position(place) returns (product_at, stall_at) {
    book.products.size == (old book).products.size and every at, product in (old book).products {
      if at == product_at {
        keeps_all_else(product, book.products[at], stall_at, measure, week)
      } else {
        identical(book.products[at], product)
      }
    }
  }

  // A first weighing leaves that week's index as it was, unless it's for a change of measure.
  claim if (old book).position(place) returns (product_at, stall_at) {
    stall = (old book).products[product_at].stalls[stall_at]
    if week <= book.last_week and is_starting_point(stall, measure, week) {
      has_same_link(book, old book, week)
    }
  }

  book.check_open(week)
  (product_at, stall_at) = book.position(place)
  spec before = book
  weigh(edit book.products[product_at], stall_at, measure, week, grams)
  spec stall = before.products[product_at].stalls[stall_at]
  prove if week <= book.last_week and is_starting_point(stall, measure, week) {
    has_same_link(book, before, week)
  } by {
    index.ignores_later_weeks(book, before, week)
  }
}

pub fn weigh(edit product: Product, at: Size, measure: Measure, week: Week, grams: Grams?) {
  require at < product.stalls.size
  claim identical(product, Product { ..old product, stalls: product.stalls })
  claim product.stalls[at].weighed_in(measure, week) == grams
  claim identical(product.stalls[at], with_weight((old product).stalls[at], measure, week, grams))
  claim keeps_all_else(old product, product, at, measure, week)
  claim if is_starting_point((old product).stalls[at], measure, week) {
    every when in 0..=week { comparisons(product, when) == comparisons(old product, when) }
  }

  spec before = product
  product.stalls[at].weigh(measure, week, grams)
  prove if is_starting_point(before.stalls[at], measure, week) {
    every when in 0..=week { comparisons(product, when) == comparisons(before, when) }
  } by {
    prove every when in 0..=week { comparisons(product, when) == comparisons(before, when) } by {
      same_comparisons(before, product, at, measure, week, when)
    }
  }
}

// A stall as it's left by typing a weight there.
pub spec fn with_weight(stall: Stall, measure: Measure, week: Week, grams: Grams?) -> Stall {
  var weighed = stall
  weighed.weigh(measure, week, grams)
  weighed
}

// Whether all that differs is this one weighing, at the stall in this position.
spec fn keeps_all_else(
  before: Product,
  after: Product,
  at: Size,
  measure: Measure,
  week: Week,
) -> Bool {
  at < before.stalls.size
    and after.stalls.size == before.stalls.size
    and identical(after.stalls[at], Stall {
      ..before.stalls[at],
      weights: after.stalls[at].weights,
    })
    and (every other in 0..before.stalls.size {
      other == at or identical(after.stalls[other], before.stalls[other])
    })
    and every other: Measure {
      every when: Week {
        (other == measure and when == week)
          or after.stalls[at].weighed_in(other, when) == before.stalls[at].weighed_in(other, when)
      }
    }
}

pub spec fn has_same_link(a: Book, b: Book, week: Week) -> Bool {
  if index.of(a) returns one {
    if index.of(b) returns other { one[week] == other[week] }
  }
}

pub spec fn is_starting_point(stall: Stall, measure: Measure, week: Week) -> Bool {
  (every earlier in 0..week { stall.weighed_in(measure, earlier) is none })
    and not completes_switch(stall, measure, week)
}

// Whether she has just changed to this measure, from one that she had had weighed.
spec fn completes_switch(stall: Stall, measure: Measure, week: Week) -> Bool {
  stall.sale_in(week)?.measure == measure
    and stall.sale_before(week) is some((since, before))
    and before.measure != measure
    and stall.has_weighed(before.measure, since)
}

// The rest is the proof. She was nobody's lender before this week, and her own comparison doesn't
// read her first weighing. So each comparison is as it was.

// Whether all that differs is a first weighing, at the stall in this position.
spec fn is_weighed_first(
  before: Product,
  after: Product,
  at: Size,
  measure: Measure,
  week: Week,
) -> Bool {
  keeps_all_else(before, after, at, measure, week)
    and is_starting_point(before.stalls[at], measure, week)
}

proof fn same_comparison(
  before: Product,
  after: Product,
  at: Size,
  measure: Measure,
  week: Week,
  seller: Size,
  when: Week,
) {
  require is_weighed_first(before, after, at, measure, week)
    and seller < before.stalls.size
    and when <= week
  claim compare(after, after.stalls[seller], when) == compare(before, before.stalls[seller], when)

  prove every other: Measure {
    every earlier: Week {
      if earlier < week or other != measure {
        after.stalls[at].weighing(other, earlier) == before.stalls[at].weighing(other, earlier)
      }
    }
  }

  prove has_same_past(before.stalls[at], after.stalls[at], when)
  prove before.stalls[seller].sale_before(when) == after.stalls[seller].sale_before(when)

  if before.stalls[seller].sale_in(when) is some(now) {
    same_earlier_sale(before.stalls[seller], after.stalls[seller], now.measure, when)
    prove chosen_sale(before.stalls[seller], now.measure, when)
      == chosen_sale(after.stalls[seller], now.measure, when)
    if chosen_sale(before.stalls[seller], now.measure, when) is some((since, sale)) {
      until = borrows_until(before.stalls[seller], sale.measure, since, when)
      prove until == borrows_until(after.stalls[seller], sale.measure, since, when)
      if since < until {
        same_loans(before, after, seller, sale.measure, since, until, when)
      }
    }
  }
}

proof fn same_comparisons(
  before: Product,
  after: Product,
  at: Size,
  measure: Measure,
  week: Week,
  when: Week,
) {
  require is_weighed_first(before, after, at, measure, week) and when <= week
  claim comparisons(after, when) == comparisons(before, when)

  prove every seller in 0..before.stalls.size {
    compare(after, after.stalls[seller], when) == compare(before, before.stalls[seller], when)
  } by {
    same_comparison(before, after, at, measure, week, seller, when)
  }

  prove every count in 0..=before.stalls.size {
    after.stalls[..count].filter_map(stall => compare(after, stall, when))
      == before.stalls[..count].filter_map(stall => compare(before, stall, when))
  }

  // The longest of those beginnings is the whole list.
  spec all = before.stalls.size
  prove comparisons(after, when) == after.stalls[..all].filter_map(it => compare(after, it, when))
}
