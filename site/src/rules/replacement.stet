// Replaces one seller with another, and proves that the index takes no notice.
import ./book { Book, Place, Refusal, is_same_name, new_stall }
import ./index
import ./matching { comparisons }
import ./product { Product }
import ./proofs/closed_weeks { agree_on_closed_weeks }
import ./proofs/same_past { keeps_the_past, looks_the_same, same_comparisons }
import ./stall { Sale, Stall }
import ./units { Grams, Measure, Name, Week }

pub data Newcomer { seller: Name, sale: Sale, grams: Grams? }

// Puts a newcomer in a seller's place, in the book's latest week.
pub fn replace_seller(edit book: Book, place: Place, newcomer: Newcomer) {
  // Every week's index stays just as it was, whatever she charges and whatever her measure weighs.
  claim index.of(book) == index.of(old book)
  claim if fails { identical(book, old book) }

  claim if succeeds
      and not book.is_closed(book.last_week)
      and (old book).position(place) returns (at, _) {
    agree_on_closed_weeks(old book, book, :stall(at, (old book).products[at].stalls.size))
  }

  // It's accepted whenever it's proper, and the handover does happen.
  claim if (old book).position(place) returns (product_at, stall_at) {
    product = (old book).products[product_at]
    succeeds == is_proper(product, stall_at, newcomer, book.last_week)
      and (fails
        or is_handed_over(product, book.products[product_at], stall_at, newcomer, book.last_week))
  }

  (product_at, stall_at) = book.position(place)
  spec before = book
  hand_over(edit book.products[product_at], stall_at, newcomer, book.last_week)

  // The index sees nothing of the book but this.
  prove every week in 0..=book.last_week {
    index.evidence_in(book, week) == index.evidence_in(before, week)
  }
}

spec fn is_proper(product: Product, at: Size, newcomer: Newcomer, week: Week) -> Bool {
  at < product.stalls.size
    and product.stalls[at].is_on_round(week)
    and every stall in product.stalls { not is_same_name(stall.seller, newcomer.seller) }
}

// She joins with her price, and with no weight but her own of that measure. The old seller is gone
// by next week, and nothing else changes at any stall.
spec fn is_handed_over(
  before: Product,
  after: Product,
  at: Size,
  newcomer: Newcomer,
  week: Week,
) -> Bool {
  at < before.stalls.size
    and after.stalls.size == before.stalls.size + 1
    and after.stalls.last() is some(new)
    and new.seller == newcomer.seller
    and new.is_on_round(week)
    and new.sale_in(week) == newcomer.sale
    and (every measure: Measure {
      every when: Week {
        is_hers = measure == newcomer.sale.measure and when == week
        new.weighed_in(measure, when) == if is_hers { newcomer.grams } else { none }
      }
    })
    and after.stalls[at].left is some(left)
    and week <= left <= week + 1
    and identical(after.stalls[at], Stall { ..before.stalls[at], left: after.stalls[at].left })
    and every other in 0..before.stalls.size {
      other == at or identical(after.stalls[other], before.stalls[other])
    }
}

fn hand_over(edit product: Product, at: Size, newcomer: Newcomer, week: Week) {
  require at < product.stalls.size
  claim if fails { identical(product, old product) }
  claim identical(product, Product { ..old product, stalls: product.stalls })
  claim every when in 0..=week { comparisons(product, when) == comparisons(old product, when) }
  claim succeeds == is_proper(old product, at, newcomer, week)
  claim if succeeds { is_handed_over(old product, product, at, newcomer, week) }

  if not product.stalls[at].is_on_round(week) { fail Refusal.gone }
  var stall = new_stall(product, newcomer.seller, newcomer.sale.measure, week)
  stall.log(week, :sold(newcomer.sale))
  stall.weigh(newcomer.sale.measure, week, newcomer.grams)
  spec before = product
  product.stalls[at].leave(week)
  prove looks_the_same(before.stalls[at], product.stalls[at], week)
  product.stalls.push(stall)

  // The newcomer has no past, so she has nothing to be compared with and was nobody's lender. The
  // old seller keeps every price that was logged. So each comparison is as it was.
  prove keeps_the_past(before, product, week)
  prove every when in 0..=week { comparisons(product, when) == comparisons(before, when) } by {
    same_comparisons(before, product, when)
  }
}
