// Enters one stall's weighing at the product's other stalls, which is "Use for the others".
import ./book { Book, Place, Refusal }
import ./index
import ./matching { comparisons }
import ./product { Product }
import ./proofs/closed_weeks { agree_on_closed_weeks }
import ./row_measures { Chosen, row_measure }
import ./stall { Stall }
import ./units { Grams, Measure, Name, Week }
import ./weighing { has_same_link, is_starting_point, with_weight }

pub type Outcome = gets_it | has_weight | away | none_for_sale | sells_by(Measure)

pub data Neighbour { seller: Name, outcome: Outcome }

// `others` has the rest of the week's round, in order.
pub data Report { grams: Grams, others: List<Neighbour> }

spec fn is_unweighed(stall: Stall, week: Week) -> Bool {
  every measure: Measure { stall.weighed_in(measure, week) is none }
}

// Whether a weight of this measure is hers to get.
spec fn is_taker(stall: Stall, measure: Measure, week: Week, chosen: Chosen) -> Bool {
  stall.is_on_round(week) and is_unweighed(stall, week) and match stall.entries.get(week) {
    some(:sold(sale)) => sale.measure == measure
    some(:away | :none_for_sale) => false
    none => (chosen.get(stall.id) else stall.measure_in(week)) == measure
  }
}

// Returns none for a seller who isn't on that week's round.
fn outcome_for(stall: Stall, measure: Measure, week: Week, chosen: Chosen) -> Outcome? {
  claim (result is some(:gets_it)) == is_taker(stall, measure, week, chosen)

  if not stall.is_on_round(week) { return none }
  if Measure.all.any(it => stall.weighed_in(it, week) is not none) { return :has_weight }
  if stall.entries.get(week) is some(:away) { return :away }
  if stall.entries.get(week) is some(:none_for_sale) { return :none_for_sale }

  // A weighing applies only to the measure that was weighed.
  hers = row_measure(stall, week, chosen)
  if hers == measure { :gets_it } else { :sells_by(hers) }
}

// Whether the stall has a weight for this measure that somebody would get.
pub fn is_offered(book: Book, place: Place, measure: Measure, week: Week, chosen: Chosen) -> Bool {
  claim result
    == (book.position(place) returns (product_at, stall_at)
      and not book.is_closed(week)
      and book.products[product_at].stalls[stall_at].weighed_in(measure, week) is not none
      and any stall in book.products[product_at].stalls { is_taker(stall, measure, week, chosen) })

  (product_at, stall_at) = book.position(place) catch _ { return false }
  stalls = book.products[product_at].stalls
  not book.is_closed(week)
    and stalls[stall_at].weighed_in(measure, week) is not none
    and stalls.any(stall => outcome_for(stall, measure, week, chosen) is some(:gets_it))
}

pub fn enter(
  edit book: Book,
  place: Place,
  measure: Measure,
  week: Week,
  chosen: Chosen,
) -> Report {
  claim agree_on_closed_weeks(old book, book, :nothing)
  claim if fails { identical(book, old book) }

  // Each seller who is to get it has what typing it would have left, and nothing else changes.
  claim identical(book, Book { ..old book, products: book.products })
  claim if (old book).position(place) returns (product_at, stall_at) {
    weight = (old book).products[product_at].stalls[stall_at].weighed_in(measure, week)
    fails == ((old book).is_closed(week) or weight is none)
      and book.products.size == (old book).products.size
      and every at, product in (old book).products {
        if at == product_at and succeeds {
          weight == result.grams
            and is_handed_out(
              product,
              book.products[at],
              product.stalls.size,
              measure,
              week,
              result.grams,
              chosen,
            )
        } else {
          identical(book.products[at], product)
        }
      }
  }

  // No weight is replaced, no price changes, and no seller has a weight for what she didn't sell
  // by.
  claim every at, product in (old book).products {
    every position, was in product.stalls { is_unharmed(was, book.products[at].stalls[position]) }
  }

  // If it's a first weighing for all who get it, that week's index is as it was.
  claim if (old book).position(place) returns (product_at, _) {
    if week <= book.last_week
        and are_starting_points((old book).products[product_at], measure, week, chosen) {
      has_same_link(book, old book, week)
    }
  }

  book.check_open(week)
  (product_at, stall_at) = book.position(place)
  weight = book.products[product_at].stalls[stall_at].weighed_in(measure, week)
  grams = weight else fail Refusal.weight_is_gone
  spec before = book
  others = hand_out(edit book.products[product_at], stall_at, measure, week, grams, chosen)
  prove if week <= book.last_week
      and are_starting_points(before.products[product_at], measure, week, chosen) {
    has_same_link(book, before, week)
  } by {
    index.ignores_later_weeks(book, before, week)
  }

  Report { grams, others }
}

fn hand_out(
  edit product: Product,
  giver: Size,
  measure: Measure,
  week: Week,
  grams: Grams,
  chosen: Chosen,
) -> List<Neighbour> {
  require giver < product.stalls.size and product.stalls[giver].weighed_in(measure, week) == grams
  claim is_handed_out(old product, product, product.stalls.size, measure, week, grams, chosen)
  claim if are_starting_points(old product, measure, week, chosen) {
    every when in 0..=week { comparisons(product, when) == comparisons(old product, when) }
  }

  spec before = product
  var others = List<Neighbour>()
  for at in 0..product.stalls.size {
    invariant is_handed_out(before, product, at, measure, week, grams, chosen)

    // Each first weighing leaves the comparisons as they were, so all of them together do.
    invariant if are_starting_points(before, measure, week, chosen) {
      every when in 0..=week { comparisons(product, when) == comparisons(before, when) }
    }

    if at == giver { continue }
    outcome = outcome_for(product.stalls[at], measure, week, chosen) else continue
    others.push(Neighbour { seller: product.stalls[at].seller, outcome })
    if outcome is :gets_it { weighing.weigh(edit product, at, measure, week, grams) }
  }

  others
}

// Whether all that differs is this weight, at each of the first `count` stalls that is to get it.
spec fn is_handed_out(
  before: Product,
  after: Product,
  count: Size,
  measure: Measure,
  week: Week,
  grams: Grams,
  chosen: Chosen,
) -> Bool {
  identical(after, Product { ..before, stalls: after.stalls })
    and after.stalls.size == before.stalls.size
    and every at, stall in before.stalls {
      if at < count and is_taker(stall, measure, week, chosen) {
        identical(after.stalls[at], with_weight(stall, measure, week, grams))
      } else {
        identical(after.stalls[at], stall)
      }
    }
}

spec fn is_unharmed(was: Stall, now: Stall) -> Bool {
  identical(now.entries, was.entries) and every measure: Measure {
    every week: Week {
      now.weighed_in(measure, week) == was.weighed_in(measure, week)
        or (was.weighed_in(measure, week) is none
          and if was.sale_in(week) is some(sale) { sale.measure == measure })
    }
  }
}

spec fn are_starting_points(
  product: Product,
  measure: Measure,
  week: Week,
  chosen: Chosen,
) -> Bool {
  every stall in product.stalls {
    if is_taker(stall, measure, week, chosen) { is_starting_point(stall, measure, week) }
  }
}
