// Chooses the measures that are most in need of the scale.
import ./book { Book, Place }
import ./product { Product }
import ./stall { Entry, Stall, Weighing }
import ./units { Grams, Measure, Name, Week }

pub const stale_after_weeks = 4

// A neighbour's measure has to change by this much before it casts doubt on hers.
const telling_percent = 5

// The cases are in order of urgency.
pub type Reason =
  | no_weight
  | neighbour_changed(seller: Name, before: Grams, now: Grams)
  | only_borrowed
  | stale

// `weeks` is how long she's gone without a weighing, and `stake` is her part of the household's
// spending, in pesewas.
pub data Need {
  key place: Place,
  product: Name,
  seller: Name,
  measure: Measure,
  reason: Reason,
  weeks: Int,
  stake: Int,
}

table urgency(reason: Reason) -> Int {
  :no_weight                  => 3
  :neighbour_changed(_, _, _) => 2
  :only_borrowed              => 1
  :stale                      => 0
}

spec fn rank(reason: Reason) -> Int {
  match reason {
    :no_weight => 1
    :neighbour_changed(_, _, _) => 2
    :only_borrowed => 3
    :stale => 4
  }
}

spec fn may_come_before(a: Need, b: Need) -> Bool {
  rank(a.reason) < rank(b.reason)
    or (rank(a.reason) == rank(b.reason) and a.stake * (a.weeks + 1) >= b.stake * (b.weeks + 1))
}

// Returns the most urgent first. Among equals, the longer and the more that's at stake, the sooner.
pub fn needs(book: Book, week: Week) -> List<Need> {
  // The list has everyone who needs the scale, and nobody else.
  claim is_permutation(
    result,
    book.products.flat_map(product => product.stalls.filter_map(it => need(product, it, week))),
  )

  claim every later in 0..result.size {
    every earlier in 0..later { may_come_before(result[earlier], result[later]) }
  }

  book.products
    .flat_map(product => product.stalls.filter_map(stall => need(product, stall, week)))
    .sorted_by(it => (-urgency(it.reason), -it.stake * (it.weeks + 1)))
}

// Whether some stall's measure has changed by 5% or more since the week of her weighing.
spec fn is_doubted(product: Product, measure: Measure, since: Week, week: Week) -> Bool {
  any other in product.stalls {
    (other.weighing(measure, since) else other.first_weighing(measure)) is some(before)
      and other.weighing(measure, week) is some(now)
      and 20 * (now.grams - before.grams).abs() >= before.grams
  }
}

spec fn is_reason(
  given: Reason,
  product: Product,
  measure: Measure,
  own: Weighing?,
  week: Week,
) -> Bool {
  has_lender = any other in product.stalls { other.has_weighed(measure, week) }
  match given {
    :no_weight => own is none and not has_lender
    :neighbour_changed(_, _, _) =>
      own is some(last) and is_doubted(product, measure, last.week, week)
    :only_borrowed => own is none and has_lender
    :stale => own is some(last)
      and week - last.week >= 4
      and not is_doubted(product, measure, last.week, week)
  }
}

fn need(product: Product, stall: Stall, week: Week) -> Need? {
  spec own = stall.weighing(stall.measure_in(week), week)

  // A measure that's on sale is always listed if it has never been weighed, or not for four weeks.
  claim if is_worth_a_visit(stall, week)
      and (own is none or (own is some(last) and week - last.week >= 4)) {
    result is not none
  }

  // So is one that a neighbour's casts doubt on, and no other.
  claim if own is some(last) and week - last.week < 4 {
    (result is not none)
      == (is_worth_a_visit(stall, week)
        and is_doubted(product, stall.measure_in(week), last.week, week))
  }

  // Nobody is sent to weigh what was weighed this week, or to a seller who has gone.
  claim if own?.week == week or not stall.is_on_round(week) { result is none }
  claim if not is_worth_a_visit(stall, week) { result is none }

  // The page writes the weight to this place and measure.
  claim if result is some(found) {
    found.place == Place { product: product.id, stall: stall.id }
      and found.measure == stall.measure_in(week)
  }

  claim if result is some(found) {
    is_reason(found.reason, product, found.measure, own, week)
      and found.weeks == week - (own?.week else stall.joined)
      and found.stake == product.spending_in(week) * 100 / product.stalls_on_round(week).size
  }

  if not is_worth_a_visit(stall, week) { return none }
  measure = stall.measure_in(week)
  last = stall.weighing(measure, week)
  Need {
    place: Place { product: product.id, stall: stall.id },
    product: product.name,
    seller: stall.seller,
    measure,
    reason: try reason(product, measure, last, week),
    weeks: week - (last?.week else stall.joined),
    stake: product.spending_in(week) * 100 / product.stalls.count(other => other.is_on_round(week)),
  }
}

// There's nothing to weigh if she's leaving, or if she had none for sale when she was last visited.
fn is_worth_a_visit(stall: Stall, week: Week) -> Bool {
  spec is_out_of_season = any visit in 0..=week {
    stall.entries.get(visit) == Entry.none_for_sale
      and every later in visit + 1..=week { not stall.entries.has(later) }
  }

  claim result == (stall.is_on_round(week) and not stall.is_leaving(week) and not is_out_of_season)

  if not stall.is_on_round(week) or stall.is_leaving(week) { return false }
  for visit in reverse 0..=week {
    if stall.entries.get(visit) is some(entry) { return entry != :none_for_sale }
  }

  true
}

fn reason(product: Product, measure: Measure, own: Weighing?, week: Week) -> Reason? {
  last = own else {
    return if product.lender(measure, week) is none { :no_weight } else { :only_borrowed }
  }

  for other in product.stalls {
    now = (other.weighing(measure, week) else continue).grams

    // A newcomer's measure may have been weighed only since hers was.
    before =
      (other.weighing(measure, last.week) else other.first_weighing(measure) else continue).grams
    if last.week < week and (now - before).abs() * 100 >= before * telling_percent {
      return :neighbour_changed(other.seller, before, now)
    }
  }

  if week - last.week >= stale_after_weeks { :stale } else { none }
}
