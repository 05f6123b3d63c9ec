// Matches each seller's price with an earlier one of her own. These comparisons are all that the
// index ever sees of the stalls, so the gap between two sellers' prices can't get into it.
import ./borrowing { Loan }
import ./going_back
import ./product { Product }
import ./stall { Sale, Stall }
import ./units { Grams, Measure, Week }

// What a measure weighed at one stall, before and after.
pub data Weights { before: Grams, now: Grams }

// `seller` is her stall's id. `weights` are from that stall, and `loans` are from her lenders'.
// They're never mixed, since two sellers' heaps may simply be different. With neither, her measure
// counts as unchanged.
pub data Comparison {
  seller: Int,
  since: Week,
  before: Sale,
  now: Sale,
  weights: Weights?,
  loans: List<Loan>,
}

pub fn comparisons(product: Product, week: Week) -> List<Comparison> {
  // Each of the product's sellers who can be compared counts, and counts once.
  claim result.size == product.stalls.count(stall => compare(product, stall, week) is not none)
  claim every stall in product.stalls {
    if compare(product, stall, week) is some(found) { result.has(found) }
  }

  product.stalls.filter_map(stall => compare(product, stall, week))
}

// Returns each week's comparisons. Working each week out afresh would go through every seller's
// whole past again, which is slow in a long book.
pub fn weekly_comparisons(product: Product, last_week: Week) -> List<List<Comparison>> {
  claim result.size == last_week + 1
  claim every week in 0..=last_week { result[week] == comparisons(product, week) }

  breaks = product.stalls.map(stall => going_back.last_breaks(stall, last_week))
  List.filled_by(last_week + 1, week => comparisons_given(product, week, breaks))
}

fn comparisons_given(product: Product, week: Week, breaks: [List<Int>]) -> List<Comparison> {
  proved require breaks.size == product.stalls.size and every at, stall in product.stalls {
    week < breaks[at].size and breaks[at][week] == going_back.last_break(stall, week)
  }

  claim result == comparisons(product, week)

  var all = List<Comparison>()
  for at, stall in product.stalls {
    invariant all == product.stalls[..at].filter_map(it => compare(product, it, week))

    if compare_given(product, stall, week, breaks[at][week]) is some(found) { all.push(found) }
  }

  all
}

spec fn was_weighed_so(
  stall: Stall,
  found: Comparison,
  weights: Weights,
  from: Week,
  to: Week,
) -> Bool {
  stall.weighing(found.before.measure, from)?.grams == weights.before
    and stall.weighing(found.now.measure, to)?.grams == weights.now
}

// Returns none if she has no price this week, had none before, or has changed to a measure that's
// new to her, and whose weight can't be set against the old one's.
pub fn compare(product: Product, stall: Stall, week: Week) -> Comparison? {
  // Both prices are this seller's own, and were really logged. The earlier is her last in this
  // measure, or else her last of all.
  claim if result is some(found) {
    found.seller == stall.id
      and found.since < week
      and stall.sale_in(week) == found.now
      and if found.before.measure == found.now.measure {
        stall.sale_by(found.now.measure, week) == (found.since, found.before)
      } else {
        stall.sale_before(week) == (found.since, found.before)
      }
  }

  // A heap's price is never set against a bowl's unless she has had both weighed.
  claim if result is some(found) and found.before.measure != found.now.measure {
    found.weights is some(weights)
      and was_weighed_so(stall, found, weights, found.since, week)
      and found.loans.is_empty()
  }

  // A change of size is two weighings of the very measure that she sold by, at one stall. Her own
  // takes over in the week where her lender's ends.
  claim if result is some(found) and found.before.measure == found.now.measure {
    until = borrows_until(stall, found.now.measure, found.since, week)
    (if found.weights is some(weights) { was_weighed_so(stall, found, weights, until, week) })
      and every loan in found.loans {
        when = loan.change.now.week
        found.since < when <= until
          and if loan.followed() is some(weights) {
            any other in product.stalls { was_weighed_so(other, found, weights, when - 1, when) }
          }
      }
  }

  // A lender's change never reaches into the weeks that her own weighings speak for.
  claim if result is some(found) {
    every loan in found.loans {
      not stall.has_weighed(found.now.measure, loan.change.now.week - 1)
    }
  }

  // No weighing is passed over. Her own count from the week after the first, and until then she's
  // offered her lenders' changes.
  claim if result is some(found) and found.before.measure == found.now.measure {
    measure = found.now.measure
    until = borrows_until(stall, measure, found.since, week)
    (found.weights is not none) == stall.has_weighed(measure, week - 1)
      and found.loans == borrowing.loans(product, stall, measure, found.since, until)
  }

  // No spell in another measure cuts her off from her own past.
  claim if stall.is_on_round(week) and stall.sale_in(week) is some(now) {
    if stall.has_sold_before(now.measure, week) { result is not none }
  }

  // Nobody who can be compared is left out, and nobody else gets in.
  claim (result is not none)
    == (stall.is_on_round(week)
      and stall.sale_in(week) is some(now)
      and stall.sale_before(week) is some((since, before))
      and (stall.has_sold_before(now.measure, week)
        or (stall.has_weighed(before.measure, since) and stall.has_weighed(now.measure, week))))

  compare_given(product, stall, week, going_back.last_breaks(stall, week)[week])
}

// `broken_in` is the week of her last break.
fn compare_given(product: Product, stall: Stall, week: Week, broken_in: Int) -> Comparison? {
  if not stall.is_on_round(week) { return none }
  now = try stall.sale_in(week)
  (since, before) = try going_back.earlier_sale(stall, now.measure, week, broken_in)
  if before.measure != now.measure {
    weights = try weights_at(stall, before.measure, since, now.measure, week)
    return Comparison { seller: stall.id, since, before, now, weights, loans: [] }
  }

  // She follows her lender up to her first weighing, and her own weighings count from there.
  measure = now.measure
  own_from = borrows_until(stall, measure, since, week)
  weights = if own_from < week { weights_at(stall, measure, own_from, measure, week) } else { none }
  loans = borrowing.loans(product, stall, measure, since, own_from)
  Comparison { seller: stall.id, since, before, now, weights, loans }
}

// Returns the first of these weeks in which she has a weight of her own, or else the last of them.
pub fn borrows_until(stall: Stall, measure: Measure, since: Week, week: Week) -> Week {
  require since <= week
  claim since <= result <= week and (result == week or stall.has_weighed(measure, result))
  claim every earlier in since..result { not stall.has_weighed(measure, earlier) }

  for when in since..week {
    if stall.has_weighed(measure, when) { return when }
  }

  week
}

fn weights_at(stall: Stall, earlier: Measure, since: Week, later: Measure, week: Week) -> Weights? {
  before = try stall.weighing(earlier, since)
  now = try stall.weighing(later, week)
  Weights { before: before.grams, now: now.grams }
}
