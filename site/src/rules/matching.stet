// Matches each seller's price with her own last one. These comparisons are all that the index ever
// sees of the stalls, so the gap between one seller's price and another's can't get into it.
import ./product { Product }
import ./stall { Sale, Stall }
import ./units { Grams, Measure, Week }

// What her measure weighed at the earlier sale, and at this one.
pub data Weights { before: Grams, now: Grams, is_borrowed: Bool = false }

// `weights` is none if the measure is the same, and nothing says whether its size has changed.
pub data Comparison { since: Week, before: Sale, now: Sale, weights: Weights? }

pub fn comparisons(product: Product, week: Week) -> List<Comparison> {
  product.stalls.filter_map(stall => compare(product, stall, week))
}

spec fn was_weighed_so(stall: Stall, found: Comparison, weights: Weights, week: Week) -> Bool {
  stall.weighing(found.before.measure, found.since)?.grams == weights.before
    and stall.weighing(found.now.measure, week)?.grams == weights.now
}

// Returns none if she has no price this week, had none before, or has changed to a measure whose
// weight can't be set against the old one's.
pub fn compare(product: Product, stall: Stall, week: Week) -> Comparison? {
  // Both prices are this seller's own, and were really logged.
  claim if result is some(found) {
    found.since < week
      and stall.sale_in(week) == found.now
      and stall.sale_before(week) == (found.since, found.before)
  }

  // A heap's price is never set against a bowl's unless she has had both weighed.
  claim if result is some(found) and found.before.measure != found.now.measure {
    found.weights is some(weights) and was_weighed_so(stall, found, weights, week)
  }

  // A change of size is two weighings of the very measure that she sold by, at one stall.
  claim if result is some(found) and found.before.measure == found.now.measure {
    if found.weights is some(weights) {
      was_weighed_so(stall, found, weights, week)
        or any other in product.stalls { was_weighed_so(other, found, weights, week) }
    }
  }

  // Nobody who can be compared is left out.
  claim if stall.is_on_round(week)
      and stall.sale_in(week) is some(now)
      and stall.sale_before(week) is some((_, before))
      and before.measure == now.measure {
    result is not none
  }

  if not stall.is_on_round(week) { return none }
  now = try stall.sale_in(week)
  (since, before) = try stall.sale_before(week)
  weights = if before.measure == now.measure {
    resizing(product, stall, now.measure, since, week)
  } else {
    some(try weights_at(stall, before.measure, since, now.measure, week))
  }

  Comparison { since, before, now, weights }
}

// A change of size is always measured at a single stall, since two sellers' heaps may simply be
// different. So a seller's first weighing shows no change, and until then she follows her lender.
fn resizing(product: Product, stall: Stall, measure: Measure, since: Week, week: Week) -> Weights? {
  if stall.has_weighed(measure, week) { return weights_at(stall, measure, since, measure, week) }
  lender = product.stalls[try product.lender(measure, since)]
  Weights { ..try weights_at(lender, measure, since, measure, week), is_borrowed: true }
}

fn weights_at(stall: Stall, earlier: Measure, since: Week, later: Measure, week: Week) -> Weights? {
  before = try stall.weighing(earlier, since)
  now = try stall.weighing(later, week)
  Weights { before: before.grams, now: now.grams }
}
