// Proves that a week's comparisons give the index the same changes whatever is written later, and
// whatever the scale of each seller's prices and weights. The proofs about closed weeks and about
// dearer sellers both rest on this.
import ../going_back { same_earlier_sale }
import ../matching { Comparison, borrows_until, compare, comparisons }
import ../product { Product }
import ../stall { Stall }
import ../units { Measure, Week }
import ./linking { own_change, tag_change }
import ./pairing { Dearness, has_no_part, moved, scale_cancels, scales }
import ./same_borrowing { same_growth }

// Whether a seller comes, goes, sells and is weighed in the same weeks and measures in two books,
// up to week `last`, and her prices and weights in one are those in the other at this scale.
pub spec fn is_rescaled(a: Stall, b: Stall, dearness: Dearness, last: Week) -> Bool {
  a.id == b.id and a.joined == b.joined and every week in 0..=last {
    a.is_on_round(week) == b.is_on_round(week)
      and a.sale_in(week)?.measure == b.sale_in(week)?.measure
      and scales(dearness.prices, a.sale_in(week)?.price.units, b.sale_in(week)?.price.units)
      and every measure: Measure {
        scales(dearness.weights, a.weighed_in(measure, week), b.weighed_in(measure, week))
      }
  }
}

// Each stall has a scale of its own. One more that `b` may have at `gap` had no part in those
// weeks.
pub spec fn are_rescaled(
  a: Product,
  b: Product,
  gap: Size?,
  sellers: [Dearness],
  last: Week,
) -> Bool {
  sellers.size == a.stalls.size
    and (match gap {
      some(at) => at < b.stalls.size == a.stalls.size + 1 and has_no_part(b.stalls[at], last + 1)
      none => a.stalls.size == b.stalls.size
    })
    and every at in 0..a.stalls.size {
      is_rescaled(a.stalls[at], b.stalls[moved(at, gap)], sellers[at], last)
    }
}

pub spec fn are_alike(a: Comparison, b: Comparison) -> Bool {
  a.seller == b.seller
    and a.since == b.since
    and own_change(a) == own_change(b)
    and tag_change(a) == tag_change(b)
}

pub spec fn are_all_alike(a: [Comparison], b: [Comparison]) -> Bool {
  a.size == b.size and every at in 0..a.size { are_alike(a[at], b[at]) }
}

pub proof fn comparisons_are_alike(
  a: Product,
  b: Product,
  gap: Size?,
  sellers: [Dearness],
  week: Week,
) {
  require are_rescaled(a, b, gap, sellers, week)
  claim are_all_alike(comparisons(a, week), comparisons(b, week))

  first_are_alike(a, b, gap, sellers, week, a.stalls.size)
}

// The rest is the proof. Each comparison sets two amounts of one scale against each other, and the
// scale cancels.

proof fn first_are_alike(
  a: Product,
  b: Product,
  gap: Size?,
  sellers: [Dearness],
  week: Week,
  count: Size,
) {
  require are_rescaled(a, b, gap, sellers, week) and count <= a.stalls.size
  claim are_all_alike(
    a.stalls[..count].filter_map(stall => compare(a, stall, week)),
    b.stalls[..moved(count, gap)].filter_map(stall => compare(b, stall, week)),
  )

  if count > 0 {
    first_are_alike(a, b, gap, sellers, week, count - 1)
    hers_are_alike(a, b, gap, sellers, count - 1, week)
  }

  // The extra stall wasn't on the round, so it adds nothing to the list.
  if gap == count { prove compare(b, b.stalls[count], week) is none }
}

proof fn hers_are_alike(
  a: Product,
  b: Product,
  gap: Size?,
  sellers: [Dearness],
  at: Size,
  week: Week,
) {
  require are_rescaled(a, b, gap, sellers, week) and at < a.stalls.size
  claim match (compare(a, a.stalls[at], week), compare(b, b.stalls[moved(at, gap)], week)) {
    (some(one), some(other)) => are_alike(one, other)
    (none, none) => true
    else => false
  }

  (hers, same) = (a.stalls[at], b.stalls[moved(at, gap)])
  same_history(hers, same, sellers[at], week)
  if hers.sale_in(week) is some(now) { same_earlier_sale(hers, same, now.measure, week) }
  if compare(a, hers, week) is some(one) and compare(b, same, week) is some(other) {
    prove one.since == other.since
    scale_cancels(
      sellers[at].prices,
      one.before.price.units,
      one.now.price.units,
      other.before.price.units,
      other.now.price.units,
    )
    measure = one.now.measure
    own_from = borrows_until(hers, measure, one.since, week)
    prove own_from == borrows_until(same, measure, one.since, week)
    if one.weights is some(own) and other.weights is some(scaled) {
      scale_cancels(sellers[at].weights, own.before, own.now, scaled.before, scaled.now)
    }

    same_growth(a, b, gap, sellers, hers, same, measure, one.since, own_from)
  }
}

proof fn same_history(a: Stall, b: Stall, dearness: Dearness, week: Week) {
  require is_rescaled(a, b, dearness, week)
  claim every when in 0..=week { a.sale_before(when)?.0 == b.sale_before(when)?.0 }
  claim every measure: Measure {
    every when in 0..=week {
      a.has_sold_before(measure, when) == b.has_sold_before(measure, when)
        and a.weighing(measure, when)?.week == b.weighing(measure, when)?.week
        and scales(
          dearness.weights,
          a.weighing(measure, when)?.grams,
          b.weighing(measure, when)?.grams,
        )
    }
  }
}
