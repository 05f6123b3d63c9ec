// Proves that a product's comparisons and weights, in the weeks before `until`, hang only on what
// was written for those weeks. A stall that had no part in them can be there or not.
import ../matching { comparisons }
import ../product { Product }
import ../stall { Stall }
import ../units { Measure, Week }
import ./alike_comparisons { are_all_alike, comparisons_are_alike }
import ./pairing { has_no_part, moved, unscaled }
import ./same_borrowing { same_lender }

pub spec fn stalls_agree(a: Stall, b: Stall, until: Week) -> Bool {
  a.id == b.id and a.joined == b.joined and every week in 0..until {
    a.is_on_round(week) == b.is_on_round(week)
      and a.entries.get(week) == b.entries.get(week)
      and every measure: Measure { a.weighed_in(measure, week) == b.weighed_in(measure, week) }
  }
}

// Whether they agree stall by stall, but for one more that `b` may have at `gap`.
pub spec fn products_agree(a: Product, b: Product, gap: Size?, until: Week) -> Bool {
  (every week in 0..until { a.spending_in(week) == b.spending_in(week) })
    and (match gap {
      some(at) => at < b.stalls.size == a.stalls.size + 1 and has_no_part(b.stalls[at], until)
      none => a.stalls.size == b.stalls.size
    })
    and every at in 0..a.stalls.size { stalls_agree(a.stalls[at], b.stalls[moved(at, gap)], until) }
}

pub proof fn early_comparisons_are_alike(
  a: Product,
  b: Product,
  gap: Size?,
  until: Week,
  week: Week,
) {
  require products_agree(a, b, gap, until) and week < until
  claim are_all_alike(comparisons(a, week), comparisons(b, week))

  comparisons_are_alike(a, b, gap, unscaled(a.stalls.size), week)
}

pub proof fn same_weight(
  a: Product,
  b: Product,
  gap: Size?,
  until: Week,
  at: Size,
  measure: Measure,
  week: Week,
) {
  require products_agree(a, b, gap, until) and week < until and at < a.stalls.size
  claim match (a.weight(at, measure, week), b.weight(moved(at, gap), measure, week)) {
    (some(one), some(other)) => one.grams == other.grams
      and one.week == other.week
      and moved(one.weighed_at, gap) == other.weighed_at
    (none, none) => true
    else => false
  }

  same_lender(a, b, gap, measure, week)
}

pub proof fn same_notes(a: Stall, b: Stall, until: Week) {
  require stalls_agree(a, b, until)
  claim every week in 0..until { a.sale_before(week) == b.sale_before(week) }
  claim every measure: Measure {
    every week in 0..until { a.weighing(measure, week) == b.weighing(measure, week) }
  }

  claim every measure: Measure {
    every week in 0..until { a.sale_by(measure, week) == b.sale_by(measure, week) }
  }
}
