// Proves that a product's comparisons and weights, in the weeks before `until`, hang only on what
// was written for those weeks. A stall that had no part in them can be there or not.
import ../borrowing { already_in, lenders_change, loans }
import ../going_back { chosen_sale, same_earlier_sale }
import ../matching { borrows_until, compare, comparisons }
import ../product { Product }
import ../stall { Stall }
import ../units { Measure, Week }
import ./dearness { are_alike, are_all_alike }
import ./linking { lent_growth }

pub spec fn stalls_agree(a: Stall, b: Stall, until: Week) -> Bool {
  a.id == b.id and a.joined == b.joined and every week in 0..until {
    a.is_on_round(week) == b.is_on_round(week)
      and a.entries.get(week) == b.entries.get(week)
      and every measure: Measure { a.weighed_in(measure, week) == b.weighed_in(measure, week) }
  }
}

pub spec fn has_no_part(stall: Stall, until: Week) -> Bool {
  every week in 0..until {
    not stall.is_on_round(week)
      and every measure: Measure { stall.weighed_in(measure, week) is none }
  }
}

// Where the item in this position is, once another has been put in at `gap`.
pub spec fn moved(at: Int, gap: Size?) -> Int {
  if gap is some(added) and added <= at { at + 1 } else { at }
}

// Whether they agree stall by stall, but for one more that `b` may have at `gap`.
pub spec fn products_agree(a: Product, b: Product, gap: Size?, until: Week) -> Bool {
  (every week in 0..until { a.spending_in(week) == b.spending_in(week) })
    and (match gap {
      some(at) => at < b.stalls.size == a.stalls.size + 1 and has_no_part(b.stalls[at], until)
      none => a.stalls.size == b.stalls.size
    })
    and every at in 0..a.stalls.size { stalls_agree(a.stalls[at], b.stalls[moved(at, gap)], until) }
}

pub proof fn same_comparisons(a: Product, b: Product, gap: Size?, until: Week, week: Week) {
  require products_agree(a, b, gap, until) and week < until
  claim are_all_alike(comparisons(a, week), comparisons(b, week))

  same_first_comparisons(a, b, gap, until, week, a.stalls.size)
}

pub proof fn same_weight(
  a: Product,
  b: Product,
  gap: Size?,
  until: Week,
  at: Size,
  measure: Measure,
  week: Week,
) {
  require products_agree(a, b, gap, until) and week < until and at < a.stalls.size
  claim match (a.weight(at, measure, week), b.weight(moved(at, gap), measure, week)) {
    (some(one), some(other)) => one.grams == other.grams
      and one.week == other.week
      and moved(one.weighed_at, gap) == other.weighed_at
    (none, none) => true
    else => false
  }

  same_lender(a, b, gap, until, measure, week)
  same_history(a.stalls[at], b.stalls[moved(at, gap)], until)
  if a.lender(measure, week) is some(lender) {
    same_history(a.stalls[lender], b.stalls[moved(lender, gap)], until)
  }
}

pub proof fn same_history(a: Stall, b: Stall, until: Week) {
  require stalls_agree(a, b, until)
  claim every week in 0..until { a.sale_before(week) == b.sale_before(week) }
  claim every measure: Measure {
    every week in 0..until { a.weighing(measure, week) == b.weighing(measure, week) }
  }

  claim every measure: Measure {
    every week in 0..until { a.sale_by(measure, week) == b.sale_by(measure, week) }
  }
}

proof fn same_first_comparisons(
  a: Product,
  b: Product,
  gap: Size?,
  until: Week,
  week: Week,
  count: Size,
) {
  require products_agree(a, b, gap, until) and week < until and count <= a.stalls.size
  claim are_all_alike(
    a.stalls[..count].filter_map(stall => compare(a, stall, week)),
    b.stalls[..moved(count, gap)].filter_map(stall => compare(b, stall, week)),
  )

  if count > 0 {
    same_first_comparisons(a, b, gap, until, week, count - 1)
    same_comparison(a, b, gap, until, count - 1, week)
  }

  // The extra stall wasn't on the round, so it adds nothing to the list.
  if gap == count { prove compare(b, b.stalls[count], week) is none }
}

proof fn same_comparison(a: Product, b: Product, gap: Size?, until: Week, at: Size, week: Week) {
  require products_agree(a, b, gap, until) and week < until and at < a.stalls.size
  claim match (compare(a, a.stalls[at], week), compare(b, b.stalls[moved(at, gap)], week)) {
    (some(one), some(other)) => are_alike(one, other)
    (none, none) => true
    else => false
  }

  (hers, same) = (a.stalls[at], b.stalls[moved(at, gap)])
  same_history(hers, same, until)
  if hers.sale_in(week) is some(now) { same_earlier_sale(hers, same, now.measure, week) }
  if compare(a, hers, week) is some(one) and compare(b, same, week) is some(other) {
    prove one.since == other.since
    measure = one.now.measure
    own_from = borrows_until(hers, measure, one.since, week)
    prove own_from == borrows_until(same, measure, one.since, week)
    same_loans(a, b, gap, until, at, measure, one.since, own_from)
    prove one.weights == other.weights and lent_growth(one.loans) == lent_growth(other.loans)
  }
}

proof fn same_loans(
  a: Product,
  b: Product,
  gap: Size?,
  until: Week,
  at: Size,
  measure: Measure,
  since: Week,
  week: Week,
) {
  require products_agree(a, b, gap, until) and since <= week < until and at < a.stalls.size
  claim lent_growth(loans(a, a.stalls[at], measure, since, week))
    == lent_growth(loans(b, b.stalls[moved(at, gap)], measure, since, week))

  if since < week {
    same_loans(a, b, gap, until, at, measure, since, week - 1)
    same_lenders_change(a, b, gap, until, measure, week)
    same_already_in(a, b, gap, until, at, measure, week - 1)
  }
}

proof fn same_lender(
  a: Product,
  b: Product,
  gap: Size?,
  until: Week,
  measure: Measure,
  week: Week,
) {
  require products_agree(a, b, gap, until) and week < until
  claim match a.lender(measure, week) {
    some(at) => b.lender(measure, week) == moved(at, gap)
    none => b.lender(measure, week) is none
  }

  prove every at in 0..a.stalls.size {
    a.stalls[at].weighing(measure, week) == b.stalls[moved(at, gap)].weighing(measure, week)
  }

  if b.lender(measure, week) is some(at) {
    was = if gap is some(added) and added < at { at - 1 } else { at }
    prove moved(was, gap) == at and a.stalls[was].has_weighed(measure, week)
  }
}

proof fn same_finding(a: Stall, b: Stall, until: Week, measure: Measure, week: Week) {
  require stalls_agree(a, b, until) and week < until
  claim a.found_change(measure, week) == b.found_change(measure, week)
}

proof fn same_lenders_change(
  a: Product,
  b: Product,
  gap: Size?,
  until: Week,
  measure: Measure,
  week: Week,
) {
  require products_agree(a, b, gap, until) and 0 < week < until
  claim match (lenders_change(a, measure, week), lenders_change(b, measure, week)) {
    (some(one), some(other)) => one.before == other.before and one.now == other.now
    (none, none) => true
    else => false
  }

  same_lender(a, b, gap, until, measure, week - 1)
  if a.lender(measure, week - 1) is some(at) {
    same_history(a.stalls[at], b.stalls[moved(at, gap)], until)
  }
}

proof fn same_findings(
  a: Product,
  b: Product,
  gap: Size?,
  until: Week,
  measure: Measure,
  week: Week,
) {
  require products_agree(a, b, gap, until) and week < until
  claim a.found_change(measure, week) == b.found_change(measure, week)

  prove every at in 0..a.stalls.size {
    a.stalls[at].found_change(measure, week) == b.stalls[moved(at, gap)].found_change(measure, week)
  } by {
    same_finding(a.stalls[at], b.stalls[moved(at, gap)], until, measure, week)
  }

  prove every at in 0..b.stalls.size {
    if b.stalls[at].found_change(measure, week) { a.found_change(measure, week) }
  } by {
    if gap != at {
      was = if gap is some(added) and added < at { at - 1 } else { at }
      prove a.stalls[was].found_change(measure, week) == b.stalls[at].found_change(measure, week)
    }
  }
}

proof fn same_already_in(
  a: Product,
  b: Product,
  gap: Size?,
  until: Week,
  at: Size,
  measure: Measure,
  week: Week,
) {
  require products_agree(a, b, gap, until) and week < until and at < a.stalls.size
  claim already_in(a, a.stalls[at], measure, week)
    == already_in(b, b.stalls[moved(at, gap)], measure, week)

  if week > 0 {
    (hers, same) = (a.stalls[at], b.stalls[moved(at, gap)])
    same_already_in(a, b, gap, until, at, measure, week - 1)
    same_history(hers, same, until)
    same_findings(a, b, gap, until, measure, week)
    same_lenders_change(a, b, gap, until, measure, week)
  }
}
