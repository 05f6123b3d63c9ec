// Proves what borrowing hangs on: the weighings, who was on the round to lend them, and the week of
// the borrower's first price. Every proof about two books goes through this one, so it's the one to
// mend when borrowing.stet changes.
import ../borrowing { already_in, lenders_change, loan, loans }
import ../product { Product }
import ../stall { Stall }
import ../units { Measure, Week }
import ./linking { lent_growth }
import ./pairing { Dearness, Scale, moved, scale_cancels, scales, unscaled }

// Whether two stalls had the same to lend before this week, at this scale, and agree on any
// reweighing in it. Until a stall is weighed, nothing else about it matters.
pub spec fn lend_alike(a: Stall, b: Stall, scale: Scale, measure: Measure, week: Week) -> Bool {
  every earlier in 0..week {
    scales(scale, a.weighed_in(measure, earlier), b.weighed_in(measure, earlier))
      and if a.has_weighed(measure, earlier) {
        a.joined == b.joined
          and a.is_on_round(earlier) == b.is_on_round(earlier)
          and scales(scale, a.weighed_in(measure, week), b.weighed_in(measure, week))
      }
  }
}

// The same, stall by stall. One more that `b` may have at `gap` had nothing to lend.
pub spec fn all_lend_alike(
  a: Product,
  b: Product,
  gap: Size?,
  sellers: [Dearness],
  measure: Measure,
  week: Week,
) -> Bool {
  sellers.size == a.stalls.size
    and (match gap {
      some(at) => at < b.stalls.size == a.stalls.size + 1
        and every earlier in 0..week { b.stalls[at].weighed_in(measure, earlier) is none }
      none => a.stalls.size == b.stalls.size
    })
    and every at in 0..a.stalls.size {
      lend_alike(a.stalls[at], b.stalls[moved(at, gap)], sellers[at].weights, measure, week)
    }
}

// Whether their first price in this measure is in the same week, as far as is known before this
// one.
pub spec fn start_alike(a: Stall, b: Stall, measure: Measure, week: Week) -> Bool {
  every earlier in 0..week {
    a.has_sold_before(measure, earlier) == b.has_sold_before(measure, earlier)
  }
}

// With no scale, and any extra stall at the end, she's offered the very same change in this week,
// and follows it or not alike.
pub proof fn same_loan(
  a: Product,
  b: Product,
  gap: Size?,
  hers: Stall,
  same: Stall,
  measure: Measure,
  week: Week,
) {
  require week > 0 and all_lend_alike(a, b, gap, unscaled(a.stalls.size), measure, week)
  require (gap is none or gap == a.stalls.size) and start_alike(hers, same, measure, week)
  claim loan(a, hers, measure, week) == loan(b, same, measure, week)

  same_lenders_change(a, b, gap, unscaled(a.stalls.size), measure, week)
  same_already_in(a, b, gap, unscaled(a.stalls.size), hers, same, measure, week)
}

// The changes that she follows in these weeks come to the same, since each lender's scale cancels.
pub proof fn same_growth(
  a: Product,
  b: Product,
  gap: Size?,
  sellers: [Dearness],
  hers: Stall,
  same: Stall,
  measure: Measure,
  since: Week,
  week: Week,
) {
  require all_lend_alike(a, b, gap, sellers, measure, week) and since <= week
  require start_alike(hers, same, measure, week)
  claim lent_growth(loans(a, hers, measure, since, week))
    == lent_growth(loans(b, same, measure, since, week))

  if since < week {
    lent_alike_before(a, b, gap, sellers, measure, week, week - 1)
    same_growth(a, b, gap, sellers, hers, same, measure, since, week - 1)
    same_lenders_change(a, b, gap, sellers, measure, week)
    same_already_in(a, b, gap, sellers, hers, same, measure, week)
    if lenders_change(a, measure, week) is some(x) and lenders_change(b, measure, week) is some(y) {
      scale_cancels(
        sellers[x.lender].weights,
        x.before.grams,
        x.now.grams,
        y.before.grams,
        y.now.grams,
      )
    }
  }
}

// Who lends hangs only on when each stall was last weighed, and on how those that were have served.
pub proof fn same_lender(a: Product, b: Product, gap: Size?, measure: Measure, week: Week) {
  require match gap {
    some(at) =>
      at < b.stalls.size == a.stalls.size + 1 and not b.stalls[at].has_weighed(measure, week)
    none => a.stalls.size == b.stalls.size
  }

  require every at, hers in a.stalls {
    same = b.stalls[moved(at, gap)]
    hers.weighing(measure, week)?.week == same.weighing(measure, week)?.week
      and if hers.has_weighed(measure, week) {
        hers.joined == same.joined and hers.is_on_round(week) == same.is_on_round(week)
      }
  }

  claim match a.lender(measure, week) {
    some(at) => b.lender(measure, week) == moved(at, gap)
    none => b.lender(measure, week) is none
  }

  if b.lender(measure, week) is some(at) {
    was = if gap is some(added) and added < at { at - 1 } else { at }
    prove moved(was, gap) == at and a.stalls[was].has_weighed(measure, week)
  }
}

// The rest is the proof. The same weighings find changes, so the same ones are lent and followed.

proof fn lent_alike_before(
  a: Product,
  b: Product,
  gap: Size?,
  sellers: [Dearness],
  measure: Measure,
  week: Week,
  earlier: Week,
) {
  require all_lend_alike(a, b, gap, sellers, measure, week) and earlier <= week
  claim all_lend_alike(a, b, gap, sellers, measure, earlier)
}

proof fn same_finding(a: Stall, b: Stall, scale: Scale, measure: Measure, week: Week) {
  require week > 0 and lend_alike(a, b, scale, measure, week)
  claim a.found_change(measure, week) == b.found_change(measure, week)
}

proof fn same_findings(
  a: Product,
  b: Product,
  gap: Size?,
  sellers: [Dearness],
  measure: Measure,
  week: Week,
) {
  require week > 0 and all_lend_alike(a, b, gap, sellers, measure, week)
  claim a.found_change(measure, week) == b.found_change(measure, week)

  prove every at in 0..a.stalls.size {
    a.stalls[at].found_change(measure, week) == b.stalls[moved(at, gap)].found_change(measure, week)
  } by {
    same_finding(a.stalls[at], b.stalls[moved(at, gap)], sellers[at].weights, measure, week)
  }

  prove every at in 0..b.stalls.size {
    if b.stalls[at].found_change(measure, week) { a.found_change(measure, week) }
  } by {
    if gap != at {
      was = if gap is some(added) and added < at { at - 1 } else { at }
      prove a.stalls[was].found_change(measure, week) == b.stalls[at].found_change(measure, week)
    }
  }
}

proof fn same_lenders_change(
  a: Product,
  b: Product,
  gap: Size?,
  sellers: [Dearness],
  measure: Measure,
  week: Week,
) {
  require week > 0 and all_lend_alike(a, b, gap, sellers, measure, week)
  claim match (lenders_change(a, measure, week), lenders_change(b, measure, week)) {
    (some(one), some(other)) => moved(one.lender, gap) == other.lender
      and one.before.week == other.before.week
      and scales(sellers[one.lender].weights, one.before.grams, other.before.grams)
      and scales(sellers[one.lender].weights, one.now.grams, other.now.grams)
    (none, none) => true
    else => false
  }

  same_lender(a, b, gap, measure, week - 1)
  if a.lender(measure, week - 1) is some(at) {
    same_finding(a.stalls[at], b.stalls[moved(at, gap)], sellers[at].weights, measure, week)
  }
}

proof fn same_already_in(
  a: Product,
  b: Product,
  gap: Size?,
  sellers: [Dearness],
  hers: Stall,
  same: Stall,
  measure: Measure,
  week: Week,
) {
  require week > 0 and all_lend_alike(a, b, gap, sellers, measure, week)
  require start_alike(hers, same, measure, week)
  claim already_in(a, hers, measure, week - 1) == already_in(b, same, measure, week - 1)

  if week > 1 {
    same_already_in(a, b, gap, sellers, hers, same, measure, week - 1)
    same_findings(a, b, gap, sellers, measure, week - 1)
    same_lenders_change(a, b, gap, sellers, measure, week - 1)
  }
}
