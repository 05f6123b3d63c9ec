// Proves that, after her first price, missing weeks never alters which changes a borrower follows.
import ../borrowing { loan }
import ../going_back { last_break }
import ../matching { compare }
import ../product { Product }
import ../stall { Stall }
import ../units { Measure, Week }
import ./same_borrowing { same_loan }

// Whether all that differs is what one seller sold and when she was visited, and her first price in
// this measure is in the same week.
spec fn differ_in_missed_weeks(a: Product, b: Product, at: Size, measure: Measure) -> Bool {
  at < a.stalls.size == b.stalls.size
    and (every other in 0..a.stalls.size {
      other == at or identical(a.stalls[other], b.stalls[other])
    })
    and identical(a.stalls[at].weights, b.stalls[at].weights)
    and every week: Week {
      a.stalls[at].has_sold_before(measure, week) == b.stalls[at].has_sold_before(measure, week)
    }
}

// Until she's weighed, she's offered the same change in each week, and follows it or not alike.
pub proof fn same_changes(a: Product, b: Product, at: Size, measure: Measure, week: Week) {
  require differ_in_missed_weeks(a, b, at, measure)
  require week > 0 and not a.stalls[at].has_weighed(measure, week - 1)
  claim loan(a, a.stalls[at], measure, week) == loan(b, b.stalls[at], measure, week)

  // She's nobody's lender while she's unweighed.
  same_loan(a, b, none, a.stalls[at], b.stalls[at], measure, week)
}

// Each of those changes counts at her next price in that measure, which is in week `next`.
pub proof fn counts_at_next_price(
  product: Product,
  stall: Stall,
  measure: Measure,
  week: Week,
  next: Week,
) {
  require 0 < week <= next and stall.has_sold_before(measure, week)
  require not stall.has_weighed(measure, week - 1)
  require every missed in week..next { stall.sale_in(missed)?.measure != measure }
  require stall.is_on_round(next) and stall.sale_in(next)?.measure == measure
  claim if loan(product, stall, measure, week) is some(offered) {
    compare(product, stall, next) is some(found) and found.loans.has(offered)
  }

  if stall.sale_by(measure, next) is some((since, _)) {
    leaves_by_a_break(stall, measure, since, next)

    // So she's compared with her last price in this measure, whatever she has sold by since.
    prove compare(product, stall, next)?.since == since
  }
}

// While she's unweighed, no spell in another measure can be compared with this one by weight.
proof fn leaves_by_a_break(stall: Stall, measure: Measure, since: Week, week: Week) {
  require since < week and stall.sale_in(since)?.measure == measure
  require not stall.has_weighed(measure, since)
  require every between in since + 1..week { stall.sale_in(between)?.measure != measure }
  claim stall.sale_before(week)?.0 == since or since < last_break(stall, week)

  if since + 1 < week { leaves_by_a_break(stall, measure, since, week - 1) }
}
