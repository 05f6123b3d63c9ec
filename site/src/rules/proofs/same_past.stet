// Proves that a week's loans hang only on the weeks before it, and on lenders' weighings in it. The
// proofs about Replace, Stop visiting, Put back and a first weighing all rest on this.
import ../borrowing { loan, loans }
import ../going_back { chosen_sale, same_earlier_sale }
import ../matching { borrows_until, compare }
import ../product { Product }
import ../stall { Stall }
import ../units { Measure, Week }
import ./pairing { Scale }
import ./same_borrowing { lend_alike, same_loan }

// Whether two stalls agree before this week, and on any reweighing in it.
pub spec fn has_same_past(a: Stall, b: Stall, week: Week) -> Bool {
  identical(a.entries, b.entries)
    and a.joined == b.joined
    and (every earlier in 0..week { a.is_on_round(earlier) == b.is_on_round(earlier) })
    and every measure: Measure {
      (every earlier in 0..week { a.weighing(measure, earlier) == b.weighing(measure, earlier) })
        and if week > 0 and a.has_weighed(measure, week - 1) {
          a.weighing(measure, week) == b.weighing(measure, week)
        }
    }
}

pub spec fn has_no_past(stall: Stall, week: Week) -> Bool {
  every earlier in 0..week {
    stall.sale_in(earlier) is none
      and every measure: Measure { not stall.has_weighed(measure, earlier) }
  }
}

// Whether each stall kept its past, and a newcomer at the end has none.
pub spec fn keeps_the_past(before: Product, after: Product, week: Week) -> Bool {
  before.stalls.size <= after.stalls.size <= before.stalls.size + 1
    and (every at in 0..before.stalls.size {
      has_same_past(before.stalls[at], after.stalls[at], week)
    })
    and every at in before.stalls.size..after.stalls.size { has_no_past(after.stalls[at], week) }
}

// Whether two stalls are the same, as far as this week's comparison can tell.
pub spec fn looks_the_same(a: Stall, b: Stall, week: Week) -> Bool {
  identical(b, Stall { ..a, left: b.left, absences: b.absences })
    and (every earlier in 0..week { a.is_on_round(earlier) == b.is_on_round(earlier) })
    and (a.is_on_round(week) == b.is_on_round(week) or a.sale_in(week) is none)
}

pub proof fn same_comparison(before: Product, after: Product, at: Size, week: Week) {
  require keeps_the_past(before, after, week) and at < before.stalls.size
  require looks_the_same(before.stalls[at], after.stalls[at], week)
  claim compare(after, after.stalls[at], week) == compare(before, before.stalls[at], week)

  if before.stalls[at].sale_in(week) is some(now) {
    same_earlier_sale(before.stalls[at], after.stalls[at], now.measure, week)
    if chosen_sale(before.stalls[at], now.measure, week) is some((since, sale)) {
      until = borrows_until(before.stalls[at], sale.measure, since, week)
      if since < until {
        same_loans(before, after, at, sale.measure, since, until, week)
      }
    }
  }
}

pub proof fn same_loans(
  before: Product,
  after: Product,
  at: Size,
  measure: Measure,
  since: Week,
  until: Week,
  week: Week,
) {
  require keeps_the_past(before, after, week) and at < before.stalls.size and since < until <= week
  claim loans(after, after.stalls[at], measure, since, until)
    == loans(before, before.stalls[at], measure, since, until)

  prove every when in since + 1..=until {
    loan(after, after.stalls[at], measure, when) == loan(before, before.stalls[at], measure, when)
  } by {
    gap: Size? = if after.stalls.size > before.stalls.size { before.stalls.size } else { none }
    prove every other in 0..before.stalls.size {
      lend_alike(before.stalls[other], after.stalls[other], Scale { from: 1, to: 1 }, measure, when)
    }

    same_loan(before, after, gap, before.stalls[at], after.stalls[at], measure, when)
  }
}
