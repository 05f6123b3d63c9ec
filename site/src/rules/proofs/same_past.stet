// Proves that a week's comparisons are exactly the same after a change that leaves the weeks before
// it alone. The proofs about Replace, Stop visiting, Put back and a first weighing all rest on
// this.
import ../borrowing { loan, loans }
import ../going_back { chosen_sale, same_earlier_sale }
import ../matching { borrows_until, compare, comparisons }
import ../product { Product }
import ../stall { Stall }
import ../units { Measure, Week }
import ./pairing { Scale }
import ./same_borrowing { lend_alike, same_loan }

// Whether two stalls are the same, as far as this week's comparisons can tell. She may have left or
// come back in it if she has no price, or have had a first weighing that completes no switch.
pub spec fn looks_the_same(a: Stall, b: Stall, week: Week) -> Bool {
  identical(b, Stall { ..a, left: b.left, absences: b.absences, weights: b.weights })
    and (every earlier in 0..week { a.is_on_round(earlier) == b.is_on_round(earlier) })
    and (a.is_on_round(week) == b.is_on_round(week) or a.sale_in(week) is none)
    and every measure: Measure {
      is_read =
        (week > 0 and a.has_weighed(measure, week - 1)) or completes_switch(a, measure, week)
      (every earlier in 0..week { a.weighing(measure, earlier) == b.weighing(measure, earlier) })
        and if is_read { a.weighing(measure, week) == b.weighing(measure, week) }
    }
}

// Whether she has just changed to this measure, from one that she had had weighed.
pub spec fn completes_switch(stall: Stall, measure: Measure, week: Week) -> Bool {
  stall.sale_in(week)?.measure == measure
    and stall.sale_before(week) is some((since, before))
    and before.measure != measure
    and stall.has_weighed(before.measure, since)
}

spec fn has_no_past(stall: Stall, week: Week) -> Bool {
  every earlier in 0..week {
    stall.sale_in(earlier) is none
      and every measure: Measure { not stall.has_weighed(measure, earlier) }
  }
}

// Whether each stall looks the same, and a newcomer at the end has no past.
pub spec fn keeps_the_past(before: Product, after: Product, week: Week) -> Bool {
  before.stalls.size <= after.stalls.size <= before.stalls.size + 1
    and (every at in 0..before.stalls.size {
      looks_the_same(before.stalls[at], after.stalls[at], week)
    })
    and every at in before.stalls.size..after.stalls.size { has_no_past(after.stalls[at], week) }
}

pub proof fn same_comparisons(before: Product, after: Product, week: Week) {
  require keeps_the_past(before, after, week)
  claim comparisons(after, week) == comparisons(before, week)

  prove every at in 0..before.stalls.size {
    compare(after, after.stalls[at], week) == compare(before, before.stalls[at], week)
  } by {
    same_comparison(before, after, at, week)
  }

  // The two lists agree stall by stall, so they agree on each of their beginnings.
  prove every count in 0..=before.stalls.size {
    after.stalls[..count].filter_map(stall => compare(after, stall, week))
      == before.stalls[..count].filter_map(stall => compare(before, stall, week))
  }

  // A newcomer has no earlier price to be compared with, so she adds nothing.
  if after.stalls.size > before.stalls.size {
    prove compare(after, after.stalls[before.stalls.size], week) is none
  }

  spec old_hands = after.stalls[..before.stalls.size]
  prove comparisons(after, week) == old_hands.filter_map(stall => compare(after, stall, week))
}

proof fn same_comparison(before: Product, after: Product, at: Size, week: Week) {
  require keeps_the_past(before, after, week) and at < before.stalls.size
  claim compare(after, after.stalls[at], week) == compare(before, before.stalls[at], week)

  (hers, same) = (before.stalls[at], after.stalls[at])
  prove hers.sale_before(week) == same.sale_before(week)
  if hers.sale_in(week) is some(now) {
    same_earlier_sale(hers, same, now.measure, week)
    prove chosen_sale(hers, now.measure, week) == chosen_sale(same, now.measure, week)
    if chosen_sale(hers, now.measure, week) is some((since, sale)) {
      until = borrows_until(hers, sale.measure, since, week)
      prove until == borrows_until(same, sale.measure, since, week)
      if since < until {
        same_loans(before, after, at, sale.measure, since, until, week)
      }
    }
  }
}

proof fn same_loans(
  before: Product,
  after: Product,
  at: Size,
  measure: Measure,
  since: Week,
  until: Week,
  week: Week,
) {
  require keeps_the_past(before, after, week) and at < before.stalls.size and since < until <= week
  claim loans(after, after.stalls[at], measure, since, until)
    == loans(before, before.stalls[at], measure, since, until)

  prove every when in since + 1..=until {
    loan(after, after.stalls[at], measure, when) == loan(before, before.stalls[at], measure, when)
  } by {
    gap: Size? = if after.stalls.size > before.stalls.size { before.stalls.size } else { none }
    prove every other in 0..before.stalls.size {
      lend_alike(before.stalls[other], after.stalls[other], Scale { from: 1, to: 1 }, measure, when)
    }

    same_loan(before, after, gap, before.stalls[at], after.stalls[at], measure, when)
  }
}
