// Decides whether an unweighed seller follows a change of size at her lender's stall. Nobody knows
// when between two weighings a measure changed, so she passes over a change that she may have had.
import ./matching
import ./product { Product }
import ./stall { Stall, Weighing }
import ./units { Measure, Week }

// Two weighings at the stall in position `lender`. `found` is the week of the last change of size
// from the one to the other.
pub data Change { lender: Size, before: Weighing, now: Weighing, found: Week }

pub data Loan { change: Change, is_followed: Bool }

// Returns the change, if any, that was found at her lender's stall after her sale in week `since`.
pub fn loan(product: Product, stall: Stall, measure: Measure, since: Week, until: Week) -> Loan? {
  claim result?.change == lenders_change(product, measure, since, until)
  claim if result is some(found) {
    found.is_followed == (already_in(product, stall, measure, since) <= found.change.before.week)
  }

  change = try lenders_change(product, measure, since, until)
  start = change.before.week
  Loan { change, is_followed: already_in_after(product, stall, measure, since, start) == start }
}

pub fn lenders_change(product: Product, measure: Measure, since: Week, until: Week) -> Change? {
  claim if result is some(change) { change.before.week <= since < change.found <= until }

  // It's the change at the stall that was lending at her last price, between the weighings in force
  // then and now. None that was found there is missed.
  claim match product.lender(measure, since) {
    some(at) => match result {
      some(change) => change.lender == at
        and product.stalls[at].weighing(measure, since) == change.before
        and product.stalls[at].weighing(measure, until) == change.now
        and product.stalls[at].last_change(measure, since, until) == change.found
      none => every week in since + 1..=until { not product.stalls[at].found_change(measure, week) }
    }
    none => result is none
  }

  lender = try product.lender(measure, since)
  stall = product.stalls[lender]
  found = try stall.last_change(measure, since, until)
  Change {
    lender,
    before: try stall.weighing(measure, since),
    now: try stall.weighing(measure, until),
    found,
  }
}

// Returns the change that she could follow in this week, if she sold by this measure then. While
// it's unweighed, she's always compared with her last price in it.
fn offered(product: Product, stall: Stall, measure: Measure, week: Week) -> Change? {
  if not stall.is_on_round(week) or stall.sale_in(week)?.measure != measure { return none }
  (since, _) = try stall.sale_by(measure, week)
  lenders_change(product, measure, since, week)
}

// The latest week of finding, among the changes that are in her unweighed measure by this week.
// Those are all that were found up to her first price, and then the ones that she followed. It's 0
// if there are none, since no change can be found in week 0.
pub spec fn already_in(product: Product, stall: Stall, measure: Measure, week: Week) -> Int {
  claim 0 <= result <= week

  if week == 0 { return 0 }
  earlier = already_in(product, stall, measure, week - 1)
  if not stall.has_sold_before(measure, week) {
    return if product.found_change(measure, week) { week } else { earlier }
  }

  change = offered(product, stall, measure, week) else return earlier
  if earlier <= change.before.week { change.found } else { earlier }
}

// Works out `already_in`, but looks no further back than it must to tell if that's after `start`.
// Going through all of her past for every week would be slow in a long book.
fn already_in_after(
  product: Product,
  stall: Stall,
  measure: Measure,
  week: Week,
  start: Week,
) -> Week {
  claim result == max(start, already_in(product, stall, measure, week))

  if week <= start { return start }
  if not stall.has_sold_before(measure, week) {
    if product.found_change(measure, week) { return week }
  } else if offered(product, stall, measure, week) is some(change) and change.found > start {
    earlier = already_in_after(product, stall, measure, week - 1, min(start, change.before.week))
    return if earlier <= change.before.week { change.found } else { max(start, earlier) }
  }

  already_in_after(product, stall, measure, week - 1, start)
}

// No seller's measure is taken to have changed twice for the same stretch of weeks: a change that
// she follows begins no earlier than the last one that she followed was found.
pub proof fn never_twice(product: Product, stall: Stall, week: Week, later_week: Week) {
  require week < later_week
  claim if matching.compare(product, stall, week) is some(first)
      and first.loan is some(one)
      and one.is_followed
      and matching.compare(product, stall, later_week) is some(second)
      and second.now.measure == first.now.measure {
    (if second.loan is some(next) and next.is_followed {
      one.change.found <= next.change.before.week
    })
  }

  if matching.compare(product, stall, week) is some(first)
      and first.loan is some(one)
      and one.is_followed
      and matching.compare(product, stall, later_week) is some(second)
      and second.now.measure == first.now.measure
      and second.loan is some(next) {
    measure = first.now.measure

    // The first change goes into her measure, and is still there when the next one is offered.
    same_while_away(product, stall, measure, first.since, week - 1)
    prove already_in(product, stall, measure, week) == one.change.found
    stays_in(product, stall, measure, week, second.since)
  }
}

// Nothing gets into her measure between one of her prices in it and the next.
proof fn same_while_away(
  product: Product,
  stall: Stall,
  measure: Measure,
  since: Week,
  week: Week,
) {
  require stall.sale_in(since)?.measure == measure and since <= week
  require every between in since + 1..=week { stall.sale_in(between)?.measure != measure }
  claim already_in(product, stall, measure, week) == already_in(product, stall, measure, since)

  if since < week { same_while_away(product, stall, measure, since, week - 1) }
}

proof fn stays_in(product: Product, stall: Stall, measure: Measure, week: Week, later_week: Week) {
  require week <= later_week
  claim already_in(product, stall, measure, week) <= already_in(product, stall, measure, later_week)

  if week < later_week { stays_in(product, stall, measure, week, later_week - 1) }
}
