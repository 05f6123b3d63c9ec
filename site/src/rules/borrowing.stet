// Decides whether an unweighed seller follows a change of size at her lender's stall. Nobody knows
// when between two weighings a measure changed, so she passes over a change that she may have had.
// It's decided a week at a time from her first price on, whether or not she has a price that week.
import ./matching { Weights, compare }
import ./product { Product }
import ./stall { Stall, Weighing }
import ./units { Measure, Week }

// A weighing that found a change at the stall in position `lender`, and the one before it there.
pub data Change { lender: Size, before: Weighing, now: Weighing }

pub data Loan { change: Change, is_followed: Bool }

// Returns her lender's two weights, if she followed them.
pub fn Loan.followed(self) -> Weights? {
  if not @is_followed { return none }
  Weights { before: @change.before.grams, now: @change.now.grams }
}

// Returns the changes that her lenders found after her sale in week `since`, from the earliest.
pub fn loans(
  product: Product,
  stall: Stall,
  measure: Measure,
  since: Week,
  until: Week,
) -> List<Loan> {
  claim result
    == range_list(since + 1, until + 1).filter_map(week => loan(product, stall, measure, week))

  // Each week's change is there once, and nothing else is.
  claim every found in result {
    since < found.change.now.week <= until
      and loan(product, stall, measure, found.change.now.week) == found
  }

  claim every week in since + 1..=until {
    if loan(product, stall, measure, week) is some(found) { result.has(found) }
  }

  claim every later in 0..result.size {
    every earlier in 0..later {
      result[earlier].change.now.week < result[later].change.now.week
    }
  }

  var found = List<Loan>()
  for week in since + 1..=until {
    if loan(product, stall, measure, week) is some(offered) { found.push(offered) }
  }

  found
}

pub fn loan(product: Product, stall: Stall, measure: Measure, week: Week) -> Loan? {
  claim result?.change == lenders_change(product, measure, week)
  claim if result is some(found) {
    found.is_followed == (already_in(product, stall, measure, week - 1) <= found.change.before.week)
  }

  change = try lenders_change(product, measure, week)
  start = change.before.week
  Loan { change, is_followed: already_in_after(product, stall, measure, week - 1, start) == start }
}

// Returns the change, if any, that was found in this week at the stall that lent in the one before.
pub fn lenders_change(product: Product, measure: Measure, week: Week) -> Change? {
  claim if result is some(change) { change.before.week < week == change.now.week }
  claim if week > 0 and product.lender(measure, week - 1) is some(at) {
    match result {
      some(change) => change.lender == at
        and product.stalls[at].found_change(measure, week)
        and product.stalls[at].weighing(measure, week - 1) == change.before
        and product.stalls[at].weighed_in(measure, week) == change.now.grams
      none => not product.stalls[at].found_change(measure, week)
    }
  } else {
    result is none
  }

  if week == 0 { return none }
  lender = try product.lender(measure, week - 1)
  stall = product.stalls[lender]
  now = Weighing { week, grams: try stall.weighed_in(measure, week) }
  before = try stall.weighing(measure, week - 1)
  if before.grams == now.grams { none } else { Change { lender, before, now } }
}

// The latest week of finding, among the changes that are in her unweighed measure by this week.
// Those are all that were found up to her first price, and then the ones that she followed. It's 0
// if there are none, since no change can be found in week 0.
pub spec fn already_in(product: Product, stall: Stall, measure: Measure, week: Week) -> Int {
  claim 0 <= result <= week

  if week == 0 { return 0 }
  earlier = already_in(product, stall, measure, week - 1)
  if not stall.has_sold_before(measure, week) {
    return if product.found_change(measure, week) { week } else { earlier }
  }

  change = lenders_change(product, measure, week) else return earlier
  if earlier <= change.before.week { week } else { earlier }
}

// Works out `already_in`, but looks no further back than it must to tell if that's after `start`.
// Going through all of her past for every week would be slow in a long book.
fn already_in_after(
  product: Product,
  stall: Stall,
  measure: Measure,
  week: Week,
  start: Week,
) -> Week {
  claim result == max(start, already_in(product, stall, measure, week))

  if week <= start { return start }
  if not stall.has_sold_before(measure, week) {
    if product.found_change(measure, week) { return week }
  } else if lenders_change(product, measure, week) is some(change) {
    earlier = already_in_after(product, stall, measure, week - 1, min(start, change.before.week))
    return if earlier <= change.before.week { week } else { max(start, earlier) }
  }

  already_in_after(product, stall, measure, week - 1, start)
}

// No seller's measure is taken to have changed twice for the same stretch of weeks: a change that
// she follows begins no earlier than the last one that she followed was found. The two may count at
// one of her prices, or at different ones.
pub proof fn never_twice(
  product: Product,
  stall: Stall,
  week: Week,
  at: Size,
  later_week: Week,
  later_at: Size,
) {
  require (week, at) < (later_week, later_at)
  claim if compare(product, stall, week) is some(first)
      and first.loans.get(at) is some(one)
      and one.is_followed
      and compare(product, stall, later_week) is some(second)
      and second.now.measure == first.now.measure {
    (if second.loans.get(later_at) is some(next) and next.is_followed {
      one.change.now.week <= next.change.before.week
    })
  }

  if compare(product, stall, week) is some(first)
      and first.loans.get(at) is some(one)
      and one.is_followed
      and compare(product, stall, later_week) is some(second)
      and second.now.measure == first.now.measure
      and second.loans.get(later_at) is some(next) {
    measure = first.now.measure

    // The first change goes into her measure, and is still there when the next one is offered.
    prove already_in(product, stall, measure, one.change.now.week) == one.change.now.week
    stays_in(product, stall, measure, one.change.now.week, next.change.now.week - 1)
  }
}

proof fn stays_in(product: Product, stall: Stall, measure: Measure, week: Week, later_week: Week) {
  require week <= later_week
  claim already_in(product, stall, measure, week) <= already_in(product, stall, measure, later_week)

  if week < later_week { stays_in(product, stall, measure, week, later_week - 1) }
}
