// Enters a weighing, and proves that a seller's first one is only a starting point.
import ./book { Book, Place }
import ./index
import ./stall { Stall }
import ./units { Grams, Measure, Week }

// Writes a week's weighing of a measure at one stall, or rubs it out.
pub fn enter(edit book: Book, place: Place, measure: Measure, week: Week, grams: Grams?) {
  // A first weighing leaves that week's index as it was, unless it's for a change of measure.
  claim if (old book).position(place) returns (product_at, stall_at) {
    stall = (old book).products[product_at].stalls[stall_at]
    if week <= book.last_week
        and is_first(stall, measure, week)
        and not completes_switch(stall, measure, week) {
      index.of(book)[week] == index.of(old book)[week]
    }
  }

  book.stall(place).weigh(measure, week, grams)
}

spec fn is_first(stall: Stall, measure: Measure, week: Week) -> Bool {
  every earlier in 0..week { stall.weighed_in(measure, earlier) is none }
}

// Whether she has just changed to this measure, from one that she had had weighed.
spec fn completes_switch(stall: Stall, measure: Measure, week: Week) -> Bool {
  stall.sale_in(week)?.measure == measure
    and stall.sale_before(week) is some((since, before))
    and before.measure != measure
    and stall.has_weighed(before.measure, since)
}
