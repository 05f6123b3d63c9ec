// Takes a seller off the round, or puts her back, without rewriting the weeks that have gone by.
import ./book { Book, Place }
import ./index
import ./matching { comparisons }
import ./product { Product }
import ./proofs/closed_weeks { agree_on_closed_weeks }
import ./proofs/same_past { looks_the_same, same_comparisons }
import ./stall { Stall }
import ./units { Week }

// Stops the visits to a seller who's on the round in the book's latest week.
pub fn stop_visiting(edit book: Book, place: Place) {
  claim book.is_closed(book.last_week) or agree_on_closed_weeks(old book, book, :nothing)

  claim if (old book).position(place) returns (product_at, stall_at) {
    was = (old book).products[product_at].stalls[stall_at]
    now = book.products[product_at].stalls[stall_at]
    now.left is some(left)
      and left <= book.last_week + 1
      and if was.is_on_round(book.last_week) {
        has_same_visits(was, now, book.last_week) and index.of(book) == index.of(old book)
      }
  }

  (product_at, stall_at) = book.position(place)
  spec before = book
  week = book.last_week

  // Another tab may have stopped her weeks ago, and she mustn't be put back in the weeks between.
  if book.products[product_at].stalls[stall_at].left is some(left) and left < week { return }
  book.products[product_at].stalls[stall_at].leave(week)
  prove if before.products[product_at].stalls[stall_at].is_on_round(week) {
    index.of(book) == index.of(before)
  } by {
    coming_and_going_keep_the_index(before, book)
  }
}

// Puts a seller back on the round, from the book's latest week on.
pub fn put_back(edit book: Book, place: Place) {
  claim book.is_closed(book.last_week) or agree_on_closed_weeks(old book, book, :nothing)

  // Only a backup that was edited by hand can have a price for a seller who's off the round.
  claim if (old book).position(place) returns (product_at, stall_at) {
    was = (old book).products[product_at].stalls[stall_at]
    now = book.products[product_at].stalls[stall_at]
    now.left is none
      and has_same_visits(was, now, book.last_week)
      and if was.is_on_round(book.last_week) or was.sale_in(book.last_week) is none {
        index.of(book) == index.of(old book)
      }
  }

  (product_at, stall_at) = book.position(place)
  spec before = book
  week = book.last_week
  book.products[product_at].stalls[stall_at].rejoin(week)
  spec was = before.products[product_at].stalls[stall_at]
  prove if was.is_on_round(week) or was.sale_in(week) is none {
    index.of(book) == index.of(before)
  } by {
    coming_and_going_keep_the_index(before, book)
  }
}

spec fn has_same_visits(a: Stall, b: Stall, week: Week) -> Bool {
  every earlier in 0..week { a.is_on_round(earlier) == b.is_on_round(earlier) }
}

// The rest is the proof. She keeps every price that was logged, and was a lender in the same weeks.
// So each comparison is as it was.

spec fn all_look_the_same(before: Product, after: Product, week: Week) -> Bool {
  identical(after, Product { ..before, stalls: after.stalls })
    and after.stalls.size == before.stalls.size
    and every at in 0..before.stalls.size {
      looks_the_same(before.stalls[at], after.stalls[at], week)
    }
}

proof fn coming_and_going_keep_the_index(before: Book, after: Book) {
  require before.last_week == after.last_week and before.products.size == after.products.size
  require every at in 0..before.products.size {
    all_look_the_same(before.products[at], after.products[at], before.last_week)
  }

  claim index.of(after) == index.of(before)

  prove every week in 0..=before.last_week {
    index.evidence_in(after, week) == index.evidence_in(before, week)
  } by {
    prove every at in 0..before.products.size {
      comparisons(after.products[at], week) == comparisons(before.products[at], week)
    } by {
      same_comparisons(before.products[at], after.products[at], week)
    }
  }
}
