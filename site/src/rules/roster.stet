// Takes a seller off the round, or puts her back, without rewriting the weeks that have gone by.
import ./book { Book, Place }
import ./index
import ./stall { Stall }
import ./units { Week }

// Stops the visits to a seller who's on the round in the book's latest week.
pub fn stop_visiting(edit book: Book, place: Place) {
  claim if (old book).position(place) returns (product_at, stall_at) {
    was = (old book).products[product_at].stalls[stall_at]
    now = book.products[product_at].stalls[stall_at]
    if was.is_on_round(book.last_week) {
      has_same_visits(was, now, book.last_week) and index.of(book) == index.of(old book)
    }
  }

  week = book.last_week
  book.stall(place).leave(week)
}

// Puts a seller back on the round, from the book's latest week on.
pub fn put_back(edit book: Book, place: Place) {
  // Only a backup that was edited by hand can have a price for a seller who's off the round.
  claim if (old book).position(place) returns (product_at, stall_at) {
    was = (old book).products[product_at].stalls[stall_at]
    now = book.products[product_at].stalls[stall_at]
    has_same_visits(was, now, book.last_week)
      and if was.is_on_round(book.last_week) or was.sale_in(book.last_week) is none {
        index.of(book) == index.of(old book)
      }
  }

  week = book.last_week
  book.stall(place).rejoin(week)
}

spec fn has_same_visits(a: Stall, b: Stall, week: Week) -> Bool {
  every earlier in 0..week { a.is_on_round(earlier) == b.is_on_round(earlier) }
}
