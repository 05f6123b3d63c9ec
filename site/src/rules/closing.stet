// Closes a month once it has been reported, and reopens it for a correction. Each is told which
// month is meant, since another tab may have closed or reopened one while the page was asking.
import time { YearMonth }
import ./book { Book, Refusal }
import ./index
import ./months { weeks_in }

// Returns the earliest open month, if the book has a week in a later one.
pub fn closable(book: Book) -> YearMonth? {
  month = book.month_of(book.open_from)
  if month < book.month_of(book.last_week) { month } else { none }
}

// Returns the latest closed month.
pub fn reopenable(book: Book) -> YearMonth? {
  if book.open_from == 0 { none } else { book.month_of(book.open_from - 1) }
}

pub fn close(edit book: Book, month: YearMonth) {
  claim keeps_figures(old book, book)
  claim if fails {
    identical(book, old book)
  } else {
    old book.open_from < book.open_from <= book.last_week
  }

  // A first figure is the one that the month had when it was first closed, and is never replaced.
  claim every other, first in old book.first_figures { book.first_figures.get(other) == first }
  claim if succeeds and not (old book).first_figures.has(month) {
    book.first_figures.get(month) == months.figure(old book, index.of(old book), month)
  }

  (first, end) = weeks_in(book, month)
  if not (first == book.open_from < end <= book.last_week) { fail Refusal.months_changed }
  if not book.first_figures.has(month) {
    book.first_figures[month] = months.summary(book, index.of(book), month).figure
  }

  book.open_from = end
}

pub fn reopen(edit book: Book, month: YearMonth) {
  claim keeps_figures(old book, book) and identical(book.first_figures, old book.first_figures)
  claim if fails { identical(book, old book) } else { book.open_from < old book.open_from }

  (first, end) = weeks_in(book, month)
  if not (first < end == book.open_from) { fail Refusal.months_changed }
  book.open_from = first
}

// Whether all that was written is as it was, and so is every week's index and every month's figure.
spec fn keeps_figures(before: Book, after: Book) -> Bool {
  identical(after, Book {
    ..before,
    open_from: after.open_from,
    first_figures: after.first_figures,
  })
    and index.of(after) == index.of(before)
    and every month: YearMonth {
      months.figure(after, index.of(after), month) == months.figure(before, index.of(before), month)
    }
}
