// Closes a month once it has been reported, and reopens it for a correction. Each is told which
// month is meant, since another tab may have closed or reopened one while the page was asking.
import time { YearMonth }
import ./book { Book, Refusal }
import ./index
import ./months { weeks_in }

// Returns the earliest open month, if the book has a week in a later one.
pub fn closable(book: Book) -> YearMonth? {
  month = book.month_of(book.open_from)
  if month < book.month_of(book.last_week) { month } else { none }
}

// Returns the latest closed month.
pub fn reopenable(book: Book) -> YearMonth? {
  if book.open_from == 0 { none } else { book.month_of(book.open_from - 1) }
}

pub fn close(edit book: Book, month: YearMonth) {
  (first, end) = weeks_in(book, month)
  if not (first == book.open_from < end <= book.last_week) { fail Refusal.months_changed }
  if not book.first_figures.has(month) {
    book.first_figures[month] = months.summary(book, index.of(book), month).figure
  }

  book.open_from = end
}

pub fn reopen(edit book: Book, month: YearMonth) {
  (first, end) = weeks_in(book, month)
  if not (first < end == book.open_from) { fail Refusal.months_changed }
  book.open_from = first
}
