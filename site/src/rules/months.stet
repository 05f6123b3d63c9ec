// The figures that are reported each month. A week belongs to the calendar month of its date.
import fields
import time { YearMonth }
import ./book { Book }
import ./index { Link, Points, points }
import ./quotes

pub type Percent = Decimal(1)

// `provisional` counts its weeks in which some stall wasn't visited. `revised_from` is its
// first figure, if it's closed at another.
pub data Month {
  month: YearMonth,
  figure: Points,
  on_month: Percent?,
  on_year: Percent?,
  logged: Int,
  filled_in: Int,
  provisional: Int,
  is_closed: Bool,
  revised_from: Points?,
}

pub Month is fields.Fields

// Returns each month that the book has a week in, from the earliest.
pub fn of(book: Book, links: [Link]) -> List<Month> {
  book.month_of(0).through(book.month_of(book.last_week)).map(month => summary(book, links, month))
}

pub fn summary(book: Book, links: [Link], month: YearMonth) -> Month {
  (first, end) = weeks_in(book, month)
  counts = List.filled_by(end - first, step => quotes.coverage(book.products, first + step))
  now = figure(book, links, month) else panic("the book has a week in this month")
  is_closed = end <= book.open_from
  first_figure = book.first_figures.get(month) else now
  Month {
    month,
    figure: now,
    on_month: change(figure(book, links, shifted(month, -1)), now),
    on_year: change(figure(book, links, shifted(month, -12)), now),
    logged: counts.sum(week => week.priced),
    filled_in: counts.sum(week => week.filled),
    provisional: counts.count(week => week.visited < week.stalls),
    is_closed,
    revised_from: if is_closed and first_figure != now { first_figure } else { none },
  }
}

fn shifted(month: YearMonth, count: Int) -> YearMonth {
  month.plus_months(count) else panic("a book is far from either end of the calendar")
}

// Returns the first of the book's weeks in a month, and the week after the last of them.
pub fn weeks_in(book: Book, month: YearMonth) -> (Int, Int) {
  first = time.days_between(book.first_day, month.first_day()).ceil_div(7)
  last = time.days_between(book.first_day, month.last_day()).floor_div(7)
  (max(first, 0), min(last, book.last_week) + 1)
}

// Returns none if the book has no week in the month.
pub fn figure(book: Book, links: [Link], month: YearMonth) -> Points? {
  (first, end) = weeks_in(book, month)
  if end <= first { return none }
  mean(shown(links[first..end]))
}

pub fn shown(links: [Link]) -> List<Points> { links.map(link => points(link.level)) }

fn mean(figures: [Points]) -> Points {
  require figures.size > 0

  spec total = figures.sum(it => it.units)
  claim is_rounded(result.units, total, figures.size)

  Points.units(rounded(figures.sum(it => it.units), figures.size))
}

// Nothing is a percentage of 0.00, which only a slip of the finger could take the index to.
fn change(earlier: Points?, now: Points) -> Percent? {
  claim match earlier {
    some(before) if before > 0 => result is some(percent)
      and is_rounded(percent.units, 1000 * (now.units - before.units), before.units)
    else => result is none
  }

  before = try earlier
  if before <= 0 { return none }
  Percent.units(rounded(1000 * (now - before).units, before.units))
}

// Whether `whole` is the nearest whole number to `top` ÷ `bottom`, with halves away from zero.
spec fn is_rounded(whole: Int, top: Int, bottom: Int) -> Bool {
  miss = 2 * (whole * bottom - top)
  if top >= 0 { -bottom < miss <= bottom } else { -bottom <= miss < bottom }
}

fn rounded(top: Int, bottom: Int) -> Int {
  require bottom > 0
  claim is_rounded(result, top, bottom)

  size = (2 * top.abs() + bottom) / (2 * bottom)
  if top < 0 { -size } else { size }
}
