// Writes the ledger, the weekly index and the months as CSVs.
import csv
import time
import ./attribution
import ./book { Book }
import ./index { Link, Points, points }
import ./ledger
import ./months { Month, Percent }
import ./quotes
import ./units { Week }

pub fn prices_csv(book: Book) -> Text { as_csv(ledger.lines(book, index.of(book))) }

data IndexLine {
  week: Int,
  date: time.Date,
  index: Points,
  from_price_tags: Points,
  from_measures: Points,
  from_fill_ins: Points,
  prices_logged: Int,
  prices_filled_in: Int,
}

IndexLine is csv.Csv

pub fn index_csv(book: Book) -> Text {
  links = index.of(book)
  as_csv(List.filled_by(links.size, week => index_line(book, links, week)))
}

fn index_line(book: Book, links: [Link], week: Week) -> IndexLine {
  split = attribution.sum(attribution.between(links, max(week - 1, 0), week))
  counts = quotes.coverage(book.products, week)
  IndexLine {
    week: week + 1,
    date: book.day_of(week),
    index: points(links[week].level),
    from_price_tags: split.tags,
    from_measures: split.measures,
    from_fill_ins: split.corrections,
    prices_logged: counts.priced,
    prices_filled_in: counts.filled,
  }
}

type Status = open | closed

data MonthLine {
  month: time.YearMonth,
  figure: Points,
  percent_on_month: Percent?,
  percent_on_year: Percent?,
  prices_logged: Int,
  prices_filled_in: Int,
  status: Status,
  revised_from: Points?,
}

MonthLine is csv.Csv

pub fn months_csv(book: Book) -> Text {
  // As a word, a month such as 2026-03 would get a ' in front of it.
  as_csv(months.of(book, index.of(book)).map(month_line), columns: [:general])
}

fn month_line(month: Month) -> MonthLine {
  MonthLine {
    month: month.month,
    figure: month.figure,
    percent_on_month: month.on_month,
    percent_on_year: month.on_year,
    prices_logged: month.logged,
    prices_filled_in: month.filled_in,
    status: if month.is_closed { :closed } else { :open },
    revised_from: month.revised_from,
  }
}

fn as_csv<T: csv.Csv>(rows: [T], columns: List<csv.ColumnFormat> = []) -> Text {
  var out = csv.Writer.for_people(',', columns: columns)
  _ = {
    out.write_header<T>()
    for row in rows { out.write_record(row) }
  } catch _ {
    panic("every field fits in a cell")
  }

  // Without a byte-order mark, Excel garbles letters such as ɛ and ɔ.
  "\u{feff}{out.take_text()}"
}
