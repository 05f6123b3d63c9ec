// The whole book as rows, for the ledger and for a spreadsheet.
import csv
import fields
import time
import ./attribution
import ./book { Book }
import ./index { Link, Points, points }
import ./months { Month, Percent }
import ./product { Product }
import ./quotes { Quote }
import ./stall { Stall }
import ./units { Cedis, Week }

pub type Source = logged | filled_in

// `week` counts from 1 here, as people do.
pub data Line {
  week: Int,
  date: time.Date,
  product: Text,
  seller: Text,
  measure: Text,
  price: Cedis,
  source: Source,
  grams: Int?,
  weighed_at: Text?,
  per_kilo: Cedis?,
}

pub Line is fields.Fields
pub Line is csv.Csv

spec fn is_priced(stall: Stall, week: Week) -> Bool {
  stall.is_on_round(week)
    and (stall.sale_in(week) is not none or stall.sale_before(week) is not none)
}

// Whether a line is this stall's in this week, and has her logged price or else the mark.
spec fn shows(row: Line, product: Product, position: Size, week: Week) -> Bool {
  require position < product.stalls.size

  stall = product.stalls[position]
  is_priced(stall, week)
    and (row.week, row.product, row.seller) == (week + 1, product.name, stall.seller)
    and row.price > 0
    and match stall.sale_in(week) {
      some(sale) => row.source is :logged and row.price == sale.price
      none => row.source is :filled_in
    }
}

// Returns a line for every price, whether logged or filled in.
pub fn lines(book: Book, links: [Link]) -> List<Line> {
  // No price is left out, and no line is made up or loses its mark.
  claim every product in book.products {
    every position in 0..product.stalls.size {
      every week in 0..=book.last_week {
        if is_priced(product.stalls[position], week) {
          any row in result { shows(row, product, position, week) }
        }
      }
    }
  }

  claim every row in result {
    any product in book.products {
      any position in 0..product.stalls.size {
        any week in 0..=book.last_week { shows(row, product, position, week) }
      }
    }
  }

  var found = List<Line>()
  for at, product in book.products {
    levels = quotes.levels_of(links, at)
    for position in 0..product.stalls.size {
      for week in 0..=book.last_week {
        quote = quotes.quote(product, position, week, levels) else continue
        found.push(line(book, product, position, week, quote))
      }
    }
  }

  found.sorted_by(it => it.week)
}

fn line(book: Book, product: Product, position: Size, week: Week, quote: Quote) -> Line {
  // The mark goes wherever the price goes.
  claim (result.source is :filled_in) == quote.is_filled() and result.price == quote.sale.price

  Line {
    week: week + 1,
    date: book.day_of(week),
    product: product.name,
    seller: product.stalls[position].seller,
    measure: quote.sale.measure.label,
    price: quote.sale.price,
    source: if quote.is_filled() { :filled_in } else { :logged },
    grams: quote.weight.map(weight => Int(weight.grams)),
    weighed_at: quote.weight.map(weight => "{product.stalls[weight.weighed_at].seller}"),
    per_kilo: quote.per_kilo(),
  }
}

data IndexLine {
  week: Int,
  date: time.Date,
  index: Points,
  from_price_tags: Points,
  from_measures: Points,
  from_fill_ins: Points,
  prices_logged: Int,
  prices_filled_in: Int,
}

IndexLine is csv.Csv

pub fn prices_csv(book: Book) -> Text { as_csv(lines(book, index.of(book))) }

pub fn index_csv(book: Book) -> Text {
  links = index.of(book)
  as_csv(List.filled_by(links.size, week => index_line(book, links, week)))
}

fn index_line(book: Book, links: [Link], week: Week) -> IndexLine {
  split = attribution.sum(attribution.between(links, max(week - 1, 0), week))
  counts = quotes.coverage(book.products, week)
  IndexLine {
    week: week + 1,
    date: book.day_of(week),
    index: points(links[week].level),
    from_price_tags: split.tags,
    from_measures: split.measures,
    from_fill_ins: split.corrections,
    prices_logged: counts.priced,
    prices_filled_in: counts.filled,
  }
}

type Status = open | closed

data MonthLine {
  month: time.YearMonth,
  figure: Points,
  percent_on_month: Percent?,
  percent_on_year: Percent?,
  prices_logged: Int,
  prices_filled_in: Int,
  status: Status,
  revised_from: Points?,
}

MonthLine is csv.Csv

pub fn months_csv(book: Book) -> Text {
  // As a word, a month such as 2026-03 would get a ' in front of it.
  as_csv(months.of(book, index.of(book)).map(month_line), columns: [:general])
}

fn month_line(month: Month) -> MonthLine {
  MonthLine {
    month: month.month,
    figure: month.figure,
    percent_on_month: month.on_month,
    percent_on_year: month.on_year,
    prices_logged: month.logged,
    prices_filled_in: month.filled_in,
    status: if month.is_closed { :closed } else { :open },
    revised_from: month.revised_from,
  }
}

fn as_csv<T: csv.Csv>(rows: [T], columns: List<csv.ColumnFormat> = []) -> Text {
  var out = csv.Writer.for_people(',', columns: columns)
  _ = {
    out.write_header<T>()
    for row in rows { out.write_record(row) }
  } catch _ {
    panic("every field fits in a cell")
  }

  // Without a byte-order mark, Excel garbles letters such as ɛ and ɔ.
  "\u{feff}{out.take_text()}"
}
