// Every price in the book, as a row each.
import csv
import fields
import time
import ./book { Book }
import ./index { Link }
import ./product { Product }
import ./quotes { Quote }
import ./stall { Stall }
import ./units { Cedis, Week }

pub type Source = logged | filled_in

// `week` counts from 1 here, as people do.
pub data Line {
  week: Int,
  date: time.Date,
  product: Text,
  seller: Text,
  measure: Text,
  price: Cedis,
  source: Source,
  grams: Int?,
  weighed_at: Text?,
  per_kilo: Cedis?,
}

pub Line is fields.Fields
pub Line is csv.Csv

spec fn is_priced(stall: Stall, week: Week) -> Bool {
  stall.is_on_round(week)
    and (stall.sale_in(week) is not none or stall.sale_before(week) is not none)
}

// Whether a line is this stall's in this week, and has her logged price or else the mark.
spec fn shows(row: Line, product: Product, position: Size, week: Week) -> Bool {
  require position < product.stalls.size

  stall = product.stalls[position]
  is_priced(stall, week)
    and (row.week, row.product, row.seller) == (week + 1, product.name, stall.seller)
    and row.price > 0
    and match stall.sale_in(week) {
      some(sale) => row.source is :logged and row.price == sale.price
      none => row.source is :filled_in
    }
}

// Returns a line for every price, whether logged or filled in.
pub fn lines(book: Book, links: [Link]) -> List<Line> {
  // No price is left out, and no line is made up or loses its mark.
  claim every product in book.products {
    every position in 0..product.stalls.size {
      every week in 0..=book.last_week {
        if is_priced(product.stalls[position], week) {
          any row in result { shows(row, product, position, week) }
        }
      }
    }
  }

  claim every row in result {
    any product in book.products {
      any position in 0..product.stalls.size {
        any week in 0..=book.last_week { shows(row, product, position, week) }
      }
    }
  }

  var found = List<Line>()
  for at, product in book.products {
    levels = quotes.levels_of(links, at)
    for position in 0..product.stalls.size {
      for week in 0..=book.last_week {
        quote = quotes.quote(product, position, week, levels) else continue
        found.push(line(book, product, position, week, quote))
      }
    }
  }

  found.sorted_by(it => it.week)
}

fn line(book: Book, product: Product, position: Size, week: Week, quote: Quote) -> Line {
  // The mark goes wherever the price goes.
  claim (result.source is :filled_in) == quote.is_filled() and result.price == quote.sale.price

  Line {
    week: week + 1,
    date: book.day_of(week),
    product: product.name,
    seller: product.stalls[position].seller,
    measure: quote.sale.measure.label,
    price: quote.sale.price,
    source: if quote.is_filled() { :filled_in } else { :logged },
    grams: quote.weight.map(weight => Int(weight.grams)),
    weighed_at: quote.weight.map(weight => "{product.stalls[weight.weighed_at].seller}"),
    per_kilo: quote.per_kilo(),
  }
}
