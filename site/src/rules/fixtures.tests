// Short ways to write a book in a test.
import time
import ./book { Book, Place }
import ./stall { Sale }
import ./units { Cedis, Measure, Price, Week }

pub fn empty_book(last_week: Week) -> Book {
  first_day = time.Date.of(2026, 3, 2) else panic("that's a date")
  Book { market: "Test Market", first_day, last_week }
}

// Adds a seller who joins in week 0, with a price for each week. A price of 0 means she was away.
pub fn add_stall(
  edit book: Book,
  product: Int,
  seller: Str,
  prices: [Int],
  measure: Measure = :heap,
) -> Place {
  place = book.add_seller(product, seller, measure, 0)
  for week, price in prices {
    if price == 0 {
      book.stall(place).log(week, :away)
    } else {
      sell(edit book, place, week, Price(Cedis.units(price * 100)), measure)
    }
  }

  place
}

pub fn sell(edit book: Book, place: Place, week: Week, price: Price, measure: Measure = :heap) {
  book.stall(place).log(week, :sold(Sale { price, measure }))
}
