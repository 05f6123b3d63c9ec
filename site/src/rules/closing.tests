import json
import ./book { Place }
import ./fixtures {
  add_stall, close_next, figures, march_book, months_of, place_of, sell, stall_of, three_month_book,
}
import ./roster
import ./units { Price }
import ./weighing

const march = YearMonth { year: 2026, month: 3 }
const april = YearMonth { year: 2026, month: 4 }
const may = YearMonth { year: 2026, month: 5 }

test "months close from the earliest and reopen from the latest, and no figure changes" {
  var book = three_month_book()
  expect closable(book) == march and reopenable(book) is none
  expect close(edit book, april) fails :months_changed
  expect reopen(edit book, march) fails :months_changed
  close(edit book, march)
  expect closable(book) == april and reopenable(book) == march
  expect close(edit book, march) fails :months_changed
  close(edit book, april)
  expect closable(book) is none and reopenable(book) == april
  expect close(edit book, may) fails :months_changed
  expect reopen(edit book, march) fails :months_changed
  expect months_of(book).map(it => (it.figure, it.is_closed))
    == [(105.90, true), (131.24, true), (150, false)]
  reopen(edit book, april)
  expect months_of(book).map(it => (it.figure, it.is_closed))
    == [(105.90, true), (131.24, false), (150, false)]
}

test "a month can't be closed until the book has a week in a later one" {
  var book = march_book(1)
  expect closable(book) is none
  expect close(edit book, march) fails :months_changed
  book.open_next_week()
  close(edit book, march)
  expect book.is_closed(1) and not book.is_closed(2)
}

test "whatever the first day, just the month that's offered can be closed or reopened" (
  first_day: book.FirstDay,
) {
  var market = Book { ..march_book(20), first_day }
  all = months_of(market).map(it => it.month)
  for at, month in all[..all.size - 1] {
    expect closable(market) == month
    expect close(edit market, all[at + 1]) fails :months_changed
    close(edit market, month)
    expect reopenable(market) == month and book.read(json.encode(market)) == market
    for week in 0..=20 {
      expect market.is_closed(week) == (market.month_of(week) <= month)
    }
  }

  for month in reverse all[..all.size - 1] { reopen(edit market, month) }
  expect market.open_from == 0
}

test "nothing is written in a closed week, and who was in one stays in the book" {
  var book = three_month_book()
  close_next(edit book)
  closed = book
  expect book.log(place_of(book, "Ama"), 1, none) fails :week_is_closed
  expect book.log_out_of_season(1, 1) fails :week_is_closed
  expect weighing.enter(edit book, place_of(book, "Ama"), :heap, 1, 900) fails :week_is_closed
  expect book.add_seller(1, "Esi", :heap, 1) fails :week_is_closed
  expect book.delete_seller(place_of(book, "Ama")) fails :seller_is_reported
  expect book.delete_product(1) fails :product_is_reported
  expect book.describe("Makola", book.day_of(1)) fails :first_day_is_fixed
  expect book == closed

  book.describe("Makola", book.first_day)
  book.rename_seller(place_of(book, "Ama"), "Adwoa")
  book.log(place_of(book, "Adwoa"), 2, :away)
  book.delete_seller(book.add_seller(1, "Esi", :heap, 2))
  yam = book.add_product("Yam", :yam, 10)
  _ = book.add_seller(yam, "Kofi", :tuber, 2)
  book.delete_product(yam)
  expect book.products.size == 2 and months_of(book)[0] == months_of(closed)[0]
}

test "so does a seller who only lent a weight to one, as an edited backup can have it" {
  var book = three_month_book()
  esi = book.add_seller(1, "Esi", :heap, 4)
  book.stall(esi).weigh(:heap, 0, 1000)
  close_next(edit book)
  expect book.delete_seller(esi) fails :seller_is_reported
}

test "a tab that's behind can't stop a seller again, and so put her back in a closed week" {
  var book = three_month_book()
  stall_of(edit book, "Abu").left = 1
  close_next(edit book)
  closed = book
  roster.stop_visiting(edit book, place_of(book, "Abu"))
  expect book == closed
}

test "a month is revised if it's closed at a figure other than its first" {
  var book = three_month_book()
  close(edit book, march)
  corrections: List<(Price, index.Points?)> = [(22, 105.90), (23, 105.90), (25, none)]
  for (price, revised_from) in corrections {
    reopen(edit book, march)
    sell(edit book, place_of(book, "Ama"), 1, price)
    expect months_of(book)[0].revised_from is none
    close(edit book, march)
    expect months_of(book)[0].revised_from == revised_from
  }
}

test "changing the first day forgets the first figures, and renaming the market doesn't" {
  var book = three_month_book()
  close(edit book, march)
  reopen(edit book, march)
  sell(edit book, place_of(book, "Ama"), 1, 22)
  is_moved = each(false, true)
  book.describe("Makola", book.first_day.with_day(if is_moved { 24 } else { 23 }))
  close(edit book, march)
  expect (months_of(book)[0].revised_from is none) == is_moved
}

test "a backup is refused if its latest week is closed, or part of a month is" {
  expect book.read(json.encode(Book { ..three_month_book(), open_from: each(1, 5, 7, 11) })) is none
}

test "a change of spending applies to the open weeks, and to no closed one" {
  var book = three_month_book()
  close(edit book, march)
  book.edit_product(1, "Tomatoes", :tomato, 150)
  expect figures(book) == [100, 111.80, 117.02, 134.16, 134.16, 134.16, 141.86]
  expect months_of(book).map(it => it.figure) == [105.90, 129.88, 141.86]

  book = three_month_book()
  book.edit_product(1, "Tomatoes", :tomato, 150)
  expect months_of(book).map(it => it.figure) == [109.11, 137.33, 150]
}

test "each closed month keeps the spending that it was closed with" {
  var book = three_month_book()
  for amount in [60, 70] {
    close_next(edit book)
    book.edit_product(1, "Tomatoes", :tomato, amount)
  }

  spent = List.filled_by(8, week => book.products[0].spending_in(week))
  expect spent == [50, 50, 60, 60, 60, 60, 70, 70]
  reopen(edit book, april)
  book.edit_product(1, "Tomatoes", :tomato, 80)
  expect List.filled_by(4, week => book.products[0].spending_in(week)) == [50, 50, 80, 80]
}

test "prices that come back leave the index off 100.00 if the spending has changed meanwhile" {
  var book = march_book(2)
  tomatoes = book.add_product("Tomatoes", :tomato, 50)
  _ = add_stall(edit book, tomatoes, "Ama", [20, 25, 20])
  _ = add_stall(edit book, book.add_product("Onions", :onion, 50), "Abu", [10, 10, 10])
  close(edit book, march)
  book.edit_product(tomatoes, "Tomatoes", :tomato, 150)
  expect figures(book) == [100, 111.80, 94.57]
}
