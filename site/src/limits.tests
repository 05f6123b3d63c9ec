// The longest book, and the wildest figures, that the page accepts.
import test_tabs { css }
import ./helpers { enter, open_book, open_round }
import ./rules/book { Book, Place }
import ./rules/fixtures {
  add_stall, carry_on, close_next, empty_book, gari_book, place_of, sell, stall_of, tomato_book,
}
import ./rules/index
import ./rules/ledger
import ./rules/reweighing
import ./rules/shrinkage
import ./rules/spreadsheets
import ./rules/units { Cedis, Measure }
import ./views/story

test "ten years of gaps and swings leave no drift once every price is back where it began"
    with test_tabs {
  set_time_limit(120s)
  var book = empty_book(519)
  for product in 0..4 {
    id = book.add_product("Product {product}", :tomato, 10 + product * 7)
    for seller in 0..3 {
      place = add_stall(edit book, id, "Seller {seller}", [20])
      sell(edit book, place, 519, 20)
      for week in 1..519 {
        is_missing = (week + product + seller) % 9 == 0 or (product == 0 and week % 52 > 26)
        price = Cedis.units(1000 + (week * 379 + seller * 911 + product * 53) % 3000)
        if not is_missing { sell(edit book, place, week, price) }
      }
    }
  }

  tab = open_book(book)
  expect tab.texts(css(".index")) == ["100.00"]
  tab.click("New week")
  expect tab.is_visible("This book is full. Download a backup, and start a new one.")
}

test "nor do ten years of going round every measure" with test_tabs {
  set_time_limit(120s)
  var book = tomato_book(["Ama", "Esi", "Yaa"])
  carry_on(edit book, 519)
  for seller in 1..=3 {
    for week in 1..519 {
      price = Cedis.units(1000 + (week * 379 + seller * 911) % 3000)
      measure = Measure.all[1 + week / seller % (Measure.all.size - 1)]
      sell(edit book, Place { product: 1, stall: seller }, week, price, measure)
    }
  }

  tab = open_book(book)
  expect tab.texts(css(".index")) == ["100.00"]
  expect tab.has_text(css(".story"), "Yaa has gone back to the heap, and is compared with week 1.")
}

test "a break in her first weeks still counts ten years later" with test_tabs {
  set_time_limit(120s)
  var book = tomato_book(["Ama", "Esi"])
  carry_on(edit book, 519)
  for week in 1..=519 by 2 { sell(edit book, place_of(book, "Ama"), week, 20, :bowl) }
  stall_of(edit book, "Ama").weigh(:heap, 0, 1000)
  stall_of(edit book, "Ama").weigh(:bowl, 3, 2000)
  expect open_book(book).texts(css(".index")) == ["100.00"]
}

test "all but the last of ten years' months can be closed" with test_tabs {
  set_time_limit(120s)
  var book = tomato_book(["Ama"])
  carry_on(edit book, 519)
  for _ in 0..118 { close_next(edit book) }
  tab = open_book(book)
  tab.click("Months")
  tab.click("Close January 2036")
  tab.click("Close it")
  expect tab.texts(css("tbody tr:nth-child(-n+2) > :is(:first-child, :last-child)"))
    == ["February 2036", "Open", "January 2036", "Closed"]
  tab.click("Months as CSV")
  expect tab.downloads()[0].text().lines().size == 121
}

test "a shrink that was followed ten years ago isn't followed again" with test_tabs {
  set_time_limit(120s)
  var book = tomato_book(["Ama", "Esi", "Yaa"])
  stall_of(edit book, "Ama").weigh(:heap, 0, 1000)
  stall_of(edit book, "Esi").weigh(:heap, 0, 1000)
  stall_of(edit book, "Ama").weigh(:heap, 1, 800)
  stall_of(edit book, "Ama").leave(2)
  carry_on(edit book, 519)
  stall_of(edit book, "Esi").weigh(:heap, 519, 800)

  // Two of three sellers' heaps shrink, and then one of two: 100 × 1.25^(2/3 + 1/2).
  tab = open_book(book)
  expect tab.texts(css(".index")) == ["129.74"]
  expect tab.has_text(css(".story"), "Esi's change isn't counted for Yaa's heap")
}

test "one press weighs 44 others after ten years, though none has had a price since the first week"
    with test_tabs {
  set_time_limit(120s)
  sellers = List.filled_by(45, number => "Seller {number}")
  var book = gari_book(0, sellers: sellers.map(it => it[..]))
  book.last_week = 519
  for edit stall in book.products[0].stalls { stall.weigh(:olonka, 518, 200_000) }
  tab = open_round(book)
  enter(tab, "Weight of Seller 44's gari", "1")
  tab.click("Use for the others: Seller 44's gari")
  expect sellers.all(seller => tab.value("Weight of {seller}'s gari") == "1")
  expect tab.is_visible("0 of 45 stalls visited")
}

test "the dearest and the cheapest kilo can follow each other" with test_tabs {
  var book = empty_book(3)
  ama = add_stall(edit book, book.add_product("Saffron", :basket, 10_000), "Ama", [])
  for week in 0..4 {
    sell(edit book, ama, week, if week % 2 == 0 { 0.01 } else { 100_000 })
    book.stall(ama).weigh(:heap, week, if week % 2 == 0 { 200_000 } else { 1 })
  }

  tab = open_book(book)
  tab.click(each("Index", "Round", "Basket", "Ledger", "Months"))
  expect tab.count(css(".sheet")) > 0
  tab.click("Index")
  tab.click("Earlier week")
  expect tab.texts(css(".index")) == ["100.00"]
}

test "so can the dearest and the cheapest month" with test_tabs {
  var book = empty_book(13)
  ama = add_stall(edit book, book.add_product("Saffron", :basket, 10_000), "Ama", [])
  starts_dear = each(true, false)
  for week in 0..=13 {
    is_dear = (week == 0 or week > 8) == starts_dear
    sell(edit book, ama, week, if is_dear { 100_000 } else { 0.01 })
    book.stall(ama).weigh(:heap, week, if is_dear { 1 } else { 200_000 })
  }

  close_next(edit book)
  tab = open_book(book)
  tab.click("Months")
  expect tab.count(css("tbody tr")) == 4
}

test "any book that a backup could hold can be worked out" (book: Book) {
  expect ledger.lines(book, index.of(book)).all(line => line.price > 0)
  expect spreadsheets.index_csv(book).lines().size == book.last_week + 2
  expect spreadsheets.months_csv(book).lines().size > 1
  _ = (reweighing.needs(book, book.last_week), shrinkage.greatest(book, book.last_week))
  for product in book.products { _ = story.of(product, book.last_week) }
}
