import test_tabs { BrowserTab, css }
import ../helpers { open_book, small_book }
import ../rules/book { Book }
import ../rules/fixtures {
  add_stall, empty_book, glut_book, handover_book, replaced_book, spell_book, stall_of,
}

with test_tabs

test "a week's movement is explained by cause, by product and in words" {
  tab = open_book(small_book())
  tab.click("Earlier week")

  // The 22.98 points are shared as 0.6 ln 1.25 is to 0.4 ln 1.2.
  expect tab.texts(css(".causes dd")) == ["+8.10", "+14.88", "0.00", "+22.98"]
  expect tab.texts(css(".movers h3")) == ["🍅 Tomatoes", "🧅 Onions"]
  expect tab.texts(css(".movers .points")) == ["+14.88", "+8.10"]
  expect tab.texts(css(".story")) == [
    "Ama's heap shrank from 1,000 g to 800 g, at the same price. Esi's heap is unweighed, and is taken to have shrunk as its neighbour's did.",
    "Abu's bowl went from GH₵10.00 to GH₵12.00.",
  ]
  expect tab.attribute(css("rect.cause-measures"), "width") == "100%"
  expect tab.attribute(css("rect.cause-tags"), "width") == "54.4%"
}

test "the movement since week 1 is shared out in one go" {
  tab = open_book(small_book())
  expect tab.texts(css(".story"))[1] == "No change at any stall."
  tab.click("Since week 1")
  expect tab.texts(css(".causes dd")) == ["+14.89", "+15.32", "0.00", "+30.21"]
  expect tab.texts(css(".movers .points")) == ["+21.87", "+8.34"]
  expect tab.texts(css(".story")) == ["+37.5% since week 1.", "+20.0% since week 1."]
  expect tab.attribute(css("rect.cause-measures"), "x") == "29.9%"
}

test "falls are stacked to the left of zero, and rises to the right" {
  split = Split { tags: -1, measures: 3, corrections: -0.5 }
  expect Cause.all.map(cause => left_end(split, cause)) == [-100, 0, -150]
  expect reach_of([split, Split { tags: 2, measures: 2 }]) == Reach { down: 150, up: 400 }
}

test "the biggest mover comes first even if it fell, and a filled-in product says so" {
  var book = empty_book(2)
  _ = add_stall(edit book, book.add_product("Onions", :onion, 10), "Abu", [10, 10, 11])
  _ = add_stall(edit book, book.add_product("Tomatoes", :tomato, 10), "Ama", [10, 40, 20])
  _ = add_stall(edit book, book.add_product("Mangoes", :mango, 10), "Esi", [0, 10, 0])
  tab = open_book(book)

  // The index goes from 200 to 200 × √0.55 = 148.32, which is shared as ln 0.5 is to ln 1.1.
  expect tab.texts(css(".movers .points")) == ["−59.92", "+8.24", "0.00"]
  expect tab.texts(css(".story"))[2]
    == "Esi was away, so the price is filled in. With no seller to compare, it follows the rest of the basket."
  tab.click("Since week 1")
  expect tab.texts(css(".story"))[2] == "−25.8% since week 2, going by filled-in prices."
}

test "a lender's change that isn't followed is pointed out, and her weight is still borrowed" {
  tab = open_book(replaced_book())
  expect tab.texts(css(".index")) == ["125.00"]
  expect tab.texts(css(".story")) == [
    "Esi's heap shrank from 1,000 g to 800 g, at the same price. Esi's change isn't counted for Efua's heap, which may already include it.",
  ]
  tab.click("Round")
  expect tab.texts(css(".kilo")) == ["GH₵25.00 a kilo +25.0%", "GH₵37.50 a kilo"]
  expect tab.texts(css(".basis"))[1] == "800 g, borrowed from Esi"
}

test "what had counted for a seller who goes back to a measure comes off under fill-ins" {
  tab = open_book(spell_book([(20, :bowl), (30, :bowl), (20, :heap)]))
  expect tab.texts(css(".index")) == ["100.00"]
  expect tab.texts(css(".causes dd")) == ["0.00", "0.00", "−22.47", "−22.47"]
}

test "a seller who goes back to a measure is pointed out, with the week that she's compared with" {
  tab = open_book(glut_book())
  expect tab.texts(css(".index")) == ["125.00"]
  tab.click("Earlier week")
  expect tab.texts(css(".story")) == ["Ama has gone back to the heap, and is compared with week 1."]
}

test "a borrower who is back is said to have followed the shrink that she missed" {
  tab = open_book(handover_book([1, 2, 3]))
  expect tab.texts(css(".index")) == ["125.00"]
  expect tab.texts(css(".story")) == [
    "Yaa is back, and a real price takes over from the filled-in one. Yaa's heap is unweighed, and is taken to have shrunk as its neighbour's did. Yaa's heap now borrows Efua's weight, which doesn't count as a change.",
  ]
}

// Each product has one seller, with these prices, and the same spending.
fn even_basket(products: [(Str, List<Int>)]) -> Book {
  var book = empty_book(products[0].1.size - 1)
  for (name, prices) in products {
    _ = add_stall(edit book, book.add_product(name, :basket, 50), "Ama", prices)
  }

  book
}

fn movers(tab: BrowserTab) -> List<Text> { tab.texts(css(".movers :is(h3, .points)")) }

test "the product that rose furthest comes first, whichever was added first" {
  var products: List<(Str, List<Int>)> = [("Tomatoes", [20, 31]), ("Onions", [20, 30])]
  if each(true, false) { products.reverse() }
  tab = open_book(even_basket(products))
  expect tab.texts(css(".index")) == ["152.48"]
  expect movers(tab) == ["🧺 Tomatoes", "+27.26", "🧺 Onions", "+25.22"]
}

test "a rise and a fall that cancel each get the index times their logarithm" {
  tab = open_book(even_basket([("Tomatoes", [20, 25]), ("Onions", [20, 16])]))
  expect tab.texts(css(".index")) == ["100.00"]
  expect movers(tab) == ["🧺 Tomatoes", "+11.16", "🧺 Onions", "−11.16"]
}

test "products that are back where they began have no points since week 1" {
  tab = open_book(even_basket([("Tomatoes", [20, 30, 20]), ("Onions", [20, 30, 20])]))
  tab.click("Since week 1")
  expect tab.texts(css(".movers .points")) == ["0.00", "0.00"]
}

test "a product that's dearer since week 1 has points above zero" {
  tab = open_book(even_basket([("Tomatoes", [20, 40, 40, 22]), ("Onions", [20, 20, 30, 30])]))
  tab.click("Since week 1")
  expect tab.texts(css(".index")) == ["128.45"]
  expect movers(tab) == ["🧺 Onions", "+23.04", "🧺 Tomatoes", "+5.41"]
}

test "price tags and sizes that did as much get as much, and nothing builds up" {
  var book = even_basket([("Tomatoes", [20, 25, 20, 25, 20, 25, 20, 25, 20])])
  for week in 0..9 {
    stall_of(edit book, "Ama").weigh(:heap, week, [1000, 800][week % 2])
  }

  tab = open_book(book)
  tab.click("Since week 1")
  expect tab.texts(css(".causes dd")) == ["0.00", "0.00", "0.00", "0.00"]
  tab.click("This week")
  tab.type("Week", "1")
  causes = tab.texts(css(".causes dd"))
  expect causes[..2].sorted() == ["+28.12", "+28.13"] and causes[2..] == ["0.00", "+56.25"]
  tab.click("Ledger")
  tab.click("Index as CSV")
  expect tab.downloads()[0].text().lines()[2]
    == "2,2026-03-09,156.25,{causes[0][1..]},{causes[1][1..]},0.00,1,0"
}
