import test_tabs { css }
import ../helpers { open_book, small_book }
import ../rules/fixtures { stall_of }

with test_tabs

test "the pile loses as much as the scale says that the heap did" {
  tab = open_book(small_book())
  expect tab.is_visible("The shrinking heap") and tab.is_visible("Ama's tomatoes")
  expect tab.texts(css(".shrinkage dd"))
    == ["1,000 g", "for GH₵20.00", "−20.0%", "800 g", "for GH₵20.00"]
  expect tab.count(css(".piece")) == 21 and tab.count(css(".piece.gone")) == 4
  tab.type("Week", "0")
  expect tab.is_visible("No shrinking found") and tab.count(css(".piece.gone")) == 0
}

test "the measure shown is the one that lost the greatest part, and not the most grams" {
  var book = small_book()
  stall_of(edit book, "Abu").weigh(:bowl, 0, 300)
  stall_of(edit book, "Abu").weigh(:bowl, 2, 200)
  tab = open_book(book)
  expect tab.is_visible("The shrinking bowl") and tab.is_visible("Abu's onions")
}

test "a seller who has left takes her heap with her" {
  var book = small_book()
  stall_of(edit book, "Ama").leave(2)
  book.open_next_week()
  expect open_book(book).is_visible("No shrinking found")
}
