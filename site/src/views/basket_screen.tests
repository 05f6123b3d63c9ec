import test_tabs { css }
import ../helpers { choose, open_book, small_book }
import ../rules/fixtures { stall_of }

with test_tabs

test "each product has its share, and each seller her price for a kilo" {
  tab = open_book(small_book())
  tab.click("Basket")
  expect tab.texts(css(".share")) == ["60.0% of the basket", "40.0% of the basket"]
  expect tab.texts(css(".now")) == ["GH₵27.50", "filled in GH₵41.25", "not weighed"]
  expect tab.count(css(".chart")) == 1 and tab.count(css(".blank")) == 1
}

test "a filled-in price is drawn hollow, at the end of a dashed line" {
  tab = open_book(small_book())
  tab.click("Basket")

  // The chart runs from 20 to 50. Ama's kilo is 20, 25 and 27.50, and Esi's is 30, 37.50 and 41.25.
  expect tab.texts(css(".chart .value")) == ["20", "30", "40", "50"]
  expect tab.attribute(css("path.real.seller-0"), "d") == "M0,100 50,83.33M50,83.33 100,75"
  expect tab.attribute(css("path.real.seller-1"), "d") == "M0,66.67 50,41.67"
  expect tab.attribute(css("path.filled.seller-1"), "d") == "M50,41.67 100,29.17"
  expect tab.attribute(css(".hollow"), "cy") == "29.17%"
}

test "a seller who has left is still listed, and can be put back" {
  var book = small_book()
  stall_of(edit book, "Abu").leave(2)
  book.open_next_week()
  tab = open_book(book)
  tab.click("Basket")
  expect tab.texts(css(".who"))[2] == "Abu weeks 1 to 3"
  choose(tab, "More for Abu's onions", "Put back on the round")
  expect tab.texts(css(".who"))[2] == "Abu since week 1"
}
