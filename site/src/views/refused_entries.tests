// What the page says about a price or a weight that it wouldn't take.
import test_tabs { BrowserTab, css }
import ../helpers { enter, open_book }
import ../rules/book { Book }
import ../rules/fixtures { book_g }

with test_tabs

const about_price =
  "“22,50” wasn't saved for Ama's gari in week 2. Write the price in cedis, such as 20 or 12.50."

const about_weight = "“1.6” wasn't saved for Ama's gari in week 2. Write the weight in whole grams, such as 850, or in kilos, such as 1.2 kg."

fn open_round(book: Book) -> BrowserTab {
  tab = open_book(book)
  tab.click("Round")
  tab
}

test "a price that's refused as she goes to Index is told of there" {
  tab = open_round(book_g())
  tab.type("Price of Ama's gari", "22,50")
  tab.click("Index")
  expect tab.is_visible(about_price) and tab.texts(css(".index")) == ["100.00"]
}

test "so is a weight that's refused as she turns to another week" {
  tab = open_round(book_g())
  tab.type("Weight of Ama's gari", "1.6")
  tab.click(each("New week", "Earlier week"))
  expect tab.is_visible(about_weight)
}
