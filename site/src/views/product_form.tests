import test_tabs { BrowserTab, css }
import ../helpers { open_book, open_round, reported_book, small_book }

with test_tabs

const spending = "A household's weekly spending, in cedis"

test "a product needs a new name and some spending, and adding it moves nothing" {
  tab = open_round(small_book())
  tab.click("Add a product")
  tab.click("Save product")
  expect tab.is_visible("Give the product a name.")
  tab.type("Name", " onions ")
  tab.type(spending, "0")
  tab.click("Save product")
  expect tab.has_text(css(".problem"), "whole cedis")
  tab.type(spending, "30")
  tab.click("Save product")
  expect tab.is_visible("The basket already has a product with that name.")
  tab.type("Name", "Mangoes")
  tab.click("Mango")
  tab.click("Save product")
  expect tab.texts(css("h2")) == ["🍅 Tomatoes", "🧅 Onions", "🥭 Mangoes"]
  expect tab.texts(css(".index")) == ["130.21"]
}

test "changing the spending reweights the index, and canceling doesn't" {
  tab = open_round(small_book())
  tab.click("Edit Onions")
  tab.type(spending, "999")
  tab.press("escape")
  tab.click("Edit Onions")
  expect tab.value(spending) == "40"
  tab.type(spending, "60")
  tab.click("Save product")

  // That's 100 × √(1.375 × 1.2).
  expect tab.texts(css(".index")) == ["128.45"]
}

test "a product is deleted only after a question" {
  tab = open_round(small_book())
  tab.click("Edit Tomatoes")
  tab.click("Delete this product")
  tab.click("Delete")
  expect tab.texts(css("h2")) == ["🧅 Onions"] and tab.texts(css(".index")) == ["120.00"]
}

fn shares_in(tab: BrowserTab, week: Int) -> List<Text> {
  tab.type("Week", "{week}")
  tab.texts(css(".share"))
}

test "the form says from which week a change applies, and each week shows its own shares" {
  tab = open_book(reported_book())
  tab.click("Basket")
  tab.click("Edit Tomatoes")
  expect tab.has_text(css("#spending-hint"), "applies from week 3,")
  expect tab.count(css("input[type=checkbox]")) == 0
  tab.type(spending, "150")
  tab.click("Save product")
  expect shares_in(tab, 1) == ["50.0% of the basket", "50.0% of the basket"]
  expect shares_in(tab, 2) == ["75.0% of the basket", "25.0% of the basket"]
}

test "a product that's added later takes no share of a closed week" {
  tab = open_book(reported_book())
  tab.click("Basket")
  tab.click("Add a product")
  tab.type("Name", "Yam")
  tab.type(spending, "100")
  tab.click("Save product")
  expect shares_in(tab, 1)
    == ["50.0% of the basket", "50.0% of the basket", "Not in the basket yet"]
  expect shares_in(tab, 2) == ["25.0% of the basket", "25.0% of the basket", "50.0% of the basket"]
}

test "reopened weeks keep their spending through a renaming, until she asks for the latest" {
  var book = reported_book()
  book.edit_product(1, "Tomatoes", :tomato, 150)
  book.open_from = 0
  tab = open_book(book)
  tab.click("Basket")
  tab.click("Edit Tomatoes")
  expect tab.value(spending) == "150" and tab.has_text(css("dialog"), "It's GH₵50 in week 1,")
  tab.type("Name", "Ntoos")
  tab.click("Save product")
  expect shares_in(tab, 1)[0] == "50.0% of the basket"
  tab.click("Edit Ntoos")
  tab.click("Use the amount above in every open week")
  tab.click("Save product")
  expect shares_in(tab, 1)[0] == "75.0% of the basket"
}
