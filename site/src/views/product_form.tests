import test_tabs { css }
import ../helpers { open_book, small_book }

with test_tabs

const spending = "A household's weekly spending, in cedis"

test "a product needs a new name and some spending, and adding it moves nothing" {
  tab = open_book(small_book())
  tab.click("Round")
  tab.click("Add a product")
  tab.click("Save product")
  expect tab.is_visible("Give the product a name.")
  tab.type("Name", " onions ")
  tab.type(spending, "0")
  tab.click("Save product")
  expect tab.has_text(css(".problem"), "whole cedis")
  tab.type(spending, "30")
  tab.click("Save product")
  expect tab.is_visible("The basket already has a product with that name.")
  tab.type("Name", "Mangoes")
  tab.click("Mango")
  tab.click("Save product")
  expect tab.texts(css("h2")) == ["🍅 Tomatoes", "🧅 Onions", "🥭 Mangoes"]
  expect tab.texts(css(".index")) == ["130.21"]
}

test "changing the spending reweights the index, and canceling doesn't" {
  tab = open_book(small_book())
  tab.click("Round")
  tab.click("Edit Onions")
  tab.type(spending, "999")
  tab.press("escape")
  tab.click("Edit Onions")
  expect tab.value(spending) == "40"
  tab.type(spending, "60")
  tab.click("Save product")

  // That's 100 × √(1.375 × 1.2).
  expect tab.texts(css(".index")) == ["128.45"]
}

test "a product is deleted only after a question" {
  tab = open_book(small_book())
  tab.click("Round")
  tab.click("Edit Tomatoes")
  tab.click("Delete this product")
  tab.click("Delete")
  expect tab.texts(css("h2")) == ["🧅 Onions"] and tab.texts(css(".index")) == ["120.00"]
}
