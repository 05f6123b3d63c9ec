import test_tabs { css, open_tab }
import ../helpers { choose, enter, open_book, small_book }
import ../rules/fixtures { gari_book }

with test_tabs

test "a collector starts her own book, and catches a shrinking heap in its second week" {
  tab = open_tab("/")
  tab.click("Start your own book")
  tab.click("Start the book")
  expect tab.is_visible("Give the market a name.")
  tab.type("Market", "Kejetia")
  tab.type("Day of the first round", "2027-02-06")
  tab.click("Start the book")
  expect tab.is_visible("Kejetia") and not tab.is_visible("Start your own book")
  expect tab.count(css(".sheet")) == 8 and tab.count(css(".stall")) == 0

  tab.click("Add a seller of Tomatoes")
  enter(tab, "Seller's name", "Ama")
  enter(tab, "Price of Ama's tomatoes", "20")
  enter(tab, "Weight of Ama's tomatoes", "1000")
  tab.click("New week")
  tab.click("Same as last time: Ama's tomatoes")
  enter(tab, "Weight of Ama's tomatoes", "800")
  tab.reload()
  expect tab.texts(css(".index")) == ["125.00"] and tab.texts(css(".since b")) == ["+25.0%", "0.0%"]
  expect tab.has_text("Week", "Week 2 · 13 Feb")
}

test "a backup opens in another browser, and a damaged one changes nothing" {
  tab = open_book(small_book())
  choose(tab, "Book", "Download a backup")
  backup = tab.downloads()[0].text()

  phone = open_tab("/", browser: "phone")
  phone.add_file("cut.json", "application/json", backup[..backup.size - 9].bytes)
  phone.add_file("whole.json", "application/json", backup.bytes)
  choose(phone, "Book", "Open a backup")
  phone.type(css("input[type=file]"), "cut.json")
  expect phone.has_text(css(".problem"), "damaged") and phone.is_visible("Odum Junction Market")
  phone.type(css("input[type=file]"), "whole.json")
  expect phone.texts(css(".index")) == ["130.21"] and phone.count(css("dialog")) == 0
}

test "each download is named for the latest week's day, whichever week is showing" {
  tab = open_book(gari_book())
  tab.click("Earlier week")
  choose(tab, "Book", "Download a backup")
  for button in ["Ledger", "Prices as CSV", "Index as CSV", "Months", "Months as CSV"] {
    tab.click(button)
  }

  expect tab.downloads().map(file => file.name) == [
    "round-book-2026-03-09.json", "prices-2026-03-09.csv", "index-2026-03-09.csv",
    "months-2026-03-09.csv",
  ]
}

test "the market can be renamed, and its weeks moved" {
  tab = open_book(small_book())
  choose(tab, "Book", "Change the name or first day")
  tab.type("Market", "Makola")
  tab.type("Day of the first round", "1926-03-04")
  tab.click("Save")
  expect tab.is_visible("Choose a first day from 1957 to 2999.")
  tab.type("Day of the first round", "2026-03-04")
  tab.click("Save")
  expect tab.is_visible("Makola") and tab.has_text("Week", "Week 3 · 18 Mar")
}
