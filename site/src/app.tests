import test_tabs { css, open_tab }
import ./rules/fixtures { empty_book }
import ./helpers { choose, enter, open_book, small_book }

with test_tabs

test "a first visit opens the sample at its latest week" {
  tab = open_tab("/")
  expect tab.is_visible("Odum Junction Market") and tab.is_visible("Food index, week 18")
}

test "the sample's figures, for its latest week and for each month" {
  tab = open_tab("/")
  expect tab.texts(css(".index, .since b")) == ["116.18", "+16.2%", "+7.9%"]
  tab.click("Months")
  expect tab.texts(css("tbody tr > :first-child")).last() == "September 2026"
  expect tab.texts(css("tbody b")).reversed() == ["98.98", "99.76", "105.57", "113.21", "116.18"]
}

test "the README's first three weeks go as it says" {
  tab = open_tab("/")
  tab.click("Start your own book")
  tab.type("Market", "Kejetia")
  tab.click("Start the book")
  for seller in ["Ama", "Esi"] {
    tab.click("Add a seller of Tomatoes")
    enter(tab, "Seller's name", seller)
    enter(tab, "Price of {seller}'s tomatoes", "20")
  }

  enter(tab, "Weight of Ama's tomatoes", "1000")

  tab.click("New week")
  for seller in ["Ama", "Esi"] { tab.click("Same as last time: {seller}'s tomatoes") }
  enter(tab, "Weight of Ama's tomatoes", "800")
  tab.click("Index")
  expect tab.texts(css(".index, .since b")) == ["125.00", "+25.0%", "0.0%"]

  tab.click("New week")
  tab.click("Away: Esi's tomatoes")
  choose(tab, "More for Ama's tomatoes", "Replace")
  tab.type("Seller's name", "Efua")
  tab.type("Price this week, in cedis", "30")
  tab.click("Replace seller")
  expect tab.texts(css(".index")) == ["125.00"] and tab.texts(css(".stall h3")) == ["Esi", "Efua"]
  expect tab.texts(css(".kilo")) == ["GH₵25.00 a kilo filled in", "GH₵37.50 a kilo"]
}

test "the headline follows the chosen week" {
  tab = open_book(small_book())
  expect tab.texts(css(".index, .change")) == ["130.21", "+7.23 on the week"]
  expect tab.texts(css(".since b")) == ["+30.2%", "+13.9%"]
  expect tab.texts(css(".coverage")) == ["2 prices logged, 1 filled in."]
  expect tab.is_disabled("Later week")
  tab.click("Earlier week")
  expect tab.texts(css(".index, .change")) == ["122.98", "+22.98 on the week"]
  tab.type("Week", "0")
  expect tab.texts(css(".index, .change")) == ["100.00"]
  expect tab.is_disabled("Earlier week")
}

test "an empty book says how to begin, on every screen" {
  tab = open_book(empty_book(0))
  tab.click("Go to the round")
  expect tab.is_visible("Add a product")
  tab.click("Basket")
  expect tab.is_visible("Add a product")
  tab.click("Ledger")
  expect tab.is_visible("No prices have been logged yet.")
}

test "every screen fits a small phone" {
  tab = open_tab("/")
  tab.resize(340, 700)
  expect not tab.overflows_horizontally(css("[role=tablist]"))
  for screen in Screen.all {
    tab.click(screen.label)
    expect not tab.overflows_horizontally(css("html"))
  }
}

test "random use breaks nothing" {
  set_time_limit(5m)
  tab = open_book(small_book())
  tab.click(each("Index", "Round", "Basket"))
  tab.run_random_steps(120)
}
