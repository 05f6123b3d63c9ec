import test_tabs { css, open_tab }
import ./helpers { open_book, small_book }

with test_tabs

test "a first visit opens the sample at its latest week" {
  tab = open_tab("/")
  expect tab.is_visible("Odum Junction Market") and tab.is_visible("Food index, week 18")
}

test "the headline follows the chosen week" {
  tab = open_book(small_book())
  expect tab.texts(css(".index, .change")) == ["130.21", "+7.23 on the week"]
  expect tab.texts(css(".since b")) == ["+30.2%", "+13.9%"]
  expect tab.texts(css(".coverage")) == ["2 prices logged, 1 filled in."]
  expect tab.is_disabled("Later week")
  tab.click("Earlier week")
  expect tab.texts(css(".index, .change")) == ["122.98", "+22.98 on the week"]
  tab.type("Week", "0")
  expect tab.texts(css(".index, .change")) == ["100.00"]
  expect tab.is_disabled("Earlier week")
}
