import test_tabs { BrowserTab, css }
import ../helpers { open_book }
import ../rules/book { Book }
import ../rules/fixtures { add_stall, book_a, march_book }

with test_tabs

fn open_months(book: Book) -> BrowserTab {
  tab = open_book(book)
  tab.click("Months")
  tab
}

fn row(tab: BrowserTab, number: Int) -> List<Text> {
  tab.texts(css("tbody tr:nth-child({number}) > *"))
}

fn csv_lines(tab: BrowserTab) -> List<Text> {
  tab.click("Months as CSV")
  file = tab.downloads().last() else panic("nothing was downloaded")
  file.text().lines().map(line => "{line}")
}

test "the screen starts with the latest month, and the CSV with the earliest" {
  tab = open_months(book_a())
  expect tab.count(css("tbody tr")) == 3
  expect row(tab, 1) == ["May 2026", "150.00", "+14.3%", "", "2", "0"]
  expect row(tab, 2) == ["April 2026", "131.24", "+23.9%", "", "7", "1"]
  expect row(tab, 3) == ["March 2026", "105.90", "", "", "4", "0"]
  expect csv_lines(tab) == [
    "month,figure,percent_on_month,percent_on_year,prices_logged,prices_filled_in",
    "2026-03,105.90,,,4,0",
    "2026-04,131.24,23.9,,7,1",
    "2026-05,150.00,14.3,,2,0",
  ]
}

test "the change on the year is blank until there's a year to compare" {
  var book = march_book(53)
  prices = List.filled(41, 20) + List.filled(13, 23)
  _ = add_stall(edit book, book.add_product("Tomatoes", :tomato, 50), "Ama", prices)
  tab = open_months(book)
  expect row(tab, 1)[..4] == ["March 2027", "115.00", "0.0%", "+15.0%"]
  expect row(tab, 3)[..4] == ["January 2027", "115.00", "+15.0%", ""]
  expect csv_lines(tab)[13].starts_with("2027-03,115.00,0.0,15.0,")
}

test "a book with nothing in it has one month" {
  tab = open_months(march_book(0))
  expect tab.texts(css("tbody tr > *"))[..6] == ["March 2026", "100.00", "", "", "0", "0"]
}
