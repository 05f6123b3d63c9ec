import test_tabs { BrowserTab, css, open_tab }
import ../helpers { choose, enter, open_book, reported_book }
import ../rules/book { Book }
import ../rules/fixtures { add_stall, handover_book, march_book, place_of, sell, three_month_book }

with test_tabs

fn open_months(book: Book) -> BrowserTab {
  tab = open_book(book)
  tab.click("Months")
  tab
}

fn row(tab: BrowserTab, number: Int) -> List<Text> {
  tab.texts(css("tbody tr:nth-child({number}) > *"))
}

fn csv_lines(tab: BrowserTab) -> List<Text> {
  tab.click("Months as CSV")
  file = tab.downloads().last() else panic("nothing was downloaded")
  file.text().lines().map(line => "{line}")
}

fn column_of(tab: BrowserTab, number: Int) -> List<Text> {
  tab.texts(css("tbody tr > :nth-child({number})"))
}

fn offers(tab: BrowserTab) -> List<Text> { tab.texts(css(".sheet > .row > button")) }

fn close_month(tab: BrowserTab, month: Str) {
  tab.click("Months")
  tab.click("Close {month} 2026")
  tab.click("Close it")
}

fn reopen_month(tab: BrowserTab, month: Str) {
  tab.click("Months")
  tab.click("Reopen {month} 2026")
  tab.click("Reopen it")
}

fn weekly_index(tab: BrowserTab) -> Text {
  tab.click("Ledger")
  tab.click("Index as CSV")
  file = tab.downloads().last() else panic("nothing was downloaded")
  file.text().lines()[1..].map(line => "{line.split(',').list()[2]}").join(" ")
}

test "the screen starts with the latest month, and the CSV with the earliest" {
  tab = open_months(three_month_book())
  expect tab.count(css("tbody tr")) == 3
  expect row(tab, 1) == ["May 2026", "150.00", "+14.3%", "", "2", "0", "Open"]
  expect row(tab, 2) == ["April 2026", "131.24", "+23.9%", "", "7", "1", "Open"]
  expect row(tab, 3) == ["March 2026", "105.90", "", "", "4", "0", "Open"]
  expect csv_lines(tab) == [
    "month,figure,percent_on_month,percent_on_year,prices_logged,prices_filled_in,status,revised_from",
    "2026-03,105.90,,,4,0,open,",
    "2026-04,131.24,23.9,,7,1,open,",
    "2026-05,150.00,14.3,,2,0,open,",
  ]
}

test "the change on the year is blank until there's a year to compare" {
  var book = march_book(53)
  prices = List.filled(41, 20) + List.filled(13, 23)
  _ = add_stall(edit book, book.add_product("Tomatoes", :tomato, 50), "Ama", prices)
  tab = open_months(book)
  expect row(tab, 1)[..4] == ["March 2027", "115.00", "0.0%", "+15.0%"]
  expect row(tab, 3)[..4] == ["January 2027", "115.00", "+15.0%", ""]
  expect csv_lines(tab)[13].starts_with("2027-03,115.00,0.0,15.0,")
}

test "a book with nothing in it has one month" {
  tab = open_months(march_book(0))
  expect tab.texts(css("tbody tr > *")) == ["March 2026", "100.00", "", "", "0", "0", "Open"]
}

test "months are closed and reopened in order, Undo takes that back, and no figure changes" {
  tab = open_months(three_month_book())
  expect offers(tab) == ["Close March 2026"]
  tab.click("Close March 2026")
  expect tab.has_text(css("dialog"), "Its figure is 105.90. None of its weeks is provisional.")
  tab.click("Cancel")
  expect column_of(tab, 7) == ["Open", "Open", "Open"]
  close_month(tab, "March")
  expect offers(tab) == ["Close April 2026", "Reopen March 2026"]
  close_month(tab, "April")
  expect offers(tab) == ["Reopen April 2026"] and column_of(tab, 7) == ["Open", "Closed", "Closed"]
  expect column_of(tab, 2) == ["150.00", "131.24", "105.90"]
  tab.click("Reopen April 2026")
  tab.click("Cancel")
  tab.click("Undo")
  expect column_of(tab, 7) == ["Open", "Open", "Closed"]
  reopen_month(tab, "March")
  expect column_of(tab, 7) == ["Open", "Open", "Open"]
  tab.click("Undo")
  expect column_of(tab, 7) == ["Open", "Open", "Closed"]
  expect column_of(tab, 2) == ["150.00", "131.24", "105.90"]
}

test "a month waits to be closed until a week is opened in the next" {
  var book = march_book(1)
  _ = add_stall(edit book, book.add_product("Tomatoes", :tomato, 50), "Ama", [20])
  sell(edit book, place_of(book, "Ama"), 1, 20.01)
  tab = open_months(book)
  expect column_of(tab, 2) == ["100.03"] and offers(tab).is_empty()
  expect tab.is_visible("March 2026 can be closed once the book has a week in a later month.")
  tab.click("New week")
  tab.click("Months")
  expect offers(tab) == ["Close March 2026"]
}

test "the question counts the provisional weeks, and a fill-in is put right in the open month" {
  var book = march_book(2)
  tomatoes = book.add_product("Tomatoes", :tomato, 50)
  _ = add_stall(edit book, tomatoes, "Esi", [20, 25, 25])
  sell(edit book, add_stall(edit book, tomatoes, "Ama", [20]), 2, 20)
  tab = open_months(book)
  tab.click("Close March 2026")
  expect tab.has_text(css("dialog"), "1 of its weeks is provisional")
  tab.click("Close it")
  expect row(tab, 1) == ["April 2026", "111.80", "−0.6%", "", "2", "0", "Open"]
  expect row(tab, 2) == ["March 2026", "112.50", "", "", "3", "1", "Closed"]

  // The writer quotes every cell of a row that has a sign.
  expect csv_lines(tab)[1..]
    == ["2026-03,112.50,,,3,1,closed,", `"2026-04","111.80","-0.6","","2","0","open",""`]
}

test "closed months and their spending outlast a reload, and come back from a backup" {
  tab = open_months(three_month_book())
  close_month(tab, "March")
  tab.click("Basket")
  tab.click("Edit Tomatoes")
  enter(tab, "A household's weekly spending, in cedis", "150")
  tab.reload()
  choose(tab, "Book", "Download a backup")
  phone = open_tab("/", browser: "phone")
  phone.add_file("book.json", "application/json", tab.downloads()[0].body)
  choose(phone, "Book", "Open a backup")
  phone.type(css("input[type=file]"), "book.json")
  for opened in [tab, phone] {
    expect weekly_index(opened) == "100.00 111.80 117.02 134.16 134.16 134.16 141.86"
    opened.click("Months")
    expect column_of(opened, 2) == ["141.86", "129.88", "105.90"]
    expect column_of(opened, 7) == ["Open", "Open", "Closed"]
  }
}

fn correct_week_2(tab: BrowserTab, price: Str) {
  tab.click("Round")
  tab.type("Week", "1")
  enter(tab, "Price of Ama's ntoos", price)
  close_month(tab, "March")
}

test "a corrected month is marked as revised, until it's put back as it first was" {
  var book = reported_book()
  book.edit_product(1, "Tomatoes", :tomato, 150)
  tab = open_months(book)
  reopen_month(tab, "March")
  tab.click("Basket")
  tab.click("Edit Tomatoes")
  enter(tab, "Name", "Ntoos")
  expect weekly_index(tab) == "100.00 111.80 117.02 134.16 134.16 134.16 141.86"
  correct_week_2(tab, "22")
  tab.reload()
  expect weekly_index(tab) == "100.00 104.88 120.82 138.52 138.52 138.52 146.47"
  tab.click("Months")
  expect row(tab, 2)[..3] == ["April 2026", "134.10", "+30.9%"]
  expect row(tab, 3) == ["March 2026", "102.44", "", "", "4", "0", "Closed Revised from 105.90"]
  expect csv_lines(tab)[1] == "2026-03,102.44,,,4,0,closed,105.90"
  reopen_month(tab, "March")
  correct_week_2(tab, "25")
  expect row(tab, 3) == ["March 2026", "105.90", "", "", "4", "0", "Closed"]
  expect csv_lines(tab)[1] == "2026-03,105.90,,,4,0,closed,"
}

test "a month that was closed at a figure which is now worked out otherwise is marked as revised" {
  var book = handover_book([1, 2, 3], last_week: 5)
  book.open_from = 5
  book.first_figures[book.month_of(0)] = 107.36
  tab = open_months(book)
  expect row(tab, 2) == ["March 2026", "110.00", "", "", "7", "3", "Closed Revised from 107.36"]
}

test "two tabs that are asked about one month close or reopen only that month" {
  first = open_months(three_month_book())
  second = open_tab("/")
  first.click("Close March 2026")
  close_month(second, "March")
  first.click("Close it")
  expect first.is_visible("Nothing was done, since the months have been changed in another tab.")
  expect column_of(first, 7) == ["Open", "Open", "Closed"]
  close_month(first, "April")
  first.click("Reopen April 2026")
  reopen_month(second, "April")
  first.click("Reopen it")
  expect column_of(first, 7) == ["Open", "Open", "Closed"]
}
