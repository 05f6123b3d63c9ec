import test_tabs { css }
import ../helpers { open_book, small_book }
import ../rules/fixtures { stall_of }

with test_tabs

test "the ledger has every price, newest first, with the filled-in one marked" {
  tab = open_book(small_book())
  tab.click("Ledger")
  expect tab.count(css("tbody tr")) == 9
  expect tab.texts(css("tbody tr:has(.filled-mark) > *")) == [
    "Esi", "Tomatoes", "3", "16 Mar 2026", "heap", "filled in GH₵33.00", "borrowed 800 g",
    "filled in GH₵41.25",
  ]
  expect tab.texts(css("tbody tr:last-child > *"))
    == ["Abu", "Onions", "1", "2 Mar 2026", "bowl", "GH₵10.00", "not weighed", ""]
  tab.click("Filter by Source")
  tab.click(css("label", showing: "Filled in"))
  expect tab.count(css("tbody tr")) == 1
}

test "the downloads carry the same figures and the same marks" {
  tab = open_book(small_book())
  tab.click("Ledger")
  tab.click("Prices as CSV")
  tab.click("Index as CSV")
  [prices, index] = tab.downloads() else panic("there should be two files")
  expect prices.text().lines()[7..] == [
    "3,2026-03-16,Tomatoes,Ama,heap,22.00,logged,800,Ama,27.50",
    "3,2026-03-16,Tomatoes,Esi,heap,33.00,filled_in,800,Ama,41.25",
    "3,2026-03-16,Onions,Abu,bowl,12.00,logged,,,",
  ]
  expect index.text().lines()[1..] == [
    "1,2026-03-02,100.00,0.00,0.00,0.00,3,0",
    "2,2026-03-09,122.98,8.10,14.88,0.00,3,0",
    "3,2026-03-16,130.21,7.23,0.00,0.00,2,1",
  ]
}

test "the downloads tell a spreadsheet how to read a name like Akɔsua" {
  var book = small_book()
  stall_of(edit book, "Ama").seller = "Akɔsua"
  tab = open_book(book)
  tab.click("Ledger")
  tab.click(each("Prices as CSV", "Index as CSV"))
  expect tab.downloads()[0].body.starts_with("\u{feff}week,")
}
