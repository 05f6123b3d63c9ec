// What the screens allow in a closed week.
import test_tabs { BrowserTab, css, open_tab }
import ../helpers { choose, enter, open_book, reported_book, saved_book }
import ../rules/book { Book, Place }
import ../rules/fixtures {
  add_stall, close_next, march_book, place_of, sell, stall_of, three_month_book,
}

with test_tabs

fn turn_to(tab: BrowserTab, screen: Str, week: Int) {
  tab.click(screen)
  tab.type("Week", "{week}")
}

fn close_march(tab: BrowserTab) {
  tab.click("Months")
  choose(tab, "Close March 2026", "Close it")
}

fn march_figure(tab: BrowserTab) -> List<Text> {
  tab.click("Months")
  tab.texts(css("tbody tr:last-child b"))
}

const controls = [
  "Price of Ama's tomatoes", "Measure of Ama's tomatoes", "Weight of Ama's tomatoes",
  "Same as last time: Ama's tomatoes", "Away: Ama's tomatoes", "None for sale: Ama's tomatoes",
  "Add a seller of Tomatoes",
]

test "a closed week can be read but not written, even by a tab that was already showing it" {
  var book = three_month_book()
  book.log(place_of(book, "Abu"), 1, none)
  stall_of(edit book, "Ama").weigh(:bowl, 1, 2000)
  (first, second) = (open_book(book), open_tab("/"))
  turn_to(second, "Round", 1)
  expect controls.all(control => not second.is_disabled(control))
  expect second.is_visible("Mark out of season: Onions") and second.is_visible("Rub it out")
  second.type("Price of Ama's tomatoes", "99")
  close_march(first)
  turn_to(first, "Round", 1)
  for tab in [first, second] {
    expect controls.all(control => tab.is_disabled(control))
    expect not tab.is_visible("Mark out of season: Onions") and not tab.is_visible("Rub it out")
    expect tab.value("Price of Ama's tomatoes") == "25.00"
    expect tab.is_visible("Week 2 is closed. To change it, reopen March 2026 on the Months screen.")
    tab.click("Index")
    expect tab.count(css(".reason")) == 2 and not tab.is_visible("Weight of Ama's heap of tomatoes")
    tab.click("Later week")
    expect tab.is_visible("Weight of Ama's heap of tomatoes")
  }

  second.reload()
  close_next(edit book)
  expect saved_book(second) == book
}

test "a form that was open before the closing is refused after it" {
  (first, second) = (open_book(three_month_book()), open_tab("/"))
  turn_to(second, "Round", 1)
  match each("add", "delete seller", "delete product", "first day") {
    "add" => {
      second.click("Add a seller of Tomatoes")
      close_march(first)
      enter(second, "Seller's name", "Esi")
    }
    "delete seller" => {
      turn_to(second, "Basket", 1)
      choose(second, "More for Ama's tomatoes", "Delete from the book")
      close_march(first)
      second.click("Delete")
    }
    "delete product" => {
      choose(second, "Edit Tomatoes", "Delete this product")
      close_march(first)
      second.click("Delete")
    }
    else => {
      choose(second, "Book", "Change the name or first day")
      close_march(first)
      second.type("Day of the first round", "2026-03-24")
      second.click("Save")
    }
  }

  expect second.texts(css(".problem, .toast")).any(text => text.contains("closed"))
  expect saved_book(second) == reported_book()
}

test "who was in a closed week can't be deleted, and the page points to Stop visiting" {
  tab = open_book(reported_book())
  turn_to(tab, each("Round", "Basket"), each(1, 6))
  choose(tab, "More for Ama's tomatoes", "Delete from the book")
  expect tab.is_visible(
    "This seller was on the round in a closed month, so can't be deleted. Use Stop visiting instead."
  )
  choose(tab, "Edit Tomatoes", "Delete this product")
  expect tab.texts(css(".problem")) == [
    "This product had a seller on the round in a closed month, so can't be deleted. Use Stop visiting on its sellers instead.",
  ]
  expect saved_book(tab) == reported_book()
}

test "names can change but not the first day, and a later seller can be added and deleted" {
  tab = open_book(reported_book())
  choose(tab, "Book", "Change the name or first day")
  tab.type("Day of the first round", "2026-03-24")
  tab.click("Save")
  expect tab.is_visible("The first day can't change while a month is closed.")
  tab.type("Day of the first round", "2026-03-23")
  enter(tab, "Market", "Makola")
  turn_to(tab, "Round", 1)
  choose(tab, "More for Ama's tomatoes", "Correct the name")
  enter(tab, "Seller's name", "Adwoa")
  expect tab.is_visible("Makola") and tab.is_visible("Adwoa")
  tab.click("Later week")
  tab.click("Add a seller of Tomatoes")
  enter(tab, "Seller's name", "Esi")
  enter(tab, "Price of Esi's tomatoes", "40")
  expect march_figure(tab) == ["105.90"]
  tab.click("Round")
  choose(tab, "More for Esi's tomatoes", "Delete from the book")
  tab.click("Delete")
  expect tab.count(css(".stall")) == 2 and march_figure(tab) == ["105.90"]
}

test "a provisional week is called closed instead, and keeps its filled-in price" {
  var book = march_book(2)
  tomatoes = book.add_product("Tomatoes", :tomato, 50)
  _ = add_stall(edit book, tomatoes, "Esi", [20, 25, 25])
  sell(edit book, add_stall(edit book, tomatoes, "Ama", [20]), 2, 20)
  tab = open_book(book)
  turn_to(tab, "Index", 1)
  expect tab.texts(css(".coverage .badge")) == ["Provisional: 1 stall not visited"]
  close_march(tab)
  tab.click("Index")
  expect tab.texts(css(".coverage .badge")) == ["Closed"]
  tab.click("Round")
  expect tab.texts(css(".progress p")) == ["Index 125.00 +25.00 on the week"]
  expect tab.texts(css(".kilo.filled")) == ["GH₵25.00 per heap filled in"]
}
