// What the page tests share: a small book, and the steps that many of them take.
import json
import test_tabs { BrowserTab, open_tab }
import ./rules/book { Book }
import ./rules/fixtures { add_stall, close_next, empty_book, three_month_book }

// In week 2, tomatoes are 25% dearer because Ama's heap shrinks, and onions are 20% dearer. In week
// 3 Ama asks 10% more, and Esi is away. So the index is 100, then 100 × 1.25^0.6 × 1.2^0.4 =
// 122.98, and then 1.1^0.6 times that, which is 130.21.
pub fn small_book() -> Book {
  var book = empty_book(2)
  tomatoes = book.add_product("Tomatoes", :tomato, 60)
  ama = add_stall(edit book, tomatoes, "Ama", [20, 20, 22])
  _ = add_stall(edit book, tomatoes, "Esi", [30, 30, 0])
  _ = add_stall(
    edit book,
    book.add_product("Onions", :onion, 40),
    "Abu",
    [10, 12, 12],
    measure: :bowl,
  )
  book.stall(ama).weigh(:heap, 0, 1000)
  book.stall(ama).weigh(:heap, 1, 800)
  book
}

pub fn open_book(book: Book) -> BrowserTab {
  tab = open_tab("/")
  save_elsewhere(tab, book)
  tab.reload()
  tab
}

pub fn open_round(book: Book) -> BrowserTab {
  tab = open_book(book)
  tab.click("Round")
  tab
}

// Saves a book as another tab would. This tab may not hear of it.
pub fn save_elsewhere(tab: BrowserTab, book: Book, is_heard: Bool = true) {
  tab.store(:unsent, "round-book", json.encode(book), is_heard: is_heard)
}

pub fn saved_book(tab: BrowserTab) -> Book {
  book.read(tab.stored(:unsent, "round-book") else "") else panic("a book should be saved")
}

// Returns the three-month book, with March closed.
pub fn reported_book() -> Book {
  var book = three_month_book()
  close_next(edit book)
  book
}

pub fn enter(tab: BrowserTab, field: Str, text: Str) {
  tab.type(field, text)
  tab.press("enter")
}

pub fn choose(tab: BrowserTab, menu: Str, item: Str) {
  tab.click(menu)
  tab.click(item)
}
