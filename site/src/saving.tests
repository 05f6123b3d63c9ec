// Undo and Redo, saves that fail, and other tabs.
import random
import test_tabs { BrowserTab, css, open_tab }
import ./helpers { choose, enter, open_book, open_round, save_elsewhere, saved_book, small_book }
import ./rules/fixtures { close_next, gari_book, place_of, sell }
import ./rules/units { Cedis }

with test_tabs

fn two_tabs(book: Book) -> (BrowserTab, BrowserTab) {
  (first, second) = (open_book(book), open_tab("/"))
  for tab in [first, second] { tab.click("Round") }
  (first, second)
}

fn downloaded_book(tab: BrowserTab) -> Book {
  tab.click("Download a backup now")
  book.read(tab.downloads().last()?.text() else "") else panic("a book should be downloaded")
}

// Returns each seller's price in the latest week, in cedis.
fn prices(book: Book) -> List<Int> {
  book.products[0].stalls.map(stall => (stall.sale_in(book.last_week)?.price.units else 0) / 100)
}

fn press_if_offered(tab: BrowserTab, button: Str) {
  if not tab.is_disabled(button) { tab.click(button) }
}

test "Undo takes back one change at a time, and turns to its week" {
  tab = open_book(small_book())
  expect tab.is_disabled("Undo")
  tab.click("Round")
  tab.click("Same as last time: Abu's onions")
  expect tab.is_disabled("Undo")
  enter(tab, "Price of Abu's onions", "15")
  tab.click("New week")
  tab.click("Undo")
  expect tab.value("Week") == "2" and tab.value("Price of Abu's onions") == "15.00"
  tab.click("Earlier week")
  tab.click("Undo")
  expect tab.value("Week") == "2" and tab.value("Price of Abu's onions") == "12.00"
  tab.click("Redo")
  tab.reload()

  // Onions are 25% dearer again: 130.213 × 1.25^0.4.
  expect tab.texts(css(".index")) == ["142.37"]
}

test "Undo goes back 50 changes, and no further" {
  set_time_limit(120s)
  tab = open_round(gari_book())
  for price in 21..=71 { enter(tab, "Price of Ama's gari", "{price}") }
  for _ in 0..50 { tab.click("Undo") }
  expect tab.is_disabled("Undo") and tab.value("Price of Ama's gari") == "21.00"
}

test "a book that's replaced by mistake comes back with Undo" {
  tab = open_book(small_book())
  choose(tab, "Book", "Open the sample")
  expect tab.has_text(css("dialog"), "your book for Test Market")
  tab.click("Open it")
  expect tab.is_visible("Food index, week 18")
  tab.click("Undo")
  expect tab.texts(css(".index")) == ["130.21"]
}

// When the browser can't save.

test "the page says so when a change can't be saved" {
  tab = open_book(small_book())
  tab.set_storage_full(true)
  tab.click("New week")
  expect tab.has_text(css(".trouble"), "couldn't save")
}

test "a collector far down her round sees that a price wasn't saved" {
  tab = open_tab("/")
  tab.resize(390, 700)
  tab.click("Round")
  tab.set_storage_full(true)
  enter(tab, "Price of Mansa's mangoes", "71")
  expect tab.bounding_box(css(".trouble")).y >= 0.0
}

test "the browser asks before prices that weren't saved are left" {
  tab = open_round(small_book())
  tab.set_storage_full(true)
  enter(tab, "Price of Esi's tomatoes", "33")
  tab.reload()
  expect tab.browser_messages() == ["Leave site?"]
}

test "on every screen that writes in the book, a failed save is in sight and guarded" {
  set_time_limit(120s)
  tab = open_tab("/")
  tab.resize(each(390, 1280), 600)
  screen = each("Index", "Round", "Basket")
  tab.click(screen)
  tab.set_storage_full(true)
  match screen {
    "Index" => enter(tab, "Weight of Efua's heap of smoked herring", "300")
    "Round" => tab.click("Away: Mansa's mangoes")
    else => { choose(tab, "More for Mansa's mangoes", "Stop visiting") }
  }

  notice = tab.bounding_box(css(".trouble"))
  expect 0.0 <= notice.y <= 600.0 - notice.height
  tab.reload()
  expect tab.browser_messages() == ["Leave site?"]
}

test "once a save works again, nothing is lost and nothing is asked" {
  tab = open_round(small_book())
  tab.set_storage_full(true)
  enter(tab, "Price of Esi's tomatoes", "33")
  tab.set_storage_full(false)
  enter(tab, "Price of Abu's onions", "15")
  tab.reload()
  tab.click("Round")
  expect tab.browser_messages().is_empty() and tab.value("Price of Esi's tomatoes") == "33.00"
}

test "with no other tab, Undo works through a failed save, and saves once there's room" {
  tab = two_tabs(gari_book()).0
  tab.set_storage_full(true)
  for seller in ["Ama", "Esi", "Yaa"] { enter(tab, "Price of {seller}'s gari", "22") }
  tab.click("Undo")
  expect prices(downloaded_book(tab)) == [22, 22, 20]
  tab.set_storage_full(false)
  tab.click("Undo")
  expect prices(saved_book(tab)) == [22, 20, 20] and tab.count(css(".trouble")) == 0
}

// When another tab writes in the book too.

test "two tabs write in one book, and neither can undo the other's work" {
  first = open_book(small_book())
  second = open_tab("/")
  first.click("Round")
  second.click("Round")
  first.type("Price of Abu's onions", "15")
  enter(second, "Price of Esi's tomatoes", "33")
  first.press("enter")
  expect first.value("Price of Esi's tomatoes") == "33.00"
  expect second.value("Price of Abu's onions") == "15.00"
  expect second.is_disabled("Undo")
  first.click("Undo")
  expect second.value("Price of Abu's onions") == "12.00"
  expect second.value("Price of Esi's tomatoes") == "33.00" and first.is_disabled("Undo")
}

test "a tab that can't save because another has written says so, and its Undo erases nothing" {
  (first, second) = two_tabs(gari_book())
  first.set_storage_full(true)
  enter(first, "Price of Ama's gari", "22")
  enter(first, "Price of Esi's gari", "23")
  expect not first.has_text(css(".trouble"), "another tab")
  first.set_storage_full(false)
  enter(second, "Price of Yaa's gari", "24")
  expect first.has_text(css(".trouble"), "another tab has changed the book")
  expect prices(downloaded_book(first)) == [22, 23, 20]
  press_if_offered(first, "Undo")
  expect prices(saved_book(first)) == [20, 20, 24]
}

test "nor does its Undo reopen a month that the other has closed" {
  (first, second) = two_tabs(gari_book(5))
  first.set_storage_full(true)
  enter(first, "Price of Ama's gari", "22")
  first.set_storage_full(false)
  for button in ["Months", "Close March 2026", "Close it"] { second.click(button) }
  press_if_offered(first, "Undo")
  expect saved_book(first).open_from == 5
}

test "Undo keeps a change that this tab hadn't heard of when it logged a price" {
  var book = gari_book()
  tab = two_tabs(book).0
  sell(edit book, place_of(book, "Esi"), 1, 30, :olonka)
  save_elsewhere(tab, book, is_heard: false)
  enter(tab, "Price of Ama's gari", "22")
  press_if_offered(tab, "Undo")
  expect prices(saved_book(tab)) == [20, 30, 20]
}

test "and the steps from before that change are forgotten" {
  tab = two_tabs(gari_book()).0
  enter(tab, "Price of Ama's gari", "22")
  var book = saved_book(tab)
  sell(edit book, place_of(book, "Esi"), 1, 30, :olonka)
  save_elsewhere(tab, book, is_heard: false)
  enter(tab, "Price of Yaa's gari", "24")
  tab.click("Undo")
  expect prices(saved_book(tab)) == [22, 30, 20] and tab.is_disabled("Undo")
}

test "Undo and Redo can't step over a change that this tab hasn't heard of, and say so" {
  tab = two_tabs(gari_book()).0
  enter(tab, "Price of Ama's gari", "22")
  button = each("Undo", "Redo")
  if button == "Redo" { tab.click("Undo") }
  var book = saved_book(tab)
  sell(edit book, place_of(book, "Esi"), 1, 30, :olonka)
  save_elsewhere(tab, book, is_heard: false)
  tab.click(button)
  expect tab.is_visible("Nothing was done, since another tab has changed the book.")
  expect saved_book(tab) == book and tab.value("Price of Esi's gari") == "30.00"
  expect tab.is_disabled("Undo") and tab.is_disabled("Redo")
}

test "nor over one that it learns of by being refused" {
  tab = two_tabs(gari_book(5)).0
  tab.type("Week", "1")
  enter(tab, "Price of Ama's gari", "22")
  var book = saved_book(tab)
  close_next(edit book)
  save_elsewhere(tab, book, is_heard: false)
  tab.click("Away: Esi's gari")
  press_if_offered(tab, "Undo")
  expect saved_book(tab) == book
}

type Event = log | undo | redo | unheard_change | fill_storage | free_storage

const events: List<Event> = [
  :log, :log, :log, :undo, :undo, :redo, :unheard_change, :fill_storage, :free_storage,
]

// One tab logs Ama's prices and the other Esi's. A third, which neither hears, logs Yaa's.
test "whatever happens, a tab changes only its own seller's saved price, and says why it can't" {
  set_time_limit(120s)
  var rng = random.new(each(0..12))
  (first, second) = two_tabs(gari_book())

  // For each tab that can't save, the book that was saved when it first couldn't.
  var failed_at = Map<Int, Book>()
  for step in 0..30 {
    at = rng.below(2)
    (tab, before) = ([first, second][at], saved_book(first))
    event = events[rng.below(events.size)]
    match event {
      :log => enter(tab, "Price of {["Ama", "Esi"][at]}'s gari", "{21 + step}")
      :undo => press_if_offered(tab, "Undo")
      :redo => press_if_offered(tab, "Redo")
      :fill_storage | :free_storage => tab.set_storage_full(event is :fill_storage)
      :unheard_change => {
        var changed = copy before
        sell(edit changed, place_of(changed, "Yaa"), 1, Cedis.units(2100 + 100 * step), :olonka)
        save_elsewhere(tab, changed, is_heard: false)
        continue
      }
    }

    after = saved_book(first)
    for other in 0..3 {
      expect other == at or prices(after)[other] == prices(before)[other]
    }

    if tab.count(css(".trouble")) == 0 {
      _ = failed_at.swap_remove(at)
      expect event is not :log or prices(after)[at] == 21 + step
    } else if event is :log {
      is_behind = failed_at.get_or_insert(at, before) != after
      expect tab.has_text(css(".trouble"), "another tab has changed the book") == is_behind
    } else {
      _ = failed_at.get_or_insert(at, before)
    }
  }
}
