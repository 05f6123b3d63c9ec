// Undo and Redo, when another tab writes in the book too.
import random
import test_tabs { BrowserTab, css, open_tab }
import ./helpers { enter, open_book, open_round, save_elsewhere, saved_book }
import ./rules/fixtures { close_next, gari_book, place_of, sell }
import ./rules/units { Cedis }

with test_tabs

fn two_tabs(book: Book) -> (BrowserTab, BrowserTab) {
  (first, second) = (open_book(book), open_tab("/"))
  for tab in [first, second] { tab.click("Round") }
  (first, second)
}

fn downloaded_book(tab: BrowserTab) -> Book {
  tab.click("Download a backup now")
  book.read(tab.downloads().last()?.text() else "") else panic("a book should be downloaded")
}

// Returns each seller's price in the latest week, in cedis.
fn prices(book: Book) -> List<Int> {
  book.products[0].stalls.map(stall => (stall.sale_in(book.last_week)?.price.units else 0) / 100)
}

fn press_if_offered(tab: BrowserTab, button: Str) {
  if not tab.is_disabled(button) { tab.click(button) }
}

test "Undo goes back 50 changes, and no further" {
  set_time_limit(120s)
  tab = open_round(gari_book())
  for price in 21..=71 { enter(tab, "Price of Ama's gari", "{price}") }
  for _ in 0..50 { tab.click("Undo") }
  expect tab.is_disabled("Undo") and tab.value("Price of Ama's gari") == "21.00"
}

test "a tab that can't save because another has written says so, and its Undo erases nothing" {
  (first, second) = two_tabs(gari_book())
  first.set_storage_full(true)
  enter(first, "Price of Ama's gari", "22")
  enter(first, "Price of Esi's gari", "23")
  expect not first.has_text(css(".trouble"), "another tab")
  first.set_storage_full(false)
  enter(second, "Price of Yaa's gari", "24")
  expect first.has_text(css(".trouble"), "another tab has changed the book")
  expect prices(downloaded_book(first)) == [22, 23, 20]
  press_if_offered(first, "Undo")
  expect prices(saved_book(first)) == [20, 20, 24]
}

test "nor does its Undo reopen a month that the other has closed" {
  (first, second) = two_tabs(gari_book(5))
  first.set_storage_full(true)
  enter(first, "Price of Ama's gari", "22")
  first.set_storage_full(false)
  for button in ["Months", "Close March 2026", "Close it"] { second.click(button) }
  press_if_offered(first, "Undo")
  expect saved_book(first).open_from == 5
}

test "Undo keeps a change that this tab hadn't heard of when it logged a price" {
  var book = gari_book()
  tab = two_tabs(book).0
  sell(edit book, place_of(book, "Esi"), 1, 30, :olonka)
  save_elsewhere(tab, book, is_heard: false)
  enter(tab, "Price of Ama's gari", "22")
  press_if_offered(tab, "Undo")
  expect prices(saved_book(tab)) == [20, 30, 20]
}

test "and the steps from before that change are forgotten" {
  tab = two_tabs(gari_book()).0
  enter(tab, "Price of Ama's gari", "22")
  var book = saved_book(tab)
  sell(edit book, place_of(book, "Esi"), 1, 30, :olonka)
  save_elsewhere(tab, book, is_heard: false)
  enter(tab, "Price of Yaa's gari", "24")
  tab.click("Undo")
  expect prices(saved_book(tab)) == [22, 30, 20] and tab.is_disabled("Undo")
}

test "Undo and Redo can't step over a change that this tab hasn't heard of, and say so" {
  tab = two_tabs(gari_book()).0
  enter(tab, "Price of Ama's gari", "22")
  button = each("Undo", "Redo")
  if button == "Redo" { tab.click("Undo") }
  var book = saved_book(tab)
  sell(edit book, place_of(book, "Esi"), 1, 30, :olonka)
  save_elsewhere(tab, book, is_heard: false)
  tab.click(button)
  expect tab.is_visible("Nothing was done, since another tab has changed the book.")
  expect saved_book(tab) == book and tab.value("Price of Esi's gari") == "30.00"
  expect tab.is_disabled("Undo") and tab.is_disabled("Redo")
}

test "nor over one that it learns of by being refused" {
  tab = two_tabs(gari_book(5)).0
  tab.type("Week", "1")
  enter(tab, "Price of Ama's gari", "22")
  var book = saved_book(tab)
  close_next(edit book)
  save_elsewhere(tab, book, is_heard: false)
  tab.click("Away: Esi's gari")
  press_if_offered(tab, "Undo")
  expect saved_book(tab) == book
}

test "with no other tab, Undo works through a failed save, and saves once there's room" {
  tab = two_tabs(gari_book()).0
  tab.set_storage_full(true)
  for seller in ["Ama", "Esi", "Yaa"] { enter(tab, "Price of {seller}'s gari", "22") }
  tab.click("Undo")
  expect prices(downloaded_book(tab)) == [22, 22, 20]
  tab.set_storage_full(false)
  tab.click("Undo")
  expect prices(saved_book(tab)) == [22, 20, 20] and tab.count(css(".trouble")) == 0
}

type Event = log | undo | redo | unheard_change | fill_storage | free_storage

const events: List<Event> = [
  :log, :log, :log, :undo, :undo, :redo, :unheard_change, :fill_storage, :free_storage,
]

// One tab logs Ama's prices and the other Esi's. A third, which neither hears, logs Yaa's.
test "whatever happens, a tab changes only its own seller's saved price, and says why it can't" {
  set_time_limit(120s)
  var rng = random.new(each(0..12))
  (first, second) = two_tabs(gari_book())

  // For each tab that can't save, the book that was saved when it first couldn't.
  var failed_at = Map<Int, Book>()
  for step in 0..30 {
    at = rng.below(2)
    (tab, before) = ([first, second][at], saved_book(first))
    event = events[rng.below(events.size)]
    match event {
      :log => enter(tab, "Price of {["Ama", "Esi"][at]}'s gari", "{21 + step}")
      :undo => press_if_offered(tab, "Undo")
      :redo => press_if_offered(tab, "Redo")
      :fill_storage | :free_storage => tab.set_storage_full(event is :fill_storage)
      :unheard_change => {
        var changed = copy before
        sell(edit changed, place_of(changed, "Yaa"), 1, Cedis.units(2100 + 100 * step), :olonka)
        save_elsewhere(tab, changed, is_heard: false)
        continue
      }
    }

    after = saved_book(first)
    for other in 0..3 {
      expect other == at or prices(after)[other] == prices(before)[other]
    }

    if tab.count(css(".trouble")) == 0 {
      _ = failed_at.swap_remove(at)
      expect event is not :log or prices(after)[at] == 21 + step
    } else if event is :log {
      is_behind = failed_at.get_or_insert(at, before) != after
      expect tab.has_text(css(".trouble"), "another tab has changed the book") == is_behind
    } else {
      _ = failed_at.get_or_insert(at, before)
    }
  }
}
