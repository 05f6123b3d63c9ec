import random
import test_tabs { BrowserTab, css, open_tab, wait }
import ./helpers { choose, open_book, small_book }

with test_tabs

test "the page says so when the saved book can't be read" {
  tab = open_tab("/")
  tab.store(:unsent, "round-book", "not a book")
  tab.reload()
  expect tab.has_text(css(".trouble"), "can't be read")
}

test "a book that can't be read is offered as it was saved, even after she has started her own" {
  saved = `{"market":"Makola","first_day":"2026-03`
  tab = open_tab("/")
  tab.click("Book")
  expect tab.is_visible("Open a backup") and not tab.is_visible("Download the unreadable book")
  tab.store(:unsent, "round-book", saved)
  tab.reload()
  tab.click("Download it as it was saved")
  expect tab.downloads().map(file => file.text()) == [saved]

  choose(tab, "Book", "Start a new book")
  tab.type("Market", "Kejetia")
  tab.click("Start the book")
  tab.reload()
  expect tab.is_visible("Kejetia") and not tab.is_visible("Download it as it was saved")
  choose(tab, "Book", "Download the unreadable book")
  expect tab.downloads().map(file => file.text()) == [saved, saved]
}

test "with two unreadable books, the notice offers the latest, and the menu both" {
  tab = open_tab("/")
  tab.store(:unsent, "round-book", "older")
  tab.click("New week")
  latest = "\u{feff} Kɔkɔ\r\n\u{0}"
  tab.store(:unsent, "round-book", latest)
  tab.click("Download it as it was saved")
  choose(tab, "Book", "Download unreadable book 1 of 2")
  choose(tab, "Book", "Download unreadable book 2 of 2")
  expect tab.downloads().map(file => file.text()) == [latest, "older", latest]
}

test "a book that's damaged while changes can't be saved is offered too" {
  tab = open_book(small_book())
  tab.set_storage_full(true)
  tab.click("New week")
  tab.click("Book")
  expect tab.is_visible("Open a backup") and not tab.is_visible("Download the unreadable book")
  tab.press("escape")
  tab.store(:unsent, "round-book", "damaged")
  choose(tab, "Book", "Download the unreadable book")
  expect tab.downloads().map(file => file.text()) == ["damaged"]
}

type Event = damage | change | change_in_other_tab | reload | fill_storage | free_storage

const damaged_texts: List<Text> = ["", "null", `{"market":"Makola"}`, "\u{feff}[ɛ\r\n"]

// Downloads each unreadable book that the Book menu offers.
fn offered_books(tab: BrowserTab) -> List<List<u8>> {
  earlier = tab.downloads().size
  tab.click("Book")
  items = tab.texts(css("[role=menuitem]")).filter(item => item.contains("unreadable"))
  tab.press("escape")
  for item in items { choose(tab, "Book", item) }
  wait(5s)
  tab.downloads()[earlier..].map(file => file.body)
}

fn rename_market(tab: BrowserTab, name: Str) {
  choose(tab, "Book", "Change the name or first day")
  tab.type("Market", name)
  tab.click("Save")
}

test "whatever happens, the Book menu offers just the unreadable books that the browser still has" {
  set_time_limit(120s)
  var rng = random.new(each(0..12))
  (tab, other) = (open_book(small_book()), open_tab("/"))
  var damaged = Set<Text>()
  for at in 0..8 {
    match if at == 0 { Event.damage } else { Event.all[rng.below(Event.all.size)] } {
      :damage => {
        text = damaged_texts[rng.below(damaged_texts.size)]
        tab.store(:unsent, "round-book", text)
        other.reload()
        damaged.add(text)
      }
      :change => rename_market(tab, "Market {at}")
      :change_in_other_tab => rename_market(other, "Market {at}")
      :reload => tab.reload()
      :fill_storage => tab.set_storage_full(true)
      :free_storage => tab.set_storage_full(false)
    }

    stored = Set.of(tab.stored_keys(:unsent).filter_map(key => tab.stored(:unsent, key)))
    var kept = List<List<u8>>()
    for text in damaged {
      if stored.has(text) { kept.push(text.bytes) }
    }

    expect offered_books(tab).sorted() == kept.sorted()
  }
}
