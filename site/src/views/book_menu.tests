import random
import test_tabs { BrowserTab, css, open_tab, wait }
import ../helpers { choose, enter, open_book, open_round, small_book }
import ../rules/fixtures { gari_book }

with test_tabs

test "a collector starts her own book, and catches a shrinking heap in its second week" {
  tab = open_tab("/")
  tab.click("Start your own book")
  tab.click("Start the book")
  expect tab.is_visible("Give the market a name.")
  tab.type("Market", "Kejetia")
  tab.type("Day of the first round", "2027-02-06")
  tab.click("Start the book")
  expect tab.is_visible("Kejetia") and not tab.is_visible("Start your own book")
  expect tab.count(css(".sheet")) == 8 and tab.count(css(".stall")) == 0

  tab.click("Add a seller of Tomatoes")
  enter(tab, "Seller's name", "Ama")
  enter(tab, "Price of Ama's tomatoes", "20")
  enter(tab, "Weight of Ama's tomatoes", "1000")
  tab.click("New week")
  tab.click("Same as last time: Ama's tomatoes")
  enter(tab, "Weight of Ama's tomatoes", "800")
  tab.reload()
  expect tab.texts(css(".index")) == ["125.00"] and tab.texts(css(".since b")) == ["+25.0%", "0.0%"]
  expect tab.has_text("Week", "Week 2 · 13 Feb")
}

test "a backup opens in another browser, and a damaged one changes nothing" {
  tab = open_book(small_book())
  choose(tab, "Book", "Download a backup")
  backup = tab.downloads()[0].text()

  phone = open_tab("/", browser: "phone")
  phone.add_file("cut.json", "application/json", backup[..backup.size - 9].bytes)
  phone.add_file("whole.json", "application/json", backup.bytes)
  choose(phone, "Book", "Open a backup")
  phone.type(css("input[type=file]"), "cut.json")
  expect phone.has_text(css(".problem"), "damaged") and phone.is_visible("Odum Junction Market")
  phone.type(css("input[type=file]"), "whole.json")
  expect phone.texts(css(".index")) == ["130.21"] and phone.count(css("dialog")) == 0
}

test "each download is named for the latest week's day, whichever week is showing" {
  tab = open_book(gari_book())
  tab.click("Earlier week")
  choose(tab, "Book", "Download a backup")
  for button in ["Ledger", "Prices as CSV", "Index as CSV", "Months", "Months as CSV"] {
    tab.click(button)
  }

  expect tab.downloads().map(file => file.name) == [
    "round-book-2026-03-09.json", "prices-2026-03-09.csv", "index-2026-03-09.csv",
    "months-2026-03-09.csv",
  ]
}

test "a book that's replaced by mistake comes back with Undo" {
  tab = open_book(small_book())
  choose(tab, "Book", "Open the sample")
  expect tab.has_text(css("dialog"), "your book for Test Market")
  tab.click("Open it")
  expect tab.is_visible("Food index, week 18")
  tab.click("Undo")
  expect tab.texts(css(".index")) == ["130.21"]
}

test "the market can be renamed, and its weeks moved" {
  tab = open_book(small_book())
  choose(tab, "Book", "Change the name or first day")
  tab.type("Market", "Makola")
  tab.type("Day of the first round", "1926-03-04")
  tab.click("Save")
  expect tab.is_visible("Choose a first day from 1957 to 2999.")
  tab.type("Day of the first round", "2026-03-04")
  tab.click("Save")
  expect tab.is_visible("Makola") and tab.has_text("Week", "Week 3 · 18 Mar")
}

test "the page says so when the saved book can't be read, or a change can't be saved" {
  tab = open_tab("/")
  tab.store(:unsent, "round-book", "not a book")
  tab.reload()
  expect tab.has_text(css(".trouble"), "can't be read")

  other = open_book(small_book())
  other.set_storage_full(true)
  other.click("New week")
  expect other.has_text(css(".trouble"), "couldn't save")
}

test "a book that can't be read is offered as it was saved, even after she has started her own" {
  saved = `{"market":"Makola","first_day":"2026-03`
  tab = open_tab("/")
  tab.click("Book")
  expect tab.is_visible("Open a backup") and not tab.is_visible("Download the unreadable book")
  tab.store(:unsent, "round-book", saved)
  tab.reload()
  tab.click("Download it as it was saved")
  expect tab.downloads().map(file => file.text()) == [saved]

  choose(tab, "Book", "Start a new book")
  tab.type("Market", "Kejetia")
  tab.click("Start the book")
  tab.reload()
  expect tab.is_visible("Kejetia") and not tab.is_visible("Download it as it was saved")
  choose(tab, "Book", "Download the unreadable book")
  expect tab.downloads().map(file => file.text()) == [saved, saved]
}

test "with two unreadable books, the notice offers the latest, and the menu both" {
  tab = open_tab("/")
  tab.store(:unsent, "round-book", "older")
  tab.click("New week")
  latest = "\u{feff} Kɔkɔ\r\n\u{0}"
  tab.store(:unsent, "round-book", latest)
  tab.click("Download it as it was saved")
  choose(tab, "Book", "Download unreadable book 1 of 2")
  choose(tab, "Book", "Download unreadable book 2 of 2")
  expect tab.downloads().map(file => file.text()) == [latest, "older", latest]
}

test "a book that's damaged while changes can't be saved is offered too" {
  tab = open_book(small_book())
  tab.set_storage_full(true)
  tab.click("New week")
  tab.click("Book")
  expect tab.is_visible("Open a backup") and not tab.is_visible("Download the unreadable book")
  tab.press("escape")
  tab.store(:unsent, "round-book", "damaged")
  choose(tab, "Book", "Download the unreadable book")
  expect tab.downloads().map(file => file.text()) == ["damaged"]
}

type Event = damage | change | change_in_other_tab | reload | fill_storage | free_storage

const damaged_texts: List<Text> = ["", "null", `{"market":"Makola"}`, "\u{feff}[ɛ\r\n"]

// Downloads each unreadable book that the Book menu offers.
fn offered_books(tab: BrowserTab) -> List<List<u8>> {
  earlier = tab.downloads().size
  tab.click("Book")
  items = tab.texts(css("[role=menuitem]")).filter(item => item.contains("unreadable"))
  tab.press("escape")
  for item in items { choose(tab, "Book", item) }
  wait(5s)
  tab.downloads()[earlier..].map(file => file.body)
}

fn rename_market(tab: BrowserTab, name: Str) {
  choose(tab, "Book", "Change the name or first day")
  tab.type("Market", name)
  tab.click("Save")
}

test "whatever happens, the Book menu offers just the unreadable books that the browser still has" {
  set_time_limit(120s)
  var rng = random.new(each(0..12))
  (tab, other) = (open_book(small_book()), open_tab("/"))
  var damaged = Set<Text>()
  for at in 0..8 {
    match if at == 0 { Event.damage } else { Event.all[rng.below(Event.all.size)] } {
      :damage => {
        text = damaged_texts[rng.below(damaged_texts.size)]
        tab.store(:unsent, "round-book", text)
        other.reload()
        damaged.add(text)
      }
      :change => rename_market(tab, "Market {at}")
      :change_in_other_tab => rename_market(other, "Market {at}")
      :reload => tab.reload()
      :fill_storage => tab.set_storage_full(true)
      :free_storage => tab.set_storage_full(false)
    }

    stored = Set.of(tab.stored_keys(:unsent).filter_map(key => tab.stored(:unsent, key)))
    var kept = List<List<u8>>()
    for text in damaged {
      if stored.has(text) { kept.push(text.bytes) }
    }

    expect offered_books(tab).sorted() == kept.sorted()
  }
}

test "a collector far down her round sees that a price wasn't saved" {
  tab = open_tab("/")
  tab.resize(390, 700)
  tab.click("Round")
  tab.set_storage_full(true)
  enter(tab, "Price of Mansa's mangoes", "71")
  expect tab.bounding_box(css(".trouble")).y >= 0.0
}

test "the browser asks before prices that weren't saved are left" {
  tab = open_round(small_book())
  tab.set_storage_full(true)
  enter(tab, "Price of Esi's tomatoes", "33")
  tab.reload()
  expect tab.browser_messages() == ["Leave site?"]
}

test "on every screen that writes in the book, a failed save is in sight and guarded" {
  set_time_limit(120s)
  tab = open_tab("/")
  tab.resize(each(390, 1280), 600)
  screen = each("Index", "Round", "Basket")
  tab.click(screen)
  tab.set_storage_full(true)
  match screen {
    "Index" => enter(tab, "Weight of Efua's heap of smoked herring", "300")
    "Round" => tab.click("Away: Mansa's mangoes")
    else => { choose(tab, "More for Mansa's mangoes", "Stop visiting") }
  }

  notice = tab.bounding_box(css(".trouble"))
  expect 0.0 <= notice.y <= 600.0 - notice.height
  tab.reload()
  expect tab.browser_messages() == ["Leave site?"]
}

test "once a save works again, nothing is lost and nothing is asked" {
  tab = open_round(small_book())
  tab.set_storage_full(true)
  enter(tab, "Price of Esi's tomatoes", "33")
  tab.set_storage_full(false)
  enter(tab, "Price of Abu's onions", "15")
  tab.reload()
  tab.click("Round")
  expect tab.browser_messages().is_empty() and tab.value("Price of Esi's tomatoes") == "33.00"
}
