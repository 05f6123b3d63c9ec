// Leaving a field saves it, which can move the rows. The press that leaves it must land all the
// same.
import test_tabs { BrowserTab, css, wait }
import ../helpers { open_book }
import ../rules/book { Book }
import ../rules/fixtures { book_g }

with test_tabs

// Book G, with nobody visited in its second week.
fn unvisited_book() -> Book { Book { ..book_g(0), last_week: 1 } }

fn open_round(book: Book, is_phone: Bool) -> BrowserTab {
  tab = open_book(book)
  tab.resize(if is_phone { 390 } else { 1280 }, 1400)
  tab.click("Round")
  tab
}

fn press(tab: BrowserTab, target: Str, is_phone: Bool, held_for: Duration = 100ms) {
  if is_phone { return tab.tap(target) }
  tab.hover(target)
  tab.pointer_down()
  wait(held_for)
  tab.pointer_up()
}

test "the press that brings a caution still logs the next stall" {
  is_phone = each(true, false)
  tab = open_round(unvisited_book(), is_phone)
  tab.type("Price of Ama's gari", "35")
  press(tab, "Same as last time: Esi's gari", is_phone)
  expect tab.value("Price of Ama's gari") == "35.00" and tab.value("Price of Esi's gari") == "20.00"
  expect tab.has_text(css(".stall:first-child .caution"), "big change")
}

test "so does one that brings a refusal" {
  is_phone = each(true, false)
  tab = open_round(unvisited_book(), is_phone)
  tab.type("Price of Ama's gari", "12,50")
  press(tab, "None for sale: Yaa's gari", is_phone)
  expect tab.attribute("None for sale: Yaa's gari", "aria-pressed") == "true"
  expect tab.has_text(css(".stall:first-child .problem"), "“12,50” wasn't saved.")
}
