// Leaving a field saves it, which can move the rows. The press that leaves it must land all the
// same.
import test_tabs { BrowserTab, css, wait }
import ../helpers { enter, open_round, saved_book }
import ../rules/book { Book }
import ../rules/fixtures { add_stall, gari_book, stall_of }

with test_tabs

// The gari book, with nobody visited in its second week.
fn unvisited_book() -> Book { Book { ..gari_book(0), last_week: 1 } }

// The window is tall enough that no press has to scroll it.
fn open_tall(book: Book, is_phone: Bool) -> BrowserTab {
  tab = open_round(book)
  tab.resize(if is_phone { 390 } else { 1280 }, 1400)
  tab
}

fn press(tab: BrowserTab, target: Str, is_phone: Bool, held_for: Duration = 100ms) {
  if is_phone { return tab.tap(target) }
  tab.hover(target)
  tab.pointer_down()
  wait(held_for)
  tab.pointer_up()
}

test "the press that brings a caution still logs the next stall" {
  is_phone = each(true, false)
  tab = open_tall(unvisited_book(), is_phone)
  tab.type("Price of Ama's gari", "35")
  press(tab, "Same as last time: Esi's gari", is_phone)
  expect tab.value("Price of Ama's gari") == "35.00" and tab.value("Price of Esi's gari") == "20.00"
  expect tab.has_text(css(".stall:first-child .caution"), "big change")
}

test "so does one that brings a refusal" {
  is_phone = each(true, false)
  tab = open_tall(unvisited_book(), is_phone)
  tab.type("Price of Ama's gari", "12,50")
  press(tab, "None for sale: Yaa's gari", is_phone)
  expect tab.attribute("None for sale: Yaa's gari", "aria-pressed") == "true"
  expect tab.has_text(css(".stall:first-child .problem"), "“12,50” wasn't saved.")
}

test "so does one that brings Use for the others, and one that takes it away" {
  set_time_limit(120s)
  var book = gari_book()
  _ = add_stall(edit book, book.add_product("Yam", :yam, 50), "Abu", [10])
  is_phone = each(true, false)
  tab = open_tall(book, is_phone)
  for (seller, target) in [("Ama", "Away: Yaa's gari"), ("Esi", "Away: Abu's yam")] {
    tab.type("Weight of {seller}'s gari", "1600")
    press(tab, target, is_phone)
    expect tab.attribute(target, "aria-pressed") == "true"
    expect tab.is_visible("Use for the others: Ama's gari") == (seller == "Ama")
  }
}

type Upheaval = caution | no_caution | refusal | no_refusal | weight | last_stall | failed_save

// Types something in Ama's row that will change the page when it's saved.
fn type_to_bring(tab: BrowserTab, upheaval: Upheaval) {
  price = "Price of Ama's gari"
  match upheaval {
    :no_caution => enter(tab, price, "35")
    :no_refusal => enter(tab, price, "0")
    :last_stall => for seller in ["Esi", "Yaa"] { tab.click("Away: {seller}'s gari") }
    :failed_save => tab.set_storage_full(true)
    else => {}
  }

  match upheaval {
    :caution => tab.type(price, "35")
    :refusal => tab.type(price, "12,50")
    :weight => tab.type("Weight of Ama's gari", "900")
    else => tab.type(price, "21")
  }
}

test "whatever leaving a field changes, a press ends just as it would after Tab, however slow" {
  set_time_limit(5m)
  var book = unvisited_book()
  _ = add_stall(edit book, book.add_product("Yam", :yam, 50), "Abu", [10])
  (is_phone, upheaval) = (each(true, false), each(Upheaval.all))
  var screens = List<Text>()
  for is_tabbed in [true, false] {
    tab = open_tall(book, is_phone)
    type_to_bring(tab, upheaval)
    if is_tabbed { tab.press("tab") }
    press(tab, "Away: Abu's yam", is_phone, held_for: 3s)
    expect tab.attribute("Away: Abu's yam", "aria-pressed") == "true"
    screens.push(tab.screen())
    tab.set_storage_full(false)
    tab.click("Same as last time: Abu's yam")
    tab.close()
  }

  expect screens[0] == screens[1]
}

test "a refusal still shows after the press that brought it, even on a button of its own row" {
  is_phone = each(true, false)
  tab = open_tall(unvisited_book(), is_phone)
  tab.type("Price of Ama's gari", "12,50")
  press(tab, "Same as last time: Ama's gari", is_phone)
  expect tab.value("Price of Ama's gari") == "20.00"
  expect tab.has_text(css(".problem"), "“12,50” wasn't saved.")
  press(tab, "Away: Ama's gari", is_phone)
  expect tab.count(css(".problem")) == 0
}

test "a press above the round does its job after the field is saved, in the week that it was typed" {
  is_phone = each(true, false)
  tab = open_tall(unvisited_book(), is_phone)
  tab.type("Price of Ama's gari", "35")
  press(tab, "New week", is_phone)
  expect tab.value("Week") == "2" and tab.value("Price of Ama's gari") == ""
  tab.type("Price of Ama's gari", "40")
  press(tab, "Undo", is_phone)
  expect tab.value("Week") == "2" and tab.value("Price of Ama's gari") == ""
  tab.type("Price of Ama's gari", "25")
  press(tab, "Index", is_phone)
  expect tab.texts(css(".index")) == ["125.00"]
}

test "a press on another field leaves the first one saved, and what's typed next in its place" {
  is_phone = each(true, false)
  tab = open_tall(unvisited_book(), is_phone)
  tab.type("Price of Ama's gari", "35")
  press(tab, "Price of Esi's gari", is_phone)
  for key in ["2", "1", "enter"] { tab.press(key) }
  expect tab.value("Price of Ama's gari") == "35.00" and tab.value("Price of Esi's gari") == "21.00"
}

test "if the release never comes, a weight is still saved, for its own measure and week" {
  tab = open_tall(unvisited_book(), false)
  tab.type("Weight of Ama's gari", "900")
  (target, choice) =
    each(("Measure of Ama's gari", "bowl"), ("Week", "0"), ("Away: Esi's gari", ""))
  tab.hover(target)
  tab.pointer_down()
  if choice.is_empty() { tab.hide() } else { tab.type(target, choice) }
  var expected = unvisited_book()
  stall_of(edit expected, "Ama").weigh(:olonka, 1, 900)
  expect saved_book(tab) == expected
}

test "so is one that's left by tapping a select" {
  tab = open_tall(unvisited_book(), true)
  tab.type("Weight of Ama's gari", "900")
  tab.tap(each("Measure of Ama's gari", "Week"))
  expect stall_of(saved_book(tab), "Ama").weighed_in(:olonka, 1) == 900
}
