import test_tabs { BrowserTab, css }
import ../helpers { enter, open_round, save_elsewhere, saved_book }
import ../rules/fixtures { add_stall, close_next, figures, gari_book, place_of, sell, stall_of }
import ../rules/roster

with test_tabs

const amas_button = "Use for the others: Ama's gari"

fn weigh(tab: BrowserTab, seller: Str, grams: Str) {
  enter(tab, "Weight of {seller}'s gari", grams)
}

fn weights(tab: BrowserTab) -> List<Text> {
  ["Ama", "Esi", "Yaa"].map(seller => tab.value("Weight of {seller}'s gari"))
}

fn rows_with_button(tab: BrowserTab) -> List<Text> {
  tab.texts(css(".stall:has(.for-others button) h3"))
}

fn index_shown(tab: BrowserTab) -> Text { tab.texts(css(".index")).join(" ") }

fn weigh_next(tab: BrowserTab) -> List<Text> {
  tab.click("Index")
  titles = tab.texts(css("li:has(.reason) > h3"))
  tab.click("Round")
  titles
}

// Returns whose weight each of week 2's prices has in the ledger.
fn weighed_at(tab: BrowserTab) -> List<Text> {
  tab.click("Ledger")
  tab.click("Prices as CSV")
  tab.click("Round")
  file = tab.downloads().last() else panic("there should be a file")
  file.text()
    .lines()
    .filter(line => line.starts_with("2,"))
    .map(line => "{line.split(',').list()[8]}")
}

test "one press weighs the others, in that week alone, and is kept" {
  tab = open_round(gari_book())
  expect rows_with_button(tab) == []
  weigh(tab, "Ama", "1,600")
  expect rows_with_button(tab) == ["Ama"] and tab.texts(amas_button) == ["Use for the others"]
  expect index_shown(tab) == "107.72"
  expect weigh_next(tab) == ["Esi's olonka of gari", "Yaa's olonka of gari"]
  tab.click(amas_button)
  expect tab.is_visible("Esi and Yaa got the weight of 1,600 g.")
  for _ in 0..2 {
    expect tab.texts(css(".kilo b")) == List<Text>.filled(3, "GH₵12.50 a kilo")
    expect index_shown(tab) == "125.00" and weigh_next(tab) == [] and rows_with_button(tab) == []
    tab.click("Earlier week")
    expect weights(tab) == ["2000", "2000", "2000"]
    tab.reload()
    tab.click("Round")
  }
}

test "one Undo takes back the press, and a correction changes one stall" {
  tab = open_round(gari_book())
  weigh(tab, "Ama", "1600")
  tab.click(amas_button)
  tab.click("Undo")
  expect weights(tab) == ["1600", "", ""] and index_shown(tab) == "107.72"
  tab.click("Redo")
  expect index_shown(tab) == "125.00"
  weigh(tab, "Ama", "2000")
  expect weights(tab) == ["2000", "1600", "1600"] and index_shown(tab) == "116.04"
  weigh(tab, "Esi", "")
  expect weights(tab) == ["2000", "", "1600"] and rows_with_button(tab) == ["Ama", "Yaa"]
}

test "a seller who already has a weight is passed over" {
  tab = open_round(gari_book())
  weigh(tab, "Esi", "1800")
  weigh(tab, "Ama", "1600")
  expect index_shown(tab) == "111.57"
  tab.click(amas_button)
  expect tab.is_visible(
    "Yaa got the weight of 1,600 g. Passed over: Esi (already has a weight this week)."
  )
  expect weights(tab) == ["1600", "1800", "1600"] and index_shown(tab) == "120.19"
}

test "one who's away is passed over, and one who isn't visited gets it and still isn't" {
  var book = gari_book()
  book.log(place_of(book, "Yaa"), 1, :away)
  book.log(place_of(book, "Esi"), 1, none)
  tab = open_round(book)
  weigh(tab, "Ama", "1600")
  expect tab.is_visible("2 of 3 stalls visited")
  tab.click(amas_button)
  expect tab.is_visible("Esi got the weight of 1,600 g. Passed over: Yaa (marked Away).")
  expect weights(tab) == ["1600", "1600", ""] and tab.is_visible("2 of 3 stalls visited")
  enter(tab, "Price of Esi's gari", "22")
  expect tab.texts(css(".kilo b"))[1] == "GH₵13.75 a kilo" and index_shown(tab) == "131.10"
  expect weigh_next(tab) == ["Yaa's olonka of gari"]
}

test "those who borrowed are then weighed at their own stalls, and the index holds" {
  var book = gari_book()
  for edit stall in book.products[0].stalls { stall.weigh(:olonka, 0, none) }
  tab = open_round(book)
  weigh(tab, "Ama", "1600")
  expect index_shown(tab) == "100.00" and weighed_at(tab) == ["Ama", "Ama", "Ama"]
  tab.click(amas_button)
  expect index_shown(tab) == "100.00" and weighed_at(tab) == ["Ama", "Esi", "Yaa"]
  expect weigh_next(tab) == []
}

test "a press in an earlier week leaves a later weighing" {
  var book = gari_book(2)
  stall_of(edit book, "Yaa").weigh(:olonka, 2, 2000)
  tab = open_round(book)
  tab.click("Earlier week")
  weigh(tab, "Ama", "1600")
  tab.click(amas_button)
  expect weights(tab) == ["1600", "1600", "1600"]
  tab.click("Later week")
  expect weights(tab) == ["", "", "2000"] and figures(saved_book(tab)) == [100.00, 125.00, 116.04]
}

test "a seller who has left gets no weight, and isn't named" {
  var book = gari_book()
  kofi = add_stall(edit book, 1, "Kofi", [20], measure: :olonka)
  book.stall(kofi).weigh(:olonka, 0, 2000)
  roster.stop_visiting(edit book, kofi)
  tab = open_round(book)
  weigh(tab, "Ama", "1600")
  tab.click(amas_button)
  expect tab.is_visible("Esi and Yaa got the weight of 1,600 g.")
  expect not tab.screen().contains("Kofi") and index_shown(tab) == "125.00"
  expect saved_book(tab).stall(kofi) == book.stall(kofi)
}

test "it goes by the measure that each row shows, and saves just what typing would" {
  var book = gari_book(sellers: ["Ama", "Esi", "Yaa", "Afi", "Efua"])
  for seller in ["Esi", "Yaa"] { book.log(place_of(book, seller), 1, none) }
  sell(edit book, place_of(book, "Yaa"), 0, 9, :bowl)
  var saved = List<Text?>()
  for is_typed in [true, false] {
    tab = open_round(book)
    tab.type("Measure of Esi's gari", "milk_tin")
    tab.type("Measure of Yaa's gari", "olonka")
    tab.click("None for sale: Afi's gari")
    tab.type("Measure of Efua's gari", "bowl")
    weigh(tab, "Ama", "1600")
    if is_typed {
      weigh(tab, "Yaa", "1600")
    } else {
      tab.click(amas_button)
      expect tab.is_visible(
        "Yaa got the weight of 1,600 g. Passed over: Esi (sells by the milk tin); Afi (marked None); Efua (sells by the bowl)."
      )
    }

    expect weights(tab) == ["1600", "", "1600"] and rows_with_button(tab) == []
    saved.push(tab.stored(:unsent, "round-book"))
    tab.close()
  }

  expect saved[0] == saved[1]
}

test "those who are passed over for the same reason are named together" {
  var book = gari_book(sellers: ["Ama", "Esi", "Yaa", "Afi", "Efua", "Abu"])
  for seller in ["Esi", "Afi"] { stall_of(edit book, seller).weigh(:olonka, 1, 1800) }
  for seller in ["Yaa", "Abu"] { sell(edit book, place_of(book, seller), 1, 9, :bowl) }
  tab = open_round(book)
  weigh(tab, "Ama", "1600")
  tab.click(amas_button)
  expect tab.is_visible(
    "Efua got the weight of 1,600 g. Passed over: Esi and Afi (already have a weight this week); Yaa and Abu (sell by the bowl)."
  )
}

test "it isn't offered for a weight of another measure than her row's, or in a closed week" {
  var book = gari_book(5)
  stall_of(edit book, "Ama").weigh(:olonka, 1, 1600)
  tab = open_round(book)
  tab.type("Week", "1")
  tab.type("Measure of Ama's gari", "bowl")
  expect rows_with_button(tab) == []
  tab.click("Undo")
  expect rows_with_button(tab) == ["Ama"]
  close_next(edit book)
  save_elsewhere(tab, book)
  expect weights(tab) == ["1600", "", ""] and rows_with_button(tab) == []
}

test "a correction that's still in the field is what the others get" {
  tab = open_round(gari_book())
  weigh(tab, "Ama", "1600")
  tab.type("Weight of Ama's gari", "1700")
  tab.click(amas_button)
  expect weights(tab) == ["1700", "1700", "1700"]
}

test "a tab that's behind replaces nothing that another has done, and says what happened" {
  var book = gari_book(5)
  stall_of(edit book, "Ama").weigh(:olonka, 1, 1600)
  tab = open_round(book)
  tab.type("Week", "1")
  message = match each("weighed", "cleared", "closed") {
    "weighed" => {
      stall_of(edit book, "Esi").weigh(:olonka, 1, 1800)
      book.log(place_of(book, "Yaa"), 1, :away)
      "Nobody got the weight of 1,600 g. Passed over: Esi (already has a weight this week); Yaa (marked Away)."
    }
    "cleared" => {
      stall_of(edit book, "Ama").weigh(:olonka, 1, none)
      "Nothing was done, since that weight has been cleared in another tab."
    }
    else => {
      close_next(edit book)
      "That week is closed. To correct it, reopen its month on the Months screen."
    }
  }

  save_elsewhere(tab, book, is_heard: false)
  tab.click(amas_button)
  expect tab.is_visible(message) and saved_book(tab) == book
}

test "the button has a line of its own under the weight, and is big enough for a thumb" {
  set_time_limit(120s)
  tab = open_round(gari_book())
  tab.resize(each(340, 800, 1280), 900)
  weigh(tab, "Ama", "1600")
  (button, field) =
    (tab.bounding_box(amas_button), tab.bounding_box(css(".stall:first-child .weight")))
  expect button.height >= 44.0 and button.x == field.x and button.y > field.y + field.height
  expect not tab.bounding_boxes(css(".stall :is(h3, .input, select, .shortcuts, .result)"))
    .any(other => other.overlaps(button))
  expect not tab.overflows_horizontally(css("html"))
}

test "the focus stays in her row when the button goes" {
  tab = open_round(gari_book())
  weigh(tab, "Ama", "1600")
  tab.press_in(amas_button, "enter")
  expect rows_with_button(tab) == [] and tab.is_focused(css(".stall:first-child"))
}
