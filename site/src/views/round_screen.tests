import test_tabs { BrowserTab, css, open_tab }
import ../helpers { choose, enter, open_book, open_round, saved_book, small_book }
import ../rules/fixtures { gari_book, place_of, sell, stall_of, tomato_book }

with test_tabs

test "each stall shows its price by weight, and where the weight came from" {
  tab = open_round(small_book())
  expect tab.texts(css(".kilo"))
    == ["GH₵27.50 a kilo +10.0%", "GH₵41.25 a kilo filled in", "GH₵12.00 per bowl"]
  expect tab.texts(css(".basis"))
    == ["800 g, weighed in week 2", "Carried on from week 2", "Not weighed yet"]
  tab.click("Earlier week")
  expect tab.texts(css(".kilo"))
    == ["GH₵25.00 a kilo +25.0%", "GH₵37.50 a kilo +25.0%", "GH₵12.00 per bowl +20.0%"]
  expect tab.texts(css(".basis"))[..2] == ["800 g, weighed this week", "800 g, borrowed from Ama"]
  expect tab.value("Price of Ama's tomatoes") == "20.00"
    and tab.value("Weight of Ama's tomatoes") == "800"
}

test "the stalls that need the scale say so" {
  tab = open_round(small_book())
  expect tab.attribute("Weight of Ama's tomatoes", "placeholder") == "If weighed"
  expect tab.attribute("Weight of Abu's onions", "placeholder") == "Weigh this"
}

test "a new week is filled in until it's logged, and is kept" {
  tab = open_book(small_book())
  tab.click("New week")
  expect tab.is_visible("0 of 3 stalls visited") and tab.count(css(".filled-mark")) == 3
  expect tab.texts(css(".index")) == ["130.21"]
  tab.click("Same as last time: Ama's tomatoes")
  enter(tab, "Price of Esi's tomatoes", "33")
  expect tab.is_focused("Price of Abu's onions")
  tab.click("Index")
  expect tab.is_visible("Provisional: 1 stall not visited")
  tab.click("Round")
  enter(tab, "Price of Abu's onions", "10")
  expect tab.is_visible("3 of 3 stalls visited") and tab.count(css(".filled-mark")) == 0

  // Esi's price is just what was filled in, and onions are back where they began: 100 × 1.375^0.6.
  tab.reload()
  expect tab.texts(css(".index")) == ["121.05"]
}

test "a price of zero is refused, and the one before it stays" {
  tab = open_round(small_book())
  enter(tab, "Price of Ama's tomatoes", "0")
  expect tab.has_text(css(".problem"), "“0” wasn't saved. Nothing is priced at zero.")
  expect tab.value("Price of Ama's tomatoes") == "22.00" and tab.texts(css(".index")) == ["130.21"]
  enter(tab, "Price of Ama's tomatoes", "")
  expect tab.count(css(".problem")) == 0 and tab.is_visible("2 of 3 stalls visited")
}

test "what's out of season is filled in and marked, and the index holds" {
  tab = open_book(small_book())
  tab.click("New week")
  tab.click("Same as last time: Ama's tomatoes")
  tab.click("Mark out of season: Onions")
  expect tab.texts(css(".kilo"))[2] == "GH₵12.00 per bowl filled in"
  expect tab.texts(css(".index")) == ["130.21"]
  tab.click("Mark out of season: Tomatoes")
  expect tab.value("Price of Ama's tomatoes") == "22.00" and tab.is_visible("3 of 3 stalls visited")
  tab.click("None for sale: Abu's onions")
  expect tab.is_visible("2 of 3 stalls visited")
}

test "a weighing stays with its measure when the measure is changed" {
  tab = open_round(small_book())
  enter(tab, "Weight of Ama's tomatoes", "500")
  expect tab.texts(css(".kilo"))[0] == "GH₵44.00 a kilo +76.0%"
  expect tab.has_text(css(".caution"), "big change")
  expect tab.texts(css(".kilo"))[2].starts_with("GH₵12.00 per bowl")
  tab.type("Measure of Ama's tomatoes", "bowl")
  expect tab.texts(css(".kilo"))[0] == "GH₵22.00 per bowl"
    and tab.value("Weight of Ama's tomatoes") == ""
  expect tab.has_text(css(".caution"), "500 g was for the heap")
  tab.click("Rub it out")
  tab.type("Measure of Ama's tomatoes", "heap")
  expect tab.texts(css(".kilo"))[0] == "GH₵27.50 a kilo +10.0%"
}

test "a measure can be chosen before its price, and isn't carried to another week" {
  tab = open_round(small_book())
  tab.type("Measure of Esi's tomatoes", "basket")
  enter(tab, "Price of Esi's tomatoes", "90")
  expect tab.texts(css(".kilo"))[1] == "GH₵90.00 per basket"
  tab.click("Earlier week")
  expect tab.value("Measure of Esi's tomatoes") == "heap"
}

test "nor is it carried to another product, or to a seller who's added after hers is deleted" {
  tab = open_round(small_book())
  tab.click("Away: Ama's tomatoes")
  tab.type("Measure of Ama's tomatoes", "crate")
  tab.type("Measure of Esi's tomatoes", "basket")
  tab.click("Away: Abu's onions")
  choose(tab, "More for Esi's tomatoes", "Delete from the book")
  tab.click("Delete")
  tab.click("Add a seller of Tomatoes")
  enter(tab, "Seller's name", "Yaa")
  expect ["Ama's tomatoes", "Yaa's tomatoes", "Abu's onions"].map(
    who => tab.value("Measure of {who}")
  ) == ["crate", "heap", "bowl"]
}

test "a price that's typed and left goes into the week that it was typed in" {
  tab = open_round(small_book())
  tab.type("Price of Abu's onions", "15")
  tab.click("Earlier week")
  expect tab.value("Price of Abu's onions") == "12.00"
  tab.click("Later week")
  expect tab.value("Price of Abu's onions") == "15.00"
}

test "an empty week isn't passed over without asking" {
  tab = open_round(small_book())
  tab.click("New week")
  tab.click("New week")
  tab.click("Cancel")
  expect tab.value("Week") == "3"
  tab.click("New week")
  tab.click("Skip the week")
  expect tab.value("Week") == "4"
}

test "a price that may have lost a digit is queried" {
  tab = open_round(small_book())
  enter(tab, "Price of Ama's tomatoes", "2")
  expect tab.has_text(css(".caution"), "big change")
}

test "a price is queried once it's multiplied or divided by more than 1.6" {
  tab = open_round(gari_book())
  for (price, cautions) in [("32", 0), ("12.50", 0), ("32.01", 1), ("12.49", 1)] {
    enter(tab, "Price of Ama's gari", price)
    expect tab.count(css(".caution")) == cautions
  }
}

test "a stray space in the price doesn't rub out Away" {
  tab = open_round(small_book())
  enter(tab, "Price of Esi's tomatoes", " ")
  expect tab.attribute("Away: Esi's tomatoes", "aria-pressed") == "true"
}

test "a price that's still in its field is kept through a reload" {
  tab = open_round(small_book())
  tab.type("Price of Esi's tomatoes", "33")
  tab.reload()
  tab.click("Round")
  expect tab.value("Price of Esi's tomatoes") == "33.00"
}

test "however the page is left, each field of the round saves just what Enter would have" {
  set_time_limit(120s)
  field = each("Price of Ama's tomatoes", "Price of Esi's tomatoes", "Weight of Abu's onions")
  text = each("33", "", "0")
  model = open_round(small_book())
  enter(model, field, text)
  expected = model.stored(:unsent, "round-book")
  model.close()

  tab = open_round(small_book())
  tab.type(field, text)
  match each(0..3) {
    0 => tab.reload()
    1 => tab.close()
    else => tab.hide()
  }

  expect open_tab("/").stored(:unsent, "round-book") == expected
}

test "a price that was typed and then undone isn't entered again on leaving" {
  tab = open_round(small_book())
  tab.type("Price of Abu's onions", "15")
  tab.hide()
  tab.show()
  tab.click("Undo")
  tab.reload()
  tab.click("Round")
  expect tab.value("Price of Abu's onions") == "12.00"
}

test "a change of measure that's undone doesn't come back to take the next weighing" {
  tab = open_round(small_book())
  tab.type("Measure of Ama's tomatoes", "crate")
  tab.click("Undo")
  tab.click("Away: Ama's tomatoes")
  enter(tab, "Weight of Ama's tomatoes", "700")
  expect tab.value("Measure of Ama's tomatoes") == "heap"
}

type Touch = price | blank | weight | measure | same | away | none_for_sale

fn touch(tab: BrowserTab, kind: Touch) {
  match kind {
    :price => enter(tab, "Price of Ama's tomatoes", "31")
    :blank => enter(tab, "Price of Ama's tomatoes", "")
    :weight => enter(tab, "Weight of Ama's tomatoes", "700")
    :measure => tab.type("Measure of Ama's tomatoes", "crate")
    :same => tab.click("Same as last time: Ama's tomatoes")
    :away => tab.click("Away: Ama's tomatoes")
    :none_for_sale => tab.click("None for sale: Ama's tomatoes")
  }
}

test "whatever is done in a row and undone leaves no trace in what's written next" {
  set_time_limit(120s)
  tab = open_round(small_book())
  touch(tab, each(Touch.all))
  tab.click("Undo")
  for kind in [Touch.away, Touch.weight, Touch.price] { touch(tab, kind) }

  var expected = small_book()
  stall_of(edit expected, "Ama").weigh(:heap, 2, 700)
  sell(edit expected, place_of(expected, "Ama"), 2, 31)
  expect saved_book(tab) == expected
}

test "a stray comma or an exponent is refused in either field, and thousands and kilos aren't" {
  tab = open_round(small_book())
  for field in ["Price of Ama's tomatoes", "Weight of Ama's tomatoes"] {
    for text in ["0,500", ",500", "1e3"] {
      enter(tab, field, text)
      expect tab.has_text(
        css(".problem"),
        "“{text}” wasn't saved. Write the {field[..1].lower_ascii()}",
      )
    }
  }

  expect tab.is_disabled("Undo")
  enter(tab, "Price of Ama's tomatoes", "1,200.75")
  enter(tab, "Weight of Ama's tomatoes", "2,700 g")
  enter(tab, "Weight of Esi's tomatoes", "1.2 kg")
  expect ["Price of Ama", "Weight of Ama", "Weight of Esi"].map(it => tab.value("{it}'s tomatoes"))
    == ["1200.75", "2700", "1200"]
}

test "a first weight of 2, meant as kilos, draws no caution, and the next weighing counts from it" {
  tab = open_round(tomato_book(["Ama"]))
  enter(tab, "Weight of Ama's tomatoes", "2")
  expect tab.count(css(".caution, .problem")) == 0
  tab.click("New week")
  tab.click("Same as last time: Ama's tomatoes")
  enter(tab, "Weight of Ama's tomatoes", "2,000")
  expect tab.texts(css(".index")) == ["0.10"] and tab.has_text(css(".caution"), "big change")
}
