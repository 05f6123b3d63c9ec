// What the page says about a price or a weight that it wouldn't take.
import random
import test_tabs { BrowserTab, css, wait }
import ../helpers { enter, open_round, save_elsewhere }
import ../rules/fixtures { close_next, gari_book }
import ../screens { Screen }

with test_tabs

const about_price =
  "“22,50” wasn't saved for Ama's gari in week 2. Write the price in cedis, such as 20 or 12.50."

const about_weight = "“1.6” wasn't saved for Ama's gari in week 2. Write the weight in whole grams, such as 850, or in kilos, such as 1.2 kg."

test "a price that's refused as she goes to Index is told of there" {
  tab = open_round(gari_book())
  tab.type("Price of Ama's gari", "22,50")
  tab.click("Index")
  expect tab.is_visible(about_price) and tab.texts(css(".index")) == ["100.00"]
}

test "so is a weight that's refused as she turns to another week" {
  tab = open_round(gari_book())
  tab.type("Weight of Ama's gari", "1.6")
  tab.click(each("New week", "Earlier week"))
  expect tab.is_visible(about_weight)
}

test "it's told of until it's dismissed, or that price or weight is written" {
  tab = open_round(gari_book(4))
  enter(tab, "Price of Ama's gari", "22,50")
  enter(tab, "Weight of Ama's gari", "1.6")
  enter(tab, "Price of Esi's gari", "0")
  tab.click("Away: Ama's gari")
  expect tab.texts(css(".problem")).map(text => text.cut(' ').0) == ["“1.6”", "“0”"]
  tab.click("Index")
  tab.click("Dismiss: “0” wasn't saved for Esi's gari in week 5")
  expect tab.count(css(".problem")) == 1
  enter(tab, "Weight of Ama's olonka of gari", "1600")
  expect tab.count(css(".problem")) == 0
}

test "a price for a week that another tab has closed is told of too" {
  var book = gari_book(5)
  tab = open_round(book)
  tab.type("Week", "1")
  close_next(edit book)
  save_elsewhere(tab, book, is_heard: false)
  tab.type("Price of Ama's gari", "22")
  tab.click("Index")
  expect tab.has_text(
    css(".problem"),
    "“22” wasn't saved for Ama's gari in week 2. That week is closed.",
  )
}

test "it doesn't pass to a seller of another book" {
  tab = open_round(gari_book())
  enter(tab, "Price of Ama's gari", "22,50")
  save_elsewhere(tab, gari_book(sellers: ["Abu"]))
  expect tab.texts(css(".problem")) == [about_price]
}

data Typed { week: Int, seller: Text, is_price: Bool }

test "wherever she goes, the page tells of just the entries that haven't been put right" {
  set_time_limit(120s)
  var rng = random.new(each(0..10)), unsaved = Map<Typed, Text>(), screen = Screen.round
  (tab, picker) = (open_round(gari_book(2)), css(".week-picker select"))
  for step in 0..16 {
    week = tab.value(picker).to_int() else panic("a week is chosen")
    if screen is :round and rng.chance(0.6) {
      field = Typed { week, seller: ["Ama", "Esi"][rng.below(2)], is_price: rng.chance(0.5) }
      label = "{if field.is_price { "Price" } else { "Weight" }} of {field.seller}'s gari"
      if rng.chance(0.7) {
        unsaved[field] = "{step},5"
        tab.type(label, "{step},5")
      } else {
        _ = unsaved.swap_remove(field)
        tab.type(label, "{30 + step}")
      }
    }

    match rng.below(5) {
      0 => tab.click(if week > 0 { "Earlier week" } else { "Later week" })
      1 => tab.type(picker, "{rng.below(3)}")
      2 => {
        screen = Screen.all[rng.below(Screen.all.size)]
        tab.click(screen.label)
      }
      else => {
        screen = :round
        tab.click("Round")
      }
    }

    wait(30s)
    expect tab.count(css(".problem")) == unsaved.size
    for field, text in unsaved {
      why = if field.is_price { "Write the price" } else { "Write the weight" }
      if screen is :round and tab.value(picker) == "{field.week}" {
        row = ".stall:nth-child({if field.seller == "Ama" { 1 } else { 2 }})"
        expect tab.has_text(css("{row} .problem"), "“{text}” wasn't saved. {why}")
      } else {
        place = "{field.seller}'s gari in week {field.week + 1}"
        expect tab.has_text(css(".problem"), "“{text}” wasn't saved for {place}. {why}")
      }
    }
  }
}
