// No proof covers the screens, so these try them in each week, with another drawn market for each.
import random
import test_tabs { BrowserTab, css }
import unicode
import ../helpers { enter, open_book, saved_book }
import ../rules/book { Book }
import ../rules/drawn_market { drawn_market }
import ../rules/reweighing { Need }
import ../rules/stall { Entry, Sale, Stall }
import ../rules/units { Week }

with test_tabs

fn open_at(market: Book, week: Week, screen: Str) -> BrowserTab {
  tab = open_book(market)
  tab.type("Week", "{week}")
  tab.click(screen)
  tab
}

fn is_filled_in(stall: Stall, week: Week) -> Bool {
  stall.is_on_round(week)
    and stall.sale_in(week) is none
    and stall.entries.any((when, entry) => when < week and entry is :sold(_))
}

test "the round and the basket mark just the prices that weren't logged" {
  set_time_limit(120s)
  week: Week = each(0..12)
  market = drawn_market(u32(week))
  tab = open_at(market, week, "Round")
  on_round = market.products.flat_map(product => product.stalls_on_round(week))
  expect tab.texts(css(".kilo")).map(text => text.contains("filled in"))
    == on_round.map(stall => is_filled_in(stall, week))

  // The basket lists every seller, but shows only prices by weight.
  tab.click("Basket")
  shown = tab.texts(css(".seller .now"))
  for at, stall in market.products.flat_map(product => product.stalls) {
    expect shown[at].contains("filled in")
      == (shown[at].contains("GH₵") and is_filled_in(stall, week))
  }
}

test "a price and a weight go to their own stall, measure and week, and nowhere else" {
  set_time_limit(120s)
  week: Week = each(0..12)
  var rng = random.new(week), market = drawn_market(u32(week))
  tab = open_at(market, week, "Round")
  for edit product in market.products {
    id = (rng.choice(product.stalls_on_round(week)) else continue).id
    edit stall = product.stalls[id - 1]
    who = "{stall.seller}'s {unicode.lower(product.name)}"
    measure = stall.measure_in(week)
    enter(tab, "Weight of {who}", "777")
    stall.weights.get_or_insert(measure, Map())[week] = 777
    tab.type("Measure of {who}", "crate")
    enter(tab, "Price of {who}", "12.34")
    stall.entries[week] = Entry.sold(Sale { price: 12.34, measure: :crate })
  }

  expect saved_book(tab) == market
}

test "so does a weight that's typed into Weigh next" {
  set_time_limit(120s)
  week: Week = each(0..12)
  var market = drawn_market(u32(week))
  need = reweighing.needs(market, week).first() else panic("every drawn market needs the scale")
  tab = open_at(market, week, "Index")
  enter(tab, field_of(need), "777")
  market.stall(need.place).weights.get_or_insert(need.measure, Map())[week] = 777
  expect saved_book(tab) == market
}

fn field_of(need: Need) -> Text {
  "Weight of {need.seller}'s {need.measure.label} of {unicode.lower(need.product)}"
}

fn show_all(tab: BrowserTab) {
  more = css("button", showing: "Show all")
  if tab.count(more) > 0 { tab.click(more) }
}

test "an unsaved weight shows for its own stall, measure and week, wherever she goes meanwhile" {
  set_time_limit(120s)
  week: Week = each(3, 7, 11)
  market = drawn_market(u32(week))
  needs = reweighing.needs(market, week)
  tab = open_at(market, week, "Index")
  show_all(tab)
  for at, need in needs { tab.type(field_of(need), "{700 + at}") }
  tab.click("Earlier week")
  show_all(tab)
  expect reweighing.needs(market, week - 1).all(need => tab.value(field_of(need)) == "")
  tab.click("Basket")
  tab.click("Later week")
  tab.click("Index")
  show_all(tab)
  for at, need in needs { expect tab.value(field_of(need)) == "{700 + at}" }
}
