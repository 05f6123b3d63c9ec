import json
import random
import ./drawn_market { drawn_market }
import ./fixtures { close_next, figures, gari_book, place_of, sell, stall_of }
import ./stall { Entry }

// Returns the gari book, with 1,600 g entered for Ama in its second week.
fn weighed_book() -> Book {
  var book = gari_book()
  weighing.enter(edit book, place_of(book, "Ama"), :olonka, 1, 1600)
  book
}

fn press(edit book: Book, chosen: Chosen = Map()) -> List<Outcome> {
  enter(edit book, place_of(book, "Ama"), :olonka, 1, chosen).others.map(it => it.outcome)
}

test "the others get the weight, and then there's nobody left to offer it to" {
  var book = weighed_book()
  expect is_offered(book, place_of(book, "Ama"), :olonka, 1, Map())
    and not is_offered(book, place_of(book, "Esi"), :olonka, 1, Map())
  expect press(edit book) == [:gets_it, :gets_it] and figures(book) == [100.00, 125.00]
  expect not is_offered(book, place_of(book, "Ama"), :olonka, 1, Map())
  before = copy book
  expect press(edit book) == [:has_weight, :has_weight] and book == before
}

test "an olonka's weight goes to no seller of another measure, whether or not she's been visited" {
  var book = weighed_book()
  sell(edit book, place_of(book, "Esi"), 1, 5, :margarine_tin)
  sell(edit book, place_of(book, "Yaa"), 0, 9, :bowl)
  book.log(place_of(book, "Yaa"), 1, none)
  before = copy book
  expect not is_offered(book, place_of(book, "Ama"), :olonka, 1, Map())
  expect press(edit book) == [:sells_by(:margarine_tin), :sells_by(:bowl)] and book == before
}

test "a measure that's chosen counts only until there's a price" {
  var book = weighed_book()
  book.log(place_of(book, "Esi"), 1, none)
  chosen: Chosen = Map.of(["Esi", "Yaa"], seller => (stall_of(book, seller).id, Measure.bowl))
  expect press(edit book, chosen) == [:sells_by(:bowl), :gets_it]
}

test "a seller with a weight that week is passed over, even if it's for another measure" {
  var book = weighed_book()
  stall_of(edit book, "Esi").weigh(:bowl, 1, 900)
  book.log(place_of(book, "Yaa"), 1, :none_for_sale)
  expect press(edit book) == [:has_weight, :none_for_sale]
}

test "it's refused in a closed week, or if the weight or the seller has gone" {
  var book = gari_book(5)
  expect press(edit book) fails Refusal.weight_is_gone
  weighing.enter(edit book, place_of(book, "Ama"), :olonka, 1, 1600)
  expect enter(edit book, Place { product: 1, stall: 9 }, :olonka, 1, Map()) fails Refusal.gone
  expect is_offered(book, place_of(book, "Ama"), :olonka, 1, Map())
  close_next(edit book)
  expect not is_offered(book, place_of(book, "Ama"), :olonka, 1, Map())
  expect press(edit book) fails Refusal.week_is_closed
}

// The measure of her last price up to this week, unless she has none this week and one is chosen.
fn plain_measure(stall: Stall, week: Week, chosen: Chosen) -> Measure {
  var measure = stall.first_measure
  for when in 0..=week {
    if when == week and chosen.get(stall.id) is some(picked) { measure = picked }
    if stall.entries.get(when) is some(:sold(sale)) { measure = sale.measure }
  }

  measure
}

test "in any market, a press leaves the book as typing at each stall would" (seed: u32) {
  var rng = random.new(seed)
  market = drawn_market(seed)
  for week in 0..=market.last_week {
    product = market.products[rng.below(market.products.size)]
    stalls = product.stalls_on_round(week)
    giver = rng.choice(stalls) else continue
    var chosen: Chosen = Map()
    for stall in stalls {
      if rng.chance(0.3) {
        chosen[stall.id] = if rng.chance(0.5) { :heap } else { :bowl }
      }
    }

    (place, measure) =
      (Place { product: product.id, stall: giver.id }, plain_measure(giver, week, chosen))
    var pressed = copy market
    weighing.enter(edit pressed, place, measure, week, 777)
    var typed = copy pressed
    others = stalls.filter(stall => stall.id != giver.id)
    takers = others.filter(
      stall => not stall.weights.any((_, history) => history.has(week))
        and stall.entries.get(week) is none | some(:sold(_))
        and plain_measure(stall, week, chosen) == measure
    )
    for stall in takers {
      weighing.enter(edit typed, Place { ..place, stall: stall.id }, measure, week, 777)
    }

    expect is_offered(pressed, place, measure, week, chosen) == not takers.is_empty()
    report = enter(edit pressed, place, measure, week, chosen)
    expect json.encode(pressed) == json.encode(typed)
    expect report.grams == 777
    expect report.others.map(it => (it.seller, it.outcome is :gets_it))
      == others.map(stall => (stall.seller, takers.has(stall)))
  }
}
