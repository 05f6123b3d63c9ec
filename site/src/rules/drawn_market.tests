// Draws a whole market, a week at a time, by the calls that the page makes. Sellers join, leave,
// are replaced or put back, miss weeks and change measure, and products go out of season.
// In most markets, the spending changes along the way.
import random { Rng }
import ./book { Book, Place }
import ./fixtures { empty_book }
import ./replacement { Newcomer, replace_seller }
import ./roster
import ./stall { Sale }
import ./units { Cedis, Grams, Measure, Week }
import ./weighing

const last_week = 11
const measures: List<Measure> = [:heap, :heap, :heap, :bowl]

// 950 and 960 are on either side of what casts doubt on a neighbour's 1,000.
const sizes = [1000, 1000, 960, 950, 800, 640]

// What the prices and weights of those who came by Replace are multiplied by, in percent. The same
// seed draws the same market, whatever these are.
pub data Newcomers { price: Int = 100, weight: Int = 100 }

pub fn drawn_market(seed: u32, newcomers: Newcomers = Newcomers {}) -> Book {
  var rng = random.new(seed), book = empty_book(0)
  for week in 0..=last_week {
    if week > 0 { book.open_next_week() }

    // Each product starts with three sellers, and the last starts late.
    for _ in 0..(if week == 0 { 3 } else if week == 3 { 1 } else { 0 }) {
      id = book.add_product("Product {book.products.size}", :basket, rng.between(1, 90))
      for _ in 0..3 { _ = join(edit rng, edit book, id, week) }
    }

    for product in copy book.products {
      is_in_season = rng.chance(0.8)
      for stall in product.stalls {
        place = Place { product: product.id, stall: stall.id }
        if stall.left is not none and rng.chance(0.03) { roster.put_back(edit book, place) }
        if not book.stall(place).is_on_round(week) { continue }
        if is_in_season {
          visit(edit rng, edit book, place, week, newcomers)
        } else {
          book.stall(place).log(week, :none_for_sale)
        }

        maybe_part(edit rng, edit book, place, newcomers)
      }

      // A new seller's past weeks may be copied in from paper.
      if rng.chance(0.15) {
        joined = rng.between(0, week)
        place = join(edit rng, edit book, product.id, joined)
        for past in joined..=week { visit(edit rng, edit book, place, past, newcomers) }
      }
    }
  }

  for _ in 0..rng.below(4) {
    edit product = book.products[rng.below(book.products.size)]
    product.spend_from(rng.between(1, last_week), rng.between(1, 90))
  }

  book
}

fn join(edit rng: Rng, edit book: Book, product: Int, week: Week) -> Place {
  name = "Seller {book.products[book.product_position(product)].stalls.size}"
  book.add_seller(product, name, pick(edit rng, measures), week)
}

fn visit(edit rng: Rng, edit book: Book, place: Place, week: Week, newcomers: Newcomers) {
  scale = if book.stall(place).seller.starts_with("Newcomer") { newcomers } else { Newcomers {} }
  usual = book.stall(place).measure_in(week)

  // Some sellers go back and forth between measures.
  restlessness = if place.stall % 3 == 0 { 0.7 } else { 0.15 }
  measure = if rng.chance(restlessness) { pick(edit rng, measures) } else { usual }
  match rng.below(12) {
    0 => {}
    1 => book.stall(place).log(week, :away)
    2 => book.stall(place).log(week, :none_for_sale)
    else => book.stall(place).log(week, :sold(sale(edit rng, measure, scale)))
  }

  // Some stalls are weighed often, and some hardly ever.
  if rng.chance([0.02, 0.15, 0.5][(place.product + place.stall) % 3]) {
    weighing.enter(edit book, place, measure, week, weight(edit rng, scale))
  }
}

fn maybe_part(edit rng: Rng, edit book: Book, place: Place, newcomers: Newcomers) {
  week = book.last_week
  if rng.chance(0.04) {
    roster.stop_visiting(edit book, place)
  } else if rng.chance(0.08) {
    newcomer = Newcomer {
      seller: "Newcomer {week} for {place.stall}",
      sale: sale(edit rng, pick(edit rng, measures), newcomers),
      grams: if rng.chance(0.5) { weight(edit rng, newcomers) } else { none },
    }

    // She may be replaced before anything has been logged for her that week.
    if rng.chance(0.5) { book.stall(place).log(week, none) }
    replace_seller(edit book, place, newcomer)
  }
}

fn sale(edit rng: Rng, measure: Measure, scale: Newcomers) -> Sale {
  Sale { price: Cedis.units(pick(edit rng, [20, 20, 20, 17, 22, 31]) * scale.price), measure }
}

fn weight(edit rng: Rng, scale: Newcomers) -> Grams { pick(edit rng, sizes) * scale.weight / 100 }

fn pick<T: Copy>(edit rng: Rng, choices: [T]) -> T { choices[rng.below(choices.size)] }
