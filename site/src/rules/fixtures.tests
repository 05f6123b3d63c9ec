// Short ways to write a book in a test.
import random { Rng }
import time
import ./book { Book, Place, Refusal }
import ./closing
import ./index { Points }
import ./months { Month }
import ./replacement { Newcomer, replace_seller }
import ./stall { Sale, Stall }
import ./units { Cedis, Grams, Measure, Price, Week }

pub fn empty_book(last_week: Week) -> Book {
  first_day = time.Date.of(2026, 3, 2) else panic("that's a date")
  Book { market: "Test Market", first_day, last_week }
}

// Adds a seller who joins in week 0, with a price for each week. A price of 0 means she was away.
pub fn add_stall(
  edit book: Book,
  product: Int,
  seller: Str,
  prices: [Int],
  measure: Measure = :heap,
) -> Place {
  place = book.add_seller(product, seller, measure, 0)
  for week, price in prices {
    if price == 0 {
      book.stall(place).log(week, :away)
    } else {
      sell(edit book, place, week, Price(Cedis.units(price * 100)), measure)
    }
  }

  place
}

pub fn sell(edit book: Book, place: Place, week: Week, price: Price, measure: Measure = :heap) {
  book.stall(place).log(week, :sold(Sale { price, measure }))
}

pub fn figures(book: Book) -> List<Points> { index.of(book).map(link => index.points(link.level)) }

pub fn months_of(book: Book) -> List<Month> { months.of(book, index.of(book)) }

pub fn close_next(edit book: Book) {
  closing.close(edit book, closing.closable(book) else panic("no month can be closed"))
}

// Finds the one stall in the book whose seller has this name.
pub fn place_of(book: Book, seller: Str) -> Place {
  places = book.products.flat_map(
    product => product.stalls
      .filter(stall => stall.seller == seller)
      .map(stall => Place { product: product.id, stall: stall.id })
  )
  [place] = places else panic("just one seller should have that name")
  place
}

pub fn stall_of(book: Book, seller: Str) -> edit Stall fails Refusal {
  book.stall(place_of(book, seller))
}

// Returns week 0 of a book in which each seller asks GH₵20 for a heap of tomatoes.
pub fn tomato_book(sellers: [Str]) -> Book {
  var book = empty_book(0)
  tomatoes = book.add_product("Tomatoes", :tomato, 50)
  for seller in sellers { _ = add_stall(edit book, tomatoes, seller, [20]) }
  book
}

// Opens the weeks up to this one. Everyone on the round with nothing logged repeats her last sale.
pub fn carry_on(edit book: Book, last_week: Week) {
  for week in book.last_week..=last_week {
    for edit stall in book.products[0].stalls {
      (_, sale) = stall.sale_before(week) else continue
      if stall.is_on_round(week) and not stall.entries.has(week) { stall.log(week, :sold(sale)) }
    }
  }

  book.last_week = last_week
}

// Ama's and Esi's heaps weigh 1,000 g in week 0, and Ama's is 800 g in week 1. Efua replaces her in
// week 2, at GH₵30. Esi's heap is 800 g in week 4.
pub fn replaced_book(sellers: [Str] = ["Ama", "Esi"], efuas_grams: Grams? = none) -> Book {
  var book = tomato_book(sellers)
  stall_of(edit book, "Ama").weigh(:heap, 0, 1000)
  stall_of(edit book, "Esi").weigh(:heap, 0, 1000)
  carry_on(edit book, 1)
  stall_of(edit book, "Ama").weigh(:heap, 1, 800)
  book.open_next_week()
  sale = Sale { price: 30, measure: :heap }
  replace_seller(edit book, place_of(book, "Ama"), Newcomer {
    seller: "Efua",
    sale,
    grams: efuas_grams,
  })

  carry_on(edit book, 4)
  stall_of(edit book, "Esi").weigh(:heap, 4, 800)
  book
}

// Ama's heap weighs 1,000 g in week 0, and Yaa's is never weighed. Efua replaces Ama in week 1 with
// 1,000 g, and has 800 g in week 3. Yaa is away in the weeks given.
pub fn handover_book(yaa_is_away: [Week], last_week: Week = 4) -> Book {
  var book = tomato_book(["Ama", "Yaa"])
  stall_of(edit book, "Ama").weigh(:heap, 0, 1000)
  book.open_next_week()
  sale = Sale { price: 20, measure: :heap }
  replace_seller(edit book, place_of(book, "Ama"), Newcomer { seller: "Efua", sale, grams: 1000 })
  carry_on(edit book, last_week)
  stall_of(edit book, "Efua").weigh(:heap, 3, 800)
  for week in yaa_is_away { stall_of(edit book, "Yaa").log(week, :away) }
  book
}

// Only Ama's heap has been weighed, at 1,000 g in week 0 and 800 g in week 1.
pub fn shrunk_book(last_week: Week) -> Book {
  var book = tomato_book(["Ama", "Esi"])
  carry_on(edit book, last_week)
  stall_of(edit book, "Ama").weigh(:heap, 0, 1000)
  stall_of(edit book, "Ama").weigh(:heap, 1, 800)
  book
}

// Ama is the first seller, and makes these sales from week 1 on. Esi keeps to her GH₵20 heap.
pub fn spell_book(amas_sales: [(Price, Measure)]) -> Book {
  var book = tomato_book(["Ama", "Esi"])
  carry_on(edit book, amas_sales.size)
  for at, (price, measure) in amas_sales {
    sell(edit book, place_of(book, "Ama"), at + 1, price, measure)
  }

  book
}

// Both heaps weigh 1,000 g in week 0. In week 1 Ama sells by an unweighed bowl, and Esi's heap is
// 800 g. Ama is back at the heap in week 2, and it's 800 g in week 3.
pub fn glut_book() -> Book {
  var book = spell_book([(40, :bowl), (20, :heap), (20, :heap)])
  stall_of(edit book, "Ama").weigh(:heap, 0, 1000)
  stall_of(edit book, "Esi").weigh(:heap, 0, 1000)
  stall_of(edit book, "Esi").weigh(:heap, 1, 800)
  stall_of(edit book, "Ama").weigh(:heap, 3, 800)
  book
}

// Weeks 0 and 1 are in March 2026, weeks 2 to 5 in April, and week 6 in May.
pub fn march_book(last_week: Week) -> Book {
  Book { ..empty_book(last_week), first_day: time.Date.of(2026, 3, 23) else panic("that's a date") }
}

// Ama sells tomatoes and Abu onions. March is 105.90, April 131.24 and May 150.00.
pub fn three_month_book() -> Book {
  var book = march_book(6)
  tomatoes = book.add_product("Tomatoes", :tomato, 50)
  onions = book.add_product("Onions", :onion, 50)
  _ = add_stall(edit book, tomatoes, "Ama", [20, 25, 25, 30, 30, 30, 30])
  _ = add_stall(edit book, onions, "Abu", [10, 10, 12, 12, 12, 0, 15])
  book
}

// Each seller asks GH₵20 for an olonka of gari in every week, and it weighs 2,000 g in week 0.
pub fn gari_book(last_week: Week = 1, sellers: [Str] = ["Ama", "Esi", "Yaa"]) -> Book {
  var book = empty_book(last_week)
  gari = book.add_product("Gari", :gari, 50)
  for seller in sellers {
    place = add_stall(edit book, gari, seller, List.filled(last_week + 1, 20), measure: :olonka)
    book.stall(place).weigh(:olonka, 0, 2000)
  }

  book
}

pub const drawn_weeks = 10

// Draws a book of tomatoes whose sellers come, go, miss weeks and are weighed seldom or never. Each
// weighing is one of that week's `sizes`. Lenders change in most of these books.
pub fn drawn_book(edit rng: Rng, sizes: [List<Grams>], measures: [Measure] = [:heap]) -> Book {
  var book = empty_book(drawn_weeks - 1)
  tomatoes = book.add_product("Tomatoes", :tomato, 50)
  for seller in 0..6 {
    joined = if seller < 3 { 0 } else { rng.below(6) }
    left = joined + 2 + rng.below(drawn_weeks)
    diligence = [0.0, 0.15, 0.5][rng.below(3)]
    place = book.add_seller(tomatoes, "Seller {seller}", :heap, joined)
    for week in joined..min(left, drawn_weeks) {
      measure = measures[rng.below(measures.size)]
      if rng.chance(0.8) {
        sell(edit book, place, week, Cedis.units(100 * rng.between(18, 22)), measure)
      }

      if rng.chance(if week == joined { diligence * 2.0 } else { diligence }) {
        book.stall(place).weigh(measure, week, rng.choice(sizes[week]))
      }
    }

    if left < drawn_weeks { book.stall(place).leave(left) }
  }

  book
}
