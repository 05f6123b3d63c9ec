import random
import ./drawn_market { drawn_market }
import ./fixtures {
  carry_on, drawn_book, drawn_weeks, figures, handover_book, place_of, replaced_book, sell,
  shrunk_book, stall_of, tomato_book,
}
import ./matching { compare }
import ./moves
import ./product { Product }
import ./replacement { Newcomer, replace_seller }
import ./stall { Sale, Stall }
import ./units { Grams, Measure, Week }

test "a newcomer doesn't follow a shrink that may be the one found before she came" {
  expect figures(replaced_book()) == [100, 111.80, 111.80, 111.80, 125]
}

test "a seller who followed one lender's shrink doesn't follow the next lender's too" {
  book = replaced_book(sellers: ["Ama", "Esi", "Yaa"], efuas_grams: 800)
  expect figures(book) == [100, 116.04, 116.04, 116.04, 125]
}

test "nor does one who followed it on going back to the heap" {
  var book = replaced_book(sellers: ["Ama", "Esi", "Yaa"], efuas_grams: 800)
  sell(edit book, place_of(book, "Yaa"), 1, 40, :bowl)

  // Yaa follows Ama in week 2, and only Esi's heap shrinks in week 4: 100 × 1.25^(3/4 + 1/3).
  expect figures(book) == [100, 111.80, 118.22, 118.22, 127.35]
}

test "she follows her lender's next change" {
  var book = replaced_book()
  carry_on(edit book, 5)
  stall_of(edit book, "Esi").weigh(:heap, 5, 640)
  expect figures(book) == [100, 111.80, 111.80, 111.80, 125, 156.25]
}

test "her price tag counts in a week when she doesn't follow" {
  var book = replaced_book()
  sell(edit book, place_of(book, "Efua"), 4, 33)
  expect figures(book) == [100, 111.80, 111.80, 111.80, 131.10]
}

test "a newcomer follows if no change was found before she came" {
  var book = replaced_book()
  stall_of(edit book, "Ama").weigh(:heap, 1, 1000)
  expect figures(book) == [100, 100, 100, 100, 125]
}

test "a change at another stall, which she didn't follow, doesn't stop her following her lender" {
  var book = tomato_book(["Ama", "Esi", "Yaa"])
  carry_on(edit book, 4)
  stall_of(edit book, "Ama").weigh(:heap, 0, 1000)
  stall_of(edit book, "Esi").weigh(:heap, 0, 1000)
  stall_of(edit book, "Esi").weigh(:heap, 1, 800)
  stall_of(edit book, "Ama").weigh(:heap, 4, 800)
  expect figures(book) == [100, 107.72, 107.72, 107.72, 125]
}

test "a first weighing that confirms a shrink leaves the index where it was" {
  var book = shrunk_book(1)
  expect figures(book) == [100, 125]
  stall_of(edit book, "Esi").weigh(:heap, 1, 800)
  expect figures(book) == [100, 125]
}

test "her own weighings count from the week after the first" {
  var book = shrunk_book(2)
  stall_of(edit book, "Esi").weigh(:heap, 1, 500)
  stall_of(edit book, "Esi").weigh(:heap, 2, 400)
  expect figures(book) == [100, 125, 139.75]
}

test "a first weighing in a week with no price counts just the same once she has one" {
  var book = shrunk_book(2)
  stall_of(edit book, "Esi").log(1, none)
  stall_of(edit book, "Esi").weigh(:heap, 1, 500)
  expect figures(book) == [100, 125, 125]
  stall_of(edit book, "Esi").weigh(:heap, 2, 400)
  expect figures(book) == [100, 125, 139.75]

  // Esi has her own weight by now, so this is Ama's change alone.
  stall_of(edit book, "Ama").weigh(:heap, 2, 640)
  expect figures(book) == [100, 125, 156.25]
}

test "in the week of her first weighing, she still passes over a change that she may have had" {
  var book = replaced_book()
  stall_of(edit book, "Efua").weigh(:heap, 4, 700)
  expect figures(book) == [100, 111.80, 111.80, 111.80, 125]
}

test "a borrower who was away follows a lender who came meanwhile" {
  expect figures(handover_book([1, 2, 3])) == [100, 100, 100, 125, 125]
  expect figures(handover_book([])) == [100, 100, 100, 125, 125]
}

test "or one who was first weighed meanwhile" {
  var book = tomato_book(["Ama", "Esi"])
  carry_on(edit book, 2)
  stall_of(edit book, "Ama").weigh(:heap, 1, 1000)
  stall_of(edit book, "Ama").weigh(:heap, 2, 800)
  stall_of(edit book, "Esi").log(1, :away)
  expect figures(book) == [100, 100, 125]
}

test "she follows one lender's change and then the next lender's" {
  var book = tomato_book(["Ama", "Yaa"])
  stall_of(edit book, "Ama").weigh(:heap, 0, 1000)
  carry_on(edit book, 1)
  stall_of(edit book, "Ama").weigh(:heap, 1, 800)
  book.open_next_week()
  sale = Sale { price: 20, measure: :heap }
  replace_seller(edit book, place_of(book, "Ama"), Newcomer { seller: "Efua", sale, grams: 800 })
  carry_on(edit book, 4)
  stall_of(edit book, "Efua").weigh(:heap, 3, 640)
  for week in 1..=3 { stall_of(edit book, "Yaa").log(week, :away) }
  expect figures(book) == [100, 125, 125, 156.25, 156.25]
}

test "being away doesn't make her follow a change that she may have had" {
  var book = replaced_book(sellers: ["Ama", "Esi", "Yaa"], efuas_grams: 800)
  stall_of(edit book, "Esi").weigh(:heap, 3, 800)
  for week in 2..=3 { stall_of(edit book, "Yaa").log(week, :away) }
  expect figures(book) == [100, 116.04, 116.04, 129.74, 125]
}

test "she follows just what she would have with a price in every week since her first" (seed: u32) {
  book = drawn_market(seed)
  for product in book.products {
    for at in 0..product.stalls.size {
      for measure in [Measure.heap, Measure.bowl] {
        expect_missed_weeks_not_to_matter(product, at, measure, book.last_week)
      }
    }
  }
}

// She may have been away, off the round, or selling by another measure.
fn expect_missed_weeks_not_to_matter(product: Product, at: Size, measure: Measure, until: Week) {
  stall = product.stalls[at]
  var faithful = product
  faithful.stalls[at].absences.clear()
  for week in 0..=until {
    if stall.has_sold_before(measure, week) {
      faithful.stalls[at].log(week, :sold(Sale { price: 20, measure }))
    }
  }

  var followed = 0, would_have = 0
  for week in 0..=until {
    would_have += resizing(faithful, at, measure, week)
    followed += resizing(product, at, measure, week)
    if stall.sale_in(week)?.measure != measure { continue }
    expect moves.factor(followed - would_have).is_near(1.0, 1e-7)
    if stall.has_weighed(measure, week) { return }
  }
}

fn resizing(product: Product, at: Size, measure: Measure, week: Week) -> Int {
  found = compare(product, product.stalls[at], week) else return 0
  is_same = found.before.measure == measure and found.now.measure == measure
  if is_same { moves.of_seller(found, 0).measures } else { 0 }
}

// Every heap in this market is the same size, and they all halve together in some weeks. So the
// truth is known, and a stretch of weeks that's counted twice shows as a halving too many.
test "no heap is taken to have shrunk more than it really did" (seed: u32) {
  var rng = random.new(seed)
  for _ in 0..20 {
    var halvings: List<Int> = [0]
    for week in 1..drawn_weeks { halvings.push(halvings[week - 1] + rng.below(2)) }
    sizes: List<List<Grams>> = halvings.map(count => [Grams(1024 >> count)])
    product = drawn_book(edit rng, sizes).products[0]
    for stall in product.stalls {
      var counted = 0
      for week in 0..drawn_weeks {
        found = compare(product, stall, week) else continue
        counted += halvings_in(moves.of_seller(found, 0).measures)
        expect counted <= halvings[week] - halvings[known_by(product, stall)]
      }
    }
  }
}

fn halvings_in(change: Int) -> Int {
  (F64(change) / F64(moves.change(1, 2))).round().to_int_clamped(low: 0)
}

// Returns the last week in which any heap was seen to be smaller, by the time of her first price or
// weighing. Shrinking up to then was old news when she began.
fn known_by(product: Product, stall: Stall) -> Int {
  var known = 0
  for week in 0..drawn_weeks {
    for other in product.stalls {
      grams = other.weighed_in(:heap, week) else continue
      if grams < (other.weighing(:heap, max(week - 1, 0))?.grams else 0) { known = week }
    }

    if stall.sale_in(week) is not none or stall.has_weighed(:heap, week) { break }
  }

  known
}
