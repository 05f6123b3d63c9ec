// A seller who goes back to a measure, after a spell in another.
import random { Rng }
import ./book { Book, Place }
import ./fixtures {
  add_stall, carry_on, empty_book, figures, glut_book, place_of, sell, spell_book, stall_of,
  tomato_book,
}
import ./index { Points }
import ./matching
import ./moves
import ./units { Cedis, Measure, Price }

test "a shrink that's found during her spell counts once, as it does if she was away" {
  var book = glut_book()
  expect figures(book) == [100, 125, 111.80, 125]
  stall_of(edit book, "Ama").log(1, :away)
  expect figures(book) == [100, 125, 111.80, 125]
}

test "what counted for her in the other measure is taken off" {
  expect figures(spell_book([(20, :bowl), (30, :bowl), (20, :heap)])) == [100, 100, 122.47, 100]
}

test "she's compared by weight only if every price in between was compared" {
  var book = spell_book([(20, :bowl), (30, :bowl), (20, :heap)])
  stall_of(edit book, "Ama").weigh(:heap, 0, 1000)
  stall_of(edit book, "Ama").weigh(:bowl, 2, 2000)
  expect figures(book) == [100, 100, 122.47, 100]
  stall_of(edit book, "Ama").weigh(:bowl, 2, none)
  stall_of(edit book, "Ama").weigh(:bowl, 1, 2000)
  expect figures(book) == [100, 70.71, 86.60, 100]
}

test "a change that was compared only by going back rules out a later one by weight" {
  sales: List<Measure> = [:bowl, :heap, :bowl, :bowl, :heap, :bowl, :heap]
  var book = spell_book(sales.map(measure => (Price(20), measure)))
  stall_of(edit book, "Ama").weigh(:heap, 0, 1000)
  stall_of(edit book, "Ama").weigh(:bowl, 4, 2000)
  expect figures(book) == List<Points>.filled(8, 100)
}

test "changes since her last break are still compared by weight" {
  var book = spell_book([(20, :bowl), (20, :olonka), (20, :bowl), (20, :heap)])
  stall_of(edit book, "Ama").weigh(:bowl, 1, 2000)
  stall_of(edit book, "Ama").weigh(:olonka, 2, 4000)
  stall_of(edit book, "Ama").weigh(:bowl, 3, 1000)
  stall_of(edit book, "Ama").weigh(:heap, 4, 500)
  expect figures(book) == [100, 100, 70.71, 141.42, 100]
  expect matching.compare(book.products[0], stall_of(book, "Ama"), 3)?.since == 2
}

test "a borrower follows the change that her lender found during her spell" {
  var book = tomato_book(["Esi", "Yaa", "Ama"])
  carry_on(edit book, 2)
  stall_of(edit book, "Esi").weigh(:heap, 0, 1000)
  stall_of(edit book, "Yaa").weigh(:heap, 0, 1000)
  stall_of(edit book, "Esi").weigh(:heap, 1, 800)
  sell(edit book, place_of(book, "Ama"), 1, 40, :bowl)
  expect figures(book) == [100, 111.80, 116.04]
}

test "she can go back and forth, and the index from price tags alone does the same" {
  book = spell_book([(30, :bowl), (25, :heap), (36, :bowl), (20, :heap)])
  expect figures(book) == [100, 100, 111.80, 109.54, 100]
  expect index.without_weighing(book).map(link => index.points(link.level)) == figures(book)
}

const measures: List<Measure> = [:heap, :heap, :bowl, :olonka]

// Draws a book with no weighings, in which nobody comes or goes. Everyone asks GH₵20 a heap in the
// first week and the last, and in between they miss weeks and sell by any measure at any price.
fn wandering_book(edit rng: Rng) -> Book {
  var book = empty_book(rng.between(2, 12))
  for product in 0..rng.between(1, 3) {
    id = book.add_product("Product {product}", :basket, rng.between(1, 90))
    for seller in 0..rng.between(1, 4) {
      place = add_stall(edit book, id, "Seller {seller}", [20])
      sell(edit book, place, book.last_week, 20)
      for week in 1..book.last_week {
        price = Cedis.units(rng.between(500, 6000))
        if rng.chance(0.8) { sell(edit book, place, week, price, measures[rng.below(4)]) }
      }
    }
  }

  book
}

test "with no weighings, the index is 100.00 when every seller is back where she began" (
  seed: u32,
) {
  var rng = random.new(seed)
  expect figures(wandering_book(edit rng)).last() == 100
}

test "once all are back, spells in unweighed measures leave the index as missed weeks would" (
  seed: u32,
) {
  var rng = random.new(seed), book = wandering_book(edit rng)
  for edit product in book.products {
    for edit stall in product.stalls {
      diligence = [0.0, 0.15, 0.5][rng.below(3)]
      for week in 0..=book.last_week {
        if rng.chance(diligence) { stall.weigh(:heap, week, rng.between(5, 8) * 100) }
      }
    }
  }

  with_spells = index.of(book)[book.last_week].level
  for edit product in book.products {
    for edit stall in product.stalls {
      stall.entries.retain((_, entry) => entry is :sold(sale) and sale.measure == :heap)
    }
  }

  expect moves.factor(with_spells - index.of(book)[book.last_week].level).is_near(1.0, 1e-6)
}
