// Checks the index against a plain model of filling in missing prices, in books where nobody
// borrows, comes or goes. It keeps each real or filled-in price in floats, as a spreadsheet would.
import ./book { Book, Place }
import ./fixtures { add_stall, empty_book, sell }
import ./index
import ./moves
import ./units { Cedis }

type Few = Int where 0 <= it <= 2
type SomeWeek = Int where 0 <= it <= 5
type SomeCedis = Int where 1 <= it <= 60
type SomeGrams = Int where 200 <= it <= 900
data Note { product: Few, seller: Few, week: SomeWeek, price: SomeCedis, grams: SomeGrams? }

const spending = [50, 20, 5]

// Every heap starts with a weighing of its own, so nothing is borrowed.
fn book_of(notes: [Note]) -> Book {
  var book = empty_book(5)
  for at, amount in spending {
    id = book.add_product("Product {at}", :basket, amount)
    for seller in 0..3 {
      book.stall(add_stall(edit book, id, "Seller {seller}", [])).weigh(:heap, 0, 500)
    }
  }

  for note in notes {
    place = Place { product: note.product + 1, stall: note.seller + 1 }
    sell(edit book, place, note.week, Cedis.units(note.price * 100))
    if note.grams is some(grams) { book.stall(place).weigh(:heap, note.week, grams) }
  }

  book
}

fn price_by_weight(notes: [Note], product: Int, seller: Int, week: Int) -> F64? {
  hers = notes.filter(note => note.product == product and note.seller == seller)
  price = (try hers.last_where(note => note.week == week)).price
  weighed =
    hers.sorted_by(note => note.week).last_where(it => it.week <= week and it.grams is not none)
  F64(price) / F64(weighed?.grams else 500)
}

fn model(notes: [Note]) -> List<F64> {
  var prices = Map<(Int, Int), F64>(), level = 100.0, series = List<F64>()
  for week in 0..=5 {
    var ratios = Map<Int, List<F64>>()
    for (product, seller), before in prices {
      now = price_by_weight(notes, product, seller, week) else continue
      ratios.get_or_insert(product, []).push(now / before)
    }

    var basket = 1.0
    whole = ratios.keys().sum(product => spending[product])
    for product, each in ratios {
      basket *= mean(each).pow(F64(spending[product]) / F64(whole))
    }

    for product in 0..3 {
      carry = if ratios.get(product) is some(each) { mean(each) } else { basket }
      for seller in 0..3 {
        if price_by_weight(notes, product, seller, week) is some(real) {
          prices[(product, seller)] = real
        } else if edit prices.get((product, seller)) is some(filled) {
          filled *= carry
        }
      }
    }

    level *= basket
    series.push(level)
  }

  series
}

fn mean(ratios: [F64]) -> F64 {
  var product = 1.0
  for ratio in ratios { product *= ratio }
  product.pow(1.0 / F64(ratios.size))
}

test "the index agrees with the plain model of filling in" (
  some_notes: List<Note>,
  more: List<Note>,
  yet_more: List<Note>,
) {
  notes = some_notes + more + yet_more
  expected = model(notes)
  for week, link in index.of(book_of(notes)) {
    expect (100.0 * moves.factor(link.level) / expected[week]).is_near(1.0, 1e-6)
  }
}
