import random
import ./drawn_market { drawn_market }
import ./ledger { Line }
import ./replacement { Newcomer, replace_seller }
import ./reweighing { Need }
import ./stall { Sale }

// Every week's index, and the ledger and Weigh next of the weeks before the latest.
data Record { links: List<index.Link>, lines: List<Line>, needs: List<List<Need>> }

fn record_of(book: Book) -> Record {
  links = index.of(book)
  Record {
    links,
    lines: ledger.lines(book, links).filter(line => line.week <= book.last_week),
    // In the week just gone, Weigh next leaves off whoever turns out to be leaving.
    needs: List.filled_by(book.last_week - 1, week => reweighing.needs(book, week)),
  }
}

test "no coming or going rewrites the weeks that have gone by" (seed: u32) {
  var book = drawn_market(seed), rng = random.new(seed)
  before = record_of(book)
  for turn in 0..8 {
    product = book.products[rng.below(book.products.size)]
    stall = rng.choice(product.stalls) else panic("every product has had a seller")
    place = Place { product: product.id, stall: stall.id }
    match rng.below(3) {
      _ if stall.left is not none => put_back(edit book, place)
      0 => stop_visiting(edit book, place)
      1 => _ = book.add_seller(place.product, "Joiner {turn}", :heap, book.last_week)
      else => {
        sale = Sale { price: 90, measure: :heap }
        replace_seller(edit book, place, Newcomer { seller: "Heir {turn}", sale, grams: 300 })
      }
    }

    expect record_of(book) == before
  }
}
