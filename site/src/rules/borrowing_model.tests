// Checks one product's index against a plain model, on drawn books in which lenders often change.
import random
import ./fixtures { drawn_book, drawn_weeks }
import ./index
import ./moves
import ./plain_sellers { ratios }
import ./stall { Stall }
import ./units { Measure }

fn model(stalls: [Stall]) -> List<F64> {
  sellers = stalls.map(stall => ratios(stalls, stall, drawn_weeks))
  var series: List<F64> = [1.0]

  // For each seller and week, all that has counted for her so far.
  var counted = List.filled(stalls.size, series)
  for week in 1..drawn_weeks {
    var changes = Map<Int, F64>(), product = 1.0
    for at, seller in sellers {
      (since, ratio) = seller.get(week) else continue
      changes[at] = ratio * counted[at][since] / counted[at][week - 1]
      product *= changes[at]
    }

    move = product.pow(1.0 / F64(max(changes.size, 1)))
    series.push(series[week - 1] * move)
    for at in 0..stalls.size {
      counted[at].push(counted[at][week - 1] * (changes.get(at) else move))
    }
  }

  series
}

test "the index agrees with the plain model of borrowing" (seed: u32) {
  var rng = random.new(seed)
  for round in 0..20 {
    measures: List<Measure> = if round % 2 == 0 { [:heap] } else { [:heap, :heap, :heap, :bowl] }
    book = drawn_book(edit rng, List.filled(drawn_weeks, [1000, 800, 640]), measures: measures)
    expected = model(book.products[0].stalls)
    for week, link in index.of(book) {
      expect (moves.factor(link.level) / expected[week]).is_near(1.0, 1e-6)
    }
  }
}
