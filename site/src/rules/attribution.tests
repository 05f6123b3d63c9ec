import random
import ./drawn_market { drawn_market }
import ./fixtures { add_stall, empty_book }

test "each product and each cause gets its own points" {
  var book = empty_book(2)
  ama = add_stall(edit book, book.add_product("Tomatoes", :tomato, 10), "Ama", [20, 20, 20])
  _ = add_stall(edit book, book.add_product("Onions", :onion, 10), "Abu", [100, 121, 121])
  _ = add_stall(edit book, book.add_product("Mangoes", :mango, 20), "Esi", [5, 0, 5])
  book.stall(ama).weigh(:heap, 0, 1000)
  book.stall(ama).weigh(:heap, 1, 250)
  links = index.of(book)

  // Tomatoes are four times as dear, which doubles the index, and onions add a tenth. So tomatoes
  // get ln 2 ÷ ln 2.2 of the 120 points.
  expect between(links, 0, 1) == [Split { measures: 105.49 }, Split { tags: 14.51 }, Split {}]

  // Mangoes were carried up to 2.2 times their price, and are half the basket: 100 × √2.2 is
  // 148.32.
  expect between(links, 1, 2) == [Split {}, Split {}, Split { corrections: -71.68 }]

  // The 48.32 points are shared afresh, among ln 1.1, ln 2 and −ln √2.2.
  expect sum(between(links, 0, 2)) == Split { tags: 11.68, measures: 84.96, corrections: -48.32 }
  expect between(links, 0, 0) == [Split {}, Split {}, Split {}]
}

test "a price that comes back by way of others has no points, though its logarithms are rounded" {
  var book = empty_book(3)
  _ = add_stall(edit book, book.add_product("Tomatoes", :tomato, 30), "Ama", [20, 31, 23, 20])
  _ = add_stall(edit book, book.add_product("Onions", :onion, 70), "Abu", [20, 20, 20, each(1..40)])
  expect between(index.of(book), 0, 3)[0] == Split {}
}

test "a product's place in the list decides no more than a spare hundredth" (seed: u32) {
  book = drawn_market(seed)
  var rng = random.new(seed), shuffled = copy book
  rng.shuffle(edit shuffled.products)
  (links, other_links) = (index.of(book), index.of(shuffled))
  for week in 1..=book.last_week {
    for from in [week - 1, 0] {
      splits = between(links, from, week)
      for at, other in between(other_links, from, week) {
        split = splits[book.product_position(shuffled.products[at].id)]
        expect (split.total() - other.total()).abs() <= 0.01
        expect Cause.all.all(cause => (split.part(cause) - other.part(cause)).abs() <= 0.01)
      }
    }
  }
}
