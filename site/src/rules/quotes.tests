import ./book { Book }
import ./fixtures { add_stall, empty_book, sell }

fn first_quote(book: Book, week: Week) -> Quote? {
  quote(book.products[0], 0, week, levels_of(index.of(book), 0))
}

test "a missing price moves with the other sellers, and is marked" {
  var book = empty_book(2)
  tomatoes = book.add_product("Tomatoes", :tomato, 50)
  ama = add_stall(edit book, tomatoes, "Ama", [20, 0])
  esi = add_stall(edit book, tomatoes, "Esi", [10, 11, 11])
  book.stall(ama).weigh(:heap, 0, 500)
  book.stall(esi).weigh(:heap, 0, 1000)
  book.stall(esi).weigh(:heap, 2, 500)

  expect first_quote(book, 0).map(it => (it.per_kilo(), it.filled_from)) == (some(40), none)
  expect first_quote(book, 1).map(it => (it.per_kilo(), it.filled_from)) == (some(44), some(0))
  expect first_quote(book, 2).map(it => (it.per_kilo(), it.filled_from)) == (some(88), some(0))
  expect coverage(book.products, 1) == Coverage { stalls: 2, visited: 2, priced: 1, filled: 1 }
  expect coverage(book.products, 2) == Coverage { stalls: 2, visited: 1, priced: 1, filled: 1 }
}

test "a seller who has never had a price has no quote" {
  var book = empty_book(1)
  _ = add_stall(edit book, book.add_product("Mangoes", :mango, 50), "Ama", [0, 0])
  expect first_quote(book, 1) is none
  expect coverage(book.products, 1) == Coverage { stalls: 1, visited: 1 }
}

test "even a collapse in prices can't fill in a zero" {
  var book = empty_book(1)
  tomatoes = book.add_product("Tomatoes", :tomato, 50)
  sell(edit book, add_stall(edit book, tomatoes, "Ama", []), 0, 0.01)
  _ = add_stall(edit book, tomatoes, "Esi", [100_000, 1])
  expect first_quote(book, 1)?.sale.price == 0.01
}
