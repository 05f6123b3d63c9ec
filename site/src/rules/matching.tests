import ./book { Book }
import ./fixtures { add_stall, empty_book, sell }

fn weights_in(book: Book, week: Week) -> List<Weights?> {
  comparisons(book.products[0], week).map(found => found.weights)
}

fn followed_in(book: Book, week: Week) -> List<List<Weights>> {
  comparisons(book.products[0], week).map(found => found.loans.filter_map(loan => loan.followed()))
}

test "a seller is compared with her own last price, and not in her first week" {
  var book = empty_book(2)
  tomatoes = book.add_product("Tomatoes", :tomato, 50)
  _ = add_stall(edit book, tomatoes, "Ama", [20, 0, 22])
  _ = add_stall(edit book, tomatoes, "Esi", [0, 30, 33])
  expect comparisons(book.products[0], 1).is_empty()
  found = comparisons(book.products[0], 2)
  expect found.map(it => (it.since, it.before.price, it.now.price)) == [(0, 20, 22), (1, 30, 33)]
}

test "an unweighed heap follows its lender, and its own first weighing shows no change" {
  var book = empty_book(3)
  tomatoes = book.add_product("Tomatoes", :tomato, 50)
  ama = add_stall(edit book, tomatoes, "Ama", [20, 20, 20, 20])
  esi = add_stall(edit book, tomatoes, "Esi", [20, 20, 20, 20])
  book.stall(ama).weigh(:heap, 0, 1000)
  book.stall(ama).weigh(:heap, 1, 800)
  book.stall(esi).weigh(:heap, 2, 500)
  book.stall(esi).weigh(:heap, 3, 450)

  shrunk = Weights { before: 1000, now: 800 }
  steady = Weights { before: 800, now: 800 }
  expect weights_in(book, 1) == [shrunk, none] and followed_in(book, 1) == [[], [shrunk]]
  expect weights_in(book, 2) == [steady, none] and followed_in(book, 2) == [[], []]
  expect weights_in(book, 3) == [steady, Weights { before: 500, now: 450 }]
}

test "a change of measure is compared only once she has had both weighed" {
  var book = empty_book(1)
  tomatoes = book.add_product("Tomatoes", :tomato, 50)
  ama = add_stall(edit book, tomatoes, "Ama", [20])
  esi = add_stall(edit book, tomatoes, "Esi", [], measure: :bowl)
  sell(edit book, ama, 1, 60, measure: :bowl)
  book.stall(ama).weigh(:heap, 0, 1000)
  book.stall(esi).weigh(:bowl, 0, 2500)
  expect weights_in(book, 1).is_empty()
  book.stall(ama).weigh(:bowl, 1, 3000)
  expect weights_in(book, 1) == [Weights { before: 1000, now: 3000 }]
}
