import ./fixtures { add_stall, empty_book }

test "each product and each cause gets its own points" {
  var book = empty_book(2)
  ama = add_stall(edit book, book.add_product("Tomatoes", :tomato, 10), "Ama", [20, 20, 20])
  _ = add_stall(edit book, book.add_product("Onions", :onion, 10), "Abu", [100, 121, 121])
  _ = add_stall(edit book, book.add_product("Mangoes", :mango, 20), "Esi", [5, 0, 5])
  book.stall(ama).weigh(:heap, 0, 1000)
  book.stall(ama).weigh(:heap, 1, 250)
  links = index.of(book)

  // Tomatoes are four times as dear, which doubles the index, and onions then add a tenth.
  expect between(links, 0, 1) == [Split { measures: 100 }, Split { tags: 20 }, Split {}]

  // Mangoes were carried up to 2.2 times their price, and are half the basket: 100 × √2.2 is
  // 148.32.
  expect between(links, 1, 2) == [Split {}, Split {}, Split { corrections: -71.68 }]
  expect sum(between(links, 0, 2)) == Split { tags: 20, measures: 100, corrections: -71.68 }
  expect between(links, 0, 0) == [Split {}, Split {}, Split {}]
}
