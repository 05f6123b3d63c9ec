import ./fixtures { add_stall, empty_book, figures, sell }
import ./roster

test "a heap that shrinks at the same price raises the index, which price tags alone would miss" {
  var book = empty_book(1)
  ama = add_stall(edit book, book.add_product("Tomatoes", :tomato, 50), "Ama", [20, 20])
  book.stall(ama).weigh(:heap, 0, 1000)
  book.stall(ama).weigh(:heap, 1, 800)
  expect figures(book) == [100, 125]
  expect without_weighing(book).map(link => link.level) == [0, 0]
}

test "products count by spending, and sellers equally whatever they charge" {
  var book = empty_book(2)
  tomatoes = book.add_product("Tomatoes", :tomato, 30)
  _ = add_stall(edit book, tomatoes, "Ama", [10, 40, 10])
  _ = add_stall(edit book, tomatoes, "Esi", [500, 500, 500])
  _ = add_stall(edit book, book.add_product("Onions", :onion, 10), "Abu", [5, 5, 5])

  // Tomatoes double, and are three quarters of the basket: 2^0.75 is 1.6818.
  expect figures(book) == [100, 168.18, 100]
}

test "a product that's out of season follows the basket, and is put right when it's back" {
  var book = empty_book(2)
  _ = add_stall(edit book, book.add_product("Tomatoes", :tomato, 10), "Ama", [10, 40, 40])
  _ = add_stall(edit book, book.add_product("Mangoes", :mango, 10), "Esi", [10, 0, 10])
  expect figures(book) == [100, 400, 200]
}

test "a season's fall in price isn't taken back if the next season has a new seller" {
  var book = empty_book(3)
  _ = add_stall(edit book, book.add_product("Yam", :yam, 90), "Kofi", [20, 20, 20, 20])
  mangoes = book.add_product("Mangoes", :mango, 10)
  korkor = add_stall(edit book, mangoes, "Korkor", [30, 15])
  book.log(korkor, 2, :none_for_sale)
  roster.stop_visiting(edit book, korkor)
  sell(edit book, book.add_seller(mangoes, "Mansa", :heap, 3), 3, 30)
  expect figures(book) == [100, 93.30, 93.30, 93.30]
}

test "a book with nothing in it stays at 100" { expect figures(empty_book(2)) == [100, 100, 100] }
