import ./fixtures { add_stall, empty_book }

test "names that differ only in case are the same name" {
  var book = empty_book(0)
  tomatoes = book.add_product("Tomatoes", :tomato, 50)
  onions = book.add_product("Onions", :onion, 20)
  expect book.add_product("tomatoes", :basket, 5) fails :product_exists
  expect book.edit_product(onions, "TOMATOES", :onion, 20) fails :product_exists
  book.edit_product(onions, "onions", :onion, 30)

  ama = add_stall(edit book, tomatoes, "Ama", [])
  esi = add_stall(edit book, tomatoes, "Esi", [])
  _ = add_stall(edit book, onions, "Ama", [])
  expect book.add_seller(tomatoes, "ama", :heap, 0) fails :seller_exists
  expect book.rename_seller(esi, "Ama") fails :seller_exists
  book.delete_seller(ama)
  expect book.rename_seller(ama, "Adwoa") fails :gone
}

test "a weight is lent within one product and measure, and no further" {
  var book = empty_book(1)
  tomatoes = book.add_product("Tomatoes", :tomato, 50)
  onions = book.add_product("Onions", :onion, 20)
  ama = add_stall(edit book, tomatoes, "Ama", [20])
  _ = add_stall(edit book, tomatoes, "Esi", [20])
  _ = add_stall(edit book, onions, "Ama", [20])
  book.stall(ama).weigh(:heap, 1, 900)

  borrowed = product.Weight { grams: 900, week: 1, weighed_at: 0, is_borrowed: true }
  expect book.products[0].weight(1, :heap, 1) == borrowed
  expect book.products[0].weight(1, :heap, 0) is none
  expect book.products[0].weight(0, :bowl, 1) is none
  expect book.products[1].weight(0, :heap, 1) is none
}

test "a book reads back, unless it has a zero price or a repeated id" {
  var book = empty_book(1)
  tomatoes = book.add_product("Tomatoes", :tomato, 50)
  ama = add_stall(edit book, tomatoes, "Ama", [20, 0])
  book.stall(ama).weigh(:heap, 0, 900)
  text = json.encode(book)
  expect read(text) == book
  expect read(text.replace("20.00", "0.00")) is none
  book.products.push(book.products[0])
  expect read(json.encode(book)) is none
}

test "the weeks are seven days apart, and the last can't be passed" {
  var book = empty_book(518)
  book.open_next_week()
  expect "{book.day_of(5)}" == "2026-04-06"
  expect book.open_next_week() fails :book_is_full
}

test "a book that was saved before absences and closed months were kept still opens" {
  stall = `{"id":1,"seller":"Ama","first_measure":"heap","joined":0,"left":2}`
  product = `{"id":1,"name":"Yam","spending":5,"stalls":[` + stall + "]\}"
  text = `{"market":"Makola","first_day":"2026-03-02","last_week":3,"products":[` + product + "]\}"
  book = read(text) else panic("it can't be read")
  expect not book.is_closed(0) and book.first_figures.is_empty()
  ama = book.products[0].stalls[0]
  expect ama.is_on_round(1) and not ama.is_on_round(2)
}
