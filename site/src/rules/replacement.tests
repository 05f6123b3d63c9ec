import ./fixtures { add_stall, empty_book, figures, place_of, sell }

fn dearer() -> Newcomer {
  Newcomer { seller: "Efua", sale: Sale { price: 50, measure: :heap }, grams: 400 }
}

test "a dearer seller with a smaller heap moves the index only when she changes her own price" {
  var book = empty_book(1)
  ama = add_stall(edit book, book.add_product("Tomatoes", :tomato, 50), "Ama", [20])
  book.stall(ama).weigh(:heap, 0, 1000)
  replace_seller(edit book, ama, dearer())
  efua = place_of(book, "Efua")
  book.last_week = 3
  sell(edit book, efua, 2, 50)
  sell(edit book, efua, 3, 55)
  expect figures(book) == [100, 100, 100, 110]
  expect book.products[0].stalls_on_round(1).map(stall => stall.seller) == ["Efua"]
}

test "a parting price cut isn't thrown away with the seller" {
  var book = empty_book(1)
  ama = add_stall(edit book, book.add_product("Tomatoes", :tomato, 50), "Ama", [20, 15])
  replace_seller(edit book, ama, dearer())
  expect figures(book) == [100, 75]
}

test "those who borrowed the old seller's weight aren't moved by the newcomer's" {
  var book = empty_book(1)
  tomatoes = book.add_product("Tomatoes", :tomato, 50)
  ama = add_stall(edit book, tomatoes, "Ama", [20])
  esi = add_stall(edit book, tomatoes, "Esi", [20, 20])
  book.stall(ama).weigh(:heap, 0, 1000)
  replace_seller(edit book, ama, dearer())
  book.open_next_week()
  sell(edit book, esi, 2, 20)
  expect figures(book) == [100, 100, 100]
}

test "a seller can't be replaced twice" {
  var book = empty_book(1)
  ama = add_stall(edit book, book.add_product("Tomatoes", :tomato, 50), "Ama", [20])
  replace_seller(edit book, ama, dearer())
  expect replace_seller(edit book, ama, Newcomer { ..dearer(), seller: "Yaa" }) fails :gone
}
