import ./fixtures { add_stall, empty_book }

fn listed(book: Book, week: Week) -> List<(Text, Reason)> {
  needs(book, week).map(it => (it.seller, it.reason))
}

test "the unweighed come first, then the doubted, the borrowed and the stale" {
  var book = empty_book(4)
  rice = book.add_product("Rice", :rice, 90)
  book.stall(add_stall(edit book, rice, "Stale", [9])).weigh(:heap, 0, 500)
  _ = add_stall(edit book, rice, "Borrower", [9])
  tomatoes = book.add_product("Tomatoes", :tomato, 10)
  ama = add_stall(edit book, tomatoes, "Ama", [20])
  book.stall(ama).weigh(:heap, 0, 1000)
  book.stall(ama).weigh(:heap, 4, 950)
  book.stall(add_stall(edit book, tomatoes, "Doubted", [20])).weigh(:heap, 3, 800)
  _ = add_stall(edit book, tomatoes, "Bowl", [20], measure: :bowl)

  expect listed(book, 4) == [
    ("Bowl", :no_weight),
    ("Doubted", :neighbour_changed("Ama", 1000, 950)),
    ("Borrower", :only_borrowed),
    ("Stale", :stale),
  ]
  expect listed(book, 3) == [("Bowl", :no_weight), ("Borrower", :only_borrowed)]
  book.stall(ama).weigh(:heap, 4, 951)
  expect not listed(book, 4).any(it => it.0 == "Doubted")
}

test "a stale measure is ranked by its age and by its seller's part of the spending" {
  var book = empty_book(9)
  rice = book.add_product("Rice", :rice, 30)
  book.stall(add_stall(edit book, rice, "Half, lately", [9])).weigh(:heap, 5, 500)
  book.stall(add_stall(edit book, rice, "Half, long ago", [9])).weigh(:heap, 0, 500)
  yam = book.add_product("Yam", :yam, 20)
  book.stall(add_stall(edit book, yam, "Whole, lately", [9])).weigh(:heap, 5, 500)
  expect listed(book, 9).map(it => it.0) == ["Half, long ago", "Whole, lately", "Half, lately"]
}

test "what's out of season isn't listed until it's back" {
  var book = empty_book(3)
  esi = add_stall(edit book, book.add_product("Mangoes", :mango, 10), "Esi", [5, 5, 5, 5])
  book.stall(esi).log(1, :none_for_sale)
  book.stall(esi).log(2, none)
  expect [0, 1, 2, 3].map(week => needs(book, week).size) == [1, 0, 0, 1]
}

test "a neighbour casts doubt on her measure even if it was first weighed after hers" {
  var book = empty_book(2)
  tomatoes = book.add_product("Tomatoes", :tomato, 10)
  book.stall(add_stall(edit book, tomatoes, "Esi", [20])).weigh(:heap, 0, 1000)
  efua = book.add_seller(tomatoes, "Efua", :heap, 1)
  book.stall(efua).weigh(:heap, 1, 700)
  book.stall(efua).weigh(:heap, 2, 500)
  expect listed(book, 1).is_empty()
  expect listed(book, 2) == [("Esi", :neighbour_changed("Efua", 700, 500))]
}
