import ../rules/fixtures {
  add_stall, carry_on, empty_book, replaced_book, sell, shrunk_book, spell_book, stall_of,
}

test "every way of missing a comparison has its own sentence" {
  var book = empty_book(1)
  id = book.add_product("Tomatoes", :tomato, 50)
  _ = add_stall(edit book, id, "Ama", [20, 0])
  _ = add_stall(edit book, id, "Esi", [20])
  book.stall(add_stall(edit book, id, "Yaa", [0])).log(1, :none_for_sale)
  _ = add_stall(edit book, id, "Afi", [0, 20])
  book.stall(add_stall(edit book, id, "Abu", [20])).leave(1)
  sell(edit book, add_stall(edit book, id, "Kofi", [20]), 1, 50, measure: :bowl)
  expect of(book.products[0], 1) == [
    "Ama was away, so the price is filled in.",
    "Esi wasn't visited, so the price is filled in.",
    "Yaa had none for sale, and has no price yet.",
    "Afi's first price is a starting point, and moves nothing.",
    "Abu has left the round.",
    "Kofi changed from the heap to the bowl. They can't be compared without a weighing of each.",
  ]
}

test "so does a return, a first weighing, a bigger heap and a switch of measure" {
  var book = empty_book(2)
  id = book.add_product("Tomatoes", :tomato, 50)
  book.stall(add_stall(edit book, id, "Ama", [20, 0, 20])).weigh(:heap, 2, 900)
  esi = add_stall(edit book, id, "Esi", [20, 20, 21])
  book.stall(esi).weigh(:heap, 0, 900)
  book.stall(esi).weigh(:heap, 2, 1000)
  kofi = add_stall(edit book, id, "Kofi", [20, 20])
  sell(edit book, kofi, 2, 50, measure: :bowl)
  book.stall(kofi).weigh(:heap, 0, 1000)
  book.stall(kofi).weigh(:bowl, 2, 2000)
  expect of(book.products[0], 2) == [
    "Ama is back, and a real price takes over from the filled-in one.",
    "Ama's heap had its first weighing, which is a starting point.",
    "Until then, it is taken to have grown as its neighbour's did.",
    "Esi's heap went from GH₵20.00 to GH₵21.00.",
    "Esi's heap grew from 900 g to 1,000 g.",
    "Kofi changed from the heap at GH₵20.00 a kilo to the bowl at GH₵25.00.",
  ]
}

test "a change of lender is pointed out" {
  var book = empty_book(1)
  id = book.add_product("Tomatoes", :tomato, 50)
  _ = add_stall(edit book, id, "Esi", [20, 20])
  ama = add_stall(edit book, id, "Ama", [20])
  book.stall(ama).weigh(:heap, 0, 900)
  book.stall(ama).leave(1)
  book.stall(add_stall(edit book, id, "Efua", [0, 30])).weigh(:heap, 1, 500)
  expect of(book.products[0], 1)[0]
    == "Esi's heap now borrows Efua's weight, which doesn't count as a change."
}

test "a lender's weighing that finds no change needs no word" {
  var book = replaced_book()
  stall_of(edit book, "Esi").weigh(:heap, 4, 1000)
  expect of(book.products[0], 4).is_empty()
}

test "a first weighing is told beside a change that she didn't follow" {
  var book = replaced_book()
  stall_of(edit book, "Efua").weigh(:heap, 4, 700)
  expect of(book.products[0], 4)[1..] == [
    "Efua's heap had its first weighing, which is a starting point.",
    "Esi's change isn't counted for Efua's heap, which may already include it.",
  ]
}

test "after a week with no price, her lender's change and then her own are both told" {
  var book = shrunk_book(2)
  stall_of(edit book, "Esi").log(1, none)
  stall_of(edit book, "Esi").weigh(:heap, 1, 500)
  stall_of(edit book, "Esi").weigh(:heap, 2, 550)
  expect of(book.products[0], 2) == [
    "Esi is back, and a real price takes over from the filled-in one.",
    "Esi's heap had its first weighing, which is a starting point.",
    "Until then, it is taken to have shrunk as its neighbour's did.",
    "Esi's heap grew from 500 g to 550 g, at the same price.",
  ]
}

test "going back to a measure is told with the changes since her last price in it" {
  var book = spell_book([(22, :heap), (40, :bowl), (25, :heap)])
  stall_of(edit book, "Ama").weigh(:heap, 0, 1000)
  stall_of(edit book, "Ama").weigh(:heap, 3, 800)
  stall_of(edit book, "Esi").weigh(:heap, 0, 1000)
  expect of(book.products[0], 3) == [
    "Ama has gone back to the heap, and is compared with week 2.",
    "Ama's heap went from GH₵22.00 to GH₵25.00.",
    "Ama's heap shrank from 1,000 g to 800 g.",
  ]

  // With both measures weighed in time, it's a change of measure like any other.
  stall_of(edit book, "Ama").weigh(:bowl, 2, 2000)
  expect of(book.products[0], 3)
    == ["Ama changed from the bowl at GH₵20.00 a kilo to the heap at GH₵31.25."]
}

test "she can come back from missed weeks and go back to a measure at once" {
  var book = spell_book([(40, :bowl), (40, :bowl), (20, :heap)])
  gone_back = "Ama has gone back to the heap, and is compared with week 1."
  stall_of(edit book, "Ama").log(2, none)
  expect of(book.products[0], 3)
    == ["Ama is back, and a real price takes over from the filled-in one.", gone_back]
  stall_of(edit book, "Ama").leave(2)
  stall_of(edit book, "Ama").rejoin(3)
  expect of(book.products[0], 3) == ["Ama is back on the round.", gone_back]
}

test "the changes that she followed while away are told as one, and not at all if they cancel" {
  var book = shrunk_book(4)
  for week in 1..=3 { stall_of(edit book, "Esi").log(week, :away) }
  stall_of(edit book, "Ama").weigh(:heap, 2, 900)
  stall_of(edit book, "Ama").weigh(:heap, 3, 950)
  expect of(book.products[0], 4)[1..]
    == ["Esi's heap is unweighed, and is taken to have shrunk as its neighbour's did."]
  stall_of(edit book, "Ama").weigh(:heap, 3, 1000)
  expect of(book.products[0], 4)[1..].is_empty()
}

test "one that she followed is told beside one that she passed over" {
  var book = replaced_book()
  carry_on(edit book, 5)
  stall_of(edit book, "Efua").log(4, :away)
  stall_of(edit book, "Esi").weigh(:heap, 5, 880)
  expect of(book.products[0], 5)[2..] == [
    "Efua's heap is unweighed, and is taken to have grown as its neighbour's did.",
    "Esi's change isn't counted for Efua's heap, which may already include it.",
  ]
}
