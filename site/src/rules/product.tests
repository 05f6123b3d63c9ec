import ./book { Book }
import ./fixtures { carry_on, empty_book, figures, sell, stall_of, tomato_book }

fn grams_at(book: Book, at: Size, week: Week) -> Grams? {
  book.products[0].weight(at, :heap, week)?.grams
}

test "a seller who's written into an earlier week has served longer than one who was added first" {
  var book = empty_book(2)
  tomatoes = book.add_product("Tomatoes", :tomato, 50)
  for (seller, joined) in [("Ama", 1), ("Esi", 0), ("Yaa", 1)] {
    sell(edit book, book.add_seller(tomatoes, seller, :heap, joined), joined, 20)
  }

  book.last_week = 0
  carry_on(edit book, 2)
  stall_of(edit book, "Ama").weigh(:heap, 1, 500)
  stall_of(edit book, "Esi").weigh(:heap, 0, 1000)
  stall_of(edit book, "Esi").weigh(:heap, 2, 800)

  // Yaa follows Esi, so two of the three heaps shrink: 100 × 1.25^(2/3).
  expect grams_at(book, 2, 2) == 800
  expect figures(book) == [100, 100, 116.04]
}

test "a lender is on the round if any is, and is otherwise the last weighed, then the last added" {
  var book = tomato_book(["Ama", "Esi", "Yaa"])
  stall_of(edit book, "Ama").weigh(:heap, 0, 1000)
  stall_of(edit book, "Esi").weigh(:heap, 0, 900)
  stall_of(edit book, "Esi").leave(1)
  stall_of(edit book, "Ama").leave(2)
  expect [0, 1, 2].map(week => grams_at(book, 2, week)) == [1000, 1000, 900]
  stall_of(edit book, "Ama").weigh(:heap, 1, 800)
  expect [0, 1, 2].map(week => grams_at(book, 2, week)) == [1000, 800, 800]
}
