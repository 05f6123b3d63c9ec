import ./book { Place }
import ./fixtures { ama, carry_on, esi, figures, replaced_book, sell, tomato_book }

const efua = Place { product: 1, stall: 3 }

test "a newcomer doesn't follow a shrink that may be the one found before she came" {
  expect figures(replaced_book()) == [100, 111.80, 111.80, 111.80, 125]
}

test "a seller who followed one lender's shrink doesn't follow the next lender's too" {
  book = replaced_book(sellers: ["Ama", "Esi", "Yaa"], efuas_grams: 800)
  expect figures(book) == [100, 116.04, 116.04, 116.04, 125]
}

test "she follows her lender's next change" {
  var book = replaced_book()
  carry_on(edit book, 5)
  book.stall(esi).weigh(:heap, 5, 640)
  expect figures(book) == [100, 111.80, 111.80, 111.80, 125, 156.25]
}

test "her price tag counts in a week when she doesn't follow" {
  var book = replaced_book()
  sell(edit book, efua, 4, 33)
  expect figures(book) == [100, 111.80, 111.80, 111.80, 131.10]
}

test "a newcomer follows if no change was found before she came" {
  var book = replaced_book()
  book.stall(ama).weigh(:heap, 1, 1000)
  expect figures(book) == [100, 100, 100, 100, 125]
}

test "a change at another stall, which she didn't follow, doesn't stop her following her lender" {
  var book = tomato_book(["Ama", "Esi", "Yaa"])
  carry_on(edit book, 4)
  book.stall(ama).weigh(:heap, 0, 1000)
  book.stall(esi).weigh(:heap, 0, 1000)
  book.stall(esi).weigh(:heap, 1, 800)
  book.stall(ama).weigh(:heap, 4, 800)
  expect figures(book) == [100, 107.72, 107.72, 107.72, 125]
}
