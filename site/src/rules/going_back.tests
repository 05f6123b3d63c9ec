// A seller who goes back to a measure, after a spell in another.
import ./book { Place }
import ./fixtures { ama, carry_on, figures, glut_book, sell, spell_book, tomato_book }
import ./index

test "a shrink that's found during her spell counts once, as it does if she was away" {
  var book = glut_book()
  expect figures(book) == [100, 125, 111.80, 125]
  book.stall(ama).log(1, :away)
  expect figures(book) == [100, 125, 111.80, 125]
}

test "what counted for her in the other measure is taken off" {
  expect figures(spell_book([(20, :bowl), (30, :bowl), (20, :heap)])) == [100, 100, 122.47, 100]
}

test "she's compared by weight only if every price in between was compared" {
  var book = spell_book([(20, :bowl), (30, :bowl), (20, :heap)])
  book.stall(ama).weigh(:heap, 0, 1000)
  book.stall(ama).weigh(:bowl, 2, 2000)
  expect figures(book) == [100, 100, 122.47, 100]
  book.stall(ama).weigh(:bowl, 2, none)
  book.stall(ama).weigh(:bowl, 1, 2000)
  expect figures(book) == [100, 70.71, 86.60, 100]
}

test "a borrower follows the change that her lender found during her spell" {
  var book = tomato_book(["Esi", "Yaa", "Ama"])
  carry_on(edit book, 2)
  book.products[0].stalls[0].weigh(:heap, 0, 1000)
  book.products[0].stalls[1].weigh(:heap, 0, 1000)
  book.products[0].stalls[0].weigh(:heap, 1, 800)
  sell(edit book, Place { product: 1, stall: 3 }, 1, 40, :bowl)
  expect figures(book) == [100, 111.80, 116.04]
}

test "she can go back and forth, and the index from price tags alone does the same" {
  book = spell_book([(30, :bowl), (25, :heap), (36, :bowl), (20, :heap)])
  expect figures(book) == [100, 100, 111.80, 109.54, 100]
  expect index.without_weighing(book).map(link => index.points(link.level)) == figures(book)
}
