import random
import ./fixtures { drawn_book, drawn_weeks, figures }

// Nothing is weighed afterwards, so a later week can only move if this weighing loses a change.
test "a first weighing moves no week's index by itself, even if she has no price that week" (
  seed: u32,
) {
  var rng = random.new(seed)
  var book = drawn_book(edit rng, List.filled(drawn_weeks, [1000, 800, 640]))
  for week in reverse 1..drawn_weeks {
    for stall in book.products[0].stalls {
      if stall.has_weighed(:heap, week) { continue }
      var weighed = copy book
      enter(edit weighed, Place { product: 1, stall: stall.id }, :heap, week, 500)
      expect figures(weighed) == figures(book)
    }

    for edit stall in book.products[0].stalls { stall.weigh(:heap, week, none) }
  }
}
