import test_tabs { css }
import ../helpers { open_book, small_book }

with test_tabs

test "a week's movement is explained by cause, by product and in words" {
  tab = open_book(small_book())
  tab.click("Earlier week")

  // Tomatoes take the index to 100 × 1.25^0.6 = 114.33, and onions take it on to 122.98.
  expect tab.texts(css(".causes dd")) == ["+8.65", "+14.33", "0.00", "+22.98"]
  expect tab.texts(css(".movers h3")) == ["🍅 Tomatoes", "🧅 Onions"]
  expect tab.texts(css(".movers .points")) == ["+14.33", "+8.65"]
  expect tab.texts(css(".story")) == [
    "Ama's heap shrank from 1,000 g to 800 g, at the same price. Esi's heap is unweighed, and is taken to have shrunk as its neighbour's did.",
    "Abu's bowl went from GH₵10.00 to GH₵12.00.",
  ]
  expect tab.attribute(css("rect.cause-measures"), "width") == "100%"
  expect tab.attribute(css("rect.cause-tags"), "width") == "60.4%"
}

test "the movement since week 1 is the sum of the weeks" {
  tab = open_book(small_book())
  expect tab.texts(css(".story"))[1] == "No change at any stall."
  tab.click("Since week 1")
  expect tab.texts(css(".causes dd")) == ["+15.88", "+14.33", "0.00", "+30.21"]
  expect tab.texts(css(".movers .points")) == ["+21.56", "+8.65"]
  expect tab.texts(css(".story")) == ["+37.5% since week 1.", "+20.0% since week 1."]
  expect tab.attribute(css("rect.cause-measures"), "x") == "33.5%"
}

test "falls are stacked to the left of zero, and rises to the right" {
  split = Split { tags: -1, measures: 3, corrections: -0.5 }
  expect Cause.all.map(cause => left_end(split, cause)) == [-100, 0, -150]
  expect reach_of([split, Split { tags: 2, measures: 2 }]) == Reach { down: 150, up: 400 }
}
