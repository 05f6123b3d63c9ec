import test_tabs { css }
import ../helpers { open_book, small_book }
import ../rules/fixtures { gari_book, place_of, sell }

with test_tabs

test "each line is drawn from its own index" {
  tab = open_book(small_book())
  expect tab.texts(css(".chart .value")) == ["100", "110", "120", "130", "140"]

  // The chart is 40 points high, so 122.98 is 42.55% of the way down.
  expect tab.attribute(css("polyline.by-weight"), "points") == "0,100 50,42.55 100,24.47"
  expect tab.attribute(css("polyline.by-tags"), "points") == "0,100 50,81.08 100,65.25"
}

test "dragging across the chart turns the weeks, and only while the button is down" {
  tab = open_book(small_book())
  chart = css(".chart > svg")
  width = tab.bounding_box(chart).width
  tab.point_at(chart, width * 0.45, 40.0)
  expect tab.is_visible("Food index, week 3")
  tab.pointer_down()
  tab.point_at(chart, width * 0.1, 40.0)
  expect tab.is_visible("Food index, week 1")
  tab.point_at(chart, width * 0.55, 40.0)
  tab.pointer_up()
  tab.point_at(chart, width * 0.95, 40.0)
  expect tab.is_visible("Food index, week 2")
  tab.press_in(chart, "right")
  expect tab.is_visible("Food index, week 3")
}

test "a tap turns to the week under it, and an arrow key goes on from there" {
  var book = gari_book(2)
  for seller in ["Ama", "Esi", "Yaa"] {
    sell(edit book, place_of(book, seller), 1, 22, :olonka)
    sell(edit book, place_of(book, seller), 2, 25, :olonka)
  }

  tab = open_book(book)
  tab.tap(css(".chart > svg"))
  expect tab.is_visible("Food index, week 2") and tab.texts(css(".index")) == ["110.00"]
  tab.press("left")
  expect tab.is_visible("Food index, week 1")
}
