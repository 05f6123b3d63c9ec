import test_tabs { css, role }
import ../helpers { open_book, small_book }

with test_tabs

test "a measure leaves the list once it's weighed, and the weighing is kept" {
  tab = open_book(small_book())
  expect tab.texts(css("li:has(.reason) > :is(h3, p)")) == [
    "Abu's bowl of onions",
    "Never weighed, so there's no price by weight.",
    "Esi's heap of tomatoes",
    "Never weighed here. It borrows another stall's weight.",
  ]
  tab.type("Weight of Abu's bowl of onions", "1.5kg")
  tab.press("enter")
  expect tab.is_visible("Saved 1,500 g for Abu's bowl of onions.")
  tab.reload()
  expect tab.texts(css("li:has(.reason) > h3")) == ["Esi's heap of tomatoes"]

  // A first weighing has nothing to be compared with.
  expect tab.texts(css(".index")) == ["130.21"]
}

test "a weight that can't be right is refused, and one that's half typed stays in its own week" {
  tab = open_book(small_book())
  tab.type("Weight of Abu's bowl of onions", "0")
  tab.click("Save the weight of Abu's bowl of onions")
  expect tab.is_visible("A weight has to be from 1 g to 200 kg.") and tab.count(css(".reason")) == 2
  tab.click("Earlier week")
  expect tab.value("Weight of Abu's bowl of onions") == ""
}
