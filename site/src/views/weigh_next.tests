import test_tabs { css, open_tab, role }
import ../helpers { enter, open_book, small_book }
import ../rules/fixtures { add_stall, empty_book, gari_book, shrunk_book }

with test_tabs

test "a measure leaves the list once it's weighed, and the weighing is kept" {
  tab = open_book(small_book())
  expect tab.texts(css("li:has(.reason) > :is(h3, p)")) == [
    "Abu's bowl of onions",
    "Never weighed, so there's no price by weight.",
    "Esi's heap of tomatoes",
    "Never weighed here. It borrows another stall's weight.",
  ]
  tab.type("Weight of Abu's bowl of onions", "1.5kg")
  tab.press("enter")
  expect tab.is_visible("Saved 1,500 g for Abu's bowl of onions.")
  tab.reload()
  expect tab.texts(css("li:has(.reason) > h3")) == ["Esi's heap of tomatoes"]

  // A first weighing has nothing to be compared with.
  expect tab.texts(css(".index")) == ["130.21"]
}

test "a weight that can't be right is refused, and one that's half typed stays in its own week" {
  tab = open_book(small_book())
  tab.type("Weight of Abu's bowl of onions", "0")
  tab.click("Save the weight of Abu's bowl of onions")
  expect tab.is_visible("A weight has to be from 1 g to 200 kg.") and tab.count(css(".reason")) == 2
  tab.click("Earlier week")
  expect tab.value("Weight of Abu's bowl of onions") == ""
}

test "a weight that's refused here is told of only in its row, and stays in its field" {
  tab = open_book(gari_book(4))
  enter(tab, "Weight of Ama's olonka of gari", "1.6")
  expect tab.texts(css("li .problem"))
    == ["Write the weight in whole grams, such as 850, or in kilos, such as 1.2 kg."]
  tab.click("Round")
  expect tab.count(css(".problem")) == 0
  tab.click("Index")
  expect tab.value("Weight of Ama's olonka of gari") == "1.6"
}

test "a long list opens out, and says why each measure is on it" {
  var book = empty_book(5)
  tomatoes = book.add_product("Tomatoes", :tomato, 50)
  ama = add_stall(edit book, tomatoes, "Ama", [20])
  book.stall(ama).weigh(:heap, 0, 1000)
  book.stall(ama).weigh(:heap, 5, 800)
  book.stall(add_stall(edit book, tomatoes, "Esi", [20])).weigh(:heap, 3, 900)
  for seller in 0..5 {
    book.stall(add_stall(edit book, tomatoes, "Seller {seller}", [50], measure: :bowl))
      .weigh(:bowl, 1, 2000)
  }

  tab = open_book(book)
  expect tab.count(css(".reason")) == 5
  tab.click("Show all 6")
  expect tab.texts(css(".reason"))
    == ["Ama's has gone from 1,000 g to 800 g since this one was weighed."]
      + List<Text>.filled(5, "Last weighed 4 weeks ago.")
}

test "a first weighing sets her price for a kilo at once, and leaves the week's index alone" {
  tab = open_book(shrunk_book(1))
  expect tab.texts(css(".index")) == ["125.00"]
  tab.type("Weight of Esi's heap of tomatoes", "500")
  tab.press("enter")
  expect tab.texts(css(".index")) == ["125.00"]
  expect tab.texts(css(".story")) == [
    "Ama's heap shrank from 1,000 g to 800 g, at the same price. Esi's heap had its first weighing, which is a starting point. Until then, it is taken to have shrunk as its neighbour's did.",
  ]
  tab.click("Round")
  expect tab.texts(css(".kilo b")) == ["GH₵25.00 a kilo", "GH₵40.00 a kilo"]
}

test "a weight that was typed for a bowl isn't offered for the crate that she turns out to sell by" {
  tab = open_book(small_book())
  tab.type("Weight of Abu's bowl of onions", "1500")
  other = open_tab("/")
  other.click("Round")
  other.type("Measure of Abu's onions", "crate")
  expect tab.value("Weight of Abu's crate of onions") == ""
}

test "a weight that's waiting to be saved is kept when saving another pushes its row out of sight" {
  var book = empty_book(5)
  tomatoes = book.add_product("Tomatoes", :tomato, 90)
  for (seller, week) in [("Ama", 0), ("Esi", 4), ("Yaa", 4)] {
    book.stall(add_stall(edit book, tomatoes, seller, [20])).weigh(:heap, week, 1000)
  }

  onions = book.add_product("Onions", :onion, 10)
  for seller in ["Abu", "Afi", "Efua", "Kofi"] {
    book.stall(add_stall(edit book, onions, seller, [10])).weigh(:heap, 0, 500)
  }

  tab = open_book(book)
  tab.type("Weight of Kofi's heap of onions", "480")
  enter(tab, "Weight of Ama's heap of tomatoes", "800")
  tab.click("Show all 6")
  expect tab.value("Weight of Kofi's heap of onions") == "480"
}

test "a weight that was saved and undone isn't still waiting in its field" {
  tab = open_book(small_book())
  enter(tab, "Weight of Abu's bowl of onions", "1500")
  tab.click("Undo")
  expect tab.value("Weight of Abu's bowl of onions") == ""
}
