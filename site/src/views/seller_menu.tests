import test_tabs { BrowserTab, css }
import ../helpers { choose, enter, open_book, open_round, small_book }
import ../rules/fixtures { carry_on, gari_book, place_of, sell, stall_of, tomato_book }
import ../rules/stall { Entry, Sale }

with test_tabs

test "a dearer replacement with a smaller heap leaves the index where it was, that week and the next" {
  tab = open_book(small_book())
  tab.click("New week")
  choose(tab, "More for Ama's tomatoes", "Replace")
  tab.type("Seller's name", "Efua")
  tab.type("Price this week, in cedis", "60")
  tab.type("Weight in grams, if weighed", "400")
  tab.click("Replace seller")
  expect tab.is_visible("Efua replaces Ama. The index stays at 130.21.")
  expect tab.texts(css(".stall h3")) == ["Esi", "Efua", "Abu"]
  expect tab.texts(css(".kilo"))[1] == "GH₵150.00 a kilo" and tab.texts(css(".index")) == ["130.21"]
  tab.click("New week")
  tab.click("Same as last time: Efua's tomatoes")
  expect tab.texts(css(".index")) == ["130.21"]
  tab.type("Week", "2")
  expect tab.texts(css(".stall h3")) == ["Ama leaving", "Esi", "Abu"]
}

test "a replacement that's refused changes nothing" {
  tab = open_round(small_book())
  choose(tab, "More for Ama's tomatoes", "Replace")
  tab.type("Seller's name", "esi")
  tab.type("Price this week, in cedis", "0")
  tab.click("Replace seller")
  expect tab.has_text(css(".problem"), "Nothing is priced at zero.")
  tab.type("Price this week, in cedis", "25")
  tab.click("Replace seller")
  expect tab.has_text(css(".problem"), "already listed")
  tab.click("Cancel")
  expect tab.texts(css(".stall h3")) == ["Ama", "Esi", "Abu"]
}

test "Replace asks for a name, then a price, then a weight that it can read" {
  tab = open_round(gari_book())
  choose(tab, "More for Ama's gari", "Replace")
  enter(tab, "Weight in grams, if weighed", "1.6")
  expect tab.texts(css(".problem")) == ["Give the seller a name."]
  enter(tab, "Seller's name", "Efua")
  expect tab.texts(css(".problem")) == ["Write the price in cedis, such as 20 or 12.50."]
  enter(tab, "Price this week, in cedis", "30")
  expect tab.texts(css(".problem"))
    == ["Write the weight in whole grams, such as 850, or in kilos, such as 1.2 kg."]
  enter(tab, "Weight in grams, if weighed", "1.6 kg")
  expect tab.count(css("dialog")) == 0 and tab.texts(css(".stall h3"))[3] == "Efua"
  expect tab.texts(css(".kilo"))[3] == "GH₵18.75 a kilo" and tab.texts(css(".index")) == ["100.00"]
}

test "a corrected name can't be blank or taken, and the form starts afresh after Cancel" {
  tab = open_round(gari_book())
  choose(tab, "More for Ama's gari", "Correct the name")
  enter(tab, "Seller's name", "")
  expect tab.texts(css(".problem")) == ["Give the seller a name."]
  enter(tab, "Seller's name", "esi")
  expect tab.texts(css(".problem"))
    == ["A seller with that name is already listed. Add an initial to tell them apart."]
  tab.click("Cancel")
  choose(tab, "More for Ama's gari", "Correct the name")
  expect tab.value("Seller's name") == "Ama" and tab.count(css(".problem")) == 0
}

test "an added seller counts from her second price" {
  tab = open_round(small_book())
  tab.click("Add a seller of Onions")
  tab.type("Seller's name", "Yaa")
  expect tab.value("Sells by the") == "bowl"
  tab.click("Add seller")
  enter(tab, "Price of Yaa's onions", "100")
  expect tab.texts(css(".index")) == ["130.21"]
  tab.click("New week")
  enter(tab, "Price of Yaa's onions", "110")
  expect tab.texts(css(".index")) == ["143.23"]
  tab.type("Week", "1")
  expect tab.texts(css(".stall h3")) == ["Ama", "Esi", "Abu"]
}

test "a seller can be stood down, put back, renamed and deleted" {
  tab = open_round(small_book())
  choose(tab, "More for Abu's onions", "Stop visiting")
  expect tab.texts(css(".stall h3"))[2] == "Abu leaving" and tab.texts(css(".index")) == ["130.21"]
  choose(tab, "More for Abu's onions", "Put back on the round")
  choose(tab, "More for Abu's onions", "Correct the name")
  tab.type("Seller's name", "Abubakar")
  tab.click("Save name")
  expect tab.texts(css(".stall h3")) == ["Ama", "Esi", "Abubakar"]
  choose(tab, "More for Abubakar's onions", "Delete from the book")
  tab.click("Delete")
  expect tab.is_visible("No sellers in week 3. Add one to log a price.")
    and tab.texts(css(".index")) == ["137.50"]
}

test "nobody can be replaced in a past week" {
  tab = open_round(small_book())
  tab.click("Earlier week")
  tab.click("More for Ama's tomatoes")
  expect tab.is_disabled("Replace (in the latest week)")
}

test "a seller who's put back is back from the latest week, and the weeks without her stay as they were" {
  // Once Ama has gone, Yaa borrows Esi's weight, and follows her shrink in week 3.
  var book = tomato_book(["Ama", "Esi", "Yaa"])
  stall_of(edit book, "Ama").weigh(:heap, 0, 1000)
  stall_of(edit book, "Esi").weigh(:heap, 0, 1000)
  stall_of(edit book, "Ama").leave(1)
  carry_on(edit book, 4)
  stall_of(edit book, "Esi").weigh(:heap, 2, 800)
  tab = open_book(book)
  tab.click("Basket")
  choose(tab, "More for Ama's tomatoes", "Put back on the round")
  tab.click("Index")
  expect tab.texts(css(".index")) == ["125.00"]
  expect tab.is_visible("Provisional: 1 stall not visited")
  tab.type("Week", "2")
  expect tab.texts(css(".index")) == ["125.00"]
  expect tab.texts(css(".coverage")) == ["2 prices logged, 0 filled in."]
}

test "a seller who's put back is compared with her own last price" {
  var book = tomato_book(["Ama", "Esi"])
  stall_of(edit book, "Ama").leave(1)
  sell(edit book, place_of(book, "Esi"), 1, 25)
  carry_on(edit book, 3)
  tab = open_book(book)
  tab.click("Basket")
  choose(tab, "More for Ama's tomatoes", "Put back on the round")
  expect tab.texts(css(".who"))[0] == "Ama week 1 only, then since week 4"
  tab.click("Round")
  enter(tab, "Price of Ama's tomatoes", "20")
  tab.reload()

  // One of the two sellers is 25% dearer than in week 1.
  expect tab.texts(css(".index")) == ["111.80"]
  expect tab.texts(css(".story")) == ["Ama is back on the round, and is compared with week 1."]
  tab.type("Week", "1")
  expect tab.has_text(css(".story"), "Ama has left the round.")
  tab.type("Week", "0")
  tab.click("Round")
  expect tab.texts(css(".stall h3")) == ["Ama leaving", "Esi"]
}

fn replace_ama_with_efua(tab: BrowserTab) {
  choose(tab, "More for Ama's tomatoes", "Replace")
  tab.type("Seller's name", "Efua")
  tab.type("Price this week, in cedis", "30")
  tab.click("Replace seller")
}

// Returns the published index for each week up to this one.
fn figures_shown(tab: BrowserTab, last_week: Int) -> List<Text> {
  tab.click("Index")
  var shown = List<Text>()
  for week in 0..=last_week {
    tab.type("Week", "{week}")
    shown.extend(tab.texts(css(".index")))
  }

  shown
}

test "a replaced lender's weight isn't given up for an older one, from a seller who left before" {
  var book = tomato_book(["Ama", "Esi", "Yaa"])
  stall_of(edit book, "Ama").weigh(:heap, 0, 1000)
  stall_of(edit book, "Esi").weigh(:heap, 0, 1000)
  stall_of(edit book, "Esi").leave(1)
  carry_on(edit book, 2)
  stall_of(edit book, "Ama").weigh(:heap, 1, 800)
  stall_of(edit book, "Ama").log(2, none)
  tab = open_round(book)
  replace_ama_with_efua(tab)
  expect tab.texts(css(".kilo")) == ["GH₵25.00 a kilo", "GH₵37.50 a kilo"]
  expect tab.texts(css(".basis")) == ["800 g, borrowed from Ama", "800 g, borrowed from Ama"]
  expect figures_shown(tab, 2) == ["100.00", "125.00", "125.00"]
}

test "Replace advises getting a last price from a seller who has none, and can still go ahead" {
  var book = tomato_book(["Ama", "Esi"])
  book.open_next_week()
  sell(edit book, place_of(book, "Esi"), 1, 25)
  tab = open_round(book)
  has_last_price = each(false, true)
  if has_last_price { enter(tab, "Price of Ama's tomatoes", "20") }
  choose(tab, "More for Ama's tomatoes", "Replace")
  advice = "Ama has no price this week. Log one first if they can be found, since anything that was filled in for them is never taken back once they've left."
  expect tab.texts(css("dialog .caution")) == if has_last_price { [] } else { [advice] }
  tab.click("Cancel")
  replace_ama_with_efua(tab)
  tab.click("New week")
  enter(tab, "Price of Esi's tomatoes", "20")
  tab.click("Same as last time: Efua's tomatoes")
  expect figures_shown(tab, 2)
    == if has_last_price { ["100.00", "111.80", "100.00"] } else { ["100.00", "125.00", "111.80"] }
}

test "on either screen, Replace says that she has no price just when none is logged this week" {
  var book = tomato_book(["Ama", "Esi"])
  carry_on(edit book, 1)
  sold = Entry.sold(Sale { price: 40, measure: :bowl })
  entries: List<Entry?> = [none, Entry.away, Entry.none_for_sale, sold]
  entry = entries[each(0..4)]
  stall_of(edit book, "Ama").log(1, entry)
  if each(false, true) { stall_of(edit book, "Ama").log(0, none) }
  tab = open_book(book)
  tab.click(each("Round", "Basket"))
  choose(tab, "More for Ama's tomatoes", "Replace")
  expect tab.has_text(css("dialog"), "Ama has no price this week.") == (entry != sold)
}
