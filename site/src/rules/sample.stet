// A made-up season at a made-up market, so that a first visit has something to show.
import time
import ./book { Book }
import ./product { Picture, Spending }
import ./stall { Sale, Stall }
import ./units { Cedis, Measure, Name, Week }

// Each stall has a word for each week. "20" is a price, "20@950" also has a weighing in grams, "-"
// means that she was away, "x" that she had none, and "." that she wasn't on the round.
pub fn market() -> Book {
  first_day = time.Date.of(2026, 9, 7) else panic("that's a date")
  var book = Book { market: "Odum Junction Market", first_day, last_week: 17, is_sample: true }

  add(edit book, "Tomatoes", :tomato, 70, [
    (
      "Ama",
      :heap,
      "20@1000 20 20 20@990 20 20 20@930 20 20 20@880 20 20 20@840 20 20 20 20 20@740",
    ),
    ("Esi", :heap, "20@950 20 20 20 20@920 20 - 20 20@860 20 20 20 20 20@790 20 22 22 22"),
    ("Akosua", :bowl, "55@2900 55 55 55 55 58@2850 58 58 60 60 60@2700 60 60 65 65@2650 70 68 68"),
  ])

  add(edit book, "Onions", :onion, 35, [
    ("Abiba", :heap, "15@800 15 15 15 15@800 15 16 16 16@780 16 16 18 18@780 18 18 20 20@790 19"),
    ("Issah", :heap, "14@760 14 14 15 15 15@750 15 15 - - . . . . . . . ."),
    ("Salamatu", :heap, ". . . . . . . . . . 22@820 22 22 23 23@820 25 25 24"),
  ])

  add(edit book, "Smoked herring", :fish, 80, [
    ("Araba", :heap, "30@420 30 30@425 30 30 30 30@400 30 30 30 30 30@385 30 30 30 32@385 32 32"),
    ("Efua", :heap, "25@340 25 25 25 25 25 25 25@325 26 26 26 26 - 27 27 28 28 -"),
  ])

  add(edit book, "Yam", :yam, 60, [
    (
      "Memuna",
      :tuber,
      "30@2600 28 27 26@2650 25 25 25 25@2600 26 26 27 27@2550 28 28 30 32@2550 31 31",
    ),
    ("Kofi", :tuber, "28@2400 27 26 25 24@2450 24 24 24 24 25@2400 25 26 26 27 28@2400 30 30 29"),
  ])

  add(edit book, "Local rice", :rice, 65, [
    ("Yaa", :olonka, "55@2700 55 55 55 55 55@2700 54 54 52 52 52@2700 52 54 54 55 56@2690 56 56"),
    (
      "Adwoa",
      :margarine_tin,
      "10@480 10 10 10 10@480 10 10 10 10 10@470 10 10 10 10 10@455 10 10 11",
    ),
  ])

  add(edit book, "Gari", :gari, 30, [
    ("Dede", :olonka, "28@2100 28 28 28 28 28@2050 28 28 28 28 28@1980 28 28 28 28 28 28@1900 28"),
    ("Afi", :olonka, "26 26 26 26 26 26 26 26 27 27 27 27 27 27 27 27 27 27"),
  ])

  add(edit book, "Avocado pears", :avocado, 15, [
    ("Abena", :heap, "15@1100 15 15 16@1050 16 18 18@1000 20 20 x x x x x x x x x"),
  ])

  add(edit book, "Mangoes", :mango, 15, [
    ("Korkor", :heap, ". . . . . . . . . . . . 25@1300 24 22 20@1350 20 18"),
    ("Mansa", :basket, ". . . . . . . . . . . . . . . 80 75 70"),
  ])

  book
}

fn add(
  edit book: Book,
  name: Name,
  picture: Picture,
  spending: Spending,
  stalls: [(Str, Measure, Str)],
) {
  id = book.add_product(name, picture, spending) catch _ { panic("the sample repeats a product") }
  for (seller, measure, notes) in stalls {
    weeks = notes.split(' ').list()
    joined = weeks.find_where(word => word != ".") else panic("a seller is never on the round")
    _ = {
      place = book.add_seller(id, seller, measure, joined)
      for week in joined..weeks.size { write(edit book.stall(place), week, weeks[week]) }
    } catch _ {
      panic("the sample repeats a seller")
    }
  }
}

fn write(edit stall: Stall, week: Week, word: Str) {
  match word {
    "." => if stall.left is none { stall.leave(week) }
    "-" => stall.log(week, :away)
    "x" => stall.log(week, :none_for_sale)
    else => {
      (cedis, grams) = word.cut('@')
      price = Cedis.read(cedis) else panic("that isn't a price")
      stall.log(week, :sold(Sale { price, measure: stall.first_measure }))
      if grams is some(digits) {
        stall.weigh(stall.first_measure, week, digits.to_int() else panic("that isn't a weight"))
      }
    }
  }
}

test "every stall of the sample has a note for each week that it's on the round" {
  book = market()
  for product in book.products {
    for stall in product.stalls {
      expect stall.entries.size == (stall.left else 18) - stall.joined
    }
  }
}
