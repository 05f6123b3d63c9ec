import ./book { Book }
import ./drawn_market { drawn_market }
import ./fixtures { add_stall, figures, march_book, months_of, place_of, sell, three_month_book }

fn amas_book(prices: [Int]) -> Book {
  var book = march_book(prices.size - 1)
  _ = add_stall(edit book, book.add_product("Tomatoes", :tomato, 50), "Ama", prices)
  book
}

test "each month has the mean of its weeks, its change, and its counts of prices" {
  expect figures(three_month_book()) == [100, 111.80, 122.47, 134.16, 134.16, 134.16, 150]
  months = months_of(three_month_book())
  expect months.map(it => "{it.month}") == ["2026-03", "2026-04", "2026-05"]
  expect months.map(it => it.figure) == [105.90, 131.24, 150]
  expect months.map(it => it.on_month) == [none, 23.9, 14.3]
  expect months.all(it => it.on_year is none)
  expect months.map(it => (it.logged, it.filled_in)) == [(4, 0), (7, 1), (2, 0)]
}

test "a month has a change on the year once the book has the same month a year before" {
  months = months_of(amas_book(List.filled(41, 20) + List.filled(13, 23)))
  (january, march) = (months[10], months[12])
  expect months.size == 13 and "{january.month} {march.month}" == "2027-01 2027-03"
  expect january.figure == 115 and january.on_month == 15.0 and january.on_year is none
  expect march.figure == 115 and march.on_month == 0.0 and march.on_year == 15.0
}

test "half a hundredth rounds up in a figure" {
  var book = amas_book([20, 20])
  sell(edit book, place_of(book, "Ama"), 1, 20.01)
  expect figures(book) == [100, 100.05] and months_of(book).map(it => it.figure) == [100.03]
}

test change {
  100, 100.05 => 0.1
  100, 99.95  => -0.1
  100, 100.04 => 0.0
  100, 99.96  => 0.0
  100, 0      => -100.0
  0, 100      => none
  none, 100   => none
}

// The model sorts each week into the month of its date, and rounds with the library's division.
test "the months agree with a plain model, whatever the first day" (
  seed: u32,
  first_day: book.FirstDay,
) {
  market = Book { ..drawn_market(seed), first_day, last_week: 11 + Int(seed % 70) }
  var weeks = Map<(Int, Int), List<Int>>()
  for week in 0..=market.last_week {
    day = market.day_of(week)
    weeks.get_or_insert((day.year, day.month), []).push(week)
  }

  shown = figures(market)
  var means = Map<(Int, Int), Points>(), months = months_of(market).reversed()
  for (year, number), members in weeks {
    month = months.pop() else panic("a month is missing")
    now = members.sum(week => shown[week]).div(members.size, :half_up)
    means[(year, number)] = now
    expect month.month.year == year and month.month.month == number and month.figure == now
    last_month = if number == 1 { (year - 1, 12) } else { (year, number - 1) }
    expect month.on_month == plain_change(means.get(last_month), now)
    expect month.on_year == plain_change(means.get((year - 1, number)), now)
    counts = members.map(week => quotes.coverage(market.products, week))
    expect month.logged == counts.sum(it => it.priced)
    expect month.filled_in == counts.sum(it => it.filled)
  }

  expect months.is_empty()
}

fn plain_change(earlier: Points?, now: Points) -> Percent? {
  before = try earlier
  Percent.from_ratio(100 * (now - before).units, before.units, :half_up)
}
