// How amounts and weeks are written.
import locale
import time
import unicode
import ../rules/book { Book }
import ../rules/index { Points }
import ../rules/months { Percent }
import ../rules/units { Cedis, Grams, Week }

pub fn cedis(amount: Cedis) -> Text {
  "GH₵{(amount.units / 100).with_commas()}.{(amount.units % 100).zero_pad(2)}"
}

pub fn grams(weight: Grams) -> Text { "{weight.with_commas()} g" }

pub fn signed(points: Points) -> Text { "{sign(points.units)}{points.abs()}" }

// Writes the change from one amount to another, to a tenth of a percent.
pub fn percent(from: F64, to: F64) -> Text {
  signed_percent(Percent.units(tenths_of_percent(from, to)))
}

pub fn signed_percent(change: Percent) -> Text { "{sign(change.units)}{change.abs()}%" }

pub fn tenths_of_percent(from: F64, to: F64) -> Int {
  ((to - from) / from * 1000.0).round().to_int_clamped(-1000, 1_000_000_000_000)
}

fn sign(amount: Int) -> Str {
  if amount > 0 { "+" } else if amount < 0 { "−" } else { "" }
}

// The class that colors a change in price.
pub fn tone(change: Int) -> Literal {
  if change > 0 { "dearer" } else if change < 0 { "cheaper" } else { "muted" }
}

pub fn stall(seller: Str, product: Str) -> Text { "{seller}'s {unicode.lower(product)}" }

pub fn week(number: Int) -> Text { "week {number + 1}" }

pub fn month(which: time.YearMonth) -> Text { locale.date(which.first_day(), :month_and_year) }

pub fn dated_week(book: Book, number: Week) -> Text {
  "Week {number + 1} · {locale.date(book.day_of(number), :month_and_day)}"
}

expect cedis(1234.05) == "GH₵1,234.05"
expect [signed(1.5), signed(-0.07), signed(0)] == ["+1.50", "−0.07", "0.00"]

expect [percent(80.0, 100.0), percent(100.0, 99.5), percent(3.0, 3.0)]
  == ["+25.0%", "−0.5%", "0.0%"]
