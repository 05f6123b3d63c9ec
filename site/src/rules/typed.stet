// Reads prices and weights as a collector types them.
import unicode
import ./units { Cedis, Grams, Price }

type Kilos = Decimal(3)

pub table Mistake | message: Str {
  not_a_price     | "Write the price in cedis, such as 20 or 12.50."
  zero_price      | "Nothing is priced at zero. If there's none to buy, mark the stall “None”."
  huge_price      | "A price can't be more than GH₵100,000."
  not_a_weight    | "Write the weight in whole grams, such as 850, or in kilos, such as 1.2 kg."
  weight_range    | "A weight has to be from 1 g to 200 kg."
}

pub fn price(text: Str) -> Price {
  var number = unicode.lower(unicode.trim(text))
  for sign in ["ghs", "gh", "₵", "¢"] { number = number.strip_prefix(sign) else number }
  digits = plain(number.trim()) else fail Mistake.not_a_price
  amount = Cedis.read(digits) else fail Mistake.not_a_price
  if amount == 0 { fail Mistake.zero_price }
  if amount < 0 { fail Mistake.not_a_price }
  Price.of(amount) else fail Mistake.huge_price
}

pub fn grams(text: Str) -> Grams {
  number = unicode.lower(unicode.trim(text))
  weight = if number.strip_suffix("kg") is some(kilos) {
    if kilos.has('e') { none } else { Kilos.read(kilos.trim())?.units }
  } else {
    plain((number.strip_suffix("g") else number).trim())?.to_int()
  }

  Grams.of(weight else fail Mistake.not_a_weight) else fail Mistake.weight_range
}

// Returns a number without its comma, or none if it has an exponent. A comma may only follow the
// thousands, so that 12,50 isn't taken for 1250, nor 0,500 for 500.
fn plain(number: Str) -> Text? {
  if number.has('e') { return none }
  (before, some(rest)) = number.cut(',') else return number
  thousands = before.strip_prefix("+") else before
  is_grouped = thousands.size <= 3
    and thousands.parse_digits(10) is not none
    and not thousands.starts_with("0")
    and rest.cut('.').0.size == 3
  if is_grouped { "{thousands}{rest}" } else { none }
}

expect [price("20"), price(" 12.5 "), price("GH₵ 1,200.75"), price("₵.5")]
  == [20, 12.5, 1200.75, 0.5]

expect price(each("", "abc", "-5", "12,50", "1.999")) fails :not_a_price
expect price(each("0,500", ",500", "1e3")) fails :not_a_price
expect price(each("0", "0.00")) fails :zero_price
expect price("100000.01") fails :huge_price
expect [grams("850"), grams("2,700 g"), grams("1.2 KG")] == [850, 2700, 1200]
expect grams(each("", "1.2", "1,2 kg", "1,200 kg", "heavy")) fails :not_a_weight
expect grams(each("0,500", ",500", "1e3", "1e0 kg")) fails :not_a_weight
expect grams(each("0", "-4", "201kg")) fails :weight_range

test "what the page writes in a field reads back" (amount: Price, weight: Grams) {
  expect price("{amount}") == amount and grams("{weight}") == weight
}
