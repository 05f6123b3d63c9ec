// Returns every text of up to seven of these characters.
fn short_texts() -> List<Text> {
  var texts: List<Text> = [""], at = 0
  while texts[at].size < 7 {
    for next in ["0", "1", ",", ".", "e"] { texts.push("{texts[at]}{next}") }
    at += 1
  }

  texts
}

// Returns a number's value in thousandths, if it's in plain digits or as the page would write it.
fn plain_value(text: Str) -> Int? {
  (whole, after_point) = text.cut('.')
  fraction = after_point else ""
  if whole.is_empty() and fraction.is_empty() { return none }
  units = try "0{whole.replace(",", "")}".parse_digits(10)
  if whole.has(',') and whole != units.with_commas() { return none }
  millionths = try fraction.pad_end(6, '0').parse_digits(10)
  if millionths % 1000 == 0 { units * 1000 + millionths / 1000 } else { none }
}

test "a number is taken just when it's plainly written, and for just what it says" {
  for text in short_texts() {
    value = plain_value(text) else 0
    is_price = 10 <= value <= 100_000_000 and value % 10 == 0
    expect ((price(text).units * 10) catch _ { 0 }) == if is_price { value } else { 0 }
    is_grams = 1000 <= value <= 200_000_000 and not text.has('.')
    expect ((grams(text) * 1000) catch _ { 0 }) == if is_grams { value } else { 0 }
    expect (Int(grams("{text} kg")) catch _ { 0 }) == if value <= 200_000 { value } else { 0 }
  }
}
