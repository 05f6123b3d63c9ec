// Says in plain sentences what happened at a product's stalls in one week.
import ../rules/borrowing { Loan }
import ../rules/matching { Comparison, Weights, compare }
import ../rules/moves
import ../rules/product { Product }
import ../rules/stall { Stall }
import ../rules/units { Week, per_kilo }
import ./wording { cedis, grams }

pub fn of(product: Product, week: Week) -> List<Text> {
  product.stalls.flat_map(stall => of_stall(product, stall, week))
}

fn of_stall(product: Product, stall: Stall, week: Week) -> List<Text> {
  if week > 0 and stall.is_leaving(week - 1) { return ["{stall.seller} has left the round."] }
  if not stall.is_on_round(week) { return [] }
  if compare(product, stall, week) is some(found) {
    return changes(product, stall, found, week) + change_of_lender(product, stall, found, week)
  }

  [why_not_compared(stall, week)]
}

fn why_not_compared(stall: Stall, week: Week) -> Text {
  last = stall.sale_before(week)
  if stall.sale_in(week) is some(sale) {
    (_, before) =
      last else return "{stall.seller}'s first price is a starting point, and moves nothing."
    return "{stall.seller} changed from the {before.measure.label} to the {sale.measure.label}. They can't be compared without a weighing of each."
  }

  missing = match stall.entries.get(week) {
    some(:away) => "was away"
    some(_) => "had none for sale"
    none => "wasn't visited"
  }

  outcome = if last is none { "and has no price yet" } else { "so the price is filled in" }
  "{stall.seller} {missing}, {outcome}."
}

fn changes(product: Product, stall: Stall, found: Comparison, week: Week) -> List<Text> {
  var sentences = returns(stall, found, week)
  if found.before.measure != found.now.measure and found.weights is some(weights) {
    return sentences + [switch(stall.seller, found, weights)]
  }

  hers = "{stall.seller}'s {found.now.measure.label}"
  if found.now.price != found.before.price {
    sentences.push("{hers} went from {cedis(found.before.price)} to {cedis(found.now.price)}.")
  }

  measure = found.now.measure
  is_newly_weighed =
    stall.has_weighed(measure, week) and not stall.has_weighed(measure, found.since)
  if is_newly_weighed {
    sentences.push("{hers} had its first weighing, which is a starting point.")
  }

  sentences += lenders_resizings(product, hers, found.loans, is_newly_weighed)
  if found.weights is some(weights) and weights.now != weights.before {
    sentences.push(resizing(hers, found, weights))
  }

  sentences
}

// She may be back after missing weeks, or back at an earlier measure, or both.
fn returns(stall: Stall, found: Comparison, week: Week) -> List<Text> {
  has_gone_back = stall.sale_before(week)?.0 != found.since
  compared = ", and is compared with {wording.week(found.since)}"
  var sentences = List<Text>()
  if not stall.is_on_round(week - 1) {
    sentences.push(
      "{stall.seller} is back on the round{if has_gone_back { "" } else { compared }}."
    )
  } else if stall.sale_in(week - 1) is none {
    sentences.push("{stall.seller} is back, and a real price takes over from the filled-in one.")
  }

  if has_gone_back {
    sentences.push("{stall.seller} has gone back to the {found.now.measure.label}{compared}.")
  }

  sentences
}

// This makes her price for a kilo jump while the index stays put, so it needs a word.
fn change_of_lender(product: Product, stall: Stall, found: Comparison, week: Week) -> List<Text> {
  measure = found.now.measure
  before = product.lender(measure, found.since) else return []
  now = product.lender(measure, week) else return []
  if before == now or stall.has_weighed(measure, week) { return [] }
  lender = product.stalls[now].seller
  [
    "{stall.seller}'s {measure.label} now borrows {lender}'s weight, which doesn't count as a change.",
  ]
}

fn switch(seller: Str, found: Comparison, weights: Weights) -> Text {
  before = cedis(per_kilo(found.before.price, weights.before))
  now = cedis(per_kilo(found.now.price, weights.now))
  "{seller} changed from the {found.before.measure.label} at {before} a kilo to the {found.now.measure.label} at {now}."
}

fn resizing(hers: Str, found: Comparison, weights: Weights) -> Text {
  has_shrunk = weights.now < weights.before
  at_price = if found.now.price == found.before.price { ", at the same price" } else { "" }
  "{hers} {if has_shrunk { "shrank" } else { "grew" }} from {grams(weights.before)} to {grams(weights.now)}{at_price}."
}

// She may have missed many weeks, so the changes that she followed are told as one.
fn lenders_resizings(
  product: Product,
  hers: Str,
  loans: [Loan],
  is_newly_weighed: Bool,
) -> List<Text> {
  var sentences = List<Text>()
  change = moves.of_loans(loans)

  // Changes that cancel can leave a billionth each, from rounding.
  if change.abs() > loans.size {
    opening = if is_newly_weighed { "Until then, it" } else { "{hers} is unweighed, and" }
    way = if change > 0 { "shrunk" } else { "grown" }
    sentences.push("{opening} is taken to have {way} as its neighbour's did.")
  }

  for at in Set.of(loans.filter(loan => not loan.is_followed).map(loan => loan.change.lender)) {
    lender = product.stalls[at].seller
    sentences.push("{lender}'s change isn't counted for {hers}, which may already include it.")
  }

  sentences
}
