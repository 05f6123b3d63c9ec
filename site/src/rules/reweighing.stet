// Chooses the measures that are most in need of the scale.
import ./book { Book, Place }
import ./product { Product }
import ./stall { Stall, Weighing }
import ./units { Grams, Measure, Name, Week }

pub const stale_after_weeks = 4

// A neighbour's measure has to change by this much before it casts doubt on hers.
const telling_percent = 5

// The cases are in order of urgency.
pub type Reason =
  | no_weight
  | neighbour_changed(seller: Name, before: Grams, now: Grams)
  | only_borrowed
  | stale

// `weeks` is how long she's gone without a weighing, and `stake` is her part of the household's
// spending, in pesewas.
pub data Need {
  key place: Place,
  product: Name,
  seller: Name,
  measure: Measure,
  reason: Reason,
  weeks: Int,
  stake: Int,
}

table urgency(reason: Reason) -> Int {
  :no_weight                  => 3
  :neighbour_changed(_, _, _) => 2
  :only_borrowed              => 1
  :stale                      => 0
}

// Returns the most urgent first. Among equals, the longer and the more that's at stake, the sooner.
pub fn needs(book: Book, week: Week) -> List<Need> {
  book.products
    .flat_map(product => product.stalls.filter_map(stall => need(product, stall, week)))
    .sorted_by(it => (-urgency(it.reason), -it.stake * (it.weeks + 1)))
}

fn need(product: Product, stall: Stall, week: Week) -> Need? {
  spec own = stall.weighing(stall.measure_in(week), week)

  // A measure that's on sale is always listed if it has never been weighed, or not for four weeks.
  claim if is_worth_a_visit(stall, week)
      and (own is none or (own is some(last) and week - last.week >= 4)) {
    result is not none
  }

  // Nobody is sent to weigh what was weighed this week, or to a seller who has gone.
  claim if own?.week == week or not stall.is_on_round(week) { result is none }

  if not is_worth_a_visit(stall, week) { return none }
  measure = stall.measure_in(week)
  last = stall.weighing(measure, week)
  Need {
    place: Place { product: product.id, stall: stall.id },
    product: product.name,
    seller: stall.seller,
    measure,
    reason: try reason(product, measure, last, week),
    weeks: week - (last?.week else stall.joined),
    stake: product.spending * 100 / product.stalls.count(other => other.is_on_round(week)),
  }
}

// There's nothing to weigh if she's leaving, or if she had none for sale when she was last visited.
fn is_worth_a_visit(stall: Stall, week: Week) -> Bool {
  if not stall.is_on_round(week) or stall.left == week + 1 { return false }
  for visit in reverse 0..=week {
    if stall.entries.get(visit) is some(entry) { return entry != :none_for_sale }
  }

  true
}

fn reason(product: Product, measure: Measure, own: Weighing?, week: Week) -> Reason? {
  last = own else {
    return if product.lender(measure, week) is none { :no_weight } else { :only_borrowed }
  }

  for other in product.stalls {
    before = (other.weighing(measure, last.week) else continue).grams
    now = (other.weighing(measure, week) else continue).grams
    if last.week < week and (now - before).abs() * 100 >= before * telling_percent {
      return :neighbour_changed(other.seller, before, now)
    }
  }

  if week - last.week >= stale_after_weeks { :stale } else { none }
}
