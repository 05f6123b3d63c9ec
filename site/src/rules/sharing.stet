// Enters one stall's weighing at the product's other stalls, which is "Use for the others".
import ./book { Book, Place, Refusal }
import ./stall { Stall }
import ./units { Grams, Measure, Name, Week }
import ./weighing

// The measures that have been chosen in a product's rows and have no price yet, by the stall's id.
pub type Chosen = Map<Int, Measure>

pub type Outcome = gets_it | has_weight | away | none_for_sale | sells_by(Measure)

pub data Neighbour { seller: Name, outcome: Outcome }

// `others` has the rest of the week's round, in order.
pub data Report { grams: Grams, others: List<Neighbour> }

// Returns the measure that her row shows, which a weight that's typed there is for.
pub fn row_measure(stall: Stall, week: Week, chosen: Chosen) -> Measure {
  stall.sale_in(week)?.measure else chosen.get(stall.id) else stall.measure_in(week)
}

// Returns none for a seller who isn't on that week's round.
fn outcome_for(stall: Stall, measure: Measure, week: Week, chosen: Chosen) -> Outcome? {
  if not stall.is_on_round(week) { return none }
  if Measure.all.any(it => stall.weighed_in(it, week) is not none) { return :has_weight }
  if stall.entries.get(week) is some(:away) { return :away }
  if stall.entries.get(week) is some(:none_for_sale) { return :none_for_sale }

  // A weighing applies only to the measure that was weighed.
  hers = row_measure(stall, week, chosen)
  if hers == measure { :gets_it } else { :sells_by(hers) }
}

// Whether the stall has a weight for this measure that somebody would get.
pub fn is_offered(book: Book, place: Place, measure: Measure, week: Week, chosen: Chosen) -> Bool {
  (product_at, stall_at) = book.position(place) catch _ { return false }
  stalls = book.products[product_at].stalls
  not book.is_closed(week)
    and stalls[stall_at].weighed_in(measure, week) is not none
    and stalls.any(stall => outcome_for(stall, measure, week, chosen) is some(:gets_it))
}

pub fn share(
  edit book: Book,
  place: Place,
  measure: Measure,
  week: Week,
  chosen: Chosen,
) -> Report {
  book.check_open(week)
  (product_at, stall_at) = book.position(place)
  edit product = book.products[product_at]
  grams = product.stalls[stall_at].weighed_in(measure, week) else fail Refusal.weight_is_gone
  var others = List<Neighbour>()
  for at in 0..product.stalls.size {
    if at == stall_at { continue }
    outcome = outcome_for(product.stalls[at], measure, week, chosen) else continue
    others.push(Neighbour { seller: product.stalls[at].seller, outcome })
    if outcome is :gets_it { weighing.weigh(edit product, at, measure, week, grams) }
  }

  Report { grams, others }
}
