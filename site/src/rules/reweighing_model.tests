// Checks "Weigh next" against a plain model, which reads each stall's notes from the first week on.
import ./book { Book, Place }
import ./drawn_market { drawn_market }
import ./plain_sellers { is_visited, readings, spent }
import ./product { Product }
import ./reweighing { Need, Reason, needs }
import ./stall { Stall }
import ./units { Measure }
import ./weighing

// Returns the first neighbour's change of 5% or more since her measure was weighed.
fn doubt(product: Product, measure: Measure, weighed: Int, week: Int) -> Reason? {
  for other in product.stalls {
    all = readings(other, measure, week)
    before = (all.last_where(it => it.week <= weighed) else all.first() else continue).grams
    now = all[all.size - 1].grams
    if now * 100.0 <= before * 95.0 or now * 100.0 >= before * 105.0 {
      return :neighbour_changed(other.seller, before.to_int_clamped(), now.to_int_clamped())
    }
  }

  none
}

fn need_of(product: Product, stall: Stall, week: Int) -> Need? {
  var measure = stall.first_measure, is_in_season = true
  for when in 0..=week {
    entry = stall.entries.get(when) else continue
    is_in_season = entry is not :none_for_sale
    if entry is :sold(sale) { measure = sale.measure }
  }

  is_staying = is_visited(stall, week) and is_visited(stall, week + 1)
  if not is_staying or not is_in_season { return none }
  own = readings(stall, measure, week).last()
  reason: Reason = if own is some(last) {
    doubt(product, measure, last.week, week)
      else if week - last.week >= 4 { :stale } else { return none }
  } else if product.stalls.all(other => readings(other, measure, week).is_empty()) {
    :no_weight
  } else {
    :only_borrowed
  }

  sellers = product.stalls.count(other => is_visited(other, week))
  Need {
    place: Place { product: product.id, stall: stall.id },
    product: product.name,
    seller: stall.seller,
    measure,
    reason,
    weeks: week - (own?.week else stall.joined),
    stake: spent(product, week) * 100 / sellers,
  }
}

fn model(book: Book, week: Int) -> List<Need> {
  var all = book.products.flat_map(it => it.stalls.filter_map(stall => need_of(it, stall, week)))
  all.sort_by(it => -it.stake * (it.weeks + 1))
  all.filter(it => it.reason is :no_weight)
    + all.filter(it => it.reason is :neighbour_changed(_, _, _))
    + all.filter(it => it.reason is :only_borrowed)
    + all.filter(it => it.reason is :stale)
}

test "Weigh next has the model's measures, reasons and order in every week" (seed: u32) {
  book = drawn_market(seed)
  for week in 0..=book.last_week { expect needs(book, week) == model(book, week) }
}

test "weighing all that's listed empties that week's list" (seed: u32) {
  var book = drawn_market(seed)

  // A weighing can bring a neighbour onto the list, but nobody has to be weighed twice.
  for _ in 0..book.products.sum(product => product.stalls.size) {
    first = needs(book, book.last_week).first() else break
    weighing.enter(edit book, first.place, first.measure, book.last_week, 700)
    expect needs(book, book.last_week).all(need => need.place != first.place)
  }

  expect needs(book, book.last_week).is_empty()
}
