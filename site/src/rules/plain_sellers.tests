// What the plain models share: a slow reading of what was written about each seller, and of who
// follows which change of size. It lists every change that's in her measure. It mustn't call the
// rules that the models check, or one slip would change both.
import ./product { Product }
import ./stall { Sale, Stall }
import ./units { Measure }

pub data Reading { week: Int, grams: F64 }

pub fn readings(stall: Stall, measure: Measure, until: Int) -> List<Reading> {
  var found = List<Reading>()
  for week in 0..=until {
    if stall.weighed_in(measure, week) is some(grams) {
      found.push(Reading { week, grams: F64(grams) })
    }
  }

  found
}

pub fn is_visited(stall: Stall, week: Int) -> Bool {
  for absence in stall.absences {
    for missed in absence.left..absence.back {
      if missed == week { return false }
    }
  }

  stall.joined <= week < (stall.left else 999)
}

pub fn spent(product: Product, week: Int) -> Int {
  (product.earlier_spending + List.filled(week + 1, product.spending))[week]
}

fn weeks_of_changes(stall: Stall, measure: Measure, until: Int) -> List<Int> {
  all = readings(stall, measure, until)
  var weeks = List<Int>()
  for at in 1..all.size {
    if all[at].grams != all[at - 1].grams { weeks.push(all[at].week) }
  }

  weeks
}

pub fn lender_of(stalls: [Stall], measure: Measure, week: Int) -> Stall? {
  weighed = stalls.filter(stall => not readings(stall, measure, week).is_empty())
  serving = weighed.filter(stall => is_visited(stall, week)).sorted_by(stall => stall.joined)
  by_freshness = weighed.sorted_by(stall => readings(stall, measure, week).last()?.week else 0)
  serving.first() else try by_freshness.last()
}

// Returns what her lenders' weighings multiply her price by, and notes the changes that she
// follows. Each week is taken as if she'd had a price in it and in the one before.
fn follow(
  stalls: [Stall],
  measure: Measure,
  since: Int,
  until: Int,
  edit already_in: List<Int>,
) -> F64 {
  var ratio = 1.0
  for week in since..until {
    lender = lender_of(stalls, measure, week) else continue
    first = readings(lender, measure, week).last() else panic("a lender has been weighed")
    second = readings(lender, measure, week + 1).last() else first
    if first.grams == second.grams or already_in.any(found => found > first.week) { continue }
    already_in.push(second.week)
    ratio *= first.grams / second.grams
  }

  ratio
}

// Returns the one of her earlier prices that a price in this measure is set against. `by_weight`
// has the weeks in which a change of measure was compared by weight.
fn earlier_price(
  stall: Stall,
  prices: [(Int, Sale)],
  by_weight: [Int],
  measure: Measure,
  week: Int,
) -> (Int, Sale)? {
  (since, before) = try prices.last()
  same = prices.find_last_where(((_, sale)) => sale.measure == measure) else return (since, before)
  is_by_weight = not readings(stall, before.measure, since).is_empty()
    and not readings(stall, measure, week).is_empty()
  var is_broken = false
  for at in same + 1..prices.size {
    (when, sale) = prices[at]
    if sale.measure != prices[at - 1].1.measure and not by_weight.has(when) { is_broken = true }
  }

  if not is_by_weight or is_broken { prices[same] } else { (since, before) }
}

// For each week in which she's compared, returns the week that it's with, and her change since.
pub fn ratios(stalls: [Stall], stall: Stall, weeks: Int) -> Map<Int, (Int, F64)> {
  var found = Map<Int, (Int, F64)>(), already_in = Map<Measure, List<Int>>()
  var prices = List<(Int, Sale)>(), by_weight = List<Int>()
  for week in 0..weeks {
    now = stall.sale_in(week) else continue
    measure = now.measure
    if not already_in.has(measure) {
      already_in[measure] = stalls.flat_map(other => weeks_of_changes(other, measure, week))
    }

    choice = earlier_price(stall, prices, by_weight, measure, week)
    prices.push((week, now))
    (since, before) = choice else continue
    earlier = readings(stall, before.measure, since).last()
    own = readings(stall, measure, week)
    var ratio = F64(now.price.units) / F64(before.price.units)
    if earlier is some(weighed) {
      ratio *= weighed.grams / (own.last() else continue).grams
    } else if before.measure == measure {
      ratio *= follow(
        stalls,
        measure,
        since,
        own.first()?.week else week,
        edit already_in.get_or_insert(measure, []),
      )
      if not own.is_empty() { ratio *= own[0].grams / own[own.size - 1].grams }
    } else {
      continue
    }

    if before.measure != measure { by_weight.push(week) }
    found[week] = (since, ratio)
  }

  found
}
