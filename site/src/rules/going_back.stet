// Chooses which of a seller's earlier prices a new one is set against. That's her last, unless she
// has gone back to a measure, and her prices since she left it don't lead to this one by weight.
import ./matching { compare }
import ./product { Product }
import ./stall { Sale, Stall }
import ./units { Measure, Week }

// Returns the sale that this week's, which is by this measure, is compared with, and its week.
pub fn earlier_sale(stall: Stall, measure: Measure, week: Week) -> (Week, Sale)? {
  last = try stall.sale_before(week)
  if last.1.measure == measure { return last }
  same = stall.sale_by(measure, week)
  if not switches_by_weight(stall, measure, week) { return same }
  if same is some((since, _)) and has_break(stall, since, week) { same } else { last }
}

// Whether she has had both this measure and that of her last price weighed.
fn switches_by_weight(stall: Stall, measure: Measure, week: Week) -> Bool {
  stall.sale_before(week) is some((since, before))
    and stall.has_weighed(before.measure, since)
    and stall.has_weighed(measure, week)
}

// Whether one of her prices between these weeks wasn't compared at all.
fn has_break(stall: Stall, since: Week, week: Week) -> Bool {
  claim result == any between in since + 1..week { is_left_out(stall, between) }

  for between in since + 1..week {
    if is_left_out(stall, between) { return true }
  }

  false
}

// Whether she has a price this week that isn't compared with any other.
fn is_left_out(stall: Stall, week: Week) -> Bool {
  sale = stall.sale_in(week) else return false
  not stall.is_on_round(week)
    or (stall.sale_by(sale.measure, week) is none
      and not switches_by_weight(stall, sale.measure, week))
}

// She's compared with her last price in a measure that she goes back to, if the change can't be
// compared by weight, or a price in between wasn't compared. Otherwise it's with her last price.
pub proof fn follows_the_rule(product: Product, stall: Stall, week: Week) {
  claim if compare(product, stall, week) is some(found)
      and stall.sale_before(week) is some((latest, last)) {
    measure = found.now.measure
    since = stall.sale_by(measure, week)?.0 else latest
    is_by_weight = stall.has_weighed(last.measure, latest) and stall.has_weighed(measure, week)
    is_broken = any between in since + 1..week {
      stall.sale_in(between) is not none and compare(product, stall, between) is none
    }

    found.since == if is_by_weight and not is_broken { latest } else { since }
  }
}

// The choice hangs only on when she was visited, what she sold by, and which measures were weighed.
// Whether this week's was weighed matters only if that of her last price was too.
pub proof fn same_earlier_sale(a: Stall, b: Stall, measure: Measure, week: Week) {
  require every earlier in 0..week {
    a.is_on_round(earlier) == b.is_on_round(earlier)
      and a.sale_in(earlier)?.measure == b.sale_in(earlier)?.measure
      and every other: Measure {
        a.has_weighed(other, earlier) == b.has_weighed(other, earlier)
      }
  }

  require if a.sale_before(week) is some((since, last))
      and last.measure != measure
      and a.has_weighed(last.measure, since) {
    a.has_weighed(measure, week) == b.has_weighed(measure, week)
  }

  claim earlier_sale(a, measure, week)?.0 == earlier_sale(b, measure, week)?.0

  prove every when in 0..=week { a.sale_before(when)?.0 == b.sale_before(when)?.0 }
  prove every when in 0..=week {
    every other: Measure { a.sale_by(other, when)?.0 == b.sale_by(other, when)?.0 }
  }

  prove every earlier in 0..week { is_left_out(a, earlier) == is_left_out(b, earlier) }
}
