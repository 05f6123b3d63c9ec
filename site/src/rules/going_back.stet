// Chooses which of a seller's earlier prices a new one is set against. That's her last, unless she
// has gone back to a measure, and her prices since she left it don't lead to this one by weight.
import ./matching { compare }
import ./product { Product }
import ./stall { Sale, Stall }
import ./units { Measure, Week }

// Returns the sale that this week's, which is by this measure, is compared with, and its week.
// `broken_in` is the week of her last break.
pub fn earlier_sale(stall: Stall, measure: Measure, week: Week, broken_in: Int) -> (Week, Sale)? {
  last = try stall.sale_before(week)
  if last.1.measure == measure or goes_by_weight(stall, measure, week, broken_in) { return last }
  stall.sale_by(measure, week)
}

// Whether her change to this measure is compared by weight.
fn goes_by_weight(stall: Stall, measure: Measure, week: Week, broken_in: Int) -> Bool {
  switches_by_weight(stall, measure, week)
    and not (stall.sale_by(measure, week) is some((since, _)) and since < broken_in)
}

// Whether she has had both this measure and that of her last price weighed.
fn switches_by_weight(stall: Stall, measure: Measure, week: Week) -> Bool {
  stall.sale_before(week) is some((since, before))
    and stall.has_weighed(before.measure, since)
    and stall.has_weighed(measure, week)
}

// A break is a change of measure that isn't compared by weight. So is a price that she has while
// she's off the round, since that isn't compared at all.
fn is_break(stall: Stall, week: Week, broken_in: Int) -> Bool {
  sale = stall.sale_in(week) else return false
  not stall.is_on_round(week)
    or (stall.sale_before(week) is some((_, last))
      and last.measure != sale.measure
      and not goes_by_weight(stall, sale.measure, week, broken_in))
}

// The week of her last break before this week. It's 0 if there's none, as no price is before that.
pub spec fn last_break(stall: Stall, week: Week) -> Int {
  claim 0 <= result <= max(week - 1, 0)

  if week == 0 { return 0 }
  earlier = last_break(stall, week - 1)
  if is_break(stall, week - 1, earlier) { week - 1 } else { earlier }
}

// Returns `last_break` for each week up to this one. One break can lead to the next, so it takes
// all of her past to tell.
pub fn last_breaks(stall: Stall, until: Week) -> List<Int> {
  claim result.size == until + 1
  claim every week in 0..=until { result[week] == last_break(stall, week) }

  var weeks: List<Int> = [0]
  for week in 0..until {
    weeks.push(if is_break(stall, week, weeks[week]) { week } else { weeks[week] })
  }

  weeks
}

// Whether she has a price this week that isn't compared with the one before it, if there's one.
spec fn is_cut_off(product: Product, stall: Stall, week: Week) -> Bool {
  stall.sale_in(week) is not none
    and stall.sale_before(week) is some((latest, _))
    and compare(product, stall, week)?.since != latest
}

// She's compared with her last price if she has kept to its measure, or if this change can be
// compared by weight, and every other since her last price in this measure was. Otherwise it's with
// that price.
pub proof fn follows_the_rule(product: Product, stall: Stall, week: Week) {
  claim if compare(product, stall, week) is some(found)
      and stall.sale_before(week) is some((latest, last)) {
    measure = found.now.measure
    since = stall.sale_by(measure, week)?.0 else latest
    is_by_weight = stall.has_weighed(last.measure, latest) and stall.has_weighed(measure, week)
    is_broken = any between in since + 1..week { is_cut_off(product, stall, between) }
    found.since == if is_by_weight and not is_broken { latest } else { since }
  }

  if stall.sale_in(week) is some(now) and stall.sale_by(now.measure, week) is some((since, _)) {
    finds_any_break(product, stall, since, week)
  }
}

proof fn finds_any_break(product: Product, stall: Stall, since: Week, week: Week) {
  require since < week and stall.sale_in(since) is not none
  claim (since < last_break(stall, week))
    == any between in since + 1..week { is_cut_off(product, stall, between) }

  if since + 1 < week {
    finds_any_break(product, stall, since, week - 1)
    prove is_break(stall, week - 1, last_break(stall, week - 1))
      == is_cut_off(product, stall, week - 1)
  }
}

pub spec fn chosen_sale(stall: Stall, measure: Measure, week: Week) -> (Week, Sale)? {
  earlier_sale(stall, measure, week, last_break(stall, week))
}

// The choice hangs only on when she was visited, what she sold by, and which measures were weighed.
// Whether this week's was weighed matters only if that of her last price was too.
pub proof fn same_earlier_sale(a: Stall, b: Stall, measure: Measure, week: Week) {
  require every earlier in 0..week {
    a.is_on_round(earlier) == b.is_on_round(earlier)
      and a.sale_in(earlier)?.measure == b.sale_in(earlier)?.measure
      and every other: Measure {
        a.has_weighed(other, earlier) == b.has_weighed(other, earlier)
      }
  }

  require if a.sale_before(week) is some((since, last))
      and last.measure != measure
      and a.has_weighed(last.measure, since) {
    a.has_weighed(measure, week) == b.has_weighed(measure, week)
  }

  claim chosen_sale(a, measure, week)?.0 == chosen_sale(b, measure, week)?.0

  prove every when in 0..=week { a.sale_before(when)?.0 == b.sale_before(when)?.0 }
  prove every when in 0..=week {
    every other: Measure { a.sale_by(other, when)?.0 == b.sale_by(other, when)?.0 }
  }

  prove every when in 0..=week { last_break(a, when) == last_break(b, when) }
}
