// Proves that how dear a seller is makes no difference to the index, in any week.
import ../book { Book }
import ../borrowing { Change, already_in, lenders_change, loans }
import ../going_back { same_earlier_sale }
import ../index { Evidence, Link }
import ../matching { Comparison, Weights, borrows_until, compare, comparisons }
import ../moves
import ../product { Product }
import ../ratios { Positive }
import ../stall { Stall }
import ../units { Measure, Week }
import ./linking {
  compared_spending, has_right_size, lent_growth, own_change, tag_change, taken_off,
}

// Multiplies amounts by `to` ÷ `from`.
pub data Scale { from: Positive, to: Positive }

// How another seller's prices and weights stand to this one's.
pub data Dearness { prices: Scale, weights: Scale }

spec fn scales(scale: Scale, a: Int?, b: Int?) -> Bool {
  match (a, b) {
    (some(one), some(other)) => one * scale.to == other * scale.from
    (none, none) => true
    else => false
  }
}

// Whether a seller comes, goes, sells and is weighed in the same weeks and measures in two books,
// and her prices and weights in one are those in the other at this scale.
spec fn is_rescaled(a: Stall, b: Stall, dearness: Dearness) -> Bool {
  a.id == b.id
    and a.joined == b.joined
    and a.left == b.left
    and a.absences == b.absences
    and every week: Week {
      a.sale_in(week)?.measure == b.sale_in(week)?.measure
        and scales(dearness.prices, a.sale_in(week)?.price.units, b.sale_in(week)?.price.units)
        and every measure: Measure {
          scales(dearness.weights, a.weighed_in(measure, week), b.weighed_in(measure, week))
        }
    }
}

// Each stall has a scale of its own, which is 1 to 1 for a seller who's the same in both.
spec fn are_rescaled(a: Product, b: Product, sellers: [Dearness]) -> Bool {
  (every week: Week { a.spending_in(week) == b.spending_in(week) })
    and a.stalls.size == b.stalls.size == sellers.size
    and every at in 0..sellers.size { is_rescaled(a.stalls[at], b.stalls[at], sellers[at]) }
}

// Had a newcomer, or anyone else, always charged so many times as much, for a measure so many times
// as big, the index would be exactly the same in every week. So would each product's part in it.
pub proof fn is_ignored(a: Book, b: Book, sellers: [List<Dearness>]) {
  require a.last_week == b.last_week and a.products.size == b.products.size == sellers.size
  require every at in 0..sellers.size { are_rescaled(a.products[at], b.products[at], sellers[at]) }
  claim if index.of(a) returns one {
    if index.of(b) returns other { one == other }
  }

  if index.of(a) returns one {
    if index.of(b) returns other {
      prove every week in 0..=a.last_week {
        tells_the_same(index.evidence_in(a, week), index.evidence_in(b, week))
      } by {
        prove every at in 0..sellers.size {
          are_all_alike(comparisons(a.products[at], week), comparisons(b.products[at], week))
        } by {
          same_comparisons(a.products[at], b.products[at], sellers[at], week, sellers[at].size)
        }
      }

      // Each week has the same past and the same changes, so it has the same link.
      prove every count in 1..=one.size { one[..count] == other[..count] } by {
        if count > 1 {
          week = count - 1
          same_link(
            index.evidence_in(a, week),
            index.evidence_in(b, week),
            one[..week],
            one[week],
            other[week],
          )
        }
      }
    }
  }
}

// The rest is the proof. The same weighings find changes, so the same ones are lent and followed.
// Each comparison then sets two amounts of one scale against each other, and the scale cancels.

pub spec fn are_alike(a: Comparison, b: Comparison) -> Bool {
  a.seller == b.seller
    and a.since == b.since
    and own_change(a) == own_change(b)
    and tag_change(a) == tag_change(b)
}

pub spec fn are_all_alike(a: [Comparison], b: [Comparison]) -> Bool {
  a.size == b.size and every at in 0..a.size { are_alike(a[at], b[at]) }
}

spec fn tells_the_same(a: [Evidence], b: [Evidence]) -> Bool {
  a.size == b.size and every at in 0..a.size {
    a[at].spending == b[at].spending and are_all_alike(a[at].comparisons, b[at].comparisons)
  }
}

proof fn same_link(a: [Evidence], b: [Evidence], past: [Link], one: Link, other: Link) {
  require tells_the_same(a, b) and has_right_size(a, past, one) and has_right_size(b, past, other)
  claim one == other

  prove compared_spending(a) == compared_spending(b)
  prove every at in 0..a.size {
    one.strands[at].contribution == other.strands[at].contribution
      and one.strands[at].own == other.strands[at].own
      and one.strands[at].counted == other.strands[at].counted
  } by {
    same_sums(a[at].comparisons, b[at].comparisons, at, past)
  }
}

proof fn same_sums(a: [Comparison], b: [Comparison], at: Int, past: [Link]) {
  require are_all_alike(a, b)
  claim a.sum(found => tag_change(found)) == b.sum(found => tag_change(found))
  claim a.sum(found => own_change(found) - tag_change(found))
    == b.sum(found => own_change(found) - tag_change(found))
  claim a.sum(found => -taken_off(found, at, past)) == b.sum(found => -taken_off(found, at, past))
}

proof fn same_comparisons(a: Product, b: Product, sellers: [Dearness], week: Week, count: Size) {
  require are_rescaled(a, b, sellers) and count <= sellers.size
  claim are_all_alike(
    a.stalls[..count].filter_map(stall => compare(a, stall, week)),
    b.stalls[..count].filter_map(stall => compare(b, stall, week)),
  )

  if count > 0 {
    same_comparisons(a, b, sellers, week, count - 1)
    same_comparison(a, b, sellers, count - 1, week)
  }
}

proof fn same_comparison(a: Product, b: Product, sellers: [Dearness], at: Size, week: Week) {
  require are_rescaled(a, b, sellers) and at < sellers.size
  claim match (compare(a, a.stalls[at], week), compare(b, b.stalls[at], week)) {
    (some(one), some(other)) => are_alike(one, other)
    (none, none) => true
    else => false
  }

  (hers, dearer) = (a.stalls[at], b.stalls[at])
  same_history(hers, dearer, sellers[at])
  if hers.sale_in(week) is some(now) { same_earlier_sale(hers, dearer, now.measure, week) }
  if compare(a, hers, week) is some(one) and compare(b, dearer, week) is some(other) {
    prove one.since == other.since
    scale_cancels(
      sellers[at].prices,
      one.before.price.units,
      one.now.price.units,
      other.before.price.units,
      other.now.price.units,
    )
    measure = one.now.measure
    until = borrows_until(hers, measure, one.since, week)
    prove until == borrows_until(dearer, measure, one.since, week)
    if one.weights is some(own) and other.weights is some(scaled) {
      scale_cancels(sellers[at].weights, own.before, own.now, scaled.before, scaled.now)
    }

    same_loans(a, b, sellers, at, measure, one.since, until)
  }
}

proof fn same_loans(
  a: Product,
  b: Product,
  sellers: [Dearness],
  at: Size,
  measure: Measure,
  since: Week,
  week: Week,
) {
  require are_rescaled(a, b, sellers) and at < sellers.size and since <= week
  claim lent_growth(loans(a, a.stalls[at], measure, since, week))
    == lent_growth(loans(b, b.stalls[at], measure, since, week))

  if since < week {
    same_loans(a, b, sellers, at, measure, since, week - 1)
    same_lenders_change(a, b, sellers, measure, week)
    same_already_in(a, b, sellers, at, measure, week - 1)
    if lenders_change(a, measure, week) is some(x) and lenders_change(b, measure, week) is some(y) {
      scale_cancels(
        sellers[x.lender].weights,
        x.before.grams,
        x.now.grams,
        y.before.grams,
        y.now.grams,
      )
    }
  }
}

proof fn scale_cancels(
  scale: Scale,
  from: Positive,
  to: Positive,
  scaled_from: Positive,
  scaled_to: Positive,
) {
  require scales(scale, from, scaled_from) and scales(scale, to, scaled_to)
  claim moves.change(from, to) == moves.change(scaled_from, scaled_to)

  moves.same_change(from, to, scaled_from, scaled_to)
}

proof fn same_history(a: Stall, b: Stall, dearness: Dearness) {
  require is_rescaled(a, b, dearness)
  claim every week: Week { a.sale_before(week)?.0 == b.sale_before(week)?.0 }
  claim every measure: Measure {
    every week: Week {
      a.weighing(measure, week)?.week == b.weighing(measure, week)?.week
        and scales(
          dearness.weights,
          a.weighing(measure, week)?.grams,
          b.weighing(measure, week)?.grams,
        )
    }
  }
}

proof fn same_finding(a: Stall, b: Stall, dearness: Dearness, measure: Measure, week: Week) {
  require is_rescaled(a, b, dearness)
  claim a.found_change(measure, week) == b.found_change(measure, week)

  same_history(a, b, dearness)
}

proof fn same_lender(a: Product, b: Product, sellers: [Dearness], measure: Measure, week: Week) {
  require are_rescaled(a, b, sellers)
  claim a.lender(measure, week) == b.lender(measure, week)
}

proof fn same_lenders_change(
  a: Product,
  b: Product,
  sellers: [Dearness],
  measure: Measure,
  week: Week,
) {
  require are_rescaled(a, b, sellers) and week > 0
  claim match (lenders_change(a, measure, week), lenders_change(b, measure, week)) {
    (some(one), some(other)) => one.lender == other.lender
      and one.before.week == other.before.week
      and scales(sellers[one.lender].weights, one.before.grams, other.before.grams)
      and scales(sellers[one.lender].weights, one.now.grams, other.now.grams)
    (none, none) => true
    else => false
  }

  same_lender(a, b, sellers, measure, week - 1)
  if a.lender(measure, week - 1) is some(at) {
    same_finding(a.stalls[at], b.stalls[at], sellers[at], measure, week)
  }
}

proof fn same_already_in(
  a: Product,
  b: Product,
  sellers: [Dearness],
  at: Size,
  measure: Measure,
  week: Week,
) {
  require are_rescaled(a, b, sellers) and at < sellers.size
  claim already_in(a, a.stalls[at], measure, week) == already_in(b, b.stalls[at], measure, week)

  if week > 0 {
    same_already_in(a, b, sellers, at, measure, week - 1)
    same_history(a.stalls[at], b.stalls[at], sellers[at])
    prove every other in 0..sellers.size {
      a.stalls[other].found_change(measure, week) == b.stalls[other].found_change(measure, week)
    } by {
      same_finding(a.stalls[other], b.stalls[other], sellers[other], measure, week)
    }

    prove a.stalls[at].has_sold_before(measure, week) == b.stalls[at].has_sold_before(measure, week)
    same_lenders_change(a, b, sellers, measure, week)
  }
}
