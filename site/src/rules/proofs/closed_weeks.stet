// Proves that what has been reported stays as it was. Each change to a book claims that the books
// before and after it `share_closed_weeks`, and the proofs here say what follows from that. They
// take the latest week to be open, which `book.read` checks and `closing.close` keeps.
import time { YearMonth }
import ../book { Book }
import ../index { Evidence, Link, Strand, contributed }
import ../matching { Comparison, comparisons }
import ../months
import ../moves
import ../quotes { levels_of, quote }
import ../units { Week }
import ./alike_comparisons { are_all_alike }
import ./early_weeks { early_comparisons_are_alike, products_agree, same_notes, same_weight }
import ./linking {
  compared_spending, counted_for, has_right_size, own_change, tag_change, taken_off,
}
import ./pairing { has_no_part, moved }

// The positions of the product or the stall, if any, that one book has and another hasn't.
pub type Extra = nothing | product(Size) | stall(Size, Size)

spec fn product_gap(extra: Extra) -> Size? {
  if extra is :product(at) { at } else { none }
}

spec fn stall_gap(extra: Extra, at: Int) -> Size? {
  if extra is :stall(product, position) and product == at { position } else { none }
}

// Whether the same weeks are closed in both, and have the same written in them. What's extra in `b`
// had no part in them.
pub spec fn share_closed_weeks(a: Book, b: Book, extra: Extra) -> Bool {
  a.open_from == b.open_from
    and a.last_week <= b.last_week
    and (a.open_from == 0 or (a.first_day == b.first_day and a.first_figures == b.first_figures))
    and (match product_gap(extra) {
      some(at) => at < b.products.size == a.products.size + 1
        and every stall in b.products[at].stalls { has_no_part(stall, a.open_from) }
      none => a.products.size == b.products.size
    })
    and every at in 0..a.products.size {
      products_agree(
        a.products[at],
        b.products[moved(at, product_gap(extra))],
        stall_gap(extra, at),
        a.open_from,
      )
    }
}

// A closed week has the same index, and each product the same part in it.
pub proof fn same_index(a: Book, b: Book, extra: Extra) {
  require share_closed_weeks(a, b, extra) and a.open_from <= a.last_week
  claim if index.of(a) returns one {
    if index.of(b) returns other {
      are_all_same(one[..a.open_from], other[..a.open_from], product_gap(extra), a.products.size)
    }
  }

  if index.of(a) returns one {
    if index.of(b) returns other {
      gap = product_gap(extra)
      prove every count in 0..=a.open_from {
        are_all_same(one[..count], other[..count], gap, a.products.size)
      } by {
        if count > 1 {
          week = count - 1
          same_evidence(a, b, extra, week)
          same_link(
            index.evidence_in(a, week),
            index.evidence_in(b, week),
            gap,
            one[..week],
            other[..week],
            one[week],
            other[week],
          )
        }
      }
    }
  }
}

// A closed month has the same figure.
pub proof fn same_figure(a: Book, b: Book, extra: Extra, month: YearMonth) {
  require share_closed_weeks(a, b, extra) and 0 < a.open_from <= a.last_week
  claim if months.weeks_in(a, month).1 <= a.open_from {
    if index.of(a) returns one {
      if index.of(b) returns other {
        if months.figure(a, one, month) returns was {
          if months.figure(b, other, month) returns now { was == now }
        }
      }
    }
  }

  same_index(a, b, extra)
  (first, end) = months.weeks_in(a, month)
  if first < end <= a.open_from and index.of(a) returns one {
    if index.of(b) returns other {
      prove months.shown(one[first..end]) == months.shown(other[first..end])
    }
  }
}

// Each stall has the same price in a closed week, with the same mark and the same weight.
pub proof fn same_quote(a: Book, b: Book, extra: Extra, at: Size, position: Size, week: Week) {
  require share_closed_weeks(a, b, extra) and week < a.open_from <= a.last_week
  require at < a.products.size and position < a.products[at].stalls.size

  spec new_at = moved(at, product_gap(extra))
  spec gap = stall_gap(extra, at)
  claim if index.of(a) returns one {
    if index.of(b) returns other {
      if quote(a.products[at], position, week, levels_of(one, at)) returns was {
        if quote(
          b.products[new_at],
          moved(position, gap),
          week,
          levels_of(other, new_at),
        ) returns now {
          was?.sale == now?.sale
            and was?.filled_from == now?.filled_from
            and was?.weight?.grams == now?.weight?.grams
            and was?.weight?.is_borrowed == now?.weight?.is_borrowed
        }
      }
    }
  }

  (product, same) = (a.products[at], b.products[new_at])
  stall = product.stalls[position]
  same_index(a, b, extra)
  same_notes(stall, same.stalls[moved(position, gap)], a.open_from)
  if stall.sale_in(week) is some(sale) {
    same_weight(product, same, gap, a.open_from, position, sale.measure, week)
  } else if stall.sale_before(week) is some((since, last)) {
    same_weight(product, same, gap, a.open_from, position, last.measure, since)
  }
}

spec fn are_same(one: Link, other: Link, gap: Size?, count: Int) -> Bool {
  one.level == other.level and one.strands.size == count and every at in 0..count {
    moved(at, gap) < other.strands.size and one.strands[at] == other.strands[moved(at, gap)]
  }
}

spec fn are_all_same(one: [Link], other: [Link], gap: Size?, count: Int) -> Bool {
  one.size == other.size
    and every week in 0..one.size { are_same(one[week], other[week], gap, count) }
}

// The rest is the proof. An extra product has no seller to compare, so it adds nothing to the
// spending that's shared out, or to the basket's move.

spec fn tells_the_same(a: [Evidence], b: [Evidence], gap: Size?) -> Bool {
  (match gap {
    some(at) => at < b.size == a.size + 1 and b[at].comparisons.is_empty()
    none => a.size == b.size
  })
    and every at in 0..a.size {
      a[at].spending == b[moved(at, gap)].spending
        and are_all_alike(a[at].comparisons, b[moved(at, gap)].comparisons)
    }
}

proof fn same_evidence(a: Book, b: Book, extra: Extra, week: Week) {
  require share_closed_weeks(a, b, extra) and week < a.open_from
  claim tells_the_same(index.evidence_in(a, week), index.evidence_in(b, week), product_gap(extra))

  gap = product_gap(extra)
  prove every at in 0..a.products.size {
    are_all_alike(comparisons(a.products[at], week), comparisons(b.products[moved(at, gap)], week))
  } by {
    early_comparisons_are_alike(
      a.products[at],
      b.products[moved(at, gap)],
      stall_gap(extra, at),
      a.open_from,
      week,
    )
  }
}

proof fn same_link(
  a: [Evidence],
  b: [Evidence],
  gap: Size?,
  past: [Link],
  other_past: [Link],
  one: Link,
  other: Link,
) {
  require tells_the_same(a, b, gap) and are_all_same(past, other_past, gap, a.size)
  require has_right_size(a, past, one) and has_right_size(b, other_past, other)
  claim are_same(one, other, gap, a.size)

  same_spending(a, b, gap, a.size)
  prove every at in 0..a.size {
    (hers, same) = (one.strands[at], other.strands[moved(at, gap)])
    hers.contribution == same.contribution and hers.own == same.own and hers.counted == same.counted
  } by {
    same_sums(a[at].comparisons, b[moved(at, gap)].comparisons, at, gap, a.size, past, other_past)
  }

  same_contributions(one.strands, other.strands, gap, a.size)
  prove one.level == other.level
}

proof fn same_spending(a: [Evidence], b: [Evidence], gap: Size?, count: Size) {
  require tells_the_same(a, b, gap) and count <= a.size
  claim compared_spending(a[..count]) == compared_spending(b[..moved(count, gap)])

  if count > 0 { same_spending(a, b, gap, count - 1) }
}

proof fn same_contributions(a: [Strand], b: [Strand], gap: Size?, count: Size) {
  require count <= a.size and match gap {
    some(at) => at < b.size == a.size + 1 and b[at].contribution == moves.Move {}
    none => a.size == b.size
  }

  require every at in 0..a.size { a[at].contribution == b[moved(at, gap)].contribution }
  claim contributed(a[..count]) == contributed(b[..moved(count, gap)])

  if count > 0 { same_contributions(a, b, gap, count - 1) }
}

proof fn same_sums(
  a: [Comparison],
  b: [Comparison],
  at: Size,
  gap: Size?,
  count: Size,
  past: [Link],
  other_past: [Link],
) {
  require are_all_alike(a, b) and are_all_same(past, other_past, gap, count) and at < count
  claim every position in 0..a.size {
    taken_off(a[position], at, past) == taken_off(b[position], moved(at, gap), other_past)
  }

  claim a.sum(found => tag_change(found)) == b.sum(found => tag_change(found))
  claim a.sum(found => own_change(found) - tag_change(found))
    == b.sum(found => own_change(found) - tag_change(found))
  claim a.sum(found => -taken_off(found, at, past))
    == b.sum(found => -taken_off(found, moved(at, gap), other_past))

  prove every position in 0..a.size {
    taken_off(a[position], at, past) == taken_off(b[position], moved(at, gap), other_past)
  } by {
    seller = a[position].seller
    prove every week in 0..past.size {
      counted_for(seller, at, past, week) == counted_for(seller, moved(at, gap), other_past, week)
    }
  }
}
