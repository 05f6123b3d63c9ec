// Proves that what has been reported stays as it was. Each change to a book claims that the books
// before and after it `agree_on_closed_weeks`, and the proofs here say what follows from that. They
// take the latest week to be open, which `book.read` checks and `closing.close` keeps.
import time { YearMonth }
import ../book { Book }
import ../index
import ../matching { comparisons }
import ../months
import ../quotes { levels_of, quote }
import ../units { Week }
import ./alike_comparisons { are_all_alike }
import ./early_weeks { early_comparisons_are_alike, products_agree, same_notes, same_weight }
import ./pairing { has_no_part, moved }
import ./same_links { are_all_same, same_links, tells_the_same }

// The positions of the product or the stall, if any, that one book has and another hasn't.
pub type Extra = nothing | product(Size) | stall(Size, Size)

spec fn product_gap(extra: Extra) -> Size? {
  if extra is :product(at) { at } else { none }
}

spec fn stall_gap(extra: Extra, at: Int) -> Size? {
  if extra is :stall(product, position) and product == at { position } else { none }
}

// Whether the same weeks are closed in both, and have the same written in them. What's extra in `b`
// had no part in them.
pub spec fn agree_on_closed_weeks(a: Book, b: Book, extra: Extra) -> Bool {
  a.open_from == b.open_from
    and a.last_week <= b.last_week
    and (a.open_from == 0 or (a.first_day == b.first_day and a.first_figures == b.first_figures))
    and (match product_gap(extra) {
      some(at) => at < b.products.size == a.products.size + 1
        and every stall in b.products[at].stalls { has_no_part(stall, a.open_from) }
      none => a.products.size == b.products.size
    })
    and every at in 0..a.products.size {
      products_agree(
        a.products[at],
        b.products[moved(at, product_gap(extra))],
        stall_gap(extra, at),
        a.open_from,
      )
    }
}

// A closed week has the same index, and each product the same part in it.
pub proof fn same_index(a: Book, b: Book, extra: Extra) {
  require agree_on_closed_weeks(a, b, extra) and a.open_from <= a.last_week
  claim if index.of(a) returns one {
    if index.of(b) returns other {
      are_all_same(one[..a.open_from], other[..a.open_from], product_gap(extra), a.products.size)
    }
  }

  gap = product_gap(extra)
  prove every week in 0..a.open_from {
    tells_the_same(index.evidence_in(a, week), index.evidence_in(b, week), gap)
  } by {
    same_evidence(a, b, extra, week)
  }

  same_links(a, b, gap, a.open_from)
}

// A closed month has the same figure.
pub proof fn same_figure(a: Book, b: Book, extra: Extra, month: YearMonth) {
  require agree_on_closed_weeks(a, b, extra) and 0 < a.open_from <= a.last_week
  claim if months.weeks_in(a, month).1 <= a.open_from {
    if index.of(a) returns one {
      if index.of(b) returns other {
        if months.figure(a, one, month) returns was {
          if months.figure(b, other, month) returns now { was == now }
        }
      }
    }
  }

  same_index(a, b, extra)
  (first, end) = months.weeks_in(a, month)
  if first < end <= a.open_from and index.of(a) returns one {
    if index.of(b) returns other {
      prove months.shown(one[first..end]) == months.shown(other[first..end])
    }
  }
}

// Each stall has the same price in a closed week, with the same mark and the same weight.
pub proof fn same_quote(a: Book, b: Book, extra: Extra, at: Size, position: Size, week: Week) {
  require agree_on_closed_weeks(a, b, extra) and week < a.open_from <= a.last_week
  require at < a.products.size and position < a.products[at].stalls.size

  spec new_at = moved(at, product_gap(extra))
  spec gap = stall_gap(extra, at)
  claim if index.of(a) returns one {
    if index.of(b) returns other {
      if quote(a.products[at], position, week, levels_of(one, at)) returns was {
        if quote(
          b.products[new_at],
          moved(position, gap),
          week,
          levels_of(other, new_at),
        ) returns now {
          was?.sale == now?.sale
            and was?.filled_from == now?.filled_from
            and was?.weight?.grams == now?.weight?.grams
            and was?.weight?.is_borrowed == now?.weight?.is_borrowed
        }
      }
    }
  }

  (product, same) = (a.products[at], b.products[new_at])
  stall = product.stalls[position]
  same_index(a, b, extra)
  same_notes(stall, same.stalls[moved(position, gap)], a.open_from)
  if stall.sale_in(week) is some(sale) {
    same_weight(product, same, gap, a.open_from, position, sale.measure, week)
  } else if stall.sale_before(week) is some((since, last)) {
    same_weight(product, same, gap, a.open_from, position, last.measure, since)
  }
}

proof fn same_evidence(a: Book, b: Book, extra: Extra, week: Week) {
  require agree_on_closed_weeks(a, b, extra) and week < a.open_from
  claim tells_the_same(index.evidence_in(a, week), index.evidence_in(b, week), product_gap(extra))

  gap = product_gap(extra)
  prove every at in 0..a.products.size {
    are_all_alike(comparisons(a.products[at], week), comparisons(b.products[moved(at, gap)], week))
  } by {
    early_comparisons_are_alike(
      a.products[at],
      b.products[moved(at, gap)],
      stall_gap(extra, at),
      a.open_from,
      week,
    )
  }
}
