// Proves that what's taken off for a seller is just what had counted for her. The index finds that
// by her stall's id, which `book.read` and `new_stall` keep from being shared.
import ../book { Book }
import ../index { Link }
import ../matching { compare, comparisons }
import ../product { Product }
import ../units { Week }
import ./linking { counted_for, keeps_count, level_in, own_change, taken_off }

spec fn has_own_id(product: Product, position: Size) -> Bool {
  position < product.stalls.size and every other in 0..product.stalls.size {
    other == position or product.stalls[other].id != product.stalls[position].id
  }
}

// What counts for her in a week is her own change, less what's taken off, if she's compared.
// Otherwise it's her product's move. It's never another seller's change.
pub proof fn counts_her_own(book: Book, at: Size, position: Size, week: Week) {
  require at < book.products.size and has_own_id(book.products[at], position)
  require 1 <= week <= book.last_week

  spec product = book.products[at]
  spec stall = product.stalls[position]
  claim if index.of(book) returns links {
    counted_for(stall.id, at, links, week) == match compare(product, stall, week) {
      some(found) => own_change(found) - taken_off(found, at, links[..week])
      none => level_in(links, week, at) - level_in(links, week - 1, at)
    }
  }

  if index.of(book) returns links {
    prove keeps_count(index.evidence_in(book, week)[at], at, links[..week], links[week].strands[at])
    prove every found in comparisons(product, week) {
      found.seller != stall.id or compare(product, stall, week) == found
    }
  }
}

// So after missed weeks alone, it's what was filled in for her: her product's move since her price.
pub proof fn takes_off_the_fill_in(book: Book, at: Size, position: Size, week: Week) {
  require at < book.products.size and has_own_id(book.products[at], position)
  require week <= book.last_week

  spec product = book.products[at]
  spec stall = product.stalls[position]
  claim if index.of(book) returns links {
    if compare(product, stall, week) is some(found) and stall.sale_before(week)?.0 == found.since {
      taken_off(found, at, links[..week])
        == level_in(links, week - 1, at) - level_in(links, found.since, at)
    }
  }

  if index.of(book) returns links {
    if compare(product, stall, week) is some(found) and stall.sale_before(week)?.0 == found.since {
      prove every until in found.since + 1..=week {
        range_list(found.since + 1, until)
            .sum(when => counted_for(stall.id, at, links[..week], when))
          == level_in(links, until - 1, at) - level_in(links, found.since, at)
      } by {
        if until > found.since + 1 { counts_her_own(book, at, position, until - 1) }
      }
    }
  }
}
