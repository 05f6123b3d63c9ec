// What one week of the index has to be, given the weeks before it. index.stet is proved to keep to
// this, and none of it runs.
import ../book { Book }
import ../borrowing { Loan }
import ../index { Evidence, Link, Strand }
import ../matching { Comparison, Weights }
import ../moves { Way, goes }
import ../units { Week }

// The level of the product at this position. `index.of` claims that every link has one.
pub spec fn level_in(links: [Link], week: Int, at: Int) -> Int {
  if 0 <= week < links.size and 0 <= at < links[week].strands.size {
    links[week].strands[at].level
  } else {
    0
  }
}

// What counted for a seller in a week: her change if she was compared, or else her product's move.
pub spec fn counted_for(seller: Int, at: Int, links: [Link], week: Int) -> Int {
  if 0 <= week < links.size
      and 0 <= at < links[week].strands.size
      and links[week].strands[at].counted.first_where(it => it.seller == seller) is some(hers) {
    hers.change
  } else {
    level_in(links, week, at) - level_in(links, week - 1, at)
  }
}

// What has counted for her since the price that she's compared with. It's 0 for last week's price.
pub spec fn taken_off(found: Comparison, at: Int, past: [Link]) -> Int {
  range_list(found.since + 1, past.size).sum(week => counted_for(found.seller, at, past, week))
}

// Whether her price tag or her measure has moved her price this way, or what has counted for her in
// between went the other way and has to be taken back.
pub spec fn may_push(way: Way, found: Comparison, carried: Int) -> Bool {
  goes(way, found.now.price.units - found.before.price.units)
    or (found.weights is some(weights) and goes(way, weights.before - weights.now))
    or (any loan in found.loans {
      loan.followed() is some(weights) and goes(way, weights.before - weights.now)
    })
    or goes(way, -carried)
}

spec fn nobody_pushes(way: Way, products: [Evidence], past: [Link]) -> Bool {
  every at, product in products {
    every found in product.comparisons { not may_push(way, found, taken_off(found, at, past)) }
  }
}

// The index can't rise unless some seller is dearer than she herself was, or than has been counted
// for her, and likewise it can't fall. So nobody moves it by joining, by leaving or by being away.
pub spec fn has_a_cause(products: [Evidence], past: [Link], link: Link) -> Bool {
  past.last() is some(last)
    and (if nobody_pushes(:up, products, past) { link.level <= last.level })
    and (if nobody_pushes(:down, products, past) { link.level >= last.level })
}

// How much dearer a kilo of hers is than at the price that she's compared with.
pub spec fn own_change(found: Comparison) -> Int {
  moves.change(found.before.price.units, found.now.price.units)
    - growth(found.weights)
    - lent_growth(found.loans)
}

pub spec fn lent_growth(loans: [Loan]) -> Int { loans.sum(loan => growth(loan.followed())) }

// The part of that which is put down to her price tag. A change of measure has none.
pub spec fn tag_change(found: Comparison) -> Int {
  if found.before.measure != found.now.measure { return 0 }
  moves.change(found.before.price.units, found.now.price.units)
}

spec fn growth(weights: Weights?) -> Int {
  if weights is some(known) { moves.change(known.before, known.now) } else { 0 }
}

// Whether `quotient` is `amount` ÷ `whole`, but for the rounding of a move's three parts.
pub spec fn is_quotient(quotient: Int, amount: Int, whole: Int) -> Bool {
  (quotient * whole - amount).abs() < 3 * whole
}

// The spending on the products that have a seller to compare.
pub spec fn compared_spending(products: [Evidence]) -> Int {
  products.sum(product => if product.comparisons.is_empty() { 0 } else { product.spending })
}

// A product moves by the mean of its sellers' changes, less what's taken off for each, and adds
// to the index by its share of the spending.
pub spec fn follows_sellers(
  product: Evidence,
  at: Int,
  past: [Link],
  spending: Int,
  strand: Strand,
) -> Bool {
  move = strand.level - level_in(past, past.size - 1, at)
  changes = product.comparisons.sum(found => own_change(found) - taken_off(found, at, past))
  strand.own is not none
    and is_quotient(move, changes, product.comparisons.size)
    and is_quotient(moves.net(strand.contribution), move * product.spending, spending)
}

// Each cause has the mean of its own part of the sellers' changes, rounded toward 0.
pub spec fn splits_by_cause(
  product: Evidence,
  at: Int,
  past: [Link],
  spending: Int,
  strand: Strand,
) -> Bool {
  sellers = product.comparisons
  sellers.size > 0
    and spending > 0
    and strand.own is some(own)
    and own.tags == sellers.sum(found => tag_change(found)) / sellers.size
    and own.measures == sellers.sum(found => own_change(found) - tag_change(found)) / sellers.size
    and own.corrections == sellers.sum(found => -taken_off(found, at, past)) / sellers.size
    and strand.level == level_in(past, past.size - 1, at) + moves.net(own)
    and strand.contribution.tags == own.tags * product.spending / spending
    and strand.contribution.measures == own.measures * product.spending / spending
    and strand.contribution.corrections == own.corrections * product.spending / spending
}

// The strand keeps the change that counted for each compared seller, and for nobody else.
pub spec fn keeps_count(product: Evidence, at: Int, past: [Link], strand: Strand) -> Bool {
  strand.counted.size == product.comparisons.size and every position, found in product.comparisons {
    strand.counted[position].seller == found.seller
      and strand.counted[position].change == own_change(found) - taken_off(found, at, past)
  }
}

// With no seller to compare, it adds nothing, and moves as the basket does.
spec fn follows_basket(at: Int, past: [Link], link: Link) -> Bool {
  require 0 <= at < link.strands.size and past.size > 0

  strand = link.strands[at]
  strand.own is none
    and strand.contribution == moves.Move {}
    and strand.level - level_in(past, past.size - 1, at) == link.level - past[past.size - 1].level
}

// The products' contributions account for the whole of the move, and each is as its sellers make
// it.
pub spec fn has_right_size(products: [Evidence], past: [Link], link: Link) -> Bool {
  past.last() is some(last)
    and link.strands.size == products.size
    and link.level == last.level + index.contributed(link.strands)
    and (every at, product in products { keeps_count(product, at, past, link.strands[at]) })
    and every at, product in products {
      if product.comparisons.is_empty() {
        follows_basket(at, past, link)
      } else {
        follows_sellers(product, at, past, compared_spending(products), link.strands[at])
          and splits_by_cause(product, at, past, compared_spending(products), link.strands[at])
      }
    }
}

// Whether every seller's change, less what's taken off for her, is from `low` to `high`.
spec fn are_within(low: Int, high: Int, products: [Evidence], past: [Link]) -> Bool {
  every at, product in products {
    every found in product.comparisons {
      low <= own_change(found) - taken_off(found, at, past) <= high
    }
  }
}

// The index never moves further than the seller who moved furthest, but for a few billionths of
// rounding. With both limits at 0, this covers sellers who come back at just what was filled in.
pub proof fn never_exaggerates(book: Book, week: Week, low: Int, high: Int) {
  require 1 <= week <= book.last_week and low <= 0 <= high
  claim if index.of(book) returns links {
    if are_within(low, high, index.evidence_in(book, week), links[..week]) {
      rounding = 3 * (book.products.size + 1)
      low - rounding <= links[week].level - links[week - 1].level <= high + rounding
    }
  }

  if index.of(book) returns links {
    products = index.evidence_in(book, week)
    if are_within(low, high, products, links[..week]) {
      step_is_within(low, high, products, links[..week], links[week])
    }
  }
}

// The rest is the proof. A mean is within the limits of what it's a mean of, and that holds first
// for a product's sellers and then for the products. It's multiplied out, to do without division.

proof fn step_is_within(low: Int, high: Int, products: [Evidence], past: [Link], link: Link) {
  require low <= 0 <= high and are_within(low, high, products, past)
  require has_right_size(products, past, link)
  claim low - 3 * (products.size + 1)
    <= index.contributed(link.strands)
    <= high + 3 * (products.size + 1)

  parts_are_within(low, high, products, past, link, products.size)
}

proof fn parts_are_within(
  low: Int,
  high: Int,
  products: [Evidence],
  past: [Link],
  link: Link,
  count: Size,
) {
  require low <= 0 <= high and are_within(low, high, products, past)
  require has_right_size(products, past, link) and count <= products.size

  spec whole = compared_spending(products)
  spec part = compared_spending(products[..count])
  spec total = index.contributed(link.strands[..count])
  claim (low - 3) * part - 3 * count * whole
    <= total * whole
    <= (high + 3) * part + 3 * count * whole
  claim if part == 0 { total == 0 }

  if count > 0 {
    at = count - 1
    parts_are_within(low, high, products, past, link, at)
    if not products[at].comparisons.is_empty() {
      part_is_within(low, high, products[at], at, past, whole, link.strands[at])
    }
  }
}

proof fn part_is_within(
  low: Int,
  high: Int,
  product: Evidence,
  at: Int,
  past: [Link],
  whole: Int,
  strand: Strand,
) {
  require follows_sellers(product, at, past, whole, strand)
  require every found in product.comparisons {
    low <= own_change(found) - taken_off(found, at, past) <= high
  }

  claim (low - 3) * product.spending - 3 * whole
    <= moves.net(strand.contribution) * whole
    <= (high + 3) * product.spending + 3 * whole

  changes = product.comparisons.sum(found => own_change(found) - taken_off(found, at, past))
  prove low * product.comparisons.size <= changes <= high * product.comparisons.size
  prove low - 3 <= strand.level - level_in(past, past.size - 1, at) <= high + 3
}
