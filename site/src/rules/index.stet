// Links each week to the one before it. A product moves by the average of its compared sellers, and
// the basket by the average of its products, weighted by what a household spends on each in
// the later of the two weeks.
import ./book { Book }
import ./matching { Comparison }
import ./moves { Move, Way, pulls }
import ./product { Spending }
import ./proofs/linking {
  counted_for, follows_sellers, has_a_cause, has_right_size, keeps_count, may_push, own_change,
  splits_by_cause, tag_change, taken_off,
}
import ./units { Week }

// What was learned about one product in one week.
pub data Evidence { spending: Spending, comparisons: List<Comparison> }

// The change that went into a product's mean for the seller with this id.
pub data Counted { seller: Int, change: Int }

// One product's week. `own` is none if no seller could be compared, and the product then follows
// the basket. `contribution` is its part of the basket's move.
pub data Strand { level: Int, own: Move?, contribution: Move, counted: List<Counted> = [] }

// One week of the index, with a strand for each product. A level is the change since week 0.
pub data Link { level: Int, strands: List<Strand> }

// Returns a link for each week of the book.
pub fn of(book: Book) -> List<Link> {
  claim result.size == book.last_week + 1
  claim every link in result { link.strands.size == book.products.size }
  claim result[0].level == 0 and every strand in result[0].strands {
    strand == Strand { level: 0, own: none, contribution: Move {} }
  }

  claim every week in 1..=book.last_week {
    has_a_cause(evidence_in(book, week), result[..week], result[week])
  }

  claim every week in 1..=book.last_week {
    has_right_size(evidence_in(book, week), result[..week], result[week])
  }

  chain(evidence(book))
}

// Returns the index as it would be if nothing had ever been put on the scale.
pub fn without_weighing(take book: Book) -> List<Link> {
  for edit product in book.products {
    for edit stall in product.stalls { stall.weights = Map() }
  }

  of(book)
}

pub fn evidence(book: Book) -> List<List<Evidence>> {
  // The index is fed each product's own spending and comparisons, in their own week.
  claim result.size == book.last_week + 1
  claim every week in 0..=book.last_week { result[week] == evidence_in(book, week) }

  compared = book.products.map(product => matching.weekly_comparisons(product, book.last_week))
  List.filled_by(book.last_week + 1, week => List.filled_by(book.products.size, at => Evidence {
    spending: book.products[at].spending_in(week),
    comparisons: compared[at][week],
  }))
}

pub spec fn evidence_in(book: Book, week: Week) -> List<Evidence> {
  book.products.map(product => Evidence {
    spending: product.spending_in(week),
    comparisons: matching.comparisons(product, week),
  })
}

pub spec fn contributed(strands: [Strand]) -> Int {
  strands.map(strand => strand.contribution).sum(it => it.tags + it.measures + it.corrections)
}

spec fn are_linked(weeks: [List<Evidence>], links: [Link]) -> Bool {
  links.size == weeks.size
    and every week in 0..weeks.size { links[week] == next_link(weeks[week], links[..week]) }
}

fn chain(weeks: [List<Evidence>]) -> List<Link> {
  claim result.size == weeks.size
  claim are_linked(weeks, result)
  claim every week in 1..weeks.size { has_a_cause(weeks[week], result[..week], result[week]) }
  claim every week in 1..weeks.size { has_right_size(weeks[week], result[..week], result[week]) }

  var links = List<Link>()
  for week, products in weeks {
    // Each link is made from the ones before it, which no later week changes.
    invariant are_linked(weeks[..week], links)

    links.push(next_link(products, links))
  }

  links
}

// A week's index hangs on nothing that was learned after it.
pub proof fn ignores_later_weeks(a: Book, b: Book, week: Week) {
  require week <= a.last_week and week <= b.last_week
  require every when in 0..=week { evidence_in(a, when) == evidence_in(b, when) }
  claim if of(a) returns one {
    if of(b) returns other { one[week] == other[week] }
  }

  if of(a) returns one {
    if of(b) returns other {
      same_beginning(evidence(a), evidence(b), one, other, week + 1)
    }
  }
}

proof fn same_beginning(
  a: [List<Evidence>],
  b: [List<Evidence>],
  one: [Link],
  other: [Link],
  count: Size,
) {
  require are_linked(a, one) and are_linked(b, other)
  require count <= a.size and count <= b.size and every week in 0..count { a[week] == b[week] }
  claim one[..count] == other[..count]

  if count > 0 { same_beginning(a, b, one, other, count - 1) }
}

fn next_link(products: [Evidence], past: [Link]) -> Link {
  claim result.strands.size == products.size
  claim if past.size > 0 { has_a_cause(products, past, result) }
  claim if past.size > 0 { has_right_size(products, past, result) }

  last = past.last() else return first_link(products.size)
  compared = products.sum(it => if it.comparisons.is_empty() { 0 } else { it.spending })
  var strands = List.filled_by(products.size, at => next_strand(products[at], at, past, compared))
  basket_move = strands.sum(strand => strand.contribution.total())
  for edit strand in strands {
    if strand.own is none { strand.level += basket_move }
  }

  Link { level: last.level + basket_move, strands }
}

fn first_link(product_count: Size) -> Link {
  strand = Strand { level: 0, own: none, contribution: Move {} }
  Link { level: 0, strands: List.filled(product_count, strand) }
}

// `compared` is the spending on all the products that have a seller to compare.
fn next_strand(product: Evidence, at: Size, past: [Link], compared: Int) -> Strand {
  claim every way: Way {
    if product.comparisons.all(found => not may_push(way, found, taken_off(found, at, past))) {
      not pulls(way, result.contribution)
    }
  }

  claim product.comparisons.is_empty() or follows_sellers(product, at, past, compared, result)
  claim product.comparisons.is_empty() or splits_by_cause(product, at, past, compared, result)
  claim keeps_count(product, at, past, result)

  level = past[past.size - 1].strands[at].level
  if product.comparisons.is_empty() { return Strand { level, own: none, contribution: Move {} } }

  sellers = product.comparisons.map(found => moves.of_seller(found, counted_since(found, at, past)))
  prove sellers.sum(move => move.tags) == product.comparisons.sum(found => tag_change(found))
  prove sellers.sum(move => move.measures)
    == product.comparisons.sum(found => own_change(found) - tag_change(found))
  prove sellers.sum(move => move.corrections)
    == product.comparisons.sum(found => -taken_off(found, at, past))
  own = moves.sum(sellers).scaled(1, sellers.size)
  Strand {
    level: level + own.total(),
    own,
    contribution: own.scaled(product.spending, compared),
    counted: List.filled_by(sellers.size, position => Counted {
      seller: product.comparisons[position].seller,
      change: sellers[position].total(),
    }),
  }
}

// Returns what has counted for a seller since the price that she's compared with. In a week when
// she isn't compared, she's carried along with her product.
fn counted_since(found: Comparison, at: Size, past: [Link]) -> Int {
  claim result == taken_off(found, at, past)

  var total = 0
  for week in found.since + 1..past.size {
    strand = past[week].strands[at]
    hers = strand.counted.first_where(it => it.seller == found.seller)
    total += hers?.change else (strand.level - past[week - 1].strands[at].level)
  }

  total
}

pub type Points = Decimal(2)

// No figure is published with more hundredths than this.
pub const most_hundredths = 1e15

// Returns a level as it's published, with week 0 at 100.
pub fn points(level: Int) -> Points {
  Points.units(hundredths_at(level).round().to_int_clamped(0, 1_000_000_000_000_000))
}

pub fn hundredths_at(level: Int) -> F64 { min(moves.factor(level) * 10_000.0, most_hundredths) }
