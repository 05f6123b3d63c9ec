// Checks a whole market against a plain model: several products, with borrowing, joiners and
// leavers. The model carries each seller's real or filled-in price from week to week, in floats.
import ./attribution { Cause }
import ./book { Book }
import ./drawn_market { drawn_market }
import ./index { Points }
import ./ledger
import ./matching
import ./moves
import ./plain_sellers { is_visited, lender_of, ratios, readings, spent }
import ./quotes
import ./stall { Sale }

// Her last real price, and what it has been multiplied by since, to fill it in.
data Carried { week: Int, sale: Sale, factor: F64 = 1.0 }

// `parts` has what each product multiplied the index by, for each cause. `prices` goes by the
// positions of a product and a stall.
data Sheet { figure: F64, parts: List<List<F64>>, prices: Map<(Int, Int), Carried> }

fn model(book: Book) -> List<Sheet> {
  weeks = book.last_week + 1
  changes = book.products.map(it => it.stalls.map(stall => ratios(it.stalls, stall, weeks)))
  var prices = Map<(Int, Int), Carried>(), figure = 100.0, sheets = List<Sheet>()

  // What has counted for each seller in each week: her own change, or else her product's.
  var counted = Map<(Int, Int), List<F64>>()
  for week in 0..weeks {
    // For each product with a seller to compare, what each cause multiplies its price by.
    var moved = Map<Int, List<F64>>()
    for at, product in book.products {
      var causes: List<F64> = [1.0, 1.0, 1.0], count = 0
      for position, stall in product.stalls {
        (since, ratio) = changes[at][position].get(week) else continue
        before = stall.sale_in(since) else panic("she's compared with a real price")
        now = stall.sale_in(week) else panic("she's compared")
        is_switch = now.measure != before.measure
        tag = if is_switch { 1.0 } else { F64(now.price.units) / F64(before.price.units) }
        taken_off = multiplied(counted[(at, position)][since + 1..])
        counted[(at, position)].push(ratio / taken_off)
        causes = [causes[0] * tag, causes[1] * ratio / tag, causes[2] / taken_off]
        count += 1
      }

      if count > 0 { moved[at] = causes.map(cause => cause.pow(1.0 / F64(count))) }
    }

    whole = F64(moved.keys().sum(at => spent(book.products[at], week)))
    parts = List.filled_by(book.products.size, at => {
      causes = moved.get(at) else return List.filled(3, 1.0)
      causes.map(cause => cause.pow(F64(spent(book.products[at], week)) / whole))
    })

    basket = multiplied(parts.flatten())
    for at, product in book.products {
      move = if moved.get(at) is some(causes) { multiplied(causes) } else { basket }
      for position, stall in product.stalls {
        edit hers = counted.get_or_insert((at, position), [])
        if hers.size == week { hers.push(move) }
        if stall.sale_in(week) is some(sale) {
          prices[(at, position)] = Carried { week, sale }
        } else if edit prices.get((at, position)) is some(filled) {
          filled.factor *= move
        }
      }
    }

    figure *= basket
    sheets.push(Sheet { figure, parts, prices })
  }

  sheets
}

fn multiplied(factors: [F64]) -> F64 {
  var all = 1.0
  for factor in factors { all *= factor }
  all
}

fn is_same_index(links: [index.Link], sheets: [Sheet]) -> Bool {
  links.size == sheets.size
    and List
      .filled_by(links.size, week => {
        100.0 * moves.factor(links[week].level) / sheets[week].figure
      })
      .all(ratio => ratio.is_near(1.0, 1e-6))
}

// Whether an amount is this many hundredths, once it has been rounded.
fn is_rounded(units: Int, exact: F64) -> Bool { (F64(units) - exact).abs() <= 0.51 }

test "the index, and the one from price tags alone, agree with the model" (seed: u32) {
  var book = drawn_market(seed)
  (by_weight, by_tags) = (index.of(book), index.without_weighing(book))
  expect is_same_index(by_weight, model(book))
  for edit product in book.products {
    for edit stall in product.stalls { stall.weights.clear() }
  }

  expect is_same_index(by_tags, model(book))
}

// Returns each product's points for each cause, in hundredths, from one week to a later one.
fn exact_points(sheets: [Sheet], from: Int, to: Int) -> List<List<F64>> {
  (before, after) = (sheets[from].figure, sheets[to].figure)
  whole = (after / before).ln()
  rate = if whole.abs() < 1e-9 { before } else { (after - before) / whole }
  List.filled_by(sheets[to].parts.size, at => Cause.all.map(cause => {
    factor = multiplied(sheets[from + 1..=to].map(sheet => sheet.parts[at][Int(cause)]))
    100.0 * rate * factor.ln()
  }))
}

// It may be rounded either way, but what did nothing gets nothing.
fn is_fair(points: Points, exact: F64) -> Bool {
  if exact.abs() < 1e-6 { points == 0 } else { (F64(points.units) - exact).abs() < 1.001 }
}

test "every figure in Why it moved agrees with the model, for a week and since week 1" (seed: u32) {
  book = drawn_market(seed)
  (links, sheets) = (index.of(book), model(book))
  for week in 1..=book.last_week {
    for from in [week - 1, 0] {
      (splits, exact) = (attribution.between(links, from, week), exact_points(sheets, from, week))
      all = attribution.sum(splits)
      expect all.total() == index.points(links[week].level) - index.points(links[from].level)
      for at, split in splits { expect is_fair(split.total(), exact[at].sum()) }
      for cause in Cause.all {
        expect is_fair(all.part(cause), exact.sum(causes => causes[Int(cause)]))
        for at, split in splits { expect is_fair(split.part(cause), exact[at][Int(cause)]) }
      }
    }
  }
}

test "every real and filled-in price in the ledger agrees with the model" (seed: u32) {
  book = drawn_market(seed)
  var lines = ledger.lines(book, index.of(book)).reversed()
  for week, sheet in model(book) {
    var logged = 0, filled = 0
    for at, product in book.products {
      for position, stall in product.stalls {
        if not is_visited(stall, week) { continue }
        last = sheet.prices.get((at, position)) else continue
        line = lines.pop() else panic("a price has no line")
        measure = last.sale.measure
        if last.week == week { logged += 1 } else { filled += 1 }
        expect (line.week, line.product, line.seller) == (week + 1, product.name, stall.seller)
        expect (line.source is :logged) == (last.week == week) and line.measure == measure.label
        expect is_rounded(line.price.units, F64(last.sale.price.units) * last.factor)

        is_weighed = not readings(stall, measure, last.week).is_empty()
        source = if is_weighed {
          some(stall)
        } else {
          lender_of(product.stalls, measure, last.week)
        }

        if source is some(weighed)
            and readings(weighed, measure, last.week).last() is some(latest) {
          expect line.weighed_at == weighed.seller and F64(line.grams else 0) == latest.grams
          expect is_rounded(line.per_kilo?.units else 0, F64(line.price.units) * 1e3 / latest.grams)
        } else {
          expect line.weighed_at is none and line.grams is none and line.per_kilo is none
        }
      }
    }

    counts = quotes.coverage(book.products, week)
    expect (counts.priced, counts.filled) == (logged, filled)
  }

  expect lines.is_empty()
}

// The tests above are only as good as the markets that they're given.
test "drawn markets have each hard case, while other products are being compared" {
  var seen = Map<Text, Int>()
  for seed in 0..50 {
    book = drawn_market(u32(seed))
    for week in 1..=book.last_week {
      compared = book.products.map(product => matching.comparisons(product, week))
      if compared.count(sellers => not sellers.is_empty()) < 2 { continue }
      if compared.any(sellers => sellers.is_empty()) { seen.get_or_insert("no seller", 0) += 1 }
      for stall in book.products.flat_map(product => product.stalls) {
        if stall.absences.any(it => it.back == week) { seen.get_or_insert("put back", 0) += 1 }
      }

      for at, sellers in compared {
        for found in sellers {
          stall = book.products[at].stalls[found.seller - 1]
          (latest, last) = stall.sale_before(week) else panic("she's compared")
          if found.since == latest { continue }
          seen.get_or_insert(
            if found.loans.is_empty() { "gone back" } else { "lent after a spell" },
            0,
          ) += 1
          if stall.has_weighed(last.measure, latest)
              and stall.has_weighed(found.now.measure, week) {
            seen.get_or_insert("gone back past a break", 0) += 1
          }
        }
      }

      for found in compared.flatten() {
        if found.before.measure != found.now.measure { seen.get_or_insert("switch", 0) += 1 }
        if found.loans.is_empty() { continue }
        for loan in found.loans {
          seen.get_or_insert(if loan.is_followed { "followed" } else { "passed over" }, 0) += 1
        }

        if found.loans.size > 1 { seen.get_or_insert("lent several changes", 0) += 1 }
        if found.since < week - 1 { seen.get_or_insert("lent after a gap", 0) += 1 }
        if found.weights is not none { seen.get_or_insert("lent, then her own", 0) += 1 }
      }
    }
  }

  expect seen.size == 11 and seen.all((_, count) => count >= 5)
}
