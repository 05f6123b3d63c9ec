// Does anything that the page can to a drawn market, and looks at what has been reported.
import json
import random { Rng }
import ./book { Book, Place, Refusal }
import ./closing
import ./drawn_market { drawn_market }
import ./fixtures { close_next, figures, months_of }
import ./index { Points }
import ./ledger { Line }
import ./months { Month }
import ./replacement { Newcomer, replace_seller }
import ./roster
import ./stall { Sale }
import ./units { Cedis, Measure }
import ./use_for_others
import ./weighing

data Report { months: List<Month>, index: List<Points>, by_tags: List<Int>, lines: List<Line> }

// A renaming only adds spaces, so that names can be compared without them.
fn report_of(book: Book) -> Report {
  lines = ledger.lines(book, index.of(book)).filter(line => line.week <= book.open_from)
  Report {
    months: months_of(book).filter(month => month.is_closed),
    index: figures(book)[..book.open_from],
    by_tags: index.without_weighing(book)[..book.open_from].map(link => link.level),
    lines: lines.map(line => Line {
      ..line,
      product: line.product.trim(),
      seller: line.seller.trim(),
      weighed_at: line.weighed_at.map(name => "{name.trim()}"),
    }),
  }
}

const kinds_of_change = 15

// Any week and any seller may be chosen, whether or not the page would offer them.
fn change_anything(edit rng: Rng, edit book: Book, kind: Int, name: Str) fails Refusal {
  product = copy book.products[rng.below(book.products.size)]
  week = rng.between(0, book.last_week)
  measure: Measure = if rng.chance(0.7) { :heap } else { :bowl }
  sale = Sale { price: Cedis.units(rng.between(500, 6000)), measure }
  stall = rng.choice(product.stalls) else {
    _ = book.add_seller(product.id, name, measure, week)
    return
  }

  place = Place { product: product.id, stall: stall.id }
  match kind {
    0 => book.log(place, week, if rng.chance(0.7) { :sold(sale) } else { none })
    1 => book.log_out_of_season(product.id, week)
    2 => weighing.enter(edit book, place, measure, week, if rng.chance(0.7) { 555 } else { none })
    3 => book.open_next_week()
    4 => _ = book.add_product(name, :yam, rng.between(1, 90))
    5 => book.edit_product(product.id, "{product.name} ", :rice, rng.between(1, 90))
    6 => book.delete_product(product.id)
    7 => _ = book.add_seller(product.id, name, measure, week)
    8 => replace_seller(edit book, place, Newcomer { seller: name, sale, grams: 300 })
    9 => book.rename_seller(place, "{stall.seller} ")
    10 => roster.stop_visiting(edit book, place)
    11 => roster.put_back(edit book, place)
    12 => book.delete_seller(place)
    13 => {
      // It takes a weight to hand out, so it goes to a week in which the product has one.
      weighed = product.stalls.flat_map(it => (it.weights.get(measure) else Map()).keys())
      when = rng.choice(weighed) else return
      giver = product.stalls.first_where(it => it.weighed_in(measure, when) is not none) else return
      _ = use_for_others.enter(edit book, Place { ..place, stall: giver.id }, measure, when, Map())
    }
    else => book.describe(name, book.day_of(rng.below(2)))
  }
}

test "nothing changes what's reported while it's closed, and closing or reopening changes nothing" (
  seed: u32,
) {
  set_time_limit(120s)
  var rng = random.new(seed), market = drawn_market(seed)
  close_next(edit market)
  var reported = report_of(market)
  for turn in 0..40 {
    before = copy market
    if rng.chance(0.1) {
      if closing.closable(market) is some(month) and rng.chance(0.6) {
        closing.close(edit market, month)
      } else if market.month_of(0) < market.month_of(market.open_from - 1) {
        closing.reopen(edit market, market.month_of(market.open_from - 1))
      }

      expect index.of(market) == index.of(before)
      expect months_of(market).map(it => it.figure) == months_of(before).map(it => it.figure)
      reported = report_of(market)
    } else {
      change_anything(edit rng, edit market, rng.below(kinds_of_change), "Name {turn}") catch _ {
        expect market == before
      }

      expect report_of(market) == reported
    }
  }

  expect book.read(json.encode(market)) == market
}

// The test above would pass if everything were refused.
test "each kind of change can still be made while a month is closed" {
  kind = each(0..kinds_of_change)
  var rng = random.new(7), accepted = 0
  for seed in 0..60 {
    var market = drawn_market(u32(seed))
    close_next(edit market)
    _ = market.add_seller(market.add_product("Yam", :yam, 9), "Kofi", :tuber, market.open_from)
    before = copy market
    change_anything(edit rng, edit market, kind, "Name") catch _ { continue }
    if market != before { accepted += 1 }
  }

  expect accepted >= 5
}
