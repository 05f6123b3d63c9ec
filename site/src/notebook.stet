// The open book, which is saved in the browser, and the week that's being looked at.
import storage
import ./rules/book { Book, Place, Refusal }
import ./rules/index
import ./rules/quotes
import ./rules/reweighing
import ./rules/sample
import ./rules/units { Grams, Measure, Week }

live saved = storage.slot("round-book", sample.market(), from_text: book.read)

// This is none for the latest week, whichever that is.
var earlier_week: Week? = none

pub live current: Book = @saved.value
pub live week: Week = min(@earlier_week else @current.last_week, @current.last_week)
pub live is_latest_week = @week == @current.last_week
pub live links = index.of(@current)
pub live unweighed_links = index.without_weighing(@current)
pub live coverage = quotes.coverage(@current.products, @week)
pub live needs = reweighing.needs(@current, @week)

pub fn turn_to(number: Int) {
  @earlier_week = if number >= @current.last_week { none } else { Week(max(number, 0)) }
}

// Every change to the book goes through here.
fn change<R: Owned>(make_change: pure fn(edit Book) -> R fails Refusal) -> R fails Refusal {
  @saved.change(make_change)
}

pub fn weigh(place: Place, measure: Measure, grams: Grams?) {
  when = @week
  change(it => it.stall(place).weigh(measure, when, grams))
}
