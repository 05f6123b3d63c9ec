// The open book, which is saved in the browser, and the week that's being looked at.
import storage
import ./rules/book { Book }
import ./rules/index
import ./rules/quotes
import ./rules/sample
import ./rules/units { Week }

live saved = storage.slot("round-book", sample.market(), from_text: book.read)

// This is none for the latest week, whichever that is.
var earlier_week: Week? = none

pub live current: Book = @saved.value
pub live week: Week = min(@earlier_week else @current.last_week, @current.last_week)
pub live is_latest_week = @week == @current.last_week
pub live links = index.of(@current)
pub live unweighed_links = index.without_weighing(@current)
pub live coverage = quotes.coverage(@current.products, @week)

pub fn turn_to(number: Int) {
  @earlier_week = if number >= @current.last_week { none } else { Week(max(number, 0)) }
}
