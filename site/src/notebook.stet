// What the screens read: the open book, the week that's showing, and what's worked out from those.
// The book is changed by edits.stet, and kept by saving.stet.
import ./rules/book { Book }
import ./rules/index
import ./rules/quotes
import ./rules/reweighing
import ./rules/units { Week }
import ./saving

// This is none for the latest week, whichever that is.
var earlier_week: Week? = none

pub live current: Book = saving.current
pub live week: Week = min(@earlier_week else @current.last_week, @current.last_week)
pub live is_latest_week = @week == @current.last_week
pub live is_closed = @current.is_closed(@week)
pub live links = index.of(@current)
pub live unweighed_links = index.without_weighing(@current)
pub live coverage = quotes.coverage(@current.products, @week)
pub live needs = reweighing.needs(@current, @week)

pub fn turn_to(number: Int) {
  @earlier_week = if number >= @current.last_week { none } else { Week(max(number, 0)) }
}

pub fn turn_to_latest() { @earlier_week = none }
