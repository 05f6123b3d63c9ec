// The open book, which is saved in the browser, and the week that's being looked at.
import router
import storage
import time { YearMonth }
import extra/undo { History }
import ./rules/book { Book, FirstDay, Place, Refusal }
import ./rules/closing
import ./rules/index
import ./rules/product { Picture, Spending }
import ./rules/quotes
import ./rules/replacement { Newcomer }
import ./rules/reweighing
import ./rules/roster
import ./rules/row_measures { Chosen }
import ./rules/sample
import ./rules/sharing { Report }
import ./rules/stall { Entry }
import ./rules/units { Grams, Measure, Name, Week }
import ./rules/weighing

// A step of Undo has its week too, so that the person sees what's been taken back.
data Step { book: Book, week: Week }

var history = History<Step>.new(max_steps: 50)

const saved_key = "round-book"

// Undoing past another tab's change would erase it.
live saved = storage.slot(
  saved_key,
  sample.market(),
  from_text: book.read,
  area: :unsent,
  shows_notice: false,
  on.outside_change: @history.clear(),
)

// The text that was in storage when this tab's saves began to fail. Once another tab has replaced
// it, the slot saves nothing more, so as not to erase that.
var stored_at_failure: Text? = none
pub var is_overtaken = false

live other_tabs = storage.watch(saved_key, on.outside_change: check_for_other_tab())

// This is none for the latest week, whichever that is.
var earlier_week: Week? = none

pub live current: Book = @saved.value
pub live week: Week = min(@earlier_week else @current.last_week, @current.last_week)
pub live is_latest_week = @week == @current.last_week
pub live is_closed = @current.is_closed(@week)
pub live links = index.of(@current)
pub live unweighed_links = index.without_weighing(@current)
pub live coverage = quotes.coverage(@current.products, @week)
pub live needs = reweighing.needs(@current, @week)
pub live is_unreadable = @saved.is_unreadable
pub live has_failed_to_save = @saved.has_failed
pub live can_undo = @history.can_undo()
pub live can_redo = @history.can_redo()

// After a save fails, the changes since the last good one are only in this tab.
task guard_unsaved_changes {
  run while @has_failed_to_save

  await router.ask_before_leaving("Your last changes couldn't be saved. Leave without them?")
}

// Returns the text of each unreadable book that the browser still has, from the oldest. At its next
// save, the slot moves one to a key that ends in ".unread", or ".unread.2" and so on.
pub fn unreadable_texts() -> List<Text> {
  moved = Storage.keys(:unsent).filter(key => key.starts_with("{saved_key}.unread"))
  var texts = moved.sorted_by(key => key.size).filter_map(key => Storage.get(:unsent, key))

  // While the slot holds changes that it couldn't save, it doesn't say if the stored text is bad.
  if (@is_unreadable or @has_failed_to_save)
      and Storage.get(:unsent, saved_key) is some(latest)
      and book.read(latest) is none {
    texts.retain(text => text != latest)
    texts.push(latest)
  }

  texts
}

pub fn turn_to(number: Int) {
  @earlier_week = if number >= @current.last_week { none } else { Week(max(number, 0)) }
}

fn check_for_other_tab() {
  @is_overtaken = @has_failed_to_save and Storage.get(:unsent, saved_key) != @stored_at_failure
}

// Every save goes through here. It edits the newest saved book, which this tab may not have heard
// of.
fn save<R: Owned>(make_change: pure fn(edit Book) -> R fails Refusal) -> R fails Refusal {
  had_failed = @has_failed_to_save
  answer = @saved.change(make_change)
  if @has_failed_to_save and not had_failed { @stored_at_failure = Storage.get(:unsent, saved_key) }
  check_for_other_tab()
  answer
}

// Makes a change that Undo can take back.
fn change<R: Owned>(make_change: pure fn(edit Book) -> R fails Refusal) -> R fails Refusal {
  (known, when) = (@current, @week)
  (before, answer) = save(it => (copy it, make_change(edit it)))
  if before != known { @history.clear() }
  if @current != before { @history.record(Step { book: before, week: when }) }
  answer
}

pub fn undo() { retrace(is_forward: false) }

pub fn redo() { retrace(is_forward: true) }

// A step is a whole book, so it may only replace the one that this tab last knew.
fn retrace(is_forward: Bool = false) {
  known = @current
  var step = Step { book: known, week: @week }
  has_moved = if is_forward { @history.redo(edit step) } else { @history.undo(edit step) }
  if not has_moved { return }
  save(it => if it == known {
    it = copy step.book
  } else {
    fail Refusal.book_changed
  }) catch refusal {
    @history.clear()
    fail refusal
  }

  turn_to(step.week)
}

pub fn weigh(place: Place, measure: Measure, grams: Grams?) {
  when = @week
  change(it => weighing.enter(edit it, place, measure, when, grams))
}

pub fn share_weight(place: Place, measure: Measure, chosen: Chosen) -> Report {
  when = @week
  change(it => sharing.share(edit it, place, measure, when, chosen))
}

pub fn log(place: Place, entry: Entry?) {
  when = @week
  change(it => it.log(place, when, entry))
}

pub fn log_out_of_season(product_id: Int) {
  when = @week
  change(it => it.log_out_of_season(product_id, when))
}

pub fn open_next_week() {
  change(it => it.open_next_week())
  @earlier_week = none
}

pub fn add_product(name: Name, picture: Picture, spending: Spending) {
  _ = change(it => it.add_product(name, picture, spending))
}

pub fn edit_product(id: Int, name: Name, picture: Picture, spending: Spending?) {
  change(it => it.edit_product(id, name, picture, spending))
}

pub fn delete_product(id: Int) { change(it => it.delete_product(id)) }

pub fn add_seller(product_id: Int, seller: Name, measure: Measure) {
  when = @week
  _ = change(it => it.add_seller(product_id, seller, measure, when))
}

pub fn replace_seller(place: Place, newcomer: Newcomer) {
  change(it => replacement.replace_seller(edit it, place, newcomer))
}

pub fn rename_seller(place: Place, seller: Name) { change(it => it.rename_seller(place, seller)) }

pub fn stop_visiting(place: Place) { change(it => roster.stop_visiting(edit it, place)) }

pub fn put_back(place: Place) { change(it => roster.put_back(edit it, place)) }

pub fn delete_seller(place: Place) { change(it => it.delete_seller(place)) }

pub fn describe(market: Name, first_day: FirstDay) { change(it => it.describe(market, first_day)) }

pub fn close_month(month: YearMonth) { change(it => closing.close(edit it, month)) }

pub fn reopen_month(month: YearMonth) { change(it => closing.reopen(edit it, month)) }

// Puts another book in this one's place.
pub fn open(other: Book) {
  change(it => it = other)
  @earlier_week = none
}
