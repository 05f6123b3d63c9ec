// Every change that the page can make to the book. One that needs a week gets the one that's
// showing.
import time { YearMonth }
import ./notebook
import ./rules/book { Book, FirstDay, Place, Refusal }
import ./rules/closing
import ./rules/product { Picture, Spending }
import ./rules/replacement { Newcomer }
import ./rules/roster
import ./rules/row_measures { Chosen }
import ./rules/stall { Entry }
import ./rules/units { Grams, Measure, Name }
import ./rules/use_for_others { Report }
import ./rules/weighing
import ./saving

fn change<R: Owned>(make_change: pure fn(edit Book) -> R fails Refusal) -> R fails Refusal {
  saving.change(notebook.week, make_change)
}

pub fn undo() { notebook.turn_to(saving.retrace(:back, notebook.week)) }

pub fn redo() { notebook.turn_to(saving.retrace(:forward, notebook.week)) }

pub fn weigh(place: Place, measure: Measure, grams: Grams?) {
  when = notebook.week
  change(it => weighing.enter(edit it, place, measure, when, grams))
}

pub fn weigh_others(place: Place, measure: Measure, chosen: Chosen) -> Report {
  when = notebook.week
  change(it => use_for_others.enter(edit it, place, measure, when, chosen))
}

pub fn log(place: Place, entry: Entry?) {
  when = notebook.week
  change(it => it.log(place, when, entry))
}

pub fn log_out_of_season(product_id: Int) {
  when = notebook.week
  change(it => it.log_out_of_season(product_id, when))
}

pub fn open_next_week() {
  change(it => it.open_next_week())
  notebook.turn_to_latest()
}

pub fn add_product(name: Name, picture: Picture, spending: Spending) {
  _ = change(it => it.add_product(name, picture, spending))
}

pub fn edit_product(id: Int, name: Name, picture: Picture, spending: Spending?) {
  change(it => it.edit_product(id, name, picture, spending))
}

pub fn delete_product(id: Int) { change(it => it.delete_product(id)) }

pub fn add_seller(product_id: Int, seller: Name, measure: Measure) {
  when = notebook.week
  _ = change(it => it.add_seller(product_id, seller, measure, when))
}

pub fn replace_seller(place: Place, newcomer: Newcomer) {
  change(it => replacement.replace_seller(edit it, place, newcomer))
}

pub fn rename_seller(place: Place, seller: Name) { change(it => it.rename_seller(place, seller)) }

pub fn stop_visiting(place: Place) { change(it => roster.stop_visiting(edit it, place)) }

pub fn put_back(place: Place) { change(it => roster.put_back(edit it, place)) }

pub fn delete_seller(place: Place) { change(it => it.delete_seller(place)) }

pub fn describe(market: Name, first_day: FirstDay) { change(it => it.describe(market, first_day)) }

pub fn close_month(month: YearMonth) { change(it => closing.close(edit it, month)) }

pub fn reopen_month(month: YearMonth) { change(it => closing.reopen(edit it, month)) }

// Puts another book in this one's place.
pub fn open(other: Book) {
  change(it => it = other)
  notebook.turn_to_latest()
}
