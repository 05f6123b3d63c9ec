// Saves the book in the browser, and keeps the steps for Undo.
//
// Other tabs write in the same book, and nothing that's done in this one may erase their work. All
// the care for that is in this file:
// - A change is made to the newest saved book, which this tab may not have heard of.
// - A step of Undo is a whole book. So it may only replace the one that this tab last knew, and the
//   steps are forgotten as soon as another tab's book is read.
// - If another tab writes while this one has changes that it couldn't save, the slot saves nothing
//   more. This tab is then *overtaken*, and what's done in it changes just its own copy.
import router
import storage
import extra/undo { History }
import ./rules/book { Book, Refusal }
import ./rules/sample
import ./rules/units { Week }

pub const saved_key = "round-book"

// A step has its week too, so that the person sees what's been taken back.
data Step { book: Book, week: Week }

var history = History<Step>.new(max_steps: 50)

// Its outside change also runs when a save comes upon a book that this tab hadn't heard of.
live slot = storage.slot(
  saved_key,
  sample.market(),
  from_text: book.read,
  area: :unsent,
  shows_notice: false,
  on.outside_change: @history.clear(),
)

pub live current: Book = @slot.value
pub live is_unreadable = @slot.is_unreadable
pub live has_failed = @slot.has_failed
pub live can_undo = @history.can_undo()
pub live can_redo = @history.can_redo()

// Makes a change that Undo can take back. `week` is the one that's showing.
pub fn change<R: Owned>(week: Week, make_change: pure fn(edit Book) -> R fails Refusal) -> R
    fails Refusal {
  (before, answer) = save(it => (copy it, make_change(edit it)))
  if @current != before { @history.record(Step { book: before, week }) }
  answer
}

pub type Direction = back | forward

// Undoes or redoes a step, and returns the week to turn to. `week` is the one that's showing.
pub fn retrace(direction: Direction, week: Week) -> Week {
  known = @current
  var step = Step { book: known, week }
  has_moved = if direction is :back { @history.undo(edit step) } else { @history.redo(edit step) }
  if has_moved {
    save(it => if it == known { it = copy step.book } else { fail Refusal.book_changed })
  }

  step.week
}

fn save<R: Owned>(make_change: pure fn(edit Book) -> R fails Refusal) -> R fails Refusal {
  had_failed = @has_failed
  answer = @slot.change(make_change)
  if @has_failed and not had_failed { @stored_at_failure = Storage.get(:unsent, saved_key) }
  check_if_overtaken()
  answer
}

// The slot doesn't say when it's overtaken, so that's told by watching the text in storage.
var stored_at_failure: Text? = none
pub var is_overtaken = false
live other_tabs = storage.watch(saved_key, on.outside_change: check_if_overtaken())

fn check_if_overtaken() {
  @is_overtaken = @has_failed and Storage.get(:unsent, saved_key) != @stored_at_failure
}

// After a save fails, the changes since the last good one are only in this tab.
task guard_unsaved_changes {
  run while @has_failed

  await router.ask_before_leaving("Your last changes couldn't be saved. Leave without them?")
}
