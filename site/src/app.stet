// The page's frame. The rules are in rules/, the saved book in saving.stet, and the parts of the
// page in views/.
import icons { Icon }
import locale
import widgets/dialog
import widgets/tabs
import widgets/toasts
import widgets/tooltips
import ./edits
import ./notebook
import ./rules/quotes
import ./saving
import ./screens { Screen }
import ./views/basket_screen { BasketScreen }
import ./views/book_menu { BookMenu }
import ./views/form { show_refusal }
import ./views/index_screen { IndexScreen }
import ./views/ledger_screen { LedgerScreen }
import ./views/months_screen { MonthsScreen }
import ./views/notices { Notices }
import ./views/refused_entries { RefusedElsewhere }
import ./views/round_screen { RoundScreen }
import ./views/week_picker { WeekPicker }
import ./views/wording

view Page() {
  <div class="page">
    <div class="kente"></div>
    <header class="masthead">
      <img src="/heap.svg" alt="" width="46" height="46"/>
      <hgroup>
        <h1>"Market Price Round Book"</h1>
        <p>
          <span>{notebook.current.market}</span>
          <span class="wide-only">
            " · {locale.date(notebook.current.day_of(notebook.week), :full)}"
          </span>
        </p>
      </hgroup>
      <div class="tools">
        <button
          class="ghost icon"
          aria-label="Undo"
          data-tip="Undo"
          disabled={not saving.can_undo}
          on.click={edits.undo() catch refusal { show_refusal(refusal) }}
        >
          <Icon name={icons.undo_2}/>
        </button>
        <button
          class="ghost icon"
          aria-label="Redo"
          data-tip="Redo"
          disabled={not saving.can_redo}
          on.click={edits.redo() catch refusal { show_refusal(refusal) }}
        >
          <Icon name={icons.redo_2}/>
        </button>
        <BookMenu/>
      </div>
    </header>
    <div class="bar">
      <tabs.Tabs
        id="screens"
        aria-label="Screens"
        items={Screen.all}
        selected={screens.shown}
        on.select={screens.show(value)}
      >
        view label(choice) { {choice.label} }
      </tabs.Tabs>
      <div class="weeks">
        <WeekPicker/>
        <button class="primary" on.click={start_next_week()}>
          <Icon name={icons.plus}/>"New week"
        </button>
      </div>
    </div>
    <main>
      <Notices/>
      <RefusedElsewhere/>
      <tabs.Panel id="screens">
        match screens.shown {
          :index => <IndexScreen/>
          :round => <RoundScreen/>
          :basket => <BasketScreen/>
          :ledger => <LedgerScreen/>
          :months => <MonthsScreen/>
        }
      </tabs.Panel>
    </main>
    <dialog.ConfirmDialog/>
    <toasts.ToastList/>
    <tooltips.Tooltips/>
  </div>
}

// It asks before passing over an empty week, which also catches a double click.
action start_next_week() {
  skip if running

  latest = notebook.current.last_week
  if quotes.coverage(notebook.current.products, latest).visited == 0 {
    question = "Nothing is logged for {wording.week(latest)}. Skip it?"
    detail = "Its prices will be filled in, and you can still go back and log them."
    if not await dialog.confirm(question, detail: detail, accept: "Skip the week") { return }
  }

  edits.open_next_week() catch refusal { return toasts.show(refusal.message, kind: :error) }
  screens.show(:round)
}
