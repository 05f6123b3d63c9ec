// Each month's figure and changes, as they're reported, and closing and reopening a month.
import icons { Icon }
import time { YearMonth }
import extra/data_table { column }
import widgets/dialog
import ../edits
import ../notebook
import ../rules/closing
import ../rules/months { Month, Percent }
import ../rules/spreadsheets
import ./downloads
import ./form { show_refusal }
import ./wording

pub view MonthsScreen() {
  live columns = [
    column("month", "Month"),
    column("figure", "Figure", cell_class: "card-top"),
    column("on_month", "On the month"),
    column("on_year", "On the year"),
    column("logged", "Prices logged"),
    column("filled_in", "Filled in"),
    column("is_closed", "Status", cell_class: "wrap"),
  ]
  live all = months.of(notebook.current, notebook.links)
  live table = data_table.table(@all, it => "{it.month}", @columns, default_sort: "-month")

  <section class="sheet" aria-label="Months">
    <header>
      <h2>"Monthly figures"</h2>
      <button on.click={downloads.spreadsheet("months", spreadsheets.months_csv(notebook.current))}>
        <Icon name={icons.download}/>"Months as CSV"
      </button>
    </header>
    <p class="muted">
      "A month's figure is the mean of the index in its weeks. Close a month once you've reported it, and it stays as it is."
    </p>
    <Closing/>
    <data_table.Table table={@table} label="Monthly figures">
      view cell(month, field) {
        match field {
          "month" => "{wording.month(month.month)}"
          "figure" => <b class="figure">"{month.figure}"</b>
          "on_month" => <Change percent={month.on_month}/>
          "on_year" => <Change percent={month.on_year}/>
          "is_closed" => <Status month={month}/>
          else => "{@table.cell_text(month, field)}"
        }
      }
    </data_table.Table>
    if @table.page_count > 1 { <data_table.Footer table={@table}/> }
  </section>
}

view Change(percent: Percent?) {
  change = percent else return

  <span class="figure {wording.tone(change.units)}">{wording.signed_percent(change)}</span>
}

view Status(month: Month) {
  <span>
    if month.is_closed {
      <span class="badge success">"Closed"</span>
    } else {
      <span class="badge">"Open"</span>
    }
    if month.revised_from is some(first) {
      " " <span class="badge warning">"Revised from {first}"</span>
    }
  </span>
}

view Closing() {
  book = notebook.current

  <div class="row">
    if closing.closable(book) is some(month) {
      <button class="primary" on.click={close(month)}>
        <Icon name={icons.lock}/>"Close {wording.month(month)}"
      </button>
    }
    if closing.reopenable(book) is some(month) {
      <button on.click={reopen(month)}>
        <Icon name={icons.lock_open}/>"Reopen {wording.month(month)}"
      </button>
    }
    if closing.closable(book) is none {
      <p class="waiting muted">
        "{wording.month(book.month_of(book.last_week))} can be closed once the book has a week in a later month."
      </p>
    }
  </div>
}

action close(month: YearMonth) {
  skip if running

  found = months.summary(notebook.current, notebook.links, month)
  provisional = match found.provisional {
    0 => "None of its weeks is provisional."
    1 => "1 of its weeks is provisional, and will be closed as it stands."
    else => "{found.provisional} of its weeks are provisional, and will be closed as they stand."
  }

  detail =
    "Its figure is {found.figure}. {provisional} Nothing can be logged or weighed in a closed week."
  if await dialog.confirm("Close {wording.month(month)}?", detail: detail, accept: "Close it") {
    edits.close_month(month) catch refusal { show_refusal(refusal) }
  }
}

action reopen(month: YearMonth) {
  skip if running

  detail = "Its weeks can then be changed. If it's closed again at a figure other than its first, it's marked as revised."
  if await dialog.confirm("Reopen {wording.month(month)}?", detail: detail, accept: "Reopen it") {
    edits.reopen_month(month) catch refusal { show_refusal(refusal) }
  }
}
