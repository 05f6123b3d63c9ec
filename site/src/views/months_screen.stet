// Each month's figure and changes, as they're reported.
import icons { Icon }
import extra/data_table { column }
import ../notebook
import ../rules/ledger
import ../rules/months { Percent }
import ./ledger_screen { download }
import ./wording

pub view MonthsScreen() {
  live columns = [
    column("month", "Month"),
    column("figure", "Figure", cell_class: "card-top"),
    column("on_month", "On the month"),
    column("on_year", "On the year"),
    column("logged", "Prices logged"),
    column("filled_in", "Filled in"),
  ]
  live all = months.of(notebook.current, notebook.links)
  live table = data_table.table(@all, it => "{it.month}", @columns, default_sort: "-month")

  <section class="sheet" aria-label="Months">
    <header>
      <h2>"Monthly figures"</h2>
      <button on.click={download("months", ledger.months_csv(notebook.current))}>
        <Icon name={icons.download}/>"Months as CSV"
      </button>
    </header>
    <p class="muted">"A month's figure is the mean of the index in its weeks."</p>
    <data_table.Table table={@table} label="Monthly figures">
      view cell(month, field) {
        match field {
          "month" => "{wording.month(month.month)}"
          "figure" => <b class="figure">"{month.figure}"</b>
          "on_month" => <Change percent={month.on_month}/>
          "on_year" => <Change percent={month.on_year}/>
          else => "{@table.cell_text(month, field)}"
        }
      }
    </data_table.Table>
    if @table.page_count > 1 { <data_table.Footer table={@table}/> }
  </section>
}

view Change(percent: Percent?) {
  change = percent else return

  <span class="figure {wording.tone(change.units)}">{wording.signed_percent(change)}</span>
}
